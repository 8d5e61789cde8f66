// How a reply names someone on the staff.
import json { Json }
import ../access { Viewer }
import ../state { State }

pub data Named is Json { id: Text, name: Text }

// This also names those who have left.
pub fn named(state: State, viewer: Viewer, id: Str) -> Named {
  Named { id, name: viewer.stored_person(state, id).name }
}
