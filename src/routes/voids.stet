// How a void is asked for and shown, whatever the turn's source.
import json { Json }
import ../access { Viewer }
import ../notes { Note }
import ../rotation { Mark, Voided }
import ../state { State }
import ./names { Named, named }

pub data NewVoid is Json { note: Note }

pub fn NewVoid.by(self, viewer: Viewer, now: Moment) -> Voided {
  Voided { by: viewer.person_id, at: now, note: @note }
}

pub data VoidedView { by: Named, at: Moment, note: Text }

pub fn view_of(state: State, viewer: Viewer, mark: Mark) -> VoidedView? {
  voided = try mark.voided
  VoidedView { by: named(state, viewer, voided.by), at: voided.at, note: voided.note }
}
