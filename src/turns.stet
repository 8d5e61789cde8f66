// Saves a selection, and what it means for each nurse.
import error
import time
import server/saved_state { Tx }
import ./access { Viewer }
import ./calendar { ShiftId }
import ./lines
import ./rotation { Event, Kind, Mark, Nurse }
import ./selection { Decision }
import ./skills { Headcount }
import ./state { Pick, PickReason, Selection, Skip, State }

// Chooses up to `wanted` more nurses from those who are present, and returns the selection's id.
pub fn select(
  edit state: State,
  edit tx: Tx,
  viewer: Viewer,
  shift: ShiftId,
  kind: Kind,
  wanted: Headcount,
) -> Text {
  unit = viewer.unit(state)
  present = lines.present(state, viewer, shift, error.found(viewer.shift(state, shift)))
  if time.days_between(unit.date_at(tx.now), shift.date) > 1 {
    fail error.conflict(
      "a selection can't be made before the day before its shift",
      code: "too_early",
    )
  }

  line = lines.line_for(state, viewer, shift, kind, present)
  choice = selection.choose(line, unit.minimums, wanted, unit.turn_rules.order) catch _ {
    fail error.conflict("the shift is already below a skill minimum", code: "below_minimum")
  }

  id = tx.new_id()
  var picks = List<Pick>(), skips = List<Skip>()
  for decision in choice.decisions {
    nurse = decision.nurse
    match decision.outcome {
      :goes => picks.push(Pick { nurse: nurse.id, reason: reason_to_pick(nurse) })
      :exempt => skips.push(Skip { nurse: nurse.id, reason: :exempt })
      :essential(why) => skips.push(Skip {
        nurse: nurse.id,
        reason: :essential,
        skills: why.skills,
        owes_turn: why.owes_turn,
      })
      :not_reached => {}
    }

    if event_for(decision) is some(event) {
      state.marks.insert(
        viewer.mark_key(nurse.id, shift, id),
        viewer.seal(Mark { shift, kind, event }),
      )
    }
  }

  made = Selection {
    shift,
    kind,
    wanted,
    made_by: viewer.person_id,
    made_at: tx.now,
    picks,
    skips,
    is_exhaustive: choice.is_exhaustive,
  }

  state.selections.insert(viewer.key(id), viewer.seal(made))
  id
}

// What a decision adds to the nurse's history.
fn event_for(decision: Decision) -> Event? {
  claim (result == :assigned) == (decision.outcome is :goes)
  claim (result == :deferred) == (decision.outcome is :essential(why) and why.owes_turn)
  claim (result == :waived) == (decision.outcome is :exempt)
  claim result != :completed

  match decision.outcome {
    :goes => :assigned
    :exempt => :waived
    :essential(why) => if why.owes_turn { :deferred } else { none }
    :not_reached => none
  }
}

fn reason_to_pick(nurse: Nurse) -> PickReason {
  if nurse.is_volunteer() {
    :volunteered
  } else if nurse.debt() is none {
    :next_in_line
  } else {
    :owed_turn
  }
}

// The stage of the turn that a selection gave this nurse.
pub fn status(state: State, viewer: Viewer, id: Str, made: Selection, nurse: Str) -> Event {
  stored =
    state.marks.get(viewer.mark_key(nurse, made.shift, id)) else panic("every pick has a mark")
  viewer.open(stored).event
}
