// Saves a selection, and what it means for each nurse.
import error
import time
import server/saved_state { Tx }
import ./access { Viewer }
import ./calendar { ShiftId }
import ./lines
import ./rotation { Event, Kind, Mark, Nurse }
import ./selection { Decision }
import ./skills { Headcount }
import ./state { MarkKey, may_become, Pick, PickReason, Selection, Skip, State }

// Chooses up to `wanted` more nurses from those who are present, and returns the selection's id.
pub fn select(
  edit state: State,
  edit tx: Tx,
  viewer: Viewer,
  shift: ShiftId,
  kind: Kind,
  wanted: Headcount,
) -> Text {
  claim every key: MarkKey { may_become((old state).event_at(key), state.event_at(key)) }

  unit = viewer.unit(state)
  scheduled = error.found(viewer.shift(state, shift))
  if time.days_between(unit.date_at(tx.now), shift.date) > 1 {
    fail error.conflict(
      "a selection can't be made before the day before its shift",
      code: "too_early",
    )
  }

  line = lines.line_to_select(state, viewer, shift, scheduled, kind)
  choice = selection.choose(line, unit.minimums, wanted, unit.turn_rules.order) catch _ {
    fail error.conflict("the shift is already below a skill minimum", code: "below_minimum")
  }

  id = tx.new_id()
  var picks = List<Pick>(), skips = List<Skip>(), waived_absent = List<Text>()
  for decision in choice.decisions {
    nurse = decision.nurse
    match decision.outcome {
      :goes => picks.push(Pick { nurse: nurse.id, reason: reason_to_pick(nurse) })
      :exempt if nurse.is_absent => waived_absent.push(nurse.id)
      :exempt => skips.push(Skip { nurse: nurse.id, reason: :exempt })
      :essential(why) => skips.push(Skip {
        nurse: nurse.id,
        reason: :essential,
        skills: why.skills,
        owes_turn: why.owes_turn,
      })
      :not_reached => {}
    }
  }

  made = Selection {
    shift,
    kind,
    wanted,
    made_by: viewer.person_id,
    made_at: tx.now,
    picks,
    skips,
    is_exhaustive: choice.is_exhaustive,
    waived_absent,
  }

  state.selections.insert(viewer.key(id), viewer.seal(made))
  add_marks(edit state, viewer, id, shift, kind, choice.decisions)
  id
}

fn add_marks(
  edit state: State,
  viewer: Viewer,
  id: Str,
  shift: ShiftId,
  kind: Kind,
  decisions: [Decision],
) {
  claim every key: MarkKey { may_become((old state).event_at(key), state.event_at(key)) }

  for decision in decisions {
    invariant every key: MarkKey {
      if (old state).event_at(key) is some(earlier) {
        state.event_at(key) == earlier
      } else {
        state.event_at(key) != :completed
      }
    }

    event = event_for(decision) else continue
    mark = Mark { shift, kind, event }
    state.marks.insert(viewer.mark_key(decision.nurse.id, shift, id), viewer.seal(mark))
  }
}

// What a decision adds to the nurse's history.
fn event_for(decision: Decision) -> Event? {
  claim (result == :assigned) == (decision.outcome is :goes)
  claim (result == :deferred) == (decision.outcome is :essential(why) and why.owes_turn)
  claim (result == :waived) == (decision.outcome is :exempt)
  claim result != :completed

  match decision.outcome {
    :goes => :assigned
    :exempt => :waived
    :essential(why) => if why.owes_turn { :deferred } else { none }
    :not_reached => none
  }
}

fn reason_to_pick(nurse: Nurse) -> PickReason {
  if nurse.is_volunteer() {
    :volunteered
  } else if nurse.debt() is none {
    :next_in_line
  } else {
    :owed_turn
  }
}

// The stage of the turn that a selection gave this nurse.
pub fn status(state: State, viewer: Viewer, id: Str, made: Selection, nurse: Str) -> Event {
  stored =
    state.marks.get(viewer.mark_key(nurse, made.shift, id)) else panic("every pick has a mark")
  viewer.open(stored).event
}

// Completing a turn again changes nothing.
pub fn complete(edit state: State, viewer: Viewer, id: Str, nurse: Str, now: Moment) {
  made = viewer.selection(state, id)
  if not made.has_picked(nurse) { fail error.not_found() }
  if viewer.unit(state).date_at(now) < made.shift.date {
    fail error.conflict("a turn can't be completed before the day of its shift", code: "too_early")
  }

  settle(edit state, viewer, viewer.mark_key(nurse, made.shift, id), :completed)
}

// Canceling a selection's last turn cancels the selection too, since nobody went.
pub fn cancel(edit state: State, viewer: Viewer, id: Str, nurse: Str) {
  made = viewer.selection(state, id)
  if not made.has_picked(nurse) { fail error.not_found() }
  settle(edit state, viewer, viewer.mark_key(nurse, made.shift, id), :canceled)
  if made.picks.all(pick => status(state, viewer, id, made, pick.nurse) is :canceled) {
    cancel_selection(edit state, viewer, id)
  }
}

// Leaves everyone standing as if the selection had never been made.
pub fn cancel_selection(edit state: State, viewer: Viewer, id: Str) {
  made = viewer.selection(state, id)
  for pick in made.picks {
    invariant every key: MarkKey { may_become((old state).event_at(key), state.event_at(key)) }

    settle(edit state, viewer, viewer.mark_key(pick.nurse, made.shift, id), :canceled)
  }

  for nurse in made.skips.map(skip => copy skip.nurse) + made.waived_absent {
    invariant every other: MarkKey {
      may_become((old state).event_at(other), state.event_at(other))
    }

    key = viewer.mark_key(nurse, made.shift, id)
    if state.marks.get(key) is some(stored) and viewer.open(stored).event is :deferred | :waived {
      state.marks.remove(key)
    }
  }

  state.selections.put(viewer.key(id), viewer.seal(Selection { ..made, is_canceled: true }))
}

fn settle(edit state: State, viewer: Viewer, key: MarkKey, ending: Event) {
  mark = viewer.open(state.marks.get(key) else panic("every pick has a mark"))
  if mark.event == ending { return }
  match mark.event {
    :assigned => state.marks.put(key, viewer.seal(Mark { ..mark, event: ending }))
    :completed => fail error.conflict("the turn has been completed", code: "already_completed")
    :canceled => fail error.conflict("the turn has been canceled", code: "already_canceled")
    :deferred | :waived => panic("a pick's mark is a turn")
  }
}
