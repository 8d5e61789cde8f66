// Completes, cancels and voids the turns that were given by hand or entered from a log.
import ../access { Viewer }
import ../refusals
import ../rotation { Event, Voided }
import ../state { ManualTurn, MarkKey, State }
import ./manual
import ./stages

// Completing a turn again changes nothing.
pub fn complete(edit state: State, viewer: Viewer, id: Str, now: Moment) {
  spec unit = viewer.unit_id()
  claim succeeds
    == ((old state).manual_turn_at(unit, id) is some(was)
      and (old state).event_at(viewer.mark_key(was.nurse, was.shift, id)) != :canceled
      and (old state).unit_at(unit) is some(settings)
      and was.shift.date <= settings.date_at(now))
  claim if succeeds and (old state).is_valid() { state.is_valid() }
  claim if succeeds { settles(old state, state, unit, id, :completed) }

  turn = viewer.manual_turn(state, id)
  refusals.check_date_has_come(state, viewer, turn.shift, now)
  stages.settle(edit state, viewer, viewer.mark_key(turn.nurse, turn.shift, id), :completed)
}

pub fn cancel(edit state: State, viewer: Viewer, id: Str) {
  spec unit = viewer.unit_id()
  claim succeeds
    == ((old state).manual_turn_at(unit, id) is some(was)
      and (old state).event_at(viewer.mark_key(was.nurse, was.shift, id)) != :completed)
  claim if succeeds and (old state).is_valid() { state.is_valid() }
  claim if succeeds { settles(old state, state, unit, id, :canceled) }

  turn = viewer.manual_turn(state, id)
  stages.settle(edit state, viewer, viewer.mark_key(turn.nurse, turn.shift, id), :canceled)
  undo_waived(edit state, viewer, id, turn)
}

fn undo_waived(edit state: State, viewer: Viewer, id: Str, turn: ManualTurn) {
  claim every key: MarkKey {
    state.marks.row(key)
      == if is_waived_by(old state, key, viewer.unit_id(), id, turn) {
        none
      } else {
        (old state).marks.row(key)
      }
  }

  for nurse in turn.waived {
    key = viewer.mark_key(nurse, turn.shift, id)
    if viewer.open(state.marks.get(key) else continue) == turn.waived_mark() {
      state.marks.remove(key)
    }
  }
}

spec fn is_waived_by(state: State, key: MarkKey, unit: Text, id: Text, turn: ManualTurn) -> Bool {
  manual.is_waived_key(key, unit, id, turn) and state.mark_at(key) == turn.waived_mark()
}

// Whether this turn has reached that stage. If it's canceled, the turns that it waived are gone. No
// other mark has changed.
spec fn settles(before: State, after: State, unit: Text, id: Text, ending: Event) -> Bool {
  turn = before.manual_turn_at(unit, id) else return false
  key: MarkKey = (unit, turn.nurse, turn.shift.position(), id)
  before.mark_at(key) is some(was)
    and after.mark_at(key) is some(now)
    and now.event == ending
    and now.shift == was.shift
    and now.kind == was.kind
    and now.source == was.source
    and every other: MarkKey {
      if ending is :canceled and is_waived_by(before, other, unit, id, turn) {
        after.marks.row(other) is none
      } else {
        other == key or after.marks.row(other) == before.marks.row(other)
      }
    }
}

pub fn void(edit state: State, viewer: Viewer, id: Str, voided: Voided) {
  spec unit = viewer.unit_id()
  claim succeeds
    == ((old state).manual_turn_at(unit, id) is some(was)
      and stages.may_void(old state, viewer.mark_key(was.nurse, was.shift, id)))
  claim if succeeds and (old state).is_valid() { state.is_valid() }
  claim if succeeds { settles(old state, state, unit, id, :canceled) }
  claim if succeeds and (old state).manual_turn_at(unit, id) is some(was) {
    stages.is_voided(old state, state, viewer.mark_key(was.nurse, was.shift, id), voided)
  }

  turn = viewer.manual_turn(state, id)
  _ = stages.void_mark(edit state, viewer, viewer.mark_key(turn.nurse, turn.shift, id), voided)
  undo_waived(edit state, viewer, id, turn)
}
