// What a turn by hand and a logged turn share: saving one, with the turns that it waives.
import ../access { Viewer }
import ../state { ManualTurn, MarkKey, State }

// Whether the only new rows are this turn, its mark and those of the turns that it waives.
pub spec fn adds_turn(before: State, after: State, unit: Text, id: Text, turn: ManualTurn) -> Bool {
  key: MarkKey = (unit, turn.nurse, turn.shift.position(), id)
  before.manual_turns.row((unit, id)) is none
    and after.manual_turn_at(unit, id) == turn
    and after.manual_turns.differs_only_at(before.manual_turns, (unit, id))
    and before.marks.row(key) is none
    and after.mark_at(key) == turn.first_mark()
    and after.has_all_waived(unit, id, turn)
    and every other: MarkKey {
      if is_waived_key(other, unit, id, turn) {
        before.marks.row(other) is none and after.mark_at(other) == turn.waived_mark()
      } else {
        other == key or after.marks.row(other) == before.marks.row(other)
      }
    }
}

// Whether this is where one of the turns that it waives is filed.
pub spec fn is_waived_key(key: MarkKey, unit: Text, id: Text, turn: ManualTurn) -> Bool {
  key == (unit, key.1, turn.shift.position(), id) and turn.waived.has(key.1)
}

pub fn save(edit state: State, viewer: Viewer, id: Str, turn: ManualTurn) {
  claim adds_turn(old state, state, viewer.unit_id(), id, turn)

  state.marks.insert(viewer.mark_key(turn.nurse, turn.shift, id), viewer.seal(turn.first_mark()))
  add_waived(edit state, viewer, id, turn)
  state.manual_turns.insert(viewer.key(id), viewer.seal(turn))
}

fn add_waived(edit state: State, viewer: Viewer, id: Str, turn: ManualTurn) {
  claim every key: MarkKey {
    if is_waived_key(key, viewer.unit_id(), id, turn) {
      (old state).marks.row(key) is none and state.mark_at(key) == turn.waived_mark()
    } else {
      state.marks.row(key) == (old state).marks.row(key)
    }
  }

  for at, nurse in turn.waived {
    invariant every key: MarkKey {
      if key == viewer.mark_key(key.1, turn.shift, id) and turn.waived[..at].has(key.1) {
        (old state).marks.row(key) is none and state.mark_at(key) == turn.waived_mark()
      } else {
        state.marks.row(key) == (old state).marks.row(key)
      }
    }

    state.marks.insert(viewer.mark_key(nurse, turn.shift, id), viewer.seal(turn.waived_mark()))
  }
}
