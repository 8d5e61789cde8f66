// Moves the mark of one turn to its next stage, however that turn was recorded.
import error
import ../access { Viewer }
import ../refusals
import ../rotation { Event, Mark, Voided }
import ../state { MarkKey, State }

// Completes or cancels the turn.
pub fn settle(edit state: State, viewer: Viewer, key: MarkKey, ending: Event) {
  proved require key.0 == viewer.unit_id() and ending is :completed | :canceled
  claim succeeds == ((old state).event_at(key) == :assigned or (old state).event_at(key) == ending)
  claim (old state).event_at(key) is some(:assigned | :completed | :canceled)
  claim if fails { identical(state, old state) }
  claim if succeeds {
    (old state).mark_at(key) is some(turn)
      and state.mark_at(key) == Mark { ..turn, event: ending }
      and state.marks.differs_only_at((old state).marks, key)
      and (turn.event is :assigned or identical(state, old state))
  }

  mark = viewer.turn_mark(state, key)
  if mark.event == ending { return }
  match mark.event {
    :assigned => state.marks.put(key, viewer.seal(Mark { ..mark, event: ending }))
    :completed => fail error.conflict("the turn has been completed", code: "already_completed")
    :canceled => fail refusals.already_canceled()
    :deferred | :waived => panic("a turn's mark isn't a skip")
  }
}

pub spec fn may_void(state: State, key: MarkKey) -> Bool {
  state.mark_at(key) is some(turn) and (turn.event is :completed or turn.voided is not none)
}

// Whether a turn is now canceled, with the record of its first void.
pub spec fn is_voided(before: State, after: State, key: MarkKey, voided: Voided) -> Bool {
  before.mark_at(key) is some(turn)
    and after.mark_at(key) == Mark { ..turn, event: :canceled, voided: turn.voided else voided }
}

// Returns false if the turn had already been voided, and then keeps that record of it.
pub fn void_mark(edit state: State, viewer: Viewer, key: MarkKey, voided: Voided) -> Bool {
  proved require key.0 == viewer.unit_id()
  claim succeeds == may_void(old state, key)
  claim if succeeds {
    is_voided(old state, state, key, voided)
      and state.marks.differs_only_at((old state).marks, key)
      and result == ((old state).event_at(key) == :completed)
      and (result or identical(state, old state))
  }

  mark = viewer.turn_mark(state, key)
  if mark.voided is not none { return false }
  if mark.event is not :completed {
    fail error.conflict("only a completed turn can be voided", code: "not_completed")
  }

  state.marks.put(key, viewer.seal(Mark { ..mark, event: :canceled, voided }))
  true
}
