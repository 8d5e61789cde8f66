// Completes, cancels and voids the turns that a selection gave, and cancels a whole selection.
import error
import ../access { Viewer }
import ../refusals
import ../rotation { Mark, Voided }
import ../state { MarkKey, Round, Selection, State }
import ./stages

// Completing a turn again changes nothing.
pub fn complete(edit state: State, viewer: Viewer, id: Str, nurse: Str, now: Moment) {
  spec unit = viewer.unit_id()
  claim if succeeds and (old state).is_valid() { state.is_valid() }
  claim succeeds
    == ((old state).selection_at(unit, id) is some(was)
      and was.pick_of(nurse) is some(pick)
      and (old state).event_at(viewer.pick_key(id, was, pick)) != :canceled
      and (old state).unit_at(unit) is some(settings)
      and was.shift.date <= settings.date_at(now))

  // That one turn is completed, and no mark is added, so it counts once.
  claim if succeeds
      and (old state).selection_at(unit, id) is some(was)
      and was.pick_of(nurse) is some(pick) {
    key = viewer.pick_key(id, was, pick)
    (old state).mark_at(key) is some(turn)
      and state.mark_at(key) == Mark { ..turn, event: :completed }
      and state.marks.differs_only_at((old state).marks, key)
  }

  made = viewer.selection(state, id)
  pick = error.found(made.pick_of(nurse))
  refusals.check_date_has_come(state, viewer, made.shift, now)
  stages.settle(edit state, viewer, viewer.pick_key(id, made, pick), :completed)
}

// Canceling a selection's last turn cancels the selection too, since nobody went.
pub fn cancel(edit state: State, viewer: Viewer, id: Str, nurse: Str) {
  spec unit = viewer.unit_id()
  claim only_undoes(old state, state, unit, id)
  claim if succeeds and (old state).is_valid() { state.is_valid() }
  claim if succeeds {
    (old state).selection_at(unit, id) is some(was)
      and was.pick_of(nurse) is some(pick)
      and state.event_at(viewer.pick_key(id, was, pick)) == :canceled
  }

  // While someone else from the selection still goes, its other turns and its debts stand.
  claim if succeeds
      and (old state).selection_at(unit, id) is some(was)
      and was.pick_of(nurse) is some(pick) {
    every other in was.picks {
      if other.nurse != nurse
          and (old state).event_at(viewer.pick_key(id, was, other)) != :canceled {
        state.marks.differs_only_at((old state).marks, viewer.pick_key(id, was, pick))
      }
    }
  }

  claim if succeeds { ends_if_last(old state, state, viewer, id, nurse) }
  claim succeeds
    == ((old state).selection_at(unit, id) is some(was)
      and was.pick_of(nurse) is some(pick)
      and (old state).event_at(viewer.pick_key(id, was, pick)) != :completed)

  made = viewer.selection(state, id)
  pick = error.found(made.pick_of(nurse))
  stages.settle(edit state, viewer, viewer.pick_key(id, made, pick), :canceled)
  was_last = made.picks.all(one => {
    viewer.turn_mark(state, viewer.pick_key(id, made, one)).event is :canceled
  })

  if was_last { cancel_selection(edit state, viewer, id) }
}

// Whether a selection is canceled if this nurse's turn was its last, and no other selection
// changes.
spec fn ends_if_last(before: State, after: State, viewer: Viewer, id: Text, nurse: Text) -> Bool {
  unit = viewer.unit_id()
  was = before.selection_at(unit, id) else return false
  pick = was.pick_of(nurse) else return false
  position = was.shift.position()
  key = viewer.pick_key(id, was, pick)
  is_last = every other in was.picks {
    viewer.pick_key(id, was, other) == key
      or before.event_at(viewer.pick_key(id, was, other)) == :canceled
  }

  if is_last {
    after.selection_at(unit, id) == Selection { ..was, is_canceled: true }
      and after.selections.differs_only_at(before.selections, (unit, id))
      and (not before.is_valid() or after.is_undone_at(unit, id, position))
  } else {
    identical(after.selections, before.selections)
      and after.marks.differs_only_at(before.marks, key)
  }
}

// Leaves everyone standing as if the completed turn had been canceled instead.
pub fn void(edit state: State, viewer: Viewer, id: Str, nurse: Str, voided: Voided) {
  spec unit = viewer.unit_id()
  claim if succeeds and (old state).is_valid() { state.is_valid() }
  claim succeeds
    == ((old state).selection_at(unit, id) is some(was)
      and was.pick_of(nurse) is some(pick)
      and stages.may_void(old state, viewer.pick_key(id, was, pick)))

  claim if succeeds
      and (old state).selection_at(unit, id) is some(was)
      and was.pick_of(nurse) is some(pick) {
    key = viewer.pick_key(id, was, pick)
    stages.is_voided(old state, state, key, voided)
      and if (old state).event_at(key) == :completed {
        ends_if_last(old state, state, viewer, id, nurse)
      } else {
        identical(state, old state)
      }
  }

  // Besides that turn, it changes no more than canceling one would.
  claim if succeeds
      and (old state).selection_at(unit, id) is some(was)
      and was.pick_of(nurse) is some(pick) {
    every key: MarkKey {
      key == viewer.pick_key(id, was, pick) or is_kept_or_undone(old state, state, unit, id, key)
    }
  }

  made = viewer.selection(state, id)
  pick = error.found(made.pick_of(nurse))
  if stages.void_mark(edit state, viewer, viewer.pick_key(id, made, pick), voided) {
    cancel(edit state, viewer, id, nurse)
  }
}

// Whether the only marks to change are this selection's, whose turns are canceled and skips
// removed.
spec fn only_undoes(before: State, after: State, unit: Text, id: Text) -> Bool {
  every key: MarkKey { is_kept_or_undone(before, after, unit, id, key) }
}

spec fn is_kept_or_undone(before: State, after: State, unit: Text, id: Text, key: MarkKey) -> Bool {
  after.marks.row(key) == before.marks.row(key)
    or (key.0 == unit and before.mark_at(key) is some(was) and match was.event {
      :assigned => after.mark_at(key) == Mark { ..was, event: :canceled }
        and before.selection_at(unit, id) is some(made)
        and any pick in made.picks { key.1 == pick.nurse and key.3 == pick.mark_id(id) }
      :deferred | :waived => was.record_id(key.3) == id and after.marks.row(key) is none
      :completed | :canceled => false
    })
}

// Leaves everyone standing as if the selection had never been made.
pub fn cancel_selection(edit state: State, viewer: Viewer, id: Str) {
  spec unit = viewer.unit_id()
  claim only_undoes(old state, state, unit, id)
  claim if succeeds and (old state).is_valid() { state.is_valid() }
  claim if succeeds {
    (old state).selection_at(unit, id) is some(was)
      and state.selection_at(unit, id) == Selection { ..was, is_canceled: true }
      and state.selections.differs_only_at((old state).selections, (unit, id))
      and if (old state).is_valid() { state.is_undone_at(unit, id, was.shift.position()) }
  }

  claim if (old state).selection_at(unit, id) is some(was) and every pick in was.picks {
    (old state).event_at(viewer.pick_key(id, was, pick)) != :completed
  } {
    succeeds
  }

  made = viewer.selection(state, id)
  for at, pick in made.picks {
    invariant only_undoes(old state, state, unit, id)
    invariant every done in made.picks[..at] {
      state.event_at(viewer.pick_key(id, made, done)) == :canceled
    }

    stages.settle(edit state, viewer, viewer.pick_key(id, made, pick), :canceled)
  }

  skipped = skip_keys(viewer, made.rounds(id))
  prove every key: MarkKey {
    if (old state).is_valid()
        and key == viewer.mark_key(key.1, made.shift, key.3)
        and (old state).mark_at(key) is some(mark)
        and mark.source is :selection
        and mark.record_id(key.3) == id {
      if mark.event is :deferred | :waived {
        skipped.has(key)
      } else {
        any pick in made.picks { key == viewer.pick_key(id, made, pick) }
      }
    }
  }

  for at, key in skipped {
    invariant only_undoes(old state, state, unit, id)
    invariant every pick in made.picks {
      state.event_at(viewer.pick_key(id, made, pick)) == :canceled
    }

    invariant every done in skipped[..at] {
      if state.mark_at(done) is some(left) and left.record_id(done.3) == id {
        left.event is not :deferred | :waived
      }
    }

    mark = viewer.open(state.marks.get(key) else continue)
    if mark.event is :deferred | :waived and mark.record_id(key.3) == id { state.marks.remove(key) }
  }

  state.selections.put(viewer.key(id), viewer.seal(Selection { ..made, is_canceled: true }))
}

// Where the marks are of those whom these rounds passed over.
fn skip_keys(viewer: Viewer, rounds: [Round]) -> List<MarkKey> {
  claim every key in result { key.0 == viewer.unit_id() }
  claim every round in rounds {
    every nurse: Text {
      if round.accounts_for(nurse, :deferred) or round.accounts_for(nurse, :waived) {
        result.has(viewer.mark_key(nurse, round.shift, round.id))
      }
    }
  }

  rounds.flat_map(round => {
    passed = round.skips.map(skip => copy skip.nurse) + round.waived_absent
    passed.map(nurse => viewer.mark_key(nurse, round.shift, round.id))
  })
}
