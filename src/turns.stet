// Saves a selection, and what it means for each nurse.
part replacement, proofs/turns

import error
import time
import server/saved_state { Tx }
import ./access { Viewer }
import ./calendar { ShiftId }
import ./choosing { Decision }
import ./lines
import ./notes { Note }
import ./refusals
import ./rotation { Event, Kind, Mark, Nurse, Voided }
import ./skills { Headcount, Skill }
import ./state { MarkKey, Pick, PickReason, Replacement, Roster, Selection, Skip, State }

// Chooses up to `wanted` more nurses from those who are present, and returns the selection's id.
pub fn select(
  edit state: State,
  edit tx: Tx,
  viewer: Viewer,
  shift: ShiftId,
  kind: Kind,
  wanted: Headcount,
) -> Text {
  // It completes no turn.
  claim every key: MarkKey {
    if (old state).marks.row(key) is none { state.event_at(key) != :completed }
  }

  // What's saved is the choice from the stored line, by the unit's own minimums and rules.
  claim if succeeds {
    (old state).unit_at(viewer.unit_id()) is some(settings)
      and state.selection_at(viewer.unit_id(), result) is some(made)
      and any line: List<Nurse> {
        lines.is_whole_line(old state, viewer.unit_id(), shift, kind, line)
          and choosing.choose(
            line, settings.minimums, wanted, settings.turn_rules.order,
          ) returns choice
          and records(made, choice.decisions)
          and made.is_exhaustive == choice.is_exhaustive
      }
  }

  // It isn't refused for a shift that's near enough, and has the skills that it needs.
  claim if (old state).meets_minimums(viewer.unit_id(), shift.position())
      and (old state).unit_at(viewer.unit_id()) is some(settings)
      and shift.date.day_number() <= settings.date_at(old tx.now).day_number() + 1 {
    succeeds
  }

  // It adds one selection, with the marks that it names, and changes no row that was there.
  claim if succeeds {
    (old state).selections.row(viewer.key(result)) is none
      and state.selections.differs_only_at((old state).selections, viewer.key(result))
      and state.selection_at(viewer.unit_id(), result) is some(made)
      and made.shift == shift
      and made.kind == kind
      and made.wanted == wanted
      and not made.is_canceled
      and state.is_recorded(viewer.unit_id(), result, made)
  }

  claim every key: MarkKey {
    if (old state).marks.row(key) is some(row) { state.marks.row(key) == row }
  }

  claim if succeeds {
    every key: MarkKey {
      if (old state).marks.row(key) is none and state.marks.row(key) is not none {
        key == viewer.mark_key(key.1, shift, result)
          and state.mark_at(key) is some(mark)
          and mark.shift == shift
          and mark.kind == kind
          and mark.source is :selection
          and mark.voided is none
          and mark.selection is none
          and state.selection_at(key.0, result)?.accounts_for(key.1, mark.event) == true
          and (old state).may_be_given(key.0, key.1, shift, kind, mark.event)
      }
    }
  }

  claim if succeeds { state.meets_minimums(viewer.unit_id(), shift.position()) }

  unit = viewer.unit(state)
  scheduled = error.found(viewer.shift(state, shift))
  if time.days_between(unit.date_at(tx.now), shift.date) > 1 {
    fail error.conflict(
      "a selection can't be made before the day before its shift",
      code: "too_early",
    )
  }

  line = lines.line_to_select(state, viewer, shift, scheduled, kind)
  prove every minimum in unit.minimums {
    scheduled.roster.count(
      nurse => state.brings_skill(viewer.unit_id(), nurse, shift.position(), minimum.skill)
    ) <= choosing.holders(line, minimum.skill)
  } by {
    those_present_line_up(
      state,
      viewer.unit_id(),
      shift,
      kind,
      line,
      scheduled.roster,
      minimum.skill,
    )
  }

  choice = choosing.choose(line, unit.minimums, wanted, unit.turn_rules.order) catch _ {
    fail error.conflict("the shift is already below a skill minimum", code: "below_minimum")
  }

  prove every one in choice.decisions {
    if event_for(one) is some(event) {
      state.may_be_given(viewer.unit_id(), one.nurse.id, shift, kind, event)
    }
  }

  id = tx.new_id()
  blank = Selection {
    shift,
    kind,
    wanted,
    made_by: viewer.person_id,
    made_at: tx.now,
    picks: [],
    skips: [],
    is_exhaustive: choice.is_exhaustive,
  }

  save(edit state, viewer, id, with_names(blank, choice.decisions), choice.decisions)
  prove every minimum in unit.minimums {
    scheduled.roster.count(
      nurse => state.brings_skill(viewer.unit_id(), nurse, shift.position(), minimum.skill)
    ) >= minimum.count
  } by {
    those_not_picked_stay(
      old state,
      state,
      viewer.unit_id(),
      id,
      shift,
      kind,
      choice.decisions,
      scheduled.roster,
      minimum.skill,
      none,
    )
  }

  id
}

fn save(edit state: State, viewer: Viewer, id: Str, made: Selection, decisions: [Decision]) {
  spec unit = viewer.unit_id()
  proved require records(made, decisions)
    and state.shift_at(unit, made.shift.position()) is not none
  proved require every one in decisions {
    if one.outcome is :essential(why) and not why.owes_turn {
      state.has_offered(unit, one.nurse.id, made.kind, made.shift.position())
    }
  }

  claim (old state).selections.row((unit, id)) is none
  claim state.selections.differs_only_at((old state).selections, (unit, id))
  claim state.selection_at(unit, id) == made and state.is_recorded(unit, id, made)
  claim adds_marks(old state, state, unit, id, made.shift, made.kind, decisions, none)

  add_marks(edit state, viewer, id, made.shift, made.kind, decisions)
  state.selections.insert(viewer.key(id), viewer.seal(made))
  spec position = made.shift.position()
  prove every one in decisions {
    event = state.event_at((unit, one.nurse.id, position, id))
    (if one.outcome is :goes { event == :assigned } else { true })
      and (if one.outcome is :exempt { event == :waived } else { true })
      and (if one.outcome is :essential(why) and why.owes_turn { event == :deferred } else { true })
  }
}

// Whether a selection names just the nurses that these decisions reach, each in the right list.
spec fn records(made: Selection, decisions: [Decision]) -> Bool {
  (every one in decisions {
    if event_for(one) is some(event) { made.accounts_for(one.nurse.id, event) }
  })
    and (every one in decisions {
      if one.outcome is not :goes and one.outcome is not :not_reached and not one.nurse.is_absent {
        any skip in made.skips { skip.nurse == one.nurse.id }
      }
    })
    and (every pick in made.picks {
      pick.replaces is none
        and any one in decisions { one.nurse.id == pick.nurse and one.outcome is :goes }
    })
    and (every nurse in made.waived_absent {
      any one in decisions { one.nurse.id == nurse and one.outcome is :exempt }
    })
    and every skip in made.skips {
      any one in decisions {
        one.nurse.id == skip.nurse and not one.nurse.is_absent and match skip.reason {
          :exempt => one.outcome is :exempt and not skip.owes_turn
          :essential => one.outcome is :essential(why)
            and why.owes_turn == skip.owes_turn
            and why.skills == skip.skills
        }
      }
    }
}

fn with_names(blank: Selection, decisions: [Decision]) -> Selection {
  proved require every one in decisions {
    if one.nurse.is_absent { one.outcome is :exempt | :not_reached }
  }

  claim records(result, decisions)
  claim result.shift == blank.shift
    and result.kind == blank.kind
    and result.wanted == blank.wanted
    and result.is_exhaustive == blank.is_exhaustive
    and result.is_canceled == blank.is_canceled

  var picks = List<Pick>(), skips = List<Skip>(), waived_absent = List<Text>()
  for decision in decisions {
    nurse = decision.nurse
    match decision.outcome {
      :goes => picks.push(Pick { nurse: nurse.id, reason: reason_to_pick(nurse) })
      :exempt if nurse.is_absent => waived_absent.push(nurse.id)
      :exempt => skips.push(Skip { nurse: nurse.id, reason: :exempt })
      :essential(why) => skips.push(Skip {
        nurse: nurse.id,
        reason: :essential,
        skills: why.skills,
        owes_turn: why.owes_turn,
      })
      :not_reached => {}
    }
  }

  Selection { ..blank, picks, skips, waived_absent }
}

// Whether the only change to the marks is that these decisions have theirs.
spec fn adds_marks(
  before: State,
  after: State,
  unit: Text,
  id: Text,
  shift: ShiftId,
  kind: Kind,
  decisions: [Decision],
  part_of: Text?,
) -> Bool {
  (every one in decisions {
    if event_for(one) is some(event) {
      after.mark_at((unit, one.nurse.id, shift.position(), id))
        == Mark { shift, kind, event, selection: part_of }
    }
  })
    and every key: MarkKey {
      after.marks.row(key) == before.marks.row(key)
        or (before.marks.row(key) is none and any one in decisions {
          key == (unit, one.nurse.id, shift.position(), id) and event_for(one) is not none
        })
    }
}

// If `id` is a replacement's, `part_of` is its selection's.
fn add_marks(
  edit state: State,
  viewer: Viewer,
  id: Str,
  shift: ShiftId,
  kind: Kind,
  decisions: [Decision],
  part_of: Text? = none,
) {
  claim adds_marks(old state, state, viewer.unit_id(), id, shift, kind, decisions, part_of)

  for at, decision in decisions {
    invariant adds_marks(
      old state,
      state,
      viewer.unit_id(),
      id,
      shift,
      kind,
      decisions[..at],
      part_of,
    )

    event = event_for(decision) else continue
    mark = Mark { shift, kind, event, selection: part_of }
    state.marks.insert(viewer.mark_key(decision.nurse.id, shift, id), viewer.seal(mark))
  }
}

// What a decision adds to the nurse's history.
fn event_for(decision: Decision) -> Event? {
  claim (result == :assigned) == (decision.outcome is :goes)
  claim (result == :deferred) == (decision.outcome is :essential(why) and why.owes_turn)
  claim (result == :waived) == (decision.outcome is :exempt)
  claim result != :completed

  match decision.outcome {
    :goes => :assigned
    :exempt => :waived
    :essential(why) => if why.owes_turn { :deferred } else { none }
    :not_reached => none
  }
}

fn reason_to_pick(nurse: Nurse) -> PickReason {
  if nurse.is_volunteer() {
    :volunteered
  } else if nurse.debt() is none {
    :next_in_line
  } else {
    :owed_turn
  }
}

// The mark of the turn that a selection gave this nurse.
pub fn mark_of(state: State, viewer: Viewer, id: Str, made: Selection, pick: Pick) -> Mark {
  stored = state.marks.get(viewer.pick_key(id, made, pick)) else panic("every pick has a mark")
  viewer.open(stored)
}

// Completing a turn again changes nothing.
pub fn complete(edit state: State, viewer: Viewer, id: Str, nurse: Str, now: Moment) {
  spec unit = viewer.unit_id()
  claim if succeeds and (old state).is_valid() { state.is_valid() }
  claim succeeds
    == ((old state).selection_at(unit, id) is some(was)
      and was.has_picked(nurse)
      and (old state).event_at(viewer.turn_key(id, was, nurse)) != :canceled
      and (old state).unit_at(unit) is some(settings)
      and was.shift.date <= settings.date_at(now))

  // That one turn is completed, and no mark is added, so it counts once.
  claim if succeeds and (old state).selection_at(unit, id) is some(was) {
    key = viewer.turn_key(id, was, nurse)
    (old state).mark_at(key) is some(turn)
      and state.mark_at(key) == Mark { ..turn, event: :completed }
      and state.marks.differs_only_at((old state).marks, key)
  }

  made = viewer.selection(state, id)
  if not made.has_picked(nurse) { fail error.not_found() }
  refusals.check_date_has_come(state, viewer, made.shift, now)
  settle(edit state, viewer, viewer.turn_key(id, made, nurse), :completed)
}

// Canceling a selection's last turn cancels the selection too, since nobody went.
pub fn cancel(edit state: State, viewer: Viewer, id: Str, nurse: Str) {
  spec unit = viewer.unit_id()
  claim only_undoes(old state, state, unit, id)
  claim if succeeds and (old state).is_valid() { state.is_valid() }
  claim if succeeds {
    (old state).selection_at(unit, id) is some(was)
      and state.event_at(viewer.turn_key(id, was, nurse)) == :canceled
  }

  // While someone else from the selection still goes, its other turns and its debts stand.
  claim if succeeds and (old state).selection_at(unit, id) is some(was) {
    every pick in was.picks {
      if pick.nurse != nurse and (old state).event_at(viewer.pick_key(id, was, pick)) != :canceled {
        state.marks.differs_only_at((old state).marks, viewer.turn_key(id, was, nurse))
      }
    }
  }

  claim if succeeds { ends_if_last(old state, state, viewer, id, nurse) }
  claim succeeds
    == ((old state).selection_at(unit, id) is some(was)
      and was.has_picked(nurse)
      and (old state).event_at(viewer.turn_key(id, was, nurse)) != :completed)

  made = viewer.selection(state, id)
  if not made.has_picked(nurse) { fail error.not_found() }
  settle(edit state, viewer, viewer.turn_key(id, made, nurse), :canceled)
  if made.picks.all(pick => mark_of(state, viewer, id, made, pick).event is :canceled) {
    cancel_selection(edit state, viewer, id)
  }
}

// Whether a selection is canceled if this nurse's turn was its last, and no other selection
// changes.
spec fn ends_if_last(before: State, after: State, viewer: Viewer, id: Text, nurse: Text) -> Bool {
  unit = viewer.unit_id()
  was = before.selection_at(unit, id) else return false
  position = was.shift.position()
  key = viewer.turn_key(id, was, nurse)
  is_last = every pick in was.picks {
    viewer.pick_key(id, was, pick) == key
      or before.event_at(viewer.pick_key(id, was, pick)) == :canceled
  }

  if is_last {
    after.selection_at(unit, id) == Selection { ..was, is_canceled: true }
      and after.selections.differs_only_at(before.selections, (unit, id))
      and (not before.is_valid() or after.is_undone_at(unit, id, position))
  } else {
    identical(after.selections, before.selections)
      and after.marks.differs_only_at(before.marks, key)
  }
}

// Leaves everyone standing as if the completed turn had been canceled instead.
pub fn void(edit state: State, viewer: Viewer, id: Str, nurse: Str, voided: Voided) {
  spec unit = viewer.unit_id()
  claim if succeeds and (old state).is_valid() { state.is_valid() }
  claim succeeds
    == ((old state).selection_at(unit, id) is some(was)
      and was.has_picked(nurse)
      and may_void(old state, viewer.turn_key(id, was, nurse)))

  claim if succeeds and (old state).selection_at(unit, id) is some(was) {
    key = viewer.turn_key(id, was, nurse)
    is_voided(old state, state, key, voided)
      and if (old state).event_at(key) == :completed {
        ends_if_last(old state, state, viewer, id, nurse)
      } else {
        identical(state, old state)
      }
  }

  // Besides that turn, it changes no more than canceling one would.
  claim if succeeds and (old state).selection_at(unit, id) is some(was) {
    every key: MarkKey {
      key == viewer.turn_key(id, was, nurse) or is_kept_or_undone(old state, state, unit, id, key)
    }
  }

  made = viewer.selection(state, id)
  if not made.has_picked(nurse) { fail error.not_found() }
  if void_mark(edit state, viewer, viewer.turn_key(id, made, nurse), voided) {
    cancel(edit state, viewer, id, nurse)
  }
}

// Whether the only marks to change are this selection's, whose turns are canceled and skips
// removed.
spec fn only_undoes(before: State, after: State, unit: Text, id: Text) -> Bool {
  every key: MarkKey { is_kept_or_undone(before, after, unit, id, key) }
}

spec fn is_kept_or_undone(before: State, after: State, unit: Text, id: Text, key: MarkKey) -> Bool {
  after.marks.row(key) == before.marks.row(key)
    or (key.0 == unit and before.mark_at(key) is some(was) and match was.event {
      :assigned => after.mark_at(key) == Mark { ..was, event: :canceled }
        and before.selection_at(unit, id) is some(made)
        and any pick in made.picks { key.1 == pick.nurse and key.3 == pick.mark_id(id) }
      :deferred | :waived => was.record_id(key.3) == id and after.marks.row(key) is none
      :completed | :canceled => false
    })
}

// Leaves everyone standing as if the selection had never been made.
pub fn cancel_selection(edit state: State, viewer: Viewer, id: Str) {
  spec unit = viewer.unit_id()
  claim only_undoes(old state, state, unit, id)
  claim if succeeds and (old state).is_valid() { state.is_valid() }
  claim if succeeds {
    (old state).selection_at(unit, id) is some(was)
      and state.selection_at(unit, id) == Selection { ..was, is_canceled: true }
      and state.selections.differs_only_at((old state).selections, (unit, id))
      and if (old state).is_valid() { state.is_undone_at(unit, id, was.shift.position()) }
  }

  claim if (old state).selection_at(unit, id) is some(was) and every pick in was.picks {
    (old state).event_at(viewer.pick_key(id, was, pick)) != :completed
  } {
    succeeds
  }

  made = viewer.selection(state, id)
  for at, pick in made.picks {
    invariant only_undoes(old state, state, unit, id)
    invariant every done in made.picks[..at] {
      state.event_at(viewer.pick_key(id, made, done)) == :canceled
    }

    settle(edit state, viewer, viewer.pick_key(id, made, pick), :canceled)
  }

  skipped = skip_keys(viewer, id, made)
  for at, key in skipped {
    invariant only_undoes(old state, state, unit, id)
    invariant every pick in made.picks {
      state.event_at(viewer.pick_key(id, made, pick)) == :canceled
    }

    invariant every done in skipped[..at] {
      if state.mark_at(done) is some(left) and left.record_id(done.3) == id {
        left.event is not :deferred | :waived
      }
    }

    mark = viewer.open(state.marks.get(key) else continue)
    if mark.event is :deferred | :waived and mark.record_id(key.3) == id { state.marks.remove(key) }
  }

  state.selections.put(viewer.key(id), viewer.seal(Selection { ..made, is_canceled: true }))
}

spec fn has_keys(
  keys: [MarkKey],
  unit: Text,
  position: Int,
  id: Text,
  skips: [Skip],
  absent: [Text],
) -> Bool {
  (every skip in skips { keys.has((unit, skip.nurse, position, id)) })
    and every nurse in absent { keys.has((unit, nurse, position, id)) }
}

// Where the marks are of those whom a selection or its replacements passed over.
fn skip_keys(viewer: Viewer, id: Str, made: Selection) -> List<MarkKey> {
  spec unit = viewer.unit_id()
  spec position = made.shift.position()
  claim every key in result { key.0 == unit }
  claim has_keys(result, unit, position, id, made.skips, made.waived_absent)
  claim every pick in made.picks {
    if pick.replaces is some(one) {
      has_keys(result, unit, position, one.id, one.skips, one.waived_absent)
    }
  }

  var keys = keys_of(viewer, id, made.shift, made.skips, made.waived_absent)
  for pick in made.picks {
    if pick.replaces is some(one) {
      keys += keys_of(viewer, one.id, made.shift, one.skips, one.waived_absent)
    }
  }

  keys
}

fn keys_of(
  viewer: Viewer,
  id: Str,
  shift: ShiftId,
  skips: [Skip],
  absent: [Text],
) -> List<MarkKey> {
  (skips.map(skip => copy skip.nurse) + absent).map(nurse => viewer.mark_key(nurse, shift, id))
}

// Completes or cancels a turn of any source.
pub fn settle(edit state: State, viewer: Viewer, key: MarkKey, ending: Event) {
  proved require key.0 == viewer.unit_id() and ending is :completed | :canceled
  claim succeeds == ((old state).event_at(key) == :assigned or (old state).event_at(key) == ending)
  claim (old state).event_at(key) is some(:assigned | :completed | :canceled)
  claim if fails { identical(state, old state) }
  claim if succeeds {
    (old state).mark_at(key) is some(turn)
      and state.mark_at(key) == Mark { ..turn, event: ending }
      and state.marks.differs_only_at((old state).marks, key)
      and (turn.event is :assigned or identical(state, old state))
  }

  mark = viewer.open(state.marks.get(key) else panic("every turn has a mark"))
  if mark.event == ending { return }
  match mark.event {
    :assigned => state.marks.put(key, viewer.seal(Mark { ..mark, event: ending }))
    :completed => fail error.conflict("the turn has been completed", code: "already_completed")
    :canceled => fail refusals.already_canceled()
    :deferred | :waived => panic("a turn's mark isn't a skip")
  }
}

pub spec fn may_void(state: State, key: MarkKey) -> Bool {
  state.mark_at(key) is some(turn) and (turn.event is :completed or turn.voided is not none)
}

// Whether a turn is now canceled, with the record of its first void.
pub spec fn is_voided(before: State, after: State, key: MarkKey, voided: Voided) -> Bool {
  before.mark_at(key) is some(turn)
    and after.mark_at(key) == Mark { ..turn, event: :canceled, voided: turn.voided else voided }
}

// Returns false if the turn had already been voided, and then keeps that record of it.
pub fn void_mark(edit state: State, viewer: Viewer, key: MarkKey, voided: Voided) -> Bool {
  proved require key.0 == viewer.unit_id()
  claim succeeds == may_void(old state, key)
  claim if succeeds {
    is_voided(old state, state, key, voided)
      and state.marks.differs_only_at((old state).marks, key)
      and result == ((old state).event_at(key) == :completed)
      and (result or identical(state, old state))
  }

  mark = viewer.open(state.marks.get(key) else panic("every turn has a mark"))
  if mark.voided is not none { return false }
  if mark.event is not :completed {
    fail error.conflict("only a completed turn can be voided", code: "not_completed")
  }

  state.marks.put(key, viewer.seal(Mark { ..mark, event: :canceled, voided }))
  true
}
