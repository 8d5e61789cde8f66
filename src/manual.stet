// Saves the turns that no selection gave.
import error
import json { Json }
import time
import server/saved_state { Tx }
import ./access { Viewer }
import ./calendar { ShiftId }
import ./lines { Histories }
import ./notes { Note }
import ./refusals
import ./rotation { Event, Kind, Mark, Nurse, Voided }
import ./skills { Skill, Skills }
import ./state { ManualTurn, MarkKey, Shift, State }
import ./turns

// Sends away a nurse who needn't be next in line, and returns the turn's id.
pub fn give(
  edit state: State,
  edit tx: Tx,
  viewer: Viewer,
  shift: ShiftId,
  kind: Kind,
  nurse: Str,
  note: Note,
) -> Text {
  spec unit_id = viewer.unit_id()
  spec position = shift.position()
  claim succeeds
    == ((old state).unit_at(unit_id) is some(settings)
      and shift.date.day_number() <= settings.date_at(old tx.now).day_number() + 1
      and (old state).is_present(unit_id, nurse, position)
      and not (old state).is_exempt(unit_id, nurse, kind, shift.date)
      and (old state).can_spare(unit_id, nurse, position))

  // It adds that one turn, and waives those of the exempt staff who are ahead. Nobody gets a debt.
  claim if succeeds {
    state.manual_turn_at(unit_id, result) is some(turn)
      and turn.nurse == nurse
      and turn.first_mark() == Mark { shift, kind, event: :assigned, source: :by_hand }
      and adds_turn(old state, state, unit_id, result, turn)
      and may_waive(old state, unit_id, turn.waived, shift, kind)
      and any line: List<Nurse> {
        lines.is_whole_line(old state, unit_id, shift, kind, line)
          and rotation.are_exempt_ahead(turn.waived, line, nurse)
      }
  }

  claim if succeeds { state.can_spare(unit_id, nurse, position) }

  unit = viewer.unit(state)
  scheduled = error.found(viewer.shift(state, shift))
  if time.days_between(unit.date_at(tx.now), shift.date) > 1 {
    fail error.conflict("a turn can't be given before the day before its shift", code: "too_early")
  }

  refusals.check_is_on_staff(state, viewer, nurse)
  refusals.check_is_on_roster(scheduled, nurse)
  refusals.check_has_no_turn(state, viewer, nurse, shift)
  refusals.check_is_not_exempt(state, viewer, nurse, kind, shift.date)

  if not can_spare(state, viewer, shift, scheduled, nurse) {
    fail error.conflict(
      "that nurse has a required skill that the shift can't spare",
      code: "below_minimum",
    )
  }

  line = lines.line_to_select(state, viewer, shift, scheduled, kind)
  passed = rotation.ahead_of(line, nurse).filter(one => not one.is_absent)
  id = tx.new_id()
  save(edit state, viewer, id, ManualTurn {
    source: :by_hand,
    shift,
    kind,
    nurse,
    note,
    made_by: viewer.person_id,
    made_at: tx.now,
    passed_over: passed.map(one => copy one.id),
    waived: rotation.exempt_ahead_of(line, nurse),
  })

  prove every other: Text {
    other == nurse
      or state.is_sent_away(unit_id, other, position)
        == (old state).is_sent_away(unit_id, other, position)
  }

  id
}

fn can_spare(state: State, viewer: Viewer, id: ShiftId, shift: Shift, nurse: Str) -> Bool {
  spec unit = viewer.unit_id()
  proved require state.shift_at(unit, id.position()) == shift
  claim result == state.can_spare(unit, nurse, id.position())

  own = viewer.stored_person(state, nurse).skills
  staying = skills_of_others(state, viewer, id, shift, nurse)
  viewer.unit(state).minimums.all(minimum => {
    not own.has(minimum.skill)
      or staying.count(skills => skills.has(minimum.skill)) >= minimum.count
  })
}

// The skills of each nurse who is present, apart from this one.
fn skills_of_others(
  state: State,
  viewer: Viewer,
  id: ShiftId,
  shift: Shift,
  nurse: Str,
) -> List<Skills> {
  spec unit = viewer.unit_id()
  claim every other in shift.roster { state.person_at(unit, other) is not none }
  claim every skill: Skill {
    result.count(skills => skills.has(skill)) == shift.roster.count(
      other => other != nurse and state.brings_skill(unit, other, id.position(), skill)
    )
  }

  present = lines.present(state, viewer, id, shift)
  var found = List<Skills>()
  for at, other in shift.roster {
    invariant every skill: Skill {
      found.count(skills => skills.has(skill)) == shift.roster[..at].count(
        one => one != nurse and state.brings_skill(unit, one, id.position(), skill)
      )
    }

    if other != nurse and present.has(other) {
      found.push(viewer.stored_person(state, other).skills)
    }
  }

  found
}

spec fn may_waive(state: State, unit: Text, nurses: [Text], shift: ShiftId, kind: Kind) -> Bool {
  every nurse in nurses {
    state.is_on_staff(unit, nurse) and state.is_exempt(unit, nurse, kind, shift.date)
  }
}

pub data LogEntry is Json { shift: ShiftId, kind: Kind, nurse: Text }

// An entry, with the id of its turn.
pub data Logged { id: Text, entry: LogEntry }

const max_days_ago = 730

// Records turns that have already been taken, and returns them in the same order. A refusal
// names the first bad entry.
pub fn log(
  edit state: State,
  edit tx: Tx,
  viewer: Viewer,
  entries: [LogEntry],
  note: Note,
) -> List<Logged> {
  spec unit = viewer.unit_id()
  claim if succeeds {
    result.map(one => one.entry) == entries and adds_log(old state, state, unit, result)
  }

  claim if succeeds {
    (old state).unit_at(unit) is some(settings) and every one in result {
      may_log(old state, unit, one.entry, settings.date_at(old tx.now))
    }
  }

  today = viewer.unit(state).date_at(tx.now)
  var logged = List<Logged>()
  for at, entry in entries {
    invariant logged.size == at and every i, one in logged { one.entry == entries[i] }
    invariant every one in logged { may_log(state, unit, one.entry, today) }
    invariant logged.all_distinct(one => (one.entry.nurse, one.entry.shift.position()))

    check_entry(state, viewer, entry, entries[..at], today) catch e {
      fail error.with_field(e, "turns[{at}]")
    }

    logged.push(Logged { id: tx.new_id(), entry })
  }

  in_order = logged.sorted_by(one => one.entry.shift.position())
  proof permutation_distinct(in_order, logged, one => (one.entry.nurse, one.entry.shift.position()))
  save_log(edit state, viewer, in_order, note, tx.now)
  logged
}

// Each turn waives others by the line as it stands once those before it are saved.
fn save_log(edit state: State, viewer: Viewer, logged: [Logged], note: Note, now: Moment) {
  spec unit = viewer.unit_id()
  proved require every one in logged {
    state.is_on_staff(unit, one.entry.nurse)
      and not state.is_sent_away(unit, one.entry.nurse, one.entry.shift.position())
  }

  proved require logged.all_distinct(one => (one.entry.nurse, one.entry.shift.position()))
  claim succeeds and adds_log(old state, state, unit, logged)

  staff = lines.leaves_of_staff(state, viewer)
  var histories = Histories()
  for at, one in logged {
    invariant adds_log(old state, state, unit, logged[..at])

    LogEntry { shift, kind, nurse } = one.entry
    turn = ManualTurn {
      source: :log,
      shift,
      kind,
      nurse,
      note,
      made_by: viewer.person_id,
      made_at: now,
      passed_over: [],
      waived: histories.exempt_ahead_of(state, viewer, staff, shift, kind, nurse),
    }

    save(edit state, viewer, one.id, turn)
    histories.add(one.id, turn)
  }
}

// Whether the only new rows are a completed turn for each entry, which is its nurse's only one on
// that shift, and the turns that those waive.
spec fn adds_log(before: State, after: State, unit: Text, logged: [Logged]) -> Bool {
  (every one in logged { is_logged(before, after, unit, one.entry, one.id) })
    and (every key: (Text, Text) {
      after.manual_turns.row(key) == before.manual_turns.row(key)
        or any one in logged { key == (unit, one.id) }
    })
    and every key: MarkKey {
      after.marks.row(key) == before.marks.row(key)
        or (before.marks.row(key) is none and is_from_log(before, after, unit, key))
    }
}

// Whether a mark is a newly logged turn, or one that such a turn waives for someone who is exempt.
spec fn is_from_log(before: State, after: State, unit: Text, key: MarkKey) -> Bool {
  (_, nurse, _, id) = key
  turn = after.manual_turn_at(unit, id) else return false
  before.manual_turns.row((unit, id)) is none
    and turn.source is :log
    and key == (unit, nurse, turn.shift.position(), id)
    and if nurse == turn.nurse {
      after.mark_at(key) == turn.first_mark()
    } else {
      turn.waived.has(nurse)
        and after.mark_at(key) == turn.waived_mark()
        and before.is_on_staff(unit, nurse)
        and before.is_exempt(unit, nurse, turn.kind, turn.shift.date)
    }
}

spec fn is_logged(before: State, after: State, unit: Text, entry: LogEntry, id: Text) -> Bool {
  position = entry.shift.position()
  mark = Mark { shift: entry.shift, kind: entry.kind, event: :completed, source: :log }
  turn = after.manual_turn_at(unit, id) else return false
  before.manual_turns.row((unit, id)) is none
    and before.marks.row((unit, entry.nurse, position, id)) is none
    and turn.nurse == entry.nurse
    and turn.first_mark() == mark
    and after.mark_at((unit, entry.nurse, position, id)) == mark
    and after.has_all_waived(unit, id, turn)
    and every other: Text {
      other == id
        or after.event_at((unit, entry.nurse, position, other)) is not some(:assigned | :completed)
    }
}

spec fn may_log(state: State, unit: Text, entry: LogEntry, today: time.Date) -> Bool {
  1 <= today.day_number() - entry.shift.date.day_number() <= 730
    and state.is_on_staff(unit, entry.nurse)
    and not state.is_sent_away(unit, entry.nurse, entry.shift.position())
    and not state.is_exempt(unit, entry.nurse, entry.kind, entry.shift.date)
}

fn LogEntry.clashes_with(self, other: LogEntry) -> Bool {
  @nurse == other.nurse and @shift.position() == other.shift.position()
}

fn check_entry(
  state: State,
  viewer: Viewer,
  entry: LogEntry,
  earlier: [LogEntry],
  today: time.Date,
) {
  claim succeeds
    == (may_log(state, viewer.unit_id(), entry, today)
      and every other in earlier { not other.clashes_with(entry) })

  days_ago = time.days_between(entry.shift.date, today)
  if days_ago < 1 {
    fail error.conflict("a logged turn has to be dated before today", code: "too_early")
  }

  if days_ago > max_days_ago {
    fail error.conflict("a logged turn can be at most {max_days_ago} days old", code: "too_old")
  }

  refusals.check_is_on_staff(state, viewer, entry.nurse)
  refusals.check_has_no_turn(state, viewer, entry.nurse, entry.shift)
  if earlier.any(other => other.clashes_with(entry)) { fail refusals.has_turn() }
  refusals.check_is_not_exempt(state, viewer, entry.nurse, entry.kind, entry.shift.date)
}

// Whether the only new rows are this turn, its mark and those of the turns that it waives.
spec fn adds_turn(before: State, after: State, unit: Text, id: Text, turn: ManualTurn) -> Bool {
  key: MarkKey = (unit, turn.nurse, turn.shift.position(), id)
  before.manual_turns.row((unit, id)) is none
    and after.manual_turn_at(unit, id) == turn
    and after.manual_turns.differs_only_at(before.manual_turns, (unit, id))
    and before.marks.row(key) is none
    and after.mark_at(key) == turn.first_mark()
    and after.has_all_waived(unit, id, turn)
    and every other: MarkKey {
      if is_waived_key(other, unit, id, turn) {
        before.marks.row(other) is none and after.mark_at(other) == turn.waived_mark()
      } else {
        other == key or after.marks.row(other) == before.marks.row(other)
      }
    }
}

// Whether this is where one of the turns that it waives is filed.
spec fn is_waived_key(key: MarkKey, unit: Text, id: Text, turn: ManualTurn) -> Bool {
  key == (unit, key.1, turn.shift.position(), id) and turn.waived.has(key.1)
}

fn save(edit state: State, viewer: Viewer, id: Str, turn: ManualTurn) {
  claim adds_turn(old state, state, viewer.unit_id(), id, turn)

  state.marks.insert(viewer.mark_key(turn.nurse, turn.shift, id), viewer.seal(turn.first_mark()))
  add_waived(edit state, viewer, id, turn)
  state.manual_turns.insert(viewer.key(id), viewer.seal(turn))
}

fn add_waived(edit state: State, viewer: Viewer, id: Str, turn: ManualTurn) {
  claim every key: MarkKey {
    if is_waived_key(key, viewer.unit_id(), id, turn) {
      (old state).marks.row(key) is none and state.mark_at(key) == turn.waived_mark()
    } else {
      state.marks.row(key) == (old state).marks.row(key)
    }
  }

  for at, nurse in turn.waived {
    invariant every key: MarkKey {
      if key == viewer.mark_key(key.1, turn.shift, id) and turn.waived[..at].has(key.1) {
        (old state).marks.row(key) is none and state.mark_at(key) == turn.waived_mark()
      } else {
        state.marks.row(key) == (old state).marks.row(key)
      }
    }

    state.marks.insert(viewer.mark_key(nurse, turn.shift, id), viewer.seal(turn.waived_mark()))
  }
}

// Completing a turn again changes nothing.
pub fn complete(edit state: State, viewer: Viewer, id: Str, now: Moment) {
  spec unit = viewer.unit_id()
  claim succeeds
    == ((old state).manual_turn_at(unit, id) is some(was)
      and (old state).event_at(viewer.mark_key(was.nurse, was.shift, id)) != :canceled
      and (old state).unit_at(unit) is some(settings)
      and was.shift.date <= settings.date_at(now))
  claim if succeeds and (old state).is_valid() { state.is_valid() }
  claim if succeeds { settles(old state, state, unit, id, :completed) }

  turn = viewer.manual_turn(state, id)
  refusals.check_date_has_come(state, viewer, turn.shift, now)
  turns.settle(edit state, viewer, viewer.mark_key(turn.nurse, turn.shift, id), :completed)
}

pub fn cancel(edit state: State, viewer: Viewer, id: Str) {
  spec unit = viewer.unit_id()
  claim succeeds
    == ((old state).manual_turn_at(unit, id) is some(was)
      and (old state).event_at(viewer.mark_key(was.nurse, was.shift, id)) != :completed)
  claim if succeeds and (old state).is_valid() { state.is_valid() }
  claim if succeeds { settles(old state, state, unit, id, :canceled) }

  turn = viewer.manual_turn(state, id)
  turns.settle(edit state, viewer, viewer.mark_key(turn.nurse, turn.shift, id), :canceled)
  undo_waived(edit state, viewer, id, turn)
}

fn undo_waived(edit state: State, viewer: Viewer, id: Str, turn: ManualTurn) {
  claim every key: MarkKey {
    state.marks.row(key)
      == if is_waived_by(old state, key, viewer.unit_id(), id, turn) {
        none
      } else {
        (old state).marks.row(key)
      }
  }

  for nurse in turn.waived {
    key = viewer.mark_key(nurse, turn.shift, id)
    if viewer.open(state.marks.get(key) else continue) == turn.waived_mark() {
      state.marks.remove(key)
    }
  }
}

spec fn is_waived_by(state: State, key: MarkKey, unit: Text, id: Text, turn: ManualTurn) -> Bool {
  is_waived_key(key, unit, id, turn) and state.mark_at(key) == turn.waived_mark()
}

// Whether this turn has reached that stage. If it's canceled, the turns that it waived are gone. No
// other mark has changed.
spec fn settles(before: State, after: State, unit: Text, id: Text, ending: Event) -> Bool {
  turn = before.manual_turn_at(unit, id) else return false
  key: MarkKey = (unit, turn.nurse, turn.shift.position(), id)
  before.mark_at(key) is some(was)
    and after.mark_at(key) is some(now)
    and now.event == ending
    and now.shift == was.shift
    and now.kind == was.kind
    and now.source == was.source
    and every other: MarkKey {
      if ending is :canceled and is_waived_by(before, other, unit, id, turn) {
        after.marks.row(other) is none
      } else {
        other == key or after.marks.row(other) == before.marks.row(other)
      }
    }
}

pub fn void(edit state: State, viewer: Viewer, id: Str, voided: Voided) {
  spec unit = viewer.unit_id()
  claim succeeds
    == ((old state).manual_turn_at(unit, id) is some(was)
      and turns.may_void(old state, viewer.mark_key(was.nurse, was.shift, id)))
  claim if succeeds and (old state).is_valid() { state.is_valid() }
  claim if succeeds { settles(old state, state, unit, id, :canceled) }
  claim if succeeds and (old state).manual_turn_at(unit, id) is some(was) {
    turns.is_voided(old state, state, viewer.mark_key(was.nurse, was.shift, id), voided)
  }

  turn = viewer.manual_turn(state, id)
  _ = turns.void_mark(edit state, viewer, viewer.mark_key(turn.nurse, turn.shift, id), voided)
  undo_waived(edit state, viewer, id, turn)
}
