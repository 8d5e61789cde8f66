// Enters a log of turns that have already been taken.
import error
import json { Json }
import time
import server/saved_state { Tx }
import ../access { Viewer }
import ../calendar { ShiftId }
import ../lines { Histories }
import ../notes { Note }
import ../refusals
import ../rotation { Kind, Mark }
import ../state { ManualTurn, MarkKey, State }
import ./manual

pub data LogEntry is Json { shift: ShiftId, kind: Kind, nurse: Text }

// An entry, with the id of its turn.
pub data Logged { id: Text, entry: LogEntry }

const max_days_ago = 730

// Returns the entries in the order that they were listed. A refusal names the first bad one.
pub fn enter(
  edit state: State,
  edit tx: Tx,
  viewer: Viewer,
  entries: [LogEntry],
  note: Note,
) -> List<Logged> {
  spec unit = viewer.unit_id()
  claim if succeeds {
    result.map(one => one.entry) == entries and adds_log(old state, state, unit, result)
  }

  claim if succeeds {
    (old state).unit_at(unit) is some(settings) and every one in result {
      may_log(old state, unit, one.entry, settings.date_at(old tx.now))
    }
  }

  today = viewer.unit(state).date_at(tx.now)
  var logged = List<Logged>()
  for at, entry in entries {
    invariant logged.size == at and every i, one in logged { one.entry == entries[i] }
    invariant every one in logged { may_log(state, unit, one.entry, today) }
    invariant logged.all_distinct(one => (one.entry.nurse, one.entry.shift.position()))

    check_entry(state, viewer, entry, entries[..at], today) catch e {
      fail error.with_field(e, "turns[{at}]")
    }

    logged.push(Logged { id: tx.new_id(), entry })
  }

  in_order = logged.sorted_by(one => one.entry.shift.position())
  proof permutation_distinct(in_order, logged, one => (one.entry.nurse, one.entry.shift.position()))
  save_log(edit state, viewer, in_order, note, tx.now)
  logged
}

// Each turn waives others by the line as it stands once those before it are saved.
fn save_log(edit state: State, viewer: Viewer, logged: [Logged], note: Note, now: Moment) {
  spec unit = viewer.unit_id()
  proved require every one in logged {
    state.is_on_staff(unit, one.entry.nurse)
      and not state.is_sent_away(unit, one.entry.nurse, one.entry.shift.position())
  }

  proved require logged.all_distinct(one => (one.entry.nurse, one.entry.shift.position()))
  claim succeeds and adds_log(old state, state, unit, logged)

  staff = lines.leaves_of_staff(state, viewer)
  var histories = Histories()
  for at, one in logged {
    invariant adds_log(old state, state, unit, logged[..at])

    LogEntry { shift, kind, nurse } = one.entry
    turn = ManualTurn {
      source: :log,
      shift,
      kind,
      nurse,
      note,
      made_by: viewer.person_id,
      made_at: now,
      passed_over: [],
      waived: histories.exempt_ahead_of(state, viewer, staff, shift, kind, nurse),
    }

    manual.save(edit state, viewer, one.id, turn)
    histories.add(one.id, turn)
  }
}

// Whether the only new rows are a completed turn for each entry, which is its nurse's only one on
// that shift, and the turns that those waive.
spec fn adds_log(before: State, after: State, unit: Text, logged: [Logged]) -> Bool {
  (every one in logged { is_logged(before, after, unit, one.entry, one.id) })
    and (every key: (Text, Text) {
      after.manual_turns.row(key) == before.manual_turns.row(key)
        or any one in logged { key == (unit, one.id) }
    })
    and every key: MarkKey {
      after.marks.row(key) == before.marks.row(key)
        or (before.marks.row(key) is none and is_from_log(before, after, unit, key))
    }
}

// Whether a mark is a newly logged turn, or one that such a turn waives for someone who is exempt.
spec fn is_from_log(before: State, after: State, unit: Text, key: MarkKey) -> Bool {
  (_, nurse, _, id) = key
  turn = after.manual_turn_at(unit, id) else return false
  before.manual_turns.row((unit, id)) is none
    and turn.source is :log
    and key == (unit, nurse, turn.shift.position(), id)
    and if nurse == turn.nurse {
      after.mark_at(key) == turn.first_mark()
    } else {
      turn.waived.has(nurse)
        and after.mark_at(key) == turn.waived_mark()
        and before.is_on_staff(unit, nurse)
        and before.is_exempt(unit, nurse, turn.kind, turn.shift.date)
    }
}

spec fn is_logged(before: State, after: State, unit: Text, entry: LogEntry, id: Text) -> Bool {
  position = entry.shift.position()
  mark = Mark { shift: entry.shift, kind: entry.kind, event: :completed, source: :log }
  turn = after.manual_turn_at(unit, id) else return false
  before.manual_turns.row((unit, id)) is none
    and before.marks.row((unit, entry.nurse, position, id)) is none
    and turn.nurse == entry.nurse
    and turn.first_mark() == mark
    and after.mark_at((unit, entry.nurse, position, id)) == mark
    and after.has_all_waived(unit, id, turn)
    and every other: Text {
      other == id
        or after.event_at((unit, entry.nurse, position, other)) is not some(:assigned | :completed)
    }
}

spec fn may_log(state: State, unit: Text, entry: LogEntry, today: time.Date) -> Bool {
  1 <= today.day_number() - entry.shift.date.day_number() <= 730
    and state.is_on_staff(unit, entry.nurse)
    and not state.is_sent_away(unit, entry.nurse, entry.shift.position())
    and not state.is_exempt(unit, entry.nurse, entry.kind, entry.shift.date)
}

fn LogEntry.clashes_with(self, other: LogEntry) -> Bool {
  @nurse == other.nurse and @shift.position() == other.shift.position()
}

fn check_entry(
  state: State,
  viewer: Viewer,
  entry: LogEntry,
  earlier: [LogEntry],
  today: time.Date,
) {
  claim succeeds
    == (may_log(state, viewer.unit_id(), entry, today)
      and every other in earlier { not other.clashes_with(entry) })

  days_ago = time.days_between(entry.shift.date, today)
  if days_ago < 1 {
    fail error.conflict("a logged turn has to be dated before today", code: "too_early")
  }

  if days_ago > max_days_ago {
    fail error.conflict("a logged turn can be at most {max_days_ago} days old", code: "too_old")
  }

  refusals.check_is_on_staff(state, viewer, entry.nurse)
  refusals.check_has_no_turn(state, viewer, entry.nurse, entry.shift)
  if earlier.any(other => other.clashes_with(entry)) { fail refusals.has_turn() }
  refusals.check_is_not_exempt(state, viewer, entry.nurse, entry.kind, entry.shift.date)
}
