// Saves the turns that no selection gave.
import error
import json { Json }
import time
import server/saved_state { Tx }
import ./access { Viewer }
import ./calendar { ShiftId }
import ./lines
import ./notes { Note }
import ./rotation { Kind, Voided }
import ./selection
import ./shifts
import ./state { ManualTurn, State }
import ./turns

// Sends away a nurse who needn't be next in line, and returns the turn's id.
pub fn give(
  edit state: State,
  edit tx: Tx,
  viewer: Viewer,
  shift: ShiftId,
  kind: Kind,
  nurse: Str,
  note: Note,
) -> Text {
  unit = viewer.unit(state)
  scheduled = error.found(viewer.shift(state, shift))
  if time.days_between(unit.date_at(tx.now), shift.date) > 1 {
    fail error.conflict("a turn can't be given before the day before its shift", code: "too_early")
  }

  check_is_on_staff(state, viewer, nurse)
  shifts.check_is_on_roster(scheduled, nurse)
  shifts.check_has_no_turn(state, viewer, nurse, shift)
  shifts.check_is_not_exempt(state, viewer, nurse, kind, shift.date)

  line = lines.line_for(state, viewer, shift, kind, lines.present(state, viewer, shift, scheduled))
  place = line.find_where(one => one.id == nurse) else panic("whoever is present is in the line")
  if unit.minimums.any(
    minimum => line[place].skills.has(minimum.skill) and selection.spare(line, minimum) <= 0
  ) {
    fail error.conflict(
      "that nurse has a required skill that the shift can't spare",
      code: "below_minimum",
    )
  }

  id = tx.new_id()
  save(edit state, viewer, id, ManualTurn {
    source: :by_hand,
    shift,
    kind,
    nurse,
    note,
    made_by: viewer.person_id,
    made_at: tx.now,
    passed_over: line[..place].map(one => copy one.id),
  })

  id
}

pub data LogEntry is Json { shift: ShiftId, kind: Kind, nurse: Text }

const max_days_ago = 730

// Records turns that have already been taken, and returns their ids in the same order. A refusal
// names the first bad entry.
pub fn log(
  edit state: State,
  edit tx: Tx,
  viewer: Viewer,
  entries: [LogEntry],
  note: Note,
) -> List<Text> {
  today = viewer.unit(state).date_at(tx.now)
  var ids = List<Text>()
  for at, entry in entries {
    check_entry(state, viewer, entry, today) catch e { fail error.with_field(e, "turns[{at}]") }
    id = tx.new_id()
    save(edit state, viewer, id, ManualTurn {
      source: :log,
      shift: entry.shift,
      kind: entry.kind,
      nurse: entry.nurse,
      note,
      made_by: viewer.person_id,
      made_at: tx.now,
      passed_over: [],
    })

    ids.push(id)
  }

  ids
}

fn check_entry(state: State, viewer: Viewer, entry: LogEntry, today: time.Date) {
  days_ago = time.days_between(entry.shift.date, today)
  if days_ago < 1 {
    fail error.conflict("a logged turn has to be dated before today", code: "too_early")
  }

  if days_ago > max_days_ago {
    fail error.conflict("a logged turn can be at most {max_days_ago} days old", code: "too_old")
  }

  check_is_on_staff(state, viewer, entry.nurse)
  shifts.check_has_no_turn(state, viewer, entry.nurse, entry.shift)
  shifts.check_is_not_exempt(state, viewer, entry.nurse, entry.kind, entry.shift.date)
}

fn check_is_on_staff(state: State, viewer: Viewer, nurse: Str) {
  if not viewer.employs(state, nurse) {
    fail error.bad_request("that nurse isn't on the staff", code: "unknown_nurse")
  }
}

fn save(edit state: State, viewer: Viewer, id: Str, turn: ManualTurn) {
  state.marks.insert(viewer.mark_key(turn.nurse, turn.shift, id), viewer.seal(turn.first_mark()))
  state.manual_turns.insert(viewer.key(id), viewer.seal(turn))
}

// Completing a turn again changes nothing.
pub fn complete(edit state: State, viewer: Viewer, id: Str, now: Moment) {
  turn = viewer.manual_turn(state, id)
  turns.check_date_has_come(state, viewer, turn.shift, now)
  turns.settle(edit state, viewer, viewer.mark_key(turn.nurse, turn.shift, id), :completed)
}

pub fn cancel(edit state: State, viewer: Viewer, id: Str) {
  turn = viewer.manual_turn(state, id)
  turns.settle(edit state, viewer, viewer.mark_key(turn.nurse, turn.shift, id), :canceled)
}

pub fn void(edit state: State, viewer: Viewer, id: Str, voided: Voided) {
  turn = viewer.manual_turn(state, id)
  _ = turns.void_mark(edit state, viewer, viewer.mark_key(turn.nurse, turn.shift, id), voided)
}
