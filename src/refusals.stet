// The refusals that more than one kind of request can get.
import error
import time
import ./access { Viewer }
import ./calendar { ShiftId }
import ./lines
import ./rotation { Kind }
import ./state { Shift, State }

pub fn check_is_on_roster(shift: Shift, nurse: Str) {
  if not shift.roster.has(nurse) {
    fail error.conflict("that nurse isn't on this shift's roster", code: "not_on_roster")
  }
}

// A nurse who has a turn on a shift can't be taken off it, or offer to take another.
pub fn check_has_no_turn(state: State, viewer: Viewer, nurse: Str, shift: ShiftId) {
  claim fails == state.is_sent_away(viewer.unit_id(), nurse, shift.position())

  if lines.is_away(state, viewer, nurse, shift) { fail has_turn() }
}

pub fn has_turn() -> error.Error {
  error.conflict("that nurse has been sent away for this shift", code: "has_turn")
}

pub fn check_is_not_exempt(state: State, viewer: Viewer, nurse: Str, kind: Kind, date: time.Date) {
  if viewer.is_exempt(state, nurse, kind, date) {
    fail error.conflict("that nurse is exempt on that date", code: "exempt")
  }
}

pub fn check_is_on_staff(state: State, viewer: Viewer, nurse: Str) {
  if not viewer.employs(state, nurse) {
    fail error.bad_request("that nurse isn't on the staff", code: "unknown_nurse")
  }
}

pub fn check_date_has_come(state: State, viewer: Viewer, shift: ShiftId, now: Moment) {
  if viewer.unit(state).date_at(now) < shift.date {
    fail error.conflict("a turn can't be completed before the day of its shift", code: "too_early")
  }
}

pub fn already_canceled() -> error.Error {
  error.conflict("the turn has been canceled", code: "already_canceled")
}
