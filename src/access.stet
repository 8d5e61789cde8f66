// Who may do what. Handlers look inside rows only through a Viewer, and don't test roles
// themselves.
import error
import settings
import time
import server/http
import server/private_rows { Private, Reader }
import server/saved_state { Tx }
import ./calendar { ShiftId }
import ./creators { Creators }
import ./rotation { Kind, Mark }
import ./rows/exemption { Exemption }
import ./state { ManualTurn, MarkKey, Person, Pick, Role, Selection, Shift, State, Unit }

// Someone on a unit's staff who is making a request.
pub check Viewer { reader: Reader, pub readonly person_id: Text, role: Role }

pub type Action = look | run_shift | manage

table may(role: Role, action: Action) -> Bool {
  :manager | _          => true
  :charge  | :run_shift => true
  _        | :look      => true
  _        | _          => false
}

fn not_allowed() -> error.Error {
  error.forbidden("your role can't do that", code: "not_allowed")
}

pub fn permit_new_unit(tx: Tx) {
  if not settings.Given<Creators>.get().include_author(tx) {
    fail error.forbidden(
      "your account can't create units, so ask the operator",
      code: "not_allowed",
    )
  }
}

// Anyone who isn't on the staff gets 404, as if the unit didn't exist.
pub fn viewer_for(state: State, caller: http.SignedIn<Text>, unit: Str, action: Action) -> Viewer {
  claim if succeeds { result.reader.owner == unit and may(result.role, action) }

  // The id and the role are those of the caller's own place on that unit's staff.
  claim if succeeds {
    state.staff.row((unit, result.person_id))?.read(result.reader) is some(person)
      and person.account_id == caller.id
      and person.role == result.role
  }

  claim if succeeds {
    state.staff.find(it => it.account, (caller.id, unit)) is not none
  }

  ((_, person_id), stored) = error.found(state.staff.find(it => it.account, (caller.id, unit)))
  reader = private_rows.read_as(unit)
  role = error.found(stored.read(reader)).role
  if not may(role, action) { fail not_allowed() }

  Viewer { reader, person_id, role }
}

// Nurses act for themselves, and whoever runs a shift may act for anyone.
pub fn Viewer.permit_for_any_of(self, nurses: [Str]) {
  if not nurses.has(@person_id) and not may(@role, :run_shift) { fail not_allowed() }
}

// A late swap could get a nurse out of a turn, so it's left to whoever runs the shift.
pub fn Viewer.permit_swap_on(self, state: State, shift: ShiftId, now: Moment) {
  claim succeeds
    == (@role is not :nurse
      or (state.unit_at(@unit_id()) is some(unit)
        and unit.date_at(now) < shift.date
        and not state.has_live_selection(@unit_id(), shift.position())
        and not state.has_live_manual_turn(@unit_id(), shift.position())))

  if may(@role, :run_shift) { return }
  if shift.date <= @unit(state).date_at(now)
      or @has_live_selection(state, shift)
      or @has_live_manual_turn(state, shift) {
    fail error.forbidden(
      "that shift's date has come or it has a selection or a turn, so ask a charge nurse to record the swap",
      code: "not_allowed",
    )
  }
}

pub fn Viewer.may_leave_shift_short(self) -> Bool { may(@role, :run_shift) }

pub fn Viewer.unit_id(self) -> Str { @reader.owner }

pub fn Viewer.key(self, id: Str) -> (Text, Text) { (@unit_id(), id) }

pub fn Viewer.open<T: Copy>(self, stored: Private<T>) -> T {
  stored.read(@reader) else panic("a row is stored under the unit that owns it")
}

pub spec fn Viewer.opened(self, stored: Private<Mark>) -> Mark? { stored.read(@reader) }

pub fn Viewer.seal<T>(self, take row: T) -> Private<T> { Private(@unit_id(), row) }

pub fn Viewer.unit(self, state: State) -> Unit {
  @open(state.units.get(@unit_id()) else panic("a unit with staff exists"))
}

// Fails with 404 unless they're on the staff now.
pub fn Viewer.person(self, state: State, id: Str) -> Person {
  person = @open(error.found(state.staff.get(@key(id))))
  if person.has_left { fail error.not_found() }
  person
}

pub fn Viewer.employs(self, state: State, id: Str) -> Bool {
  state.staff.get(@key(id)) is some(stored) and not @open(stored).has_left
}

// For an id from a stored row. Those who have left keep theirs.
pub fn Viewer.stored_person(self, state: State, id: Str) -> Person {
  @open(state.staff.get(@key(id)) else panic("nobody's row is ever removed"))
}

// The current staff, with their ids, in the order that they were added.
pub fn Viewer.staff(self, state: State) -> List<(Text, Person)> {
  claim every (id, person) in result {
    state.person_at(@unit_id(), id) == person and not person.has_left
  }

  claim every id: Text {
    if state.is_on_staff(@unit_id(), id) {
      any one in result { one.0 == id }
    }
  }

  claim result.all_distinct(one => one.0)

  var found = List<(Text, Person)>()
  for row in state.staff.all().under(@unit_id()) {
    invariant every one in found { _rest.rows_left().get((@unit_id(), one.0)) is none }
    invariant found.all_distinct(one => one.0)
    invariant every id: Text {
      if state.is_on_staff(@unit_id(), id) and _rest.rows_left().get((@unit_id(), id)) is none {
        any one in found { one.0 == id }
      }
    }

    person = @open(row.value())
    if not person.has_left { found.push((row.key().1, person)) }
  }

  found
}

pub data Disclosed { id: Text, exemption: Exemption, reason: Text }

// A reason may be medical, so only a manager and the nurse may list these.
pub fn Viewer.exemptions(self, state: State, nurse: Str) -> List<Disclosed> {
  claim succeeds == (@role is :manager or @person_id == nurse)
  claim if succeeds {
    every one in result {
      state.exemptions.row((@reader.owner, nurse, one.id))?.read(@reader) is some(stored)
        and one.reason == stored.reveal_reason()
    }
  }

  if @person_id != nurse and not may(@role, :manage) { fail not_allowed() }
  state.exemptions.all().under(@key(nurse)).to_list().map((((_, _, id), stored)) => {
    exemption = @open(stored)
    Disclosed { id, exemption, reason: exemption.reveal_reason() }
  })
}

// Anyone on the staff may know this much, since it explains a skip.
pub fn Viewer.is_exempt(self, state: State, nurse: Str, kind: Kind, date: time.Date) -> Bool {
  claim result == state.is_exempt(@unit_id(), nurse, kind, date)

  rotation.is_exempt(@exemptions_of(state, nurse), kind, date)
}

// These don't give away their reasons, which only `exemptions` above may read.
pub fn Viewer.exemptions_of(self, state: State, nurse: Str) -> List<Exemption> {
  claim every kind: Kind {
    every date: time.Date {
      rotation.covers(result, kind, date) == state.is_exempt(@unit_id(), nurse, kind, date)
    }
  }

  rows = state.exemptions.all().under(@key(nurse)).to_list()
  prove every (key, stored) in rows { state.exemptions.row((@unit_id(), nurse, key.2)) == stored }
  rows.map(((_, stored)) => @open(stored))
}

pub fn Viewer.shift_key(self, id: ShiftId) -> (Text, Int) { (@unit_id(), id.position()) }

// Returns none until the shift has been given a roster.
pub fn Viewer.shift(self, state: State, id: ShiftId) -> Shift? {
  @open(try state.shifts.get(@shift_key(id)))
}

pub fn Viewer.selection(self, state: State, id: Str) -> Selection {
  @open(error.found(state.selections.get(@key(id))))
}

pub fn Viewer.manual_turn(self, state: State, id: Str) -> ManualTurn {
  @open(error.found(state.manual_turns.get(@key(id))))
}

fn Viewer.has_live_selection(self, state: State, shift: ShiftId) -> Bool {
  claim result == state.has_live_selection(@unit_id(), shift.position())

  rows = state.selections.all_with_key(it => it.shift, @shift_key(shift)).to_list()
  prove every (key, stored) in rows { state.selections.row((@unit_id(), key.1)) == stored }
  prove every (_, stored) in rows {
    if stored.read(@reader) is some(made) { made.shift.position() == shift.position() }
  }

  prove every id: Text {
    if state.selection_at(@unit_id(), id)?.shift.position() == shift.position() {
      any row in rows { row.0 == (@unit_id(), id) }
    }
  }

  rows.any(((_, stored)) => not @open(stored).is_canceled)
}

pub fn Viewer.has_live_manual_turn(self, state: State, shift: ShiftId) -> Bool {
  claim result == state.has_live_manual_turn(@unit_id(), shift.position())

  rows = state.manual_turns.all_with_key(it => it.shift, @shift_key(shift)).to_list()
  prove every (key, stored) in rows { state.manual_turns.row((@unit_id(), key.1)) == stored }
  prove every (_, stored) in rows {
    if stored.read(@reader) is some(turn) { turn.shift.position() == shift.position() }
  }

  prove every id: Text {
    if state.manual_turn_at(@unit_id(), id)?.shift.position() == shift.position() {
      any row in rows { row.0 == (@unit_id(), id) }
    }
  }

  rows.any((((_, id), stored)) => {
    turn = @open(stored)
    @turn_mark(state, @mark_key(turn.nurse, turn.shift, id)).event is not :canceled
  })
}

// The id is that of the selection, the replacement or the manual turn that made the mark.
pub fn Viewer.mark_key(self, nurse: Str, shift: ShiftId, id: Str) -> MarkKey {
  (@unit_id(), nurse, shift.position(), id)
}

// The key of a turn that the selection with this id gave, whether at first or as a replacement.
pub fn Viewer.pick_key(self, id: Str, made: Selection, pick: Pick) -> MarkKey {
  @mark_key(pick.nurse, made.shift, pick.mark_id(id))
}

// The mark of a turn of any source, which has the stage that it has reached.
pub fn Viewer.turn_mark(self, state: State, key: MarkKey) -> Mark {
  proved require key.0 == @unit_id()
  claim state.mark_at(key) == result

  @open(state.marks.get(key) else panic("every turn has a mark"))
}
