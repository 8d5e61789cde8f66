// Reads who is present on a shift and where each of them stands, for rotation.stet to put in order.
part log_lines

import time
import ./access { Viewer }
import ./calendar { ShiftId }
import ./rotation {
  Entry, is_in_order, is_oldest_debt, is_standing, Kind, Mark, Nurse, Rotation, Standing,
}
import ./rows/exemption { Exemption }
import ./skills { Shortfall }
import ./state { ManualTurn, MarkKey, Offer, Roster, Shift, State }

// Whether the nurse has been sent to float or stay home for this shift.
pub fn is_away(state: State, viewer: Viewer, nurse: Str, shift: ShiftId) -> Bool {
  claim result == state.is_sent_away(viewer.unit_id(), nurse, shift.position())

  marks = state.marks.all().under((viewer.unit_id(), nurse, shift.position())).to_list()
  prove every (key, stored) in marks {
    state.marks.row((viewer.unit_id(), nurse, shift.position(), key.3)) == stored
  }

  marks.any(((_, stored)) => viewer.open(stored).event.is_taken())
}

// The nurse's turns that are still to be completed or canceled.
pub fn assigned_turns(state: State, viewer: Viewer, nurse: Str) -> List<Mark> {
  claim every key: MarkKey {
    if key.0 == viewer.unit_id() and key.1 == nurse and state.mark_at(key) is some(mark) {
      if mark.event is :assigned { result.has(mark) }
    }
  }

  marks = state.marks.all().under(viewer.key(nurse)).values().map(stored => viewer.open(stored))
  marks.filter(mark => mark.event is :assigned)
}

// The ids of those on the roster who haven't left the staff or been sent away.
pub fn present(state: State, viewer: Viewer, id: ShiftId, roster: Roster) -> List<Text> {
  claim every nurse: Text {
    result.has(nurse)
      == (roster.has(nurse)
        and state.is_on_staff(viewer.unit_id(), nurse)
        and not state.is_sent_away(viewer.unit_id(), nurse, id.position()))
  }

  claim result.all_distinct(nurse => nurse)
  claim every nurse in roster { state.person_at(viewer.unit_id(), nurse) is not none }

  roster.filter(
    nurse => not viewer.stored_person(state, nurse).has_left
      and not is_away(state, viewer, nurse, id)
  )
}

// It reads only as far back as it has to, and gives what the whole history would.
fn standing(state: State, viewer: Viewer, nurse: Str, rotation: Rotation) -> Standing {
  spec unit = viewer.unit_id()
  claim if state.marks_are_in_order() {
    is_standing(rotation, state.history_of(unit, nurse), state.exemptions_of(unit, nurse), result)
  }

  // A debt is never for a turn that the nurse is exempt from, whenever that was entered.
  claim if result.owes_since is some(shift) {
    any key: MarkKey {
      key.0 == unit
        and key.1 == nurse
        and state.mark_at(key) is some(skip)
        and skip.event is :deferred
        and skip.shift == shift
        and not state.is_exempt(unit, nurse, skip.kind, shift.date)
    }
  }

  exemptions = viewer.exemptions_of(state, nurse)
  history = recent_history(state, viewer, nurse, rotation, exemptions)
  found = rotation.standing(history, exemptions)
  spec whole = state.history_of(unit, nurse)
  prove if state.marks_are_in_order() { is_standing(rotation, whole, exemptions, found) } by {
    state.history_is_in_order(unit, nurse)
    rotation.older_entries_change_nothing(whole, exemptions, history.size, found)
  }

  proof state.exemptions_are_all_listed(unit, nurse)
  proof state.rows_are_newest_first(unit, nurse)
  found
}

// If the recent part shows a debt, this reads on to the end, since a turn on any shift may have
// paid it.
fn recent_history(
  state: State,
  viewer: Viewer,
  nurse: Str,
  rotation: Rotation,
  exemptions: [Exemption],
) -> List<Entry> {
  spec rows = state.rows_of(viewer.unit_id(), nurse)
  claim result.size <= rows.size
  claim every at, entry in result { viewer.opened(rows[at].1)?.entry(rows[at].0.3) == entry }
  claim result.size == rows.size
    or (result.last() is some(entry)
      and rotation.looks_back_to(entry)
      and is_oldest_debt(rotation, result, exemptions, none))

  proof state.rows_are_newest_first(viewer.unit_id(), nurse)
  var history = List<Entry>(), may_owe = false
  for row in state.marks.all().under(viewer.key(nurse)).reversed() {
    invariant every at in 0..rows.size {
      (_rest.rows_left().get(rows[at].0) is none) == (at < history.size)
    }

    prove any at in history.size..rows.size { rows[at].0 == row.key() }
    prove rows[history.size].0 == row.key()
    entry = viewer.open(row.value()).entry(row.key().3)
    is_far_enough = not may_owe and rotation.looks_back_to(entry)
    history.push(entry)
    if is_far_enough {
      if rotation.oldest_debt(history, exemptions) is none { break }
      may_owe = true
    }
  }

  history
}

fn has_had_turn(state: State, viewer: Viewer, nurse: Str, shift: ShiftId, kind: Kind) -> Bool {
  claim result == state.has_had_turn(viewer.unit_id(), nurse, kind, shift.position())

  marks = state.marks.all().under((viewer.unit_id(), nurse, shift.position())).to_list()
  prove every (key, stored) in marks {
    state.marks.row((viewer.unit_id(), nurse, shift.position(), key.3)) == stored
  }

  marks.any(((_, stored)) => {
    mark = viewer.open(stored)
    mark.event.is_taken() and (mark.kind == kind or viewer.unit(state).turn_rules.shared_rotation)
  })
}

// The ids of the staff who aren't working a shift, and could have this kind of turn waived on it.
fn exempt_absent(
  state: State,
  viewer: Viewer,
  id: ShiftId,
  working: [Text],
  kind: Kind,
) -> List<Text> {
  claim every nurse: Text {
    result.has(nurse)
      == (not working.has(nurse)
        and state.is_on_staff(viewer.unit_id(), nurse)
        and state.is_exempt(viewer.unit_id(), nurse, kind, id.date)
        and not state.has_had_turn(viewer.unit_id(), nurse, kind, id.position()))
  }

  claim result.all_distinct(nurse => nurse)

  staff = viewer.staff(state).map(((nurse, _)) => copy nurse)
  staff.filter(
    nurse => not working.has(nurse)
      and viewer.is_exempt(state, nurse, kind, id.date)
      and not has_had_turn(state, viewer, nurse, id, kind)
  )
}

// Whether all that the line says of this nurse is what's stored.
pub spec fn is_as_stored(
  state: State,
  unit: Text,
  shift: ShiftId,
  kind: Kind,
  nurse: Nurse,
) -> Bool {
  person = state.person_at(unit, nurse.id) else return false
  settings = state.unit_at(unit) else return false
  turns = Rotation { rules: settings.turn_rules, kind, date: shift.date }
  not person.has_left
    and nurse.is_exempt == state.is_exempt(unit, nurse.id, kind, shift.date)
    and (nurse.is_absent or nurse.skills == person.skills)
    and (nurse.is_absent
      or nurse.has_offered == state.has_offered(unit, nurse.id, kind, shift.position()))
    and (not state.marks_are_in_order()
      or is_standing(
        turns,
        state.history_of(unit, nurse.id),
        state.exemptions_of(unit, nurse.id),
        nurse.standing,
      ))
}

// Puts these nurses in line for one kind of turn on a shift. Those in `absent` have to be exempt.
pub fn line_for(
  state: State,
  viewer: Viewer,
  shift: ShiftId,
  kind: Kind,
  ids: [Text],
  absent: [Text] = [],
) -> List<Nurse> {
  spec unit = viewer.unit_id()
  proved require every id in absent {
    not ids.has(id) and state.is_on_staff(unit, id) and state.is_exempt(unit, id, kind, shift.date)
  }

  claim if succeeds {
    every nurse in result {
      is_as_stored(state, unit, shift, kind, nurse) and nurse.is_absent == not ids.has(nurse.id)
    }
  }

  claim if ids.all(id => state.is_on_staff(unit, id)) { succeeds }
  claim if succeeds { is_permutation(result.map(nurse => nurse.id), ids + absent) }
  claim if succeeds {
    state.unit_at(unit) is some(settings) and is_in_order(result, settings.turn_rules.order)
  }

  rules = viewer.unit(state).turn_rules
  offers = (viewer.shift(state, shift) else Shift {}).offers
  turns = Rotation { rules, kind, date: shift.date }
  nurses = ids.map(id => working_nurse(state, viewer, shift, offers, turns, id))
  absentees = absent.map(id => absent_nurse(state, viewer, shift, turns, id))
  prove (nurses + absentees).map(nurse => nurse.id) == ids + absent
  rotation.line_up(nurses + absentees, rules.order)
}

fn working_nurse(
  state: State,
  viewer: Viewer,
  shift: ShiftId,
  offers: [Offer],
  turns: Rotation,
  id: Str,
) -> Nurse {
  spec unit = viewer.unit_id()
  proved require turns.date == shift.date and state.unit_at(unit)?.turn_rules == turns.rules
  proved require offers == (state.shift_at(unit, shift.position())?.offers else [])
  claim succeeds == state.is_on_staff(unit, id)
  claim if succeeds {
    result.id == id
      and not result.is_absent
      and is_as_stored(state, unit, shift, turns.kind, result)
  }

  Nurse {
    id,
    skills: viewer.person(state, id).skills,
    is_exempt: viewer.is_exempt(state, id, turns.kind, shift.date),
    has_offered: offers.any(offer => offer.nurse == id and offer.kind == turns.kind),
    standing: standing(state, viewer, id, turns),
  }
}

fn absent_nurse(state: State, viewer: Viewer, shift: ShiftId, turns: Rotation, id: Str) -> Nurse {
  spec unit = viewer.unit_id()
  proved require turns.date == shift.date and state.unit_at(unit)?.turn_rules == turns.rules
  proved require state.is_on_staff(unit, id) and state.is_exempt(unit, id, turns.kind, shift.date)
  claim result.id == id
    and result.is_absent
    and is_as_stored(state, unit, shift, turns.kind, result)

  Nurse.on_leave(id, standing(state, viewer, id, turns))
}

// Whether a line has everyone who is present, and everyone who is exempt and hasn't had this
// turn, once each and in order.
pub spec fn is_whole_line(
  state: State,
  unit: Text,
  id: ShiftId,
  kind: Kind,
  line: [Nurse],
) -> Bool {
  settings = state.unit_at(unit) else return false
  (every nurse: Text {
    (any one in line { one.id == nurse })
      == (state.is_present(unit, nurse, id.position())
        or (state.is_on_staff(unit, nurse)
          and state.is_exempt(unit, nurse, kind, id.date)
          and not state.has_had_turn(unit, nurse, kind, id.position())))
  })
    and (every nurse in line {
      is_as_stored(state, unit, id, kind, nurse)
        and nurse.is_absent == not state.is_present(unit, nurse.id, id.position())
    })
    and line.all_distinct(nurse => nurse.id)
    and is_in_order(line, settings.turn_rules.order)
}

// The line that a selection chooses from.
pub fn line_to_select(
  state: State,
  viewer: Viewer,
  id: ShiftId,
  shift: Shift,
  kind: Kind,
) -> List<Nurse> {
  spec unit = viewer.unit_id()
  proved require state.shift_at(unit, id.position()) == shift
  claim succeeds and is_whole_line(state, unit, id, kind, result)
  claim every nurse in shift.roster { state.person_at(unit, nurse) is not none }

  working = present(state, viewer, id, shift.roster)
  absent = exempt_absent(state, viewer, id, working, kind)
  line = line_for(state, viewer, id, kind, working, absent)
  prove (working + absent).all_distinct(nurse => nurse)
  proof permutation_distinct(line.map(nurse => nurse.id), working + absent, nurse => nurse)
  line
}

// The unit's minimums that these nurses don't meet.
pub fn shortfalls(state: State, viewer: Viewer, present: [Text]) -> List<Shortfall> {
  nurses = present.map(nurse => viewer.person(state, nurse).skills)
  skills.shortfalls(nurses, viewer.unit(state).minimums)
}
