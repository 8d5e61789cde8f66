// Gives a turn by hand.
import error
import time
import server/saved_state { Tx }
import ../access { Viewer }
import ../calendar { ShiftId }
import ../lines
import ../notes { Note }
import ../refusals
import ../rotation { Kind, Mark, Nurse }
import ../skills { Skill, Skills }
import ../state { ManualTurn, Shift, State }
import ./manual

// Sends away a nurse who needn't be next in line, and returns the turn's id.
pub fn give(
  edit state: State,
  edit tx: Tx,
  viewer: Viewer,
  shift: ShiftId,
  kind: Kind,
  nurse: Str,
  note: Note,
) -> Text {
  spec unit_id = viewer.unit_id()
  spec position = shift.position()
  claim succeeds
    == ((old state).unit_at(unit_id) is some(settings)
      and shift.date.day_number() <= settings.date_at(old tx.now).day_number() + 1
      and (old state).is_present(unit_id, nurse, position)
      and not (old state).is_exempt(unit_id, nurse, kind, shift.date)
      and (old state).can_spare(unit_id, nurse, position))

  // It adds that one turn, and waives those of the exempt staff who are ahead. Nobody gets a debt.
  claim if succeeds {
    state.manual_turn_at(unit_id, result) is some(turn)
      and turn.nurse == nurse
      and turn.first_mark() == Mark { shift, kind, event: :assigned, source: :by_hand }
      and manual.adds_turn(old state, state, unit_id, result, turn)
      and may_waive(old state, unit_id, turn.waived, shift, kind)
      and any line: List<Nurse> {
        lines.is_whole_line(old state, unit_id, shift, kind, line)
          and rotation.are_exempt_ahead(turn.waived, line, nurse)
      }
  }

  claim if succeeds { state.can_spare(unit_id, nurse, position) }

  unit = viewer.unit(state)
  scheduled = error.found(viewer.shift(state, shift))
  if time.days_between(unit.date_at(tx.now), shift.date) > 1 {
    fail error.conflict("a turn can't be given before the day before its shift", code: "too_early")
  }

  refusals.check_is_on_staff(state, viewer, nurse)
  refusals.check_is_on_roster(scheduled, nurse)
  refusals.check_has_no_turn(state, viewer, nurse, shift)
  refusals.check_is_not_exempt(state, viewer, nurse, kind, shift.date)

  if not can_spare(state, viewer, shift, scheduled, nurse) {
    fail error.conflict(
      "that nurse has a required skill that the shift can't spare",
      code: "below_minimum",
    )
  }

  line = lines.line_to_select(state, viewer, shift, scheduled, kind)
  passed = rotation.ahead_of(line, nurse).filter(one => not one.is_absent)
  id = tx.new_id()
  manual.save(edit state, viewer, id, ManualTurn {
    source: :by_hand,
    shift,
    kind,
    nurse,
    note,
    made_by: viewer.person_id,
    made_at: tx.now,
    passed_over: passed.map(one => copy one.id),
    waived: rotation.exempt_ahead_of(line, nurse),
  })

  prove every other: Text {
    other == nurse
      or state.is_sent_away(unit_id, other, position)
        == (old state).is_sent_away(unit_id, other, position)
  }

  id
}

fn can_spare(state: State, viewer: Viewer, id: ShiftId, shift: Shift, nurse: Str) -> Bool {
  spec unit = viewer.unit_id()
  proved require state.shift_at(unit, id.position()) == shift
  claim result == state.can_spare(unit, nurse, id.position())

  own = viewer.stored_person(state, nurse).skills
  staying = skills_of_others(state, viewer, id, shift, nurse)
  viewer.unit(state).minimums.all(minimum => {
    not own.has(minimum.skill)
      or staying.count(skills => skills.has(minimum.skill)) >= minimum.count
  })
}

// The skills of each nurse who is present, apart from this one.
fn skills_of_others(
  state: State,
  viewer: Viewer,
  id: ShiftId,
  shift: Shift,
  nurse: Str,
) -> List<Skills> {
  spec unit = viewer.unit_id()
  claim every other in shift.roster { state.person_at(unit, other) is not none }
  claim every skill: Skill {
    result.count(skills => skills.has(skill)) == shift.roster.count(
      other => other != nurse and state.brings_skill(unit, other, id.position(), skill)
    )
  }

  present = lines.present(state, viewer, id, shift.roster)
  var found = List<Skills>()
  for at, other in shift.roster {
    invariant every skill: Skill {
      found.count(skills => skills.has(skill)) == shift.roster[..at].count(
        one => one != nurse and state.brings_skill(unit, one, id.position(), skill)
      )
    }

    if other != nurse and present.has(other) {
      found.push(viewer.stored_person(state, other).skills)
    }
  }

  found
}

spec fn may_waive(state: State, unit: Text, nurses: [Text], shift: ShiftId, kind: Kind) -> Bool {
  every nurse in nurses {
    state.is_on_staff(unit, nurse) and state.is_exempt(unit, nurse, kind, shift.date)
  }
}
