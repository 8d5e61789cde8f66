// What a selection and a replacement share: turning their decisions into names and marks.
import ../access { Viewer }
import ../calendar { ShiftId }
import ../choosing { Decision }
import ../rotation { Event, Kind, Mark, Nurse }
import ../skills { Skill }
import ../state { MarkKey, Pick, PickReason, Selection, Skip, State }

// Whether a selection names just the nurses that these decisions reach, each in the right list.
pub spec fn records(made: Selection, decisions: [Decision]) -> Bool {
  (every one in decisions {
    if event_for(one) is some(event) { made.accounts_for(one.nurse.id, event) }
  })
    and (every one in decisions {
      if one.outcome is :exempt | :essential(_) and not one.nurse.is_absent {
        any skip in made.skips { skip.nurse == one.nurse.id }
      }
    })
    and (every pick in made.picks {
      pick.replaces is none
        and any one in decisions { one.nurse.id == pick.nurse and one.outcome is :goes }
    })
    and (every nurse in made.waived_absent {
      any one in decisions { one.nurse.id == nurse and one.outcome is :exempt }
    })
    and every skip in made.skips {
      any one in decisions {
        one.nurse.id == skip.nurse and not one.nurse.is_absent and match skip.reason {
          :exempt => one.outcome is :exempt and not skip.owes_turn
          :essential => one.outcome is :essential(why)
            and why.owes_turn == skip.owes_turn
            and why.skills == skip.skills
        }
      }
    }
}

pub fn with_names(blank: Selection, decisions: [Decision]) -> Selection {
  proved require every one in decisions {
    if one.nurse.is_absent { one.outcome is :exempt | :not_reached | :left_out }
  }

  claim records(result, decisions)
  claim result.shift == blank.shift
    and result.kind == blank.kind
    and result.wanted == blank.wanted
    and result.is_exhaustive == blank.is_exhaustive
    and result.is_canceled == blank.is_canceled

  var picks = List<Pick>(), skips = List<Skip>(), waived_absent = List<Text>()
  for decision in decisions {
    nurse = decision.nurse
    match decision.outcome {
      :goes => picks.push(Pick { nurse: nurse.id, reason: reason_to_pick(nurse) })
      :exempt if nurse.is_absent => waived_absent.push(nurse.id)
      :exempt => skips.push(Skip { nurse: nurse.id, reason: :exempt })
      :essential(why) => skips.push(Skip {
        nurse: nurse.id,
        reason: :essential,
        skills: why.skills,
        owes_turn: why.owes_turn,
      })
      :not_reached | :left_out => {}
    }
  }

  Selection { ..blank, picks, skips, waived_absent }
}

// Whether the only change to the marks is that these decisions have theirs.
pub spec fn adds_marks(
  before: State,
  after: State,
  unit: Text,
  id: Text,
  shift: ShiftId,
  kind: Kind,
  decisions: [Decision],
  part_of: Text?,
) -> Bool {
  (every one in decisions {
    if event_for(one) is some(event) {
      after.mark_at((unit, one.nurse.id, shift.position(), id))
        == Mark { shift, kind, event, selection: part_of }
    }
  })
    and every key: MarkKey {
      after.marks.row(key) == before.marks.row(key)
        or (before.marks.row(key) is none and any one in decisions {
          key == (unit, one.nurse.id, shift.position(), id) and event_for(one) is not none
        })
    }
}

// If `id` is a replacement's, `part_of` is its selection's.
pub fn add_marks(
  edit state: State,
  viewer: Viewer,
  id: Str,
  shift: ShiftId,
  kind: Kind,
  decisions: [Decision],
  part_of: Text? = none,
) {
  claim adds_marks(old state, state, viewer.unit_id(), id, shift, kind, decisions, part_of)

  for at, decision in decisions {
    invariant adds_marks(
      old state,
      state,
      viewer.unit_id(),
      id,
      shift,
      kind,
      decisions[..at],
      part_of,
    )

    event = event_for(decision) else continue
    mark = Mark { shift, kind, event, selection: part_of }
    state.marks.insert(viewer.mark_key(decision.nurse.id, shift, id), viewer.seal(mark))
  }
}

// What a decision adds to the nurse's history.
pub fn event_for(decision: Decision) -> Event? {
  claim (result == :assigned) == (decision.outcome is :goes)
  claim (result == :deferred) == (decision.outcome is :essential(why) and why.owes_turn)
  claim (result == :waived) == (decision.outcome is :exempt)
  claim result != :completed

  match decision.outcome {
    :goes => :assigned
    :exempt => :waived
    :essential(why) => if why.owes_turn { :deferred } else { none }
    :not_reached | :left_out => none
  }
}

fn reason_to_pick(nurse: Nurse) -> PickReason {
  if nurse.is_volunteer() {
    :volunteered
  } else if nurse.debt() is none {
    :next_in_line
  } else {
    :owed_turn
  }
}

// Each nurse whom the choice counted on for a skill is still present once it's saved.
pub proof fn those_not_picked_stay(
  before: State,
  after: State,
  unit: Text,
  position: Int,
  decisions: [Decision],
  roster: [Text],
  skill: Skill,
) {
  require identical(after.staff, before.staff)
  require every nurse: Text {
    if after.is_sent_away(unit, nurse, position)
        and not before.is_sent_away(unit, nurse, position) {
      any one in decisions { one.nurse.id == nurse and one.outcome is :goes }
    }
  }

  require decisions.all_distinct(one => one.nurse.id)
  require every one in decisions {
    if one.nurse.skills.has(skill) {
      roster.has(one.nurse.id) and before.brings_skill(unit, one.nurse.id, position, skill)
    }
  }

  claim roster.count(nurse => after.brings_skill(unit, nurse, position, skill))
    >= choosing.staying(decisions, skill)

  counted = decisions.filter(one => one.outcome is not :goes and one.nurse.skills.has(skill))
  prove every one in counted { not after.is_sent_away(unit, one.nurse.id, position) }
  pigeonhole(
    counted,
    one => one.nurse.id,
    roster.filter(nurse => after.brings_skill(unit, nurse, position, skill)),
  )
}
