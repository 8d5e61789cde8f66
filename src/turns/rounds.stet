// Saves one round of a selection, whether that's its first or a replacement.
import ../access { Viewer }
import ../choosing { Decision }
import ../rotation { Event, Mark, Nurse }
import ../skills { Skill }
import ../state { MarkKey, Pick, PickReason, Round, Selection, Skip, State }

// Whether a round names just the nurses that these decisions reach, each in the right list.
pub spec fn records(round: Round, decisions: [Decision]) -> Bool {
  (every one in decisions {
    if event_for(one) is some(event) { round.accounts_for(one.nurse.id, event) }
  })
    and (every one in decisions {
      if one.outcome is :exempt | :essential(_) and not one.nurse.is_absent {
        any skip in round.skips { skip.nurse == one.nurse.id }
      }
    })
    and (every nurse in round.going {
      any one in decisions { one.nurse.id == nurse and one.outcome is :goes }
    })
    and (every nurse in round.waived_absent {
      any one in decisions { one.nurse.id == nurse and one.outcome is :exempt }
    })
    and every skip in round.skips {
      any one in decisions {
        one.nurse.id == skip.nurse and not one.nurse.is_absent and match skip.reason {
          :exempt => one.outcome is :exempt and not skip.owes_turn
          :essential => one.outcome is :essential(why)
            and why.owes_turn == skip.owes_turn
            and why.skills == skip.skills
        }
      }
    }
}

pub fn picks_in(decisions: [Decision]) -> List<Pick> {
  decisions.filter_map(one => {
    if one.outcome is not :goes { return none }
    Pick { nurse: one.nurse.id, reason: reason_to_pick(one.nurse) }
  })
}

pub fn skips_in(decisions: [Decision]) -> List<Skip> {
  decisions.filter_map(one => match one.outcome {
    :exempt if not one.nurse.is_absent => some(Skip { nurse: one.nurse.id, reason: :exempt })
    :essential(why) => some(Skip {
      nurse: one.nurse.id,
      reason: :essential,
      skills: why.skills,
      owes_turn: why.owes_turn,
    })
    :exempt | :goes | :not_reached | :left_out => none
  })
}

pub fn waived_absent_in(decisions: [Decision]) -> List<Text> {
  decisions.filter_map(one => {
    if one.outcome is :exempt and one.nurse.is_absent { some(copy one.nurse.id) } else { none }
  })
}

// Stores a selection, and the marks of its latest round, which these decisions made.
pub fn save(
  edit state: State,
  viewer: Viewer,
  made: Selection,
  round: Round,
  decisions: [Decision],
) {
  spec unit = viewer.unit_id()
  spec id = round.part_of else round.id
  proved require records(round, decisions)
    and state.shift_at(unit, round.shift.position()) is not none
  proved require every one in decisions {
    if one.outcome is :essential(why) and not why.owes_turn {
      state.has_offered(unit, one.nurse.id, round.kind, round.shift.position())
    }
  }

  claim if round.part_of is none { (old state).selections.row((unit, id)) is none }
  claim state.selections.differs_only_at((old state).selections, (unit, id))
  claim state.selection_at(unit, id) == made and state.is_recorded(unit, round)
  claim adds_marks(old state, state, unit, round, decisions)

  add_marks(edit state, viewer, round, decisions)
  match round.part_of {
    none => state.selections.insert(viewer.key(round.id), viewer.seal(made))
    some(selection) => state.selections.put(viewer.key(selection), viewer.seal(made))
  }

  prove every one in decisions {
    event = state.event_at((unit, one.nurse.id, round.shift.position(), round.id))
    (if one.outcome is :goes { event == :assigned } else { true })
      and (if one.outcome is :exempt { event == :waived } else { true })
      and (if one.outcome is :essential(why) and why.owes_turn { event == :deferred } else { true })
  }
}

// Whether the only change to the marks is that these decisions have theirs.
pub spec fn adds_marks(
  before: State,
  after: State,
  unit: Text,
  round: Round,
  decisions: [Decision],
) -> Bool {
  position = round.shift.position()
  (every one in decisions {
    if event_for(one) is some(event) {
      after.mark_at((unit, one.nurse.id, position, round.id))
        == Mark { shift: round.shift, kind: round.kind, event, selection: round.part_of }
    }
  })
    and every key: MarkKey {
      after.marks.row(key) == before.marks.row(key)
        or (before.marks.row(key) is none and any one in decisions {
          key == (unit, one.nurse.id, position, round.id) and event_for(one) is not none
        })
    }
}

fn add_marks(edit state: State, viewer: Viewer, round: Round, decisions: [Decision]) {
  claim adds_marks(old state, state, viewer.unit_id(), round, decisions)

  for at, decision in decisions {
    invariant adds_marks(old state, state, viewer.unit_id(), round, decisions[..at])

    event = event_for(decision) else continue
    mark = Mark { shift: round.shift, kind: round.kind, event, selection: round.part_of }
    state.marks.insert(viewer.mark_key(decision.nurse.id, round.shift, round.id), viewer.seal(mark))
  }
}

// What a decision adds to the nurse's history.
pub fn event_for(decision: Decision) -> Event? {
  claim (result == :assigned) == (decision.outcome is :goes)
  claim (result == :deferred) == (decision.outcome is :essential(why) and why.owes_turn)
  claim (result == :waived) == (decision.outcome is :exempt)
  claim result != :completed

  match decision.outcome {
    :goes => :assigned
    :exempt => :waived
    :essential(why) => if why.owes_turn { :deferred } else { none }
    :not_reached | :left_out => none
  }
}

fn reason_to_pick(nurse: Nurse) -> PickReason {
  if nurse.is_volunteer() {
    :volunteered
  } else if nurse.debt() is none {
    :next_in_line
  } else {
    :owed_turn
  }
}

// Each nurse whom the choice counted on for a skill is still present once it's saved.
pub proof fn those_not_picked_stay(
  before: State,
  after: State,
  unit: Text,
  position: Int,
  decisions: [Decision],
  roster: [Text],
  skill: Skill,
) {
  require identical(after.staff, before.staff)
  require every nurse: Text {
    if after.is_sent_away(unit, nurse, position)
        and not before.is_sent_away(unit, nurse, position) {
      any one in decisions { one.nurse.id == nurse and one.outcome is :goes }
    }
  }

  require decisions.all_distinct(one => one.nurse.id)
  require every one in decisions {
    if one.nurse.skills.has(skill) {
      roster.has(one.nurse.id) and before.brings_skill(unit, one.nurse.id, position, skill)
    }
  }

  claim roster.count(nurse => after.brings_skill(unit, nurse, position, skill))
    >= choosing.staying(decisions, skill)

  counted = decisions.filter(one => one.outcome is not :goes and one.nurse.skills.has(skill))
  pigeonhole(
    counted,
    one => one.nurse.id,
    roster.filter(nurse => after.brings_skill(unit, nurse, position, skill)),
  )
}
