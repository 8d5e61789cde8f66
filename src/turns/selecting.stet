// Makes a selection, and saves what it means for each nurse.
import error
import time
import server/saved_state { Tx }
import ../access { Viewer }
import ../calendar { ShiftId }
import ../choosing
import ../lines
import ../rotation { Kind, Nurse }
import ../skills { Headcount, Skill }
import ../state { MarkKey, Roster, Selection, State }
import ./rounds

// Chooses up to `wanted` more nurses from those who are present, and returns the selection's id.
pub fn select(
  edit state: State,
  edit tx: Tx,
  viewer: Viewer,
  shift: ShiftId,
  kind: Kind,
  wanted: Headcount,
) -> Text {
  // It completes no turn.
  claim every key: MarkKey {
    if (old state).marks.row(key) is none { state.event_at(key) != :completed }
  }

  // What's saved is the choice from the stored line, by the unit's own minimums and rules.
  claim if succeeds {
    (old state).unit_at(viewer.unit_id()) is some(settings)
      and state.selection_at(viewer.unit_id(), result) is some(made)
      and any line: List<Nurse> {
        lines.is_whole_line(old state, viewer.unit_id(), shift, kind, line)
          and choosing.choose(
            line, settings.minimums, wanted, settings.turn_rules.order,
          ) returns choice
          and rounds.records(made.first_round(result), choice.decisions)
          and (every pick in made.picks { pick.replaces is none })
          and made.is_exhaustive == choice.is_exhaustive
      }
  }

  // It isn't refused for a shift that's near enough, and has the skills that it needs.
  claim if (old state).meets_minimums(viewer.unit_id(), shift.position())
      and (old state).unit_at(viewer.unit_id()) is some(settings)
      and shift.date.day_number() <= settings.date_at(old tx.now).day_number() + 1 {
    succeeds
  }

  // It adds one selection, with the marks that it names, and changes no row that was there.
  claim if succeeds {
    (old state).selections.row(viewer.key(result)) is none
      and state.selections.differs_only_at((old state).selections, viewer.key(result))
      and state.selection_at(viewer.unit_id(), result) is some(made)
      and made.shift == shift
      and made.kind == kind
      and made.wanted == wanted
      and not made.is_canceled
      and state.is_recorded(viewer.unit_id(), made.first_round(result))
  }

  claim every key: MarkKey {
    if (old state).marks.row(key) is some(row) { state.marks.row(key) == row }
  }

  claim if succeeds {
    every key: MarkKey {
      if (old state).marks.row(key) is none and state.marks.row(key) is not none {
        key == viewer.mark_key(key.1, shift, result)
          and state.mark_at(key) is some(mark)
          and mark.shift == shift
          and mark.kind == kind
          and mark.source is :selection
          and mark.voided is none
          and mark.selection is none
          and state.selection_at(key.0, result) is some(made)
          and made.first_round(result).accounts_for(key.1, mark.event)
          and (old state).may_be_given(key.0, key.1, shift, kind, mark.event)
      }
    }
  }

  claim if succeeds { state.meets_minimums(viewer.unit_id(), shift.position()) }

  unit = viewer.unit(state)
  scheduled = error.found(viewer.shift(state, shift))
  if time.days_between(unit.date_at(tx.now), shift.date) > 1 {
    fail error.conflict(
      "a selection can't be made before the day before its shift",
      code: "too_early",
    )
  }

  line = lines.line_to_select(state, viewer, shift, scheduled, kind)
  prove every minimum in unit.minimums {
    scheduled.roster.count(
      nurse => state.brings_skill(viewer.unit_id(), nurse, shift.position(), minimum.skill)
    ) <= choosing.holders(line, minimum.skill)
  } by {
    those_present_line_up(
      state,
      viewer.unit_id(),
      shift,
      kind,
      line,
      scheduled.roster,
      minimum.skill,
    )
  }

  choice = choosing.choose(line, unit.minimums, wanted, unit.turn_rules.order) catch _ {
    fail error.conflict("the shift is already below a skill minimum", code: "below_minimum")
  }

  prove every one in choice.decisions {
    if rounds.event_for(one) is some(event) {
      state.may_be_given(viewer.unit_id(), one.nurse.id, shift, kind, event)
    }
  }

  id = tx.new_id()
  made = Selection {
    shift,
    kind,
    wanted,
    made_by: viewer.person_id,
    made_at: tx.now,
    picks: rounds.picks_in(choice.decisions),
    skips: rounds.skips_in(choice.decisions),
    waived_absent: rounds.waived_absent_in(choice.decisions),
    is_exhaustive: choice.is_exhaustive,
  }

  rounds.save(edit state, viewer, made, made.first_round(id), choice.decisions)
  prove every minimum in unit.minimums {
    scheduled.roster.count(
      nurse => state.brings_skill(viewer.unit_id(), nurse, shift.position(), minimum.skill)
    ) >= minimum.count
  } by {
    rounds.those_not_picked_stay(
      old state,
      state,
      viewer.unit_id(),
      shift.position(),
      choice.decisions,
      scheduled.roster,
      minimum.skill,
    )
  }

  id
}

// Each nurse who brings a skill to the shift brings it to the line.
proof fn those_present_line_up(
  state: State,
  unit: Text,
  shift: ShiftId,
  kind: Kind,
  line: [Nurse],
  roster: Roster,
  skill: Skill,
) {
  spec position = shift.position()

  require lines.is_whole_line(state, unit, shift, kind, line)
    and state.shift_at(unit, position)?.roster == roster

  claim roster.count(nurse => state.brings_skill(unit, nurse, position, skill))
    <= choosing.holders(line, skill)

  bringing = roster.filter(nurse => state.brings_skill(unit, nurse, position, skill))
  pigeonhole(
    bringing,
    nurse => nurse,
    line.filter(nurse => nurse.skills.has(skill)).map(nurse => nurse.id),
  )
}
