// Lemmas that relate the skills in a line to those on the stored roster.
part of turns

// Each nurse who brings a skill to the shift brings it to the line.
proof fn those_present_line_up(
  state: State,
  unit: Text,
  shift: ShiftId,
  kind: Kind,
  line: [Nurse],
  roster: Roster,
  skill: Skill,
) {
  spec position = shift.position()

  require lines.is_whole_line(state, unit, shift, kind, line)
    and state.shift_at(unit, position)?.roster == roster

  claim roster.count(nurse => state.brings_skill(unit, nurse, position, skill))
    <= choosing.holders(line, skill)

  bringing = roster.filter(nurse => state.brings_skill(unit, nurse, position, skill))
  pigeonhole(
    bringing,
    nurse => nurse,
    line.filter(nurse => nurse.skills.has(skill)).map(nurse => nurse.id),
  )
}

// Each nurse whom the choice counted on for a skill is still present once it's saved.
proof fn those_not_picked_stay(
  before: State,
  after: State,
  unit: Text,
  id: Text,
  shift: ShiftId,
  kind: Kind,
  decisions: [Decision],
  roster: [Text],
  skill: Skill,
  part_of: Text?,
) {
  spec position = shift.position()

  require adds_marks(before, after, unit, id, shift, kind, decisions, part_of)
    and identical(after.staff, before.staff)
  require decisions.all_distinct(one => one.nurse.id)
  require every one in decisions {
    if one.nurse.skills.has(skill) {
      roster.has(one.nurse.id) and before.brings_skill(unit, one.nurse.id, position, skill)
    }
  }

  claim roster.count(nurse => after.brings_skill(unit, nurse, position, skill))
    >= choosing.staying(decisions, skill)

  counted = decisions.filter(one => one.outcome is not :goes and one.nurse.skills.has(skill))
  prove every one in counted { not after.is_sent_away(unit, one.nurse.id, position) }
  pigeonhole(
    counted,
    one => one.nurse.id,
    roster.filter(nurse => after.brings_skill(unit, nurse, position, skill)),
  )
}
