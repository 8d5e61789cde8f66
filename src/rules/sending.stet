// Who may be sent away from a shift, and which skills have to stay.
part of state

fn skill_rules(before: State, after: State, edit tx: Tx) {
  keeps_skills = after.selections.all_changes(before.selections, ((unit, _), old_row, new_row) => {
    reader = private_rows.read_as(unit)
    made = new_row?.read(reader) else return false
    (old_row is not none and made.is_canceled)
      or after.keeps_minimums(reader, made.shift.position())
  })

  kept_keeps_skills = tx.keeps_rule(
    "a selection or a replacement leaves its shift with the required skills",
    keeps_skills,
  )
  proved require kept_keeps_skills

  by_hand_is_spare = after.manual_turns.all_changes(before.manual_turns, ((unit, _), _, stored) => {
    reader = private_rows.read_as(unit)
    turn = stored?.read(reader) else return true
    turn.source is :log or after.does_without(reader, turn.nurse, turn.shift.position())
  })

  kept_by_hand_is_spare =
    tx.keeps_rule("a turn by hand takes no skill that its shift can't spare", by_hand_is_spare)
  proved require kept_by_hand_is_spare
}

fn eligibility_rules(before: State, after: State, edit tx: Tx) {
  marks_are_fair = after.marks.all_changes(before.marks, (key, old_row, new_row) => {
    reader = private_rows.read_as(key.0)
    mark = new_row?.read(reader) else return true
    old_row is not none or after.allows_new_mark(before, reader, key, mark)
  })

  kept_marks_are_fair = tx.keeps_rule(
    "a turn or a debt goes only to a nurse who isn't exempt, and is present unless it's logged",
    marks_are_fair,
  )
  proved require kept_marks_are_fair

  // A turn could also come to be an absent or exempt nurse's by a change to the other row.
  stays_on_roster = after.shifts.all_changes(
    before.shifts,
    ((unit, position), old_row, new_row) => {
      reader = private_rows.read_as(unit)
      was = old_row?.read(reader) else return true
      was.roster.all(nurse => {
        new_row?.read(reader)?.roster.has(nurse) == true
          or after.live_turns(reader, nurse, position).is_empty()
      })
    },
  )

  kept_stays_on_roster =
    tx.keeps_rule("a nurse who has been sent away stays on that roster", stays_on_roster)
  proved require kept_stays_on_roster

  spares_turns = after.exemptions.all_changes(before.exemptions, ((unit, nurse, _), _, stored) => {
    reader = private_rows.read_as(unit)
    exemption = stored?.read(reader) else return true
    not after.covers_assigned_turn(reader, nurse, exemption)
  })

  kept_spares_turns =
    tx.keeps_rule("a new exemption covers no turn that's still assigned", spares_turns)
  proved require kept_spares_turns
}
