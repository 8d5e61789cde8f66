// The rules that an honest request may break. They have messages, so it gets 409 and not 500.
part of state

fn unit_and_staff_limits(before: State, after: State, edit tx: Tx) {
  tx.guard_rule(
    "a unit keeps a manager",
    after.staff.all_changes(
      before.staff,
      ((unit, _), _, _) => after.staff.count_by(it => it.managers, unit) > 0,
    ),
    message: "A unit needs a manager who can log in.",
  )

  tx.guard_rule(
    "an account creates at most 50 units",
    after.units.count_by(it => it.creator, tx.user_id) <= 50,
    message: "You have created too many units.",
  )

  staff_fits = after.staff.all_changes(before.staff, ((unit, _), _, _) => {
    after.staff.count_by(it => it.current, unit) <= 500 and after.staff.count_under(unit) <= 10_000
  })

  tx.guard_rule(
    "a unit has at most 500 staff, and 10,000 with those who have left",
    staff_fits,
    message: "This unit has too many staff.",
  )

  tx.guard_rule(
    "a nurse has at most 100 exemptions",
    after.exemptions.all_changes(
      before.exemptions,
      ((unit, nurse, _), _, _) => after.exemptions.count_under((unit, nurse)) <= 100,
    ),
    message: "This nurse has too many exemptions. Delete some that have expired, but any unpaid turn that they cover will be owed again.",
  )
}

fn shift_limits(before: State, after: State, edit tx: Tx) {
  tx.guard_rule(
    "a unit has at most 50,000 shifts",
    after.shifts.all_changes(
      before.shifts,
      ((unit, _), _, _) => after.shifts.count_under(unit) <= 50_000,
    ),
    message: "This unit has too many shifts.",
  )

  swaps_fit = after.shifts.all_changes(before.shifts, ((unit, _), _, stored) => {
    shift = stored?.read(private_rows.read_as(unit)) else return true
    shift.swaps.size <= 500
  })

  tx.guard_rule(
    "a shift has at most 500 swaps",
    swaps_fit,
    message: "This shift has too many swaps.",
  )

  selections_fit = after.selections.all_changes(before.selections, ((unit, _), _, stored) => {
    made = stored?.read(private_rows.read_as(unit)) else return true
    after.selections.count_by(it => it.shift, (unit, made.shift.position())) <= 200
  })

  tx.guard_rule(
    "a shift has at most 200 selections",
    selections_fit,
    message: "This shift has too many selections.",
  )

  manual_turns_fit = after.manual_turns.all_changes(before.manual_turns, ((unit, _), _, stored) => {
    turn = stored?.read(private_rows.read_as(unit)) else return true
    after.manual_turns.count_by(it => it.shift, (unit, turn.shift.position())) <= 200
  })

  tx.guard_rule(
    "a shift has at most 200 manual turns",
    manual_turns_fit,
    message: "This shift has too many turns.",
  )
}
