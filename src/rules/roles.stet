// Which roles may change which rows.
part of state

fn role_rules(before: State, after: State, edit tx: Tx) {
  only_creators = after.units.all_changes(before.units, (_, old_row, _) => {
    old_row is not none or settings.Given<Creators>.get().include_author(tx)
  })

  kept_only_creators =
    tx.keeps_rule("only those whom the operator allows create a unit", only_creators)
  proved require kept_only_creators

  // Whoever creates a unit is its first manager.
  only_managers = after.units.all_changes(before.units, (unit, _, _) => {
    before.may_manage(tx.user_id, private_rows.read_as(unit))
  })
    and after.staff.all_changes(before.staff, ((unit, _), _, _) => {
      before.may_manage(tx.user_id, private_rows.read_as(unit))
    })
    and after.exemptions.all_changes(before.exemptions, ((unit, _, _), _, _) => {
      before.may_manage(tx.user_id, private_rows.read_as(unit))
    })

  tx.guard_rule("only a manager changes a unit, its staff or their exemptions", only_managers)

  only_staff = after.shifts.all_changes(before.shifts, ((unit, _), _, _) => {
    before.role_of(tx.user_id, private_rows.read_as(unit)) is not none
  })

  tx.guard_rule("only a unit's staff change its shifts", only_staff)

  only_in_charge = after.selections.all_changes(before.selections, ((unit, _), _, _) => {
    before.may_run_shifts(tx.user_id, private_rows.read_as(unit))
  })
    and after.manual_turns.all_changes(before.manual_turns, ((unit, _), _, _) => {
      before.may_run_shifts(tx.user_id, private_rows.read_as(unit))
    })
    and after.marks.all_changes(before.marks, ((unit, _, _, _), _, _) => {
      before.may_run_shifts(tx.user_id, private_rows.read_as(unit))
    })

  tx.guard_rule("only a charge nurse or a manager sends people away", only_in_charge)

  managers_log = after.manual_turns.all_changes(before.manual_turns, ((unit, _), _, stored) => {
    reader = private_rows.read_as(unit)
    stored?.read(reader)?.source != :log or before.role_of(tx.user_id, reader) == :manager
  })

  tx.guard_rule("only a manager logs a turn", managers_log)

  managers_void = after.marks.all_changes(before.marks, ((unit, _, _, _), old_row, _) => {
    reader = private_rows.read_as(unit)
    old_row?.read(reader)?.event != :completed or before.role_of(tx.user_id, reader) == :manager
  })

  tx.guard_rule("only a manager undoes a completed turn", managers_void)
}

fn State.role_of(self, account_id: Str, unit: Reader) -> Role? {
  (_, stored) = try @staff.find(it => it.account, (account_id, unit.owner))
  stored.read(unit)?.role
}

fn State.may_manage(self, account_id: Str, unit: Reader) -> Bool {
  not @units.has(unit.owner) or @role_of(account_id, unit) == :manager
}

fn State.may_run_shifts(self, account_id: Str, unit: Reader) -> Bool {
  @role_of(account_id, unit) is some(:manager | :charge)
}
