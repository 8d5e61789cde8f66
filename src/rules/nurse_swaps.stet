// What a nurse who doesn't run shifts may do to a roster, as by a swap.
part of state

fn nurse_swap_rules(before: State, after: State, edit tx: Tx) {
  is_in_time = all_rosters_changed_by_nurse(before, after, tx.user_id, (unit, position) => {
    before.is_still_open(unit, position, tx.now)
  })

  tx.guard_rule(
    "only a charge nurse or a manager changes a roster once its date has come or it has a selection or a turn",
    is_in_time,
  )

  keeps_skills = all_rosters_changed_by_nurse(before, after, tx.user_id, (unit, position) => {
    after.is_no_shorter(before, unit, position)
  })

  tx.guard_rule(
    "a nurse's change to a roster takes no required skill that the shift can't spare",
    keeps_skills,
  )
}

// Tests each shift whose roster has changed, by its unit and position, unless this account runs
// that unit's shifts.
fn all_rosters_changed_by_nurse(
  before: State,
  after: State,
  account_id: Str,
  passes: fn(Reader, Int) -> Bool,
) -> Bool {
  after.shifts.all_changes(before.shifts, ((unit, position), old_row, new_row) => {
    reader = private_rows.read_as(unit)
    old_row?.read(reader)?.roster == new_row?.read(reader)?.roster
      or before.may_run_shifts(account_id, reader)
      or passes(reader, position)
  })
}

// Whether a shift is after all of today's, and has no selection or manual turn but canceled ones.
fn State.is_still_open(self, unit: Reader, position: Int, now: Moment) -> Bool {
  today = @units.get(unit.owner)?.read(unit)?.date_at(now) else return false
  made = @selections.all_with_key(it => it.shift, (unit.owner, position)).values()
  manual = @manual_turns.all_with_key(it => it.shift, (unit.owner, position)).to_list()
  ShiftId { date: today, period: :night }.position() < position
    and made.all(stored => stored.read(unit)?.is_canceled == true)
    and manual.all((((_, id), stored)) => {
      stored.read(unit) is some(turn) and @event_of(unit, turn.nurse, position, id) == :canceled
    })
}
