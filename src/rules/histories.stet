// How a nurse's marks may change, and that they agree with the record that made them.
part of state

fn mark_rules(before: State, after: State, edit tx: Tx) {
  stages_in_order = after.marks.all_changes(before.marks, ((unit, _, _, _), old_row, new_row) => {
    reader = private_rows.read_as(unit)
    may_become(old_row?.read(reader), new_row?.read(reader))
  })

  kept_stages_in_order = tx.keeps_rule(
    "a turn is logged or assigned, only a void undoes a completed one, and a canceled one is final",
    stages_in_order,
  )
  proved require kept_stages_in_order

  marks_stay_put = after.marks.all_changes(before.marks, ((unit, _, _, _), old_row, new_row) => {
    reader = private_rows.read_as(unit)
    was = old_row?.read(reader) else return true
    now = new_row?.read(reader) else return true
    now.shift == was.shift
      and now.kind == was.kind
      and now.source == was.source
      and now.selection == was.selection
  })

  kept_marks_stay_put = tx.keeps_rule("a mark keeps its shift, kind and origin", marks_stay_put)
  proved require kept_marks_stay_put

  marks_last = after.marks.all_changes(before.marks, ((unit, _, _, id), old_row, new_row) => {
    reader = private_rows.read_as(unit)
    was = old_row?.read(reader) else return true
    new_row?.read(reader) is not none or after.is_origin_canceled(reader, id, was)
  })

  kept_marks_last =
    tx.keeps_rule("a debt or a waived turn lasts until what made it is canceled", marks_last)
  proved require kept_marks_last
}

// Every step that a mark may take. None is one that doesn't exist.
fn may_become(from: read Mark?, to: read Mark?) -> Bool {
  keeps_void = to?.voided == from?.voided
  match from?.event {
    none => to?.source == :log or (to?.event != :completed and keeps_void)
    some(:assigned) => to?.event is some(:assigned | :completed | :canceled) and keeps_void
    some(:completed) => to?.event == :completed or to?.voided is not none
    some(:canceled) => to?.event == :canceled and keeps_void
    some(:deferred | :waived) => to?.event == from?.event or to is none
  }
}

fn selection_rules(before: State, after: State, edit tx: Tx) {
  records_stand = after.selections.all_changes(
    before.selections,
    ((unit, id), old_row, new_row) => {
      reader = private_rows.read_as(unit)
      was = old_row?.read(reader) else return true
      now = new_row?.read(reader) else return false
      now == Selection { ..was, is_canceled: true }
        or after.replaces_one_nurse(before, reader, id, was, now)
    },
  )

  kept_records_stand = tx.keeps_rule(
    "a selection changes only by being canceled, or by replacing one nurse with one who is new to it",
    records_stand,
  )
  proved require kept_records_stand

  is_recorded = after.selections.all_changes(before.selections, ((unit, id), old_row, new_row) => {
    reader = private_rows.read_as(unit)
    made = new_row?.read(reader) else return true
    if old_row is not none or made.is_canceled { return true }
    made.picks.all(pick => pick.replaces is none)
      and after.has_marks_of(reader, made.first_round(id))
  })

  kept_is_recorded =
    tx.keeps_rule("a selection's turns and debts are in each nurse's history", is_recorded)
  proved require kept_is_recorded

  canceled_is_undone = after.selections.all_changes(before.selections, ((unit, id), _, stored) => {
    reader = private_rows.read_as(unit)
    made = stored?.read(reader) else return true
    not made.is_canceled or after.is_undone(reader, id, made.shift.position())
  })

  tx.guard_rule("a canceled selection leaves no turn, debt or waived turn", canceled_is_undone)

  // No route breaks that rule, if it starts from a valid store.
  if not tx.skips_proof {
    proved require if before.is_valid() { canceled_is_undone }
  }
}

fn manual_turn_rules(before: State, after: State, edit tx: Tx) {
  manual_is_recorded = after.manual_turns.all_changes(
    before.manual_turns,
    ((unit, id), old_row, new_row) => {
      reader = private_rows.read_as(unit)
      turn = new_row?.read(reader) else return false
      key: MarkKey = (unit, turn.nurse, turn.shift.position(), id)
      old_row is none
        and not before.marks.has(key)
        and after.marks.get(key)?.read(reader) == turn.first_mark()
        and turn.waived.all(nurse => after.has_waived_mark(reader, nurse, id, turn))
    },
  )

  kept_manual_is_recorded = tx.keeps_rule(
    "a manual turn and those that it waives are added to each history, and it never changes",
    manual_is_recorded,
  )
  proved require kept_manual_is_recorded

  waived_are_undone = after.marks.all_changes(before.marks, ((unit, _, _, id), _, new_row) => {
    reader = private_rows.read_as(unit)
    if new_row?.read(reader)?.event != :canceled { return true }
    turn = after.manual_turns.get((unit, id))?.read(reader) else return true
    not turn.waived.any(nurse => after.has_waived_mark(reader, nurse, id, turn))
  })

  tx.guard_rule("a canceled or voided manual turn leaves no waived turn", waived_are_undone)
}
