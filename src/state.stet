// The stored data, and the rules that every change to it has to follow.
part rows/unit, rows/person, rows/shift, rows/selection, rows/manual_turn
part facts, safety, proofs/state

import settings
import time
import tzdata
import unicode
import server/private_rows { Private, Reader }
import server/saved_state { Tx }
import server/store
import ./calendar { ShiftId }
import ./creators { Creators }
import ./rows/exemption { Exemption }
import ./notes { Note }
import ./rotation { Entry, Event, Kind, Mark, Source, TurnRules }
import ./skills { Headcount, Minimums, Skill, Skills }

// Each row's owner is its unit's id.
pub type State {
  pub units: store.Table<Text, Private<Unit>, store.InMemory, UnitIndexes> = store.Table(),
  // by unit and id
  pub staff: store.Table<(Text, Text), Private<Person>, store.InMemory, StaffIndexes> =
    store.Table(),
  // by unit, nurse and id
  pub exemptions: store.Table<(Text, Text, Text), Private<Exemption>> = store.Table(),
  // by unit and the shift's position
  pub shifts: store.Table<(Text, Int), Private<Shift>> = store.Table(),
  // by unit and id
  pub selections: store.Table<(Text, Text), Private<Selection>, store.InMemory, SelectionIndexes> =
    store.Table(),
  // by unit and id
  pub manual_turns: store.Table<(
    Text,
    Text,
  ), Private<ManualTurn>, store.InMemory, ManualTurnIndexes> = store.Table(),
  // by unit, nurse, the shift's position and the id of the selection, replacement or manual turn
  pub marks: store.Table<(Text, Text, Int, Text), Private<Mark>> = store.Table(),
}

pub State is store.Tables

pub const database = saved_state.Database<State>.new()

pub State is saved_state.Stored {
  keeps_members = true

  fn rules(before: State, after: State, edit tx: Tx) {
    // A new table won't compile until it's listed here.
    State { units, staff, exemptions, shifts, selections, manual_turns, marks } = after

    only_creators = units.all_changes(before.units, (_, old_row, _) => {
      old_row is not none or settings.Given<Creators>.get().include_author(tx)
    })

    kept_only_creators =
      tx.keeps_rule("only those whom the operator allows create a unit", only_creators)
    proved require kept_only_creators

    // Whoever creates a unit is its first manager.
    only_managers = units.all_changes(before.units, (unit, _, _) => {
      before.may_manage(tx.user_id, private_rows.read_as(unit))
    })
      and staff.all_changes(before.staff, ((unit, _), _, _) => {
        before.may_manage(tx.user_id, private_rows.read_as(unit))
      })
      and exemptions.all_changes(before.exemptions, ((unit, _, _), _, _) => {
        before.may_manage(tx.user_id, private_rows.read_as(unit))
      })

    tx.guard_rule("only a manager changes a unit, its staff or their exemptions", only_managers)

    only_staff = shifts.all_changes(before.shifts, ((unit, _), _, _) => {
      before.role_of(tx.user_id, private_rows.read_as(unit)) is not none
    })

    tx.guard_rule("only a unit's staff change its shifts", only_staff)

    late_by_charge = shifts.all_changes(before.shifts, ((unit, position), old_row, new_row) => {
      reader = private_rows.read_as(unit)
      old_row?.read(reader)?.roster == new_row?.read(reader)?.roster
        or before.may_run_shifts(tx.user_id, reader)
        or before.is_still_open(reader, position, tx.now)
    })

    tx.guard_rule(
      "only a charge nurse or a manager changes a roster once its date has come or it has a selection or a turn",
      late_by_charge,
    )

    nurses_keep_skills = shifts.all_changes(before.shifts, ((unit, position), old_row, new_row) => {
      reader = private_rows.read_as(unit)
      old_row?.read(reader)?.roster == new_row?.read(reader)?.roster
        or before.may_run_shifts(tx.user_id, reader)
        or after.is_no_shorter(before, reader, position)
    })

    tx.guard_rule(
      "a nurse's change to a roster takes no required skill that the shift can't spare",
      nurses_keep_skills,
    )

    only_in_charge = selections.all_changes(before.selections, ((unit, _), _, _) => {
      before.may_run_shifts(tx.user_id, private_rows.read_as(unit))
    })
      and manual_turns.all_changes(before.manual_turns, ((unit, _), _, _) => {
        before.may_run_shifts(tx.user_id, private_rows.read_as(unit))
      })
      and marks.all_changes(before.marks, ((unit, _, _, _), _, _) => {
        before.may_run_shifts(tx.user_id, private_rows.read_as(unit))
      })

    tx.guard_rule("only a charge nurse or a manager sends people away", only_in_charge)

    managers_log = manual_turns.all_changes(before.manual_turns, ((unit, _), _, stored) => {
      reader = private_rows.read_as(unit)
      stored?.read(reader)?.source != :log or before.role_of(tx.user_id, reader) == :manager
    })

    tx.guard_rule("only a manager logs a turn", managers_log)

    managers_void = marks.all_changes(before.marks, ((unit, _, _, _), old_row, _) => {
      reader = private_rows.read_as(unit)
      old_row?.read(reader)?.event != :completed or before.role_of(tx.user_id, reader) == :manager
    })

    tx.guard_rule("only a manager undoes a completed turn", managers_void)

    stages_in_order = marks.all_changes(before.marks, ((unit, _, _, _), old_row, new_row) => {
      reader = private_rows.read_as(unit)
      (was, now) = (old_row?.read(reader), new_row?.read(reader))
      is_logged = was is none and now?.source == :log
      is_voided = was?.event == :completed and now?.voided is not none
      is_logged or is_voided or (may_become(was?.event, now?.event) and now?.voided == was?.voided)
    })

    kept_stages_in_order = tx.keeps_rule(
      "a turn is logged or assigned, only a void undoes a completed one, and a canceled one is final",
      stages_in_order,
    )
    proved require kept_stages_in_order

    records_stand = selections.all_changes(before.selections, ((unit, id), old_row, new_row) => {
      reader = private_rows.read_as(unit)
      was = old_row?.read(reader) else return true
      now = new_row?.read(reader) else return false
      now == Selection { ..was, is_canceled: true }
        or after.passes_turn_on(before, reader, id, was, now)
    })

    kept_records_stand = tx.keeps_rule(
      "a selection changes only by being canceled, or by passing one turn to a nurse who is new to it",
      records_stand,
    )
    proved require kept_records_stand

    marks_stand = marks.all_changes(before.marks, ((unit, _, _, id), old_row, new_row) => {
      reader = private_rows.read_as(unit)
      was = old_row?.read(reader) else return true
      now = new_row?.read(reader)
        else return selections.get((unit, was.record_id(id)))?.read(reader)?.is_canceled == true
          or (was.source is not :selection
            and was.event is :waived
            and after.is_turn_canceled(reader, id))

      now.shift == was.shift
        and now.kind == was.kind
        and now.source == was.source
        and now.selection == was.selection
    })

    kept_marks_stand =
      tx.keeps_rule("a debt or a waived turn lasts until what made it is canceled", marks_stand)
    proved require kept_marks_stand

    is_recorded = selections.all_changes(before.selections, ((unit, id), old_row, new_row) => {
      reader = private_rows.read_as(unit)
      made = new_row?.read(reader) else return true
      old_row is not none or made.is_canceled or after.has_marks_of(reader, id, made)
    })

    kept_is_recorded =
      tx.keeps_rule("a selection's turns and debts are in each nurse's history", is_recorded)
    proved require kept_is_recorded

    keeps_skills = selections.all_changes(before.selections, ((unit, _), old_row, new_row) => {
      reader = private_rows.read_as(unit)
      made = new_row?.read(reader) else return false
      (old_row is not none and made.is_canceled)
        or after.keeps_minimums(reader, made.shift.position())
    })

    kept_keeps_skills = tx.keeps_rule(
      "a selection or a replacement leaves its shift with the required skills",
      keeps_skills,
    )
    proved require kept_keeps_skills

    manual_is_recorded = manual_turns.all_changes(
      before.manual_turns,
      ((unit, id), old_row, new_row) => {
        reader = private_rows.read_as(unit)
        turn = new_row?.read(reader) else return false
        key: MarkKey = (unit, turn.nurse, turn.shift.position(), id)
        old_row is none
          and not before.marks.has(key)
          and marks.get(key)?.read(reader) == turn.first_mark()
          and turn.waived.all(nurse => after.has_waived_mark(reader, nurse, id, turn))
      },
    )

    kept_manual_is_recorded = tx.keeps_rule(
      "a manual turn and those that it waives are added to each history, and it never changes",
      manual_is_recorded,
    )
    proved require kept_manual_is_recorded

    waived_are_undone = marks.all_changes(before.marks, ((unit, _, _, id), _, new_row) => {
      reader = private_rows.read_as(unit)
      if new_row?.read(reader)?.event != :canceled { return true }
      turn = manual_turns.get((unit, id))?.read(reader) else return true
      not turn.waived.any(nurse => after.has_waived_mark(reader, nurse, id, turn))
    })

    tx.guard_rule("a canceled or voided manual turn leaves no waived turn", waived_are_undone)

    by_hand_is_spare = manual_turns.all_changes(before.manual_turns, ((unit, _), _, stored) => {
      reader = private_rows.read_as(unit)
      turn = stored?.read(reader) else return true
      turn.source is :log or after.does_without(reader, turn.nurse, turn.shift.position())
    })

    kept_by_hand_is_spare =
      tx.keeps_rule("a turn by hand takes no skill that its shift can't spare", by_hand_is_spare)
    proved require kept_by_hand_is_spare

    marks_are_fair = marks.all_changes(before.marks, (key, old_row, new_row) => {
      reader = private_rows.read_as(key.0)
      mark = new_row?.read(reader) else return true
      old_row is not none or after.allows_new_mark(before, reader, key, mark)
    })

    kept_marks_are_fair = tx.keeps_rule(
      "a turn or a debt goes only to a nurse who isn't exempt, and is present unless it's logged",
      marks_are_fair,
    )
    proved require kept_marks_are_fair

    // A turn could also come to be an absent or exempt nurse's by a change to the other row.
    stays_on_roster = shifts.all_changes(before.shifts, ((unit, position), old_row, new_row) => {
      reader = private_rows.read_as(unit)
      was = old_row?.read(reader) else return true
      was.roster.all(nurse => {
        new_row?.read(reader)?.roster.has(nurse) == true
          or after.live_turns(reader, nurse, position).is_empty()
      })
    })

    kept_stays_on_roster =
      tx.keeps_rule("a nurse who has been sent away stays on that roster", stays_on_roster)
    proved require kept_stays_on_roster

    spares_turns = exemptions.all_changes(before.exemptions, ((unit, nurse, _), _, stored) => {
      reader = private_rows.read_as(unit)
      exemption = stored?.read(reader) else return true
      not after.covers_assigned_turn(reader, nurse, exemption)
    })

    kept_spares_turns =
      tx.keeps_rule("a new exemption covers no turn that's still assigned", spares_turns)
    proved require kept_spares_turns

    canceled_is_undone = selections.all_changes(before.selections, ((unit, id), _, stored) => {
      reader = private_rows.read_as(unit)
      made = stored?.read(reader) else return true
      not made.is_canceled or after.is_undone(reader, id, made.shift.position())
    })

    tx.guard_rule("a canceled selection leaves no turn, debt or waived turn", canceled_is_undone)

    // A new store is valid, and every change keeps it so. From a valid one, no route breaks the
    // rule above.
    if not tx.skips_proof {
      proved require if before.is_valid() { after.is_valid() }
      proved require if before.is_valid() { canceled_is_undone }
    }

    // A request may break the rest. They have messages, so it gets 409 and not 500.
    tx.guard_rule(
      "a unit keeps a manager",
      staff.all_changes(
        before.staff,
        ((unit, _), _, _) => staff.count_by(it => it.managers, unit) > 0,
      ),
      message: "A unit needs a manager who can log in.",
    )

    tx.guard_rule(
      "an account creates at most 50 units",
      units.count_by(it => it.creator, tx.user_id) <= 50,
      message: "You have created too many units.",
    )

    staff_fits = staff.all_changes(before.staff, ((unit, _), _, _) => {
      staff.count_by(it => it.current, unit) <= 500 and staff.count_under(unit) <= 10_000
    })

    tx.guard_rule(
      "a unit has at most 500 staff, and 10,000 with those who have left",
      staff_fits,
      message: "This unit has too many staff.",
    )

    tx.guard_rule(
      "a nurse has at most 100 exemptions",
      exemptions.all_changes(
        before.exemptions,
        ((unit, nurse, _), _, _) => exemptions.count_under((unit, nurse)) <= 100,
      ),
      message: "This nurse has too many exemptions. Delete some that have expired, but any unpaid turn that they cover will be owed again.",
    )

    tx.guard_rule(
      "a unit has at most 50,000 shifts",
      shifts.all_changes(before.shifts, ((unit, _), _, _) => shifts.count_under(unit) <= 50_000),
      message: "This unit has too many shifts.",
    )

    swaps_fit = shifts.all_changes(before.shifts, ((unit, _), _, stored) => {
      shift = stored?.read(private_rows.read_as(unit)) else return true
      shift.swaps.size <= 500
    })

    tx.guard_rule(
      "a shift has at most 500 swaps",
      swaps_fit,
      message: "This shift has too many swaps.",
    )

    selections_fit = selections.all_changes(before.selections, ((unit, _), _, stored) => {
      made = stored?.read(private_rows.read_as(unit)) else return true
      selections.count_by(it => it.shift, (unit, made.shift.position())) <= 200
    })

    tx.guard_rule(
      "a shift has at most 200 selections",
      selections_fit,
      message: "This shift has too many selections.",
    )

    manual_turns_fit = manual_turns.all_changes(before.manual_turns, ((unit, _), _, stored) => {
      turn = stored?.read(private_rows.read_as(unit)) else return true
      manual_turns.count_by(it => it.shift, (unit, turn.shift.position())) <= 200
    })

    tx.guard_rule(
      "a shift has at most 200 manual turns",
      manual_turns_fit,
      message: "This shift has too many turns.",
    )
  }
}

// How a mark changes, apart from logging and voiding. None is one that doesn't exist.
pub fn may_become(from: Event?, to: Event?) -> Bool {
  match from {
    none => to is not some(:completed)
    some(:assigned) => to is some(:assigned | :completed | :canceled)
    some(:completed | :canceled) => to == from
    some(:deferred | :waived) => to == from or to is none
  }
}

pub type MarkKey = (Text, Text, Int, Text)

fn State.role_of(self, account_id: Str, unit: Reader) -> Role? {
  (_, stored) = try @staff.find(it => it.account, (account_id, unit.owner))
  stored.read(unit)?.role
}

fn State.may_manage(self, account_id: Str, unit: Reader) -> Bool {
  not @units.has(unit.owner) or @role_of(account_id, unit) == :manager
}

fn State.may_run_shifts(self, account_id: Str, unit: Reader) -> Bool {
  @role_of(account_id, unit) is some(:manager | :charge)
}

// Whether a shift is after all of today's, and has no selection or manual turn but canceled ones.
fn State.is_still_open(self, unit: Reader, position: Int, now: Moment) -> Bool {
  today = @units.get(unit.owner)?.read(unit)?.date_at(now) else return false
  made = @selections.all_with_key(it => it.shift, (unit.owner, position)).values()
  manual = @manual_turns.all_with_key(it => it.shift, (unit.owner, position)).to_list()
  ShiftId { date: today, period: :night }.position() < position
    and made.all(stored => stored.read(unit)?.is_canceled == true)
    and manual.all((((_, id), stored)) => {
      stored.read(unit) is some(turn) and @event_of(unit, turn.nurse, position, id) == :canceled
    })
}
