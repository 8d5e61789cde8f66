// The stored tables. Their rows are in rows/, and the rules that every change follows in rules/.
part rows/unit, rows/person, rows/shift, rows/selection, rows/manual_turn
part rules/roles, rules/nurse_swaps, rules/histories, rules/sending, rules/limits
part facts, safety, proofs/state

import settings
import time
import tzdata
import unicode
import server/private_rows { Private, Reader }
import server/saved_state { Tx }
import server/store
import ./calendar { ShiftId }
import ./creators { Creators }
import ./notes { Note }
import ./rotation { Entry, Event, Kind, Mark, Source, TurnRules }
import ./rows/exemption { Exemption }
import ./skills { Headcount, Minimums, Skill, Skills }

// The unit, the nurse, the shift's position, and the id of the selection, replacement or manual
// turn that made the mark.
pub type MarkKey = (Text, Text, Int, Text)

// Each row's owner is its unit's id.
pub type State {
  pub units: store.Table<Text, Private<Unit>, store.InMemory, UnitIndexes> = store.Table(),
  // by unit and id
  pub staff: store.Table<(Text, Text), Private<Person>, store.InMemory, StaffIndexes> =
    store.Table(),
  // by unit, nurse and id
  pub exemptions: store.Table<(Text, Text, Text), Private<Exemption>> = store.Table(),
  // by unit and the shift's position
  pub shifts: store.Table<(Text, Int), Private<Shift>> = store.Table(),
  // by unit and id
  pub selections: store.Table<(Text, Text), Private<Selection>, store.InMemory, SelectionIndexes> =
    store.Table(),
  // by unit and id
  pub manual_turns: store.Table<(
    Text,
    Text,
  ), Private<ManualTurn>, store.InMemory, ManualTurnIndexes> = store.Table(),
  pub marks: store.Table<MarkKey, Private<Mark>> = store.Table(),
}

pub State is store.Tables

pub const database = saved_state.Database<State>.new()

pub State is saved_state.Stored {
  keeps_members = true

  fn rules(before: State, after: State, edit tx: Tx) {
    // A new table won't compile until it's listed here. Give it its rules first.
    State {
      units: _,
      staff: _,
      exemptions: _,
      shifts: _,
      selections: _,
      manual_turns: _,
      marks: _,
    } = after

    role_rules(before, after, edit tx)
    nurse_swap_rules(before, after, edit tx)
    mark_rules(before, after, edit tx)
    selection_rules(before, after, edit tx)
    manual_turn_rules(before, after, edit tx)
    skill_rules(before, after, edit tx)
    eligibility_rules(before, after, edit tx)
    unit_and_staff_limits(before, after, edit tx)
    shift_limits(before, after, edit tx)

    // A new store is valid, and every change keeps it so. Keep this here: the proofs above are left
    // to each route only if this function leaves one of its own.
    if not tx.skips_proof {
      proved require if before.is_valid() { after.is_valid() }
    }
  }
}
