// The stored data, and the rules that every change to it has to follow.
import tzdata
import unicode
import server/private_rows { Private }
import server/saved_state { Tx }
import server/store

pub type Name = Text
  where not unicode.trim(it).is_empty() and it.char_count() <= 80, "must be 1 to 80 characters"

pub type TimeZone = Text where tzdata.tzif(it) is not none, "must be a name like America/Chicago"

pub data Unit { name: Name, time_zone: TimeZone, created_by: Text }

pub data UnitIndexes { creator: store.Index<Text> }

pub UnitIndexes is store.Indexes<Text, Private<Unit>> {
  fn add_keys(edit self, _id: Text, stored: Private<Unit>) {
    @creator.add(stored.read_for_index(@creator).created_by)
  }
}

// Each row's owner is its unit's id.
pub type State {
  pub units: store.Table<Text, Private<Unit>, store.InMemory, UnitIndexes> = store.Table(),
}

pub State is store.Tables

pub const database = saved_state.Database<State>.new()

pub State is saved_state.Stored {
  keeps_members = true

  fn rules(before: State, after: State, edit tx: Tx) {
    State { units } = after  // A new table won't compile until it's listed here.

    tx.guard_rule(
      "an account creates at most 50 units",
      units.count_by(it => it.creator, tx.user_id) <= 50,
      message: "You have created too many units.",
    )
  }
}
