// A member of a unit's staff, as they're stored.
part of state

pub type Role = manager | charge | nurse

// Someone on a unit's staff. They need no account to take turns. The row stays when they leave,
// since old shifts name them.
pub data Person {
  name: Name,
  role: Role,
  skills: Skills = [],
  account_id: Text? = none,
  has_left: Bool = false,
} where not has_left or account_id is none

pub data StaffIndexes {
  account: store.Index<(Text, Text)>,  // by account and unit
  managers: store.Index<Text>,         // those who can log in, by unit
  current: store.Index<Text>,          // by unit
}

pub StaffIndexes is store.Indexes<(Text, Text), Private<Person>> {
  fn add_keys(edit self, key: (Text, Text), stored: Private<Person>) {
    person = stored.read_for_index(@account)
    if not person.has_left { @current.add(key.0) }
    if person.account_id is some(account_id) {
      @account.add_unique((account_id, key.0))
      if person.role is :manager { @managers.add(key.0) }
    }
  }
}
