// Who may create a unit. All units share the server's memory, so that's for the operator to say.
import settings
import server/saved_state { Tx }

// The names of accounts. With no list, anyone may, and with an empty one, nobody may.
pub data Creators { names: List<Text>? }

pub fn from_settings() -> Creators {
  // `settings` takes an empty value for unset, which would let everyone in.
  if Env.get("UNIT_CREATORS") is none { return Creators { names: none } }
  Creators { names: settings.list("UNIT_CREATORS") else [] }
}

// Whether the account that this change is made for is one of them.
pub fn Creators.include_author(self, tx: Tx) -> Bool {
  names = @names else return true

  // As at login, a name may look like an email address, which `by_name` wouldn't find.
  names.any(name => tx.members.any_by_name(name)?.id == tx.user_id)
}
