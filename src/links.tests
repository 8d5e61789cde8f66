// Which account a staff record lets in, over drawn names and changes. Logging in says whose a name
// is.
import json
import unicode
import server/scenarios { Reply, TestClient, anonymous, as_user }
import ./helpers { new_ward, refusal, with_server, Ward }
import ./state { Role }

const joined_names: [Str] = [
  "ann@example.org",
  "ann",
  "Ann+ICU@Example.org",
  "ann@icu",
  "zoë@müller.example",
  "Lee, Zoë",
]

const unused_names: [Str] = ["ann@example.com", "zoë"]

type NameIndex = Int where 0 <= it < joined_names.size + unused_names.size
type LetterCase = as_joined | upper | lower
data Spelling { index: NameIndex, letter_case: LetterCase, has_spaces: Bool }

fn Spelling.typed(self) -> Text {
  name = joined_names.get(@index) else unused_names[@index - joined_names.size]
  cased = match @letter_case {
    :as_joined => copy name
    :upper => unicode.upper(name)
    :lower => unicode.lower(name)
  }

  if @has_spaces { " {cased}  " } else { cased }
}

// The fields that a manager sends. A person's name may be that of someone else's account, and
// `account` may be null.
data Fields { name: Spelling?, role: Role?, knows_ecmo: Bool, account: Spelling?? }
data Body is json.Json { name: Text?, role: Text?, skills: List<Text>?, account: Text?? }

fn Fields.body(self) -> Body {
  Body {
    name: @name?.typed(),
    role: @role?.name,
    skills: if @knows_ecmo { ["ecmo"] } else { none },
    account: @account.map(sent => sent?.typed()),
  }
}

// A number picks one of the records that have been added.
type Step = add(Fields) | change(u8, Fields) | remove(u8)

data Record { id: Text, account: Text? }
data Model { ward: Ward, clients: Map<Text, TestClient>, records: List<Record> = [] }

fn credentials(name: Str) -> Text {
  json.object().put("name", name).put("password", "a long password").finish()
}

// Returns the name of the account that it opens.
fn log_in(name: Str) -> Text? {
  reply = anonymous().post("/login", credentials(name))
  if reply.status() == 401 { none } else { reply.text_at("name") }
}

// Checks the reply to `fields`, for a record that had the account `was`. Returns the record if it
// should have been saved.
fn Model.expect_reply(self, reply: Reply, fields: Fields, was: Text?) -> Record? {
  account: Text? = match fields.account {
    none => was
    some(none) => none
    some(some(spelling)) => log_in(spelling.typed()) else {
      expect refusal(reply) == "400 unknown_account"
      return none
    }
  }

  if account is some(name) {
    if account != was and @records.any(other => other.account == account) {
      expect refusal(reply) == "409 already_on_staff"
      return none
    }

    expect reply.text_at("account") == name
  }

  Record { id: reply.text_at("id"), account }
}

fn Model.run(edit self, step: Step) {
  staff = "{@ward.path}/staff"
  match step {
    :add(fields) => {
      body = Body { ..fields.body(), name: fields.name?.typed() else "Ann" }
      reply = @ward.client.post(staff, json.encode(body))
      if @expect_reply(reply, fields, none) is some(record) { @records.push(record) }
    }
    :change(_, _) | :remove(_) if @records.is_empty() => {}
    :change(pick, fields) => {
      at = Int(pick) % @records.size
      reply = @ward.client.patch("{staff}/{@records[at].id}", json.encode(fields.body()))
      @records[at] = @expect_reply(reply, fields, @records[at].account) else return
    }
    :remove(pick) => {
      record = @records.remove(Int(pick) % @records.size)
      expect @ward.client.delete("{staff}/{record.id}").status() == 204
    }
  }
}

fn Model.expect_access(self) {
  for name, client in @clients {
    unit = client.get(@ward.path)
    match @records.first_where(record => record.account == name) {
      some(record) => expect unit.text_at("you") == record.id
      none => expect unit.status() == 404
    }
  }
}

test "a record lets in just the account that login opens, until its manager names another" (
  first: Spelling,
  steps: List<Step>,
) with scenarios {
  with_server(() => {
    var model = Model { ward: new_ward(), clients: Map() }
    for at, name in joined_names {
      joined = anonymous().post("/join", credentials(name))
      model.clients[name] = as_user("user{at}").with_login(joined)
    }

    model.run(:add(Fields { name: none, role: none, knows_ecmo: false, account: some(first) }))
    model.expect_access()
    for step in steps {
      model.run(step)
      model.expect_access()
    }
  })
}
