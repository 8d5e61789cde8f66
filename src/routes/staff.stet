// The routes for a unit's staff, with their roles and skills.
import error
import json { Json }
import server/http { Created, Reply, Request, Response, SignedIn }
import server/members { Members }
import server/saved_state { Tx }
import server/verbs { Verbs }
import ../access { Viewer }
import ../skills { Skills }
import ../state { database, Name, Person, Role, State }

pub fn add_routes(edit router: http.Router<Text>) {
  router.read("GET /units/:unit/staff", list)
  router.write("POST /units/:unit/staff", add)
  router.write("PATCH /units/:unit/staff/:id", change)
  router.write("DELETE /units/:unit/staff/:id", remove)
}

// What a manager sets. `account` is the name that the person logs in with.
data Details is Json { name: Name, role: Role = :nurse, skills: Skills = [], account: Text? }

data PersonView is Json { id: Text, name: Text, role: Role, skills: List<Text>, account: Text? }
data StaffView is Json { staff: List<PersonView> }

fn view_of(accounts: Members, id: Str, person: Person) -> PersonView {
  account = account_name(accounts, person)
  PersonView { id, name: person.name, role: person.role, skills: person.skills, account }
}

fn account_name(accounts: Members, person: Person) -> Text? {
  accounts.get(try person.account_id)?.name
}

// The account that this name logs in to. An email address is only a name here, so it needn't be
// confirmed. It's for the manager to know whose it is.
fn find_account_id(accounts: Members, name: Text?) -> Text? {
  account = accounts.any_by_name(try name)
    else fail error.bad_request("no account has that name", code: "unknown_account")
  account.id
}

fn list(caller: SignedIn<Text>, request: Request, unit: Str) -> StaffView {
  staff =
    database.read(request, state => access.viewer_for(state, caller, unit, :look).staff(state))
  accounts = database.members()
  StaffView { staff: staff.map(((id, person)) => view_of(accounts, id, person)) }
}

fn add(caller: SignedIn<Text>, request: Request, unit: Str, details: Details) -> Response {
  database.write(request, caller, (state, tx) => {
    viewer = access.viewer_for(state, caller, unit, :manage)
    id = tx.new_id()
    account_id = find_account_id(tx.members, details.account)
    Created(save(edit state, tx, viewer, id, details, account_id)).respond()
  })
}

fn change(
  caller: SignedIn<Text>,
  request: Request,
  unit: Str,
  id: Str,
  patch: http.Patch<Details>,
) -> Response {
  database.write(request, caller, (state, tx) => {
    viewer = access.viewer_for(state, caller, unit, :manage)
    person = viewer.person(state, id)
    account = account_name(tx.members, person)
    current = Details { name: person.name, role: person.role, skills: person.skills, account }
    details = patch.applied_to(current)
    account_id = if details.account == current.account {
      person.account_id
    } else {
      find_account_id(tx.members, details.account)
    }

    if details.role != person.role or account_id != person.account_id {
      withhold_replies(edit tx, person)
    }

    http.json_of(200, save(edit state, tx, viewer, id, details, account_id))
  })
}

fn remove(caller: SignedIn<Text>, request: Request, unit: Str, id: Str) -> Response {
  database.write(request, caller, (state, tx) => {
    viewer = access.viewer_for(state, caller, unit, :manage)
    person = viewer.person(state, id)
    withhold_replies(edit tx, person)
    state.staff.put(
      viewer.key(id),
      viewer.seal(Person { ..person, account_id: none, has_left: true }),
    )
    http.empty(204)
  })
}

fn save(
  edit state: State,
  tx: Tx,
  viewer: Viewer,
  id: Str,
  details: Details,
  account_id: Text?,
) -> PersonView {
  person = Person { name: details.name, role: details.role, skills: details.skills, account_id }
  row = viewer.seal(person)
  if state.staff.has_conflict(viewer.key(id), row) {
    fail error.conflict("that account is already on the staff", code: "already_on_staff")
  }

  state.staff.put(viewer.key(id), row)
  view_of(tx.members, id, person)
}

// Someone who loses a role mustn't get old replies again by repeating an idempotency key.
fn withhold_replies(edit tx: Tx, person: Person) {
  if person.account_id is some(account_id) { tx.withhold_stored_responses(account_id) }
}
