// The routes for units.
import json { Json }
import server/http { Created, Reply, Request, Response, SignedIn }
import server/private_rows { Private }
import server/verbs { Verbs }
import ../access
import ../rotation { TurnRules }
import ../skills { Minimums }
import ../state { database, Name, Person, TimeZone, Unit }

pub fn add_routes(edit router: http.Router<Text>) {
  router.write("POST /units", create)
  router.read("GET /units", list)
  router.read("GET /units/:unit", show)
  router.write("PATCH /units/:unit", change)
}

// `you` is the caller's id on the unit's staff.
data UnitView is Json {
  id: Text,
  name: Text,
  time_zone: Text,
  minimums: Minimums,
  turn_rules: TurnRules,
  you: Text,
}

fn view_of(id: Str, unit: Unit, you: Str) -> UnitView {
  Unit { name, time_zone, minimums, turn_rules, .. } = unit
  UnitView { id, name, time_zone, minimums, turn_rules, you }
}

data NewUnit is Json { name: Name, time_zone: TimeZone, manager_name: Name }

fn create(caller: SignedIn<Text>, request: Request, new: NewUnit) -> Response {
  database.write(request, caller, (state, tx) => {
    access.permit_new_unit(tx)
    (id, manager_id) = (tx.new_id(), tx.new_id())
    unit = Unit { name: new.name, time_zone: new.time_zone, created_by: tx.user_id }
    manager = Person { name: new.manager_name, role: :manager, account_id: tx.user_id }
    state.units.insert(id, Private(id, unit))
    state.staff.insert((id, manager_id), Private(id, manager))
    Created(view_of(id, unit, manager_id)).respond()
  })
}

data Page is http.Query { from: Text = "" }
data UnitsView is Json { units: List<UnitView>, next: Text? }

fn list(caller: SignedIn<Text>, request: Request, wanted: Page) -> UnitsView {
  database.read(request, state => {
    rows = state.staff.all_by(it => it.account).under(caller.id)
    page = rows.page(wanted.from, 100, ((unit, _), _) => copy unit)
    units = page.items.map(unit => {
      viewer = access.viewer_for(state, caller, unit, :look)
      view_of(unit, viewer.unit(state), viewer.person_id)
    })

    UnitsView { units, next: page.next }
  })
}

fn show(caller: SignedIn<Text>, request: Request, unit: Str) -> UnitView {
  database.read(request, state => {
    viewer = access.viewer_for(state, caller, unit, :look)
    view_of(unit, viewer.unit(state), viewer.person_id)
  })
}

data Settings is Json { name: Name, time_zone: TimeZone, minimums: Minimums, turn_rules: TurnRules }

fn change(
  caller: SignedIn<Text>,
  request: Request,
  unit: Str,
  patch: http.Patch<Settings>,
) -> Response {
  database.write(request, caller, (state, _) => {
    viewer = access.viewer_for(state, caller, unit, :manage)
    Unit { name, time_zone, created_by, minimums, turn_rules } = viewer.unit(state)
    new = patch.applied_to(Settings { name, time_zone, minimums, turn_rules })
    changed = Unit {
      name: new.name,
      time_zone: new.time_zone,
      created_by,
      minimums: new.minimums,
      turn_rules: new.turn_rules,
    }

    state.units.put(unit, viewer.seal(changed))
    http.json_of(200, view_of(unit, changed, viewer.person_id))
  })
}
