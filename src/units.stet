// The routes for units.
import json { Json }
import server/http { Created, Reply, Request, Response, SignedIn }
import server/private_rows { Private }
import server/verbs { Verbs }
import ./state { database, Name, TimeZone, Unit }

pub fn add_routes(edit router: http.Router<Text>) { router.write("POST /units", create) }

data UnitView is Json { id: Text, name: Text, time_zone: Text }
data NewUnit is Json { name: Name, time_zone: TimeZone }

fn create(caller: SignedIn<Text>, request: Request, new: NewUnit) -> Response {
  database.write(request, caller, (state, tx) => {
    id = tx.new_id()
    unit = Unit { name: new.name, time_zone: new.time_zone, created_by: tx.user_id }
    state.units.insert(id, Private(id, unit))
    Created(UnitView { id, name: unit.name, time_zone: unit.time_zone }).respond()
  })
}
