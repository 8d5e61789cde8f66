// The routes for exemptions.
import error
import json { Json }
import time
import server/http { Created, Reply, Request, Response, SignedIn }
import server/verbs { Verbs }
import ../access
import ../lines
import ../rotation { Kind }
import ../rows/exemption { Exemption, Reason }
import ../state { database }

pub fn add_routes(edit router: http.Router<Text>) {
  router.read("GET /units/:unit/staff/:nurse/exemptions", list)
  router.write("POST /units/:unit/staff/:nurse/exemptions", grant)
  router.write("DELETE /units/:unit/staff/:nurse/exemptions/:id", revoke)
}

data ExemptionView is Json {
  id: Text,
  from: time.Date,
  through: time.Date,
  kind: Kind?,
  reason: Text,
}

data ExemptionsView is Json { exemptions: List<ExemptionView> }

fn view_of(id: Str, exemption: Exemption, reason: Str) -> ExemptionView {
  ExemptionView {
    id,
    from: exemption.from,
    through: exemption.through,
    kind: exemption.kind,
    reason,
  }
}

fn list(caller: SignedIn<Text>, request: Request, unit: Str, nurse: Str) -> ExemptionsView {
  database.read(request, state => {
    viewer = access.viewer_for(state, caller, unit, :look)
    _ = viewer.person(state, nurse)
    exemptions =
      viewer.exemptions(state, nurse).map(one => view_of(one.id, one.exemption, one.reason))
    ExemptionsView { exemptions }
  })
}

// It starts today unless `from` is given.
data NewExemption is Json { from: time.Date?, through: time.Date, kind: Kind?, reason: Reason = "" }

fn grant(
  caller: SignedIn<Text>,
  request: Request,
  unit: Str,
  nurse: Str,
  new: NewExemption,
) -> Response {
  database.write(request, caller, (state, tx) => {
    viewer = access.viewer_for(state, caller, unit, :manage)
    _ = viewer.person(state, nurse)
    from = new.from else viewer.unit(state).date_at(tx.now)
    if new.through < from {
      fail error.bad_request("the exemption ends before it starts", code: "ends_before_start")
    }

    id = tx.new_id()
    exemption = Exemption(from, new.through, new.kind, new.reason)
    if lines.assigned_turns(state, viewer, nurse)
        .any(turn => rotation.is_exempt([exemption], turn.kind, turn.shift.date)) {
      fail error.conflict(
        "the nurse has a turn in that time, so cancel or complete it first",
        code: "has_turn",
      )
    }

    state.exemptions.insert((unit, nurse, id), viewer.seal(exemption))
    Created(view_of(id, exemption, new.reason)).respond()
  })
}

fn revoke(caller: SignedIn<Text>, request: Request, unit: Str, nurse: Str, id: Str) -> Response {
  database.write(request, caller, (state, _) => {
    _ = access.viewer_for(state, caller, unit, :manage)
    if not state.exemptions.has((unit, nurse, id)) { fail error.not_found() }
    state.exemptions.remove((unit, nurse, id))
    http.empty(204)
  })
}
