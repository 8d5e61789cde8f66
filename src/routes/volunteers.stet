// The routes by which a nurse offers to float or stay home for a shift.
import error
import time
import server/http { Request, Response, SignedIn }
import server/verbs { Verbs }
import ../access
import ../calendar { Period, ShiftId }
import ../refusals
import ../rotation { Kind }
import ../state { database, Offer }

pub fn add_routes(edit router: http.Router<Text>) {
  router.write("PUT /units/:unit/shifts/:date/:period/volunteers/:kind/:nurse", offer)
  router.write("DELETE /units/:unit/shifts/:date/:period/volunteers/:kind/:nurse", withdraw)
}

fn offer(
  caller: SignedIn<Text>,
  request: Request,
  unit: Str,
  date: time.Date,
  period: Period,
  kind: Kind,
  nurse: Str,
) -> Response {
  database.write(request, caller, (state, _) => {
    viewer = access.viewer_for(state, caller, unit, :look)
    viewer.permit_for_any_of([nurse])
    id = ShiftId { date, period }
    var shift = error.found(viewer.shift(state, id))
    _ = viewer.person(state, nurse)
    refusals.check_is_on_roster(shift, nurse)
    refusals.check_has_no_turn(state, viewer, nurse, id)
    refusals.check_is_not_exempt(state, viewer, nurse, kind, date)

    shift.offers.push_unique(Offer { nurse, kind })
    state.shifts.put(viewer.shift_key(id), viewer.seal(shift))
    http.empty(204)
  })
}

// This doesn't cancel a turn that the nurse has already been given.
fn withdraw(
  caller: SignedIn<Text>,
  request: Request,
  unit: Str,
  date: time.Date,
  period: Period,
  kind: Kind,
  nurse: Str,
) -> Response {
  database.write(request, caller, (state, _) => {
    viewer = access.viewer_for(state, caller, unit, :look)
    viewer.permit_for_any_of([nurse])
    id = ShiftId { date, period }
    var shift = error.found(viewer.shift(state, id))
    shift.offers.remove(error.found(shift.offers.find(Offer { nurse, kind })))
    state.shifts.put(viewer.shift_key(id), viewer.seal(shift))
    http.empty(204)
  })
}
