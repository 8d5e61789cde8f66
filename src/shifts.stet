// The routes for shifts and their rosters.
import error
import json { Json }
import time
import server/http { Request, Response, SignedIn }
import server/verbs { Verbs }
import ./access { Viewer }
import ./calendar { Period, ShiftId }
import ./skills { Shortfall }
import ./state { database, Roster, Shift, State }

pub fn add_routes(edit router: http.Router<Text>) {
  router.read("GET /units/:unit/shifts/:date/:period", show)
  router.write("PUT /units/:unit/shifts/:date/:period", set_roster)
}

pub data Named is Json { id: Text, name: Text }

// This also names those who have left.
pub fn named(state: State, viewer: Viewer, id: Str) -> Named {
  stored = state.staff.get(viewer.key(id)) else panic("nobody's row is ever removed")
  Named { id, name: viewer.open(stored).name }
}

// The ids of those on the roster who are still on the staff.
pub fn present(state: State, viewer: Viewer, shift: Shift) -> List<Text> {
  shift.roster.filter(nurse => viewer.employs(state, nurse))
}

pub fn shortfalls(state: State, viewer: Viewer, shift: Shift) -> List<Shortfall> {
  nurses = present(state, viewer, shift).map(nurse => viewer.person(state, nurse).skills)
  skills.shortfalls(nurses, viewer.unit(state).minimums)
}

pub data ShiftView is Json { shift: ShiftId, roster: List<Named>, shortfalls: List<Shortfall> }

pub fn view_of(state: State, viewer: Viewer, id: ShiftId) -> ShiftView {
  shift = error.found(viewer.shift(state, id))
  ShiftView {
    shift: id,
    roster: shift.roster.map(nurse => named(state, viewer, nurse)),
    shortfalls: shortfalls(state, viewer, shift),
  }
}

fn show(
  caller: SignedIn<Text>,
  request: Request,
  unit: Str,
  date: time.Date,
  period: Period,
) -> ShiftView {
  database.read(request, state => {
    view_of(state, access.viewer_for(state, caller, unit, :look), ShiftId { date, period })
  })
}

data NewRoster is Json { roster: Roster }

fn set_roster(
  caller: SignedIn<Text>,
  request: Request,
  unit: Str,
  date: time.Date,
  period: Period,
  new: NewRoster,
) -> Response {
  database.write(request, caller, (state, _) => {
    viewer = access.viewer_for(state, caller, unit, :run_shift)
    id = ShiftId { date, period }
    var shift = viewer.shift(state, id) else Shift {}
    if new.roster.any(nurse => not shift.roster.has(nurse) and not viewer.employs(state, nurse)) {
      fail error.bad_request(
        "the roster names someone who isn't on the staff",
        code: "unknown_nurse",
      )
    }

    shift.roster = new.roster
    state.shifts.put(viewer.shift_key(id), viewer.seal(shift))
    http.json_of(200, view_of(state, viewer, id))
  })
}
