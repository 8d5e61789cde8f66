// The routes for shifts and their rosters.
import error
import json { Json }
import time
import server/http { Request, Response, SignedIn }
import server/verbs { Verbs }
import ../access { Viewer }
import ../calendar { Period, ShiftId }
import ../lines
import ../refusals
import ../rotation { Kind }
import ../skills { Shortfall }
import ../state { database, Roster, Shift, State }
import ./names { Named, named }

pub fn add_routes(edit router: http.Router<Text>) {
  router.read("GET /units/:unit/shifts/:date/:period", show)
  router.write("PUT /units/:unit/shifts/:date/:period", set_roster)
}

pub data VolunteerView { id: Text, name: Text, kind: Kind }

pub data SwapView { from: Named, to: Named, recorded_by: Named, recorded_at: Moment }

pub data ShiftView is Json {
  shift: ShiftId,
  roster: List<Named>,
  present: List<Named>,
  shortfalls: List<Shortfall>,
  volunteers: List<VolunteerView>,
  swaps: List<SwapView>,
  selections: List<Text>,
  turns: List<Text>,
}

pub fn view_of(state: State, viewer: Viewer, id: ShiftId) -> ShiftView {
  shift = error.found(viewer.shift(state, id))
  present = lines.present(state, viewer, id, shift.roster)
  selection_keys = state.selections.all_with_key(it => it.shift, viewer.shift_key(id)).keys()
  turn_keys = state.manual_turns.all_with_key(it => it.shift, viewer.shift_key(id)).keys()
  ShiftView {
    shift: id,
    roster: shift.roster.map(nurse => named(state, viewer, nurse)),
    present: present.map(nurse => named(state, viewer, nurse)),
    shortfalls: lines.shortfalls(state, viewer, present),
    volunteers: shift.offers.map(offer => {
      VolunteerView {
        id: offer.nurse,
        name: named(state, viewer, offer.nurse).name,
        kind: offer.kind,
      }
    }),
    swaps: shift.swaps.map(swap => SwapView {
      from: named(state, viewer, swap.from),
      to: named(state, viewer, swap.to),
      recorded_by: named(state, viewer, swap.recorded_by),
      recorded_at: swap.recorded_at,
    }),
    selections: selection_keys.map(key => copy key.1),
    turns: turn_keys.map(key => copy key.1),
  }
}

fn show(
  caller: SignedIn<Text>,
  request: Request,
  unit: Str,
  date: time.Date,
  period: Period,
) -> ShiftView {
  database.read(request, state => {
    view_of(state, access.viewer_for(state, caller, unit, :look), ShiftId { date, period })
  })
}

data NewRoster is Json { roster: Roster }

fn set_roster(
  caller: SignedIn<Text>,
  request: Request,
  unit: Str,
  date: time.Date,
  period: Period,
  new: NewRoster,
) -> Response {
  database.write(request, caller, (state, _) => {
    viewer = access.viewer_for(state, caller, unit, :run_shift)
    id = ShiftId { date, period }
    var shift = viewer.shift(state, id) else Shift {}
    if new.roster.any(nurse => not shift.roster.has(nurse) and not viewer.employs(state, nurse)) {
      fail error.bad_request(
        "the roster names someone who isn't on the staff",
        code: "unknown_nurse",
      )
    }

    shift.set_roster(new.roster)
    save(edit state, viewer, id, shift)
    http.json_of(200, view_of(state, viewer, id))
  })
}

// Fails if this shift's new roster leaves out a nurse who has been sent away.
fn save(edit state: State, viewer: Viewer, id: ShiftId, changed: Shift) {
  spec key = viewer.shift_key(id)
  claim succeeds == (old state).keeps_turns(key.0, key.1, changed.roster)
  claim if succeeds {
    state.shifts.differs_only_at((old state).shifts, key)
      and state.shift_at(key.0, key.1) == changed
  }

  for nurse in (viewer.shift(state, id) else Shift {}).roster {
    if not changed.roster.has(nurse) { refusals.check_has_no_turn(state, viewer, nurse, id) }
  }

  state.shifts.put(viewer.shift_key(id), viewer.seal(changed))
}
