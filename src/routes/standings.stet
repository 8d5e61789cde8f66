// The routes that show the line for a shift, and the history behind a nurse's place in it.
import json { Json }
import time
import server/http { Request, SignedIn }
import server/verbs { Verbs }
import ../access { Viewer }
import ../calendar { Period, ShiftId }
import ../choosing
import ../lines
import ../rotation { Event, Kind, Mark, Nurse, Standing }
import ../skills { Minimum }
import ../state { database, SkipReason, State }
import ./names { named }
import ./voids { VoidedView }

pub fn add_routes(edit router: http.Router<Text>) {
  router.read("GET /units/:unit/shifts/:date/:period/order/:kind", show_order)
  router.read("GET /units/:unit/staff/:nurse/history", show_history)
}

// Until a shift has a roster, anyone but a manager might work it.
pub type Basis = roster | all_staff

pub data Place {
  id: Text,
  name: Text,
  volunteered: Bool,
  likely_skip: SkipReason?,
  standing: Standing,
}

pub data OrderView is Json { shift: ShiftId, kind: Kind, based_on: Basis, order: List<Place> }

pub fn order_for(state: State, viewer: Viewer, id: ShiftId, kind: Kind) -> OrderView {
  (based_on, ids) = if viewer.shift(state, id) is some(shift) {
    (Basis.roster, lines.present(state, viewer, id, shift.roster))
  } else {
    nurses = viewer.staff(state).filter(((_, person)) => person.role is not :manager)
    (Basis.all_staff, nurses.map(((nurse, _)) => copy nurse))
  }

  line = lines.line_for(state, viewer, id, kind, ids)
  scarce = viewer.unit(state).minimums.filter(minimum => choosing.spare(line, minimum) <= 0)
  order = line.map(nurse => Place {
    id: nurse.id,
    name: named(state, viewer, nurse.id).name,
    volunteered: nurse.is_volunteer(),
    likely_skip: likely_skip(nurse, scarce),
    standing: nurse.standing,
  })

  OrderView { shift: id, kind, based_on, order }
}

fn likely_skip(nurse: Nurse, scarce: [Minimum]) -> SkipReason? {
  if nurse.is_exempt { return :exempt }
  if scarce.any(minimum => nurse.skills.has(minimum.skill)) { :essential } else { none }
}

fn show_order(
  caller: SignedIn<Text>,
  request: Request,
  unit: Str,
  date: time.Date,
  period: Period,
  kind: Kind,
) -> OrderView {
  database.read(request, state => {
    order_for(state, access.viewer_for(state, caller, unit, :look), ShiftId { date, period }, kind)
  })
}

data Page is http.Query { from: Text = "" }

data EntryView {
  shift: ShiftId,
  kind: Kind,
  event: Event,
  selection: Text?,
  turn: Text?,
  voided: VoidedView?,
}

data HistoryView is Json { history: List<EntryView>, next: Text? }

fn entry_view(state: State, viewer: Viewer, id: Str, mark: Mark) -> EntryView {
  EntryView {
    shift: mark.shift,
    kind: mark.kind,
    event: mark.event,
    selection: if mark.source is :selection { mark.record_id(id) } else { none },
    turn: if mark.source is :selection { none } else { id },
    voided: voids.view_of(state, viewer, mark),
  }
}

// The latest shift comes first.
fn show_history(
  caller: SignedIn<Text>,
  request: Request,
  unit: Str,
  nurse: Str,
  wanted: Page,
) -> HistoryView {
  database.read(request, state => {
    viewer = access.viewer_for(state, caller, unit, :look)
    _ = viewer.person(state, nurse)
    rows = state.marks.all().under(viewer.key(nurse)).reversed()
    page = rows.page(wanted.from, 100, ((_, _, _, id), stored) => {
      entry_view(state, viewer, id, viewer.open(stored))
    })

    HistoryView { history: page.items, next: page.next }
  })
}
