// The routes for turns that no selection gave.
import json { Json }
import time
import server/http { Created, Reply, Request, Response, SignedIn }
import server/verbs { Verbs }
import ../access { Viewer }
import ../calendar { Period, ShiftId }
import ../notes { Note }
import ../rotation { Event, Kind, Source }
import ../state { database, State }
import ../turns/by_hand
import ../turns/log { LogEntry }
import ../turns/settle_manual
import ./names { Named, named }
import ./voids { NewVoid, VoidedView }

pub fn add_routes(edit router: http.Router<Text>) {
  router.write("POST /units/:unit/shifts/:date/:period/turns", give)
  router.write("POST /units/:unit/turns", enter_log)
  router.read("GET /units/:unit/turns/:id", show)
  router.write("POST /units/:unit/turns/:id/complete", complete)
  router.write("POST /units/:unit/turns/:id/cancel", cancel)
  router.write("POST /units/:unit/turns/:id/void", void)
}

data TurnView is Json {
  id: Text,
  source: Source,
  shift: ShiftId,
  kind: Kind,
  nurse: Named,
  status: Event,
  note: Text,
  made_by: Named,
  made_at: Moment,
  passed_over: List<Named>,
  voided: VoidedView?,
}

fn view_of(state: State, viewer: Viewer, id: Str) -> TurnView {
  turn = viewer.manual_turn(state, id)
  mark = viewer.turn_mark(state, viewer.mark_key(turn.nurse, turn.shift, id))
  TurnView {
    id,
    source: turn.source,
    shift: turn.shift,
    kind: turn.kind,
    nurse: named(state, viewer, turn.nurse),
    status: mark.event,
    note: turn.note,
    made_by: named(state, viewer, turn.made_by),
    made_at: turn.made_at,
    passed_over: turn.passed_over.map(nurse => named(state, viewer, nurse)),
    voided: voids.view_of(state, viewer, mark),
  }
}

data NewTurn is Json { kind: Kind, nurse: Text, note: Note }

fn give(
  caller: SignedIn<Text>,
  request: Request,
  unit: Str,
  date: time.Date,
  period: Period,
  new: NewTurn,
) -> Response {
  database.write(request, caller, (state, tx) => {
    viewer = access.viewer_for(state, caller, unit, :run_shift)
    shift = ShiftId { date, period }
    id = by_hand.give(edit state, edit tx, viewer, shift, new.kind, new.nurse, new.note)
    Created(view_of(state, viewer, id)).respond()
  })
}

type LogEntries = List<LogEntry> where 1 <= it.size <= 200, "must have 1 to 200 entries"

data NewLog is Json { note: Note, turns: LogEntries }
data LoggedView is Json { turns: List<TurnView> }

fn enter_log(caller: SignedIn<Text>, request: Request, unit: Str, new: NewLog) -> Response {
  database.write(request, caller, (state, tx) => {
    viewer = access.viewer_for(state, caller, unit, :manage)
    logged = log.enter(edit state, edit tx, viewer, new.turns, new.note)
    Created(LoggedView { turns: logged.map(one => view_of(state, viewer, one.id)) }).respond()
  })
}

fn show(caller: SignedIn<Text>, request: Request, unit: Str, id: Str) -> TurnView {
  database.read(request, state => view_of(state, access.viewer_for(state, caller, unit, :look), id))
}

fn complete(caller: SignedIn<Text>, request: Request, unit: Str, id: Str) -> Response {
  database.write(request, caller, (state, tx) => {
    viewer = access.viewer_for(state, caller, unit, :run_shift)
    settle_manual.complete(edit state, viewer, id, tx.now)
    http.json_of(200, view_of(state, viewer, id))
  })
}

fn cancel(caller: SignedIn<Text>, request: Request, unit: Str, id: Str) -> Response {
  database.write(request, caller, (state, _) => {
    viewer = access.viewer_for(state, caller, unit, :run_shift)
    settle_manual.cancel(edit state, viewer, id)
    http.json_of(200, view_of(state, viewer, id))
  })
}

fn void(caller: SignedIn<Text>, request: Request, unit: Str, id: Str, new: NewVoid) -> Response {
  database.write(request, caller, (state, tx) => {
    viewer = access.viewer_for(state, caller, unit, :manage)
    settle_manual.void(edit state, viewer, id, new.by(viewer, tx.now))
    http.json_of(200, view_of(state, viewer, id))
  })
}
