// The routes that choose who goes, and record whether they went.
import json { Json }
import time
import server/http { Created, Reply, Request, Response, SignedIn }
import server/verbs { Verbs }
import ../access { Viewer }
import ../calendar { Period, ShiftId }
import ../notes { Note }
import ../rotation { Event, Kind }
import ../skills { Headcount }
import ../state { database, PickReason, Round, Skip, SkipReason, State }
import ../turns/replacing
import ../turns/selecting
import ../turns/settle_selected
import ./names { Named, named }
import ./standings { OrderView }
import ./voids { NewVoid, VoidedView }

pub fn add_routes(edit router: http.Router<Text>) {
  router.write("POST /units/:unit/shifts/:date/:period/selections", select)
  router.read("GET /units/:unit/selections/:id", show)
  router.write("POST /units/:unit/selections/:id/cancel", cancel)
  router.write("POST /units/:unit/selections/:id/turns/:nurse/complete", complete_turn)
  router.write("POST /units/:unit/selections/:id/turns/:nurse/cancel", cancel_turn)
  router.write("POST /units/:unit/selections/:id/turns/:nurse/void", void_turn)
  router.write("POST /units/:unit/selections/:id/turns/:nurse/replace", replace_turn)
}

data ReplacesView { nurse: Named, by: Named, at: Moment, note: Text }

data PickView {
  id: Text,
  name: Text,
  reason: PickReason,
  status: Event,
  voided: VoidedView?,
  replaces: ReplacesView?,
}

data SkipView { id: Text, name: Text, reason: SkipReason, skills: List<Text>, owes_turn: Bool }

data SelectionView is Json {
  id: Text,
  shift: ShiftId,
  kind: Kind,
  count: Int,
  made_by: Named,
  made_at: Moment,
  going: List<PickView>,
  skipped: List<SkipView>,
  unfilled: Int,
  exhaustive: Bool,
  canceled: Bool,
  tomorrow: OrderView? = none,  // only in the reply that makes the selection
}

fn view_of(state: State, viewer: Viewer, id: Str) -> SelectionView {
  made = viewer.selection(state, id)
  going = made.picks.map(pick => {
    mark = viewer.turn_mark(state, viewer.pick_key(id, made, pick))
    PickView {
      id: pick.nurse,
      name: named(state, viewer, pick.nurse).name,
      reason: pick.reason,
      status: mark.event,
      voided: voids.view_of(state, viewer, mark),
      replaces: pick.replaces.map(one => ReplacesView {
        nurse: named(state, viewer, one.nurse),
        by: named(state, viewer, one.by),
        at: one.at,
        note: one.note,
      }),
    }
  })

  skipped = listed_skips(made.rounds(id)).map(skip => SkipView {
    id: skip.nurse,
    name: named(state, viewer, skip.nurse).name,
    reason: skip.reason,
    skills: skip.skills,
    owes_turn: skip.owes_turn and not made.is_canceled,
  })

  SelectionView {
    id,
    shift: made.shift,
    kind: made.kind,
    count: made.wanted,
    made_by: named(state, viewer, made.made_by),
    made_at: made.made_at,
    going,
    skipped,
    unfilled: made.unfilled(),
    exhaustive: made.is_exhaustive,
    canceled: made.is_canceled,
  }
}

// Each nurse's first skip, which owes the turn if any of theirs does. A volunteer who owed nothing
// at first has a second one once their own turn has come.
fn listed_skips(rounds: [Round]) -> List<Skip> {
  var by_nurse = Map<Text, Skip>()
  for round in rounds {
    for skip in round.skips {
      edit first = by_nurse.get_or_insert(skip.nurse, skip)
      if skip.owes_turn { first.owes_turn = true }
    }
  }

  by_nurse.values()
}

data Wanted is Json { kind: Kind, count: Headcount }

fn select(
  caller: SignedIn<Text>,
  request: Request,
  unit: Str,
  date: time.Date,
  period: Period,
  wanted: Wanted,
) -> Response {
  database.write(request, caller, (state, tx) => {
    viewer = access.viewer_for(state, caller, unit, :run_shift)
    id = selecting.select(
      edit state,
      edit tx,
      viewer,
      ShiftId { date, period },
      wanted.kind,
      wanted.count,
    )
    next_day = date.plus_days(1) else panic("a selection is never for a date that far ahead")
    tomorrow = standings.order_for(state, viewer, ShiftId { date: next_day, period }, wanted.kind)
    Created(SelectionView { ..view_of(state, viewer, id), tomorrow }).respond()
  })
}

fn show(caller: SignedIn<Text>, request: Request, unit: Str, id: Str) -> SelectionView {
  database.read(request, state => view_of(state, access.viewer_for(state, caller, unit, :look), id))
}

fn cancel(caller: SignedIn<Text>, request: Request, unit: Str, id: Str) -> Response {
  database.write(request, caller, (state, _) => {
    viewer = access.viewer_for(state, caller, unit, :run_shift)
    settle_selected.cancel_selection(edit state, viewer, id)
    http.json_of(200, view_of(state, viewer, id))
  })
}

fn complete_turn(
  caller: SignedIn<Text>,
  request: Request,
  unit: Str,
  id: Str,
  nurse: Str,
) -> Response {
  database.write(request, caller, (state, tx) => {
    viewer = access.viewer_for(state, caller, unit, :run_shift)
    settle_selected.complete(edit state, viewer, id, nurse, tx.now)
    http.json_of(200, view_of(state, viewer, id))
  })
}

fn cancel_turn(
  caller: SignedIn<Text>,
  request: Request,
  unit: Str,
  id: Str,
  nurse: Str,
) -> Response {
  database.write(request, caller, (state, _) => {
    viewer = access.viewer_for(state, caller, unit, :run_shift)
    settle_selected.cancel(edit state, viewer, id, nurse)
    http.json_of(200, view_of(state, viewer, id))
  })
}

fn void_turn(
  caller: SignedIn<Text>,
  request: Request,
  unit: Str,
  id: Str,
  nurse: Str,
  new: NewVoid,
) -> Response {
  database.write(request, caller, (state, tx) => {
    viewer = access.viewer_for(state, caller, unit, :manage)
    settle_selected.void(edit state, viewer, id, nurse, new.by(viewer, tx.now))
    http.json_of(200, view_of(state, viewer, id))
  })
}

data NewReplacement is Json { note: Note }

fn replace_turn(
  caller: SignedIn<Text>,
  request: Request,
  unit: Str,
  id: Str,
  nurse: Str,
  new: NewReplacement,
) -> Response {
  database.write(request, caller, (state, tx) => {
    viewer = access.viewer_for(state, caller, unit, :run_shift)
    replacing.replace(edit state, edit tx, viewer, id, nurse, new.note)
    http.json_of(200, view_of(state, viewer, id))
  })
}
