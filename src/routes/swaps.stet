// The route that records a swapped shift. Turns and debts stay with each nurse, and not the shift.
import error
import json { Json }
import server/http { Created, Reply, Request, Response, SignedIn }
import server/verbs { Verbs }
import ../access { Viewer }
import ../calendar { ShiftId }
import ../lines
import ../refusals
import ../state { database, Roster, Shift, State, Swap }
import ./shifts { ShiftView }

pub fn add_routes(edit router: http.Router<Text>) {
  router.write("POST /units/:unit/swaps", record)
}

// `to` works `shift` in place of `from`, who may work the shift `in_return` in place of `to`.
data NewSwap is Json { shift: ShiftId, from: Text, to: Text, in_return: ShiftId? }
data SwappedView is Json { shifts: List<ShiftView> }

fn record(caller: SignedIn<Text>, request: Request, unit: Str, new: NewSwap) -> Response {
  database.write(request, caller, (state, tx) => {
    viewer = access.viewer_for(state, caller, unit, :look)
    viewer.permit_for_any_of([new.from, new.to])
    viewer.permit_swap_on(state, new.shift, tx.now)
    if new.in_return is some(other) { viewer.permit_swap_on(state, other, tx.now) }

    if not viewer.employs(state, new.from) or not viewer.employs(state, new.to) {
      fail error.bad_request("the swap names someone who isn't on the staff", code: "unknown_nurse")
    }

    if new.in_return == new.shift {
      fail error.bad_request("a shift can't be swapped for itself", code: "same_shift")
    }

    swap = Swap { from: new.from, to: new.to, recorded_by: viewer.person_id, recorded_at: tx.now }
    var halves: List<(ShiftId, Swap)> = [(new.shift, swap)]
    if new.in_return is some(other) {
      halves.push((other, Swap { ..swap, from: new.to, to: new.from }))
    }

    swap_keeping_skills(edit state, viewer, halves)
    views = halves.map(((id, _)) => shifts.view_of(state, viewer, id))
    Created(SwappedView { shifts: views }).respond()
  })
}

// A shift may lose a required skill that it can't spare only if it has sent nobody away, and the
// swap is recorded by someone who runs shifts.
fn swap_keeping_skills(edit state: State, viewer: Viewer, halves: [(ShiftId, Swap)]) {
  claim if succeeds { keeps_all_turns(old state, state) }

  var loses_skill = false
  for (id, swap) in halves {
    invariant keeps_all_turns(old state, state)

    before = error.found(viewer.shift(state, id))
    new_roster = hand_over(edit state, viewer, id, before, swap)
    if not loses_required_skill(state, viewer, id, before.roster, new_roster) { continue }
    if has_sent_anyone(state, viewer, id, before) {
      fail error.conflict(
        "nurses have been sent away, and the swap would take the shift below a skill minimum",
        code: "below_minimum",
      )
    }

    loses_skill = true
  }

  // This comes last, since a charge nurse couldn't record a swap that has another fault.
  if loses_skill and not viewer.may_leave_shift_short() {
    fail error.conflict(
      "the swap would take a shift below a skill minimum, so ask a charge nurse to record it",
      code: "below_minimum",
    )
  }
}

// Whether nobody who had been sent away has been taken off a roster.
spec fn keeps_all_turns(before: State, after: State) -> Bool {
  every key: (Text, Int) {
    after.shifts.row(key) == before.shifts.row(key)
      or (after.shift_at(key.0, key.1) is some(shift)
        and before.keeps_turns(key.0, key.1, shift.roster))
  }
}

// Saves the shift with one nurse in place of another, and returns its new roster.
fn hand_over(edit state: State, viewer: Viewer, id: ShiftId, before: Shift, swap: Swap) -> Roster {
  spec key = viewer.shift_key(id)
  proved require state.shift_at(key.0, key.1) == before
  claim state.shifts.differs_only_at((old state).shifts, key)
  claim if succeeds {
    state.shift_at(key.0, key.1) is some(shift)
      and (old state).keeps_turns(key.0, key.1, shift.roster)
  }

  refusals.check_is_on_roster(before, swap.from)
  refusals.check_has_no_turn(state, viewer, swap.from, id)
  if before.roster.has(swap.to) {
    fail error.conflict("that nurse already works this shift", code: "already_on_roster")
  }

  // allow(slow-guard): it checks a roster of at most 200, once for each swap.
  roster: Roster =
    before.roster.map(nurse => if nurse == swap.from { copy swap.to } else { copy nurse })
  prove every at, nurse in before.roster { nurse == swap.from or roster[at] == nurse }

  var after = copy before
  after.set_roster(roster)
  after.swaps.push(swap)
  state.shifts.put(viewer.shift_key(id), viewer.seal(after))
  roster
}

// Those who were sent away could go only because of who stayed. One whose turn was logged needn't
// be on the roster.
fn has_sent_anyone(state: State, viewer: Viewer, id: ShiftId, shift: Shift) -> Bool {
  shift.roster.any(nurse => lines.is_away(state, viewer, nurse, id))
    or viewer.has_live_manual_turn(state, id)
}

// Whether any skill is short afterward that wasn't as short before.
fn loses_required_skill(
  state: State,
  viewer: Viewer,
  id: ShiftId,
  before: Roster,
  after: Roster,
) -> Bool {
  earlier = lines.shortfalls(state, viewer, lines.present(state, viewer, id, before))
  later = lines.shortfalls(state, viewer, lines.present(state, viewer, id, after))
  later.any(now => not earlier.any(was => was.skill == now.skill and was.present <= now.present))
}
