// The route that records a swapped shift. Turns and debts stay with each nurse, and not the shift.
import error
import json { Json }
import server/http { Created, Reply, Request, Response, SignedIn }
import server/verbs { Verbs }
import ../access { Viewer }
import ../calendar { ShiftId }
import ../lines
import ../refusals
import ../state { database, Shift, State, Swap }
import ./shifts { ShiftView }

pub fn add_routes(edit router: http.Router<Text>) {
  router.write("POST /units/:unit/swaps", record)
}

// `to` works `shift` in place of `from`, who may work the shift `in_return` in place of `to`.
data NewSwap is Json { shift: ShiftId, from: Text, to: Text, in_return: ShiftId? }
data SwappedView is Json { shifts: List<ShiftView> }

fn record(caller: SignedIn<Text>, request: Request, unit: Str, new: NewSwap) -> Response {
  database.write(request, caller, (state, tx) => {
    viewer = access.viewer_for(state, caller, unit, :look)
    viewer.permit_for_any_of([new.from, new.to])
    viewer.permit_swap_on(state, new.shift, tx.now)
    if new.in_return is some(other) { viewer.permit_swap_on(state, other, tx.now) }

    if not viewer.employs(state, new.from) or not viewer.employs(state, new.to) {
      fail error.bad_request("the swap names someone who isn't on the staff", code: "unknown_nurse")
    }

    if new.in_return == new.shift {
      fail error.bad_request("a shift can't be swapped for itself", code: "same_shift")
    }

    swap = Swap { from: new.from, to: new.to, recorded_by: viewer.person_id, recorded_at: tx.now }
    var changed: List<ShiftId> = [new.shift]
    var loses_skill = hand_over(edit state, viewer, new.shift, swap)
    if new.in_return is some(other) {
      returned = Swap { ..swap, from: new.to, to: new.from }
      if hand_over(edit state, viewer, other, returned) { loses_skill = true }
      changed.push(other)
    }

    // This comes last, since a charge nurse couldn't record a swap that has another fault.
    if loses_skill and not viewer.may_leave_shift_short() {
      fail error.conflict(
        "the swap would take a shift below a skill minimum, so ask a charge nurse to record it",
        code: "below_minimum",
      )
    }

    Created(SwappedView { shifts: changed.map(id => shifts.view_of(state, viewer, id)) }).respond()
  })
}

// Returns whether the shift has lost a required skill that it couldn't spare.
fn hand_over(edit state: State, viewer: Viewer, id: ShiftId, swap: Swap) -> Bool {
  spec key = viewer.shift_key(id)
  claim state.shifts.differs_only_at((old state).shifts, key)
  claim if succeeds {
    state.shift_at(key.0, key.1) is some(shift)
      and (old state).keeps_turns(key.0, key.1, shift.roster)
  }

  before = error.found(viewer.shift(state, id))
  refusals.check_is_on_roster(before, swap.from)
  refusals.check_has_no_turn(state, viewer, swap.from, id)
  if before.roster.has(swap.to) {
    fail error.conflict("that nurse already works this shift", code: "already_on_roster")
  }

  var after = copy before

  // allow(slow-guard): it checks a roster of at most 200, once for each swap.
  after.set_roster(before.roster.map(nurse => if nurse == swap.from {
    copy swap.to
  } else {
    copy nurse
  }))

  prove every at, nurse in before.roster { nurse == swap.from or after.roster[at] == nurse }
  after.swaps.push(swap)

  // Those who were sent away could go only because of who stayed. One whose turn was logged needn't
  // be on the roster.
  has_sent_anyone = before.roster.any(nurse => lines.is_away(state, viewer, nurse, id))
    or viewer.has_live_manual_turn(state, id)
  loses_skill = loses_required_skill(state, viewer, id, before, after)
  if has_sent_anyone and loses_skill {
    fail error.conflict(
      "nurses have been sent away, and the swap would take the shift below a skill minimum",
      code: "below_minimum",
    )
  }

  state.shifts.put(viewer.shift_key(id), viewer.seal(after))
  loses_skill
}

// Whether any skill is short afterward that wasn't as short before.
fn loses_required_skill(
  state: State,
  viewer: Viewer,
  id: ShiftId,
  before: Shift,
  after: Shift,
) -> Bool {
  earlier = lines.shortfalls(state, viewer, lines.present(state, viewer, id, before))
  later = lines.shortfalls(state, viewer, lines.present(state, viewer, id, after))
  later.any(now => not earlier.any(was => was.skill == now.skill and was.present <= now.present))
}
