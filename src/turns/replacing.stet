// Replaces a nurse whom a selection chose with the next in line.
import error
import server/saved_state { Tx }
import ../access { Viewer }
import ../choosing { Decision }
import ../lines
import ../notes { Note }
import ../refusals
import ../rotation { Mark, Nurse }
import ../state { MarkKey, Pick, Replacement, Round, Selection, Skip, State }
import ./rounds
import ./stages

// Anyone on the way who is exempt or essential is skipped, as a selection would skip them.
pub fn replace(edit state: State, edit tx: Tx, viewer: Viewer, id: Str, nurse: Str, note: Note) {
  spec unit = viewer.unit_id()
  claim if succeeds and (old state).is_valid() { state.is_valid() }

  // One assigned turn is canceled and one is added, and no other mark that was there changes.
  claim if succeeds {
    (old state).selection_at(unit, id) is some(was)
      and not was.is_canceled
      and was.pick_of(nurse) is some(replaced)
      and (old state).mark_at(viewer.pick_key(id, was, replaced)) is some(turn)
      and turn.event is :assigned
      and state.mark_at(viewer.pick_key(id, was, replaced)) == Mark { ..turn, event: :canceled }
      and (every key: MarkKey {
        if key != viewer.pick_key(id, was, replaced) and (old state).marks.row(key) is some(row) {
          state.marks.row(key) == row
        }
      })
      and adds_replacement(old state, state, unit, id, nurse)
      and state.meets_minimums(unit, was.shift.position())
  }

  made = viewer.selection(state, id)
  replaced = error.found(made.pick_of(nurse))
  if made.is_canceled
      or viewer.turn_mark(state, viewer.pick_key(id, made, replaced)).event is :canceled {
    fail refusals.already_canceled()
  }

  // This comes first, so that the shift has their skills again. A refusal saves nothing.
  stages.settle(edit state, viewer, viewer.pick_key(id, made, replaced), :canceled)
  send_next(edit state, edit tx, viewer, id, made, nurse, note)
}

// Whether a selection has one more pick, of a nurse whom it had never chosen, and the new marks are
// just those that this replacement names.
spec fn adds_replacement(before: State, after: State, unit: Text, id: Text, nurse: Text) -> Bool {
  was = before.selection_at(unit, id) else return false
  now = after.selection_at(unit, id) else return false
  pick = now.picks.last() else return false
  replacement = pick.replaces else return false
  round = was.later_round(id, pick) else return false
  after.selections.differs_only_at(before.selections, (unit, id))
    and now == Selection { ..was, picks: now.picks }
    and now.picks == was.picks + [pick]
    and replacement.nurse == nurse
    and (every earlier in was.picks { earlier.nurse != pick.nurse })
    and after.is_recorded(unit, round)
    and every key: MarkKey {
      if before.marks.row(key) is none and after.marks.row(key) is not none {
        key == (unit, key.1, was.shift.position(), replacement.id)
          and after.mark_at(key) is some(mark)
          and mark == Mark { shift: was.shift, kind: was.kind, event: mark.event, selection: id }
          and mark.event is :assigned | :deferred | :waived
          and not was.has_picked(key.1)
          and round.accounts_for(key.1, mark.event)
          and before.may_be_given(unit, key.1, was.shift, was.kind, mark.event)
      }
    }
}

// Chooses who goes in place of `replaced`, and saves that as a new round.
fn send_next(
  edit state: State,
  edit tx: Tx,
  viewer: Viewer,
  id: Str,
  made: Selection,
  replaced: Str,
  note: Note,
) {
  spec unit_id = viewer.unit_id()
  spec position = made.shift.position()
  proved require state.selection_at(unit_id, id) == made
  claim if succeeds { adds_replacement(old state, state, unit_id, id, replaced) }
  claim every key: MarkKey {
    if (old state).marks.row(key) is some(row) { state.marks.row(key) == row }
  }

  claim if succeeds { state.meets_minimums(unit_id, position) }

  // What's saved is the choice from the stored line, and it's refused only if there's none.
  claim (old state).unit_at(unit_id) is some(settings) and any line: List<Nurse> {
    lines.is_whole_line(old state, unit_id, made.shift, made.kind, line)
      and any left_out: List<Text> {
        (every nurse in line { left_out.has(nurse.id) == is_left_out(made, nurse) })
          and fails == (every nurse in line {
            is_left_out(made, nurse) or not choosing.can_go(nurse, line, settings.minimums)
          })
          and if succeeds {
            choosing.choose_next(line, left_out, settings.minimums, settings.turn_rules.order)
                is some(choice)
              and records_choice(old state, state, unit_id, id, made, choice)
          }
      }
  }

  unit = viewer.unit(state)
  scheduled = viewer.shift(state, made.shift) else panic("a selection's shift has a roster")
  line = lines.line_to_select(state, viewer, made.shift, scheduled, made.kind)
  choice = choosing.choose_next(
    line,
    left_out_of(made, id, line),
    unit.minimums,
    unit.turn_rules.order,
  ) else fail error.conflict("nobody else can take the turn", code: "no_replacement")

  decisions = without_repeats(made, id, choice)
  prove choice.size == line.size and every at, one in choice { one.nurse == line[at] }
  prove every one in decisions {
    if rounds.event_for(one) is some(event) {
      not made.has_picked(one.nurse.id)
        and state.may_be_given(unit_id, one.nurse.id, made.shift, made.kind, event)
    }
  }

  [next] = rounds.picks_in(decisions) else panic("just one nurse is next")
  replaces = Replacement {
    id: tx.new_id(),
    nurse: replaced,
    by: viewer.person_id,
    at: tx.now,
    note,
    skips: rounds.skips_in(decisions),
    waived_absent: rounds.waived_absent_in(decisions),
  }

  pick = Pick { ..next, replaces }
  round = made.later_round(id, pick) else panic("this pick is a replacement's")
  rounds.save(
    edit state,
    viewer,
    Selection { ..made, picks: made.picks + [pick] },
    round,
    decisions,
  )
  prove every key: MarkKey {
    if (old state).marks.row(key) is none and state.marks.row(key) is not none {
      any one in decisions {
        key == (unit_id, one.nurse.id, position, round.id)
          and rounds.event_for(one) is some(event)
          and event is :assigned | :deferred | :waived
          and state.mark_at(key)
            == Mark { shift: made.shift, kind: made.kind, event, selection: id }
          and round.accounts_for(key.1, event)
      }
    }
  }

  prove adds_replacement(old state, state, unit_id, id, replaced)
  prove every nurse: Text {
    if state.is_sent_away(unit_id, nurse, position)
        and not (old state).is_sent_away(unit_id, nurse, position) {
      any one in choice { one.nurse.id == nurse and one.outcome is :goes }
    }
  }

  prove choice.all_distinct(one => one.nurse.id)
  prove every one in decisions {
    key: MarkKey = (unit_id, one.nurse.id, position, round.id)
    if rounds.event_for(one) is none { state.marks.row(key) == (old state).marks.row(key) }
  }

  prove gives_one_debt(old state, state, unit_id, round.id, made, choice)
  prove every minimum in unit.minimums {
    scheduled.roster.count(nurse => state.brings_skill(unit_id, nurse, position, minimum.skill))
      >= minimum.count
  } by {
    rounds.those_not_picked_stay(
      old state,
      state,
      unit_id,
      position,
      choice,
      scheduled.roster,
      minimum.skill,
    )
  }
}

// Whether each nurse who owes the turn gets a debt under this id, unless they already have one from
// the selection, and then gets no other.
spec fn gives_one_debt(
  before: State,
  after: State,
  unit: Text,
  id: Text,
  made: Selection,
  choice: [Decision],
) -> Bool {
  every one in choice {
    if one.outcome is :essential(why) and why.owes_turn {
      key: MarkKey = (unit, one.nurse.id, made.shift.position(), id)
      if any skip: Skip {
        made.has_skip(skip) and skip.nurse == one.nurse.id and skip.owes_turn
      } {
        after.marks.row(key) == before.marks.row(key)
      } else {
        after.event_at(key) == :deferred
      }
    }
  }
}

// Whether the selection's latest round names just the nurses that this choice reaches, apart from
// repeats, and gives them their debts.
spec fn records_choice(
  before: State,
  after: State,
  unit: Text,
  id: Text,
  made: Selection,
  choice: [Decision],
) -> Bool {
  after.selection_at(unit, id)?.picks.last() is some(pick)
    and made.later_round(id, pick) is some(round)
    and rounds.records(round, choice.filter(one => not is_repeat(made, one)))
    and gives_one_debt(before, after, unit, round.id, made, choice)
}

// Only a turn from this selection or an exemption keeps a nurse out, and never having been
// essential. Someone whose turn was waived while they were absent isn't in `skipped`, so they can
// be reached again once they're present.
spec fn is_left_out(made: Selection, nurse: Nurse) -> Bool {
  (any pick in made.picks { pick.nurse == nurse.id })
    or (nurse.is_absent and made.has_waived_absent(nurse.id))
    or any skip: Skip {
      made.has_skip(skip) and skip.nurse == nurse.id and (skip.reason is :exempt or nurse.is_exempt)
    }
}

fn left_out_of(made: Selection, id: Str, line: [Nurse]) -> List<Text> {
  proved require line.all_distinct(nurse => nurse.id)
  claim every nurse in line { result.has(nurse.id) == is_left_out(made, nurse) }

  earlier = made.rounds(id)
  prove every nurse in line {
    earlier.any(round => leaves_out(round, nurse)) == is_left_out(made, nurse)
  }

  line.filter(nurse => earlier.any(round => leaves_out(round, nurse))).map(nurse => copy nurse.id)
}

fn leaves_out(round: Round, nurse: Nurse) -> Bool {
  round.going.has(nurse.id)
    or (nurse.is_absent and round.waived_absent.has(nurse.id))
    or round.skips.any(skip => {
      skip.nurse == nurse.id and (nurse.is_exempt or skip.reason is :exempt)
    })
}

// Whether a decision skips an essential nurse again, and brings them no first debt.
spec fn is_repeat(made: Selection, one: Decision) -> Bool {
  one.outcome is :essential(why) and any skip: Skip {
    made.has_skip(skip) and skip.nurse == one.nurse.id and (skip.owes_turn or not why.owes_turn)
  }
}

fn without_repeats(made: Selection, id: Str, choice: [Decision]) -> List<Decision> {
  claim result == choice.filter(one => not is_repeat(made, one))

  earlier = made.rounds(id)
  prove every round in earlier {
    every skip in round.skips { made.has_skip(skip) }
  }

  prove every one in choice {
    earlier.any(round => repeats(round, one)) == is_repeat(made, one)
  }

  choice.filter(one => not earlier.any(round => repeats(round, one)))
}

fn repeats(round: Round, one: Decision) -> Bool {
  :essential(why) = one.outcome else return false
  round.skips.any(skip => skip.nurse == one.nurse.id and (skip.owes_turn or not why.owes_turn))
}
