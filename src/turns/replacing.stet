// Replaces a nurse whom a selection chose with the next in line.
import error
import server/saved_state { Tx }
import ../access { Viewer }
import ../choosing { Decision }
import ../lines
import ../notes { Note }
import ../refusals
import ../rotation { Mark, Nurse }
import ../state { MarkKey, Pick, Replacement, Selection, Skip, State }
import ./rounds
import ./stages

// Anyone on the way who is exempt or essential is skipped, as a selection would skip them.
pub fn replace(edit state: State, edit tx: Tx, viewer: Viewer, id: Str, nurse: Str, note: Note) {
  spec unit = viewer.unit_id()
  claim if succeeds and (old state).is_valid() { state.is_valid() }

  // One assigned turn is canceled and one is added, and no other mark that was there changes.
  claim if succeeds {
    (old state).selection_at(unit, id) is some(was)
      and not was.is_canceled
      and was.pick_of(nurse) is some(replaced)
      and (old state).mark_at(viewer.pick_key(id, was, replaced)) is some(turn)
      and turn.event is :assigned
      and state.mark_at(viewer.pick_key(id, was, replaced)) == Mark { ..turn, event: :canceled }
      and (every key: MarkKey {
        if key != viewer.pick_key(id, was, replaced) and (old state).marks.row(key) is some(row) {
          state.marks.row(key) == row
        }
      })
      and adds_replacement(old state, state, unit, id, nurse)
      and state.meets_minimums(unit, was.shift.position())
  }

  made = viewer.selection(state, id)
  replaced = error.found(made.pick_of(nurse))
  if made.is_canceled
      or viewer.turn_mark(state, viewer.pick_key(id, made, replaced)).event is :canceled {
    fail refusals.already_canceled()
  }

  // This comes first, so that the shift has their skills again. A refusal saves nothing.
  stages.settle(edit state, viewer, viewer.pick_key(id, made, replaced), :canceled)
  send_next(edit state, viewer, id, made, Replacement {
    id: tx.new_id(),
    nurse,
    by: viewer.person_id,
    at: tx.now,
    note,
    skips: [],
    waived_absent: [],
  })
}

// Whether a selection has one more pick, of a nurse whom it had never chosen, and the new marks are
// just those that this replacement names.
spec fn adds_replacement(before: State, after: State, unit: Text, id: Text, nurse: Text) -> Bool {
  was = before.selection_at(unit, id) else return false
  now = after.selection_at(unit, id) else return false
  pick = now.picks.last() else return false
  replacement = pick.replaces else return false
  decided = was.decided_by(replacement, pick)
  after.selections.differs_only_at(before.selections, (unit, id))
    and now == Selection { ..was, picks: now.picks }
    and now.picks == was.picks + [pick]
    and replacement.nurse == nurse
    and (every earlier in was.picks { earlier.nurse != pick.nurse })
    and after.is_recorded(unit, replacement.id, decided)
    and every key: MarkKey {
      if before.marks.row(key) is none and after.marks.row(key) is not none {
        key == (unit, key.1, was.shift.position(), replacement.id)
          and after.mark_at(key) is some(mark)
          and mark == Mark { shift: was.shift, kind: was.kind, event: mark.event, selection: id }
          and mark.event is :assigned | :deferred | :waived
          and not was.has_picked(key.1)
          and decided.accounts_for(key.1, mark.event)
          and before.may_be_given(unit, key.1, was.shift, was.kind, mark.event)
      }
    }
}

// Chooses the new nurse and saves the replacement, which is `blank` with its skips filled in.
fn send_next(edit state: State, viewer: Viewer, id: Str, made: Selection, blank: Replacement) {
  spec unit_id = viewer.unit_id()
  spec position = made.shift.position()
  proved require state.selection_at(unit_id, id) == made
  claim if succeeds { adds_replacement(old state, state, unit_id, id, blank.nurse) }
  claim every key: MarkKey {
    if (old state).marks.row(key) is some(row) { state.marks.row(key) == row }
  }

  claim if succeeds { state.meets_minimums(unit_id, position) }

  // What's saved is the choice from the stored line, and it's refused only if there's none.
  claim (old state).unit_at(unit_id) is some(settings) and any line: List<Nurse> {
    lines.is_whole_line(old state, unit_id, made.shift, made.kind, line)
      and any left_out: List<Text> {
        (every nurse in line { left_out.has(nurse.id) == is_left_out(made, nurse) })
          and fails == (every nurse in line {
            is_left_out(made, nurse) or not choosing.can_go(nurse, line, settings.minimums)
          })
          and if succeeds {
            choosing.choose_next(line, left_out, settings.minimums, settings.turn_rules.order)
                is some(choice)
              and any decisions: List<Decision> {
                drops_repeats(made, choice, decisions)
                  and records_last(state, unit_id, id, made, decisions)
              }
              and gives_one_debt(old state, state, unit_id, blank.id, made, choice)
          }
      }
  }

  unit = viewer.unit(state)
  scheduled = viewer.shift(state, made.shift) else panic("a selection's shift has a roster")
  line = lines.line_to_select(state, viewer, made.shift, scheduled, made.kind)
  choice = choosing.choose_next(line, left_out_of(made, line), unit.minimums, unit.turn_rules.order)
    else fail error.conflict("nobody else can take the turn", code: "no_replacement")

  decisions = without_repeats(made, choice)
  prove choice.size == line.size and every at, one in choice { one.nurse == line[at] }
  prove every one in decisions {
    if rounds.event_for(one) is some(event) {
      not made.has_picked(one.nurse.id)
        and state.may_be_given(unit_id, one.nurse.id, made.shift, made.kind, event)
    }
  }

  save_replacement(edit state, viewer, id, made, blank, decisions)
  prove every one in decisions {
    key: MarkKey = (unit_id, one.nurse.id, position, blank.id)
    if rounds.event_for(one) is none { state.marks.row(key) == (old state).marks.row(key) }
  }

  prove gives_one_debt(old state, state, unit_id, blank.id, made, choice)
  prove every minimum in unit.minimums {
    scheduled.roster.count(nurse => state.brings_skill(unit_id, nurse, position, minimum.skill))
      >= minimum.count
  } by {
    rounds.those_not_picked_stay(
      old state,
      state,
      unit_id,
      position,
      choice,
      scheduled.roster,
      minimum.skill,
    )
  }
}

// Whether each nurse who owes the turn gets a debt under this id, unless they already have one from
// the selection, and then gets no other.
spec fn gives_one_debt(
  before: State,
  after: State,
  unit: Text,
  id: Text,
  made: Selection,
  choice: [Decision],
) -> Bool {
  every one in choice {
    if one.outcome is :essential(why) and why.owes_turn {
      key: MarkKey = (unit, one.nurse.id, made.shift.position(), id)
      if any skip in made.all_skips() { skip.nurse == one.nurse.id and skip.owes_turn } {
        after.marks.row(key) == before.marks.row(key)
      } else {
        after.event_at(key) == :deferred
      }
    }
  }
}

// Whether the selection's latest replacement names just the nurses that these decisions reach.
spec fn records_last(
  state: State,
  unit: Text,
  id: Text,
  made: Selection,
  decisions: [Decision],
) -> Bool {
  state.selection_at(unit, id)?.picks.last() is some(pick)
    and pick.replaces is some(replacement)
    and rounds.records(made.decided_by(replacement, pick), decisions)
}

fn save_replacement(
  edit state: State,
  viewer: Viewer,
  id: Str,
  made: Selection,
  blank: Replacement,
  decisions: [Decision],
) {
  spec unit = viewer.unit_id()
  proved require state.selection_at(unit, id) == made
    and state.shift_at(unit, made.shift.position()) is not none
  proved require every one in decisions {
    if one.nurse.is_absent { one.outcome is :exempt | :not_reached | :left_out }
  }

  proved require every one in decisions {
    if one.outcome is :essential(why) and not why.owes_turn {
      state.has_offered(unit, one.nurse.id, made.kind, made.shift.position())
    }
  }

  proved require every one in decisions {
    if rounds.event_for(one) is some(event) {
      not made.has_picked(one.nurse.id)
        and state.may_be_given(unit, one.nurse.id, made.shift, made.kind, event)
    }
  }

  claim adds_replacement(old state, state, unit, id, blank.nurse)
  claim rounds.adds_marks(old state, state, unit, blank.id, made.shift, made.kind, decisions, id)
  claim records_last(state, unit, id, made, decisions)

  decided = rounds.with_names(made, decisions)
  spec named = decided
  [next] = decided.picks else panic("just one nurse is next")
  prove any one in decisions {
    one.nurse.id == next.nurse and rounds.event_for(one) == :assigned
  }

  prove not made.has_picked(next.nurse)
  replaces = Replacement { ..blank, skips: decided.skips, waived_absent: decided.waived_absent }
  prove made.decided_by(replaces, Pick { ..next, replaces }) == named
  picks = made.picks + [Pick { ..next, replaces }]
  rounds.add_marks(edit state, viewer, blank.id, made.shift, made.kind, decisions, part_of: id)
  state.selections.put(viewer.key(id), viewer.seal(Selection { ..made, picks }))
  prove every one in decisions {
    event = state.event_at((unit, one.nurse.id, made.shift.position(), blank.id))
    (if one.outcome is :goes { event == :assigned } else { true })
      and (if one.outcome is :exempt { event == :waived } else { true })
      and (if one.outcome is :essential(why) and why.owes_turn { event == :deferred } else { true })
  }

  prove state.is_recorded(unit, blank.id, named)
  prove every key: MarkKey {
    if (old state).marks.row(key) is none and state.marks.row(key) is not none {
      any one in decisions {
        key == (unit, one.nurse.id, made.shift.position(), blank.id)
          and rounds.event_for(one) is some(event)
          and event is :assigned | :deferred | :waived
          and state.mark_at(key)
            == Mark { shift: made.shift, kind: made.kind, event, selection: id }
          and named.accounts_for(key.1, event)
      }
    }
  }
}

// Only a turn from this selection or an exemption keeps a nurse out, and never having been
// essential. Someone whose turn was waived while they were absent isn't in `skipped`, so they can
// be reached again once they're present.
spec fn is_left_out(made: Selection, nurse: Nurse) -> Bool {
  is_excused(nurse, made.skips, made.waived_absent) or any pick in made.picks {
    pick.nurse == nurse.id
      or (pick.replaces is some(one) and is_excused(nurse, one.skips, one.waived_absent))
  }
}

spec fn is_excused(nurse: Nurse, skips: [Skip], waived_absent: [Text]) -> Bool {
  (any skip in skips {
    skip.nurse == nurse.id and (skip.reason is :exempt or nurse.is_exempt)
  }) or (nurse.is_absent and waived_absent.has(nurse.id))
}

fn left_out_of(made: Selection, line: [Nurse]) -> List<Text> {
  proved require line.all_distinct(nurse => nurse.id)
  claim every nurse in line { result.has(nurse.id) == is_left_out(made, nurse) }

  (skips, waived) = (made.all_skips(), made.all_waived_absent())
  found = line.filter(nurse => {
    made.has_picked(nurse.id)
      or skips.any(skip => skip.nurse == nurse.id and (nurse.is_exempt or skip.reason is :exempt))
      or (nurse.is_absent and waived.has(nurse.id))
  })

  found.map(nurse => copy nurse.id)
}

// Whether a decision skips an essential nurse again, and brings them no first debt.
spec fn is_repeat(made: Selection, one: Decision) -> Bool {
  one.outcome is :essential(why) and any skip in made.all_skips() {
    skip.nurse == one.nurse.id and (skip.owes_turn or not why.owes_turn)
  }
}

spec fn drops_repeats(made: Selection, choice: [Decision], kept: [Decision]) -> Bool {
  kept == choice.filter(one => not is_repeat(made, one))
}

fn without_repeats(made: Selection, choice: [Decision]) -> List<Decision> {
  claim drops_repeats(made, choice, result)

  skips = made.all_skips()
  choice.filter(one => {
    :essential(why) = one.outcome else return true
    not skips.any(skip => skip.nurse == one.nurse.id and (skip.owes_turn or not why.owes_turn))
  })
}
