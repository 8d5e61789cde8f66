// Passes a selection's turn to the next nurse in line.
part of turns

// Anyone on the way who is exempt or essential is skipped, as a selection would skip them.
pub fn pass_on(edit state: State, edit tx: Tx, viewer: Viewer, id: Str, nurse: Str, note: Note) {
  made = viewer.selection(state, id)
  replaced = error.found(made.pick_of(nurse))
  if made.is_canceled or mark_of(state, viewer, id, made, replaced).event is :canceled {
    fail already_canceled()
  }

  // This comes first, so that the shift has their skills again. A refusal saves nothing.
  settle(edit state, viewer, viewer.pick_key(id, made, replaced), :canceled)
  decisions = decide_next(state, viewer, made)
    else fail error.conflict("nobody else can take the turn", code: "no_replacement")

  decided = with_names(made, decisions)
  [pick] = decided.picks else panic("just one nurse is next")
  replacement = Replacement {
    id: tx.new_id(),
    nurse,
    by: viewer.person_id,
    at: tx.now,
    note,
    skips: decided.skips,
    waived_absent: decided.waived_absent,
  }

  add_marks(edit state, viewer, replacement.id, made.shift, made.kind, decisions, part_of: id)
  picks = made.picks + [Pick { ..pick, replaces: replacement }]
  state.selections.put(viewer.key(id), viewer.seal(Selection { ..made, picks }))
}

fn decide_next(state: State, viewer: Viewer, made: Selection) -> List<Decision>? {
  unit = viewer.unit(state)
  scheduled = viewer.shift(state, made.shift) else panic("a selection's shift has a roster")
  line = lines.line_to_select(state, viewer, made.shift, scheduled, made.kind)
  selection.choose_next(line, already_reached(made, line), unit.minimums, unit.turn_rules.order)
}

// Someone whose turn was waived while they were absent isn't in `skipped`, so they can be reached
// again once they're present.
fn already_reached(made: Selection, line: [Nurse]) -> List<Text> {
  (skips, waived) = (made.all_skips(), made.all_waived_absent())
  reached = line.filter(nurse => {
    made.has_picked(nurse.id)
      or skips.any(skip => skip.nurse == nurse.id)
      or (nurse.is_absent and waived.has(nurse.id))
  })

  reached.map(nurse => copy nurse.id)
}
