// Finds the turns that each entry of a log waives. Reading a whole line for each of 200 entries
// would take longer than a change may, so the rows of those who are exempt are read just once.
part of lines

pub data Leaves { nurse: Text, exemptions: List<Exemption> }

pub spec fn are_stored_leaves(state: State, unit: Text, staff: [Leaves]) -> Bool {
  every one in staff {
    state.is_on_staff(unit, one.nurse) and every kind: Kind {
      every date: time.Date {
        rotation.covers(one.exemptions, kind, date) == state.is_exempt(unit, one.nurse, kind, date)
      }
    }
  }
}

pub fn leaves_of_staff(state: State, viewer: Viewer) -> List<Leaves> {
  claim are_stored_leaves(state, viewer.unit_id(), result)

  viewer.staff(state)
    .map(((nurse, _)) => Leaves { nurse, exemptions: viewer.exemptions_of(state, nurse) })
}

// The histories that have been read so far, by nurse and line. Each goes back only as far as the
// entry that first read it needed, so entries have to come in the order of their shifts.
pub type Histories { kept: Map<(Text, Kind), List<Entry>> }

pub fn Histories.new() -> Histories { Histories { kept: Map() } }

// Keeps them up to date with a turn that has just been saved.
pub fn Histories.add(edit self, id: Str, turn: ManualTurn) {
  @add_entry(turn.nurse, turn.first_mark().entry(id))
  for nurse in turn.waived { @add_entry(nurse, turn.waived_mark().entry(id)) }
}

fn Histories.add_entry(edit self, nurse: Str, entry: Entry) {
  for kind in Kind.all {
    if edit @kept.get((copy nurse, kind)) is some(history) { history.push(entry) }
  }
}

// Those who are exempt and ahead of this nurse, who needn't be on the shift's roster.
pub fn Histories.exempt_ahead_of(
  edit self,
  state: State,
  viewer: Viewer,
  staff: [Leaves],
  shift: ShiftId,
  kind: Kind,
  nurse: Str,
) -> List<Text> {
  claim if state.is_on_staff(viewer.unit_id(), nurse) { succeeds }
  claim if succeeds {
    every id in result {
      any one in staff {
        one.nurse == id and rotation.covers(one.exemptions, kind, shift.date)
      }
    }
  }

  exempt = staff.filter(one => {
    rotation.is_exempt(one.exemptions, kind, shift.date)
      and not has_had_turn(state, viewer, one.nurse, shift, kind)
  })

  if exempt.is_empty() { return [] }
  turns = Rotation { rules: viewer.unit(state).turn_rules, kind, date: shift.date }
  var nurses = line_for(state, viewer, shift, kind, [copy nurse])
  for one in exempt {
    invariant every other in nurses {
      other.id == nurse or any found in exempt { found.nurse == other.id }
    }

    nurses.push(Nurse.on_leave(one.nurse, @standing_of(state, viewer, one, turns)))
  }

  rotation.exempt_ahead_of(rotation.line_up(nurses, turns.rules.order), nurse)
}

fn Histories.standing_of(
  edit self,
  state: State,
  viewer: Viewer,
  one: Leaves,
  turns: Rotation,
) -> Standing {
  edit history = @kept.get_or_insert_by((copy one.nurse, turns.kind), () => {
    recent_history(state, viewer, one.nurse, turns, one.exemptions)
  })

  turns.standing(history, one.exemptions)
}
