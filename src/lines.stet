// Reads who is present on a shift and where each of them stands, for rotation.stet to put in order.
import ./access { Viewer }
import ./calendar { ShiftId }
import ./rotation { Kind, Mark, Nurse, Rotation, Standing }
import ./state { Shift, State }

// Whether the nurse has been sent to float or stay home for this shift.
pub fn is_away(state: State, viewer: Viewer, nurse: Str, shift: ShiftId) -> Bool {
  marks = state.marks.all().under((viewer.unit_id(), nurse, shift.position())).values()
  marks.any(stored => viewer.open(stored).is_taken())
}

// The nurse's turns that are still to be completed or canceled.
pub fn assigned_turns(state: State, viewer: Viewer, nurse: Str) -> List<Mark> {
  marks = state.marks.all().under(viewer.key(nurse)).values().map(stored => viewer.open(stored))
  marks.filter(mark => mark.event is :assigned)
}

// The ids of those on the roster who haven't left the staff or been sent away.
pub fn present(state: State, viewer: Viewer, id: ShiftId, shift: Shift) -> List<Text> {
  shift.roster.filter(
    nurse => viewer.employs(state, nurse) and not is_away(state, viewer, nurse, id)
  )
}

fn standing(state: State, viewer: Viewer, nurse: Str, rotation: Rotation) -> Standing {
  var history = List<Mark>()
  for row in state.marks.all().under(viewer.key(nurse)).reversed() {
    mark = viewer.open(row.value())
    history.push(mark)
    if rotation.looks_back_to(mark) { break }
  }

  rotation.standing(history)
}

// The ids of the staff who are exempt from this kind of turn on a shift, and aren't on its roster.
pub fn exempt_absent(
  state: State,
  viewer: Viewer,
  id: ShiftId,
  shift: Shift,
  kind: Kind,
) -> List<Text> {
  staff = viewer.staff(state).map(((nurse, _)) => copy nurse)
  staff.filter(
    nurse => not shift.roster.has(nurse) and viewer.is_exempt(state, nurse, kind, id.date)
  )
}

// Puts these nurses in line for one kind of turn on a shift. Those in `absent` have to be exempt.
pub fn line_for(
  state: State,
  viewer: Viewer,
  shift: ShiftId,
  kind: Kind,
  ids: [Text],
  absent: [Text] = [],
) -> List<Nurse> {
  rules = viewer.unit(state).turn_rules
  offers = (viewer.shift(state, shift) else Shift {}).offers
  turns = Rotation { rules, kind, date: shift.date }
  nurses = ids.map(id => Nurse {
    id,
    skills: viewer.person(state, id).skills,
    is_exempt: viewer.is_exempt(state, id, kind, shift.date),
    has_offered: offers.any(offer => offer.nurse == id and offer.kind == kind),
    standing: standing(state, viewer, id, turns),
  })

  absentees = absent.map(id => Nurse {
    id,
    skills: [],
    is_exempt: true,
    is_absent: true,
    has_offered: false,
    standing: standing(state, viewer, id, turns),
  })

  rotation.line_up(nurses + absentees, rules.order)
}
