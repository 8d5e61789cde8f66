// A selection and its replacements, as they're stored.
part of state

pub type PickReason = volunteered | owed_turn | next_in_line
pub data Pick { nurse: Text, reason: PickReason, replaces: Replacement? = none }

// The id that its mark is filed under.
pub fn Pick.mark_id(self, selection: Str) -> Text { @replaces?.id else selection }

pub type SkipReason = essential | exempt
pub data Skip { nurse: Text, reason: SkipReason, skills: List<Text> = [], owes_turn: Bool = false }

// How `nurse`'s turn was passed on, and who was skipped on the way. Its marks are filed under its
// own id, since a debt is paid by a turn that's given later, and its selection may have already
// waived a turn for the same nurse.
pub data Replacement {
  id: Text,
  nurse: Text,
  by: Text,
  at: Moment,
  note: Note,
  skips: List<Skip>,
  waived_absent: List<Text>,
}

// What was decided, and why. How far each turn has got is in the nurse's mark.
pub data Selection {
  shift: ShiftId,
  kind: Kind,
  wanted: Headcount,
  made_by: Text,
  made_at: Moment,
  picks: List<Pick>,
  skips: List<Skip>,
  is_exhaustive: Bool,
  is_canceled: Bool = false,
  waived_absent: List<Text> = [],  // who had a turn waived without being present
}

pub fn Selection.has_picked(self, nurse: Str) -> Bool { @picks.any(pick => pick.nurse == nurse) }

pub fn Selection.pick_of(self, nurse: Str) -> read Pick? {
  @picks.first_where(pick => pick.nurse == nurse)
}

// Its own skips, and then those of each replacement. A volunteer who owed nothing at first has a
// second one once their own turn has come.
pub fn Selection.all_skips(self) -> List<Skip> {
  claim every skip: Skip {
    result.has(skip)
      == (@skips.has(skip)
        or any pick in @picks { pick.replaces is some(one) and one.skips.has(skip) })
  }

  @skips + @picks.flat_map(pick => pick.replaces?.skips else [])
}

// Each nurse's first skip, which owes the turn if any of theirs does.
pub fn Selection.listed_skips(self) -> List<Skip> {
  var by_nurse = Map<Text, Skip>()
  for skip in @all_skips() {
    edit first = by_nurse.get_or_insert(skip.nurse, skip)
    if skip.owes_turn { first.owes_turn = true }
  }

  by_nurse.values()
}

pub fn Selection.all_waived_absent(self) -> List<Text> {
  @waived_absent + @picks.flat_map(pick => pick.replaces?.waived_absent else [])
}

// A replacement fills the same place as the nurse whom it replaces.
pub fn Selection.unfilled(self) -> Int { @wanted - @picks.count(pick => pick.replaces is none) }

// What the replacement that made this pick decided, as if it had been a selection by itself.
pub fn Selection.decided_by(self, replacement: Replacement, pick: Pick) -> Selection {
  Selection {
    ..self,
    picks: [Pick { ..pick, replaces: none }],
    skips: replacement.skips,
    waived_absent: replacement.waived_absent,
  }
}

// Whether it says that this nurse has such a mark, apart from those of its replacements.
pub fn Selection.accounts_for(self, nurse: Str, event: Event) -> Bool {
  match event {
    :assigned | :completed | :canceled =>
      @picks.any(pick => pick.nurse == nurse and pick.replaces is none)
    :deferred => @skips.any(skip => skip.nurse == nurse and skip.owes_turn)
    :waived => @skips.any(skip => skip.nurse == nurse and skip.reason is :exempt)
      or @waived_absent.has(nurse)
  }
}

pub data SelectionIndexes { shift: store.Index<(Text, Int)> }

pub SelectionIndexes is store.Indexes<(Text, Text), Private<Selection>> {
  fn add_keys(edit self, key: (Text, Text), stored: Private<Selection>) {
    @shift.add((key.0, stored.read_for_index(@shift).shift.position()))
  }
}
