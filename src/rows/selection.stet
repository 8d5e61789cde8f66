// A selection and its replacements, as they're stored.
part of state

pub type PickReason = volunteered | owed_turn | next_in_line
pub data Pick { nurse: Text, reason: PickReason, replaces: Replacement? = none }

// The id that its mark is filed under.
pub fn Pick.mark_id(self, selection: Str) -> Text { @replaces?.id else selection }

pub type SkipReason = essential | exempt
pub data Skip { nurse: Text, reason: SkipReason, skills: List<Text> = [], owes_turn: Bool = false }

// How `nurse` was replaced, and who was skipped on the way. Its marks are filed under its own id,
// since a debt is paid by a turn that's given later, and its selection may have already waived a
// turn for the same nurse.
pub data Replacement {
  id: Text,
  nurse: Text,
  by: Text,
  at: Moment,
  note: Note,
  skips: List<Skip>,
  waived_absent: List<Text>,
}

// What was decided, and why. How far each turn has got is in the nurse's mark.
pub data Selection {
  shift: ShiftId,
  kind: Kind,
  wanted: Headcount,
  made_by: Text,
  made_at: Moment,
  picks: List<Pick>,
  skips: List<Skip>,
  is_exhaustive: Bool,
  is_canceled: Bool = false,
  waived_absent: List<Text> = [],  // who had a turn waived without being present
}

pub fn Selection.has_picked(self, nurse: Str) -> Bool { @picks.any(pick => pick.nurse == nurse) }

pub fn Selection.pick_of(self, nurse: Str) -> read Pick? {
  @picks.first_where(pick => pick.nurse == nurse)
}

// A replacement fills the same place as the nurse whom it replaces.
pub fn Selection.unfilled(self) -> Int { @wanted - @picks.count(pick => pick.replaces is none) }

pub data SelectionIndexes { shift: store.Index<(Text, Int)> }

pub SelectionIndexes is store.Indexes<(Text, Text), Private<Selection>> {
  fn add_keys(edit self, key: (Text, Text), stored: Private<Selection>) {
    @shift.add((key.0, stored.read_for_index(@shift).shift.position()))
  }
}

// ## Rounds

// One pass down the line, as read from a stored selection. Making the selection is its first round,
// and each replacement is another.
pub data Round {
  id: Str,        // which its marks are filed under
  part_of: Str?,  // the selection's id, if this is a replacement
  shift: ShiftId,
  kind: Kind,
  going: List<Str>,
  skips: [Skip],
  waived_absent: [Text],
}

pub fn Selection.first_round(self, id: Str) -> Round {
  Round {
    id,
    part_of: none,
    shift: @shift,
    kind: @kind,
    going: @picks.filter_map(pick => if pick.replaces is none {
      some(pick.nurse[..])
    } else {
      none
    }),
    skips: @skips,
    waived_absent: @waived_absent,
  }
}

// Returns none unless a replacement made this pick.
pub fn Selection.later_round(self, id: Str, pick: Pick) -> Round? {
  replacement = try pick.replaces
  Round {
    id: replacement.id,
    part_of: id,
    shift: @shift,
    kind: @kind,
    going: [pick.nurse],
    skips: replacement.skips,
    waived_absent: replacement.waived_absent,
  }
}

// In the order that they were made.
pub fn Selection.rounds(self, id: Str) -> List<Round> {
  claim result.has(@first_round(id))
  claim every pick in @picks {
    if @later_round(id, pick) is some(round) { result.has(round) }
  }

  // Between them, they name just those whom the selection and its replacements do.
  claim every nurse: Text {
    @has_picked(nurse) == any round in result { round.going.has(nurse) }
  }

  claim every skip: Skip {
    @has_skip(skip) == any round in result { round.skips.has(skip) }
  }

  claim every nurse: Text {
    @has_waived_absent(nurse) == any round in result { round.waived_absent.has(nurse) }
  }

  [@first_round(id)] + @picks.filter_map(pick => @later_round(id, pick))
}

// Whether it says that this nurse has such a mark.
pub fn Round.accounts_for(self, nurse: Str, event: Event) -> Bool {
  match event {
    :assigned | :completed | :canceled => @going.has(nurse)
    :deferred => @skips.any(skip => skip.nurse == nurse and skip.owes_turn)
    :waived => @skips.any(skip => skip.nurse == nurse and skip.reason is :exempt)
      or @waived_absent.has(nurse)
  }
}
