// A turn by hand or from a log, as it's stored.
part of state

// A turn that no selection gave. How far it has got is in the nurse's mark.
pub data ManualTurn {
  source: Source,
  shift: ShiftId,
  kind: Kind,
  nurse: Text,
  note: Note,
  made_by: Text,
  made_at: Moment,
  passed_over: List<Text>,
  waived: List<Text> = [],  // who had a turn waived by it, present or not
} where source is not :selection

pub fn ManualTurn.first_mark(self) -> Mark {
  event: Event = if @source is :log { :completed } else { :assigned }
  Mark { shift: @shift, kind: @kind, event, source: @source }
}

pub fn ManualTurn.waived_mark(self) -> Mark {
  Mark { shift: @shift, kind: @kind, event: :waived, source: @source }
}

pub data ManualTurnIndexes { shift: store.Index<(Text, Int)> }

pub ManualTurnIndexes is store.Indexes<(Text, Text), Private<ManualTurn>> {
  fn add_keys(edit self, key: (Text, Text), stored: Private<ManualTurn>) {
    @shift.add((key.0, stored.read_for_index(@shift).shift.position()))
  }
}
