// Lemmas about the stored rows.
part of state

pub proof fn new_state_is_valid() { claim State {}.is_valid() }

pub proof fn State.rows_are_newest_first(self, unit: Text, nurse: Text) {
  spec rows = @rows_of(unit, nurse)
  claim every (key, stored) in rows {
    key.0 == unit and key.1 == nurse and @marks.row(key) == stored
  }

  claim every key: MarkKey {
    if key.0 == unit and key.1 == nurse and @marks.row(key) is not none {
      any at in 0..rows.size { rows[at].0 == key }
    }
  }

  claim every older in 0..rows.size {
    every newer in 0..older { rows[older].0 < rows[newer].0 }
  }
}

pub proof fn State.history_is_in_order(self, unit: Text, nurse: Text) {
  require @marks_are_in_order()

  spec history = @history_of(unit, nurse)
  spec rows = @rows_of(unit, nurse)
  claim history.size == rows.size
  claim every at in 0..rows.size {
    rows[at].1.read(private_rows.read_as(unit))?.entry(rows[at].0.3) == history[at]
  }

  claim every older in 0..history.size {
    every newer in 0..older {
      history[older].shift.position() <= history[newer].shift.position()
    }
  }

  @rows_are_newest_first(unit, nurse)
  prove every (key, stored) in rows {
    stored.read(private_rows.read_as(unit))?.shift.position() == key.2
  }
}

pub proof fn State.exemptions_are_all_listed(self, unit: Text, nurse: Text) {
  claim every kind: Kind {
    every date: time.Date {
      rotation.covers(@exemptions_of(unit, nurse), kind, date)
        == @is_exempt(unit, nurse, kind, date)
    }
  }
}
