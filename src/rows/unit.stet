// A unit and its settings, as they're stored.
part of state

pub type Name = Text
  where not unicode.trim(it).is_empty() and it.char_count() <= 80, "must be 1 to 80 characters"

pub type TimeZone = Text where tzdata.tzif(it) is not none, "must be a name like America/Chicago"

pub data Unit {
  name: Name,
  time_zone: TimeZone,
  created_by: Text,
  minimums: Minimums = [],
  turn_rules: TurnRules = TurnRules {},
}

pub fn Unit.date_at(self, moment: Moment) -> time.Date {
  zone = tzdata.load(@time_zone) else panic("a TimeZone is in the database")
  zone.to_local(moment).date
}

pub data UnitIndexes { creator: store.Index<Text> }

pub UnitIndexes is store.Indexes<Text, Private<Unit>> {
  fn add_keys(edit self, _id: Text, stored: Private<Unit>) {
    @creator.add(stored.read_for_index(@creator).created_by)
  }
}
