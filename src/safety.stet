// The tests behind the rules that keep patients and nurses safe. They work from the stored rows
// alone, and share no code with the selection, so that they'd catch a mistake in what it was given.
part of state

// Whether a new mark comes with a new record of it, is of someone on the staff, and agrees with
// their exemptions. Unless it's waived, they have to have no other turn on that shift, and be on
// its roster unless it's logged.
fn State.allows_new_mark(self, before: State, unit: Reader, key: MarkKey, mark: Mark) -> Bool {
  (_, nurse, position, id) = key
  person = @staff.get((unit.owner, nurse))?.read(unit) else return false
  fits_roster = mark.source is :log
    or (@shifts.get((unit.owner, position))?.read(unit) is some(shift)
      and (mark.event is :waived or shift.roster.has(nurse)))
  @has_new_record(before, unit, nurse, id, mark)
    and mark.shift.position() == position
    and not person.has_left
    and fits_roster
    and (mark.event is :waived
      or (before.live_turns(unit, nurse, position).is_empty()
        and @live_turns(unit, nurse, position).all(other => other == id)))
    and @is_covered(unit, nurse, mark) == (mark.event is :waived)
}

// Whether this change adds the selection, replacement or manual turn that accounts for a mark.
fn State.has_new_record(
  self,
  before: State,
  unit: Reader,
  nurse: Str,
  id: Str,
  mark: Mark,
) -> Bool {
  if mark.source is not :selection {
    turn = @manual_turns.get((unit.owner, id))?.read(unit) else return false
    return not before.manual_turns.has((unit.owner, id))
      and ((turn.nurse == nurse and turn.first_mark() == mark)
        or (turn.waived.has(nurse) and turn.waived_mark() == mark))
  }

  key: (Text, Text) = (unit.owner, mark.record_id(id))
  made = @selections.get(key)?.read(unit) else return false
  if made.kind != mark.kind or made.shift != mark.shift { return false }
  if mark.selection is none {
    return not before.selections.has(key) and made.first_round(id).accounts_for(nurse, mark.event)
  }

  pick = made.picks.last() else return false
  round = made.later_round(key.1, pick) else return false
  before.selections.get(key)?.read(unit)?.has_picked(pick.nurse) == false
    and round.id == id
    and round.accounts_for(nurse, mark.event)
}

// Whether all that's new in a selection is one assigned turn, in place of one that this change
// cancels. It has to be for a nurse whom the selection has never chosen.
fn State.replaces_one_nurse(
  self,
  before: State,
  unit: Reader,
  id: Str,
  was: Selection,
  now: Selection,
) -> Bool {
  pick = now.picks.last() else return false
  replacement = pick.replaces else return false
  round = was.later_round(id, pick) else return false
  replaced = was.pick_of(replacement.nurse) else return false
  position = was.shift.position()
  now == Selection { ..was, picks: was.picks + [pick] }
    and not was.is_canceled
    and not was.has_picked(pick.nurse)
    and before.event_of(unit, replaced.nurse, position, replaced.mark_id(id)) == :assigned
    and @event_of(unit, replaced.nurse, position, replaced.mark_id(id)) == :canceled
    and @has_marks_of(unit, round)
}

fn State.is_covered(self, unit: Reader, nurse: Str, mark: Mark) -> Bool {
  claim result == @is_exempt(unit.owner, nurse, mark.kind, mark.shift.date)

  rows = @exemptions.all().under((unit.owner, nurse)).to_list()
  prove every (key, stored) in rows { @exemptions.row((unit.owner, nurse, key.2)) == stored }
  rows.any(((_, stored)) => stored.read(unit) is some(exemption) and covers(exemption, mark))
}

fn covers(exemption: Exemption, mark: Mark) -> Bool {
  exemption.from <= mark.shift.date <= exemption.through
    and (exemption.kind else mark.kind) == mark.kind
}

fn State.covers_assigned_turn(self, unit: Reader, nurse: Str, exemption: Exemption) -> Bool {
  claim if result {
    any key: MarkKey {
      key.0 == unit.owner
        and key.1 == nurse
        and @mark_at(key) is some(mark)
        and mark.event is :assigned
        and covers(exemption, mark)
    }
  }

  rows = @marks.all().under((unit.owner, nurse)).to_list()
  prove every (key, stored) in rows {
    key.0 == unit.owner and key.1 == nurse and @marks.row(key) == stored
  }

  rows.any(((_, stored)) => {
    stored.read(unit) is some(mark) and mark.event is :assigned and covers(exemption, mark)
  })
}

// Whether everyone whom a new round names has the mark that it says. An essential nurse has to
// owe the turn, unless they had offered to take it.
fn State.has_marks_of(self, unit: Reader, round: Round) -> Bool {
  claim result == @is_recorded(unit.owner, round)

  position = round.shift.position()
  shift = @shifts.get((unit.owner, position))?.read(unit) else return false
  round.going.all(nurse => @event_of(unit, nurse, position, round.id) == :assigned)
    and round.waived_absent.all(nurse => @event_of(unit, nurse, position, round.id) == :waived)
    and round.skips.all(skip => match skip.reason {
      :exempt => not skip.owes_turn and @event_of(unit, skip.nurse, position, round.id) == :waived
      :essential if skip.owes_turn => @event_of(unit, skip.nurse, position, round.id) == :deferred
      :essential =>
        shift.offers.any(offer => offer.nurse == skip.nurse and offer.kind == round.kind)
    })
}

fn State.event_of(self, unit: Reader, nurse: Str, position: Int, id: Str) -> Event? {
  @marks.get((unit.owner, nurse, position, id))?.read(unit)?.event
}

fn State.has_waived_mark(self, unit: Reader, nurse: Str, id: Str, turn: ManualTurn) -> Bool {
  claim result == (@mark_at((unit.owner, nurse, turn.shift.position(), id)) == turn.waived_mark())

  @marks.get((unit.owner, nurse, turn.shift.position(), id))?.read(unit) == turn.waived_mark()
}

// Whether the selection that made a mark is canceled, or the manual turn that waived it.
fn State.is_origin_canceled(self, unit: Reader, id: Str, mark: Mark) -> Bool {
  @selections.get((unit.owner, mark.record_id(id)))?.read(unit)?.is_canceled == true
    or (mark.source is not :selection and mark.event is :waived and @is_turn_canceled(unit, id))
}

// Whether this manual turn has been canceled or voided.
fn State.is_turn_canceled(self, unit: Reader, id: Str) -> Bool {
  turn = @manual_turns.get((unit.owner, id))?.read(unit) else return false
  @event_of(unit, turn.nurse, turn.shift.position(), id) == :canceled
}

// The ids of the nurse's turns on this shift that haven't been canceled.
fn State.live_turns(self, unit: Reader, nurse: Str, position: Int) -> List<Text> {
  claim every id in result {
    @event_at((unit.owner, nurse, position, id)) is some(:assigned | :completed)
  }

  claim result.is_empty() == not @is_sent_away(unit.owner, nurse, position)

  rows = @marks.all().under((unit.owner, nurse, position)).to_list()
  prove every (key, stored) in rows { @marks.row((unit.owner, nurse, position, key.3)) == stored }
  rows
    .filter(((_, stored)) => stored.read(unit)?.event is some(:assigned | :completed))
    .map(((key, _)) => copy key.3)
}

// Whether all that's left of a selection is canceled turns. It looks at everyone who has ever been
// on the staff, and not just those whom the selection names.
fn State.is_undone(self, unit: Reader, id: Str, position: Int) -> Bool {
  claim if @is_undone_at(unit.owner, id, position) { result }

  @staff.all()
    .under(unit.owner)
    .keys()
    .all(((_, nurse)) => @is_undone_for(unit, nurse, id, position))
}

fn State.is_undone_for(self, unit: Reader, nurse: Str, id: Str, position: Int) -> Bool {
  claim if @is_undone_at(unit.owner, id, position) { result }

  rows = @marks.all().under((unit.owner, nurse, position)).to_list()
  prove every (key, stored) in rows { @marks.row((unit.owner, nurse, position, key.3)) == stored }
  rows.all(((key, stored)) => {
    stored.read(unit) is some(mark)
      and (mark.record_id(key.3) != id or mark.event is :canceled or mark.source is not :selection)
  })
}

fn State.keeps_minimums(self, unit: Reader, position: Int) -> Bool {
  claim result == @meets_minimums(unit.owner, position)

  settings = @units.get(unit.owner)?.read(unit) else return false
  shift = @shifts.get((unit.owner, position))?.read(unit) else return false
  staying = @skills_present(unit, shift.roster, position) else return false
  settings.minimums.all(
    minimum => staying.count(skills => skills.has(minimum.skill)) >= minimum.count
  )
}

// Whether a shift has enough of each required skill, or else as much as it had before.
fn State.is_no_shorter(self, before: State, unit: Reader, position: Int) -> Bool {
  settings = @units.get(unit.owner)?.read(unit) else return false
  had = before.skills_on(unit, position) else return false
  has = @skills_on(unit, position) else return false
  settings.minimums.all(minimum => {
    has.count(skills => skills.has(minimum.skill))
      >= min(minimum.count, had.count(skills => skills.has(minimum.skill)))
  })
}

fn State.skills_on(self, unit: Reader, position: Int) -> List<Skills>? {
  @skills_present(unit, @shifts.get((unit.owner, position))?.read(unit)?.roster else [], position)
}

// Whether those who are present have enough of each required skill that this nurse has.
fn State.does_without(self, unit: Reader, nurse: Str, position: Int) -> Bool {
  claim if @is_sent_away(unit.owner, nurse, position) {
    result == @can_spare(unit.owner, nurse, position)
  }

  settings = @units.get(unit.owner)?.read(unit) else return false
  shift = @shifts.get((unit.owner, position))?.read(unit) else return false
  person = @staff.get((unit.owner, nurse))?.read(unit) else return false
  staying = @skills_present(unit, shift.roster, position) else return false
  settings.minimums.all(minimum => {
    not person.skills.has(minimum.skill)
      or staying.count(skills => skills.has(minimum.skill)) >= minimum.count
  })
}

// The skills of each nurse on a roster who is present. It's none if anyone on it has no row.
fn State.skills_present(self, unit: Reader, roster: [Text], position: Int) -> List<Skills>? {
  claim (result is not none) == every nurse in roster { @person_at(unit.owner, nurse) is not none }
  claim if result is some(found) {
    every skill: Skill {
      found.count(skills => skills.has(skill))
        == roster.count(nurse => @brings_skill(unit.owner, nurse, position, skill))
    }
  }

  var staying = List<Skills>()
  for at, nurse in roster {
    invariant every skill: Skill {
      staying.count(skills => skills.has(skill))
        == roster[..at].count(earlier => @brings_skill(unit.owner, earlier, position, skill))
    }

    person = try @staff.get((unit.owner, nurse))?.read(unit)
    if person.has_left or not @live_turns(unit, nurse, position).is_empty() { continue }
    staying.push(person.skills)
  }

  staying
}
