// What the stored rows say, in the words that claims use. None of this runs.
part of state

pub spec fn State.unit_at(self, unit: Text) -> Unit? {
  @units.row(unit)?.read(private_rows.read_as(unit))
}

pub spec fn State.person_at(self, unit: Text, nurse: Text) -> Person? {
  @staff.row((unit, nurse))?.read(private_rows.read_as(unit))
}

pub spec fn State.shift_at(self, unit: Text, position: Int) -> Shift? {
  @shifts.row((unit, position))?.read(private_rows.read_as(unit))
}

pub spec fn State.selection_at(self, unit: Text, id: Text) -> Selection? {
  @selections.row((unit, id))?.read(private_rows.read_as(unit))
}

pub spec fn State.manual_turn_at(self, unit: Text, id: Text) -> ManualTurn? {
  @manual_turns.row((unit, id))?.read(private_rows.read_as(unit))
}

pub spec fn State.mark_at(self, key: MarkKey) -> Mark? {
  @marks.row(key)?.read(private_rows.read_as(key.0))
}

pub spec fn State.event_at(self, key: MarkKey) -> Event? { @mark_at(key)?.event }

pub spec fn State.is_on_staff(self, unit: Text, nurse: Text) -> Bool {
  @person_at(unit, nurse) is some(person) and not person.has_left
}

pub spec fn State.is_sent_away(self, unit: Text, nurse: Text, position: Int) -> Bool {
  any id: Text {
    @event_at((unit, nurse, position, id)) is some(:assigned | :completed)
  }
}

pub spec fn State.is_present(self, unit: Text, nurse: Text, position: Int) -> Bool {
  @shift_at(unit, position)?.roster.has(nurse) == true
    and @is_on_staff(unit, nurse)
    and not @is_sent_away(unit, nurse, position)
}

// Whether the nurse has a turn on this shift that counts in the line for this kind.
pub spec fn State.has_had_turn(self, unit: Text, nurse: Text, kind: Kind, position: Int) -> Bool {
  any id: Text {
    @mark_at((unit, nurse, position, id)) is some(mark)
      and mark.event is :assigned | :completed
      and (mark.kind == kind or @unit_at(unit)?.turn_rules.shared_rotation == true)
  }
}

pub spec fn State.is_exempt(self, unit: Text, nurse: Text, kind: Kind, date: time.Date) -> Bool {
  any id: Text {
    @exemptions.row((unit, nurse, id))?.read(private_rows.read_as(unit)) is some(exemption)
      and exemption.from <= date <= exemption.through
      and (exemption.kind else kind) == kind
  }
}

pub spec fn State.has_offered(self, unit: Text, nurse: Text, kind: Kind, position: Int) -> Bool {
  @shift_at(unit, position) is some(shift)
    and any offer in shift.offers { offer.nurse == nurse and offer.kind == kind }
}

pub spec fn State.has_live_selection(self, unit: Text, position: Int) -> Bool {
  any id: Text {
    @selection_at(unit, id) is some(made)
      and made.shift.position() == position
      and not made.is_canceled
  }
}

pub spec fn State.has_live_manual_turn(self, unit: Text, position: Int) -> Bool {
  any id: Text {
    @manual_turn_at(unit, id) is some(turn)
      and turn.shift.position() == position
      and @event_at((unit, turn.nurse, position, id)) != :canceled
  }
}

// Whether all that's left of a selection is canceled turns. A proof can't tell that no manual turn
// has its id, so this goes by each mark's source too.
pub spec fn State.is_undone_at(self, unit: Text, id: Text, position: Int) -> Bool {
  every key: MarkKey {
    if key.0 == unit and key.2 == position and @marks.row(key) is not none {
      @mark_at(key) is some(mark)
        and (mark.record_id(key.3) != id
          or mark.event is :canceled
          or mark.source is not :selection)
    }
  }
}

pub spec fn State.brings_skill(self, unit: Text, nurse: Text, position: Int, skill: Skill) -> Bool {
  person = @person_at(unit, nurse) else return false
  person.skills.has(skill) and not person.has_left and not @is_sent_away(unit, nurse, position)
}

// Whether those who are present on a shift have the skills that its unit requires.
pub spec fn State.meets_minimums(self, unit: Text, position: Int) -> Bool {
  settings = @unit_at(unit) else return false
  shift = @shift_at(unit, position) else return false
  (every nurse in shift.roster { @person_at(unit, nurse) is not none })
    and every minimum in settings.minimums {
      shift.roster.count(nurse => @brings_skill(unit, nurse, position, minimum.skill))
        >= minimum.count
    }
}

// Whether the others who are present have enough of each required skill that this nurse has.
pub spec fn State.can_spare(self, unit: Text, nurse: Text, position: Int) -> Bool {
  settings = @unit_at(unit) else return false
  shift = @shift_at(unit, position) else return false
  person = @person_at(unit, nurse) else return false
  (every other in shift.roster { @person_at(unit, other) is not none })
    and every minimum in settings.minimums {
      if person.skills.has(minimum.skill) {
        shift.roster.count(
          other => other != nurse and @brings_skill(unit, other, position, minimum.skill)
        ) >= minimum.count
      }
    }
}

// Whether everyone who has been sent away from a shift's roster is on this one too.
pub spec fn State.keeps_turns(self, unit: Text, position: Int, roster: [Text]) -> Bool {
  shift = @shift_at(unit, position) else return true
  every nurse in shift.roster {
    roster.has(nurse) or not @is_sent_away(unit, nurse, position)
  }
}

// These two cover a selection and its replacements. They don't read its rounds, so that they'd
// catch a mistake in those.
pub spec fn Selection.has_skip(self, skip: Skip) -> Bool {
  @skips.has(skip) or any pick in @picks { pick.replaces is some(one) and one.skips.has(skip) }
}

pub spec fn Selection.has_waived_absent(self, nurse: Text) -> Bool {
  @waived_absent.has(nurse)
    or any pick in @picks { pick.replaces is some(one) and one.waived_absent.has(nurse) }
}

// Whether everyone whom a round names has the mark that it says. An essential nurse owes the
// turn, unless they offered to take it.
pub spec fn State.is_recorded(self, unit: Text, round: Round) -> Bool {
  position = round.shift.position()
  @shift_at(unit, position) is not none
    and (every nurse in round.going { @event_at((unit, nurse, position, round.id)) == :assigned })
    and (every nurse in round.waived_absent {
      @event_at((unit, nurse, position, round.id)) == :waived
    })
    and every skip in round.skips {
      event = @event_at((unit, skip.nurse, position, round.id))
      if skip.reason is :exempt {
        event == :waived and not skip.owes_turn
      } else if skip.owes_turn {
        event == :deferred
      } else {
        @has_offered(unit, skip.nurse, round.kind, position)
      }
    }
}

// Whether each turn that a manual turn waives is in its nurse's history.
pub spec fn State.has_all_waived(self, unit: Text, id: Text, turn: ManualTurn) -> Bool {
  every nurse in turn.waived {
    @mark_at((unit, nurse, turn.shift.position(), id)) == turn.waived_mark()
  }
}

// Whether a nurse may be given this event on a shift. Just those who are exempt have a turn waived,
// and only someone who is present goes or owes.
pub spec fn State.may_be_given(
  self,
  unit: Text,
  nurse: Text,
  shift: ShiftId,
  kind: Kind,
  event: Event,
) -> Bool {
  roster = @shift_at(unit, shift.position())?.roster else return false
  @is_on_staff(unit, nurse)
    and @is_exempt(unit, nurse, kind, shift.date) == (event is :waived)
    and (event is :waived
      or (roster.has(nurse) and not @is_sent_away(unit, nurse, shift.position())))
}

// ## A nurse's history

pub spec fn State.rows_of(self, unit: Text, nurse: Text) -> [(MarkKey, Private<Mark>)] {
  @marks.entries().filter(((key, _)) => key.0 == unit and key.1 == nurse).reversed()
}

// Every mark of theirs, from the latest shift back.
pub spec fn State.history_of(self, unit: Text, nurse: Text) -> [Entry] {
  @rows_of(unit, nurse)
    .filter_map(((key, stored)) => stored.read(private_rows.read_as(unit))?.entry(key.3))
}

// Every exemption of theirs, including those that have expired.
pub spec fn State.exemptions_of(self, unit: Text, nurse: Text) -> [Exemption] {
  @exemptions.entries()
    .filter(((key, _)) => key.0 == unit and key.1 == nurse)
    .filter_map(((_, stored)) => stored.read(private_rows.read_as(unit)))
}

// Whether each mark is stored under its own shift.
pub spec fn State.marks_are_in_order(self) -> Bool {
  every key: MarkKey {
    if @marks.row(key) is some(stored) {
      stored.read(private_rows.read_as(key.0))?.shift.position() == key.2
    }
  }
}

// Whether each of a selection's marks is one that it accounts for, so that canceling that finds it.
pub spec fn State.marks_are_accounted_for(self) -> Bool {
  every key: MarkKey {
    if @mark_at(key) is some(mark) and mark.source is :selection {
      @selection_at(key.0, mark.record_id(key.3)) is some(made)
        and if mark.selection is none {
          made.first_round(key.3).accounts_for(key.1, mark.event)
        } else {
          any pick in made.picks {
            made.later_round(mark.record_id(key.3), pick) is some(round)
              and round.id == key.3
              and round.accounts_for(key.1, mark.event)
          }
        }
    }
  }
}

pub spec fn State.is_valid(self) -> Bool { @marks_are_in_order() and @marks_are_accounted_for() }
