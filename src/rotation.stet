// Whose turn it is. Nothing here reads the store or the clock.
import json { Json }
import time
import ./calendar { ShiftId }
import ./notes { Note }
import ./rows/exemption { Exemption }
import ./skills { Skills }

// The two ways to be sent away from a shift.
pub type Kind = float | stay_home
pub Kind is Json

pub fn is_exempt(exemptions: [Exemption], kind: Kind, date: time.Date) -> Bool {
  claim result == any exemption in exemptions {
    exemption.from <= date and not (exemption.through < date) and (exemption.kind else kind) == kind
  }

  exemptions.any(exemption => {
    exemption.from <= date <= exemption.through
      and (exemption.kind is none or exemption.kind == kind)
  })
}

// ## Turn rules

// Who goes first among those who haven't volunteered and owe nothing.
pub type Order = longest_ago | fewest_recent

pub type RecentDays = Int where 1 <= it <= 365

// In a shared rotation, floating and staying home are turns in the same line.
pub data TurnRules is Json {
  order: Order = :longest_ago,
  recent_days: RecentDays = 90,
  shared_rotation: Bool = false,
}

// ## A nurse's standing

// The first three are the stages of a turn. The others are skips, of a nurse who was essential and
// of one who was exempt.
pub type Event = assigned | completed | canceled | deferred | waived

// An assigned turn holds the nurse's place until it's settled, or the next shift would pick them
// too.
pub fn Event.is_taken(self) -> Bool { self is :assigned | :completed }

// What made a mark. All but a selection make a manual turn, which has an id of its own.
pub type Source = selection | by_hand | log

// Who canceled a turn after it had been completed.
pub data Voided { by: Text, at: Moment, note: Note }

// What a selection or a manual turn stores for one nurse. Counts and debts are always worked out
// from these and never stored. A canceled turn keeps its mark, but the mark of a debt or a waived
// turn is removed when the selection or the manual turn that made it is canceled.
pub data Mark {
  shift: ShiftId,
  kind: Kind,
  event: Event,
  source: Source = :selection,
  voided: Voided? = none,
  // only if it's filed under the id of one of that selection's replacements
  selection: Text? = none,
} where voided is none or event is :canceled

// The id of the selection or the manual turn that it belongs to.
pub fn Mark.record_id(self, filed_under: Str) -> Text { @selection else filed_under }

// A mark in a nurse's history, with the id of the selection, replacement or manual turn that made
// it. Those ids sort in the order that they were made, which needn't be the order of their shifts.
pub data Entry { shift: ShiftId, kind: Kind, event: Event, source: Source, id: Text }

pub fn Mark.entry(self, take id: Text) -> Entry {
  Entry { shift: @shift, kind: @kind, event: @event, source: @source, id }
}

// The line for one kind of turn, as seen from one date.
pub data Rotation { rules: TurnRules, kind: Kind, date: time.Date }

fn Rotation.includes(self, entry: Entry) -> Bool { @rules.shared_rotation or entry.kind == @kind }

fn Rotation.is_recent(self, entry: Entry) -> Bool {
  @date.day_number() - entry.shift.date.day_number() <= @rules.recent_days
}

// Whether the entries that are older than this one can't affect a standing, except to pay a debt.
pub fn Rotation.looks_back_to(self, entry: Entry) -> Bool {
  @includes(entry) and entry.event.is_taken() and not @is_recent(entry)
}

// The counts are of recent turns. `last_turn` may be one that was waived.
pub data Standing is Json {
  completed: Size,
  assigned: Size,
  waived: Size,
  last_turn: ShiftId?,
  owes_since: ShiftId?,
}

spec fn applies(rotation: Rotation, entry: Entry) -> Bool {
  entry.kind == rotation.kind or rotation.rules.shared_rotation
}

spec fn holds_place(rotation: Rotation, entry: Entry) -> Bool {
  applies(rotation, entry) and entry.event is not :canceled and entry.event is not :deferred
}

pub spec fn covers(exemptions: [Exemption], kind: Kind, date: time.Date) -> Bool {
  any exemption in exemptions {
    exemption.from <= date <= exemption.through and (exemption.kind else kind) == kind
  }
}

// A turn pays a debt if it's on that shift or a later one, or was given after the skip. When a
// logged turn was entered says nothing of when it was given.
spec fn is_unpaid(rotation: Rotation, skip: Entry, history: [Entry]) -> Bool {
  applies(rotation, skip) and skip.event is :deferred and every turn in history {
    if applies(rotation, turn) and (turn.event is :assigned or turn.event is :completed) {
      turn.shift.position() < skip.shift.position() and (turn.source is :log or turn.id < skip.id)
    }
  }
}

spec fn is_owed(
  rotation: Rotation,
  skip: Entry,
  history: [Entry],
  exemptions: [Exemption],
) -> Bool {
  is_unpaid(rotation, skip, history) and not covers(exemptions, skip.kind, skip.shift.date)
}

spec fn counts_as(rotation: Rotation, entry: Entry, event: Event) -> Bool {
  applies(rotation, entry)
    and entry.event == event
    and entry.shift.date.day_number() >= rotation.date.day_number() - rotation.rules.recent_days
}

// Two selections on one shift may both pass the same exempt nurse, who could have gone only once.
spec fn shifts_waived(rotation: Rotation, history: [Entry]) -> Int {
  last = history.last() else return 0
  rest = history[..history.size - 1]
  is_repeat = any entry in rest {
    counts_as(rotation, entry, :waived) and entry.shift.position() == last.shift.position()
  }

  shifts_waived(rotation, rest) + Int(counts_as(rotation, last, :waived) and not is_repeat)
}

// It's the latest turn that was taken or waived, so a canceled one moves nobody back.
spec fn is_last_turn(rotation: Rotation, history: [Entry], found: ShiftId?) -> Bool {
  shift = found else return every entry in history { not holds_place(rotation, entry) }
  (any entry in history { holds_place(rotation, entry) and entry.shift == shift })
    and every entry in history {
      if holds_place(rotation, entry) { entry.shift.position() <= shift.position() }
    }
}

// A debt comes only from being essential, and dates from the first skip that no turn has paid and
// no exemption covers.
pub spec fn is_oldest_debt(
  rotation: Rotation,
  history: [Entry],
  exemptions: [Exemption],
  found: ShiftId?,
) -> Bool {
  shift = found
    else return every entry in history { not is_owed(rotation, entry, history, exemptions) }
  (any entry in history {
    is_owed(rotation, entry, history, exemptions) and entry.shift == shift
  })
    and every entry in history {
      if is_owed(rotation, entry, history, exemptions) {
        shift.position() <= entry.shift.position()
      }
    }
}

// Each recent turn counts once, under its own stage, and nothing else counts as one.
pub spec fn is_standing(
  rotation: Rotation,
  history: [Entry],
  exemptions: [Exemption],
  standing: Standing,
) -> Bool {
  standing.completed == history.count(entry => counts_as(rotation, entry, :completed))
    and standing.assigned == history.count(entry => counts_as(rotation, entry, :assigned))
    and standing.waived == shifts_waived(rotation, history)
    and is_last_turn(rotation, history, standing.last_turn)
    and is_oldest_debt(rotation, history, exemptions, standing.owes_since)
}

// The history may be in any order. The nurse's exemptions include those that have expired.
pub fn Rotation.standing(self, history: [Entry], exemptions: [Exemption]) -> Standing {
  claim is_standing(self, history, exemptions, result)

  Standing {
    completed: @count_recent(history, :completed),
    assigned: @count_recent(history, :assigned),
    waived: @count_waived(history),
    last_turn: @last_turn(history),
    owes_since: @oldest_debt(history, exemptions),
  }
}

// So a history that's read from the latest shift back can end where `looks_back_to` says, if it
// shows no debt.
pub proof fn Rotation.older_entries_change_nothing(
  self,
  history: [Entry],
  exemptions: [Exemption],
  size: Int,
  standing: Standing,
) {
  require 0 <= size <= history.size and is_standing(self, history[..size], exemptions, standing)
  require size == history.size
    or (size > 0 and @looks_back_to(history[size - 1]) and standing.owes_since is none)
  require every older in 0..history.size {
    every newer in 0..older {
      history[older].shift.position() <= history[newer].shift.position()
    }
  }

  claim is_standing(self, history, exemptions, standing)
}

fn Rotation.count_recent(self, history: [Entry], event: Event) -> Size {
  claim result == history.count(entry => counts_as(self, entry, event))

  history.count(entry => entry.event == event and @includes(entry) and @is_recent(entry))
}

fn Rotation.count_waived(self, history: [Entry]) -> Size {
  claim result == shifts_waived(self, history)

  var shifts = Set<Int>()
  for at, entry in history {
    invariant shifts.size == shifts_waived(self, history[..at])
    invariant every position: Int {
      shifts.has(position) == any earlier in history[..at] {
        counts_as(self, earlier, :waived) and earlier.shift.position() == position
      }
    }

    if entry.event is :waived and @includes(entry) and @is_recent(entry) {
      shifts.add(entry.shift.position())
    }
  }

  shifts.size
}

fn Rotation.last_turn(self, history: [Entry]) -> ShiftId? {
  claim is_last_turn(self, history, result)

  shifts = history.filter_map(entry => {
    if @includes(entry) and (entry.event.is_taken() or entry.event is :waived) {
      some(entry.shift)
    } else {
      none
    }
  })

  shifts.max_by(shift => shift.position())
}

pub fn Rotation.oldest_debt(self, history: [Entry], exemptions: [Exemption]) -> ShiftId? {
  claim is_oldest_debt(self, history, exemptions, result)

  turns = history.filter(entry => @includes(entry) and entry.event.is_taken())
  paid_through = position_of(latest(turns))
  last_given = turns.max_by(turn => (turn.source is not :log, turn.id[..]))
  unpaid = history.filter(entry => {
    @includes(entry)
      and entry.event is :deferred
      and paid_through < entry.shift.position()
      and not (last_given is some(turn) and turn.source is not :log and entry.id <= turn.id)
  })

  owed = unpaid.filter(skip => not is_exempt(exemptions, skip.kind, skip.shift.date))
  prove every skip in unpaid { is_unpaid(self, skip, history) }
  prove every skip in owed { not covers(exemptions, skip.kind, skip.shift.date) }
  owed.min_by(entry => entry.shift.position())?.shift
}

fn latest(entries: [Entry]) -> ShiftId? { entries.max_by(entry => entry.shift.position())?.shift }

// None comes before every shift.
fn position_of(shift: ShiftId?) -> Int { shift?.position() else Int.min_value() }

// ## The line

// Someone who is absent lines up only while they're exempt, so that their turn can come and be
// waived. They bring no skills to the shift.
pub data Nurse {
  id: Text,
  skills: Skills,
  is_exempt: Bool,
  is_absent: Bool = false,
  has_offered: Bool,
  standing: Standing,
} where not is_absent or (is_exempt and skills.is_empty())

pub fn Nurse.on_leave(id: Str, standing: Standing) -> Nurse {
  Nurse { id, skills: [], is_exempt: true, is_absent: true, has_offered: false, standing }
}

// An exemption sets aside an offer and a debt. They would otherwise keep the nurse at the front, to
// have a turn waived on every shift.
pub fn Nurse.is_volunteer(self) -> Bool { @has_offered and not @is_exempt }

pub fn Nurse.debt(self) -> ShiftId? {
  if @is_exempt { none } else { @standing.owes_since }
}

// The nurse's place if nobody volunteered. The lowest is due first, and since ids grow with time, a
// tie goes to whoever was added to the staff first.
pub fn Nurse.rank(self, order: Order) -> (Int, Int, Int, Text) {
  turns = match order {
    :longest_ago => 0
    :fewest_recent => @standing.completed + @standing.assigned + @standing.waived
  }

  (@debt()?.position() else Int.max_value(), turns, position_of(@standing.last_turn), @id)
}

spec fn tier(nurse: Nurse) -> Int {
  if nurse.is_exempt { return 3 }
  if nurse.has_offered { 1 } else if nurse.standing.owes_since is not none { 2 } else { 3 }
}

// Whether the first nurse's own turn comes before the second's, whoever has volunteered.
pub spec fn is_due_before(first: Nurse, second: Nurse, order: Order) -> Bool {
  (a, b) = (first.standing, second.standing)
  a_debt = if first.is_exempt { none } else { a.owes_since }
  b_debt = if second.is_exempt { none } else { b.owes_since }
  if (a_debt is none) != (b_debt is none) { return b_debt is none }
  if a_debt is some(x) and b_debt is some(y) and x.position() != y.position() {
    return x.position() < y.position()
  }

  (a_turns, b_turns) = (a.completed + a.assigned + a.waived, b.completed + b.assigned + b.waived)
  if order is :fewest_recent and a_turns != b_turns { return a_turns < b_turns }

  if (a.last_turn is none) != (b.last_turn is none) { return a.last_turn is none }
  if a.last_turn is some(x) and b.last_turn is some(y) and x.position() != y.position() {
    return x.position() < y.position()
  }

  first.id < second.id
}

// Volunteers come first, and then those who owe a turn. Within a tier, nobody is behind someone who
// is due after them.
pub spec fn is_in_order(line: [Nurse], order: Order) -> Bool {
  every behind in 0..line.size {
    every ahead in 0..behind {
      tier(line[ahead]) <= tier(line[behind])
        and if tier(line[ahead]) == tier(line[behind]) {
          not is_due_before(line[behind], line[ahead], order)
        }
    }
  }
}

pub fn line_up(nurses: [Nurse], order: Order) -> List<Nurse> {
  claim is_permutation(result, nurses)
  claim is_in_order(result, order)

  nurses.sorted_by(nurse => (not nurse.is_volunteer(), nurse.rank(order)))
}

// Whether `waived` names just those who are exempt and ahead of this nurse.
pub spec fn are_exempt_ahead(waived: [Text], line: [Nurse], nurse: Text) -> Bool {
  any place in 0..line.size {
    line[place].id == nurse and every other: Text {
      waived.has(other) == any one in line[..place] { one.id == other and one.is_exempt }
    }
  }
}

// Those whose turns are waived when this nurse is sent, as they are by a selection of one.
pub fn exempt_ahead_of(line: [Nurse], nurse: Str) -> List<Text> {
  claim are_exempt_ahead(result, line, nurse)
  claim every id in result {
    id != nurse and any one in line { one.id == id }
  }

  ahead_of(line, nurse).filter(one => one.is_exempt).map(one => copy one.id)
}

pub fn ahead_of(line: [Nurse], nurse: Str) -> [Nurse] {
  line[..line.find_where(one => one.id == nurse) else panic("whoever is sent is in the line")]
}
