// Whose turn it is. Nothing here reads the store or the clock.
import json { Json }
import time
import ./calendar { ShiftId }
import ./exemption { Exemption }
import ./skills { Skills }

// The two ways to be sent away from a shift.
pub type Kind = float | stay_home
pub Kind is Json

pub fn is_exempt(exemptions: [Exemption], kind: Kind, date: time.Date) -> Bool {
  claim result == any exemption in exemptions {
    exemption.from <= date and not (exemption.through < date) and (exemption.kind else kind) == kind
  }

  exemptions.any(exemption => {
    exemption.from <= date <= exemption.through
      and (exemption.kind is none or exemption.kind == kind)
  })
}

// ## Turn rules

// Who goes first among those who haven't volunteered and owe nothing.
pub type Order = longest_ago | fewest_recent

pub type RecentDays = Int where 1 <= it <= 365

// In a shared rotation, floating and staying home are turns in the same line.
pub data TurnRules is Json {
  order: Order = :longest_ago,
  recent_days: RecentDays = 90,
  shared_rotation: Bool = false,
}

// ## A nurse's standing

// The first three are the stages of a turn. The others are skips, of a nurse who was essential and
// of one who was exempt.
pub type Event = assigned | completed | canceled | deferred | waived

// An entry in one nurse's history. Counts and debts are always worked out from these and never
// stored, so there's nothing to undo when a turn is canceled.
pub data Mark { shift: ShiftId, kind: Kind, event: Event }

// An assigned turn holds the nurse's place until it's settled, or the next shift would pick them
// too.
pub fn Mark.is_taken(self) -> Bool { @event is :assigned | :completed }

// The line for one kind of turn, as seen from one date.
pub data Rotation { rules: TurnRules, kind: Kind, date: time.Date }

fn Rotation.includes(self, mark: Mark) -> Bool { @rules.shared_rotation or mark.kind == @kind }

fn Rotation.is_recent(self, mark: Mark) -> Bool {
  @date.day_number() - mark.shift.date.day_number() <= @rules.recent_days
}

// Whether the marks that are older than this one can't affect a standing.
pub fn Rotation.looks_back_to(self, mark: Mark) -> Bool {
  @includes(mark) and mark.is_taken() and not @is_recent(mark)
}

// The counts are of recent turns. `last_turn` may be one that was waived.
pub data Standing is Json {
  completed: Size,
  assigned: Size,
  waived: Size,
  last_turn: ShiftId?,
  owes_since: ShiftId?,
}

spec fn applies(rotation: Rotation, mark: Mark) -> Bool {
  mark.kind == rotation.kind or rotation.rules.shared_rotation
}

spec fn holds_place(rotation: Rotation, mark: Mark) -> Bool {
  applies(rotation, mark) and mark.event is not :canceled and mark.event is not :deferred
}

spec fn is_unpaid(rotation: Rotation, skip: Mark, history: [Mark]) -> Bool {
  applies(rotation, skip) and skip.event is :deferred and every turn in history {
    if applies(rotation, turn) and (turn.event is :assigned or turn.event is :completed) {
      turn.shift.position() < skip.shift.position()
    }
  }
}

// The history may be in any order.
pub fn Rotation.standing(self, history: [Mark]) -> Standing {
  // Each recent turn that was completed counts once, and nothing else counts as one.
  claim result.completed == history.count(mark => {
    applies(self, mark)
      and mark.event is :completed
      and mark.shift.date.day_number() >= @date.day_number() - @rules.recent_days
  })

  // Nor does a canceled turn move anyone back.
  claim if result.last_turn is some(shift) {
    any mark in history { holds_place(self, mark) and mark.shift == shift }
  }

  claim every mark in history {
    if holds_place(self, mark) {
      result.last_turn is some(shift) and mark.shift.position() <= shift.position()
    }
  }

  // A debt comes only from being essential, and only taking a turn ends it.
  claim (result.owes_since is not none) == any mark in history { is_unpaid(self, mark, history) }

  marks = history.filter(mark => @includes(mark))
  recent = marks.filter(mark => @is_recent(mark))
  last_taken = latest(marks.filter(mark => mark.is_taken()))
  unpaid = marks.filter(mark => {
    mark.event is :deferred and position_of(last_taken) < mark.shift.position()
  })

  oldest_unpaid = unpaid.min_by(mark => mark.shift.position())
  prove every turn in history {
    if @includes(turn) and turn.is_taken() { turn.shift.position() <= position_of(last_taken) }
  }

  prove if oldest_unpaid is some(skip) { history.has(skip) and is_unpaid(self, skip, history) }

  // Two selections on one shift may both pass the same exempt nurse, who could have gone only once.
  waived_shifts = recent.filter(mark => mark.event is :waived).map(mark => mark.shift.position())
  Standing {
    completed: recent.count(mark => mark.event is :completed),
    assigned: recent.count(mark => mark.event is :assigned),
    waived: Set.of(waived_shifts).size,
    last_turn: latest(marks.filter(mark => mark.is_taken() or mark.event is :waived)),
    owes_since: oldest_unpaid?.shift,
  }
}

fn latest(marks: [Mark]) -> ShiftId? { marks.max_by(mark => mark.shift.position())?.shift }

// None comes before every shift.
fn position_of(shift: ShiftId?) -> Int { shift?.position() else Int.min_value() }

// ## The line

// Someone who is absent lines up only while they're exempt, so that their turn can come and be
// waived. They bring no skills to the shift.
pub data Nurse {
  id: Text,
  skills: Skills,
  is_exempt: Bool,
  is_absent: Bool = false,
  has_offered: Bool,
  standing: Standing,
} where not is_absent or (is_exempt and skills.is_empty())

// An exemption sets aside an offer and a debt. They would otherwise keep the nurse at the front, to
// have a turn waived on every shift.
pub fn Nurse.is_volunteer(self) -> Bool { @has_offered and not @is_exempt }

pub fn Nurse.debt(self) -> ShiftId? {
  if @is_exempt { none } else { @standing.owes_since }
}

// The nurse's place if nobody volunteered. The lowest is due first, and since ids grow with time, a
// tie goes to whoever was added to the staff first.
pub fn Nurse.rank(self, order: Order) -> (Int, Int, Int, Text) {
  turns = match order {
    :longest_ago => 0
    :fewest_recent => @standing.completed + @standing.assigned + @standing.waived
  }

  (@debt()?.position() else Int.max_value(), turns, position_of(@standing.last_turn), @id)
}

spec fn tier(nurse: Nurse) -> Int {
  if nurse.is_exempt { return 3 }
  if nurse.has_offered { 1 } else if nurse.standing.owes_since is not none { 2 } else { 3 }
}

pub fn line_up(nurses: [Nurse], order: Order) -> List<Nurse> {
  claim is_permutation(result, nurses)

  // Volunteers come first, and then those who owe a turn.
  claim every behind in 0..result.size {
    every ahead in 0..behind { tier(result[ahead]) <= tier(result[behind]) }
  }

  nurses.sorted_by(nurse => (not nurse.is_volunteer(), nurse.rank(order)))
}
