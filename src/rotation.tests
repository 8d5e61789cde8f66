fn march(day: Int) -> time.Date { time.Date.of(2027, 3, day) else panic("March has that day") }

test "an exemption covers its first and last days, and only its kind" {
  floats = [Exemption(march(2), march(4), :float, "")]
  expect [1, 2, 4, 5].map(day => is_exempt(floats, :float, march(day)))
    == [false, true, true, false]
  expect not is_exempt(floats, :stay_home, march(3))
  expect is_exempt([Exemption(march(2), march(4), none, "")], each(Kind.all), march(3))
}

fn on(day: Int) -> ShiftId { ShiftId { date: march(day), period: :day } }

// Its selection is made on the day of its shift, unless `made_on` says otherwise.
fn mark(
  day: Int,
  event: Event,
  kind: Kind = :float,
  made_on: Int? = none,
  source: Source = :selection,
) -> Entry {
  Entry { shift: on(day), kind, event, source, id: (made_on else day).zero_pad(2) }
}

fn floats(rules: TurnRules = TurnRules {}) -> Rotation {
  Rotation { rules, kind: :float, date: march(31) }
}

fn nurse(id: Str, history: [Entry]) -> Nurse {
  Nurse {
    id,
    skills: [],
    is_exempt: false,
    has_offered: false,
    standing: floats().standing(history, []),
  }
}

fn ids(nurses: [Nurse], order: Order) -> List<Text> {
  line_up(nurses, order).map(one => copy one.id)
}

test "a debt dates from the first skip, and one turn pays it" {
  skips = [mark(3, :deferred), mark(1, :completed), mark(2, :deferred)]
  expect floats().standing(skips, []).owes_since == on(2)
  expect floats().standing([mark(4, each(Event.canceled, Event.waived))] + skips, []).owes_since
    == on(2)
  expect floats().standing([mark(each(3, 4), :completed)] + skips, []).owes_since is none
}

test "a turn on an earlier shift pays a debt only if it was given after the skip" {
  made_on = each(3, 5)
  history = [mark(5, :deferred, made_on: 4), mark(2, :completed, made_on: made_on)]
  expect (floats().standing(history, []).owes_since is none) == (made_on == 5)
}

test "a logged turn pays for skips up to its own shift, whenever it was entered" {
  (day, made_on) = (each(4, 5, 6), each(1, 9))
  history = [mark(5, :deferred), mark(day, :completed, made_on: made_on, source: :log)]
  expect (floats().standing(history, []).owes_since is none) == (day >= 5)
}

test "an exemption lifts the debt of just the skips from its first day through its last" {
  skips = [mark(2, :deferred), mark(3, :deferred), mark(4, :deferred)]
  owed = [(1, 1), (2, 2), (2, 3), (3, 4), (2, 4)].map(((from, through)) => {
    floats().oldest_debt(skips, [Exemption(march(from), march(through), none, "")])
  })

  expect owed == [on(2), on(3), on(4), on(2), none]
}

test "a turn is recent for as many days as the rules say" {
  history = [mark(20, :completed), mark(21, :completed), mark(22, :assigned)]
  standing = floats(TurnRules { recent_days: 10 }).standing(history, [])
  expect standing.completed == 1 and standing.assigned == 1 and standing.last_turn == on(22)
}

test "staying home counts as floating only in a shared rotation" {
  history = [mark(1, :completed, :stay_home)]
  expect floats().standing(history, []).completed == 0
  expect floats(TurnRules { shared_rotation: true }).standing(history, []).completed == 1
}

test "a shift waives at most one turn" {
  expect floats().standing([mark(1, :waived), mark(1, :waived), mark(2, :waived)], []).waived == 2
}

test "volunteers go first, then the oldest debts, and then the rules decide" {
  nurses = [
    nurse("once", [mark(9, :completed)]),
    nurse("twice", [mark(1, :completed), mark(2, :waived)]),
    nurse("never-b", []),
    nurse("never-a", [mark(9, :canceled)]),
    nurse("new-debt", [mark(8, :deferred)]),
    nurse("old-debt", [mark(5, :completed), mark(7, :deferred)]),
    Nurse { ..nurse("willing", [mark(20, :completed)]), has_offered: true },
  ]

  front: List<Text> = ["willing", "old-debt", "new-debt", "never-a", "never-b"]
  expect ids(nurses, :longest_ago) == front + ["twice", "once"]
  expect ids(nurses, :fewest_recent) == front + ["once", "twice"]
}

test "an exempt nurse's offer and debt wait until the exemption ends" {
  owing = nurse("a", [mark(5, :completed), mark(6, :deferred)])
  exempt = Nurse { ..owing, is_exempt: true, has_offered: true }
  expect ids([exempt, nurse("b", [])], :longest_ago) == ["b", "a"]
}

type MarchDay = Int where 1 <= it <= 31

test "canceled turns, and marks from before the look back, add no turn or debt" (
  rules: TurnRules,
  entries: List<(MarchDay, Kind, Event, MarchDay, Source)>,
  leaves: List<(MarchDay, MarchDay, Kind?)>,
) {
  rotation = floats(rules)
  exemptions =
    leaves.map(((from, through, kind)) => Exemption(march(from), march(through), kind, ""))
  history =
    entries.map(((day, kind, event, made_on, source)) => mark(day, event, kind, made_on, source))
  standing = rotation.standing(history, exemptions)
  expect rotation.standing(history.filter(one => one.event is not :canceled), exemptions)
    == standing

  newest_first = history.sorted_by(one => -one.shift.position())
  if newest_first.find_where(one => rotation.looks_back_to(one)) is some(at) {
    recent = rotation.standing(newest_first[..at + 1], exemptions)
    expect Standing { ..recent, owes_since: standing.owes_since } == standing
    if recent.owes_since is none { expect recent == standing }
  }
}
