// These tests break the rules in `State.rules` on purpose. The routes never do, so nothing else
// would notice if a rule were weakened or removed.

with settings.Given = settings.give(Creators { names: none })

fn march_first() -> ShiftId {
  ShiftId { date: time.Date.of(2027, 3, 1) else panic("that's a date"), period: :day }
}

// Everyone's id is also their account's. Ann is essential, Bo is exempt, and Cy has floated.
fn icu() -> State {
  var state = State {}
  minimums: Minimums = [skills.Minimum { skill: "ecmo", count: 1 }]
  state.units.put("icu", Private("icu", Unit {
    name: "ICU",
    time_zone: "UTC",
    created_by: "mia",
    minimums,
  }))

  state.hire("mia", :manager)
  state.hire("cat", :charge)
  state.hire("ann", :nurse, ["ecmo"])
  for id in ["bo", "cy", "di"] { state.hire(id, :nurse) }
  date = march_first().date
  state.exemptions.put(("icu", "bo", "e"), Private("icu", Exemption(date, date, none, "")))

  state.shifts.put(("icu", march_first().position()), Private("icu", Shift {
    roster: ["ann", "bo", "cy", "di"],
  }))

  state.select("old", "cy", :completed)
  state
}

fn State.hire(edit self, id: Name, role: Role, skills: Skills = []) {
  @staff.put(("icu", id), Private("icu", Person { name: id, role, skills, account_id: id }))
}

fn State.mark(edit self, id: Str, nurse: Str, event: Event, source: Source = :selection) {
  shift = march_first()
  @marks.put(("icu", nurse, shift.position(), id), Private("icu", Mark {
    shift,
    kind: :float,
    event,
    source,
  }))
}

fn State.select(edit self, id: Str, nurse: Str, event: Event, is_canceled: Bool = false) {
  made = Selection {
    shift: march_first(),
    kind: :float,
    wanted: 1,
    made_by: "cat",
    made_at: Moment.epoch(),
    picks: if event is :deferred | :waived { [] } else { [Pick { nurse, reason: :next_in_line }] },
    skips: match event {
      :deferred => [Skip { nurse, reason: :essential, owes_turn: true }]
      :waived => [Skip { nurse, reason: :exempt }]
      :assigned | :completed | :canceled => []
    },
    is_exhaustive: true,
    is_canceled,
  }

  @selections.put(("icu", id), Private("icu", made))
  @mark(id, nurse, event)
}

fn State.record(
  edit self,
  id: Str,
  nurse: Str,
  source: Source = :by_hand,
  waived: List<Text> = [],
) {
  turn = ManualTurn {
    source,
    shift: march_first(),
    kind: :float,
    nurse,
    note: "Asked for",
    made_by: "cat",
    made_at: Moment.epoch(),
    passed_over: [],
    waived,
  }

  @marks.put(key_of(id, nurse), Private("icu", turn.first_mark()))
  @manual_turns.put(("icu", id), Private("icu", turn))
}

fn State.void(edit self, id: Str, nurse: Str, note: Note = "Wrong nurse") {
  voided = rotation.Voided { by: "mia", at: Moment.epoch(), note }
  mark = Mark { shift: march_first(), kind: :float, event: :canceled, voided }
  @marks.put(key_of(id, nurse), Private("icu", mark))
}

fn State.rewrite(edit self, id: Str, change: fn(edit Selection)) {
  var made = copy (@selections.get(("icu", id))?.read(private_rows.read_as("icu")) else never)
  change(edit made)
  @selections.put(("icu", id), Private("icu", made))
}

fn key_of(selection: Str, nurse: Str) -> MarkKey {
  ("icu", nurse, march_first().position(), selection)
}

fn is_allowed(account_id: Str, make_edit: fn(edit State)) -> Bool {
  is_allowed_from(icu(), account_id, make_edit)
}

fn is_allowed_from(before: State, account_id: Str, make_edit: fn(edit State)) -> Bool {
  var after = copy before, tx = saved_state.fake_tx(account_id, Moment.epoch())
  make_edit(edit after)
  saved_state.run_rules(before, after, edit tx)
  tx.broken_rule is none
}

test "each role changes only what it may" {
  who = each("mia", "cat", "ann", "stranger", "")
  expect is_allowed(who, state => state.hire("ed", :nurse)) == (who == "mia")
  expect is_allowed(who, state => state.units.remove("icu")) == (who == "mia")
  expect is_allowed(who, state => state.exemptions.remove(("icu", "bo", "e"))) == (who == "mia")
  expect is_allowed(who, state => state.select("new", "di", :assigned)) == (who is "mia" | "cat")
  later = ShiftId { ..march_first(), period: :night }.position()
  expect is_allowed(who, state => state.shifts.put(("icu", later), Private("icu", Shift {})))
    == (who is "mia" | "cat" | "ann")
}

test "a nurse changes a roster only before its date" {
  (who, days_ahead) = (each("mia", "cat", "ann"), each(-1, 0, 1))
  date = time.date(Moment.epoch()).plus_days(days_ahead) else panic("that's a date")
  key: (Text, Int) = ("icu", ShiftId { date, period: each(calendar.Period.all) }.position())
  var before = icu()
  before.shifts.put(key, Private("icu", Shift { roster: ["cy"] }))

  swapped = Private("icu", Shift { roster: ["di"] })
  may_change = who != "ann" or days_ahead == 1
  expect is_allowed_from(before, who, state => state.shifts.put(key, swapped)) == may_change
  expect is_allowed_from(before, who, state => state.shifts.remove(key)) == may_change

  offered = Shift { roster: ["cy"], offers: [Offer { nurse: "cy", kind: :float }] }
  expect is_allowed_from(before, who, state => state.shifts.put(key, Private("icu", offered)))
}

test "a nurse changes a roster only while all of its selections are canceled" {
  (who, is_canceled) = (each("mia", "cat", "ann"), each(false, true))
  var before = icu()
  before.select("old", "cy", :canceled, is_canceled: true)
  before.select("new", "cy", if is_canceled { :canceled } else { :assigned }, is_canceled)
  swapped = Private("icu", Shift { roster: ["ann", "bo", "cy", "cat"] })
  key: (Text, Int) = ("icu", march_first().position())
  expect is_allowed_from(before, who, state => state.shifts.put(key, swapped))
    == (who != "ann" or is_canceled)
}

test "a nurse changes a roster only while all of its turns by hand are canceled" {
  (who, is_canceled) = (each("cat", "ann"), each(false, true))
  var before = icu()
  before.select("old", "cy", :canceled, is_canceled: true)
  before.record("new", "cy")
  if is_canceled { before.mark("new", "cy", :canceled, :by_hand) }
  swapped = Private("icu", Shift { roster: ["ann", "bo", "cy", "cat"] })
  key: (Text, Int) = ("icu", march_first().position())
  expect is_allowed_from(before, who, state => state.shifts.put(key, swapped))
    == (who == "cat" or is_canceled)
}

test "a nurse's change to a roster takes only a skill that's spare" {
  (who, has_spare) = (each("mia", "cat", "di"), each(false, true))
  key: (Text, Int) = ("icu", ShiftId { ..march_first(), period: :night }.position())
  var before = icu()
  before.hire("ed", :nurse, if has_spare { ["ecmo"] } else { [] })
  before.shifts.put(key, Private("icu", Shift { roster: ["ann", "ed"] }))
  swapped = Private("icu", Shift { roster: ["di", "ed"] })
  expect is_allowed_from(before, who, state => state.shifts.put(key, swapped))
    == (who != "di" or has_spare)
  expect is_allowed_from(before, who, state => state.shifts.remove(key)) == (who != "di")
}

test "a unit is created only by someone whom the operator allows" {
  is_open = each(false, true)
  unit = Private("new", Unit { name: "New", time_zone: "UTC", created_by: "mia" })
  with settings.Given = settings.give(Creators { names: if is_open { none } else { ["zed"] } }) {
    expect is_allowed("mia", state => state.units.put("new", unit)) == is_open
    expect is_allowed("mia", state => state.hire("ed", :nurse))
  }
}

test "an essential nurse can't be sent away" {
  expect is_allowed("cat", state => state.select("new", "ann", :deferred))
  expect not is_allowed("cat", state => state.select("new", "ann", :assigned))
  expect not is_allowed("cat", state => state.mark("old", "ann", :assigned))
}

test "an exempt nurse neither goes nor owes, and nobody else's turn is waived" {
  expect is_allowed("cat", state => state.select("new", "bo", :waived))
  expect not is_allowed(
    "cat",
    state => state.select("new", "bo", each(Event.assigned, Event.deferred)),
  )
  expect not is_allowed("cat", state => state.select("new", "di", :waived))
}

test "only someone who is present gets a turn or a debt" {
  event = each(Event.assigned, Event.deferred)
  expect not is_allowed("cat", state => state.select("new", each("cy", "mia"), event))
}

test "one change can't give a nurse two turns on a shift" {
  second = each("cat", "di")
  var before = icu()
  before.shifts.put(("icu", march_first().position()), Private("icu", Shift {
    roster: ["ann", "cat", "cy", "di"],
  }))

  expect is_allowed_from(before, "cat", state => {
    state.select("new", "di", :assigned)
    state.select("newer", second, :assigned)
  }) == (second == "cat")
}

test "off the roster, a turn is waived only for someone who is exempt and still on the staff" {
  (nurse, has_left, event) = (each("bo", "di"), each(false, true), each(Event.all))
  expect is_allowed("mia", state => {
    state.shifts.put(("icu", march_first().position()), Private("icu", Shift {
      roster: ["ann", "cy"],
    }))

    state.staff.put(("icu", nurse), Private("icu", Person { name: nurse, role: :nurse, has_left }))
    state.select("new", nurse, event)
  }) == (nurse == "bo" and not has_left and event is :waived)
}

test "a turn starts as assigned, and a completed one stays" {
  expect not is_allowed("cat", state => state.select("new", "di", :completed))
  expect not is_allowed(
    "cat",
    state => state.mark("old", "cy", each(Event.assigned, Event.canceled)),
  )
  expect not is_allowed("cat", state => state.marks.clear())
}

test "a canceled turn can't come back" {
  canceled = Mark { shift: march_first(), kind: :float, event: :canceled }
  expect may_become(canceled, canceled) and not may_become(canceled, none)
  expect not may_become(canceled, Mark { ..canceled, event: each(Event.assigned, Event.completed) })
}

test "a canceled selection leaves nothing but canceled turns" {
  (nurse, event) = each(("di", Event.assigned), ("ann", Event.deferred), ("bo", Event.waived))
  expect not is_allowed("cat", state => state.select("new", nurse, event, is_canceled: true))
  expect is_allowed("cat", state => state.select("new", "di", :canceled, is_canceled: true))
  expect not is_allowed("cat", state => state.select("old", "cy", :completed, is_canceled: true))
}

test "a debt or a waived turn is removed only by canceling its selection" {
  (nurse, event) = each(("ann", Event.deferred), ("bo", Event.waived))
  var before = icu()
  before.select("new", nurse, event)
  (cancels, removes) = each((true, true), (true, false), (false, true))
  expect is_allowed_from(before, "cat", state => {
    if cancels {
      state.rewrite("new", made => { made.is_canceled = true })
    }

    if removes { state.marks.remove(key_of("new", nurse)) }
  }) == (cancels and removes)
}

test "a debt can't be moved to another line or date" {
  var before = icu()
  before.select("new", "ann", :deferred)
  moved = each(
    Mark { shift: march_first(), kind: :stay_home, event: :deferred },
    Mark { shift: ShiftId { ..march_first(), period: :night }, kind: :float, event: :deferred },
  )

  put = Private("icu", moved)
  expect not is_allowed_from(before, "cat", state => state.marks.put(key_of("new", "ann"), put))
  expect not is_allowed("cat", state => {
    state.select("new", "ann", :deferred)
    state.marks.put(key_of("new", "ann"), put)
  })
}

test "a selection and its marks are saved together" {
  (nurse, event) = each(("di", Event.assigned), ("ann", Event.deferred), ("bo", Event.waived))
  (has_mark, is_named) = each((true, true), (true, false), (false, true))
  expect is_allowed("cat", state => {
    state.select("new", nurse, event)
    if not has_mark { state.marks.remove(key_of("new", nurse)) }
    if not is_named {
      state.rewrite("new", made => { made = Selection { ..made, picks: [], skips: [] } })
    }
  }) == (has_mark and is_named)

  expect is_allowed("cat", state => {
    state.select("new", "di", :assigned)
    state.rewrite("new", made => made.waived_absent.push("bo"))
    if has_mark { state.mark("new", "bo", :waived) }
  }) == has_mark
}

test "an essential nurse is let off the debt only if they offered that kind of turn" {
  offer = Offer { nurse: each("ann", "di"), kind: each(Kind.all) }
  expect is_allowed("cat", state => {
    shift = Shift { roster: ["ann", "bo", "cy", "di"], offers: [offer] }
    state.shifts.put(("icu", march_first().position()), Private("icu", shift))
    state.select("new", "di", :assigned)
    state.rewrite("new", made => made.skips.push(Skip { nurse: "ann", reason: :essential }))
  }) == (offer == Offer { nurse: "ann", kind: :float })
}

test "a selection isn't rewritten, removed or brought back" {
  expect not is_allowed("cat", state => state.rewrite("old", made => made.picks.clear()))
  expect not is_allowed("cat", state => state.selections.remove(("icu", "old")))

  var before = icu()
  before.select("new", "di", :canceled, is_canceled: true)
  expect not is_allowed_from(before, "cat", state => {
    state.rewrite("new", made => { made.is_canceled = false })
  })
}

test "a nurse who has been sent away can't be taken off the roster" {
  gone = each("cy", "di")
  key: (Text, Int) = ("icu", march_first().position())
  roster: List<Text> = ["ann", "bo", "cy", "di"]
  shift = Shift { roster: roster.filter(nurse => nurse != gone) }
  expect is_allowed("cat", state => state.shifts.put(key, Private("icu", shift))) == (gone == "di")
  expect not is_allowed("cat", state => state.shifts.remove(key))
}

test "an exemption can't be put over a turn that's still assigned" {
  var before = icu()
  before.select("new", "di", :assigned)
  (nurse, kind, date) = (each("cy", "di"), each(Kind.all), march_first().date)
  exemption = Private("icu", Exemption(date, date, kind, ""))
  expect is_allowed_from(
    before,
    "mia",
    state => state.exemptions.put(("icu", nurse, "e"), exemption),
  ) == (nurse == "cy" or kind is :stay_home)
}

test "a unit has at most 500 staff, and a nurse 100 exemptions" {
  extra = each(0, 1)
  expect is_allowed("mia", state => for n in 0..494 + extra { state.hire("{n}", :nurse) })
    == (extra == 0)

  exemption = icu().exemptions.get(("icu", "bo", "e")) else panic("Bo is exempt")
  expect is_allowed("mia", state => {
    for n in 0..100 + extra { state.exemptions.put(("icu", "di", "{n}"), exemption) }
  }) == (extra == 0)
}

test "only a charge nurse or a manager gives a turn by hand, to someone who can go" {
  (who, nurse) = (each("mia", "cat", "ann"), each("ann", "bo", "cy", "di", "cat", "nobody"))
  expect is_allowed(who, state => state.record("new", nurse)) == (who != "ann" and nurse == "di")
}

test "a manual turn and its mark are saved together, once" {
  expect not is_allowed("cat", state => {
    state.record("new", "di")
    if each(true, false) {
      state.marks.remove(key_of("new", "di"))
    } else {
      state.manual_turns.clear()
    }
  })

  expect not is_allowed("cat", state => {
    state.record("new", "di")
    if each(true, false) {
      state.record("newer", "di")
    } else {
      state.select("newer", "di", :assigned)
    }
  })

  var before = icu()
  before.record("new", "di")
  expect not is_allowed_from(before, "mia", state => state.manual_turns.clear())
  expect not is_allowed_from(before, "mia", state => state.mark("new", "di", :assigned))
}

test "a manual turn waives just the turns that it names, of nurses who are exempt" {
  (source, nurse) = (each(Source.by_hand, Source.log), each("ann", "bo"))
  (has_mark, is_named) = each((true, true), (true, false), (false, true))
  expect is_allowed("mia", state => {
    state.record("new", "di", source, if is_named { [nurse] } else { [] })
    if has_mark { state.mark("new", nurse, :waived, source) }
  }) == (has_mark and is_named and nurse == "bo")

  expect not is_allowed("mia", state => {
    state.record("new", "di", source)
    state.mark("new", nurse, :deferred, source)
  })
}

test "the turns that a manual turn waives end with it, and no sooner" {
  var before = icu()
  before.record("new", "di", waived: ["bo"])
  before.mark("new", "bo", :waived, :by_hand)
  (cancels, removes) = (each(true, false), each(true, false))
  expect is_allowed_from(before, "cat", state => {
    if cancels { state.mark("new", "di", :canceled, :by_hand) }
    if removes { state.marks.remove(key_of("new", "bo")) }
  }) == (cancels == removes)
}

test "only a manager logs a turn, which needs no roster or spare skill" {
  (who, nurse) = (each("mia", "cat"), each("ann", "bo", "cy", "di", "cat", "nobody"))
  expect is_allowed(who, state => state.record("new", nurse, :log))
    == (who == "mia" and nurse is "ann" | "di" | "cat")
  expect not is_allowed("mia", state => for id in ["new", "newer"] { state.record(id, "di", :log) })
}

test "only a manager voids a turn, once, and only a completed one" {
  who = each("mia", "cat", "ann")
  expect is_allowed(who, state => state.void("old", "cy")) == (who == "mia")
  expect not is_allowed(who, state => state.mark("old", "cy", :canceled))

  var before = icu()
  before.void("old", "cy")
  before.select("new", "di", each(Event.assigned, Event.canceled))
  expect not is_allowed_from(before, who, state => state.void("new", "di"))
  expect not is_allowed_from(before, who, state => state.void("old", "cy", "Another note"))
  expect not is_allowed_from(before, who, state => state.mark("old", "cy", each(Event.all)))
}

// Di has an assigned turn from the selection "new", and Cat is on the roster too.
fn icu_with_di_sent() -> State {
  var state = icu()
  state.shifts.put(("icu", march_first().position()), Private("icu", Shift {
    roster: ["ann", "bo", "cy", "di", "cat"],
  }))

  state.select("new", "di", :assigned)
  state
}

fn State.mark_for_replacement(edit self, id: Str, nurse: Str, event: Event) {
  mark = Mark { shift: march_first(), kind: :float, event, selection: "new" }
  @marks.put(key_of(id, nurse), Private("icu", mark))
}

// Adds a replacement to the selection "new", and leaves the old turn as it is.
fn State.add_replacement(edit self, id: Str, from: Str, to: Str, skips: List<Skip> = []) {
  replaces = Replacement {
    id,
    nurse: from,
    by: "cat",
    at: Moment.epoch(),
    note: "Busy",
    skips,
    waived_absent: [],
  }

  @rewrite("new", made => made.picks.push(Pick { nurse: to, reason: :next_in_line, replaces }))
  @mark_for_replacement(id, to, :assigned)
}

test "only a charge nurse or a manager replaces a nurse, with someone new who can go" {
  (who, nurse) = (each("mia", "cat", "ann"), each("ann", "bo", "cy", "di", "cat", "mia"))
  expect is_allowed_from(icu_with_di_sent(), who, state => {
    state.mark("new", "di", :canceled)
    state.add_replacement("next", "di", nurse)
  }) == (who != "ann" and nurse == "cat")
}

test "a new selection has no replacement" {
  expect not is_allowed("cat", state => {
    state.select("new", "di", :assigned)
    state.add_replacement("next", "di", "cat")
    state.marks.remove(key_of("next", "cat"))
  })
}

test "a replacement cancels one turn and assigns one" {
  (old_turn, new_turn) = (each(Event.all), each(Event.all))
  expect is_allowed_from(icu_with_di_sent(), "cat", state => {
    state.add_replacement("next", "di", "cat")
    state.mark("new", "di", old_turn)
    state.mark_for_replacement("next", "cat", new_turn)
  }) == (old_turn is :canceled and new_turn is :assigned)

  var before = icu_with_di_sent()
  before.mark("new", "di", :canceled)
  expect not is_allowed_from(before, "cat", state => state.add_replacement("next", "di", "cat"))
}

test "a nurse who has been replaced gets no other turn from that selection" {
  var before = icu_with_di_sent()
  before.mark("new", "di", :canceled)
  before.add_replacement("next", "di", "cat")
  expect not is_allowed_from(before, "cat", state => {
    state.mark_for_replacement("next", "cat", :canceled)
    state.add_replacement("third", "cat", "di")
  })

  expect not is_allowed_from(before, "cat", state => {
    state.mark_for_replacement(each("new", "next", "third"), "di", :assigned)
  })
}

test "a replacement and its debts are saved together" {
  (has_mark, is_named) = (each(true, false), each(true, false))
  skip = Skip { nurse: "ann", reason: :essential, owes_turn: true }
  expect is_allowed_from(icu_with_di_sent(), "cat", state => {
    state.mark("new", "di", :canceled)
    state.add_replacement("next", "di", "cat", if is_named { [skip] } else { [] })
    if has_mark { state.mark_for_replacement("next", "ann", :deferred) }
  }) == (has_mark == is_named)
}

test "a replacement's debts end with its selection, and no sooner" {
  var before = icu_with_di_sent()
  before.mark("new", "di", :canceled)
  before.add_replacement("next", "di", "cat", [
    Skip { nurse: "ann", reason: :essential, owes_turn: true },
  ])
  before.mark_for_replacement("next", "ann", :deferred)
  (cancels, removes) = (each(true, false), each(true, false))
  expect is_allowed_from(before, "cat", state => {
    state.mark_for_replacement("next", "cat", :canceled)
    if cancels {
      state.rewrite("new", made => { made.is_canceled = true })
    }

    if removes { state.marks.remove(key_of("next", "ann")) }
  }) == (cancels == removes)
}
