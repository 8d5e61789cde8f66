// Nurses who are exempt, and aren't present. Days are numbered from 2027-02-01, so they're all in
// the past.
import random
import tasks
import server/scenarios { Reply }
import ./helpers { february, four_nurses, names, new_ward, refusal, with_server, Ward }

fn shift(day: Int) -> Text { "{february(day)}/day" }

// The nurses are added in this order. Any in `with_ecmo` have that skill, which is then required.
fn ward_of(
  nurses: [Str],
  order: Str = "fewest_recent",
  with_ecmo: [Str] = [],
  manager: Str = "mia",
) -> Ward {
  var ward = new_ward(manager)
  ward.set_turn_rules(order: order)
  for name in nurses {
    ward.hire(name, if with_ecmo.has(name) { ["ecmo"] } else { [] })
  }

  if not with_ecmo.is_empty() { ward.require_skill("ecmo", 1) }
  ward
}

// Floats one nurse from this roster, and returns their name once the turn is completed.
fn float_one(ward: Ward, day: Int, roster: [Str]) -> Text {
  ward.schedule(shift(day), roster)
  made = ward.select(shift(day), 1)
  name = made.text_at("going.0.name")
  expect ward.settle(made, name, "complete").status() == 200
  name
}

// The nurse offers to stay home from this roster, and is sent. Returns the selection.
fn send_home(ward: Ward, day: Int, roster: [Str], name: Str) -> Reply {
  ward.schedule(shift(day), roster)
  ward.volunteer(shift(day), name, "stay_home")
  made = ward.select(shift(day), 1, "stay_home")
  expect made.text_at("going.0.name") == name
  made
}

fn waived_on(days: [Int]) -> List<Text> { days.map(day => "waived {february(day)}") }

test "a nurse who is back from exempt leave rejoins an even rotation" with scenarios {
  with_server(() => {
    ward = ward_of(four_nurses)
    ward.exempt("ann", february(18), from: february(1))
    for day in 1..=18 { _ = float_one(ward, day, ["bo", "cy", "di"]) }
    during_leave = ward.dated_events("ann")

    expect List.filled_by(6, at => float_one(ward, 19 + at, four_nurses))
      == ["ann", "bo", "cy", "di", "ann", "bo"]
    expect during_leave == waived_on([16, 13, 10, 7, 4, 1])
  })
}

test "a nurse who stays home while exempt from floating has no floats to make up" with scenarios {
  with_server(() => {
    ward = ward_of(four_nurses)
    ward.exempt("ann", february(18), from: february(1), kind: "float")
    for day in 1..=18 {
      _ = send_home(ward, day, four_nurses, "ann")
      _ = float_one(ward, day, four_nurses)
    }

    expect List.filled_by(6, at => float_one(ward, 19 + at, four_nurses))
      == ["ann", "bo", "cy", "di", "ann", "bo"]
  })
}

test "staying home leaves a float to be waived, unless they're turns in one line" with scenarios {
  is_shared = each(false, true)
  with_server(() => {
    ward = ward_of(["ann", "bo"])
    ward.set_turn_rules(shared_rotation: is_shared)
    ward.exempt("ann", february(1), from: february(1), kind: "float")
    _ = send_home(ward, 1, ["ann", "bo"], "ann")

    made = ward.select(shift(1), 2)
    expect names(made, "going") == ["bo"] and names(made, "skipped").is_empty()
    expect ward.dated_events("ann").has("waived {february(1)}") == not is_shared
    expect ward.settle(made, "bo", "cancel").status() == 200
    expect ward.dated_events("ann") == ["assigned {february(1)}"]
  })
}

test "a nurse who was absent without an exemption catches up" with scenarios {
  with_server(() => {
    ward = ward_of(four_nurses)
    for day in 1..=18 { _ = float_one(ward, day, ["bo", "cy", "di"]) }
    expect ward.dated_events("ann").is_empty()
    for day in 19..=24 { expect float_one(ward, day, four_nurses) == "ann" }
  })
}

test "a turn that's waived on leave moves the nurse back under longest_ago" with scenarios {
  with_server(() => {
    ward = ward_of(four_nurses, "longest_ago")
    ward.exempt("ann", february(1), from: february(1))
    expect float_one(ward, 1, ["bo", "cy", "di"]) == "bo"
    expect float_one(ward, 2, four_nurses) == "cy"
  })
}

test "a nurse on leave isn't present, and canceling undoes their waived turn" with scenarios {
  with_server(() => {
    ward = ward_of(["ann", "bo", "cy"], with_ecmo: ["ann", "bo"])
    ward.exempt("ann", february(1), from: february(1))
    ward.schedule(shift(1), ["bo", "cy"])
    made = ward.select(shift(1), 1)
    expect names(made, "going") == ["cy"] and names(made, "skipped") == ["bo"]
    expect made.text_at("skipped.0.reason") == "essential"
      and made.json_at("skipped.0.owes_turn") == "true"
    expect ward.dated_events("ann") == waived_on([1])
    expect ward.history("ann").text_at("history.0.selection") == made.text_at("id")

    expect ward.settle(made, "cy", "cancel").status() == 200
    expect ward.dated_events("ann").is_empty()
    line = ward.order(shift(1))
    expect names(line, "order") == ["bo", "cy"]
    expect line.json_at("order.0.standing") == `{"completed":0,"assigned":0,"waived":0}`
  })
}

test "a nurse on leave who is last in line has a turn waived only if places are unfilled"
    with scenarios {
  with_server(() => {
    ward = ward_of(["bo", "cy", "ann"])
    ward.exempt("ann", february(1), from: february(1))
    expect float_one(ward, 1, ["bo", "cy"]) == "bo" and ward.dated_events("ann").is_empty()

    second = ward.select(shift(1), 2)
    expect names(second, "going") == ["cy"] and names(second, "skipped").is_empty()
    expect second.int_at("unfilled") == 1 and ward.dated_events("ann") == waived_on([1])
  })
}

test "nothing is waived for the other kind of turn, or when a volunteer goes" with scenarios {
  with_server(() => {
    ward = ward_of(["ann", "bo", "cy"])
    ward.exempt("ann", february(1), from: february(1), kind: "stay_home")
    expect float_one(ward, 1, ["bo", "cy"]) == "bo"

    ward.exempt("ann", february(2), from: february(2))
    ward.schedule(shift(2), ["bo", "cy"])
    ward.volunteer(shift(2), "cy")
    expect float_one(ward, 2, ["bo", "cy"]) == "cy" and ward.dated_events("ann").is_empty()
  })
}

test "a turn that's waived on leave pays no earlier debt" with scenarios {
  with_server(() => {
    ward = ward_of(["ann", "bo", "cy"], with_ecmo: ["ann"])
    expect float_one(ward, 1, ["ann", "bo"]) == "bo"

    ward.require_no_skill()
    ward.exempt("ann", february(2), from: february(2))
    expect float_one(ward, 2, ["bo", "cy"]) == "cy"
    expect ward.dated_events("ann") == ["waived {february(2)}", "deferred {february(1)}"]

    ward.schedule(shift(3), ["ann", "bo", "cy"])
    made = ward.select(shift(3), 1)
    expect names(made, "going") == ["ann"] and made.text_at("going.0.reason") == "owed_turn"
  })
}

test "the skills of a nurse on leave don't meet a minimum" with scenarios {
  with_server(() => {
    ward = ward_of(["ann", "bo"], with_ecmo: ["ann"])
    ward.exempt("ann", february(1), from: february(1))
    ward.schedule(shift(1), ["bo"])
    expect refusal(ward.select(shift(1), 1)) == "409 below_minimum"
    expect ward.dated_events("ann").is_empty()
  })
}

test "nothing is waived for someone who has left, or by an exemption that's entered late"
    with scenarios {
  with_server(() => {
    ward = ward_of(four_nurses)
    ward.exempt("ann", february(1), from: february(1))
    ward.dismiss("ann")
    expect float_one(ward, 1, ["cy", "di"]) == "cy"

    // Ann's history is no longer shown, but the store's rules would have refused a mark of hers.
    ward.exempt("bo", february(1), from: february(1))
    expect ward.dated_events("bo").is_empty()
  })
}

test "two selections on a shift waive one turn, which lasts until both are canceled"
    with scenarios {
  with_server(() => {
    ward = ward_of(four_nurses)
    ward.exempt("ann", february(1), from: february(1))
    ward.schedule(shift(1), ["bo", "cy", "di"])
    for made in simulate(only: [], () => tasks.map_index(2, _ => ward.select(shift(1), 2))) {
      expect standings(ward, "float")
        .any(one => one.starts_with(`ann {"completed":0,"assigned":0,"waived":1,`))
      expect ward.cancel_selection(made).status() == 200
    }

    expect ward.dated_events("ann").is_empty()
  })
}

test "canceling undoes a waived turn after the leave is revoked and the nurse is on the roster"
    with scenarios {
  with_server(() => {
    ward = ward_of(four_nurses)
    ward.exempt("ann", february(1), from: february(1))
    ward.schedule(shift(1), ["bo", "cy", "di"])
    made = ward.select(shift(1), 1)

    ward.revoke_first_exemption("ann")
    ward.schedule(shift(1), four_nurses)
    expect ward.dated_events("ann") == waived_on([1])
    expect ward.settle(made, "bo", "cancel").status() == 200 and ward.dated_events("ann").is_empty()
  })
}

type TeamSize = Int where 2 <= it <= 5
type LeaveDays = Int where 1 <= it <= 12
type Whereabouts = off_roster | working | sent_home

test "after any leave, each nurse floats once before anyone floats again" (
  size: TeamSize,
  who: u8,
  days_before: TeamSize,
  days_away: LeaveDays,
  spent: Whereabouts,
) with scenarios {
  set_time_limit(5m)
  with_server(() => {
    all_names = ["ann", "bo", "cy", "di", "ed"]
    team = all_names[..size]
    (ward, away, back) = (ward_of(team), team[who % size], days_before + days_away + 1)
    kind: Str? = if spent is :sent_home { "float" } else { none }
    ward.exempt(away, february(back - 1), from: february(days_before + 1), kind: kind)
    for day in 1..back {
      whereabouts = if day <= days_before { Whereabouts.working } else { spent }
      if whereabouts is :sent_home { _ = send_home(ward, day, team, away) }
      _ = float_one(ward, day, team.filter(name => whereabouts is not :off_roster or name != away))
    }

    expect List.filled_by(size, at => float_one(ward, back + at, team)).sorted()
      == team.map(name => copy name)
  })
}

// Each nurse's name and standing, in the order of a shift that has no roster.
fn standings(ward: Ward, kind: Str) -> List<Text> {
  reply = ward.order(shift(28), kind)
  List.filled_by(reply.int_at("order.size"), at => {
    "{reply.text_at("order.{at}.name")} {reply.json_at("order.{at}.standing")}"
  })
}

// Two units get the same requests, but only the first keeps its exempt nurses on the roster. Those
// with a required skill work in both, since it counts only while they're there.
test "everyone stands the same whether or not those who are exempt are on the roster"
    with scenarios {
  set_time_limit(5m)
  (order, is_shared) = (each("longest_ago", "fewest_recent"), each(false, true))
  var rng = random.new(if is_shared { 1 } else { 2 })
  with_server(() => {
    (team, with_ecmo) = (["ann", "bo", "cy", "di", "ed", "flo"], ["bo", "ed"])
    wards = ["mia", "zed"].map(manager => ward_of(team, order, with_ecmo, manager))
    for ward in wards {
      ward.set_turn_rules(order: order, shared_rotation: is_shared)
    }

    for day in 1..=27 {
      kind = if rng.below(3) == 0 { "stay_home" } else { "float" }
      exempt = team.filter(_ => rng.below(3) == 0)
      working = team.filter(name => exempt.has(name) or name == "bo" or rng.below(4) > 0)
      offers = working.filter(name => not exempt.has(name) and rng.below(8) == 0)
      wards[0].schedule(shift(day), working)
      wards[1].schedule(
        shift(day),
        working.filter(name => with_ecmo.has(name) or not exempt.has(name)),
      )

      for ward in wards {
        for name in exempt {
          ward.exempt(name, february(day), from: february(day), kind: kind)
        }

        for name in offers { ward.volunteer(shift(day), name, kind) }
      }

      for _ in 0..=rng.below(2) {
        count = 1 + rng.below(2)
        made = wards.map(ward => ward.select(shift(day), count, kind))
        expect names(made[1], "going") == names(made[0], "going")
        for name in names(made[0], "going") {
          verb = if rng.below(4) == 0 { "cancel" } else { "complete" }
          for at, ward in wards { expect ward.settle(made[at], name, verb).status() == 200 }
        }

        expect standings(wards[1], kind) == standings(wards[0], kind)
      }
    }

    for name in team {
      expect wards[1].dated_events(name) == wards[0].dated_events(name)
    }
  })
}

// Three units have the same rosters, offers and exemptions. The first makes selections of one, the
// second sends the same nurses by hand, and the third logs them all at the end, latest shift first.
test "the same turns are waived, however a colleague's turn is recorded" (
  counts_turns: Bool,
  is_shared: Bool,
  seed: u32,
) with scenarios {
  set_time_limit(5m)
  var rng = random.new(seed)
  with_server(() => {
    team = ["ann", "bo", "cy", "di", "ed"]
    wards = ["mia", "yan", "zed"].map(manager => ward_of(team, manager: manager))
    order = if counts_turns { "fewest_recent" } else { "longest_ago" }
    recent_days = 1 + rng.below(20)
    for ward in wards { ward.set_turn_rules(order, recent_days, is_shared) }

    shifts = List.filled_by(20, at => shift(at + 1))
    var log = List<(Str, Str, Str)>()
    for day in 1..=20 {
      exempt = team.filter(_ => rng.below(3) == 0)
      covered = [none, some("float"), some("stay_home")][rng.below(3)]
      working = team.filter(_ => rng.below(5) > 0)
      offers = working.filter(name => not exempt.has(name) and rng.below(8) == 0)
      for ward in wards {
        ward.schedule(shift(day), working)
        for name in exempt {
          ward.exempt(name, february(day), from: february(day), kind: covered)
        }

        for name in offers { ward.volunteer(shift(day), name) }
      }

      var given = List<(Str, Str, Str)>()
      for _ in 0..=rng.below(3) {
        kind = ["float", "float", "stay_home"][rng.below(3)]
        made = wards[0].select(shift(day), 1, kind)
        going = names(made, "going")
        if going.is_empty() {
          expect wards[0].cancel_selection(made).status() == 200
          continue
        }

        name = team[team.find_where(one => going.has(one)) else panic("they're on the team")]
        expect wards[1].give(shift(day), name, kind).status() == 201
        given.push((name, shifts[day - 1], kind))
      }

      log = given + log
    }

    expect wards[2].log(log).status() == 201
    for name in team {
      waived =
        wards.map(ward => ward.dated_events(name).filter(event => event.starts_with("waived")))
      expect waived[1] == waived[0] and waived[2] == waived[0]
    }
  })
}
