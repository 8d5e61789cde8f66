// Nurses who are exempt, and aren't on the roster. Days are numbered from 2027-02-01, so they're
// all in the past.
import json
import server/scenarios { Reply }
import ./helpers { names, new_ward, with_server, Ward }

fn date(day: Int) -> Text { "2027-02-{day.zero_pad(2)}" }
fn shift(day: Int) -> Text { "{date(day)}/day" }

// The nurses are added in this order. Any in `with_ecmo` have that skill, which is then required.
fn ward_of(nurses: [Str], order: Str = "fewest_recent", with_ecmo: [Str] = []) -> Ward {
  var ward = new_ward()
  rules = json.object().object("turn_rules", json.object().put("order", order)).finish()
  expect ward.manager.patch(ward.path, rules).status() == 200
  for name in nurses {
    ward.hire(name, if with_ecmo.has(name) { ["ecmo"] } else { [] })
  }

  if not with_ecmo.is_empty() { ward.require_skill("ecmo", 1) }
  ward
}

// Floats one nurse from this roster, and returns their name once the turn is completed.
fn float_one(ward: Ward, day: Int, roster: [Str]) -> Text {
  ward.schedule(shift(day), roster)
  made = ward.select(shift(day), 1)
  name = made.text_at("going.0.name")
  expect ward.settle(made, name, "complete").status() == 200
  name
}

fn history(ward: Ward, name: Str) -> Reply {
  ward.manager.get("{ward.path}/staff/{ward.id(name)}/history")
}

// The nurse's history, oldest first, with entries such as "waived 2027-02-01".
fn events(ward: Ward, name: Str) -> List<Text> {
  reply = history(ward, name)
  List
    .filled_by(reply.int_at("history.size"), at => {
      "{reply.text_at("history.{at}.event")} {reply.text_at("history.{at}.shift.date")}"
    })
    .reversed()
}

fn waived_on(days: [Int]) -> List<Text> { days.map(day => "waived {date(day)}") }

const everyone: [Str] = ["ann", "bo", "cy", "di"]

test "a nurse who is back from exempt leave rejoins an even rotation" with scenarios {
  with_server(() => {
    ward = ward_of(everyone)
    ward.exempt("ann", date(18), from: date(1))
    for day in 1..=18 { _ = float_one(ward, day, ["bo", "cy", "di"]) }
    during_leave = events(ward, "ann")

    expect List.filled_by(6, at => float_one(ward, 19 + at, everyone))
      == ["ann", "bo", "cy", "di", "ann", "bo"]
    expect during_leave == waived_on([1, 4, 7, 10, 13, 16])
  })
}

test "a nurse who was absent without an exemption catches up" with scenarios {
  with_server(() => {
    ward = ward_of(everyone)
    for day in 1..=18 { _ = float_one(ward, day, ["bo", "cy", "di"]) }
    expect events(ward, "ann").is_empty()
    for day in 19..=24 { expect float_one(ward, day, everyone) == "ann" }
  })
}

test "a turn that's waived on leave moves the nurse back under longest_ago" with scenarios {
  with_server(() => {
    ward = ward_of(everyone, "longest_ago")
    ward.exempt("ann", date(1), from: date(1))
    expect float_one(ward, 1, ["bo", "cy", "di"]) == "bo"
    expect float_one(ward, 2, everyone) == "cy"
  })
}

test "a nurse on leave isn't present, and canceling undoes their waived turn" with scenarios {
  with_server(() => {
    ward = ward_of(["ann", "bo", "cy"], with_ecmo: ["ann", "bo"])
    ward.exempt("ann", date(1), from: date(1))
    ward.schedule(shift(1), ["bo", "cy"])
    made = ward.select(shift(1), 1)
    expect names(made, "going") == ["cy"] and names(made, "skipped") == ["bo"]
    expect made.text_at("skipped.0.reason") == "essential"
      and made.json_at("skipped.0.owes_turn") == "true"
    expect events(ward, "ann") == waived_on([1])
    expect history(ward, "ann").text_at("history.0.selection") == made.text_at("id")

    expect ward.settle(made, "cy", "cancel").status() == 200
    expect events(ward, "ann").is_empty()
    line = ward.manager.get("{ward.shift(shift(1))}/order/float")
    expect names(line, "order") == ["bo", "cy"]
    expect line.json_at("order.0.standing") == `{"completed":0,"assigned":0,"waived":0}`
  })
}

test "a nurse on leave who is last in line has a turn waived only if places are unfilled"
    with scenarios {
  with_server(() => {
    ward = ward_of(["bo", "cy", "ann"])
    ward.exempt("ann", date(1), from: date(1))
    expect float_one(ward, 1, ["bo", "cy"]) == "bo" and events(ward, "ann").is_empty()

    second = ward.select(shift(1), 2)
    expect names(second, "going") == ["cy"] and names(second, "skipped").is_empty()
    expect second.int_at("unfilled") == 1 and events(ward, "ann") == waived_on([1])
  })
}

test "nothing is waived for the other kind of turn, or when a volunteer goes" with scenarios {
  with_server(() => {
    ward = ward_of(["ann", "bo", "cy"])
    ward.exempt("ann", date(1), from: date(1), kind: "stay_home")
    expect float_one(ward, 1, ["bo", "cy"]) == "bo"

    ward.exempt("ann", date(2), from: date(2))
    ward.schedule(shift(2), ["bo", "cy"])
    offer = "{ward.shift(shift(2))}/volunteers/float/{ward.id("cy")}"
    expect ward.manager.put(offer, "").status() == 204
    expect float_one(ward, 2, ["bo", "cy"]) == "cy" and events(ward, "ann").is_empty()
  })
}

test "a turn that's waived on leave pays no earlier debt" with scenarios {
  with_server(() => {
    ward = ward_of(["ann", "bo", "cy"], with_ecmo: ["ann"])
    expect float_one(ward, 1, ["ann", "bo"]) == "bo"

    expect ward.manager.patch(ward.path, `{"minimums":[]}`).status() == 200
    ward.exempt("ann", date(2), from: date(2))
    expect float_one(ward, 2, ["bo", "cy"]) == "cy"
    expect events(ward, "ann") == ["deferred {date(1)}", "waived {date(2)}"]

    ward.schedule(shift(3), ["ann", "bo", "cy"])
    made = ward.select(shift(3), 1)
    expect names(made, "going") == ["ann"] and made.text_at("going.0.reason") == "owed_turn"
  })
}
