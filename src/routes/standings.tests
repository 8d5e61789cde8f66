import server/scenarios { Reply }
import ../helpers { days_ago, icu, names, today, tomorrow, ward_of_four, with_server }

test "a selection gives tomorrow's likely order, from the whole staff until there's a roster"
    with scenarios {
  with_server(() => {
    ward = icu()
    reply = ward.select(today, 1)
    expect reply.json_at("tomorrow.shift") == `{"date":"2027-03-02","period":"day"}`
    expect reply.text_at("tomorrow.based_on") == "all_staff"
    expect names(reply, "tomorrow.order") == ["ann", "cy", "di", "ed", "bo"]
    expect reply.text_at("tomorrow.order.0.likely_skip") == "essential"
    expect reply.text_at("tomorrow.order.0.standing.owes_since.date") == "2027-03-01"

    ward.schedule(tomorrow, ["ann", "bo", "cy", "ed"])
    ward.exempt("ed", "2027-03-02")
    later = ward.select(today, 1)
    expect later.text_at("tomorrow.based_on") == "roster"
    expect names(later, "tomorrow.order") == ["ann", "ed", "bo", "cy"]
    expect later.text_at("tomorrow.order.1.likely_skip") == "exempt"
    expect names(ward.select(tomorrow, 1), "going") == ["bo"]
  })
}

test "a float counts once however often it's completed, and a canceled one doesn't" with scenarios {
  with_server(() => {
    ward = icu()
    first = ward.select(today, 2)
    for _ in 0..3 { _ = ward.settle(first, "bo", "complete") }
    _ = ward.settle(first, "cy", "cancel")

    floats = ward.order(tomorrow)
    expect names(floats, "order") == ["ann", "cy", "di", "ed", "bo"]
    expect floats.json_at("order.1.standing") == `{"completed":0,"assigned":0,"waived":0}`
    expect floats.int_at("order.4.standing.completed") == 1
    expect names(ward.order(tomorrow, "stay_home"), "order") == ["ann", "bo", "cy", "di", "ed"]
  })
}

test "a nurse's history has the latest shift first" with scenarios {
  with_server(() => {
    ward = icu()
    ward.schedule(tomorrow, ["ann", "bo"])
    _ = ward.settle(ward.select(today, 1), "bo", "complete")
    _ = ward.select(tomorrow, 1)
    history = ward.history("bo")
    expect history.int_at("history.size") == 2 and history.text_at("history.0.event") == "assigned"
    expect history.text_at("history.1.event") == "completed"
  })
}

fn shifts_in(page: Reply) -> List<Text> {
  List.filled_by(page.int_at("history.size"), at => {
    "{page.text_at("history.{at}.shift.date")}/{page.text_at("history.{at}.shift.period")}"
  })
}

test "a long history comes in pages of 100" with scenarios {
  with_server(() => {
    (mia, _, _) = ward_of_four()
    logged = List.filled_by(150, at => days_ago(at + 1))
    expect mia.log(logged.map(shift => ("bo", shift[..], "float"))).status() == 201

    first = mia.history("bo")
    expect shifts_in(first) == logged[..100]
    second = mia.client.get("{mia.staff_path("bo")}/history?from={first.text_at("next")}")
    expect shifts_in(second) == logged[100..] and not second.body.contains(`"next"`)
  })
}
