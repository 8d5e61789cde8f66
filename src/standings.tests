import server/scenarios
import ./helpers { icu, names, today, tomorrow, with_server }

test "a selection gives tomorrow's likely order, from the whole staff until there's a roster"
    with scenarios {
  with_server(() => {
    ward = icu()
    reply = ward.select(today, 1)
    expect reply.json_at("tomorrow.shift") == `{"date":"2027-03-02","period":"day"}`
    expect reply.text_at("tomorrow.based_on") == "all_staff"
    expect names(reply, "tomorrow.order") == ["ann", "cy", "di", "ed", "bo"]
    expect reply.text_at("tomorrow.order.0.likely_skip") == "essential"
    expect reply.text_at("tomorrow.order.0.standing.owes_since.date") == "2027-03-01"

    ward.schedule(tomorrow, ["ann", "bo", "cy", "ed"])
    ward.exempt("ed", "2027-03-02")
    later = ward.select(today, 1)
    expect later.text_at("tomorrow.based_on") == "roster"
    expect names(later, "tomorrow.order") == ["ann", "ed", "bo", "cy"]
    expect later.text_at("tomorrow.order.1.likely_skip") == "exempt"
    expect names(ward.select(tomorrow, 1), "going") == ["bo"]
  })
}

test "a float counts once however often it's completed, and a canceled one doesn't" with scenarios {
  with_server(() => {
    ward = icu()
    first = ward.select(today, 2)
    for _ in 0..3 { _ = ward.settle(first, "bo", "complete") }
    _ = ward.settle(first, "cy", "cancel")

    floats = ward.order(tomorrow)
    expect names(floats, "order") == ["ann", "cy", "di", "ed", "bo"]
    expect floats.json_at("order.1.standing") == `{"completed":0,"assigned":0,"waived":0}`
    expect floats.int_at("order.4.standing.completed") == 1
    expect names(ward.order(tomorrow, "stay_home"), "order") == ["ann", "bo", "cy", "di", "ed"]
  })
}

test "a nurse's history has the latest shift first" with scenarios {
  with_server(() => {
    ward = icu()
    ward.schedule(tomorrow, ["ann", "bo"])
    _ = ward.settle(ward.select(today, 1), "bo", "complete")
    _ = ward.select(tomorrow, 1)
    history = ward.client.get("{ward.path}/staff/{ward.id("bo")}/history")
    expect history.int_at("history.size") == 2 and history.text_at("history.0.event") == "assigned"
    expect history.text_at("history.1.event") == "completed"
  })
}
