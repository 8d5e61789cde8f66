import tasks
import server/scenarios
import ../helpers { icu, names, refusal, today, tomorrow, who_goes_and_why, with_server }

test "a selection returns names, and a reason for each skip" with scenarios {
  with_server(() => {
    ward = icu()
    ward.exempt("bo", "2027-03-01")
    reply = ward.select(today, 2)
    expect names(reply, "going") == ["cy", "di"] and reply.int_at("unfilled") == 0
    expect reply.text_at("going.0.reason") == "next_in_line"
    expect reply.json_at("skipped.0")
      == "\{\"id\":\"{ward.id("ann")}\","
        + `"name":"ann","reason":"essential","skills":["ecmo"],"owes_turn":true}`
    expect reply.json_at("skipped.1")
      == "\{\"id\":\"{ward.id("bo")}\","
        + `"name":"bo","reason":"exempt","skills":[],"owes_turn":false}`

    shift = ward.client.get(ward.shift_path(today))
    expect names(shift, "present") == ["ann", "bo", "ed"]
    saved = ward.client.get("{ward.path}/selections/{shift.text_at("selections.0")}")
    expect saved.json_at("skipped") == reply.json_at("skipped")
  })
}

test "the essential nurse goes once they can be spared, and the exempt one doesn't catch up"
    with scenarios {
  with_server(() => {
    var ward = icu()
    ward.set_turn_rules(order: each("longest_ago", "fewest_recent"))
    ward.exempt("bo", "2027-03-01")
    expect names(ward.select(today, 1), "going") == ["cy"]

    ward.hire("flo", ["ecmo"])
    ward.schedule(tomorrow, ["flo", "ed", "di", "cy", "bo", "ann"])
    reply = ward.select(tomorrow, 4)
    expect names(reply, "going") == ["ann", "di", "ed", "bo"] and names(reply, "skipped") == ["flo"]
    expect reply.text_at("going.0.reason") == "owed_turn"
  })
}

test "a second selection counts only those who are still there" with scenarios {
  with_server(() => {
    ward = icu()
    ward.require_skill("vent", 1)
    expect names(ward.select(today, 2), "going") == ["ann", "bo"]

    reply = ward.select(today, 3, "stay_home")
    expect names(reply, "going") == ["cy", "ed"] and names(reply, "skipped") == ["di"]
    expect reply.int_at("unfilled") == 1
  })
}

test "an essential nurse owes the turn even if nobody can go instead" with scenarios {
  with_server(() => {
    ward = icu()
    ward.schedule(today, ["ann"])
    expect ward.select(today, 1).int_at("unfilled") == 1
    order = ward.order(tomorrow)
    expect order.text_at("order.0.standing.owes_since.date") == "2027-03-01"
  })
}

test "charge nurses who select at the same moment can't empty a skill between them" with scenarios {
  with_server(() => {
    ward = icu()
    ward.require_skill("vent", 1)
    replies = simulate(only: [], () => tasks.map_index(3, _ => ward.select(today, 2)))
    expect replies.flat_map(reply => names(reply, "going")).sorted() == ["ann", "bo", "cy", "ed"]
    expect names(ward.client.get(ward.shift_path(today)), "present") == ["di"]
  })
}

test "a selection needs a charge nurse, and a roster that's near and not already short"
    with scenarios {
  with_server(() => {
    var ward = icu()
    (path, one) = ("{ward.shift_path(today)}/selections", `{"kind":"float","count":1}`)
    expect ward.hire_user("flo").post(path, one).status() == 403
    expect ward.hire_user("cat", "charge").post(path, one).status() == 201
    expect ward.select(today, 0).status() == 400 and ward.select(tomorrow, 1).status() == 404

    ward.schedule("2027-03-03/day", ["ann", "bo"])
    expect refusal(ward.select("2027-03-03/day", 1)) == "409 too_early"
    ward.schedule(tomorrow, ["bo", "cy"])
    expect refusal(ward.select(tomorrow, 1)) == "409 below_minimum"
  })
}

test "a nurse who has been sent away stays on the roster" with scenarios {
  with_server(() => {
    ward = icu()
    expect names(ward.select(today, 1), "going") == ["bo"]
    expect refusal(ward.client.put(ward.shift_path(today), ward.roster_of(["ann", "cy"])))
      == "409 has_turn"
  })
}

test "a debt from tomorrow's selection is paid by one turn today" with scenarios {
  with_server(() => {
    var ward = icu()
    ward.hire("flo", ["ecmo"])
    ward.schedule(tomorrow, ["ann", "bo"])
    expect names(ward.select(tomorrow, 1), "skipped") == ["ann"]

    going = [today, "2027-03-01/evening", "2027-03-01/night", "2027-03-02/evening"].map(shift => {
      ward.schedule(shift, ["ann", "cy", "di", "ed", "flo"])
      who_goes_and_why(ward.select(shift, 1))
    })

    expect going == ["ann owed_turn", "cy next_in_line", "di next_in_line", "ed next_in_line"]
  })
}

test "a turn that's entered for a shift long ago pays a debt, until it's canceled" with scenarios {
  with_server(() => {
    var ward = icu()
    ward.hire("flo", ["ecmo"])
    (june, may) = ("2026-06-01/day", "2026-05-01/day")
    for shift in [june, may] { ward.schedule(shift, ["ann", "flo"]) }
    expect names(ward.select(june, 1), "going") == ["ann"]
    expect names(ward.select(today, 5), "skipped") == ["ann"]

    paying = ward.select(may, 1)
    expect paying.text_at("going.0.reason") == "owed_turn"
    expect not ward.order(tomorrow).contains("owes_since")
    _ = ward.settle(paying, "ann", "cancel")
    expect ward.order(tomorrow).text_at("order.0.standing.owes_since.date") == "2027-03-01"
  })
}
