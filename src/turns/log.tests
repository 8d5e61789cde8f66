import json
import tasks
import server/scenarios { Reply, hour, wait }
import ../helpers {
  days_ago, four_nurses, icu, names, refusal, today, ward_of_four, with_server, yesterday,
}

// Such as "409 has_turn turns[0]".
fn bad_entry(reply: Reply) -> Text { "{refusal(reply)} {reply.text_at("field")}" }

test "a unit starts from its paper log" with scenarios {
  with_server(() => {
    (mia, _, bo) = ward_of_four()
    shifts = [3, 10, 200].map(days_ago)
    entries: List<(Str, Str, Str)> = [
      ("ann", shifts[0], "float"),
      ("bo", shifts[1], "float"),
      ("cy", shifts[2], "float"),
    ]
    reply = mia.log(entries)
    expect reply.status() == 201 and reply.int_at("turns.size") == 3
    for at, (name, _, _) in entries {
      turn = bo.client.get(bo.manual_turn_path(reply.text_at("turns.{at}.id")))
      expect turn.body == reply.json_at("turns.{at}") and turn.text_at("nurse.name") == name
      expect turn.text_at("status") == "completed" and turn.text_at("source") == "log"
      expect turn.text_at("note") == "From paper" and turn.json_at("passed_over") == "[]"
    }

    order = mia.order(today)
    expect names(order, "order") == ["di", "cy", "bo", "ann"]
    expect List.filled_by(4, at => order.int_at("order.{at}.standing.completed")) == [0, 0, 1, 1]
    expect mia.client.get(mia.shift_path(days_ago(3))).status() == 404
    expect bad_entry(mia.log(entries)) == "409 has_turn turns[0]"
  })
}

test "the first bad entry refuses the whole log" with scenarios {
  with_server(() => {
    (mia, cat, _) = ward_of_four()
    past = days_ago(5)
    expect bad_entry(mia.log([("bo", past, "float"), ("cy", today, "float")]))
      == "409 too_early turns[1]"
    expect bad_entry(mia.log([("bo", past, "float"), ("bo", past, "stay_home")]))
      == "409 has_turn turns[1]"
    expect mia.history("bo").json_at("history") == "[]"
    expect bad_entry(mia.log([("cy", days_ago(731), "float")])) == "409 too_old turns[0]"
    expect cat.log([("cy", days_ago(730), "float")]).status() == 403
    expect mia.log([("cy", days_ago(730), "float")]).status() == 201
  })
}

test "an entry gets the first refusal that applies" with scenarios {
  with_server(() => {
    (mia, _, _) = ward_of_four()
    expect mia.log([("di", yesterday, "float"), ("bo", yesterday, "float")]).status() == 201
    for name in four_nurses {
      mia.exempt(name, "2027-02-28", from: "2027-02-28", kind: "float")
    }

    mia.dismiss("di")

    entries: List<(Str, Str, Str)> = [
      ("di", "9999-12-31/day", "float"),
      ("di", "0001-01-01/day", "float"),
      ("di", yesterday, "float"),
      ("bo", yesterday, "float"),
      ("cy", yesterday, "float"),
    ]

    refusals = ["409 too_early", "409 too_old", "400 unknown_nurse", "409 has_turn", "409 exempt"]
    for at, expected in refusals {
      expect bad_entry(mia.log(entries[at..])) == "{expected} turns[0]"
    }

    expect mia.log([("cy", yesterday, "stay_home")]).status() == 201
  })
}

test "a log has a note and 1 to 200 entries" with scenarios {
  with_server(() => {
    (mia, _, _) = ward_of_four()
    shifts = List.filled_by(201, at => days_ago(at + 1))
    entries: List<(Str, Str, Str)> = shifts.map(shift => ("bo", shift[..], "float"))
    for reply in [mia.log([]), mia.log(entries), mia.log(entries[..1], " ")] {
      expect reply.status() == 400
    }

    expect mia.log(entries[..200]).int_at("turns.size") == 200
  })
}

test "today begins at midnight in the unit's time zone" with scenarios {
  with_server(() => {
    ward = icu()
    wait(20 * hour)  // It's March 2 in UTC, and 11 at night in Chicago.
    expect refusal(ward.log([("bo", today, "float")])) == "409 too_early"
    wait(hour)
    expect ward.log([("bo", today, "float")]).status() == 201
  })
}

test "a logged turn pays no later skip, and may leave its shift short until it's voided"
    with scenarios {
  with_server(() => {
    (mia, _, _) = ward_of_four()
    past = days_ago(5)
    mia.schedule(past, four_nurses)
    expect names(mia.select(past, 1), "going") == ["bo"] and mia.owes_since("ann") == "2027-02-24"
    expect mia.log([("ann", days_ago(6), "float")]).status() == 201
    expect mia.owes_since("ann") == "2027-02-24"

    id = mia.log([("ann", past, "float")]).text_at("turns.0.id")
    expect mia.owes_since("ann") is none
    shift = mia.client.get(mia.shift_path(past))
    expect shift.text_at("shortfalls.0.skill") == "ecmo"
      and shift.json_at("turns") == json.encode([id])
    expect mia.settle_turn(id, "complete").status() == 200
    expect refusal(mia.settle_turn(id, "cancel")) == "409 already_completed"

    expect mia.void(mia.manual_turn_path(id)).text_at("status") == "canceled"
    expect mia.client.get(mia.shift_path(past)).json_at("shortfalls") == "[]"
    expect mia.owes_since("ann") == "2027-02-24"
    order = mia.order(today)
    expect order.text_at("order.0.name") == "ann"
      and order.int_at("order.0.standing.completed") == 1
  })
}

test "a logged turn holds on a roster that's entered later" with scenarios {
  with_server(() => {
    (mia, _, _) = ward_of_four()
    expect mia.log([("bo", yesterday, "stay_home")]).status() == 201
    mia.schedule(yesterday, ["ann", "cy", "di"])
    expect refusal(mia.swap(yesterday, "ann", each("bo", "cat"))) == "409 below_minimum"

    expect names(mia.swap(yesterday, "di", "bo"), "shifts.0.present") == ["ann", "cy"]
    expect refusal(mia.give(yesterday, "bo")) == "409 has_turn"
    expect names(mia.select(yesterday, 2), "going") == ["cy"]
    expect refusal(mia.client.put(mia.shift_path(yesterday), mia.roster_of(["ann", "cy"])))
      == "409 has_turn"
  })
}

test "a selection, a turn by hand and a log at once give a nurse one turn" with scenarios {
  with_server(() => {
    (mia, cat, _) = ward_of_four()
    mia.schedule(yesterday, ["ann", "bo"])
    _ = simulate(only: [], () => tasks.map_index(3, at => match at {
      0 => cat.select(yesterday, 1)
      1 => cat.give(yesterday, "bo", "stay_home")
      else => mia.log([("bo", yesterday, "float")])
    }))

    expect mia.history("bo").int_at("history.size") == 1
  })
}

test "a log that would pass a shift's 200 turns is refused whole, and names no entry"
    with scenarios {
  with_server(() => {
    (mia, _, _) = ward_of_four()
    mia.schedule(yesterday, four_nurses)
    for _ in 0..199 {
      expect mia.settle_turn(mia.give(yesterday, "cy").text_at("id"), "cancel").status() == 200
    }

    refused = mia.log([("bo", yesterday, "float"), ("di", yesterday, "float")])
    expect refusal(refused) == "409 conflict" and not refused.body.contains(`"field"`)
    expect mia.events("bo").is_empty()
    expect mia.log([("bo", yesterday, "float")]).status() == 201
  })
}
