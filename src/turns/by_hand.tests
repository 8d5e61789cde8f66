import json
import tasks
import server/scenarios { start }
import ../helpers {
  four_nurses, names, refusal, today, tomorrow, ward_of_four, with_server, yesterday,
}

test "a turn by hand goes out of order, and counts like any other" with scenarios {
  with_server(() => {
    (mia, cat, bo) = ward_of_four()
    turn = cat.give(today, "cy", note: "NICU asked for her")
    id = turn.text_at("id")
    expect turn.status() == 201 and turn.text_at("status") == "assigned"
    expect turn.text_at("source") == "by_hand" and names(turn, "passed_over") == ["ann", "bo"]

    shift = mia.client.get(mia.shift_path(today))
    expect shift.json_at("turns") == json.encode([id])
      and names(shift, "present") == ["ann", "bo", "di"]
    expect mia.history("ann").json_at("history") == "[]"
    expect mia.history("cy").json_at("history")
      == `[{"shift":{"date":"2027-03-01","period":"day"},"kind":"float","event":"assigned","turn":"ID"}]`.replace(
        "ID",
        id,
      )

    expect refusal(cat.give(today, "cy", "stay_home")) == "409 has_turn"
    expect refusal(cat.client.put(cat.shift_path(today), cat.roster_of(["ann", "bo", "di"])))
      == "409 has_turn"
    expect refusal(cat.offer(today, "cy")) == "409 has_turn"

    for _ in 0..2 {
      expect cat.settle_turn(id, "complete").text_at("status") == "completed"
    }

    expect refusal(cat.settle_turn(id, "cancel")) == "409 already_completed"
    order = mia.order(tomorrow)
    expect order.text_at("order.4.name") == "cy" and order.int_at("order.4.standing.completed") == 1

    start([])
    shown = bo.client.get(bo.manual_turn_path(id))
    expect shown.text_at("note") == "NICU asked for her" and shown.text_at("made_by.name") == "cat"
    expect shown.text_at("nurse.id") == mia.id("cy")
      and shown.text_at("made_at") == turn.text_at("made_at")
  })
}

test "a turn by hand can't take a scarce skill, or a nurse who is exempt or absent" with scenarios {
  with_server(() => {
    (mia, cat, bo) = ward_of_four()
    mia.exempt("di", "2027-03-01")
    expect refusal(cat.give(today, "ann")) == "409 below_minimum"
    expect refusal(cat.give(today, "di")) == "409 exempt"
    expect refusal(cat.give(today, "cat")) == "409 not_on_roster"
    expect cat.give(today, "cy", note: " ").status() == 400 and bo.give(today, "cy").status() == 403
    expect mia.client.get(mia.shift_path(today)).json_at("turns") == "[]"

    minimums = `{"minimums":[{"skill":"ecmo","count":1},{"skill":"crrt","count":1}]}`
    expect mia.client.patch(mia.path, minimums).status() == 200
    expect refusal(cat.select(today, 1)) == "409 below_minimum"
    expect cat.give(today, "bo").status() == 201
  })
}

test "a turn by hand gets the first refusal that applies" with scenarios {
  with_server(() => {
    (mia, cat, _) = ward_of_four()
    day_after = "2027-03-03/day"
    mia.dismiss("di")
    expect cat.give(day_after, "di").status() == 404
    mia.schedule(day_after, ["ann"])
    expect refusal(cat.give(day_after, "di")) == "409 too_early"
    expect refusal(cat.give(today, "di")) == "400 unknown_nurse"

    expect cat.give(today, "bo", "stay_home").status() == 201
    for name in ["cat", "bo", "ann"] { mia.exempt(name, "2027-03-01", kind: "float") }
    expect ["cat", "bo", "ann"].map(name => refusal(cat.give(today, name)))
      == ["409 not_on_roster", "409 has_turn", "409 exempt"]
  })
}

test "a note has 1 to 200 characters, and isn't blank" with scenarios {
  with_server(() => {
    (_, cat, _) = ward_of_four()
    for note in ["", "\u{a0}\n", "é".repeat(201)] {
      expect cat.give(today, "bo", note: note).status() == 400
    }

    expect cat.give(today, "bo", note: "é".repeat(200)).status() == 201
  })
}

test "two charge nurses at once can't send the same nurse, or both who have a skill"
    with scenarios {
  with_server(() => {
    (mia, cat, _) = ward_of_four()
    mia.set_skills("di", ["ecmo"])
    other = each("ann", "di")
    statuses = simulate(only: [], () => tasks.map_index(2, at => {
      if at == 0 {
        cat.give(today, "ann").status()
      } else {
        mia.give(today, other, "stay_home").status()
      }
    }))

    expect statuses.sorted() == [201, 409]
  })
}

test "a turn by hand pays a debt until it's canceled" with scenarios {
  with_server(() => {
    (mia, cat, _) = ward_of_four()
    mia.schedule(yesterday, four_nurses)
    expect names(cat.select(yesterday, 1), "going") == ["bo"]
      and mia.owes_since("ann") == "2027-02-28"
    mia.set_skills("di", ["ecmo"])

    turn = cat.give(today, "ann")
    expect turn.json_at("passed_over") == "[]"
    order = mia.order(tomorrow)
    expect order.text_at("order.4.name") == "ann" and not order.contains("owes_since")

    id = turn.text_at("id")
    for _ in 0..2 {
      expect cat.settle_turn(id, "cancel").text_at("status") == "canceled"
    }

    expect refusal(cat.settle_turn(id, "complete")) == "409 already_canceled"
    expect names(mia.client.get(mia.shift_path(today)), "present") == ["ann", "bo", "cy", "di"]
    expect mia.owes_since("ann") == "2027-02-28"
  })
}

test "a selection's id isn't a turn's, nor a turn's a selection's" with scenarios {
  with_server(() => {
    (_, cat, _) = ward_of_four()
    (made, turn) = (cat.select(today, 1), cat.give(today, "di"))
    verb = each("complete", "cancel")
    expect cat.settle_turn(made.text_at("id"), verb).status() == 404
    expect cat.settle(turn, "di", verb).status() == 404
  })
}

test "a shift has at most 200 turns, counting canceled ones" with scenarios {
  with_server(() => {
    (_, cat, _) = ward_of_four()
    ids = List.filled_by(200, _ => {
      cat.settle_turn(cat.give(today, "bo").text_at("id"), "cancel").text_at("id")
    })

    expect refusal(cat.give(today, "bo")) == "409 conflict"
    expect cat.client.get(cat.shift_path(today)).json_at("turns") == json.encode(ids)
  })
}
