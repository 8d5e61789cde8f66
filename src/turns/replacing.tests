import json
import tasks
import server/scenarios { Reply, start }
import ../helpers {
  four_nurses, icu, names, refusal, today, tomorrow, ward_of_four, with_server, yesterday, Ward,
}

// Such as "bo canceled".
fn going(reply: Reply) -> List<Text> {
  List.filled_by(reply.int_at("going.size"), at => {
    "{reply.text_at("going.{at}.name")} {reply.text_at("going.{at}.status")}"
  })
}

test "a turn passes to the next nurse, and the first keeps their place" with scenarios {
  with_server(() => {
    (_, cat, bo) = ward_of_four()
    made = cat.select(today, 1)
    expect going(made) == ["bo assigned"] and names(made, "skipped") == ["ann"]
    anns_place = cat.order(today).json_at("order.0")

    reply = cat.replace(made, "bo", "NICU won't take him")
    expect reply.status() == 200 and going(reply) == ["bo canceled", "cy assigned"]
    expect reply.text_at("going.1.reason") == "next_in_line"
    for (field, name) in [("nurse", "bo"), ("by", "cat")] {
      expect reply.json_at("going.1.replaces.{field}")
        == json.object().put("id", cat.id(name)).put("name", name).finish()
    }

    expect reply.text_at("going.1.replaces.note") == "NICU won't take him"
    expect reply.text_at("going.1.replaces.at").starts_with("2027-03-01T")
    expect not reply.json_at("going.0").contains("replaces")
    expect reply.int_at("count") == 1 and reply.int_at("unfilled") == 0
    expect reply.json_at("canceled") == "false"
      and reply.json_at("skipped") == made.json_at("skipped")

    expect names(cat.order(today), "order") == ["ann", "bo", "di"]
    expect cat.order(today).json_at("order.0") == anns_place
    expect cat.events("cy") == ["assigned"]
    expect cat.history("cy").text_at("history.0.selection") == made.text_at("id")

    start([])
    expect bo.client.get(bo.selection_path(made)).body == reply.body
  })
}

test "a turn passes down the line until nobody is left" with scenarios {
  with_server(() => {
    (_, cat, _) = ward_of_four()
    made = cat.select(today, 1)
    expect going(cat.replace(made, "bo")) == ["bo canceled", "cy assigned"]
    last = cat.replace(made, "cy")
    expect going(last) == ["bo canceled", "cy canceled", "di assigned"]
    expect refusal(cat.replace(made, "di")) == "409 no_replacement"
    expect cat.client.get(cat.selection_path(made)).body == last.body
    expect cat.settle(made, "di", "cancel").json_at("canceled") == "true"
    expect refusal(cat.replace(made, "di")) == "409 already_canceled"
  })
}

test "someone who has volunteered since the selection is next" with scenarios {
  with_server(() => {
    (_, cat, _) = ward_of_four()
    made = cat.select(today, 1)
    cat.volunteer(today, "di")
    reply = cat.replace(made, "bo")
    expect going(reply) == ["bo canceled", "di assigned"]
    expect reply.text_at("going.1.reason") == "volunteered" and cat.events("cy").is_empty()
  })
}

test "only an assigned turn is replaced, by a charge nurse and with a note" with scenarios {
  with_server(() => {
    (_, cat, bo) = ward_of_four()
    made = cat.select(today, 2)
    expect going(cat.settle(made, "cy", "complete")) == ["bo assigned", "cy completed"]
    expect refusal(cat.replace(made, "cy")) == "409 already_completed"
    for name in ["di", "ann"] { expect cat.replace(made, name).status() == 404 }
    expect cat.replace(made, "bo", " ").status() == 400
    expect cat.replace(made, "bo", "x".repeat(201)).status() == 400
    expect cat.client.post("{cat.selected_turn_path(made, "bo")}/replace", `{}`).status() == 400
    expect bo.replace(made, "bo").status() == 403

    reply = cat.replace(made, "bo")
    expect going(reply) == ["bo canceled", "cy completed", "di assigned"]
    expect reply.int_at("count") == 2 and reply.int_at("unfilled") == 0
    expect refusal(cat.replace(made, "bo")) == "409 already_canceled"
  })
}

test "a nurse who is replaced on an owed turn owes it again" with scenarios {
  with_server(() => {
    (mia, cat, _) = ward_of_four()
    cat.schedule(yesterday, four_nurses)
    expect going(cat.select(yesterday, 1)) == ["bo assigned"]
      and cat.owes_since("ann") == "2027-02-28"
    mia.set_skills("di", ["ecmo"])
    made = cat.select(today, 1)
    expect going(made) == ["ann assigned"] and made.text_at("going.0.reason") == "owed_turn"
    expect going(cat.replace(made, "ann")) == ["ann canceled", "cy assigned"]
    expect names(cat.order(today), "order") == ["ann", "di", "bo"]
    expect cat.owes_since("ann") == "2027-02-28"
  })
}

test "a replacement's turn counts once, and voiding it cancels the selection" with scenarios {
  with_server(() => {
    (mia, cat, _) = ward_of_four()
    at_first = cat.order(today)
    made = cat.select(today, 1)
    expect going(cat.replace(made, "bo")) == ["bo canceled", "cy assigned"]
    for _ in 0..2 { expect cat.settle(made, "cy", "complete").status() == 200 }
    order = cat.order(tomorrow)
    expect names(order, "order") == ["ann", "bo", "di", "cat", "cy"]
    expect order.int_at("order.4.standing.completed") == 1
    expect order.json_at("order.1.standing") == `{"completed":0,"assigned":0,"waived":0}`

    expect mia.void(mia.selected_turn_path(made, "cy")).json_at("canceled") == "true"
    expect names(at_first, "order") == ["ann", "bo", "cy", "di"]
      and cat.order(today).body == at_first.body
  })
}

test "a replacement skips those who are exempt or essential, until its selection is canceled"
    with scenarios {
  with_server(() => {
    ward = icu()
    made = ward.select(today, 1)
    ward.exempt("cy", "2027-03-01")
    ward.require_skill("vent", 3)
    reply = ward.replace(made, "bo")
    expect going(reply) == ["bo canceled", "ed assigned"]
    expect names(reply, "skipped") == ["ann", "cy", "di"]
    expect reply.text_at("skipped.1.reason") == "exempt" and ward.events("cy") == ["waived"]
    expect reply.json_at("skipped.2.skills") == `["vent"]` and ward.owes_since("di") == "2027-03-01"
    expect ward.history("di").text_at("history.0.selection") == made.text_at("id")

    path = if each(true, false) {
      ward.selection_path(made)
    } else {
      ward.selected_turn_path(made, "ed")
    }

    expect ward.client.post("{path}/cancel", "").json_at("canceled") == "true"
    for name in ["ann", "cy", "di"] { expect ward.events(name).is_empty() }
  })
}

test "when nobody can go, nobody is skipped" with scenarios {
  with_server(() => {
    ward = icu()
    made = ward.select(today, 1)
    for name in ["cy", "ed"] { ward.exempt(name, "2027-03-01") }
    ward.require_skill("vent", 3)
    order = ward.order(today)
    expect refusal(ward.replace(made, "bo")) == "409 no_replacement"
    expect ward.order(today).body == order.body and ward.events("bo") == ["assigned"]
  })
}

test "the skills of the nurse who stays count, and a shift that's still short sends nobody"
    with scenarios {
  with_server(() => {
    (mia, cat, _) = ward_of_four()
    made = cat.select(today, 1)
    cat.schedule(today, ["bo", "cy", "di"])
    expect refusal(cat.replace(made, "bo")) == "409 no_replacement"
    for name in ["bo", "cy"] { mia.set_skills(name, ["ecmo"]) }
    expect going(cat.replace(made, "bo")) == ["bo canceled", "cy assigned"]
  })
}

test "a replacement fills no unfilled place" with scenarios {
  with_server(() => {
    (mia, cat, _) = ward_of_four()
    cat.schedule(today, ["ann", "bo"])
    made = cat.select(today, 3)
    cat.schedule(today, four_nurses)
    mia.set_skills("di", ["ecmo"])
    reply = cat.replace(made, "bo")
    expect going(reply) == ["bo canceled", "ann assigned"]
    expect made.int_at("unfilled") == 2 and reply.int_at("unfilled") == 2
  })
}

test "a nurse on leave whom replacements pass has one turn waived" with scenarios {
  with_server(() => {
    ward = icu()
    ward.schedule(today, ["ann", "bo", "di", "ed"])
    ward.exempt("cy", "2027-03-01")
    ward.schedule(tomorrow, ["ann", "ed"])
    expect ward.give(tomorrow, "ed").status() == 201  // so that Cy stays ahead of Ed
    made = ward.select(today, 1)
    expect ward.events("cy").is_empty()
    for name in ["bo", "di"] {
      expect names(ward.replace(made, name), "skipped") == ["ann"]
      expect ward.events("cy") == ["waived"]
    }

    expect ward.settle(made, "ed", "cancel").status() == 200 and ward.events("cy").is_empty()
  })
}

test "a nurse who is back from leave can take a turn from the selection that waived theirs"
    with scenarios {
  with_server(() => {
    (mia, cat, _) = ward_of_four()
    cat.schedule(today, ["ann", "cy"])
    mia.exempt("bo", "2027-03-01")
    made = cat.select(today, 1)
    mia.revoke_first_exemption("bo")
    cat.schedule(today, ["ann", "bo", "cy"])

    expect going(cat.replace(made, "cy")) == ["cy canceled", "bo assigned"]
    expect cat.events("bo") == ["assigned", "waived"]
    expect cat.settle(made, "bo", "cancel").status() == 200 and cat.events("bo") == ["canceled"]
  })
}

test "a replacement's turn pays a debt from after its selection was made" with scenarios {
  with_server(() => {
    (mia, cat, _) = ward_of_four()
    made = cat.select(today, 1)
    mia.set_skills("di", ["ecmo"])
    cat.schedule(tomorrow, ["bo", "di"])
    expect names(cat.select(tomorrow, 1), "skipped") == ["di"]
    mia.set_skills("di", [])  // so that Ann still can't be spared today
    reply = cat.replace(made, "bo")
    expect going(reply) == ["bo canceled", "di assigned"]
      and reply.text_at("going.1.reason") == "owed_turn"
    expect not cat.order(tomorrow).contains("owes_since")
  })
}

test "a replacement's debt isn't paid by an earlier shift's turn that was given before it"
    with scenarios {
  with_server(() => {
    ward = icu()
    ward.schedule(today, ["ann", "bo", "di", "ed"])
    made = ward.select(today, 1)
    ward.schedule(yesterday, ["ann", "di", "ed"])
    for name in ["di", "ed"] { expect ward.give(yesterday, name).status() == 201 }
    ward.require_skill("vent", 3)
    expect names(ward.replace(made, "bo"), "skipped") == ["ann", "di"]
    expect ward.owes_since("di") == "2027-03-01"
  })
}

test "when two people replace turns at once, the one spare nurse takes just one" with scenarios {
  with_server(() => {
    (mia, cat, _) = ward_of_four()
    made = cat.select(today, 2)
    (callers, nurses) = ([mia, cat], ["bo", each("bo", "cy")])
    statuses = simulate(only: [], () => tasks.map_index(2, at => {
      callers[at].replace(made, nurses[at]).status()
    }))

    expect statuses.sorted() == [200, 409] and cat.events("di") == ["assigned"]
    expect going(cat.client.get(cat.selection_path(made))).count(one => one.ends_with("assigned"))
      == 2
  })
}

test "a replacement sends an essential nurse who can now be spared" with scenarios {
  with_server(() => {
    (mia, _, _) = ward_of_four()
    mia.set_skills("bo", ["ecmo"])
    made = mia.select(today, 2)
    expect names(made, "going") == ["ann", "cy"] and names(made, "skipped") == ["bo"]

    reply = mia.replace(made, "ann")
    expect going(reply) == ["ann canceled", "cy assigned", "bo assigned"]
    expect reply.text_at("going.2.reason") == "owed_turn"
    expect reply.json_at("skipped") == made.json_at("skipped")
    expect not mia.order(tomorrow).contains("owes_since") and mia.events("di").is_empty()
    expect mia.client.get(mia.shift_path(today)).json_at("shortfalls") == "[]"

    expect going(mia.replace(made, "bo")).last() == "di assigned"
    expect mia.owes_since("bo") == "2027-03-01"
    expect refusal(mia.replace(made, "di")) == "409 no_replacement"
  })
}

test "a replacement leaves out a skipped nurse who was exempt then, or is now" with scenarios {
  was_exempt = each(true, false)
  with_server(() => {
    (mia, _, _) = ward_of_four()
    if was_exempt { mia.exempt("ann", "2027-03-01") }
    made = mia.select(today, 1)
    mia.set_skills("di", ["ecmo"])
    if was_exempt { mia.revoke_first_exemption("ann") } else { mia.exempt("ann", "2027-03-01") }

    for (from, to) in [("bo", "cy"), ("cy", "di")] {
      reply = mia.replace(made, from)
      expect going(reply).last() == "{to} assigned"
      expect reply.json_at("skipped") == made.json_at("skipped")
    }

    expect refusal(mia.replace(made, "di")) == "409 no_replacement"
    expect mia.events("ann") == [if was_exempt { "waived" } else { "deferred" }]
  })
}

test "an essential volunteer owes one turn once a replacement passes their own place"
    with scenarios {
  with_server(() => {
    (mia, _, _) = ward_of_four()
    for name in ["ann", "di"] { mia.volunteer(today, name) }
    made = mia.select(today, 1)
    expect going(made) == ["di assigned"] and names(made, "skipped") == ["ann"]
    expect made.json_at("skipped.0.owes_turn") == "false"

    for (from, to) in [("di", "bo"), ("bo", "cy")] {
      reply = mia.replace(made, from)
      expect going(reply).last() == "{to} assigned"
      expect reply.json_at("skipped") == made.json_at("skipped").replace("false", "true")
      expect mia.owes_since("ann") == "2027-03-01" and mia.events("ann") == ["deferred"]
    }

    expect mia.cancel_selection(made).status() == 200
    expect mia.owes_since("ann") is none and mia.events("ann").is_empty()
  })
}

test "an essential volunteer owes nothing while only volunteers go" with scenarios {
  with_server(() => {
    (mia, _, _) = ward_of_four()
    for name in ["ann", "cy", "di"] { mia.volunteer(today, name) }
    made = mia.select(today, 1)
    reply = mia.replace(made, "cy")
    expect going(reply) == ["cy canceled", "di assigned"]
    expect reply.text_at("going.1.reason") == "volunteered"
    expect names(reply, "skipped") == ["ann"] and reply.json_at("skipped.0.owes_turn") == "false"
    expect mia.owes_since("ann") is none
  })
}

test "a skip keeps its place and its skills when the nurse comes to owe" with scenarios {
  with_server(() => {
    ward = icu()
    for name in ["ann", "ed"] { ward.volunteer(today, name) }
    made = ward.select(today, 1)
    ward.require_skill("vent", 3)
    reply = ward.replace(made, "ed")
    expect names(reply, "skipped") == ["ann", "bo"]
    expect reply.json_at("skipped.0") == made.json_at("skipped.0").replace("false", "true")
  })
}

test "a nurse who was replaced in one selection can be the replacement in another" with scenarios {
  with_server(() => {
    (mia, _, _) = ward_of_four()
    (first, second) = (mia.select(today, 1), mia.select(today, 1))
    expect going(first) == ["bo assigned"] and going(second) == ["cy assigned"]
    expect going(mia.replace(first, "bo")) == ["bo canceled", "di assigned"]
    expect going(mia.replace(second, "cy")) == ["cy canceled", "bo assigned"]

    expect mia.events("bo") == ["assigned", "canceled"]
    for at, made in [second, first] {
      expect mia.history("bo").text_at("history.{at}.selection") == made.text_at("id")
    }
  })
}
