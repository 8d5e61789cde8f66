import tasks
import server/scenarios { start }
import ../helpers { names, refusal, today, ward_of_four, with_server }

test "a manager voids a selection's only turn, which cancels the selection" with scenarios {
  with_server(() => {
    (mia, cat, _) = ward_of_four()
    at_first = mia.order(today)
    made = cat.select(today, 1)
    turn = mia.selected_turn_path(made, "bo")
    expect mia.owes_since("ann") == "2027-03-01" and refusal(mia.void(turn)) == "409 not_completed"
    expect cat.settle(made, "bo", "complete").status() == 200
    expect refusal(cat.settle(made, "bo", "cancel")) == "409 already_completed"
    expect cat.void(turn).status() == 403 and mia.void(turn, " ").status() == 400
    expect mia.void(mia.selected_turn_path(made, "ann")).status() == 404

    reply = mia.void(turn, "Wrong nurse")
    expect reply.status() == 200 and reply.json_at("canceled") == "true"
    expect reply.text_at("going.0.status") == "canceled"
    expect reply.text_at("going.0.voided.by.name") == "mia"
      and reply.text_at("going.0.voided.note") == "Wrong nurse"
    expect mia.history("bo").json_at("history.0.voided") == reply.json_at("going.0.voided")
    expect names(at_first, "order") == ["ann", "bo", "cy", "di"]
      and mia.order(today).body == at_first.body

    start([])
    for again in [mia.void(turn, "Another note"), cat.settle(made, "bo", "cancel")] {
      expect again.status() == 200 and again.body == reply.body
    }

    expect refusal(cat.settle(made, "bo", "complete")) == "409 already_canceled"
  })
}

test "a selection's debts stand until its last turn is voided or canceled, and others stay"
    with scenarios {
  with_server(() => {
    (mia, cat, _) = ward_of_four()
    made = cat.select(today, 2)
    other = mia.selection_path(cat.select(today, 1, "stay_home"))
    as_made = mia.client.get(other)
    expect cat.settle(made, "bo", "complete").status() == 200
    expect mia.void(mia.selected_turn_path(made, "bo")).json_at("canceled") == "false"
    expect mia.owes_since("ann") == "2027-03-01"

    expect cat.settle(made, "cy", "cancel").json_at("canceled") == "true"
    expect refusal(mia.void(mia.selected_turn_path(made, "cy"))) == "409 not_completed"
    expect mia.owes_since("ann") is none and mia.client.get(other).body == as_made.body
  })
}

test "a turn by hand is voided only once it's completed, and can then be given again"
    with scenarios {
  with_server(() => {
    (mia, cat, _) = ward_of_four()
    id = cat.give(today, "cy").text_at("id")
    expect refusal(mia.void(mia.manual_turn_path(id))) == "409 not_completed"
    expect not cat.settle_turn(id, "complete").contains("voided")
    expect cat.void(mia.manual_turn_path(id)).status() == 403

    reply = mia.void(mia.manual_turn_path(id))
    expect reply.text_at("status") == "canceled" and reply.text_at("voided.by.id") == mia.id("mia")
    expect reply.text_at("note") == "Asked for" and reply.text_at("voided.note") == "Wrong nurse"
    expect mia.history("cy").json_at("history.0.voided") == reply.json_at("voided")
    expect mia.void(mia.manual_turn_path(id), "Another note").body == reply.body
    expect refusal(cat.settle_turn(id, "complete")) == "409 already_canceled"
    expect cat.give(today, "cy").status() == 201
  })
}

test "when two managers void a turn at once, both are shown the one record" with scenarios {
  with_server(() => {
    var ward = ward_of_four().0
    managers = [ward.by(ward.hire_user("max", "manager")), ward]
    made = ward.select(today, 1)
    expect ward.settle(made, "bo", "complete").status() == 200
    voids = simulate(only: [], () => tasks.map_index(2, at => {
      managers[at].void(ward.selected_turn_path(made, "bo"), "Note {at}").json_at("going.0.voided")
    }))

    expect voids[0] == voids[1]
  })
}
