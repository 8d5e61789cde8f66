import tasks
import server/scenarios { day, wait }
import ../helpers { icu, names, refusal, today, tomorrow, with_server }

test "a completed turn can't be canceled, and moves the nurse to the back" with scenarios {
  with_server(() => {
    ward = icu()
    first = ward.select(today, 1)
    for _ in 0..2 {
      expect ward.settle(first, "bo", "complete").text_at("going.0.status") == "completed"
    }

    expect refusal(ward.settle(first, "bo", "cancel")) == "409 already_completed"
    expect ward.settle(first, each("ann", "cy"), "complete").status() == 404

    ward.schedule(tomorrow, ["ann", "bo", "cy"])
    expect names(ward.select(tomorrow, 1), "going") == ["cy"]
  })
}

test "a canceled turn is final, and leaves the nurse present and still due" with scenarios {
  with_server(() => {
    ward = icu()
    first = ward.select(today, 2)
    for _ in 0..2 {
      expect ward.settle(first, "bo", "cancel").json_at("canceled") == "false"
    }

    expect refusal(ward.settle(first, "bo", "complete")) == "409 already_canceled"
    expect names(ward.select(today, 1), "going") == ["bo"]
  })
}

test "a selection that nobody went on leaves no debt and waives no turn" with scenarios {
  with_server(() => {
    ward = icu()
    ward.exempt("bo", "2027-03-01")
    first = ward.select(today, 1)
    canceled = if each(true, false) {
      ward.settle(first, "cy", "cancel")
    } else {
      ward.cancel_selection(first)
    }

    expect canceled.json_at("canceled") == "true"
      and canceled.text_at("going.0.status") == "canceled"

    ward.require_skill("vent", 1)
    ward.schedule(tomorrow, ["ann", "bo", "cy", "di"])
    next = ward.select(tomorrow, 3)
    expect names(next, "going") == ["ann", "bo", "cy"]
      and next.text_at("going.0.reason") == "next_in_line"
  })
}

test "a selection can't be canceled once a turn is completed" with scenarios {
  with_server(() => {
    ward = icu()
    first = ward.select(today, 2)
    _ = ward.settle(first, "cy", "complete")
    expect refusal(ward.cancel_selection(first)) == "409 already_completed"
    expect ward.client.get(ward.selection_path(first)).text_at("going.0.status") == "assigned"
  })
}

test "tomorrow's turn can't be completed today" with scenarios {
  with_server(() => {
    ward = icu()
    ward.schedule(tomorrow, ["ann", "bo"])
    early = ward.select(tomorrow, 1)
    expect refusal(ward.settle(early, "bo", "complete")) == "409 too_early"
    wait(day)
    expect ward.settle(early, "bo", "complete").status() == 200
  })
}

test "when a turn is completed and canceled at once, only one of them happens" with scenarios {
  with_server(() => {
    ward = icu()
    first = ward.select(today, 1)
    verbs = ["complete", "cancel"]
    statuses = simulate(
      only: [],
      () => tasks.map_index(2, at => ward.settle(first, "bo", verbs[at]).status()),
    )
    saved = ward.client.get(ward.selection_path(first)).text_at("going.0.status")
    expect (statuses == [200, 409] and saved == "completed")
      or (statuses == [409, 200] and saved == "canceled")
  })
}
