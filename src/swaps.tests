import tasks
import server/scenarios
import ./helpers { icu, names, refusal, today, tomorrow, with_server }

test "a nurse records a trade, and selections follow it" with scenarios {
  with_server(() => {
    var ward = icu()
    (flo, gus) = (ward.hire_user("flo"), ward.hire_user("gus"))
    ward.schedule(tomorrow, ["ann", "flo"])
    trade = ward.swap_body(today, "bo", "flo", in_return: tomorrow)
    expect gus.post("{ward.path}/swaps", trade).status() == 403

    reply = flo.post("{ward.path}/swaps", trade)
    expect names(reply, "shifts.0.roster") == ["ann", "flo", "cy", "di", "ed"]
    expect names(reply, "shifts.1.roster") == ["ann", "bo"]
    expect reply.text_at("shifts.1.swaps.0.recorded_by.name") == "flo"
    expect names(ward.select(today, 1), "going") == ["cy"]
    expect names(ward.select(tomorrow, 1), "going") == ["bo"]
  })
}

test "a trade that can't be made in full changes neither shift" with scenarios {
  with_server(() => {
    var ward = icu()
    ward.hire("flo")
    ward.schedule(tomorrow, ["ann"])
    expect refusal(ward.swap(today, "bo", "flo", in_return: tomorrow)) == "409 not_on_roster"
    expect refusal(ward.swap(today, "bo", "flo", in_return: today)) == "400 same_shift"
    expect refusal(ward.swap(today, "bo", each("bo", "cy"))) == "409 already_on_roster"
    expect names(ward.manager.get(ward.shift(today)), "roster") == ["ann", "bo", "cy", "di", "ed"]
  })
}

test "once someone is sent away, a swap can't pass on their turn or lose a required skill"
    with scenarios {
  with_server(() => {
    var ward = icu()
    ward.hire("flo")
    ward.hire("gus", ["ecmo"])
    expect names(ward.select(today, 1), "going") == ["bo"]
    expect refusal(ward.swap(today, "bo", "flo")) == "409 has_turn"
    expect refusal(ward.swap(today, "ann", "flo")) == "409 below_minimum"
    expect ward.swap(today, "ann", "gus").status() == 201

    // Ann's debt goes with her.
    expect names(ward.manager.get("{ward.shift(tomorrow)}/order/float"), "order")[0] == "ann"
  })
}

test "on a shift that has fallen short, a swap is refused only if it makes that worse"
    with scenarios {
  with_server(() => {
    var ward = icu()
    ward.hire("flo")
    ward.hire("gus", ["vent"])
    expect names(ward.select(today, 1), "going") == ["bo"]
    ward.require_skill("vent", 4)
    expect refusal(ward.swap(today, "di", "flo")) == "409 below_minimum"
    expect ward.swap(today, "di", "gus").status() == 201
    expect ward.swap(today, "cy", "flo").status() == 201
  })
}

test "a swap and a selection at the same moment don't both take the essential nurse's skill"
    with scenarios {
  with_server(() => {
    var ward = icu()
    ward.hire("flo")
    statuses = simulate(only: [], () => tasks.map_index(2, at => {
      if at == 0 { ward.select(today, 1).status() } else { ward.swap(today, "ann", "flo").status() }
    }))

    expect statuses.sorted() == [201, 409]
  })
}
