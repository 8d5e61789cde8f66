import tasks
import server/scenarios { day, hour, wait }
import ../helpers {
  four_nurses, ward_of_four, icu, names, refusal, small_ward, today, tomorrow, with_server,
  yesterday,
}

test "a nurse records a trade, and selections follow it" with scenarios {
  with_server(() => {
    var ward = icu()
    (flo, gus) = (ward.hire_user("flo"), ward.hire_user("gus"))
    day_after = "2027-03-03/day"
    ward.schedule(tomorrow, ["ann", "bo", "cy", "di", "ed"])
    ward.schedule(day_after, ["ann", "flo"])
    trade = ward.swap_body(tomorrow, "bo", "flo", in_return: day_after)
    expect gus.post("{ward.path}/swaps", trade).status() == 403

    reply = flo.post("{ward.path}/swaps", trade)
    expect names(reply, "shifts.0.roster") == ["ann", "flo", "cy", "di", "ed"]
    expect names(reply, "shifts.1.roster") == ["ann", "bo"]
    expect reply.text_at("shifts.1.swaps.0.recorded_by.name") == "flo"

    wait(day)
    expect names(ward.select(tomorrow, 1), "going") == ["cy"]
    expect names(ward.select(day_after, 1), "going") == ["bo"]
  })
}

test "a trade that can't be made in full changes neither shift" with scenarios {
  with_server(() => {
    var ward = icu()
    ward.hire("flo")
    ward.schedule(tomorrow, ["ann"])
    expect refusal(ward.swap(today, "bo", "flo", in_return: tomorrow)) == "409 not_on_roster"
    expect refusal(ward.swap(today, "bo", "flo", in_return: today)) == "400 same_shift"
    expect refusal(ward.swap(today, "bo", each("bo", "cy"))) == "409 already_on_roster"
    expect names(ward.client.get(ward.shift_path(today)), "roster")
      == ["ann", "bo", "cy", "di", "ed"]
  })
}

test "once someone is sent away, a swap can't pass on their turn or lose a required skill"
    with scenarios {
  with_server(() => {
    var ward = icu()
    ward.hire("flo")
    ward.hire("gus", ["ecmo"])
    expect names(ward.select(today, 1), "going") == ["bo"]
    expect refusal(ward.swap(today, "bo", "flo")) == "409 has_turn"
    expect refusal(ward.swap(today, "ann", "flo")) == "409 below_minimum"
    expect ward.swap(today, "ann", "gus").status() == 201

    // Ann's debt goes with her.
    expect names(ward.order(tomorrow), "order")[0] == "ann"
  })
}

test "on a shift that has fallen short, a swap is refused only if it makes that worse"
    with scenarios {
  with_server(() => {
    var ward = icu()
    ward.hire("flo")
    ward.hire("gus", ["vent"])
    expect names(ward.select(today, 1), "going") == ["bo"]
    ward.require_skill("vent", 4)
    expect refusal(ward.swap(today, "di", "flo")) == "409 below_minimum"
    expect ward.swap(today, "di", "gus").status() == 201
    expect ward.swap(today, "cy", "flo").status() == 201
  })
}

test "a swap and a selection at the same moment don't both take the essential nurse's skill"
    with scenarios {
  with_server(() => {
    var ward = icu()
    ward.hire("flo")
    statuses = simulate(only: [], () => tasks.map_index(2, at => {
      if at == 0 { ward.select(today, 1).status() } else { ward.swap(today, "ann", "flo").status() }
    }))

    expect statuses.sorted() == [201, 409]
  })
}

test "only a charge nurse swaps a nurse off a shift whose date has come" with scenarios {
  with_server(() => {
    (ward, [ann, _, cy, _]) = small_ward()
    for shift in [yesterday, today] {
      ward.schedule(shift, ["ann", "bo", "cy"])
      reply = ward.by(ann).swap(shift, "ann", "di")
      expect refusal(reply) == "403 not_allowed"
      expect reply.text_at("message").contains("ask a charge nurse")
    }

    expect ward.by(cy).swap(yesterday, "ann", "di").status() == 201
    expect names(ward.select(today, 1), "going") == ["ann"]
  })
}

test "a nurse can't swap back onto a shift until its selection is canceled" with scenarios {
  with_server(() => {
    (ward, [ann, ..]) = small_ward()
    ward.schedule(tomorrow, ["ann", "bo", "cy"])
    expect ward.by(ann).swap(tomorrow, "ann", "di").status() == 201
    made = ward.select(tomorrow, 1)
    expect names(made, "going") == ["bo"]
    expect refusal(ward.by(ann).swap(tomorrow, "di", "ann")) == "403 not_allowed"

    expect ward.cancel_selection(made).status() == 200
    expect ward.by(ann).swap(tomorrow, "di", "ann").status() == 201
  })
}

test "a nurse can't take today's shift in return for a later one" with scenarios {
  with_server(() => {
    (ward, [ann, ..]) = small_ward()
    ward.schedule(today, ["bo", "cy", "di"])
    ward.schedule(tomorrow, ["ann", "bo", "cy"])
    expect refusal(ward.by(ann).swap(tomorrow, "ann", "di", in_return: today)) == "403 not_allowed"
    expect names(ann.get(ward.shift_path(today)), "roster") == ["bo", "cy", "di"]
    expect names(ann.get(ward.shift_path(tomorrow)), "roster") == ["ann", "bo", "cy"]
  })
}

test "a shift's date comes at midnight in the unit's time zone" with scenarios {
  shift = "2027-03-02/{each("day", "night")}"
  with_server(() => {
    (ward, [ann, ..]) = small_ward()
    ward.schedule(shift, ["ann", "bo", "cy"])
    wait(20 * hour)  // It's March 2 in UTC, and 11 at night in Chicago.
    expect ward.by(ann).swap(shift, "ann", "di").status() == 201

    wait(hour)
    expect refusal(ward.by(ann).swap(shift, "di", "ann")) == "403 not_allowed"
  })
}

test "a selection closes just its own shift to a nurse's swaps, even if nobody goes"
    with scenarios {
  with_server(() => {
    (ward, [ann, bo, ..]) = small_ward()
    night = "2027-03-02/night"
    for shift in [tomorrow, night] { ward.schedule(shift, ["ann", "bo"]) }
    ward.require_skill("ecmo", 1)
    first = ward.select(tomorrow, 1)
    expect names(ward.select(tomorrow, 1, "stay_home"), "going").is_empty()
    expect ward.settle(first, "bo", "cancel").json_at("canceled") == "true"

    expect refusal(ward.by(ann).swap(tomorrow, "ann", "di")) == "403 not_allowed"
    expect refusal(ward.by(ann).swap(night, "ann", "di")) == "409 below_minimum"
    expect ward.by(bo).swap(night, "bo", "di").status() == 201
  })
}

test "a nurse who swaps out just as a selection is made either goes or is off the roster"
    with scenarios {
  with_server(() => {
    (ward, [ann, ..]) = small_ward()
    ward.schedule(tomorrow, ["ann", "bo", "cy"])
    replies = simulate(only: [], () => tasks.map_index(2, at => {
      if at == 0 { ward.select(tomorrow, 1) } else { ward.by(ann).swap(tomorrow, "ann", "di") }
    }))

    expect (replies[0].text_at("going.0.name"), replies[1].status()) is ("ann", 403) | ("bo", 201)
  })
}

test "until it's canceled, a turn by hand for tomorrow bars an exemption and a nurse's swap"
    with scenarios {
  with_server(() => {
    (mia, cat, bo) = ward_of_four()
    mia.schedule(tomorrow, four_nurses)
    id = cat.give(tomorrow, "cy").text_at("id")
    expect refusal(cat.settle_turn(id, "complete")) == "409 too_early"
    exemptions = mia.exemptions_path("cy")
    expect refusal(mia.client.post(exemptions, `{"through":"2027-03-02"}`)) == "409 has_turn"
    expect refusal(bo.swap(tomorrow, "bo", "cat")) == "403 not_allowed"
    expect refusal(cat.swap(tomorrow, "cy", "cat")) == "409 has_turn"
    expect refusal(cat.swap(tomorrow, "ann", "cat")) == "409 below_minimum"

    expect cat.settle_turn(id, "cancel").status() == 200
    expect bo.swap(tomorrow, "bo", "cat").status() == 201
  })
}

test "a nurse's swap can't take a required skill from either shift, but a charge nurse's can"
    with scenarios {
  with_server(() => {
    (mia, cat, bo) = ward_of_four()
    (anns, bos) = ("2027-03-03/day", "2027-03-04/day")
    mia.schedule(anns, ["ann", "cy"])
    mia.schedule(bos, ["bo", "di"])
    before = [anns, bos].map(shift => mia.client.get(mia.shift_path(shift)).body)
    expect refusal(bo.swap(anns, "ann", "bo")) == "409 below_minimum"
    expect refusal(bo.swap(bos, "bo", "ann", in_return: anns)) == "409 below_minimum"
    expect [anns, bos].map(shift => mia.client.get(mia.shift_path(shift)).body) == before

    expect cat.swap(anns, "ann", "bo").status() == 201
    expect bo.swap(anns, "bo", "di").status() == 201  // It leaves the shift no shorter.
  })
}

test "a nurse's swap that's late or can't be made says so, even if it would take a skill"
    with scenarios {
  with_server(() => {
    (mia, _, bo) = ward_of_four()
    later = "2027-03-03/day"
    mia.schedule(tomorrow, ["ann", "cy"])
    expect refusal(bo.swap(tomorrow, "ann", "bo", in_return: today)) == "403 not_allowed"
    expect bo.swap(tomorrow, "ann", "bo", in_return: later).status() == 404
    mia.schedule(later, ["di"])
    expect refusal(bo.swap(tomorrow, "ann", "bo", in_return: later)) == "409 not_on_roster"
  })
}

test "when two nurses swap out at once, the shift keeps one with their skill" with scenarios {
  with_server(() => {
    (ward, [ann, bo, ..]) = small_ward()
    ward.set_skills("bo", ["ecmo"])
    ward.require_skill("ecmo", 1)
    ward.schedule(tomorrow, ["ann", "bo"])
    statuses = simulate(only: [], () => tasks.map_index(2, at => match at {
      0 => ward.by(ann).swap(tomorrow, "ann", "cy").status()
      else => ward.by(bo).swap(tomorrow, "bo", "di").status()
    }))

    expect statuses.sorted() == [201, 409]
  })
}

test "a shift takes 500 swaps, which end an offer, and its roster can still be set" with scenarios {
  set_time_limit(120s)
  with_server(() => {
    (mia, _, _) = ward_of_four()
    mia.volunteer(today, "di")
    for _ in 0..250 {
      expect mia.swap(today, "di", "cat").status() == 201
      expect mia.swap(today, "cat", "di").status() == 201
    }

    expect mia.client.get(mia.shift_path(today)).json_at("volunteers") == "[]"
    expect refusal(mia.swap(today, "di", "cat")) == "409 conflict"
    mia.schedule(today, ["ann", "bo", "cy", "cat"])
  })
}

test "a swap that loses a skill says why it's refused, and a sent nurse outranks the other shift"
    with scenarios {
  with_server(() => {
    (mia, cat, bo) = ward_of_four()
    mia.schedule(tomorrow, ["ann", "cy"])
    expect bo.swap(tomorrow, "ann", "bo").text_at("message")
      == "the swap would take a shift below a skill minimum, so ask a charge nurse to record it"

    expect names(cat.select(today, 1), "going") == ["bo"]
    expect cat.swap(today, "ann", "cat", in_return: yesterday).text_at("message")
      == "nurses have been sent away, and the swap would take the shift below a skill minimum"
    expect cat.swap(yesterday, "cat", "ann", in_return: today).status() == 404
  })
}
