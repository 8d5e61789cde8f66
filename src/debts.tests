// Debts that an exemption comes to cover, or that a change of rules brings back. Days are numbered
// from 2027-02-01, so they're all in the past.
import server/scenarios { Reply, start }
import ./helpers {
  february, four_nurses, small_ward, today, tomorrow, ward_of_four, who_goes_and_why, with_server,
  yesterday, Ward,
}

fn ward_that_needs_ann() -> Ward {
  (ward, _) = small_ward()
  ward.require_skill("ecmo", 1)
  ward
}

fn float_on(ward: Ward, day: Int) -> Reply {
  ward.schedule("{february(day)}/day", ["ann", "bo", "cy"])
  ward.select("{february(day)}/day", 1)
}

fn anns_standing(ward: Ward, kind: Str = "float") -> Text {
  ward.standing("{february(28)}/day", "ann", kind)
}

// The standings of a nurse who has had no turn.
const owing_nothing = `{"completed":0,"assigned":0,"waived":0}`

fn owing_since(day: Int) -> Text {
  owing_nothing.replace("}", ",\"owes_since\":\{\"date\":\"{february(day)}\",\"period\":\"day\"}}")
}

test "a skip that an exemption covers makes no debt, and stays on record" with scenarios {
  with_server(() => {
    ward = ward_that_needs_ann()
    made = float_on(ward, 1)
    expect who_goes_and_why(made) == "bo next_in_line" and anns_standing(ward) == owing_since(1)
    records = ["{ward.staff_path("ann")}/history", ward.selection_path(made)]
    as_recorded = records.map(path => copy ward.client.get(path).body)
    ward.exempt("ann", february(1), from: february(1))
    expect anns_standing(ward) == owing_nothing
    expect records.map(path => copy ward.client.get(path).body) == as_recorded

    start([])
    ward.require_no_skill()
    expect who_goes_and_why(float_on(ward, 2)) == "ann next_in_line"
  })
}

test "a debt dates from the oldest skip that isn't covered" with scenarios {
  with_server(() => {
    ward = ward_that_needs_ann()
    expect who_goes_and_why(float_on(ward, 1)) == "bo next_in_line"
    expect who_goes_and_why(float_on(ward, 2)) == "cy next_in_line"
    ward.exempt("ann", february(1), from: february(1))
    expect anns_standing(ward) == owing_since(2)

    ward.revoke_first_exemption("ann")
    expect anns_standing(ward) == owing_since(1)
  })
}

test "in a shared rotation, the exemption has to cover the skip's own kind" with scenarios {
  with_server(() => {
    ward = ward_that_needs_ann()
    ward.set_turn_rules(shared_rotation: true)
    expect who_goes_and_why(float_on(ward, 1)) == "bo next_in_line"

    ward.exempt("ann", february(1), from: february(1), kind: "stay_home")
    for kind in ["float", "stay_home"] { expect anns_standing(ward, kind) == owing_since(1) }

    ward.exempt("ann", february(1), from: february(1), kind: "float")
    for kind in ["float", "stay_home"] { expect anns_standing(ward, kind) == owing_nothing }
  })
}

test "a covered debt doesn't come back when the exemption ends" with scenarios {
  with_server(() => {
    ward = ward_that_needs_ann()
    expect who_goes_and_why(float_on(ward, 1)) == "bo next_in_line"
    ward.exempt("ann", february(2), from: february(1))
    ward.require_no_skill()

    second = float_on(ward, 2)
    expect who_goes_and_why(second) == "cy next_in_line"
      and second.text_at("skipped.0.reason") == "exempt"
    expect who_goes_and_why(float_on(ward, 3)) == "bo next_in_line"
  })
}

test "deleting an exemption brings back no debt that a turn has paid" with scenarios {
  with_server(() => {
    ward = ward_that_needs_ann()
    expect who_goes_and_why(float_on(ward, 2)) == "bo next_in_line"
    ward.exempt("ann", february(2), from: february(2))
    ward.require_no_skill()
    expect who_goes_and_why(float_on(ward, each(1, 3))) == "ann next_in_line"

    ward.revoke_first_exemption("ann")
    expect not anns_standing(ward).contains("owes_since")
  })
}

test "staying home pays for a float only while the rotation is shared" with scenarios {
  with_server(() => {
    (mia, _, _) = ward_of_four()
    mia.set_turn_rules(shared_rotation: true)
    mia.schedule(yesterday, four_nurses)
    expect who_goes_and_why(mia.select(yesterday, 1)) == "bo next_in_line"
    mia.set_skills("di", ["ecmo"])
    expect who_goes_and_why(mia.select(today, 1, "stay_home")) == "ann owed_turn"
    expect not mia.standing(tomorrow, "ann").contains("owes_since")

    mia.set_turn_rules(shared_rotation: false)
    expect mia.standing(tomorrow, "ann") == owing_since(28)
    mia.set_turn_rules(shared_rotation: true)
    expect not mia.standing(tomorrow, "ann").contains("owes_since")
  })
}
