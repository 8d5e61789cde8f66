// Debts that an exemption comes to cover. Days are numbered from 2027-02-01, so they're all in the
// past.
import server/scenarios { Reply, start }
import ./helpers { names, small_ward, with_server, Ward }

fn date(day: Int) -> Text { "2027-02-{day.zero_pad(2)}" }

fn ward_that_needs_ann() -> Ward {
  (ward, _) = small_ward()
  ward.require_skill("ecmo", 1)
  ward
}

fn drop_minimum(ward: Ward) {
  expect ward.client.patch(ward.path, `{"minimums":[]}`).status() == 200
}

fn float_on(ward: Ward, day: Int) -> Reply {
  ward.schedule("{date(day)}/day", ["ann", "bo", "cy"])
  ward.select("{date(day)}/day", 1)
}

// Who goes and why, such as "ann owed_turn".
fn pick(made: Reply) -> Text {
  "{made.text_at("going.0.name")} {made.text_at("going.0.reason")}"
}

fn anns_standing(ward: Ward, kind: Str = "float") -> Text {
  reply = ward.client.get("{ward.shift_path("{date(28)}/day")}/order/{kind}")
  place = names(reply, "order").find("ann") else panic("Ann is on the staff")
  reply.json_at("order.{place}.standing")
}

// The standings of a nurse who has had no turn.
const owing_nothing = `{"completed":0,"assigned":0,"waived":0}`

fn owing_since(day: Int) -> Text {
  owing_nothing.replace("}", ",\"owes_since\":\{\"date\":\"{date(day)}\",\"period\":\"day\"}}")
}

fn revoke_anns_first_exemption(ward: Ward) {
  path = "{ward.path}/staff/{ward.id("ann")}/exemptions"
  id = ward.client.get(path).text_at("exemptions.0.id")
  expect ward.client.delete("{path}/{id}").status() == 204
}

test "a skip that an exemption covers makes no debt, and stays on record" with scenarios {
  with_server(() => {
    ward = ward_that_needs_ann()
    made = float_on(ward, 1)
    expect pick(made) == "bo next_in_line" and anns_standing(ward) == owing_since(1)
    records = [
      "{ward.path}/staff/{ward.id("ann")}/history",
      "{ward.path}/selections/{made.text_at("id")}",
    ]

    as_recorded = records.map(path => copy ward.client.get(path).body)
    ward.exempt("ann", date(1), from: date(1))
    expect anns_standing(ward) == owing_nothing
    expect records.map(path => copy ward.client.get(path).body) == as_recorded

    start([])
    drop_minimum(ward)
    expect pick(float_on(ward, 2)) == "ann next_in_line"
  })
}

test "a debt dates from the oldest skip that isn't covered" with scenarios {
  with_server(() => {
    ward = ward_that_needs_ann()
    expect pick(float_on(ward, 1)) == "bo next_in_line"
    expect pick(float_on(ward, 2)) == "cy next_in_line"
    ward.exempt("ann", date(1), from: date(1))
    expect anns_standing(ward) == owing_since(2)

    revoke_anns_first_exemption(ward)
    expect anns_standing(ward) == owing_since(1)
  })
}

test "in a shared rotation, the exemption has to cover the skip's own kind" with scenarios {
  with_server(() => {
    ward = ward_that_needs_ann()
    expect ward.client.patch(ward.path, `{"turn_rules":{"shared_rotation":true}}`).status() == 200
    expect pick(float_on(ward, 1)) == "bo next_in_line"

    ward.exempt("ann", date(1), from: date(1), kind: "stay_home")
    for kind in ["float", "stay_home"] { expect anns_standing(ward, kind) == owing_since(1) }

    ward.exempt("ann", date(1), from: date(1), kind: "float")
    for kind in ["float", "stay_home"] { expect anns_standing(ward, kind) == owing_nothing }
  })
}

test "a covered debt doesn't come back when the exemption ends" with scenarios {
  with_server(() => {
    ward = ward_that_needs_ann()
    expect pick(float_on(ward, 1)) == "bo next_in_line"
    ward.exempt("ann", date(2), from: date(1))
    drop_minimum(ward)

    second = float_on(ward, 2)
    expect pick(second) == "cy next_in_line" and second.text_at("skipped.0.reason") == "exempt"
    expect pick(float_on(ward, 3)) == "bo next_in_line"
  })
}

test "deleting an exemption brings back no debt that a turn has paid" with scenarios {
  with_server(() => {
    ward = ward_that_needs_ann()
    expect pick(float_on(ward, 2)) == "bo next_in_line"
    ward.exempt("ann", date(2), from: date(2))
    drop_minimum(ward)
    expect pick(float_on(ward, each(1, 3))) == "ann next_in_line"

    revoke_anns_first_exemption(ward)
    expect not anns_standing(ward).contains("owes_since")
  })
}
