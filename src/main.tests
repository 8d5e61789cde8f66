// Tests of the whole server: what survives a failure, and who may use each route.
import json
import tasks
import server/access_test { Customer }
import server/request_search
import server/scenarios { Reply, served_routes }
import ./helpers { icu, names, new_ward, today, tomorrow, with_server, yesterday, Ward }

fn select_and_complete(ward: Ward) -> List<Reply> {
  keyed = ward.by(ward.client.with_header("idempotency-key", "first"))
  made = keyed.select(today, 1)
  if made.end is :status(201) { [made, ward.settle(made, "bo", "complete")] } else { [made] }
}

// Each run has a different crash, power loss, full disk or failed sync inside `simulate`.
test "whatever fails, an acknowledged float is kept, and a retry doesn't count it twice"
    with scenarios {
  set_time_limit(5m)
  with_server(() => {
    ward = icu()
    replies = simulate(() => select_and_complete(ward))
    if replies[0].end is :status(201) { expect ward.history("bo").int_at("history.size") == 1 }

    if replies.get(1)?.end is some(:status(200)) {
      expect ward.history("bo").text_at("history.0.event") == "completed"
    }

    expect select_and_complete(ward).map(reply => reply.status()) == [201, 200]
    expect names(ward.client.get(ward.shift_path(today)), "present") == ["ann", "cy", "di", "ed"]
    order = ward.order(tomorrow)
    expect order.text_at("order.0.standing.owes_since.date") == "2027-03-01"
    expect order.text_at("order.4.name") == "bo" and order.int_at("order.4.standing.completed") == 1
  })
}

// One unit with each role, and a request to each route. The tests below find the routes themselves.
fn set_up_customer(name: Str) -> Customer {
  var ward = new_ward(name)
  (cat, ann, bo, cy, di, spare) =
    ("{name}-cat", "{name}-ann", "{name}-bo", "{name}-cy", "{name}-di", "{name}-spare")
  (charge, nurse) = (ward.hire_user(cat, "charge", ["ecmo"]), ward.hire_user(ann))
  leaver = ward.hire_user(spare, "manager")
  for other in [bo, cy, di] { ward.hire(other) }
  ward.require_skill("ecmo", 1)
  ward.schedule(today, [cat, ann, bo, cy])
  ward.schedule(tomorrow, [cat, ann, bo])
  ward.exempt(cy, "2027-03-05")
  _ = ward.settle(ward.select(today, 1), ann, "cancel")
  _ = ward.settle(ward.select(today, 2), bo, "complete")
  _ = ward.swap(tomorrow, bo, di)
  _ = ward.swap(tomorrow, di, bo)
  ward.by(nurse).volunteer(tomorrow, ann)
  _ = ward.select(tomorrow, 1, "stay_home")
  (evening, night) = ("2027-03-01/evening", "2027-03-01/night")
  ward.schedule(evening, [cat, ann, bo])
  ward.schedule(night, [cat, ann, di])
  expect ward.swap(evening, bo, di, in_return: night).status() == 201
  expect ward.swap(night, bo, di, in_return: evening).status() == 201
  for (shift, kind) in [(evening, "stay_home"), (night, "float"), (tomorrow, "float")] {
    ward.by(charge).volunteer(shift, cat, kind)
    expect ward.by(charge).withdraw(shift, cat, kind).status() == 204
    ward.by(charge).volunteer(shift, cat, kind)
    expect charge.get(ward.shift_path(shift)).status() == 200
  }

  past = "2027-02-20/day"
  ward.schedule(past, [cat, ann, di])
  for kind in ["stay_home", "float"] {
    given = ward.give(past, ann, kind, "NICU of {name}").text_at("id")
    expect ward.settle_turn(given, "cancel").status() == 200
  }

  expect ward.settle_turn(ward.give(past, di).text_at("id"), "complete").status() == 200
  logged =
    ward.log([(ann, yesterday, "float"), (bo, "2027-02-27/night", "stay_home")], "Log of {name}")
  expect ward.void(ward.manual_turn_path(logged.text_at("turns.0.id")), "Slip of {name}").status()
    == 200
  mistaken = ward.select(past, 1)
  expect ward.settle(mistaken, ann, "complete").status() == 200
  expect ward.void(ward.selected_turn_path(mistaken, ann), "Slip of {name}").status() == 200
  for shift in ["2027-02-21/day", "2027-02-22/day"] {
    ward.schedule(shift, [cat, ann, bo, cy, di])
    made = ward.select(shift, 1)
    expect ward.replace(made, made.text_at("going.0.name"), "Patient of {name}").status() == 200
  }

  _ = ward.client.patch(ward.path, json.object().put("name", "SICU of {name}").finish())
  Customer {
    people: [ward.client, charge, nurse],
    leavers: [(leaver, ward.client.new_request("DELETE", ward.staff_path(spare), ""))],
    refused: [
      (charge, "POST PATCH DELETE /units/:unit/staff/*"),
      (charge, "PATCH /units/:unit"),
      (charge, "POST /units/:unit/turns"),
      (charge, "POST /units/:unit/turns/:id/void"),
      (charge, "POST /units/:unit/selections/:id/turns/:nurse/void"),
      (nurse, "POST /units/:unit/selections/*"),
      (nurse, "PUT /units/:unit/shifts/:date/:period"),
      (nurse, "POST /units/:unit/shifts/:date/:period/selections"),
      (nurse, "POST /units/:unit/shifts/:date/:period/turns"),
      (nurse, "POST /units/:unit/turns/*"),
    ],
  }
}

test "each route keeps units apart" with scenarios {
  set_time_limit(10m)

  // A nurse may work on two units, so a manager may let any account into their own, by its name.
  access_test.run(with_server, set_up_customer, [
    :shared_input("POST /units/:unit/staff", "account"),
    :shared_input("PATCH /units/:unit/staff/:id", "account"),
  ])
}

// This fails if a generated request breaks a rule in state.stet, panics or gets a 500.
test "no sequence of requests breaks a rule" (seed: request_search.Seed) with scenarios {
  set_time_limit(120s)
  request_search.run(with_server, seed, set_up_customer)
}

test "every route under a unit answers a stranger as if the unit didn't exist" with scenarios {
  with_server(() => {
    var ward = icu()
    ward.hire("flo")
    stranger = new_ward("zed").client
    selection = ward.select(today, 1).text_at("id")
    turn = ward.give(today, "ed").text_at("id")
    routes = served_routes().filter(((_, path)) => path.starts_with("/units/:unit"))
    expect routes.size >= 20
    for (method, pattern) in routes {
      (path, sent) = ward.fill_in(method, pattern, selection, turn)
      real = stranger.call(method, path.replace("/units/:unit", ward.path), sent)
      expect real.status() == 404
      expect real.body == stranger.call(method, path.replace(":unit", "unknown"), sent).body
    }
  })
}
