import server/scenarios { kill, start }
import ../helpers { names, new_ward, refusal, sign_up, today, tomorrow, ward_of_four, with_server }

test "only a manager changes the staff" with scenarios {
  with_server(() => {
    var ward = new_ward()
    cat = ward.hire_user("cat", "charge", ["vent"])
    path = ward.staff_path("cat")
    expect cat.post("{ward.path}/staff", `{"name":"Bo"}`).status() == 403
    expect cat.patch(path, `{"role":"manager"}`).status() == 403
    expect cat.delete(path).status() == 403

    promoted = ward.client.patch(path, `{"role":"manager"}`)
    expect promoted.json_at("skills") == `["vent"]` and promoted.text_at("account") == "cat"
    expect cat.post("{ward.path}/staff", `{"name":"Bo"}`).status() == 201
  })
}

test "an account has to exist, and is on the staff once" with scenarios {
  with_server(() => {
    ward = new_ward()
    staff = "{ward.path}/staff"
    expect refusal(ward.client.post(staff, `{"name":"Bo","account":"bo"}`)) == "400 unknown_account"
    expect refusal(ward.client.post(staff, `{"name":"Bo","account":"MIA"}`))
      == "409 already_on_staff"
    expect ward.client.post(staff, `{"name":"Bo","skills":["ECMO"]}`).status() == 400
  })
}

test "someone who has left loses access, and the last manager can't leave" with scenarios {
  with_server(() => {
    var ward = new_ward()
    ann = ward.hire_user("ann")
    ward.dismiss("ann")
    expect ann.get(ward.path).status() == 404
    expect ward.client.get("{ward.path}/staff").int_at("staff.size") == 1

    mia = ward.staff_path("mia")
    expect ward.client.delete(mia).status() == 409
    expect ward.client.patch(mia, each(`{"role":"charge"}`, `{"account":null}`)).status() == 409
  })
}

test "a nurse who joins with her email address is put on the staff by it" with scenarios {
  with_server(() => {
    (ward, ann) = (new_ward(), sign_up("ann@example.org"))
    added = ward.client.post("{ward.path}/staff", `{"name":"Ann","account":"ann@example.org"}`)
    expect added.status() == 201 and added.text_at("account") == "ann@example.org"

    if each(false, true) {
      kill()
      start([])
    }

    unit = ann.get(ward.path)
    expect unit.status() == 200 and unit.text_at("you") == added.text_at("id")
    expect ann.patch(ward.path, `{"name":"SICU"}`).status() == 403
  })
}

test "an address is linked whatever its case and the spaces around it, and only once"
    with scenarios {
  with_server(() => {
    var ward = new_ward()
    ward.hire("bo")
    _ = sign_up("bo@example.org")
    staff = "{ward.path}/staff"
    linked = ward.client.patch("{staff}/{ward.id("bo")}", `{"account":" Bo@Example.ORG "}`)
    expect linked.status() == 200 and linked.text_at("account") == "bo@example.org"
    expect refusal(ward.client.post(staff, `{"name":"Cy","account":"bo@example.org"}`))
      == "409 already_on_staff"
  })
}

test "a manager who joined with his email address changes his own record" with scenarios {
  with_server(() => {
    _ = new_ward()
    ward = new_ward("max@example.org")
    own = ward.staff_path("max@example.org")
    changed = ward.client.patch(own, `{"skills":["ecmo"]}`)
    expect changed.status() == 200 and changed.json_at("skills") == `["ecmo"]`
    expect changed.text_at("role") == "manager" and changed.text_at("account") == "max@example.org"
  })
}

test "part of an address, or one at another domain, names no account" with scenarios {
  with_server(() => {
    ward = new_ward()
    _ = sign_up("ann@example.org")
    staff = "{ward.path}/staff"
    for body in [`{"name":"Ann","account":"ann"}`, `{"name":"Ann","account":"ann@example.com"}`] {
      expect refusal(ward.client.post(staff, body)) == "400 unknown_account"
    }

    expect names(ward.client.get(staff), "staff") == ["mia"]
  })
}

test "an address lets in its own account, and not one with a similar name" with scenarios {
  with_server(() => {
    var ward = new_ward()
    (namesake, ann) = (sign_up("ann"), ward.hire_user("ann@example.org"))
    record = ward.staff_path("ann@example.org")
    expect ward.client.patch(record, `{"role":"charge"}`).status() == 200
    ward.by(ann).schedule(today, ["ann@example.org"])
    expect namesake.get(ward.path).status() == 404

    expect ward.client.delete(record).status() == 204
    expect ann.get(ward.path).status() == 404
  })
}

test "a retry gets its first reply until the account is unlinked, however its name is spelled"
    with scenarios {
  with_server(() => {
    var ward = new_ward()
    cat = ward.hire_user("cat@example.org", "charge").with_header("idempotency-key", "roster")
    (record, roster) = (ward.staff_path("cat@example.org"), ward.roster_of(["mia"]))
    first = cat.put(ward.shift_path(today), roster)
    expect first.status() == 200

    expect ward.client.patch(record, `{"account":" Cat@Example.org"}`).status() == 200
    expect cat.put(ward.shift_path(today), roster).body == first.body

    expect ward.client.patch(record, `{"account":null}`).status() == 200
    expect refusal(cat.put(ward.shift_path(today), roster)) == "409 already_done"
  })
}

test "someone who leaves stays in old selections, and starts afresh if they're added again"
    with scenarios {
  with_server(() => {
    var mia = ward_of_four().0
    made = mia.select(today, 1)
    expect names(made, "going") == ["bo"] and names(made, "skipped") == ["ann"]
    mia.exempt("ann", "2027-03-06", from: "2027-03-06")
    exemptions = mia.exemptions_path("ann")
    id = mia.client.get(exemptions).text_at("exemptions.0.id")

    mia.dismiss("ann")
    expect mia.history("ann").status() == 404 and mia.client.get(exemptions).status() == 404
    expect mia.client.delete("{exemptions}/{id}").status() == 204
    expect mia.client.get(mia.selection_path(made)).json_at("skipped") == made.json_at("skipped")

    mia.hire("ann", ["ecmo"])
    expect mia.events("ann").is_empty()
    expect mia.standing(tomorrow, "ann") == `{"completed":0,"assigned":0,"waived":0}`
  })
}
