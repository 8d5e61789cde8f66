import server/scenarios
import ./helpers { new_ward, refusal, with_server }

test "only a manager changes the staff" with scenarios {
  with_server(() => {
    var ward = new_ward()
    cat = ward.hire_user("cat", "charge", ["vent"])
    path = "{ward.path}/staff/{ward.id("cat")}"
    expect cat.post("{ward.path}/staff", `{"name":"Bo"}`).status() == 403
    expect cat.patch(path, `{"role":"manager"}`).status() == 403
    expect cat.delete(path).status() == 403

    promoted = ward.manager.patch(path, `{"role":"manager"}`)
    expect promoted.json_at("skills") == `["vent"]` and promoted.text_at("account") == "cat"
    expect cat.post("{ward.path}/staff", `{"name":"Bo"}`).status() == 201
  })
}

test "an account has to exist, and is on the staff once" with scenarios {
  with_server(() => {
    ward = new_ward()
    staff = "{ward.path}/staff"
    expect refusal(ward.manager.post(staff, `{"name":"Bo","account":"bo"}`))
      == "400 unknown_account"
    expect refusal(ward.manager.post(staff, `{"name":"Bo","account":"MIA"}`))
      == "409 already_on_staff"
    expect ward.manager.post(staff, `{"name":"Bo","skills":["ECMO"]}`).status() == 400
  })
}

test "someone who has left loses access, and the last manager can't leave" with scenarios {
  with_server(() => {
    var ward = new_ward()
    ann = ward.hire_user("ann")
    expect ward.manager.delete("{ward.path}/staff/{ward.id("ann")}").status() == 204
    expect ann.get(ward.path).status() == 404
    expect ward.manager.get("{ward.path}/staff").int_at("staff.size") == 1

    mia = "{ward.path}/staff/{ward.id("mia")}"
    expect ward.manager.delete(mia).status() == 409
    expect ward.manager.patch(mia, each(`{"role":"charge"}`, `{"account":null}`)).status() == 409
  })
}
