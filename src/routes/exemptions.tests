import time
import server/scenarios { hour, wait }
import ../helpers { icu, new_ward, refusal, tomorrow, with_server }

test "only a manager grants an exemption, and only they and the nurse see why" with scenarios {
  with_server(() => {
    var ward = new_ward()
    (ann, cat) = (ward.hire_user("ann"), ward.hire_user("cat", "charge"))
    path = ward.exemptions_path("ann")
    light_duty = `{"through":"2027-03-31","reason":"light duty"}`
    expect ann.post(path, light_duty).status() == 403 and cat.post(path, light_duty).status() == 403

    id = ward.client.post(path, light_duty).text_at("id")
    expect ann.get(path).text_at("exemptions.0.reason") == "light duty"
    expect cat.get(path).status() == 403 and cat.delete("{path}/{id}").status() == 403

    expect ward.client.delete("{path}/{id}").status() == 204
    expect ward.client.get(path).int_at("exemptions.size") == 0
  })
}

test "an exemption has to end, and starts on the unit's own date" with scenarios {
  with_server(() => {
    ward = new_ward()
    path = ward.exemptions_path("mia")
    expect ward.client.post(path, `{"reason":"forever"}`).status() == 400
    expect refusal(ward.client.post(path, `{"through":"2027-02-28"}`)) == "400 ends_before_start"

    wait(18 * hour)  // It's March 2 in UTC, but not yet in Chicago.
    expect ward.client.post(path, `{"through":"2027-03-01"}`).text_at("from") == "2027-03-01"
  })
}

test "an exemption can't be granted over a turn that's still assigned" with scenarios {
  with_server(() => {
    ward = icu()
    ward.schedule(tomorrow, ["ann", "bo"])
    early = ward.select(tomorrow, 1)
    path = ward.exemptions_path("bo")
    expect refusal(ward.client.post(path, `{"through":"2027-03-02"}`)) == "409 has_turn"
    expect ward.client.post(path, `{"through":"2027-03-01"}`).status() == 201
    expect ward.client.post(path, `{"through":"2027-03-02","kind":"stay_home"}`).status() == 201

    _ = ward.settle(early, "bo", "cancel")
    expect ward.client.post(path, `{"through":"2027-03-02"}`).status() == 201
  })
}

test "expired exemptions count toward the limit, and the refusal says what deleting one does"
    with scenarios {
  with_server(() => {
    var ward = new_ward()
    ward.hire("bo")
    for days_ago in 1..=100 {
      date = time.date(Clock.now()).plus_days(-days_ago) else panic("that's a date")
      ward.exempt("bo", "{date}", from: "{date}")
    }

    (path, another) = (ward.exemptions_path("bo"), `{"through":"2027-03-31"}`)
    refused = ward.client.post(path, another)
    expect refusal(refused) == "409 conflict"
    expect refused.text_at("message")
      == "This nurse has too many exemptions. Delete some that have expired, but any unpaid turn that they cover will be owed again."

    expired = ward.client.get(path).text_at("exemptions.0.id")
    expect ward.client.delete("{path}/{expired}").status() == 204
    expect ward.client.post(path, another).status() == 201
  })
}
