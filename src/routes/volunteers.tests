import server/scenarios
import ../helpers { icu, names, refusal, today, with_server, Ward }

test "a volunteer goes first, for the kind of turn that they offered" with scenarios {
  with_server(() => {
    ward = icu()
    for _ in 0..2 { expect ward.offer(today, "ed").status() == 204 }

    ward.volunteer(today, "di", "stay_home")
    expect names(ward.client.get(ward.shift_path(today)), "volunteers") == ["ed", "di"]

    reply = ward.select(today, 2)
    expect names(reply, "going") == ["ed", "bo"]
      and reply.text_at("going.0.reason") == "volunteered"
    expect refusal(ward.offer(today, "bo")) == "409 has_turn"
  })
}

test "a nurse offers and withdraws only for themselves, on a shift that they work" with scenarios {
  with_server(() => {
    var ward = icu()
    client = ward.hire_user("flo")
    flo = ward.by(client)
    expect refusal(flo.offer(today, "flo")) == "409 not_on_roster"

    ward.schedule(today, ["ann", "bo", "flo"])
    expect flo.offer(today, "bo").status() == 403
    expect flo.withdraw(today, "bo").status() == 403
    expect flo.offer(today, "flo").status() == 204
    expect flo.withdraw(today, "flo").status() == 204
    expect names(ward.select(today, 1), "going") == ["bo"]
  })
}

test "an offer ends when the nurse is taken off the roster" with scenarios {
  with_server(() => {
    ward = icu()
    ward.volunteer(today, "ed")
    ward.schedule(today, ["ann", "bo"])
    ward.schedule(today, ["ann", "bo", "ed"])
    expect names(ward.select(today, 1), "going") == ["bo"]
  })
}

test "an offer doesn't override a minimum or an exemption" with scenarios {
  with_server(() => {
    ward = icu()
    for name in ["ann", "ed"] { ward.volunteer(today, name) }
    ward.exempt("ed", "2027-03-01")
    expect refusal(ward.offer(today, "ed", "stay_home")) == "409 exempt"

    reply = ward.select(today, 1)
    expect names(reply, "going") == ["bo"] and names(reply, "skipped") == ["ann"]
  })
}
