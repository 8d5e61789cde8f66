import server/scenarios
import ./helpers { icu, names, refusal, today, with_server, Ward }

fn offer_path(ward: Ward, name: Str, kind: Str = "float") -> Text {
  "{ward.shift_path(today)}/volunteers/{kind}/{ward.id(name)}"
}

test "a volunteer goes first, for the kind of turn that they offered" with scenarios {
  with_server(() => {
    ward = icu()
    for _ in 0..2 {
      expect ward.client.put(offer_path(ward, "ed"), "").status() == 204
    }

    _ = ward.client.put(offer_path(ward, "di", "stay_home"), "")
    expect names(ward.client.get(ward.shift_path(today)), "volunteers") == ["ed", "di"]

    reply = ward.select(today, 2)
    expect names(reply, "going") == ["ed", "bo"]
      and reply.text_at("going.0.reason") == "volunteered"
    expect refusal(ward.client.put(offer_path(ward, "bo"), "")) == "409 has_turn"
  })
}

test "a nurse offers and withdraws only for themselves, on a shift that they work" with scenarios {
  with_server(() => {
    var ward = icu()
    flo = ward.hire_user("flo")
    expect refusal(flo.put(offer_path(ward, "flo"), "")) == "409 not_on_roster"

    ward.schedule(today, ["ann", "bo", "flo"])
    expect flo.put(offer_path(ward, "bo"), "").status() == 403
    expect flo.delete(offer_path(ward, "bo")).status() == 403
    expect flo.put(offer_path(ward, "flo"), "").status() == 204
    expect flo.delete(offer_path(ward, "flo")).status() == 204
    expect names(ward.select(today, 1), "going") == ["bo"]
  })
}

test "an offer ends when the nurse is taken off the roster" with scenarios {
  with_server(() => {
    ward = icu()
    _ = ward.client.put(offer_path(ward, "ed"), "")
    ward.schedule(today, ["ann", "bo"])
    ward.schedule(today, ["ann", "bo", "ed"])
    expect names(ward.select(today, 1), "going") == ["bo"]
  })
}

test "an offer doesn't override a minimum or an exemption" with scenarios {
  with_server(() => {
    ward = icu()
    for name in ["ann", "ed"] { _ = ward.client.put(offer_path(ward, name), "") }
    ward.exempt("ed", "2027-03-01")
    expect refusal(ward.client.put(offer_path(ward, "ed", "stay_home"), "")) == "409 exempt"

    reply = ward.select(today, 1)
    expect names(reply, "going") == ["bo"] and names(reply, "skipped") == ["ann"]
  })
}
