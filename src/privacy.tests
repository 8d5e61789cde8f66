// Why a nurse is exempt may be medical. server/two_worlds would test that it's hidden, but it tries
// too many paths on the routes that have four inputs, and passes a limit of stet's. So this file
// plays the two worlds itself.
import json
import server/scenarios { Reply, served_routes }
import ./helpers { icu, names, refusal, today, tomorrow, with_server, Ward }

// What some people were sent. Each server makes up its own ids, so they're numbered as they appear.
data Transcript { replies: List<Text> = [], ids: List<Text> = [] }

fn Transcript.add(edit self, reply: Reply) {
  var parts = List<Text>()
  for part in reply.body.split('"') {
    if part.size == 32 and part.bytes.all(byte => byte.to_digit(16) is not none) {
      @ids.push_unique(part)
      parts.push("id {@ids.find(part) else never}")
    } else if part.starts_with("2027-03-01T") {
      parts.push("a moment")
    } else {
      parts.push(part)
    }
  }

  @replies.push("{reply.status()} {parts.join("'")}")
}

// Returns what a charge nurse and another nurse are sent while Bo is exempt for this reason, and
// what a manager is.
fn play(reason: Str) -> (List<Text>, List<Text>) {
  var colleagues = Transcript {}, manager = Transcript {}
  with_server(() => {
    var ward = icu()
    ward.hire("flo")
    (cat, gus) = (ward.hire_user("cat", "charge"), ward.hire_user("gus"))
    ward.schedule(tomorrow, ["ann", "bo", "cy", "gus"])
    exemptions = ward.exemptions_path("bo")
    body = json.object().put("through", "2027-03-09").put("reason", reason).finish()
    expect ward.client.post(exemptions, body).status() == 201

    // Bo is skipped on the roster, swapped off it, and then passed while absent. The manager makes
    // one of the selections, in case that copies the reason to where others can see it.
    by_cat = ward.by(cat)
    made = ward.select(today, 2)
    expect made.text_at("skipped.1.reason") == "exempt"
    given = ward.give(tomorrow, "cy")
    refused = by_cat.give(tomorrow, "bo")
    expect refusal(refused) == "409 exempt"
    colleagues.add(refused)
    for reply in [
      by_cat.select(today, 1, "stay_home"),
      by_cat.settle(made, "cy", "complete"),
      by_cat.settle(made, "di", "cancel"),
      by_cat.swap(tomorrow, "bo", "flo"),
      by_cat.select(tomorrow, 5),
    ] {
      expect reply.status() < 300
      colleagues.add(reply)
    }

    // Ed volunteers, so it's only his replacement that reaches Bo.
    night = "2027-03-02/night"
    ward.schedule(night, ["ann", "bo", "cy", "ed"])
    by_cat.volunteer(night, "ed")
    replaced = ward.replace(by_cat.select(night, 1), "ed")
    expect names(replaced, "skipped").has("bo")
    colleagues.add(gus.get(ward.selection_path(replaced)))

    // The second round shows what the first one's writes did.
    routes = served_routes().filter(((_, path)) => path.starts_with("/units"))
    for client in [gus, cat, gus, cat] {
      for (method, pattern) in routes {
        (path, sent) = ward.fill_in(method, pattern, made.text_at("id"), given.text_at("id"))
        reply = client.call(method, path.replace("/units/:unit", ward.path), sent)
        expect method != "GET" or reply.status() == 200 or refusal(reply) == "403 not_allowed"
        colleagues.add(reply)
      }
    }

    manager.add(ward.client.get(exemptions))
  })

  (colleagues.replies, manager.replies)
}

test "nothing that a colleague is sent depends on why a nurse is exempt" with scenarios {
  (with_reason, without) = (play(each("chemotherapy", "pregnant".repeat(25))), play(""))
  expect with_reason.0.size > 80 and with_reason.0.size == without.0.size
  for at, reply in with_reason.0 { expect reply == without.0[at] }
  expect with_reason.1 != without.1
}

test "a manager who is demoted can't get a reason back by repeating a request" with scenarios {
  with_server(() => {
    var ward = icu()
    max = ward.hire_user("max", "manager").with_header("idempotency-key", "once")
    path = ward.exemptions_path("bo")
    body = `{"through":"2027-03-09","reason":"chemotherapy"}`
    for _ in 0..2 { expect max.post(path, body).contains("chemotherapy") }

    expect ward.client.patch(ward.staff_path("max"), `{"role":"charge"}`).status() == 200
    expect not max.post(path, body).contains("chemotherapy") and max.get(path).status() == 403
  })
}
