// What the scenes share. They run the real server on a simulated network, disk and clock, which
// starts on 2027-03-01, just after 09:00 UTC.
import json
import time
import server/scenarios { Reply, TestClient, anonymous, as_user }
import ./main

pub fn with_server(scene: fn()) { scenarios.run(main.main, scene) }

pub fn sign_up(name: Str) -> TestClient {
  as_user(name).with_login(anonymous().post("/join", "name={name}&password={name}+password", :form))
}

// A unit, with the ids of its staff by name. `client` makes its requests, and is its manager unless
// `by` names someone else.
pub data Ward { client: TestClient, path: Text, ids: Map<Text, Text> }

pub fn new_ward(manager_name: Str = "mia") -> Ward {
  manager = sign_up(manager_name)
  body = json.object()
    .put("name", "ICU of {manager_name}")
    .put("time_zone", "America/Chicago")
    .put("manager_name", manager_name)
    .finish()
  unit = manager.post("/units", body)
  ids = Map.of_pairs([(copy manager_name, unit.text_at("you"))])
  Ward { client: manager, path: "/units/{unit.text_at("id")}", ids }
}

pub fn Ward.id(self, name: Str) -> Text { @ids.get(name) else panic("nobody has that name") }

// Adds a nurse who has no account.
pub fn Ward.hire(edit self, name: Str, skills: List<Text> = []) {
  body = json.object().put("name", name).put("skills", skills).finish()
  @ids[name] = @client.post("{@path}/staff", body).text_at("id")
}

// Adds someone who has an account, and returns them signed in.
pub fn Ward.hire_user(
  edit self,
  name: Str,
  role: Str = "nurse",
  skills: List<Text> = [],
) -> TestClient {
  client = sign_up(name)
  body = json.object()
    .put("name", name)
    .put("role", role)
    .put("skills", skills)
    .put("account", name)
    .finish()
  @ids[name] = @client.post("{@path}/staff", body).text_at("id")
  client
}

pub fn Ward.staff_path(self, name: Str) -> Text { "{@path}/staff/{@id(name)}" }

pub fn Ward.set_skills(self, name: Str, skills: List<Text>) {
  body = json.object().put("skills", skills).finish()
  expect @client.patch(@staff_path(name), body).status() == 200
}

pub fn Ward.dismiss(self, name: Str) { expect @client.delete(@staff_path(name)).status() == 204 }

// A refusal's status and code, such as "409 already_on_staff".
pub fn refusal(reply: Reply) -> Text { "{reply.status()} {reply.text_at("error")}" }

// The `name` of each item of a list in a reply.
pub fn names(reply: Reply, list: Str) -> List<Text> {
  List.filled_by(reply.int_at("{list}.size"), at => reply.text_at("{list}.{at}.name"))
}

// A selection's first nurse and their reason, such as "ann owed_turn".
pub fn who_goes_and_why(selection: Reply) -> Text {
  "{selection.text_at("going.0.name")} {selection.text_at("going.0.reason")}"
}

pub const yesterday = "2027-02-28/day"
pub const today = "2027-03-01/day"
pub const tomorrow = "2027-03-02/day"

// The day shift that's this many days before today's.
pub fn days_ago(days: Int) -> Text {
  "{time.Date.of(2027, 3, 1)?.plus_days(-days) else panic("that's a date")}/day"
}

// A date in the month before today.
pub fn february(day: Int) -> Text { "2027-02-{day.zero_pad(2)}" }

pub fn Ward.shift_path(self, shift: Str) -> Text { "{@path}/shifts/{shift}" }

pub fn Ward.roster_of(self, nurses: [Str]) -> Text {
  json.object().put("roster", nurses.map(name => @id(name))).finish()
}

pub fn Ward.schedule(self, shift: Str, nurses: [Str]) {
  expect @client.put(@shift_path(shift), @roster_of(nurses)).status() == 200
}

pub fn Ward.require_skill(self, skill: Str, count: Int) {
  body = "\{\"minimums\":[{json.object().put("skill", skill).put("count", count).finish()}]}"
  expect @client.patch(@path, body).status() == 200
}

pub fn Ward.require_no_skill(self) {
  expect @client.patch(@path, `{"minimums":[]}`).status() == 200
}

data RuleChanges is json.Json { order: Text?, recent_days: Int?, shared_rotation: Bool? }

// Any that aren't given stay as they are.
pub fn Ward.set_turn_rules(
  self,
  order: Str? = none,
  recent_days: Int? = none,
  shared_rotation: Bool? = none,
) {
  body = json.object().put("turn_rules", RuleChanges { order, recent_days, shared_rotation })
  expect @client.patch(@path, body.finish()).status() == 200
}

// Five nurses who are due in this order, and all work today. Only Ann knows ECMO, which is
// required.
pub fn icu() -> Ward {
  var ward = new_ward()
  ward.hire("ann", ["ecmo", "vent"])
  ward.hire("bo", ["vent"])
  ward.hire("cy")
  ward.hire("di", ["vent"])
  ward.hire("ed")
  ward.require_skill("ecmo", 1)
  ward.schedule(today, ["ann", "bo", "cy", "di", "ed"])
  ward
}

pub fn Ward.exemptions_path(self, name: Str) -> Text { "{@staff_path(name)}/exemptions" }

// By default it starts today and covers both kinds.
pub fn Ward.exempt(self, name: Str, through: Str, from: Str? = none, kind: Str? = none) {
  var body = json.object().put("through", through)
  if from is some(date) { body = body.put("from", date) }
  if kind is some(only) { body = body.put("kind", only) }
  expect @client.post(@exemptions_path(name), body.finish()).status() == 201
}

pub fn Ward.revoke_first_exemption(self, name: Str) {
  id = @client.get(@exemptions_path(name)).text_at("exemptions.0.id")
  expect @client.delete("{@exemptions_path(name)}/{id}").status() == 204
}

fn Ward.offer_path(self, shift: Str, name: Str, kind: Str) -> Text {
  "{@shift_path(shift)}/volunteers/{kind}/{@id(name)}"
}

pub fn Ward.offer(self, shift: Str, name: Str, kind: Str = "float") -> Reply {
  @client.put(@offer_path(shift, name, kind), "")
}

// Makes an offer that has to be accepted.
pub fn Ward.volunteer(self, shift: Str, name: Str, kind: Str = "float") {
  expect @offer(shift, name, kind).status() == 204
}

pub fn Ward.withdraw(self, shift: Str, name: Str, kind: Str = "float") -> Reply {
  @client.delete(@offer_path(shift, name, kind))
}

pub fn Ward.select(self, shift: Str, count: Int, kind: Str = "float") -> Reply {
  @client.post(
    "{@shift_path(shift)}/selections",
    json.object().put("kind", kind).put("count", count).finish(),
  )
}

pub fn Ward.selection_path(self, selection: Reply) -> Text {
  "{@path}/selections/{selection.text_at("id")}"
}

pub fn Ward.cancel_selection(self, selection: Reply) -> Reply {
  @client.post("{@selection_path(selection)}/cancel", "")
}

// `verb` is "complete" or "cancel".
pub fn Ward.settle(self, selection: Reply, name: Str, verb: Str) -> Reply {
  @client.post("{@selected_turn_path(selection, name)}/{verb}", "")
}

pub fn Ward.turn_body(self, name: Str, kind: Str = "float", note: Str = "Asked for") -> Text {
  json.object().put("kind", kind).put("nurse", @id(name)).put("note", note).finish()
}

// Gives a turn by hand.
pub fn Ward.give(
  self,
  shift: Str,
  name: Str,
  kind: Str = "float",
  note: Str = "Asked for",
) -> Reply {
  @client.post("{@shift_path(shift)}/turns", @turn_body(name, kind, note))
}

// Each entry is a nurse's name, a shift and a kind.
pub fn Ward.log_body(self, entries: [(Str, Str, Str)], note: Str = "From paper") -> Text {
  turns = entries.map(((name, shift, kind)) => {
    json
      .object()
      .object("shift", shift_json(shift))
      .put("kind", kind)
      .put("nurse", @id(name))
      .finish()
  })

  "\{\"note\":{json.quote(note)},\"turns\":[{turns.join(",")}]}"
}

pub fn Ward.log(self, entries: [(Str, Str, Str)], note: Str = "From paper") -> Reply {
  @client.post("{@path}/turns", @log_body(entries, note))
}

pub fn Ward.manual_turn_path(self, id: Str) -> Text { "{@path}/turns/{id}" }

// `verb` is "complete" or "cancel".
pub fn Ward.settle_turn(self, id: Str, verb: Str) -> Reply {
  @client.post("{@manual_turn_path(id)}/{verb}", "")
}

// The path of the turn that a selection gave this nurse.
pub fn Ward.selected_turn_path(self, selection: Reply, name: Str) -> Text {
  "{@selection_path(selection)}/turns/{@id(name)}"
}

// `turn` is a path, from `manual_turn_path` or `selected_turn_path`.
pub fn Ward.void(self, turn: Str, note: Str = "Wrong nurse") -> Reply {
  @client.post("{turn}/void", json.object().put("note", note).finish())
}

pub fn Ward.replace(self, selection: Reply, name: Str, note: Str = "Can't leave") -> Reply {
  @client.post(
    "{@selected_turn_path(selection, name)}/replace",
    json.object().put("note", note).finish(),
  )
}

pub fn Ward.history(self, name: Str) -> Reply { @client.get("{@staff_path(name)}/history") }

// The events in a nurse's history, latest first.
pub fn Ward.events(self, name: Str) -> List<Text> {
  @dated_events(name).map(entry => copy entry.cut(' ').0)
}

// The same with their dates, such as "waived 2027-02-01".
pub fn Ward.dated_events(self, name: Str) -> List<Text> {
  reply = @history(name)
  List.filled_by(reply.int_at("history.size"), at => {
    "{reply.text_at("history.{at}.event")} {reply.text_at("history.{at}.shift.date")}"
  })
}

pub fn Ward.order(self, shift: Str, kind: Str = "float") -> Reply {
  @client.get("{@shift_path(shift)}/order/{kind}")
}

// The standing of a nurse who is in that shift's line, as JSON.
pub fn Ward.standing(self, shift: Str, name: Str, kind: Str = "float") -> Text {
  order = @order(shift, kind)
  place = names(order, "order").find(name) else panic("they aren't in line")
  order.json_at("order.{place}.standing")
}

// The date from which a nurse who is in today's line owes a float.
pub fn Ward.owes_since(self, name: Str) -> Text? {
  json.parse(@standing(today, name)).at("owes_since").at("date").opt_text()
}

fn shift_json(shift: Str) -> json.Writer {
  (date, period) = shift.cut('/')
  json.object().put("date", date).put("period", period else panic("a shift has a period"))
}

pub fn Ward.swap_body(self, shift: Str, from: Str, to: Str, in_return: Str? = none) -> Text {
  body = json.object().object("shift", shift_json(shift)).put("from", @id(from)).put("to", @id(to))
  if in_return is some(other) {
    body.object("in_return", shift_json(other)).finish()
  } else {
    body.finish()
  }
}

pub fn Ward.swap(self, shift: Str, from: Str, to: Str, in_return: Str? = none) -> Reply {
  @client.post("{@path}/swaps", @swap_body(shift, from, to, in_return))
}

// A path and a body for any route, about Bo and today's shift in `icu` once Flo has been hired. The
// path still has ":unit" in it.
pub fn Ward.fill_in(self, method: Str, pattern: Str, selection: Str, turn: Str) -> (Text, Text) {
  body = match pattern.cut_last('/').1 {
    some("staff") => `{"name":"Zed"}`
    some("exemptions") => `{"through":"2027-09-01"}`
    some(":period") => @roster_of(["ann", "bo"])
    some("selections") => `{"kind":"float","count":1}`
    some("turns") if pattern == "/units/:unit/turns" => @log_body([("bo", yesterday, "float")])
    some("turns") => @turn_body("bo")
    some("void" | "replace") => `{"note":"Wrong nurse"}`
    some("swaps") => @swap_body(today, "cy", "flo")
    _ => `{}`
  }

  path = pattern
    .replace(":date/:period", today)
    .replace(":kind", "float")
    .replace(":nurse", @id("bo"))
    .replace("selections/:id", "selections/{selection}")
    .replace("turns/:id", "turns/{turn}")
    .replace(":id", @id("bo"))
  (path, if method == "GET" { "" } else { body })
}

// Ann, Bo, Cy and Di are due in that order, and are returned signed in. Ann knows ECMO, which isn't
// required, and Cy is a charge nurse.
pub fn small_ward() -> (Ward, [TestClient; 4]) {
  var ward = new_ward()
  ann = ward.hire_user("ann", skills: ["ecmo"])
  (bo, cy, di) = (ward.hire_user("bo"), ward.hire_user("cy", "charge"), ward.hire_user("di"))
  (ward, [ann, bo, cy, di])
}

// The same unit, with this client making the requests.
pub fn Ward.by(self, client: TestClient) -> Ward { Ward { ..self, client } }

pub const four_nurses: [Str] = ["ann", "bo", "cy", "di"]

// A unit in UTC where `four_nurses` work today, and are due in that order. Only Ann knows ECMO,
// which is required. It's returned as its manager uses it, as Cat the charge nurse does, and as Bo
// does.
pub fn ward_of_four() -> (Ward, Ward, Ward) {
  var ward = new_ward()
  expect ward.client.patch(ward.path, `{"time_zone":"UTC"}`).status() == 200
  ward.require_skill("ecmo", 1)
  ward.hire("ann", ["ecmo"])
  bo = ward.hire_user("bo")
  for name in ["cy", "di"] { ward.hire(name) }
  cat = ward.hire_user("cat", "charge")
  ward.schedule(today, four_nurses)
  (copy ward, ward.by(cat), ward.by(bo))
}
