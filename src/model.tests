// Runs a unit for weeks, beside a plain model that's written from NOTES.md and README.md. Where the
// server searches each nurse's marks, the model replays its records in the order of their shifts
// and keeps running totals. To choose who goes, it tries every group.
import json
import random
import time
import server/scenarios { Reply, TestClient, day, wait }
import ./helpers { names, new_ward, refusal, with_server, Ward }

// A day, where 1 is March 1, and an index into `periods`.
type Slot = (Int, Int)

const periods: [Str] = ["day", "evening", "night"]
const long_ago: Slot = (-999, 0)
const far_ahead: Slot = (999, 0)
const recent_days = 5

fn date_of(number: Int) -> time.Date {
  time.Date.of(2027, 2, 28)?.plus_days(number) else panic("that's a date")
}

fn path_of(slot: Slot) -> Text { "{date_of(slot.0)}/{periods[slot.1]}" }

// ## The model

// With no kind, it covers both.
data Leave { id: Text = "", from: Int, through: Int, kind: Text? }

fn Leave.covers(self, slot: Slot, kind: Str) -> Bool {
  @from <= slot.0 <= @through and (@kind is none or @kind == kind)
}

// Everywhere else, a worker is an index into `Model.workers`.
data Worker {
  name: Text,
  client: TestClient,
  skills: List<Text>,
  leaves: List<Leave> = [],
  has_left: Bool = false,
}

data Plan { roster: List<Int> = [], offers: List<(Int, Text)> = [] }

type Way = selected | by_hand | logged

// A selection, or one turn that was recorded another way. A canceled or voided turn is taken out of
// it, and a canceled selection out of the model. A replacement is another of these, with its
// selection's id.
data Record {
  id: Text,
  way: Way = :selected,
  slot: Slot,
  kind: Text,
  assigned: List<Int> = [],
  completed: List<Int> = [],
  deferred: List<Int> = [],
  waived: List<Int> = [],
  going: List<Int> = [],  // as the reply lists them, whatever happens later
  skipped: List<Int> = [],
}

fn Record.has_sent(self, at: Int) -> Bool { @assigned.has(at) or @completed.has(at) }

data Model {
  workers: List<Worker> = [],
  plans: Map<Slot, Plan> = Map(),
  records: List<Record> = [],
  counts_turns: Bool,
  is_shared: Bool,
  today: Int = 1,
}

// One nurse's place in one line. The counts are of recent turns.
data Tally {
  completed: Int = 0,
  assigned: Int = 0,
  waived: List<Slot> = [],
  last: Slot? = none,
  owes_since: Slot? = none,
}

fn Model.tally(self, at: Int, slot: Slot, kind: Str) -> Tally {
  var tally = Tally {}
  for record in @records.sorted_by(record => record.slot) {
    if record.kind != kind and not @is_shared { continue }
    if record.slot.0 >= slot.0 - recent_days {
      if record.completed.has(at) { tally.completed += 1 }
      if record.assigned.has(at) { tally.assigned += 1 }
      if record.waived.has(at) { tally.waived.push_unique(record.slot) }
    }

    if record.has_sent(at) or record.waived.has(at) { tally.last = record.slot }
    if record.has_sent(at) { tally.owes_since = none }
    if record.deferred.has(at)
        and not @is_exempt(at, record.slot, record.kind)
        and not @was_sent_after(record, at, kind) {
      tally.owes_since = tally.owes_since else record.slot
    }
  }

  tally
}

// Whether the nurse was given a turn after this record was made, on any shift. A log gives none.
fn Model.was_sent_after(self, record: Record, at: Int, kind: Str) -> Bool {
  place = @records.find(record) else panic("it's one of the model's")
  @records[place + 1..].any(later => {
    later.way is not :logged and (later.kind == kind or @is_shared) and later.has_sent(at)
  })
}

fn Model.is_exempt(self, at: Int, slot: Slot, kind: Str) -> Bool {
  @workers[at].leaves.any(leave => leave.covers(slot, kind))
}

fn Model.is_away(self, at: Int, slot: Slot) -> Bool {
  @records.any(record => record.slot == slot and record.has_sent(at))
}

fn Model.has_had_turn(self, at: Int, slot: Slot, kind: Str) -> Bool {
  @records.any(
    record => record.slot == slot and (record.kind == kind or @is_shared) and record.has_sent(at)
  )
}

fn Model.staff(self) -> List<Int> {
  List.filled_by(@workers.size, at => at).filter(at => not @workers[at].has_left)
}

fn Model.plan(self, slot: Slot) -> Plan { @plans.get(slot) else Plan {} }

fn Model.present(self, slot: Slot) -> List<Int> {
  @plan(slot).roster.filter(at => not @workers[at].has_left and not @is_away(at, slot))
}

// Someone's place in line. The lowest `due` is first when nobody volunteers.
data Waiting { at: Int, offered: Bool, is_exempt: Bool, tally: Tally, due: (Slot, Int, Slot, Int) }

fn Model.line(self, slot: Slot, kind: Str, nurses: [Int]) -> List<Waiting> {
  line = nurses.map(at => {
    (tally, is_exempt) = (@tally(at, slot, kind), @is_exempt(at, slot, kind))
    recent = tally.completed + tally.assigned + tally.waived.size
    debt = if is_exempt { far_ahead } else { tally.owes_since else far_ahead }
    due = (debt, if @counts_turns { recent } else { 0 }, tally.last else long_ago, at)
    offered = @plan(slot).offers.has((at, copy kind)) and not is_exempt
    Waiting { at, offered, is_exempt, tally, due }
  })

  line.filter(one => one.offered).sorted_by(one => one.due)
    + line.filter(one => not one.offered).sorted_by(one => one.due)
}

const minimums: [(Str, Int)] = [("ecmo", 1), ("vent", 2)]

fn Model.holders(self, nurses: [Int], skill: Str) -> Int {
  nurses.count(at => @workers[at].skills.has(skill))
}

fn Model.best_group(self, line: [Waiting], count: Int) -> List<Waiting>? {
  var best: List<Waiting>? = none
  for bits in reverse 0..(1 << line.size) {  // The front of the line is the highest bit.
    var going = List<Waiting>(), kept = List<Int>()
    for place, one in line {
      if ((bits >> (line.size - 1 - place)) & 1) == 1 { going.push(one) } else { kept.push(one.at) }
    }

    is_safe = minimums.all(((skill, needed)) => @holders(kept, skill) >= needed)
    is_allowed = going.size <= count and going.all(one => not one.is_exempt)
    if is_safe and is_allowed and going.size > (best?.size else -1) { best = going }
  }

  best
}

// The nurse's skills that the shift would be short of, if they left those who are present.
fn Model.needed_for(self, at: Int, present: [Int]) -> List<Text> {
  others = present.filter(other => other != at)
  minimums
    .filter(
      ((skill, needed)) => @workers[at].skills.has(skill) and @holders(others, skill) < needed
    )
    .map(((skill, _)) => copy skill)
}

// ## Comparing it with the server

fn Model.name(self, at: Int) -> Text { @workers[at].name }

fn slot_json(field: Str, slot: Slot?) -> Text {
  (number, period) = slot else return ""
  ",\"{field}\":\{\"date\":\"{date_of(number)}\",\"period\":\"{periods[period]}\"}"
}

fn Tally.json(self) -> Text {
  "\{\"completed\":{@completed},\"assigned\":{@assigned},\"waived\":{@waived.size}"
    + "{slot_json("last_turn", @last)}{slot_json("owes_since", @owes_since)}}"
}

// `list` is where the reply has the line for this shift.
fn Model.check_line(self, reply: Reply, list: Str, slot: Slot, kind: Str) {
  nurses = if @plans.has(slot) { @present(slot) } else { @staff() }
  line = @line(slot, kind, nurses)
  expect names(reply, list) == line.map(one => @name(one.at))
  for place, one in line {
    expect reply.json_at("{list}.{place}.standing") == one.tally.json()
    expect reply.json_at("{list}.{place}.volunteered") == "{one.offered}"
    shown = reply.json_at("{list}.{place}")
    expect shown.contains(`"likely_skip":"exempt"`) == one.is_exempt
    expect shown.contains(`"likely_skip":"essential"`)
      == (not one.is_exempt and not @needed_for(one.at, nurses).is_empty())
  }
}

// `expected` is a status, or a refusal such as "409 has_turn". Returns whether it was accepted.
fn is_accepted(reply: Reply, expected: Str) -> Bool {
  expect expected == if reply.status() < 300 { "{reply.status()}" } else { refusal(reply) }
  reply.status() < 300
}

// ## Steps, which are each taken in both

fn Model.send_rules(self, ward: Ward) {
  order = if @counts_turns { "fewest_recent" } else { "longest_ago" }
  ward.set_turn_rules(order, recent_days, @is_shared)
}

fn Model.hire(edit self, edit ward: Ward, skills: List<Text>) {
  name = "n{@workers.size}"
  client = ward.hire_user(name, skills: skills)
  @workers.push(Worker { name, client, skills })
}

fn Model.dismiss(edit self, ward: Ward, at: Int) {
  ward.dismiss(@name(at))
  @workers[at].has_left = true
}

fn Model.retrain(edit self, ward: Ward, at: Int, skills: List<Text>) {
  ward.set_skills(@name(at), skills)
  @workers[at].skills = skills
}

fn Model.schedule(edit self, ward: Ward, slot: Slot, roster: List<Int>) {
  plan = @plan(slot)
  drops_turn = plan.roster.any(at => not roster.has(at) and @is_away(at, slot))
  body = ward.roster_of(roster.map(at => @workers[at].name[..]))
  reply = ward.client.put(ward.shift_path(path_of(slot)), body)
  if is_accepted(reply, if drops_turn { "409 has_turn" } else { "200" }) {
    @plans[slot] = Plan { roster, offers: plan.offers.filter(((at, _)) => roster.has(at)) }
  }
}

fn Model.offer(edit self, ward: Ward, slot: Slot, kind: Str, at: Int) {
  expected = if not @plan(slot).roster.has(at) {
    "409 not_on_roster"
  } else if @is_away(at, slot) {
    "409 has_turn"
  } else if @is_exempt(at, slot, kind) {
    "409 exempt"
  } else {
    "204"
  }

  if is_accepted(ward.offer(path_of(slot), @name(at), kind), expected) {
    @plans.get_or_insert(slot, Plan {}).offers.push_unique((at, copy kind))
  }
}

fn Model.withdraw(edit self, ward: Ward, slot: Slot, kind: Str, at: Int) {
  expect ward.withdraw(path_of(slot), @name(at), kind).status() == 204
  @plans.get_or_insert(slot, Plan {}).offers.retain(offer => offer != (at, copy kind))
}

// Puts `to` on a shift in place of `from`, and returns the refusal if there is one.
fn Model.hand_over(edit self, slot: Slot, from: Int, to: Int) -> Text? {
  (plan, before) = (@plan(slot), @present(slot))
  if not plan.roster.has(from) { return "409 not_on_roster" }
  if @is_away(from, slot) { return "409 has_turn" }
  if plan.roster.has(to) { return "409 already_on_roster" }

  @plans[slot] = Plan {
    roster: plan.roster.filter(at => at != from) + [to],
    offers: plan.offers.filter(((at, _)) => at != from),
  }

  has_sent_anyone = @records.any(
    record => record.slot == slot and not (record.assigned + record.completed).is_empty()
  )
  if has_sent_anyone and @is_shorter(slot, before) { "409 below_minimum" } else { none }
}

// Whether a shift is below a minimum, with less of that skill than `before` had between them.
fn Model.is_shorter(self, slot: Slot, before: [Int]) -> Bool {
  minimums.any(((skill, needed)) => {
    @holders(@present(slot), skill) < min(needed, @holders(before, skill))
  })
}

fn Model.is_late(self, slot: Slot) -> Bool {
  slot.0 <= @today or @records.any(record => record.slot == slot)
}

// The nurse `by` records it if they may, and otherwise the manager does.
fn Model.swap(edit self, ward: Ward, slot: Slot, from: Int, to: Int, in_return: Slot?, by: Int?) {
  var swapped = copy self
  var refused = swapped.hand_over(slot, from, to)
  if refused is none and in_return is some(other) { refused = swapped.hand_over(other, to, from) }

  other_path = in_return.map(path_of)
  client = if by is some(nurse) { @workers[nurse].client } else { ward.client }
  var reply = ward.by(client).swap(path_of(slot), @name(from), @name(to), other_path)
  slots = [slot, in_return else slot]
  if by is not none and slots.any(one => @is_late(one)) {
    expect refusal(reply) == "403 not_allowed"
    reply = ward.swap(path_of(slot), @name(from), @name(to), other_path)
  } else if by is not none and slots.any(one => swapped.is_shorter(one, @present(one))) {
    refused = refused else "409 below_minimum"
  }

  if is_accepted(reply, refused else "201") { self = swapped }
}

fn Model.exempt(edit self, ward: Ward, at: Int, leave: Leave) {
  has_turn =
    @records.any(record => record.assigned.has(at) and leave.covers(record.slot, record.kind))
  var body =
    json.object().put("from", "{date_of(leave.from)}").put("through", "{date_of(leave.through)}")
  if leave.kind is some(kind) { body = body.put("kind", kind) }
  reply = ward.client.post(ward.exemptions_path(@name(at)), body.finish())
  if is_accepted(reply, if has_turn { "409 has_turn" } else { "201" }) {
    @workers[at].leaves.push(Leave { ..leave, id: reply.text_at("id") })
  }
}

fn Model.revoke_latest(edit self, ward: Ward, at: Int) {
  leave = @workers[at].leaves.pop() else return
  path = "{ward.exemptions_path(@name(at))}/{leave.id}"
  expect ward.client.delete(path).status() == 204
}

// Whether a nurse who was skipped owes the turn.
fn Waiting.owes(self, going: [Waiting], is_filled: Bool) -> Bool {
  not @is_exempt
    and (not @offered
      or not is_filled
      or going.any(other => not other.offered and @due < other.due))
}

fn Waiting.reason(self) -> Str {
  if @offered { return "volunteered" }
  if @tally.owes_since is none { "next_in_line" } else { "owed_turn" }
}

// Records who goes and who is skipped, and compares them with the end of each list in the reply.
fn Model.send(
  edit self,
  reply: Reply,
  slot: Slot,
  kind: Str,
  going: [Waiting],
  passed: [Waiting],
  is_filled: Bool,
) {
  earlier = @parts_of(reply.text_at("id"))
  skipped = passed.filter(one => not earlier.any(record => record.skipped.has(one.at)))
  deferred = passed.filter(one => {
    one.owes(going, is_filled) and not earlier.any(record => record.deferred.has(one.at))
  })

  // Someone who is absent can't offer, so they're never ahead of a volunteer.
  absent = @staff().filter(at => not @present(slot).has(at) and not @has_had_turn(at, slot, kind))
  passed_absent = @line(slot, kind, absent).filter(one => {
    not is_filled or (not going[going.size - 1].offered and one.due < going[going.size - 1].due)
  })

  @records.push(Record {
    id: reply.text_at("id"),
    slot,
    kind,
    assigned: going.map(one => one.at),
    deferred: deferred.map(one => one.at),
    waived: (skipped + passed_absent).filter(one => one.is_exempt).map(one => one.at),
    going: going.map(one => one.at),
    skipped: skipped.map(one => one.at),
  })

  parts = @parts_of(reply.text_at("id"))
  expect names(reply, "going") == parts.flat_map(one => copy one.going).map(at => @name(at))
  expect names(reply, "skipped") == parts.flat_map(one => copy one.skipped).map(at => @name(at))
  for nth, one in going {
    place = reply.int_at("going.size") - going.size + nth
    expect reply.text_at("going.{place}.reason") == one.reason()
  }

  for nth, one in skipped {
    place = reply.int_at("skipped.size") - skipped.size + nth
    needed = if one.is_exempt { [] } else { @needed_for(one.at, @present(slot)) }
    expect reply.text_at("skipped.{place}.reason")
      == if one.is_exempt { "exempt" } else { "essential" }
    expect reply.json_at("skipped.{place}.skills") == json.encode(needed)
  }

  for place, at in parts.flat_map(one => copy one.skipped) {
    expect reply.json_at("skipped.{place}.owes_turn") == "{parts.any(one => one.deferred.has(at))}"
  }
}

fn Model.select(edit self, ward: Ward, slot: Slot, kind: Str, count: Int) {
  line = @line(slot, kind, @present(slot))
  reply = ward.select(path_of(slot), count, kind)
  going = @best_group(line, count) else {
    expect refusal(reply) == "409 below_minimum"
    return
  }

  is_filled = going.size == count
  reached = if is_filled {
    line.find(going[count - 1]) else panic("they're in line")
  } else {
    line.size
  }

  skipped = line[..reached].filter(one => not going.has(one))
  @send(reply, slot, kind, going, skipped, is_filled)
  expect reply.int_at("unfilled") == count - going.size and reply.json_at("exhaustive") == "true"

  // Whatever the model says, nobody who has just been sent still owes a turn.
  for place, name in names(reply, "tomorrow.order") {
    if names(reply, "going").has(name) {
      expect not reply.json_at("tomorrow.order.{place}.standing").contains("owes_since")
    }
  }

  @check_line(reply, "tomorrow.order", (slot.0 + 1, slot.1), kind)
}

// Why a nurse can't have a turn, however it's recorded.
fn Model.bar_to_turn(self, at: Int, slot: Slot, kind: Str) -> Text? {
  if @is_away(at, slot) { return "409 has_turn" }
  if @is_exempt(at, slot, kind) { "409 exempt" } else { none }
}

// Whose turns a selection of one would waive, if it sent this nurse.
fn Model.waived_by(self, at: Int, slot: Slot, kind: Str) -> List<Int> {
  line = @line(slot, kind, @staff().filter(other => not @has_had_turn(other, slot, kind)))
  place = line.find_where(one => one.at == at) else panic("they're in line")
  line[..place].filter(one => one.is_exempt).map(one => one.at)
}

fn Model.give(edit self, ward: Ward, slot: Slot, kind: Str, at: Int) {
  expected = if @workers[at].has_left {
    "400 unknown_nurse"
  } else if not @plan(slot).roster.has(at) {
    "409 not_on_roster"
  } else if @bar_to_turn(at, slot, kind) is some(bar) {
    bar
  } else if not @needed_for(at, @present(slot)).is_empty() {
    "409 below_minimum"
  } else {
    "201"
  }

  reply = ward.give(path_of(slot), @name(at), kind)
  if not is_accepted(reply, expected) { return }
  line = @line(slot, kind, @present(slot)).map(one => @name(one.at))
  expect names(reply, "passed_over") == line[..line.find(@name(at)) else panic("they're in line")]
  @records.push(Record {
    id: reply.text_at("id"),
    way: :by_hand,
    slot,
    kind,
    assigned: [at],
    waived: @waived_by(at, slot, kind),
  })
}

fn Model.log(edit self, ward: Ward, kind: Str, entries: [(Int, Slot)]) {
  paths = entries.map(((_, slot)) => path_of(slot))
  reply = ward.log(
    List.filled_by(
      entries.size,
      place => (@workers[entries[place].0].name[..], paths[place][..], kind),
    )
  )
  var logged = copy self
  for place, (at, slot) in entries {
    refused = if slot.0 >= @today {
      "409 too_early"
    } else if @workers[at].has_left {
      "400 unknown_nurse"
    } else {
      logged.bar_to_turn(at, slot, kind)
    }

    if refused is some(expected) {
      expect refusal(reply) == expected and reply.text_at("field") == "turns[{place}]"
      return
    }

    logged.records.push(Record { id: "", way: :logged, slot, kind, completed: [at] })
  }

  expect reply.status() == 201
  places = List.filled_by(entries.size, place => place)
  for place in places.sorted_by(one => (entries[one].1, one)) {
    (at, slot) = entries[place]
    (id, waived) = (reply.text_at("turns.{place}.id"), @waived_by(at, slot, kind))
    @records.push(Record { id, way: :logged, slot, kind, completed: [at], waived })
  }
}

// A selection and its replacements.
fn Model.parts_of(self, id: Str) -> List<Record> { @records.filter(record => record.id == id) }

// `which` is an index into `records`, here and below.
fn Model.turn_path(self, ward: Ward, which: Int, at: Int) -> Text {
  record = @records[which]
  if record.way is not :selected { return ward.manual_turn_path(record.id) }
  "{ward.path}/selections/{record.id}/turns/{ward.id(@name(at))}"
}

fn Model.complete(edit self, ward: Ward, which: Int, at: Int) {
  path = "{@turn_path(ward, which, at)}/complete"
  edit record = @records[which]
  expected = if record.slot.0 > @today { "409 too_early" } else { "200" }
  if is_accepted(ward.client.post(path, ""), expected) {
    record.assigned.retain(other => other != at)
    record.completed.push_unique(at)
  }
}

fn Model.cancel_turn(edit self, ward: Ward, which: Int, at: Int) {
  path = "{@turn_path(ward, which, at)}/cancel"
  expected = if @records[which].completed.has(at) { "409 already_completed" } else { "200" }
  if is_accepted(ward.client.post(path, ""), expected) { @forget_turn(which, at) }
}

fn Model.void(edit self, ward: Ward, which: Int, at: Int) {
  expected = if @records[which].completed.has(at) { "200" } else { "409 not_completed" }
  if is_accepted(ward.void(@turn_path(ward, which, at)), expected) { @forget_turn(which, at) }
}

fn Model.replace(edit self, ward: Ward, which: Int, at: Int) {
  record = @records[which]
  before = ward.client.get("{ward.path}/selections/{record.id}")
  reply = ward.client.post("{@turn_path(ward, which, at)}/replace", `{"note":"Can't leave"}`)
  if record.completed.has(at) {
    expect refusal(reply) == "409 already_completed"
    return
  }

  present = (@present(record.slot) + [at]).filter(one => not @workers[one].has_left)
  left_out = @parts_of(record.id).flat_map(one => {
    one.going + one.skipped.filter(
      other => one.waived.has(other) or @is_exempt(other, record.slot, record.kind)
    )
  })

  line = @line(record.slot, record.kind, present.filter(other => not left_out.has(other)))
  place = line.find_where(one => {
    kept = present.filter(other => other != one.at)
    not one.is_exempt and minimums.all(((skill, needed)) => @holders(kept, skill) >= needed)
  }) else {
    expect refusal(reply) == "409 no_replacement"
    return
  }

  @records[which].assigned.retain(other => other != at)
  @send(reply, record.slot, record.kind, [line[place]], line[..place], is_filled: true)
  for field in ["count", "unfilled", "canceled"] {
    expect reply.json_at(field) == before.json_at(field)
  }
}

fn Model.forget_turn(edit self, which: Int, at: Int) {
  edit record = @records[which]
  record.assigned.retain(other => other != at)
  record.completed.retain(other => other != at)
  id = copy record.id
  if @parts_of(id).all(one => one.assigned.is_empty() and one.completed.is_empty()) {
    @records.retain(one => one.id != id)
  }
}

fn Model.cancel(edit self, ward: Ward, which: Int) {
  record = @records[which]
  expected = if @parts_of(record.id).all(one => one.completed.is_empty()) {
    "200"
  } else {
    "409 already_completed"
  }

  if is_accepted(ward.client.post("{ward.path}/selections/{record.id}/cancel", ""), expected) {
    @records.retain(one => one.id != record.id)
  }
}

// ## Random weeks

// Settles a turn of one of the latest records, or cancels its whole selection.
fn Model.settle_any(edit self, ward: Ward, edit rng: random.Rng) {
  if @records.is_empty() { return }
  which = @records.size - 1 - rng.below(min(@records.size, 5))
  if @records[which].way is :selected and rng.below(8) == 0 { return @cancel(ward, which) }
  at = rng.choice(@records[which].assigned + @records[which].completed) else return
  if rng.below(3) == 0 { @cancel_turn(ward, which, at) } else { @complete(ward, which, at) }
}

// Mostly of a recent turn that's assigned, on any shift.
fn Model.replace_any(edit self, ward: Ward, edit rng: random.Rng) {
  places = List.filled_by(@records.size, which => which)
  open =
    places.filter(one => @records[one].way is :selected and not @records[one].assigned.is_empty())
  which = rng.choice(open.last_items(5)) else return
  at = rng.choice(@records[which].assigned + @records[which].completed) else return
  @replace(ward, which, at)
}

// Mostly of a turn that's completed, however long ago.
fn Model.void_any(edit self, ward: Ward, edit rng: random.Rng) {
  places = List.filled_by(@records.size, which => which)
  which = rng.choice(places.filter(one => not @records[one].completed.is_empty())) else return
  at = rng.choice(@records[which].assigned + @records[which].completed) else return
  @void(ward, which, at)
}

// Anyone who has been on the staff, but seldom one who has left.
fn Model.any_worker(self, edit rng: random.Rng) -> Int {
  if rng.below(10) == 0 { return rng.below(@workers.size) }
  rng.choice(@staff()) else panic("whoever leaves is replaced")
}

// Its shifts go back past the recent days, and may have no roster.
fn Model.log_any(edit self, ward: Ward, edit rng: random.Rng, slot: Slot, kind: Str) {
  entries = List.filled_by(1 + rng.below(3), _ => {
    (
      @any_worker(edit rng),
      if rng.below(3) == 0 { slot } else { (@today - 1 - rng.below(9), rng.below(3)) },
    )
  })

  @log(ward, kind, entries)
}

fn any_skills(edit rng: random.Rng) -> List<Text> { first_hires[rng.below(first_hires.size)] }

// Mostly of someone on the roster for someone who isn't, and half the time for a shift in return.
fn Model.swap_any(edit self, ward: Ward, edit rng: random.Rng, slot: Slot) {
  (staff, roster) = (@staff(), @plan(slot).roster)
  from = rng.choice(staff.filter(at => roster.has(at) or rng.below(8) == 0)) else return
  to = rng.choice(staff.filter(at => not roster.has(at) or rng.below(8) == 0)) else return
  others = @plans.keys().filter(other => other != slot and not @plan(other).roster.has(from))
  in_return = if rng.below(2) == 0 { others.last() } else { none }
  by = if rng.below(4) == 0 { none } else { rng.choice([from, to]) }
  @swap(ward, slot, from, to, in_return, by)
}

// Does a few things to any shift from three days ago to tomorrow, and compares its line.
fn Model.work_on_a_shift(edit self, edit ward: Ward, edit rng: random.Rng) {
  slot = (@today + 1 - rng.below(5), rng.below(3))
  if not @plans.has(slot) or rng.below(3) == 0 {
    @schedule(ward, slot, @staff().filter(_ => rng.below(5) > 0))
  }

  for _ in 0..12 {
    kind = if rng.below(3) == 0 { "stay_home" } else { "float" }
    at = rng.choice(@staff()) else panic("whoever leaves is replaced")
    match rng.below(58) {
      0..=8 => @select(ward, slot, kind, 1 + rng.below(2))
      9..=13 => @offer(ward, slot, kind, at)
      14 => if @plan(slot).offers.first() is some((who, offered)) {
        @withdraw(ward, slot, offered, who)
      }
      15..=18 => @exempt(ward, at, Leave {
        from: slot.0 - rng.below(2),
        through: slot.0 + rng.below(3),
        kind: if rng.below(2) == 0 { copy kind } else { none },
      })
      19 => @revoke_latest(ward, at)
      20..=23 => @swap_any(ward, edit rng, slot)
      24 => @retrain(ward, at, any_skills(edit rng))
      25 => {
        @dismiss(ward, at)
        @hire(edit ward, any_skills(edit rng))
      }
      26 => {
        if rng.below(2) == 0 {
          @counts_turns = not @counts_turns
        } else {
          @is_shared = not @is_shared
        }

        @send_rules(ward)
      }
      27..=31 => @give(ward, slot, kind, @any_worker(edit rng))
      32..=34 => @log_any(ward, edit rng, slot, kind)
      35..=36 => @void_any(ward, edit rng)
      37..=43 => @replace_any(ward, edit rng)
      else => @settle_any(ward, edit rng)
    }
  }

  shown = names(ward.client.get(ward.shift_path(path_of(slot))), "present")
  expect shown.sorted() == @present(slot).map(at => @name(at)).sorted()
  for kind in ["float", "stay_home"] {
    @check_line(ward.order(path_of(slot), kind), "order", slot, kind)
  }
}

// Replaces several nurses, on a new shift where many have offered.
fn Model.replace_repeatedly(edit self, ward: Ward, edit rng: random.Rng, slot: Slot) {
  @schedule(ward, slot, @staff().filter(_ => rng.below(8) > 0))
  for at in @staff().filter(_ => rng.below(3) == 0) { @offer(ward, slot, "float", at) }
  @select(ward, slot, "float", 1 + rng.below(3))
  for _ in 0..5 {
    at = @any_worker(edit rng)
    match rng.below(8) {
      0 => @exempt(ward, at, Leave { from: slot.0, through: slot.0, kind: none })
      1 => @revoke_latest(ward, at)
      2 => if @plan(slot).offers.first() is some((who, kind)) { @withdraw(ward, slot, kind, who) }
      else => {}
    }

    @replace_any(ward, edit rng)
    @check_line(ward.order(path_of(slot)), "order", slot, "float")
  }
}

const first_hires: List<List<Text>> = [
  ["ecmo", "vent"],
  [],
  ["ecmo"],
  ["vent"],
  ["vent"],
  [],
  ["vent"],
]

type Work = everything | replacements

fn run_for(days: Int, order: Str, is_shared: Bool, seed: Int, work: Work = :everything) {
  var rng = random.new(seed)
  with_server(() => {
    var ward = new_ward(), model = Model { counts_turns: order == "fewest_recent", is_shared }
    for skills in first_hires { model.hire(edit ward, skills) }

    model.send_rules(ward)
    _ = ward.client.patch(
      ward.path,
      `{"minimums":[{"skill":"ecmo","count":1},{"skill":"vent","count":2}]}`,
    )

    for _ in 0..days {
      for period in 0..2 {
        match work {
          :everything => model.work_on_a_shift(edit ward, edit rng)
          :replacements => model.replace_repeatedly(ward, edit rng, (model.today, period))
        }
      }

      wait(day)
      model.today += 1
    }
  })
}

test "a month of selections agrees with the model" with scenarios {
  set_time_limit(5m)
  run_for(28, each("longest_ago", "fewest_recent"), each(false, true), each(1, 2))
}

test "weeks of replacements agree with the model" with scenarios {
  set_time_limit(5m)
  run_for(21, each("longest_ago", "fewest_recent"), false, 1, :replacements)
}

// `stet test --for 5m` tries new weeks.
test "any week agrees with the model" (counts_turns: Bool, is_shared: Bool, seed: u32)
    with scenarios {
  set_time_limit(5m)
  run_for(7, if counts_turns { "fewest_recent" } else { "longest_ago" }, is_shared, seed)
}
