// Runs a unit for weeks, beside a plain model that's written from NOTES.md and README.md. Where the
// server works standings out from history, the model keeps running totals, and it tries every
// group.
import json
import random
import time
import server/scenarios { Reply, day, wait }
import ./helpers { names, new_ward, with_server, Ward }

// One nurse's place in one line. Days are numbered from 1, and 0 is never.
data Tally { went: List<Int> = [], waived: List<Int> = [], last: Int = 0, owes_since: Int? = none }

data Worker {
  name: Text,
  skills: List<Text>,
  exempt_through: Int = 0,
  tallies: Map<Text, Tally> = Map(),
}

// Someone's place in line. The lowest `due` is first when nobody volunteers.
data Waiting { at: Int, offered: Bool, is_exempt: Bool, due: (Int, Int, Int, Int) }

data Model { workers: List<Worker>, counts_turns: Bool, is_shared: Bool }

const recent_days = 5

fn Model.line_name(self, kind: Str) -> Text {
  if @is_shared { "both" } else { copy kind }
}

fn Model.line(self, today: Int, kind: Str, present: [Int], offers: [Int]) -> List<Waiting> {
  line = present.map(at => {
    tally = @workers[at].tallies.get(@line_name(kind)) else Tally {}
    is_exempt = today <= @workers[at].exempt_through
    recent = (tally.went + tally.waived).count(when => when >= today - recent_days)
    debt = if is_exempt { 999 } else { tally.owes_since else 999 }
    due = (debt, if @counts_turns { recent } else { 0 }, tally.last, at)
    Waiting { at, offered: offers.has(at) and not is_exempt, is_exempt, due }
  })

  line.filter(one => one.offered).sorted_by(one => one.due)
    + line.filter(one => not one.offered).sorted_by(one => one.due)
}

// The unit needs one nurse who knows ECMO and two who know ventilators.
fn Model.best_group(self, line: [Waiting], count: Int) -> List<Waiting>? {
  var best: List<Waiting>? = none
  for bits in reverse 0..(1 << line.size) {  // The front of the line is the highest bit.
    var going = List<Waiting>(), kept = List<Text>()
    for place, one in line {
      if ((bits >> (line.size - 1 - place)) & 1) == 1 {
        going.push(one)
      } else {
        kept += @workers[one.at].skills
      }
    }

    is_safe = kept.has("ecmo") and kept.count(skill => skill == "vent") >= 2
    is_allowed = going.size <= count and going.all(one => not one.is_exempt)
    if is_safe and is_allowed and going.size > (best?.size else -1) { best = going }
  }

  best
}

fn Model.record(edit self, at: Int, kind: Str, change: fn(edit Tally)) {
  name = @line_name(kind)
  change(edit @workers[at].tallies.get_or_insert(name, Tally {}))
}

fn Model.names_of(self, some_of_line: [Waiting]) -> List<Text> {
  some_of_line.map(one => copy @workers[one.at].name)
}

fn date_of(today: Int) -> time.Date {
  time.Date.of(2027, 2, 28)?.plus_days(today) else panic("that's a date")
}

// Makes one selection in both, settles its turns at random, and takes those who went out of
// `present`. Those in `absent` aren't on the roster.
fn Model.select(
  edit self,
  ward: Ward,
  edit rng: random.Rng,
  today: Int,
  kind: Str,
  edit present: List<Int>,
  absent: [Int],
  offers: [Int],
) {
  (line, count) = (@line(today, kind, present, offers), 1 + rng.below(2))
  reply = ward.select("{date_of(today)}/day", count, kind)
  going = @best_group(line, count) else {
    expect reply.text_at("error") == "below_minimum"
    return
  }

  reached = if going.size < count {
    line.size
  } else {
    line.find(going[count - 1]) else panic("they're in line")
  }

  skipped = line[..reached].filter(one => not going.has(one))
  expect names(reply, "going") == @names_of(going) and names(reply, "skipped") == @names_of(skipped)

  // Someone who is absent can't offer, so they're never ahead of a volunteer.
  waived_absent = @line(today, kind, absent, []).filter(one => {
    one.is_exempt
      and (going.size < count or (not going[count - 1].offered and one.due < going[count - 1].due))
  })

  went = going.filter(_ => rng.below(4) > 0)
  for one in going {
    verb = if went.has(one) { "complete" } else { "cancel" }
    expect ward.settle(reply, @workers[one.at].name, verb).status() == 200
  }

  if went.is_empty() and not going.is_empty() { return }
  for one in went {
    present.retain(at => at != one.at)
    @record(one.at, kind, tally => {
      tally = Tally { ..tally, went: tally.went + [today], last: today, owes_since: none }
    })
  }

  for one in skipped + waived_absent {
    was_due = not one.offered
      or going.size < count
      or going.any(other => not other.offered and one.due < other.due)
    @record(one.at, kind, tally => {
      if one.is_exempt {
        tally.waived.push_unique(today)
        tally.last = today
      } else if was_due {
        tally.owes_since = tally.owes_since else today
      }
    })
  }
}

test "a month of selections agrees with the model" with scenarios {
  set_time_limit(5m)
  (order, is_shared) = (each("longest_ago", "fewest_recent"), each(false, true))
  var rng = random.new(each(1, 2))
  with_server(() => {
    var ward = new_ward()
    var model = Model { workers: [], counts_turns: order == "fewest_recent", is_shared }
    all_skills: List<List<Text>> = [
      ["ecmo", "vent"],
      [],
      ["ecmo"],
      ["vent"],
      ["vent"],
      [],
      ["vent"],
    ]
    for at, skills in all_skills {
      ward.hire("n{at}", skills)
      model.workers.push(Worker { name: "n{at}", skills })
    }

    rules = json.object()
      .put("order", order)
      .put("recent_days", recent_days)
      .put("shared_rotation", is_shared)
    _ = ward.manager.patch(ward.path, json.object().object("turn_rules", rules).finish())
    _ = ward.manager.patch(
      ward.path,
      `{"minimums":[{"skill":"ecmo","count":1},{"skill":"vent","count":2}]}`,
    )

    for today in 1..=28 {
      shift = "{date_of(today)}/day"
      var present = [0, 1, 2, 3, 4, 5, 6].filter(_ => rng.below(5) > 0)
      absent = [0, 1, 2, 3, 4, 5, 6].filter(at => not present.has(at))
      ward.schedule(shift, present.map(at => "n{at}").map(name => name[..]))

      kind = if rng.below(3) == 0 { "stay_home" } else { "float" }
      offers = present.filter(at => today > model.workers[at].exempt_through and rng.below(8) == 0)
      for at in offers {
        expect ward.manager.put("{ward.shift(shift)}/volunteers/{kind}/{ward.id("n{at}")}", "")
            .status()
          == 204
      }

      if rng.below(3) == 0 {
        (at, through) = (rng.below(7), today + rng.below(6))
        ward.exempt("n{at}", "{date_of(through)}")
        model.workers[at].exempt_through = max(through, model.workers[at].exempt_through)
      }

      for _ in 0..=rng.below(2) {
        model.select(ward, edit rng, today, kind, edit present, absent, offers)
      }

      wait(day)
    }
  })
}
