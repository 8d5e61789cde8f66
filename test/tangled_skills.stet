// Asks the built server to send everyone from very large shifts, where most can be spared and 30
// required skills overlap. That's where the search for a group works hardest.
import json { Json }
import random
import time
import web
import ./support/built_server { send }

data Made is Json { id: Text }
data Skip { reason: Text }
data Selection is Json { id: Text, going: List<Made>, skipped: List<Skip>, unfilled: Int }
data Shortfall { skill: Text }
data Shift is Json { present: List<Made>, shortfalls: List<Shortfall> }
data Minimum is Json { skill: Text, count: Int }

const all_skills = List.filled_by(30, skill => skill)

// It has a nurse for each list of skills. Returns the unit's id and the nurses'.
fn set_up_unit(api: web.Client, staff: [List<Int>], needed: Int) -> (Text, List<Text>) {
  unit = api.post_json<Made>("/units", `{"name":"ICU","time_zone":"UTC","manager_name":"Mia"}`).id
  minimums = all_skills.map(skill => Minimum { skill: "s{skill}", count: needed })
  send(api, "PATCH", "/units/{unit}", json.object().put("minimums", minimums).finish())
  nurses = staff.map(skills => {
    body = json.object().put("name", "Nurse").put("skills", skills.map(skill => "s{skill}"))
    api.post_json<Made>("/units/{unit}/staff", body.finish()).id
  })

  (unit, nurses)
}

// Cancels the selection afterward, and returns how long it took.
fn select_everyone(api: web.Client, unit: Str, roster: List<Text>) -> Duration {
  date = time.date(Clock.now())
  send(api, "PUT", "/units/{unit}/shifts/{date}/day", json.object().put("roster", roster).finish())
  wanted = json.object().put("kind", "float").put("count", roster.size).finish()
  began = Clock.monotonic()
  made = api.post_json<Selection>("/units/{unit}/shifts/{date}/day/selections", wanted)
  took = Clock.monotonic() - began

  shift = api.get_json<Shift>("/units/{unit}/shifts/{date}/day")
  if made.going.size + made.unfilled != roster.size { panic("the places don't add up") }
  if not shift.shortfalls.is_empty() { panic("the shift is short") }
  if made.skipped.count(skip => skip.reason == "essential") != shift.present.size {
    panic("someone stays who isn't essential")
  }

  send(api, "POST", "/units/{unit}/selections/{made.id}/cancel", "")
  took
}

// Each has the first 20 skills, and a different five of the rest, in ascending order.
fn staff_with_fives() -> List<List<Int>> {
  choices = List.filled_by(1 << 10, bits => {
    all_skills.filter(skill => skill < 20 or ((bits >> (skill - 20)) & 1) == 1)
  })

  copy choices.filter(choice => choice.size == 25).sorted()[..200]
}

// Each has this many skills, so that hardly anyone can stand in for another.
fn drawn_staff(edit rng: random.Rng, held: Int) -> List<List<Int>> {
  common = rng.below(20)
  List
    .filled_by(200, _ => {
      var skills = copy all_skills
      rng.shuffle(edit skills[common..])
      skills[..held].sorted()
    })
    .sorted()
}

fn main() {
  server = built_server.start()
  api = built_server.join()

  (unit, nurses) = set_up_unit(api, staff_with_fives(), 3)
  for size in [200, 120] {
    Console.print("Selecting {size} took {select_everyone(api, unit, copy nurses[..size])}.")
  }

  var rng = random.new(2), slowest = 0s
  for _ in 0..12 {
    staff = drawn_staff(edit rng, 24 + rng.below(3))
    (drawn, hired) = set_up_unit(api, staff, 3 + rng.below(3))
    for size in [200, 60 + rng.below(140)] {
      slowest = max(slowest, select_everyone(api, drawn, copy hired[..size]))
    }
  }

  Console.print("With drawn skills, the slowest selection took {slowest}.")
  built_server.stop(server)
}
