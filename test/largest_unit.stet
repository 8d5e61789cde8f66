// Runs the built server with the largest unit that it allows: 500 staff, 200 on each shift, and 30
// skills that are tangled enough to make the search give up. On the last shift, the 299 nurses who
// aren't working are on leave. It also enters the longest log, and replaces each nurse in a line.
// Set DAYS to 365 for a full year.
//
// Run it with `stet test --thorough --scripts`. A development build may be too slow for the log.
import exec
import json { Json }
import random
import time
import web
import /src/calendar { Period, ShiftId }
import ./support/built_server { send }

data Made is Json { id: Text }
data Tomorrow is Json { order: List<Made> }

data Selection is Json {
  id: Text,
  going: List<Made>,
  skipped: List<Made>,
  exhaustive: Bool,
  tomorrow: Tomorrow?,
}

data Shortfall { skill: Text }
data Shift is Json { present: List<Made>, shortfalls: List<Shortfall> }
data Entry { event: Text, selection: Text? }
data History is Json { history: List<Entry> }
data Minimum is Json { skill: Text, count: Int }
data LogEntry is Json { shift: ShiftId, kind: Text, nurse: Text }
data Turn is Json { id: Text, status: Text, passed_over: List<Made> }
data Logged is Json { turns: List<Turn> }
data Standing { waived: Int }
data Place { id: Text, standing: Standing }
data Line is Json { order: List<Place> }

fn skill_name(number: Int) -> Text { "{number}".pad_start(40, 's') }

// Each nurse has about a third of the skills. Returns the unit's id and the nurses'.
fn set_up_unit(api: web.Client, edit rng: random.Rng) -> (Text, List<Text>) {
  unit = api.post_json<Made>("/units", `{"name":"ICU","time_zone":"UTC","manager_name":"Mia"}`).id
  minimums = List.filled_by(30, number => Minimum { skill: skill_name(number), count: 30 })
  rules = json.object().put("order", "fewest_recent").put("recent_days", 365)
  send(
    api,
    "PATCH",
    "/units/{unit}",
    json.object().put("minimums", minimums).object("turn_rules", rules).finish(),
  )

  var nurses = List<Text>()
  for number in 0..499 {
    skills = List.filled_by(30, skill_name).filter(_ => rng.below(3) == 0)
    body = json.object().put("name", "{number}".pad_start(80, 'n')).put("skills", skills).finish()
    nurses.push(api.post_json<Made>("/units/{unit}/staff", body).id)
  }

  (unit, nurses)
}

// Leaves places unfilled while all of `absent` are exempt, and returns the selection's id.
fn select_during_leave(
  api: web.Client,
  unit: Str,
  date: time.Date,
  roster: List<Text>,
  absent: [Text],
) -> Text {
  leave = json.object().put("from", "{date}").put("through", "{date}").finish()
  for nurse in absent {
    send(api, "POST", "/units/{unit}/staff/{nurse}/exemptions", leave)
  }

  send(api, "PUT", "/units/{unit}/shifts/{date}/day", json.object().put("roster", roster).finish())
  api.post_json<Selection>(
    "/units/{unit}/shifts/{date}/day/selections",
    `{"kind":"float","count":200}`,
  ).id
}

fn count_waived(api: web.Client, unit: Str, selection: Str, nurses: [Text]) -> Int {
  nurses.count(nurse => {
    history = api.get_json<History>("/units/{unit}/staff/{nurse}/history").history
    history.any(entry => entry.selection == selection and entry.event == "waived")
  })
}

// Logs 200 turns on one shift two years ago, with the longest note, and voids them.
fn log_and_void(api: web.Client, unit: Str, today: time.Date, nurses: [Text]) {
  note = "🩺".repeat(200)
  shift = ShiftId { date: today.plus_days(-729) else panic("that's a date"), period: :evening }
  entries = nurses[..200].map(nurse => LogEntry { shift, kind: "stay_home", nurse })
  body = json.object().put("note", note).put("turns", entries).finish()
  logged = api.post_json<Logged>("/units/{unit}/turns", body).turns
  if logged.size != 200 { panic("a logged turn is missing") }
  for turn in logged {
    voided = api.post_json<Turn>(
      "/units/{unit}/turns/{turn.id}/void",
      json.object().put("note", note).finish(),
    )
    if voided.status != "canceled" { panic("a turn wasn't voided") }
  }
}

// Enters three of the longest logs, latest shift first. Each entry is the 21st nurse's, and waives
// a turn for all 20 who were hired before them.
fn log_during_leave(api: web.Client, unit: Str, today: time.Date, nurses: [Text]) {
  from = today.plus_days(-700) else panic("that's a date")
  through = from.plus_days(199) else panic("that's a date")
  leave = json.object().put("from", "{from}").put("through", "{through}").finish()
  for nurse in nurses[..20] {
    send(api, "POST", "/units/{unit}/staff/{nurse}/exemptions", leave)
  }

  var slowest = 0s
  for period in reverse Period.all {
    entries = from.through(through).reversed().map(date => {
      LogEntry { shift: ShiftId { date, period }, kind: "stay_home", nurse: nurses[20] }
    })

    began = Clock.monotonic()
    send(
      api,
      "POST",
      "/units/{unit}/turns",
      json.object().put("note", "From paper").put("turns", entries).finish(),
    )
    slowest = max(slowest, Clock.monotonic() - began)
  }

  Console.print("The slowest log took {slowest}.")
  order = api.get_json<Line>("/units/{unit}/shifts/{through}/day/order/stay_home").order
  if order.filter(place => place.standing.waived == 600).map(place => copy place.id)
      != nurses[..20] {
    panic("a log didn't waive the turns of those on leave")
  }
}

// Gives a turn to the last nurse in a line of 200.
fn give_to_last(api: web.Client, unit: Str, date: time.Date, roster: List<Text>) {
  send(
    api,
    "PUT",
    "/units/{unit}/shifts/{date}/night",
    json.object().put("roster", roster).finish(),
  )
  line = api.get_json<Tomorrow>("/units/{unit}/shifts/{date}/night/order/float").order
  body =
    json.object().put("kind", "float").put("nurse", line[199].id).put("note", "Asked for").finish()
  turn = api.post_json<Turn>("/units/{unit}/shifts/{date}/night/turns", body)
  if turn.passed_over != line[..199] { panic("those ahead weren't passed over") }
}

// Replaces one nurse after another in a line of 200, with the longest note, and cancels it all.
fn replace_down_line(
  api: web.Client,
  unit: Str,
  date: time.Date,
  roster: List<Text>,
  absent: [Text],
) {
  send(
    api,
    "PUT",
    "/units/{unit}/shifts/{date}/evening",
    json.object().put("roster", roster).finish(),
  )
  var made = api.post_json<Selection>(
    "/units/{unit}/shifts/{date}/evening/selections",
    `{"kind":"float","count":1}`,
  )
  var slowest = 0s
  body = json.object().put("note", "🩺".repeat(200)).finish()
  for at in 0..199 {
    began = Clock.monotonic()
    made = api.post_json<Selection>(
      "/units/{unit}/selections/{made.id}/turns/{made.going[at].id}/replace",
      body,
    )
    slowest = max(slowest, Clock.monotonic() - began)
  }

  Console.print("The slowest replacement took {slowest}.")
  if made.going.map(one => copy one.id).sorted() != roster.sorted() {
    panic("the turn missed someone")
  }

  if count_waived(api, unit, made.id, absent) == 0 { panic("no replacement waived a turn") }
  send(api, "POST", "/units/{unit}/selections/{made.id}/cancel", "")
  if count_waived(api, unit, made.id, absent) != 0 { panic("a replacement wasn't undone") }
}

fn main() {
  days = (Env.get("DAYS") else "10").to_int() else panic("DAYS isn't a number")
  var server = built_server.start(), rng = random.new(1)
  api = built_server.join()
  (unit, all_nurses) = set_up_unit(api, edit rng)

  var nurses = copy all_nurses, last = "", slowest = 0s, gave_up = false
  today = time.date(Clock.now())
  for days_ago in reverse 0..days {
    date = today.plus_days(-days_ago) else panic("that's a date")
    for period in Period.all {
      rng.shuffle(edit nurses)
      send(
        api,
        "PUT",
        "/units/{unit}/shifts/{date}/{period.name}",
        json.object().put("roster", copy nurses[..200]).finish(),
      )
      began = Clock.monotonic()
      made = api.post_json<Selection>(
        "/units/{unit}/shifts/{date}/{period.name}/selections",
        `{"kind":"float","count":200}`,
      )
      slowest = max(slowest, Clock.monotonic() - began)
      if made.going.is_empty() or made.going.size + made.skipped.size != 200 {
        panic("someone has no outcome")
      }

      if made.tomorrow?.order.size != 499 { panic("tomorrow's order isn't the whole staff") }

      shift = api.get_json<Shift>("/units/{unit}/shifts/{date}/{period.name}")
      if not shift.shortfalls.is_empty() or shift.present.size != made.skipped.size {
        panic("the shift is short")
      }

      send(api, "POST", "/units/{unit}/selections/{made.id}/turns/{made.going[0].id}/complete", "")
      last = made.id
      if not made.exhaustive { gave_up = true }
    }
  }

  if not gave_up { panic("the search never reached its limit") }
  Console.print("The slowest selection took {slowest}.")

  absent = nurses[200..]
  tomorrow = today.plus_days(1) else panic("that's a date")
  log_and_void(api, unit, today, nurses)
  log_during_leave(api, unit, today, all_nurses)
  give_to_last(api, unit, tomorrow, copy nurses[..200])
  during_leave = select_during_leave(api, unit, tomorrow, copy nurses[..200], absent)
  replace_down_line(api, unit, tomorrow, copy nurses[..200], absent)

  // It's really on the disk.
  saved = api.get("/units/{unit}/selections/{last}").body
  _ = exec.stop(server, :kill, 0s)
  server = built_server.start()
  if api.get("/units/{unit}/selections/{last}").body != saved { panic("the selection is lost") }
  if count_waived(api, unit, during_leave, absent) != 299 { panic("a turn on leave wasn't waived") }
  send(api, "POST", "/units/{unit}/selections/{during_leave}/cancel", "")
  if count_waived(api, unit, during_leave, absent) != 0 { panic("a waived turn wasn't undone") }
  built_server.stop(server)
}
