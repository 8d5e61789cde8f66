// The turns that a turn by hand or from a log waives.
import server/scenarios { start }
import ../helpers { days_ago, names, today, tomorrow, ward_of_four, with_server, yesterday, Ward }

// The shift and the id of each turn that waived one of this nurse's, latest first.
fn waived(ward: Ward, name: Str) -> List<(Text, Text)> {
  reply = ward.history(name)
  entries = List.filled_by(reply.int_at("history.size"), at => "history.{at}")
  entries.filter(entry => reply.text_at("{entry}.event") == "waived").map(entry => {
    shift = "{reply.text_at("{entry}.shift.date")}/{reply.text_at("{entry}.shift.period")}"
    (shift, reply.text_at("{entry}.turn"))
  })
}

fn log_one(ward: Ward, name: Str, shift: Str) -> Text {
  ward.log([(name, shift, "float")]).text_at("turns.0.id")
}

test "a nurse on leave has no turns to make up after turns by hand or from a log" with scenarios {
  is_logged = each(true, false)
  with_server(() => {
    (mia, _, _) = ward_of_four()
    mia.require_no_skill()
    mia.set_turn_rules(order: "fewest_recent")
    mia.exempt("ann", "2027-02-20", from: "2027-02-09")

    shifts = List.filled_by(12, at => days_ago(9 + at))
    entries: List<(Str, Str, Str)> =
      List.filled_by(12, at => (["cy", "bo"][at % 2], shifts[at][..], "float"))
    var ids = List<Text>()
    if is_logged {
      reply = mia.log(entries)
      for at, shift in shifts {
        expect "{reply.text_at("turns.{at}.shift.date")}/day" == shift
        ids.push(reply.text_at("turns.{at}.id"))
      }
    } else {
      for (name, shift, _) in reverse entries {
        mia.schedule(shift, ["bo", "cy"])
        ids.insert(0, mia.give(shift, name).text_at("id"))
      }
    }

    expect waived(mia, "ann") == [1, 3, 5, 7, 9, 11].map(at => (copy shifts[at], copy ids[at]))
    for at, name in ["ann", "bo", "cy", "ann", "bo", "cy"] {
      mia.schedule(days_ago(8 - at), ["ann", "bo", "cy"])
      expect names(mia.select(days_ago(8 - at), 1), "going") == [name]
    }
  })
}

test "a turn waives only those that are ahead, until it's voided or canceled" with scenarios {
  with_server(() => {
    (mia, _, _) = ward_of_four()
    mia.exempt("cy", "2027-03-01", from: "2027-02-28")
    _ = log_one(mia, "bo", yesterday)
    expect waived(mia, "cy").is_empty()
    logged = log_one(mia, "di", yesterday)
    expect waived(mia, "cy") == [(yesterday, logged)]

    start([])
    for _ in 0..2 {
      expect mia.void(mia.manual_turn_path(logged)).status() == 200
    }

    expect mia.history("cy").json_at("history") == "[]"

    given = mia.give(today, "di")
    expect names(given, "passed_over") == ["ann", "cy"] and mia.owes_since("ann") is none
    expect names(mia.order(today), "order") == ["ann", "bo", "cy"]
    expect mia.order(today).int_at("order.2.standing.waived") == 1
    for _ in 0..2 {
      expect mia.settle_turn(given.text_at("id"), "cancel").status() == 200
    }

    expect names(mia.order(today), "order") == ["ann", "cy", "di", "bo"]
    expect mia.order(today).int_at("order.1.standing.waived") == 0
  })
}

test "nothing is waived by the turn of a volunteer, or of a nurse who owes one" with scenarios {
  (is_logged, name) = (each(true, false), each("ann", "di"))
  with_server(() => {
    (mia, _, _) = ward_of_four()
    _ = log_one(mia, "ann", days_ago(3))
    for shift in [days_ago(2), days_ago(1)] { mia.schedule(shift, ["ann", "di"]) }
    expect names(mia.select(days_ago(2), 2), "skipped") == ["ann"]
    mia.require_no_skill()
    mia.volunteer(yesterday, "di")

    mia.exempt("cy", "2027-02-28", from: "2027-02-28")
    reply = if is_logged {
      mia.log([(name, yesterday, "float")])
    } else {
      mia.give(yesterday, name)
    }

    expect reply.status() == 201 and waived(mia, "cy").is_empty()
  })
}

test "two turns by hand on a short shift waive one turn, until both are canceled" with scenarios {
  with_server(() => {
    (mia, _, _) = ward_of_four()
    mia.set_turn_rules(order: "fewest_recent")
    day_before = days_ago(2)
    logged = mia.log([
      ("cy", yesterday, "float"),
      ("di", yesterday, "float"),
      ("cy", day_before, "float"),
      ("di", day_before, "float"),
    ])

    expect logged.status() == 201
    mia.exempt("bo", "2027-03-01")
    mia.schedule(today, ["cy", "di"])
    given = ["cy", "di"].map(name => mia.give(today, name))
    expect given.all(turn => turn.json_at("passed_over") == "[]")

    for at, turn in given {
      expect mia.events("bo").size == 2 - at
      expect mia.standing(tomorrow, "bo").contains(`"waived":1,`)
      expect mia.settle_turn(turn.text_at("id"), "cancel").status() == 200
    }

    expect mia.events("bo").is_empty() and mia.standing(tomorrow, "bo").contains(`"waived":0`)
  })
}
