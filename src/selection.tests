import ./rotation { Standing }
import ./skills { Skills }

// With no history, nurses are due in the order of their ids.
fn nurse(id: Str, skills: Skills = []) -> Nurse {
  standing = Standing { completed: 0, assigned: 0, waived: 0, last_turn: none, owes_since: none }
  Nurse { id, skills, is_exempt: false, has_offered: false, standing }
}

fn one_of(skill: Str) -> Minimum { Minimum { skill, count: 1 } }

fn outcomes(line: [Nurse], minimums: [Minimum], wanted: Headcount) -> List<Outcome> {
  choose(line, minimums, wanted, :longest_ago).map(one => copy one.outcome)
}

fn needed_for(skill: Str, owes_turn: Bool = true) -> Outcome {
  :essential(Essential { skills: [skill], owes_turn })
}

test "the first in line go, apart from those who are exempt or essential" {
  line = [
    Nurse { ..nurse("a"), is_exempt: true },
    nurse("b", ["ecmo", "vent"]),
    nurse("c"),
    nurse("d"),
  ]
  expect outcomes(line, [one_of("ecmo")], 1) == [:exempt, needed_for("ecmo"), :goes, :not_reached]
}

test "two who share a skill don't both go" {
  line = [nurse("a", ["vent"]), nurse("b", ["vent"]), nurse("c")]
  expect outcomes(line, [one_of("vent")], each(2, 3, 200)) == [:goes, needed_for("vent"), :goes]
}

test "an exempt nurse's skills still count, since they stay" {
  line = [nurse("a", ["vent"]), Nurse { ..nurse("b", ["vent"]), is_exempt: true }]
  expect outcomes(line, [one_of("vent")], 1) == [:goes, :not_reached]
}

test "nobody goes from a shift that's already short" {
  expect outcomes([nurse("a")], [one_of("vent")], 1) fails AlreadyShort {}
  expect outcomes([], [], 1).is_empty()
}

test "an essential volunteer owes a turn only if it was due anyway" {
  (early, late) = (nurse("a", ["vent"]), nurse("c", ["vent"]))
  expect outcomes([Nurse { ..early, has_offered: true }, nurse("b")], [one_of("vent")], 1)
    == [needed_for("vent"), :goes]
  expect outcomes([Nurse { ..late, has_offered: true }, nurse("b")], [one_of("vent")], 1)
    == [needed_for("vent", owes_turn: false), :goes]
}
