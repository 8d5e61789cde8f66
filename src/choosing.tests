import random
import ./rotation { Standing }
import ./skills { Skill, Skills }

// With no history, nurses are due in the order of their ids.
fn nurse(id: Str, skills: Skills = []) -> Nurse {
  standing = Standing { completed: 0, assigned: 0, waived: 0, last_turn: none, owes_since: none }
  Nurse { id, skills, is_exempt: false, has_offered: false, standing }
}

fn one_of(skill: Str) -> Minimum { Minimum { skill, count: 1 } }

fn outcomes(line: [Nurse], minimums: [Minimum], wanted: Headcount) -> List<Outcome> {
  choose(line, minimums, wanted, :longest_ago).decisions.map(one => copy one.outcome)
}

fn needed_for(skill: Str, owes_turn: Bool = true) -> Outcome {
  :essential(Essential { skills: [skill], owes_turn })
}

test "the first in line go, apart from those who are exempt or essential" {
  line = [
    Nurse { ..nurse("a"), is_exempt: true },
    nurse("b", ["ecmo", "vent"]),
    nurse("c"),
    nurse("d"),
  ]
  expect outcomes(line, [one_of("ecmo")], 1) == [:exempt, needed_for("ecmo"), :goes, :not_reached]
}

test "two who share a skill don't both go" {
  line = [nurse("a", ["vent"]), nurse("b", ["vent"]), nurse("c")]
  expect outcomes(line, [one_of("vent")], each(2, 3, 200)) == [:goes, needed_for("vent"), :goes]
}

test "an exempt nurse's skills still count, since they stay" {
  line = [nurse("a", ["vent"]), Nurse { ..nurse("b", ["vent"]), is_exempt: true }]
  expect outcomes(line, [one_of("vent")], 1) == [:goes, :not_reached]
}

test "nobody goes from a shift that's already short" {
  expect outcomes([nurse("a")], [one_of("vent")], 1) fails AlreadyShort {}
  expect outcomes([], [], 1).is_empty()
}

test "an essential volunteer owes a turn only if it was due anyway" {
  (early, late) = (nurse("a", ["vent"]), nurse("c", ["vent"]))
  expect outcomes([Nurse { ..early, has_offered: true }, nurse("b")], [one_of("vent")], 1)
    == [needed_for("vent"), :goes]
  expect outcomes([Nurse { ..late, has_offered: true }, nurse("b")], [one_of("vent")], 1)
    == [needed_for("vent", owes_turn: false), :goes]
}

test "a nurse with two scarce skills stays, if that fills every place" {
  line = [nurse("a", ["ecmo", "vent"]), nurse("b", ["ecmo"]), nurse("c", ["vent"])]
  both = Outcome.essential(Essential { skills: ["ecmo", "vent"], owes_turn: true })
  expect outcomes(line, [one_of("ecmo"), one_of("vent")], 2) == [both, :goes, :goes]
}

test "a proposal that passes over someone who could go is set aside" {
  line = [nurse("a", ["vent"]), nurse("b", ["vent"]), nurse("c"), nurse("d")]
  proposed: List<Int> = each([], [0], [1, 2], [0, 3], [0, 2])
  (picked, is_as_proposed) = pick_fairly(line, [one_of("vent")], 2, proposed)
  expect is_as_proposed == (proposed == [0, 2])
  expect picked.map(one => one.outcome is :goes) == [true, false, true, false]
}

fn next_outcomes(line: [Nurse], left_out: List<Text>, minimums: [Minimum]) -> List<Outcome>? {
  choose_next(line, left_out, minimums, :longest_ago)?.map(one => copy one.outcome)
}

test "those who are left out of the choice of the next nurse aren't skipped, and keep their skills" {
  line = [Nurse { ..nurse("a"), is_exempt: true }, nurse("b", ["vent"]), nurse("c", ["vent"])]
  expect next_outcomes(line, ["b"], [one_of("vent")]) == [:exempt, :left_out, :goes]
  expect next_outcomes(line, ["a", "b"], [one_of("vent")]) == [:left_out, :left_out, :goes]
  expect next_outcomes(line, ["b", "c"], []) is none
  expect next_outcomes([], [], []) is none
}

// A plain model, which tries every group. It prefers the largest, and then the one that's nearest
// the front.
fn best_group(line: [Nurse], minimums: [Minimum], wanted: Int) -> List<Bool>? {
  var best: List<Bool>? = none
  for bits in 0..(1 << line.size) {
    goes = List.filled_by(line.size, at => ((bits >> at) & 1) == 1)
    var stay = List<Nurse>(), is_allowed = goes.count(it => it) <= wanted
    for at, one in line {
      if not goes[at] { stay.push(one) } else if one.is_exempt { is_allowed = false }
    }

    is_safe =
      minimums.all(needed => stay.count(one => one.skills.has(needed.skill)) >= needed.count)
    is_better =
      best.map(other => (goes.count(it => it), goes) > (other.count(it => it), other)) else true
    if is_allowed and is_safe and is_better { best = goes }
  }

  best
}

test "it chooses the same nurses as trying every group" {
  var rng = random.new(1)
  for _ in 0..600 {
    all_skills: List<Skill> = ["a", "b", "c", "d"]
    line = List.filled_by(1 + rng.below(8), at => {
      Nurse {
        ..nurse("{at}", all_skills.filter(_ => rng.below(2) == 0)),
        is_exempt: rng.below(8) == 0,
      }
    })

    // Mostly with just one or two to spare, which is where the choice is hard.
    minimums = all_skills.filter_map(skill => {
      spare = if rng.below(40) == 0 { -1 } else { [0, 1, 1, 1, 2, 2][rng.below(6)] }
      count = line.count(one => one.skills.has(skill)) - spare
      Minimum { skill, count: try Headcount.of(count) }
    })

    // With nobody left out, the next nurse is chosen just as a selection of one would be.
    if best_group(line, minimums, 1)?.has(true) == true {
      expect next_outcomes(line, [], minimums) == outcomes(line, minimums, 1)
    } else {
      expect next_outcomes(line, [], minimums) is none
    }

    wanted = 1 + rng.below(4)
    if best_group(line, minimums, wanted) is some(goes) {
      expect outcomes(line, minimums, wanted).map(outcome => outcome is :goes) == goes
    } else {
      expect outcomes(line, minimums, wanted) fails AlreadyShort {}
    }
  }
}

test "the search doesn't give up on shifts of an ordinary size" {
  var rng = random.new(2)
  all_skills: List<Skill> = ["a", "b", "c", "d", "e", "f", "g", "h"]
  for _ in 0..300 {
    line = List.filled_by(40, at => nurse("{at}", all_skills.filter(_ => rng.below(2) == 0)))
    minimums = all_skills.filter_map(skill => {
      count = line.count(one => one.skills.has(skill)) - rng.below(4)
      Minimum { skill, count: try Headcount.of(count) }
    })

    expect choose(line, minimums, 1 + rng.below(8), :longest_ago).is_exhaustive
  }
}
