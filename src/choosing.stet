// Chooses who goes from a line of nurses, while keeping the skills that the shift needs.
import ./rotation { is_due_before, Nurse, Order }
import ./search { Candidate, Proposal }
import ./skills { Headcount, Minimum, Skill }

// `skills` are those that would fall short without the nurse.
pub data Essential { skills: List<Text>, owes_turn: Bool }

// A nurse is `not_reached` if their turn didn't come. Only `choose_next` leaves anyone out.
pub type Outcome = goes | exempt | essential(Essential) | not_reached | left_out

pub data Decision { nurse: Nurse, outcome: Outcome }

// If `is_exhaustive` is false, some other group might have filled more places.
pub data Choice { decisions: List<Decision>, is_exhaustive: Bool }

pub data AlreadyShort {}

pub spec fn holders(nurses: [Nurse], skill: Str) -> Int {
  nurses.count(nurse => nurse.skills.has(skill))
}

pub spec fn staying(decisions: [Decision], skill: Str) -> Int {
  decisions.count(one => one.outcome is not :goes and one.nurse.skills.has(skill))
}

spec fn going(decisions: [Decision]) -> Int { decisions.count(one => one.outcome is :goes) }

// Whether the shift would fall below this minimum if the nurse went too.
spec fn is_needed_for(decisions: [Decision], nurse: Nurse, minimum: Minimum) -> Bool {
  nurse.skills.has(minimum.skill) and staying(decisions, minimum.skill) <= minimum.count
}

spec fn are_needed_skills(
  skills: [Text],
  nurse: Nurse,
  decisions: [Decision],
  minimums: [Minimum],
) -> Bool {
  (every skill in skills {
    any minimum in minimums {
      minimum.skill == skill and is_needed_for(decisions, nurse, minimum)
    }
  })
    and every minimum in minimums {
      if is_needed_for(decisions, nurse, minimum) { skills.has(minimum.skill) }
    }
}

// Whether the nurse at this place would still be needed if any one nurse behind them stayed
// instead.
spec fn cannot_replace_later_pick(decisions: [Decision], at: Int, minimums: [Minimum]) -> Bool {
  one = decisions.get(at) else return true
  every behind in at + 1..decisions.size {
    if decisions[behind].outcome is :goes {
      any minimum in minimums {
        is_needed_for(decisions, one.nurse, minimum)
          and not decisions[behind].nurse.skills.has(minimum.skill)
      }
    }
  }
}

// Whether a nurse who was skipped would have been reached without an offer.
spec fn was_due(nurse: Nurse, decisions: [Decision], wanted: Int, order: Order) -> Bool {
  not nurse.has_offered or going(decisions) < wanted or any other in decisions {
    other.outcome is :goes
      and not other.nurse.has_offered
      and is_due_before(nurse, other.nurse, order)
  }
}

// Whether the nurse's turn came, since those who go from ahead of them don't fill every place.
spec fn is_reached(decisions: [Decision], at: Int, wanted: Int) -> Bool {
  0 <= at <= decisions.size and going(decisions[..at]) < wanted
}

// `line` is everyone who is present or is absent and exempt, with whoever is due first at the
// front.
pub fn choose(line: [Nurse], minimums: [Minimum], wanted: Headcount, order: Order) -> Choice {
  claim fails == any minimum in minimums { holders(line, minimum.skill) < minimum.count }
  claim if succeeds {
    result.decisions.size == line.size
      and every at in 0..line.size { result.decisions[at].nurse == line[at] }
  }

  claim if succeeds {
    every one in result.decisions { one.outcome is not :left_out }
  }

  // The unit keeps its required skills.
  claim if succeeds {
    every minimum in minimums { staying(result.decisions, minimum.skill) >= minimum.count }
  }

  // No more go than were asked for.
  claim if succeeds { going(result.decisions) <= wanted }

  // An exempt nurse neither goes nor comes to owe a turn, and nobody else is let off as exempt.
  claim if succeeds {
    every one in result.decisions {
      one.outcome is :not_reached or one.nurse.is_exempt == (one.outcome is :exempt)
    }
  }

  // An exempt nurse, present or not, has a turn waived exactly when someone behind them goes, or
  // places are left unfilled.
  claim if succeeds {
    every at, one in result.decisions {
      if one.nurse.is_exempt {
        (one.outcome is :exempt)
          == (going(result.decisions) < wanted or any behind in at + 1..result.decisions.size {
            result.decisions[behind].outcome is :goes
          })
      }
    }
  }

  // Only someone who is present goes or comes to owe a turn, and only they keep the unit's skills.
  claim if succeeds {
    every one in result.decisions {
      if one.nurse.is_absent {
        one.outcome is :exempt | :not_reached and one.nurse.skills.is_empty()
      }
    }
  }

  // Nobody is called essential unless the shift would be short without them, of just the skills
  // that are given. So a place is left unfilled only if no one else can go too.
  claim if succeeds {
    every one in result.decisions {
      if one.outcome is :essential(why) {
        not why.skills.is_empty()
          and are_needed_skills(why.skills, one.nurse, result.decisions, minimums)
      }
    }
  }

  // Nor is anyone kept back just so that one nurse behind them can go in their place.
  claim if succeeds {
    every at, one in result.decisions {
      if one.outcome is :essential(_) { cannot_replace_later_pick(result.decisions, at, minimums) }
    }
  }

  // Everyone whose turn comes either goes or is skipped for a reason, and nobody else does.
  claim if succeeds {
    every at, one in result.decisions {
      (one.outcome is not :not_reached) == is_reached(result.decisions, at, wanted)
    }
  }

  // An essential nurse still owes the turn, unless it was only theirs because they offered.
  claim if succeeds {
    every one in result.decisions {
      if one.outcome is :essential(why) {
        why.owes_turn == was_due(one.nurse, result.decisions, wanted, order)
      }
    }
  }

  if minimums.any(minimum => spare(line, minimum) < 0) { fail AlreadyShort {} }
  proposal = propose(line, minimums, wanted)
  (picked, is_as_proposed) = pick_fairly(line, minimums, wanted, proposal.places)
  is_filled = picked.count(one => one.outcome is :goes) == wanted
  Choice {
    decisions: explain(picked, minimums, wanted, order),
    is_exhaustive: is_filled or (proposal.is_complete and is_as_proposed),
  }
}

// Whether the nurse isn't exempt, and the rest of the line has the required skills.
pub spec fn can_go(nurse: Nurse, line: [Nurse], minimums: [Minimum]) -> Bool {
  not nurse.is_exempt and every minimum in minimums {
    holders(line, minimum.skill) - Int(nurse.skills.has(minimum.skill)) >= minimum.count
  }
}

// Whether just the nurse at `next` goes, and those ahead who aren't left out are skipped because
// they can't. An essential one owes the turn, unless it was only theirs because they offered.
pub spec fn sends_next(
  decisions: [Decision],
  line: [Nurse],
  left_out: [Text],
  minimums: [Minimum],
  order: Order,
  next: Int,
) -> Bool {
  decisions.size == line.size and 0 <= next < line.size and every at, one in decisions {
    one.nurse == line[at]
      and if at == next {
        one.outcome is :goes
          and not left_out.has(one.nurse.id)
          and can_go(one.nurse, line, minimums)
      } else if left_out.has(one.nurse.id) {
        one.outcome is :left_out
      } else if at > next {
        one.outcome is :not_reached
      } else if one.nurse.is_exempt {
        one.outcome is :exempt
      } else {
        not can_go(one.nurse, line, minimums)
          and one.outcome is :essential(why)
          and why.owes_turn
            == (not one.nurse.has_offered
              or (not line[next].has_offered and is_due_before(one.nurse, line[next], order)))
      }
  }
}

// Chooses the first nurse in line who can go. Those in `left_out` neither go nor are skipped, but
// their skills count, since they stay.
pub fn choose_next(
  line: [Nurse],
  left_out: [Text],
  minimums: [Minimum],
  order: Order,
) -> List<Decision>? {
  claim (result is none)
    == every nurse in line { left_out.has(nurse.id) or not can_go(nurse, line, minimums) }
  claim if result is some(decisions) {
    any next in 0..line.size { sends_next(decisions, line, left_out, minimums, order, next) }
  }

  // The unit keeps its required skills.
  claim if result is some(decisions) {
    every minimum in minimums { staying(decisions, minimum.skill) >= minimum.count }
  }

  if minimums.any(minimum => spare(line, minimum) < 0) { return none }
  just_met = minimums.filter(minimum => spare(line, minimum) == 0)
  next = try line.find_where(nurse => {
    not left_out.has(nurse.id)
      and not nurse.is_exempt
      and not just_met.any(minimum => nurse.skills.has(minimum.skill))
  })

  picked = List.filled_by(line.size, at => {
    outcome: Outcome = if at == next {
      :goes
    } else if left_out.has(line[at].id) {
      :left_out
    } else {
      :not_reached
    }

    Decision { nurse: line[at], outcome }
  })

  decisions = explain(picked, minimums, 1, order)
  prove every at in 0..line.size { is_reached(picked, at, 1) == (at <= next) }
  prove sends_next(decisions, line, left_out, minimums, order, next)
  prove every minimum in minimums { staying(decisions, minimum.skill) >= minimum.count } by {
    one_leaves(decisions, line, next, minimum.skill)
  }

  decisions
}

proof fn one_leaves(decisions: [Decision], line: [Nurse], next: Int, skill: Skill) {
  require decisions.size == line.size and every at, one in decisions {
    one.nurse == line[at] and (one.outcome is :goes) == (at == next)
  }

  claim staying(decisions, skill)
    == holders(line, skill) - Int(0 <= next < line.size and line[next].skills.has(skill))

  if line.size > 0 {
    one_leaves(decisions[..line.size - 1], line[..line.size - 1], next, skill)
  }
}

// How many nurses with the skill could leave. It's negative if there are already too few.
pub fn spare(line: [Nurse], minimum: Minimum) -> Int {
  line.count(nurse => nurse.skills.has(minimum.skill)) - minimum.count
}

fn propose(line: [Nurse], minimums: [Minimum], wanted: Headcount) -> Proposal {
  var candidates = List<Candidate>()
  for place, nurse in line {
    if nurse.is_exempt { continue }
    var needs = List<Int>()
    for need, minimum in minimums {
      if nurse.skills.has(minimum.skill) { needs.push(need) }
    }

    candidates.push(Candidate { place, needs })
  }

  search.propose(candidates, minimums.map(minimum => spare(line, minimum)), wanted)
}

// Whether these decisions mark a safe group from this line, and leave the rest as not reached.
spec fn is_safe(picked: [Decision], line: [Nurse], minimums: [Minimum], wanted: Int) -> Bool {
  picked.size == line.size
    and (every at in 0..line.size { picked[at].nurse == line[at] })
    and (every minimum in minimums { staying(picked, minimum.skill) >= minimum.count })
    and going(picked) <= wanted
    and every one in picked {
      one.outcome is :not_reached or (one.outcome is :goes and not one.nurse.is_exempt)
    }
}

// Whether the nurse at this place goes, or there's a reason that they don't.
spec fn is_fair_to(picked: [Decision], at: Int, minimums: [Minimum], wanted: Int) -> Bool {
  one = picked.get(at) else return true
  one.outcome is :goes
    or one.nurse.is_exempt
    or not is_reached(picked, at, wanted)
    or (cannot_replace_later_pick(picked, at, minimums)
      and any minimum in minimums { is_needed_for(picked, one.nurse, minimum) })
}

// Picks the proposed group, and returns true. The search isn't proved, so if that group passes over
// someone who could go, this takes each nurse in turn instead, and returns false.
fn pick_fairly(
  line: [Nurse],
  minimums: [Minimum],
  wanted: Headcount,
  proposed: [Int],
) -> (List<Decision>, Bool) {
  proved require every minimum in minimums { holders(line, minimum.skill) >= minimum.count }
  claim is_safe(result.0, line, minimums, wanted)
  claim every at in 0..line.size { is_fair_to(result.0, at, minimums, wanted) }

  picked = pick(line, minimums, wanted, proposed)
  if is_fair(picked, minimums, wanted) { return (picked, true) }
  everyone = List.filled_by(line.size, at => at)
  (pick(line, minimums, wanted, everyone), false)
}

fn pick(line: [Nurse], minimums: [Minimum], wanted: Headcount, proposed: [Int]) -> List<Decision> {
  proved require every minimum in minimums { holders(line, minimum.skill) >= minimum.count }
  claim is_safe(result, line, minimums, wanted)
  claim every at in 0..line.size {
    if proposed.has(at) { is_fair_to(result, at, minimums, wanted) }
  }

  var decisions = List<Decision>(), sent = 0
  var spares = minimums.map(minimum => spare(line, minimum))
  for at, nurse in line {
    invariant sent == going(decisions) and sent <= wanted and spares.size == minimums.size
    invariant every i, minimum in minimums {
      0
        <= spares[i]
        == staying(decisions, minimum.skill) + holders(line[at..], minimum.skill) - minimum.count
    }

    invariant every place, one in decisions {
      if proposed.has(place) and one.outcome is not :goes and not one.nurse.is_exempt {
        going(decisions[..place]) >= wanted or any i in 0..minimums.size {
          one.nurse.skills.has(minimums[i].skill)
            and spares[i] == 0
            and every behind in place + 1..decisions.size {
              if decisions[behind].outcome is :goes {
                not decisions[behind].nurse.skills.has(minimums[i].skill)
              }
            }
        }
      }
    }

    left = List.filled_by(minimums.size, i => {
      if nurse.skills.has(minimums[i].skill) { spares[i] - 1 } else { spares[i] }
    })

    goes =
      proposed.has(at) and sent < wanted and not nurse.is_exempt and left.all(count => count >= 0)
    decisions.push(Decision { nurse, outcome: if goes { :goes } else { :not_reached } })
    if goes {
      spares = left
      sent += 1
    }
  }

  decisions
}

// The minimums that those who stay only just meet.
fn scarce(picked: [Decision], minimums: [Minimum]) -> List<Minimum> {
  claim every minimum in result {
    minimums.has(minimum) and staying(picked, minimum.skill) <= minimum.count
  }

  claim every minimum in minimums {
    if staying(picked, minimum.skill) <= minimum.count { result.has(minimum) }
  }

  minimums.filter(minimum => {
    picked.count(one => one.outcome is not :goes and one.nurse.skills.has(minimum.skill))
      <= minimum.count
  })
}

fn is_fair(picked: [Decision], minimums: [Minimum], wanted: Headcount) -> Bool {
  claim if result {
    every at in 0..picked.size { is_fair_to(picked, at, minimums, wanted) }
  }

  just_met = scarce(picked, minimums)
  var sent = 0
  for at, one in picked {
    invariant sent == going(picked[..at])

    if one.outcome is :goes {
      sent += 1
    } else if sent < wanted and not one.nurse.is_exempt {
      needed = just_met.filter(minimum => one.nurse.skills.has(minimum.skill))
      can_replace = picked[at + 1..].any(later => {
        later.outcome is :goes and needed.all(minimum => later.nurse.skills.has(minimum.skill))
      })

      if needed.is_empty() or can_replace { return false }
    }
  }

  true
}

// Gives a reason for each nurse whose turn came, and who wasn't picked or left out.
fn explain(
  picked: [Decision],
  minimums: [Minimum],
  wanted: Headcount,
  order: Order,
) -> List<Decision> {
  claim result.size == picked.size
  claim every at, one in result {
    one.nurse == picked[at].nurse
      and if picked[at].outcome is :goes | :left_out or not is_reached(picked, at, wanted) {
        one.outcome == picked[at].outcome
      } else {
        is_explained(one, picked, minimums, wanted, order)
      }
  }

  claim every at in 0..=picked.size { going(result[..at]) == going(picked[..at]) }
  claim every minimum in minimums {
    staying(result, minimum.skill) == staying(picked, minimum.skill)
  }

  just_met = scarce(picked, minimums)
  is_filled = picked.count(one => one.outcome is :goes) >= wanted
  var decisions = List<Decision>(), sent = 0
  for at, one in picked {
    invariant sent == going(picked[..at]) and decisions.size == at
    invariant every place in 0..=at { going(decisions[..place]) == going(picked[..place]) }
    invariant every minimum in minimums {
      staying(decisions, minimum.skill) == staying(picked[..at], minimum.skill)
    }

    outcome = if one.outcome is :goes | :left_out or sent >= wanted {
      one.outcome
    } else {
      owes_turn =
        not one.nurse.has_offered or not is_filled or is_due_before_a_pick(one.nurse, picked, order)
      reason_to_skip(one.nurse, just_met, owes_turn)
    }

    decisions.push(Decision { nurse: one.nurse, outcome })
    if one.outcome is :goes { sent += 1 }
  }

  decisions
}

spec fn is_explained(
  skip: Decision,
  picked: [Decision],
  minimums: [Minimum],
  wanted: Int,
  order: Order,
) -> Bool {
  if skip.nurse.is_exempt { return skip.outcome is :exempt }
  skip.outcome is :essential(why)
    and are_needed_skills(why.skills, skip.nurse, picked, minimums)
    and why.owes_turn == was_due(skip.nurse, picked, wanted, order)
}

// Whether the nurse's own turn had come, apart from their offer to go.
fn is_due_before_a_pick(nurse: Nurse, picked: [Decision], order: Order) -> Bool {
  claim result == any one in picked {
    one.outcome is :goes and not one.nurse.has_offered and is_due_before(nurse, one.nurse, order)
  }

  rank = nurse.rank(order)
  picked.any(
    one => one.outcome is :goes and not one.nurse.has_offered and rank < one.nurse.rank(order)
  )
}

fn reason_to_skip(nurse: Nurse, just_met: [Minimum], owes_turn: Bool) -> Outcome {
  claim if nurse.is_exempt {
    result is :exempt
  } else {
    result is :essential(why)
      and why.owes_turn == owes_turn
      and (every skill in why.skills {
        nurse.skills.has(skill) and any minimum in just_met { minimum.skill == skill }
      })
      and every minimum in just_met {
        if nurse.skills.has(minimum.skill) { why.skills.has(minimum.skill) }
      }
  }

  if nurse.is_exempt { return :exempt }
  skills =
    just_met.filter(minimum => nurse.skills.has(minimum.skill)).map(minimum => copy minimum.skill)
  :essential(Essential { skills, owes_turn })
}
