// Chooses who goes from a line of nurses, while keeping the skills that the shift needs.
import ./rotation { Nurse, Order }
import ./search { Candidate, Proposal }
import ./skills { Headcount, Minimum }

// `skills` are those that would fall short without the nurse.
pub data Essential { skills: List<Text>, owes_turn: Bool }

pub type Outcome = goes | exempt | essential(Essential) | not_reached
pub data Decision { nurse: Nurse, outcome: Outcome }

// If `is_exhaustive` is false, some other group might have filled more places.
pub data Choice { decisions: List<Decision>, is_exhaustive: Bool }

pub data AlreadyShort {}

spec fn holders(nurses: [Nurse], skill: Str) -> Int {
  nurses.count(nurse => nurse.skills.has(skill))
}

spec fn staying(decisions: [Decision], skill: Str) -> Int {
  decisions.count(one => one.outcome is not :goes and one.nurse.skills.has(skill))
}

spec fn going(decisions: [Decision]) -> Int { decisions.count(one => one.outcome is :goes) }

// `line` is everyone who is present or is absent and exempt, with whoever is due first at the
// front.
pub fn choose(line: [Nurse], minimums: [Minimum], wanted: Headcount, order: Order) -> Choice {
  claim fails == any minimum in minimums { holders(line, minimum.skill) < minimum.count }
  claim if succeeds {
    result.decisions.size == line.size
      and every at in 0..line.size { result.decisions[at].nurse == line[at] }
  }

  // The unit keeps its required skills.
  claim if succeeds {
    every minimum in minimums { staying(result.decisions, minimum.skill) >= minimum.count }
  }

  // No more go than were asked for, and fewer only if everyone else was skipped.
  claim if succeeds { going(result.decisions) <= wanted }
  claim if succeeds and going(result.decisions) < wanted {
    every one in result.decisions { one.outcome is not :not_reached }
  }

  // Nobody goes ahead of someone who was passed over without a reason.
  claim if succeeds {
    every behind in 0..result.decisions.size {
      every ahead in 0..behind {
        if result.decisions[behind].outcome is :goes {
          result.decisions[ahead].outcome is not :not_reached
        }
      }
    }
  }

  // An exempt nurse neither goes nor comes to owe a turn, and nobody else is let off as exempt.
  claim if succeeds {
    every one in result.decisions {
      one.outcome is :not_reached or one.nurse.is_exempt == (one.outcome is :exempt)
    }
  }

  // An exempt nurse, present or not, has a turn waived exactly when someone behind them goes, or
  // places are left unfilled.
  claim if succeeds {
    every at, one in result.decisions {
      if one.nurse.is_exempt {
        (one.outcome is :exempt)
          == (going(result.decisions) < wanted or any behind in at + 1..result.decisions.size {
            result.decisions[behind].outcome is :goes
          })
      }
    }
  }

  // Only someone who is present goes or comes to owe a turn, and only they keep the unit's skills.
  claim if succeeds {
    every one in result.decisions {
      if one.nurse.is_absent {
        one.outcome is :exempt | :not_reached and one.nurse.skills.is_empty()
      }
    }
  }

  // An essential nurse still owes the turn, unless it was only theirs because they offered.
  claim if succeeds {
    every one in result.decisions {
      if one.outcome is :essential(why) and not one.nurse.has_offered { why.owes_turn }
    }
  }

  if minimums.any(minimum => spare(line, minimum) < 0) { fail AlreadyShort {} }
  proposal = propose(line, minimums, wanted)
  picked = pick(line, minimums, wanted, proposal.places)
  is_filled = picked.count(one => one.outcome is :goes) == wanted
  last_pick = picked.find_last_where(one => one.outcome is :goes) else 0
  scarce = minimums.filter(minimum => {
    picked.count(one => one.outcome is not :goes and one.nurse.skills.has(minimum.skill))
      == minimum.count
  })

  var decisions = List<Decision>()
  for at, one in picked {
    invariant every minimum in minimums {
      staying(decisions, minimum.skill) == staying(picked[..at], minimum.skill)
    }

    outcome = if one.outcome is :goes or (is_filled and at > last_pick) {
      one.outcome
    } else {
      was_due =
        not one.nurse.has_offered or not is_filled or is_due_before_a_pick(one.nurse, picked, order)
      reason_to_skip(one.nurse, scarce, was_due)
    }

    decisions.push(Decision { nurse: one.nurse, outcome })
  }

  Choice { decisions, is_exhaustive: is_filled or proposal.is_complete }
}

// How many nurses with the skill could leave. It's negative if there are already too few.
pub fn spare(line: [Nurse], minimum: Minimum) -> Int {
  line.count(nurse => nurse.skills.has(minimum.skill)) - minimum.count
}

fn propose(line: [Nurse], minimums: [Minimum], wanted: Headcount) -> Proposal {
  var candidates = List<Candidate>()
  for place, nurse in line {
    if nurse.is_exempt { continue }
    var needs = List<Int>()
    for need, minimum in minimums {
      if nurse.skills.has(minimum.skill) { needs.push(need) }
    }

    candidates.push(Candidate { place, needs })
  }

  search.propose(candidates, minimums.map(minimum => spare(line, minimum)), wanted)
}

// Marks who goes, and leaves the rest as not reached. It's safe whichever places are proposed.
fn pick(line: [Nurse], minimums: [Minimum], wanted: Headcount, proposed: [Int]) -> List<Decision> {
  proved require every minimum in minimums { holders(line, minimum.skill) >= minimum.count }
  claim result.size == line.size and every at in 0..line.size { result[at].nurse == line[at] }
  claim every minimum in minimums { staying(result, minimum.skill) >= minimum.count }
  claim going(result) <= wanted
  claim every one in result {
    one.outcome is :not_reached or (one.outcome is :goes and not one.nurse.is_exempt)
  }

  var decisions = List<Decision>(), sent = 0
  var spares = minimums.map(minimum => spare(line, minimum))
  for at, nurse in line {
    invariant sent == going(decisions) and sent <= wanted and spares.size == minimums.size
    invariant every i, minimum in minimums {
      0
        <= spares[i]
        <= staying(decisions, minimum.skill) + holders(line[at..], minimum.skill) - minimum.count
    }

    left = List.filled_by(minimums.size, i => {
      if nurse.skills.has(minimums[i].skill) { spares[i] - 1 } else { spares[i] }
    })

    goes =
      proposed.has(at) and sent < wanted and not nurse.is_exempt and left.all(count => count >= 0)
    decisions.push(Decision { nurse, outcome: if goes { :goes } else { :not_reached } })
    if goes {
      spares = left
      sent += 1
    }
  }

  decisions
}

// Whether the nurse's own turn had come, apart from their offer to go.
fn is_due_before_a_pick(nurse: Nurse, picked: [Decision], order: Order) -> Bool {
  rank = nurse.rank(order)
  picked.any(
    one => one.outcome is :goes and not one.nurse.has_offered and rank < one.nurse.rank(order)
  )
}

// `scarce` has the minimums that those who stay only just meet.
fn reason_to_skip(nurse: Nurse, scarce: [Minimum], was_due: Bool) -> Outcome {
  if nurse.is_exempt { return :exempt }
  skills =
    scarce.filter(minimum => nurse.skills.has(minimum.skill)).map(minimum => copy minimum.skill)
  if skills.is_empty() {
    panic("a nurse who isn't exempt is only passed over if they're needed")
  }

  :essential(Essential { skills, owes_turn: was_due })
}
