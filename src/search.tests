import random

const both_then_each: List<Candidate> = [
  Candidate { place: 0, needs: [0, 1] },
  Candidate { place: 1, needs: [0] },
  Candidate { place: 2, needs: [1] },
]

test "the first in line stays only if that lets more go" {
  expect propose(both_then_each, [1, 1], 1) == Proposal { places: [0], is_complete: true }
  expect propose(both_then_each, [1, 1], each(2, 3))
    == Proposal { places: [1, 2], is_complete: true }
}

test "a search that gives up says so, and keeps the best that it found" {
  expect propose(both_then_each, [1, 1], 2, max_retries: 0)
    == Proposal { places: [0], is_complete: false }
}

type Few = Int where 0 <= it <= 3

test "however soon it gives up, whoever it passed over couldn't also go" (
  skills: List<[Bool; 4]>,
  spares: [Few; 4],
  wanted: Few,
  max_retries: Few,
) {
  line = List.filled_by(skills.size, place => {
    Candidate { place, needs: [0, 1, 2, 3].filter(need => skills[place][need]) }
  })

  places = propose(line, spares.map(count => Int(count)), wanted + 1, max_retries).places
  reached = if places.size == wanted + 1 { places[wanted] } else { line.size }
  for passed in line[..reached].filter(one => not places.has(one.place)) {
    expect passed.needs.any(need => places.count(place => skills[place][need]) == spares[need])

    // Nor could they go in place of one nurse behind them.
    for later in places.filter(place => place > passed.place) {
      others = places.filter(place => place != later)
      expect passed.needs.any(need => others.count(place => skills[place][need]) == spares[need])
    }
  }
}

// A change that makes the search cheaper mustn't lower these.
test "on hard shifts of 60, it fills this many places before it gives up" {
  set_time_limit(5m)
  var rng = random.new(1)
  all_needs = List.filled_by(30, need => need)
  sizes = [30, 40, 50].map(percent => {
    line = List.filled_by(60, place => {
      Candidate { place, needs: all_needs.filter(_ => rng.below(100) < percent) }
    })

    proposal = propose(line, all_needs.map(need => line.count(one => one.needs.has(need)) - 3), 60)
    expect not proposal.is_complete
    proposal.places.size
  })

  expect sizes == [48, 52, 54]
}
