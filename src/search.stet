// Finds who can go together. Taking each nurse in turn isn't enough: sending one who has two scarce
// skills can make two others essential, who could both have gone instead.
//
// This only proposes. selection.stet checks the group against the minimums itself, and that nobody
// was passed over without need.

// A nurse who may go. `needs` lists the minimums that they count toward, as indexes into `spares`.
pub data Candidate { place: Int, needs: List<Int> }

// If `is_complete` is false, the search gave up, and a larger group may exist.
pub data Proposal { places: List<Int>, is_complete: Bool }

// The general problem is NP-hard, so this keeps the largest shift to a fraction of a second.
const usual_max_retries = 5_000

// Returns the largest group of up to `wanted` that uses no more of each skill than is spare. Of
// groups that size, it's the one whose members are nearest the front of the line.
pub fn propose(
  line: [Candidate],
  take spares: List<Int>,
  wanted: Int,
  max_retries: Int = usual_max_retries,
) -> Proposal {
  var search = Search { wanted, spares, retries_left: max_retries }
  search.extend(line, List.filled_by(line.size, at => at))
  Proposal { places: search.best.map(at => line[at].place), is_complete: not search.gave_up }
}

// `group` and `best` are indexes into the line, and `spares` is what's left once `group` has gone.
type Search {
  wanted: Int,
  spares: List<Int>,
  retries_left: Int,
  group: List<Int> = [],
  best: List<Int> = [],
  gave_up: Bool = false,
}

// Tries the ways to add some of `later` to the group, earliest first.
// allow(may-not-terminate): `later` is shorter at each level, and a shift has at most 200 nurses.
fn Search.extend(edit self, line: [Candidate], later: [Int]) {
  if @group.size > @best.size { @best = @group }

  var open = later.filter(at => line[at].needs.all(need => @spares[need] > 0))
  var is_retry = false
  while @best.size < @wanted and @group.size + @most_that_fit(line, open) > @best.size {
    // The first try is free, so that the best group is never one that someone could just join.
    if is_retry {
      if @retries_left == 0 {
        @gave_up = true
        return
      }

      @retries_left -= 1
    }

    first = open[0]
    for need in line[first].needs { @spares[need] -= 1 }
    @group.push(first)
    @extend(line, open[1..])
    _ = @group.pop()
    for need in line[first].needs { @spares[need] += 1 }

    // If `first` stays, so does anyone later who has all their skills, as `first` could go instead.
    open.retain(at => not line[first].needs.all(need => line[at].needs.has(need)))
    is_retry = true
  }
}

// An upper bound on how many of `open` can go together.
fn Search.most_that_fit(self, line: [Candidate], open: [Int]) -> Int {
  var holders = List.filled(@spares.size, 0)
  for at in open {
    for need in line[at].needs { holders[need] += 1 }
  }

  var must_stay = 0
  for need, count in holders { must_stay = max(must_stay, count - @spares[need]) }
  open.size - must_stay
}
