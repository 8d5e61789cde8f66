// Finds who can go together. Taking each nurse in turn isn't enough: sending one who has two scarce
// skills can make two others essential, who could both have gone instead.
//
// This only proposes. selection.stet checks the group against the minimums itself, and that nobody
// was passed over without need.
import bitset { BitSet }

// A nurse who may go. `needs` lists the minimums that they count toward, as indexes into `spares`.
pub data Candidate { place: Int, needs: List<Int> }

// If `is_complete` is false, the search gave up, and a larger group may exist.
pub data Proposal { places: List<Int>, is_complete: Bool }

// The general problem is NP-hard, so this keeps the largest shift to a fraction of a second.
const usual_max_retries = 5_000

// Returns the largest group of up to `wanted` that uses no more of each skill than is spare. Of
// groups that size, it's the one whose members are nearest the front of the line.
pub fn propose(
  line: [Candidate],
  take spares: List<Int>,
  wanted: Int,
  max_retries: Int = usual_max_retries,
) -> Proposal {
  var holders = List.filled(spares.size, BitSet())
  for at, candidate in line {
    for need in candidate.needs { holders[need].add(at) }
  }

  var search = Search { wanted, holders, spares, retries_left: max_retries }
  search.extend(line, BitSet().complement(line.size))
  Proposal { places: search.best.map(at => line[at].place), is_complete: not search.gave_up }
}

// `group` and `best` are indexes into the line, and `spares` is what's left once `group` has gone.
// `holders` has those who count toward each minimum. A retry can take a step for every nurse in the
// line, so a step works on whole sets, and never visits their members.
type Search {
  wanted: Int,
  holders: List<BitSet>,
  spares: List<Int>,
  retries_left: Int,
  group: List<Int> = [],
  best: List<Int> = [],
  gave_up: Bool = false,
}

// Tries the ways to add some of `later` to the group, earliest first.
// allow(may-not-terminate): `later` is smaller at each level, and a shift has at most 200 nurses.
fn Search.extend(edit self, line: [Candidate], later: BitSet) {
  if @group.size > @best.size { @best = @group }

  var open = copy later
  for need, holders in @holders {
    if @spares[need] <= 0 { open.remove_all(holders) }
  }

  var is_retry = false
  while @best.size < @wanted and @group.size + @most_that_fit(open) > @best.size {
    // The first try is free, so that the best group is never one that someone could just join.
    if is_retry {
      if @retries_left == 0 {
        @gave_up = true
        return
      }

      @retries_left -= 1
    }

    first = open.first_from(0) else panic("only someone who is open can make a larger group")
    open.remove(first)
    for need in line[first].needs { @spares[need] -= 1 }
    @group.push(first)
    @extend(line, open)
    _ = @group.pop()
    for need in line[first].needs { @spares[need] += 1 }

    // If `first` stays, so does anyone later who has all their skills, as `first` could go instead.
    var as_skilled = copy open
    for need in line[first].needs { as_skilled.retain_all(@holders[need]) }
    open.remove_all(as_skilled)
    is_retry = true
  }
}

// An upper bound on how many of `open` can go together.
fn Search.most_that_fit(self, open: BitSet) -> Int {
  var must_stay = 0
  for need, holders in @holders {
    must_stay = max(must_stay, open.count_shared(holders) - @spares[need])
  }

  open.count() - must_stay
}
