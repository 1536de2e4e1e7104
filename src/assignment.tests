import random
import ./trials

fn solve_by_trying_all(wanted: [Int], offered: [Int], candidates: [Candidate]) -> Solution {
  best = trials.best_assignments(wanted, offered, candidates)
  var solution = Solution {
    certain: [],
    tied: [],
    short: Set(),
    spare: Set(),
    total: trials.total_gain(candidates, best[0]),
  }

  for at, pair in candidates {
    if best.any(counts => counts[at] != best[0][at]) {
      solution.tied.push(Pair { item: pair.item, line: pair.line })
    } else if best[0][at] > 0 {
      solution.certain.push(Link { item: pair.item, line: pair.line, units: best[0][at] })
    }
  }

  for counts in best {
    var left = copy wanted, unused = copy offered
    for at, pair in candidates {
      left[pair.item] -= counts[at]
      unused[pair.line] -= counts[at]
    }

    for line, units in unused {
      if units > 0 { solution.spare.add(line) }
    }

    for item, units in left {
      if units > 0 { solution.short.add(item) }
    }
  }

  solution
}

test "it agrees with trying every assignment" (seed: u64) {
  var rng = random.new(seed)
  for _ in 0..5 {
    wanted = List.filled_by(rng.below(5), _ => Int(rng.below(4)))
    offered = List.filled_by(rng.below(4), _ => Int(rng.below(5)))

    // There are few gains, so that ties are common.
    var candidates = List<Candidate>()
    for item in 0..wanted.size {
      for line in 0..offered.size {
        if Gain.of(rng.below(4)) is some(gain) { candidates.push(Candidate { item, line, gain }) }
      }
    }

    expect solve(wanted, offered, candidates) == solve_by_trying_all(wanted, offered, candidates)
  }
}

const two_for_one = [
  Candidate { item: 0, line: 0, gain: 5 },
  Candidate { item: 1, line: 0, gain: 5 },
]

test "two items tie for a line that can't hold both" {
  expect solve([2, 2], [3], two_for_one) == Solution {
    certain: [],
    tied: [Pair { item: 0, line: 0 }, Pair { item: 1, line: 0 }],
    short: Set.of([0, 1]),
    spare: Set(),
    total: 15,
  }
}

test "there's no tie if it can" { expect solve([2, 2], [4], two_for_one).tied == [] }

test "the largest counts take no longer" {
  expect solve([999_999_999, 1], [1_000_000_000], two_for_one).certain.map(link => link.units)
    == [999_999_999, 1]
}
