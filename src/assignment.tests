import random
import ./trials

fn random_problem(edit rng: random.Rng) -> (List<Int>, List<Int>, List<Candidate>) {
  wanted = List.filled_by(rng.below(5), _ => Int(rng.below(4)))
  offered = List.filled_by(rng.below(4), _ => Int(rng.below(5)))

  // There are few gains, so that ties are common.
  var candidates = List<Candidate>()
  for item in 0..wanted.size {
    for line in 0..offered.size {
      if Gain.of(rng.below(4)) is some(gain) { candidates.push(Candidate { item, line, gain }) }
    }
  }

  (wanted, offered, candidates)
}

test "the solver agrees with trying every assignment" (seed: u64) {
  var rng = random.new(seed)
  for _ in 0..5 {
    (wanted, offered, candidates) = random_problem(edit rng)
    best = trials.best_assignments(wanted, offered, candidates)
    expect solve(wanted, offered, candidates) == trials.compare(wanted, offered, candidates, best)
  }
}

fn a_few_below(edit rng: random.Rng, count: Size) -> List<Size> {
  List.filled_by(count, at => Size(at)).filter(_ => rng.chance(0.2))
}

test "a plan that's narrowed again and again agrees with trying every assignment within its limits" (
  seed: u64,
) {
  var rng = random.new(seed)
  (wanted, offered, candidates) = random_problem(edit rng)
  var plan = Plan.new(wanted, offered, candidates)
  var allowed = trials.every_assignment(wanted, offered, candidates)
  for _ in 0..3 {
    limits = Limits {
      barred: a_few_below(edit rng, candidates.size),
      whole_items: a_few_below(edit rng, wanted.size),
      whole_lines: a_few_below(edit rng, offered.size),
    }

    allowed.retain(counts => {
      limits.barred.all(at => counts[at] == 0)
        and limits.whole_items.all(
          at => trials.units_where(candidates, counts, pair => pair.item == at) == wanted[at]
        )
        and limits.whole_lines.all(
          at => trials.units_where(candidates, counts, pair => pair.line == at) == offered[at]
        )
    })

    narrower = plan.narrowed(limits)
    expect (narrower is none) == allowed.is_empty()
    plan = narrower else return
    expect plan.solution()
      == trials.compare(wanted, offered, candidates, trials.best_of(allowed, candidates))
  }
}

const two_for_one = [
  Candidate { item: 0, line: 0, gain: 5 },
  Candidate { item: 1, line: 0, gain: 5 },
]

test "two items tie for a line that can't hold both" {
  expect solve([2, 2], [3], two_for_one) == Solution {
    certain: [],
    tied: [Pair { item: 0, line: 0 }, Pair { item: 1, line: 0 }],
    short: Set.of([0, 1]),
    spare: Set(),
    total: 15,
  }
}

test "two items don't tie for a line that can hold both" {
  expect solve([2, 2], [4], two_for_one).tied == []
}

test "the largest counts take no longer" {
  expect solve([999_999_999, 1], [1_000_000_000], two_for_one).certain.map(link => link.units)
    == [999_999_999, 1]
}
