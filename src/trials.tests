// Finds the best assignments by trying them all.
import ./assignment { Candidate, Link, Pair, Solution }

// Lists every way to give each candidate a count without using a unit twice.
pub fn every_assignment(wanted: [Int], offered: [Int], candidates: [Candidate]) -> List<List<Int>> {
  first = candidates.first() else return [[]]
  var all = List<List<Int>>()
  for units in 0..=min(wanted[first.item], offered[first.line]) {
    var still_wanted = copy wanted, still_offered = copy offered
    still_wanted[first.item] -= units
    still_offered[first.line] -= units
    for rest in every_assignment(still_wanted, still_offered, candidates[1..]) {
      var counts: List<Int> = [units]
      counts.extend(rest)
      all.push(counts)
    }
  }

  all
}

fn total_gain(candidates: [Candidate], counts: [Int]) -> Int {
  var total = 0
  for at, pair in candidates { total += pair.gain * counts[at] }
  total
}

// Returns the assignments that have the greatest total gain. Each has a count for each candidate.
pub fn best_of(all: [List<Int>], candidates: [Candidate]) -> List<List<Int>> {
  most = all.map(counts => total_gain(candidates, counts)).max()
  all.filter(counts => total_gain(candidates, counts) == most)
}

pub fn best_assignments(wanted: [Int], offered: [Int], candidates: [Candidate]) -> List<List<Int>> {
  best_of(every_assignment(wanted, offered, candidates), candidates)
}

// Adds up an assignment's units on some of the candidates.
pub fn units_where(
  candidates: [Candidate],
  counts: [Int],
  is_counted: fn(Candidate) -> Bool,
) -> Int {
  var units = 0
  for at, pair in candidates {
    if is_counted(pair) { units += counts[at] }
  }

  units
}

// Says where some equally good assignments agree.
pub fn compare(
  wanted: [Int],
  offered: [Int],
  candidates: [Candidate],
  best: [List<Int>],
) -> Solution {
  var solution = Solution {
    certain: [],
    tied: [],
    short: Set(),
    spare: Set(),
    total: total_gain(candidates, best[0]),
  }

  for at, pair in candidates {
    if best.any(counts => counts[at] != best[0][at]) {
      solution.tied.push(Pair { item: pair.item, line: pair.line })
    } else if best[0][at] > 0 {
      solution.certain.push(Link { item: pair.item, line: pair.line, units: best[0][at] })
    }
  }

  for counts in best {
    for item, units in wanted {
      if units_where(candidates, counts, pair => pair.item == item) < units {
        solution.short.add(item)
      }
    }

    for line, units in offered {
      if units_where(candidates, counts, pair => pair.line == line) < units {
        solution.spare.add(line)
      }
    }
  }

  solution
}
