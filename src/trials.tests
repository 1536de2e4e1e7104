// Finds the best assignments by trying them all.
import ./assignment { Candidate }

// Lists every way to give each candidate a count without using a unit twice.
fn every_assignment(wanted: [Int], offered: [Int], candidates: [Candidate]) -> List<List<Int>> {
  first = candidates.first() else return [[]]
  var all = List<List<Int>>()
  for units in 0..=min(wanted[first.item], offered[first.line]) {
    var still_wanted = copy wanted, still_offered = copy offered
    still_wanted[first.item] -= units
    still_offered[first.line] -= units
    for rest in every_assignment(still_wanted, still_offered, candidates[1..]) {
      var counts: List<Int> = [units]
      counts.extend(rest)
      all.push(counts)
    }
  }

  all
}

pub fn total_gain(candidates: [Candidate], counts: [Int]) -> Int {
  var total = 0
  for at, pair in candidates { total += pair.gain * counts[at] }
  total
}

// Returns the count for each candidate, in each assignment that has the greatest total gain.
pub fn best_assignments(wanted: [Int], offered: [Int], candidates: [Candidate]) -> List<List<Int>> {
  all = every_assignment(wanted, offered, candidates)
  most = all.map(counts => total_gain(candidates, counts)).max()
  all.filter(counts => total_gain(candidates, counts) == most)
}
