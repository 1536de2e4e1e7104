import random
import ./samples
import ./trials

// These are plain enough to be split at their spaces.
const descriptions: List<Text> = ["lamp", "desk lamp", "desk lamp", "brass desk lamp", "floor lamp"]

fn has_words_of(whole: Str, part: Str) -> Bool { part.words().all(word => whole.words().has(word)) }

// Whether one of `best` gives a unit of a line that repeats the item to one that lacks a word, and
// one of them leaves the item with units that aren't on a line with its words.
fn is_at_risk(
  at: Size,
  items: [Item],
  lines: [Line],
  candidates: [Candidate],
  best: [List<Int>],
) -> Bool {
  ours = items[at].description
  var is_lent = false, is_unplaced = false
  for counts in best {
    var placed = 0
    for k, pair in candidates {
      (claimed, valued) = (items[pair.item].description, lines[pair.line].description)
      if counts[k] > 0 and valued == ours and not has_words_of(claimed, ours) { is_lent = true }
      if pair.item == at and has_words_of(valued, ours) { placed += counts[k] }
    }

    if placed < items[at].quantity { is_unplaced = true }
  }

  ours.has(' ') and is_lent and is_unplaced
}

test "where no repeated item is at risk, the scores alone decide matches and ties" (seed: u64) {
  var rng = random.new(seed)
  items = List.filled_by(2 + rng.below(3), _ => {
    samples.item("1", descriptions[rng.below(descriptions.size)], 1 + rng.below(2), 1)
  })

  lines = List.filled_by(1 + rng.below(3), _ => {
    samples.line("1", descriptions[rng.below(descriptions.size)], 1 + rng.below(3), 1)
  })

  // There are few gains, so that ties are common.
  var candidates = List<Candidate>()
  for item in 0..items.size {
    for line in 0..lines.size {
      if assignment.Gain.of(rng.below(5)) is some(gain) {
        candidates.push(Candidate { item, line, gain })
      }
    }
  }

  wanted = items.map(item => Int(item.quantity))
  offered = lines.map(line => Int(line.quantity else panic("there are no lots")))
  best = trials.best_assignments(wanted, offered, candidates)
  if every at in 0..items.size { not is_at_risk(at, items, lines, candidates, best) } {
    expect Repeats.new(items, lines, Confirmed {}).solve(wanted, offered, candidates)
      == assignment.solve(wanted, offered, candidates)
  }
}
