import random
import ./assignment { Pair }
import ./samples
import ./trials

// These are plain enough to be split at their spaces.
const descriptions: List<Text> = ["lamp", "desk lamp", "desk lamp", "brass desk lamp", "floor lamp"]

fn has_words_of(whole: Str, part: Str) -> Bool { part.words().all(word => whole.words().has(word)) }

// Whether one of `best` gives a unit of a line that repeats the item to one that lacks a word, and
// one of them leaves the item with units that aren't on a line with its words.
fn is_at_risk(
  at: Size,
  items: [Item],
  lines: [Line],
  candidates: [Candidate],
  best: [List<Int>],
) -> Bool {
  ours = items[at].description
  var is_lent = false, is_unplaced = false
  for counts in best {
    var placed = 0
    for k, pair in candidates {
      (claimed, valued) = (items[pair.item].description, lines[pair.line].description)
      if counts[k] > 0 and valued == ours and not has_words_of(claimed, ours) { is_lent = true }
      if pair.item == at and has_words_of(valued, ours) { placed += counts[k] }
    }

    if placed < items[at].quantity { is_unplaced = true }
  }

  ours.has(' ') and is_lent and is_unplaced
}

data Trial {
  items: List<Item>,
  lines: List<Line>,
  candidates: List<Candidate>,
  settled: Confirmed = Confirmed {},
}

fn Trial.draw(edit rng: random.Rng) -> Trial {
  items = List.filled_by(2 + rng.below(3), _ => {
    samples.item("1", descriptions[rng.below(descriptions.size)], 1 + rng.below(2), 1)
  })

  lines = List.filled_by(1 + rng.below(3), at => {
    samples.line("{at + 1}", descriptions[rng.below(descriptions.size)], 1 + rng.below(3), 1)
  })

  // There are few gains, so that ties are common.
  var candidates = List<Candidate>()
  for item in 0..items.size {
    for line in 0..lines.size {
      if assignment.Gain.of(rng.below(5)) is some(gain) {
        candidates.push(Candidate { item, line, gain })
      }
    }
  }

  Trial { items, lines, candidates }
}

fn Trial.wanted(self) -> List<Int> { @items.map(item => Int(item.quantity)) }

fn Trial.offered(self) -> List<Int> {
  @lines.map(line => Int(line.quantity else panic("there are no lots")))
}

fn Trial.solve(self, max_work: Int = usual_work) -> Solution {
  Repeats.new(@items, @lines, @settled).solve(@wanted(), @offered(), @candidates, max_work)
}

test "where no repeated item is at risk, the scores alone decide matches and ties" (seed: u64) {
  var rng = random.new(seed)
  trial = Trial.draw(edit rng)
  Trial { items, lines, candidates, settled: _ } = trial
  best = trials.best_assignments(trial.wanted(), trial.offered(), candidates)
  if every at in 0..items.size { not is_at_risk(at, items, lines, candidates, best) } {
    expect trial.solve() == assignment.solve(trial.wanted(), trial.offered(), candidates)
  }
}

// What follows is a slow model of the rule, from README.md and NOTES.md.

fn Trial.repeated_by(self, line: Size) -> List<Size> {
  words = @lines[line].description
  List.filled_by(@items.size, at => Size(at)).filter(at => {
    words.has(' ') and @items[at].description == words and @settled.is_open(at, line)
  })
}

fn Trial.is_placed(self, counts: [Int], item: Size) -> Bool {
  @items[item].quantity == trials.units_where(@candidates, counts, pair => {
    pair.item == item and has_words_of(@lines[pair.line].description, @items[item].description)
  })
}

fn Trial.lends(self, counts: [Int], line: Size) -> Bool {
  0 < trials.units_where(@candidates, counts, pair => {
    pair.line == line and not has_words_of(@items[pair.item].description, @lines[line].description)
  })
}

fn Trial.places_repeated(self, counts: [Int], line: Size) -> Bool {
  @repeated_by(line).all(item => @is_placed(counts, item))
}

fn Trial.keeps_rule(self, counts: [Int]) -> Bool {
  every line in 0..@lines.size { @places_repeated(counts, line) or not @lends(counts, line) }
}

// Returns the lines that repeat items which `best` puts at risk.
fn Trial.lines_at_risk(self, best: [List<Int>]) -> List<Size> {
  all = List.filled_by(@lines.size, at => Size(at))
  all.filter(line => {
    alike = all.filter(other => @repeated_by(other) == @repeated_by(line))
    best.any(counts => not @places_repeated(counts, line))
      and best.any(counts => alike.any(other => @lends(counts, other)))
  })
}

// Returns the trial with the least gain for each pair that these lines repeat and that has none.
fn Trial.with_repeats(self, contested: [Size]) -> Trial {
  var wider = copy self
  for line in contested {
    for item in @repeated_by(line) {
      if @candidates.any(pair => pair.item == item and pair.line == line) { continue }
      wider.candidates.push(Candidate { item, line, gain: 1 })
    }
  }

  wider
}

// Whether each of these lines is wholly used, and not lent, unless its items are placed.
fn Trial.uses_lines(self, counts: [Int], contested: [Size]) -> Bool {
  contested.all(line => {
    used = trials.units_where(@candidates, counts, pair => pair.line == line)
    @places_repeated(counts, line) or (used == @lines[line].quantity and not @lends(counts, line))
  })
}

fn Trial.assignments(self) -> List<List<Int>> {
  trials.every_assignment(@wanted(), @offered(), @candidates)
}

fn Trial.best_where(self, is_allowed: fn([Int]) -> Bool) -> List<List<Int>> {
  trials.best_of(@assignments().filter(counts => is_allowed(counts)), @candidates)
}

fn Trial.compare(self, best: [List<Int>]) -> Solution {
  trials.compare(@wanted(), @offered(), @candidates, best)
}

// Returns the best assignments that keep the rule and use the contested lines, and the trial with
// those lines' own pairs added.
fn Trial.best_using_lines(self) -> (Trial, List<List<Int>>) {
  var contested = List<Size>()
  loop {
    wider = @with_repeats(contested)
    best = wider.best_where(counts => wider.uses_lines(counts, contested))
    at_risk = wider.lines_at_risk(best).filter(line => not contested.has(line))
    if at_risk.is_empty() { return (wider, best) }
    contested += at_risk
  }
}

// Draws until a repeated item is at risk. In some, the family has ruled a pair out.
fn contested_trial(edit rng: random.Rng) -> Trial {
  loop {
    var trial = Trial.draw(edit rng)
    if rng.chance(0.3) {
      trial.settled.decided.add(Pair {
        item: rng.below(trial.items.size),
        line: rng.below(trial.lines.size),
      })

      trial.candidates =
        trial.candidates.filter(pair => trial.settled.is_open(pair.item, pair.line))
    }

    if not trial.lines_at_risk(trial.best_where(_ => true)).is_empty() { return trial }
  }
}

// Returns what the best assignments become if a unit goes to an unused line that scores the same.
fn Trial.even_moves(self, best: [List<Int>]) -> List<List<Int>> {
  var moved = List<List<Int>>()
  for counts in best {
    for from, one in @candidates {
      if counts[from] == 0 { continue }
      for to, other in @candidates {
        used = trials.units_where(@candidates, counts, pair => pair.line == other.line)
        if other.item != one.item or other.gain != one.gain or used == @lines[other.line].quantity {
          continue
        }

        var after = copy counts
        after[from] -= 1
        after[to] += 1
        moved.push(after)
      }
    }
  }

  moved
}

// Whether the pair's item scores the same on another line.
fn Trial.is_even(self, pair: Pair) -> Bool {
  ours = @candidates.filter(each => each.item == pair.item)
  ours.any(one => one.line == pair.line and ours.count(other => other.gain == one.gain) > 1)
}

// Returns the items that compete with this one, even by way of others.
fn Trial.rivals(self, item: Size) -> Set<Size> {
  var found = Set.of([item])
  for _ in @items {
    for line in 0..@lines.size {
      takers = Set.of(
        @candidates.filter(pair => pair.line == line).map(pair => pair.item) + @repeated_by(line)
      )
      if takers.has_any(found) { found.add_all(takers) }
    }
  }

  found
}

// Checks what was found for one set of rivals, and returns their total.
fn Trial.expect_best(self, found: Solution, rivals: Set<Size>) -> Int {
  part = Trial { ..self, candidates: @candidates.filter(pair => rivals.has(pair.item)) }
  (trial, using) = part.best_using_lines()
  keeping = trial.best_where(counts => trial.keeps_rule(counts))
  is_use_free = trial.compare(keeping).total == trial.compare(using).total
  moved = trial.even_moves(using).filter(counts => trial.keeps_rule(counts))
  expected = trial.compare(if is_use_free { keeping } else { using + moved })

  tied = Set.of(found.tied.filter(pair => rivals.has(pair.item)))
  extra = tied.difference(Set.of(expected.tied))
  expect tied.has_all(Set.of(expected.tied))
  expect Set.of(found.certain.filter(link => rivals.has(link.item)))
    == Set.of(expected.asking(extra).certain)

  // Only beside another tie may a move be asked about that no best assignment allows.
  expect extra.is_empty()
    or (not is_use_free and using.size > 1 and extra.all(pair => trial.is_even(pair)))
  expected.total
}

test "where the rule steps in, the best ways of keeping it are found, and their ties" (seed: u64) {
  var rng = random.new(seed)
  for _ in 0..5 {
    trial = contested_trial(edit rng)
    found = trial.solve()
    var total = 0
    for item in 0..trial.items.size {
      rivals = trial.rivals(item)
      if rivals.all(other => other >= item) { total += trial.expect_best(found, rivals) }
    }

    expect found.total == total
  }
}

// Whether an assignment has the solution's certain links, and otherwise only pairs that are asked.
fn Trial.is_offered(self, counts: [Int], found: Solution) -> Bool {
  every at in 0..@candidates.size {
    Candidate { item, line, gain: _ } = @candidates[at]
    found.tied.has(Pair { item, line })
      or counts[at] == found.certain.sum(link => if link.pair() == Pair { item, line } {
        link.units
      } else {
        0
      })
  }
}

test "with too many ways to try, the rule is kept, and each way that's as good meets a question" (
  seed: u64,
) {
  var rng = random.new(seed)
  for _ in 0..5 {
    trial = contested_trial(edit rng)
    found = trial.solve(max_work: 0)
    if found == trial.solve() { continue }

    // An item may have been placed on a line that repeats it and has no score.
    wider = trial.with_repeats(List.filled_by(trial.lines.size, at => Size(at)))
    expect wider.assignments()
      .any(counts => wider.keeps_rule(counts) and wider.is_offered(counts, found))

    keeping = trial.assignments().filter(counts => trial.keeps_rule(counts))
    for counts in keeping {
      if trial.compare([counts]).total < found.total or trial.is_offered(counts, found) { continue }
      expect found.tied.any(
        pair => trial.lends(counts, pair.line) and not trial.repeated_by(pair.line).is_empty()
      )
    }
  }
}

test "forty separate claims in one get the answers that they would alone" (seed: u64) {
  var rng = random.new(seed)
  var whole = Trial { items: [], lines: [], candidates: [] }, tied = List<Pair>(), total = 0
  for k in 0..40 {
    trial = Trial.draw(edit rng)
    (first_item, first_line) = (whole.items.size, whole.lines.size)
    alone = trial.solve()
    tied += alone.tied.map(pair => Pair {
      item: first_item + pair.item,
      line: first_line + pair.line,
    })

    total += alone.total

    own_noun = "lamp{"x".repeat(k)}y"
    whole.items += trial.items.map(each => Item {
      ..each,
      description: each.description.replace("lamp", own_noun),
    })

    whole.lines += trial.lines.map(each => Line {
      ..each,
      description: each.description.replace("lamp", own_noun),
    })

    whole.candidates += trial.candidates.map(pair => Candidate {
      ..pair,
      item: first_item + pair.item,
      line: first_line + pair.line,
    })
  }

  found = whole.solve()
  expect found.tied == tied and found.total == total
}
