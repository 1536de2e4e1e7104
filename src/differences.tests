import random
import ./confirmed { Confirmed }
import ./samples { item, line }

fn entries_for(items: [Item], lines: [Line]) -> List<Entry> {
  found = matching.match_up(items, lines, Confirmed {})
  list(items, lines, found, deductions.review(items, lines, found.links))
}

fn listed(items: [Item], lines: [Line]) -> List<Text> {
  entries_for(items, lines).map(entry => "{entry.kind.name} {entry.difference()}")
}

test "a dropped item, a reduced count and a lower price are told apart" {
  items = [item("a", "Piano", 1, 900), item("b", "Chairs", 6, 300)]
  expect listed(items, [line("1", "CHAIR", 4, 160), line("2", "CLEANING", 1, 25)])
    == ["missing 900.00", "reduced_count 100.00", "lower_price 40.00", "not_claimed -25.00"]
}

test "a total that doesn't divide by its count loses no cent" {
  expect listed([item("a", "Mugs", 3, 10)], [line("1", "MUG", 1, 3.33), line("2", "MUG", 1, 4)])
    == ["reduced_count 3.33", "higher_price -0.66", "same_price 0.00"]
}

test "the order of the rows doesn't decide who gets an odd cent" {
  (silk, work) = (item("a", "Silk shirt", 1, 5), item("b", "Work shirt", 1, 5))
  items = each([silk, work], [work, silk])
  entries = entries_for(items, [line("1", "SHIRTS", 2, 10.01)])
  expect entries.filter(entry => entry.allowed == 5.01).map(entry => entry.item)
    == [items.find(silk)]
}

test "a counted line is shared by units, and a lot by what was claimed" {
  items = [item("a", "Silk shirt", 1, 30), item("b", "Work shirt", 1, 10)]
  expect listed(items, [line("1", "SHIRTS", 2, 32)]) == ["lumped 14.00", "lumped -6.00"]
  expect listed(items, [line("1", "SHIRTS", none, 32)]) == ["lumped 6.00", "lumped 2.00"]
}

test "nothing in a question is called missing" {
  items = [item("a", "Brass lamp", 1, 40), item("b", "Glass lamp", 1, 40)]
  expect listed(items, [line("1", "LAMP", 1, 40)])
    == ["question 40.00", "question 40.00", "question -40.00"]
}

test "a deduction is split into its disputed part and the rest" {
  valued = Line { ..line("1", "RUG", 1, 100), value: 55, printed_rate: 30 }
  expect listed([item("a", "Rug", 1, 100)], [valued])
    == ["excess_deduction 15.00", "deduction 30.00", "same_price 0.00"]
}

test "a line with a quantity of 0 is listed, with or without money" {
  expect listed([], [line("1", "RUG", 0, 0), line("2", "RUG", 0, 5)])
    == ["not_claimed 0.00", "not_claimed -5.00"]
}

test "every unit and cent of each item and line is listed once" (seed: u64) {
  var rng = random.new(seed)
  items = samples.random_items(edit rng)
  lines = samples.random_lines(edit rng)
  entries = entries_for(items, lines)
  for at, claimed in items {
    own = entries.filter(entry => entry.item == at)
    expect own.sum(entry => entry.claimed) == claimed.total
    expect own.sum(entry => entry.units else 0) == claimed.quantity
  }

  for at, valued in lines {
    own = entries.filter(entry => entry.line == at)
    expect not own.is_empty() and own.sum(entry => entry.allowed) == valued.value
    expect valued.is_lot() or own.sum(entry => entry.units else 0) == valued.quantity
  }

  // Amounts that cancel out could add up and still overstate a dispute.
  for entry in entries {
    expect entry.claimed >= 0
      and (entry.allowed < 0) == (entry.kind is :deduction | :excess_deduction)
  }
}
