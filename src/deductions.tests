import ./figures { Amount }
import ./samples

// A chair that costs $100, so that its deduction is also its rate.
fn chair(number: Str, age: Years, deduction: Amount) -> Line {
  Line {
    ..samples.line(number, "CHAIR", 1, 100),
    value: 100 - deduction,
    category: "FRN",
    age: Age.of(age),
  }
}

fn excesses(lines: [Line], items: [Item] = []) -> List<Usd> {
  links = List.filled_by(items.size, at => Link { item: at, line: at, units: 1 })
  review(items, lines, links).map(excess => excess?.amount else 0)
}

test "a steeper rate than others of the same kind and age" {
  lines = [chair("1", 3, 30), chair("2", 3, 55), chair("3", 3, 30)]
  expect review([], lines, []) == [
    none,
    Excess {
      amount: 25,
      reason: "55% ($55.00) was taken off, but line 3 (CHAIR) is the same kind and the same age, at 30%, which would make it $30.00.",
    },
    none,
  ]
}

test "the order of the lines doesn't decide between rates that round the same" {
  dear = Line { ..chair("2", 3, 0), cost: 10_000, value: 6_999.90 }
  steep = Line { ..chair("3", 3, 0), cost: 10_000, value: 5_000 }
  expect excesses(each([steep, chair("1", 3, 30), dear], [steep, dear, chair("1", 3, 30)]))
    == [1_999.90, 0, 0]
}

test "a steeper rate than older ones" {
  expect excesses([chair("1", 1, 50), chair("2", 1, 50), chair("3", 4, 40)]) == [10, 10, 0]
}

test "an even schedule, rounding and one generous line aren't disputed" {
  expect excesses([chair("1", 1, 10), chair("2", 8, 80), chair("3", 20, 80)]) == [0, 0, 0]
  expect excesses([chair("1", 3, 33), chair("2", 3, 34)]) == [0, 0]
  expect excesses([chair("1", 3, 30), chair("2", 3, 0), chair("3", 3, 30)]) == [0, 0, 0]
}

test "other kinds and unknown ages aren't compared" {
  steep = chair("2", 3, 60)
  other = each(Line { ..steep, category: "ELC" }, Line { ..steep, age: none })
  expect excesses([chair("1", 3, 30), other]) == [0, 0]
}

test "more than the line's own rate" {
  expect excesses([Line { ..chair("1", 3, 45), printed_rate: 30 }]) == [15]
}

test "an age above the one that was claimed" {
  (claimed_age, excess) = each((2, 30), (5, 0), (9, 0))
  item = Item { ..samples.item("1", "Chair", 1, 100), age: Age.of(Years(claimed_age)) }
  expect excesses([chair("1", 5, 50)], [item]) == [Usd(excess)]
}

test "the family's nouns and ages stand in where the valuation has none" {
  items = ["Oak chair", "Pine chairs"].map(name => Item {
    ..samples.item("1", name, 1, 100),
    age: Age.of(3),
  })

  lines =
    [chair("1", 3, 30), chair("2", 3, 50)].map(line => Line { ..line, category: "", age: none })
  expect excesses(lines, items) == [0, 20]
}

test "the largest excess is the one that's given" {
  expect excesses([chair("1", 3, 20), Line { ..chair("2", 3, 45), printed_rate: 30 }]) == [0, 25]
}
