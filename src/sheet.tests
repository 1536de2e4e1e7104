import random
import ./case { Case }
import ./input { Problem }
import ./samples { item, line }

fn rows_for(items: [Item], lines: [Line]) -> List<List<Text>> {
  csv.rows(Dispute.new(items, lines, Confirmed {}).sheet(), ',')
}

fn notes_for(items: [Item], lines: [Line]) -> List<Text> {
  rows_for(items, lines)[1..].map(row => row[11]).filter(note => not note.is_empty())
}

test "the written columns add up to the last row, which has the two totals and the gap" (
  seed: u64,
) {
  var rng = random.new(seed)
  items = samples.random_items(edit rng)
  lines = samples.random_lines(edit rng)
  rows = rows_for(items, lines)
  claimed = items.sum(each => each.total)
  allowed = lines.sum(each => each.value)
  for (column, total) in [(7, claimed), (8, allowed), (9, claimed - allowed)] {
    amounts = rows[1..].map(row => Usd.read(row[column]) else panic("every row has amounts"))
    expect amounts.last() == total and amounts[..amounts.size - 1].sum() == total
  }
}

test "a question names the choices on both sides, but not by the dozen" {
  notes =
    notes_for(List.filled_by(10, at => item("{at}", "Lamp", 1, 9)), [line("70", "LAMP", 1, 9)])
  expect notes[0] == "Question 1: is this line 70?"
  expect notes[10] == "Question 1: is this item 0 or 1 or 2 or 3 or 4 or 5 or 6 or 7 or 2 more?"
}

test "a line with no words in common gets a hint, and no match" {
  expect notes_for(
    [item("4", "Armoire", 1, 750)],
    [line("1", "WARDROBE", 1, 750), line("2", "SUNDRIES", none, 9)],
  )
    == [
      "It has the count and price of item 4.",
      "If this lot stands for missing items, confirm them on it.",
    ]
}

test "a description can't run as a formula" {
  expect rows_for([], [line("1", "=SUM(A1)", 1, 9)])[1][5] == "'=SUM(A1)"
}

test "whatever the family confirms is on the sheet just so, or the file is refused" (seed: u64) {
  var rng = random.new(seed)
  items = samples.random_items(edit rng)
  lines = samples.random_lines(edit rng)
  var counts = Map<(Int, Int), Int>()
  for _ in 0..3 {
    counts[(rng.below(items.size), rng.below(lines.size))] = rng.below(3)
  }

  var file = "Item,Line,Quantity\n"
  var of_item = List.filled(items.size, 0), on_line = List.filled(lines.size, 0), is_possible = true
  for (item_at, line_at), units in counts {
    file += "{items[item_at].number},{lines[line_at].number},{units}\n"
    of_item[item_at] += units
    on_line[line_at] += units
    if of_item[item_at] > items[item_at].quantity { is_possible = false }
    if lines[line_at].quantity is some(most) and on_line[line_at] > most { is_possible = false }
  }

  var warnings = List<Problem>()
  if not is_possible {
    expect Case.answered(items, lines, file, edit warnings) fails _
    return
  }

  rows = csv.rows(Case.answered(items, lines, file, edit warnings).dispute().sheet(), ',')
  for (item_at, line_at), units in counts {
    listed = rows.filter(row => row[1] == items[item_at].number and row[2] == lines[line_at].number)
    expect listed.map(row => "{row[6]} {row[10]}").join(",")
      == if units == 0 { "" } else { "{units} confirmed" }
  }
}
