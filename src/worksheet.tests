import ./input { Problem }
import ./samples { item, line }

data Papers { sheet: Text, worksheet: Text }

fn papers(items: [Item], valued: [Line], sure: Str) -> Papers {
  var lines = copy valued, warnings = List<Problem>()
  settled = confirmed.read(sure, items, edit lines, edit warnings)
  dispute = Dispute.new(items, lines, settled)
  Papers { sheet: dispute.sheet(), worksheet: text(dispute, settled) }
}

// Returns each row as far as its Why.
fn rows_for(items: [Item], lines: [Line], sure: Str = "") -> List<Text> {
  worksheet = papers(items, lines, "Item,Line,Quantity\n{sure}").worksheet
  csv.rows(worksheet, ',')[1..].map(cells => cells[..5].join(","))
}

test "a question offers every one of its lines, in the valuation's order" {
  lines = List.filled_by(12, at => line("{20 - at}", "LAMP", 3, 27))
  expect rows_for([item("A", "Lamp", 2, 18)], lines)
    == lines.map(each => "A,{each.number},2,,question")
}

test "a question between lots offers all of the item's units" {
  lines = [line("1", "LAMPS", none, 90), line("2", "LAMPS", none, 90)]
  expect rows_for([item("A", "Lamp", 4, 36)], lines) == ["A,1,4,,question", "A,2,4,,question"]
}

test "items go by their totals, and not by their prices" {
  items = [item("A", "Vase", 1, 30), item("B", "Cups", 8, 40), item("C", "Bowls", 2, 30)]
  expect rows_for(items, []) == ["B,none,,,missing", "A,none,,,missing", "C,none,,,missing"]
}

test "prices have their tax and no deduction, and half a cent goes up" {
  lines = [Line { ..line("1", "CUP 9 OZ", 2, 10.85), tax: 0.85, value: 3 }]
  expect papers([item("A", "Cup 8 oz", 2, 10.01)], lines, "").worksheet.lines()[1]
    == "A,1,2,,check,Cup 8 oz,CUP 9 OZ,,,5.01,5.43"
}

test "a description can't run as a formula" {
  expect csv.rows(papers([item("A", "=SUM(A1)", 1, 9)], [], "").worksheet, ',')[1][5] == "'=SUM(A1)"
}

test "a candidate's price is compared as it's shown" {
  // 20.004 is shown as twice ours, and 4.995 as half, which earns a point that 4.99 doesn't.
  lines = [
    line("1", "JACK", 10, 200.05),
    line("2", "VISE", 10, 200.04),
    line("3", "HOSE", 10, 100.10),
    line("4", "PUMP", 10, 49.95),
  ]
  expect rows_for([item("A", "Kayak", 1, 10)], lines)
    == ["A,4,1,,candidate", "A,3,1,,candidate", "A,2,1,,candidate", "A,none,,,missing"]
}

test "a line with no units is no candidate, and nor is one that's in a question" {
  items = [item("A", "Kayak", 1, 10), item("B", "Lamp", 1, 9), item("C", "Lamp", 1, 9)]
  expect rows_for(items, [line("1", "JACK", 0, 0), line("2", "LAMP", 1, 9)])
    == ["A,none,,,missing", "B,2,1,,question", "C,2,1,,question"]
}

test "a blank room agrees with any, and a chopped one with its own" {
  lines = [
    Line { ..line("1", "SUNDRIES", none, 50), room: "GARAGE" },
    Line { ..line("2", "SUNDRIES", none, 50), room: "MSTR BDRM" },
    line("3", "SUNDRIES", none, 50),
  ]
  kayak = item("A", "Kayak", 1, 10)
  expect rows_for([kayak], lines).size == 4
  expect rows_for([Item { ..kayak, room: "Master bedroom" }], lines)
    == ["A,2,1,,lot", "A,3,1,,lot", "A,none,,,missing"]
}

test "a blank count stays blank, and an answer that we gave twice is listed twice" {
  rows = rows_for([item("A", "Cups", 4, 8)], [line("1", "MUG", 3, 6)], "a,01,\nA,none\nA,None")
  expect rows == ["A,1,,yes,answered", "A,none,,yes,answered", "A,none,,yes,answered"]
}

test "a line with no units has no price" {
  expect papers([], [line("1", "JACK", 0, 5)], "Item,Line\nnone,1").worksheet.lines()[1]
    == "none,1,,yes,answered,,JACK,,,,"
}
