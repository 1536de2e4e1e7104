import random
import ./answers
import ./assignment { Pair }
import ./case { Case }
import ./figures { Amount, Usd }
import ./findings { Finding }
import ./input { Problem }
import ./samples { item, line }

data Papers { sheet: Text, worksheet: Text, summary: Text }

fn papers(items: [Item], valued: [Line], sure: Str, minimum: Amount = 0) -> Papers {
  var warnings = List<Problem>()
  case = Case.answered(items, valued, sure, edit warnings)
  dispute = case.dispute()
  (worksheet, summary) = write(dispute, case.settled, minimum)
  Papers { sheet: dispute.sheet(), worksheet, summary }
}

// Returns each row as far as its Why.
fn rows_for(items: [Item], lines: [Line], sure: Str = "") -> List<Text> {
  worksheet = papers(items, lines, "Item,Line,Quantity\n{sure}").worksheet
  csv.rows(worksheet, ',')[1..].map(cells => cells[..5].join(","))
}

test "a question offers every one of its lines, in the valuation's order" {
  lines = List.filled_by(12, at => line("{20 - at}", "LAMP", 3, 27))
  expect rows_for([item("A", "Lamp", 2, 18)], lines)
    == lines.map(each => "A,{each.number},2,,question")
}

test "a question between lots offers all of the item's units" {
  lines = [line("1", "LAMPS", none, 90), line("2", "LAMPS", none, 90)]
  expect rows_for([item("A", "Lamp", 4, 36)], lines) == ["A,1,4,,question", "A,2,4,,question"]
}

test "items go by their totals, and not by their prices" {
  items = [item("A", "Vase", 1, 30), item("B", "Cups", 8, 40), item("C", "Bowls", 2, 30)]
  expect rows_for(items, []) == ["B,none,,,missing", "A,none,,,missing", "C,none,,,missing"]
}

test "prices have their tax and no deduction, and half a cent goes up" {
  lines = [Line { ..line("1", "CUP 9 OZ", 2, 10.85), tax: 0.85, value: 3 }]
  expect papers([item("A", "Cup 8 oz", 2, 10.01)], lines, "").worksheet.lines()[1]
    == "A,1,2,,check,Cup 8 oz,CUP 9 OZ,,,5.01,5.43"
}

test "a description can't run as a formula" {
  expect csv.rows(papers([item("A", "=SUM(A1)", 1, 9)], [], "").worksheet, ',')[1][5] == "'=SUM(A1)"
}

test "a candidate's price is compared as it's shown" {
  // 20.004 is shown as twice ours, and 4.995 as half, which earns a point that 4.99 doesn't.
  lines = [
    line("1", "JACK", 10, 200.05),
    line("2", "VISE", 10, 200.04),
    line("3", "HOSE", 10, 100.10),
    line("4", "PUMP", 10, 49.95),
  ]
  expect rows_for([item("A", "Kayak", 1, 10)], lines)
    == ["A,4,1,,candidate", "A,3,1,,candidate", "A,2,1,,candidate", "A,none,,,missing"]
}

test "a line with no units is no candidate, and nor is one that's in a question" {
  items = [item("A", "Kayak", 1, 10), item("B", "Lamp", 1, 9), item("C", "Lamp", 1, 9)]
  expect rows_for(items, [line("1", "JACK", 0, 0), line("2", "LAMP", 1, 9)])
    == ["A,none,,,missing", "B,2,1,,question", "C,2,1,,question"]
}

test "a blank room agrees with any, and a chopped one with its own" {
  lines = [
    Line { ..line("1", "SUNDRIES", none, 50), room: "GARAGE" },
    Line { ..line("2", "SUNDRIES", none, 50), room: "MSTR BDRM" },
    line("3", "SUNDRIES", none, 50),
  ]
  kayak = item("A", "Kayak", 1, 10)
  expect rows_for([kayak], lines).size == 4
  expect rows_for([Item { ..kayak, room: "Master bedroom" }], lines)
    == ["A,2,1,,lot", "A,3,1,,lot", "A,none,,,missing"]
}

test "a line of one that says MISC is offered as a lot" {
  lines = [Line { ..line("1", "MISC SUNDRIES", 1, 50), has_lot_word: true }]
  expect rows_for([item("A", "Kayak", 2, 60)], lines) == ["A,1,2,,lot", "A,none,,,missing"]
}

test "a blank count stays blank, and an answer that we gave twice is listed twice" {
  rows = rows_for([item("A", "Cups", 4, 8)], [line("1", "MUG", 3, 6)], "a,01,\nA,none\nA,None")
  expect rows == ["A,1,,yes,answered", "A,none,,yes,answered", "A,none,,yes,answered"]
}

test "a line with no units has no price" {
  expect papers([], [line("1", "JACK", 0, 5)], "Item,Line\nnone,1").worksheet.lines()[1]
    == "none,1,,yes,answered,,JACK,,,,"
}

data Drawn { items: List<Item>, lines: List<Line>, given: List<answers.Answer> }

fn Drawn.sure(self) -> Text { answers.file(@given, @items, @lines) }

// These are near half and twice each other, and some divide badly.
const amounts: List<Amount> = [0, 9.99, 10, 20, 20, 20.01, 30, 40, 60]

// Many of its lines are in other words than any item, and its answers can all stand.
fn draw(edit rng: random.Rng) -> Drawn {
  var items = samples.random_items(edit rng), lines = samples.random_lines(edit rng)
  for edit each in items {
    each.total = amounts[rng.below(amounts.size)]
    if rng.chance(0.2) { each.room = "" }
  }

  for more in samples.random_lines(edit rng) {
    lines.push(Line { ..more, number: "9{more.number}", description: "WIDGET" })
  }

  rng.shuffle(edit lines)
  lines = lines.map(each => Line { ..each, value: 0, cost: amounts[rng.below(amounts.size)] })

  var given = List<answers.Answer>()
  for answer in answers.draw(edit rng, items, lines) {
    if answers.counts(given + [answer], items, lines) is not none { given.push(answer) }
  }

  Drawn { items, lines, given }
}

fn shown(total: Usd, units: Int) -> Int { (2 * total.units + units) / (2 * units) }

fn units_under(rows: [Finding], labels: [Str], number: Str) -> Int {
  rows
    .filter(row => labels.has(row.label) and (row.item == number or row.line == number))
    .sum(row => row.units else 0)
}

// Works out an item's open rows from the dispute sheet, by README.md's words.
fn model_rows(drawn: Drawn, sheet: [Finding], item_at: Size) -> List<Text> {
  ours = drawn.items[item_at]
  price = shown(ours.total, ours.quantity)
  lacking = units_under(sheet, ["Missing", "Reduced count"], ours.number)
  var checks = List<Text>(), questions = List<Text>(), lots = List<Text>()
  var scored = List<((Int, Int), Text)>()
  for at, theirs in drawn.lines {
    pair = "{ours.number},{theirs.number}"
    count = answers.capacity(drawn.given, drawn.lines, at)
    matched = sheet.first_where(row => row.item == ours.number and row.line == theirs.number)
    if matched is some(row) and row.basis == "check" {
      checks.push("{pair},{row.units else 0},,check")
    }

    if sheet.any(row => row.asks(ours.number, theirs.number)) {
      var units = units_under(sheet, ["Question"], ours.number)
      if count is not none {
        units = min(units, units_under(sheet, ["Question"], theirs.number))
      }

      questions.push("{pair},{units},,question")
    }

    if lacking == 0 or matched is not none { continue }
    if answers.settles(drawn.given, Pair { item: item_at, line: at }) { continue }
    agrees = ours.room == "" or ours.room == theirs.room
    if count is none and agrees and theirs.cost.units >= price {
      lots.push("{pair},{lacking},,lot")
    }

    spare = units_under(sheet, ["Valued but not claimed"], theirs.number)
    if spare == 0 { continue }
    each = shown(theirs.cost, count else panic("a lot has no units"))
    if each > 2 * price { continue }
    points = Int(agrees)
      + Int(spare == lacking)
      + Int(ours.age is some(age) and theirs.age == age)
      + Int(price <= 2 * each and each <= price)
    scored.push(((4 - points, (price - each).abs()), "{pair},{min(lacking, spare)},,candidate"))
  }

  best =
    scored.filter(each => scored.count(other => other.0 < each.0) < 3).sorted_by(each => each.0)
  var rows = checks + questions + best.map(each => each.1) + lots
  is_said = drawn.given.has(:no_line(item_at))
  if units_under(sheet, ["Missing"], ours.number) == ours.quantity and not is_said {
    rows.push("{ours.number},none,,,missing")
  }

  rows
}

fn model_answer(drawn: Drawn, answer: answers.Answer) -> Text {
  match answer {
    :no_line(at) => "{drawn.items[at].number},none,,yes,answered"
    :no_item(at) => "none,{drawn.lines[at].number},,yes,answered"
    :pairing(pair, count) => {
      said = match count {
        :exactly(0) => ",no"
        :exactly(units) => "{units},yes"
        :blank => ",yes"
        :lot => "lot,yes"
      }

      "{drawn.items[pair.item].number},{drawn.lines[pair.line].number},{said},answered"
    }
  }
}

test "a worksheet has just the rows that a model works out from the dispute sheet" (seed: u64) {
  var rng = random.new(seed)
  for _ in 0..5 {
    drawn = draw(edit rng)
    written = papers(drawn.items, drawn.lines, drawn.sure())
    sheet = findings.read(written.sheet)
    var expected = List<Text>()
    for total in reverse Set.of(amounts).keys() {
      for at, each in drawn.items {
        if each.total == total { expected += model_rows(drawn, sheet, at) }
      }
    }

    expected += drawn.given.map(answer => model_answer(drawn, answer))
    expect csv.rows(written.worksheet, ',')[1..].map(cells => cells[..5].join(",")) == expected
  }
}

test "a minimum takes away just the open rows of small items, and the summary counts those items" (
  seed: u64,
) {
  var rng = random.new(seed)
  drawn = draw(edit rng)
  whole = papers(drawn.items, drawn.lines, drawn.sure())
  rows = csv.rows(whole.worksheet, ',')
  for minimum in Set.of(amounts + [0.01, 60.01]) {
    cut = papers(drawn.items, drawn.lines, drawn.sure(), minimum)
    kept = csv.rows(cut.worksheet, ',')
    small = drawn.items.filter(each => each.total < minimum).map(each => each.number)
    expect kept == rows.filter(cells => cells[4] == "answered" or not small.has(cells[0]))

    lost =
      drawn.items.filter(each => rows.any(cells => cells[0] == each.number and not kept.has(cells)))
    total = lost.sum(each => each.total)
    expect cut.summary
      == whole.summary + match lost.size {
        0 => ""
        1 => "\nLeft off the worksheet: 1 item, claimed at ${total}."
        else => "\nLeft off the worksheet: {lost.size} items, claimed at ${total}."
      }
  }
}

test "an item that's claimed at nothing is counted if it's left off" {
  expect papers([item("A", "Vase", 1, 0)], [], "", 0.01).summary
    .ends_with("\nLeft off the worksheet: 1 item, claimed at $0.00.")
}

// Answers each open row by itself, as the family would in a spreadsheet.
fn expect_each_yes_stands(items: [Item], lines: [Line], worksheet: Str) {
  rows = csv.rows(worksheet, ',')
  earlier =
    findings.read(papers(items, lines, worksheet).sheet).filter(row => row.basis == "confirmed")
  for at, cells in rows {
    if cells[3] != "" { continue }
    var edited = copy rows, writer = csv.Writer.for_programs(',')
    edited[at][3] = "yes"
    for row in edited { writer.write_row(row) }

    after = papers(items, lines, writer.take_text())
    sheet = findings.read(after.sheet)
    own = sheet.filter(row => row.item == cells[0])
    if cells[4] == "missing" {
      expect own.map(row => row.label) == ["Missing"]
    } else {
      expect own.filter(row => row.line == cells[1]).map(row => "{row.units else 0} {row.basis}")
        == ["{cells[2]} confirmed"]
    }

    // It's carried forward, and no earlier answer's count gives way to it.
    expect csv.rows(after.worksheet, ',').has(cells[..3] + ["yes", "answered"] + cells[5..])
    for row in earlier {
      expect sheet.any(
        other => (other.item, other.line, other.units) == (row.item, row.line, row.units)
      )
    }
  }
}

test "a worksheet that's handed back untouched changes nothing" (seed: u64) {
  var rng = random.new(seed)
  for _ in 0..5 {
    drawn = draw(edit rng)
    before = papers(drawn.items, drawn.lines, drawn.sure())
    expect papers(drawn.items, drawn.lines, before.worksheet) == before

    // A minimum loses no answer, and what it left off comes back without it.
    minimum = amounts[rng.below(amounts.size)]
    cut = papers(drawn.items, drawn.lines, drawn.sure(), minimum)
    expect papers(drawn.items, drawn.lines, cut.worksheet, minimum) == cut
    expect papers(drawn.items, drawn.lines, cut.worksheet) == before
  }
}

test "any one open row that's answered yes is accepted, and stands" (seed: u64) {
  var rng = random.new(seed)
  drawn = draw(edit rng)
  before = papers(drawn.items, drawn.lines, drawn.sure())
  expect_each_yes_stands(drawn.items, drawn.lines, before.worksheet)
}

// A spreadsheet would change some of these, so they're written with marks that have to come off.
const odd_texts: List<Text> = [
  "007", "'007", "1.10", "3-4", "=1", "'=1", "a,=b", "a;-b", "#5", "'5", "5.", "row 5", "55\" TV",
  "\"", "a|b;c;d", "true", "123456789012345", "é", "None", "NONE.",
]

test "an answer finds its item, however that is numbered or described" {
  odd = odd_texts[each(0..odd_texts.size)]
  items = [Item { ..item(odd, odd, 2, 20), room: odd }]
  lines = [line("1.10", "JACK", 1, 9), line("'02", "VISE, {odd}X", 0, 9)]
  first = papers(items, lines, "")
  expect papers(items, lines, first.worksheet) == first

  for answer in ["yes", "no"] {
    rows = csv.rows(first.worksheet, ',')
    var writer = csv.Writer.for_programs(',')
    writer.write_row(rows[0])
    writer.write_row(rows[1][..3] + [answer])
    second = papers(items, lines, writer.take_text())
    expect second.sheet.contains("confirmed") == (answer == "yes")
    expect second.worksheet.contains("answered")
    expect papers(items, lines, second.worksheet) == second
  }
}
