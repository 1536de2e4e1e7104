// Nothing but the family chooses between matches that are equally good.
import random
import server/scenarios { CommandResult }
import ../answers
import ../belongings { Item }
import ../documents
import ../findings { Finding }
import ../samples
import ../valuation { Line }
import ./households { Household, outcome }

with scenarios

// Returns all that the sheet says, in a fixed order, and without the order in which notes list
// things.
fn in_any_order(printed: CommandResult) -> List<Text> {
  findings.read(printed.stdout)
    .map(row => {
      note = match row.label {
        "Question" => row.choices().sorted().join(" ")
        "Reduced count" | "Valued but not claimed" =>
          row.note.replace(".", "").words().list().sorted().join(" ")
        else => row.note
      }

      "{Finding { ..row, note }}"
    })
    .sorted()
}

// Shuffles the rows below the headings.
fn shuffled(edit rng: random.Rng, file: Str) -> Text {
  var rows = file.lines()
  rng.shuffle(edit rows[1..])
  rows.join("\n")
}

test "the order of the rows in the three files decides no finding, and no cent" (seed: u64) {
  var rng = random.new(seed)
  for _ in 0..4 {
    (items, lines) = (samples.random_items(edit rng), samples.random_lines(edit rng))
    given = if rng.chance(0.5) { answers.draw(edit rng, items, lines) } else { [] }
    household = Household.of(items, lines, given)
    before = household.run()
    after = Household {
      claimed: shuffled(edit rng, household.claimed),
      valued: shuffled(edit rng, household.valued),
      sure: shuffled(edit rng, answers.file(given, items, lines)),
    }.run()

    expect after.exit_code == before.exit_code
    if before.exit_code == 0 {
      expect in_any_order(after) == in_any_order(before) and after.stderr == before.stderr
    }
  }
}

test "the order of the claim's rows decides nothing where items go by their row numbers" (
  seed: u64,
) {
  var rng = random.new(seed)
  for _ in 0..4 {
    claimed = documents.claim_file(samples.random_items(edit rng), is_numbered: false)
    valued = documents.valuation_file(samples.random_lines(edit rng))
    sheets = [claimed, shuffled(edit rng, claimed)].map(file => {
      findings.read(Household { claimed: file, valued }.run().stdout)
        .map(row => "{Finding { ..row, item: "", note: "" }}")
        .sorted()
    })

    expect sheets[0] == sheets[1]
  }
}

// Says where the units of an item or a line went, or what's asked about them.
fn fate(rows: [Finding], number: Str) -> List<Text> {
  rows.filter(row => row.item == number or row.line == number).filter_map(row => {
    other = if row.item == number { row.line } else { row.item }
    if row.label.contains("deduction") {
      none
    } else {
      some("{row.units else 0} {other} {row.choices()}")
    }
  })
}

// This doesn't depend on the scores: nothing can make one twin a better match than the other.
test "twins fare the same on the sheet, so only the family chooses between them" (seed: u64) {
  var rng = random.new(seed)
  for _ in 0..4 {
    var items = samples.random_items(edit rng), lines = samples.random_lines(edit rng)
    items.push(Item { ..items[0], number: "twin" })
    lines.push(Line { ..lines[0], number: "99" })
    rows = findings.read(Household.of(items, lines).run().stdout)
    expect fate(rows, "twin") == fate(rows, items[0].number)
    expect fate(rows, "99") == fate(rows, lines[0].number)
  }
}

const lone_lamp = "LINE  DESCRIPTION  QTY     RCV\n   1  LAMP           1   60.00\n"

fn two_lamps(price: Int) -> Text {
  "Item #,Room,Description,Qty,Price\n1,Den,Brass lamp,1,60\n2,?,Glass lamp,1,{price}\n"
}

test "an item with no room doesn't win a tie for a line with none" {
  expect outcome(Household { claimed: two_lamps(60), valued: lone_lamp }.run()).rows == """
    Question,1,,Den,Brass lamp,,1,60.00,0.00,60.00,,Question 1: is this line 1?
    Question,2,,,Glass lamp,,1,60.00,0.00,60.00,,Question 1: is this line 1?
    "Question","","1","","","LAMP","1","0.00","60.00","-60.00","","Question 1: is this item 1 or 2?"
    Total,,,,,,,120.00,60.00,60.00,,
    """
}

test "an item with no room doesn't beat a better price for a line with none" {
  expect outcome(Household { claimed: two_lamps(55), valued: lone_lamp }.run()).rows
    .contains("Same price,1,1,Den,Brass lamp,LAMP")
}
