// No money is lost or counted twice without a message, whatever totals, letters and stray rows the
// files have.
import random
import server/scenarios { CommandResult }
import ../belongings { Item }
import ../documents
import ../figures { Usd }
import ../findings
import ./households { Household, Outcome, example, outcome }

with scenarios

test "a line that was lost from the valuation is noticed by its total" {
  valued = example.valued.lines().filter(line => not line.contains("LAMP")).join("\n")
  expect Household { claimed: example.claimed, valued }.run().stderr.starts_with(
    "claimmatch: warning: valuation, line 13: the total $2,485.59 isn't the sum of the lines above it\n"
  )
}

test "a cover letter isn't a header, and its money gets a warning" {
  valued = """
    Dear policyholder,

    Each line below gives a description of the item and its value.
    We have already paid you an advance of $2,000.00 on this claim.

    LINE  DESCRIPTION             QTY        RCV
    101   OAK TABLE                 1     250.00

    If you disagree with the description or the value on any line, please write to us.
    """
  claimed = "Item #,Description,Qty,Price\n1,Oak table,1,300\n"
  found = outcome(Household { claimed, valued }.run())
  expect found.rows == """
    Lower price,1,101,,Oak table,OAK TABLE,1,300.00,250.00,50.00,likely,"Claimed at $300.00 each, valued at $250.00."
    Total,,,,,,,300.00,250.00,50.00,,
    """
  expect found.warnings.size == 1 and found.warnings[0].contains("$2,000.00")
}

// `place` is how a message names a row of this file, such as "claim, row".
fn is_named(printed: CommandResult, place: Str, at: Int) -> Bool {
  printed.stderr.contains("{place} {at + 1}: ")
}

// `listed` has a number and an amount from each row of the sheet, for this file's side of it.
fn expect_listed_or_named(
  rows: [documents.Row],
  printed: CommandResult,
  place: Str,
  listed: [(Text, Usd)],
) {
  var counted: Usd = 0
  for at, row in rows {
    is_said = is_named(printed, place, at)
    is_counted = printed.stderr.contains("{place} {at + 1}: this is counted")
    if is_counted or not is_said { counted += row.money }
    match row.role {
      :ordinary(number) => {
        own = listed.filter(each => each.0 == number)
        expect not is_said and own.sum(each => each.1) == row.money
      }
      :furniture => expect not is_said
      :total => expect not is_said or rows.any(other => other.role == :stray)
      :stray => {}
    }
  }

  expect listed.sum(each => each.1) == counted
}

test "the money in each row of either file is on the sheet, or a message names that row" (
  seed: u64,
) {
  var rng = random.new(seed)
  for strays in [0, 1, 1, 2] {
    claimed = documents.claim_rows(edit rng, strays)
    valued = documents.valuation_rows(edit rng, strays)
    printed =
      Household { claimed: documents.text_of(claimed), valued: documents.text_of(valued) }.run()
    if printed.exit_code == 0 {
      rows = findings.read(printed.stdout)
      ours = rows.map(row => (row.item, row.claimed))
      theirs = rows.map(row => (row.line, row.allowed))
      expect_listed_or_named(claimed, printed, "claim, row", ours)
      expect_listed_or_named(valued, printed, "valuation, line", theirs)
    } else {
      // Only a stray row is a reason to refuse the files.
      refusal = CommandResult { stderr: printed.stderr.lines().last() else "" }
      expect printed.exit_code == 1 and printed.stdout == ""
      expect (any at in 0..claimed.size {
        claimed[at].role == :stray and is_named(refusal, "claim, row", at)
      })
        or (any at in 0..valued.size {
          valued[at].role == :stray and is_named(refusal, "valuation, line", at)
        })
    }
  }
}

test "a total is never counted on top of its rows, unless a message names it" (seed: u64) {
  var rng = random.new(seed)
  for _ in 0..4 {
    var claimed = "No,Description,Qty,Total\n", valued = "LINE DESCRIPTION", sum: Usd = 0
    valued = valued.pad_end(42) + "QTY       RCV\n"
    size = 2 + rng.below(3)
    for at in 1..=size {
      claimed += "{at},Lamp,1,{at}0.00\n"
      valued += "{at}    LAMP".pad_end(42) + "  1     {at}0.00\n"
      sum += Usd(at * 10)
    }

    // It may have a number, and a count of the units. It may also be out of date.
    (label, number) = (documents.total_label(edit rng), if rng.chance(0.5) { "9" } else { "" })
    money = if rng.chance(0.7) { sum } else { sum + 5 }
    count = if rng.chance(0.5) { "{size}" } else { "" }
    claimed += "{number},{label},{count},{money}\n"
    valued += (number.pad_end(5) + label).pad_end(44) + "{size}" + "{money}".pad_start(10)

    printed = Household { claimed, valued }.run()
    rows = findings.read(printed.stdout)
    expect rows.sum(row => row.claimed) == sum or is_named(printed, "claim, row", size + 1)
    expect rows.sum(row => row.allowed) == sum or is_named(printed, "valuation, line", size + 1)
  }
}

test "a room's total and the grand total aren't items, but a Total Gym is" {
  claimed = """
    Room,Description,Qty,Total
    Garage,,,
    ,Total Gym,1,300
    ,Yoga mats,2,50
    ,Garage total,,350
    Hall,Wool coat,1,80
    ,Grand total,,450
    """
  valued = """
    LINE  ROOM    DESCRIPTION  QTY     RCV
       1  GARAGE  TOTAL GYM      1  300.00
       2  HALL    WOOL COAT      1   80.00
    """
  expect outcome(Household { claimed, valued }.run()) == Outcome {
    rows: """
      Missing,4,,Garage,Yoga mats,,2,50.00,0.00,50.00,,
      Same price,3,1,Garage,Total Gym,TOTAL GYM,1,300.00,300.00,0.00,likely,
      Same price,6,2,Hall,Wool coat,WOOL COAT,1,80.00,80.00,0.00,likely,
      Total,,,,,,,430.00,380.00,50.00,,
      """,
    warnings: ["claim, row 7: the total $450.00 isn't the sum of the items above it"],
  }
}
