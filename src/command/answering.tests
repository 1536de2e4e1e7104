// The family's answers stand, or their file is refused.
import random
import server/scenarios { CommandResult }
import ../answers
import ../assignment { Pair }
import ../belongings { Item }
import ../findings
import ../samples
import ../valuation { Line }
import ./households { Household, example, reworded, sofa_and_chairs, valued_as_four_years_old }

with scenarios

test "a confirmed pairing answers the example's question" {
  text = example.run().stdout
  expect text.contains(
    "\nSame price,3,103,Living room,Brass lamp,LAMP,1,60.00,60.00,0.00,confirmed,"
  )
  expect text.contains("\nMissing,4,") and not text.contains("Question")
}

test "an answered worksheet is read as the confirmed file" {
  sure = """
    Item,Line,Quantity,Answer,Why,Claimed as,Valued as,Our room,Their room,Our price,Their price
    2,103,1,yes,candidate,MacBook Pro,COMPUTER APPLE,Office,OFFICE,2000.00,1800.00
    2,102,1,,candidate,MacBook Pro,COFFEE MAKER,Office,KITCHEN,2000.00,110.00
    2,101,1,,candidate,MacBook Pro,SLOW COOKER,Office,KITCHEN,2000.00,40.00
    2,none,,,missing,MacBook Pro,,Office,,2000.00,
    1,102,1,Y,candidate,Keurig,COFFEE MAKER,Kitchen,KITCHEN,140.00,110.00
    1,101,1,no,candidate,Keurig,SLOW COOKER,Kitchen,KITCHEN,140.00,40.00
    1,none,,N,missing,Keurig,,Kitchen,,140.00,
    4,101,1,,candidate,Crock pot,SLOW COOKER,Kitchen,KITCHEN,50.00,40.00
    4,none,,,missing,Crock pot,,Kitchen,,50.00,
    """
  printed = Household { ..reworded, sure }.run()
  expect printed.exit_code == 0
  expect printed.stdout == """
    Finding,Item,Line,Room,Claimed as,Valued as,Quantity,Claimed,Allowed,Difference,Match,Note
    Missing,4,,Kitchen,Crock pot,,1,50.00,0.00,50.00,,
    Lower price,1,102,Kitchen,Keurig,COFFEE MAKER,1,140.00,110.00,30.00,confirmed,"Claimed at $140.00 each, valued at $110.00."
    Lower price,2,103,Office,MacBook Pro,COMPUTER APPLE,1,2000.00,1800.00,200.00,confirmed,"Claimed at $2,000.00 each, valued at $1,800.00."
    "Valued but not claimed","","101","KITCHEN","","SLOW COOKER","1","0.00","40.00","-40.00","",""
    "Other age deduction","","101","KITCHEN","","SLOW COOKER","","0.00","-12.00","12.00","",""
    "Other age deduction","","102","KITCHEN","","COFFEE MAKER","","0.00","-22.00","22.00","",""
    "Other age deduction","","103","OFFICE","","COMPUTER APPLE","","0.00","-180.00","180.00","",""
    Same price,3,104,Office,Oak desk,DESK OAK,1,300.00,300.00,0.00,likely,
    Total,,,,,,,2490.00,2036.00,454.00,,

    """
}

test "an answer that's neither yes nor no is refused" {
  sure = "Item,Line,Quantity,Answer\n2,103,1,yes\n1,102,1,maybe\n"
  expect Household { ..reworded, sure }.run() == CommandResult {
    exit_code: 1,
    stderr: "claimmatch: sure, row 3: can't read \"maybe\" as an answer. Write yes or no, or nothing\n",
  }
}

test "a no under another heading than Answer doesn't confirm its pair" {
  household = Household { claimed: sofa_and_chairs, valued: valued_as_four_years_old }
  sure = "Item,Line,Quantity,Answers\n1,2,1,no\n"
  expect Household { ..household, sure }.run() == CommandResult {
    exit_code: 1,
    stderr: "claimmatch: sure, row 2: \"no\" looks like an answer, but no column is headed Answer\n",
  }
}

fn expect_answers_stand(items: [Item], lines: [Line], given: [answers.Answer]) {
  printed = Household.of(items, lines, given).run()
  counts = answers.counts(given, items, lines) else {
    expect printed.exit_code == 1 and printed.stdout == ""
    expect printed.stderr.starts_with("claimmatch: sure, row ")
    return
  }

  expect printed.exit_code == 0
  rows = findings.read(printed.stdout)
  for item_at, item in items {
    expect rows.filter(row => row.item == item.number).sum(row => row.units else 0) == item.quantity
    for line_at, line in lines {
      pair = Pair { item: item_at, line: line_at }
      listed = rows.filter(row => row.item == item.number and row.line == line.number)
      if not answers.settles(given, pair) {
        expect listed.all(row => row.basis != "confirmed")
        continue
      }

      units = counts.get(pair) else 0
      expect listed.map(row => "{row.units else 0} {row.basis}").join(",")
        == if units == 0 { "" } else { "{units} confirmed" }
      expect not rows.any(row => row.asks(item.number, line.number))
    }
  }

  for at, line in lines {
    own = rows.filter(row => row.line == line.number)
    match answers.capacity(given, lines, at) {
      some(units) => expect own.sum(row => row.units else 0) == units
      none => expect own.all(row => row.item == "" or row.note.starts_with("Its share of a lot"))
    }
  }
}

test "every kind of answer stands on the sheet, or the file is refused, and no unit is used twice" (
  seed: u64,
) {
  var rng = random.new(seed)
  for _ in 0..4 {
    (items, lines) = (samples.random_items(edit rng), samples.random_lines(edit rng))
    expect_answers_stand(items, lines, answers.draw(edit rng, items, lines))
  }
}
