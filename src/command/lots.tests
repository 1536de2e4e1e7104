// Which lines are lots.
import random
import server/scenarios { CommandResult }
import ../answers
import ../findings
import ../samples
import ../valuation { Line }
import ./households { Household, outcome }

with scenarios

test "a line isn't a lot for repeating our own word Assorted" {
  claimed = "1,Assorted wrenches,1,80\n2,Torque wrench,1,60\n3,Assorted screwdrivers,12,5"
  valued = """
    101   ASSORTED WRENCHES         1      80.00
    102   ASSORTED SCREWDRIVERS     1      48.00
    """
  expect outcome(Household.of_rows(claimed, valued).run()).rows == """
    Missing,2,,,Torque wrench,,1,60.00,0.00,60.00,,
    Lumped together,3,102,,Assorted screwdrivers,ASSORTED SCREWDRIVERS,12,60.00,48.00,12.00,check,Its share of a lot that's valued at $48.00.
    Same price,1,101,,Assorted wrenches,ASSORTED WRENCHES,1,80.00,80.00,0.00,likely,
    Total,,,,,,,200.00,128.00,72.00,,
    """
}

test "our assorted things go to their own line, and not to another counted one" {
  valued = """
    101   ASSORTED WRENCHES         1      80.00
    102   PIPE WRENCH               1      20.00
    """
  expect outcome(Household.of_rows("1,Assorted wrenches,1,80", valued).run()).rows == """
    "Valued but not claimed","","102","","","PIPE WRENCH","1","0.00","20.00","-20.00","",""
    Same price,1,101,,Assorted wrenches,ASSORTED WRENCHES,1,80.00,80.00,0.00,likely,
    "Total","","","","","","","80.00","100.00","-20.00","",""
    """
}

test "a MISC line that's counted doesn't pass over the item that it repeats" {
  claimed = "1,Assorted metric wrenches,1,200\n2,Torque wrench,1,60"
  expect outcome(
    Household.of_rows(claimed, "101   MISC METRIC WRENCHES      1      60.00").run()
  ).rows == """
    Missing,2,,,Torque wrench,,1,60.00,0.00,60.00,,
    Lower price,1,101,,Assorted metric wrenches,MISC METRIC WRENCHES,1,200.00,60.00,140.00,likely,"Claimed at $200.00 each, valued at $60.00."
    Total,,,,,,,260.00,60.00,200.00,,
    """
}

test "the answer lot makes a lot of an ASSORTED line that would be counted" {
  claimed = "1,Assorted wrenches,1,80\n2,Torque wrench,1,60"
  expect outcome(
    Household.of_rows(claimed, "101   ASSORTED WRENCHES         1      70.00", "1,101,lot").run()
  ).rows == """
    Lumped together,1,101,,Assorted wrenches,ASSORTED WRENCHES,1,80.00,40.00,40.00,confirmed,Its share of a lot that's valued at $70.00.
    Lumped together,2,101,,Torque wrench,ASSORTED WRENCHES,1,60.00,30.00,30.00,check,Its share of a lot that's valued at $70.00.
    Total,,,,,,,140.00,70.00,70.00,,
    """
}

test "a MISC line that's counted is a match for its item at any price" {
  word = each("ASSORTED", "MISC", "VARIOUS", "MISCELLANEOUS")
  valued = "101   {"{word} WRENCHES".pad_end(26)}1      20.00"
  expect outcome(Household.of_rows("1,Assorted wrenches,1,200", valued).run()).rows
    .starts_with("Lower price,1,101,")
}

// Returns the numbers of the lines that the sheet shows as lots.
fn lots_on(printed: CommandResult) -> Set<Text> {
  Set.of(
    findings.read(printed.stdout)
      .filter(row => not row.label.contains("deduction"))
      .filter(row => row.units is none or row.note.starts_with("Its share of a lot"))
      .map(row => row.line)
  )
}

// OTHER is filler, as MISC is, but makes no lot. So that valuation says outright what each line is.
test "a line of one that says MISC is counted just where its words were claimed once" (seed: u64) {
  var rng = random.new(seed)
  for _ in 0..4 {
    var items = samples.random_items(edit rng), lines = samples.random_lines(edit rng)
    word = ["MISC", "ASST", "ASSORTED", "VARIOUS", "LOT OF"][rng.below(5)]
    var outright = List<Line>()
    for edit line in lines {
      if rng.chance(0.5) { line.quantity = 1 }
      units = items.filter(item => item.description == line.description).sum(item => item.quantity)
      outright.push(Line {
        ..line,
        description: "OTHER {line.description}",
        quantity: if line.quantity == 1 and units != 1 { none } else { line.quantity },
      })

      line.description = "{word} {line.description}"
    }

    for edit item in items {
      if rng.chance(0.5) { item.description = "Assorted {item.description}" }
    }

    given = if rng.chance(0.5) { answers.draw(edit rng, items, lines) } else { [] }
    printed = Household.of(items, lines, given).run()
    expected = Household.of(items, outright, given).run()
    expect printed.exit_code == expected.exit_code
    if printed.exit_code == 0 { expect lots_on(printed) == lots_on(expected) }

    // VARIOUS is scored as a word, so other matches may be better beside it.
    if word != "VARIOUS" {
      expect CommandResult { ..printed, stdout: printed.stdout.replace(word, "OTHER") } == expected
    }
  }
}
