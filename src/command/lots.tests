// Which lines are lots, and how the items on one line share it.
import random
import server/scenarios { CommandResult }
import ../answers
import ../findings
import ../samples
import ../valuation { Line }
import ./households { Household, Outcome, outcome }

with scenarios

test "a line isn't a lot for repeating our own word Assorted" {
  claimed = "1,Assorted wrenches,1,80\n2,Torque wrench,1,60\n3,Assorted screwdrivers,12,5"
  valued = """
    101   ASSORTED WRENCHES         1      80.00
    102   ASSORTED SCREWDRIVERS     1      48.00
    """
  expect outcome(Household.of_rows(claimed, valued).run()).rows == """
    Missing,2,,,Torque wrench,,1,60.00,0.00,60.00,,
    Lumped together,3,102,,Assorted screwdrivers,ASSORTED SCREWDRIVERS,12,60.00,48.00,12.00,check,Its share of a lot that's valued at $48.00.
    Same price,1,101,,Assorted wrenches,ASSORTED WRENCHES,1,80.00,80.00,0.00,likely,
    Total,,,,,,,200.00,128.00,72.00,,
    """
}

test "our assorted things go to their own line, and not to another counted one" {
  valued = """
    101   ASSORTED WRENCHES         1      80.00
    102   PIPE WRENCH               1      20.00
    """
  expect outcome(Household.of_rows("1,Assorted wrenches,1,80", valued).run()).rows == """
    "Valued but not claimed","","102","","","PIPE WRENCH","1","0.00","20.00","-20.00","",""
    Same price,1,101,,Assorted wrenches,ASSORTED WRENCHES,1,80.00,80.00,0.00,likely,
    "Total","","","","","","","80.00","100.00","-20.00","",""
    """
}

test "a MISC line that's counted doesn't pass over the item that it repeats" {
  claimed = "1,Assorted metric wrenches,1,200\n2,Torque wrench,1,60"
  expect outcome(
    Household.of_rows(claimed, "101   MISC METRIC WRENCHES      1      60.00").run()
  ).rows == """
    Missing,2,,,Torque wrench,,1,60.00,0.00,60.00,,
    Lower price,1,101,,Assorted metric wrenches,MISC METRIC WRENCHES,1,200.00,60.00,140.00,likely,"Claimed at $200.00 each, valued at $60.00."
    Total,,,,,,,260.00,60.00,200.00,,
    """
}

test "the answer lot makes a lot of an ASSORTED line that would be counted" {
  claimed = "1,Assorted wrenches,1,80\n2,Torque wrench,1,60"
  expect outcome(
    Household.of_rows(claimed, "101   ASSORTED WRENCHES         1      70.00", "1,101,lot").run()
  ).rows == """
    Lumped together,1,101,,Assorted wrenches,ASSORTED WRENCHES,1,80.00,40.00,40.00,confirmed,Its share of a lot that's valued at $70.00.
    Lumped together,2,101,,Torque wrench,ASSORTED WRENCHES,1,60.00,30.00,30.00,check,Its share of a lot that's valued at $70.00.
    Total,,,,,,,140.00,70.00,70.00,,
    """
}

test "a MISC line that's counted is a match for its item at any price" {
  word = each("ASSORTED", "MISC", "VARIOUS", "MISCELLANEOUS")
  valued = "101   {"{word} WRENCHES".pad_end(26)}1      20.00"
  expect outcome(Household.of_rows("1,Assorted wrenches,1,200", valued).run()).rows
    .starts_with("Lower price,1,101,")
}

// Returns the numbers of the lines that the sheet shows as lots.
fn lots_on(printed: CommandResult) -> Set<Text> {
  Set.of(
    findings.read(printed.stdout)
      .filter(row => not row.label.contains("deduction"))
      .filter(row => row.units is none or row.note.starts_with("Its share of a lot"))
      .map(row => row.line)
  )
}

// OTHER is filler, as MISC is, but makes no lot. So that valuation says outright what each line is.
test "a line of one that says MISC is counted just where its words were claimed once" (seed: u64) {
  var rng = random.new(seed)
  for _ in 0..4 {
    var items = samples.random_items(edit rng), lines = samples.random_lines(edit rng)
    word = ["MISC", "ASST", "ASSORTED", "VARIOUS", "LOT OF"][rng.below(5)]
    var outright = List<Line>()
    for edit line in lines {
      if rng.chance(0.5) { line.quantity = 1 }
      units = items.filter(item => item.description == line.description).sum(item => item.quantity)
      outright.push(Line {
        ..line,
        description: "OTHER {line.description}",
        quantity: if line.quantity == 1 and units != 1 { none } else { line.quantity },
      })

      line.description = "{word} {line.description}"
    }

    for edit item in items {
      if rng.chance(0.5) { item.description = "Assorted {item.description}" }
    }

    given = if rng.chance(0.5) { answers.draw(edit rng, items, lines) } else { [] }
    printed = Household.of(items, lines, given).run()
    expected = Household.of(items, outright, given).run()
    expect printed.exit_code == expected.exit_code
    if printed.exit_code == 0 { expect lots_on(printed) == lots_on(expected) }

    // VARIOUS is scored as a word, so other matches may be better beside it.
    if word != "VARIOUS" {
      expect CommandResult { ..printed, stdout: printed.stdout.replace(word, "OTHER") } == expected
    }
  }
}

test "a counted line that's shared by two items is split by units, to the cent" {
  claimed = """
    Item #,Description,Qty,Price
    1,Work shirt,1,20
    2,Silk shirt,1,20
    3,Armoire,1,750
    """
  valued = """
    LINE  DESCRIPTION  QTY     RCV
       1  SHIRTS         2   36.01
       2  WARDROBE       1  750.00
    """
  expect outcome(Household { claimed, valued }.run()) == Outcome {
    rows: """
      Missing,3,,,Armoire,,1,750.00,0.00,750.00,,
      Lumped together,1,1,,Work shirt,SHIRTS,1,20.00,18.00,2.00,likely,"Part of a line of 2. Claimed at $20.00 each, valued at $18.01."
      Lumped together,2,1,,Silk shirt,SHIRTS,1,20.00,18.01,1.99,likely,"Part of a line of 2. Claimed at $20.00 each, valued at $18.01."
      "Valued but not claimed","","2","","","WARDROBE","1","0.00","750.00","-750.00","","It has the count and price of item 3."
      Total,,,,,,,790.00,786.01,3.99,,
      """,
  }
}

const dining_set = Household {
  claimed: """
    Item #,Description,Qty,Price
    1,Oak table,1,600
    2,Oak chairs,6,100
    3,Brass lamp,1,60
    """,
  valued: """
    LINE  DESCRIPTION  QTY     RCV
     101  DINING SET     1  900.00
     102  BRASS LAMP     1   55.00
    """,
}

test "the answer lot makes a line a lot for the answers above it too" {
  sure = "Item,Line,Quantity\n1,101,\n2,101,lot\nnone,102,\n"
  expect outcome(Household { ..dining_set, sure }.run()) == Outcome {
    rows: """
      Missing,3,,,Brass lamp,,1,60.00,0.00,60.00,,
      Lumped together,1,101,,Oak table,DINING SET,1,600.00,450.00,150.00,confirmed,Its share of a lot that's valued at $900.00.
      Lumped together,2,101,,Oak chairs,DINING SET,6,600.00,450.00,150.00,confirmed,Its share of a lot that's valued at $900.00.
      "Valued but not claimed","","102","","","BRASS LAMP","1","0.00","55.00","-55.00","",""
      Total,,,,,,,1260.00,955.00,305.00,,
      """,
  }
}

test "without the answer lot, two items on a line of one are refused" {
  sure = "Item,Line,Quantity\n1,101,\n2,101,\n"
  expect Household { ..dining_set, sure }.run() == CommandResult {
    exit_code: 1,
    stderr: "claimmatch: sure, row 3: line 101 has 0 units left, which is too few. Give each of its pairings a quantity\n",
  }
}
