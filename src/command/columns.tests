// What the command makes of the columns and cells of the two files.
import random
import server/scenarios
import ../belongings { Item }
import ../documents
import ../samples
import ../valuation { Line }
import ./households { Household, Outcome, outcome, valued_as_four_years_old }

with scenarios

const sofa_and_lamp = """
  LINE  DESCRIPTION             QTY        RCV
  101   SOFA LEATHER              1     800.00
  102   LAMP BRASS                1      60.00
  """

test "names under Item are part of the descriptions, and may repeat" {
  claimed = """
    Item,Description,Qty,Price
    Sofa,Brown leather,1,900
    Lamp,Brass,1,60
    Lamp,Glass,1,40
    Toaster,,1,30
    """
  expect outcome(Household { claimed, valued: sofa_and_lamp }.run()).rows == """
    Missing,4,,,"Lamp, Glass",,1,40.00,0.00,40.00,,
    Missing,5,,,Toaster,,1,30.00,0.00,30.00,,
    Lower price,2,101,,"Sofa, Brown leather",SOFA LEATHER,1,900.00,800.00,100.00,likely,"Claimed at $900.00 each, valued at $800.00."
    Same price,3,102,,"Lamp, Brass",LAMP BRASS,1,60.00,60.00,0.00,likely,
    Total,,,,,,,1030.00,860.00,170.00,,
    """
}

test "names under Item are kept beside a column of numbers" {
  claimed = "Item #,Item,Description,Qty,Price\n11,Sofa,Brown leather,1,900\n12,,Brass lamp,1,60\n"
  expect outcome(Household { claimed, valued: sofa_and_lamp }.run()).rows == """
    Lower price,11,101,,"Sofa, Brown leather",SOFA LEATHER,1,900.00,800.00,100.00,likely,"Claimed at $900.00 each, valued at $800.00."
    Same price,12,102,,Brass lamp,LAMP BRASS,1,60.00,60.00,0.00,likely,
    Total,,,,,,,960.00,860.00,100.00,,
    """
}

test "codes under Item are the items' numbers" {
  claimed =
    "Item,Description,Qty,Price\nLR-1,Leather sofa,1,900\nLR-2,Brass lamp,1,60\nTotal,,,960\n"
  expect outcome(Household { claimed, valued: sofa_and_lamp }.run()).rows == """
    Lower price,LR-1,101,,Leather sofa,SOFA LEATHER,1,900.00,800.00,100.00,likely,"Claimed at $900.00 each, valued at $800.00."
    Same price,LR-2,102,,Brass lamp,LAMP BRASS,1,60.00,60.00,0.00,likely,
    Total,,,,,,,960.00,860.00,100.00,,
    """
}

test "N/A isn't a kind of thing, nor a dash a room" {
  claimed = "Room,Item,Qty,Price\nDen,Sofa,1,900\nDen,Laptop,1,1000\n"
  valued = """
    LINE  ROOM  DESCRIPTION  CAT  QTY      RCV  AGE     ACV
    101   -     SOFA         N/A    1   900.00    3  810.00
    102   -     LAPTOP       N/A    1  1000.00    3  400.00
    """
  text = Household { claimed, valued }.run().stdout
  expect text.contains("LAPTOP")
    and not text.contains("Inconsistent")
    and not text.contains("Moved")
}

test "a column that states nothing gives the same sheet as a blank one" (seed: u64) {
  var rng = random.new(seed)
  (items, lines) = (samples.random_items(edit rng), samples.random_lines(edit rng))
  nothing = ["-", "--", "?", "N/A", "na", "Unknown"][rng.below(6)]
  results = ["", nothing].map(cell => {
    claimed = documents.claim_file(items.map(item => Item { ..item, room: cell, category: cell }))
    valued =
      documents.valuation_file(lines.map(line => Line { ..line, room: cell, category: cell }))
    Household { claimed, valued }.run()
  })

  expect results[0].exit_code == 0 and results[1] == results[0]
}

test "each column of money that isn't used gets one warning, in either file" (seed: u64) {
  var rng = random.new(seed)
  var claimed: List<Text> = ["Item,Qty,Price", "Sofa,1,900", "Lamp,1,50"]
  var valued: List<Text> = ["NO DESC QTY  RCV", "1  SOFA   1  900", "2  LAMP   1   50"]
  var ours = List<Text>(), theirs = List<Text>()
  for k in 1..=1 + rng.below(3) {
    ours.push(["${k}00", "{k}00.00", "£{k}00"][rng.below(3)])
    theirs.push(["${k}0", "{k}0.00", "({k}0)", "{k}0", "{k}0%"][rng.below(5)])
    first = 1 + rng.below(2)
    for at in 0..3 {
      claimed[at] += "," + if at == 0 { "Other" } else if at < first { "" } else { ours[k - 1] }
      valued[at] += (if at == 0 {
        "OTHER"
      } else if at < first {
        ""
      } else {
        theirs[k - 1]
      }).pad_start(9)
    }
  }

  printed = Household { claimed: claimed.join("\n"), valued: valued.join("\n") }.run()
  for cell in ours + theirs {
    expect printed.stderr.count("the column with {cell} has") == 1
  }
}

test "our months are added to our years" {
  claimed = """
    Item #,Description,Qty,Unit price,Age (Years),Age (Months)
    1,Leather sofa,1,1000,3,11
    2,Oak chair,4,100.00,0,9
    """
  expect outcome(Household { claimed, valued: valued_as_four_years_old }.run()) == Outcome {
    rows: """
      "Inconsistent age deduction","","2","","","OAK CHAIR","","0.00","-65.00","65.00","","20% ($80.00) was taken off, but that's for an age of 4 and the age claimed is 0.75, which would make it $15.00."
      "Other age deduction","","1","","","LEATHER SOFA","","0.00","-200.00","200.00","",""
      "Other age deduction","","2","","","OAK CHAIR","","0.00","-15.00","15.00","",""
      Same price,1,1,,Leather sofa,LEATHER SOFA,1,1000.00,1000.00,0.00,likely,
      Same price,2,2,,Oak chair,OAK CHAIR,4,400.00,400.00,0.00,likely,
      Total,,,,,,,1400.00,1120.00,280.00,,
      """,
  }
}

test "a blank beside our years or months is 0, and two blanks are no age" {
  claimed = """
    Item #,Room,Item Description,Quantity Lost,Item Age (Years),Item Age (Months),Unit price
    1,Den,Leather sofa,1,,18,1000
    2,Den,Oak chair,4,2,,100
    3,Den,Wool rug,1,,,300
    """
  rug = "   3  WOOL RUG         1    300.00    4    60.00    240.00"
  valued = "{valued_as_four_years_old}\n{rug}"
  expect outcome(Household { claimed, valued }.run()) == Outcome {
    rows: """
      "Inconsistent age deduction","","1","","","LEATHER SOFA","","0.00","-125.00","125.00","","20% ($200.00) was taken off, but that's for an age of 4 and the age claimed is 1.5, which would make it $75.00."
      "Inconsistent age deduction","","2","","","OAK CHAIR","","0.00","-40.00","40.00","","20% ($80.00) was taken off, but that's for an age of 4 and the age claimed is 2, which would make it $40.00."
      "Other age deduction","","1","","","LEATHER SOFA","","0.00","-75.00","75.00","",""
      "Other age deduction","","2","","","OAK CHAIR","","0.00","-40.00","40.00","",""
      "Other age deduction","","3","","","WOOL RUG","","0.00","-60.00","60.00","",""
      Same price,1,1,Den,Leather sofa,LEATHER SOFA,1,1000.00,1000.00,0.00,likely,
      Same price,2,2,Den,Oak chair,OAK CHAIR,4,400.00,400.00,0.00,likely,
      Same price,3,3,Den,Wool rug,WOOL RUG,1,300.00,300.00,0.00,likely,
      Total,,,,,,,1700.00,1360.00,340.00,,
      """,
  }
}

test "a line's age is in the unit of its expected life, and its deduction is judged by that" {
  claimed = """
    Item #,Description,Qty,Price,Age
    1,Oak desk,1,400,1.5
    2,Pine dresser,1,500,5
    3,Wool rug,1,200,3
    """
  valued = """
    LINE  DESCRIPTION   CAT  QTY     RCV    AGE/LIFE  DEP%  DEPREC     ACV
       1  OAK DESK      FRN    1  400.00  18/240 mos   40%  160.00  240.00
       2  PINE DRESSER  FRN    1  500.00  60/240 mos   25%  125.00  375.00
       3  WOOL RUG      FLR    1  200.00    3/10 yrs   30%   90.00  110.00
    """
  expect outcome(Household { claimed, valued }.run()) == Outcome {
    rows: """
      "Inconsistent age deduction","","1","","","OAK DESK","","0.00","-60.00","60.00","","40% ($160.00) was taken off, but line 2 (PINE DRESSER) is the same kind and older, at 25%, which would make it $100.00."
      "Inconsistent age deduction","","3","","","WOOL RUG","","0.00","-30.00","30.00","","45% ($90.00) was taken off, but the line itself says 30%, which would make it $60.00."
      "Other age deduction","","1","","","OAK DESK","","0.00","-100.00","100.00","",""
      "Other age deduction","","2","","","PINE DRESSER","","0.00","-125.00","125.00","",""
      "Other age deduction","","3","","","WOOL RUG","","0.00","-60.00","60.00","",""
      Same price,1,1,,Oak desk,OAK DESK,1,400.00,400.00,0.00,likely,
      Same price,2,2,,Pine dresser,PINE DRESSER,1,500.00,500.00,0.00,likely,
      Same price,3,3,,Wool rug,WOOL RUG,1,200.00,200.00,0.00,likely,
      Total,,,,,,,1100.00,725.00,375.00,,
      """,
  }
}
