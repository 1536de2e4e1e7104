// What a worksheet offers, and what --min leaves off it.
import server/scenarios { CommandResult, read_file, run_command }
import ../belongings { Item }
import ../valuation { Line }
import ./households { Household, example, reworded }

with scenarios

const worksheet_header =
  "Item,Line,Quantity,Answer,Why,Claimed as,Valued as,Our room,Their room,Our price,Their price\n"

fn expect_worksheet(printed: CommandResult, rows: Str) {
  expect printed.exit_code == 0 and printed.stdout == "{worksheet_header}{rows}\n"
}

const den = Household {
  claimed: """
    Item #,Room,Description,Qty,Price,Age
    1,Den,Brass lamp,1,60.00,0
    2,Den,Glass lamp,1,60.00,0
    3,Den,Samsung 43 inch TV,1,500.00,0
    4,Den,Samsung 65 inch TV,1,1200.00,0
    5,Den,Wool rug,1,200.00,0
    """,
  valued: """
    LINE  ROOM      DESCRIPTION              QTY       RCV  AGE       ACV
     101  DEN       LAMP                    1 EA     60.00    0     60.00
     102  DEN       SAMSUNG 65 IN TV        1 EA    500.00    0    500.00
     103  DEN       RUG WOOL                1 EA    150.00    0    150.00
    """,
}

test "a worksheet has the matches to check, the questions and what's missing, dearest first" {
  expect_worksheet(den.run("--worksheet"), """
    4,none,,,missing,Samsung 65 inch TV,,Den,,1200.00,
    3,102,1,,check,Samsung 43 inch TV,SAMSUNG 65 IN TV,Den,DEN,500.00,500.00
    1,101,1,,question,Brass lamp,LAMP,Den,DEN,60.00,60.00
    2,101,1,,question,Glass lamp,LAMP,Den,DEN,60.00,60.00
    """)
}

test "a worksheet is saved as the sheet is, with the same summary, and never over an input" {
  example.on_disk(() => {
    printed = run_command("claim valuation -c sure --worksheet")
    expect printed.stdout.starts_with(worksheet_header)
    expect printed.stderr == run_command("claim valuation -c sure").stderr
    expect run_command("claim valuation -c sure --worksheet -o out")
      == CommandResult { stderr: printed.stderr }
    expect read_file("out") == "\u{feff}{printed.stdout}"
    expect run_command("claim valuation -c out --worksheet -o out").exit_code == 2
  })
}

test "a missing item is offered unclaimed lines that share no word with it" {
  expect_worksheet(reworded.run("--worksheet"), """
    2,103,1,,candidate,MacBook Pro,COMPUTER APPLE,Office,OFFICE,2000.00,1800.00
    2,102,1,,candidate,MacBook Pro,COFFEE MAKER,Office,KITCHEN,2000.00,110.00
    2,101,1,,candidate,MacBook Pro,SLOW COOKER,Office,KITCHEN,2000.00,40.00
    2,none,,,missing,MacBook Pro,,Office,,2000.00,
    1,102,1,,candidate,Keurig,COFFEE MAKER,Kitchen,KITCHEN,140.00,110.00
    1,101,1,,candidate,Keurig,SLOW COOKER,Kitchen,KITCHEN,140.00,40.00
    1,none,,,missing,Keurig,,Kitchen,,140.00,
    4,101,1,,candidate,Crock pot,SLOW COOKER,Kitchen,KITCHEN,50.00,40.00
    4,none,,,missing,Crock pot,,Kitchen,,50.00,
    """)
}

const garage = Household {
  claimed: """
    Item #,Room,Description,Qty,Price,Age
    1,Garage,Weed whacker,1,100.00,4
    """,
  valued: """
    LINE  ROOM      DESCRIPTION              QTY       RCV  AGE       ACV
     101  SHED      AIR PUMP                1 EA    100.00    1     90.00
     102  GARAGE    JACK                    1 EA    200.01    4    120.01
     103  GARAGE    VISE                    1 EA    151.00    4     90.60
     104  GARAGE    SAWHORSE                2 EA    160.00    4     96.00
     105  GARAGE    HOSE REEL               1 EA    120.00    4     72.00
     106  GARAGE    STRING TRIMMER          1 EA     50.00    4     30.00
     107  SHED      SPREADER                1 EA     80.00    4     48.00
    """,
}

test "a missing item is offered the best three lines, and any that tie with the third" {
  expect_worksheet(garage.run("--worksheet"), """
    1,106,1,,candidate,Weed whacker,STRING TRIMMER,Garage,GARAGE,100.00,50.00
    1,104,1,,candidate,Weed whacker,SAWHORSE,Garage,GARAGE,100.00,80.00
    1,105,1,,candidate,Weed whacker,HOSE REEL,Garage,GARAGE,100.00,120.00
    1,107,1,,candidate,Weed whacker,SPREADER,Garage,SHED,100.00,80.00
    1,none,,,missing,Weed whacker,,Garage,,100.00,
    """)
}

const kitchen = Household {
  claimed: """
    Item #,Room,Description,Qty,Price,Age
    1,Kitchen,Spatulas,4,8.00,
    2,Kitchen,Oak chairs,6,85.00,
    3,Kitchen,Wooden utensils,5,4.00,
    """,
  valued: """
    LINE  ROOM      DESCRIPTION              QTY       RCV  AGE       ACV
     101  KITCHEN   CHAIR OAK               4 EA    340.00    0    340.00
     102  KITCHEN   UTENSILS               1 LOT     60.00    0     60.00
     103  GARAGE    HARDWARE               1 LOT    300.00    0    300.00
     104  KITCHEN   FURNISHINGS            1 LOT     85.00    0     85.00
     105  KITCHEN   STOOL                   3 EA    200.00    0    200.00
    """,
}

test "an item that lacks units is offered each lot in its room that could hold one" {
  expect_worksheet(kitchen.run("--worksheet"), """
    2,105,2,,candidate,Oak chairs,STOOL,Kitchen,KITCHEN,85.00,66.67
    2,104,2,,lot,Oak chairs,FURNISHINGS,Kitchen,KITCHEN,85.00,85.00
    1,102,4,,lot,Spatulas,UTENSILS,Kitchen,KITCHEN,8.00,60.00
    1,104,4,,lot,Spatulas,FURNISHINGS,Kitchen,KITCHEN,8.00,85.00
    1,none,,,missing,Spatulas,,Kitchen,,8.00,
    3,102,5,,check,Wooden utensils,UTENSILS,Kitchen,KITCHEN,4.00,60.00
    """)
}

test "our answers come last in a worksheet, and what they settled isn't offered again" {
  household = Household {
    ..garage,
    claimed: garage.claimed + "\n2,Garage,Kayak,1,700.00,\n3,Shed,Inflator,1,90.00,",
  }

  sure = """
    Item,Line,Quantity,Answer
    2,none,,yes
    1,106,1,no
    1,104,1,
    none,105,,yes
    3,101,1,YES
    1,none,,no
    """
  expect_worksheet(Household { ..household, sure }.run("--worksheet"), """
    1,104,1,,candidate,Weed whacker,SAWHORSE,Garage,GARAGE,100.00,80.00
    1,107,1,,candidate,Weed whacker,SPREADER,Garage,SHED,100.00,80.00
    1,103,1,,candidate,Weed whacker,VISE,Garage,GARAGE,100.00,151.00
    1,none,,,missing,Weed whacker,,Garage,,100.00,
    2,none,,yes,answered,Kayak,,Garage,,700.00,
    1,106,,no,answered,Weed whacker,STRING TRIMMER,Garage,GARAGE,100.00,50.00
    none,105,,yes,answered,,HOSE REEL,,GARAGE,,120.00
    3,101,1,yes,answered,Inflator,AIR PUMP,Shed,SHED,90.00,100.00
    """)
}

test "answers from a file with no Answer column come last in a worksheet" {
  sure = "Item,Line,Quantity\n2,101,4\n2,105,lot\n1,102,0\n"
  expect_worksheet(Household { ..kitchen, sure }.run("--worksheet"), """
    1,104,4,,lot,Spatulas,FURNISHINGS,Kitchen,KITCHEN,8.00,85.00
    1,105,4,,lot,Spatulas,STOOL,Kitchen,KITCHEN,8.00,200.00
    1,none,,,missing,Spatulas,,Kitchen,,8.00,
    3,102,5,,check,Wooden utensils,UTENSILS,Kitchen,KITCHEN,4.00,60.00
    2,101,4,yes,answered,Oak chairs,CHAIR OAK,Kitchen,KITCHEN,85.00,85.00
    2,105,lot,yes,answered,Oak chairs,STOOL,Kitchen,KITCHEN,85.00,200.00
    1,102,,no,answered,Spatulas,UTENSILS,Kitchen,KITCHEN,8.00,60.00
    """)
}

const pantry = Household {
  claimed: """
    Item #,Room,Description,Qty,Price
    1,Kitchen,Keurig,1,100.00
    2,Kitchen,Crock pot,1,99.99
    3,Kitchen,Spices,40,6.00
    4,Kitchen,Ladle,1,12.00
    5,Kitchen,Steel kettle,1,30.00
    """,
  valued: """
    LINE  ROOM      DESCRIPTION               QTY       RCV
     101  KITCHEN   COFFEE MAKER             1 EA     80.00
     102  KITCHEN   SLOW COOKER              1 EA    120.00
     103  KITCHEN   KETTLE STEEL             1 EA     30.00
     104  KITCHEN   PANTRY GOODS             1 LS     50.00
    """,
}

// The summary has to be the household's usual one, and then this line.
fn expect_left_off(printed: CommandResult, household: Household, items: Str) {
  expect printed.stderr == "{household.run().stderr}Left off the worksheet: {items}.\n"
}

test "--min goes by an item's whole total, and one at just that amount stays" {
  printed = pantry.run("--worksheet --min {each("100", "100.00", "' $100'", "£100")}")
  expect_worksheet(printed, """
    3,104,40,,lot,Spices,PANTRY GOODS,Kitchen,KITCHEN,6.00,50.00
    3,none,,,missing,Spices,,Kitchen,,6.00,
    1,101,1,,candidate,Keurig,COFFEE MAKER,Kitchen,KITCHEN,100.00,80.00
    1,102,1,,candidate,Keurig,SLOW COOKER,Kitchen,KITCHEN,100.00,120.00
    1,none,,,missing,Keurig,,Kitchen,,100.00,
    """)

  // The kettle is small too, but it had no row to lose.
  expect_left_off(printed, pantry, "2 items, claimed at $111.99")
}

test "if --min leaves every row off, a worksheet is just its headings" {
  printed = pantry.run("--worksheet --min '$1,000'")
  expect printed.exit_code == 0 and printed.stdout == worksheet_header
  expect_left_off(printed, pantry, "4 items, claimed at $451.99")
}

const playroom = Household {
  claimed: """
    Item #,Room,Description,Qty,Price
    1,Den,Oak chairs,4,30.00
    2,Den,Samsung 43 inch TV,1,90.00
    3,Den,PS5,1,500.00
    """,
  valued: """
    LINE  ROOM      DESCRIPTION               QTY       RCV
     101  DEN       CHAIR OAK                3 EA     75.00
     102  DEN       SAMSUNG 40 INCH TV       1 EA    110.00
     103  DEN       FOOTSTOOL                1 EA     20.00
    """,
}

test "with --min, a small item holds its line, and a large one stays however little it lacks" {
  printed = playroom.run("--worksheet --min 100")
  expect_worksheet(printed, """
    3,103,1,,candidate,PS5,FOOTSTOOL,Den,DEN,500.00,20.00
    3,none,,,missing,PS5,,Den,,500.00,
    1,103,1,,candidate,Oak chairs,FOOTSTOOL,Den,DEN,30.00,20.00
    """)
  expect_left_off(printed, playroom, "1 item, claimed at $90.00")
}

test "where --min leaves nothing off, it changes nothing" {
  printed = playroom.run("--worksheet --min {each("0", "90")}")
  expect_worksheet(printed, """
    3,103,1,,candidate,PS5,FOOTSTOOL,Den,DEN,500.00,20.00
    3,none,,,missing,PS5,,Den,,500.00,
    1,103,1,,candidate,Oak chairs,FOOTSTOOL,Den,DEN,30.00,20.00
    2,102,1,,check,Samsung 43 inch TV,SAMSUNG 40 INCH TV,Den,DEN,90.00,110.00
    """)
  expect printed == playroom.run("--worksheet")
}

test "with --min, a large item keeps its rows of a question that it shares with a small one" {
  lamps = Household {
    claimed: """
      Item #,Room,Description,Qty,Price
      1,Den,Brass lamp,1,60.00
      2,Den,Glass lamp,3,60.00
      """,
    valued: """
      LINE  ROOM      DESCRIPTION               QTY       RCV
       101  DEN       LAMP                     2 EA    120.00
      """,
  }

  printed = lamps.run("--worksheet --min 60.01")
  expect_worksheet(printed, "2,101,2,,question,Glass lamp,LAMP,Den,DEN,60.00,60.00")
  expect_left_off(printed, lamps, "1 item, claimed at $60.00")
}

test "our answers about small items stay on the worksheet, so that none is lost" {
  sure = "Item,Line,Quantity\n2,102,1\n4,104,0\n"
  printed = Household { ..pantry, sure }.run("--worksheet --min 500")
  expect_worksheet(printed, """
    2,102,1,yes,answered,Crock pot,SLOW COOKER,Kitchen,KITCHEN,99.99,120.00
    4,104,,no,answered,Ladle,PANTRY GOODS,Kitchen,KITCHEN,12.00,50.00
    """)

  // The ladle lost its open row, and the crock pot had none.
  expect printed.stderr.ends_with("\nLeft off the worksheet: 3 items, claimed at $352.00.\n")
  expect Household { ..pantry, sure: printed.stdout }.run() == Household { ..pantry, sure }.run()
}

test "a --min that's no amount is quoted, and nothing is written" {
  amount = each("ten", "1.005", "", "12,50", "-5", "-$5", "1e3", "1000000000.01")
  example.on_disk(() => {
    expect run_command("claim valuation --worksheet --min '{amount}' -o out") == CommandResult {
      exit_code: 2,
      stderr: "claimmatch: --min: can't read \"{amount}\" as an amount of money\n",
    }

    expect read_file("out") is none
  })
}

test "--min needs --worksheet" {
  expect playroom.run("--min {each("100", "0")}")
    == CommandResult { exit_code: 2, stderr: "claimmatch: --min needs --worksheet\n" }
}
