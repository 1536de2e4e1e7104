// Runs the real main on a simulated machine, with a household's files on its disk.
import server/scenarios { CommandResult, run_command, write_file }
import ../answers
import ../belongings { Item }
import ../documents
import ../main
import ../valuation { Line }

// The files are named claim, valuation and, if there are answers, sure.
pub data Household { claimed: Text, valued: Text, sure: Text? = none }

const claim_file: [u8] = embed "../../example/claim.csv"
const valuation_file: [u8] = embed "../../example/valuation.txt"
const confirmed_file: [u8] = embed "../../example/confirmed.csv"

pub const example = Household {
  claimed: claim_file.utf8_lossy(),
  valued: valuation_file.utf8_lossy(),
  sure: confirmed_file.utf8_lossy(),
}

pub fn Household.of(items: [Item], lines: [Line], given: [answers.Answer] = []) -> Household {
  Household {
    claimed: documents.claim_file(items),
    valued: documents.valuation_file(lines),
    sure: answers.file(given, items, lines),
  }
}

// Puts the usual headings above the rows of each file.
pub fn Household.of_rows(claimed: Str, valued: Str, sure: Str = "") -> Household {
  Household {
    claimed: "Item #,Description,Qty,Price\n{claimed}\n",
    valued: "LINE  DESCRIPTION             QTY        RCV\n{valued}\n",
    sure: "Item,Line,Quantity\n{sure}\n",
  }
}

// This is for a test that writes its own command line, or looks at the disk afterwards.
pub fn Household.on_disk(self, scene: fn()) {
  scenarios.run(main.main, autostart: false, () => {
    write_file("claim", @claimed)
    write_file("valuation", @valued)
    if @sure is some(text) { write_file("sure", text) }
    scene()
  })
}

// Runs the command on all of the household's files.
pub fn Household.run(self, options: Str = "") -> CommandResult {
  confirmed = if @sure is none { "" } else { "--confirmed sure" }
  var printed = CommandResult {}
  @on_disk(() => {
    printed = run_command("claim valuation {confirmed} {options}")
  })

  printed
}

// `rows` are the sheet's or the worksheet's, without its headings.
pub data Outcome { rows: Text = "", warnings: List<Text> = [] }

// The command has to have succeeded.
pub fn outcome(printed: CommandResult) -> Outcome {
  expect printed.exit_code == 0
  var warnings = List<Text>()
  for line in printed.stderr.lines() {
    if line.strip_prefix("claimmatch: warning: ") is some(rest) { warnings.push(rest) }
  }

  Outcome { rows: printed.stdout.lines()[1..].join("\n"), warnings }
}

pub const sofa_and_chairs = """
  Item #,Room,Description,Qty,Unit price,Age
  1,Den,Leather sofa,1,1000.00,4
  2,Den,Oak chair,4,100.00,4
  """

pub const valued_as_four_years_old = """
  LINE  DESCRIPTION    QTY       RCV  AGE   DEPREC       ACV
     1  LEATHER SOFA     1  1,000.00    4   200.00    800.00
     2  OAK CHAIR        4    400.00    4    80.00    320.00
  """

pub const reworded = Household {
  claimed: """
    Item #,Room,Description,Qty,Price,Age
    1,Kitchen,Keurig,1,140.00,2
    2,Office,MacBook Pro,1,2000.00,1
    3,Office,Oak desk,1,300.00,0
    4,Kitchen,Crock pot,1,50.00,3
    """,
  valued: """
    LINE  ROOM      DESCRIPTION              QTY       RCV  AGE       ACV
     101  KITCHEN   SLOW COOKER             1 EA     40.00    3     28.00
     102  KITCHEN   COFFEE MAKER            1 EA    110.00    2     88.00
     103  OFFICE    COMPUTER APPLE          1 EA   1800.00    1   1620.00
     104  OFFICE    DESK OAK                1 EA    300.00    0    300.00
    """,
}
