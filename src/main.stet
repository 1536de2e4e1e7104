// claimmatch CLAIM VALUATION [--confirmed FILE] [--out FILE] [--worksheet [--min AMOUNT]]
//
// Only this module touches files. The rest take text and return text.
import cli
import io
import system
import ./belongings
import ./case { Case }
import ./figures { Amount }
import ./input { Problem }
import ./valuation
import ./worksheet

// This is a list because an option that isn't one keeps just the last file that it's given.
type AnswerFiles = List<cli.File>
  where it.size <= 1, "give it only once, with all of your answers in one file"

// Lines up a family's list of lost belongings with the insurer's valuation, and writes a dispute
// sheet as CSV.
data Options {
  belongings: cli.File,    // the family's spreadsheet, saved as CSV
  valuation: cli.File,     // the insurer's valuation, as fixed-width text
  confirmed: AnswerFiles,  // an answered worksheet, or CSV with the columns Item,Line,Quantity
  out: cli.File?,          // save the sheet here, instead of printing it
  worksheet: Bool,         // write a worksheet to answer, in place of the dispute sheet
  min: cli.AnyText?,       // leave items whose claimed total is less than this off the worksheet
}

Options is cli.Cli {
  belongings as "CLAIM",
  valuation as "VALUATION",
  confirmed as "-c --confirmed FILE",
  out as "-o --out FILE",
  min as "--min AMOUNT"
}

type Failure =
  | bad_option(Text)
  | bad_contents(Text)
  | unreadable(Text)
  | output_is_input
  | output_lost(Text)

// `place` is what the file's positions are called: a row or a line.
fn located(file: cli.File, place: Str, problem: Problem) -> Text {
  position = problem.at.map(at => ", {place} {at}") else ""
  "{file.path()}{position}: {problem.message}"
}

fn load<T: Owned>(
  file: cli.File,
  place: Str,
  parse: fn(Str, edit List<Problem>) -> T fails Problem,
) -> T {
  bytes = io.read(file.path()) catch e { fail Failure.unreadable(e.unquoted()) }
  var warnings = List<Problem>()
  parsed = parse(input.decode(bytes), edit warnings) catch problem {
    fail Failure.bad_contents(located(file, place, problem))
  }

  for warning in warnings {
    io.print_error("claimmatch: warning: {located(file, place, warning)}")
  }

  parsed
}

fn check_output(options: Options) {
  claim if succeeds and options.out is some(out) {
    io.is_same_file(options.belongings.path(), out.path()) returned false
      and io.is_same_file(options.valuation.path(), out.path()) returned false
      and if options.confirmed.first() is some(file) {
        io.is_same_file(file.path(), out.path()) returned false
      }
  }

  out = options.out else return
  for each in [some(options.belongings), some(options.valuation), options.confirmed.first()] {
    file = each else continue
    is_same = io.is_same_file(file.path(), out.path()) catch e {
      fail Failure.unreadable(e.unquoted())
    }

    if is_same { fail Failure.output_is_input }
  }
}

// No item is claimed below 0, so that leaves nothing off.
fn read_minimum(options: Options) -> Amount {
  text = options.min?.text() else return 0
  minimum = figures.read_amount(input.tidy(text))
    else fail Failure.bad_option("--min: can't read \"{text}\" as an amount of money")
  if not options.worksheet { fail Failure.bad_option("--min needs --worksheet") }
  minimum
}

fn run(options: Options) {
  claim before io.save_or_print(_, _) { check_output(options) returned _ }
  claim never uses files except [files.read, io.save_or_print]

  minimum = read_minimum(options)
  check_output(options)
  items = load(options.belongings, "row", belongings.read)
  valued = load(options.valuation, "line", valuation.read)
  case = match options.confirmed.first() {
    some(file) =>
      load(file, "row", (text, edit warnings) => Case.answered(items, valued, text, edit warnings))
    none => Case.unanswered(items, valued)
  }

  dispute = case.dispute()
  (text, summary) = if options.worksheet {
    worksheet.write(dispute, case.settled, minimum)
  } else {
    (dispute.sheet(), dispute.summary())
  }

  // Without a byte-order mark, Excel garbles accented letters.
  mark = if options.out is none { "" } else { "\u{feff}" }
  io.save_or_print(options.out?.path(), add => add(mark + text)) catch e {
    fail Failure.output_lost(e.unquoted())
  }

  io.print_error(summary)
}

fn report_error(exit_code: u8, message: Str) -> u8 {
  io.report(exit_code, "claimmatch: {system.unquoted_line(message)}")
}

pub fn main() -> u8 {
  options = cli.read<Options>("claimmatch", prints_help: false) catch e {
    if e.reason != :help { return cli.report(e) }

    // std/cli says that of every list, even one that can hold only one file.
    for line in e.help { Console.print("{line}".trim_suffix(" (can be repeated)")) }
    return 0
  }

  run(options) catch failure {
    return match failure {
      :bad_contents(message) => report_error(1, message)
      :bad_option(message) | :unreadable(message) => report_error(2, message)
      :output_is_input => report_error(2, "--out is one of the input files")
      :output_lost(message) => report_error(3, "the sheet couldn't be written: {message}")
    }
  }

  0
}
