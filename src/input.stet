// What the readers of the three input files have in common.
import csv
import unicode
import ./figures { Age, Usd }

// Something wrong with a file. `at` is a spreadsheet's row or a text's line, counted from 1.
// A reader fails with one if it can't go on, and returns it as a warning if it can.
pub data Problem { at: Int? = none, message: Text }

// Excel on Windows saves CSV in Windows-1252, which has these where Latin-1 has control codes, from
// 0x80 on. The spaces stand for bytes that it doesn't use.
const windows_chars = "€ ‚ƒ„…†‡ˆ‰Š‹Œ Ž  ‘’“”•–—˜™š›œ žŸ".char_list()

pub fn decode(bytes: [u8]) -> Text {
  if bytes.has(0) or bytes.starts_with("%PDF") {
    fail Problem { message: "this isn't plain text. Save it as CSV or text, in UTF-8" }
  }

  if bytes.utf8() is some(text) { return text.trim_prefix("\u{feff}") }
  var text = ""
  for byte in bytes {
    text.push_char(windows_chars.get(Int(byte) - 0x80) else Char(byte))
  }

  text
}

// Puts text on one line with single spaces, and without codes that a terminal would act on.
pub fn tidy(text: Str) -> Text {
  unicode
    .split_where(text, c => c.is_space() or c == '\u{a0}' or c.is_unsafe_to_print())
    .filter(word => not word.is_empty())
    .join(" ")
}

// Reduces a heading to the form in which it's looked up: "Age (Years)" becomes "age years".
pub fn heading_key(text: Str) -> Text {
  spaced = text.lower_ascii().replace("#", " no ").replace("%", " pct ")
  unicode
    .split_where(spaced, c => not (unicode.is_letter(c) or c.is_digit()))
    .filter(word => not word.is_empty())
    .join(" ")
}

// Item and line numbers are compared in this form, since a spreadsheet turns "0040." into 40.
// A number that's copied from the dispute sheet may begin with the ' that prevents that.
pub fn number_key(number: Str) -> Text {
  var key = number.trim_prefix("'").trim_prefix("#").trim_suffix(".")
  while key.size > 1 and key.strip_prefix("0") is some(rest) { key = rest }
  key.lower_ascii()
}

pub fn is_unstated(cell: Str) -> Bool {
  cell.lower_ascii() is "" | "-" | "--" | "?" | "na" | "n/a" | "unknown"
}

pub fn stated_or_blank(cell: Str) -> Text {
  if is_unstated(cell) { "" } else { cell }
}

// An age changes neither total, so one that can't be read only gets a warning.
pub fn age_or_warning(years: Str, months: Str, at: Int, edit warnings: List<Problem>) -> Age? {
  cells = [stated_or_blank(years), stated_or_blank(months)]
  age = figures.read_age(cells[0], cells[1])
  written = cells.filter(cell => not cell.is_empty()).map(cell => "\"{cell}\"").join(" and ")
  if age is none and not written.is_empty() {
    warnings.push(Problem { at, message: "can't read the age {written}, so it isn't used" })
  }

  age
}

pub data Row { number: Int, cells: List<Text> }

// A column that the file lacks is blank, and so is one that a short row leaves off.
pub fn Row.cell(self, column: Int?) -> Str {
  if column is some(at) and 0 <= at < @cells.size { @cells[at] } else { "" }
}

pub fn Row.problem(self, message: Str) -> Problem { Problem { at: @number, message } }

// A cell past the last heading is often the only sign that an amount was split at its comma.
pub fn Row.check_width(self, header: Row) {
  if @cells.size > header.cells.size
      and @cells[header.cells.size..].any(cell => not cell.is_empty()) {
    fail @problem("this row has more cells than the header. Is there a stray comma?")
  }
}

// Returns the rows of a CSV file that have anything in them.
pub fn csv_rows(text: Str) -> List<Row> {
  separator = csv.guess_separator(text)
  leniency = csv.Leniency { quotes: :allow_bare, trim_around_quotes: true, allow_lone_cr: true }
  repaired = csv.repair(text, separator, leniency)
  var reader = csv.reader(repaired, separator), rows = List<Row>()
  loop {
    has_row = reader.next() catch e { fail Problem { message: "{e}" } }
    if not has_row { return rows }
    cells = reader.row.map(cell => tidy(cell))
    if cells.any(cell => not cell.is_empty()) {
      rows.push(Row { number: reader.row_number, cells })
    }
  }
}

pub fn mentions_total(text: Str) -> Bool {
  heading_key(text).words().any(word => word is "total" | "totals" | "subtotal" | "subtotals")
}

// Whether a description may be the label of a total. "Sofa, total loss" isn't.
pub fn may_label_total(description: Str) -> Bool {
  key = heading_key(description)
  key is "sum" | "total loss" or mentions_total(key.replace("total loss", ""))
}

// The warning for a row that's kept, since it can't be told from a thing such as a Total Gym.
pub fn counted_total(description: Str) -> Text {
  "this is counted, though it may be a total. If it is, delete it: {description}"
}

// Whether a label says that it's a total, perhaps for `room`, and says nothing else.
pub fn is_total_label(label: Str, room: Str) -> Bool {
  room_key = heading_key(room)
  mentions_total(label) and heading_key(label).words().all(word => {
    word is "total" | "totals" | "subtotal" | "sub" | "grand" | "room" | "claim" | "claimed" | "for"
      or word is "page" | "contents"
      or room_key.words().has(word)
  })
}

// Warns once of each column that holds money or ages and isn't used.
pub data UnusedColumns { warned: Set<Int> = Set() }

// `at` is the cell's row or line.
pub fn UnusedColumns.warn(
  edit self,
  column: Int,
  cell: Str,
  at: Int,
  edit warnings: List<Problem>,
  advice: Str = "",
) {
  if not @warned.add(column) { return }
  warnings.push(Problem {
    at,
    message: "the column with {cell} has an unknown heading, so it isn't used{advice}",
  })
}

// Returns a warning for each different word that was ignored after a count in this column.
pub fn cut_counts(rows: [Row], column: Int?) -> List<Problem> {
  var by_word = Map<Text, List<Row>>()
  for row in rows {
    word = figures.doubtful_word(row.cell(column)) else continue
    by_word.get_or_insert(word, []).push(row)
  }

  by_word.map((_, having) => {
    cell = having[0].cell(column)
    count = figures.read_quantity(cell) else panic("only a count has a doubtful word")
    noun = if having.size == 1 { "row" } else { "rows" }
    numbers = having.map(row => "{row.number}").join(", ")
    having[0].problem(
      "\"{cell}\" is taken as {count}. The word after the count is ignored in {noun} {numbers}"
    )
  })
}

// Adds up a file's rows, to check the totals that are printed among them.
pub type RunningTotal { pub readonly sum: Usd, earlier_sums: Set<Usd> }

pub fn RunningTotal.new() -> RunningTotal { RunningTotal { sum: 0, earlier_sums: Set() } }

pub fn RunningTotal.add(edit self, amount: Usd) {
  @earlier_sums.add(@sum)
  @sum += amount
}

// A total may be for a room, a page or the whole file, so it may start at any earlier row.
pub fn RunningTotal.explains(self, printed: Usd) -> Bool {
  printed == 0 or @earlier_sums.has(@sum - printed)
}
