// Reads the family's answers, from a CSV file with the columns Item, Line and Quantity.
// A worksheet also has a column headed Answer, which says whether each row counts.
import csv
import ./assignment { Pair }
import ./belongings { Item }
import ./confirmed { Answer, Count, Given }
import ./figures
import ./input { Problem, Row }
import ./valuation { Line }

data Columns { item: Int, line: Int, count: Int?, answer: Int? }

// The first row is the header.
fn find_columns(rows: [Row]) -> Columns {
  header = rows[0]
  names = header.cells.map(cell => input.heading_key(cell))
  (some(item), some(line)) = (names.find("item"), names.find("line"))
    else fail header.problem("the first row has to be the headings Item, Line and Quantity")
  count = names.find_where(name => name is "quantity" | "qty")
  answer = names.find("answer")
  if answer is none {
    check_has_no_replies(rows, [some(item), some(line), count].filter_map(at => at))
  }

  if count is none and names.size > (if answer is none { 2 } else { 3 }) {
    fail header.problem("there's no Quantity column")
  }

  Columns { item, line, count, answer }
}

type Reply = yes | no | unanswered

fn reply_named(cell: Str) -> Reply? {
  match cell.lower_ascii() {
    "yes" | "y" => :yes
    "no" | "n" => :no
    "" => :unanswered
    else => none
  }
}

// In a file with no Answer column, every row counts.
fn reply_in(row: Row, answer_column: Int?) -> Reply {
  cell = row.cell(answer_column else return :yes)
  reply_named(cell)
    else fail row.problem("can't read \"{cell}\" as an answer. Write yes or no, or nothing")
}

// A file with no Answer column mustn't be a worksheet, nor have a reply in a column that isn't
// `used`. The header is checked too, since a column headed No may hold ticks.
fn check_has_no_replies(rows: [Row], used: [Int]) {
  if rows[0].cells.any(cell => input.heading_key(cell) == "why") {
    fail rows[0].problem("this looks like a worksheet, but no column is headed Answer")
  }

  for row in rows {
    for at, cell in row.cells {
      if not used.has(at) and reply_named(cell) is some(:yes | :no) {
        fail row.problem("\"{cell}\" looks like an answer, but no column is headed Answer")
      }
    }
  }
}

// Finds the item, or the line, that a row names in its column.
type Numbers { noun: Text, column: Int, positions: Map<Text, Size> }

fn Numbers.new(noun: Str, column: Int, numbers: [Text]) -> Numbers {
  var positions = Map<Text, Size>()
  for at, number in numbers { positions[input.number_key(number)] = at }
  Numbers { noun, column, positions }
}

fn Numbers.says_none(self, row: Row) -> Bool {
  is_none = row.cell(@column).equals_no_case_ascii("none")
  if is_none and @positions.has("none") {
    fail row.problem("\"none\" is also the number of one {@noun}. Renumber it")
  }

  is_none
}

// Returns none if the cell says "none".
fn Numbers.look_up(self, row: Row) -> Size? {
  if @says_none(row) { return none }
  cell = row.cell(@column)
  at = @positions.get(input.number_key(cell)) else fail row.problem("there's no {@noun} \"{cell}\"")
  at
}

fn read_count(row: Row, cell: Str) -> Count {
  if cell.is_empty() { return :blank }
  if cell.equals_no_case_ascii("lot") { return :lot }
  units = figures.read_quantity(cell) else fail row.problem("can't read \"{cell}\" as a quantity")
  :exactly(units)
}

type Reader { items: Numbers, lines: Numbers, pairs: Set<Pair> = Set() }

fn Reader.check_is_new(edit self, row: Row, pair: Pair) {
  if not @pairs.add(pair) { fail row.problem("an earlier row has this pair too") }
}

fn Reader.read_yes(edit self, row: Row, quantity: Str) -> Answer {
  match (@items.look_up(row), @lines.look_up(row)) {
    (some(item), some(line)) => {
      pair = Pair { item, line }
      @check_is_new(row, pair)
      :pairing(pair, read_count(row, quantity))
    }
    (some(item), none) if quantity.is_empty() => :no_line(item)
    (none, some(line)) if quantity.is_empty() => :no_item(line)
    else => fail row.problem("\"none\" goes with one item or line, and no quantity")
  }
}

// A no rules its pair out. On a row with "none" it says nothing, so that row isn't looked up.
fn Reader.read_no(edit self, row: Row) -> Answer? {
  if @items.says_none(row) or @lines.says_none(row) { return none }
  pair = Pair { item: try @items.look_up(row), line: try @lines.look_up(row) }
  @check_is_new(row, pair)
  Answer.pairing(pair, :exactly(0))
}

// A worksheet is written with marks that keep a spreadsheet from changing or running its cells.
fn without_marks(row: Row) -> Row {
  Row { ..row, cells: row.cells.map(cell => csv.unescape_formula(cell)) }
}

pub fn read(text: Str, items: [Item], lines: [Line], edit warnings: List<Problem>) -> List<Given> {
  rows = input.csv_rows(text)
  header = rows.first() else return []
  columns = find_columns(rows)
  var reader = Reader {
    items: Numbers.new("item", columns.item, items.map(item => item.number)),
    lines: Numbers.new("line", columns.line, lines.map(line => line.number)),
  }

  var given = List<Given>(), counted_rows = List<Row>()
  for written in rows[1..] {
    row = if columns.answer is none { written } else { without_marks(written) }
    row.check_width(header)
    answer = match reply_in(row, columns.answer) {
      :yes => {
        counted_rows.push(row)
        reader.read_yes(row, row.cell(columns.count))
      }
      :no => reader.read_no(row) else continue
      :unanswered => continue
    }

    given.push(Given { row: row.number, answer })
  }

  warnings += input.cut_counts(counted_rows, columns.count)
  given
}
