// What the family has settled by hand, in a CSV file with the columns Item, Line and Quantity.
// A worksheet also has a column headed Answer, which says whether each row counts.
import csv
import ./allocation { Allocation }
import ./assignment { Link, Pair }
import ./belongings { Item }
import ./figures
import ./input { Problem, Row }
import ./valuation { Line }

pub type Count = exactly(Int) | lot | blank

// What one row says. A side that says "none" has no position, and a pair that's ruled out has 0.
pub data Answer { item: Size?, line: Size?, count: Count }

pub data Confirmed {
  links: List<Link> = [],
  decided: Set<Pair> = Set(),      // These have their final counts, which may be 0.
  closed_items: Set<Int> = Set(),  // These match nothing beyond their links.
  closed_lines: Set<Int> = Set(),
  answers: List<Answer> = [],  // These are in the family's order, for the next worksheet.
}

// Whether the family has left this pair to the matcher.
pub fn Confirmed.is_open(self, item: Size, line: Size) -> Bool {
  not (@decided.has(Pair { item, line }) or @closed_items.has(item) or @closed_lines.has(line))
}

// `units` is none where the family left the count blank.
data Pairing { row: Int, pair: Pair, units: Int? }

fn positions(numbers: [Text]) -> Map<Text, Size> {
  var by_number = Map<Text, Size>()
  for at, number in numbers { by_number[input.number_key(number)] = at }
  by_number
}

fn says_none(row: Row, column: Int, by_number: Map<Text, Size>, noun: Str) -> Bool {
  is_none = row.cell(column).equals_no_case_ascii("none")
  if is_none and by_number.has("none") {
    fail row.problem("\"none\" is also the number of one {noun}. Renumber it")
  }

  is_none
}

// Returns none if the cell says "none".
fn look_up(row: Row, column: Int, by_number: Map<Text, Size>, noun: Str) -> Size? {
  if says_none(row, column, by_number, noun) { return none }
  cell = row.cell(column)
  at = by_number.get(input.number_key(cell)) else fail row.problem("there's no {noun} \"{cell}\"")
  at
}

// A worksheet is written with marks that keep a spreadsheet from changing or running its cells.
fn without_marks(row: Row) -> Row {
  Row { ..row, cells: row.cells.map(cell => csv.unescape_formula(cell)) }
}

type Reply = yes | no | unanswered

fn reply_named(cell: Str) -> Reply? {
  match cell.lower_ascii() {
    "yes" | "y" => :yes
    "no" | "n" => :no
    "" => :unanswered
    else => none
  }
}

// In a file with no Answer column, every row counts.
fn reply_in(row: Row, answer_column: Int?) -> Reply {
  cell = row.cell(answer_column else return :yes)
  reply_named(cell)
    else fail row.problem("can't read \"{cell}\" as an answer. Write yes or no, or nothing")
}

// A file with no Answer column mustn't be a worksheet, nor have a reply in a column that isn't
// `used`. The header is checked too, since a column headed No may hold ticks.
fn check_has_no_replies(rows: [Row], used: [Int]) {
  if rows[0].cells.any(cell => input.heading_key(cell) == "why") {
    fail rows[0].problem("this looks like a worksheet, but no column is headed Answer")
  }

  for row in rows {
    for at, cell in row.cells {
      if not used.has(at) and reply_named(cell) is some(:yes | :no) {
        fail row.problem("\"{cell}\" looks like an answer, but no column is headed Answer")
      }
    }
  }
}

// Returns the most units that a pair could still be given.
fn room_for(pair: Pair, taken: Allocation, items: [Item], lines: [Line]) -> Int {
  item_free = taken.free_of_item(items, pair.item)
  min(item_free, taken.free_on_line(lines, pair.line) else item_free)
}

spec fn link_of(pairing: Pairing, units: Int) -> Link {
  Link { item: pairing.pair.item, line: pairing.pair.line, units }
}

fn add_link(edit taken: Allocation, pairing: Pairing, units: Int, items: [Item], lines: [Line]) {
  claim if succeeds {
    taken.links == old taken.links + [link_of(pairing, units)] and units >= 1
  }

  Pair { item, line } = pairing.pair
  if taken.add(Link { item, line, units }, items, lines) { return }

  free = room_for(pairing.pair, taken, items, lines)
  short = if free < taken.free_of_item(items, item) {
    "line {lines[line].number}"
  } else {
    "item {items[item].number}"
  }

  advice = if pairing.units is none { ". Give each of its pairings a quantity" } else { "" }
  fail Problem {
    at: pairing.row,
    message: "{short} has {free.with_noun("unit", "units")} left, which is too few{advice}",
  }
}

// Whether a link is for this pairing, with the count that it states if it states one.
spec fn is_for(link: Link, pairing: Pairing) -> Bool {
  link.item == pairing.pair.item
    and link.line == pairing.pair.line
    and link.units >= 1
    and (pairing.units is none or pairing.units == link.units)
}

spec fn has_link(links: [Link], pairing: Pairing) -> Bool {
  any link in links { is_for(link, pairing) }
}

// Turns pairings into links, or fails if they can't all stand.
fn links_for(pairings: [Pairing], items: [Item], lines: [Line]) -> List<Link> {
  claim if succeeds {
    every pairing in pairings {
      if pairing.units is none or (pairing.units is some(units) and units > 0) {
        has_link(result, pairing)
      }
    }
  }

  // So a pair that's only named with a count of 0 has no link.
  claim if succeeds {
    every link in result {
      any pairing in pairings { is_for(link, pairing) }
    }
  }

  var taken = Allocation.new(items, lines)
  for at, pairing in pairings {
    invariant every done in pairings[..at] {
      if done.units is some(units) and units > 0 { has_link(taken.links, done) }
    }

    if pairing.units is some(units) and units > 0 {
      add_link(edit taken, pairing, units, items, lines)
    }
  }

  // A blank count asks for all that the stated ones leave. Blanks don't make way for each other,
  // or the order of the rows would decide whose count was reduced.
  blanks = pairings.filter(pairing => pairing.units is none)
  counts = blanks.map(pairing => room_for(pairing.pair, taken, items, lines))
  for at, pairing in blanks {
    invariant every done in blanks[..at] { has_link(taken.links, done) }

    add_link(edit taken, pairing, counts[at], items, lines)
  }

  taken.links
}

// A line that the family calls a lot loses its count, which is why `lines` is edited.
pub fn read(
  text: Str,
  items: [Item],
  edit lines: List<Line>,
  edit warnings: List<Problem>,
) -> Confirmed {
  rows = input.csv_rows(text)
  header = rows.first() else return Confirmed {}
  names = header.cells.map(cell => input.heading_key(cell))
  (some(item_column), some(line_column)) = (names.find("item"), names.find("line"))
    else fail header.problem("the first row has to be the headings Item, Line and Quantity")
  count_column = names.find_where(name => name is "quantity" | "qty")
  answer_column = names.find("answer")
  if answer_column is none {
    check_has_no_replies(
      rows,
      [some(item_column), some(line_column), count_column].filter_map(at => at),
    )
  }

  if count_column is none and names.size > (if answer_column is none { 2 } else { 3 }) {
    fail header.problem("there's no Quantity column")
  }

  item_numbers = positions(items.map(item => item.number))
  line_numbers = positions(lines.map(line => line.number))
  var confirmed = Confirmed {}, pairings = List<Pairing>(), counted_rows = List<Row>()
  for written in rows[1..] {
    row = if answer_column is none { written } else { without_marks(written) }
    row.check_width(header)
    quantity = match reply_in(row, answer_column) {
      :unanswered => continue
      :yes => {
        counted_rows.push(row)
        row.cell(count_column)
      }
      :no => {
        if says_none(row, item_column, item_numbers, "item") { continue }
        if says_none(row, line_column, line_numbers, "line") { continue }
        "0"
      }
    }

    item_at = look_up(row, item_column, item_numbers, "item")
    line_at = look_up(row, line_column, line_numbers, "line")
    var count = Count.blank
    match (item_at, line_at) {
      (some(item), some(line)) => {
        pair = Pair { item, line }
        if not confirmed.decided.add(pair) { fail row.problem("an earlier row has this pair too") }
        count = read_count(row, quantity)
        if count == :lot { lines[line].quantity = none }
        units: Int? = if count is :exactly(stated) { stated } else { none }
        pairings.push(Pairing { row: row.number, pair, units })
      }
      (some(item), none) if quantity.is_empty() => { confirmed.closed_items.add(item) }
      (none, some(line)) if quantity.is_empty() => { confirmed.closed_lines.add(line) }
      else => fail row.problem("\"none\" goes with one item or line, and no quantity")
    }

    confirmed.answers.push(Answer { item: item_at, line: line_at, count })
  }

  warnings += input.cut_counts(counted_rows, count_column)
  confirmed.links = links_for(pairings, items, lines)
  confirmed
}

fn read_count(row: Row, cell: Str) -> Count {
  if cell.is_empty() { return :blank }
  if cell.equals_no_case_ascii("lot") { return :lot }
  units = figures.read_quantity(cell) else fail row.problem("can't read \"{cell}\" as a quantity")
  :exactly(units)
}
