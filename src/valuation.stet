// Reads the insurer's fixed-width valuation. The text is split into pages, the columns are measured
// and their meanings settled, and then each row is read as a line, a room, a total or the like.
part valuation/pages, valuation/rows, valuation/rooms, valuation/printed, valuation/meanings

import unicode
import ./figures { Age, Amount, Percent, Quantity, Usd, dollars, has_digit, has_money }
import ./input { Problem, RunningTotal, UnusedColumns }
import ./layout { Field, Header, Layout }
import ./lots
import ./prose

pub data Line {
  number: Text,
  description: Text,
  quantity: Quantity?,  // A lot has none. Some are only found to be lots by `lots.decide`.
  cost: Amount,         // What all of its units cost to replace, with tax.
  value: Amount,        // What's left of that after the deduction for age.
  tax: Amount = 0,
  room: Text = "",
  category: Text = "",
  age: Age? = none,
  printed_rate: Percent? = none,

  // The first row of its description has a word such as MISC, whether or not it's a lot.
  has_lot_word: Bool = false,
} where value <= cost and tax <= cost

pub fn Line.deduction(self) -> Usd { @cost - @value }

pub fn Line.is_lot(self) -> Bool { @quantity is none }

// The price of one unit or of a whole lot, as it's shown. A line with a quantity of 0 has none.
pub fn Line.price(self) -> Usd? {
  units = @quantity else return @cost
  if units == 0 { none } else { @cost.div(units, :half_up) }
}

// Puts lines in the order of their numbers, which differ, wherever they are in the file.
pub fn Line.rank(self) -> (Int, Text) { (@number.size, @number) }

type Reader {
  lines: List<Line> = [],
  warnings: List<Problem> = [],
  numbers: Set<Text> = Set(),
  costs: RunningTotal = RunningTotal.new(),
  values: RunningTotal = RunningTotal.new(),
  rooms: Rooms = Rooms {},
  unused: UnusedColumns = UnusedColumns {},
  letterhead: Set<Text> = Set(),  // What's above the first header may come back on every page.
}

fn Reader.add_line(edit self, printed: Printed, text: Str) {
  if prose.look_of(printed.chars).is_sentence() {
    @warnings.push(printed.problem("this is counted, though it may be a sentence: {text}"))
  }

  @rooms.follow_cell(printed.cell(:room))
  line = printed.line(@rooms.current, edit @warnings)
  if not @numbers.add(input.number_key(line.number)) {
    fail printed.problem("another line is numbered {line.number} too")
  }

  // It may have been taken for part of the column before, if none reaches its heading.
  if line.description.is_empty() {
    @warnings.push(printed.problem("this is counted as line {line.number}, with no description"))
  }

  is_one_thing = line.quantity == 1 and not line.has_lot_word
  if not is_one_thing and input.may_label_total(line.description) {
    @warnings.push(printed.problem(input.counted_total(line.description)))
  }

  @warn_of_unused_money(printed)
  @costs.add(line.cost)
  @values.add(line.value)
  @lines.push(line)
}

// A column with an unknown heading may hold the deductions, without which the gap would look
// smaller than it is. If no other column shows them, so may one of whole numbers or percentages.
fn Reader.warn_of_unused_money(edit self, printed: Printed) {
  shows_deductions =
    [Field.rate, Field.deduction, Field.value].any(field => printed.layout.has(field))
  for column, cell in printed.layout.ignored_cells(printed.chars) {
    is_figure = figures.read_deduction(cell.trim_suffix("%")) is not none
    if has_money(cell) or (is_figure and not shows_deductions) {
      @unused.warn(column, cell, printed.at, edit @warnings)
    }
  }
}

fn Reader.add_wrapped(edit self, printed: Printed, text: Str) {
  @lines[@lines.size - 1].description += " {text}"
  taken_for = "this is taken for more of the description above"
  if has_money(text) {
    @warnings.push(printed.problem("{taken_for}, so its money isn't counted: {text}"))
  } else if prose.has_letter_word(text) {
    @warnings.push(printed.problem("{taken_for}: {text}"))
  }
}

fn Reader.leave_out(edit self, at: Int, because: Str, text: Str) {
  @warnings.push(Problem { at, message: "{because}, so it's left out: {text}" })
}

// A total may be wider than its column, so it's read as a whole word.
fn Printed.total_under(self, field: Field) -> Amount? {
  words = @layout.words_under(field, @chars)
  figures.read_amount(try words.last())
}

// The figure under ACV is checked, or else the one under RCV, or else the last one.
fn Reader.check_total(edit self, printed: Printed, text: Str) {
  value = printed.total_under(:value)
  cost = printed.total_under(:cost)
  total = value
    else cost
    else text.words().filter_map(word => figures.read_amount(word)).last()
    else return @leave_out(printed.at, "this is taken for a total", text)

  running = if value is none and cost is not none { @costs } else { @values }
  if not running.explains(total) {
    @warnings.push(
      printed.problem("the total {dollars(total)} isn't the sum of the lines above it")
    )
  }
}

// Reads a line of text that's above the first header.
fn Reader.add_letterhead(edit self, header: Header, at: Int, line: Str) {
  (chars, text) = (layout.printed_chars(line), input.tidy(line))
  if labeled_room(text) is some(heading) { @rooms.follow_heading(heading) }
  if has_money(text) and is_valued_line(header, chars) {
    fail Problem { at, message: "this looks like a valued line, but is above the header" }
  }

  if shows_money(header, chars, text) { @leave_out(at, "this is above the header", text) }
  @letterhead.add(text)
}

// One page may have too few rows to show where the columns part, so those with the same header are
// measured together.
fn Reader.layouts(edit self, pages: [Page]) -> Map<Header, Layout> {
  var headers = List<Header>(), tables = List<Table>()
  for header, alike in pages.group_by(page => page.header) {
    rows = alike.flat_map(page => page.texts.filter_map(line => {
      chars = layout.printed_chars(line)
      if @is_valued(header, chars, input.tidy(line)) { some(chars) } else { none }
    }))

    headers.push(header)
    tables.push(Table { at: alike[0].at, layout: header.layout(rows), rows })
  }

  settle_meanings(edit tables, edit @warnings)
  Map.of_pairs(List.filled_by(tables.size, at => (headers[at], tables[at].layout)))
}

// `at` is the line number of the header that they were found from.
fn Reader.check_columns(edit self, columns: Layout, at: Int) {
  if columns.repeated_field() is some(field) {
    fail Problem { at, message: "two columns give the {field.name}. Rename one" }
  }

  if not columns.has(:quantity) { fail Problem { at, message: "there's no QTY column" } }
  for heading in columns.doubtful {
    @warnings.push(Problem { at, message: "{heading} is taken for the heading of one column" })
  }
}

fn Reader.add_page(edit self, page: Page, columns: Layout) {
  var may_be_wrapped = false
  for at, line in page.texts {
    (chars, text) = (layout.printed_chars(line), input.tidy(line))
    printed = Printed { at: page.at + 1 + at, chars, layout: columns }
    kind = @kind_of(page.header, printed, text, may_be_wrapped)
    match kind {
      :line => @add_line(printed, text)
      :wrapped => @add_wrapped(printed, text)
      :room(heading) => {
        @rooms.follow_heading(heading)
        if shows_money(page.header, chars, text) {
          @leave_out(printed.at, "this is taken for a room", text)
        }
      }
      :total => @check_total(printed, text)
      :left_out(because) => @leave_out(printed.at, because, text)
      :other => {}
    }

    may_be_wrapped = kind is :line | :wrapped
  }
}

pub fn read(text: Str, edit warnings: List<Problem>) -> List<Line> {
  texts = text.lines()
  pages = pages_in(texts)
  first = pages.first() else fail Problem {
    message: "no line has the headings LINE, DESCRIPTION, and ACV, RCV or PRICE",
  }

  var reader = Reader {}
  for at, each in texts[..first.at - 1] { reader.add_letterhead(first.header, at + 1, each) }

  layouts = reader.layouts(pages)
  var checked = Set<Header>()
  for page in pages {
    columns = layouts.get(page.header) else panic("each header has a layout")
    if checked.add(page.header) { reader.check_columns(columns, page.at) }
    reader.add_page(page, columns)
  }

  // With no lines, a layout that wasn't understood would pass for a claim that was wholly dropped.
  if reader.lines.is_empty() {
    fail Problem { message: "there are no valued lines below the header" }
  }

  warnings.append(take reader.warnings)
  reader.lines
}
