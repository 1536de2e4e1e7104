// Finds the columns of a fixed-width valuation, from its header and the rows below that.
import ./input

pub type Field =
  | number
  | room
  | description
  | category
  | quantity
  | unit
  | price
  | tax
  | cost
  | age
  | months
  | rate
  | deduction
  | value
  | ignored

fn field_named(heading: Str) -> Field? {
  match input.heading_key(heading) {
    "line" | "ln" | "no" | "num" | "ref" | "seq" | "item" | "line no" | "item no" => :number
    "room" | "location" | "loc" | "area" => :room
    "description" | "desc" | "item description" | "description of item" => :description
    "category" | "cat" | "class" => :category
    "qty" | "quantity" | "count" => :quantity
    "unit" | "uom" | "um" => :unit
    "price" | "each" | "unit price" | "unit cost" | "price each" => :price
    "tax" | "sales tax" => :tax
    "rcv" | "total" | "total rcv" | "replacement" | "replacement cost" | "repl cost" => :cost
    "age" | "age yrs" | "age years" | "age life" | "age life yrs" | "age life years" => :age
    "age mo" | "age mos" | "age months" | "age life mo" | "age life mos" | "age life months" =>
      :months
    "age in yrs" | "age in years" => :age
    "age in mo" | "age in mos" | "age in months" => :months
    "pct" | "rate" | "dep pct" | "depr pct" | "deprec pct" => :rate
    "dep" | "depr" | "deprec" | "depreciation" | "dep amt" | "depr amt" | "deduction" => :deduction
    "acv" | "net" | "value" | "cash value" | "actual cash value" => :value
    "cond" | "condition" | "life" | "notes" => :ignored
    else => none
  }
}

// A word that changes what the heading beside it means, as in "RCV EA", "EXT PRICE" or "% DEP".
type Qualifier = for_one | for_all | percent

fn qualifier_named(word: Str) -> Qualifier? {
  match input.heading_key(word) {
    "ea" | "each" | "unit" | "per" => :for_one
    "total" | "ext" | "extended" => :for_all
    "pct" | "rate" => :percent
    else => none
  }
}

// Returns none unless the field is money.
table qualified(field: Field, qualifier: Qualifier) -> Field? {
  :price or :cost              | :for_one => :price
  :price or :cost              | :for_all => :cost
  :deduction                   | :percent => :rate
  :deduction                   | :for_all => :deduction
  :tax                         | :for_all => :tax
  :value                       | :for_all => :value
  :price or :cost              | _        => :ignored
  :tax or :deduction or :value | _        => :ignored
  _                            | _        => none
}

// Positions count characters, so that an accent doesn't shift the columns after it.
data Span { start: Int, end: Int }

fn Span.overlaps(self, other: Span) -> Bool { @start < other.end and other.start < @end }

fn word_spans(chars: [Char]) -> List<Span> {
  var spans = List<Span>()
  for at, c in chars {
    if c == ' ' { continue }
    if at > 0 and chars[at - 1] != ' ' {
      spans[spans.size - 1].end = at + 1
    } else {
      spans.push(Span { start: at, end: at + 1 })
    }
  }

  spans
}

// A line may stop short of its last columns, which are then blank.
fn text_between(chars: [Char], start: Int, end: Int) -> Text {
  var text = ""
  for at in start..min(end, chars.size) { text.push_char(chars[at]) }
  input.tidy(text)
}

// Returns a line's characters where a printer would put them.
pub fn printed_chars(line: Str) -> List<Char> {
  var chars = List<Char>()
  for c in line.chars {
    match c {
      '\u{c}' => {}
      '\t' => chars.grow_by(8 - chars.size % 8, ' ')
      '\u{a0}' => chars.push(' ')
      else => chars.push(c)
    }
  }

  chars
}

data Heading { field: Field, span: Span, text: Text }

// The headings as they're printed. These tell a page's rows apart, since its columns are only found
// from the rows that are lines. What a figure means is for the page's Layout to say.
pub type Header { headings: List<Heading> }

// Returns the longest known heading that these words begin with, and how many words it has.
fn first_heading(chars: [Char], words: [Span]) -> (Heading, Int) {
  for count in reverse 1..=min(words.size, 3) {
    is_one_phrase = every at in 1..count { words[at].start == words[at - 1].end + 1 }
    span = Span { start: words[0].start, end: words[count - 1].end }
    text = text_between(chars, span.start, span.end)
    if is_one_phrase and field_named(text) is some(field) {
      return (Heading { field, span, text }, count)
    }
  }

  span = words[0]
  (Heading { field: :ignored, span, text: text_between(chars, span.start, span.end) }, 1)
}

// Returns none unless the line has headings for a number, a description and some money.
pub fn Header.read(chars: [Char]) -> Header? {
  words = word_spans(chars)
  var headings = List<Heading>(), at = 0
  while at < words.size {
    (heading, count) = first_heading(chars, words[at..])
    headings.push(heading)
    at += count
  }

  header = Header { headings }
  has_money = header.has(:price) or header.has(:cost) or header.has(:value)
  if header.has(:number) and header.has(:description) and has_money { header } else { none }
}

pub fn Header.has(self, field: Field) -> Bool { @headings.any(heading => heading.field == field) }

fn Heading.spans_under(self, chars: [Char]) -> List<Span> {
  word_spans(chars).filter(word => word.overlaps(@span))
}

fn Header.spans_under(self, field: Field, chars: [Char]) -> List<Span> {
  heading = @headings.first_where(each => each.field == field) else return []
  heading.spans_under(chars)
}

// Returns the words that stand under a field's heading, even in part. This needs no column edges,
// so it can tell the rows that those are found from.
pub fn Header.words_under(self, field: Field, chars: [Char]) -> List<Text> {
  @spans_under(field, chars).map(word => text_between(chars, word.start, word.end))
}

// The same, for just the words that are more than a space from the one before.
pub fn Header.lone_words_under(self, field: Field, chars: [Char]) -> List<Text> {
  @spans_under(field, chars)
    .filter(word => word.start < 2 or chars[word.start - 2] == ' ')
    .map(word => text_between(chars, word.start, word.end))
}

pub fn Header.has_first_figure_under(self, field: Field, chars: [Char]) -> Bool {
  at = chars.find_where(c => c.is_digit()) else return false
  @spans_under(field, chars).any(word => word.start <= at < word.end)
}

// Text runs on past the end of its heading, and numbers begin before theirs. So two columns part
// at the widest strip between their headings that's blank in every row. Returns where that ends.
fn gutter_end(left: Span, right: Span, is_inked: [Bool]) -> Int? {
  var best: Int? = none, best_width = 1, width = 0
  for at in left.end..right.start {
    width = if is_inked[at] { 0 } else { width + 1 }
    if width >= best_width {
      best = at + 1
      best_width = width
    }
  }

  best
}

// Returns the heading that two make together, if one qualifies the other and they're a space apart.
// They head two columns if a row has a word under each.
fn joined(left: Heading, right: Heading, rows: [List<Char>]) -> Heading? {
  if right.span.start != left.span.end + 1 { return none }
  field = try (meaning(left, right) else meaning(right, left))
  has_both = rows.any(row => {
    words = word_spans(row)
    words.find_where(word => word.overlaps(left.span)) is some(at)
      and words[at + 1..].any(word => word.overlaps(right.span))
  })

  if has_both { return none }
  span = Span { start: left.span.start, end: right.span.end }
  Heading { field, span, text: "{left.text} {right.text}" }
}

fn meaning(noun: Heading, other: Heading) -> Field? {
  qualified(noun.field, try qualifier_named(other.text))
}

pub type Column { pub readonly field: Field, pub readonly heading: Text, start: Int, span: Span }

pub type Layout {
  header: Header,
  pub readonly columns: List<Column>,

  // Headings such as TOTAL TAX, which might also be two, with one of their columns left blank.
  pub readonly doubtful: List<Text>,
}

pub fn Header.layout(self, rows: [List<Char>]) -> Layout {
  var headings = List<Heading>(), doubtful = List<Text>()

  // This goes from the right, so that the EXT in "PRICE EXT PRICE" is read with what follows it.
  for _, heading in reverse @headings {
    if headings.first() is some(right) and joined(heading, right, rows) is some(both) {
      if heading.field != :ignored and right.field != :ignored { doubtful.push(both.text) }
      headings[0] = both
    } else {
      headings.insert(0, heading)
    }
  }

  Layout { header: self, columns: columns_under(headings, rows), doubtful }
}

fn Heading.column_from(self, start: Int) -> Column {
  Column { field: @field, heading: @text, start, span: @span }
}

fn columns_under(headings: [Heading], rows: [List<Char>]) -> List<Column> {
  var is_inked = List.filled(headings[headings.size - 1].span.end, false)
  for row in rows {
    for at, c in row.first_items(is_inked.size) {
      if c != ' ' { is_inked[at] = true }
    }
  }

  var columns: List<Column> = [headings[0].column_from(0)]
  for at in 1..headings.size {
    heading = headings[at]
    gutter = gutter_end(headings[at - 1].span, heading.span, is_inked)

    // An unknown word with no gutter before it is more of the same heading, as in "ACV PAYABLE".
    if gutter is none and heading.field == :ignored {
      columns[columns.size - 1].heading += " {heading.text}"
    } else {
      columns.push(heading.column_from(gutter else heading.span.start))
    }
  }

  columns
}

pub fn Layout.repeated_field(self) -> Field? {
  if @has(:age) and @has(:months) { return :age }
  for field in Field.all {
    if field != :ignored and @columns.count(column => column.field == field) > 1 { return field }
  }

  none
}

pub fn Layout.has(self, field: Field) -> Bool { @columns.any(column => column.field == field) }

pub fn Layout.find(self, field: Field) -> Size? {
  @columns.find_where(column => column.field == field)
}

// Returns this layout with the column at `at` read as another field than its heading names.
pub fn Layout.read_as(take self, at: Size, field: Field) -> Layout {
  var changed = self
  changed.columns[at].field = field
  changed
}

// Like `Header.words_under`, but a heading that has a column to itself means what that's read as.
pub fn Layout.words_under(self, field: Field, chars: [Char]) -> List<Text> {
  heading = @header.headings.first_where(each => {
    (@columns.first_where(column => column.span == each.span)?.field else each.field) == field
  }) else return []

  heading.spans_under(chars).map(word => text_between(chars, word.start, word.end))
}

// A field that the valuation lacks is blank.
pub fn Layout.cell(self, chars: [Char], field: Field) -> Text {
  at = @find(field) else return ""
  @cell_at(chars, at)
}

pub fn Layout.cell_at(self, chars: [Char], at: Size) -> Text {
  text_between(chars, @columns[at].start, @columns.get(at + 1)?.start else chars.size)
}

pub fn Layout.ignored_cells(self, chars: [Char]) -> List<Text> {
  var cells = List<Text>()
  for at, column in @columns {
    if column.field == :ignored { cells.push(@cell_at(chars, at)) }
  }

  cells
}

// Whether a column's edge falls inside a number, so that neither half can be trusted.
pub fn Layout.splits_a_number(self, chars: [Char]) -> Bool {
  @columns.any(column => {
    1 <= column.start < chars.size
      and chars[column.start - 1..column.start + 1].all(c => c is '0'..='9' | ',' | '.')
  })
}
