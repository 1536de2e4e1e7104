// The family's spreadsheet of what they lost.
import ./figures { Age, Amount, Quantity, Usd, dollars }
import ./input { Problem, Row, RunningTotal, UnusedColumns }

pub data Item {
  number: Text,
  description: Text,
  quantity: Quantity,
  total: Amount,  // This is for all of its units.
  room: Text = "",
  category: Text = "",
  age: Age? = none,
} where quantity >= 1

// The price of one unit, as it's shown.
pub fn Item.price(self) -> Usd { @total.div(@quantity, :half_up) }

type Field = number | room | name | description | category | quantity | price | total | age | months

fn field_named(heading: Str) -> Field? {
  match input.heading_key(heading) {
    "no" | "number" | "id" | "item no" | "item number" | "item id" | "line" | "line no" => :number
    "room" | "location" | "area" => :room
    "description" | "item description" | "description of item" | "name" | "item name" =>
      :description
    "category" | "cat" => :category
    "qty" | "quantity" | "count" | "units" | "qty lost" | "quantity lost" | "how many" => :quantity
    "price" | "unit price" | "price each" | "each" | "cost" | "unit cost" | "cost each" => :price
    "replacement cost" | "replacement cost each" | "replacement price" | "unit value" => :price
    "total replacement cost" | "replacement total" => :total
    "total" | "total cost" | "total price" | "total value" | "amount" | "amount claimed" => :total
    "age" | "age years" | "age yrs" | "age in years" | "years old" | "item age" => :age
    "item age years" => :age
    "age months" | "age in months" | "item age months" => :months
    else => none
  }
}

// Tells a column of names from one of numbers, or of codes such as LR-1.
fn is_mostly_words(rows: [Row], column: Int) -> Bool {
  filled = rows.filter(row => not row.cell(column).is_empty())
  2 * filled.count(row => not figures.has_digit(row.cell(column))) > filled.size
}

// Returns where each field is, or none if this row isn't the header.
fn find_columns(row: Row, below: [Row]) -> Map<Field, Int>? {
  var fields = row.cells.map(cell => field_named(cell))

  // What a column that's just called "Item" holds depends on the others.
  for at, cell in row.cells {
    if input.heading_key(cell) != "item" { continue }
    fields[at] = if not fields.has(Field.description) {
      Field.description
    } else if fields.has(Field.number) or is_mostly_words(below, at) {
      Field.name
    } else {
      Field.number
    }
  }

  if not fields.has(Field.description) { return none }
  if not fields.has(Field.price) and not fields.has(Field.total) { return none }

  var columns = Map<Field, Int>()
  for at, found in fields {
    field = found else continue
    if columns.has(field) {
      fail row.problem("two columns give the {field.name}. Rename one")
    }

    columns[field] = at
  }

  columns
}

// One row of the spreadsheet, with where each field is.
data Written { row: read Row, columns: read Map<Field, Int> }

fn Written.cell(self, field: Field) -> Str { @row.cell(@columns.get(field)) }

fn Written.has_figure(self, field: Field) -> Bool { figures.has_digit(@cell(field)) }

fn Written.has_only(self, field: Field) -> Bool {
  not @cell(field).is_empty() and @row.cells.count(cell => not cell.is_empty()) == 1
}

// Returns all that's under the known headings, apart from amounts.
fn Written.words(self) -> Text {
  cells = @columns.map((_, at) => @row.cell(at))
  cells.filter(cell => figures.read_amount(cell) is none).join(" ")
}

fn Written.amount(self, field: Field) -> Amount {
  cell = @cell(field)
  figures.read_amount(cell) else fail @row.problem("can't read \"{cell}\" as an amount of money")
}

fn Written.number(self) -> Text {
  if not @columns.has(:number) { return "{@row.number}" }
  if @cell(:number).is_empty() { "row {@row.number}" } else { @cell(:number) }
}

fn Written.description(self) -> Text {
  [Field.name, Field.description]
    .map(field => @cell(field))
    .filter(cell => not cell.is_empty())
    .join(", ")
}

fn Written.quantity(self) -> Quantity {
  count = @cell(:quantity)
  if count.is_empty() { return 1 }
  quantity = figures.read_quantity(count)
    else fail @row.problem("can't read \"{count}\" as a whole quantity")
  if quantity == 0 { fail @row.problem("the quantity is 0") }
  quantity
}

fn Written.total(self, quantity: Quantity) -> Amount {
  if not @cell(:total).is_empty() { return @amount(:total) }
  if @cell(:price).is_empty() {
    fail @row.problem("this item has no price. Write 0 if none was claimed")
  }

  product = @amount(:price).mul_div(quantity, 1, :down)
    else fail @row.problem("this item's total is too large")
  Amount.of(product) else fail @row.problem("this item's total is too large")
}

fn Written.item(self, room: Str, edit warnings: List<Problem>) -> Item {
  description = @description()
  if description.is_empty() { fail @row.problem("this item has no description") }
  quantity = @quantity()
  Item {
    number: @number(),
    description,
    quantity,
    total: @total(quantity),
    room,
    category: input.stated_or_blank(@cell(:category)),
    age: input.age_or_warning(@cell(:age), @cell(:months), @row.number, edit warnings),
  }
}

fn Written.may_have_money(self) -> Bool {
  @row.cells.any(cell => figures.has_money(cell) or figures.read_deduction(cell) is not none)
    or @has_figure(:price)
    or @has_figure(:total)
}

// Returns the warning for a row that isn't an item.
fn Written.left_out(self, because: Str) -> Problem {
  text = @row.cells.filter(cell => not cell.is_empty()).join(", ")
  @row.problem("{because}, so it's left out: {text}")
}

// A whole number may be a year or a model, so it's only money if its heading suggests that.
fn is_money_under(heading: Str, cell: Str) -> Bool {
  figures.read_deduction(cell) is not none
    and (figures.has_money(cell)
      or input.heading_key(heading)
        .words()
        .any(word => word is "value" | "cost" | "price" | "amount" | "total" | "tax"))
}

type Role =
  | item
  | item_or_total        // It's counted, with a warning.
  | plain_total(Amount)  // It can't be an item, so it's only checked against the items above.
  | unclear_total        // It's labeled as a total, but may be an item, so it's quoted.
  | empty_total          // It's labeled as a total, and has no money or name to lose.
  | total_in_other_words
  | room

// The whole rule for telling a total from an item. `room` and `running` are from the rows above.
fn Written.role(self, room: Str, running: RunningTotal) -> Role {
  (number, description) = (@cell(:number), @description())
  (is_numbered, is_counted) = (@has_figure(:number), @has_figure(:quantity))

  // "Total" and "Kitchen total" are labels. So is "Total Gym" in the gym, unless it has both a
  // number and a count.
  is_labeled = if description.is_empty() {
    @row.cells.any(cell => input.mentions_total(cell))
  } else {
    input.is_total_label(description, if is_numbered and is_counted { "" } else { room })
  }

  if is_labeled {
    // It may still be that Total Gym, or an item with no description and "total loss" in its notes.
    is_plain =
      not is_numbered and input.is_total_label(@words(), if is_counted { "" } else { room })
    printed = figures.read_amount(@cell(:total)) else figures.read_amount(@cell(:price))
    if is_plain and printed is some(total) { return :plain_total(total) }

    // A word among the numbers may name a thing, even in a row with no money.
    is_named = not input.is_unstated(number) and not input.is_total_label(number, room)
    return if is_named or @may_have_money() { :unclear_total } else { :empty_total }
  }

  if @has_only(:room) { return :room }

  // Any other row that says "total" or "Sum" goes by its figures.
  labels = [number, @cell(:room), description[..]]
  if description.is_empty() or not labels.any(label => input.may_label_total(label)) {
    return :item
  }

  quantity = @quantity()
  amount = @total(quantity)
  looks_like_sum = not is_numbered and amount > 0 and running.explains(amount)
  match (is_counted, looks_like_sum) {
    (false, true) => :total_in_other_words
    (true, false) if quantity == 1 => :item
    else => :item_or_total
  }
}

type Reader {
  header: Row,
  items: List<Item> = [],
  item_rows: List<Row> = [],
  warnings: List<Problem> = [],
  numbers: Set<Text> = Set(),
  running: RunningTotal = RunningTotal.new(),
  room: Text = "",
  unused: UnusedColumns = UnusedColumns {},
}

// People often name a room only once, on its first item or on a row of its own.
fn Reader.follow_room(edit self, written: Written) {
  cell = written.cell(:room)
  if not cell.is_empty() { @room = input.stated_or_blank(cell) }
}

fn Reader.read_item(edit self, written: Written) -> Item {
  @follow_room(written)
  written.item(@room, edit @warnings)
}

fn Reader.warn_of_unused_cells(edit self, written: Written) {
  row = written.row
  for at, cell in row.cells {
    if written.columns.any((_, used) => used == at) { continue }
    heading = @header.cell(at)
    if input.heading_key(heading).words().has("age") and not input.is_unstated(cell) {
      advice = ". For ages, change \"{heading}\" to Age (Years) or Age (Months)"
      @unused.warn(at, cell, row.number, edit @warnings, advice)
    } else if is_money_under(heading, cell) {
      @unused.warn(at, cell, row.number, edit @warnings)
    }
  }
}

fn Reader.add_item(edit self, take item: Item, written: Written) {
  if not @numbers.add(input.number_key(item.number)) {
    fail written.row.problem("another item is numbered {item.number} too")
  }

  @warn_of_unused_cells(written)
  @running.add(item.total)
  @items.push(item)
  @item_rows.push(written.row)
}

fn Reader.add_row(edit self, written: Written) {
  row = written.row
  row.check_width(@header)
  match written.role(@room, @running) {
    :item => @add_item(@read_item(written), written)
    :item_or_total => {
      item = @read_item(written)
      @warnings.push(row.problem(input.counted_total(item.description)))
      @add_item(item, written)
    }
    :plain_total(total) => if not @running.explains(total) {
      @warnings.push(row.problem("the total {dollars(total)} isn't the sum of the items above it"))
    }
    :unclear_total => @warnings.push(written.left_out("this is taken for a total"))
    :total_in_other_words => {
      // Like an item, it may name a room or have an age that can't be read.
      _ = @read_item(written)
      @warnings.push(written.left_out("this is taken for a total"))
    }
    :empty_total => {}
    :room => {
      @follow_room(written)
      if written.may_have_money() { @warnings.push(written.left_out("this is taken for a room")) }
    }
  }
}

fn read_items(
  rows: [Row],
  header: Row,
  columns: Map<Field, Int>,
  edit warnings: List<Problem>,
) -> List<Item> {
  var reader = Reader { header }
  for row in rows { reader.add_row(Written { row, columns }) }
  warnings.append(take reader.warnings)
  warnings += input.cut_counts(reader.item_rows, columns.get(:quantity))
  reader.items
}

pub fn read(text: Str, edit warnings: List<Problem>) -> List<Item> {
  rows = input.csv_rows(text)
  for at, header in rows {
    columns = find_columns(header, rows[at + 1..]) else continue
    for row in rows[..at] {
      above = Written { row, columns }
      if above.may_have_money() { warnings.push(above.left_out("this is above the headings")) }
    }

    if not columns.has(:quantity) {
      warnings.push(header.problem("there's no Quantity column, so each item counts as one"))
    }

    items = read_items(rows[at + 1..], header, columns, edit warnings)
    if items.is_empty() { fail header.problem("there are no items below the header") }
    if items.sum(item => item.quantity) > figures.max_quantity {
      fail Problem { message: "the quantities add up to more than a billion" }
    }

    return items
  }

  fail Problem { message: "no row has the headings Description, and Price or Total" }
}
