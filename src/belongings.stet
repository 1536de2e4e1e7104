// The family's spreadsheet of what they lost.
import ./figures { Age, Amount, Quantity, Usd, dollars }
import ./input { Problem, Row, RunningTotal, UnusedColumns }

pub data Item {
  number: Text,
  description: Text,
  quantity: Quantity,
  total: Amount,  // This is for all of its units.
  room: Text = "",
  category: Text = "",
  age: Age? = none,
} where quantity >= 1

// The price of one unit, as it's shown.
pub fn Item.price(self) -> Usd { @total.div(@quantity, :half_up) }

type Field = number | room | name | description | category | quantity | price | total | age | months

fn field_named(heading: Str) -> Field? {
  match input.heading_key(heading) {
    "no" | "number" | "id" | "item no" | "item number" | "item id" | "line" | "line no" => :number
    "room" | "location" | "area" => :room
    "description" | "item description" | "description of item" | "name" | "item name" =>
      :description
    "category" | "cat" => :category
    "qty" | "quantity" | "count" | "units" | "qty lost" | "quantity lost" | "how many" => :quantity
    "price" | "unit price" | "price each" | "each" | "cost" | "unit cost" | "cost each" => :price
    "replacement cost" | "replacement cost each" | "replacement price" | "unit value" => :price
    "total replacement cost" | "replacement total" => :total
    "total" | "total cost" | "total price" | "total value" | "amount" | "amount claimed" => :total
    "age" | "age years" | "age yrs" | "age in years" | "years old" | "item age" => :age
    "item age years" => :age
    "age months" | "age in months" | "item age months" => :months
    else => none
  }
}

// Tells a column of names from one of numbers, or of codes such as LR-1.
fn is_mostly_words(rows: [Row], column: Int) -> Bool {
  filled = rows.filter(row => not row.cell(column).is_empty())
  2 * filled.count(row => not figures.has_digit(row.cell(column))) > filled.size
}

// Returns where each field is, or none if this row isn't the header.
fn find_columns(row: Row, below: [Row]) -> Map<Field, Int>? {
  var fields = row.cells.map(cell => field_named(cell))

  // What a column that's just called "Item" holds depends on the others.
  for at, cell in row.cells {
    if input.heading_key(cell) != "item" { continue }
    fields[at] = if not fields.has(Field.description) {
      Field.description
    } else if fields.has(Field.number) or is_mostly_words(below, at) {
      Field.name
    } else {
      Field.number
    }
  }

  if not fields.has(Field.description) { return none }
  if not fields.has(Field.price) and not fields.has(Field.total) { return none }

  var columns = Map<Field, Int>()
  for at, found in fields {
    field = found else continue
    if columns.has(field) {
      fail row.problem("two columns give the {field.name}. Rename one")
    }

    columns[field] = at
  }

  columns
}

fn amount_in(row: Row, cell: Str) -> Amount {
  figures.read_amount(cell) else fail row.problem("can't read \"{cell}\" as an amount of money")
}

fn description_in(row: Row, columns: Map<Field, Int>) -> Text {
  [Field.name, Field.description]
    .map(field => row.cell(columns.get(field)))
    .filter(cell => not cell.is_empty())
    .join(", ")
}

fn read_item(row: Row, columns: Map<Field, Int>, room: Str, edit warnings: List<Problem>) -> Item {
  description = description_in(row, columns)
  if description.is_empty() { fail row.problem("this item has no description") }

  count = row.cell(columns.get(:quantity))
  quantity: Quantity = if count.is_empty() {
    1
  } else {
    figures.read_quantity(count) else fail row.problem("can't read \"{count}\" as a whole quantity")
  }

  if quantity == 0 { fail row.problem("the quantity is 0") }

  price = row.cell(columns.get(:price))
  printed_total = row.cell(columns.get(:total))
  total: Amount = if not printed_total.is_empty() {
    amount_in(row, printed_total)
  } else if not price.is_empty() {
    product = amount_in(row, price).mul_div(quantity, 1, :down)
      else fail row.problem("this item's total is too large")
    Amount.of(product) else fail row.problem("this item's total is too large")
  } else {
    fail row.problem("this item has no price. Write 0 if none was claimed")
  }

  number = row.cell(columns.get(:number))
  Item {
    number: if not columns.has(:number) {
      "{row.number}"
    } else if number.is_empty() {
      "row {row.number}"
    } else {
      number
    },
    description,
    quantity,
    total,
    room,
    category: input.stated_or_blank(row.cell(columns.get(:category))),
    age: input.age_or_warning(
      row.cell(columns.get(:age)),
      row.cell(columns.get(:months)),
      row.number,
      edit warnings,
    ),
  }
}

fn has_figure(row: Row, columns: Map<Field, Int>, field: Field) -> Bool {
  figures.has_digit(row.cell(columns.get(field)))
}

// Tells "Total" and "Kitchen total" from an item such as "Total Gym", by what else is in the row.
fn is_total_row(row: Row, columns: Map<Field, Int>, room: Str) -> Bool {
  description = description_in(row, columns)
  if description.is_empty() {
    row.cells.any(cell => input.mentions_total(cell))
  } else {
    is_entered = has_figure(row, columns, :number) and has_figure(row, columns, :quantity)
    input.is_total_label(description, if is_entered { "" } else { room })
  }
}

// Whether a row that's taken for a total might be an item after all. An item may have "total loss"
// in its notes and no description, or be a Total Gym in the gym.
fn may_be_item(row: Row, columns: Map<Field, Int>, room: Str) -> Bool {
  label =
    columns.map((_, at) => row.cell(at)).filter(cell => figures.read_amount(cell) is none).join(" ")
  is_counted = has_figure(row, columns, :quantity)
  has_figure(row, columns, :number)
    or not input.is_total_label(label, if is_counted { "" } else { room })
}

// A total is only passed over in silence if it can't be an item, and the items above add up to it.
fn total_warning(row: Row, columns: Map<Field, Int>, room: Str, running: RunningTotal) -> Problem? {
  printed = figures.read_amount(row.cell(columns.get(:total)))
    else figures.read_amount(row.cell(columns.get(:price)))
  if printed is some(total) and not may_be_item(row, columns, room) {
    if running.explains(total) { return none }
    return row.problem("the total {dollars(total)} isn't the sum of the items above it")
  }

  // A word among the numbers may name a thing, even in a row with no money.
  number = row.cell(columns.get(:number))
  is_named = not input.is_unstated(number) and not input.is_total_label(number, room)
  because = "this is taken for a total"
  if is_named { quoting(row, because) } else { left_out(row, columns, because) }
}

type Reading = item | doubtful | total

// Says what to make of a row that reads as an item, but may be a total in other words.
fn reading_of(item: Item, row: Row, columns: Map<Field, Int>, running: RunningTotal) -> Reading {
  labels = [row.cell(columns.get(:number)), row.cell(columns.get(:room)), item.description[..]]
  if not labels.any(label => input.may_label_total(label)) { return :item }

  adds_up = item.total > 0 and running.explains(item.total)
  is_numbered = has_figure(row, columns, :number)
  if has_figure(row, columns, :quantity) {
    if item.quantity == 1 and (is_numbered or not adds_up) { :item } else { :doubtful }
  } else if adds_up and not is_numbered {
    :total
  } else {
    :doubtful
  }
}

// Returns the warning for a row that isn't an item, if it has anything that may be money.
fn left_out(row: Row, columns: Map<Field, Int>, because: Str) -> Problem? {
  has_money = row.cells.any(
    cell => figures.has_money(cell) or figures.read_deduction(cell) is not none
  ) or [Field.price, Field.total].any(field => has_figure(row, columns, field))
  if has_money { quoting(row, because) } else { none }
}

fn quoting(row: Row, because: Str) -> Problem {
  text = row.cells.filter(cell => not cell.is_empty()).join(", ")
  row.problem("{because}, so it's left out: {text}")
}

// A whole number may be a year or a model, so it's only money if its heading suggests that.
fn is_money_under(heading: Str, cell: Str) -> Bool {
  figures.read_deduction(cell) is not none
    and (figures.has_money(cell)
      or input.heading_key(heading)
        .words()
        .any(word => word is "value" | "cost" | "price" | "amount" | "total" | "tax"))
}

fn read_items(
  rows: [Row],
  header: Row,
  columns: Map<Field, Int>,
  edit warnings: List<Problem>,
) -> List<Item> {
  var items = List<Item>(), numbers = Set<Text>(), running = RunningTotal.new(), room = ""
  var unused = UnusedColumns {}, item_rows = List<Row>()
  for row in rows {
    row.check_width(header)
    if is_total_row(row, columns, room) {
      if total_warning(row, columns, room, running) is some(warning) { warnings.push(warning) }
      continue
    }

    // People often name a room only once, on its first item or on a row of its own.
    named_room = row.cell(columns.get(:room))
    if not named_room.is_empty() {
      room = input.stated_or_blank(named_room)
      if row.cells.count(cell => not cell.is_empty()) == 1 {
        if left_out(row, columns, "this is taken for a room") is some(warning) {
          warnings.push(warning)
        }

        continue
      }
    }

    item = read_item(row, columns, room, edit warnings)
    match reading_of(item, row, columns, running) {
      :item => {}
      :doubtful => warnings.push(row.problem(input.counted_total(item.description)))
      :total => {
        warnings.push(
          left_out(row, columns, "this is taken for a total") else panic("an item has money")
        )
        continue
      }
    }

    if not numbers.add(input.number_key(item.number)) {
      fail row.problem("another item is numbered {item.number} too")
    }

    for at, cell in row.cells {
      if columns.any((_, used) => used == at) { continue }
      heading = header.cell(at)
      if input.heading_key(heading).words().has("age") and not input.is_unstated(cell) {
        advice = ". For ages, change \"{heading}\" to Age (Years) or Age (Months)"
        unused.warn(at, cell, row.number, edit warnings, advice)
      } else if is_money_under(heading, cell) {
        unused.warn(at, cell, row.number, edit warnings)
      }
    }

    running.add(item.total)
    items.push(item)
    item_rows.push(row)
  }

  warnings += input.cut_counts(item_rows, columns.get(:quantity))
  items
}

pub fn read(text: Str, edit warnings: List<Problem>) -> List<Item> {
  rows = input.csv_rows(text)
  for at, header in rows {
    columns = find_columns(header, rows[at + 1..]) else continue
    warnings += rows[..at].filter_map(row => left_out(row, columns, "this is above the headings"))
    if not columns.has(:quantity) {
      warnings.push(header.problem("there's no Quantity column, so each item counts as one"))
    }

    items = read_items(rows[at + 1..], header, columns, edit warnings)
    if items.is_empty() { fail header.problem("there are no items below the header") }
    if items.sum(item => item.quantity) > figures.max_quantity {
      fail Problem { message: "the quantities add up to more than a billion" }
    }

    return items
  }

  fail Problem { message: "no row has the headings Description, and Price or Total" }
}
