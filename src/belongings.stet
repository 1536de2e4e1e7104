// The family's spreadsheet of what they lost.
import ./figures { Age, Amount, Quantity, dollars }
import ./input { Problem, Row, RunningTotal }

pub data Item {
  number: Text,
  description: Text,
  quantity: Quantity,
  total: Amount,  // This is for all of its units.
  room: Text = "",
  category: Text = "",
  age: Age? = none,
} where quantity >= 1

type Field = number | room | description | category | quantity | price | total | age

fn field_named(heading: Str) -> Field? {
  match input.heading_key(heading) {
    "no" | "number" | "id" | "item no" | "item number" | "item id" | "line" | "line no" => :number
    "room" | "location" | "area" => :room
    "description" | "item description" | "description of item" | "name" | "item name" =>
      :description
    "category" | "cat" => :category
    "qty" | "quantity" | "count" | "units" | "qty lost" | "quantity lost" | "how many" => :quantity
    "price" | "unit price" | "price each" | "each" | "cost" | "unit cost" | "cost each" => :price
    "replacement cost" | "replacement cost each" | "replacement price" | "unit value" => :price
    "total replacement cost" | "replacement total" => :total
    "total" | "total cost" | "total price" | "total value" | "amount" | "amount claimed" => :total
    "age" | "age years" | "age yrs" | "age in years" | "years old" | "item age" => :age
    else => none
  }
}

// Returns where each field is, or none if this row isn't the header.
fn find_columns(row: Row) -> Map<Field, Int>? {
  var fields = row.cells.map(cell => field_named(cell))

  // A column that's just called "Item" holds the descriptions, unless another one does.
  if row.cells.find_where(cell => input.heading_key(cell) == "item") is some(at) {
    if not fields.has(Field.description) {
      fields[at] = :description
    } else if not fields.has(Field.number) {
      fields[at] = :number
    }
  }

  if not fields.has(Field.description) { return none }
  if not fields.has(Field.price) and not fields.has(Field.total) { return none }

  var columns = Map<Field, Int>()
  for at, found in fields {
    field = found else continue
    if columns.has(field) {
      fail row.problem("two columns give the {field.name}. Rename one")
    }

    columns[field] = at
  }

  columns
}

fn amount_in(row: Row, cell: Str) -> Amount {
  figures.read_amount(cell) else fail row.problem("can't read \"{cell}\" as an amount of money")
}

fn read_item(row: Row, columns: Map<Field, Int>, room: Str, edit warnings: List<Problem>) -> Item {
  description = row.cell(columns.get(:description))
  if description.is_empty() { fail row.problem("this item has no description") }

  count = row.cell(columns.get(:quantity))
  quantity: Quantity = if count.is_empty() {
    1
  } else {
    figures.read_quantity(count) else fail row.problem("can't read \"{count}\" as a whole quantity")
  }

  if quantity == 0 { fail row.problem("the quantity is 0") }

  price = row.cell(columns.get(:price))
  printed_total = row.cell(columns.get(:total))
  total: Amount = if not printed_total.is_empty() {
    amount_in(row, printed_total)
  } else if not price.is_empty() {
    product = amount_in(row, price).mul_div(quantity, 1, :down)
      else fail row.problem("this item's total is too large")
    Amount.of(product) else fail row.problem("this item's total is too large")
  } else {
    fail row.problem("this item has no price. Write 0 if none was claimed")
  }

  number = row.cell(columns.get(:number))
  Item {
    number: if not columns.has(:number) {
      "{row.number}"
    } else if number.is_empty() {
      "row {row.number}"
    } else {
      number
    },
    description,
    quantity,
    total,
    room,
    category: row.cell(columns.get(:category)),
    age: input.age_or_warning(row.cell(columns.get(:age)), row.number, edit warnings),
  }
}

// Tells "Total" and "Kitchen total" from an item such as "Total Gym", by what else is in the row.
fn is_total_row(row: Row, columns: Map<Field, Int>, room: Str) -> Bool {
  description = row.cell(columns.get(:description))
  label = input.heading_key(if description.is_empty() { row.cells.join(" ") } else { description })
  if not label.words().any(word => word is "total" | "totals" | "subtotal") { return false }

  room_key = input.heading_key(room)
  description.is_empty() or label.words().all(word => {
    word is "total" | "totals" | "subtotal" | "sub" | "grand" | "room" | "claim" | "claimed" | "for"
      or room_key.words().has(word)
  })
}

fn read_items(
  rows: [Row],
  header: Row,
  columns: Map<Field, Int>,
  edit warnings: List<Problem>,
) -> List<Item> {
  var items = List<Item>(), numbers = Set<Text>(), running = RunningTotal.new(), room = ""
  for row in rows {
    row.check_width(header)
    if is_total_row(row, columns, room) {
      printed = figures.read_amount(row.cell(columns.get(:total)))
        else figures.read_amount(row.cell(columns.get(:price)))
      if printed is some(total) and not running.explains(total) {
        warnings.push(row.problem("the total {dollars(total)} isn't the sum of the items above it"))
      }

      continue
    }

    // People often name a room only once, on its first item or on a row of its own.
    named_room = row.cell(columns.get(:room))
    if not named_room.is_empty() {
      room = named_room
      if row.cells.count(cell => not cell.is_empty()) == 1 { continue }
    }

    item = read_item(row, columns, room, edit warnings)
    if not numbers.add(input.number_key(item.number)) {
      fail row.problem("another item is numbered {item.number} too")
    }

    running.add(item.total)
    items.push(item)
  }

  items
}

pub fn read(text: Str, edit warnings: List<Problem>) -> List<Item> {
  rows = input.csv_rows(text)
  for at, header in rows {
    columns = find_columns(header) else continue
    if not columns.has(:quantity) {
      warnings.push(header.problem("there's no Quantity column, so each item counts as one"))
    }

    items = read_items(rows[at + 1..], header, columns, edit warnings)
    if items.is_empty() { fail header.problem("there are no items below the header") }
    if items.sum(item => item.quantity) > figures.max_quantity {
      fail Problem { message: "the quantities add up to more than a billion" }
    }

    return items
  }

  fail Problem { message: "no row has the headings Description, and Price or Total" }
}
