import random

fn items_in(text: Str) -> List<Item> {
  var warnings = List<Problem>()
  items = read(text, edit warnings)
  expect warnings.is_empty()
  items
}

fn warnings_in(text: Str) -> List<Text> {
  var warnings = List<Problem>()
  _ = read(text, edit warnings)
  warnings.map(warning => warning.message)
}

test "columns are found by their headings, below a title" {
  items = items_in("""
    Our losses
    Qty,Item #,Notes,Description,Room,Unit Price,Age (years),Category
    3,K1,gift,"Pans, steel",Kitchen,$20.50,18 months,Cookware
    """)
  expect items == [
    Item {
      number: "K1",
      description: "Pans, steel",
      quantity: 3,
      total: 61.50,
      room: "Kitchen",
      category: "Cookware",
      age: Age.of(1.5),
    },
  ]
}

test "an item without a number goes by its row" {
  expect items_in("Item,Qty,Price\nSofa,,900\n\nRug,1,80").map(item => item.number) == ["2", "4"]
  expect items_in("Item,Description,Qty,Price\n,Sofa,1,900")[0].number == "row 2"
}

test "among names, a total is told from a thing by the whole description" {
  sheet = "Item,Description,Qty,Total\nTotal Gym,,1,300\nSofa,Total loss,,300\nTotal,,,600"
  expect items_in(sheet).map(item => item.description) == ["Total Gym", "Sofa, Total loss"]
}

test "a row's own total is what was claimed" {
  expect items_in("Item,Qty,Price,Total\nMugs,3,3.33,10.00")[0].total == 10
}

test "a replacement cost is for one unit, unless it's called a total" {
  expect items_in(
    each("Item,Qty,Replacement cost\nMugs,3,4", "Item,Qty,Total replacement cost\nMugs,3,12")
  )[0].total == 12
}

test "a room carries down" {
  items = items_in("Room,Item,Qty,Price\nDen,Sofa,1,9\n,Rug,1,8\nHall\n,Coat,1,7")
  expect items.map(item => item.room) == ["Den", "Den", "Hall"]
}

test "totals are checked, and aren't items" {
  sheet = "Room,Item,Qty,Total\nDen,Total Gym,1,300\n,Den total,,300\nHall,Coat,1,50\n"
  expect items_in(sheet + "GRAND TOTAL,,2,350").map(item => item.description)
    == ["Total Gym", "Coat"]
  expect warnings_in(sheet + ",Total,,351")
    == ["the total $351.00 isn't the sum of the items above it"]
}

test "money above the headings gets a warning, and a title doesn't" {
  expect warnings_in(
    "Fire of 3 May 2026\nPiano,1,900\nA violin worth $2400\nItem,Qty,Price\nRug,1,80"
  )
    == [
      "this is above the headings, so it's left out: Piano, 1, 900",
      "this is above the headings, so it's left out: A violin worth $2400",
    ]
}

test "a row that may be an item isn't passed over as a total, though it adds up" {
  (row, text) = each(
    (",,,1,50,total loss", "1, 50, total loss"),
    (",,,,50,Total", "50, Total"),
    (",,Total Gym,1,50,", "Total Gym, 1, 50"),
    ("2,,Total Gym,,50,", "2, Total Gym, 50"),
    (",,Total,,-50,", "Total, -50"),
  )
  expect warnings_in("No,Room,Item,Qty,Price,Notes\n1,Gym,Mat,1,50,\n{row}")
    == ["this is taken for a total, so it's left out: {text}"]
}

test "a word among the numbers isn't passed over with a total, though it has no money" {
  expect warnings_in("Item,Description,Qty,Price,Notes\n1,Mat,1,50\n2,Rug,1,9\nPiano,,,,total loss")
    == ["this is taken for a total, so it's left out: Piano, total loss"]
}

test "a Total Gym in the gym is an item if it has a number and a count" {
  expect items_in("No,Room,Item,Qty,Price\n1,Gym,Mat,1,50\n2,,Total Gym,1,50").size == 2
}

test "a total in other words isn't claimed a second time" {
  label = each("Total amount claimed", "Living room total", "Total loss", "Sum")
  var warnings = List<Problem>()
  items = read("Item,Qty,Total\nSofa,1,900\nLamp,2,100\n{label},,1000", edit warnings)
  expect items.sum(item => item.total) == 1000
}

test "a total in other words may name the room of the items below it, and a plain one doesn't" {
  (label, room) = each(("Total amount claimed", "Hall"), ("Total", "Den"))
  var warnings = List<Problem>()
  text = "Room,Item,Qty,Total\nDen,Sofa,1,900\nHall,{label},,900\n,Coat,1,50"
  expect read(text, edit warnings).map(item => item.room) == ["Den", room]
}

test "a row that may be a total or an item is counted, with a warning" {
  row = each(",Total Gym,1,50", ",Total Gym,,900", "2,Total Gym,2,900")
  expect warnings_in("No,Item,Qty,Total\n1,Mat,1,50\n{row}")
    == ["this is counted, though it may be a total. If it is, delete it: Total Gym"]
}

test "a thing that was a total loss is no total" {
  expect items_in("Item,Qty,Total\nMat,,50\nRug (total loss),,50").size == 2
}

test "money isn't passed over as a room" {
  expect warnings_in("Room,Item,Qty,Price\nBedroom 2\n,Bed,1,50\nPiano $900")
    == ["this is taken for a room, so it's left out: Piano $900"]
}

test "money under an unknown heading gets one warning" {
  expect warnings_in("Item,Qty,Cost,Replacement value\nSofa,1,$400,$900\nRug,1,$50,$80")
    == ["the column with $900 has an unknown heading, so it isn't used"]
}

test "a whole number is only money under a heading that suggests it" {
  expect warnings_in("Item,Qty,Cost,Year,Value now\nSofa,1,400,2019,900")
    == ["the column with 900 has an unknown heading, so it isn't used"]
}

test "what doesn't stop the reading gets a warning" {
  expect warnings_in("Item,Price,Age\nSofa,9,old\nRug,8,n/a") == [
    "there's no Quantity column, so each item counts as one",
    "can't read the age \"old\", so it isn't used",
  ]
}

test "a row that can't be read is refused, with its number" {
  row = each(
    "2,Rug,1,",
    "2,Rug,1,lots",
    "2,Rug,0,5",
    "2,Rug,1.5,5",
    "2,,1,5",
    "01,Rug,1,5",
    "2,Rug,1,1,200.00",
    "2,Rug,1000000000,1000000000",
  )
  expect items_in("No,Item,Qty,Price\n1,Sofa,1,900\n{row}") fails Problem { at: some(3), .. }
}

test "a sheet needs a clear header and an item" {
  expect items_in(
    each("", "a,b\n1,2", "Item,Qty,Price", "Item,Qty,Price,Cost\nRug,1,2,3")
  ) fails Problem { .. }
}

// Writes columns, each of which begins with its heading, as CSV in a drawn order.
fn in_any_order(edit rng: random.Rng, take columns: List<List<Text>>) -> Text {
  rng.shuffle(edit columns)
  List.filled_by(columns[0].size, at => columns.map(column => column[at]).join(",")).join("\n")
}

// Draws a column of names, codes and blanks. No two rows have the same code.
fn item_column(edit rng: random.Rng, size: Int, tag: Str) -> List<Text> {
  var cells: List<Text> = ["Item"]
  for at in 1..=size {
    cells.push(["{tag}-{at}", "{tag}{"o".repeat(at)}m", ""][rng.below(3)])
  }

  cells
}

fn other_column(heading: Str, size: Int, cell: fn(Int) -> Text) -> List<Text> {
  List.filled_by(size + 1, at => if at == 0 { "{heading}" } else { cell(at) })
}

test "Item holds names beside a column of numbers, or if most of it has no digit" (seed: u64) {
  var rng = random.new(seed)
  (size, has_numbers) = (1 + rng.below(6), each(false, true))
  names = item_column(edit rng, size, "Br")
  filled = names[1..].filter(name => name != "")
  holds_names = has_numbers or filled.count(name => name.ends_with("m")) > filled.size / 2
  details = other_column("Description", size, at => {
    if holds_names and names[at] != "" and rng.chance(0.3) { "" } else { "Oak {at}" }
  })

  var columns: List<List<Text>> = [
    names,
    details,
    other_column("Qty", size, _ => "1"),
    other_column("Price", size, _ => "5"),
  ]
  if has_numbers { columns.push(other_column("Item #", size, at => "{at}0")) }

  items = items_in(in_any_order(edit rng, columns))
  expect items.size == size
  for at in 1..=size {
    Item { number, description, .. } = items[at - 1]
    if holds_names {
      expect number == if has_numbers { "{at}0" } else { "{at + 1}" }
      expect description == "{names[at]}, {details[at]}".trim_prefix(", ").trim_suffix(", ")
    } else {
      expect number == if names[at] == "" { "row {at + 1}" } else { names[at] }
      expect description == details[at]
    }
  }
}

test "no word under Item or Description is lost, unless the file is refused" (seed: u64) {
  var rng = random.new(seed)
  size = 1 + rng.below(4)
  var worded: List<List<Text>> = [item_column(edit rng, size, "Br")]
  if rng.chance(0.3) { worded.push(item_column(edit rng, size, "L")) }
  if rng.chance(0.7) {
    worded.push(other_column("Description", size, at => "Oak {at}"))
  }

  var columns = copy worded
  columns.push(other_column("Qty", size, _ => "1"))
  columns.push(other_column("Price", size, _ => "5"))
  if rng.chance(0.5) { columns.push(other_column("No", size, at => "{at}0")) }

  items = items_in(in_any_order(edit rng, columns)) catch Problem(_) { return }
  expect items.size == size
  for at, item in items {
    expect worded.all(column => "{item.number} {item.description}".contains(column[at + 1]))
  }
}

// Returns the age of an item that has these cells under these headings.
fn age_under(headings: Str, cells: Str) -> Age? {
  items_in("Item,Qty,Price,{headings}\nSofa,1,900,{cells}")[0].age
}

test "an age is the same, however it's split between years and months" (years: u8, months: u8) {
  in_years = each("Age", "Age (Years)", "Item Age (Years)")
  in_months = each("Age (Months)", "Item Age (Months)", "Age in months")
  all = 12 * Int(years) + Int(months)
  (headings, cells) = each(
    ("{in_years},{in_months}", "{years},{months}"),
    ("{in_months},{in_years}", "{months},{years}"),
    ("{in_years},{in_months}", ",{all}"),
    ("{in_years},{in_months}", "{all} months,"),
    ("{in_years},{in_months}", "{months} mo,{years} yrs"),
    ("{in_years},{in_months}", "{all / 2} mo,{all - all / 2}"),
    (in_months, "{all}"),
  )

  expect age_under(headings, cells) == Age.of(figures.Years.units((all * 100 + 6) / 12))
}

test "a dash beside a figure is blank, and an age isn't made of the half that can be read" {
  expect age_under("Age,Age (Months)", each("-,6", "new,6", "0.5,n/a")) == Age.of(0.5)
  expect age_under("Age,Age (Months)", each(",", "-,?")) is none
  (years, months) = each(("old", "6"), ("0", "few"), ("1000000", "12"), ("90000000000000000", "1"))
  var warnings = List<Problem>()
  text = "Item,Qty,Price,Age,Age (Months)\nSofa,1,9,{years},{months}"
  expect read(text, edit warnings)[0].age is none
  expect warnings.map(warning => warning.message)
    == ["can't read the age \"{years}\" and \"{months}\", so it isn't used"]
}

test "a column of ages that isn't used gets one warning, if there's anything in it" (seed: u64) {
  var rng = random.new(seed)
  size = 1 + rng.below(3)
  var columns: List<List<Text>> = [
    other_column("Item", size, _ => "Sofa"),
    other_column("Qty", size, _ => "1"),
    other_column("Price", size, _ => "5"),
    other_column("Age", size, _ => "2"),
    other_column(each("Damage", "Storage"), size, _ => "3"),
  ]

  var filled = List<Text>()
  for heading in ["Approx. age", "AGE (WEEKS)", "Age/condition"] {
    column = other_column(heading, size, _ => ["", "", "-", "3", "2.5", "old"][rng.below(6)])
    if column[1..].any(cell => cell is not "" | "-") { filled.push(heading) }
    columns.push(column)
  }

  warnings = warnings_in(in_any_order(edit rng, columns))
  expect warnings.size == filled.size
  expect filled.all(heading => warnings.any(warning => warning.contains(heading)))
}
