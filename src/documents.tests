// Draws a claim and a valuation as people send them: with titles, rooms, totals and stray rows.
import random
import ./belongings { Item }
import ./figures { Usd }
import ./valuation { Line }

pub type Role =
  | ordinary(number: Text)  // An item or a line that's written as it should be.
  | stray                   // One that may be out of place, lack something or look like a total.
  | total                   // The sum of the latest rows.
  | furniture               // A title or a heading, with no money.

pub data Row { text: Text, role: Role, money: Usd = 0 }

pub fn text_of(rows: [Row]) -> Text { rows.map(row => "{row.text}\n").join("") }

fn one_of(edit rng: random.Rng, choices: [Str]) -> Text { choices[rng.below(choices.size)] }

fn any_price(edit rng: random.Rng) -> Usd { Usd.units([5000, 5000, 1999, 90000][rng.below(4)]) }

// Adds up the last one or more of the ordinary rows.
fn latest_sum(edit rng: random.Rng, rows: [Row]) -> Usd {
  ordinary = rows.filter(row => row.role is :ordinary(_))
  ordinary.last_items(1 + rng.below(3)).sum(row => row.money)
}

// A stray's money is often just what a total would be, since that's when it's easiest to lose.
fn stray_price(edit rng: random.Rng, above: [Row]) -> Usd {
  sum = latest_sum(edit rng, above)
  if sum > 0 and rng.chance(0.7) { sum } else { any_price(edit rng) }
}

fn written(edit rng: random.Rng, money: Usd) -> Text {
  one_of(edit rng, ["{money}", "${money}", money.text().without_trailing_zeros()])
}

const names: List<Text> = ["Lamp", "Oak table", "Total Gym", "Page turner", "Room divider"]
const stray_names: List<Text> = ["Piano", "", "Total Gym", "Total loss", "Area: rug", "Subtotal tv"]

// In the gym, a Total Gym with no number and no count is the gym's total to any reader.
fn stray_count(edit rng: random.Rng, name: Str) -> Text {
  if name == "Total Gym" { "1" } else { one_of(edit rng, ["1", ""]) }
}

fn claim_stray(edit rng: random.Rng, above: [Row], at: Int) -> Row {
  money = stray_price(edit rng, above)
  name = rng.choice(stray_names) else panic("there are some")
  (count, price) = (stray_count(edit rng, name), written(edit rng, money))
  number = one_of(edit rng, ["", "s{at}"])
  note = one_of(edit rng, ["", "total loss", "Total"])
  Row { text: "{number},,{name},{count},{price},{note}", role: :stray, money }
}

pub fn claim_rows(edit rng: random.Rng, strays: Int) -> List<Row> {
  var rows: List<Row> = [
    Row { text: "Our losses on 3 May,,,,,", role: :furniture },
    Row {
      text: "No,Room,Description,Qty,{one_of(edit rng, ["Price", "Total"])},Notes",
      role: :furniture,
    },
  ]
  for at in 1..=1 + rng.below(5) {
    if rng.chance(0.3) {
      rows.push(Row { text: ",{one_of(edit rng, ["Gym", "Den"])}", role: :furniture })
    }

    money = any_price(edit rng)
    cells = "{at},,{names[rng.below(names.size)]},1,{written(edit rng, money)}"
    rows.push(Row {
      text: "{cells},{one_of(edit rng, ["", "total loss"])}",
      role: :ordinary("{at}"),
      money,
    })

    if rng.chance(0.3) {
      label = one_of(edit rng, [",,Total", "Subtotal,,", ",GRAND TOTAL,"])
      rows.push(Row { text: "{label},,{latest_sum(edit rng, rows)},", role: :total })
    }
  }

  for _ in 0..strays {
    at = rng.below(rows.size + 1)
    rows.insert(at, claim_stray(edit rng, rows[..at], rows.size))
  }

  rows
}

// `columns` is how many columns of money there are: RCV, or ACV too.
fn printed(number: Str, name: Str, count: Str, money: Str, columns: Int) -> Text {
  "{number.pad_end(6)}{name.pad_end(24)}{count.pad_start(5)}{money.pad_start(11).repeat(columns)}"
}

fn valuation_stray(edit rng: random.Rng, above: [Row], at: Int, columns: Int) -> Row {
  money = stray_price(edit rng, above)
  name = rng.choice(stray_names) else panic("there are some")
  count = stray_count(edit rng, name)
  number = one_of(edit rng, ["", "", "9{at}"])
  text = match rng.below(5) {
    0 => printed("", "{name} {count} {money}", "", "", columns)
    else => printed(number, name.upper_ascii(), count, written(edit rng, money), columns)
  }

  Row { text, role: :stray, money }
}

pub fn valuation_rows(edit rng: random.Rng, strays: Int) -> List<Row> {
  columns = 1 + rng.below(2)
  headings =
    printed("LINE", "DESCRIPTION", "QTY", "RCV", 1) + "ACV".pad_start(11).repeat(columns - 1)
  top = [Row { text: "ACME MUTUAL", role: :furniture }, Row { text: headings, role: :furniture }]
  var rows = List<Row>()
  for at in 1..=1 + rng.below(5) {
    if at == 1 or rng.chance(0.2) { rows.extend(top) }
    if rng.chance(0.3) {
      rows.push(Row {
        text: one_of(edit rng, ["ROOM: Gym", "*** DEN ***", "Page 1".pad_start(46)]),
        role: :furniture,
      })
    }

    money = any_price(edit rng)
    name = names[rng.below(names.size)].upper_ascii()
    rows.push(Row {
      text: printed("{at}", name, "1", "{money}", columns),
      role: :ordinary("{at}"),
      money,
    })

    if rng.chance(0.3) {
      label = one_of(edit rng, ["TOTAL", "PAGE TOTAL", "SUBTOTAL"])
      rows.push(Row {
        text: printed("", label, "", "{latest_sum(edit rng, rows)}", columns),
        role: :total,
      })
    }
  }

  for _ in 0..strays {
    at = rng.below(rows.size + 1)
    rows.insert(at, valuation_stray(edit rng, rows[..at], rows.size, columns))
  }

  rows
}

// Returns a label for a total, in words that a reader can't be expected to know.
pub fn total_label(edit rng: random.Rng) -> Text {
  before = one_of(edit rng, ["", "Grand ", "Kitchen ", "Estimated "])
  after = one_of(edit rng, ["", ":", " claimed", " of all rooms", " upstairs"])
  before + one_of(edit rng, ["Total", "totals", "Subtotal", "Sub-total"]) + after
}

// Without `is_numbered`, the items go by their rows.
pub fn claim_file(items: [Item], is_numbered: Bool = true) -> Text {
  var text = "{if is_numbered { "No" } else { "Tag" }},Room,Description,Qty,Total,Age,Category\n"
  for item in items {
    age = item.age.map(years => "{years}") else ""
    text += "{item.number},{item.room},\"{item.description}\",{item.quantity},{item.total},{age}"
    text += ",{item.category}\n"
  }

  text
}

fn fixed_width(cells: [Text]) -> Text { cells.map(cell => cell.pad_end(24)).join("") + "\n" }

pub fn valuation_file(lines: [Line]) -> Text {
  var text = fixed_width(["LINE", "ROOM", "DESCRIPTION", "QTY", "RCV", "AGE", "ACV", "CAT"])
  for line in lines {
    count = line.quantity.map(units => "{units} EA") else "1 LOT"
    age = line.age.map(years => "{years}") else ""
    text += fixed_width([
      line.number,
      line.room,
      line.description,
      count,
      "{line.cost}",
      age,
      "{line.value}",
      line.category,
    ])
  }

  text
}
