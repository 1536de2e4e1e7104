// Reads a dispute sheet back, as the family would.
import csv
import ./figures { Usd }

pub data Finding {
  label: Text,
  item: Text,
  line: Text,
  claimed_as: Text,
  units: Int?,
  claimed: Usd,
  allowed: Usd,
  basis: Text,
  note: Text,
}

fn money(cell: Str) -> Usd { Usd.read(cell) else panic("every row has amounts") }

// Leaves out the headings and the total.
pub fn read(sheet: Str) -> List<Finding> {
  rows = csv.rows(sheet, ',')
  rows[1..rows.size - 1].map(cells => Finding {
    label: cells[0],
    item: cells[1],
    line: cells[2],
    claimed_as: cells[4],
    units: cells[6].to_int(),
    claimed: money(cells[7]),
    allowed: money(cells[8]),
    basis: cells[10],
    note: cells[11],
  })
}

// Returns the numbers that a note such as "Question 1: is this item 3 or 4?" asks about.
pub fn Finding.choices(self) -> List<Text> {
  if @label != "Question" { return [] }
  @note.trim_suffix("?").words().list()[5..].filter(word => word != "or").map(word => "{word}")
}

// Whether the item's row asks about the line, or the line's about the item.
pub fn Finding.asks(self, item: Str, line: Str) -> Bool {
  (@item == item and @choices().has(line)) or (@line == line and @choices().has(item))
}
