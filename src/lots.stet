// What makes a line a lot, which has no count and may stand for any number of things.
//
// A line is a lot if its quantity is printed so, if the family answers that it is, or if it's a
// line of one with a word such as MISC, unless that's the family's own name for one thing.
import ./belongings { Item }
import ./confirmed { Answer }
import ./figures
import ./input
import ./valuation { Line }
import ./words

// Whether a line's quantity is one such as 1 LOT, or a measure such as 12.5 SF, since neither
// counts belongings. `cell` is what's under QTY, and `unit_cell` what's under UNIT.
pub fn is_printed_as_lot(cell: Str, unit_cell: Str) -> Bool {
  number = figures.without_unit(cell)
  unit = "{cell.trim_prefix(number)} {unit_cell}".trim().lower_ascii()
  is_measure = number.has('.')
    and figures.read_quantity(cell) is none
    and figures.read_amount(number) is not none
  unit is "lot" | "lots" | "ls" | "grp" or is_measure
}

pub fn has_lot_word(description: Str) -> Bool {
  input.heading_key(description)
    .words()
    .any(
      word => word is "lot" | "misc" | "miscellaneous" | "asst" | "asstd" | "assorted" | "various"
    )
}

fn is_one_with_lot_word(line: Line) -> Bool { line.quantity == 1 and line.has_lot_word }

// Returns the valuation's lines, without the counts of those that turn out to be lots.
pub fn decide(take valued: List<Line>, items: [Item], answers: [Answer]) -> List<Line> {
  var claimed_units = Map<List<Text>, Int>()
  for item in items {
    claimed_units.get_or_insert(words.exact(item.description), 0) += item.quantity
  }

  var answered = Set<Size>()
  for answer in answers {
    if answer is :pairing(pair, :lot) { answered.add(pair.line) }
  }

  var lines = valued
  for at, edit line in lines {
    is_lot_by_word =
      is_one_with_lot_word(line) and claimed_units.get(words.exact(line.description)) != 1
    if is_lot_by_word or answered.has(at) { line.quantity = none }
  }

  lines
}

// Whether a line that `decide` returned would have been a lot, but for this item.
pub fn is_counted_for(line: Line, item: Item) -> Bool {
  is_one_with_lot_word(line) and words.exact(line.description) == words.exact(item.description)
}
