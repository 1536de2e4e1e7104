// A word such as ASSORTED makes a line of one a lot, unless it's the family's own name for a thing.
import ./belongings { Item }
import ./valuation { Line }
import ./words

// Gives such a line its count back if the items that have just its words come to one unit.
pub fn count_those_claimed_once(items: [Item], edit lines: List<Line>) {
  var claimed_units = Map<List<Text>, Int>()
  for item in items {
    claimed_units.get_or_insert(words.exact(item.description), 0) += item.quantity
  }

  for edit line in lines {
    if line.is_lot_by_word and claimed_units.get(words.exact(line.description)) == 1 {
      line.quantity = 1
    }
  }
}
