// Draws the rows of a file of confirmed pairings, and says what they mean by README.md's table.
import random
import ./assignment { Pair }
import ./belongings { Item }
import ./valuation { Line }

pub type Count = exactly(Int) | blank | lot
pub type Answer = pairing(Pair, Count) | no_line(item: Size) | no_item(line: Size)

pub fn draw(edit rng: random.Rng, items: [Item], lines: [Line]) -> List<Answer> {
  List.filled_by(1 + rng.below(4), _ => {
    pair = Pair { item: rng.below(items.size), line: rng.below(lines.size) }
    match rng.below(7) {
      0 => Answer.no_line(pair.item)
      1 => Answer.no_item(pair.line)
      2 => Answer.pairing(pair, :lot)
      3 | 4 => Answer.pairing(pair, :blank)
      else => Answer.pairing(pair, :exactly(rng.below(3)))
    }
  })
}

pub fn file(answers: [Answer], items: [Item], lines: [Line]) -> Text {
  rows = answers.map(answer => match answer {
    :no_line(item) => "{items[item].number},none,"
    :no_item(line) => "None,{lines[line].number}"
    :pairing(pair, count) => "{items[pair.item].number},{lines[pair.line].number}," + match count {
      :exactly(units) => "{units}"
      :blank => ""
      :lot => "Lot"
    }
  })

  "Item,Line,Quantity\n{rows.join("\n")}\n"
}

// Returns how many units a line holds, or none if it's a lot or the family says that it is.
pub fn capacity(answers: [Answer], lines: [Line], at: Size) -> Int? {
  if answers.any(answer => answer is :pairing(pair, :lot) and pair.line == at) { return none }
  Int(try lines[at].quantity)
}

fn stated(answers: [Answer], counts: fn(Pair) -> Bool) -> Int {
  answers.sum(answer => if answer is :pairing(pair, :exactly(units)) and counts(pair) {
    units
  } else {
    0
  })
}

// Returns the count for each pair that's named, or none if they can't all stand.
pub fn counts(answers: [Answer], items: [Item], lines: [Line]) -> Map<Pair, Int>? {
  var found = Map<Pair, Int>()
  var of_item = List.filled(items.size, 0), on_line = List.filled(lines.size, 0)
  for answer in answers {
    :pairing(pair, count) = answer else continue
    most = capacity(answers, lines, pair.line)
    var units = items[pair.item].quantity - stated(answers, other => other.item == pair.item)
    if most is some(held) {
      units = min(units, held - stated(answers, other => other.line == pair.line))
    }

    if count is :exactly(given) { units = given } else if units < 1 { return none }

    of_item[pair.item] += units
    on_line[pair.line] += units
    if found.has(pair) or of_item[pair.item] > items[pair.item].quantity { return none }
    if most is some(held) and on_line[pair.line] > held { return none }
    found[pair] = units
  }

  found
}

// Whether the family has said anything that leaves the matcher no say in this pair.
pub fn settles(answers: [Answer], pair: Pair) -> Bool {
  answers.any(answer => match answer {
    :pairing(named, _) => named == pair
    :no_line(item) => item == pair.item
    :no_item(line) => line == pair.line
  })
}
