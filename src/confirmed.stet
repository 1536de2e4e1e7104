// What the family has settled by hand, and the links that come of it.
import ./allocation { Allocation }
import ./assignment { Link, Pair }
import ./belongings { Item }
import ./input { Problem }
import ./valuation { Line }

pub type Count = exactly(Int) | lot | blank

pub type Answer =
  | pairing(Pair, Count)  // A pair that's ruled out has a count of 0.
  | no_line(item: Size)   // The item is on no line, beyond any that are confirmed.
  | no_item(line: Size)

// An answer, with the row of the file that a message about it has to name.
pub data Given { row: Int, answer: Answer }

pub data Confirmed {
  links: List<Link> = [],
  decided: Set<Pair> = Set(),      // These have their final counts, which may be 0.
  closed_items: Set<Int> = Set(),  // These match nothing beyond their links.
  closed_lines: Set<Int> = Set(),
  answers: List<Answer> = [],  // These are in the family's order, for the next worksheet.
}

// Whether the family has left this pair to the matcher.
pub fn Confirmed.is_open(self, item: Size, line: Size) -> Bool {
  not (@decided.has(Pair { item, line }) or @closed_items.has(item) or @closed_lines.has(line))
}

data Pairing { row: Int, pair: Pair, count: Count }

// Returns the most units that a pair could still be given.
fn free_units_of_pair(pair: Pair, taken: Allocation, items: [Item], lines: [Line]) -> Int {
  item_free = taken.free_of_item(items, pair.item)
  min(item_free, taken.free_on_line(lines, pair.line) else item_free)
}

spec fn link_of(pairing: Pairing, units: Int) -> Link {
  Link { item: pairing.pair.item, line: pairing.pair.line, units }
}

fn add_link(edit taken: Allocation, pairing: Pairing, units: Int, items: [Item], lines: [Line]) {
  claim if succeeds {
    taken.links == old taken.links + [link_of(pairing, units)] and units >= 1
  }

  Pair { item, line } = pairing.pair
  if taken.add(Link { item, line, units }, items, lines) { return }

  free = free_units_of_pair(pairing.pair, taken, items, lines)
  short = if free < taken.free_of_item(items, item) {
    "line {lines[line].number}"
  } else {
    "item {items[item].number}"
  }

  advice = if pairing.count is :blank | :lot {
    ". Give each of its pairings a quantity"
  } else {
    ""
  }

  fail Problem {
    at: pairing.row,
    message: "{short} has {free.with_noun("unit", "units")} left, which is too few{advice}",
  }
}

// Whether a link is for this pairing, with the count that it states if it states one.
spec fn is_for(link: Link, pairing: Pairing) -> Bool {
  link.item == pairing.pair.item
    and link.line == pairing.pair.line
    and link.units >= 1
    and if pairing.count is :exactly(stated) { stated == link.units }
}

spec fn has_link(links: [Link], pairing: Pairing) -> Bool {
  any link in links { is_for(link, pairing) }
}

// Turns pairings into links, or fails if they can't all stand.
fn links_for(pairings: [Pairing], items: [Item], lines: [Line]) -> List<Link> {
  claim if succeeds {
    every pairing in pairings {
      if pairing.count is :blank | :lot or (pairing.count is :exactly(units) and units > 0) {
        has_link(result, pairing)
      }
    }
  }

  // So a pair that's only named with a count of 0 has no link.
  claim if succeeds {
    every link in result {
      any pairing in pairings { is_for(link, pairing) }
    }
  }

  var taken = Allocation.new(items, lines)
  for at, pairing in pairings {
    invariant every done in pairings[..at] {
      if done.count is :exactly(units) and units > 0 { has_link(taken.links, done) }
    }

    if pairing.count is :exactly(units) and units > 0 {
      add_link(edit taken, pairing, units, items, lines)
    }
  }

  // A blank count, or "lot", asks for all that the stated ones leave. Blanks don't make way for
  // each other, or the order of the rows would decide whose count was reduced.
  blanks = pairings.filter(pairing => pairing.count is :blank | :lot)
  counts = blanks.map(pairing => free_units_of_pair(pairing.pair, taken, items, lines))
  for at, pairing in blanks {
    invariant every done in blanks[..at] { has_link(taken.links, done) }

    add_link(edit taken, pairing, counts[at], items, lines)
  }

  taken.links
}

// Fails if the answers can't all stand.
pub fn Confirmed.new(given: [Given], items: [Item], lines: [Line]) -> Confirmed {
  // Each pairing has its link, unless it's ruled out, and there's no other link.
  claim if succeeds {
    every each in given {
      if each.answer is :pairing(pair, count)
          and (count is :blank | :lot or (count is :exactly(units) and units > 0)) {
        has_link(result.links, Pairing { row: each.row, pair, count })
      }
    }
  }

  claim if succeeds {
    every link in result.links {
      any each in given {
        each.answer is :pairing(pair, count)
          and is_for(link, Pairing { row: each.row, pair, count })
      }
    }
  }

  // The matcher is told of everything that was settled.
  claim if succeeds {
    every each in given {
      match each.answer {
        :pairing(pair, _) => result.decided.has(pair)
        :no_line(item) => result.closed_items.has(item)
        :no_item(line) => result.closed_lines.has(line)
      }
    }
  }

  var confirmed = Confirmed { answers: given.map(each => each.answer) }, pairings = List<Pairing>()
  for at, each in given {
    invariant every done in given[..at] {
      if done.answer is :pairing(pair, count) {
        pairings.has(Pairing { row: done.row, pair, count })
      }
    }

    invariant every pairing in pairings {
      given.has(Given { row: pairing.row, answer: :pairing(pairing.pair, pairing.count) })
    }

    match each.answer {
      :pairing(pair, count) => {
        confirmed.decided.add(pair)
        pairings.push(Pairing { row: each.row, pair, count })
      }
      :no_line(item) => { confirmed.closed_items.add(item) }
      :no_item(line) => { confirmed.closed_lines.add(line) }
    }
  }

  confirmed.links = links_for(pairings, items, lines)
  confirmed
}
