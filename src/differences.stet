// Splits the two totals into entries, each of which explains a part of the gap between them.
import ./assignment { Link }
import ./belongings { Item }
import ./deductions { Excess }
import ./figures { Usd }
import ./matching { Matching, Question }
import ./valuation { Line }

// The sheet lists them in this order.
pub table Kind     | label: Str {
  missing          | "Missing"
  reduced_count    | "Reduced count"
  excess_deduction | "Inconsistent age deduction"
  lumped           | "Lumped together"
  lower_price      | "Lower price"
  question         | "Question"
  not_claimed      | "Valued but not claimed"
  higher_price     | "Higher price"
  deduction        | "Other age deduction"
  same_price       | "Same price"
}

pub data Entry {
  kind: Kind,
  item: Size? = none,
  line: Size? = none,
  units: Int? = none,
  question: Size? = none,
  claimed: Usd = 0,
  allowed: Usd = 0,  // This is negative for a deduction.
}

pub fn Entry.difference(self) -> Usd { @claimed - @allowed }

// Money that's yet to be shared out. The last share takes all that's left, so no cent is lost.
data Pot { shares: Int, money: Usd }

fn Pot.is_empty(self) -> Bool { @shares == 0 and @money == 0 }

fn draw(edit pots: List<Pot>, at: Size, shares: Int) -> Usd {
  require at < pots.size, 1 <= shares <= pots[at].shares
  claim pots.size == old pots.size
  claim pots.sum(pot => pot.money) + result == (old pots).sum(pot => pot.money)
  claim every k in 0..pots.size {
    pots[k].money + (if k == at { result } else { 0 }) == (old pots)[k].money
  }

  pot = pots[at]
  drawn =
    pot.money.mul_div(shares, pot.shares, :half_up) else panic("a part fits where the whole did")
  pots[at] = Pot { shares: pot.shares - shares, money: pot.money - drawn }
  drawn
}

// A counted line is shared by units. A lot is shared by the cents that were claimed, and at least
// one, so that it's shared out even among items that have no price.
fn shares_of_line(link: Link, items: [Item], lines: [Line]) -> Int {
  if not lines[link.line].is_lot() { return link.units }
  item = items[link.item]
  cents = item.total.units.mul_div(link.units, item.quantity, :half_up)
    else panic("a part fits where the whole did")
  max(cents, 1)
}

// The order of the shares decides who gets an odd cent, so it mustn't be the order of the rows. An
// item's number may be just its row, so that only tells apart items that are otherwise the same.
fn in_sharing_order(links: [Link], items: [Item], lines: [Line]) -> List<Link> {
  links.sorted_by(link => {
    Item { description, total, quantity, room, category, age, number } = items[link.item]
    (
      (description, total, quantity),
      (room, category, age else 0, age is none),
      number,
      lines[link.line].rank(),
    )
  })
}

fn pots_for_lines(items: [Item], lines: [Line], links: [Link]) -> List<Pot> {
  claim result.size == lines.size and result.sum(pot => pot.money) == lines.sum(line => line.cost)
  claim every at in 0..lines.size { result[at].money == lines[at].cost }

  var linked = List.filled(lines.size, 0)
  for link in links { linked[link.line] += shares_of_line(link, items, lines) }

  var pots = List<Pot>()
  for at, line in lines {
    pots.push(Pot { shares: line.quantity else max(linked[at], 1), money: line.cost })
  }

  pots
}

fn kind_of_link(is_shared: Bool, claimed: Usd, allowed: Usd) -> Kind {
  if is_shared { return :lumped }
  if allowed < claimed {
    :lower_price
  } else if allowed > claimed {
    :higher_price
  } else {
    :same_price
  }
}

// How many links each item and line has, and which question it's in.
data Standing { links: Int = 0, question: Size? = none }

fn standings(
  item_count: Size,
  line_count: Size,
  matching: Matching,
) -> (List<Standing>, List<Standing>) {
  var of_items = List.filled(item_count, Standing {})
  var of_lines = List.filled(line_count, Standing {})
  for link in matching.links {
    of_items[link.item].links += 1
    of_lines[link.line].links += 1
  }

  for at, question in matching.questions {
    for pair in question.choices {
      of_items[pair.item].question = at
      of_lines[pair.line].question = at
    }
  }

  (of_items, of_lines)
}

// Returns an entry for each item that has units on no line.
fn unmatched_items(pots: [Pot], standing: [Standing]) -> List<Entry> {
  claim total_claimed(result) == pots.sum(pot => pot.money) and total_allowed(result) == 0
  claim every at in 0..pots.size { claimed_for(result, at) == pots[at].money }
  claim every line: Int { allowed_for(result, line) == 0 }

  var entries = List<Entry>()
  for at, pot in pots {
    invariant every k in 0..pots.size {
      claimed_for(entries, k) == if k < at { pots[k].money } else { 0 }
    }

    if pot.is_empty() { continue }
    Standing { links, question } = standing[at]
    kind: Kind = if question is not none {
      :question
    } else if links > 0 {
      :reduced_count
    } else {
      :missing
    }

    entries.push(Entry { kind, item: at, units: pot.shares, question, claimed: pot.money })
  }

  entries
}

// Returns an entry for each line that has units for no item.
fn unmatched_lines(lines: [Line], pots: [Pot], standing: [Standing]) -> List<Entry> {
  claim total_claimed(result) == 0 and total_allowed(result) == pots.sum(pot => pot.money)
  claim every at in 0..pots.size { allowed_for(result, at) == pots[at].money }
  claim every item: Int { claimed_for(result, item) == 0 }

  var entries = List<Entry>()
  for at, pot in pots {
    invariant every k in 0..pots.size {
      allowed_for(entries, k) == if k < at { pots[k].money } else { 0 }
    }

    // A line with a quantity of 0 may be empty from the start, and is listed all the same.
    if pot.is_empty() and standing[at].links > 0 { continue }
    question = standing[at].question
    kind: Kind = if question is none { :not_claimed } else { :question }
    units: Int? = if lines[at].is_lot() { none } else { pot.shares }
    entries.push(Entry { kind, line: at, units, question, allowed: pot.money })
  }

  entries
}

fn age_deductions(lines: [Line], excesses: [Excess?]) -> List<Entry> {
  claim total_claimed(result) == 0
  claim total_allowed(result) == lines.sum(line => line.value) - lines.sum(line => line.cost)
  claim every at in 0..lines.size { allowed_for(result, at) == lines[at].value - lines[at].cost }
  claim every item: Int { claimed_for(result, item) == 0 }

  var entries = List<Entry>()
  for at, line in lines {
    invariant every k in 0..lines.size {
      allowed_for(entries, k) == if k < at { lines[k].value - lines[k].cost } else { 0 }
    }

    excess = excesses[at]?.amount else 0
    rest = line.deduction() - excess
    if excess != 0 {
      entries.push(Entry { kind: :excess_deduction, line: at, allowed: -excess })
    }

    if rest != 0 {
      entries.push(Entry { kind: :deduction, line: at, allowed: -rest })
    }
  }

  entries
}

spec fn total_claimed(entries: [Entry]) -> Usd { entries.sum(entry => entry.claimed) }

spec fn total_allowed(entries: [Entry]) -> Usd { entries.sum(entry => entry.allowed) }

spec fn claimed_for(entries: [Entry], item: Int) -> Usd {
  entries.sum(entry => if entry.item == item { entry.claimed } else { 0 })
}

spec fn allowed_for(entries: [Entry], line: Int) -> Usd {
  entries.sum(entry => if entry.line == line { entry.allowed } else { 0 })
}

// `excesses` has a place for each line.
pub fn list(items: [Item], lines: [Line], matching: Matching, excesses: [Excess?]) -> List<Entry> {
  claim total_claimed(result) == items.sum(item => item.total)
  claim total_allowed(result) == lines.sum(line => line.value)

  // The listed differences add up to the gap between the two totals, to the cent.
  claim result.sum(entry => entry.claimed - entry.allowed)
    == items.sum(item => item.total) - lines.sum(line => line.value)

  // No item's money or line's is left out, or listed under another.
  claim every at in 0..items.size { claimed_for(result, at) == items[at].total }
  claim every at in 0..lines.size { allowed_for(result, at) == lines[at].value }

  (item_standing, line_standing) = standings(items.size, lines.size, matching)
  var item_pots = items.map(item => Pot { shares: item.quantity, money: item.total })
  var line_pots = pots_for_lines(items, lines, matching.links)
  var entries = List<Entry>()
  for link in in_sharing_order(matching.links, items, lines) {
    invariant total_claimed(entries) + item_pots.sum(pot => pot.money)
      == items.sum(item => item.total)
    invariant total_allowed(entries) + line_pots.sum(pot => pot.money)
      == lines.sum(line => line.cost)
    invariant item_pots.size == items.size and line_pots.size == lines.size
    invariant every at in 0..items.size {
      claimed_for(entries, at) + item_pots[at].money == items[at].total
    }

    invariant every at in 0..lines.size {
      allowed_for(entries, at) + line_pots[at].money == lines[at].cost
    }

    claimed = draw(edit item_pots, link.item, link.units)
    allowed = draw(edit line_pots, link.line, shares_of_line(link, items, lines))
    is_shared = lines[link.line].is_lot() or line_standing[link.line].links > 1
    kind = kind_of_link(is_shared, claimed, allowed)
    entries.push(Entry {
      kind,
      item: link.item,
      line: link.line,
      units: link.units,
      claimed,
      allowed,
    })
  }

  entries += unmatched_items(item_pots, item_standing)
  entries += unmatched_lines(lines, line_pots, line_standing)
  entries += age_deductions(lines, excesses)
  entries.sort_by(
    entry => (Int(entry.kind), entry.question else 0, entry.line else -1, entry.item else -1)
  )
  entries
}
