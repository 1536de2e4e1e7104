// Finds deductions for age that the valuation itself, or the family's ages, don't bear out.
import ./assignment { Link }
import ./belongings { Item }
import ./figures { Age, Percent, Usd, Years, dollars }
import ./valuation { Line }
import ./words

// Rates that are this close may differ only by how they were rounded.
const rate_tolerance: Percent = 1

// The part of a line's deduction that's disputed.
pub data Excess { amount: Usd, reason: Text }

fn short<D: Decimal>(number: D) -> Text { number.text().without_trailing_zeros() }

fn rate_of(line: Line) -> Percent {
  require line.cost > 0

  Percent.units(
    line.deduction().units.mul_div(100_00, line.cost.units, :half_up)
      else panic("a deduction is at most the cost")
  )
}

// Returns what the line's deduction has over `fair`, if that's more than rounding explains.
fn excess_over(line: Line, fair: Usd, because: Str) -> Excess? {
  amount = line.deduction() - fair
  if amount <= max(figures.at_rate(line.cost, rate_tolerance), 0.01) { return none }
  Excess {
    amount,
    reason: "{short(rate_of(line))}% ({dollars(line.deduction())}) was taken off, but {because}, which would make it {dollars(fair)}.",
  }
}

fn over_printed_rate(line: Line) -> Excess? {
  rate = try line.printed_rate
  excess_over(line, figures.at_rate(line.cost, rate), "the line itself says {short(rate)}%")
}

// A line for several items is given the benefit of the oldest one's age.
fn over_claimed_age(line: Line, matched: [Item]) -> Excess? {
  if matched.any(item => item.age is none) { return none }
  ours: Years = try matched.filter_map(item => item.age).max()
  theirs: Years = try line.age

  // An age in months is often rounded to a tenth of a year.
  if theirs - ours < 0.1 { return none }
  fair = line.deduction().mul_div(ours.units, theirs.units, :half_up) else panic("ours is less")
  excess_over(
    line,
    fair,
    "that's for an age of {short(theirs)} and the age claimed is {short(ours)}",
  )
}

// A line that can be compared with others of its kind.
data Peer { at: Size, kind: Text, age: Age, rate: Percent }

// Returns the value that all of the items share, if they do.
fn shared_by<T: Equal + Copy + Owned>(items: [Item], value_of: fn(Item) -> T?) -> T? {
  first = value_of(try items.first())
  if items.all(item => value_of(item) == first) { first } else { none }
}

fn kind_of(item: Item) -> Text? {
  if item.category.is_empty() {
    words.head_noun(item.description)
  } else {
    item.category.lower_ascii()
  }
}

fn as_peer(at: Size, line: Line, matched: [Item]) -> Peer? {
  // Below a dollar, rounding to the cent says too little about the rate.
  if line.cost < 1 { return none }
  kind = if line.category.is_empty() {
    try shared_by(matched, kind_of)
  } else {
    line.category.lower_ascii()
  }

  age = try (line.age else shared_by(matched, item => item.age))
  Peer { at, kind, age, rate: rate_of(line) }
}

// Takes peers in order of their rates. The median is used so that one generous line doesn't put
// all of the others in dispute.
fn median_where(peers: [Peer], counts: fn(Peer) -> Bool) -> Peer? {
  chosen = peers.filter(counts)
  if chosen.is_empty() { none } else { chosen[(chosen.size - 1) / 2] }
}

fn over_peer(peer: Peer, usual: Peer, lines: [Line]) -> Excess? {
  (line, other) = (lines[peer.at], lines[usual.at])
  fair = line.cost.mul_div(other.deduction().units, other.cost.units, :half_up)
    else panic("a peer has a cost")
  age = if usual.age == peer.age { "the same age" } else { "older" }
  excess_over(
    line,
    fair,
    "line {other.number} ({other.description}) is the same kind and {age}, at {short(usual.rate)}%",
  )
}

// Returns, for each line, the largest excess that any comparison shows.
pub fn review(items: [Item], lines: [Line], links: [Link]) -> List<Excess?> {
  var matched = List.filled(lines.size, List<Item>())
  for link in links { matched[link.line].push(items[link.item]) }

  var found = List<List<Excess?>>(), peers = List<Peer>()
  for at, line in lines {
    found.push([over_printed_rate(line), over_claimed_age(line, matched[at])])
    if as_peer(at, line, matched[at]) is some(peer) { peers.push(peer) }
  }

  // Rates are rounded, so which of two equal ones is the median can change an amount.
  peers.sort_by(peer => (peer.rate, lines[peer.at].rank()))
  for _, of_kind in peers.group_by(peer => peer.kind) {
    for age, of_age in of_kind.group_by(peer => peer.age) {
      same = median_where(of_kind, peer => peer.age == age)
      older = median_where(of_kind, peer => peer.age > age)
      for usual in [same, older].filter_map(each => each) {
        for peer in of_age { found[peer.at].push(over_peer(peer, usual, lines)) }
      }
    }
  }

  found.map(excesses => largest(excesses.filter_map(each => each)))
}

fn largest(excesses: [Excess]) -> Excess? { excesses.max_by(excess => excess.amount) }
