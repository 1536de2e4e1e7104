// Finds the best assignments that pass no repeated item over, by trying each way of keeping that
// rule. Items and lines are only positions here.
//
// A repeat is kept if its items are placed, or its lines make no loan. No score for a pair can say
// "or", so where the best assignments may break one, each way is solved and the totals compared.
import ./assignment { Candidate, Gain, Limits, Pair, Plan, Solution }

pub data Edge {
  item: Size,
  line: Size,
  gain: Gain,
  is_loan: Bool,   // The item lacks one of the line's words.
  is_vague: Bool,  // The line lacks one of the item's. An item that's wholly on others is placed.
}

pub fn Edge.pair(self) -> Pair { Pair { item: @item, line: @line } }

// Each of these lines repeats each of these items, and the family has left all those pairs open.
pub data Repeat { items: List<Size>, lines: List<Size> }

// Items that compete for lines. `wanted` and `offered` are the free units of each.
pub type Contest {
  wanted: List<Int>,
  offered: List<Int>,
  edges: List<Edge>,
  repeats: List<Repeat>,
  of_item: List<List<Size>>,  // The positions of each item's edges.
  on_line: List<List<Size>>,
}

pub fn Contest.new(
  wanted: [Int],
  offered: [Int],
  take edges: List<Edge>,
  repeats: [Repeat],
) -> Contest {
  var of_item = List.filled(wanted.size, List<Size>())
  var on_line = List.filled(offered.size, List<Size>())
  for at, edge in edges {
    of_item[edge.item].push(at)
    on_line[edge.line].push(at)
  }

  Contest {
    wanted: copy wanted,
    offered: copy offered,
    edges,
    repeats: copy repeats,
    of_item,
    on_line,
  }
}

fn Contest.plan(self) -> Plan {
  Plan.new(@wanted, @offered, @edges.map(edge => Candidate {
    item: edge.item,
    line: edge.line,
    gain: edge.gain,
  }))
}

// Returns the positions of the edges of a repeat's items.
fn Contest.from_items(self, repeat: Repeat) -> List<Size> {
  repeat.items.flat_map(item => @of_item[item])
}

fn Contest.to_lines(self, repeat: Repeat) -> List<Size> {
  repeat.lines.flat_map(line => @on_line[line])
}

fn Contest.every_repeat(self) -> List<Size> { List.filled_by(@repeats.size, at => Size(at)) }

data Outlook { unplaced: Set<Int>, lending: Set<Int> = Set() }

// Says what follows from matching `pairs`, and leaving the items in `short` with units on no line.
fn Contest.outlook(self, pairs: Set<Pair>, short: Set<Int>) -> Outlook {
  var outlook = Outlook { unplaced: short }
  for edge in @edges {
    if not pairs.has(edge.pair()) { continue }
    if edge.is_vague { outlook.unplaced.add(edge.item) }
    if edge.is_loan { outlook.lending.add(edge.line) }
  }

  outlook
}

fn Outlook.is_unplaced(self, repeat: Repeat) -> Bool {
  repeat.items.any(item => @unplaced.has(item))
}

fn Outlook.is_lent(self, repeat: Repeat) -> Bool { repeat.lines.any(line => @lending.has(line)) }

// Returns those of `repeats` with an item that one of `best` leaves unplaced, and a line that one
// of them lends. With `must_use`, a line with a unit unused counts as lent.
fn Contest.at_risk(self, best: Solution, repeats: [Size], must_use: Bool = false) -> List<Size> {
  var outlook = @outlook(best.possible(), best.short)
  if must_use { outlook.lending.add_all(best.spare) }
  repeats.filter(at => outlook.is_unplaced(@repeats[at]) and outlook.is_lent(@repeats[at]))
}

// To fill lines is to close them to loans, and leave none of their units unused.
type Way = place_items | close_lines | fill_lines

fn Contest.add_limits(self, edit limits: Limits, repeat: Repeat, way: Way) {
  if way == :place_items {
    limits.barred += @from_items(repeat).filter(at => @edges[at].is_vague)
    limits.whole_items += repeat.items
  } else {
    limits.barred += @to_lines(repeat).filter(at => @edges[at].is_loan)
    if way == :fill_lines { limits.whole_lines += repeat.lines }
  }
}

// Often one way covers the other, as it does for an item of one unit, whose own line of one unit is
// the only one with all of its words. Then only the wider one is returned.
fn Contest.ways_for(self, repeat: Repeat, plan: Plan, must_use: Bool) -> List<Way> {
  var homes = Set.of(repeat.lines), takers = Set.of(repeat.items)
  for at in @from_items(repeat) {
    if plan.is_open(at) and not @edges[at].is_vague { homes.add(@edges[at].line) }
  }

  for at in @to_lines(repeat) {
    if plan.is_open(at) and not @edges[at].is_loan { takers.add(@edges[at].item) }
  }

  // Unless their homes have units to spare, placing the items fills the lines. And unless the
  // takers are too many, filling the lines places the items.
  has_spare_units =
    homes.keys().sum(line => @offered[line]) > repeat.items.sum(item => @wanted[item])
  is_crowded = takers.keys().sum(item => @wanted[item]) > repeat.lines.sum(line => @offered[line])
  match (has_spare_units, must_use) {
    (false, false) => [:close_lines]
    (false, true) => [:fill_lines]
    (true, false) => [:close_lines, :place_items]
    (true, true) => if is_crowded { [:fill_lines, :place_items] } else { [:place_items] }
  }
}

type Search {
  contest: read Contest,
  repeats: List<Size>,  // These have to be kept.
  must_use: Bool = false,
  found: Solution? = none,  // The best that keep them, of those that were tried.
  stop_above: Int? = none,  // Any total above this one will do.
  forks_left: Int,          // How many more times a repeat may be tried both ways.
}

type TooManyWays {}

fn Search.try_plan(edit self, plan: Plan) {
  best = plan.solution()

  // A total can only fall as a plan is narrowed. An equal one has to be followed, since it may tie.
  if @found is some(found) and found.total > best.total { return }
  at_risk = @contest.at_risk(best, @repeats, @must_use)
  if not at_risk.is_empty() { return @try_ways(plan, at_risk) }
  @found = if @found is some(found) and found.total == best.total {
    found.joined(best)
  } else {
    best
  }
}

fn Search.try_ways(edit self, plan: Plan, at_risk: [Size]) {
  for limits in @branches(plan, at_risk) {
    if @found is some(found) and @stop_above is some(total) and found.total > total { return }
    @try_plan(plan.narrowed(limits) else continue)
  }
}

// The repeats that have only one way are kept all at once. If there are none, the first of the
// others is tried both ways.
fn Search.branches(edit self, plan: Plan, at_risk: [Size]) -> List<Limits> {
  ways = at_risk.map(at => @contest.ways_for(@contest.repeats[at], plan, @must_use))
  if ways.all(each => each.size > 1) {
    if @forks_left == 0 { fail TooManyWays {} }
    @forks_left -= 1
    return ways[0].map(way => {
      var limits = Limits {}
      @contest.add_limits(edit limits, @contest.repeats[at_risk[0]], way)
      limits
    })
  }

  var limits = Limits {}
  for k, at in at_risk {
    if ways[k] is [only] { @contest.add_limits(edit limits, @contest.repeats[at], only) }
  }

  [limits]
}

// A repeat may score too little to have an edge, as MOUSE does for "mice".
fn Contest.unscored(self, repeat: Repeat) -> List<Edge> {
  scored = Set.of(@to_lines(repeat).map(at => @edges[at].pair()))
  repeat.items
    .flat_map(item => repeat.lines.map(line => Edge {
      item,
      line,
      gain: 1,
      is_loan: false,
      is_vague: false,
    }))
    .filter(edge => not scored.has(edge.pair()))
}

// Returns both pairs of each move that would take a unit of a contested item or line to an unused
// line that scores the same. It leaves out a move only if that's sure to break the rule, so beside
// another tie it may ask one choice too many.
fn Contest.even_moves(self, best: Solution, contested: [Size]) -> Set<Pair> {
  in_question = Set.of(best.tied.map(pair => Int(pair.item)))
  sure = @outlook(Set.of(best.certain.map(link => link.pair())), best.short.difference(in_question))
  placed = Set.of(@repeats.filter(each => sure.is_lent(each)).flat_map(each => each.items))
  closed = Set.of(@repeats.filter(each => sure.is_unplaced(each)).flat_map(each => each.lines))
  unused = @edges
    .filter(edge => {
      best.spare.has(edge.line)
        and not (edge.is_vague and placed.has(edge.item))
        and not (edge.is_loan and closed.has(edge.line))
    })
    .group_by(edge => (edge.item, edge.gain))

  possible = best.possible()
  used = contested
    .flat_map(at => @from_items(@repeats[at]) + @to_lines(@repeats[at]))
    .map(at => @edges[at])
    .filter(edge => possible.has(edge.pair()))

  var pairs = Set<Pair>()
  for key, from in used.group_by(edge => (edge.item, edge.gain)) {
    to = unused.get(key) else continue
    even = Set.of((from + to).map(edge => edge.pair()))
    if even.size > 1 { pairs.add_all(even) }
  }

  pairs
}

// `plan` is the best by the scores alone, and is kept so if edges are added.
fn Contest.try_every_way(edit self, edit plan: Plan, max_forks: Int) -> Solution {
  var contested = List<Size>(), forks_left = max_forks
  var best = plan.solution()

  // Keeping one repeat may put another at risk. Each round adds one or more, so this ends.
  loop {
    at_risk = @at_risk(best, @every_repeat().filter(at => not contested.has(at)))
    if at_risk.is_empty() { break }
    contested += at_risk
    added = at_risk.flat_map(at => @unscored(@repeats[at]))
    if not added.is_empty() {
      self = Contest.new(@wanted, @offered, @edges + added, @repeats)
      plan = @plan()
    }

    // It would keep the rule to leave a line unused, and its item on a vaguer one that scores
    // better. That's no help to the family, so it isn't done for a better total.
    var using = Search { contest: self, repeats: contested, must_use: true, forks_left }
    using.try_ways(plan, contested)
    forks_left = using.forks_left
    best = using.found else panic("each line can go to the items that it repeats")
  }

  if contested.is_empty() { return best }

  // But nor may that settle a tie.
  var free = Search {
    contest: self,
    forks_left,
    repeats: @every_repeat(),
    found: best,
    stop_above: best.total,
  }

  free.try_ways(plan, contested)
  if free.found is some(found) and found.total == best.total { return found }
  best.asking(@even_moves(best, contested))
}

// Closes the line of every repeat that's at risk, and asks about all of its items and lines. Any
// other way of keeping the rule would lend one of those lines, so no tie is settled unasked.
fn Contest.ask_about_repeats(self, take by_scores: Plan) -> Solution {
  var plan = by_scores, closed = List<Size>()
  loop {
    best = plan.solution()
    at_risk = @at_risk(best, @every_repeat())
    if at_risk.is_empty() { return best.asking(@pairs_around(closed, best)) }

    var limits = Limits {}
    for at in at_risk { @add_limits(edit limits, @repeats[at], :close_lines) }
    plan = plan.narrowed(limits) else panic("a line can always be left unused")
    closed += at_risk
  }
}

// Returns the repeats' own pairs, and any others that `best` gives their items and lines.
fn Contest.pairs_around(self, repeats: [Size], best: Solution) -> Set<Pair> {
  possible = best.possible()
  var pairs = Set<Pair>()
  for at in repeats {
    repeat = @repeats[at]
    for item in repeat.items { pairs.extend(repeat.lines.map(line => Pair { item, line })) }
    around = (@from_items(repeat) + @to_lines(repeat)).map(k => @edges[k].pair())
    pairs.extend(around.filter(pair => possible.has(pair)))
  }

  pairs.retain(pair => @wanted[pair.item] > 0 and @offered[pair.line] > 0)
  pairs
}

// The ways can double with each repeat, so the search is held to `max_work`. A fork costs about as
// much as the contest has edges, and a little more.
pub fn Contest.solve(take self, max_work: Int) -> Solution {
  var contest = self, plan = contest.plan()
  contest.try_every_way(edit plan, max_work / (contest.edges.size + 2000)) catch TooManyWays(_) {
    contest.ask_about_repeats(plan)
  }
}
