// Shares the valued units among the claimed ones for the greatest total gain, and finds the pairs
// on which equally good ways of doing that disagree. Items and lines are only positions here.
import graph { Graph, Network }

pub data Pair { item: Size, line: Size }
pub data Link { item: Size, line: Size, units: Int }

pub fn Link.pair(self) -> Pair { Pair { item: @item, line: @line } }

const max_gain = 2_000_000
pub type Gain = Int where 1 <= it <= max_gain

// A pair that may be matched, and what each unit of that would be worth.
pub data Candidate { item: Size, line: Size, gain: Gain }

pub data Solution {
  certain: List<Link>,  // Every best assignment has these, with just these counts.
  tied: List<Pair>,     // Two best assignments give these different counts.
  short: Set<Int>,      // Some best assignment leaves these items with units on no line.
  spare: Set<Int>,      // And these lines with units for no item.
  total: Int,           // What each of them gains.
}

// Returns the pairs that any of the best assignments has.
pub fn Solution.possible(self) -> Set<Pair> { Set.of(@certain.map(link => link.pair()) + @tied) }

// Takes the assignments of both as the best. They have to have the same total.
pub fn Solution.joined(self, other: Solution) -> Solution {
  require @total == other.total

  certain = Set.of(@certain).intersection(Set.of(other.certain)).keys()
  agreed = Set.of(certain.map(link => link.pair()))
  Solution {
    certain,
    tied: @possible().union(other.possible()).difference(agreed).keys(),
    short: @short.union(other.short),
    spare: @spare.union(other.spare),
    total: @total,
  }
}

// Calls these pairs tied too.
pub fn Solution.asking(self, pairs: Set<Pair>) -> Solution {
  certain = @certain.filter(link => not pairs.has(link.pair()))
  Solution { ..self, certain, tied: Set.of(@tied).union(pairs).keys() }
}

data Arc { from: Int, to: Int, capacity: Int, cost: Int, least: Int = 0, flow: Int = 0 }

// A way to change the flow on an arc: up if `sign` is 1, or down if it's -1.
data Step { arc: Size, sign: Int, from: Int, to: Int, capacity: Int, cost: Int }

fn network_of(node_count: Size, ends: [(Int, Int)]) -> Network {
  Network.from_edges(node_count, ends)
    else panic("there are fewer than a billion candidates, all between items and lines")
}

// Returns the flow on each arc, or none if that many units can't get through.
fn cheapest_flow(source: Size, sink: Size, arcs: [Arc], units: Int) -> List<u32>? {
  network = network_of(sink + 1, arcs.map(arc => (arc.from, arc.to)))
  capacities = arcs.map(arc => u32(arc.capacity))
  costs = arcs.map(arc => u32(arc.cost))
  flow = network.min_cost_flow(source, sink, capacities, costs, units)
  if flow.total == units { flow.edge_flows } else { none }
}

// Returns the steps by which a cheapest flow can be changed. Their costs are shifted so that none
// is negative and each cycle's is the same. So any other cheapest flow differs by cycles of free
// steps.
fn steps_from(node_count: Size, arcs: [Arc]) -> List<Step> {
  var steps = List<Step>()
  for at, arc in arcs {
    Arc { from, to, capacity, cost, least, flow } = arc
    if flow < capacity {
      steps.push(Step { arc: at, sign: 1, from, to, capacity: capacity - flow, cost })
    }

    if flow > least {
      steps.push(Step {
        arc: at,
        sign: -1,
        from: to,
        to: from,
        capacity: flow - least,
        cost: -cost,
      })
    }
  }

  nodes = List.filled_by(node_count, node => Int(node))
  network = network_of(node_count, steps.map(step => (step.from, step.to)))

  // allow(slow-guard): it looks at each node once, which is less than the search does.
  paths = network.bellman_ford(nodes, steps.map(step => i32(step.cost))) catch _ {
    panic("a cheapest flow leaves no cycle that would make it cheaper")
  }

  potentials = nodes.map(node => paths.cost(node) else panic("every node is a start"))
  for edit step in steps { step.cost += potentials[step.from] - potentials[step.to] }
  steps
}

// Whether there's a step between two nodes, and a way back other than undoing that step.
fn is_on_cycle(steps: Graph, from: Size, to: Size) -> Bool {
  // allow(slow-guard): there's only one start to check.
  steps.reached_along([to], (a, b) => not (a == to and b == from))[from]
}

// One best assignment, as a cheapest flow. Its nodes are the items, the lines, a source and a sink.
// Its arcs are the candidates, each item's way past the lines, each line's way out, and each item's
// way in.
pub type Plan {
  item_count: Size,
  line_count: Size,
  candidate_count: Size,
  arcs: List<Arc>,
  steps: List<Step>,
}

fn Plan.sink(self) -> Size { @item_count + @line_count + 1 }

fn Plan.bypass(self, item: Size) -> Size { @candidate_count + item }

fn Plan.outlet(self, line: Size) -> Size { @candidate_count + @item_count + line }

// `wanted` and `offered` are the free units of each item and each line. No pair may come twice.
pub fn Plan.new(wanted: [Int], offered: [Int], candidates: [Candidate]) -> Plan {
  first_line = wanted.size
  source = first_line + offered.size
  sink = source + 1

  // Every claimed unit flows to the sink, either through a line or, at the full cost, past them.
  var arcs = candidates.map(pair => Arc {
    from: pair.item,
    to: first_line + pair.line,
    capacity: min(wanted[pair.item], offered[pair.line]),
    cost: max_gain - pair.gain,
  })

  for item, units in wanted {
    arcs.push(Arc { from: item, to: sink, capacity: units, cost: max_gain })
  }

  for line, units in offered {
    arcs.push(Arc { from: first_line + line, to: sink, capacity: units, cost: 0 })
  }

  for item, units in wanted {
    arcs.push(Arc { from: source, to: item, capacity: units, cost: 0 })
  }

  flows =
    cheapest_flow(source, sink, arcs, wanted.sum()) else panic("every unit can go past the lines")
  for at, flow in flows { arcs[at].flow = flow }
  steps = steps_from(sink + 1, arcs)
  Plan {
    item_count: wanted.size,
    line_count: offered.size,
    candidate_count: candidates.size,
    arcs,
    steps,
  }
}

// Whether the candidate at this position may be given any units.
pub fn Plan.is_open(self, candidate: Size) -> Bool { @arcs[candidate].capacity > 0 }

pub data Limits {
  barred: List<Size> = [],       // The candidates at these positions get no units.
  whole_items: List<Size> = [],  // These have all of their units matched.
  whole_lines: List<Size> = [],
}

// Returns the best plan that meets these limits and any earlier ones, if there is one. Only the
// units that are in the way are rerouted, which is far quicker than starting again.
pub fn Plan.narrowed(self, limits: Limits) -> Plan? {
  var arcs = copy @arcs
  for at in limits.barred + limits.whole_items.map(item => @bypass(item)) { arcs[at].capacity = 0 }
  for line in limits.whole_lines { arcs[@outlet(line)].least = arcs[@outlet(line)].capacity }

  // An arc that's limited has no steps left, since its flow is now fixed.
  steps = @steps.filter(step => arcs[step.arc].least < arcs[step.arc].capacity)
  var detours = steps.map(step => Arc {
    from: step.from,
    to: step.to,
    capacity: step.capacity,
    cost: step.cost,
  })

  (surplus, shortfall) = (@sink() + 1, @sink() + 2)
  var moved = 0
  for edit arc in arcs {
    change = arc.flow.clamp(arc.least, arc.capacity) - arc.flow
    if change == 0 { continue }
    (over, under) = if change < 0 { (arc.from, arc.to) } else { (arc.to, arc.from) }
    detours.push(Arc { from: surplus, to: over, capacity: change.abs(), cost: 0 })
    detours.push(Arc { from: under, to: shortfall, capacity: change.abs(), cost: 0 })
    arc.flow += change
    moved += change.abs()
  }

  flows = try cheapest_flow(surplus, shortfall, detours, moved)
  for at, step in steps { arcs[step.arc].flow += step.sign * flows[at] }
  Plan { ..self, steps: steps_from(@sink() + 1, arcs), arcs }
}

// Compares all of the assignments that are as good as this one.
pub fn Plan.solution(self) -> Solution {
  sink = @sink()
  free = @steps.filter(step => step.cost == 0)
  steps = network_of(sink + 1, free.map(step => (step.from, step.to))).graph
  components = steps.strongly_connected_components().labels
  var solution = Solution { certain: [], tied: [], short: Set(), spare: Set(), total: 0 }
  for arc in @arcs[..@candidate_count] {
    (item, line) = (arc.from, arc.to - @item_count)
    solution.total += arc.flow * (max_gain - arc.cost)
    if components[arc.from] == components[arc.to] and can_vary(steps, arc.from, arc.to) {
      solution.tied.push(Pair { item, line })
    } else if arc.flow > 0 {
      solution.certain.push(Link { item, line, units: arc.flow })
    }
  }

  for item in 0..@item_count {
    if @arcs[@bypass(item)].flow > 0 or can_step(steps, components, item, sink) {
      solution.short.add(item)
    }
  }

  for line in 0..@line_count {
    outlet = @arcs[@outlet(line)]
    if outlet.flow < outlet.capacity or can_step(steps, components, sink, outlet.from) {
      solution.spare.add(line)
    }
  }

  solution
}

pub fn solve(wanted: [Int], offered: [Int], candidates: [Candidate]) -> Solution {
  Plan.new(wanted, offered, candidates).solution()
}

// Whether a step that can't be undone by itself is on a cycle.
fn can_step(steps: Graph, components: [u32], from: Size, to: Size) -> Bool {
  components[from] == components[to] and steps.successors(from).has(u32(to))
}

// The two nodes have to reach each other. Then a step that goes only one way is on a cycle, and
// the slow search is left for the few that go both ways.
fn can_vary(steps: Graph, from: Size, to: Size) -> Bool {
  can_rise = steps.successors(from).has(u32(to))
  can_fall = steps.successors(to).has(u32(from))
  if can_rise and can_fall {
    is_on_cycle(steps, from, to) or is_on_cycle(steps, to, from)
  } else {
    can_rise or can_fall
  }
}
