// Shares the valued units among the claimed ones for the greatest total gain, and finds the pairs
// on which equally good ways of doing that disagree. Items and lines are only positions here.
import graph { Graph, Network }

pub data Pair { item: Size, line: Size }
pub data Link { item: Size, line: Size, units: Int }

const max_gain = 2_000_000
pub type Gain = Int where 1 <= it <= max_gain

// A pair that may be matched, and what each unit of that would be worth.
pub data Candidate { item: Size, line: Size, gain: Gain }

pub data Solution {
  certain: List<Link>,  // Every best assignment has these, with just these counts.
  tied: List<Pair>,     // Two best assignments give these different counts.
  short: Set<Int>,      // Some best assignment leaves these items with units on no line.
  spare: Set<Int>,      // And these lines with units for no item.
  total: Int,           // What each of them gains.
}

data Arc { from: Int, to: Int, capacity: Int, cost: Int }

fn network_of(node_count: Size, arcs: [Arc]) -> Network {
  Network.from_edges(node_count, arcs.map(arc => (arc.from, arc.to)))
    else panic("there are fewer than a billion candidates, all between items and lines")
}

// Returns the steps by which a cheapest flow can be rerouted without making it dearer. Any other
// cheapest flow differs from this one by cycles of those steps.
fn free_steps(node_count: Size, arcs: [Arc], flows: [u32]) -> Graph {
  var residual = List<Arc>()
  for at, arc in arcs {
    flow = Int(flows[at])
    if flow < arc.capacity { residual.push(Arc { ..arc, capacity: arc.capacity - flow }) }
    if flow > 0 {
      residual.push(Arc { from: arc.to, to: arc.from, capacity: flow, cost: -arc.cost })
    }
  }

  nodes = List.filled_by(node_count, node => Int(node))
  costs = residual.map(arc => i32(arc.cost))

  // allow(slow-guard): it looks at each node once, which is less than the search does.
  paths = network_of(node_count, residual).bellman_ford(nodes, costs) catch _ {
    panic("a cheapest flow leaves no cycle that would make it cheaper")
  }

  potentials = nodes.map(node => paths.cost(node) else panic("every node is a start"))

  tight = residual.filter(arc => potentials[arc.from] + arc.cost == potentials[arc.to])
  network_of(node_count, tight).graph
}

// Whether there's a step between two nodes, and a way back other than undoing that step.
fn is_on_cycle(steps: Graph, from: Size, to: Size) -> Bool {
  // allow(slow-guard): there's only one start to check.
  steps.reached_along([to], (a, b) => not (a == to and b == from))[from]
}

// `wanted` and `offered` are the free units of each item and each line. No pair may come twice.
pub fn solve(wanted: [Int], offered: [Int], candidates: [Candidate]) -> Solution {
  first_line = wanted.size
  source = first_line + offered.size
  sink = source + 1

  // Every claimed unit flows to the sink, either through a line or, at the full cost, past them.
  var arcs = candidates.map(pair => Arc {
    from: pair.item,
    to: first_line + pair.line,
    capacity: min(wanted[pair.item], offered[pair.line]),
    cost: max_gain - pair.gain,
  })

  var bypasses = List<Size>()
  for item, units in wanted {
    arcs.push(Arc { from: source, to: item, capacity: units, cost: 0 })
    bypasses.push(arcs.size)
    arcs.push(Arc { from: item, to: sink, capacity: units, cost: max_gain })
  }

  var outlets = List<Size>()
  for line, units in offered {
    outlets.push(arcs.size)
    arcs.push(Arc { from: first_line + line, to: sink, capacity: units, cost: 0 })
  }

  capacities = arcs.map(arc => u32(arc.capacity))
  costs = arcs.map(arc => u32(arc.cost))
  flow = network_of(sink + 1, arcs).min_cost_flow(source, sink, capacities, costs, wanted.sum())

  steps = free_steps(sink + 1, arcs, flow.edge_flows)
  components = steps.strongly_connected_components()
  var solution = Solution { certain: [], tied: [], short: Set(), spare: Set(), total: 0 }
  for at, pair in candidates {
    (from, to) = (pair.item, first_line + pair.line)
    units = Int(flow.edge_flows[at])
    solution.total += units * pair.gain
    if components.labels[from] == components.labels[to] and can_vary(steps, from, to) {
      solution.tied.push(Pair { item: pair.item, line: pair.line })
    } else if units > 0 {
      solution.certain.push(Link { item: pair.item, line: pair.line, units })
    }
  }

  for item, bypass in bypasses {
    if flow.edge_flows[bypass] > 0 or can_step(steps, components.labels, item, sink) {
      solution.short.add(item)
    }
  }

  for line, outlet in outlets {
    is_full = flow.edge_flows[outlet] == offered[line]
    if not is_full or can_step(steps, components.labels, sink, first_line + line) {
      solution.spare.add(line)
    }
  }

  solution
}

// Whether a step that can't be undone by itself is on a cycle.
fn can_step(steps: Graph, components: [u32], from: Size, to: Size) -> Bool {
  components[from] == components[to] and steps.successors(from).has(u32(to))
}

// The two nodes have to reach each other. Then a step that goes only one way is on a cycle, and
// the slow search is left for the few that go both ways.
fn can_vary(steps: Graph, from: Size, to: Size) -> Bool {
  can_rise = steps.successors(from).has(u32(to))
  can_fall = steps.successors(to).has(u32(from))
  if can_rise and can_fall {
    is_on_cycle(steps, from, to) or is_on_cycle(steps, to, from)
  } else {
    can_rise or can_fall
  }
}
