// Splits a contest into parts that share no item or line. The ways of keeping each part's repeats
// are then tried apart, and not in every combination with those of the others.
import graph
import ./assignment { Link, Pair, Solution }
import ./ways { Edge, Contest, Repeat }

// A part numbers its items and lines from 0. These lists have their positions in the whole.
data Part {
  items: List<Size> = [],
  lines: List<Size> = [],
  edges: List<Edge> = [],
  repeats: List<Repeat> = [],
}

// Returns a label for each item and then each line, which is the same for those of one part.
fn labels_of(item_count: Size, line_count: Size, edges: [Edge], repeats: [Repeat]) -> List<Size> {
  var groups = graph.UnionFind.new()
  for edge in edges { _ = groups.union(edge.item, item_count + edge.line) }
  for repeat in repeats {
    for item in repeat.items { _ = groups.union(item, item_count + repeat.lines[0]) }
    for line in repeat.lines { _ = groups.union(repeat.items[0], item_count + line) }
  }

  groups.labels(item_count + line_count)
}

fn split(item_count: Size, line_count: Size, edges: [Edge], repeats: [Repeat]) -> List<Part> {
  labels = labels_of(item_count, line_count, edges, repeats)
  var parts = List.filled(labels.size, Part {})
  var item_in_part = List<Size>(), line_in_part = List<Size>()
  for item in 0..item_count {
    edit part = parts[labels[item]]
    item_in_part.push(part.items.size)
    part.items.push(item)
  }

  for line in 0..line_count {
    edit part = parts[labels[item_count + line]]
    line_in_part.push(part.lines.size)
    part.lines.push(line)
  }

  for edge in edges {
    parts[labels[edge.item]].edges.push(Edge {
      ..edge,
      item: item_in_part[edge.item],
      line: line_in_part[edge.line],
    })
  }

  for repeat in repeats {
    parts[labels[repeat.items[0]]].repeats.push(Repeat {
      items: repeat.items.map(item => item_in_part[item]),
      lines: repeat.lines.map(line => line_in_part[line]),
    })
  }

  parts.retain(part => not (part.items.is_empty() and part.lines.is_empty()))
  parts
}

pub fn solve(
  wanted: [Int],
  offered: [Int],
  take edges: List<Edge>,
  repeats: [Repeat],
  max_work: Int,
) -> Solution {
  // An item or a line that the family has wholly matched no longer ties others together.
  edges.retain(edge => wanted[edge.item] > 0 and offered[edge.line] > 0)

  var whole = Solution { certain: [], tied: [], short: Set(), spare: Set(), total: 0 }
  for part in take split(wanted.size, offered.size, edges, repeats) {
    (items, lines) = (take part.items, take part.lines)
    best = Contest.new(
      items.map(at => wanted[at]),
      lines.map(at => offered[at]),
      take part.edges,
      part.repeats,
    ).solve(max_work)
    whole.certain += best.certain.map(link => Link {
      item: items[link.item],
      line: lines[link.line],
      units: link.units,
    })

    whole.tied += best.tied.map(pair => Pair { item: items[pair.item], line: lines[pair.line] })
    whole.short.extend(best.short.map(at => Int(items[at])))
    whole.spare.extend(best.spare.map(at => Int(lines[at])))
    whole.total += best.total
  }

  whole.certain.sort_by(link => (link.item, link.line))
  whole.tied.sort_by(pair => (pair.item, pair.line))
  whole
}
