// Matches the items with the lines, around what the family has confirmed.
import graph
import ./allocation { Allocation }
import ./assignment { Candidate, Gain, Link, Pair, Solution }
import ./belongings { Item }
import ./confirmed { Confirmed }
import ./evidence { Fit }
import ./figures
import ./repeats { Repeats }
import ./valuation { Line }
import ./words

// Pairs that are equally good, and compete for the same units. None of them is linked.
pub data Question { choices: List<Pair> }

pub data Matching {
  links: List<Link>,
  questions: List<Question> = [],
  confirmed: Set<Pair> = Set(),
  strong: Set<Pair> = Set(),  // The matcher's own links that it has little doubt of.
}

// The gain grows steeply, so that one very good match isn't broken up to make two middling ones.
fn gain(fit: Fit, line: Line) -> Gain {
  if line.is_lot() { fit.points + 1 } else { (fit.points - evidence.least_points + 10).pow(3) }
}

fn propose(
  fits: [Fit],
  repeated: Repeats,
  taken: Allocation,
  items: [Item],
  lines: [Line],
) -> Solution {
  repeated.solve(
    List.filled_by(items.size, at => taken.free_of_item(items, at)),
    List.filled_by(lines.size, at => taken.free_on_line(lines, at) else figures.max_quantity),
    fits.map(fit => Candidate { item: fit.item, line: fit.line, gain: gain(fit, lines[fit.line]) }),
  )
}

fn add_all(edit taken: Allocation, links: [Link], items: [Item], lines: [Line]) {
  proved require taken.is_sound(items, lines)
  claim taken.is_sound(items, lines) and taken.links == old taken.links + links

  for link in links {
    if not taken.add(link, items, lines) { panic("links are only made from free units") }
  }
}

// Tied pairs belong to one question if they share an item or a line.
fn group_into_questions(tied: [Pair], item_count: Size) -> List<Question> {
  var groups = graph.UnionFind.new()
  for pair in tied { _ = groups.union(pair.item, item_count + pair.line) }
  labels = groups.labels(item_count)
  tied.group_by(pair => labels[pair.item]).map((_, choices) => Question { choices })
}

fn pairs_of(links: [Link]) -> Set<Pair> { Set.of(links.map(link => link.pair())) }

fn strong_pairs(fits: [Fit], links: [Link], items: [Item], lines: [Line]) -> Set<Pair> {
  linked = pairs_of(links)
  Set.of(
    fits
      .filter(fit => fit.is_strong)
      .map(fit => Pair { item: fit.item, line: fit.line })
      .filter(pair => linked.has(pair))
      .filter(
        pair => not words.numbers_disagree(
          items[pair.item].description,
          lines[pair.line].description,
        )
      )
  )
}

// Links the best of `fits`, and returns the pairs that are tied.
fn settle(
  edit taken: Allocation,
  fits: [Fit],
  repeated: Repeats,
  items: [Item],
  lines: [Line],
  settled: Confirmed,
) -> List<Pair> {
  proved require taken.is_sound(items, lines) and honors(taken.links, settled)
  claim taken.is_sound(items, lines) and honors(taken.links, settled)

  best =
    propose(fits.filter(fit => settled.is_open(fit.item, fit.line)), repeated, taken, items, lines)
  if not best.certain.all(link => settled.is_open(link.item, link.line)) {
    panic("only open pairs are proposed")
  }

  add_all(edit taken, best.certain, items, lines)
  best.tied
}

// Every confirmed link is there with its count, and no other link touches what the family settled.
spec fn honors(links: [Link], settled: Confirmed) -> Bool {
  count = settled.links.size
  count <= links.size and links[..count] == settled.links and every at in count..links.size {
    not settled.decided.has(Pair { item: links[at].item, line: links[at].line })
      and not settled.closed_items.has(links[at].item)
      and not settled.closed_lines.has(links[at].line)
  }
}

pub fn match_up(items: [Item], lines: [Line], settled: Confirmed) -> Matching {
  claim allocation.uses_no_unit_twice(result.links, items, lines)
  claim honors(result.links, settled)

  var taken = Allocation.new(items, lines)
  add_all(edit taken, settled.links, items, lines)

  fits = evidence.fits(items, lines)
  repeated = Repeats.new(items, lines, settled)
  counted = fits.filter(fit => not lines[fit.line].is_lot())
  var tied = settle(edit taken, counted, repeated, items, lines, settled)

  // A lot has room for anything, and would hide a reduced count by taking in the rest. So it's only
  // offered the items for which no counted line was found.
  in_question = Set.of(tied.map(pair => pair.item))
  lumped = fits.filter(fit => {
    lines[fit.line].is_lot() and taken.item_used[fit.item] == 0 and not in_question.has(fit.item)
  })

  tied += settle(edit taken, lumped, repeated, items, lines, settled)

  Matching {
    questions: group_into_questions(tied, items.size),
    confirmed: pairs_of(settled.links),
    strong: strong_pairs(fits, taken.links, items, lines),
    links: taken.links,
  }
}
