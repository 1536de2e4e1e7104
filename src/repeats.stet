// Keeps a line that repeats an item's words from passing that item over.
//
// Such a line may give a unit to an item that lacks one of its words only if the repeated item is
// placed: all of its units are on lines that have those words. This module compares the words. The
// scores decide first, and where they may break the rule, `ways` finds the best that keep it.
import ./assignment { Candidate, Solution }
import ./belongings { Item }
import ./confirmed { Confirmed }
import ./parts
import ./valuation { Line }
import ./ways { Edge, Repeat }
import ./words

pub type Repeats { item_words: List<List<Text>>, line_words: List<List<Text>>, all: List<Repeat> }

pub fn Repeats.new(items: [Item], lines: [Line], settled: Confirmed) -> Repeats {
  item_words = items.map(item => words.exact(item.description))
  line_words = lines.map(line => words.exact(line.description))
  var by_words = Map<List<Text>, List<Size>>()
  for at, wording in item_words { by_words.get_or_insert(wording, []).push(at) }

  var by_items = Map<List<Size>, List<Size>>()
  for at, wording in line_words {
    if lines[at].is_lot() or wording.size < 2 { continue }
    alike = by_words.get(wording) else continue
    repeated = alike.filter(item => settled.is_open(item, at))
    if not repeated.is_empty() { by_items.get_or_insert(repeated, []).push(at) }
  }

  // They're searched in this order, which may decide whether the search finishes.
  all = by_items
    .map((repeated, repeating) => Repeat { items: repeated, lines: repeating })
    .sorted_by(repeat => repeat.lines.map(at => lines[at].rank()).sorted())
  Repeats { item_words, line_words, all }
}

fn Repeats.edge(self, candidate: Candidate) -> Edge {
  Candidate { item, line, gain } = candidate
  (ours, theirs) = (@item_words[item], @line_words[line])
  Edge {
    item,
    line,
    gain,
    is_loan: theirs.any(word => not ours.has(word)),
    is_vague: ours.any(word => not theirs.has(word)),
  }
}

// This is some seconds' work, and enough for 3,000 near-alike items.
const usual_work = 20_000_000

// Like `assignment.solve`, but none of its best assignments passes a repeated item over.
pub fn Repeats.solve(
  self,
  wanted: [Int],
  offered: [Int],
  candidates: [Candidate],
  max_work: Int = usual_work,
) -> Solution {
  parts.solve(wanted, offered, candidates.map(candidate => @edge(candidate)), @all, max_work)
}
