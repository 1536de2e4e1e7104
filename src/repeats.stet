// Keeps a line that repeats an item's words from passing that item over.
//
// Such a line may give a unit to an item that lacks one of its words only if the repeated item is
// placed: all of its units are on lines that have those words. No score for a pair can say that,
// since it depends on the other pairs. So the scores decide, and where they'd break the rule, the
// assignment is made again with a remedy for just those items and lines.
import ./assignment { Candidate, Pair, Solution }
import ./belongings { Item }
import ./confirmed { Confirmed }
import ./valuation { Line }
import ./words

// Each of these lines repeats each of these items, and the family has left all those pairs open.
data Repeat { items: List<Size>, lines: List<Size> }

pub type Repeats { item_words: List<List<Text>>, line_words: List<List<Text>>, all: List<Repeat> }

pub fn Repeats.new(items: [Item], lines: [Line], settled: Confirmed) -> Repeats {
  item_words = items.map(item => words.exact(item.description))
  line_words = lines.map(line => words.exact(line.description))
  var by_words = Map<List<Text>, List<Size>>()
  for at, wording in item_words { by_words.get_or_insert(wording, []).push(at) }

  var by_items = Map<List<Size>, List<Size>>()
  for at, wording in line_words {
    if lines[at].is_lot() or wording.size < 2 { continue }
    alike = by_words.get(wording) else continue
    repeated = alike.filter(item => settled.is_open(item, at))
    if not repeated.is_empty() { by_items.get_or_insert(repeated, []).push(at) }
  }

  all = by_items.map((repeated, repeating) => Repeat { items: repeated, lines: repeating })
  Repeats { item_words, line_words, all }
}

fn Repeats.item_lacks_word(self, pair: Pair) -> Bool {
  @line_words[pair.line].any(word => not @item_words[pair.item].has(word))
}

fn Repeats.line_lacks_word(self, pair: Pair) -> Bool {
  @item_words[pair.item].any(word => not @line_words[pair.line].has(word))
}

// What may happen in one or another of the best assignments.
data Outlook {
  unplaced: Set<Int>,  // Items with units on no line, or on one that lacks a word of theirs.
  lending: Set<Int>,   // Lines that give a unit to an item that lacks a word of theirs.
  room: List<Int>,     // Each line's units, less those for items that have its words and more.
  idle: List<Int>,     // Each line's units, less those for any item.
}

fn Repeats.outlook(self, best: Solution, wanted: [Int], offered: [Int]) -> Outlook {
  var outlook = Outlook {
    unplaced: best.short,
    lending: Set(),
    room: copy offered,
    idle: copy offered,
  }

  possible = best.certain.map(link => (Pair { item: link.item, line: link.line }, link.units))
    + best.tied.map(pair => (pair, min(wanted[pair.item], offered[pair.line])))
  for (pair, units) in possible {
    outlook.idle[pair.line] -= units
    item_has_more = @line_lacks_word(pair)
    if item_has_more { outlook.unplaced.add(pair.item) }
    if @item_lacks_word(pair) {
      outlook.lending.add(pair.line)
    } else if item_has_more {
      outlook.room[pair.line] -= units
    }
  }

  outlook
}

type Remedy =
  // The lines are only for items that have all of their words, which compete as usual.
  | close_lines
  // They're filled too, so that none stands idle while its item is on a vaguer line.
  | fill_lines
  // The items are placed, on whichever lines with all of their words fit best. Any item may have
  // the units that are then to spare.
  | place_items
  // The items couldn't be placed after all.
  | fill_lines_for_good

// A remedy only moves down the list, so the search ends. And it only stays as it is if the rule is
// kept, or the lines are closed to every item that could break it.
fn next_remedy(repeat: Repeat, remedy: Remedy?, outlook: Outlook, wanted: [Int]) -> Remedy? {
  is_placed = not repeat.items.any(item => outlook.unplaced.has(item))
  is_kept = is_placed or not repeat.lines.any(line => outlook.lending.has(line))
  spare = repeat.lines.sum(line => outlook.room[line]) - repeat.items.sum(item => wanted[item])
  match remedy {
    none if not is_kept => if spare > 0 { :place_items } else { :close_lines }
    some(:close_lines | :fill_lines) if is_placed => :place_items
    some(:close_lines) if repeat.lines.any(line => outlook.idle[line] > 0) => :fill_lines
    some(:place_items) if not is_kept => :fill_lines_for_good
    else => remedy
  }
}

// This is more than any two pairs gain by their scores, so no price outweighs a remedy.
const bonus = 1_000_000

// Returns the candidates as the remedies leave them. `remedies` has a place for each repeat.
fn Repeats.apply(self, remedies: [Remedy?], candidates: [Candidate]) -> List<Candidate> {
  var closed = Set<Int>(), to_fill = Set<Int>(), to_place = Set<Int>(), unscored = Set<Pair>()
  for at, repeat in @all {
    remedy = remedies[at] else continue
    if remedy == :place_items { to_place.extend(repeat.items) } else { closed.extend(repeat.lines) }
    if remedy is :fill_lines | :fill_lines_for_good { to_fill.extend(repeat.lines) }
    for line in repeat.lines {
      unscored.extend(repeat.items.map(item => Pair { item, line }))
    }
  }

  // A repeat may score too little to be a candidate, as MOUSE does for "mice".
  for pair in candidates {
    unscored.swap_remove(Pair { item: pair.item, line: pair.line })
  }

  added = unscored.map(pair => Candidate { item: pair.item, line: pair.line, gain: 1 })

  var remedied = List<Candidate>()
  for candidate in added + candidates {
    Candidate { item, line, gain } = candidate
    pair = Pair { item, line }
    if closed.has(line) and @item_lacks_word(pair) { continue }
    is_favored = if to_place.has(item) { not @line_lacks_word(pair) } else { to_fill.has(line) }
    remedied.push(Candidate { item, line, gain: if is_favored { gain + bonus } else { gain } })
  }

  remedied
}

// Like `assignment.solve`, but none of its best assignments passes a repeated item over.
pub fn Repeats.solve(self, wanted: [Int], offered: [Int], candidates: [Candidate]) -> Solution {
  require candidates.all(candidate => 2 * candidate.gain < bonus)

  var best = assignment.solve(wanted, offered, candidates)
  var remedies = List<Remedy?>.filled(@all.size, none)
  loop {
    outlook = @outlook(best, wanted, offered)
    next = List.filled_by(@all.size, at => next_remedy(@all[at], remedies[at], outlook, wanted))
    if next == remedies { return best }
    remedies = next
    best = assignment.solve(wanted, offered, @apply(remedies, candidates))
  }
}
