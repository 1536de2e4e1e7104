// Scores how well a claimed item fits a valued line.
//
// Points come in coarse steps on purpose. A few cents shouldn't settle which of two items a line
// is for, since the family is only asked when the scores are equal.
import ./belongings { Item }
import ./lots
import ./valuation { Line }
import ./words { Overlap }

// Fewer points than this is no match. Half of the words and the same price are just enough, and so
// are all of the words at any price.
pub const least_points = 50

// With fewer than this, the family is told to check the match.
const strong_points = 75

pub data Fit { item: Size, line: Size, points: Int, is_strong: Bool }

// An item's words, split once for all the lines that it's compared with.
data Wording { description: List<Text>, noun: Text?, category: List<Text> }

fn word_points(shared: Overlap) -> Int {
  5 * shared.of_valued + points_if(shared.has_noun, 15) + points_if(shared.has_every_word, 5)
}

fn points_if(holds: Bool, points: Int) -> Int {
  if holds { points } else { 0 }
}

table points_for_ratio(percent: Int) -> Int {
  90..=100 => 20
  75..=89  => 15
  50..=74  => 8
  25..=49  => 0
  else     => -10
}

fn price_points(item: Item, line: Line, line_quantity: Int) -> Int {
  // These are the two unit prices, each multiplied by both quantities.
  ours = i128(item.total.units) * line_quantity
  theirs = i128((line.cost - line.tax).units) * item.quantity
  if ours == theirs { return 25 }

  // One side may count a set as one, and the other count its pieces.
  if item.total == line.cost - line.tax { return 15 }
  points_for_ratio(Int(min(ours, theirs) * 100 / max(ours, theirs)))
}

// Lacking a room isn't sharing one. But if nothing has a room, every pair gets the points for it,
// so that such files don't need a closer fit to make a match.
fn room_points(ours: [Text], theirs: [Text], has_no_rooms: Bool) -> Int {
  points_if(has_no_rooms or (not ours.is_empty() and words.is_same_room(ours, theirs)), 8)
}

fn counted_points(item: Item, wording: Wording, line: Line, valued: [Text], quantity: Int) -> Int? {
  // A line with more units than the item may be a group that's named only by its category.
  shared = words.overlap(wording.description, wording.noun, valued) else {
    if quantity <= item.quantity { return none }
    try words.overlap(wording.category, none, valued)
  }

  word_points(shared)
    + price_points(item, line, quantity)
    + points_if(item.quantity == quantity, 6)
    + points_if(item.age is not none and item.age == line.age, 3)
}

// A lot has no count or unit price to go by, so it has to name the thing or its category. Nor may
// it swallow something that's worth more than the whole lot, unless it names that in full.
fn lot_points(item: Item, wording: Wording, line: Line, valued: [Text]) -> Int? {
  could_hold_one = item.total.div(item.quantity, :down) <= line.cost
  if words.overlap(wording.description, wording.noun, valued) is some(shared) {
    if shared.has_every_word or (shared.has_noun and could_hold_one) { return word_points(shared) }
  }

  if could_hold_one {
    word_points(try words.overlap(wording.category, none, valued))
  } else {
    none
  }
}

// Finds the lines that have a word like a given one, so that most pairs are never scored.
type LineIndex { by_word: Map<Text, List<Int>>, found: Map<Text, List<Int>> = Map() }

fn LineIndex.new(valued: [List<Text>]) -> LineIndex {
  var by_word = Map<Text, List<Int>>()
  for line, line_words in valued {
    for word in line_words { by_word.get_or_insert(word, []).push(line) }
  }

  LineIndex { by_word }
}

fn LineIndex.lines_like(edit self, claimed: [Text]) -> List<Int> {
  var lines = List<Int>()
  for word in claimed {
    if not @found.has(word) {
      var alike = List<Int>()
      for other, having in @by_word {
        if words.word_likeness(word, other) > 0 { alike.extend(having) }
      }

      @found[word] = alike
    }

    lines.extend(@found.get(word) else panic("it was just added"))
  }

  lines.sort()
  lines.dedup()
  lines
}

// Returns each pair that could be a match, once.
pub fn fits(items: [Item], lines: [Line]) -> List<Fit> {
  valued = lines.map(line => words.split(line.description))
  item_rooms = items.map(item => words.split_room(item.room))
  line_rooms = lines.map(line => words.split_room(line.room))
  has_no_rooms = item_rooms.all(room => room.is_empty()) and line_rooms.all(room => room.is_empty())
  var index = LineIndex.new(valued), found = List<Fit>()
  for item_at, item in items {
    wording = Wording {
      description: words.split(item.description),
      noun: words.head_noun(item.description),
      category: words.split(item.category),
    }

    names = words.names_in(wording.description) + words.names_in(wording.category)
    for at in index.lines_like(names) {
      line = lines[at]
      own_points = match line.quantity {
        some(quantity) => counted_points(item, wording, line, valued[at], quantity)
        none => lot_points(item, wording, line, valued[at])
      }

      var points = own_points else continue
      points += room_points(item_rooms[item_at], line_rooms[at], has_no_rooms)

      // A line that's counted for this item matches it, though a word such as VARIOUS costs points.
      if points < least_points and lots.is_counted_for(line, item) { points = least_points }
      if line.is_lot() or points >= least_points {
        is_strong = points >= strong_points
          and not line.is_lot()
          and words.overlap(wording.description, wording.noun, valued[at]) is not none
        found.push(Fit { item: item_at, line: at, points, is_strong })
      }
    }
  }

  found
}
