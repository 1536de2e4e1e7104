import random
import ./belongings
import ./case { Case }
import ./documents
import ./findings { Finding }
import ./input { Problem }
import ./samples { item, line }
import ./sheet { Dispute }
import ./trials
import ./valuation

// Writes links as "a=1x2" and questions as "a=1 or b=1", by their numbers and in a fixed order.
fn outcome(items: [Item], valued: [Line], confirmed_rows: Str = "") -> List<Text> {
  var warnings = List<Problem>()
  case = Case.answered(items, valued, "Item,Line,Quantity\n{confirmed_rows}", edit warnings)
  lines = case.lines
  matching = match_up(items, lines, case.settled)
  links =
    matching.links.map(link => "{items[link.item].number}={lines[link.line].number}x{link.units}")
  questions = matching.questions.map(question => {
    question.choices
      .map(pair => "{items[pair.item].number}={lines[pair.line].number}")
      .sorted()
      .join(" or ")
  })

  links.sorted() + questions.sorted()
}

const lamps = [item("a", "Brass lamp", 1, 40), item("b", "Glass lamp", 1, 40)]

test "equally good matches are a question, which a confirmed pairing answers" {
  lamp = line("1", "LAMP", 1, 40)
  expect outcome(lamps, [lamp]) == ["a=1 or b=1"]
  expect outcome(lamps, [lamp], each("b,1", "a,1,0", "a,none")) == ["b=1x1"]
  expect outcome(lamps, [lamp], "none,1") == []
}

test "a line that holds both asks nothing" {
  expect outcome(lamps, [line("1", "LAMPS", 2, 80)]) == ["a=1x1", "b=1x1"]
}

test "separate ties are separate questions" {
  items = [lamps[0], lamps[1], item("c", "Rug", 1, 9)]
  expect outcome(items, [line("1", "LAMP", 1, 40), line("2", "RUG", 1, 9), line("3", "RUG", 1, 9)])
    == ["a=1 or b=1", "c=2 or c=3"]
}

test "a confirmed pairing beats a perfect match" {
  expect outcome(lamps[..1], [line("1", "BRASS LAMP", 1, 40), line("2", "PIANO", 1, 900)], "a,2")
    == ["a=2x1"]
}

test "a confirmed count isn't topped up, but the rest may match elsewhere" {
  expect outcome(
    [item("a", "Mugs", 6, 30)],
    [line("1", "MUG", 6, 30), line("2", "MUG", 1, 5)],
    "a,1,2",
  ) == ["a=1x2", "a=2x1"]
}

test "a very good match isn't broken up for two middling ones" {
  items = [item("a", "Table lamp", 1, 40), item("b", "Desk lamp", 1, 38)]
  expect outcome(items, [line("1", "TABLE LAMP", 1, 40), line("2", "TABLE", 1, 42)]) == ["a=1x1"]
}

test "a lot takes whole items, and doesn't hide a reduced count" {
  items = [
    item("a", "Bath towels", 6, 60),
    item("b", "Beach towels", 2, 50),
    item("c", "Tea towels", 9, 18),
  ]
  expect outcome(items, [line("1", "TOWEL BATH", 4, 40), line("2", "MISC TOWELS", none, 30)])
    == ["a=1x4", "b=2x2", "c=2x9"]
}

test "a line of one that says MISC takes many items, unless its words were claimed once" {
  misc = [Line { ..line("1", "MISC LAMPS", 1, 40), has_lot_word: true }]
  expect outcome(lamps, misc) == ["a=1x1", "b=1x1"]
  expect outcome([lamps[0], item("c", "Lamp", 1, 40)], misc) == ["c=1x1"]
}

test "two lots can tie" {
  expect outcome(lamps[..1], [line("1", "LAMPS", none, 90), line("2", "LAMPS", none, 70)])
    == ["a=1 or a=2"]
}

test "the order of the rows never decides" (seed: u64) {
  var rng = random.new(seed)
  var items = samples.random_items(edit rng), lines = samples.random_lines(edit rng)
  if each(false, true) { (items, lines) = random_claim(edit rng) }
  before = outcome(items, lines)
  rng.shuffle(edit items)
  rng.shuffle(edit lines)
  expect outcome(items, lines) == before
}

// Each description comes with its words, written out by hand so that the code has no say in them.
const wordings: List<(Text, Text)> = [
  ("Lamp", "lamp"),
  ("Desk lamp", "desk lamp"),
  ("LAMPS FOR THE DESK", "desk lamp"),
  ("(2) Désk-lamps", "2 desk lamp"),
  ("Brass desk lamp", "brass desk lamp"),
  ("Floor lamp", "floor lamp"),
  ("DSK LAMP", "dsk lamp"),
  ("Hardcover books", "hardcover book"),
  ("Paperback books", "paperback book"),
  ("His book, hardcover", "hardcover book"),
  ("BOOKS HARDCOV", "hardcov book"),
  ("Steak knives", "steak knife"),
  ("KNIFE, STEAK", "steak knife"),
  ("Bread knife", "bread knife"),
]

fn words_in(description: Str) -> Set<Text> {
  (_, listed) = wordings.first_where(each => each.0 == description) else panic("it's from the list")
  Set.of(listed.words().map(word => "{word}"))
}

// Draws from a few neighbors in the list, so that the descriptions are often alike.
fn random_claim(edit rng: random.Rng) -> (List<Item>, List<Line>) {
  few = wordings[rng.below(wordings.size - 2)..].first_items(3 + rng.below(4))
  var items = samples.random_items(edit rng), lines = samples.random_lines(edit rng)
  for edit each in items { each.description = few[rng.below(few.size)].0 }
  for edit each in lines { each.description = few[rng.below(few.size)].0 }
  (items, lines)
}

// Confirms, rules out or closes a few things. They can all stand, since only one unit is confirmed.
fn random_answers(edit rng: random.Rng, items: [Item], lines: [Line]) -> Confirmed {
  var settled = Confirmed {}
  for _ in 0..rng.below(4) {
    pair = Pair { item: rng.below(items.size), line: rng.below(lines.size) }
    match rng.below(6) {
      0 => { settled.closed_items.add(pair.item) }
      1 => { settled.closed_lines.add(pair.line) }
      2 | 3 if settled.links.is_empty() and lines[pair.line].quantity != 0 => {
        settled.decided.add(pair)
        settled.links.push(Link { item: pair.item, line: pair.line, units: 1 })
      }
      else => { settled.decided.add(pair) }
    }
  }

  settled
}

// Names each line that repeats an item, and passes it over for one that lacks a word. The family
// mustn't be able to get there by answering a question with one of its choices, either.
fn passed_over(items: [Item], lines: [Line], settled: Confirmed) -> List<Text> {
  found = match_up(items, lines, settled)
  linked = pairs_of(found.links).difference(found.confirmed).keys()
  asked = found.questions.flat_map(question => question.choices)
  var faults = List<Text>()
  for given in linked + asked {
    valued = lines[given.line]
    needed = words_in(valued.description)
    if valued.is_lot() or needed.size < 2 { continue }
    if words_in(items[given.item].description).has_all(needed) { continue }

    for at, ours in items {
      if words_in(ours.description) != needed or not settled.is_open(at, given.line) { continue }
      is_short = found.links.sum(link => if link.item == at { link.units } else { 0 })
          < ours.quantity
        and not asked.any(pair => pair.item == at)
      is_elsewhere = (if linked.has(given) { linked + asked } else { linked }).any(pair => {
        pair.item == at and not words_in(lines[pair.line].description).has_all(needed)
      })

      if is_short or is_elsewhere {
        faults.push("{valued.description} passes over {ours.number}")
      }
    }
  }

  faults
}

test "a line that repeats an item never passes it over for one that lacks a word" (seed: u64) {
  var rng = random.new(seed)
  for _ in 0..10 {
    (items, lines) = random_claim(edit rng)
    expect passed_over(items, lines, random_answers(edit rng, items, lines)) == []
  }
}

// Goes by way of the two files.
fn sheet_rows(items: [Item], lines: [Line], settled: Confirmed) -> List<Finding> {
  var warnings = List<Problem>()
  claimed = belongings.read(documents.claim_file(items), edit warnings)
  valued = valuation.read(documents.valuation_file(lines), edit warnings)
  case = Case.unanswered(claimed, valued)
  findings.read(Dispute.new(case.items, case.lines, settled).sheet())
}

// The sheet has to show just these links, and ask about just these pairs, on both of their rows.
fn expect_on_sheet(items: [Item], lines: [Line], settled: Confirmed, links: [Link], tied: [Pair]) {
  rows = sheet_rows(items, lines, settled)
  for item_at, ours in items {
    for line_at, theirs in lines {
      pair = Pair { item: item_at, line: line_at }
      listed = rows.filter(row => row.item == ours.number and row.line == theirs.number)
      expect listed.map(row => row.units else 0)
        == links.filter(link => link.pair() == pair).map(link => link.units)

      // A lot that's shared out among other items has nothing left for a row of its own.
      is_shared_out = theirs.is_lot() and links.any(link => link.line == line_at)
      expect rows.count(row => row.asks(ours.number, theirs.number))
        == if not tied.has(pair) { 0 } else if is_shared_out { 1 } else { 2 }
    }
  }
}

// Tries every way of matching what `links` leaves free.
fn best_by_trying_all(fits: [Fit], links: [Link], items: [Item], lines: [Line]) -> Solution {
  var wanted = items.map(each => Int(each.quantity))
  var offered = lines.map(each => Int(each.quantity else 99))
  for link in links {
    wanted[link.item] -= link.units
    offered[link.line] -= link.units
  }

  candidates =
    fits.map(fit => Candidate { item: fit.item, line: fit.line, gain: gain(fit, lines[fit.line]) })
  trials.compare(wanted, offered, candidates, trials.best_assignments(wanted, offered, candidates))
}

test "the sheet asks about just the pairs on which two best assignments disagree" (seed: u64) {
  var rng = random.new(seed)
  for _ in 0..5 {
    var items = samples.random_items(edit rng), lines = samples.random_lines(edit rng)
    items.truncate(4)
    lines.truncate(3)

    // A line of one word repeats nothing, and fits more items equally well.
    for edit each in lines { each.description = ["LAMP", "TABLE", "RUG"][rng.below(3)] }
    settled = random_answers(edit rng, items, lines)
    fits = evidence.fits(items, lines).filter(fit => settled.is_open(fit.item, fit.line))
    counted = best_by_trying_all(
      fits.filter(fit => not lines[fit.line].is_lot()),
      settled.links,
      items,
      lines,
    )

    links = settled.links + counted.certain
    found = Set.of(links.map(link => link.item) + counted.tied.map(pair => pair.item))
    lumped = best_by_trying_all(
      fits.filter(fit => lines[fit.line].is_lot() and not found.has(fit.item)),
      links,
      items,
      lines,
    )
    expect_on_sheet(items, lines, settled, links + lumped.certain, counted.tied + lumped.tied)
  }
}

test "where lines repeat items too, each tie that's found is asked on the sheet" (seed: u64) {
  var rng = random.new(seed)
  for _ in 0..5 {
    (items, lines) = random_claim(edit rng)
    settled = random_answers(edit rng, items, lines)
    found = match_up(items, lines, settled)
    expect_on_sheet(
      items,
      lines,
      settled,
      found.links,
      found.questions.flat_map(question => question.choices),
    )
  }
}

test "a repeating line's spare units go elsewhere" {
  items = [item("a", "Hardcover books", 40, 960), item("b", "Paperback books", 40, 480)]
  lines = [line("1", "HARDCOVER BOOKS", 50, 600), line("2", "PAPERBACK BOOKS", 30, 180)]
  expect outcome(items, lines) == ["a=1x40", "b=1x10", "b=2x30"]
}

test "what a repeating line can't hold competes for other lines as usual" {
  items = [item("a", "Hardcover books", 100, 2400), item("b", "Paperback books", 60, 720)]
  lines = [line("1", "HARDCOVER BOOKS", 40, 480), line("2", "BOOK HRDCVR", 60, 1440)]
  expect outcome(items, lines) == ["a=1x40", "a=2x60"]
}

const tvs = [item("a", "Samsung 65 inch TV", 1, 1200), item("b", "Samsung 43 inch TV", 1, 500)]
const marked_down = line("1", "SAMSUNG 65 INCH TV", 1, 500)

test "a repeated item leaves a vaguer line or a lot to the item that was in its place" {
  expect outcome(tvs, [marked_down, line("2", "SAMSUNG TV", each(some(1), none), 1200)])
    == ["a=1x1", "b=2x1"]
}

test "what the family confirmed comes before repeated words" {
  lines = [marked_down, line("2", "PIANO", 1, 900)]
  expect outcome(tvs, lines, each("b,1", "a,none")) == ["b=1x1"]
  expect outcome(tvs, lines, "a,2") == ["a=2x1", "b=1x1"]
}

test "once an item that lacks a word is out, those with more words compete" {
  ours = item("a", "Brass desk lamp", 1, 20)
  longer = item("b", "Brass desk lamp, antique", 1, 200)
  lacking = item("c", "Desk lamp", 1, 300)
  lamp = line("1", "BRASS DESK LAMP", 1, 300)
  expect outcome([ours, longer, lacking], [lamp]) == ["b=1x1"]
  expect outcome([ours, longer, Item { ..longer, number: "d" }, lacking], [lamp]) == ["b=1 or d=1"]
}

test "a repeated item ties with one that has more words" {
  items = [
    item("a", "Hardcover books", 1, 21),
    item("b", "Old hardcover books", 1, 20),
    Item { ..item("c", "Paperback books", 1, 20), room: "Den" },
  ]
  expect outcome(items, [Line { ..line("1", "HARDCOVER BOOKS", 1, 20), room: "Den" }])
    == ["a=1 or b=1"]
}

test "a repeated item still ties between its own line and a vaguer one" {
  items = [item("a", "Desk lamp", 1, 100), item("b", "Desk", 1, 95)]
  expect outcome(items, [line("1", "DESK LAMP", 1, 95), line("2", "LAMP", 1, 100)])
    == ["a=1 or a=2"]
}

test "a tie between placing an item and closing its line to others is a question" {
  items = [item("a", "Lamp", 2, 190), item("b", "Floor lamp", 1, 300)]
  lines = [
    line("1", "LAMP", 1, 95),
    line("2", "DESK LAMP", 1, 95),
    line("3", "DSK LAMP", 1, 300),
    line("4", "FLOOR LAMP", 2, 200),
  ]
  expect outcome(items, lines) == ["a=1x1", "a=2 or a=4 or b=3 or b=4"]
}

test "that a line shouldn't be left unused settles no tie" {
  items = [item("a", "Desk lamp", 1, 100), item("b", "Lamp", 1, 95)]
  lines = [
    line("1", "DSK LAMP", 1, 100),
    line("2", "DESK LAMP", 2, 40),
    line("3", "DESK LAMP", 1, 95),
    line("4", "LAMP", 1, 300),
  ]
  expect outcome(items, lines) == ["b=4x1", "a=1 or a=3"]
}

test "an item that's taken off a better vague line still ties with an equal one" {
  items = [item("a", "Desk lamp", 1, 20), item("b", "Brass desk lamp", 2, 190)]
  lines = [
    line("1", "BRASS DESK LAMP", 2, 40),
    line("2", "FLOOR LAMP", 2, 200),
    line("3", "DESK LAMP", 1, 100),
  ]
  expect outcome(items, lines) == ["a=3x1", "b=1 or b=2"]
}

test "a repeat that scores too little for a match still isn't passed over" {
  items = [item("a", "Black mice", 2, 200), item("b", "Mouse", 2, 20)]
  expect outcome(items, [line("1", "BLACK MOUSE", 2, 20)]) == ["a=1x2"]
}

test "one word is no repeat" {
  items = [item("a", "Hardcovers", 1, 90), item("b", "Paperbacks", 1, 9)]
  expect outcome(items, [line("1", "HARDCOVER", 1, 9)]) == ["b=1x1"]
}

// Returns the matches, the questions, and which matches need no check.
fn outcome_and_trust(items: [Item], lines: [Line]) -> (List<Text>, Set<Pair>) {
  (outcome(items, lines), match_up(items, lines, Confirmed {}).strong)
}

// Puts each item and each line that has no room in these.
fn housed(items: [Item], lines: [Line], ours: Str, theirs: Str) -> (List<Text>, Set<Pair>) {
  outcome_and_trust(
    items.map(each => if each.room == "" { Item { ..each, room: ours } } else { each }),
    lines.map(each => if each.room == "" { Line { ..each, room: theirs } } else { each }),
  )
}

test "lacking a room is no better than being in another, unless neither file names any" (
  seed: u64,
) {
  var rng = random.new(seed)
  var items = samples.random_items(edit rng), lines = samples.random_lines(edit rng)
  (our_share, their_share) = (each(0.5, 1.0), each(0.5, 1.0))
  for edit each in items {
    if rng.chance(our_share) { each.room = "" }
  }

  for edit each in lines {
    if rng.chance(their_share) { each.room = "" }
  }

  names_a_room = items.any(each => each.room != "") or lines.any(each => each.room != "")
  expect outcome_and_trust(items, lines)
    == housed(items, lines, "Attic", if names_a_room { "CELLAR" } else { "ATTIC" })
}
