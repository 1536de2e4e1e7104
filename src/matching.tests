import random
import ./samples { item, line }

// Writes links as "a=1x2" and questions as "a=1 or b=1", by their numbers and in a fixed order.
fn outcome(items: [Item], take lines: List<Line>, confirmed_rows: Str = "") -> List<Text> {
  settled = confirmed.read("Item,Line,Quantity\n{confirmed_rows}", items, edit lines)
  matching = match_up(items, lines, settled)
  links =
    matching.links.map(link => "{items[link.item].number}={lines[link.line].number}x{link.units}")
  questions = matching.questions.map(question => {
    question.choices
      .map(pair => "{items[pair.item].number}={lines[pair.line].number}")
      .sorted()
      .join(" or ")
  })

  links.sorted() + questions.sorted()
}

const lamps = [item("a", "Brass lamp", 1, 40), item("b", "Glass lamp", 1, 40)]

test "equally good matches are a question, which a confirmed pairing answers" {
  lamp = line("1", "LAMP", 1, 40)
  expect outcome(lamps, [lamp]) == ["a=1 or b=1"]
  expect outcome(lamps, [lamp], each("b,1", "a,1,0", "a,none")) == ["b=1x1"]
  expect outcome(lamps, [lamp], "none,1") == []
}

test "a line that holds both asks nothing" {
  expect outcome(lamps, [line("1", "LAMPS", 2, 80)]) == ["a=1x1", "b=1x1"]
}

test "separate ties are separate questions" {
  items = [lamps[0], lamps[1], item("c", "Rug", 1, 9)]
  expect outcome(items, [line("1", "LAMP", 1, 40), line("2", "RUG", 1, 9), line("3", "RUG", 1, 9)])
    == ["a=1 or b=1", "c=2 or c=3"]
}

test "a confirmed pairing beats a perfect match" {
  expect outcome(lamps[..1], [line("1", "BRASS LAMP", 1, 40), line("2", "PIANO", 1, 900)], "a,2")
    == ["a=2x1"]
}

test "a confirmed count isn't topped up, but the rest may match elsewhere" {
  expect outcome(
    [item("a", "Mugs", 6, 30)],
    [line("1", "MUG", 6, 30), line("2", "MUG", 1, 5)],
    "a,1,2",
  ) == ["a=1x2", "a=2x1"]
}

test "a very good match isn't broken up for two middling ones" {
  items = [item("a", "Table lamp", 1, 40), item("b", "Desk lamp", 1, 38)]
  expect outcome(items, [line("1", "TABLE LAMP", 1, 40), line("2", "TABLE", 1, 42)]) == ["a=1x1"]
}

test "a lot takes whole items, and doesn't hide a reduced count" {
  items = [
    item("a", "Bath towels", 6, 60),
    item("b", "Beach towels", 2, 50),
    item("c", "Tea towels", 9, 18),
  ]
  expect outcome(items, [line("1", "TOWEL BATH", 4, 40), line("2", "MISC TOWELS", none, 30)])
    == ["a=1x4", "b=2x2", "c=2x9"]
}

test "two lots can tie" {
  expect outcome(lamps[..1], [line("1", "LAMPS", none, 90), line("2", "LAMPS", none, 70)])
    == ["a=1 or a=2"]
}

test "the order of the rows never decides" (seed: u64) {
  var rng = random.new(seed)
  var items = samples.random_items(edit rng), lines = samples.random_lines(edit rng)
  before = outcome(items, lines)
  rng.shuffle(edit items)
  rng.shuffle(edit lines)
  expect outcome(items, lines) == before
}
