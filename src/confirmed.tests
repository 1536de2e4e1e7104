import random
import ./case { Case }
import ./samples

const items = [samples.item("A", "Shirts", 5, 100), samples.item("B", "Blouses", 7, 140)]

fn valued() -> List<Line> {
  [samples.line("010", "TOPS", 10, 150), samples.line("020", "OUTFIT", 1, 30)]
}

fn read_quietly(text: Str, claimed: [Item] = items) -> Case {
  var warnings = List<Problem>()
  case = Case.answered(claimed, valued(), text, edit warnings)
  expect warnings == []
  case
}

fn confirmed_in(rows: Str) -> Confirmed { read_quietly("Item,Line,Quantity\n{rows}").settled }

test "a blank count takes what the stated ones leave" {
  expect confirmed_in("a,10\nB,10,7").links
    == [Link { item: 1, line: 0, units: 7 }, Link { item: 0, line: 0, units: 3 }]
}

test "0 rules out a pair, and none closes an item or a line" {
  (rows, open) = each(
    ("A,10,0", [false, true, true]),
    ("A,none", [false, false, true]),
    ("None,10", [false, true, false]),
  )
  confirmed = confirmed_in(rows)
  expect confirmed.links == []
  expect [confirmed.is_open(0, 0), confirmed.is_open(0, 1), confirmed.is_open(1, 0)] == open
}

test "the family can say that a line is a lot" {
  case = read_quietly("item,line,qty\nA,20,\nB,20,lot")
  expect case.settled.links.map(link => link.units) == [5, 7] and case.lines[1].is_lot()
}

test "pairings that need a unit twice are refused, and never trimmed" {
  expect confirmed_in("A,20\nB,20") fails Problem {
    at: some(3),
    message: "line 020 has 0 units left, which is too few. Give each of its pairings a quantity",
  }

  expect confirmed_in("A,10,6") fails Problem {
    at: some(2),
    message: "item A has 5 units left, which is too few",
  }
}

test "blank counts that compete are refused, in either order" {
  expect confirmed_in(each("A,10\nB,10", "B,10\nA,10")) fails Problem { at: some(3), .. }
}

test "a row that's unclear is refused" {
  row = each(
    "C,10",
    "B,30",
    "B,",
    "A,10,0",
    "B,10,two",
    "B,10,-1",
    "none,none",
    "B,none,2",
    "B,10,1,2",
  )
  expect confirmed_in("A,10,1\n{row}") fails Problem { at: some(3), .. }
}

test "a pairing isn't read as a refusal because its item is numbered None" {
  expect read_quietly("Item,Line\nNone,10", [
    samples.item("None", "Shirts", 5, 100),
  ]) fails Problem { at: some(2), .. }
}

test "the file may be empty, but otherwise needs its headings" {
  expect read_quietly("").settled == Confirmed {}
  expect read_quietly(each("A,10,1", "Item,Line,Units\nA,10,0")) fails Problem { at: some(1), .. }
}

fn answered(rows: Str) -> Confirmed {
  read_quietly("Item,Line,Quantity,Answer,Why\n{rows}").settled
}

test "a row that's answered yes counts as it does with no Answer column" {
  row = each("A,10,", "A,10,2", "A,10,0", "A,20,lot", "A,none,", "none,10,")
  expect answered("{row},{each("yes", "y", "YES", "Y")},candidate") == confirmed_in(row)
}

test "no rules a pair out, whatever its quantity" {
  row = "A,20,{each("", "1", "99", "lot", "2 dozen", "some")},{each("no", "n", "No", "N")}"
  case = read_quietly("Item,Line,Quantity,Answer\n{row}")
  expect case.settled == confirmed_in("A,20,0")
  expect case.lines == valued()
}

test "a blank answer says nothing, and nor does no on a row with none" {
  row = each(
    "A,10,2,",
    "A,20,lot",
    "C,30,2 dozen, ",
    "A,none,,no",
    "none,10,3,no",
    "C,none,,no",
    "none,none,,no",
  )
  case = read_quietly("Item,Line,Quantity,Answer\n{row}\nA,10,1,yes")
  expect case.settled == confirmed_in("A,10,1")
  expect case.lines == valued()
}

test "any other answer is quoted and refused" {
  answer = each("Maybe", "yes?", "x", "0", "-")
  expect answered("A,10,1,\n{each("B,10", "B,none")},,{answer}") fails Problem {
    at: some(3),
    message,
  } and message.contains("\"{answer}\"")
}

test "answers that can't all stand are refused, as is one that may have slipped a column" {
  row = each("A,10,1,no", "B,10,7,yes", "C,10,,no", "B,none,2,yes", "B,10,1,,yes,candidate")
  expect answered("A,10,4,yes\n{row}") fails Problem { at: some(3), .. }
}

test "a no isn't dropped because its item is numbered None" {
  expect read_quietly("Item,Line,Answer\nNone,10,no", [
    samples.item("None", "Shirts", 5, 100),
  ]) fails Problem { at: some(2), .. }
}

test "a worksheet only does without Quantity if no other column might be that" {
  expect read_quietly("ANSWER,Line,Item\ny,10,A").settled == confirmed_in("A,10")
  expect read_quietly("Item,Line,Units,Answer\nA,10,2,y") fails Problem { at: some(1), .. }
}

test "only a count that's answered yes gets a warning for a word after it" {
  var warnings = List<Problem>()
  text = "Item,Line,Quantity,Answer\nA,20,1 doz,no\nA,10,2 doz,yes\nB,10,3 doz,"
  _ = Case.answered(items, valued(), text, edit warnings)
  expect warnings.map(warning => warning.message)
    == ["\"2 doz\" is taken as 2. The word after the count is ignored in row 3"]
}

const replies: List<Text> = ["yes", "Y", "no", "NO", "n", " No "]
const notes: List<Text> = ["", "", "ask dad", "not the blue one", "no receipt", "yesterday"]

test "with no Answer column, a file is refused if it has a Why, a yes or a no, and else is as without its notes" (
  seed: u64,
) {
  var rng = random.new(seed)
  var columns: List<List<Text>> = [
    ["Item", "A", "B"],
    ["Line", "10", "20"],
    [each("Quantity", "qty"), "2", ""],
  ]
  var seems_answered = false
  for _ in 0..1 + rng.below(2) {
    heading = ["Answers", "Notes", "OK?", "", "Why", "WHY?", "No"][rng.below(7)]
    var column: List<Text> = [heading]
    if heading is "Why" | "WHY?" | "No" { seems_answered = true }
    for _ in 0..2 {
      is_reply = rng.chance(0.2)
      if is_reply { seems_answered = true }
      column.push(rng.choice(if is_reply { replies } else { notes }) else panic("there are some"))
    }

    columns.push(column)
  }

  rng.shuffle(edit columns)
  text = List.filled_by(3, at => columns.map(column => column[at]).join(",")).join("\n")
  if seems_answered {
    expect read_quietly(text) fails Problem { message, .. } and message.contains("Answer")
  } else {
    expect read_quietly(text).settled == confirmed_in("A,10,2\nB,20,")
  }
}

test "the refusal names Answer even if there's no Quantity, or the no is past the last heading" {
  text = each("Item,Line,Reply\nA,10,no", "Item,Line,Why\nA,10,", "Item,Line,Quantity\nA,10,1,no")
  expect read_quietly(text) fails Problem { message, .. } and message.contains("Answer")
}

test "an item that's numbered N or Y isn't taken for an answer" {
  number = each("N", "y")
  claimed = [samples.item(number, "Shirts", 5, 100)]
  expect read_quietly("Item,Line,Qty,Notes\n{number},10,1,ok", claimed).settled.links.size == 1
}
