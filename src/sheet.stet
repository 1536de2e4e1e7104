// Puts the differences into words: a CSV sheet for the dispute, and a summary for the terminal.
import csv
import unicode
import ./assignment { Pair }
import ./belongings { Item }
import ./confirmed { Confirmed }
import ./deductions { Excess }
import ./differences { Entry, Kind }
import ./figures { Usd, dollars }
import ./matching { Matching }
import ./valuation { Line }
import ./words

pub type Dispute {
  pub readonly items: [Item],
  pub readonly lines: [Line],
  pub readonly matching: Matching,
  excesses: List<Excess?>,
  pub readonly entries: List<Entry>,
}

pub fn Dispute.new(items: [Item], lines: [Line], settled: Confirmed) -> Dispute {
  found = matching.match_up(items, lines, settled)
  excesses = deductions.review(items, lines, found.links)
  entries = differences.list(items, lines, found, excesses)
  Dispute { items, lines, matching: found, excesses, entries }
}

// These come from the inputs and not from the entries, so that a reader's own sum is a real check.
fn Dispute.claimed(self) -> Usd { @items.sum(item => item.total) }

fn Dispute.allowed(self) -> Usd { @lines.sum(line => line.value) }

// A note has to fit in a cell. Each of the alternatives has a row of its own anyway.
const most_named = 8

fn alternatives(numbers: [Text]) -> Text {
  named = numbers.first_items(most_named).join(" or ")
  if numbers.size > most_named { "{named} or {numbers.size - most_named} more" } else { named }
}

fn Dispute.question_note(self, entry: Entry, question: Size) -> Text {
  choices = @matching.questions[question].choices
  others = if entry.item is some(at) {
    "line "
      + alternatives(choices.filter(pair => pair.item == at).map(pair => @lines[pair.line].number))
  } else {
    "item " + alternatives(
      choices.filter(pair => pair.line == entry.line).map(pair => @items[pair.item].number)
    )
  }

  "Question {question + 1}: is this {others}?"
}

fn pair_note(entry: Entry, item: Item, line: Line) -> Text {
  var notes = List<Text>()
  price = dollars(line.price() else panic("a line that's matched has units"))
  match line.quantity {
    none => notes.push("Its share of a lot that's valued at {price}.")
    some(quantity) => {
      if entry.kind == :lumped { notes.push("Part of a line of {quantity}.") }
      if entry.difference() != 0 {
        notes.push("Claimed at {dollars(item.price())} each, valued at {price}.")
      }
    }
  }

  if line.tax > 0 { notes.push("The line includes {dollars(line.tax)} of tax.") }
  if has_moved(item, line) { notes.push("Moved to {line.room}.") }
  notes.join(" ")
}

pub fn has_moved(item: Item, line: Line) -> Bool {
  not item.room.is_empty()
    and not line.room.is_empty()
    and not words.is_same_room(words.split_room(item.room), words.split_room(line.room))
}

// A price alone is too little to match on, but it's worth pointing out.
fn Dispute.unclaimed_note(self, entry: Entry, line: Line) -> Text {
  if line.is_lot() {
    return "If this lot stands for missing items, confirm them on it."
  }

  alike = @entries
    .filter(
      other => other.kind == :missing
        and other.units == entry.units
        and other.claimed == line.cost - line.tax
    )
    .filter_map(other => other.item.map(at => @items[at].number))
  if alike.is_empty() { "" } else { "It has the count and price of item {alternatives(alike)}." }
}

fn Dispute.note(self, entry: Entry) -> Text {
  if entry.question is some(question) { return @question_note(entry, question) }
  match (entry.kind, entry.item, entry.line) {
    (_, some(item), some(line)) => pair_note(entry, @items[item], @lines[line])
    (:reduced_count, some(item), _) => {
      links = @matching.links.filter(link => link.item == item)
      numbers = links.map(link => @lines[link.line].number).join(" and ")
      "Claimed {@items[item].quantity}, valued {links.sum(link => link.units)} on line {numbers}."
    }
    (:excess_deduction, _, some(line)) =>
      @excesses[line]?.reason else panic("it came from an excess")
    (:not_claimed, _, some(line)) => @unclaimed_note(entry, @lines[line])
    else => ""
  }
}

fn Dispute.basis(self, entry: Entry) -> Str {
  (some(item), some(line)) = (entry.item, entry.line) else return ""
  if @matching.confirmed.has(Pair { item, line }) { return "confirmed" }
  if @matching.strong.has(Pair { item, line }) { "likely" } else { "check" }
}

pub fn Dispute.is_to_check(self, entry: Entry) -> Bool { @basis(entry) == "check" }

const headings: List<Text> = [
  "Finding", "Item", "Line", "Room", "Claimed as", "Valued as", "Quantity", "Claimed", "Allowed",
  "Difference", "Match", "Note",
]

fn Dispute.cells(self, entry: Entry) -> List<Text> {
  item = entry.item.map(at => @items[at])
  line = entry.line.map(at => @lines[at])
  [
    entry.kind.label,
    item?.number else "",
    line?.number else "",
    item?.room else line?.room else "",
    item?.description else "",
    line?.description else "",
    entry.units.map(units => "{units}") else "",
    entry.claimed.text(),
    entry.allowed.text(),
    entry.difference().text(),
    @basis(entry),
    @note(entry),
  ]
}

pub fn Dispute.sheet(self) -> Text {
  var writer = csv.Writer.for_people(',', [:general, :words, :words, :words, :words, :words], :lf)
  writer.write_row(headings)
  for entry in @entries { writer.write_row(@cells(entry)) }

  (claimed, allowed) = (@claimed(), @allowed())
  writer.write_row([
    "Total",
    "",
    "",
    "",
    "",
    "",
    "",
    "{claimed}",
    "{allowed}",
    "{claimed - allowed}",
    "",
    "",
  ])
  writer.take_text()
}

pub fn Dispute.summary(self) -> Text {
  var rows: List<List<Text>> = [
    ["Claimed", "", dollars(@claimed())],
    ["Allowed", "", dollars(@allowed())],
    ["Gap", "", dollars(@claimed() - @allowed())],
  ]
  for kind in Kind.all {
    entries = @entries.filter(entry => entry.kind == kind)
    if entries.is_empty() { continue }
    rows.push([
      "  {kind.label}",
      entries.size.with_noun("row ", "rows"),
      dollars(entries.sum(entry => entry.difference())),
    ])
  }

  var text = unicode.format_table(rows, [:left, :right, :right]).trim_end() + ""
  questions = @matching.questions.size
  doubts = @entries.count(entry => @is_to_check(entry))
  if questions + doubts > 0 {
    text += "\nThe sheet has {questions.with_noun("question", "questions")} to answer and "
    text += "{doubts.with_noun("match", "matches")} to check. Give your answers with --confirmed."
  }

  text
}
