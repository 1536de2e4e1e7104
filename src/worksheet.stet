// Writes a worksheet: a CSV file for the family to answer, and hand back as the confirmed file.
import csv
import ./belongings { Item }
import ./confirmed { Answer, Confirmed }
import ./figures { Amount, dollars }
import ./offers { Offers }
import ./sheet { Dispute }
import ./valuation { Line }

const headings: List<Text> = [
  "Item", "Line", "Quantity", "Answer", "Why", "Claimed as", "Valued as", "Our room", "Their room",
  "Our price", "Their price",
]

// These keep a spreadsheet from changing a number such as 1.10, since the file is read back.
const formats: List<csv.ColumnFormat> = [
  :words,
  :words,
  :general,
  :words,
  :words,
  :words,
  :words,
  :words,
  :words,
]

// An item may be numbered None. A # tells that from the word, and is ignored when it's read back.
fn number_cell(number: Str?) -> Text {
  text = number else return "none"
  if text.equals_no_case_ascii("none") { "#{text}" } else { text }
}

data Row { item: Size?, line: Size?, quantity: Text, answer: Str = "", why: Str }

fn Row.cells(self, items: [Item], lines: [Line]) -> List<Text> {
  item = @item.map(at => items[at])
  line = @line.map(at => lines[at])
  [
    number_cell(item?.number),
    number_cell(line?.number),
    @quantity,
    @answer,
    @why,
    item?.description else "",
    line?.description else "",
    item?.room else "",
    line?.room else "",
    item?.price().text() else "",
    line?.price()?.text() else "",
  ]
}

fn answered_row(given: Answer) -> Row {
  row = Row { item: none, line: none, quantity: "", answer: "yes", why: "answered" }
  match given {
    :no_line(item) => Row { ..row, item }
    :no_item(line) => Row { ..row, line }
    :pairing(pair, count) => {
      paired = Row { ..row, item: pair.item, line: pair.line }
      match count {
        :exactly(0) => Row { ..paired, answer: "no" }
        :exactly(units) => Row { ..paired, quantity: "{units}" }
        :lot => Row { ..paired, quantity: "lot" }
        :blank => paired
      }
    }
  }
}

// The items that get their open rows, dearest first, and those that lose some for being small.
data Selection { shown: List<Size>, left_off: List<Size> }

fn select(items: [Item], open: Offers, minimum: Amount) -> Selection {
  claim every at in 0..items.size { result.shown.has(at) == (items[at].total >= minimum) }

  // The minimum has no say in their order.
  claim every i in 0..result.shown.size, j in 0..i {
    (-items[result.shown[j]].total, result.shown[j])
      < (-items[result.shown[i]].total, result.shown[i])
  }

  // No item loses a row without being counted, and no other is counted.
  claim every at in 0..items.size {
    result.left_off.has(at) == (not result.shown.has(at) and open.for_item(at).size > 0)
  }

  order = List.filled_by(items.size, at => Size(at)).sorted_by(at => -items[at].total)
  Selection {
    shown: order.filter(at => items[at].total >= minimum),
    left_off: order.filter(at => items[at].total < minimum and not open.for_item(at).is_empty()),
  }
}

fn summary(dispute: Dispute, left_off: [Size]) -> Text {
  if left_off.is_empty() { return dispute.summary() }
  count = left_off.size.with_noun("item", "items")
  total = dollars(left_off.sum(at => dispute.items[at].total))
  "{dispute.summary()}\nLeft off the worksheet: {count}, claimed at {total}."
}

// Returns the worksheet and its summary. Nothing is asked of an item that's claimed below
// `minimum`.
pub fn write(dispute: Dispute, settled: Confirmed, minimum: Amount) -> (Text, Text) {
  (items, lines) = (dispute.items, dispute.lines)
  var writer = csv.Writer.for_people(',', formats, :lf)
  writer.write_row(headings)

  open = Offers.new(dispute, settled)
  selection = select(items, open, minimum)
  for item in selection.shown {
    for offer in open.for_item(item) {
      quantity = offer.units.map(units => "{units}") else ""
      row = Row { item, line: offer.line, quantity, why: offer.why.name }
      writer.write_row(row.cells(items, lines))
    }
  }

  // Even a small item's answers stay, since this may be the only file that has them.
  for given in settled.answers { writer.write_row(answered_row(given).cells(items, lines)) }

  (writer.take_text(), summary(dispute, selection.left_off))
}
