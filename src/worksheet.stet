// Writes a worksheet: a CSV file for the family to answer, and hand back as the confirmed file.
import csv
import ./belongings { Item }
import ./confirmed { Answer, Confirmed }
import ./offers { Offers }
import ./sheet { Dispute }
import ./valuation { Line }

const headings: List<Text> = [
  "Item", "Line", "Quantity", "Answer", "Why", "Claimed as", "Valued as", "Our room", "Their room",
  "Our price", "Their price",
]

// These keep a spreadsheet from changing a number such as 1.10, since the file is read back.
const formats: List<csv.ColumnFormat> = [
  :words,
  :words,
  :general,
  :words,
  :words,
  :words,
  :words,
  :words,
  :words,
]

// An item may be numbered None. A # tells that from the word, and is ignored when it's read back.
fn number_cell(number: Str?) -> Text {
  text = number else return "none"
  if text.equals_no_case_ascii("none") { "#{text}" } else { text }
}

data Row { item: Size?, line: Size?, quantity: Text, answer: Str = "", why: Str }

fn Row.cells(self, items: [Item], lines: [Line]) -> List<Text> {
  item = @item.map(at => items[at])
  line = @line.map(at => lines[at])
  [
    number_cell(item?.number),
    number_cell(line?.number),
    @quantity,
    @answer,
    @why,
    item?.description else "",
    line?.description else "",
    item?.room else "",
    line?.room else "",
    item?.price().text() else "",
    line?.price()?.text() else "",
  ]
}

fn answered_row(given: Answer) -> Row {
  row = Row { item: given.item, line: given.line, quantity: "", answer: "yes", why: "answered" }
  match given.count {
    :exactly(0) => Row { ..row, answer: "no" }
    :exactly(units) => Row { ..row, quantity: "{units}" }
    :lot => Row { ..row, quantity: "lot" }
    :blank => row
  }
}

pub fn text(dispute: Dispute, settled: Confirmed) -> Text {
  (items, lines) = (dispute.items, dispute.lines)
  var writer = csv.Writer.for_people(',', formats, :lf)
  writer.write_row(headings)

  open = Offers.new(dispute, settled)
  for item in List.filled_by(items.size, at => Size(at)).sorted_by(at => -items[at].total) {
    for offer in open.for_item(item) {
      quantity = offer.units.map(units => "{units}") else ""
      row = Row { item, line: offer.line, quantity, why: offer.why.name }
      writer.write_row(row.cells(items, lines))
    }
  }

  for given in settled.answers { writer.write_row(answered_row(given).cells(items, lines)) }

  writer.take_text()
}
