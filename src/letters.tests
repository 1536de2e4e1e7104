// Draws the letters that insurers put around a valuation.
import random

const sentences: List<Text> = [
  "Each line below gives a description of the item and its value.",
  "If you disagree with the description or the value on any line, please write to us.",
  "Line numbers, description, quantity and price are as we found them.",
  "No description was changed, but the total is net of depreciation.",
  "Check each line: description, quantity, value.",
  "Item 3 has a new description and count, so its replacement cost is $45.00.",
  "We have already paid you an advance of $2,000.00 on this claim.",
  "30 days after the fire we sent 2 checks totaling $250.00 to you.",
  "14 of the items are valued at 1 price, which is $20.00 each.",
  "Thank you.",
]

// Widens the spaces, as a printer does to make a straight right edge.
fn justified(line: Str, width: Int) -> Text {
  var text = "", spare = width - line.size
  for word in line.words() {
    if text != "" {
      text += if spare > 0 { "  " } else { " " }
      spare -= 1
    }

    text += word
  }

  text
}

// Returns a paragraph's lines. It may be wrapped anywhere, indented, justified or in capitals.
pub fn draw(edit rng: random.Rng) -> List<Text> {
  var paragraph =
    List.filled_by(1 + rng.below(3), _ => sentences[rng.below(sentences.size)]).join(" ")
  if rng.chance(0.3) { paragraph = paragraph.upper_ascii() }

  width = 40 + rng.below(60)
  var lines = List<Text>()
  for word in paragraph.words() {
    if lines.last() is some(last) and last.size + word.size < width {
      lines[lines.size - 1] += " {word}"
    } else {
      lines.push(word)
    }
  }

  if rng.chance(0.3) {
    for at in 0..lines.size - 1 { lines[at] = justified(lines[at], width) }
  }

  indent = " ".repeat([0, 0, 2, 6][rng.below(4)])
  lines.map(line => indent + line)
}
