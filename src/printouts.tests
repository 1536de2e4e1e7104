// Prints known figures as a valuation, so that what's read can be compared with them.
import random
import ./figures { Usd }

// What the insurer decided about one thing. `rate` is the percentage that's taken off for age.
pub data Valued { description: Text, count: Int, price: Usd, rate: Int }

pub fn Valued.cost(self) -> Usd { @price * @count }

pub fn Valued.deduction(self) -> Usd { Usd.units(@cost().units * @rate / 100) }

pub fn Valued.value(self) -> Usd { @cost() - @deduction() }

pub fn Valued.tax(self) -> Usd { Usd.units(@cost().units * 8 / 100) }

pub fn Valued.value_of_one(self) -> Usd { Valued { ..self, count: 1 }.value() }

const descriptions: List<Text> = [
  "TV",
  "LAMP",
  "END TABLE",
  "PAGE TURNER",
  "SOFA LEATHER THREE SEAT RECLINING",
]

// Prices are whole dollars, so that no deduction has to be rounded.
pub fn draw(edit rng: random.Rng) -> List<Valued> {
  List.filled_by(1 + rng.below(5), _ => Valued {
    description: descriptions[rng.below(descriptions.size)],
    count: 1 + rng.below(3),
    price: Usd([2, 20, 900][rng.below(3)]),
    rate: [0, 15, 30, 100][rng.below(4)],
  })
}

// The last is for text whose heading is centered over it.
pub type Align = left | right | under_center

pub data Column { heading: Text, cells: List<Text>, align: Align = :right }

pub fn column(heading: Str, known: [Valued], cell: fn(Valued) -> Text) -> Column {
  Column { heading, cells: known.map(cell) }
}

// Returns the columns that every valuation has.
pub fn first_columns(known: [Valued]) -> List<Column> {
  [
    Column { heading: "LINE", cells: List.filled_by(known.size, at => "{at + 1}"), align: :left },
    Column { heading: "DESCRIPTION", cells: known.map(each => each.description), align: :left },
    column("QTY", known, each => "{each.count}"),
  ]
}

// Returns the header, and then a row for each line.
pub fn print(columns: [Column]) -> List<Text> {
  var rows = List.filled(1 + columns[0].cells.size, Text())
  for each in columns {
    var texts = copy each.cells
    texts.insert(0, each.heading)
    width = texts.map(text => text.size).max() else panic("there's a heading")
    if each.align == :under_center {
      texts[0] = each.heading.pad_start((width + each.heading.size) / 2)
    }

    for at, text in texts {
      rows[at] += if each.align == :right { text.pad_start(width) } else { text.pad_end(width) }
      rows[at] += "  "
    }
  }

  rows
}
