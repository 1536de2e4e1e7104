// Short ways to write items and lines in tests.
import random
import ./belongings { Item }
import ./figures { Age, Amount, Quantity, Usd, Years }
import ./valuation { Line }

pub fn item(number: Str, description: Str, quantity: Quantity, total: Amount) -> Item {
  Item { number, description, quantity, total }
}

pub fn line(number: Str, description: Str, quantity: Quantity?, cost: Amount) -> Line {
  Line { number, description, quantity, cost, value: cost }
}

// There are few of each, so that items often compete for a line. The amounts divide badly.
const descriptions: List<Text> = ["Lamp", "Table lamp", "Oak table", "Rug", "Wool rugs"]
const rooms: List<Text> = ["Den", "Hall"]
const amounts: List<Amount> = [0, 0.01, 10, 10, 33.35, 1_000_000_000]

pub fn random_items(edit rng: random.Rng) -> List<Item> {
  List.filled_by(1 + rng.below(7), at => Item {
    number: "i{at}",
    description: descriptions[rng.below(descriptions.size)],
    quantity: 1 + rng.below(3),
    total: amounts[rng.below(amounts.size)],
    room: rooms[rng.below(rooms.size)],
    age: Age.of(Years(rng.below(4)) - 1),
  })
}

pub fn random_lines(edit rng: random.Rng) -> List<Line> {
  List.filled_by(1 + rng.below(6), at => {
    cost = amounts[rng.below(amounts.size)]
    Line {
      number: "{at + 1}",
      description: descriptions[rng.below(descriptions.size)],
      quantity: Quantity.of(rng.below(6) - 1),
      cost,
      value: Usd.units(cost.units * rng.below(4) / 3),
      room: rooms[rng.below(rooms.size)],
      age: Age.of(Years(rng.below(4)) - 1),
    }
  })
}
