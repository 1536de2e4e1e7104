// Short ways to write items and lines in tests.
import ./belongings { Item }
import ./figures { Amount, Quantity }
import ./valuation { Line }

pub fn item(number: Str, description: Str, quantity: Quantity, total: Amount) -> Item {
  Item { number, description, quantity, total }
}

pub fn line(number: Str, description: Str, quantity: Quantity?, cost: Amount) -> Line {
  Line { number, description, quantity, cost, value: cost }
}
