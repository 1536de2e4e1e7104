import ./samples

fn score(claimed: Item, valued: Line) -> Int { fits([claimed], [valued]).first()?.points else 0 }

const lamp = samples.item("1", "Brass table lamps", 2, 80)
const valued_lamp = samples.line("1", "LAMP TBL", 2, 80)

test "words, price, quantity and room each count" {
  best = score(lamp, valued_lamp)
  worse = each(
    Item { ..lamp, description: "Desk lamps" },
    Item { ..lamp, total: 120 },
    Item { ..lamp, quantity: 3, total: 120 },
    Item { ..lamp, room: "Den" },
  )
  expect 0 < score(worse, valued_lamp) < best
}

test "a few cents don't decide" {
  expect score(Item { ..lamp, total: 82 }, valued_lamp)
    == score(Item { ..lamp, total: 82.10 }, valued_lamp)
}

test "the same words match at any price, in any room" {
  expect score(Item { ..lamp, quantity: 9, total: each(0, 9000), room: "Den" }, valued_lamp) > 0
}

test "a price alone, or one stray word, is no match" {
  expect score(samples.item("1", "Toaster", 2, 80), valued_lamp) == 0
  expect score(samples.item("1", "Coffee table", 1, 150), samples.line("1", "COFFEE MAKER", 1, 80))
    == 0
}

test "a description with no telling word still matches itself" {
  description = each("PC", "Antique silver", "Misc items", "花瓶")
  expect score(samples.item("1", description, 1, 80), samples.line("1", description, 1, 20)) > 0
}

test "a doubtful match isn't called strong" {
  found = fits([lamp, samples.item("2", "Floor lamp", 1, 60)], [valued_lamp])
  expect found.map(fit => fit.is_strong) == [true, false]
}

test "a counted group may be named by the item's category, but is then to be checked" {
  item = Item { ..lamp, category: "Lighting" }
  expect fits([item], [samples.line("1", "LIGHTING", 5, 200)]).map(fit => fit.is_strong) == [false]
  expect score(item, samples.line("1", "LIGHTING KIT", 1, 40)) == 0
}

test "a lot takes what it names, by noun or by category" {
  lot = samples.line("1", "MISC KITCHEN UTENSILS", none, 40)
  expect score(samples.item("1", "Wooden utensils", 9, 90), lot) > 0
  expect score(Item { ..samples.item("1", "Whisk", 1, 8), category: "Utensils" }, lot) > 0
  expect score(samples.item("1", "Kitchen stool", 1, 30), lot) == 0
  expect score(Item { ..samples.item("1", "Fridge", 1, 900), category: "Kitchen" }, lot) == 0
}

test "a lot that names an item in full takes it at any price" {
  expect score(
    samples.item("1", "Coin collection", 1, 5000),
    samples.line("1", "COIN COLLECT", none, 200),
  ) > 0
}
