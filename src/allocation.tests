import ./samples

test "a link is refused once either side has run out, but a lot never does" {
  items = [samples.item("1", "Mug", 3, 9), samples.item("2", "Cup", 50, 9)]
  lines = [samples.line("1", "MUG", 4, 9), samples.line("2", "CUPS", none, 9)]
  var allocation = Allocation.new(items, lines)
  expect not allocation.add(Link { item: 0, line: 0, units: each(-1, 0, 4) }, items, lines)
  expect allocation.add(Link { item: 0, line: 0, units: 3 }, items, lines)
  expect not allocation.add(Link { item: 1, line: 0, units: 2 }, items, lines)
  expect allocation.add(Link { item: 1, line: 0, units: 1 }, items, lines)
  expect allocation.add(Link { item: 1, line: 1, units: 49 }, items, lines)
  expect allocation.item_used == [3, 50] and allocation.line_used == [4, 49]
}
