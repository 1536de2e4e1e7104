// The links between items and lines. Only this module can add one, so no unit is ever used twice.
import ./assignment { Link }
import ./belongings { Item }
import ./valuation { Line }

pub spec fn units_of_item(links: [Link], item: Int) -> Int {
  links.sum(link => if link.item == item { link.units } else { 0 })
}

pub spec fn units_on_line(links: [Link], line: Int) -> Int {
  links.sum(link => if link.line == line { link.units } else { 0 })
}

// A link pairs its units one for one, so staying within each side's count uses no unit twice.
pub spec fn uses_no_unit_twice(links: [Link], items: [Item], lines: [Line]) -> Bool {
  (every link in links {
    link.units >= 1 and link.item < items.size and link.line < lines.size
  })
    and (every at in 0..items.size { units_of_item(links, at) <= items[at].quantity })
    and (every at in 0..lines.size {
      if lines[at].quantity is some(quantity) { units_on_line(links, at) <= quantity }
    })
}

pub type Allocation {
  pub readonly links: List<Link>,
  pub readonly item_used: List<Int>,
  pub readonly line_used: List<Int>,
}
  claim every at in 0..@item_used.size { @item_used[at] == units_of_item(@links, at) }
  claim every at in 0..@line_used.size { @line_used[at] == units_on_line(@links, at) }

pub spec fn Allocation.is_sound(self, items: [Item], lines: [Line]) -> Bool {
  @item_used.size == items.size
    and @line_used.size == lines.size
    and uses_no_unit_twice(@links, items, lines)
}

pub fn Allocation.new(items: [Item], lines: [Line]) -> Allocation {
  claim result.links.is_empty() and result.is_sound(items, lines)

  Allocation {
    links: [],
    item_used: List.filled(items.size, 0),
    line_used: List.filled(lines.size, 0),
  }
}

pub fn Allocation.free_of_item(self, items: [Item], at: Size) -> Int {
  items[at].quantity - @item_used[at]
}

// Returns none for a lot, which has room for any number.
pub fn Allocation.free_on_line(self, lines: [Line], at: Size) -> Int? {
  (try lines[at].quantity) - @line_used[at]
}

// Returns false, and changes nothing, unless both sides have that many units free.
pub fn Allocation.add(edit self, link: Link, items: [Item], lines: [Line]) -> Bool {
  require link.item < items.size, link.line < lines.size
  claim if (old self).is_sound(items, lines) { @is_sound(items, lines) }
  claim @links == if result { old @links + [link] } else { old @links }

  if not 1 <= link.units <= @free_of_item(items, link.item) { return false }
  if @free_on_line(lines, link.line) is some(free) and link.units > free { return false }

  @links.push(link)
  @item_used[link.item] += link.units
  @line_used[link.line] += link.units
  true
}
