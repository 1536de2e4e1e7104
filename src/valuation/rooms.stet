// Follows which room the lines are in, from a ROOM column or from the headings between them.
part of valuation

// `drawn_before` is the "*** " of "*** KITCHEN ***". It's none if the heading has a label.
data RoomHeading { name: Text, drawn_before: Text? = none }

// Reads a heading such as "ROOM: Kitchen", whatever is drawn around that.
fn labeled_room(text: Str) -> RoomHeading? {
  (label, some(name)) = undecorated(text).cut(':') else return none
  if input.heading_key(label) is not "room" | "area" { return none }
  RoomHeading { name: name.cut('(').0.trim() }
}

// Reads a heading such as "*** KITCHEN ***".
fn bare_room(text: Str) -> RoomHeading? {
  name = undecorated(text.cut('(').0)
  key = input.heading_key(name)
  is_footer = is_page_mark(text) or key.words().any(word => word is "page" | "continued" | "end")
  if not 1 <= key.words().count() <= 3 or name.has(':') or is_footer { return none }
  RoomHeading { name, drawn_before: drawn_before(text) }
}

fn undecorated(text: Str) -> Str {
  unicode.trim_where(text, c => not (unicode.is_letter(c) or c.is_digit()))
}

type Rooms {
  current: Text = "",
  drawn_before: Text = "",  // This is from the last heading that had no label.
}

fn Rooms.follow_heading(edit self, heading: RoomHeading) {
  @current = heading.name
  if heading.drawn_before is some(drawn) { @drawn_before = drawn }
}

// A blank cell is the room above.
fn Rooms.follow_cell(edit self, cell: Str) {
  if not cell.is_empty() { @current = input.stated_or_blank(cell) }
}

// Whether this is a room's heading even where it stands under a description. It's told from a
// remark such as "** DENIED **" by its label, or by being drawn like the one before.
fn Rooms.is_surely_heading(self, text: Str) -> Bool {
  labeled_room(text) is not none
    or (not @drawn_before.is_empty() and drawn_before(text) == @drawn_before)
}
