// Tells a valuation's lines from the other rows of text on its pages.
part of valuation

type RowKind =
  | line
  | wrapped  // It's more of the description above.
  | room(RoomHeading)
  | total
  | left_out(because: Text)  // It isn't a line, but has a line's number or some money.
  | other

// `may_be_wrapped` says that the row above is a line, or more of its description.
fn Reader.kind_of(
  self,
  header: Header,
  printed: Printed,
  text: Str,
  may_be_wrapped: Bool,
) -> RowKind {
  chars = printed.chars
  if @is_valued(header, chars, text) {
    is_total = input.is_total_label(printed.cell(:description), "")
    return if is_total { :left_out("this is taken for a total") } else { :line }
  }

  if may_be_wrapped and @is_wrapped(printed, text) { return :wrapped }
  if labeled_room(text) is some(heading) { return :room(heading) }

  is_money = shows_money(header, chars, text)
  if @letterhead.has(text) {
    if is_money { :left_out("this is also above the first header") } else { :other }
  } else if is_numbered(header, chars) and not has_amount(header, chars) {
    :left_out("this has no amount")
  } else if is_numbered(header, chars) {
    :left_out("this is taken for a sentence")
  } else if is_plain_total(text, @rooms.current) {
    if is_money or has_amount(header, chars) { :total } else { :other }
  } else if is_money {
    :left_out("this has no line number")
  } else if not header.has(:room)
      and not input.mentions_total(text)
      and bare_room(text) is some(heading) {
    :room(heading)
  } else {
    :other
  }
}

fn Reader.is_valued(self, header: Header, chars: [Char], text: Str) -> Bool {
  is_valued_line(header, chars) and not @letterhead.has(text)
}

// Whether text that stands under a description is more of it.
fn Reader.is_wrapped(self, printed: Printed, text: Str) -> Bool {
  is_room = @rooms.is_surely_heading(text)
  is_total = has_money(text) and is_plain_total(text, @rooms.current)
  not text.is_empty()
    and printed.cell(:description) == text
    and not (is_room or is_total or is_page_mark(text) or @letterhead.has(text))
}

// Accepts 12, 0012., A-12 and 3.12b, but not a date.
fn is_line_number(word: Str) -> Bool {
  bytes = word.trim_suffix(".").bytes
  bytes.any(byte => byte.is_digit())
    and bytes.count(byte => not (byte.is_digit() or byte.is_letter())) <= 1
}

fn is_numbered(header: Header, chars: [Char]) -> Bool {
  header.words_under(:number, chars).first() is some(word) and is_line_number(word)
}

fn has_figure(header: Header, field: Field, chars: [Char]) -> Bool {
  header.words_under(field, chars).any(word => has_digit(word))
}

fn has_amount(header: Header, chars: [Char]) -> Bool {
  [Field.price, Field.cost, Field.value].any(field => has_figure(header, field, chars))
}

fn has_count_and_amount(header: Header, chars: [Char]) -> Bool {
  has_figure(header, :quantity, chars) and has_amount(header, chars)
}

// A sentence may have figures just where a line does. A crowded line may look like a sentence too,
// but each of its cells can be read.
fn is_sentence(header: Header, chars: [Char]) -> Bool {
  if not prose.look_of(chars).may_be_sentence() { return false }
  var unheeded = List<Problem>()
  columns = header.layout([chars])
  _ = Printed { at: 0, chars, layout: columns }.line("", edit unheeded) catch Problem(_) {
    return true
  }

  false
}

fn is_valued_line(header: Header, chars: [Char]) -> Bool {
  is_numbered(header, chars) and has_amount(header, chars) and not is_sentence(header, chars)
}

// A whole number is taken for money if it's in a column of money, and not just after a word, as it
// is in "Page 1".
fn shows_money(header: Header, chars: [Char], text: Str) -> Bool {
  has_money(text)
    or has_count_and_amount(header, chars)
    or [Field.price, Field.cost, Field.deduction, Field.value].any(field => {
      header.lone_words_under(field, chars).any(word => has_digit(word))
    })
}

// Tells "TOTAL" and "TOTAL DEN" from a line that has lost its number, such as TOTAL GYM.
// So a total may have a count or name its room, but not both.
fn is_plain_total(text: Str, room: Str) -> Bool {
  without_figures = text.words().filter(word => figures.read_deduction(word) is none).join(" ")
  without_money = text.words().filter(word => not has_money(word)).join(" ")
  input.is_total_label(without_figures, "") or input.is_total_label(without_money, room)
}
