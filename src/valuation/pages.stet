// Splits a valuation into pages, each of which begins with a header.
part of valuation

// The lines of text from one header to the next. `at` is the header's line number.
data Page { header: Header, at: Int, texts: [Str] }

// Some figure stands under almost any word of a sentence, so the number has to be the row's first.
fn is_heading_of(header: Header, row: [Char]) -> Bool {
  header.has_first_figure_under(:number, row) and is_valued_line(header, row)
}

// A sentence may have all the words of a header. In doubt, the rows below decide.
fn header_in(line: Str, below: [Str]) -> Header? {
  chars = layout.printed_chars(line)
  header = try Header.read(chars)
  look = prose.look_of(chars)
  if has_money(line) or look.is_sentence() { return none }
  is_header =
    look.is_columns() or below.any(row => is_heading_of(header, layout.printed_chars(row)))
  if is_header { header } else { none }
}

// Returns each header with its position. This goes from the end, to know where each page ends.
fn headers_in(texts: [Str]) -> List<(Int, Header)> {
  var headers = List<(Int, Header)>(), end = texts.size
  for at, line in reverse texts {
    header = header_in(line, texts[at + 1..end]) else continue
    headers.push((at, header))
    end = at
  }

  headers.reversed()
}

// The lines of text above the first header are in no page.
fn pages_in(texts: [Str]) -> List<Page> {
  headers = headers_in(texts)
  var pages = List<Page>()
  for page, (at, header) in headers {
    end = headers.get(page + 1)?.0 else texts.size
    pages.push(Page { header, at: at + 1, texts: texts[at + 1..end] })
  }

  pages
}

const drawing = ascii_set("-=*_~ ")

// Whether this is a page's number, a "continued", or a rule that's drawn across the page.
fn is_page_mark(text: Str) -> Bool {
  key = input.heading_key(text)
  ends_in_page = " {key}".cut_text(" page ").1 is some(rest)
    and rest.words().all(word => word == "of" or has_digit(word))
  ends_in_page
    or key.starts_with("continued")
    or (drawn_before(text) != "" and text.trim_chars(drawing).bytes.all(byte => byte.is_digit()))
}

// Returns the "*** " of "*** KITCHEN ***".
fn drawn_before(text: Str) -> Str { text[..text.size - text.trim_start_chars(drawing).size] }
