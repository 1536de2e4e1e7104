// Tells the sentences of an insurer's letter from the header and rows of its table.
import ./input
import ./words

// No capital or full stop is looked for, since a letter may be in capitals and wrapped anywhere.
const grammar_words = words.word_set("""
  a an the this that these those any every all its it their them they we us our you your
  is are was were be been has have had do does will would may can must should not please
  and or but if so as than then which where when
  of to for with in on at by from about above below under after before
  """)

fn is_grammar(word: Str) -> Bool { grammar_words.has(input.heading_key(word)) }

fn ends_clause(word: Str) -> Bool { word.bytes.last() is some(',' | ';' | '?' | '!') }

// Printers also widen the spaces of a sentence a little, after its punctuation or to straighten its
// edge. After its first word, which may be a paragraph's number, there may be a whole tab.
fn may_part_columns(left: Str, spaces: Int, right: Str, is_first: Bool) -> Bool {
  is_in_sentence = ends_clause(left)
    or left.bytes.last() is some('.' | ':' | ')')
    or is_grammar(left)
    or is_grammar(right)
  spaces >= if not is_in_sentence { 2 } else if is_first { 9 } else { 4 }
}

// What speaks for and against a line of text being a sentence.
pub type Look {
  grammar: Int = 0,  // Words such as "the", and ends of clauses.
  gaps: Int = 0,     // Runs of two or more spaces that may part columns.
  has_wide_gap: Bool = false,
}

pub fn look_of(chars: [Char]) -> Look {
  var line = ""
  for c in chars { line.push_char(c) }

  var look = Look {}, spaces = 1, seen = List<Str>()
  for word in line.trim().split(' ') {
    if word.is_empty() {
      spaces += 1
      continue
    }

    if is_grammar(word) or ends_clause(word) { look.grammar += 1 }
    if spaces > 1
        and seen.last() is some(left)
        and may_part_columns(left, spaces, word, seen.size == 1) {
      look.gaps += 1
      if spaces >= 3 { look.has_wide_gap = true }
    }

    seen.push(word)
    spaces = 1
  }

  look
}

pub fn Look.is_columns(self) -> Bool {
  if @grammar == 0 { @gaps > 0 } else { @has_wide_gap and @gaps >= @grammar + 2 }
}

pub fn Look.may_be_sentence(self) -> Bool { @grammar > 0 and not @has_wide_gap }

// One word of grammar isn't enough, since a table has phrases too, such as MAKE AND MODEL.
pub fn Look.is_sentence(self) -> Bool { @may_be_sentence() and @grammar >= @gaps + 2 }

const letter_words = words.word_set("""
  we our you your please dear sincerely regards is are was were has have will
  claim policy valuation description
  """)

// Whether a few words, such as "Thank you.", are more likely a letter's than a description's.
pub fn has_letter_word(text: Str) -> Bool {
  input.heading_key(text).words().any(word => letter_words.has(word))
}
