// How alike the family's description and the insurer's chopped one are.
import text_search
import unicode

pub fn word_set(text: Str) -> Set<Text> { Set.of(text.words().map(word => "{word}")) }

const filler = word_set("""
  a an and or of the for with w in on to by my our his her ea each pc piece pair pr item lot
  misc miscellaneous asst asstd assorted various other etc
  """)

// These describe a thing without naming it, so they can support a match but never make one.
const modifiers = word_set("""
  black white red blue green yellow brown gray grey pink purple orange beige navy gold silver
  large small medium big mini tall long short round square king queen twin full double single
  oak pine maple walnut cherry wood wooden metal steel stainless brass plastic leather cotton wool
  silk ceramic electric cordless portable antique vintage new old standard premium deluxe grade
  men women boy girl kid children set inch ft oz qt lb
  """)

// Each word in a group is read as the group's first.
const synonym_groups = """
  sofa couch settee davenport, television tv telly, refrigerator fridge, bicycle bike,
  pant trouser slack, phone telephone cellphone smartphone, curtain drape drapery, rug carpet,
  comforter duvet, pan skillet frypan, bookcase bookshelf, purse handbag, photo photograph,
  shoe sneaker, shirt tshirt tee, sweater jumper pullover, flatware silverware cutlery,
  dresser bureau, suitcase luggage, book paperback hardback hardcover novel, knife knive,
  shelf shelve, scarf scarve
  """

fn synonym_table() -> Map<Text, Text> {
  var usual = Map<Text, Text>()
  for group in synonym_groups.split(',') {
    members = group.words().list()
    for word in members { usual[word] = members[0] }
  }

  usual
}

const synonyms = synonym_table()

fn singular(word: Str) -> Text {
  if word.size > 4 and word.strip_suffix("ies") is some(stem) { return "{stem}y" }
  if ["sses", "shes", "ches", "xes"].any(ending => word.ends_with(ending)) {
    return word.trim_suffix("es")
  }

  if word.size > 2 and not word.ends_with("ss") { word.trim_suffix("s") } else { word }
}

// Returns a description's words without case, accents or punctuation.
fn plain_words(description: Str) -> List<Text> {
  folded = text_search.fold(description).replace("'", "").replace("’", "")
  var spaced = "", was_digit = false
  for c in folded.chars {
    if c.is_digit() != was_digit { spaced.push(' ') }
    spaced.push_char(if unicode.is_letter(c) or c.is_digit() { c } else { ' ' })
    was_digit = c.is_digit()
  }

  spaced.words().map(word => "{word}")
}

// Returns a description's distinct words, in the singular and without case or accents.
pub fn split(description: Str) -> List<Text> {
  all = Set.of(plain_words(description).map(word => singular(word))).keys()
  telling = all.filter(word => not filler.has(word))
  if telling.is_empty() { all } else { telling }
}

// Endings that `singular` gets wrong, and what to read them as. Since it makes "hoody" of
// "hoodies", "hoodie" has to become that too.
const odd_endings: List<(Text, Text)> = [
  ("knives", "knife"),
  ("elves", "elf"),
  ("scarves", "scarf"),
  ("leaves", "leaf"),
  ("loaves", "loaf"),
  ("halves", "half"),
  ("calves", "calf"),
  ("wolves", "wolf"),
  ("men", "man"),
  ("children", "child"),
  ("mice", "mouse"),
  ("feet", "foot"),
  ("teeth", "tooth"),
  ("geese", "goose"),
  ("cacti", "cactus"),
  ("cactuses", "cactus"),
  ("lenses", "lens"),
  ("canvases", "canvas"),
  ("atlases", "atlas"),
  ("thermoses", "thermos"),
  ("buses", "bus"),
  ("atoes", "ato"),
  ("dominoes", "domino"),
  ("heroes", "hero"),
  ("quiches", "quiche"),
  ("cloches", "cloche"),
  ("axe", "ax"),
  ("ie", "y"),
]

// Spells a word's singular and its plural the same way.
fn without_plural(word: Str) -> Text {
  usual = singular(word)
  for (ending, instead) in odd_endings {
    if (word.strip_suffix(ending) else usual.strip_suffix(ending)) is some(stem) {
      return singular("{stem}{instead}")
    }
  }

  usual
}

// Returns the words by which a line may repeat an item, sorted. They're compared exactly, so unlike
// those from `split`, they can't leave an odd plural or some filler for likeness to make up for.
pub fn exact(description: Str) -> List<Text> {
  telling = plain_words(description)
    .filter(word => { not filler.has(word) and not filler.has(singular(word)) })

  Set.of(telling.map(word => without_plural(word))).keys().sorted()
}

// These are from the description as it's written, since `split` reads 5'10 as 510.
fn numbers_in(description: Str) -> Set<Text> {
  runs = unicode.split_where(description, c => not c.is_digit())
  Set.of(runs.filter(run => not run.is_empty()).map(run => "{run}"))
}

// Whether each description has a number that the other lacks, as two sizes of one thing do.
pub fn numbers_disagree(claimed: Str, valued: Str) -> Bool {
  (ours, theirs) = (numbers_in(claimed), numbers_in(valued))
  not ours.has_all(theirs) and not theirs.has_all(ours)
}

fn is_modifier(word: Str) -> Bool { word.size < 2 or word[0].is_digit() or modifiers.has(word) }

// Returns the words that can make a match. In "Antique silver", that has to be the modifiers.
pub fn names_in(claimed: [Text]) -> List<Text> {
  names = claimed.filter(word => not is_modifier(word))
  if names.is_empty() { claimed } else { names }
}

// Whether `short` is `word` with letters left out, as TBL is "table". It may keep few vowels, or
// else COAT would pass for "coaster".
fn abbreviates(short: Str, word: Str) -> Bool {
  vowels = short.bytes[1..].count(letter => letter is 'a' | 'e' | 'i' | 'o' | 'u')
  if short.size < 2 or vowels > short.size / 6 { return false }
  if short.size == 2 and word.size > 5 { return false }

  var found = 0
  for letter in word.bytes {
    if short.get(found) == letter { found += 1 }
  }

  found == short.size
}

// Whether one letter was added, dropped, changed or swapped with the next.
fn is_one_slip_apart(a: [u8], b: [u8]) -> Bool {
  var at = 0
  while at < a.size and at < b.size and a[at] == b[at] { at += 1 }
  (x, y) = (a[at..], b[at..])
  if x.is_empty() or y.is_empty() { return x.size + y.size == 1 }
  if x[1..] == y[1..] or x[1..] == y or x == y[1..] { return true }
  x.size >= 2 and y.size >= 2 and x[0] == y[1] and x[1] == y[0] and x[2..] == y[2..]
}

// A likeness runs from 0, for nothing in common, to this.
pub const full = 10

fn spelling_likeness(claimed: Str, valued: Str) -> Int {
  if claimed[0] != valued[0] { return 0 }
  if claimed == valued { return full }
  if claimed[0].is_digit() { return 0 }
  if valued.size >= 3 and claimed.starts_with(valued) { return 9 }
  if abbreviates(valued, claimed) { return 8 }
  if min(claimed.size, valued.size) >= 6 and is_one_slip_apart(claimed, valued) { return 7 }
  if claimed.size >= 4 and valued.starts_with(claimed) { 6 } else { 0 }
}

// Both have to come from `split`.
pub fn word_likeness(claimed: Str, valued: Str) -> Int {
  require not claimed.is_empty(), not valued.is_empty()

  as_written = spelling_likeness(claimed, valued)
  usual_claimed: Str = synonyms.get(claimed) else claimed
  usual_valued: Str = synonyms.get(valued) else valued
  max(as_written, min(spelling_likeness(usual_claimed, usual_valued), 8))
}

pub data Overlap {
  of_valued: Int,        // How much of the insurer's wording is in the family's, from 0 to `full`.
  has_noun: Bool,        // Whether the insurer's has the family's head noun.
  has_every_word: Bool,  // Whether it has all of the family's words.
}

// Returns none unless the two share a word that names a thing. It doesn't count how many of the
// family's words were chopped off, or the shorter of two descriptions would win every tie.
pub fn overlap(claimed: [Text], noun: Text?, valued: [Text]) -> Overlap? {
  if not names_in(claimed).any(word => is_among(word, valued)) { return none }

  var found = 0
  for at, other in valued {
    var best = 0
    for word in claimed { best = max(best, word_likeness(word, other)) }
    if best == 0 and at == valued.size - 1 and claimed.any(word => ends_in_stump_of(word, valued)) {
      best = 7
    }

    found += best
  }

  Overlap {
    of_valued: found / valued.size,
    has_noun: noun is some(word) and is_mentioned(word, valued),
    has_every_word: claimed.all(each => is_mentioned(each, valued)),
  }
}

fn is_among(claimed: Str, valued: [Text]) -> Bool {
  valued.any(other => word_likeness(claimed, other) > 0)
}

// The column's edge may leave just a letter or two of the last word, as in STAND M.
fn ends_in_stump_of(claimed: Str, valued: [Text]) -> Bool {
  valued.last() is some(stump) and not stump[0].is_digit() and claimed.starts_with(stump)
}

fn is_mentioned(claimed: Str, valued: [Text]) -> Bool {
  is_among(claimed, valued) or ends_in_stump_of(claimed, valued)
}

// Returns the word that says what kind of thing this is, as "chair" does in "Oak chair with arms".
pub fn head_noun(description: Str) -> Text? {
  var phrase = description.lower_ascii()
  for stop in [",", "(", " - ", " with ", " for "] { phrase = phrase.cut_text(stop).0 }
  names = names_in(split(phrase))
  names.last()
}

// Returns the words of a room's name, without whatever is left of the word "room".
pub fn split_room(name: Str) -> List<Text> {
  split(name).filter(word => word is not "room" | "roo" | "ro" | "r" | "rm")
}

// Whether the insurer's name for a room, such as MSTR BDRM, can be the family's.
pub fn is_same_room(claimed: [Text], valued: [Text]) -> Bool {
  claimed.size == valued.size and every at in 0..claimed.size {
    word_likeness(claimed[at], valued[at]) > 0
      or (not claimed[at][0].is_digit() and claimed[at].starts_with(valued[at]))
  }
}
