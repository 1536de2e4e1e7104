// Words after the family's counts, such as "2 dozen".
import random
import server/scenarios
import ./households { Household, outcome }

with scenarios

test "a word after a count gets a warning, unless it's one such as pairs" {
  claimed = "1,Wine glasses,2 dozen,5\n2,Wool socks,6 pairs,4"
  found = outcome(Household.of_rows(claimed, "101   WOOL SOCKS                6      24.00").run())
  expect found.rows == """
    Missing,1,,,Wine glasses,,2,10.00,0.00,10.00,,
    Same price,2,101,,Wool socks,WOOL SOCKS,6,24.00,24.00,0.00,likely,
    Total,,,,,,,34.00,24.00,10.00,,
    """
  expect found.warnings
    == ["claim, row 2: \"2 dozen\" is taken as 2. The word after the count is ignored in row 2"]
}

test "a letter O for a zero in a count gets a warning, in the claim or in an answer" {
  claimed = "1,Mugs,1O,5\n2,Wool socks,10,4\n3,Cups,2o,1"
  valued = "101   WOOL SOCKS               10      40.00"
  found = outcome(Household.of_rows(claimed, valued, "2,101,1O").run())
  expect found.warnings == [
    "claim, row 2: \"1O\" is taken as 1. The word after the count is ignored in rows 2, 4",
    "sure, row 2: \"1O\" is taken as 1. The word after the count is ignored in row 2",
  ]
}

const harmless_words: List<Text> = [
  "", "each", "ea", "eas", "item", "items", "unit", "units", "piece", "pieces", "pc", "pcs", "pair",
  "pairs", "pr", "prs", "set", "sets", "box", "boxes", "pack", "packs",
]

const other_words: List<Text> = ["dozen", "doz", "o", "k", "cases", "s", "packages", "setting"]

test "each doubtful word after our counts gets one warning, with all of its rows" (seed: u64) {
  var rng = random.new(seed)
  var claimed = "", answered = "", expected = Map<Text, (Text, List<Int>)>()
  is_answer = each(false, true)
  for at in 1..=1 + rng.below(30) {
    choices = if rng.chance(0.5) {
      harmless_words
    } else {
      other_words.first_items(1 + rng.below(8))
    }

    word = choices[rng.below(choices.size)]
    count = 1 + rng.below(12)
    written = if rng.chance(0.3) { word.upper_ascii() } else { word }
    cell = "{count}{["", " "][rng.below(2)]}{written}{["", "."][rng.below(2)]}".trim()
    claimed += "{at},Mugs,{if is_answer { "12" } else { cell }},5\n"
    if is_answer { answered += "{at},101,{cell}\n" }
    if other_words.has(word) {
      expected.get_or_insert(word, ("\"{cell}\" is taken as {count}.", [])).1.push(at + 1)
    }
  }

  valued = "101   MUGS                    999     999.00"
  warnings = outcome(Household.of_rows(claimed, valued, answered).run()).warnings
  expect warnings.size == expected.size
  for _, (quote, rows) in expected {
    named = rows.map(row => "{row}").join(", ")
    expect warnings.any(
      warning => warning.contains("row {rows[0]}: {quote}") and warning.ends_with(" {named}")
    )
  }
}
