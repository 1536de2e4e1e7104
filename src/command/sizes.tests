// A match whose numbers disagree is to be checked.
import server/scenarios
import ../answers
import ../assignment { Pair }
import ../findings
import ../samples
import ./households { Household, outcome }

with scenarios

test "a match of different sizes is to be checked, and one that only lacks a size isn't" {
  claimed = "1,Samsung 65 inch TV,1,1200\n2,Samsung 43 inch TV,1,500\n3,Ladder 6 ft,1,90"
  valued = """
    101   SAMSUNG 65 IN TV          1     500.00
    102   LADDER                    1      90.00
    """
  expect outcome(Household.of_rows(claimed, valued).run()).rows == """
    Missing,1,,,Samsung 65 inch TV,,1,1200.00,0.00,1200.00,,
    Same price,2,101,,Samsung 43 inch TV,SAMSUNG 65 IN TV,1,500.00,500.00,0.00,check,
    Same price,3,102,,Ladder 6 ft,LADDER,1,90.00,90.00,0.00,likely,
    Total,,,,,,,1790.00,590.00,1200.00,,
    """
}

// Each size comes with its numbers, written out by hand so that the code has no say in them.
const sizes: List<(Text, List<Int>)> = [
  ("", []),
  ("65", [65]),
  ("43", [43]),
  ("6", [6]),
  ("65in", [65]),
  ("UN43X", [43]),
  ("(43-65)", [43, 65]),
  ("6'5", [6, 5]),
  ("6.5", [6, 5]),
  ("65 4K", [65, 4]),
  ("43 4K", [43, 4]),
]

// The words and the price are alike enough that only the sizes can raise a doubt.
test "a match is to be checked just where each side has a number that the other lacks" {
  (ours, theirs) = (sizes[each(0..sizes.size)], sizes[each(0..sizes.size)])
  is_confirmed = each(false, true)
  items = [samples.item("1", "Samsung smart TV, {ours.0}", 1, 500)]
  lines = [samples.line("101", "SAMSUNG SMRT TV {theirs.0}", 1, 500)]
  disagree = ours.1.any(n => not theirs.1.has(n)) and theirs.1.any(n => not ours.1.has(n))
  pairing = answers.Answer.pairing(Pair { item: 0, line: 0 }, :blank)
  rows = findings.read(
    Household.of(items, lines, if is_confirmed { [pairing] } else { [] }).run().stdout
  )
  expect rows.map(row => row.basis).join(",")
    == if is_confirmed { "confirmed" } else if disagree { "check" } else { "likely" }
}
