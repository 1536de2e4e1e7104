import random
import ./case { Case }
import ./letters
import ./printouts { column }

const header = "LINE DESCRIPTION        QTY      RCV   DEPREC      ACV\n"
const sofa = "1    SOFA              1 EA   900.00   300.00   600.00\n"

fn lines_in(text: Str) -> List<Line> {
  var warnings = List<Problem>()
  lines = read(text, edit warnings)
  expect warnings == []
  lines
}

fn warnings_in(text: Str) -> List<Text> {
  var warnings = List<Problem>()
  _ = read(text, edit warnings)
  warnings.map(warning => warning.message)
}

test "every column is read" {
  expect lines_in("""
    LINE ROOM  DESCRIPTION  CAT  QTY UNIT  PRICE   TAX     RCV  AGE/LIFE  DEP%   DEPREC    ACV
    007. DEN   LAMP TBL     LIT    2 EA    40.00  4.00   84.00  3/10 yrs   30%  (25.20)  58.80
    """)
    == [
      Line {
        number: "007",
        description: "LAMP TBL",
        quantity: 2,
        cost: 84,
        value: 58.80,
        tax: 4,
        room: "DEN",
        category: "LIT",
        age: Age.of(3),
        printed_rate: 30,
      },
    ]
}

test "a valuation is read through its pages, room headings, wrapped descriptions and totals" {
  lines = lines_in("""
    ACME MUTUAL
    100 Main Street               Claim 4471
    ROOM: Den
    LINE DESCRIPTION      QTY            ACV
    ---- ---------------- ---     ----------
    1    SOFA, THREE SEAT   1         600.00
         LEATHER
         TOTAL DEN                    600.00

    *** HALL ***
    2    TOTAL GYM          1          50.00
    2027-01-05                        Page 1
    \u{c}ACME MUTUAL
    100 Main Street               Claim 4471
      LINE DESCRIPTION  QTY      ACV
      3    COAT           2    80.00
    GRAND TOTAL               730.00
    """)
  expect lines.map(line => "{line.room}: {line.description} {line.value}")
    == ["Den: SOFA, THREE SEAT LEATHER 600.00", "HALL: TOTAL GYM 50.00", "HALL: COAT 80.00"]
}

test "what stands between the lines isn't more of a description" {
  lines = lines_in("""
           ACME MUTUAL
    LINE DESCRIPTION          QTY     ACV
         *** DEN ***
    1    SOFA                   1  600.00
         *** KITCHEN ***
    2    LAMP                   1   50.00
           Page 1 of 2
    3    RUG                    1   80.00
    \u{c}       ACME MUTUAL
    LINE DESCRIPTION          QTY     ACV

             - 2 -
    4    MAT                    1   10.00
         -----------------
    """)
  expect lines.map(line => "{line.room}: {line.description}")
    == ["DEN: SOFA", "KITCHEN: LAMP", "KITCHEN: RUG", "KITCHEN: MAT"]
}

test "a page of short descriptions has the same columns as the others" {
  lines = lines_in("""
    LINE            DESCRIPTION           QTY     RCV
    101   SOFA LEATHER THREE SEAT           1  900.00
    \u{c}LINE            DESCRIPTION           QTY     RCV
    102   LAMP                              2  100.00
    """)
  expect lines[1].number == "102" and lines[1].description == "LAMP"
}

test "a description that isn't found gets a warning" {
  expect warnings_in(
    "LINE            DESCRIPTION  QTY    RCV\n102   LAMP                     2  10.00"
  ) == ["this is counted as line 102 LAMP, with no description"]
}

test "amounts that aren't printed are worked out" {
  line = lines_in(
    each(
      "NO DESC QTY PRICE  TAX  DEPR\n1  MUG    3  3.00 1.00  2.50",
      "NO DESC QTY   RCV  DEPR\n1  MUG    3 10.00   25%",
      "NO DESC QTY  DEPR   ACV\n1  MUG    3  2.50  7.50",
    )
  )[0]
  expect line.cost == 10 and line.value == 7.50
}

test "a heading of two words is read as one" {
  (heading, figure) =
    each(("TOTAL PRICE", "40.00"), ("  EXT PRICE", "40.00"), ("     RCV EA", "20.00"))
  var warnings = List<Problem>()
  expect read("NO DESC QTY  {heading}\n1  LAMP   2        {figure}", edit warnings)[0].cost == 40
  expect warnings.map(warning => warning.message).join("")
    == if heading == "TOTAL PRICE" {
      "TOTAL PRICE is taken for the heading of one column"
    } else {
      ""
    }
}

test "a word between two headings goes with the one whose figures are under it, or the second" {
  line = lines_in(
    each(
      "NO DESC QTY PRICE EXT PRICE\n1  LAMP   2 20.00     40.00",
      "NO DESC QTY RCV EA ACV\n1  LAMP   2  20.00  40",
    )
  )[0]
  expect line.cost == 40 and line.value == 40
}

test "EACH and TOTAL are two headings if there are figures under both" {
  line = lines_in("NO DESC QTY  EACH TOTAL  TAX\n1  LAMP   2 20.00 43.00 3.00")[0]
  expect line.cost == 43 and line.tax == 3
}

test "a percentage isn't taken off as dollars" {
  var warnings = List<Problem>()
  line = read("NO DESC QTY     RCV  % DEP\n1  SOFA   1  900.00     30", edit warnings)[0]
  expect line.value == 630
  expect warnings == [Problem { at: 1, message: "% DEP is taken for the heading of one column" }]
}

test "a rate beside an ACV is a deduction for age, and not a lower price" {
  line = lines_in("NO DESC QTY DEP%     ACV\n1  SOFA   1  30%  630.00")[0]
  expect line.cost == 900 and line.value == 630
}

test "a line with no ACV isn't taken to be paid in full without a warning" {
  expect warnings_in("NO DESC QTY    RCV  ACV\n1  SOFA   1 900.00  {each("-", "N/A", "")}")
    == ["there's no figure for what was allowed here, so it's taken to be $900.00"]
}

test "an age in months isn't read as years" {
  text = each(
    "NO DESC QTY    AGE/LIFE   ACV\n1  SOFA   1  18/120 mos  7.00",
    "NO DESC QTY  AGE MOS   ACV\n1  SOFA   1  18       7.00",
  )
  expect lines_in(text)[0].age == Age.of(1.5)
}

test "a lot or a measure has no count" {
  lines = lines_in("""
    NO DESCRIPTION        QTY    ACV
    1  BOOKS            1 LOT   9.00
    2  TOYS               LOT   9.00
    3  MISC UTENSILS     1 EA   9.00
    4  CARPET         12.5 SF   9.00
    5  SHIRTS ASST      12 EA   9.00
    6  PIANO                0   0.00
    """)
  expect Case.unanswered([], lines).lines.map(line => line.quantity)
    == [none, none, none, none, 12, 0]
}

test "a MISC in the wrapped rest of a description makes no lot" {
  lines = lines_in(header + sofa + "     MISC")
  expect lines[0].description == "SOFA MISC" and Case.unanswered([], lines).lines[0].quantity == 1
}

test "a line of one that says total gets a warning only if it may be a lot" {
  expect warnings_in(header + "1    TOTAL GYM         1 EA    50.00     0.00    50.00") == []
  expect warnings_in(header + "1    MISC TOTAL        1 EA    50.00     0.00    50.00")
    == ["this is counted, though it may be a total. If it is, delete it: MISC TOTAL"]
}

test "money that's left out or doesn't add up gets a warning" {
  expect warnings_in(
    header + sofa + """
      2    RUG               1 EA    80.00    10.00    60.00
           VASE              1 EA    20.00     0.00    20.00
      4    PIANO             1 EA   DENIED
      TOTAL                                           680.00
      """
  )
    == [
      "the deduction says $10.00, but $20.00 was taken off",
      "this has no line number, so it's left out: VASE 1 EA 20.00 0.00 20.00",
      "this has no amount, so it's left out: 4 PIANO 1 EA DENIED",
      "the total $680.00 isn't the sum of the lines above it",
    ]
}

test "a line without a number isn't passed over as a total, though it adds up" {
  row = each(
    "     TOTAL GYM            1    50.00             50.00",
    "TOTAL GYM 1 50.00",
    "     TOTAL LOSS                50.00             50.00",
    "     PIANO                                          50",
    "     PIANO, $50             DENIED",
  )
  mat = "1    MAT               1 EA    50.00     0.00    50.00\n"
  expect warnings_in(each("", "ROOM: Gym\n") + header + mat + row)
    == ["this has no line number, so it's left out: {input.tidy(row)}"]
}

test "a total with a line number isn't allowed a second time" {
  expect warnings_in(header + sofa + "2    SUBTOTAL             1   900.00   300.00   600.00")
    == ["this is taken for a total, so it's left out: 2 SUBTOTAL 1 900.00 300.00 600.00"]
}

test "money isn't passed over as a letterhead, a room or the rest of a description" {
  vase = "     VASE              1 EA       20                20\n"
  expect warnings_in(vase + header + sofa + "     LAMP 1 5.00\nAREA: RUG    80.00\n" + vase) == [
    "this is above the header, so it's left out: VASE 1 EA 20 20",
    "this is taken for more of the description above, so its money isn't counted: LAMP 1 5.00",
    "this is taken for a room, so it's left out: AREA: RUG 80.00",
    "this is also above the first header, so it's left out: VASE 1 EA 20 20",
  ]
}

test "a total is checked wherever it's printed" {
  (total, sum) = each(("TOTAL                         ", "900.00"), ("TOTAL: ", "600.00"))
  expect warnings_in(header + sofa + total + sum) == []
  expect warnings_in(header + sofa + total + "750.00")
    == ["the total $750.00 isn't the sum of the lines above it"]
}

test "money under an unknown heading gets one warning" {
  expect warnings_in("NO DESC QTY   RCV  WEAR\n1  MUG    3 10.00  2.50\n2  CUP    3 10.00  1.50")
    == ["the column with 2.50 has an unknown heading, so it isn't used"]
}

test "a figure under an unknown heading gets a warning if it may be the deduction" {
  figure = each("300", "30%")
  expect warnings_in("NO DESC QTY  RCV  WEAR\n1  SOFA   1  900   {figure}")
    == ["the column with {figure} has an unknown heading, so it isn't used"]
}

test "a line that can't be read is refused, with its number" {
  row = each(
    "2    RUG               1 EA    80.00     0.00    8O.00",
    "2    RUG               1 EA    80.00     0.00    90.00",
    "2    RUG               SOME    80.00     0.00    80.00",
    "2    RUG                 -1    80.00     0.00    80.00",
    "01   RUG               1 EA    80.00     0.00    80.00",
  )
  expect lines_in(header + sofa + row) fails Problem { at: some(3), .. }
}

test "a valuation needs a clear header, with its lines below" {
  expect lines_in(
    each(
      "",
      sofa,
      header,
      sofa + header + sofa,
      "NO DESC ACV\n1  RUG  5.00",
      "NO DESC QTY  ACV  NET\n1  RUG    1 5.00 4.00",
      "NO DESC QTY  AGE YRS  AGE MOS   ACV\n1  RUG    1        3        6  5.00",
    )
  ) fails Problem { .. }
}

test "a sentence that begins with a number isn't a valued line, before the pages or after" {
  sentence = each(
    "30 days ago we paid you an advance on this loss, $2,000.00 in all.\n",
    "3.\tWe have paid you an advance, $2,000.00 in all.\n",
    "2  checks  totaling  exactly  $2,000.00  went  to  you.\n",
  )
  text = each(sentence + header + sofa, header + sofa + "\n" + sentence)
  expect warnings_in(text).map(warning => warning.contains("$2,000.00")) == [true]
}

test "a crowded line that reads like a sentence is counted, with a warning" {
  crowded = "1001 SET OF POTS AND PA 1 EA 250.00"
  text = "LINE DESCRIPTION         QTY    RCV\n{crowded}\n1002 RUG                1 EA  80.00"
  expect warnings_in(text) == ["this is counted, though it may be a sentence: {crowded}"]
}

test "a wordy description doesn't make a line a sentence" {
  row = "1    SET OF A, B AND C  LOT   900.00   300.00   600.00"
  expect lines_in(header + row)[0].description == "SET OF A, B AND C"
}

test "a description that ends in IN, before a wide space, doesn't make a line a sentence" {
  text = "LINE DESCRIPTION            QTY    RCV\n1.   SET OF PANS, 9 IN     1 EA 900.00"
  expect lines_in(text)[0].description == "SET OF PANS, 9 IN"
}

test "a letter's words just under a description get a warning" {
  text = each("Thank you.", "NO DESCRIPTION WAS")
  expect warnings_in("{header}{sofa}     {text}")
    == ["this is taken for more of the description above: {text}"]
}

test "a few words of a letter aren't a header because figures happen to stand under them" {
  words = each(
    "      claim. Check each line: description,",
    "NET  OF  DEPRECIATION.  NO  DESCRIPTION  WAS",
    "      value.  Check  each  line:  description,  quantity,",
    "this  claim.  Check  each  line: description, quantity,",
  )
  row = "1     END TABLE      2     4.00            IKEA"
  text = "LINE  DESCRIPTION  QTY      RCV  MAKE AND MODEL\n\n{words}\n{row}"
  expect lines_in(text).map(line => line.description) == ["END TABLE"]
}

test "a header may have a phrase in it, or no wide space" {
  text = each(
    "LINE  DESCRIPTION  MAKE AND MODEL  QTY  RCV\n1     SOFA         IKEA            1    900",
    "Line  Description, in brief  Qty  Value.\n1     SOFA                     1     900",
    "NO DESC QTY RCV MAKE\n1  SOFA   1 900 IKEA",
  )
  expect lines_in(text).map(line => "{line.description} {line.value}") == ["SOFA 900.00"]
}

test "a real header with two columns for one thing is refused, on any page" {
  page = each(
    "LINE  ITEM  DESCRIPTION  QTY  RCV\n2     7     RUG            1   80",
    "LINE  ITEM  DESCRIPTION  MAKE AND MODEL  QTY  RCV\n2     7     RUG          IKEA              1   80",
    "NO REF DESC QTY RCV\n2  7   RUG    1  80",
  )
  expect lines_in(each("", header + sofa) + page) fails Problem {
    message: "two columns give the number. Rename one",
    ..,
  }
}

test "any columns that show a line's cost and its deduction give the same line" (seed: u64) {
  var rng = random.new(seed)
  known = printouts.draw(edit rng)
  money = [
    column("PRICE", known, each => "{each.price}"),
    column("RCV", known, each => "{each.cost()}"),
    column("DEP%", known, each => "{each.rate}%"),
    column("DEPREC", known, each => "{each.deduction()}"),
    column("ACV", known, each => "{each.value()}"),
  ]

  // The first two show the cost, the next two what's taken off, and the last what's left.
  (first, second) = each((0, 2), (0, 3), (0, 4), (1, 2), (1, 3), (1, 4), (2, 4), (3, 4))
  var columns = printouts.first_columns(known)
  for at, shown in money {
    if at == first or at == second or rng.chance(0.2) { columns.push(shown) }
  }

  lines = lines_in(printouts.print(columns).join("\n"))
  expect lines.size == known.size
  for at, line in lines {
    expect line.value == known[at].value()

    // If everything was taken off, a rate and an ACV of 0 don't show what it cost.
    expect line.cost == known[at].cost() or (first == 2 and known[at].rate == 100)
  }
}

// Draws a heading that's `noun` with one of `qualifiers` before or after it.
fn qualified(edit rng: random.Rng, nouns: [Str], qualifiers: [Str]) -> Text {
  (noun, qualifier) = (nouns[rng.below(nouns.size)], qualifiers[rng.below(qualifiers.size)])
  if rng.chance(0.5) { "{noun} {qualifier}" } else { "{qualifier} {noun}" }
}

test "whatever a heading of two words says, what was allowed isn't misread unsaid" (seed: u64) {
  var rng = random.new(seed)
  known = printouts.draw(edit rng)
  (for_one, for_all) = (["EA", "EACH", "UNIT"], ["TOTAL", "EXT", "EXTENDED"])
  (costs, values, deductions) = (["PRICE", "RCV"], ["ACV", "VALUE", "NET"], ["DEP", "DEPREC"])
  cost = column("RCV", known, line => "{line.cost()}")
  taken = column("DEPREC", known, line => "{line.deduction()}")
  var money: List<printouts.Column> = match each(0..7) {
    0 => [column(qualified(edit rng, costs, for_one), known, line => "{line.price}"), taken]
    1 => [column(qualified(edit rng, costs, for_all), known, line => "{line.cost()}"), taken]
    2 => [column(qualified(edit rng, values, for_all), known, line => "{line.value()}")]
    3 => [column(qualified(edit rng, values, for_one), known, line => "{line.value_of_one()}")]
    4 => [
      cost,
      column(qualified(edit rng, deductions, ["%", "RATE"]), known, line => "{line.rate}"),
    ]
    5 => [
      cost,
      column(qualified(edit rng, deductions, for_all), known, line => "{line.deduction()}"),
    ]
    else => [
      column("PRICE", known, line => "{line.price}"),
      column("DEP%", known, line => "{line.rate}"),
      column(qualified(edit rng, ["TAX"], ["%", "RATE"]), known, _ => "8"),
    ]
  }

  align: printouts.Align = each(:left, :right)
  for edit shown in money { shown.align = align }
  var warnings = List<Problem>()
  text = printouts.print(printouts.first_columns(known) + money).join("\n")
  lines = read(text, edit warnings) catch Problem(_) { return }

  // Saying how a heading was read is no excuse for misreading it.
  expect warnings.any(warning => warning.at != 1)
    or lines.map(line => Usd(line.value)) == known.map(line => line.value())
}

test "where a figure is left blank, a line gets what was allowed or a message" (seed: u64) {
  var rng = random.new(seed)
  known = printouts.draw(edit rng)
  var money = [
    column("PRICE", known, each => "{each.price}"),
    column("RCV", known, each => "{each.cost()}"),
    column("ACV", known, each => "{each.value()}"),
  ]

  at = rng.below(known.size)
  for edit each in money {
    if rng.chance(0.5) { each.cells[at] = ["", "-", "N/A"][rng.below(3)] }
  }

  // A file with no lines is refused, so one whole line has to be left.
  if known.size == 1 and money.all(each => not has_digit(each.cells[0])) { return }
  var warnings = List<Problem>()
  lines = read(printouts.print(printouts.first_columns(known) + money).join("\n"), edit warnings)
  expect warnings.all(warning => warning.at == at + 2)
  expect warnings.size == 1 or lines.map(line => Usd(line.value)) == known.map(each => each.value())
}

test "page headers, room headings and totals change no description or room, wherever they stand" (
  seed: u64,
) {
  var rng = random.new(seed)
  known = printouts.draw(edit rng)
  var columns = printouts.first_columns(known)
  columns[1].heading = "DESCRIPTION".pad_end(40)
  columns.push(column("RCV", known, each => "{each.cost()}"))
  rows = printouts.print(columns)
  indent = " ".repeat([0, 6, 12][rng.below(3)])
  (before, after) = each(("ROOM: ", ""), ("*** ", " ***"), ("-- ", " --"))
  top = "{indent}ACME MUTUAL\n{rows[0]}\n"

  var text = copy top, room = "", expected = List<Text>()
  for at, valued in known {
    if at == 0 or rng.chance(0.3) {
      room = ["DEN", "KITCHEN", "BEDROOM 2"][rng.below(3)]
      text += "{indent}{before}{room}{after}\n"
    }

    // The rest of a description may itself look much like these.
    rest = ["", "200 PAGE 3 PACK", "(BLUE)", "12 X 9", "** DENIED **", "- TORN"][rng.below(6)]
    text += "{rows[at + 1]}\n" + if rest.is_empty() { "" } else { "      {rest}\n" }
    expected.push("{room}: {valued.description} {rest}".trim())
    text += match rng.below(8) {
      0 => "{indent}Page {at + 1} of 9\n\u{c}{top}"
      1 => "{indent}Claim 4471, page {at + 1}\n"
      2 => "\n{indent}- {at + 1} -\n"
      3 => "{indent}(continued)\n"
      4 => "\u{c}{top}"
      5 => "{indent}==========\n"
      6 => "{indent}SUBTOTAL {valued.cost()}\n"
      else => ""
    }
  }

  expect lines_in(text).map(line => "{line.room}: {line.description}") == expected
}

test "where the pages break doesn't change what's read" (seed: u64) {
  var rng = random.new(seed)
  known = printouts.draw(edit rng)
  var columns = printouts.first_columns(known)
  columns[1].heading = each("DESCRIPTION", "DESCRIPTION OF ITEM")
  columns[1].align = each(printouts.Align.all)
  columns.push(column("RCV", known, each => "{each.cost()}"))
  rows = printouts.print(columns)

  var paged = ""
  for at, row in rows {
    if at > 1 and rng.chance(0.5) { paged += "\u{c}{rows[0]}\n" }
    paged += "{row}\n"
  }

  lines = lines_in(paged)
  expect lines.map(line => line.description) == known.map(each => each.description)
  expect lines == lines_in(rows.join("\n"))
}

test "an age is the same, wherever its unit is written" (years: u8) {
  (unit, per_year) = each(("yrs", 1), ("YEARS", 1), ("mo", 12), ("MOS", 12), ("months", 12))
  (age, life) = (Int(years) * per_year, 10 * per_year)
  (heading, cell) = each(
    ("AGE", "{age} {unit}"),
    ("AGE/LIFE", "{age}/{life} {unit}"),
    ("AGE/LIFE", "{age} {unit}/10 yrs"),
    ("AGE {unit}", "{age}"),
    ("AGE ({unit})", "{age}"),
    ("AGE IN {unit}", "{age}"),
    ("AGE/LIFE ({unit})", "{age}/{life}"),
  )

  known = [printouts.Valued { description: "SOFA", count: 1, price: 900, rate: 0 }]
  var columns = printouts.first_columns(known)
  columns.push(printouts.Column { heading, cells: [cell], align: each(:left, :right) })
  columns.push(column("RCV", known, line => "{line.cost()}"))
  expect lines_in(printouts.print(columns).join("\n"))[0].age == Age.of(figures.Years(Int(years)))
}

test "a letter before, between or after the pages changes no line unsaid, and its money is named" (
  seed: u64,
) {
  var rng = random.new(seed)
  for _ in 0..10 {
    known = printouts.draw(edit rng)
    var columns = printouts.first_columns(known)
    columns.push(column("RCV", known, each => "{each.cost()}"))
    if rng.chance(0.3) { columns.push(column("MAKE AND MODEL", known, _ => "IKEA")) }
    rows = printouts.print(columns)

    // The letter stands above the row at `place`, and the page after it may have no header.
    place = rng.below(rows.size + 1)
    letter = letters.draw(edit rng)
    var texts = copy rows[..place]
    if rng.chance(0.7) { texts.push("") }
    letter_at = texts.size + 1
    texts += letter
    if 0 < place < rows.size and rng.chance(0.5) { texts.push(rows[0]) }
    texts.extend(rows[place..])

    var warnings = List<Problem>()
    var lines = read(texts.join("\n"), edit warnings)
    for at, text in letter {
      expect not text.contains("$") or warnings.any(warning => warning.at == letter_at + at)
    }

    // A letter's last few words can't be told from a room's heading, as README.md says.
    if 0 < place < rows.size and letter.any(text => text.words().count() <= 3) {
      for edit line in lines { line.room = "" }
    }

    expect lines == lines_in(rows.join("\n"))
      or warnings.any(
        warning => warning.at == letter_at and warning.message.contains("description above")
      )
  }
}

test "TOTAL is the ACV beside another column for the cost" {
  line = lines_in(
    "NO DESC QTY  {each("  RCV", "TOTAL")}  DEPR  TOTAL\n1  MUG    3  10.00  2.50   7.50"
  )[0]
  expect line.cost == 10 and line.value == 7.50
}

test "TOTAL is the cost beside an ACV, or to the left of the deduction" {
  line = lines_in(
    each(
      "NO DESC QTY  DEPR  TOTAL   ACV\n1  MUG    3  2.50  10.00  7.50",
      "NO DESC QTY  TOTAL  DEPR\n1  MUG    3  10.00  2.50",
      "NO DESC QTY  DEPR  TOTAL RCV\n1  MUG    3  2.50      10.00",
    )
  )[0]
  expect line.cost == 10 and line.value == 7.50
}

test "tax and a rounded price don't hide which TOTAL is" {
  line = lines_in(
    "NO DESC QTY  PRICE   TAX  DEPR  TOTAL\n1  MUG    3   3.33  0.80  2.50  {each("10.80", " 8.30")}"
  )[0]
  expect line.cost == 10.80 and line.value == 8.30
}

test "a tax as large as the deduction doesn't pass TOTAL off as the cost" {
  text = "NO DESC QTY  PRICE   TAX  DEPR  TOTAL\n1  MUG    1  10.00  0.80  0.80  10.00"
  var warnings = List<Problem>()
  expect read(text, edit warnings)[0].value == 10 and warnings.size == 1
}

test "lines that disagree about TOTAL don't settle it, and get one warning for all their pages" {
  total = each("40.00", "37.00")
  text = """
    NO DESC QTY  PRICE   DEPR  TOTAL
    1  MUG    1  10.00   2.00  10.00
    NO DESC   QTY  PRICE   DEPR  TOTAL
    2  RUG      1  50.00  10.00  {total}
    """
  var warnings = List<Problem>()
  expect read(text, edit warnings).map(line => "{line.value}") == ["10.00", total]
  expect warnings.map(warning => warning.message.starts_with("TOTAL is taken")) == [true]
}

test "one page settles TOTAL for the others" {
  lines = lines_in("""
    NO DESC QTY  PRICE   DEPR  TOTAL
    1  TOYS LOT          2.00  10.00
    NO DESC   QTY  PRICE   DEPR  TOTAL
    2  RUG      1  50.00  10.00  50.00
    """)
  expect lines.map(line => line.value) == [8, 40]
}

test "a price that's headed RATE isn't taken off as a percentage" {
  var warnings = List<Problem>()
  line = read("NO DESC QTY   RATE   TOTAL\n1  CHAIR  4  80.00  320.00", edit warnings)[0]
  expect line.cost == 320 and line.value == 320 and line.printed_rate is none
  expect warnings.map(warning => warning.message)
    == ["RATE is taken for the price of one. Head it PRICE if it is, or DEP% if it's a percentage"]
}

test "a RATE that the figures don't bear out as a price is still a percentage" {
  (rate, warning_count) = each(("30", 0), ("30%", 0), ("30.00", 1))
  var warnings = List<Problem>()
  line = read("NO DESC QTY     RCV  RATE\n1  SOFA   1  900.00  {rate}", edit warnings)[0]
  expect line.value == 630 and warnings.size == warning_count
}

test "one line that fits by chance doesn't make RATE a price, but gets it a warning" {
  text = "NO DESC QTY  RCV  RATE\n1  SOFA   1  900    30\n2  MUG    4  100    25"
  var warnings = List<Problem>()
  expect read(text, edit warnings).map(line => line.value) == [630, 75]
  expect warnings.map(warning => warning.message.contains("deduction's percentage")) == [true]
}

test "a line whose figures had no say in what the headings mean isn't counted by them unsaid" {
  expect warnings_in("""
    NO DESC QTY    RATE  EXT PRICE  DEPR
    1  RUG    3    2.00  5.10        15%
    2  LAMP   2  900.00  1800.00      0%
    """)
    .has("this has no amount, so it's left out: 1 RUG 3 2.00 5.10 15%")
}

test "a tax that follows the extended price is added to it" {
  line = lines_in("""
    NO DESC QTY  UNIT PRICE  EXT PRICE    TAX
    1  CHAIR  4      100.00     400.00  32.00
    """)[0]
  expect line.cost == 432 and line.value == 432 and line.tax == 32
}

// Returns none if the valuation is refused.
fn read_printout(
  known: [printouts.Valued],
  money: [printouts.Column],
) -> (List<Line>, List<Text>)? {
  var warnings = List<Problem>(), columns = printouts.first_columns(known)
  columns.extend(money)
  lines = read(printouts.print(columns).join("\n"), edit warnings) catch Problem(_) { return none }
  (lines, warnings.map(warning => warning.message))
}

test "a TOTAL after the deduction is read as what the other figures show, or as ACV with a warning" (
  seed: u64,
) {
  var rng = random.new(seed)
  known = printouts.draw(edit rng)
  (is_net, has_price) = (each(false, true), each(false, true))
  (has_rate, has_deduction) = each((true, false), (false, true), (true, true))
  var money = List<printouts.Column>()
  if has_price { money.push(column("PRICE", known, line => "{line.price}")) }
  if has_rate { money.push(column("DEP%", known, line => "{line.rate}%")) }
  if has_deduction {
    money.push(column("DEPREC", known, line => "{line.deduction()}"))
  }

  rng.shuffle(edit money)
  total = column("TOTAL", known, line => "{if is_net { line.value() } else { line.cost() }}")

  // A cost can't be less than its deduction, and nothing is left after a rate of 100%.
  is_shown = has_price or (has_rate and has_deduction) or known.any(line => {
    if is_net {
      has_deduction and line.deduction() > line.value()
    } else {
      has_rate and line.rate == 100
    }
  })

  is_settled = is_shown or known.all(line => line.rate == 0)
  heading = if is_net or not is_settled { "ACV" } else { "RCV" }
  (lines, warnings) = read_printout(known, money + [total]) else panic("it can be read")
  expect lines == read_printout(known, money + [printouts.Column { ..total, heading }])?.0
  expect warnings.map(warning => warning.contains("TOTAL"))
    == List.filled(Int(not is_settled), true)
}

test "under any heading and in any order, no deduction comes off twice unsaid" (seed: u64) {
  var rng = random.new(seed)
  known = printouts.draw(edit rng)
  heading = each("TOTAL", "TOTAL PAID", "TOTAL PRICE", "EXT PRICE", "RCV")
  var money: List<printouts.Column> = [
    column(each("PRICE", "RATE"), known, line => "{line.price}"),
    if rng.chance(0.5) {
      column("DEPREC", known, line => "{line.deduction()}")
    } else {
      column("DEPR", known, line => "{line.rate}%")
    },
    printouts.Column { heading, cells: known.map(line => "{line.value()}"), align: :left },
  ]

  // With no price, only a total's place after the deduction hints that it's what's left.
  if heading.starts_with("TOTAL") and rng.chance(0.3) {
    money.remove(0)
  } else {
    rng.shuffle(edit money)
  }

  (lines, warnings) = read_printout(known, money) else return
  var allowed = List<Usd>()
  for at, line in known {
    is_left_out = warnings.any(warning => warning.contains("left out: {at + 1} "))
    if not is_left_out { allowed.push(line.value()) }
  }

  expect lines.map(line => Usd(line.value)) == allowed
    or warnings.any(warning => warning.contains("deduction"))
}

test "a price under RATE gives the lines that it does under PRICE, and a rate those under DEP%" (
  seed: u64,
) {
  var rng = random.new(seed)
  known = printouts.draw(edit rng)
  (cost, taken) = (
    column(each("TOTAL", "RCV"), known, line => "{line.cost()}"),
    column("DEPREC", known, line => "{line.deduction()}"),
  )
  left = column(each("TOTAL", "ACV"), known, line => "{line.value()}")
  rest: List<printouts.Column> = each([cost], [cost, taken], [taken, cost], [taken, left])
  plain = each(
    column("PRICE", known, line => "{line.price}"),
    column("DEP%", known, line => "{line.rate}%"),
  )

  renamed: List<printouts.Column> = [printouts.Column { ..plain, heading: "RATE" }]
  expected: List<printouts.Column> = [plain]
  expect read_printout(known, renamed + rest)?.0 == read_printout(known, expected + rest)?.0
}

test "a line's tax is allowed once, whether or not its cost has it, or there's a warning" (
  seed: u64,
) {
  var rng = random.new(seed)
  known = printouts.draw(edit rng)
  (has_tax, has_price) = (each(false, true), each(false, true))
  var money: List<printouts.Column> = [
    column(each("EXT PRICE", "TOTAL", "RCV"), known, line => {
      "{if has_tax { line.cost() + line.tax() } else { line.cost() }}"
    }),
    column("TAX", known, line => "{line.tax()}"),
  ]

  // With no price, only a tax's place after the cost hints that it's still to be added.
  if has_price {
    money.push(column("UNIT PRICE", known, line => "{line.price}"))
    rng.shuffle(edit money)
  }

  (lines, warnings) = read_printout(known, money) else panic("it can be read")
  is_right = lines.map(line => Usd(line.value)) == known.map(line => line.cost() + line.tax())
  expect is_right or warnings.map(warning => warning.contains("tax")) == [true]
  expect not (has_price and has_tax) or (is_right and warnings == [])
}

test "an ACV shows whether a tax that follows the extended price was allowed" {
  (heading, value, cost) =
    each(("  ACV", 352, 432), ("TOTAL", 352, 432), ("  ACV", 320, 400), ("TOTAL", 320, 400))
  line = lines_in("""
    NO DESC QTY  PRICE  EXT PRICE  TAX  DEPREC  {heading}
    1  CHAIR  4    100        400   32      80    {value}
    """)[0]
  expect line.cost == Usd(cost) and line.value == Usd(value)
}
