# Fire Claim Line Matcher

After a house fire, a family sends its insurer a list of what it lost, and gets back a valuation in which things are renumbered, reworded and regrouped. `claimmatch` is a command that lines the two up. It writes a dispute sheet of what was dropped, reduced, lumped together or marked down too far for its age.

## The two files that you need
**The claim** is your spreadsheet, saved as CSV, like [this one](example/claim.csv). It needs a column headed Description, and either Price (for one) or Total. It may also have Item #, Quantity, Room, Category and Age. Without Item #, an item goes by its row number.

**The valuation** is the insurer's, as fixed-width text with its headings on one line, like [this one](example/valuation.txt). It needs LINE, DESCRIPTION, QTY, and at least one of PRICE (for one), RCV (the cost to replace all) and ACV (what's left after the deduction for age). It may also have ROOM, CAT, UNIT, TAX, AGE, DEP% and DEPREC. Page headers, room headings, wrapped descriptions, totals and a cover letter can stay in, within the [limits](#limits) below.

Columns are found by their headings, in any order, and common variants are known. If yours isn't, change it to one of these.

## Making the dispute sheet
Build the program, and run it on the two files. You can run each example on this page as it stands, in order, from the project's folder.

    stet build -o tmp/claimmatch
    tmp/claimmatch example/claim.csv example/valuation.txt --out tmp/dispute.csv

That saves [a sheet like this one](example/dispute.csv), to open in a spreadsheet, and shows a summary. Without `--out`, the sheet is printed.

    Claimed                               $6,593.99
    Allowed                               $2,485.59
    Gap                                   $4,108.40
      Missing                     1 row   $2,400.00
      Reduced count               1 row     $170.00
      Inconsistent age deduction  2 rows    $291.00
      Lumped together             4 rows    $163.00
      Lower price                 1 row     $300.00
      Question                    3 rows     $60.00
      Other age deduction         8 rows    $724.40
      Same price                  4 rows      $0.00
    The sheet has 1 question to answer and 2 matches to check. Give your answers with --confirmed.

Each row of the sheet explains one part of the gap. Prices are compared before deductions for age, which have rows of their own. Matching is guesswork, so read the sheet before you send it, starting with the rows whose Match column says `check`.

Read any warnings too, since they say what was left out, had to be guessed or didn't add up. The exit code is 0 if the sheet was written, 1 for a mistake in a file, 2 for a wrong command line or a file that can't be opened, and 3 if the sheet couldn't be written.

## Answering questions
Where matches are equally good, the sheet asks. Put your answers, and any corrections, in a CSV file with the headings `Item,Line,Quantity`, and run it again:

    tmp/claimmatch example/claim.csv example/valuation.txt --confirmed example/confirmed.csv

All of your answers go in one file. A command that gives `--confirmed` or `-c` more than once is refused.

| Row | Meaning |
|-|-|
| `3,103,` | Item 3 is on line 103, for as many units as both have. |
| `3,103,2` | Exactly 2 of them are. The rest may match other lines. |
| `3,103,0` | Item 3 is not line 103. |
| `3,103,lot` | Line 103 is a lot, which may stand for many items whatever quantity it shows, and item 3 is in it. Use this for a table and six chairs that became `DINING SET 1 EA`. |
| `3,none,` | Item 3 is on no line, beyond any that you confirmed. |
| `none,103,` | Line 103 is for no item, beyond any that you confirmed. |

Every row counts, and other columns are notes. So a file with no column headed Answer is refused if it has one headed Why, or if a cell outside Item, Line and Quantity is just `yes`, `y`, `no` or `n`.

## The worksheet
Much that's called missing was only valued in other words, as a Keurig may be a COFFEE MAKER. `--worksheet` writes a list of things to answer, in place of the dispute sheet:

    tmp/claimmatch example/claim.csv example/valuation.txt --worksheet --out tmp/round1.csv

Write `yes` or `no` under Answer, and hand the file back, for the dispute sheet or for the next worksheet. The next worksheet ends with all the answers that you've given, so it's the only file to keep. Save it under a new name, since `--out` never overwrites an input.

    tmp/claimmatch example/claim.csv example/valuation.txt --confirmed tmp/round1.csv --out tmp/dispute.csv
    tmp/claimmatch example/claim.csv example/valuation.txt --confirmed tmp/round1.csv --worksheet --out tmp/round2.csv

| Answer | Meaning |
|-|-|
| `yes` or `y` | The row's Item, Line and Quantity count as in the table above. You may edit them, or add rows. |
| `no` or `n` | The item is not that line, whatever the Quantity. On a row with `none`, it says nothing. |
| blank | It says nothing. |

Case doesn't matter, and any other answer is refused. Any one row can be answered `yes`, but two that need the same unit are refused.

The items with the largest totals come first. Each has these rows, by their Why:

| Why | Offers |
|-|-|
| `check` | Each of its matches that's marked so. |
| `question` | Each line that a question offers it. |
| `candidate` | If it has units under Missing or Reduced count, the best three counted lines with unclaimed units and a price at most twice yours, and any that tie with the third. |
| `lot` | For those same items, each lot whose room agrees and whose price is at least yours. |
| `missing` | If all of it is Missing, a row to say that it really is. |

### Leaving off the small things
`--min AMOUNT` leaves off the worksheet each item whose whole claimed total is less than AMOUNT. So forty $6 jars of spice stay at `--min 100`, and so does one thing at exactly $100.

    tmp/claimmatch example/claim.csv example/valuation.txt --worksheet --min 100 --out tmp/large.csv

It needs `--worksheet`. Write AMOUNT as in the claim: `100`, `99.50` or `'$1,000'`. A `$` needs those single quotes, or the shell will turn `$250` into `50`.

Small items are still matched, and are on the dispute sheet with all of their questions. Any answers that you've already given about them stay at the end of the worksheet, so that none is lost. If any item lost a row, the summary ends by counting those items:

    Left off the worksheet: 4 items, claimed at $204.00.

## Limits
The program gives no warning of any of these, so look for them yourself. When you change a heading in the valuation, keep the columns lined up.

- **A stray quote can run rows together, and an unquoted `$1,200.00` can be $1.** Save the claim from a spreadsheet, and don't type the CSV by hand. Amounts need a decimal point, so write `€1.800` as `1800`.
- **An item's Total is believed over its Price, and a Replacement cost is for one unit.** If your column is for all of the units, head it Total, and if it's for one, head it Price.
- **A total is counted as a thing** if "total" is under the price or the category, or if it says neither "total" nor "Sum". Delete such rows. An unnumbered Total Gym with no count, in the Gym, can vanish as that room's total, so number it.
- **A wrapped description can be lost** where its room wraps or a page breaks. Put the description on one line.
- **Some room headings are missed,** such as one above the first header, one of four words, or one just under a description, which it joins. A short footer or a signature can be read as a room, or join a description too. Write each heading as `ROOM: Kitchen`, and delete such footers.
- **AGE (MTHS) and ANNUAL DEP% are misread.** Change the first to AGE (MOS). Change the second to NOTES, and see that DEPREC or ACV shows the whole deduction. An age such as `18/1,200 mos` is misread too, so take its comma out.
- **A deduction can come off twice** if RCV, EXT PRICE or a TOTAL to the left of the deduction is really what's left, and no other figure shows so. Change that heading to ACV.
- **A deduction can be wrongly disputed** on a closing "size 9", one line at 0%, or an open question. Put a comma before the size, answer the questions first, and check that the line which a note compares with is really alike.
- **A denied item at 0.00 looks like wear, and tax can hide a lower price.** Look in the valuation for lines that allow nothing, and on the sheet for notes that mention tax, and dispute those yourself.
- **A count can mislead.** The insurer's `2 DZ` is 2 and `1 SET` is 1, and one stray match can keep the rest of an item off its lot. Put those right with the answers `lot` and `0`. A lot can hide a reduced count, and a question holds all of its items' unmatched units, even those that must be missing. So check the lots, and answer the questions.
- **A near word can hide a missing item,** as when a Tablet is a `likely` match for a TABLE at the same price. Read the matches of your dearest things, and rule out any that's wrong.
- **A `no` in the wrong place says nothing.** Where there's an Answer column, only that says yes or no, and only the first if there are two. A longer note such as "no, not this one" is only a note, even in a file with no Answer column, where its row still confirms the pair. Write just `no`, under Answer.
- **Without Item #, an added row moves your answers to other items.** Number the items before you answer anything.
- **Your answers can be overwritten.** Sending the output onto the file of answers with `>` loses them, and so does `--out` if that file isn't also given to `--confirmed`. Save each worksheet under a new name.

## How far to trust it
Some of the rules are proved for every input, and the rest are only tested on examples and on randomly drawn files. The proofs start from the items, lines and answers as they were read, and stop before anything is printed. Reading and printing are only tested, and a misread file gives a sheet that adds up and is wrong. So compare the summary's Claimed and Allowed with the totals in your files.

**These rules are proved.**
- The listed differences add up to the gap between the two totals, to the cent. The claimed and allowed amounts each add up to their own total.
- All of each item's money is listed under that item, and all of each line's under that line.
- Unless your answers are refused, each pairing that you confirm becomes a confirmed match, with the count that you gave, and no other pair does. What a blank count comes to, and when a file is refused, are only tested.
- A worksheet never offers a pair that you've settled as a `candidate` or a `lot`.
- Cutting down an item's candidates keeps at least three, if it has that many, and drops one only if all that are kept are better. Finding and scoring them is only tested, and so is stopping at the third and its ties.
- `--min` keeps just the items that are claimed at its amount or more, dearest first, with ties in the claim's order. It counts another item as left off just when that had something to answer.
- No file is written but `--out`, and only after checking that it isn't one of that run's inputs. Anything else that's already at `--out` is replaced without warning, even a worksheet that you've answered.

**Two rules are checked on every run.** The search for matches isn't proved, and a match can be wrong. Its results are checked against these rules, and it's proved that the program stops if either would be broken:
- No item is matched to more units than you claimed, and no line to more than it valued. A lot has no count, so it may hold any number. Telling which lines are lots is only tested.
- Each pairing that you confirmed stands, with its count, and nothing that you ruled out is matched.

**Everything else is only tested.**
- Reading the files is tested, including what's made of headings, totals, letters, ages, counts and answers. Apart from the limits above, the tests find each row's money on the sheet, or a message that names the row.
- Matching is tested against trying every assignment on small cases. The tests check that ties become questions, that the order of the rows decides nothing, that a line doesn't pass over an item that it repeats, and that a match whose numbers disagree isn't called `likely`.
- Writing the sheet and the summary is tested, including which finding each difference is put under, which deductions are inconsistent, and which matches are marked `confirmed`.
- The worksheet's rows are tested against a separate model, with and without `--min`. The tests also check that a worksheet which is handed back untouched changes nothing, and that any one open row can be answered `yes`.

In a made-up household of 900 items, the program finds 803 of the 808 true pairings, in about a tenth of a second. It hasn't been tried on a real insurer's file.

To run the proofs and the tests, use `stet prove` and `stet test --scripts`.

## The fine print
[NOTES.md](NOTES.md) has the rules that must always hold, and those that are finer than these.

### Columns and counts
A column of the claim that's headed just Item will do for Description. Beside Description, it holds names if another column numbers the items, or if more than half of its filled cells have no digit. "Sofa" and "Brown leather" are then read as "Sofa, Brown leather". Otherwise it holds the items' numbers, which may be codes such as LR-1.

Your ages may be under Age (Years), Age (Months) or both, and they add up, so 3 and 11 are "47 months". A blank beside a figure is 0, and two blanks are no age. A cell that names its own unit is believed. Any other filled column with the word "age" in its heading isn't used, and gets one warning.

In the claim and in your answers, a count is read as its number alone, so "2 dozen" is 2. Each different word after a count gets one warning, which names its rows. These get none, singular or plural: each, ea, item, unit, piece, pc, pair, pr, set, box and pack.

In a valuation with no ACV, a column headed just TOTAL to the right of DEPREC or DEP% is the ACV, unless the other figures show that it's the cost before the deduction. **Where they don't settle it, it's read as ACV, with one warning.** If that's wrong, the deductions aren't taken off, and Allowed is too high, so change the heading to RCV. Money in a cover letter isn't counted, and gets a warning.

### A line that repeats your words
A counted line *repeats* an item when both descriptions have the same words, two or more, apart from order, case, accents, punctuation, plurals and filler such as "of". Whatever the prices, such a line gives no unit to an item that lacks one of those words, while the repeated item has units that are missing, reduced, or on a line that lacks one of them. So SAMSUNG 65 INCH TV at $500 is your $1,200 "Samsung 65 inch TV", marked down, and not your $500 "Samsung 43 inch TV".

Units to spare may go elsewhere. Items and lines that have all of those words and more still compete on price, count, room and age, and ties are still questions. What you confirmed or ruled out comes first.

A line with a quantity of 1 and a word such as MISC or ASSORTED is usually a lot, which may stand for many items. But if the items that have just its words come to exactly one unit, as one "Assorted metric wrenches" does for MISC METRIC WRENCHES, it's a counted line, and this rule applies to it.

**The rule's limit:** a synonym, an abbreviation or a chopped word is a different word, and a lot or a one-word line repeats nothing. So SAMSUNG 65 IN TV can still go to the 43 inch on price. But where the item's description and the line's each have a number that the other lacks, the match is marked `check`, unless you confirmed it. A number is any run of digits. Correct such a match with [an answer](#answering-questions).

Where the rule can be kept in more than one way, the best is taken, and two that are equally good are a question. If there are too many ways to try in some seconds, as with thousands of near-alike items, the sheet asks about all of the items at stake. Such a claim is also costly: 5,000 items that each fit every line take about 45 seconds and 9 GB of memory.

### A worksheet's candidates
A candidate needs no shared word. It earns a point each for a room that agrees, as many unclaimed units as the item lacks, the same age, and a price from half of yours up to yours. With equal points, the nearer price is better. A price is for one unit or a whole lot, before deductions for age. No candidate or lot is offered for a pair that's matched, or that you've settled.

With 6,000 items that are all missing, a worksheet takes about a second. Ties are never cut, so 3,000 identical items against as many identical lines make 9 million rows.
