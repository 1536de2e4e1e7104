# Reviews

## 2027-01-09, of dd9db7a

### What was tried
- About 10,000 drawn pairs of files through the built program, each with up to three rounds of answers: the totals, the units, shuffled rows, a worksheet handed back, one row answered `yes`, and `--min`. No fault and no panic.
- 900 identical items, 900 books and 900 near-alike shirts, each in under 4 seconds, and counts up to 600,000.
- `--out` as a link to an input, a file given twice over or cut short, and the sheet given back as each input. Each was refused or warned of, unless the cut fell between lines or took only zero cents.
- Other headings, wrapped text and hand-typed CSV, where most of the bugs are.

### Bugs, worst first
Each ends with exit code 0 and no warning. Bugs 1 and 5 use this claim:

    Item #,Room,Description,Qty,Unit price,Age
    1,Den,Leather sofa,1,1000.00,4
    2,Den,Oak chair,4,100.00,4

Bugs 2, 3 and 6 use this valuation:

    LINE  DESCRIPTION    QTY       RCV  AGE   DEPREC       ACV
       1  LEATHER SOFA     1  1,000.00    4   200.00    800.00
       2  OAK CHAIR        4    400.00    4    80.00    320.00

**1. The deduction is taken off twice where TOTAL is what's left after it.**

    LINE  DESCRIPTION    QTY     PRICE   DEPREC     TOTAL
       1  LEATHER SOFA     1  1,000.00   200.00    800.00
       2  OAK CHAIR        4    100.00    80.00    320.00

          TOTAL                          280.00  1,120.00

- Right: $1,120 allowed and a gap of $280, or else a warning or a refusal. Each row's own figures show that, and so does the printed total.
- Seen: $840 allowed and a gap of $560. Both items are under Lower price, as in "Claimed at $1,000.00 each, valued at $800.00."
- Two other layouts give a wrong total too. Under `QTY  RATE  TOTAL`, the lines `1  90.00  90.00` and `4  80.00  320.00` are allowed $73 and not $410, as if they had lost 90% and 80% for age. Under `QTY  UNIT PRICE  EXT PRICE  TAX`, the line `4  100.00  400.00  32.00` is allowed $400 and not $432, with the note "The line includes $32.00 of tax."

**2. A quote that isn't closed makes items and their money vanish, if a later row has an inch mark.**

    Item #,Description,Qty,Price
    1,"Leather sofa, brown,1,1000
    2,Violin,1,2400
    3,Oak chair 18",4,100

- Right: a refusal or a warning. Rule 5 says that no row with money on it is left out without our being told.
- Seen: $400 claimed, and not $3,800. The three rows are one item, a `likely` match for OAK CHAIR at the Same price, and the violin isn't Missing. Two rows that each have a ditto mark (`"`) under Room are run together in the same way. This takes a CSV that was typed or edited by hand.

**3. A price with an unquoted comma is cut to its thousands, if the row's last cell is blank.**

    Item #,Room,Description,Qty,Unit price,Age
    1,Den,Leather sofa,1,$1,200.00,
    2,Den,Oak chair,4,100.00,4

- Right: the refusal "this row has more cells than the header", which the same slip gets where the last cell is filled.
- Seen: the sofa is claimed at $1.00 and listed under Higher price, and the claim comes to $401, and not $1,600. This too takes an edit by hand.

**4. A deduction is called inconsistent though no answer to the open question would leave it so.**

    Item #,Description,Qty,Price,Age
    1,Dress shirts,2,20,1
    2,Blue shirts,8,15,5
    3,Red shirts,8,15,5

    LINE  DESCRIPTION    QTY     RCV  AGE   DEPREC     ACV
       1  SHIRTS          10  200.00    5   100.00  100.00

- Right: no such finding yet. Eight of the ten shirts are item 2 or item 3, which are both 5 years old. With either `2,1,8` or `3,1,8` confirmed, the program disputes nothing. The two dress shirts bear only $20 of the deduction.
- Seen: an Inconsistent age deduction of $80, because "that's for an age of 5 and the age claimed is 1".

**5. A wrapped description is lost if the room wraps too, or a page ends in it.**

    LINE  ROOM     DESCRIPTION     QTY       RCV       ACV
       1  MASTER   ETHAN ALLEN       1  1,000.00    800.00
          BEDROOM  LEATHER SOFA
       2  DEN      OAK CHAIR         4    400.00    320.00

- Right: line 1 is ETHAN ALLEN LEATHER SOFA and matches the sofa, or there's a warning. README.md says that wrapped descriptions can stay in, and rule 8 that no word under Description is lost unsaid.
- Seen: LEATHER SOFA is dropped, the sofa is Missing, and line 1 is "Valued but not claimed". With no ROOM column, and the wrapped words just under the next page's header, they become a room: the chair is "Moved to LEATHER SOFA."

**6. The claim's months are dropped, and the sheet then misquotes our ages.**

    Item #,Description,Qty,Unit price,Age (Years),Age (Months)
    1,Leather sofa,1,1000,3,11
    2,Oak chair,4,100.00,0,9

- Right: ages of 3.92 and 0.75, or a warning that a column of ages isn't used. The sofa then has nothing to dispute, and the chairs have $65.
- Seen: $50 is disputed as "the age claimed is 3", and $80 as "the age claimed is 0". With `Age (Months)` alone, every age is ignored, so sofa and chairs of 6 and 9 months that were valued as 4 years old aren't disputed at all.

### For the owner to decide
These may be meant, and most are named in README.md or NOTES.md. Each was tried, gets no warning, and could hurt.
- **Answers can be overwritten.** Running `--worksheet --out round1.csv` a second time replaces the answered round1.csv with a blank one. Only that run's inputs are protected, though rule 6 says "our own files", and the worksheet is the only record of the answers.
- **Answers can move to another item.** Without Item #, adding a piano above the sofa turns the sofa's `yes` into a `confirmed` match for the piano. The worksheet's "Claimed as" still says sofa.
- **A `no` can confirm.** If the column is headed `Answers`, and not `Answer`, every row counts as a yes. So `1,2,1,no` is a `confirmed` match.
- **A question hides what's missing.** With 10 blue and 10 red towels against one TOWEL, all $400 is under Question, though 19 are missing whatever the answer.
- **The insurer's unit is ignored.** 24 plates against `2 DZ` at the same total is a Reduced count of 22, on a `likely` match. Four chairs against `1 SET` is one of 3.
- **A lot hides a reduced count.** `MISC HAMMER  1 EA` at $10 takes five hammers of $10 each. The matches are marked `check`.
- **A near word can hide a missing item.** A $300 Tablet is a `likely` match for a $300 TABLE. SAMSUNG 65 IN TV goes to the 43 inch on price, though that's marked `check`.
- **A point between thousands is a decimal point.** `€1.800`, in a CSV with semicolons, is claimed at 1.80.
- **Totals are told by their words.** "Den altogether" is counted as a thing, and listed as Missing. An unnumbered Total Gym with no count, in the Gym, vanishes if it equals the rows above.
- **Text under a description joins it.** A plain room heading or a signature just below a line gives OAK CHAIR LIVING ROOM or LEATHER SOFA John Smith, and later lines keep the old room.

## 2027-01-09, of 1199770

The code is as it was above, so those bugs stand and aren't repeated.

### What was tried
- The command line, a worksheet piped back in, and `--out` as a hard link, a device, a private file or a file in no folder. Only bug 1 came of it.
- 20,000 copies of the example with odd characters and extreme numbers put in. None panicked. Two thirds were refused, and each dispute sheet from the rest added up.
- 6,000 drawn valuations with left, centered and right headings, or with later rows shifted. None gave a wrong total without a message. Text slid into the column before it only where its heading was at the right of its column.
- 80 drawn households of 900 items, with few nouns and many repeats. The slowest took under 6 seconds.
- By hand: blank rooms, room headings, what counts as the same kind, headings for age, and where "total" is written.

### Bugs, worst first
Each ends with exit code 0 and no warning. Bugs 1 and 5 use the first review's claim of a sofa and four chairs, and bugs 1 and 3 use its valuation of them.

**1. With `--confirmed` twice, the first file's answers are dropped, and `--out` may overwrite that file.**

Under the headings `Item,Line,Quantity`, mom.csv has `1,1,0` and dad.csv has `2,2,0`.

    claimmatch claim.csv valuation.txt --confirmed mom.csv --confirmed dad.csv
    claimmatch claim.csv valuation.txt --confirmed mom.csv --confirmed dad.csv --worksheet --out mom.csv

- Right: both files count, or the command is refused. By rule 4 a pair that we ruled out is never made, and README.md says that `--out` never overwrites an input.
- Seen: the first command calls item 1 a `likely` match for line 1. The second replaces mom.csv with a worksheet that lacks her answer, which is then lost.

**2. An item with no room wins a tie unasked, if the line has no room either.**

    Item #,Room,Description,Qty,Price
    1,Den,Brass lamp,1,60
    2,?,Glass lamp,1,60

    LINE  DESCRIPTION  QTY     RCV
       1  LAMP           1   60.00

- Right: a question, as there is with `Attic` in place of `?`. The valuation names no rooms, so the two matches are equally good (SPEC.md, and rule 3).
- Seen: the glass lamp is a `likely` match, and the brass lamp is Missing. The worksheet doesn't offer it the line. The glass lamp wins even at $55, against the brass lamp's exact $60. A blank room in the first row does the same.

**3. A total is counted as a thing, if "total" is under the price or the category.**

    Item #,Description,Qty,Unit price,Total
    1,Leather sofa,1,1000.00,1000.00
    2,Oak chair,4,100.00,400.00
    ,Den,,Subtotal:,1400.00

- Right: $1,400 claimed, or a warning. README.md says that a row which says "total" isn't counted without a warning unless its quantity is 1. This one has no number and no count, and is the sum of the rows above, so NOTES.md has it left out.
- Seen: $2,800 claimed, and a Missing "Den" of $1,400. Under `Item #,Category,Description,Qty,Total`, the last row `,TOTAL,All items,5,1400.00` doubles the claim too.

**4. Unrelated things are "the same kind" if their descriptions end in a size.**

    Item #,Description,Qty,Price,Age
    1,Hiking boots size 9,1,200,3
    2,Diamond ring size 7,1,900,3

    LINE  DESCRIPTION     QTY     RCV  AGE  DEPREC     ACV
       1  HIKING BOOTS      1  200.00    3  120.00   80.00
       2  DIAMOND RING      1  900.00    3    0.00  900.00

- Right: nothing to dispute, as with "Size 9 hiking boots" and "Size 7 diamond ring". With no category, a kind is the item's noun, and boots aren't rings.
- Seen: $120 is disputed, because "line 2 (DIAMOND RING) is the same kind and the same age, at 0%".
- Matching goes wrong on such words too. "Boots size 10" is a `likely` match for DRESS SIZE 10 at the same price. "Nike shoes size 9" is Missing beside a lot of MISC SHOES that takes "Size 9 Adidas shoes".

**5. The valuation's ages are dropped or misread under AGE IN YEARS or AGE IN MONTHS.**

    LINE  DESCRIPTION    QTY       RCV  AGE IN YEARS     ACV
       1  LEATHER SOFA     1  1,000.00             8  600.00
       2  OAK CHAIR        4    400.00             8  240.00

- Right: $280 disputed, since both were claimed as 4 years old, or a warning that the ages aren't used.
- Seen: nothing is disputed. It's the same with 96 under AGE IN MONTHS.
- With 48 toward the left of AGE IN MONTHS or AGE (MTHS), a fair deduction of 20% is disputed: "that's for an age of 48 and the age claimed is 4". NOTES.md says that an age isn't in years if its heading says months.

**6. The first room is lost, if each room's name stands above its own header.**

    Item #,Room,Description,Qty,Price
    1,Kitchen,Table lamp,1,60
    2,Den,Table lamp,1,55
    3,Den,Oak chair,4,100

    KITCHEN
    LINE  DESCRIPTION  QTY     RCV
       1  TABLE LAMP     1   55.00

    DEN
    LINE  DESCRIPTION  QTY     RCV
       2  OAK CHAIR      4  400.00

- Right: line 1 is the kitchen's lamp, and the den's is Missing, as with `ROOM: KITCHEN`. README.md says that room headings can stay in.
- Seen: DEN is read as a room, but KITCHEN isn't. The den's lamp is a `likely` match, and the kitchen's is Missing.

### For the owner to decide
These may be meant, and most follow from NOTES.md. Each was tried, gets no warning, and could hurt.
- **A denied item looks like wear.** A $1,000 sofa with an ACV of 0.00 and the note NOT COVERED is under Same price and Other age deduction. It's neither disputed nor on the worksheet.
- **One line can put a whole category in dispute.** An antique desk at 0% makes all of the deduction on younger furniture "inconsistent". In a valuation of whole dollars, a $4 ladle does that to a $2,000 range, though both lines say 10%.
- **A rate for one year is read as the whole rate.** With 5% under ANNUAL DEP%, three quarters of a fair 20% for four years is disputed.
- **Tax hides a markdown.** A $1,000 sofa that's priced at $950, with $76 of tax, is under Higher price.
- **One stray unit keeps an item off its lot.** Beside BOOKS 1 LOT at $2,000, a $10 BOOK LIGHT is a `likely` match for one of 200 books at $10. The other 199 are a Reduced count.
- **A total may contradict its price.** Four chairs at $100 with a Total of 100 are claimed at $100 in all. And a claim's "Replacement cost" is for one unit, though the valuation's is for all, so four chairs at 400 there are $1,600.
- **A room of four words is skipped.** Lines under MASTER WALK-IN CLOSET keep the room before, and are "Moved to KITCHEN."
- **Answers can go unread.** A `no` that's typed under Quantity, beside a blank Answer, says nothing. Nor does a second column headed Answer. An empty file is accepted too, so `--confirmed round1.csv --worksheet > round1.csv` loses every answer and ends with exit code 0.
