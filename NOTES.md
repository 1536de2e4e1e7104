# Notes

## Rules that must always hold
1. No unit that the insurer valued is matched to two units that we claimed, nor one of ours to two of theirs.
2. The differences on the sheet add up to the gap between the two totals, to the cent.
3. When matches are equally good, we're asked. The order of the rows never decides, and lacking a room never wins a match.
4. Our files and our answers stand. Our own files are never overwritten, and no file of answers that we hand in is ignored. A pairing that we confirmed is never overridden, and one that we ruled out is never made, so our `no` never confirms a pair. See README.md's [limits](README.md#limits) on answers.
5. Nothing is lost without our being told. Every item and every line is on the sheet. Without a message, no row with money on it is left out, no word under Item or Description is lost apart from the label of a plain total, and no count of ours is cut short at a word that we might have meant. See README.md's [limits](README.md#limits) on quotes, totals and wrapped descriptions.
6. Without a warning, no deduction is taken off twice, and a letter around the valuation changes no amount on the sheet. See README.md's [limits](README.md#limits) on headings for the cost, and on a footer that's read as a room.
7. A counted line that repeats our item's words never passes it over for an item that lacks one of them, as README.md sets out. Rule 4 comes first.
8. A match whose numbers disagree is never called `likely`.
9. A worksheet can always be handed back. Untouched, it gives the same dispute sheet as before, and with the same `--min`, the same worksheet. Any one open row, answered `yes` by itself, is accepted and stands as confirmed.
10. `--min` leaves off only the rows of items that are claimed below its amount, and the summary says so whenever it does. Every other item has just the rows that it has without `--min`, in the same order.

## Other rules
### Reading
- Two columns headed Item are taken from the left, each by README.md's rule. If both hold names, the file is refused.
- In the valuation, a heading for money is read together with a word such as EA, UNIT, TOTAL, EXT or % that's a space from it, unless each has figures of its own. If both could be headings, there's a warning. An ACV, a deduction or a tax for one unit isn't used.
- The figures settle what TOTAL is if some lines show one meaning, none shows the other, and fewer fit neither. They may show it by a price or an RCV, by a rate beside its deduction, by a deduction that's above TOTAL, or by something left at 100%. All pages count together. If nothing is taken off any line, there's no warning. A TOTAL that's shown to be the cost is refused beside an RCV.
- With no ACV, any other heading for the cost is believed. It gets one warning if a line's figures show that the deduction is already off it, or if it's one such as TOTAL PAID, to the right of the deduction, that the figures don't settle.
- A column headed RATE, with no % in it and no PRICE beside it, is the price of one if most lines' amounts bear that out, with one warning. Otherwise it's DEP%, with one warning if any line bears out a price or it's written like money.
- A line's RCV includes its tax. But if it's just the price times the quantity, and TAX is to its right, the tax is added, unless an ACV shows that it wasn't allowed. With no ACV, a tax that isn't added gets one warning if the price shows that the RCV lacks it, or if TAX is to the right and the price doesn't show that the RCV has it.
- A blank quantity is 1. A blank room is the one above, in either file. A dash, "?", "N/A" or "unknown" is no room, and no category.
- Words after counts are told apart without case or a final period, so "roll" and "rolls" get a warning each.
- A printed total that isn't the sum of the rows just above it gets a warning, and the rows are believed. In the valuation, that's the figure under ACV, or else under RCV, or else the last.
- A row with money that's neither an item nor a line gets a warning that quotes it, even above the headings. Only a plain total doesn't: one that says no more than "total" and perhaps its room, has no number of its own, and doesn't have both a room and a count. So "Total Gym, 1, $50" in the gym is left out with a warning, unless it has a number.
- Any other row that says "total" or "Sum" may be a total in other words. In the claim it's left out, with a warning, if it has no number and no count and is the sum of the rows just above. Otherwise it's counted, with a warning, in either file. A count of 1 gets none, unless the row is an unnumbered item that's that sum. See README.md's [limits](README.md#limits) on totals.
- In a row that's left out, money is a figure with a currency sign or a decimal point, or one in a column of money, or in the claim any cell that's just a number.
- A column of money under an unknown heading isn't used, and gets one warning. Whole numbers count as money there if the claim's heading has a word such as "value", or if no other column of the valuation shows its deductions.
- Where a line's RCV, DEPREC and ACV disagree, RCV and ACV are believed, with a warning.
- Where a line shows only a rate and an ACV, its cost is worked back from them, and rounding may leave that a little out. At 100% it's taken to be the ACV.
- A line with a blank or a dash under ACV, or under RCV if there's no ACV, is worked out from its other figures, with a warning. If nothing was allowed, write 0 there.
- A sentence is told from a header or a line by its commas and English words such as "the", against the spaces that part columns. In doubt, a line of text is a header only if a valued line stands under it.
- A row that begins with a number and looks like a sentence is left out if it can't be read as a line, and counted if it can, with a warning either way. Wrapped text with a word such as "you" or "claim" gets a warning too.
- Text that stands under a line's description is more of it, unless it's a page number, a rule, a total, the letterhead, a "ROOM:" heading or one that's drawn like the last, as with stars. Anywhere else, up to three words by themselves are a room, if there's no ROOM column. See README.md's [limits](README.md#limits) on wrapped descriptions and rooms.
- An age is in years unless it, its expected life or its heading says months. In the valuation, "1/2" is one year of a life of two. See README.md's [limits](README.md#limits) on AGE (MTHS).
- In the claim's ages, a dash, "?", "N/A" or "unknown" is a blank. If either the years or the months can't be read, the item has no age, with a warning. Two columns for years, or two for months, are refused.
- A repeated item or line number is refused. So is a negative amount, a fraction of a cent, an ACV above its RCV, and an amount or a count above a billion.
- A file that isn't UTF-8 is read as Western Windows text. £ and € are accepted, but notes always say $.

### Matching
- A match needs a shared word, allowing for chopping, abbreviation, a typo and some English synonyms. A line that only shares a missing item's count and price gets a hint.
- Words, price, quantity, room and age are scored in coarse steps, and the best total over the whole claim is chosen. A pair on which two best totals disagree is a question.
- An item and a line that both lack a room score as if their rooms differed. Where no item or line has one, all score as if they were in the same room. A name with no word but "room" counts as none here.
- A repeated item is at risk if a best total gives a unit of its line to an item that lacks a word, and one leaves it missing, reduced or on a line that lacks a word. Where none is, the scores alone decide. Where one is, the best total is taken over every way of keeping rule 7, and two ways with that total are a question. That may put another item at risk.
- The line of an item at risk isn't left unused while the item is on a vaguer line, for the sake of a better total. It's a question if leaving such lines unused would gain nothing for the items that compete there, or if a unit could go to an unused line that scores the same. Otherwise such a match isn't "equally good", even if its total is the same. Beside another tie, that question may have a choice that's less good.
- The ways can double with each item at risk. Where some seconds' work doesn't try them all, every item at risk among those that compete there is put in a question with its lines, though no tie was found. Answering some leaves fewer ways.
- For rule 7, an item that only a lot would take counts as missing, whatever the lot's words. A unit that we confirmed on the line puts no item at risk, so the line doesn't draw the item that it repeats, even if its other units are left "not claimed". Units that we confirmed on another line aren't passed over, and nor is an item whose pairing with the line we confirmed or ruled out.
- In comparing a line's words with an item's, punctuation other than an apostrophe separates words, so "T-shirt" isn't TSHIRT. Irregular plurals are known from a short list.
- Numbers in descriptions are compared as they're written, so 06 isn't 6, and 1,000 is the two numbers 1 and 000.
- A line that repeats an item at risk is a match at any score, though it may then be marked `check`.
- A line is a lot if its unit is LOT, LS or GRP, or its quantity is fractional. Where a line that says MISC or the like is counted, by README.md's rule, it can match its item at any price. Only the answer `lot` changes whether it's counted.
- MISC and ASSORTED are filler for rule 7. So a counted ASSORTED WRENCHES is a line of one word, for which every wrench competes on price.
- A lot takes only whole items for which no counted line was found, and whose noun or category it names. It takes none of which one unit costs more than the whole lot, unless it names that in full. Its money is counted once, and shown shared in proportion to what was claimed.
- Confirmed pairings that can't all stand are refused, and never trimmed. That includes blank quantities that compete for too few units. So is "none" in the Item column, if an item has that for its number.

### The worksheet
- Its prices include a line's tax, and are rounded to the cent, with a half going up. They're compared as they're shown. A line with a quantity of 0 has no price for one unit, so that cell is blank.
- A blank room agrees with every room.
- Pairs that are matched or settled are left out before the best three candidates are chosen. An item or a line that we answered with `none` has all of its pairs settled.
- A row with a blank Answer, or with `no` and `none`, isn't looked up, and isn't carried to the next worksheet. Only a `yes` has its Quantity read. A row with more cells than the header is refused whatever its Answer, since that may have slipped a column.
- An item that's numbered None is written as #None, so that its rows can be answered.
- Two answers for one pair are refused, even if both are `no`.
- With no Answer column, a heading that's just yes or no refuses the file, as any other cell does.
- A file with just the columns Item, Line and Answer has blank quantities.
- An item that loses a row to `--min` is counted once in the summary, at its whole claimed total, even if that's 0.
- `--min`'s amount is checked before any file is read.

### Totals
- The two totals are the sum of the family's items, and the sum of the insurer's lines after deductions for age. A deductible or a policy limit is no part of the gap.
- Where an amount doesn't divide evenly, the items' descriptions and the lines' numbers decide which share gets the odd cent. Only the order of the sheet's rows, its questions and the numbers in a note follow the order of the files.

### Deductions for age
- There's no schedule. The valuation is only compared with itself and with the ages that the family gave.
- A deduction is inconsistent if it's above the line's own printed rate, if it's for an age above the one claimed, or if its rate is above the median for lines of the same kind that are the same age, or for those that are older. See README.md's [limits](README.md#limits) on deductions that are wrongly disputed.
- A kind is the valuation's category, or else the family's category, or else the noun in their description.
- Only the excess is disputed: the largest that any of those comparisons shows, and only if it's over 1% of the line's cost. For a wrong age, the deduction is scaled down in proportion.
