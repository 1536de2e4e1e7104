# Notes

## Open questions about the spec
- **Is "1 LOT" one valued unit?** If it were, it could never stand for the several things that were lumped into it. So a lot is taken to state no count: it may hold any number of claimed units, and its money is counted once. Every other line holds at most its quantity.
- **Which are "the two totals"?** They're taken to be the sum of the family's items, and the sum of the insurer's lines after deductions for age. A deductible or a policy limit is no part of the gap.
- **What makes a deduction for age "inconsistent"?** The spec gives no schedule, so the valuation is only compared with itself and with the ages that the family gave.
- **What do the files look like?** There's no sample, so columns are found by their headings. The spreadsheet has to be saved as CSV, and amounts have a decimal point.

## Rules that must always hold
1. No unit that the insurer valued is matched to two units that we claimed, nor one of ours to two of theirs.
2. The differences on the sheet add up to the gap between the two totals, to the cent.
3. When matches are equally good, we're asked. The order of the rows never decides.
4. A pairing that we confirmed is never overridden, and one that we ruled out is never made.
5. Every item and every line is on the sheet. No row with money on it is left out without our being told.
6. Our own files are never overwritten.
