# Notes

## Open questions
- **Must `edges` save memory for every shape and set of offsets?** It can take as much as the table, or more, in the cases below. They're left so, as limits on rule 6.
  - The table has under about 35 rows, and cells read most of the way across it. Bands of under 16 rows would mend that, but were two to three times slower.
  - Cells read a lower row, and they also read far to the left or the table is under about 16 columns wide. Mending that takes a sweep that isn't by bands of rows.
  - Cells read rows that are more than a third of the table above them, or a small table has thousands of offsets.
- **Which slants are supported?** SPEC.md doesn't say. A slant here is how many columns each row lags behind the row above it, and 0 to 16 are supported. Steeper ones would leave few cells to compute together.
- **May a cell depend on a row below it?** A loop over rows couldn't compute that, but a slant can satisfy it if the cell is far enough to the left. So it's accepted, and "a plain loop" then means any loop that visits dependencies first.
- **What does a cell read when its neighbor is outside the table?** SPEC.md doesn't say, so the caller gives a function for those values.

## Rules that must always hold
1. Each cell is computed once, and no cell outside the table is computed.
2. A cell is computed only after everything that it depends on.
3. My integer results equal a plain loop's, whatever the table's shape.
4. The slant is the smallest supported one that suits my dependencies.
5. My dependencies are refused if no supported slant suits them, and only then.
6. If I ask for just the edges, I get the full table's last row and column, without the memory for the full table, apart from the cases in the first question.

## Other rules
- A table with no rows or no columns has empty edges, and calls neither function. Its inputs' sizes are still checked.
- A table that has cells can't have a side above 2^48, the most that a list holds. Asking for one panics.
- A wave is never empty, but one slanted line may come as several waves, one for each band of rows. Their sizes and their order aren't promised, beyond rule 2.
- `outside` is only asked for cells that some cell depends on. The exception is a plan with no offsets, which asks once for (-1, -1), to have a value for new buffers.
- `calculate` and `outside` are called one at a time, on the caller's thread, so they may edit what they capture, use ports and wait.
- Memory grows with the offsets' reach into the table. Each column of reach to the left keeps up to two more waves, and each row of reach upward keeps up to three more rows and counts as `slant` columns to the left. Each offset that's too long to join two cells of one band adds up to 16 waves.
- A long reach to the left gets shorter bands, down to 16 rows, so that the waves kept for it are about 1/16 of the table and 32 rows at most. A reach upward as well can double that.
- If an offset points to a lower row, the whole table is one band, so `edges` holds at least 16 whole slanted lines, and 16 items a row for each grid.
