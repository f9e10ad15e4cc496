# Notes

## Open questions
- Rule 16 has one known gap. Is it acceptable? A `claim before` about a call that my calculation makes isn't proved if it stands outside the calculation, as on `main`. Stet then proves the whole sweep again as a part of that function, and gives up. The same claim on the calculation is proved, and README.md says to put it there. The only cure that's known is to drop the package's own proofs.

## Rules that must always hold
1. Each cell is computed once, and no cell outside the table is computed. If I choose a cell for the edges, cells that they don't need may be left out.
2. A cell is computed only after everything that it depends on.
3. My integer results equal a plain loop's, whatever the table's shape.
4. The slant is the smallest supported one that suits my dependencies.
5. My dependencies are refused if no supported slant suits them, and only then.
6. Edges always equal the last row and column, and never take more memory than asking for the whole table would, beyond the edges themselves and a few tiles. A corridor's edges are compared with asking for that corridor's cells (rule 9).
7. Each cell of a corridor is computed once, after all the corridor's cells that it depends on, and no other cell is computed.
8. My integer results for a corridor, cells and edges alike, equal a plain loop's over it. A corridor that covers the table gives the table's values.
9. With short offsets, a corridor's time and memory grow with its cells plus the table's sides, and the memory for its edges with just the sides. With any offsets, its edges take no more than its cells would, beyond the edges themselves.
10. A bad corridor is refused before either of my functions is called, and no other is refused.
11. The edges at a chosen cell are the whole table's cells in its row and its column, from 0 up to and including it. At the last cell, they're the table's edges.
12. They take no more memory than the whole table's edges, beyond a few tiles.
13. Once the inputs' sizes are checked, a chosen cell that isn't in the table is refused before either of my functions is called, and no other is refused.
14. A result that I keep holds at most about twice the memory of its own cells, plus a small fixed amount. A corridor's cells also keep up to 24 bytes for each of the table's rows, for their lookup.
15. The columns and rows that a call leaves out, and the offsets' reach beyond the part that it computes, cost no memory beyond a few tiles and any copy of an input.
16. Having claims of my own never stops me from releasing a program that uses the package, and leaves me no proof of the package's to repair.

## Other rules
- A cell may depend on a row below it, if it's far enough to the left for a slant to satisfy it. "A plain loop" then means any loop that visits dependencies first.
- A table or a corridor with no cells has empty edges, and calls neither function. Its inputs' sizes are still checked. Such a table refuses every chosen cell.
- On a map of 10,000 × 10,000 with offsets up and left, the edges at (999, 999) take under a tenth of the time that the whole table's do.
- A table can't have a side above 2^48, the most that a list holds, if any of its cells are asked for. That panics.
- A corridor with the wrong count of rows is refused for that, even if it has a bad range too. An empty row's range has to be in order like any other.
- A wave is never empty, but one slanted line may come as several waves, one for each band of rows. Their sizes and their order aren't promised, beyond rule 2.
- `outside` is only asked for cells that some computed cell depends on. The exception is a plan with no offsets, which asks once for (-1, -1), to have a value for new buffers.
- `calculate` and `outside` are called one at a time, on the caller's thread, so they may edit what they capture, use ports and wait.
- Without a corridor, memory grows with the offsets' reach into the part of the table that's computed. Each column of reach to the left keeps up to two more waves, and each row of reach upward keeps up to three more rows and counts as `slant` columns to the left. Each offset that's too long to join two cells of one band adds up to 16 waves, whatever its reach.
- A long reach to the left gets shorter bands, down to 16 rows, so that the waves kept for it are about 1/16 of the table and 32 rows at most. A reach upward as well can double that.
- Without a corridor, if an offset points to a lower row, the whole table is one band, so `edges` holds at least 16 whole slanted lines, and 16 items a row for each grid.
- A `table` of 2^23 cells or more can peak at twice its memory if the cells' type has a `where`. That's an accepted limit.
- A corridor's empty edge has a `start` of 0.
- A corridor keeps a wave for each step back that an offset reaches, if that offset joins two of its cells, and one more for each offset. Each has room for the most rows that 32 steps cross, and takes 8 items and 32 bytes more. So with long offsets, a corridor that has very short waves or one very tall part can take several times its cells' memory, or more, and either of its calls can take more than `table` does. Those are accepted limits.
- For each of those rows, a corridor also holds up to 32 items for each grid, and for each input per column at slant 0. Asking for its cells adds 64.
- `edges` can take as much memory as the table's cells, though still within rule 6, in these cases:
  - The table has under about 35 rows, and cells read most of the way across it.
  - Cells read a lower row, and they also read far to the left or the table is under about 16 columns wide.
  - Cells read most of the way across the table, and also a fifth or so of the way up it.
  - Cells read rows that are more than a third of the table above them, or a small table has thousands of offsets.
