# Reviews

## 2027-01-09, after "Get the edges at a chosen cell"
I found no wrong value, and one panic that few callers could reach.

### What I tried
All of it was from a built program that adds the package.
- 120,000 generated plans, shapes and inputs, a third of them without AVX-512. Each went through all five calls and was compared with a plain loop of my own, which also checked the slant, that no cell came twice, and what `outside` was asked. They had sides around every band and tile size, offsets downward and up to 2^31 − 1 long, corridors with gaps and jumps, and twelve types of cell, among them Bool, optionals, variants and any bits of a float.
- Cells of 0 bytes to 64 KB, functions that wait, fail or call the package again, four calls at once, and chosen cells at the least and greatest Int.
- The edit distance and alignment recipes, on 30,000 pairs of texts with many ties.
- Time and memory on about 70 lopsided or huge shapes, with sides up to 2^48.

### Bugs
1. **`corridor_cells` panics for a tall corridor far to the right in a very wide table.** It's minor: the corridor's column times the rows in one of its waves has to reach about 2^63.
   ```stet
   width = 1 << 48
   ranges = List.filled(40_000, Columns { start: width - 1, end: width })
   corridor = Corridor.by_rows(40_000, width, ranges)
   _ = Plan([left]).corridor_cells<i32, u8>(corridor, [], (_, _) => 0, (_, edit out) => out.fill(1))
   ```
   - Right answer: 40,000 cells of 1, by rule 8. NOTES.md allows a side of 2^48, and `corridor_edges` returns those same cells as its right edge.
   - It did: `stopped: Overflow at staged.stet:29`. So do the last two columns of 1,000,000 × 10^13, though those of 1,000,000 × 9 × 10^12 work.

### For the owner to decide
README.md or NOTES.md names each of these gaps, so they aren't bugs, but they could hurt a user. Cells take 4 bytes, except in the last.
1. **With a long offset to the left, `edges_at` takes the whole table's buffers, however near the cell is.** Rule 12 allows that.
   - 100,000 × 100,000 at (9, 9), with offsets up, (1, −2) and (0, −50,000), runs out of memory on a machine with 23 GB. It has only ten columns to compute, which are 4 MB.
   - 1,000,000 × 1,000,000 at (9, 9), with up, (1, −2) and (0, −1,000), takes 7.7 GB and 7 s. The edges of a table of just those ten columns take 17 MB and 0.05 s.
   - The same table at (0, 0), with up and (0, −500,000), takes 750 MB for one cell.
2. **With offsets both down and right, `edges_at` computes the whole table.** 200,000 × 200,000 at (9, 9), with left, (−1, 1) and (1, −3), takes 17 s for 4 × 10^10 cells, and the time grows with the table's area. Those edges depend only on the first 28 waves, which have 210 cells.
3. **`edges` can take several times the memory of the table's cells,** where NOTES.md says "as much". 10,000,000 × 3 with a grid and offsets up and (1, −2) takes about 690 MB besides the grid, and its cells are 120 MB. `table` takes more still, so rule 6 holds.
4. **A calculation that adds to `out` gets leftovers, with no warning, and may seem to work.** With up and left on 3 × 4 and `outside` always 0, adding 1 to each item gives all 1s from `table`, but a bottom edge of [1, 1, 2, 2] from `edges`.
