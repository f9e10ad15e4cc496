# Reviews
Each describes the code as it was then. README.md and NOTES.md say what holds today.

## 2027-01-09, after "Get the edges at a chosen cell"
I found no wrong value, and one panic that few callers could reach.

### What I tried
All of it was from a built program that adds the package.
- 120,000 generated plans, shapes and inputs, a third of them without AVX-512. Each went through all five calls and was compared with a plain loop of my own, which also checked the slant, that no cell came twice, and what `outside` was asked. They had sides around every band and tile size, offsets downward and up to 2^31 − 1 long, corridors with gaps and jumps, and twelve types of cell, among them Bool, optionals, variants and any bits of a float.
- Cells of 0 bytes to 64 KB, functions that wait, fail or call the package again, four calls at once, and chosen cells at the least and greatest Int.
- The edit distance and alignment recipes, on 30,000 pairs of texts with many ties.
- Time and memory on about 70 lopsided or huge shapes, with sides up to 2^48.

### Bugs
1. **`corridor_cells` panics for a tall corridor far to the right in a very wide table.** It's minor: the corridor's column times the rows in one of its waves has to reach about 2^63.
   ```stet
   width = 1 << 48
   ranges = List.filled(40_000, Columns { start: width - 1, end: width })
   corridor = Corridor.by_rows(40_000, width, ranges)
   _ = Plan([left]).corridor_cells<i32, u8>(corridor, [], (_, _) => 0, (_, edit out) => out.fill(1))
   ```
   - Right answer: 40,000 cells of 1, by rule 8. NOTES.md allows a side of 2^48, and `corridor_edges` returns those same cells as its right edge.
   - It did: `stopped: Overflow at staged.stet:29`. So do the last two columns of 1,000,000 × 10^13, though those of 1,000,000 × 9 × 10^12 work.

### For the owner to decide
README.md or NOTES.md names each of these gaps, so they aren't bugs, but they could hurt a user. Cells take 4 bytes, except in the last.
1. **With a long offset to the left, `edges_at` takes the whole table's buffers, however near the cell is.** Rule 12 allows that.
   - 100,000 × 100,000 at (9, 9), with offsets up, (1, −2) and (0, −50,000), runs out of memory on a machine with 23 GB. It has only ten columns to compute, which are 4 MB.
   - 1,000,000 × 1,000,000 at (9, 9), with up, (1, −2) and (0, −1,000), takes 7.7 GB and 7 s. The edges of a table of just those ten columns take 17 MB and 0.05 s.
   - The same table at (0, 0), with up and (0, −500,000), takes 750 MB for one cell.
2. **With offsets both down and right, `edges_at` computes the whole table.** 200,000 × 200,000 at (9, 9), with left, (−1, 1) and (1, −3), takes 17 s for 4 × 10^10 cells, and the time grows with the table's area. Those edges depend only on the first 28 waves, which have 210 cells.
3. **`edges` can take several times the memory of the table's cells,** where NOTES.md says "as much". 10,000,000 × 3 with a grid and offsets up and (1, −2) takes about 690 MB besides the grid, and its cells are 120 MB. `table` takes more still, so rule 6 holds.
4. **A calculation that adds to `out` gets leftovers, with no warning, and may seem to work.** With up and left on 3 × 4 and `outside` always 0, adding 1 to each item gives all 1s from `table`, but a bottom edge of [1, 1, 2, 2] from `edges`.

## 2027-01-09, a second review of the same code
I found no wrong value, and one serious bug: a program that has a claim of its own usually can't be released once it calls `table`, `edges` or `edges_at`.

### What I tried
I looked where the first review didn't, again from programs that add the package.
- Releasing about 25 importers, with and without claims of their own, and publishing the package.
- 7,000 generated plans and shapes through all five calls, against a plain loop of my own. Each had up to three inputs, with six types of item, among them Bool, i128, three-byte records, variants and optionals. They ran natively or from Python's threads, and some also as JavaScript, as Wasm and in a development build. This machine can't build for ARM.
- Tables built from a known answer: just over 2^23 cells, 66,000 × 66,000 (over 2^32 cells), and 2 × 2,200,000,000.
- A search for slow or large calls, over 8,000 generated plans and shapes of up to 6,000,000 cells. None took 3 s, and the comparisons of memory in rules 6, 9 and 12 held.
- Calls in a constant, in `parallel.map`, under a CPU limit and after a calculation's panic, and cells of up to 16 KB in tasks and in Wasm.

### Bugs
1. **A program with any claim of its own can't be released if it calls `table`, `edges` or `edges_at`, for most types of cell.** The claim needn't have anything to do with the package.

   Run `stet new importer tool empty`, and in it `stet add DIR local/diagonal`. Make README.md's first example its src/main.stet, which releases in 4 s. Then add this function, and run `stet release` again.
   ```stet
   fn twice(n: u8) -> Int {
     claim result >= n

     2 * Int(n)
   }
   ```
   - Right answer: a release. The claim is true, SPEC.md asks for "a package that other programs import", and README.md says of the proofs that "your own release doesn't prove it again".
   - It did: it worked on the package's proofs for about a minute, and built nothing.
     ```
     deps/local.diagonal/edges.stet:59: not proved: the step on proofs/history.stet:440 isn't proved. The search reached its limit at proofs/history.stet:440.
       This is for `wave_is_kept<i32>`.
     release: FAILED: the claim at deps/local.diagonal/edges.stet:59 isn't proved.
     ```
   - The same happens with an empty cache, with `--fresh`, and after `stet prove deps` has passed. `stet prove` fails too, though `stet build` works. Stet's own `tool` starter comes with a claim, so calling the example from that is enough.
   - `table` fails with cells of Int, i32, u32, i16, u16 and F32, and `edges` and `edges_at` with i32. `table` with u8 or F64, and both corridor calls with i32, do release, but only after proving 40 to 60 of the package's claims.
   - The gate doesn't see it, since the program in test/importer.sh has no claim. `stet publish` passes, but warns that programs "will have to prove the claims that they rely on".

### For the owner to decide
No rule forbids these, but they could hurt a user. Cells take 4 bytes.
1. **A large `table` takes twice its memory if the cells' type has a `where`.** 16,000 × 16,000 with up and left peaks at 1.0 GB for `i32`, and at 2.0 GB for `type Cost = i32 where it >= 0`, or a record that holds one. README.md says that cells can be any plain type, and doesn't name this cost.
2. **If an offset points right, a result of `edges_at` keeps memory for the table's whole width.** 1,000 results at (2, 9) of 10 × 1,000,000, with up left, up and up right, have 13,000 cells in all and hold 3.9 GB. With up and left, they hold under 1 MB.
3. **README.md's cheapest paths go wrong, with no warning, once a path costs over 1,000,000,** which is their value for outside. Copied to a map of 10,000 × 10,000 whose costs are all 200, the first example gives 3,000,000 for the far corner, and not 3,999,800. The package computes what it's asked to, but callers copy examples.
4. **NOTES.md's list of when `edges` can take as much as the table's cells misses a case.** 70 × 1,000,000 with up, (0, −990,000) and (−14, 0) takes 360 MB, and its cells are 280 MB. It has over 35 rows, and reads only a fifth of them upward. `table` takes more still, so rule 6 holds.
