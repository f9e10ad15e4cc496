# diagonal
A Stet package for tables in which each cell needs the ones above it and to its left: edit distances, alignments, cheapest paths, dithering. A plain loop over such a table can't use vector instructions, since every cell waits for the one before. But the cells along a slanted line don't wait for each other. This package picks the slant, skews the table tile by tile so that each such line, a *wave*, lies in one slice, and calls your calculation on whole slices.

    slant 1 (up, left)     slant 2 (also up right)
    0 1 2 3 4              0 1 2 3 4
    1 2 3 4 5              2 3 4 5 6        Cells with the same number are one wave.
    2 3 4 5 6              4 5 6 7 8

## Using it
Add it with `stet add DIR local/diagonal`, where DIR is this folder.

```stet
import local/diagonal { Plan, left, up }

// The cheapest way to each cell, moving only down or right.
fn main() {
  costs: List<i32> = [1, 3, 1, 1, 5, 1]
  plan = Plan([up, left])
  table = plan.table<i32, i32>(  // The types of the cells and of the inputs.
    height: 2,
    width: 3,
    [:grid(costs)],
    (row, column) => if row + column == -1 { 0 } else { i32.max_value() },  // Outside the table.
    (wave, edit out) => {
      (above, before, cost) = (wave.neighbor(0), wave.neighbor(1), wave.input(0))
      for k in 0..out.size { out[k] = min(above[k], before[k]) + cost[k] }
    },
  )

  Console.print("slant {plan.slant}: {table}")  // slant 1: [1, 4, 5, 2, 7, 6]
}
```

| Call | What it does |
|-|-|
| `Plan(offsets)` | Chooses the smallest slant from 0 to 16 that suits the offsets, or fails with `NoValidSlant`. An offset is `up`, `left`, `up_left`, `up_right` or any `Offset { rows, columns }`, where up and left are negative. |
| `plan.table(height, width, inputs, outside, calculate)` | Returns the table's rows, one after another, in one list. |
| `plan.edges(…)` | Takes the same, and returns just the `bottom` row and the `right` column. It holds a few tiles and what the offsets reach. With short offsets, that's a small part of a large table, and it's never more than `table` would take, beyond the edges and a few tiles. NOTES.md says what long ones cost. |
| `plan.edges_at(height, width, row, column, …)` | Returns the edges that end at a chosen cell. See below. |
| `wave.neighbor(n)`, `wave.input(n)` | The slice for the nth offset or input. Its item k goes with `out[k]`. |
| `wave.row(k)`, `wave.column(k)` | Where `out[k]` is in the table. |

- **`calculate` has to set every item of `out`,** which starts with leftovers. If it fails, so does the call.
- **`outside(row, column)`** gives the value of a neighbor that's outside the table. It may be asked for the same one again. Above, it's the type's greatest value wherever there's no way in, since any less would be a shortcut on a dear map. A total that doesn't fit panics at the `+`.
- **An input** is a `:grid(items)` in ordinary rows, or has one item `:per_row(items)` or `:per_column(items)`, like the two texts of an edit distance. One of the wrong size fails with `WrongInputSize`.
- **A result that you keep holds little more than its own cells.** A corridor's cells also hold up to 24 bytes a row, for `get`.
- **Cells and inputs can be any plain type,** though numbers are fastest, and narrow ones most of all. A loop over small records of numbers can use vectors too. All of a call's inputs share one type. With none, name any, as in `table<i32, u8>`.

demo/recipes.stet has four calculations to copy, and `stet run demo/main.stet` shows them.

## Releasing your program
- **If it has no claims of its own,** its release proves none of the package's, and takes a few seconds.
- **If it has any claim, even an unrelated one,** Stet proves the package's claims again, for your types and functions. That's those about each wave, and all that they or your own claims rest on. It needs nothing from you. On four cores, the first release takes about 10 seconds for one call and 40 for all five, and each further type of cell adds up to as much again. One core takes about three times as long.
- **Later releases take a second or two,** from Stet's cache, unless you add a call or change its types.
- **Put a `claim before` about what your calculation calls on the calculation itself,** as a named function. Stet can't yet prove such a rule through the package from further out, such as on `main`. A rule about other calls can go anywhere.

## The edges at a chosen cell
For the way to one goal, give `edges_at` its row and column after the table's size. Everything else is as for the whole table, the inputs included.

```stet
costs: List<i32> = [1, 3, 1, 2, 1, 5, 1, 4, 4, 2, 1, 1]
edges = Plan([up, left]).edges_at<i32, i32>(
  height: 3,
  width: 4,
  row: 1,
  column: 2,
  [:grid(costs)],
  (row, column) => if row == -1 and column == 0 { 0 } else { i32.max_value() },
  (wave, edit out) => {
    (above, before, cost) = (wave.neighbor(0), wave.neighbor(1), wave.input(0))
    for k in 0..out.size { out[k] = min(above[k], before[k]) + cost[k] }
  },
)

Console.print("{edges.bottom} and {edges.right}")  // [2, 7, 6] and [5, 6]
```

- **`bottom` is the cell's row from column 0, and `right` is its column from row 0.** Both end with the cell.
- **A cell that isn't in the table fails with `NoSuchCell`,** once the inputs' sizes have been checked.
- **It leaves out the rows below the cell, unless an offset points down, and the columns right of it, unless one points right.** With offsets both ways, it saves no time. For a cell in the first 32 columns, a few more may be computed. An input per column may still be copied whole.
- **It takes no more memory than `edges`,** either of the whole table or of just the part that it computes, beyond a few tiles and any copy of an input. So an offset that reaches out of that part costs the same however far it reaches.

On a map of 10,000 × 10,000, the cheapest paths' edges at (999, 999) take 0.4 ms, and the whole table's take 38.

## Corridors
To align similar sequences, or warp one recording onto another, you need only the cells near a path through the table. Give a *corridor*, and no other cell is computed. The same plan and calculation serve with or without one.

```stet
corridor = Corridor.by_diagonals(height: 4, width: 4, lowest: -1, highest: 1)
paths = Plan([up, left]).corridor_cells<Int, u8>(
  corridor,
  [],
  (row, column) => if row == -1 and column == 0 { 1 } else { 0 },  // Outside the corridor.
  (wave, edit out) => {
    (above, before) = (wave.neighbor(0), wave.neighbor(1))
    for k in 0..out.size { out[k] = above[k] + before[k] }
  },
)

Console.print("{paths.cells}")  // [1, 1, 1, 2, 2, 2, 4, 4, 4, 8], and paths.get(2, 1) is 2.
```

| Call | What it does |
|-|-|
| `Corridor.by_diagonals(height, width, lowest, highest)` | The table's cells with lowest ≤ column − row ≤ highest, for any integers. If lowest is above highest, it fails with the `BadCorridor` `:lowest_above_highest`. |
| `Corridor.by_rows(height, width, ranges)` | Takes a `Columns { start, end }` for each row, the end not included. They need 0 ≤ start ≤ end ≤ width, and neither may be less than in the row above. Rows may be empty, and needn't overlap. It fails with `:wrong_row_count`, or `:bad_row(row)` for the first bad one. |
| `corridor.has(row, column)` | Whether that's one of its cells. |
| `plan.corridor_cells(corridor, inputs, outside, calculate)` | Returns just the corridor's `cells`, row after row. The result's `get(row, column)` looks one up in constant time, or returns none. |
| `plan.corridor_edges(…)` | Takes the same, and returns the corridor's cells in the table's last row, as `bottom`, and in its last column, as `right`. Each has its `cells`, which may be none, and the column or row where they `start`. |

- **`outside` gives every neighbor that isn't in the corridor,** even one that's in the table.
- **Rows, columns and inputs are the whole table's.**
- **With short offsets, time and memory grow with the corridor's cells plus the table's sides.** The memory for edges grows with just the sides.

To trace an alignment back through a corridor, copy `alignment` from demo/similar.stet.

## Speed
Times faster than a plain loop, on a shared Xeon with AVX-512 whose memory was under load:

| Table | Edit distance (edges, i32) | Local alignment (edges, three i16s) | Dithering (table, i16) | Cheapest paths (table, F32) |
|-|-|-|-|-|
| 200 × 200 | 6.2 | 2.7 | 4.2 | 2.1 |
| 1,000 × 1,000 | 9.5 | 5.6 | 5.9 | 2.5 |
| 5,000 × 5,000 | 13 | 8.2 | 2.8 | 1.4 |
| 16,000 × 16,000 | 12 | 8.2 | 3.0 | 1.6 |

- **It's fastest if every neighbor is in the cell's own row or the one above,** and at most 16 columns away. Other offsets take a slower path.
- **A large full table spends most of its time waiting for memory,** however it's computed. On the fast path, one of 2^23 cells or more has idle cores help to get that memory. Your functions are only ever called on your own thread.
- **A plain loop may be faster** if either side is under about 60 cells, or if no cell depends on its own row, since it can then use vectors itself.

To time your machine, run `stet build bench/main.stet -o tmp/bench && tmp/bench 1000 1000`. bench/load.stet times a mix of shapes.

Edit distance through a corridor, for two similar texts of 100,000 letters, in milliseconds. The whole table's edges take about 1,000.

| Diagonals | Edges | A plain loop over the corridor | Cells, and an alignment traced back | A plain loop that only keeps the cells |
|-|-|-|-|-|
| 21 | 7.2 | 2.1 | 10 | 2.6 |
| 101 | 7.5 | 11 | 21 | 16 |
| 201 | 8.3 | 22 | 32 | 32 |
| 2,001 | 26 | 220 | 260 | 330 |

- **Each wave has a fixed cost,** so a plain loop is faster for edges under about 70 diagonals, and for cells under about 200.
- For 1,000,000 letters and 201 diagonals, the edges take under 0.2 seconds, and the whole program under 5 MB.

bench/corridor.stet times these. It takes the texts' size and the diagonals on each side of the middle, as in `100000 100`.

## What's proved, and what's tested
Proved of plans and corridors:
- **A plan's slant is the smallest from 0 to 16** that puts every neighbor in an earlier wave than its cell. Offsets are refused exactly when none does.
- **A corridor has just the cells that you described,** by rows or by diagonals, and `has` says which. It's refused exactly when "Corridors" says, with that failure and the first bad row.

Proved of all five calls, for any offsets, shape, chosen cell and corridor. Here a cell is *inside* if it's in the table, or for a corridor's calls, in the corridor.
- **Each cell that's inside is computed once, and no other is.** Only `edges_at` may leave some out. A wave is never empty.
- **A cell comes after all of its neighbors** that are inside. So `edges_at` never reads a cell that it left out.
- **Your calculation gets the right values.** For a neighbor that's inside, that's what your calculation wrote for it, and for any other, what `outside` gave for it. An input's slice has each cell's own item, and `row` and `column` say where the cell is.
- **You get back what your calculation wrote,** for just the cells that you asked for, in order. A corridor's `get` finds each of its cells and no other, and each of its edges begins at its `start`.
- **A call is refused exactly when it should be:** if an input doesn't have one item for each of the whole table's cells, rows or columns, and otherwise with `NoSuchCell` if the chosen cell isn't in the table.

So the result is a plain loop's, if your calculation sets every item of `out` from just that cell's neighbors, inputs and position, and `outside` always gives the same value for a cell. That last step is reasoned and tested, but isn't proved.

Where the proofs stop:
- **They don't rule out a panic, or show that a call ends.** `stet add` counts 128 indexes, sums and ranges that are checked at run time. A call panics if you ask a wave for a neighbor or an input that it doesn't have, if a side is above 2^48, or if memory runs out, which long offsets can cause even for edges. That there are no others is only tested.
- **They don't cover a calculation that can fail.** The same code runs for one, but that's only tested.
- **They're made for `Int` cells and inputs,** and, apart from the refusals, for the types that the programs in demo/, bench/ and tests/ use. Other types run the same source. Your own release only proves some of it again for them, and only if your program has a claim (see "Releasing your program").
- They're about the source, and not the vector instructions that it's built into.
- They follow a record of each call's waves and of the answers from `outside`, and trust the few lines that keep it. Those have to pass on your arguments and the result unchanged, run the job just once, and record each call of your functions. One call of `outside`, for a value to fill new buffers with, isn't recorded.

To read the claims, start with that record in ledger.stet. Those about each wave are on `hand_over` in wave.stet. Those about results are on `Job.table` and `Job.edges` in sweep.stet, and on `cells` and `edges` in corridor_sweep.stet. Those about a call's refusals are in proved.stet.

Only tested:
- Results equal a plain loop's, with no panic: on all small shapes for seven sets of offsets, on a few shapes for every set within two columns in a cell's row and the one above, and on generated offsets, shapes and tile sizes. Those tests also check that `outside` is asked only for cells that are needed.
- So do the built vector code's, for numbers of 1, 2, 4 and 8 bytes and for records, with and without AVX-512. That's on the fast path and the slower one (see "Speed"), with each kind of input, at slants 0, 1, 2 and 16.
- Edges take a small part of a table's memory. At 2,000 × 2,000 with short offsets, it's under 1/40 on the fast path and 1/18 on the other, with any one kind of input or a pair for the rows and columns. Doubling both sides at most about doubles it.
- With long or many offsets, the edges' memory stays within what NOTES.md says, on generated offsets and shapes. If cells read just their own row and the three above, however far to the left, a few offsets take at most 1/16 of the table, 50 rows and a few tiles.
- Edges take no more memory than the whole table would, beyond themselves and a few tiles, on generated offsets and shapes.
- The edges at a chosen cell equal a plain loop's, with no panic: at every cell of a few small shapes, on generated offsets, shapes, cells and tile sizes, and in the built vector code. The first two also check that `outside` is asked only for neighbors of computed cells. A refusal calls neither function.
- Their time and memory. The map above has to take under a tenth of the time of its whole edges, and texts of 1,000,000 letters under 10 seconds at (999, 1999). They take at most two tiles more than `edges`, on long, wide and generated shapes and offsets. With no inputs, on generated ones, they also take at most six tiles more than the edges of just the part that's computed.
- A corridor's cells and edges equal a plain loop's, with no panic: on every corridor of a few small shapes for seven sets of offsets, on generated offsets, rows and diagonals, and in the built vector code. The first two also check that `outside` is asked only for neighbors of the corridor's cells. Generated ones give the same results when they're moved up to 2^48 columns right or rows down. One with no cells calls neither function.
- A corridor's time and memory. Memory is counted on narrow, wide and generated ones, and five through a table of 1,000,000 × 1,000,000 each have to end within 10 seconds.
- A result of any call has room for at most twice its cells and 16 more, on generated offsets and shapes.
- A program with a claim of its own releases, with nothing cached. slow/claims.sh tries all five calls with fifteen types of cell.
- This page's two examples of cheapest paths give a plain loop's totals on generated maps, with costs of every size, and stop only if a total doesn't fit.
- If your calculation fails, so does the call, with that failure, and neither of your functions is called again.
