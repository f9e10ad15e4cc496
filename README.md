# diagonal
A Stet package for tables in which each cell needs the ones above it and to its left: edit distances, alignments, cheapest paths, dithering. A plain loop over such a table can't use vector instructions, since every cell waits for the one before. But the cells along a slanted line don't wait for each other. This package picks the slant, skews the table tile by tile so that each such line, a *wave*, lies in one slice, and calls your calculation on whole slices.

    slant 1 (up, left)     slant 2 (also up right)
    0 1 2 3 4              0 1 2 3 4
    1 2 3 4 5              2 3 4 5 6        Cells with the same number are one wave.
    2 3 4 5 6              4 5 6 7 8

## Using it
Add it with `stet add DIR local/diagonal`, where DIR is this folder.

```stet
import local/diagonal { Plan, left, up }

// The cheapest way to each cell, moving only down or right.
fn main() {
  costs: List<i32> = [1, 3, 1, 1, 5, 1]
  plan = Plan([up, left])
  table = plan.table<i32, i32>(  // The types of the cells and of the inputs.
    height: 2,
    width: 3,
    [:grid(costs)],
    (row, column) => if row + column == -1 { 0 } else { 1_000_000 },  // Outside the table.
    (wave, edit out) => {
      (above, before, cost) = (wave.neighbor(0), wave.neighbor(1), wave.input(0))
      for k in 0..out.size { out[k] = min(above[k], before[k]) + cost[k] }
    },
  )

  Console.print("slant {plan.slant}: {table}")  // slant 1: [1, 4, 5, 2, 7, 6]
}
```

| Call | What it does |
|-|-|
| `Plan(offsets)` | Chooses the smallest slant from 0 to 16 that suits the offsets, or fails with `NoValidSlant`. An offset is `up`, `left`, `up_left`, `up_right` or any `Offset { rows, columns }`, where up and left are negative. |
| `plan.table(height, width, inputs, outside, calculate)` | Returns the table's rows, one after another, in one list. |
| `plan.edges(…)` | Takes the same, and returns just the `bottom` row and the `right` column. It holds at most a tile and the few rows that the offsets reach, and not the table. |
| `wave.neighbor(n)`, `wave.input(n)` | The slice for the nth offset or input. Its item k goes with `out[k]`. |
| `wave.row(k)`, `wave.column(k)` | Where `out[k]` is in the table. |

- **`calculate` has to set every item of `out`,** which starts with leftovers. If it fails, so does the call.
- **`outside(row, column)`** gives the value of a neighbor that's outside the table. It may be asked for the same one again.
- **An input** is a `:grid(items)` in ordinary rows, or has one item `:per_row(items)` or `:per_column(items)`, like the two texts of an edit distance. One of the wrong size fails with `WrongInputSize`.
- **Cells and inputs can be any plain type,** though numbers are fastest, and narrow ones most of all. A loop over small records of numbers can use vectors too. All of a call's inputs share one type. With none, name any, as in `table<i32, u8>`.

demo/recipes.stet has four calculations to copy, and `stet run demo/main.stet` shows them.

## Speed
Times faster than a plain loop, on a shared Xeon with AVX-512 whose memory was under load:

| Table | Edit distance (edges, i32) | Local alignment (edges, three i16s) | Dithering (table, i16) | Cheapest paths (table, F32) |
|-|-|-|-|-|
| 200 × 200 | 6.2 | 2.7 | 4.2 | 2.1 |
| 1,000 × 1,000 | 9.5 | 5.6 | 5.9 | 2.5 |
| 5,000 × 5,000 | 13 | 8.2 | 2.8 | 1.4 |
| 16,000 × 16,000 | 12 | 8.2 | 3.0 | 1.6 |

- **It's fastest if every neighbor is in the cell's own row or the one above,** and at most 16 columns away. Other offsets take a slower path.
- **A large full table spends most of its time waiting for memory,** however it's computed. On the fast path, one of 2^23 cells or more has idle cores help to get that memory. Your functions are only ever called on your own thread.
- **A plain loop may be faster** if either side is under about 60 cells, or if no cell depends on its own row, since it can then use vectors itself.

To time your machine, run `stet build bench/main.stet -o tmp/bench && tmp/bench 1000 1000`. bench/load.stet times a mix of shapes.

## What's proved, and what's tested
Proved:
- A plan's slant is the smallest that puts every neighbor in an earlier wave than its cell, wherever the cell is. Offsets are refused exactly when no supported slant does.
- The table is cut into bands of rows. The rows that are worked out for a band's wave are exactly those whose cell in that wave is inside the band. The fast path works that out only for a tile's first wave, and how it gets each later one from the last is only tested.
- The test of an input's size passes exactly when it has one item for each cell, row or column.

Only tested, against plain loops, on all small shapes for seven sets of offsets, on a few shapes for every set within two columns in a cell's row and the one above, and on generated offsets, shapes and tile sizes:
- Both paths' loops over bands, tiles and waves compute each cell once, after all of its neighbors.
- The slices hold the right neighbors and inputs, and the table and edges equal a plain loop's. The built vector code is tested for numbers of 1, 2, 4 and 8 bytes and for records, with and without AVX-512.
- Edges take a small part of a table's memory.

Indexes and sums that aren't proved safe are checked at run time.
