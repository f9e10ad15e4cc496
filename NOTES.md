# Notes

## Open questions
- **Which slants are supported?** SPEC.md doesn't say. A slant here is how many columns each row lags behind the row above it, and 0 to 16 are supported. Steeper ones would leave few cells to compute together.
- **May a cell depend on a row below it?** A loop over rows couldn't compute that, but a slant can satisfy it if the cell is far enough to the left. So it's accepted, and "a plain loop" then means any loop that visits dependencies first.
- **What does a cell read when its neighbor is outside the table?** SPEC.md doesn't say, so the caller gives a function for those values.

## Rules that must always hold
1. Each cell is computed once, and no cell outside the table is computed.
2. A cell is computed only after everything that it depends on.
3. My integer results equal a plain loop's, whatever the table's shape.
4. The slant is the smallest supported one that suits my dependencies.
5. My dependencies are refused if no supported slant suits them, and only then.
6. If I ask for just the edges, I get the full table's last row and column, without the memory for the full table.
