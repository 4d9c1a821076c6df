# Notes

## Open questions about the spec
- Is a line with a blank first cell a row of its own, or the rest of the row above? The spec asks for both empty cells and wrapped rows, and the text doesn't always say which it has. The reader joins only text that looks wrapped, and the caller can overrule it.

## Rules that must always hold
1. An empty cell never shifts later values into the wrong column.
2. Every visible character in a data row belongs to exactly one cell.
3. A word is never cut at a column boundary.
4. A row whose overflow could be read in more than one way is flagged.
5. A cell's positions point at its text in the input.
6. No line vanishes: it's blank, or part of a row, or listed as skipped.
