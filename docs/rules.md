# How a table is read
This page has each call and option, and the rules that the reader follows. [README.md](../README.md) has a first example, and [limits.md](limits.md) says where the rules fall short. The finest points are in [NOTES.md](../NOTES.md).

## Calls
| Call | What it reads |
|-|-|
| `parse(text, options)` | A table, whose layout it infers. The options can be left out. |
| `layout.parse(text)` | Later output with the same headings, after any title. All that's above the first headings is skipped. If they've moved, it measures the columns again. |
| `layout.parse_rows(text)` | Later rows that have no headings above them, at the same widths as before. It doesn't know the title, and may read one as a row. |

Each returns a `Table`, or fails with a `Problem`, such as `:no_headings`. Text with a terminal escape code, such as a color or a link, is refused.
- `table.rows` has a cell for every column in each row. `row.get(name)` is a cell's text, and `row.cell(name)` is the whole cell. Both are none only if there's no such column. If you name columns to fill, both give the filled value, as in "Filling down" below.
- `cell.pieces` has the cell's place on each of its lines: the line number from 1, the `span` of screen positions from 0, and `first_byte..end_byte` in the text.
- `table.layout.columns` has each column's name, extent, alignment and kind of content, the `point` where its amounts line up, if they do, the `slots` for numbers inside its values, such as a date's day, and the positions of the lone currency `signs` that start them.
- `table.skipped` lists the titles, headings, rules, page numbers and labelled lines that were left out.
- `table.groups` and `table.totals` are empty unless you give levels, as in "Groups and totals" below.

## Options
| Option | Use it when |
|-|-|
| `heading_line: 3` | There's a title above the headings. By default they're the first line with any words. |
| `headings: :stacked(2)` | The headings take several lines. |
| `headings: :named(["USER", "IDLE TIME"])` | You know the names. This finds their line too, and is the surest choice for a small table. |
| `wrapping: :one_line_rows` | Rows never wrap. |
| `wrapping: :when_blank("QTY")` | A line carries on the row above just when that column is blank. |
| `levels: [Level { opening: "REGION:", total: "TOTAL" }]` | There are group lines or totals among the rows. |
| `notes: ["CARRIED FORWARD"]` | Other lines that aren't rows start with known words. |
| `fill_down: ["CUST", "NAME"]` | A blank in those columns means "as above". |

Pass them as in `parse(text, Options { heading_line: 3 })`.

## A row's fit
| `row.fit` | What it means |
|-|-|
| `:aligned` | Every word fits its column: it's inside the extent, or is an amount at the column's point. A currency sign that goes with its amount needn't. |
| `:overflowed` | Some value doesn't, but there's only one plausible way to read the row. |
| `:uncertain` | The cells are a best guess, so check them. |

Even if its words fit, a row is `:uncertain` when a cell may be two values: on one of its lines, it has between two words a tab, or a run of spaces that isn't padding. Padding is two spaces after `.`, `?` or `!` in a column of phrases, or up to three before a number that's placed as in most of the column's values, as in `Jan  5`. There are two exceptions, neither of them for tabs:
- Spaces between a lone `$`, `€`, `£` or `¥` and its amount don't count.
- The last column is often free text, so spaces there count only if there's an empty cell just before it on that line.

## Rows that overflow
A row that plainly overflows has no say in the columns, so long as at least half of the rows fit. It plainly overflows if, read with the columns that the other rows show, one of its values runs into another column or pushes a value out of line. A value that's only the widest in its column doesn't count, and a column with a value in only one row is still a column.

## Wrapped rows
The pieces of a wrapped cell are joined with one space, even after a hyphen.

With the default wrapping, nothing is joined to a cell that's just an amount, with or without a lone currency sign, `CR` or `DR`. Nor is a number and one word, such as `245 MB`, joined to a cell that's also just that. Such a line is a row of its own.

With the default wrapping, a row is also `:uncertain` if it may be the end of a wrapped cell: its first line has a blank first cell and nothing in a column of numbers, and the line just above it in the table is `:uncertain` by its own reading. This flag doesn't spread to later rows.

## Titles and page numbers
Below the first headings, a line that looks like a full row is never skipped as a title or a page number. It looks like one if it has a value in every column, each is lined up as that column's values are, and each is a number where its column has only numbers. It becomes a row of its own, which is `:uncertain` since it might be a title.

## Columns with no heading
A first column with values but no heading is named "". Where an underline has a stroke for each column, a stroke with values but no heading is a column too, wherever it stands. A name that's used again gets a number, as in "bytes (2)", so the second unnamed column is " (2)".

A saved layout keeps such a column, and it follows its stroke when the headings move. A stroke that had no values becomes a column once later output gives it some, or they'd go to the next column with no flag. The old columns then keep their names, but not always their indexes, so ask for cells by name.

Where a later page or later output leaves no room for an unnamed column, its cells are empty. The layout of such a page still lists the column, with `is_absent` set, and its positions mean nothing.

## Amounts
Numbers that line up at their decimal point, or where it would be, fit their column, with any decimals and any sign that touches them. A sign is a trailing `-`, `+`, `CR` or `DR`, or round brackets. The heading may end over the digits or over the sign. A reused layout takes signs, decimals and digits that it hasn't seen, so long as they keep clear of the other columns. An amount with too many digits has its point out of line, and overflows. A mark that's a space from its number, as in `12.50 CR`, is a second word and not a sign, so its row may be flagged.

## Currency signs
Many reports print a sign at the left of each amount's field, and the amount at the right. Take a lone `$`, `€`, `£` or `¥` whose next word is an amount, or is a `-` that stands for nil.
- It's in that amount's cell, however many spaces lie between them, and wherever the heading sits over the field. The cell's text keeps those spaces, as in `$     90.99`.
- The sign and those spaces are no reason to flag the row, or to take it for overflow. A tab between them does flag it.
- This holds if only some rows have the sign, if the names are given, and for later output that's read with a saved layout.

There are two exceptions:
- A sign under another column's heading stays in that column. But heading words that are one space apart, as in `UNIT PRICE`, aren't split because of a sign under one of them. Giving the names, or underlining each column, still splits them.
- A sign that's one space after another word may be part of that value, as in `4.50 €` or `Paid in $`. It goes with the amount after it only if another row has a sign at that position that does so by the rule above. A saved layout remembers those positions. Otherwise it's read like any other word.

## Groups and totals
Give a report's levels, outermost first, each with an opening label, a total label or both. A saved layout keeps them, and the labels for notes. A blank or repeated label, or a level with none, fails with `:bad_label`.

```stet
import local/spacetable { Level, Options }

const report = """
  CUST  NAME                   AMOUNT    DAYS
  REGION: NORTH
  1001  Baker and Sons       1,204.50      12
  1002  Northern Hardware      310.00CR     3
                             --------
        TOTAL NORTH            894.50
  REGION: SOUTH
  2001  Diaz                    15.25      40
        TOTAL SOUTH             15.52
  GRAND TOTAL                  909.75 **
            *** END OF REPORT ***
  """

fn main() {
  levels = [Level { total: "GRAND TOTAL" }, Level { opening: "REGION:", total: "TOTAL" }]
  table = spacetable.parse(report, Options { levels, notes: ["*** END"] })
  for row in table.rows {
    Console.print("line {row.line} is in {table.group_of(row, 1)?.value else "no region"}")
  }

  for total in table.totals {
    for figure in total.figures {
      verdict = match figure.check {
        :agrees => "is right"
        :differs(sum) => "should be {sum}"
        :unchecked => "needs checking by hand"
      }

      Console.print("{total.caption}: {figure.text} {verdict}")
    }
  }
}
```
```
line 3 is in NORTH
line 4 is in NORTH
line 8 is in SOUTH
TOTAL NORTH: 894.50 is right
TOTAL SOUTH: 15.52 should be 15.25
GRAND TOTAL: 909.75 is right
```

**Labelled lines.** Any line but a heading's is labelled if its first words are exactly a label's, at any indent, even if it's above the headings or looks like a full row. The longest label wins. It's listed in `table.skipped` as a `:group`, a `:total` or a `:note`. Other lines are read as if it were blank, except that no row carries on past a total or a new group.

**Groups.** An opening line closes the groups at its level and inside it, and opens one. Its `value` is the rest of the line, less a final `(continued)`, and its `piece` is where that's printed. If that level's open group has the same words, it just carries on, and nothing closes. `table.group_of(row, level)` is the group that's open at a row's first line, if any, and `table.groups[level]` lists them all. Levels count from 0.

**Totals.** A total covers the rows since the last new group or total at its level or an outer one, or else since the start. It closes the groups at its level and inside it. `table.totals` has them in order, each with its `line`, `level`, `caption` and `figures`. Its rows are `table.rows[total.first_row..total.end_row]`.

The caption runs to the first tab or two spaces after the label. Each later word with a digit, or nil `-`, is a figure, along with any lone currency sign of its own. A figure has its `text`, its `piece`, and the index of its `column`: the rightmost whose extent its digits or dash overlap, if any.

**Checks.** A figure's `check` is `:agrees`, `:differs(sum)` or `:unchecked`.
- Sums are exact, and `5` equals `5.00`. Commas group digits in threes, and a point starts the decimals.
- Brackets, `CR`, or a leading or trailing `-` make an amount negative. An empty cell or a nil `-` is zero.
- A figure is unchecked if it has no column, if it or a cell to be added is anything else, if they show different currency signs, or if a covered row is `:uncertain`. Beyond 18 digits it may be unchecked.
- Figures that share a column are all unchecked.
- So is a figure if the nearest word on either side, past its own currency sign and outside the caption, is a loose mark. That's `CR`, capitalized or not, or a word of only round brackets, `-` or `−`, with or without a currency sign. A nil figure in another column isn't a mark.
- A figure is also unchecked if its rows may have begun earlier: it reaches back to the opening of a group that was first seen as `(continued)`, or to the start of the text that `parse_rows` was given.

## Filling down
Many reports print a customer once, and leave those columns blank on that customer's other rows. Name the columns to fill, in any order. A saved layout keeps the names, and one that the table doesn't have fails with `:no_such_column`.

```stet
import local/spacetable { Options }

const invoices = """
  CUST  NAME               INVOICE    AMOUNT
  1001  Baker and Sons     A10021   1,204.50
                           A10022     310.00
  1002  Northern Hardware  A10023      99.00
        and tools
                           A10024       1.00
  1003                     A10025      40.00
  """

fn main() {
  table = spacetable.parse(invoices, Options { fill_down: ["CUST", "NAME"] })
  for row in table.rows {
    values = ["INVOICE", "CUST", "NAME"].map(name => row.get(name) else "no such column")
    Console.print(values.join("|"))
    if row.is_filled("NAME") and row.cell("NAME") is some(cell) {
      Console.print("  that name is printed on lines {cell.pieces.map(piece => piece.line)}")
    }
  }
}
```
```
A10021|1001|Baker and Sons
A10022|1001|Baker and Sons
  that name is printed on lines [2]
A10023|1002|Northern Hardware and tools
A10024|1002|Northern Hardware and tools
  that name is printed on lines [4, 5]
A10025|1003|
```

- Where a row is empty in such a column, it takes the value that the row above has there, printed or filled. A wrapped value comes whole, and a `-` is a value.
- Once a row prints a value in one of those columns, none to the right of it is filled in that row.
- Filling goes on across blank lines, rules, notes and page breaks, even if the headings move, and through a group that just carries on. It stops at a total or a new group, and doesn't carry from one call to the next. With nothing to take, the value stays empty.
- A row that takes a value printed in an `:uncertain` row is `:uncertain` too. Taking a sound row's value past an uncertain row flags nothing.

`row.get(name)` gives the filled value, and `row.is_filled(name)` says whether it was filled. `row.cell(name)` is then the cell further up, whose `pieces` say where it's printed. The row keeps that cell in `row.filled`, so you can sort or filter the rows.

`row.cells` has only what the row prints, so a filled column is still empty there. The columns, the lines that make up each row and the sums for totals all go by what's printed too. So does a row's fit, but for that last rule.
