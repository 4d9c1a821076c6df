# Reviews

## 2027-01-08, after filling down
One bug was found. `<FF>` stands for a form feed, and options are the defaults unless given.

### What was tried
All of it went through a caller that isn't committed.
- By hand: the output of `free`, `prlimit` and `vmstat`, tables in the style of `ps`, `lsof`, `netstat`, `docker` and `kubectl`, and about 45 small reports. Those had page breaks, moving and stacked headings, repeated groups, odd marks on totals, wide characters, repeated names and saved layouts.
- 5,000 printed invoice lists with known cells and columns to fill, with one space between columns and with two. Each was read by `parse`, with its names given, and by a saved layout from other rows. With the right names, every wrong cell that was looked at was in an `:uncertain` row or filled from one.
- 150,000 random texts, with labels, zero-width characters and saved layouts. None panicked.
- Sixteen large shapes, such as 160,000 moving pages, totals or wrapped lines, and 1,600 columns. All took under 4 seconds, but for lines of 1 MB made of padded numbers. There the time is quadratic: one takes 9 seconds, and three over 40. No real table has those, so it isn't counted.

### Bug 1: rows with amounts of their own are joined to the row above, with no flag
```
CUST  ITEM        AMOUNT     NOTE
1001  Hex bolt    120.00     late
      Wing nut    245.50
1002  Washer       12.50 CR
```
**The right answer** is three rows, the second with `Wing nut` and `245.50`. NOTES.md says that a line only carries on a row if each of its values "continues text, and not a number or a lone word", and README.md's limit is for a row that "has only text".

**The program** gives two rows, both `:aligned`. The first has ITEM `Hex bolt Wing nut` and AMOUNT `120.00 245.50`. The demo shows it too. Giving the names or filling CUST makes no difference. It's also wrong with `no fee` as the last amount, and right with `12.50CR`. So one value elsewhere in the table is enough to lose a sound row.

It also happens where each amount has its currency sign after it. This is read with `fill_down: ["CUST", "NAME"]`:
```
CUST  NAME              AMOUNT
1001  Baker and Sons  120.00 €
                      245.50 €
                       31.00 €
1002  Diaz             12.50 €
```
**The right answer** is four rows, three of them Baker's. **The program** gives two, both `:aligned`, and Baker's AMOUNT is `120.00 € 245.50 € 31.00 €`. A total under such rows is `:unchecked`.

Dates and lone words on such a line are joined along with the amount, as in `15 Jan 2026 16 Jan 2026` and `A10021 A10022`. Passing `wrapping: :one_line_rows` avoids it.

### For the owner to decide
README.md or NOTES.md allows each of these, but they could hurt a user. All were seen.
1. **Rows after a form feed are skipped as a title, and later rows get the wrong customer.** Take a report with a title of two lines, and a page that starts with two rows and only then repeats the headings. If those rows have an empty cell, as most do in a report that's filled down, both are skipped. If one of them starts customer `1002`, that customer's later rows are filled with `1001`, and are `:aligned`. NOTES.md has the rule, but README.md's limit only warns of a row that's alone there.
2. **A wrong total can agree.** Over one row of `$   15.00`, the totals `-$   15.00` and `$   15.00 CR` both agree, since the mark is apart from the number. README.md only names the `CR`. Should such a figure be `:unchecked`?
3. **A wrong total can have no figures at all.** That's so for `16.00*`, `($   15.00)`, and `−15.00` with a Unicode minus. A caller that looks for `:differs` or `:unchecked` sees nothing amiss.
4. **Rows of text are joined even when their blanks are to be filled.** With CUST and NAME filled, a line with only `File Server` under `Mail Server` makes one `:aligned` row, with `Mail Server File Server`.
5. **A footer is filled down.** A centered `- 1 -` became an `:aligned` row, and the next page's first row took `-` as its NAME.
6. **A misread value spreads with no flag.** A saved layout read `Acme Tool Works Inc.  A91219` as one cell of an `:uncertain` row. Rows that are filled from such a row are `:aligned`. This is an open question in NOTES.md.
7. **A name that wraps beside the next invoice is filled by its end.** If `and tools` is on a line with an invoice of its own, it's that row's NAME, and the NAME of the rows below.
