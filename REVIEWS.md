# Reviews

## 2027-01-08, after filling down
One bug was found. `<FF>` stands for a form feed, and options are the defaults unless given.

### What was tried
All of it went through a caller that isn't committed.
- By hand: the output of `free`, `prlimit` and `vmstat`, tables in the style of `ps`, `lsof`, `netstat`, `docker` and `kubectl`, and about 45 small reports. Those had page breaks, moving and stacked headings, repeated groups, odd marks on totals, wide characters, repeated names and saved layouts.
- 5,000 printed invoice lists with known cells and columns to fill, with one space between columns and with two. Each was read by `parse`, with its names given, and by a saved layout from other rows. With the right names, every wrong cell that was looked at was in an `:uncertain` row or filled from one.
- 150,000 random texts, with labels, zero-width characters and saved layouts. None panicked.
- Sixteen large shapes, such as 160,000 moving pages, totals or wrapped lines, and 1,600 columns. All took under 4 seconds, but for lines of 1 MB made of padded numbers. There the time is quadratic: one takes 9 seconds, and three over 40. No real table has those, so it isn't counted.

### Bug 1: rows with amounts of their own are joined to the row above, with no flag
```
CUST  ITEM        AMOUNT     NOTE
1001  Hex bolt    120.00     late
      Wing nut    245.50
1002  Washer       12.50 CR
```
**The right answer** is three rows, the second with `Wing nut` and `245.50`. NOTES.md says that a line only carries on a row if each of its values "continues text, and not a number or a lone word", and README.md's limit is for a row that "has only text".

**The program** gives two rows, both `:aligned`. The first has ITEM `Hex bolt Wing nut` and AMOUNT `120.00 245.50`. The demo shows it too. Giving the names or filling CUST makes no difference. It's also wrong with `no fee` as the last amount, and right with `12.50CR`. So one value elsewhere in the table is enough to lose a sound row.

It also happens where each amount has its currency sign after it. This is read with `fill_down: ["CUST", "NAME"]`:
```
CUST  NAME              AMOUNT
1001  Baker and Sons  120.00 €
                      245.50 €
                       31.00 €
1002  Diaz             12.50 €
```
**The right answer** is four rows, three of them Baker's. **The program** gives two, both `:aligned`, and Baker's AMOUNT is `120.00 € 245.50 € 31.00 €`. A total under such rows is `:unchecked`.

Dates and lone words on such a line are joined along with the amount, as in `15 Jan 2026 16 Jan 2026` and `A10021 A10022`. Passing `wrapping: :one_line_rows` avoids it.

### For the owner to decide
README.md or NOTES.md allows each of these, but they could hurt a user. All were seen.
1. **Rows after a form feed are skipped as a title, and later rows get the wrong customer.** Take a report with a title of two lines, and a page that starts with two rows and only then repeats the headings. If those rows have an empty cell, as most do in a report that's filled down, both are skipped. If one of them starts customer `1002`, that customer's later rows are filled with `1001`, and are `:aligned`. NOTES.md has the rule, but README.md's limit only warns of a row that's alone there.
2. **A wrong total can agree.** Over one row of `$   15.00`, the totals `-$   15.00` and `$   15.00 CR` both agree, since the mark is apart from the number. README.md only names the `CR`. Should such a figure be `:unchecked`?
3. **A wrong total can have no figures at all.** That's so for `16.00*`, `($   15.00)`, and `−15.00` with a Unicode minus. A caller that looks for `:differs` or `:unchecked` sees nothing amiss.
4. **Rows of text are joined even when their blanks are to be filled.** With CUST and NAME filled, a line with only `File Server` under `Mail Server` makes one `:aligned` row, with `Mail Server File Server`.
5. **A footer is filled down.** A centered `- 1 -` became an `:aligned` row, and the next page's first row took `-` as its NAME.
6. **A misread value spreads with no flag.** A saved layout read `Acme Tool Works Inc.  A91219` as one cell of an `:uncertain` row. Rows that are filled from such a row are `:aligned`. This is an open question in NOTES.md.
7. **A name that wraps beside the next invoice is filled by its end.** If `and tools` is on a line with an invoice of its own, it's that row's NAME, and the NAME of the rows below.

## 2027-01-08, a second look
Two more bugs were found. The code hasn't changed since the review above, so its bug is still open. Options are the defaults unless given.

### What was tried
All of it went through a caller that isn't committed.
- 6,000 printed reports with everything at once: titles, stacked, underlined and moving headings, page numbers, groups, totals, currency signs, four marks for a negative amount, and filling. Every cell, group and check was right. So they were with CR LF, an indent, trailing spaces, byte order marks, form feeds placed in other ways, and a saved layout.
- About 100,000 printed tables with known cells: underlined, stacked, wrapped, with moving headings, and read by layouts that were saved from no rows, one row or several.
- 45,000 more of three pages, each read in two orders. That found bug 2.
- By hand, about 50 small texts: columns with no heading, rows that resemble rules or page numbers, titles that start with a label, one table under another, totals wider than their columns, no-break spaces, emoji, tabs and overprinting.
- Ten large shapes, such as 2,000 notes, 20 levels, 400 columns with currency signs, and 200,000 page numbers. All took under 4 seconds, and nothing panicked.

### Bug 2: when the headings move and then move back, rows that fit are misread
```
ITEM               BIN      AMOUNT
Hex bolt                     10.00
Wing nut                     20.00
ITEM                 BIN      AMOUNT
Pin                             5.00
ITEM               BIN      AMOUNT
Spring washer               300.00
TOTAL                       335.00
```
This is read by `parse`, with `levels: [Level { total: "TOTAL" }]`.

**The right answer** is four `:aligned` rows with BIN empty, and a total that agrees. Nothing here overflows. NOTES.md says that a page whose headings are spaced differently "is measured by itself", and that amounts which line up and fit are `:aligned` (rules 8 and 10). SPEC.md says that an empty cell never shifts a value. The last row is read rightly if its page is alone, or if it's swapped with the second page.

**The program** puts `300.00` in BIN and leaves AMOUNT empty. The row is `:uncertain`, and the total is `:unchecked`. Form feeds, giving the names and `:one_line_rows` don't help.

It can also lose a row, and then nothing is `:uncertain`:
```
DATE   ITEM             AMOUNT
01/02  Rent             500.00
01/03  Wages            120.00
01/04  Tax               30.00
DATE     ITEM             AMOUNT
01/05    Desk              80.00
DATE   ITEM             AMOUNT
01/07  Free samples
                         15.00
```
**The right answer** is six rows, with no amount for `Free samples`, as it is with the last two pages swapped. **The program** gives five. The last is `:overflowed`, and has `Free samples` at `15.00`.

Of 13,251 such tables with two spaces between columns, all read exactly in the other order, 2,214 had a row that fits marked `:overflowed`, 59 had one marked `:uncertain`, and 40 had wrong cells or rows.

### Bug 3: a table is refused if its column with no heading has gone
Take the layout that `parse` gives for this, whose names are "", UNIT and ACTIVE:
```
  UNIT       ACTIVE
  a.service  active
● b.service  failed
```
Give `layout.parse` the later output, where nothing has failed and so no room is left for the mark:
```
UNIT       ACTIVE
a.service  active
b.service  active
```
**The right answer** is two rows with the first cell empty. README.md says that `layout.parse` reads later output with the same headings, and measures the columns again if they've moved.

**The program** fails with "the headings at line 1 overlap each other", though they don't. `parse` fails the same way at line 4 if the two texts are joined, so one such page loses the whole log. Joined in the other order, they're read.

### For the owner to decide
README.md or NOTES.md allows each of these, but they could hurt a user. All were seen. The numbers go on from the list above.

8. **A wrong total can agree with the next column.** DEBIT adds up to 1,850.00 here. Its figure sticks out over CREDIT, so both figures go to that column, and both agree. Should a figure that overlaps two columns be `:unchecked`?
   ```
   ITEM    DEBIT CREDIT
   Rent   950.00
   Sale          950.00
   Rent   900.00
   Sale          950.00
   TOTAL  1,900.00 1,900.00
   ```
9. **A last column with no heading goes into the one before, even if it has its own underline.** Here `pin` has the PRICE `7.00`, every row is `:aligned`, and a total of `10.00` for PRICE agrees. NOTES.md has the last column reach to the end of the line, but README.md doesn't warn of it, and it's at odds with rule 1.
   ```
   NAME   QTY  PRICE
   -----  ---  -----  -----
   bolt     4   1.00
   nut      5   2.00
   pin      6          7.00
   ```
10. **A saved layout can join two rows that fit.** Save one from the first page of bug 2's second text, and read its last page. `Free samples` is wider than any value seen, so it takes the next row's `15.00`, and is only `:overflowed`.
11. **With one space between columns, a full underline doesn't settle a row that fills its fields.** `Annual reports 307 MB`, under `-------------- ------`, is read as `Annual reports 307` and `MB`, and is `:uncertain`. One `-` or `NULL` among the amounts also gets `Hill and Grays 11204.50` flagged, so the total is `:unchecked`. Of 4,000 such tables that fit, 276 had a flag, and 180 of those had wrong cells.
12. **A saved layout forgets a column's alignment when the headings move.** One that had seen `2 kB` and `446 MB` aligned right read `A73660 10 kB`, under `NET       ID`, as `A73660 10` and `kB`. The row was `:aligned`.
13. **A title that starts with a total's label ends the group on every page.** With `TOTAL SALES BY REGION` above the headings, the next page's rows have no group and aren't filled, and the right total differs. README.md's limit only names a row such as `TOTAL WINE`. A page number at the end of a group's line also stops the filling and makes the total differ.
14. **A row for someone named Page is skipped as a page number.** That's so for `Page     45` with an empty third cell, in a table with a blank line between its rows.
15. **Three of README.md's limits give no sign at all.** A wrong `TOTAL NORTH 99.00` has no figures. `4.50  €     12` gives a QTY of `€     12`. And under a first column that only marks the current row, as `*` does, rows of lower-case phrases are joined. Those rows are all `:aligned`.
