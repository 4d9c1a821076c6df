# Limits
Spaces don't always show how a table was meant to be read. This page lists where the reader is known to go wrong, what you can do about it, and [how often it happens](#how-often-its-wrong). Unless a limit says so, the row isn't sure to be flagged. [rules.md](rules.md) says how the reader decides.

## Size
The whole text is read at once: a million rows of seven columns take about 5 seconds and 2 GB, or 10 seconds if some overflow or are ragged. Lone currency signs in every row about double the time, and add half to the memory. A group and a total for every ten rows add about a quarter to the time, and filling two columns about a tenth. For more than that, give `parse_rows` a part at a time.

## Columns
| Limit | What happens | What you can do |
|-|-|-|
| An unnamed column with no stroke is missed | It's only found if it comes first, the pages with the most lines have it, and most of its values have one beside them under the first heading. Otherwise its values go to the column beside it. | Underline each column, or reuse a layout from output where it was found. |
| Padded values beside an empty column | If a column has no values, it can take the end of padded values before it, such as the time in `Jan 15  9:15`. | Reuse a layout from output where that column has values, at the same widths. |
| A padded date is among other values | Its spaces are only padding if most of the column's values have a number there. So if most are `never`, the row with `Jan  5 2027` is `:uncertain`, though its cells are right. | Check that row by hand, or write the day as `05` first. |
| A row fills its fields, with one space between columns | Even a full underline doesn't settle it. `Annual reports 307 MB` is read as `Annual reports 307` and `MB`, and is `:uncertain`. One `-` or `NULL` among the amounts also gets `Hill and Grays 11204.50` flagged, which leaves its total `:unchecked`. | Check those rows by hand, or first add a space to every line at each gap in the underline. |
| A saved layout forgets alignments when the headings move | The columns are measured again from just the later rows. So a layout that saw `446 MB` aligned right can read `A73660 10 kB` as `A73660 10` and `kB`, and the row is `:aligned`. | Underline each column, or have the command leave two spaces between columns. Reading more rows at once also helps. |

## Rows that overflow
The text can't always settle which rows overflow, and then the reader may be wrong without a flag:
- If most rows overflow, they all have a say, and the columns are a guess.
- A long row can look like one that fits, as when a long value has a space just before the next column, or pushes a value to just under another word of the headings. Its own cells may then be wrong, or it may split or merge a heading.
- If few rows fit, they may not show the columns clearly enough to give the long ones away.

## Wrapped rows
| Limit | What happens | What you can do |
|-|-|-|
| Lower-case lists are joined | Lower case is a sign of wrapping. So after a blank first cell, `ssh server` can join the `http proxy` above it. | Pass `wrapping: :one_line_rows`, or `:when_blank` with a column that every row fills. |
| An amount under words is joined | It may be their wrapped end, as `10021` is under `Paid on invoice`. So after a blank first cell, `245.50` can join the `no fee` above it. | Pass `wrapping: :one_line_rows`, or `:when_blank` with the column of amounts. |
| A saved layout joins two rows that fit | A value that's wider than any the layout has seen counts as overflow. So a row that ends with `Free samples` can take the `15.00` that's alone in the next row, and it's only `:overflowed`. | Save the layout with `wrapping: :one_line_rows`, or from output that has the widest values. |

## Titles and pages
| Limit | What happens | What you can do |
|-|-|-|
| Titles are read as rows | A layout doesn't remember a title. So `parse_rows` reads one as a row, unless it's the one line between a form feed and the headings. So does any call, if the first title is missing or they differ in more than digits, as in `top -b`. | Give `parse` or `layout.parse` text that starts with a whole title. If titles change, pass a page at a time to `layout.parse`, or remove them first. |
| Changing headings are read as rows | A heading only repeats if it has the same words, so one with the time in it, as in `sar`, becomes a row. | Remove those lines first, since they'd have a say in the columns too. |
| Rows with empty cells can pass for titles | Such a row is skipped if it's alone between a form feed and the headings, or if it ends a page and is worded like a line above the first headings, as in a log that's cut at both ends. So is a row whose values were pushed out of line. | Remove any rows above the first headings. Or look through `table.skipped`, and give a line's text to `layout.parse_rows`. |
| Several rows after a form feed pass for a title | If a page starts with rows and only then repeats the headings, and the first title had at least as many lines, those with an empty cell are skipped. Most rows have one in a report that's filled down. If a skipped row starts a customer, that customer's later rows are filled with the one before, and are `:aligned`. | Take out the form feeds that aren't followed by a title, or look for rows in `table.skipped`. |
| A row for someone named Page is skipped | `Page     45` is taken for a page number if it has an empty cell and stands apart, as it does when there's a blank line between rows. | Take out the blank lines first. Or look through `table.skipped` for its `:page_number` lines. |
| Only some pages have an underline | This takes a stroke with no heading, and headings that move and then come back on a page with no underline. If the next page has that stroke again, a row can't wrap onto it. If it has an underline without that stroke, the unnamed column still takes values there. | Underline the headings on every page. |

## Amounts
The text can't always settle which column an amount is in:
- With one space between columns, the rule is the same as for any value: an amount one space after some text may be taken for that text's last word, and a heading's words are grouped by what's under them. Giving the names rules out headings that are split or merged.
- If no amount in a column reaches its heading's last word, as with only `92` under the `GROSS` of `GROSS COST`, that word may be read as an empty column.

## Currency signs
| Limit | What happens | What you can do |
|-|-|-|
| Every sign in a column is one space after a word | That's so with one space between columns, if the values before are all as wide as their field. The signs may go to the cell before, or be a column of their own under a heading's first word. | Reuse a layout from output where one of those values is shorter. |
| A long value ends one space before its row's sign | The sign has been pushed from its usual position, so it stays with the long value. The row is `:uncertain`, unless that value passes for the widest in its column, or no other row has a sign there. | Look for a cell that ends with a sign. |
| A sign is two or more spaces after its own amount | In `4.50  €`, it goes with the next amount on the line, even past an empty cell, unless it's under a heading. That may not be flagged. | Cut those spaces to one, and add the rest after the sign. Or underline each column to its full width, which keeps the cells and flags the rows. |
| A column of signs isn't lined up with its heading | Signs that aren't under the heading go with their amounts. So do signs that are, if those amounts stop short of their own heading, since that looks like one field beside an empty column. Nothing flags either. | Underline each column to its full width. |
| A column of signs has its heading one space from another | `CUR AMOUNT` is read as one name, and so is `ITEM CUR`. | Give the names, or underline each column. |
| A column has only dashes, and they stop short of its heading | If the column before is empty, it may get them, with no flag. | Reuse a layout from output where that column has amounts. |
| A sign has no amount after it | It's a word like any other, so its row may be flagged, and it may go to the cell before. | Print a `-` for nil. |

## Groups and totals
| Limit | What happens | What you can do |
|-|-|-|
| A row's line starts with a label | A customer named `TOTAL WINE` is read as a total, if nothing comes before it on its line. That goes for a wrapped line too. It's in no row, it closes its group, and the real total then covers too few rows. | Give a longer label, such as `TOTAL DUE`, or look through the captions. |
| A total, a note or any other footer has no label | It's a row, and is added to later totals. `TOTAL:` and `Total` don't match `TOTAL`, and a level has only one label of each kind. | Reword such lines first, or give their labels as notes. |
| A labelled line is where the first headings should be | `parse` takes it for the headings, since they may start with a label too. | Give `heading_line`, or the names. |
| A figure is one space after its caption | It's part of the caption, and isn't checked. | Look for a total with too few figures. |
| A mark is a space from its number | On a total's line, `12.50 CR` is the figure `12.50`, which is unchecked. In a cell, it leaves the column unchecked. | Move that space after the mark. |
| Some other word marks a negative total | `12.50 CREDIT` and `12.50 (CR)` are checked as a positive `12.50`. | Reword it as `CR` first. |
| A figure isn't a sum | A count, an average or a balance is compared with the sum like any other, and so is an amount in a caption after two spaces. | Pass over those by their `column`. |
| The text is only part of a report | Groups don't carry from one call to the next. Unless the rule above leaves it unchecked, a total differs for lack of its earlier rows. Rows above the first headings are skipped, and so aren't added. | Read the whole report at once. |
| A title starts with a total's label | `TOTAL SALES BY REGION` is read as a total, and ends the group on every page. The next page's rows have no group and aren't filled, and the real total differs. | Give the title as a note, since the longest label wins. |
| A group's line ends with a page number | The number is part of the group's value, so each page opens a new group. That stops the filling, and the total differs. | Remove those page numbers first. |

## Filling down
| Limit | What happens | What you can do |
|-|-|-|
| A title, a total or a note is read as a row | It's the row above like any other, so its words may be filled down in place of the customer's. | Give its label as a note or a total. |
| A row that starts with a blank looks wrapped | If it has only text, it may be joined to the row above, as it would be with nothing to fill. | Pass `wrapping: :one_line_rows`, or `:when_blank` with a column that every row prints. |
| A value wraps onto a page whose headings have moved | Its end is a row of its own, so later rows take just that end. | Look for a row with values only in columns of text. |
| A name wraps beside the next invoice | If `and tools` is on a line with an invoice of its own, it's that row's name, and the rows below are filled with it. | Fill only a column that never wraps, such as the customer's number, and join the names that are printed in that customer's rows. |

## How often it's wrong
### Tables and reports
The tests print 3,000 tables of each kind below. They have 3 to 25 rows, headings of one or two words, and one to three long rows that are fewer than half. Each is read without its long rows and then with them, and is counted under its first fault.

| Style | Spaces between columns | With no long rows: wrong names | Wrong cells, flagged or not | The long rows change the names | They change other rows' cells | Long rows misread with no flag |
|-|-|-|-|-|-|-|
| printf | 1 | 147 | 5 | 16 | 0 | 58 |
| printf | 2 | 29 | 0 | 1 | 0 | 8 |
| ps | 1 | 147 | 5 | 17 | 0 | 85 |
| ps | 2 | 29 | 0 | 7 | 0 | 14 |
| sparse | 1 | 217 | 2 | 22 | 0 | 54 |
| sparse | 2 | 32 | 0 | 6 | 0 | 8 |
| dotted | 1 | 78 | 1 | 15 | 0 | 42 |
| dotted | 2 | 15 | 0 | 2 | 0 | 5 |
| centered | 1 | 97 | 23 | 39 | 6 | 54 |
| centered | 2 | 37 | 2 | 19 | 1 | 16 |
| ragged | 1 | 565 | 178 | 46 | 27 | 40 |
| ragged | 2 | 506 | 28 | 46 | 6 | 9 |

In a `printf` table, values and headings are aligned alike, left or right. The rest differ from that in one way. In `ps`, later padding takes up an overflow. In `sparse`, about half of the cells are empty. In `dotted`, half of the columns have addresses, versions or dates, and in the last two, half are centered or have each value anywhere in its field.

Wrong names are the commonest fault, and **nothing flags them**. They're likeliest with one space between columns, with ragged values, and where phrases are aligned right under a heading of two words. Giving the names rules out split and merged headings, and so does reusing a layout.

Headings that aren't aligned like their values can also lead to wrong cells with no flag, even if the names are given. The tests print 3,000 tables of 2 to 12 rows that fit, in fields with room to spare and often with padded dates. That happens in 35 of them if every heading is at the left of its field, 19 if at the right, and 63 if centered.

A title or a page number that happens to look like a full row comes back as an `:uncertain` one. Of 3,000 printed reports, 30 have one with one space between columns, 25 with two, and 29 with three.

A review printed 4,000 underlined tables that fit, with one space between columns. Of those, 276 had a flag, and 180 of these had wrong cells. No test keeps that count.

### Ledgers
| Of 10,000 printed ledgers of 3 to 25 rows | One space between columns | Two |
|-|-|-|
| Wrong names | 96 | 1 |
| Right names, but a row is flagged | 22 | 0 |
| Read exactly, until a long row changes the names | 18 | 4 |
| Read exactly, until a long row gets another flagged | 8 | 4 |
| The long row is misread with no flag | 25 | 9 |

Where the names were right, no row that fits was misread without being `:uncertain`.

The tests print 3,000 ledgers with a currency sign at the left of each amount's field, and with headings anywhere over their fields. With two or three spaces between columns, all are read exactly, and no row is flagged. With one space, 3 aren't, besides those where every sign in a column is one space after a word. Adding a long row spoils the others in 5 ledgers with two spaces and 6 with one, and that row is misread with no flag in 1 and 10.
