# Notes

## Rules that must always hold
1. An empty cell never shifts later values into the wrong column.
2. Every visible character in a data row belongs to exactly one cell.
3. A word is never cut at a column boundary.
4. A row whose overflow could be read in more than one way is flagged.
5. A cell's positions point at its text in the input.
6. No line vanishes: it's blank, or part of a row, or listed as skipped.
7. A few rows that plainly overflow never change the columns, or the cells of the rows that fit. docs/rules.md says what's plain, and docs/limits.md where the reader falls short.
8. A row that fits isn't flagged for its lined-up amounts, its indented commands, or the currency signs that stay with their amounts. Nor is it for a padded date, so long as most of that column's values have a number in the same place.
9. A row with two values run together across a tab or a wide gap is never passed as sound, apart from the exceptions in docs/rules.md.
10. Below the first headings, no line that looks like a full row is lost as a title or a page number.
11. A currency sign stays with its amount, apart from the exceptions in docs/rules.md.
12. A labelled line is never a row or part of one, and has no say in the columns.
13. A figure agrees only if it's exactly the sum of the rows that it covers, none of them uncertain, and it neither shares its column nor has a loose mark. Every digit after a total's caption is in a figure.
14. Every row is in the groups that are open at its first line, and no two totals of one level cover it.
15. With labels, time stays in proportion to the text.
16. A printed value is never replaced, and a filled one is printed further up in the same column.
17. Filling has no say in the columns, or in which lines make up a row. Its only say in a row's fit is that a value printed in an `:uncertain` row is only ever given by `:uncertain` rows.
18. With the default wrapping, a cell that's just an amount never has a later line's value joined to it.

## Other rules
### Text
- Only spaces and tabs separate words, so a no-break space doesn't. Tab stops are 8 apart.
- Positions are a terminal's: a wide character takes two, and a combining accent none.
- A line ends at LF, CR LF, CR or a form feed. A form feed doesn't advance the line number.
- One byte order mark at the start of a line is passed over, so it's in no cell or skipped line. Any other is part of a word.

### Headings
- Words that are two or more spaces apart name different columns. At one space, the rows decide, and with no rows the words are one name.
- An underline with a stroke for each column overrules both.
- Amounts may have room for longer tails than they show. So a heading's word with nothing under it can join a word one space away whose amounts don't all end with it, and isn't made an empty column.
- Text that lies wholly between two headings goes to one that would otherwise have none, and to the left one if both would.
- An unnamed first column with no stroke of its own has no room on a page whose first heading starts at the margin. Nor has it if the headings have moved, a word runs from the margin to just where that heading ends, no word is wholly left of the heading, and its column wasn't aligned left.
- A stroke with no heading has values if any row has one there, on any page, even if the names are given. A sign before an amount doesn't count, and nor does a phrase that runs from one stroke into the next, or anything after it.
- Such a column keeps to the same stroke, counting from the heading before. If a page has too few there, the strokes with no column are taken to have gone, and then the last ones. If it has none, the column takes the last values that are clear of the headings on both sides, and is absent if there are none.
- The headings have moved if such a stroke has, even by itself. On a page with no underline, it's where it last was under the same headings, but for one limit in docs/limits.md.
- An absent column's cells are blank like any others, for filling and for `:when_blank`.

### Amounts
- An amount is one word that starts like a number and ends with a digit, or with a digit and a sign. So `80%`, `1.5G` and `4.50cr` aren't amounts, and `)` is a sign only if the word has a `(`. An address, a version or a date with dots passes for an amount, so its column may have a point.
- A column has a point if most of its values are amounts that share it, and no more of them share an edge or a center. The heading votes too. It has none if some values have several words, as `12.50 CR` does, and its amounts all end alike.
- A value on its column's edge is in line even if it's off the point, as a plain 0 under 4.50 may be.
- An amount that starts at the very left of its column, and has its point past the column's, overflows even if it's inside the extent. In a table that's being inferred, one that pushes nothing may pass for the widest value instead.
- A word that isn't an amount, in a column where only amounts line up, casts doubt on its row if it's one space after a column of text.

### Currency signs
- A sign that goes with the amount after it makes one number with it, so their column can be one of `numbers`, and have a point. The extent takes in the sign, unless the column before has text there.
- A sign's dash for nil counts as a number, and is in line anywhere in its column.
- A heading includes its own stroke of the underline, so a sign under that stays in its column.
- A sign that an overflow has pushed out from under its heading stays in that column, if its amount has moved just as far and another row shows where it was.
- The other row that decides a sign one space after a word has to be on a page with the headings in the same place, or in the table that the layout came from. A possible title doesn't count.
- In a row that overflows, a sign that's left at the end of one cell makes the row `:uncertain`, if the amount after it is in a column that has had signs no further right.
- Spaces before a sign that ends a value, as in `4.50  €`, don't flag the row unless an amount follows.
- If every sign under the `UNIT` of `UNIT PRICE` is one space after another word, they're read like any other word, which splits the heading.

### Overflow
- A reading is plausible if each value is between its usual place and as far right as earlier values could have pushed it, has no run of spaces inside but padding, and is a number if its column has only numbers.
- Any run of spaces inside a value is a sign of overflow, unless it's padding. In a row that overflows, padding may have been pushed along with its value.
- A row that fits perfectly isn't flagged just because it could also be an overflow.
- If every word stands in a column, with no doubt at a single space, a reading that moves a word to another column is `:uncertain`. That's so when a long amount pushes a value wholly into another column.
- Rows that overflow are left out of the inference only if at least as many rows then line up. That goes for named headings too, and for a page that's measured again.
- A column whose only value is in a row that overflows, and whose heading is one space from the next, is kept if that row would otherwise have a wide gap inside a cell. If not, the two headings are one name.
- The first and last columns reach to the ends of the line.
- With a reused layout, a value that's wider than any seen before counts as overflow, unless it's an amount at its column's point. That has to start at least two spaces after the extent of the column before, and end at least one before the next.

### Wrapped rows
- By default, a line carries on a row if its first cell is blank, and each of its values continues text, and not a number or a lone word, from the line above.
- It also takes two of three clues: the line leaves another of the row's cells blank, it starts in lower case or follows a comma or a hyphen, and its first word wouldn't have fitted above. With just one clue, the lines are joined and the row is `:uncertain`.
- A line also carries on a row whose last value overflowed, if it starts in a later column, as in `df`. So it does if that value only ends one space before the next column, but then the row is `:uncertain`. It's also `:uncertain` if the value has a wide gap inside, is over a cell that neither line fills, or stands in another column.
- Whether a cell is just an amount, or a number and one word, goes by all of its lines so far. That number comes first, and is any word that starts like one, or an amount after its sign. So `80% full` counts, and `Jan 15` doesn't.
- A blank line or a rule ends a row, but a page break doesn't, unless the headings move there.
- The line "just above" another may be across any page break, but not across a blank line or a rule within a page.

### Pages
- Any line with exactly the headings' words is a repeated heading. All the pages that have it in one place are measured together, whatever pages come between them, and apart from the rest.
- Above a repeated heading, lines that match the first title apart from digits are skipped. So are the lines since a form feed, if there's only one, or no more than that title had.
- What comes before the first heading is skipped, but it may be the rows of a page whose top was cut off. So later pages are only matched with the lines below the last one that a row matches, apart from digits. The rows that count start each page, and end at a break or where the next title could start.
- "Page 2", "Page 2 of 9" and "Page 2/9" are skipped if they stand apart from the rows.
- Whether a title or a page number looks like a full row goes by the columns of the headings above it, in which it has no say. For `parse_rows`, every line is below the first headings.
- A value there is lined up if it's on its column's edge, point or center, however wide it is. In a ragged column it may be anywhere, and in one with no other values it has to touch the heading.
- Nothing is joined to a row that may be a title, or across it. Where a line would have been, both it and the row that it would have joined are `:uncertain`.
- A rule is a line of only `- = _ +` or drawn lines, with a stroke of three or more, or of two under the headings. So `---` in every cell is a rule.

### Labels and groups
- Labels are compared word by word, with their case. So two that differ only in spacing are repeats. They're checked before the text is, and when a layout is loaded.
- Labels have no say in where `parse` takes its first headings from. A later printing of stacked headings may have labelled lines between its own, unless one is worded just like a line of the headings.
- A rule is labelled if it starts with a label, even under the headings.
- A row after a total or a new group can't be the end of a wrapped cell, so it isn't flagged as one, even across a page break.
- `(continued)` may be in any mix of cases, and needn't have a space before it.
- A group's value keeps its inner spacing, and its position is where it was first seen. An empty value is placed at the end of its label.

### Totals
- A total's figures go by the extents of the columns under the headings above it, or by the layout's if there are none above it. The outer columns don't reach to the ends of the line for this.
- A figure has at most one lone currency sign. One before it is its own, unless that's under another column's heading and more than a space away. One after it is its own if that's one space away or in its column.
- A sign that two figures could own goes to the later, unless it's one space after the earlier and no row's value starts with a sign there.
- A digit of any script makes a word a figure, though an amount only has 0 to 9.
- A dash in no column is a loose mark as well as a figure. It marks the next figure even if it has taken the sign between them, as in `- $  4.50`. A mark between two figures leaves both unchecked.
- Several marks of a negative amount, as in `(-5)`, don't cancel. An amount can't be added if it has two currency signs, two leading `+` or `-`, an unclosed bracket, or over 18 digits on either side of its point. Nor can a column whose running sum passes 20 digits.
- A sum is written with a leading `-` if it's negative, no commas or currency sign, and as many decimals as any of its cells.
- A total is unchecked for a `(continued)` group only if it reaches back to that group's opening, at its own level or an outer one. So a grand total on a last page that's read by itself differs.
- For `parse_rows`, a total that reaches back to the start of the text is unchecked even if the text starts with headings.

### Filling down
- A name may be given twice, and "" names a column with no heading. The names are checked when a layout is loaded, too.
- A value on any of a row's lines counts as printed in that row.
- A total or a new group at any level stops the filling of every column.
