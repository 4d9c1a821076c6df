import spacetable { Level, Options, parse }
import ../helpers { expect_damage_is_refused, refusal, reloaded, show, skipped }
import ../samples { by_fund, by_region, funds, regions, with_totals }

const any_texts: List<Text> = ["A  B\n1  2", "", "\u{1b}[1m"]

test "a blank label is refused" {
  blank = each("", "   ", " \t")
  options = each(
    Options { notes: [blank] },
    Options { levels: [Level { opening: blank, total: "TOTAL" }] },
    Options { levels: [Level { total: blank }] },
  )
  expect refusal(each(any_texts), options) == "a label is blank"
}

test "a repeated label is refused, however it's spaced" {
  level = Level { total: "TOTAL" }
  again = each("TOTAL", " TOTAL  ")
  options = each(
    Options { levels: [level, Level { total: again }] },
    Options { levels: [level], notes: [again] },
    Options { levels: [Level { ..level, opening: again }] },
    Options { notes: ["TOTAL", again] },
  )
  expect refusal(each(any_texts), options) == "the label TOTAL is given twice"
}

test "a level with neither label is refused" {
  expect refusal(each(any_texts), Options { levels: [Level { total: "TOTAL" }, Level {}] })
    == "levels[1] has neither an opening label nor a total label"
}

test "a saved layout keeps its labels, and is refused if they're damaged" {
  options = Options { levels: [Level { total: "TOTAL" }], notes: ["END"] }
  layout = parse("A  B\n1  2", options).layout
  expect reloaded(layout) == layout and layout != parse("A  B\n1  2").layout

  (before, after) = each((`"END"`, `" "`), (`"END"`, `"TOTAL"`), (`"total":"TOTAL"`, ""))
  expect_damage_is_refused(layout, before, after)
}

test "labelled lines are skipped, and the rest are rows" {
  table = parse(regions, by_region)
  expect show(table) == """
    CUST|NAME|AMOUNT|DAYS
    1001|Baker and Sons|1,204.50|12
    1002|Northern Hardware and tools|310.00CR|3
    2001|Diaz|15.25|40
    """
  expect table.rows.map(row => row.line) == [3, 4, 9]
  expect skipped(table) == "1:heading 2:group 6:rule 7:total 8:group 10:total 11:total 12:note"
}

test "a labelled line above the headings is no part of the title" {
  first = parse(funds, by_fund)
  for table in [first, first.layout.parse(funds)] {
    expect table.rows.map(row => row.line) == [5, 11, 14]
    expect table.rows.all(row => row.fit == :aligned)
    expect skipped(table)
      == "1:title 2:group 3:heading 4:group 6:note 7:title 8:group 9:heading 10:group "
        + "12:total 13:group 15:total 16:total"
  }
}

test "a label is whole words at any indent, even in a line that looks like a full row" {
  (line, is_labelled) = each(
    ("SUB TOTAL    2", true),
    ("\t SUB \t TOTAL", true),
    ("\u{feff}SUB TOTAL", true),
    ("SUB TOTALS   2", false),
    ("Sub total    2", false),
    ("SUB", false),
    ("A SUB TOTAL  2", false),
  )
  table = parse("NAME       QTY\nbolt         1\n{line}", Options { notes: ["SUB TOTAL"] })
  expect table.rows.size == if is_labelled { 1 } else { 2 }
}

test "the longest label wins" {
  options = Options { levels: [Level { opening: "A", total: "A B C" }], notes: ["A B"] }
  expect skipped(parse("X  Y\nA\nA B\nA B C\nA C", options))
    == "1:heading 2:group 3:note 4:total 5:group"
}

test "a heading's line isn't labelled, on any page" {
  heading = "          TOTAL\nITEM       COST"
  text = "{heading}\nNuts       4.50\nCable     12.00\nTOTAL     16.50"
  options = Options { ..with_totals, headings: :stacked(2) }
  expect show(parse(text, options)) == "ITEM|TOTAL COST\nNuts|4.50\nCable|12.00"
  expect skipped(parse("{text}\nTOTAL\n{heading}", options))
    == "1:heading 2:heading 5:total 6:total 7:heading 8:heading"
}

test "headings repeat with a labelled line between their own" {
  text = "      UNIT\nITEM  COST\nNuts  4.50\n      UNIT\nNB in cents\nITEM  COST"
  expect skipped(parse(text, Options { headings: :stacked(2), notes: ["NB"] }))
    == "1:heading 2:heading 4:heading 5:note 6:heading"
}

test "a page number stands apart after a labelled line" {
  expect skipped(parse("NAME      QTY\nbolt        1\nTOTAL       1\nPage 1", with_totals))
    == "1:heading 3:total 4:page_number"
}

test "a labelled rule doesn't underline the headings" {
  table = parse("LAST SEEN\n---- ----\nyesterday", Options { notes: ["----"] })
  expect show(table) == "LAST SEEN\nyesterday" and skipped(table) == "1:heading 2:note"
}
