import spacetable { Options, Table, Wrapping, parse }
import ../helpers { show, skipped }
import ../samples { with_totals }

const report = """
  ACME STOCK REPORT     PAGE 9

  PART  DESCRIPTION      QTY
  ----  ---------------  ---
  A1    Hex bolt          12
  B2    Washer, made of    7

          Page 9 of 10
  \u{c}ACME STOCK REPORT    PAGE 10

  PART  DESCRIPTION      QTY
  ----  ---------------  ---
        brass
  C3    Nut              100
                         ===
                         119
  """

test "titles, headings, rules and page numbers are skipped, with or without a form feed" {
  table = parse(each(report, report.replace("\u{c}", "")), Options { heading_line: 3 })
  expect show(table) == """
    PART|DESCRIPTION|QTY
    A1|Hex bolt|12
    B2|Washer, made of brass|7
    C3|Nut|100
    ||119
    """
  expect skipped(table)
    == "1:title 3:heading 4:rule 8:page_number 9:title 11:heading 12:rule 15:rule"
}

test "a heading may repeat with nothing around it" {
  table = parse("A   B\n1   2\nA   B\nA   B\n3   4")
  expect show(table) == "A|B\n1|2\n3|4" and skipped(table) == "1:heading 3:heading 4:heading"
}

test "each page may have its own widths" {
  text = """
    NAME  LAST SEEN  STATE
    a     yesterday  up
    b                down
    NAME             LAST SEEN  STATE
    a longer name               up
    """
  expect show(parse(text)) == "NAME|LAST SEEN|STATE\na|yesterday|up\nb||down\na longer name||up"
}

test "the table's layout is that of the pages with the most lines" {
  long = "A     B\n3     4\n5     6"
  expect parse("A  B\n1  2\n{long}\nA   B\n7   8").layout == parse(long).layout
}

test "a rule may be drawn with any kind of stroke" {
  stroke = each("-", "=", "_", "+", "─", "━", "═")
  expect skipped(parse("A  B\n1  2\n{stroke.repeat(3)}")) == "1:heading 3:rule"
}

test "rows after a form feed are kept when the heading doesn't repeat" {
  expect show(parse("A   B\n1   2\n\u{c}3   4\n5   6\nA   B\n7   8")) == "A|B\n1|2\n3|4\n5|6\n7|8"
}

test "a title that only later pages have is skipped" {
  expect skipped(parse("A   B\n1   2\n\u{c}continued\nA   B\n3   4"))
    == "1:heading 3:title 4:heading"
}

test "rows that only resemble a rule or a page number are kept" {
  expect show(parse("KEY   N\n-     -\n--    --\npage  12")) == "KEY|N\n-|-\n--|--\npage|12"
}

test "a row that stands apart isn't a page number just for having the same letters" {
  expect skipped(parse("URL    HITS\n\n{each("page1  404", "page   /", "2page  7")}"))
    == "1:heading"
  expect skipped(parse("URL    HITS\n\n{each("Page 2", "PAGE 2 OF 9", "page 2/9")}"))
    == "1:heading 3:page_number"
}

expect parse("A  B\n1  2", Options { heading_line: 3 }) fails :no_headings

test "output that starts in the middle of a page keeps the rows of its later pages" {
  text = """
     2   900
     3   870
     r  free
     4   810
     5   790
     6   770
     r  free
     7   750
    """
  named = parse(text, Options { headings: :named(["r", "free"]) })
  for table in [named, parse(" r  free\n 1   950").layout.parse(text)] {
    expect show(table) == "r|free\n4|810\n5|790\n6|770\n7|750"
    expect skipped(table) == "1:title 2:title 3:heading 7:heading"
  }
}

test "a title is still skipped, if it also tops a last page that has no headings" {
  text = "REPORT 1\nA   B\n1   2\nREPORT 2\nA   B\n3   4\n{each("\n", "\u{c}")}REPORT 3"
  expect skipped(parse(text, Options { heading_line: 2 })) == "1:title 2:heading 4:title 5:heading"
}

test "a log that's cut at both ends keeps a row that's worded like the one at its top" {
  text = """
    sdb     0.40      1200
    Device   tps   kB_read
    sda     2.10     88000
    sdb     0.50      1300
    Device   tps   kB_read
    sda     2.30     89000
    sdb     0.60      1400
    Device   tps   kB_read
    sda     2.20     90000
    """
  first = parse(text, Options { heading_line: 2 })
  for table in [first, first.layout.parse(text)] {
    expect show(table) == """
      Device|tps|kB_read
      sda|2.10|88000
      sdb|0.50|1300 (uncertain)
      sda|2.30|89000
      sdb|0.60|1400 (uncertain)
      sda|2.20|90000
      """
    expect table.rows.map(row => row.line) == [3, 4, 6, 7, 9]
    expect skipped(table) == "1:title 2:heading 5:heading 8:heading"
  }
}

fn after_form_feed(line: Str) -> Table {
  parse("NAME   QTY\nbolt     1\n\u{c}{line}\nNAME   QTY\npin      3")
}

test "a lone row after a form feed is kept, even if it's wider than the rest" {
  (line, cells) =
    each(("nut      2", "nut|2"), ("washer   2", "washer|2"), ("nut  12345", "nut|12345"))
  table = after_form_feed(line)
  expect show(table) == "NAME|QTY\nbolt|1\n{cells} (uncertain)\npin|3"
  expect skipped(table) == "1:heading 4:heading"
}

test "a title is skipped if it leaves a cell empty, is out of line, or has a word for a number" {
  table =
    after_form_feed(each("Stock, continued", "Stock", " Stock   2", "Stock   2", "Stock  two"))
  expect show(table) == "NAME|QTY\nbolt|1\npin|3"
    and skipped(table) == "1:heading 3:title 4:heading"
}

const units = "UNIT   COUNT\nline     900\n\npage      40\n\nword    8000"

test "a row that reads like a page number is kept" {
  expect show(parse(units)) == "UNIT|COUNT\nline|900\npage|40 (uncertain)\nword|8000"
  expect skipped(parse(units)) == "1:heading"

  numbered = parse(units.replace("page      40", "Page 2"))
  expect show(numbered) == "UNIT|COUNT\nline|900\nword|8000"
  expect skipped(numbered) == "1:heading 4:page_number"
}

test "such a row is kept if it's the only one, or comes before the headings of later rows" {
  expect show(parse("UNIT   COUNT\n\npage      40")) == "UNIT|COUNT\npage|40 (uncertain)"
  expect show(parse(units).layout.parse_rows("\u{c}char      12\nUNIT   COUNT\n\npage      40"))
    == "UNIT|COUNT\nchar|12 (uncertain)\npage|40 (uncertain)"
}

test "such a row goes by the columns of the headings above it, and has no say in them" {
  text =
    "NAME   QTY\nbolt     1\nNAME      QTY\npin         3\n\u{c}washers     2\nNAME  QTY\nnut     4"
  expect show(parse(text)) == "NAME|QTY\nbolt|1\npin|3\nwashers|2 (uncertain)\nnut|4"
  expect after_form_feed("washer   2").layout == after_form_feed("Stock").layout
}

test "such a row may line up at a point or a center, have padding, or all but touch the next value" {
  text = """
    ITEM       STATE      PRICE        DUE
    Hex bolt    ok         4.50  $    9.00
    Nut       ordered    112.5   $  120.00
    Pin        late        7     $   35.00
    """
  (line, is_kept) = each(
    ("Cap         new        0.125 $    1.00", true),
    ("Wing nut A  new        3.00  $    1.00", true),
    ("Cap       new          3.00  $    1.00", false),
    ("Cap         new     3.00     $    1.00", false),
  )
  table = parse("{text}\n\u{c}{line}\n{text}")
  expect table.rows.any(row => row.line == 5) == is_kept
}

test "a title isn't a row just for ending with a number at the edge of the last column" {
  text = "DESCRIPTION       AMOUNT\nHex bolt            4.50"
  expect skipped(parse("{text}\n\u{c}STOCK REPORT     PAGE 10\n{text}"))
    == "1:heading 3:title 4:heading"
}

const interrupted = """
  ID  NOTE       QTY
  A1  Call the     1
  \u{c}B2  Pay the      2
  ID  NOTE       QTY
      bank
  C3  Done         3
  """

test "nothing is joined to such a row or across it, and a row that it may have cut is flagged" {
  options = Options { wrapping: each(Wrapping.infer, Wrapping.when_blank("QTY")) }
  rest = "B2|Pay the|2 (uncertain)\n|bank| (uncertain)\nC3|Done|3"
  expect show(parse(interrupted, options)) == "ID|NOTE|QTY\nA1|Call the|1 (uncertain)\n{rest}"
  expect show(parse(interrupted.replace("Call the", "        "))) == "ID|NOTE|QTY\nA1||1\n{rest}"
}

test "the rows around such a row aren't flagged if nothing would have been joined" {
  numbered = parse(interrupted.replace("bank", "bank         9"))
  for table in [numbered, parse(interrupted, Options { wrapping: :one_line_rows })] {
    expect table.rows.map(row => row.fit) == [:aligned, :uncertain, :aligned, :aligned]
  }
}

test "an amount stays in its column when the headings move back" {
  text = """
    ITEM               BIN      AMOUNT
    Hex bolt                     10.00
    Wing nut                     20.00
    ITEM                 BIN      AMOUNT
    Pin                             5.00
    ITEM               BIN      AMOUNT
    Spring washer               300.00
    TOTAL                       335.00
    """
  table = parse(text, with_totals)
  expect show(table)
    == "ITEM|BIN|AMOUNT\nHex bolt||10.00\nWing nut||20.00\nPin||5.00\nSpring washer||300.00"
  expect table.totals[0].figures.map(figure => figure.check) == [:agrees]
}

test "rows that fit stay apart when the headings move back" {
  text = """
    DATE   ITEM             AMOUNT
    01/02  Rent             500.00
    01/03  Wages            120.00
    01/04  Tax               30.00
    DATE     ITEM             AMOUNT
    01/05    Desk              80.00
    DATE   ITEM             AMOUNT
    01/07  Free samples
                             15.00
    """
  expect show(parse(text)) == """
    DATE|ITEM|AMOUNT
    01/02|Rent|500.00
    01/03|Wages|120.00
    01/04|Tax|30.00
    01/05|Desk|80.00
    01/07|Free samples|
    ||15.00
    """
}

test "a row that may be a title only flags the lines around it if they could have been joined" {
  text = """
    ID  NOTE       AMOUNT
    A1  Call the    10.00
    \u{c}B2  Pay the      2.00
    ID  NOTE       AMOUNT
        bank       no fee
    C3  Done         3.00
    """
  expect show(parse(text)) == """
    ID|NOTE|AMOUNT
    A1|Call the|10.00
    B2|Pay the|2.00 (uncertain)
    |bank|no fee
    C3|Done|3.00
    """
  expect parse(text.replace("no fee", "")).rows.map(row => (row.line, row.fit))
    == [(2, :uncertain), (3, :uncertain), (5, :uncertain), (6, :aligned)]
}
