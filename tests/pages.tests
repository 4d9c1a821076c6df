import spacetable { Options, Table, parse }
import ./helpers { show }

fn skipped(table: Table) -> Text {
  table.skipped.map(each => "{each.line}:{each.reason.name}").join(" ")
}

const report = """
  ACME STOCK REPORT     PAGE 9

  PART  DESCRIPTION      QTY
  ----  ---------------  ---
  A1    Hex bolt          12
  B2    Washer, made of    7

          Page 9 of 10
  \u{c}ACME STOCK REPORT    PAGE 10

  PART  DESCRIPTION      QTY
  ----  ---------------  ---
        brass
  C3    Nut              100
                         ===
                         119
  """

test "titles, headings, rules and page numbers are skipped, with or without a form feed" {
  table = parse(each(report, report.replace("\u{c}", "")), Options { heading_line: 3 })
  expect show(table) == """
    PART|DESCRIPTION|QTY
    A1|Hex bolt|12
    B2|Washer, made of brass|7
    C3|Nut|100
    ||119
    """
  expect skipped(table)
    == "1:title 3:heading 4:rule 8:page_number 9:title 11:heading 12:rule 15:rule"
}

test "a heading may repeat with nothing around it" {
  table = parse("A   B\n1   2\nA   B\nA   B\n3   4")
  expect show(table) == "A|B\n1|2\n3|4" and skipped(table) == "1:heading 3:heading 4:heading"
}

test "each page may have its own widths" {
  text = """
    NAME  LAST SEEN  STATE
    a     yesterday  up
    b                down
    NAME             LAST SEEN  STATE
    a longer name               up
    """
  expect show(parse(text)) == "NAME|LAST SEEN|STATE\na|yesterday|up\nb||down\na longer name||up"
}

test "the table's layout is that of the pages with the most lines" {
  long = "A     B\n3     4\n5     6"
  expect parse("A  B\n1  2\n{long}\nA   B\n7   8").layout == parse(long).layout
}

test "a rule may be drawn with any kind of stroke" {
  stroke = each("-", "=", "_", "+", "─", "━", "═")
  expect skipped(parse("A  B\n1  2\n{stroke.repeat(3)}")) == "1:heading 3:rule"
}

test "rows after a form feed are kept when the heading doesn't repeat" {
  expect show(parse("A   B\n1   2\n\u{c}3   4\n5   6\nA   B\n7   8")) == "A|B\n1|2\n3|4\n5|6\n7|8"
}

test "a title that only later pages have is skipped" {
  expect skipped(parse("A   B\n1   2\n\u{c}continued\nA   B\n3   4"))
    == "1:heading 3:title 4:heading"
}

test "rows that only resemble a rule or a page number are kept" {
  expect show(parse("KEY   N\n-     -\n--    --\npage  12")) == "KEY|N\n-|-\n--|--\npage|12"
}

test "a row that stands apart isn't a page number just for having the same letters" {
  expect skipped(parse("URL    HITS\n\n{each("page1  404", "page   /", "2page  7")}"))
    == "1:heading"
  expect skipped(parse("URL    HITS\n\n{each("Page 2", "PAGE 2 OF 9", "page 2/9")}"))
    == "1:heading 3:page_number"
}

expect parse("A  B\n1  2", Options { heading_line: 3 }) fails :no_headings

test "output that starts in the middle of a page keeps the rows of its later pages" {
  text = """
     2   900
     3   870
     r  free
     4   810
     5   790
     6   770
     r  free
     7   750
    """
  named = parse(text, Options { headings: :named(["r", "free"]) })
  for table in [named, parse(" r  free\n 1   950").layout.parse(text)] {
    expect show(table) == "r|free\n4|810\n5|790\n6|770\n7|750"
    expect skipped(table) == "1:title 2:title 3:heading 7:heading"
  }
}

test "a title is still skipped, if it also tops a last page that has no headings" {
  text = "REPORT 1\nA   B\n1   2\nREPORT 2\nA   B\n3   4\n{each("\n", "\u{c}")}REPORT 3"
  expect skipped(parse(text, Options { heading_line: 2 })) == "1:title 2:heading 4:title 5:heading"
}
