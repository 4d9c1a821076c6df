import spacetable { Options, Piece, Span, parse }
import ../helpers { show }

const stock = """
  ITEM        QTY   PRICE  BIN
  hex bolt     12    4.50  A1
  washer             0.05
            10000          C3
  """

test "empty cells stay empty" {
  expect show(parse(stock)) == """
    ITEM|QTY|PRICE|BIN
    hex bolt|12|4.50|A1
    washer||0.05|
    |10000||C3
    """
}

test "each column's extent, alignment and content are inferred" {
  columns = parse(stock).layout.columns
  expect columns.map(c => (c.extent.start, c.extent.end)) == [(0, 8), (10, 15), (18, 23), (25, 28)]
  expect columns.map(c => c.alignment) == [:left, :right, :right, :left]
  expect columns.map(c => c.content) == [:phrases, :numbers, :numbers, :words]
}

test "a column may be centered or empty" {
  text = """
    STATUS    RATE     NOTE
      ok      1.5
     slow    12.25
    broken  100.125
      ok      3
    """
  expect parse(text).layout.columns.map(c => c.alignment) == [:center, :center, :unknown]
}

test "numbers that line up at the point have no edge" {
  text = """
    ID     RATE
    a       1.0625
    b     120.25
    c    9000
    d      17.5
    e   88000.125
    """
  expect parse(text).layout.columns[1].alignment == :unknown
}

test "cells are found by name" {
  row = parse(stock).rows[1]
  expect row.get("PRICE") == "0.05" and row.get("QTY") == "" and row.get("COLOR") is none
}

test "a cell says where it came from" {
  text = "\r\nCITY    POP\r\n東京     37\r\n"
  row = parse(text).rows[0]
  piece = Piece { line: 3, span: Span { start: 9, end: 11 }, first_byte: 26, end_byte: 28 }
  expect row.line == 3 and row.cells[1].pieces == [piece]
  expect text[piece.first_byte..piece.end_byte] == "37"
}

test "spaces inside a value are kept" {
  expect show(parse("DATE     N\nJan  5   1\nJan 15   2")) == "DATE|N\nJan  5|1\nJan 15|2"
  expect show(parse("DATE   WHO\nJan  5 bob\nJan 15 al")) == "DATE|WHO\nJan  5|bob\nJan 15|al"
}

test "tabs line up columns too" {
  expect show(parse("A\tB\tC\n1\t\t3\n1234567\t2\t3")) == "A|B|C\n1||3\n1234567|2|3"
}

expect show(parse("NAME  AGE\n")) == "NAME|AGE"
expect parse(each("", " \n\n")) fails :no_headings
expect parse("A  B\n\u{1b}[1mx\u{1b}[0m  y") fails :escape_code(2)

test "a wide space in every value isn't a channel, if the column before ends at its heading" {
  text = """
    PID                  STARTED COMMAND
      2 Thu Jan  7 13:47:43 2027 init
     31 Thu Jan  7 13:48:01 2027 sh
    """
  expect parse(text).rows[1].get("STARTED") == "Thu Jan  7 13:48:01 2027"
}

test "a mark after some numbers stays with them, but is flagged" {
  text = "AMOUNT       BALANCE\n 12.50 CR       3.00\n  4.00         15.50"
  expect show(parse(text)) == "AMOUNT|BALANCE\n12.50 CR|3.00 (uncertain)\n4.00|15.50"
}

test "a channel of one space is found, though the values are wider than their heading" {
  text = """
    ID    OPENED ON  CLOSE DATE
    a     19.03.2026 21.03.2026
    b     07.11.2026 02.01.2027
    """
  expect show(parse(text, Options { headings: :named(["ID", "OPENED ON", "CLOSE DATE"]) }))
    == "ID|OPENED ON|CLOSE DATE\na|19.03.2026|21.03.2026\nb|07.11.2026|02.01.2027"
}

test "an escape code that isn't a color is refused too" {
  code = each("\u{1b}]8;;file:a\u{1b}\\", "\u{1b}(B")
  expect parse("A  B\n1  2\n3  {code}4") fails :escape_code(3)
}

test "values that lie before a centered heading don't go to the column before" {
  text = """
         ID           OWNER
    flat         al
    bolt         ann
    """
  expect show(parse(text)) == "ID|OWNER\nflat|al\nbolt|ann"
}

test "a date stays with its time, though the time is just as wide as the heading" {
  text = """
    FILE                  SEEN
    a.txt        4/9/27   4:15
    b.txt       4/19/27   9:15
    """
  expect show(parse(text)) == "FILE|SEEN\na.txt|4/9/27   4:15\nb.txt|4/19/27   9:15"
}
