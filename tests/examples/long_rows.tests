// A few rows that overflow mustn't change the columns that the other rows show.

import spacetable { Options, parse }
import ../helpers { show }

const part_headings = "PART    DESCRIPTION       UNIT PRICE  BIN\n"

const part_rows = """
  A1      Hex bolt                4.50  12
  B2      Flat washer zinc        0.10  7
  C3      Spring                 12.00  4

  """

const parts = part_headings + part_rows + """
  D4      Brass compression ring        0.75  9
  E5      Nut                           31
  """

test "a long value under a word of the next heading doesn't split that heading" {
  expect show(parse(parts)) == """
    PART|DESCRIPTION|UNIT PRICE|BIN
    A1|Hex bolt|4.50|12
    B2|Flat washer zinc|0.10|7
    C3|Spring|12.00|4
    D4|Brass compression ring|0.75|9 (overflowed)
    E5|Nut||31
    """
}

test "a long value doesn't split a heading where columns are one space apart" {
  text = """
    ITEM     IN STOCK PRICE
    bolt           40  4.50
    washer-zinc        7  0.10
    spring        125 12.00
    nut                0.05
    """
  expect show(parse(text)) == """
    ITEM|IN STOCK|PRICE
    bolt|40|4.50
    washer-zinc|7|0.10 (overflowed)
    spring|125|12.00
    nut||0.05
    """
}

test "a long value across two headings doesn't merge them" {
  text = """
    SERIAL NUMBER STATUS   PORT
    A1001         up         22
    A1002         down     8080
    A1003-REPLACEMENT up        443
    A1004                    25
    A1005         paused     80
    """
  expect show(parse(text)).replace("(uncertain)", "(overflowed)") == """
    SERIAL NUMBER|STATUS|PORT
    A1001|up|22
    A1002|down|8080
    A1003-REPLACEMENT|up|443 (overflowed)
    A1004||25
    A1005|paused|80
    """
}

test "one long row among many changes nothing, whatever its length" {
  fitting = part_headings + part_rows.repeat(70)
  table = parse(fitting + "D4      {"x".repeat(each(17..=40))}        0.75  9")
  expect table.layout.columns.map(c => c.name) == ["PART", "DESCRIPTION", "UNIT PRICE", "BIN"]
  expect table.rows[..210] == parse(fitting).rows
  expect table.rows[..210].all(row => row.fit == :aligned)
  expect table.rows[210].get("UNIT PRICE") == "0.75" and table.rows[210].get("BIN") == "9"
}

test "the layout of a table with a long row reads later rows" {
  expect show(parse(parts).layout.parse_rows("F6      Rivet                   1.25  8"))
    == "PART|DESCRIPTION|UNIT PRICE|BIN\nF6|Rivet|1.25|8"
}

const boxed_parts = """
  PART    DESCRIPTION       UNIT PRICE  BIN
  A1      Hex bolt                4.50  12
  B2      Flat washer zinc  box   0.10  7
  C3      Spring                 12.00  4
  """

test "a column with a value in only one row is still a column" {
  expect show(parse(boxed_parts)) == """
    PART|DESCRIPTION|UNIT|PRICE|BIN
    A1|Hex bolt||4.50|12
    B2|Flat washer zinc|box|0.10|7
    C3|Spring||12.00|4
    """
}

test "a column with one value survives another row's overflow" {
  table = parse(boxed_parts + "\nD4      Brass compression ring        0.75  9")
  expect table.layout.columns == parse(boxed_parts).layout.columns
}

test "a column survives if its one value is in the row that overflows" {
  text = """
    PART  UNIT PRICE  BIN  NOTE
    A1          4.50  12   ok
    B2    box   0.10  123456789  ok
    C3         12.00  4    low
    """
  expect show(parse(text)) == """
    PART|UNIT|PRICE|BIN|NOTE
    A1||4.50|12|ok
    B2|box|0.10|123456789|ok (overflowed)
    C3||12.00|4|low
    """
}

test "a long value that pushes nothing after it leaves the columns alone too" {
  (fitting, long) = each(
    ("SERIAL NUMBER STATUS\nA1001         up\nA1002         down", "A1003-REPLACEMENT up"),
    ("PART  UNIT PRICE\nA1          4.50\nB2          0.10", "WASHER-M10"),
    ("QTY NOTE\n  7\n 82", "123456"),
  )
  expect parse("{fitting}\n{long}").layout.columns == parse(fitting).layout.columns
}

const stock = """
  ITEM               IN STOCK  BIN
  hex bolt       898578313649  12
  nut               551444679  7
  washer                  243  4
  spring                    1  31

  """

test "long rows that agree with each other don't move a channel, however the names are known" {
  text = stock + "pan head screw, 6     926313738  9\n".repeat(3)
  moved = parse(stock.replace("  ", "   ")).layout
  named = Options { headings: :named(["ITEM", "IN STOCK", "BIN"]) }
  for table in [parse(text), parse(text, named), moved.parse(text)] {
    expect table.layout.columns == parse(stock).layout.columns
    expect table.rows[..4] == parse(stock).rows
  }
}

test "a centered value that's wider than the rest isn't overflow" {
  expect show(parse("ID  RUN STATE\n1       y\n2    stopped\n3       n"))
    == "ID|RUN STATE\n1|y\n2|stopped\n3|n"
}

test "an amount that a long value pushed under the next heading doesn't regroup the headings" {
  fitting = "ITEM       IN STOCK NET COST\na\nspring          199    24.88"
  expect parse(fitting + "\nwasher-xxx        526").layout.columns == parse(fitting).layout.columns
}
