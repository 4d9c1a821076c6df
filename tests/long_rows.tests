// A few rows that overflow mustn't change the columns that the other rows show.

import spacetable { parse }
import ./helpers { show }

const part_headings = "PART    DESCRIPTION       UNIT PRICE  BIN\n"

const part_rows = """
  A1      Hex bolt                4.50  12
  B2      Flat washer zinc        0.10  7
  C3      Spring                 12.00  4

  """

const parts = part_headings + part_rows + """
  D4      Brass compression ring        0.75  9
  E5      Nut                           31
  """

test "a long value under a word of the next heading doesn't split that heading" {
  expect show(parse(parts)) == """
    PART|DESCRIPTION|UNIT PRICE|BIN
    A1|Hex bolt|4.50|12
    B2|Flat washer zinc|0.10|7
    C3|Spring|12.00|4
    D4|Brass compression ring|0.75|9 (overflowed)
    E5|Nut||31
    """
}

test "a long value doesn't split a heading where columns are one space apart" {
  text = """
    ITEM     IN STOCK PRICE
    bolt           40  4.50
    washer-zinc        7  0.10
    spring        125 12.00
    nut                0.05
    """
  expect show(parse(text)) == """
    ITEM|IN STOCK|PRICE
    bolt|40|4.50
    washer-zinc|7|0.10 (overflowed)
    spring|125|12.00
    nut||0.05
    """
}

test "a long value across two headings doesn't merge them" {
  text = """
    SERIAL NUMBER STATUS   PORT
    A1001         up         22
    A1002         down     8080
    A1003-REPLACEMENT up        443
    A1004                    25
    A1005         paused     80
    """
  expect show(parse(text)).replace("(uncertain)", "(overflowed)") == """
    SERIAL NUMBER|STATUS|PORT
    A1001|up|22
    A1002|down|8080
    A1003-REPLACEMENT|up|443 (overflowed)
    A1004||25
    A1005|paused|80
    """
}

test "one long row among many changes nothing, whatever its length" {
  fitting = part_headings + part_rows.repeat(70)
  table = parse(fitting + "D4      {"x".repeat(each(17..=40))}        0.75  9")
  expect table.layout.columns.map(c => c.name) == ["PART", "DESCRIPTION", "UNIT PRICE", "BIN"]
  expect table.rows[..210] == parse(fitting).rows
  expect table.rows[..210].all(row => row.fit == :aligned)
  expect table.rows[210].get("UNIT PRICE") == "0.75" and table.rows[210].get("BIN") == "9"
}

test "the layout of a table with a long row reads later rows" {
  expect show(parse(parts).layout.parse_rows("F6      Rivet                   1.25  8"))
    == "PART|DESCRIPTION|UNIT PRICE|BIN\nF6|Rivet|1.25|8"
}

const boxed_parts = """
  PART    DESCRIPTION       UNIT PRICE  BIN
  A1      Hex bolt                4.50  12
  B2      Flat washer zinc  box   0.10  7
  C3      Spring                 12.00  4
  """

test "a column with a value in only one row is still a column" {
  expect show(parse(boxed_parts)) == """
    PART|DESCRIPTION|UNIT|PRICE|BIN
    A1|Hex bolt||4.50|12
    B2|Flat washer zinc|box|0.10|7
    C3|Spring||12.00|4
    """
}
