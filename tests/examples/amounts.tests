// Amounts that line up at their decimal point fit their column, whatever sticks out after it.

import spacetable { parse }
import ../helpers { show, texts }

test "a trailing minus doesn't split a heading" {
  text = """
    PART    UNIT PRICE       TOTAL
    A1           8.50-       8.00
    B2          36.00      123.00-
    C3           6.00   46,272.00
    """
  expect show(parse(text)) == """
    PART|UNIT PRICE|TOTAL
    A1|8.50-|8.00
    B2|36.00|123.00-
    C3|6.00|46,272.00
    """
}

const ledger = """
  ACCOUNT  NAME           OPENING      MOVEMENT
  1001     Cash         33,482.50      3,802.50
  1002     Bank             84.00          6.50
  1100     Debtors       8,909.00          4.50CR
  2001     Creditors     2,615.00CR   58,306.00CR
  2100     Sales tax         4.00         22.50
  """

test "a CR past the end of its heading isn't overflow" {
  expect show(parse(ledger)) == """
    ACCOUNT|NAME|OPENING|MOVEMENT
    1001|Cash|33,482.50|3,802.50
    1002|Bank|84.00|6.50
    1100|Debtors|8,909.00|4.50CR
    2001|Creditors|2,615.00CR|58,306.00CR
    2100|Sales tax|4.00|22.50
    """
}

test "brackets aren't overflow" {
  text = """
    ACCOUNT   OWNER         BALANCE
    1001      east          (322.50)
    1002      north            2.50
    1003      east           267.50
    1004                 (24,324.00)
    1005      south       76,089.00
    1006      west            66.00
    """
  expect show(parse(text)) == """
    ACCOUNT|OWNER|BALANCE
    1001|east|(322.50)
    1002|north|2.50
    1003|east|267.50
    1004||(24,324.00)
    1005|south|76,089.00
    1006|west|66.00
    """
}

test "numbers with and without decimals stay in their columns" {
  text = """
    ITEM        WEIGHT  GRADE         COST
    bolt         92                 388.50
    nut          26.50  coarse        9.25
    washer    3,492     fine        555
    spring       26     coarse        2
    rivet         7.75                6
    """
  expect show(parse(text)) == """
    ITEM|WEIGHT|GRADE|COST
    bolt|92||388.50
    nut|26.50|coarse|9.25
    washer|3,492|fine|555
    spring|26|coarse|2
    rivet|7.75||6
    """
}

test "a long name in a ledger is flagged, and leaves the other rows alone" {
  table = parse(ledger + "\n3001     Retained earnings        9.00CR       12.00")
  expect table.layout == parse(ledger).layout and table.rows[..5] == parse(ledger).rows
  expect texts(table.rows[5]) == ["3001", "Retained earnings", "9.00CR", "12.00"]
  expect table.rows[5].fit != :aligned
}

test "a ledger's layout reads a later credit" {
  expect show(parse(ledger).layout.parse_rows("2200     Wages due       306.50CR       18.00"))
    == "ACCOUNT|NAME|OPENING|MOVEMENT\n2200|Wages due|306.50CR|18.00"
}

test "a number that really is too long overflows" {
  text = """
    ITEM     QTY  BIN
    bolt      40  A12
    nut      125  B7
    spring     3  C4
    rivet   123456  D9
    """
  expect show(parse(text))
    == "ITEM|QTY|BIN\nbolt|40|A12\nnut|125|B7\nspring|3|C4\nrivet|123456|D9 (overflowed)"
}

test "a column has a point if its amounts line up there, and keeps its alignment" {
  columns = parse(ledger).layout.columns
  expect columns.map(column => column.point) == [none, none, 28, 42]
  expect columns.map(column => column.alignment) == [:left, :left, :right, :right]
}

test "a heading may end over room for a sign that no amount has" {
  expect show(parse("PART    UNIT PRICE\nA1           8.50\nB2           6.00"))
    == "PART|UNIT PRICE\nA1|8.50\nB2|6.00"
  expect show(parse("PART    NET TO\nA1      8.50\nB2     36.00"))
    == "PART|NET TO\nA1|8.50\nB2|36.00"
}

test "a long name that spills into a column of decimals is flagged" {
  text = """
    NAME        WEIGHT
    bolt         92
    hex nut      26.50
    flat washer zinc
    rivet         7.7
    """
  expect parse(text).rows.map(row => row.fit == :aligned) == [true, true, false, true]
}

const prices = """
  ITEM           PRICE      BIN
  hex bolt        4.50      A12
  nut            12.00      B7
  """

test "a later amount that lines up fits, whatever the earlier ones were like" {
  (line, cells) = each(
    ("washer          0.05CR    C4", "washer|0.05CR|C4"),
    ("washer          0.0525-   C4", "washer|0.0525-|C4"),
    ("             (120.00)", "|(120.00)|"),
    ("washer      1,200         C4", "washer|1,200|C4"),
  )
  expect show(parse(prices).layout.parse_rows(line)) == "ITEM|PRICE|BIN\n{cells}"
}

test "a later amount that reaches another column is flagged, though it lines up" {
  line = each("washer          0.05250000CR", "hex bolt 12345678         C4")
  expect parse(prices).layout.parse_rows(line).rows[0].fit != :aligned
}

test "a later credit doesn't claim the row under it" {
  later = "washer          0.05CR\n                          C4"
  expect show(parse(prices).layout.parse_rows(later)) == "ITEM|PRICE|BIN\nwasher|0.05CR|\n||C4"
}

test "an amount that's too long overflows, even if it only takes the room of a sign" {
  text = """
    ITEM     AMOUNT    BIN
    bolt      40.00CR  A12
    nut      125.00    B7
    spring     3.00    C4
    rivet    1234.00    D9
    """
  expect show(parse(text)) == """
    ITEM|AMOUNT|BIN
    bolt|40.00CR|A12
    nut|125.00|B7
    spring|3.00|C4
    rivet|1234.00|D9 (overflowed)
    """
}

test "a long amount can't take a value out of the column that it's in, without a flag" {
  text = """
    ITEM  AMOUNT    T  QTY
    bolt   40.00CR  x  100
    nut   125.00    y    7
    """
  expect show(parse(text).layout.parse_rows("cog   1234567       z  100"))
    == "ITEM|AMOUNT|T|QTY\ncog|1234567|z|100 (uncertain)"
}

// The cells of the flagged row are only a guess.
test "a mark that's a space from its number isn't a sign" {
  table = parse(ledger.replace("CR   ", " CR  ").replace("0CR", "0 CR"))
  expect show(table) == """
    ACCOUNT|NAME|OPENING|MOVEMENT
    1001|Cash|33,482.50|3,802.50
    1002|Bank|84.00|6.50
    1100|Debtors|8,909.00|4.50 CR
    2001|Creditors|2,615.00|CR  58,306.00 CR (uncertain)
    2100|Sales tax|4.00|22.50
    """
}
