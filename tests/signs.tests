// A lone currency sign is in the cell of the amount after it, however far apart they're printed.

import json
import spacetable { Layout, Options, parse }
import ./helpers { show }

const paid = """
  ITEM               PAID
  Nuts     $        90.99
  Cable    $     7,210.25
  Pumps    $        88.08
  """

fn saved_layout(text: Str) -> Layout { json.decode<Layout>(json.encode(parse(text).layout)) }

test "a sign at the left of its field is in its amount's cell" {
  options = each(Options {}, Options { headings: :named(["ITEM", "PAID"]) })
  sign = each("$", "€", "£", "¥")
  cells = """
    ITEM|PAID
    Nuts|$        90.99
    Cable|$     7,210.25
    Pumps|$        88.08
    """
  expect show(parse(paid.replace("$", sign), options)) == cells.replace("$", sign)
}

test "a saved layout reads later signs, and an amount that fills the field" {
  later = """
    Pins     $         1.00
    Plant    $   147,219.35
    Works    $12,345,678.90
    """
  expect show(saved_layout(paid).parse_rows(later)) == """
    ITEM|PAID
    Pins|$         1.00
    Plant|$   147,219.35
    Works|$12,345,678.90
    """
}

test "an empty cell doesn't get the sign after it" {
  text = """
    REF   MEMO              AMOUNT
    A1    Rent        $     800.00
    A2                $      12.00
    A3    Bank fees   $       4.50
    """
  expect show(parse(text)) == """
    REF|MEMO|AMOUNT
    A1|Rent|$     800.00
    A2||$      12.00
    A3|Bank fees|$       4.50
    """
}

test "the spaces after a sign don't flag a row" {
  text = """
    ITEM             BALANCE        AMOUNT  BIN
    Hex bolts   $       4.66  $  47,219.35  A23
    Nuts        $       4.82  $     820.34  A25
    Pumps       $     643.93  $      89.77  A44
    """
  expect show(parse(text)) == """
    ITEM|BALANCE|AMOUNT|BIN
    Hex bolts|$       4.66|$  47,219.35|A23
    Nuts|$       4.82|$     820.34|A25
    Pumps|$     643.93|$      89.77|A44
    """
}

test "a sign goes with brackets or with a dash for nil, beside empty cells" {
  text = """
    ITEM             DEBIT         CREDIT
    Rent      £     800.00
    Salary                   £   2,000.00
    Refund    £     (12.00)  £          -
    Fees      £       4.50   £       1.25
    """
  expect show(parse(text)) == """
    ITEM|DEBIT|CREDIT
    Rent|£     800.00|
    Salary||£   2,000.00
    Refund|£     (12.00)|£          -
    Fees|£       4.50|£       1.25
    """
}

test "a sign under a heading's first word doesn't split the heading" {
  text = """
    ITEM     UNIT PRICE  BIN
    Nuts     $     9.99  A1
    Cable    $    21.25  A2
    Pumps    $     8.08  A3
    """
  expect show(parse(text)) == """
    ITEM|UNIT PRICE|BIN
    Nuts|$     9.99|A1
    Cable|$    21.25|A2
    Pumps|$     8.08|A3
    """
}

const currencies = """
  ITEM     CUR      AMOUNT
  Bolts    $          4.50
  Nuts     €        120.00
  Pumps    £          9.00
  """

test "a sign under another column's heading stays in that column" {
  expect show(parse(currencies)) == "ITEM|CUR|AMOUNT\nBolts|$|4.50\nNuts|€|120.00\nPumps|£|9.00"
}

test "a sign that's one space after an amount stays with it" {
  text = """
    ITEM         NET       GROSS
    Bolts     4.50 €      5.40 €
    Nuts    120.00 €    144.00 €
    Pumps     9.00 €     10.80 €
    """
  expect show(parse(text))
    == "ITEM|NET|GROSS\nBolts|4.50 €|5.40 €\nNuts|120.00 €|144.00 €\nPumps|9.00 €|10.80 €"
}

test "a sign that ends a phrase stays with it" {
  text = """
    REF  MEMO           AMOUNT
    A1   Paid in $      800.00
    A2   Bank fees        4.50
    A3   Rent            12.00
    """
  expect show(parse(text))
    == "REF|MEMO|AMOUNT\nA1|Paid in $|800.00\nA2|Bank fees|4.50\nA3|Rent|12.00"
}
