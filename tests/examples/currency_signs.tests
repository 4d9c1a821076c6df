// A lone currency sign is in the cell of the amount after it, however far apart they're printed.

import spacetable { Options, Span, parse }
import ../helpers { names_of, reloaded, show }
import ../samples { paid }

test "a sign at the left of its field is in its amount's cell" {
  options = each(Options {}, Options { headings: :named(["ITEM", "PAID"]) })
  sign = each("$", "€", "£", "¥")
  cells = """
    ITEM|PAID
    Nuts|$        90.99
    Cable|$     7,210.25
    Pumps|$        88.08
    """
  expect show(parse(paid.replace("$", sign), options)) == cells.replace("$", sign)
}

test "a saved layout reads later signs, and an amount that fills the field" {
  later = """
    Pins     $         1.00
    Plant    $   147,219.35
    Works    $12,345,678.90
    """
  expect show(reloaded(parse(paid).layout).parse_rows(later)) == """
    ITEM|PAID
    Pins|$         1.00
    Plant|$   147,219.35
    Works|$12,345,678.90
    """
}

test "an empty cell doesn't get the sign after it" {
  text = """
    REF   MEMO              AMOUNT
    A1    Rent        $     800.00
    A2                $      12.00
    A3    Bank fees   $       4.50
    """
  expect show(parse(text)) == """
    REF|MEMO|AMOUNT
    A1|Rent|$     800.00
    A2||$      12.00
    A3|Bank fees|$       4.50
    """
}

test "the spaces after a sign don't flag a row" {
  text = """
    ITEM             BALANCE        AMOUNT  BIN
    Hex bolts   $       4.66  $  47,219.35  A23
    Nuts        $       4.82  $     820.34  A25
    Pumps       $     643.93  $      89.77  A44
    """
  expect show(parse(text)) == """
    ITEM|BALANCE|AMOUNT|BIN
    Hex bolts|$       4.66|$  47,219.35|A23
    Nuts|$       4.82|$     820.34|A25
    Pumps|$     643.93|$      89.77|A44
    """
}

test "a sign goes with brackets or with a dash for nil, beside empty cells" {
  text = """
    ITEM             DEBIT         CREDIT
    Rent      £     800.00
    Salary                   £   2,000.00
    Refund    £     (12.00)  £          -
    Fees      £       4.50   £       1.25
    """
  expect show(parse(text)) == """
    ITEM|DEBIT|CREDIT
    Rent|£     800.00|
    Salary||£   2,000.00
    Refund|£     (12.00)|£          -
    Fees|£       4.50|£       1.25
    """
}

test "a sign under a heading's first word doesn't split the heading" {
  text = """
    ITEM     UNIT PRICE  BIN
    Nuts     $     9.99  A1
    Cable    $    21.25  A2
    Pumps    $     8.08  A3
    """
  expect show(parse(text)) == """
    ITEM|UNIT PRICE|BIN
    Nuts|$     9.99|A1
    Cable|$    21.25|A2
    Pumps|$     8.08|A3
    """
}

const currencies = """
  ITEM     CUR      AMOUNT
  Bolts    $          4.50
  Nuts     €        120.00
  Pumps    £          9.00
  """

test "a sign under another column's heading stays in that column" {
  expect show(parse(currencies)) == "ITEM|CUR|AMOUNT\nBolts|$|4.50\nNuts|€|120.00\nPumps|£|9.00"
}

test "a sign that's one space after an amount stays with it" {
  text = """
    ITEM         NET       GROSS
    Bolts     4.50 €      5.40 €
    Nuts    120.00 €    144.00 €
    Pumps     9.00 €     10.80 €
    """
  expect show(parse(text))
    == "ITEM|NET|GROSS\nBolts|4.50 €|5.40 €\nNuts|120.00 €|144.00 €\nPumps|9.00 €|10.80 €"
}

test "a sign that ends a phrase stays with it" {
  text = """
    REF  MEMO           AMOUNT
    A1   Paid in $      800.00
    A2   Bank fees        4.50
    A3   Rent            12.00
    """
  expect show(parse(text))
    == "REF|MEMO|AMOUNT\nA1|Paid in $|800.00\nA2|Bank fees|4.50\nA3|Rent|12.00"
}

test "a sign that's one space after a word goes with its amount if another row's does" {
  text = """
    ITEM            PAID
    Nuts      $    90.99
    Hex bolts $     4.50
    """
  cells = "ITEM|PAID\nNuts|$    90.99\nHex bolts|$     4.50"
  expect show(parse(text)) == cells
  expect show(reloaded(parse(text).layout).parse_rows("Wing nuts $     1.00"))
    == "ITEM|PAID\nWing nuts|$     1.00"

  // Here the layout has seen no sign, so the other row has to be in the later text.
  expect show(reloaded(parse(text.replace("$", " ")).layout).parse(text)) == cells
}

test "a sign at another position doesn't take one from the phrase that it ends" {
  text = """
    MEMO              AMOUNT
    Paid in $         800.00
    Paid in €    €     12.00
    Bank fees    $      4.50
    """
  expect show(parse(text))
    == "MEMO|AMOUNT\nPaid in $|800.00\nPaid in €|€     12.00\nBank fees|$      4.50"
}

test "a sign goes with its amount even where other rows have the text before it" {
  text = """
    ITEM                  PAID
    Hex bolts, zinc      12.00
    Nuts     $           90.99
    """
  expect show(parse(text)) == "ITEM|PAID\nHex bolts, zinc|12.00\nNuts|$           90.99"
}

test "a sign inside a phrase is no reason to flag it" {
  text = """
    NOTE             QTY
    Done.  $ 5 off     1
    It was $ 5 off     2
    $ 5 off            3
    """
  expect show(parse(text)) == "NOTE|QTY\nDone.  $ 5 off|1\nIt was $ 5 off|2\n$ 5 off|3"
}

test "a sign with no amount is a value in the column that it's in" {
  text = """
    ITEM           DEBIT       CREDIT
    Rent      £   800.00  £
    Fees      £           £  2,000.00
    """
  expect show(parse(text)) == "ITEM|DEBIT|CREDIT\nRent|£   800.00|£\nFees|£|£  2,000.00"
}

test "a tab after a sign keeps it with its amount, and flags the row" {
  expect show(parse(paid).layout.parse_rows("Pins     $\t   1.00"))
    == "ITEM|PAID\nPins|$\t   1.00 (uncertain)"
}

test "a cell's piece and its column's extent start at the sign" {
  table = parse(paid)
  piece = table.rows[0].cells[1].pieces[0]
  expect paid[piece.first_byte..piece.end_byte] == "$        90.99"
  expect piece.span == Span { start: 9, end: 23 }

  column = table.layout.columns[1]
  expect column.extent == piece.span and column.signs == [9]
  expect column.alignment == :right and column.point == 20 and column.content == :numbers
}

test "signs go with their amounts on a page that's measured again" {
  later = "ITEM          PAID\nHex bolts     $      4.50\nPins          $         -"
  expect show(parse(paid).layout.parse(later))
    == "ITEM|PAID\nHex bolts|$      4.50\nPins|$         -"
}

test "a row with a sign isn't lost as a title, or joined to the row above" {
  text = "{paid}\n\u{c}Pins     $         1.00\n{paid}\n         $         2.00"
  rows = parse(text).rows
  expect rows[3].get("PAID") == "$         1.00" and rows[3].fit == :uncertain
  expect rows[7].get("PAID") == "$         2.00" and rows[7].fit == :aligned
}

test "a heading may be over a sign, its amount, or the spaces between them" {
  heading = each("UNIT PRICE", "  UNIT PRICE", "     UNIT PRICE", "        UNIT PRICE")
  text = "ITEM {heading.pad_end(18)} BIN\nNut  $             9.99 A1\nCog  $            21.25 A23"
  expect show(parse(text))
    == "ITEM|UNIT PRICE|BIN\nNut|$             9.99|A1\nCog|$            21.25|A23"
}

test "the names or an underline split heading words that are one space apart" {
  heading = "ITEM   CUR AMOUNT"
  rows = "Bolts  $     4.50\nNuts   €   120.00"
  expect show(parse("{heading}\n{rows}")) == "ITEM|CUR AMOUNT\nBolts|$     4.50\nNuts|€   120.00"

  split = "ITEM|CUR|AMOUNT\nBolts|$|4.50\nNuts|€|120.00"
  named = Options { headings: :named(["ITEM", "CUR", "AMOUNT"]) }
  expect show(parse("{heading}\n{rows}", named)) == split
  expect show(parse("{heading}\n-----  --- ------\n{rows}")) == split
}

test "a sign stays under its heading if other values split that from the next" {
  text = """
    ITEM   CUR AMOUNT
    Bolts  $     4.50
    Nuts   €   120.00
    Pins   $     1.00
    Pumps  CHF   9.00
    """
  expect show(parse(text))
    == "ITEM|CUR|AMOUNT\nBolts|$|4.50\nNuts|€|120.00\nPins|$|1.00\nPumps|CHF|9.00"
}

test "a sign under a heading's last word doesn't split it either, and stays there" {
  text = """
    ITEM CUR    AMOUNT
    Nut  $        4.50
    Cog  €      120.00
    """
  expect show(parse(text)) == "ITEM CUR|AMOUNT\nNut  $|4.50 (uncertain)\nCog  €|120.00 (uncertain)"
}

// Shows what becomes of a long row, in its table and by that table's saved layout.
fn long_row(text: Str, line: Str) -> Text {
  alone = show(reloaded(parse(text).layout).parse_rows(line)).cut('\n').1 else ""
  expect show(parse("{text}\n{line}")) == "{show(parse(text))}\n{alone}"
  alone
}

test "a sign is pushed along with its amount" {
  expect long_row(paid, "Long hex bolts    $         4.50")
    == "Long hex bolts|$         4.50 (overflowed)"
}

test "a sign that's pushed along one space after a long value may be part of it, and is flagged" {
  expect long_row(paid, "Long hex bolts $         4.50") == "Long hex bolts $|4.50 (uncertain)"
}

test "a sign that's pushed out from under its own heading stays in that column" {
  expect long_row(currencies, "Hex bolts    €          4.50") == "Hex bolts|€|4.50 (overflowed)"
}

test "an amount that's too long keeps its sign" {
  text = """
    ITEM    PAID        BIN
    Nuts    $    90.99  A1
    Cable   $ 7,210.25  A22
    """
  expect long_row(text, "Works   $ 12,345,678.90  A3") == "Works|$ 12,345,678.90|A3 (overflowed)"
}

test "a long name that reaches under a heading's first word doesn't split the heading" {
  text = """
    ITEM    UNIT PRICE
    Nuts    $     9.99
    Cable   $    21.25
    Pumps   $     8.08
    Machine oil
    """
  expect names_of(parse(text)) == ["ITEM", "UNIT PRICE"]
}
