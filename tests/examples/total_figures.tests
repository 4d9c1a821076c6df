import spacetable { Options, Span, Table, parse }
import ../samples { by_fund, by_region, funds, orders, regions, with_totals }

// Writes out each total's figures, with the names of their columns.
fn figures_of(table: Table) -> List<Text> {
  table.totals.map(total => {
    placed = total.figures.map(figure => {
      name = figure.column.map(index => table.layout.columns[index].name) else "none"
      "{name}={figure.text}"
    })

    placed.join("|")
  })
}

test "each amount or dash after a caption is a figure" {
  expect figures_of(parse(regions, by_region)) == ["AMOUNT=894.50", "AMOUNT=15.52", "AMOUNT=909.75"]
  expect figures_of(parse(funds, by_fund))
    == ["DEBIT=1,600.00|CREDIT=25.00", "DEBIT=4.50|CREDIT=-", "DEBIT=1,604.50|CREDIT=25.00"]
}

test "a figure's text and position take in its sign" {
  table = parse(orders, with_totals)
  expect figures_of(table) == ["QTY=5|PAID=$     (0.70)|FEE=3.00|COST=$6.00"]
  piece = table.totals[0].figures[1].piece
  expect piece.line == 5 and piece.span == Span { start: 15, end: 27 }
  expect orders[piece.first_byte..piece.end_byte] == "$     (0.70)"
}

const prices = """
  ITEM      CUR         NET          TAX
  Hex bolt  USD    1,000.00     1,000.00
  """

test "a figure's column is the rightmost that its digits or dash overlap" {
  (line, figures) = each(
    ("TOTAL                  1,000,000,000.00", "TAX=1,000,000,000.00"),
    ("TOTAL                   10000.0", "TAX=10000.0"),
    ("TOTAL                   1000.0CR", "NET=1000.0CR"),
    ("TOTAL                    1.000", "none=1.000"),
    ("TOTAL                  €(1)", "none=€(1)"),
    ("TOTAL                  €1", "NET=€1"),
    ("TOTAL            1   2  -  -          3", "NET=1|NET=2|NET=-|none=-|none=3"),
    ("TOTAL 7          80%  **  --  n/a  $", "NET=80%"),
  )
  expect figures_of(parse("{prices}\n{line}", with_totals)) == [figures]
}

test "a lone sign goes with just the figure that owns it" {
  (line, figures) = each(
    ("TOTAL          $     4.50   $        -", "NET=$     4.50|TAX=$        -"),
    ("TOTAL          $     4.50 $       1.00", "NET=$     4.50|TAX=$       1.00"),
    ("TOTAL                4.50   $     1.00", "NET=4.50|TAX=$     1.00"),
    ("TOTAL                4.50 €       1.00 €", "NET=4.50 €|TAX=1.00 €"),
    ("TOTAL             4.50  €", "NET=4.50  €"),
    ("TOTAL                4.50     $", "NET=4.50"),
    ("TOTAL      $         4.50", "NET=4.50"),
    ("TOTAL      $ 1,000,000.00", "NET=$ 1,000,000.00"),
    ("TOTAL in $           4.50", "NET=4.50"),
  )
  expect figures_of(parse("{prices}\n{line}", with_totals)) == [figures]
}

test "a sign one space after a figure goes with the next, if the rows have signs there" {
  text = """
    ITEM    QTY      COST
    Nuts      1  $   4.50
    TOTAL     1- $   4.50
    """
  expect figures_of(parse(text, with_totals)) == ["QTY=1-|COST=$   4.50"]
}

test "a total goes by the headings above it, or by the layout if there are none" {
  text = """
    TOTAL     1
    ITEM    NET  TAX
    Nuts      1    2
    Pins      1    2
    \u{c}TOTAL          4
    ITEM         NET  TAX
    TOTAL          2
    """
  expect figures_of(parse(text, Options { ..with_totals, heading_line: 2 }))
    == ["NET=1", "TAX=4", "NET=2"]
}
