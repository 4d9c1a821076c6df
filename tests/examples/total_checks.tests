import spacetable { Check, Figure, Options, Table, parse }
import ../helpers { reloaded, show }
import ../samples { bills, by_fund, by_region, funds, orders, regions, with_totals }

fn checks(table: Table) -> List<Check> {
  table.totals.flat_map(total => total.figures.map(figure => figure.check))
}

test "a figure agrees with its rows, or else gives their sum" {
  expect checks(parse(regions, by_region)) == [:agrees, :differs("15.25"), :agrees]
  expect checks(parse(funds, by_fund)) == List.filled(6, Check.agrees)
}

test "a column isn't added if it has a word, or two currencies" {
  table = parse(orders, with_totals)
  expect table.rows.map(row => row.fit) == [:aligned, :aligned, :aligned]
  expect checks(table) == [:agrees, :agrees, :unchecked, :unchecked]
}

test "an uncertain row spoils just its own total, and no rows add up to 0" {
  table = parse(bills, with_totals)
  expect table.rows.map(row => row.fit) == [:aligned, :uncertain, :aligned, :aligned, :aligned]
  expect checks(table) == [:unchecked, :agrees, :differs("0")]
}

test "a heading that has a total's label isn't a total" {
  text = """
              TOTAL
    ITEM       COST
    Nuts       4.50
    Cable     12.00
    TOTAL     16.50
    """
  table = parse(text, Options { ..with_totals, headings: :stacked(2) })
  expect table.totals.map(total => total.line) == [5] and checks(table) == [:agrees]
}

test "a figure is unchecked if it has no column, can't be read or is in another currency" {
  (line, check) = each(
    ("TOTAL          3", Check.agrees),
    ("TOTAL     3.00 $", Check.agrees),
    ("TOTAL      3.001", Check.differs("3.00")),
    ("TOTAL     3.00CR", Check.differs("3.00")),
    ("TOTAL          -", Check.differs("3.00")),
    ("TOTAL      €3.00", Check.unchecked),
    ("TOTAL   €   3.00", Check.unchecked),
    ("TOTAL     3.00 €", Check.unchecked),
    ("TOTAL       3,00", Check.unchecked),
    ("TOTAL           3.00", Check.unchecked),
  )
  text = "ITEM        COST\nNuts       $1.00\nPins\nCaps           -\nCable        2.0\n{line}"
  expect checks(parse(text, with_totals)) == [check]
}

test "a row that overflowed is added like any other" {
  text = "ITEM  QTY\nNuts    1\nPins    2\nLong-named-item    4\nTOTAL   7"
  table = parse(text, with_totals)
  expect table.rows[2].fit == :overflowed and checks(table) == [:agrees]
}

test "sums are exact to 18 digits, and one that's far longer is unchecked" {
  large = "999999999999999999"
  text = "ITEM                  QTY\nNuts   {large}\nPins                   -1\nTOTAL  {large}"
  expect checks(parse(text, with_totals)) == [:differs("999999999999999998")]
  many = text.replace("Pins", "Nuts   {large}\n".repeat(200) + "Pins")
  expect checks(parse(many, with_totals)) == [:unchecked]
}

test "a total is unchecked if it reaches back to the start of rows that have no headings" {
  layout = reloaded(parse(regions, by_region).layout)
  text = """
    3001  Evans                   20.00       1
          TOTAL EAST              75.00
    REGION: WEST
    4001  Fox                      7.00       2
          TOTAL WEST               7.00
          TOTALS                   1.00       9
    """
  table = layout.parse_rows(text)
  expect show(table) == "CUST|NAME|AMOUNT|DAYS\n3001|Evans|20.00|1\n4001|Fox|7.00|2\n|TOTALS|1.00|9"
  expect table.rows.map(row => "{row.line} {table.group_of(row, 1)?.value else "none"}")
    == ["1 none", "4 WEST", "6 none"]
  expect table.totals.map(total => (total.first_row, total.end_row)) == [(0, 1), (1, 2)]
  expect checks(table) == [:unchecked, :agrees]
  expect checks(layout.parse_rows("{text}\nGRAND TOTAL                   28.00"))[2] == :unchecked
}

test "so is one that reaches back to a group first seen as continued" {
  (lines, check) = each(
    ("ACCOUNT a (continued); x      1; TOTAL  1", Check.unchecked),
    ("ACCOUNT a (continued); ACCOUNT a; x      1; TOTAL  1", Check.unchecked),
    ("ACCOUNT a; TOTAL; ACCOUNT a (continued); x      1; TOTAL  1", Check.unchecked),
    ("FUND a (continued); x      1; TOTAL  1", Check.unchecked),
    ("FUND a (continued); ACCOUNT b; x      1; TOTAL  1", Check.agrees),
    ("ACCOUNT a (continued); TOTAL; x      1; TOTAL  1", Check.agrees),
  )
  text = "REF  QTY\n" + lines.replace("; ", "\n")
  expect checks(parse(text, Options { ..by_fund, heading_line: 1 })) == [check]
}

test "a continued group has no say in an outer level's total" {
  last_page = funds.cut('\u{c}').1 else panic("there are two pages")
  expect checks(parse(last_page, by_fund))
    == [:unchecked, :unchecked, :agrees, :agrees, :differs("804.50"), :agrees]
}

fn figures_under_bolts(line: Str) -> List<Figure> {
  text = "ITEM          AMOUNT\nBolt      $    10.00\nNut       $     2.50\n{line}"
  parse(text, with_totals).totals[0].figures
}

test "a figure with a loose mark is unchecked" {
  figures = figures_under_bolts(
    each(
      "TOTAL          12.50 CR",
      "TOTAL    -$    12.50",
      "TOTAL        - 12.50",
      "TOTAL        ( 12.50 )",
      "TOTAL   - $    12.50",
      "TOTAL  - $     12.50",
    )
  )
  expect figures.any(figure => figure.column == 1)
  expect figures.all(figure => figure.check == :unchecked)
}

test "a word with a digit is a figure, and is unchecked if it isn't an amount" {
  (line, text) = each(
    ("TOTAL          13.50*", "13.50*"),
    ("TOTAL         −12.50", "−12.50"),
    ("TOTAL    ($    12.50)", "12.50)"),
    ("TOTAL           １３", "１３"),
  )
  [figure] = figures_under_bolts(line) else panic("there should be one figure")
  expect figure.text == text and figure.column == 1 and figure.check == :unchecked
}

test "stars, DR and a currency sign aren't loose marks" {
  line = each("TOTAL          12.50 **", "TOTAL          12.50 DR", "TOTAL     $    12.50")
  expect figures_under_bolts(line).map(figure => figure.check) == [:agrees]
}

test "figures that share a column are unchecked, and a nil in another column isn't a mark" {
  text = """
    ITEM    DEBIT CREDIT
    Rent   950.00
    Sale          950.00
    Rent   900.00
    Sale          950.00
    TOTAL  1,900.00 1,900.00
    Sale          450.00
    Sale          500.00
    TOTAL       - 950.00
    Rent   900.00
    TOTAL  900.00      -
    """
  table = parse(text, with_totals)
  expect table.totals[0].figures.all(figure => figure.column == 2)
  expect checks(table) == [:unchecked, :unchecked, :agrees, :agrees, :agrees, :agrees]
}
