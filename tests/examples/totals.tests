import spacetable { Options, Table, parse }
import ../samples { bills, by_fund, by_region, funds, regions, with_totals }

// Writes out each total's line, level and caption, and the lines of the rows that it covers.
fn coverage(table: Table) -> Text {
  lines = table.totals.map(total => {
    covered = table.rows[total.first_row..total.end_row].map(row => row.line)
    "{total.line}|{total.level}|{total.caption}|{covered}"
  })

  lines.join("\n")
}

test "a total covers the rows since its group began, or else since the start" {
  expect coverage(parse(regions, by_region)) == """
    7|1|TOTAL NORTH|[3, 4]
    10|1|TOTAL SOUTH AND ISLANDS|[9]
    11|0|GRAND TOTAL|[3, 4, 9]
    """
}

test "a total reaches back across a page break" {
  expect coverage(parse(funds, by_fund)) == """
    12|1|TOTAL 4000|[5, 11]
    15|1|TOTAL 4100|[14]
    16|0|TOTAL FUND 10|[5, 11, 14]
    """
}

test "a total doesn't reach back past another of its level" {
  expect coverage(parse(bills, with_totals)) == """
    5|0|TOTAL|[2, 3, 4]
    8|0|TOTAL|[6, 7]
    9|0|TOTAL|[]
    """
}

test "nor does it reach past a total or a new group at an outer level" {
  text = "REF\nx\n{each("FUND a", "TOTAL FUND")}\ny\nTOTAL"
  expect coverage(parse(text, Options { ..by_fund, heading_line: 1 })).ends_with("5|1|TOTAL|[4]")
}

test "a total comes between rows that share its line number" {
  totals = parse("REF\nx\u{c}TOTAL\u{c}y\u{c}TOTAL", with_totals).totals
  expect totals.map(total => (total.first_row, total.end_row)) == [(0, 1), (1, 2)]
}

test "a caption runs to the first tab or two spaces after the label" {
  (line, caption) = each(
    ("  GRAND TOTAL ", "GRAND TOTAL"),
    ("GRAND   TOTAL of 9  4.50", "GRAND   TOTAL of 9"),
    ("GRAND TOTAL due\t4.50", "GRAND TOTAL due"),
    ("GRAND TOTAL 4.50", "GRAND TOTAL 4.50"),
  )
  expect parse("REF\n{line}", by_region).totals[0].caption == caption
}
