// Columns that have no heading.

import json
import spacetable { Layout, Options, Table, parse }
import ./helpers { show }
import ./samples { with_totals }

fn saved(table: Table) -> Layout { json.decode<Layout>(json.encode(table.layout)) }

const marked = """
    UNIT       ACTIVE
    a.service  active
  ● b.service  failed
  """

const unmarked = """
  UNIT       ACTIVE
  a.service  active
  b.service  active
  """

test "an unnamed column is empty in later output that has no room for it, and can come back" {
  table = saved(parse(marked)).parse(unmarked)
  expect show(table) == "|UNIT|ACTIVE\n|a.service|active\n|b.service|active"
  expect show(saved(table).parse_rows("c.service  active")) == "|UNIT|ACTIVE\n|c.service|active"
  expect saved(table).parse(marked) == parse(marked)
}

test "so it is on a later page" {
  expect show(parse("{marked}\n{unmarked}")) == """
    |UNIT|ACTIVE
    |a.service|active
    ●|b.service|failed
    |a.service|active
    |b.service|active
    """
}

test "it still counts among the columns, for figures, filling and wrapping" {
  text = "  ITEM   QTY\n* Nuts     1\n  Pins     2\nITEM   QTY\nCaps     3\nTaps     4\nTOTAL   10"
  table = parse(text, Options { ..with_totals, fill_down: [""] })
  expect table.totals[0].figures.map(figure => (figure.column, figure.check)) == [(2, :agrees)]
  expect table.rows.size == 4 and table.rows.all(row => row.get("") == "*")
  expect show(parse(text, Options { ..with_totals, wrapping: :when_blank("") }))
    == "|ITEM|QTY\n*|Nuts Pins|1 2\n|Caps Taps|3 4"
}
