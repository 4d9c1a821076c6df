// Columns that have no heading.

import spacetable { Options, parse }
import ../helpers { names_of, reloaded, show }
import ../samples { with_totals }

const marked = """
    UNIT       ACTIVE
    a.service  active
  ● b.service  failed
  """

const unmarked = """
  UNIT       ACTIVE
  a.service  active
  b.service  active
  """

test "an unnamed column is empty in later output that has no room for it, and can come back" {
  table = reloaded(parse(marked).layout).parse(unmarked)
  expect show(table) == "|UNIT|ACTIVE\n|a.service|active\n|b.service|active"
  expect show(reloaded(table.layout).parse_rows("c.service  active"))
    == "|UNIT|ACTIVE\n|c.service|active"
  expect reloaded(table.layout).parse(marked) == parse(marked)
}

test "so it is on a later page" {
  expect show(parse("{marked}\n{unmarked}")) == """
    |UNIT|ACTIVE
    |a.service|active
    ●|b.service|failed
    |a.service|active
    |b.service|active
    """
}

test "it still counts among the columns, for figures, filling and wrapping" {
  text = "  ITEM   QTY\n* Nuts     1\n  Pins     2\nITEM   QTY\nCaps     3\nTaps     4\nTOTAL   10"
  table = parse(text, Options { ..with_totals, fill_down: [""] })
  expect table.totals[0].figures.map(figure => (figure.column, figure.check)) == [(2, :agrees)]
  expect table.rows.size == 4 and table.rows.all(row => row.get("") == "*")
  expect show(parse(text, Options { ..with_totals, wrapping: :when_blank("") }))
    == "|ITEM|QTY\n*|Nuts Pins|1 2\n|Caps Taps|3 4"
}

test "a value that's aligned right may take up its room, but a long one at the margin doesn't" {
  layout = reloaded(parse("      USED  FREE\nMem:    12     4").layout)
  expect show(layout.parse(" USED  FREE\n12345     4")) == "|USED|FREE\n|12345|4"
  expect show(layout.parse("     USED  FREE\n       12     4\nBuffers:      4"))
    == "|USED|FREE\n|12|4\nBuffers:||4 (uncertain)"
}

const counts = """
  name       town
  ---------- ---------- -----------
  Baker      York                12
  Diaz                            3
  Evans      Leeds                7
  """

const counted = "name|town|\nBaker|York|12\nDiaz||3\nEvans|Leeds|7"

test "a stroke with values but no heading is a column" {
  expect show(parse(counts, each(Options {}, Options { headings: :named(["name", "town"]) })))
    == counted
}

test "it follows its stroke, or its values if it has none, and is empty if it has gone" {
  (later, rows) = each(
    (
      """
        name           town
        -------------- ---------- -----------
        Fox                                 5
        Gray           Dover               41
        """,
      "Fox||5\nGray|Dover|41",
    ),
    ("name       town\n---------- ----- --\nFox               5", "Fox||5"),
    ("name   town\nFox            5\nGray   Dover  41", "Fox||5\nGray|Dover|41"),
    ("name town\n---- -----\nFox\nGray Kings Lynn", "Fox||\nGray|Kings Lynn|"),
  )
  expect show(reloaded(parse(counts).layout).parse(later)) == "name|town|\n{rows}"
  expect show(parse("{counts}\n{later}")) == "{counted}\n{rows}"
}

test "its stroke may move by itself, be left off a page, and move back" {
  text = """
    name   town
    ------ ------ ---
    Baker  York    12
    name   town
    ------ ------       ---
    Diaz                  3
    name   town
    Evans  Leeds          7
    name   town
    ------ ------ ---
    Fox             5
    """
  expect show(parse(text)) == "{counted}\nFox||5"
}

test "such columns may stand anywhere, and a stroke with no values isn't one" {
  text = """
        name          town
    --- ----- --- --- ----- --- ---
      1 Baker       a York   12
      2 Diaz        b         3
    """
  table = parse(text)
  expect show(table) == "|name| (2)|town| (3)\n1|Baker|a|York|12\n2|Diaz|b||3"
  expect show(reloaded(table.layout).parse(" " + text.replace("\n", "\n "))) == show(table)
}

test "a layout gains a column when a stroke first has values, and keeps its names" {
  top = "name       town\n----- ---- ----- ---\n"
  layout = reloaded(parse("{top}Baker      York   12").layout)
  expect show(layout.parse("{top}      late Leeds   3")) == "name| (2)|town|\n|late|Leeds|3"
}

test "neither an overflow nor a currency sign makes a stroke a column" {
  line = each("Fox   Newcastle upon Tyne", "Bartholomew-Smith York", "Fox   Middlesbrough")
  expect names_of(parse("name  town\n----- ----- ---------\nBaker York\nDiaz  Leeds\n{line}"))
    == ["name", "town"]
  expect show(parse("ITEM     AMOUNT\n----  -  ------\nBolt  $   10.00"))
    == "ITEM|AMOUNT\nBolt|$   10.00"
}
