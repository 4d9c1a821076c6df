import spacetable { Options, parse }
import ../helpers { texts }
import ../samples { by_region }

test "a long report keeps every row, across its pages" {
  set_time_limit(120s)
  var text = ""
  for index in 0..30_000 {
    if index % 60 == 0 { text.add("\u{c}NAME          ID  NOTE\n") }
    name = if index % 100 == 99 { "a name that overflows" } else { "short" }
    text.add("{name.pad_end(9)} {"{index}".pad_start(6)}  ok\n")
  }

  table = parse(text)
  expect table.rows.size == 30_000 and table.skipped.size == 500
  expect every index, row in table.rows { row.get("ID") == "{index}" and row.fit != :uncertain }
}

test "a line with too many readings to follow is flagged, and keeps all its words" {
  set_time_limit(120s)
  line = "abcdefgh ".repeat(20_000).trim()
  row = parse("A     B     C\nx y   x y   x y\n{line}").rows[1]
  expect row.fit == :uncertain
  expect texts(row).filter(text => text != "").join(" ") == line
}

// Each of these would take many minutes, if the reader's time went by the square of their size.
const many = 100_000

test "a long group's value isn't read again for each row, or each time that it's carried on" {
  set_time_limit(120s)
  value = "a{" ".repeat(10 * many)}b"
  table = parse("REF\nREGION: {value}\n" + "x\nREGION: a b\n".repeat(many), by_region)
  expect table.rows.size == many
  expect table.rows.all(row => table.group_of(row, 1)?.value.size == value.size)
}

test "neither a column nor its figures are gone through again for each figure in it" {
  set_time_limit(120s)
  heading = "QTY\n{"-".repeat(3 * many + 5)}\n"
  table = parse(heading + "1\n".repeat(many) + "TOTAL" + "  1".repeat(many), by_region)
  expect table.totals[0].figures.count(figure => figure.check == :unchecked) == many
}

test "each of many totals only looks at its own rows" {
  set_time_limit(120s)
  table = parse("REF  QTY\n" + "REGION: a\nx      1\nTOTAL  1\n".repeat(many), by_region)
  expect table.groups[1].size == many
  expect table.totals.count(total => total.figures[0].check == :agrees) == many
}

test "a long value isn't copied for each row that it fills" {
  set_time_limit(120s)
  options = Options { wrapping: :when_blank("QTY"), fill_down: ["NAME"] }
  text = "NAME  QTY\nword    1\n" + "word\n".repeat(many) + "        2\n".repeat(many)
  table = parse(text, options)
  expect table.rows.size == many + 1
  expect table.rows.all(row => row.cell("NAME")?.pieces.size == many + 1)
}

test "filling doesn't look through all the groups for each row" {
  set_time_limit(120s)
  text = "REF  QTY\n" + "REGION: a\n       1\nx      2\n       3\nTOTAL  6\n".repeat(many)
  table = parse(text, Options { ..by_region, fill_down: ["REF"] })
  expect every index, row in table.rows { row.is_filled("REF") == (index % 3 == 2) }
}
