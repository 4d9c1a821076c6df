import spacetable { parse }

test "a long report keeps every row, across its pages" {
  set_time_limit(120s)
  var text = ""
  for index in 0..30_000 {
    if index % 60 == 0 { text.add("\u{c}NAME          ID  NOTE\n") }
    name = if index % 100 == 99 { "a name that overflows" } else { "short" }
    text.add("{name.pad_end(9)} {"{index}".pad_start(6)}  ok\n")
  }

  table = parse(text)
  expect table.rows.size == 30_000 and table.skipped.size == 500
  expect every index, row in table.rows { row.get("ID") == "{index}" and row.fit != :uncertain }
}

test "a line with too many readings to follow is flagged, and keeps all its words" {
  set_time_limit(120s)
  line = "abcdefgh ".repeat(20_000).trim()
  row = parse("A     B     C\nx y   x y   x y\n{line}").rows[1]
  expect row.fit == :uncertain
  expect row.cells.filter(cell => cell.text != "").map(cell => cell.text).join(" ") == line
}
