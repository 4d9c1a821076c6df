import spacetable { Options, parse }
import ../helpers { expect_damage_is_refused, reloaded, show }

const pods = """
  NAME    RESTARTS   LAST SEEN   NODE
  web-1          0   yesterday   east
  db            12   today       west
  """

test "a layout knows what one later row couldn't show" {
  layout = parse("Code Name   Age\nA    Ann     30").layout
  later = "Code Name   Age\nABCD Bob     41"
  expect show(parse(later)) == "Code Name|Age\nABCD Bob|41"
  expect show(layout.parse(later)) == "Code|Name|Age\nABCD|Bob|41"
}

test "a layout follows headings that have moved, past any title" {
  later = """
    Pods in use
    NAME                 RESTARTS   LAST SEEN   NODE
    cache-for-everyone              just now    east
    """
  table = parse(pods).layout.parse(later)
  expect show(table) == "NAME|RESTARTS|LAST SEEN|NODE\ncache-for-everyone||just now|east"
  expect table.layout.columns[3].extent.start == 44
}

test "output with other headings is refused" {
  expect parse(pods).layout.parse(each("NAME    STATUS\nweb-1   up", "")) fails :no_headings
}

test "rows can be read without their headings" {
  later = """
    cache          3               east
    NAME       RESTARTS   LAST SEEN   NODE
    mail-relay        1   today
    """
  layout = parse(pods).layout
  expect show(layout.parse_rows(later))
    == "NAME|RESTARTS|LAST SEEN|NODE\ncache|3||east\nmail-relay|1|today|"
  expect layout.parse_rows("").rows.is_empty()
}

test "a layout reads back from JSON, with its rule for wrapping" {
  layout = parse(pods, Options { wrapping: :when_blank("NODE") }).layout
  loaded = reloaded(layout)
  expect loaded == layout
  expect loaded.parse_rows("mail           1   today       east\nrelay").rows.size == 1
}

test "a damaged layout is refused as it's read" {
  layout = parse(pods, Options { wrapping: :when_blank("NODE") }).layout
  (before, after) = each(
    (`"extent":{"start":0,"end":5}`, `"extent":{"start":0,"end":9}`),
    (`"edge":0`, `"edge":-9223372036854775808`),
    (`"point":16`, `"point":-9223372036854775808`),
    (`"column":3`, `"column":4`),
    (`"column":3`, `"column":2`),
    (`"is_absent":false`, `"is_absent":true`),
    (`"name":"NODE"`, `"name":"HOST"`),
  )
  expect_damage_is_refused(layout, before, after)
}
