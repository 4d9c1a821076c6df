import json
import spacetable { Layout, Options, parse }
import ../helpers { expect_damage_is_refused, reloaded, show, skipped }

const pods = """
  NAME    RESTARTS   LAST SEEN   NODE
  web-1          0   yesterday   east
  db            12   today       west
  """

test "a layout knows what one later row couldn't show" {
  layout = parse("Code Name   Age\nA    Ann     30").layout
  later = "Code Name   Age\nABCD Bob     41"
  expect show(parse(later)) == "Code Name|Age\nABCD Bob|41"
  expect show(layout.parse(later)) == "Code|Name|Age\nABCD|Bob|41"
}

test "a layout follows headings that have moved, past any title" {
  later = """
    Pods in use
    NAME                 RESTARTS   LAST SEEN   NODE
    cache-for-everyone              just now    east
    """
  table = parse(pods).layout.parse(later)
  expect show(table) == "NAME|RESTARTS|LAST SEEN|NODE\ncache-for-everyone||just now|east"
  expect table.layout.columns[3].extent.start == 44
}

test "output with other headings is refused" {
  expect parse(pods).layout.parse(each("NAME    STATUS\nweb-1   up", "")) fails :no_headings
}

test "rows can be read without their headings" {
  later = """
    cache          3               east
    NAME       RESTARTS   LAST SEEN   NODE
    mail-relay        1   today
    """
  layout = parse(pods).layout
  expect show(layout.parse_rows(later))
    == "NAME|RESTARTS|LAST SEEN|NODE\ncache|3||east\nmail-relay|1|today|"
  expect layout.parse_rows("").rows.is_empty()
}

test "a layout reads back from JSON, with its rule for wrapping" {
  layout = parse(pods, Options { wrapping: :when_blank("NODE") }).layout
  loaded = reloaded(layout)
  expect loaded == layout
  expect loaded.parse_rows("mail           1   today       east\nrelay").rows.size == 1
}

test "a damaged layout is refused as it's read" {
  layout = parse(pods, Options { wrapping: :when_blank("NODE") }).layout
  (before, after) = each(
    (`"extent":{"start":0,"end":5}`, `"extent":{"start":0,"end":9}`),
    (`"edge":0`, `"edge":-9223372036854775808`),
    (`"point":16`, `"point":-9223372036854775808`),
    (`"column":3`, `"column":4`),
    (`"column":3`, `"column":2`),
    (`"is_absent":false`, `"is_absent":true`),
    (`"name":"NODE"`, `"name":"HOST"`),
  )
  expect_damage_is_refused(layout, before, after)
}

test "a layout that was saved before columns had points still loads" {
  saved = `{"columns":[`
    + `{"name":"ITEM","heading":{"start":0,"end":4},"extent":{"start":0,"end":4},`
    + `"alignment":"left","edge":0,"content":"words"},`
    + `{"name":"PRICE","heading":{"start":7,"end":12},"extent":{"start":7,"end":12},`
    + `"alignment":"right","edge":12,"content":"numbers"}],`
    + `"heading":{"lines":[[{"text":"ITEM","column":0},{"text":"PRICE","column":1}]]},`
    + `"wrapping":"infer"}`
  expect show(json.decode<Layout>(saved).parse_rows("nut    12.00")) == "ITEM|PRICE\nnut|12.00"
}

test "a layout that was saved with every kind of field loads, reads and is saved as it was" {
  saved = `{"columns":[`
    + `{"name":"ITEM","heading":{"start":0,"end":5},"extent":{"start":0,"end":5},`
    + `"alignment":"left","edge":0,"content":"words","slots":[],"signs":[],"is_absent":false},`
    + `{"name":"BIN","heading":{"start":7,"end":10},"extent":{"start":7,"end":10},`
    + `"alignment":"left","edge":7,"content":"words","slots":[],"signs":[],"is_absent":false},`
    + `{"name":"","heading":{"start":12,"end":18},"extent":{"start":12,"end":18},`
    + `"alignment":"right","edge":18,"content":"numbers","point":15,`
    + `"slots":[],"signs":[],"is_absent":false}],`
    + `"heading":{"lines":[[{"text":"ITEM","column":0},{"text":"BIN","column":1}]],`
    + `"strokes":[{"column":2,"rank":0}]},"wrapping":{"when_blank":"BIN"},`
    + `"labels":{"levels":[{"opening":"AREA","total":"TOTAL"}],"notes":["END"]},`
    + `"fill_down":["ITEM"]}`
  layout = json.decode<Layout>(saved)
  expect json.encode(layout) == saved

  text = """
    ITEM      BIN
    --------  ---  ------
    AREA South
    Hex       C3     4.00
    nut
              D4     1.00
    TOTAL            5.10
    END
    """
  table = layout.parse(text)
  expect show(table) == "ITEM|BIN|\nHex nut|C3|4.00\n|D4|1.00"
  expect table.rows[1].get("ITEM") == "Hex nut" and table.rows[1].is_filled("ITEM")
  expect table.rows.all(row => table.group_of(row, 0)?.value == "South")
  expect table.totals.map(total => total.figures.map(figure => (figure.column, figure.check)))
    == [[(2, :differs("5.00"))]]
  expect skipped(table) == "1:heading 2:rule 3:group 7:total 8:note"
}
