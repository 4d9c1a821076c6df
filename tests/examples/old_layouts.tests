// Layouts as each version saved them, oldest first. Callers may still have these, so their JSON
// never changes.

import json
import spacetable { Layout, parse }
import ../helpers { show, skipped }
import ../samples { paid }

test "a layout that was saved before columns had points still loads" {
  saved = `{"columns":[`
    + `{"name":"ITEM","heading":{"start":0,"end":4},"extent":{"start":0,"end":4},`
    + `"alignment":"left","edge":0,"content":"words"},`
    + `{"name":"PRICE","heading":{"start":7,"end":12},"extent":{"start":7,"end":12},`
    + `"alignment":"right","edge":12,"content":"numbers"}],`
    + `"heading":{"lines":[[{"text":"ITEM","column":0},{"text":"PRICE","column":1}]]},`
    + `"wrapping":"infer"}`
  expect show(json.decode<Layout>(saved).parse_rows("nut    12.00")) == "ITEM|PRICE\nnut|12.00"
}

test "a layout that was saved with the signs in the wrong column reads them rightly" {
  saved = `{"columns":[`
    + `{"name":"ITEM","heading":{"start":0,"end":4},"extent":{"start":0,"end":10},`
    + `"alignment":"left","edge":0,"content":"phrases","point":null,"slots":[]},`
    + `{"name":"PAID","heading":{"start":19,"end":23},"extent":{"start":15,"end":23},`
    + `"alignment":"right","edge":23,"content":"numbers","point":20,"slots":[]}],`
    + `"heading":{"lines":[[{"text":"ITEM","column":0},{"text":"PAID","column":1}]]},`
    + `"wrapping":"infer"}`
  expect json.decode<Layout>(saved).parse(paid).rows == parse(paid).rows
}

test "a layout that was saved before there was filling has no columns to fill" {
  saved = `{"columns":[{"name":"ITEM","heading":{"start":0,"end":4},"extent":{"start":0,"end":4},`
    + `"alignment":"left","edge":0,"content":"words","slots":[],"signs":[]}],`
    + `"heading":{"lines":[[{"text":"ITEM","column":0}]]},`
    + `"wrapping":"infer","labels":{"levels":[],"notes":[]}}`
  expect json.decode<Layout>(saved) == parse("ITEM\nnut").layout
}

test "a layout that was saved before strokes were columns loads, and reads as it did" {
  kept = `{"columns":[{"name":"","heading":{"start":0,"end":0},"extent":{"start":0,"end":4},`
    + `"alignment":"left","edge":0,"content":"words"},`
    + `{"name":"USED","heading":{"start":6,"end":10},"extent":{"start":6,"end":10},`
    + `"alignment":"right","edge":10,"content":"numbers","point":10}],`
    + `"heading":{"lines":[[{"text":"USED","column":1}]]},"wrapping":"infer"}`
  layout = json.decode<Layout>(kept)
  table = layout.parse("      USED\n----- ----\nMem:    12")
  expect show(table) == "|USED\nMem:|12" and table.layout == layout
}

test "a layout that was saved with every kind of field loads, reads and is saved as it was" {
  saved = `{"columns":[`
    + `{"name":"ITEM","heading":{"start":0,"end":5},"extent":{"start":0,"end":5},`
    + `"alignment":"left","edge":0,"content":"words","slots":[],"signs":[],"is_absent":false},`
    + `{"name":"BIN","heading":{"start":7,"end":10},"extent":{"start":7,"end":10},`
    + `"alignment":"left","edge":7,"content":"words","slots":[],"signs":[],"is_absent":false},`
    + `{"name":"","heading":{"start":12,"end":18},"extent":{"start":12,"end":18},`
    + `"alignment":"right","edge":18,"content":"numbers","point":15,`
    + `"slots":[],"signs":[],"is_absent":false}],`
    + `"heading":{"lines":[[{"text":"ITEM","column":0},{"text":"BIN","column":1}]],`
    + `"strokes":[{"column":2,"rank":0}]},"wrapping":{"when_blank":"BIN"},`
    + `"labels":{"levels":[{"opening":"AREA","total":"TOTAL"}],"notes":["END"]},`
    + `"fill_down":["ITEM"]}`
  layout = json.decode<Layout>(saved)
  expect json.encode(layout) == saved

  text = """
    ITEM      BIN
    --------  ---  ------
    AREA South
    Hex       C3     4.00
    nut
              D4     1.00
    TOTAL            5.10
    END
    """
  table = layout.parse(text)
  expect show(table) == "ITEM|BIN|\nHex nut|C3|4.00\n|D4|1.00"
  expect table.rows[1].get("ITEM") == "Hex nut" and table.rows[1].is_filled("ITEM")
  expect table.rows.all(row => table.group_of(row, 0)?.value == "South")
  expect table.totals.map(total => total.figures.map(figure => (figure.column, figure.check)))
    == [[(2, :differs("5.00"))]]
  expect skipped(table) == "1:heading 2:rule 3:group 7:total 8:note"
}
