// What tests of every kind share.

import json
import spacetable { Layout, Options, Row, Table, parse }

pub fn texts(row: Row) -> List<Text> { row.cells.map(cell => cell.text) }

pub fn names_of(table: Table) -> List<Text> { table.layout.columns.map(column => column.name) }

// Writes out the names and then each row, with a bar between cells. A row that isn't aligned ends
// with its fit.
pub fn show(table: Table) -> Text {
  var lines = [names_of(table).join("|")] + List<Text>()
  for row in table.rows {
    flag = if row.fit == :aligned { "" } else { " ({row.fit.name})" }
    lines.push(texts(row).join("|") + flag)
  }

  lines.join("\n")
}

pub fn skipped(table: Table) -> Text {
  table.skipped.map(each => "{each.line}:{each.reason.name}").join(" ")
}

pub fn refusal(text: Str, options: Options) -> Text {
  _ = parse(text, options) catch problem { return "{problem}" }
  "accepted"
}

// Saves a layout, and loads it again.
pub fn reloaded(layout: Layout) -> Layout { json.decode<Layout>(json.encode(layout)) }

// Checks that a saved layout doesn't load once some of its JSON is replaced.
pub fn expect_damage_is_refused(layout: Layout, before: Str, after: Str) {
  saved = json.encode(layout)
  expect saved.contains(before)
  expect json.try_decode<Layout>(saved.replace(before, after)) is none
}
