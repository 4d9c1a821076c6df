import spacetable { Options, Row, Table, parse }

pub fn texts(row: Row) -> List<Text> { row.cells.map(cell => cell.text) }

pub fn names_of(table: Table) -> List<Text> { table.layout.columns.map(column => column.name) }

// Writes out the names and then each row, with a bar between cells. A row that isn't aligned ends
// with its fit.
pub fn show(table: Table) -> Text {
  var lines = [names_of(table).join("|")] + List<Text>()
  for row in table.rows {
    flag = if row.fit == :aligned { "" } else { " ({row.fit.name})" }
    lines.push(row.cells.map(cell => cell.text).join("|") + flag)
  }

  lines.join("\n")
}

pub fn skipped(table: Table) -> Text {
  table.skipped.map(each => "{each.line}:{each.reason.name}").join(" ")
}

pub fn refusal(text: Str, options: Options) -> Text {
  _ = parse(text, options) catch problem { return "{problem}" }
  "accepted"
}
