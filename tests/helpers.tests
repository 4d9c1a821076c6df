import spacetable { Table }

// Writes out the names and then each row, with a bar between cells. A row that isn't aligned ends
// with its fit.
pub fn show(table: Table) -> Text {
  var lines = [table.layout.columns.map(column => column.name).join("|")] + List<Text>()
  for row in table.rows {
    flag = if row.fit == :aligned { "" } else { " ({row.fit.name})" }
    lines.push(row.cells.map(cell => cell.text).join("|") + flag)
  }

  lines.join("\n")
}
