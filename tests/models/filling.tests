// A slow model of filling down. It shares no code with the reader, and looks up the table for each
// value as a person would.

import random { Rng }
import spacetable { Row, Table }
import ../helpers { names_of }

// Returns some of a table's names, in any order.
pub fn random_names(edit rng: Rng, table: Table) -> List<Text> {
  var names = names_of(table).filter(_ => rng.chance(0.7))
  rng.shuffle(edit names)
  names
}

fn start_of(row: Row) -> Int {
  row.cells.flat_map(cell => cell.pieces.map(piece => piece.first_byte)).min()
    else panic("a row has a word")
}

// Returns the index of the row that prints the value which `rows[index]` has in a column.
fn printed_in(rows: [Row], index: Int, column: Int, names: [Text], stops: [Int]) -> Int? {
  for at in reverse 0..=index {
    cells = rows[at].cells
    if stops.any(stop => start_of(rows[at]) < stop <= start_of(rows[index])) { return none }
    if cells[column].text != "" { return at }
    if not names.has(cells[column].name) { return none }
    if cells[..column].any(cell => cell.text != "" and names.has(cell.name)) { return none }
  }

  none
}

// `plain` was read in the same way as `table`, but with nothing to fill. `stops` has the offsets of
// the totals and the new groups. Returns how many values were filled.
pub fn check_filled(table: Table, plain: Table, names: [Text], stops: [Int]) -> Int {
  expect table.layout.columns == plain.layout.columns
  expect table.rows.size == plain.rows.size
  expect Table { ..table, layout: plain.layout, rows: plain.rows } == plain

  var count = 0
  for index, row in table.rows {
    var fit = plain.rows[index].fit
    for column, cell in row.cells {
      at = printed_in(plain.rows, index, column, names, stops) else index
      source = plain.rows[at].cells[column]
      expect row.cell(cell.name) == source and row.get(cell.name) == source.text
      expect row.is_filled(cell.name) == (at != index)
      if at != index {
        expect source.pieces.all(piece => piece.end_byte < start_of(row))
        if plain.rows[at].fit == :uncertain { fit = :uncertain }
        expect row.fit == :uncertain or table.rows[at].fit != :uncertain
        count += 1
      }
    }

    expect Row { ..row, filled: [] } == Row { ..plain.rows[index], fit }
    expect row.filled.is_empty() == not row.cells.any(cell => row.is_filled(cell.name))
  }

  count
}
