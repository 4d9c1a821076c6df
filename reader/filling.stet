// Fills down the blanks that mean "as above".

import ./columns { Column }
import ./groups { Boundary }
import ./rows { Cell, Row }

// Returns the first of some names that no column has.
pub fn first_unknown(names: [Text], columns: [Column]) -> read Text? {
  from names

  names.first_where(name => not columns.any(column => column.name == name))
}

// Returns the cell that a row gets its value from in a column, if it has one. A value may be of any
// length, so all the rows that take it share one copy.
fn value_in(row: Row, column: Int) -> Frozen<Cell>? {
  if row.prints(column) { Frozen.of(row.cells[column]) } else { row.source(column) }
}

// Returns what a row takes from the one above it. `is_named` says which columns are to be filled.
fn taken_from(above: Row, row: Row, is_named: [Bool]) -> List<Frozen<Cell>?> {
  var taken = List<Frozen<Cell>?>()
  for column in 0..is_named.size {
    if not is_named[column] { continue }
    if row.prints(column) { break }
    if value_in(above, column) is some(cell) {
      taken.grow_to(is_named.size, none)
      taken[column] = cell
    }
  }

  taken
}

// Whether a total or a new group comes between two rows. The boundaries are in the text's order.
fn are_parted(above: Row, row: Row, boundaries: [Boundary]) -> Bool {
  start = above.first_byte()
  next = boundaries.get(boundaries.partition_point(each => each.line.offset <= start))
  next is some(boundary) and boundary.line.offset <= row.first_byte()
}

pub fn fill_rows(edit rows: List<Row>, columns: [Column], names: [Text], boundaries: [Boundary]) {
  if names.is_empty() { return }
  is_named = columns.map(column => names.has(column.name))
  for index in 1..rows.size {
    if are_parted(rows[index - 1], rows[index], boundaries) { continue }
    rows[index].filled = taken_from(rows[index - 1], rows[index], is_named)
  }
}
