// Fills down the blanks that mean "as above".

import ./columns { Column }
import ./groups { Boundary }
import ./rows { Cell, Row, are_printed_alike, are_unfilled }

// Returns the cell that a row gets its value from in a column, if it has one. A value may be of any
// length, so all the rows that take it share one copy.
fn value_in(row: Row, column: Int) -> Frozen<Cell>? {
  if row.prints(column) { Frozen.of(row.cells[column]) } else { row.source(column) }
}

// Returns what a row takes from the one above it. `is_named` says which columns are to be filled.
fn taken_from(above: Row, row: Row, is_named: [Bool]) -> List<Frozen<Cell>?> {
  claim result.size <= is_named.size
  claim every column in 0..is_named.size {
    source_in(result, column)
      == if is_open(row, column, is_named) { value_of(above, column) } else { none }
  }

  var taken = List<Frozen<Cell>?>()
  for column in 0..is_named.size {
    if not is_named[column] { continue }
    if row.prints(column) { break }
    if value_in(above, column) is some(cell) {
      taken.grow_to(is_named.size, none)
      taken[column] = cell
    }
  }

  taken
}

// Whether a total or a new group comes between two rows. The boundaries are in the text's order.
fn are_parted(above: Row, row: Row, boundaries: [Boundary]) -> Bool {
  claim if are_in_text_order(boundaries) { result == has_boundary_between(above, row, boundaries) }

  start = above.first_byte()
  next = boundaries.get(boundaries.partition_point(each => each.line.offset <= start))
  next is some(boundary) and boundary.line.offset <= row.first_byte()
}

// Records that the row at `index` is the latest to print each of its values.
fn note_printed(edit printed_at: List<Int>, row: Row, index: Int) {
  claim printed_at.size == (old printed_at).size and every column, at in printed_at {
    at == if printed_in(row, column) is none { (old printed_at)[column] } else { index }
  }

  for column in 0..printed_at.size {
    if row.prints(column) { printed_at[column] = index }
  }
}

pub fn fill_rows(edit rows: List<Row>, columns: [Column], names: [Text], boundaries: [Boundary]) {
  spec named = columns.map(column => names.has(column.name))

  proved require are_unfilled(rows)
  claim are_printed_alike(rows, old rows) and are_filled_from_above(rows)
  claim if names.is_empty() { rows == old rows }
  claim if are_in_text_order(boundaries) {
    every index in 1..rows.size {
      takes_its_due(rows[index - 1], rows[index], named, boundaries)
    }
  }

  claim every index, row in rows {
    row.fit == (old rows)[index].fit or takes_doubtful_value(rows, index)
  }

  if names.is_empty() { return }
  is_named = columns.map(column => names.has(column.name))
  var printed_at = List.filled(columns.size, 0)
  for index in 1..rows.size {
    invariant every later in index..rows.size { rows[later].filled.is_empty() }
    invariant if are_in_text_order(boundaries) {
      every done in 1..min(index, rows.size) {
        takes_its_due(rows[done - 1], rows[done], named, boundaries)
      }
    }

    invariant printed_at.size == columns.size and every column in 0..columns.size {
      if index <= rows.size and source_in(rows[index - 1].filled, column) is some(source) {
        0 <= printed_at[column] < index and printed_in(rows[printed_at[column]], column) == source
      }
    }

    note_printed(edit printed_at, rows[index - 1], index - 1)
    if are_parted(rows[index - 1], rows[index], boundaries) { continue }
    rows[index].filled = taken_from(rows[index - 1], rows[index], is_named)
    is_doubtful = any column, at in printed_at {
      rows[index].source(column) is not none and rows[at].fit == :uncertain
    }

    if is_doubtful { rows[index].fit = :uncertain }
  }
}

spec fn are_in_text_order(boundaries: [Boundary]) -> Bool {
  every later, boundary in boundaries {
    every earlier in 0..later { boundaries[earlier].line.offset <= boundary.line.offset }
  }
}

spec fn has_boundary_between(above: Row, row: Row, boundaries: [Boundary]) -> Bool {
  any each in boundaries { above.first_byte() < each.line.offset <= row.first_byte() }
}

spec fn source_in(filled: [Frozen<Cell>?], column: Int) -> Cell? {
  (try (try filled.get(column))).value
}

spec fn printed_in(row: Row, column: Int) -> Cell? {
  cell = try row.cells.get(column)
  if cell.pieces.is_empty() { none } else { cell }
}

spec fn value_of(row: Row, column: Int) -> Cell? {
  printed_in(row, column) else source_in(row.filled, column)
}

// Whether a column is named, and a row prints nothing in it or in a named one to its left.
spec fn is_open(row: Row, column: Int, is_named: [Bool]) -> Bool {
  is_named.get(column) == true
    and every left in 0..=column { is_named.get(left) != true or printed_in(row, left) is none }
}

// Whether a row takes the value above it in each open column, unless a boundary parts them, and
// takes nothing else.
spec fn takes_its_due(above: Row, row: Row, is_named: [Bool], boundaries: [Boundary]) -> Bool {
  every column: Int {
    source_in(row.filled, column)
      == if is_open(row, column, is_named) and not has_boundary_between(above, row, boundaries) {
        value_of(above, column)
      } else {
        none
      }
  }
}

// Whether a row is filled with a value that an uncertain row above it prints.
spec fn takes_doubtful_value(rows: [Row], index: Int) -> Bool {
  rows.get(index) is some(row) and any column in 0..row.filled.size {
    source_in(row.filled, column) is some(source) and any earlier in 0..index {
      rows[earlier].fit == :uncertain and printed_in(rows[earlier], column) == source
    }
  }
}

// Whether only empty cells are filled, each by one that's printed in its column in an earlier row.
// If that row is uncertain, so is the one that takes its value.
pub spec fn are_filled_from_above(rows: [Row]) -> Bool {
  every index, row in rows {
    every column in 0..row.filled.size {
      if source_in(row.filled, column) is some(source) {
        printed_in(row, column) is none and any earlier in 0..index {
          printed_in(rows[earlier], column) == source
            and (rows[earlier].fit != :uncertain or row.fit == :uncertain)
        }
      }
    }
  }
}
