// A page may leave no room for an unnamed column. It's measured and read as if the table had no
// such column, and then that's put back with empty cells.

import ./columns { Column }
import ./lines { Span }
import ./margin { left_margin }
import ./measuring { Anchor }
import ./rows { Cell, Row, are_printed_alike, are_unfilled, uses_in }

pub fn present(columns: [Column]) -> List<Column> { columns.filter(column => not column.is_absent) }

pub fn absent_column(name: Str) -> Column {
  Column {
    name,
    heading: left_margin,
    extent: left_margin,
    alignment: :unknown,
    edge: 0,
    content: :empty,
    is_absent: true,
  }
}

// Returns an anchor for each column that has a span, and so is present.
pub fn present_anchors(names: [Text], spans: [Span?]) -> List<Anchor> {
  var anchors = List<Anchor>()
  for index, name in names {
    if spans[index] is some(span) { anchors.push(Anchor { name, span }) }
  }

  anchors
}

// Returns a column for every name, given those that were measured from `present_anchors`.
pub fn with_absent_columns(
  take columns: List<Column>,
  names: [Text],
  spans: [Span?],
) -> List<Column> {
  for index, name in names {
    if spans[index] is none { columns.insert(index, absent_column(name)) }
  }

  columns
}

fn spread(row: Row, columns: [Column]) -> Row {
  require row.cells.size == columns.count(column => not column.is_absent)
  claim result.fit == row.fit and result.filled == row.filled
  claim are_spread(result.cells, row.cells, columns)
  claim every at: Int { result.uses(at) == row.uses(at) }
  claim every text: Str {
    if row.is_in(text) { result.is_in(text) }
  }

  var cells = List<Cell>(), next = 0
  for index, column in columns {
    invariant next == columns[..index].count(each => not each.is_absent)
    invariant every at: Int {
      cells.sum(cell => cell.uses(at)) == row.cells[..next].sum(cell => cell.uses(at))
    }

    if column.is_absent {
      cells.push(Cell { name: column.name, text: "", pieces: [] })
    } else {
      cells.push(row.cells[next])
      next += 1
    }
  }

  Row { ..row, cells }
}

// Gives each row a cell for every column, when it has one for each that's present.
pub fn with_absent_cells(take rows: List<Row>, columns: [Column]) -> List<Row> {
  claim result.size == (old rows).size and if are_unfilled(old rows) { are_unfilled(result) }
  claim every at: Int { uses_in(result, at) == uses_in(old rows, at) }
  claim every text: Str {
    every index, row in old rows {
      if row.is_in(text) and row.is_read_by(text, present(columns)) {
        result[index].is_in(text) and is_read_by_present_columns(result[index], text, columns)
      }
    }
  }

  if columns.any(column => column.is_absent) { rows.map(row => spread(row, columns)) } else { rows }
}

// Whether each absent column has an empty cell, and the others have the printed cells in order.
spec fn are_spread(cells: [Cell], printed: [Cell], columns: [Column]) -> Bool {
  cells.size == columns.size and every index, column in columns {
    if column.is_absent {
      cells[index].name == column.name and cells[index].pieces.is_empty()
    } else {
      printed.get(columns[..index].count(each => not each.is_absent)) == cells[index]
    }
  }
}

// Whether a row is one that's read by the columns that are present, with empty cells for the rest.
pub spec fn is_read_by_present_columns(row: Row, text: Str, columns: [Column]) -> Bool {
  opaque

  any printed: Row {
    printed.is_read_by(text, present(columns))
      and (row.fit == printed.fit or row.fit == :uncertain)
      and are_spread(row.cells, printed.cells, columns)
  }
}

pub proof fn filling_keeps_the_reading(text: Str, rows: [Row], before: [Row]) {
  require are_printed_alike(rows, before)
  claim every index, row in rows {
    every columns: [Column] {
      if is_read_by_present_columns(before[index], text, columns) {
        is_read_by_present_columns(row, text, columns)
      }
    }
  }
}
