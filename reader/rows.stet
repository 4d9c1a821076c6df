// Builds rows of named cells from the lines of a table's body.

import ./cells { Fit, Reading, read_line }
import ./columns { Column }
import ./lines { Line, Span }
import ./wrapping { Continuation, PlacedLine, Wrapping, fit_if_spilled, infer_continuation }

// The part of a cell that's on one line. Lines count from 1. `span` is its place on the screen, and
// `first_byte..end_byte` is its place in the whole text.
pub data Piece { line: Int, span: Span, first_byte: Int, end_byte: Int }

// A cell's text is its pieces, with a space between each two. An empty cell has none.
pub data Cell { name: Text, text: Text, pieces: List<Piece> }

// A row has a cell for every column, in order. `line` is the line that it starts on.
pub data Row { line: Int, cells: List<Cell>, fit: Fit }

// Returns the cell in the named column, or none if the table has no such column.
pub fn Row.cell(self, name: Str) -> read Cell? { @cells.first_where(cell => cell.name == name) }

// Returns the text in the named column, or none if the table has no such column.
pub fn Row.get(self, name: Str) -> Str? {
  from self

  (try @cell(name)).text
}

// A row fits only as well as the worst of its lines.
fn Row.lower_fit(edit self, fit: Fit) {
  if @fit == :aligned or fit == :uncertain { @fit = fit }
}

fn Row.add_line(edit self, line: Line, reading: Reading) {
  for column, run in reading.runs {
    span = run.span(line.words) else continue
    (first_byte, end_byte) = run.bytes(line.words) else panic("the cell has words")

    edit cell = @cells[column]
    if not cell.pieces.is_empty() { cell.text.add(" ") }
    cell.text.add(line.text[first_byte..end_byte])
    cell.pieces.push(Piece {
      line: line.number,
      span,
      first_byte: line.offset + first_byte,
      end_byte: line.offset + end_byte,
    })
  }
}

// Whether a line carries on a row. `above` is that row's last line.
fn Row.continuation(
  self,
  above: PlacedLine,
  below: PlacedLine,
  columns: [Column],
  wrapping: Wrapping,
) -> Continuation {
  match wrapping {
    :infer => infer_continuation(above, below, columns, column => @cells[column].text != "")
    :one_line_rows => :no
    :when_blank(name) => {
      key = columns.find_where(column => column.name == name) else panic("the name was checked")
      if below.reading.runs[key].size() == 0 { :yes } else { :no }
    }
  }
}

// Reads lines that have no break between them, so that any of them may carry on the one before.
pub fn read_rows(lines: [read Line], columns: [Column], wrapping: Wrapping) -> List<Row> {
  placed = lines.map(line => PlacedLine { line, reading: read_line(line, columns) })
  var rows = List<Row>(), next = 0
  while next < placed.size {
    cells = columns.map(column => Cell { name: column.name, text: "", pieces: [] })
    var row = Row { line: placed[next].line.number, cells, fit: :aligned }
    loop {
      above = placed[next]
      row.add_line(above.line, above.reading)
      next += 1

      (fit, continuation) = if next == placed.size {
        (above.reading.fit, Continuation.no)
      } else if wrapping == :infer and fit_if_spilled(above, placed[next], columns) is some(fit) {
        (fit, Continuation.yes)
      } else {
        (above.reading.fit, row.continuation(above, placed[next], columns, wrapping))
      }

      row.lower_fit(if continuation == :unsure { :uncertain } else { fit })
      if continuation == :no { break }
    }

    rows.push(row)
  }

  rows
}
