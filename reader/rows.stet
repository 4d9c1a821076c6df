// Builds rows of named cells from the lines of a table's body.

import ./cells { Fit, Reading, read_line }
import ./columns { Column }
import ./lines { Line, Span }

// The part of a cell that's on one line. Lines count from 1. `span` is its place on the screen, and
// `first_byte..end_byte` is its place in the whole text.
pub data Piece { line: Int, span: Span, first_byte: Int, end_byte: Int }

// An empty cell has no text and no pieces.
pub data Cell { name: Text, text: Text, pieces: List<Piece> }

// A row has a cell for every column, in order. `line` is the line that it starts on.
pub data Row { line: Int, cells: List<Cell>, fit: Fit }

// Returns the cell in the named column, or none if the table has no such column.
pub fn Row.cell(self, name: Str) -> read Cell? { @cells.first_where(cell => cell.name == name) }

// Returns the text in the named column, or none if the table has no such column.
pub fn Row.get(self, name: Str) -> Str? {
  from self

  (try @cell(name)).text
}

fn Row.add_line(edit self, line: Line, reading: Reading) {
  for column, run in reading.runs {
    span = run.span(line.words) else continue
    first_byte = line.words[run.first].first_byte
    end_byte = line.words[run.end - 1].end_byte

    edit cell = @cells[column]
    cell.text.add(line.text[first_byte..end_byte])
    cell.pieces.push(Piece {
      line: line.number,
      span,
      first_byte: line.offset + first_byte,
      end_byte: line.offset + end_byte,
    })
  }
}

pub fn read_rows(lines: [read Line], columns: [Column]) -> List<Row> {
  lines.map(line => {
    reading = read_line(line, columns)
    cells = columns.map(column => Cell { name: column.name, text: "", pieces: [] })
    var row = Row { line: line.number, cells, fit: reading.fit }
    row.add_line(line, reading)
    row
  })
}
