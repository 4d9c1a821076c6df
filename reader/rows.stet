// Builds rows of named cells from the lines of a table's body.

import ./cells { Fit, Run, read_line, share_out }
import ./columns { Column }
import ./lines { Line, Span, lines_with }
import ./source { is_line_ending, is_visible, line_number_at, position_at }
import ./wrapping { Continuation, PlacedLine, Wrapping, fit_if_spilled, infer_continuation }

// The part of a cell that's on one line. Lines count from 1. `span` is its place on the screen, and
// `first_byte..end_byte` is its place in the whole text.
pub data Piece { line: Int, span: Span, first_byte: Int, end_byte: Int }

// A cell's text is its pieces, with a space between each two. An empty cell has none.
pub data Cell { name: Text, text: Text, pieces: List<Piece> }

// A row has a cell for every column, in order. `line` is the line that it starts on.
pub data Row { line: Int, cells: List<Cell>, fit: Fit }

// Returns the cell in the named column, or none if the table has no such column.
pub fn Row.cell(self, name: Str) -> read Cell? { @cells.first_where(cell => cell.name == name) }

// Returns the text in the named column, or none if the table has no such column.
pub fn Row.get(self, name: Str) -> Str? {
  from self

  (try @cell(name)).text
}

// A row fits only as well as the worst of its lines.
fn Row.lower_fit(edit self, fit: Fit) {
  if @fit == :aligned or fit == :uncertain { @fit = fit }
}

fn Cell.add_piece(edit self, text: Str, piece: Piece) {
  proved require @is_in(text) and piece.is_in(text)
  claim @is_in(text) and @pieces == old @pieces + [piece] and @name == old @name

  if not @pieces.is_empty() { @text.add(" ") }
  @text.add(text[piece.first_byte..piece.end_byte])
  @pieces.push(piece)
}

fn piece_of(line: Line, run: Run) -> Piece? {
  (first, end) = try run.bytes(line.words)
  span = try run.span(line.words)
  Piece { line: line.number, span, first_byte: line.offset + first, end_byte: line.offset + end }
}

fn Row.add_line(edit self, text: Str, line: Line, runs: [Run]) {
  proved require @is_in(text) and line.is_in(text)
  proved require runs.size == @cells.size and share_out(runs, line.words.size)
  claim @is_in(text) and @cells.size == runs.size
  claim every at in 0..text.size {
    if is_visible(text, at) {
      @uses(at) == (old self).uses(at) + if line.has_byte(at) { 1 } else { 0 }
    }
  }

  spec before = self
  for column, run in runs {
    invariant @is_in(text) and @cells.size == runs.size
    invariant every at in 0..text.size {
      @uses(at) == before.uses(at) + runs[..column].count(done => done.has_byte(line, at))
    }

    if piece_of(line, run) is some(piece) { @cells[column].add_piece(text, piece) }
  }

  prove every at in 0..text.size {
    if is_visible(text, at) {
      runs.count(run => run.has_byte(line, at)) == if line.has_byte(at) { 1 } else { 0 }
    }
  } by {
    one_run_has_each_byte(text, line, runs, at)
  }
}

// Whether a line carries on a row. `above` is that row's last line.
fn Row.continuation(
  self,
  above: PlacedLine,
  below: PlacedLine,
  columns: [Column],
  wrapping: Wrapping,
) -> Continuation {
  match wrapping {
    :infer => infer_continuation(above, below, columns, column => @cells[column].text != "")
    :one_line_rows => :no
    :when_blank(name) => {
      key = columns.find_where(column => column.name == name) else panic("the name was checked")
      if below.reading.runs[key].size() == 0 { :yes } else { :no }
    }
  }
}

// Reads lines that have no break between them, so that any of them may carry on the one before.
pub fn read_rows(
  text: Str,
  lines: [read Line],
  columns: [Column],
  wrapping: Wrapping,
) -> List<Row> {
  proved require every line in lines { line.is_in(text) }
  claim every row in result { row.is_in(text) }
  claim every at in 0..text.size {
    if is_visible(text, at) { uses_in(result, at) == lines_with(lines, at) }
  }

  placed = lines.map(line => PlacedLine { line, reading: read_line(line, columns) })
  var rows = List<Row>(), next = 0
  while next < placed.size {
    invariant 0 <= next <= placed.size and every done in rows { done.is_in(text) }
    invariant every at in 0..text.size {
      if is_visible(text, at) { uses_in(rows, at) == lines_with(lines[..next], at) }
    }

    cells = columns.map(column => Cell { name: column.name, text: "", pieces: [] })
    var row = Row { line: placed[next].line.number, cells, fit: :aligned }
    loop {
      invariant 0 <= next < placed.size and row.is_in(text) and row.cells.size == columns.size
      invariant every at in 0..text.size {
        if is_visible(text, at) {
          uses_in(rows, at) + row.uses(at) == lines_with(lines[..next], at)
        }
      }

      above = placed[next]
      row.add_line(text, above.line, above.reading.runs)
      next += 1

      (fit, continuation) = if next == placed.size {
        (above.reading.fit, Continuation.no)
      } else if wrapping == :infer and fit_if_spilled(above, placed[next], columns) is some(fit) {
        (fit, Continuation.yes)
      } else {
        (above.reading.fit, row.continuation(above, placed[next], columns, wrapping))
      }

      row.lower_fit(if continuation == :unsure { :uncertain } else { fit })
      if continuation == :no { break }
    }

    rows.push(row)
  }

  rows
}

// Whether a piece is whole words on one line of the text, and says rightly where they are.
pub spec fn Piece.is_in(self, text: Str) -> Bool {
  0 <= @first_byte < @end_byte <= text.size
    and is_visible(text, @first_byte)
    and not is_visible(text, @first_byte - 1)
    and is_visible(text, @end_byte - 1)
    and not is_visible(text, @end_byte)
    and (every at in @first_byte..@end_byte { not is_line_ending(text[at]) })
    and @line == line_number_at(text, @first_byte)
    and @span.start == position_at(text, @first_byte)
    and @span.end == position_at(text, @end_byte)
}

// What the text has at some pieces, with a space between each two.
spec fn text_at(text: Str, pieces: [Piece]) -> [u8] {
  last = pieces.last() else return []
  if not (0 <= last.first_byte <= last.end_byte <= text.size) { return [] }
  words = text.bytes[last.first_byte..last.end_byte]
  if pieces.size == 1 { words } else { text_at(text, pieces[..pieces.size - 1]) + [' '] + words }
}

pub spec fn Cell.is_in(self, text: Str) -> Bool {
  @text.bytes == text_at(text, @pieces) and every piece in @pieces { piece.is_in(text) }
}

pub spec fn Row.is_in(self, text: Str) -> Bool {
  every cell in @cells { cell.is_in(text) }
}

// How many pieces have the text's byte at `at`.
pub spec fn Cell.uses(self, at: Int) -> Int {
  @pieces.count(piece => piece.first_byte <= at < piece.end_byte)
}

pub spec fn Row.uses(self, at: Int) -> Int { @cells.sum(cell => cell.uses(at)) }

pub spec fn uses_in(rows: [Row], at: Int) -> Int { rows.sum(row => row.uses(at)) }

proof fn one_run_has_each_byte(text: Str, line: Line, runs: [Run], at: Int) {
  require line.is_in(text) and share_out(runs, line.words.size) and is_visible(text, at)
  claim runs.count(run => run.has_byte(line, at)) == if line.has_byte(at) { 1 } else { 0 }

  prove line.has_byte(at) == any run in runs { run.has_byte(line, at) }

  if runs.find_where(run => run.has_byte(line, at)) is some(found) {
    prove every index, run in runs { run.has_byte(line, at) == (index == found) }
  }
}
