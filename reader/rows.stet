// Builds rows of named cells from the lines of a table's body.

import ./cells { Fit, Run, read_line, share_out }
import ./columns { Column, are_in_order, belongs_in, is_laid_out, stands_in }
import ./lines { Line, Span, lines_with }
import ./source { is_line_ending, is_visible, line_number_at, position_at }
import ./wrapping {
  Continuation, PlacedLine, Wrapping, fit_if_spilled, infer_continuation, spills_onto,
}

// The part of a cell that's on one line. Lines count from 1. `span` is its place on the screen, and
// `first_byte..end_byte` is its place in the whole text.
pub data Piece { line: Int, span: Span, first_byte: Int, end_byte: Int }

// A cell's text is its pieces, with a space between each two. An empty cell has none.
pub data Cell { name: Text, text: Text, pieces: List<Piece> }

// A row has a cell for every column, in order. `line` is the line that it starts on.
pub data Row { line: Int, cells: List<Cell>, fit: Fit }

// Returns the cell in the named column, or none if the table has no such column.
pub fn Row.cell(self, name: Str) -> read Cell? { @cells.first_where(cell => cell.name == name) }

// Returns the text in the named column, or none if the table has no such column.
pub fn Row.get(self, name: Str) -> Str? {
  from self

  (try @cell(name)).text
}

// A row fits only as well as the worst of its lines.
fn Row.lower_fit(edit self, fit: Fit) {
  if @fit == :aligned or fit == :uncertain { @fit = fit }
}

fn Cell.add_piece(edit self, text: Str, piece: Piece) {
  proved require @is_in(text) and piece.is_in(text)
  claim @is_in(text) and @pieces == old @pieces + [piece] and @name == old @name

  if not @pieces.is_empty() { @text.add(" ") }
  @text.add(text[piece.first_byte..piece.end_byte])
  @pieces.push(piece)
}

fn piece_of(line: Line, run: Run) -> Piece? {
  (first, end) = try run.bytes(line.words)
  span = try run.span(line.words)
  Piece { line: line.number, span, first_byte: line.offset + first, end_byte: line.offset + end }
}

fn Row.add_line(edit self, text: Str, line: Line, runs: [Run]) {
  proved require @is_in(text) and line.is_in(text)
  proved require runs.size == @cells.size and share_out(runs, line.words.size)
  claim @is_in(text) and @cells.size == runs.size and @fit == old @fit and @line == old @line
  claim every column, cell in @cells { cell.adds_to((old self).cells[column], line, runs[column]) }
  claim every at in 0..text.size {
    if is_visible(text, at) {
      @uses(at) == (old self).uses(at) + if line.has_byte(at) { 1 } else { 0 }
    }
  }

  spec before = self
  for column, run in runs {
    invariant @is_in(text) and @cells.size == runs.size
    invariant every index, cell in @cells {
      if index < column {
        cell.adds_to(before.cells[index], line, runs[index])
      } else {
        cell == before.cells[index]
      }
    }

    invariant every at in 0..text.size {
      @uses(at) == before.uses(at) + runs[..column].count(done => done.has_byte(line, at))
    }

    if piece_of(line, run) is some(piece) { @cells[column].add_piece(text, piece) }
  }

  prove every at in 0..text.size {
    if is_visible(text, at) {
      runs.count(run => run.has_byte(line, at)) == if line.has_byte(at) { 1 } else { 0 }
    }
  } by {
    one_run_has_each_byte(text, line, runs, at)
  }
}

// Whether a line carries on a row. `above` is that row's last line.
fn Row.continuation(
  self,
  above: PlacedLine,
  below: PlacedLine,
  columns: [Column],
  wrapping: Wrapping,
) -> Continuation {
  match wrapping {
    :infer => infer_continuation(above, below, columns, column => @cells[column].text != "")
    :one_line_rows => :no
    :when_blank(name) => {
      key = columns.find_where(column => column.name == name) else panic("the name was checked")
      if below.reading.runs[key].size() == 0 { :yes } else { :no }
    }
  }
}

// Reads the row that starts with `placed[first]`. Returns it, and the index of the line after it.
fn read_row(
  text: Str,
  placed: [PlacedLine],
  first: Int,
  columns: [Column],
  wrapping: Wrapping,
) -> (Row, Int) {
  proved require 0 <= first < placed.size and are_in_order(columns)
  proved require every each in placed { each.is_sound(text, columns) }
  claim first < result.1 <= placed.size and result.0.line == placed[first].line.number
  claim result.0.is_in(text) and result.0.is_read_by(text, columns)
  claim every at in 0..text.size {
    if is_visible(text, at) {
      result.0.uses(at) == placed[first..result.1].count(each => each.line.has_byte(at))
    }
  }

  // A row fits no better than any of its lines, and is only flagged for a reason.
  claim every index in first..result.1 {
    carries_flag(result.0.fit, placed, index, result.1, columns)
  }

  claim wrapping == :infer
    or result.0.fit == :aligned
    or any index in first..result.1 { placed[index].reading.fit == result.0.fit }
  claim if result.1 == first + 1 { result.0.fit == placed[first].reading.fit }
  claim if wrapping == :one_line_rows { result.1 == first + 1 }
  claim if wrapping == :infer {
    every index in first + 1..result.1 { not placed[index].fills(0) }
  }

  cells = columns.map(column => Cell { name: column.name, text: "", pieces: [] })
  var row = Row { line: placed[first].line.number, cells, fit: :aligned }, next = first
  loop {
    invariant first <= next < placed.size
      and row.is_in(text)
      and row.line == placed[first].line.number
    invariant row.is_made_of(placed, first, next, columns)
    invariant every index in first..next { carries_flag(row.fit, placed, index, next + 1, columns) }
    invariant wrapping == :infer
      or row.fit == :aligned
      or any index in first..next { placed[index].reading.fit == row.fit }
    invariant if wrapping == :infer {
      every index in first + 1..=next { not placed[index].fills(0) }
    }

    invariant if next == first { row.fit == :aligned } else { wrapping != :one_line_rows }
    invariant every at in 0..text.size {
      if is_visible(text, at) {
        row.uses(at) == placed[first..next].count(each => each.line.has_byte(at))
      }
    }

    above = placed[next]
    row.add_line(text, above.line, above.reading.runs)
    next += 1
    prove row.is_made_of(placed, first, next, columns)

    (fit, continuation) = if next == placed.size {
      (above.reading.fit, Continuation.no)
    } else if wrapping == :infer and fit_if_spilled(above, placed[next], columns) is some(fit) {
      (fit, Continuation.yes)
    } else {
      (above.reading.fit, row.continuation(above, placed[next], columns, wrapping))
    }

    row.lower_fit(if continuation == :unsure { :uncertain } else { fit })
    if continuation == :no { break }
  }

  proof sound_lines_make_a_sound_row(text, row, placed, first, next, columns)
  (row, next)
}

// Reads lines that have no break between them, so that any of them may carry on the one before.
pub fn read_rows(
  text: Str,
  lines: [read Line],
  columns: [Column],
  wrapping: Wrapping,
) -> List<Row> {
  proved require are_in_order(columns) and every line in lines { line.is_in(text) }
  claim every row in result { row.is_in(text) and row.is_read_by(text, columns) }
  claim every at in 0..text.size {
    if is_visible(text, at) { uses_in(result, at) == lines_with(lines, at) }
  }

  claim result.size <= lines.size

  placed = lines.map(line => PlacedLine { line, reading: read_line(line, columns) })
  prove every each in placed { each.is_sound(text, columns) }
  var rows = List<Row>(), next = 0
  while next < placed.size {
    invariant rows.size <= next <= placed.size
    invariant every done in rows { done.is_in(text) and done.is_read_by(text, columns) }
    invariant every at in 0..text.size {
      if is_visible(text, at) {
        uses_in(rows, at) == placed[..next].count(each => each.line.has_byte(at))
      }
    }

    (row, end) = read_row(text, placed, next, columns, wrapping)
    rows.push(row)
    next = end
  }

  rows
}

// Whether a piece is whole words on one line of the text, and says rightly where they are.
pub spec fn Piece.is_in(self, text: Str) -> Bool {
  0 <= @first_byte < @end_byte <= text.size
    and is_visible(text, @first_byte)
    and not is_visible(text, @first_byte - 1)
    and is_visible(text, @end_byte - 1)
    and not is_visible(text, @end_byte)
    and (every at in @first_byte..@end_byte { not is_line_ending(text[at]) })
    and @line == line_number_at(text, @first_byte)
    and @span.start == position_at(text, @first_byte)
    and @span.end == position_at(text, @end_byte)
}

// What the text has at some pieces, with a space between each two.
spec fn text_at(text: Str, pieces: [Piece]) -> [u8] {
  last = pieces.last() else return []
  if not (0 <= last.first_byte <= last.end_byte <= text.size) { return [] }
  words = text.bytes[last.first_byte..last.end_byte]
  if pieces.size == 1 { words } else { text_at(text, pieces[..pieces.size - 1]) + [' '] + words }
}

pub spec fn Cell.is_in(self, text: Str) -> Bool {
  @text.bytes == text_at(text, @pieces) and every piece in @pieces { piece.is_in(text) }
}

pub spec fn Row.is_in(self, text: Str) -> Bool {
  every cell in @cells { cell.is_in(text) }
}

// How many pieces have the text's byte at `at`.
pub spec fn Cell.uses(self, at: Int) -> Int {
  @pieces.count(piece => piece.first_byte <= at < piece.end_byte)
}

pub spec fn Row.uses(self, at: Int) -> Int { @cells.sum(cell => cell.uses(at)) }

pub spec fn uses_in(rows: [Row], at: Int) -> Int { rows.sum(row => row.uses(at)) }

spec fn Piece.is_of(self, line: Line, run: Run) -> Bool {
  0 <= run.first < run.end <= line.words.size
    and @first_byte == line.offset + line.words[run.first].first_byte
    and @end_byte == line.offset + line.words[run.end - 1].end_byte
}

// Whether a piece on this line, in the cell of this column, bears out its row's fit.
spec fn Piece.bears_out(self, row: Row, line: Line, columns: [Column], column: Int) -> Bool {
  (every word in line.words {
    if @first_byte <= line.offset + word.first_byte < @end_byte {
      (row.fit != :aligned or belongs_in(line, word, columns, column))
        and (not is_laid_out(line, columns) or stands_in(line, word, columns, column))
    }
  })
    and every index in 0..min(row.cells.size, columns.size) {
      not row.cells[index].pieces.is_empty() or line.is_clear_of(columns[index].extent)
    }
}

// Whether a row has a cell named for each column, and its fit can be trusted. In an aligned row,
// each word fits its cell's column. Unless the row is uncertain, no line has text over an empty
// cell, and a line whose words all stand in columns has each of them in that column's cell.
pub spec fn Row.is_read_by(self, text: Str, columns: [Column]) -> Bool {
  opaque

  @cells.size == columns.size and every column, cell in @cells {
    cell.name == columns[column].name
      and (@fit == :uncertain or every piece in cell.pieces {
        any line: Line {
          line.is_in(text)
            and line.has_byte(piece.first_byte)
            and piece.bears_out(self, line, columns, column)
        }
      })
  }
}

// Whether a cell is an earlier one with a run's words added.
spec fn Cell.adds_to(self, before: Cell, line: Line, run: Run) -> Bool {
  @name == before.name
    and if run.first == run.end {
      @pieces == before.pieces
    } else {
      @pieces.last() is some(piece)
        and piece.is_of(line, run)
        and @pieces == before.pieces + [piece]
    }
}

// Whether each cell has the runs that `placed[first..end]` have in its column.
spec fn Row.is_made_of(
  self,
  placed: [PlacedLine],
  first: Int,
  end: Int,
  columns: [Column],
) -> Bool {
  0 <= first <= end <= placed.size
    and @cells.size == columns.size
    and every column, cell in @cells {
      cell.name == columns[column].name
        and (every index in first..end {
          not (placed[index].fills(column) and cell.pieces.is_empty())
        })
        and every piece in cell.pieces {
          any index in first..end { gives(placed[index], piece, column) }
        }
    }
}

spec fn gives(placed: PlacedLine, piece: Piece, column: Int) -> Bool {
  placed.reading.runs.get(column) is some(run) and piece.is_of(placed.line, run)
}

// Whether a row that ends before `placed[end]` is flagged as its line at `index` calls for. Only a
// line that spills onto the next, as in df, may be uncertain in a row that's not.
spec fn carries_flag(
  fit: Fit,
  placed: [PlacedLine],
  index: Int,
  end: Int,
  columns: [Column],
) -> Bool {
  0 <= index < end <= placed.size and match fit {
    :aligned => placed[index].reading.fit == :aligned
    :overflowed => placed[index].reading.fit != :uncertain
      or (index + 1 < end and spills_onto(placed[index], placed[index + 1], columns))
    :uncertain => true
  }
}

proof fn sound_lines_make_a_sound_row(
  text: Str,
  row: Row,
  placed: [PlacedLine],
  first: Int,
  end: Int,
  columns: [Column],
) {
  require row.is_made_of(placed, first, end, columns)
  require every each in placed { each.is_sound(text, columns) }
  require every index in first..end { carries_flag(row.fit, placed, index, end, columns) }
  claim row.is_read_by(text, columns)

  prove every column, cell in row.cells {
    every piece in cell.pieces {
      every index in first..end {
        if row.fit != :uncertain and gives(placed[index], piece, column) {
          placed[index].line.has_byte(piece.first_byte)
            and piece.bears_out(row, placed[index].line, columns, column)
        }
      }
    }
  }
}

proof fn one_run_has_each_byte(text: Str, line: Line, runs: [Run], at: Int) {
  require line.is_in(text) and share_out(runs, line.words.size) and is_visible(text, at)
  claim runs.count(run => run.has_byte(line, at)) == if line.has_byte(at) { 1 } else { 0 }

  prove line.has_byte(at) == any run in runs { run.has_byte(line, at) }

  if runs.find_where(run => run.has_byte(line, at)) is some(found) {
    prove every index, run in runs { run.has_byte(line, at) == (index == found) }
  }
}
