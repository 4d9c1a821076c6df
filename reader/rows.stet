// Builds rows of named cells from the lines of a table's body.

part row_rules, row_lemmas

import ./cells { Fit, Run, read_line, share_out }
import ./columns { Column, are_in_order, belongs_in, is_laid_out, stands_in }
import ./lines { Line, Span, lines_with }
import ./source { is_line_ending, is_visible, line_number_at, position_at }
import ./wrapping { PlacedLine, Wrapping, fit_if_continued, may_be_cut, spills_onto }

// The part of a cell that's on one line. Lines count from 1. `span` is its place on the screen, and
// `first_byte..end_byte` is its place in the whole text.
pub data Piece { line: Int, span: Span, first_byte: Int, end_byte: Int }

// A cell's text is its pieces, with a space between each two. An empty cell has none.
pub data Cell { name: Text, text: Text, pieces: List<Piece> }

// A row has a cell for every column, in order, with just what's printed there. `line` is the line
// that it starts on. `filled` is empty unless some value was filled down. Then it has, for each
// column, the cell further up that fills it, if any.
pub data Row { line: Int, cells: List<Cell>, fit: Fit, filled: List<Frozen<Cell>?> = [] }

fn Row.column_of(self, name: Str) -> Int? { @cells.find_where(cell => cell.name == name) }

internal fn Row.prints(self, column: Int) -> Bool { not @cells[column].pieces.is_empty() }

// Returns the cell further up that fills a column, if any.
internal fn Row.source(self, column: Int) -> read Frozen<Cell>? { try @filled.get(column) }

// Returns the cell in the named column, or none if the table has no such column. For a value that
// was filled down, it's the cell further up where that's printed.
pub fn Row.cell(self, name: Str) -> read Cell? {
  from self

  column = try @column_of(name)
  if @source(column) is some(above) { above.value } else { @cells[column] }
}

// Whether the value in the named column was filled down.
pub fn Row.is_filled(self, name: Str) -> Bool {
  @column_of(name) is some(column) and @source(column) is not none
}

// Returns the text in the named column, printed or filled, or none if the table has no such column.
pub fn Row.get(self, name: Str) -> Str? {
  from self

  (try @cell(name)).text
}

// Returns where a row's first word starts in the whole text. That tells apart two rows that have
// one line number, as they do with a form feed between them.
internal fn Row.first_byte(self) -> Int {
  var first = Int.max_value()
  for cell in @cells {
    if cell.pieces.first() is some(piece) { first = min(first, piece.first_byte) }
  }

  first
}

// A row fits only as well as the worst of its lines.
fn Row.lower_fit(edit self, fit: Fit) {
  if @fit == :aligned or fit == :uncertain { @fit = fit }
}

fn Cell.add_piece(edit self, text: Str, piece: Piece) {
  proved require @is_in(text) and piece.is_in(text)
  claim @is_in(text) and @pieces == old @pieces + [piece] and @name == old @name

  if not @pieces.is_empty() { @text.add(" ") }
  @text.add(text[piece.first_byte..piece.end_byte])
  @pieces.push(piece)
}

internal fn piece_of(line: Line, run: Run) -> Piece? {
  (first, end) = try run.bytes(line)
  span = try run.span(line)
  Piece { line: line.number, span, first_byte: line.offset + first, end_byte: line.offset + end }
}

fn Row.add_line(edit self, text: Str, line: Line, runs: [Run]) {
  proved require @is_in(text) and line.is_in(text)
  proved require runs.size == @cells.size and share_out(runs, line.words.size)
  claim @is_in(text) and @cells.size == runs.size and @fit == old @fit and @line == old @line
  claim @filled == old @filled
  claim every column, cell in @cells { cell.adds_to((old self).cells[column], line, runs[column]) }
  claim every at in 0..text.size {
    if is_visible(text, at) {
      @uses(at) == (old self).uses(at) + if line.has_byte(at) { 1 } else { 0 }
    }
  }

  spec before = self
  for column, run in runs {
    invariant every index, cell in @cells {
      if index < column {
        cell.adds_to(before.cells[index], line, runs[index])
      } else {
        cell == before.cells[index]
      }
    }

    invariant every at in 0..text.size {
      @uses(at) == before.uses(at) + runs[..column].count(done => done.has_byte(line, at))
    }

    if piece_of(line, run) is some(piece) { @cells[column].add_piece(text, piece) }
  }

  prove every at in 0..text.size {
    if is_visible(text, at) {
      runs.count(run => run.has_byte(line, at)) == if line.has_byte(at) { 1 } else { 0 }
    }
  } by {
    one_run_has_each_byte(text, line, runs, at)
  }
}

// Reads the row that starts with `placed[first]`. Returns it, and the index of the line after it.
fn read_row(
  text: Str,
  placed: [PlacedLine],
  first: Int,
  columns: [Column],
  wrapping: Wrapping,
) -> (Row, Int) {
  proved require 0 <= first < placed.size and are_in_order(columns)
  proved require every each in placed { each.is_sound(text, columns) }
  claim first < result.1 <= placed.size and result.0.line == placed[first].line.number
  claim result.0.is_in(text) and result.0.is_read_by(text, columns) and result.0.filled.is_empty()
  claim every at in 0..text.size {
    if is_visible(text, at) {
      result.0.uses(at) == placed[first..result.1].count(each => each.line.has_byte(at))
    }
  }

  // A row fits no better than any of its lines, and is only flagged for a reason.
  claim every index in first..result.1 {
    carries_flag(result.0.fit, placed, index, result.1, columns)
  }

  claim wrapping == :infer
    or result.0.fit == :aligned
    or any index in first..result.1 { placed[index].reading.fit == result.0.fit }
  claim if result.1 == first + 1 { result.0.fit == placed[first].reading.fit }
  claim if wrapping == :one_line_rows { result.1 == first + 1 }
  claim if wrapping == :infer {
    every index in first + 1..result.1 { not placed[index].fills(0) }
  }

  cells = columns.map(column => Cell { name: column.name, text: "", pieces: [] })
  var row = Row { line: placed[first].line.number, cells, fit: :aligned }, next = first
  loop {
    invariant row.is_made_of(placed, first, next, columns)
    invariant every index in first..next { carries_flag(row.fit, placed, index, next + 1, columns) }

    invariant every at in 0..text.size {
      if is_visible(text, at) {
        row.uses(at) == placed[first..next].count(each => each.line.has_byte(at))
      }
    }

    above = placed[next]
    row.add_line(text, above.line, above.reading.runs)
    next += 1
    prove row.is_made_of(placed, first, next, columns)

    continued = fit_if_continued(row.cells, placed, next, columns, wrapping)
    row.lower_fit(continued else above.reading.fit)
    if continued is none { break }
  }

  proof sound_lines_make_a_sound_row(text, row, placed, first, next, columns)
  (row, next)
}

// Reads lines that have no break between them, so that any of them may carry on the one before.
// A suspect is flagged, and so are both parts of a row that it may have cut in two.
// `is_under_doubt` says whether the line before the first was uncertain.
pub fn read_rows(
  text: Str,
  lines: [read Line],
  columns: [Column],
  wrapping: Wrapping,
  is_under_doubt: Bool,
  is_suspect: fn(Line) -> Bool,
) -> List<Row> {
  proved require are_in_order(columns) and every line in lines { line.is_in(text) }
  claim every row in result { row.is_in(text) and row.is_read_by(text, columns) }
  claim every at in 0..text.size {
    if is_visible(text, at) { uses_in(result, at) == lines_with(lines, at) }
  }

  claim result.size <= lines.size and are_unfilled(result)

  placed = lines.map(line => PlacedLine {
    line,
    reading: read_line(line, columns),
    is_suspect: is_suspect(line),
  })

  var rows = List<Row>(), next = 0, follows_cut = false
  while next < placed.size {
    invariant every at in 0..text.size {
      if is_visible(text, at) {
        uses_in(rows, at) == placed[..next].count(each => each.line.has_byte(at))
      }
    }

    (row, end) = read_row(text, placed, next, columns, wrapping)
    is_cut = may_be_cut(row.cells, placed, end, columns, wrapping)

    // A wrong guess at the line above may be all that kept this one from carrying it on.
    follows_doubt = if next == 0 {
      is_under_doubt
    } else {
      placed[next - 1].reading.fit == :uncertain
    }

    is_loose_end = follows_doubt and placed[next].may_be_wrapped(columns, wrapping)
    is_doubtful = placed[next].is_suspect or is_cut or follows_cut or is_loose_end
    rows.push(if is_doubtful { Row { ..row, fit: :uncertain } } else { row })
    follows_cut = is_cut or (follows_cut and placed[next].is_suspect)
    next = end
  }

  rows
}
