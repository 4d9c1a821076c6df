// What the claims in rows.stet promise about a row.

part of rows

// Whether a piece is whole words on one line of the text, and says rightly where they are.
pub spec fn Piece.is_in(self, text: Str) -> Bool {
  0 <= @first_byte < @end_byte <= text.size
    and is_visible(text, @first_byte)
    and not is_visible(text, @first_byte - 1)
    and is_visible(text, @end_byte - 1)
    and not is_visible(text, @end_byte)
    and (every at in @first_byte..@end_byte { not is_line_ending(text[at]) })
    and @line == line_number_at(text, @first_byte)
    and @span.start == position_at(text, @first_byte)
    and @span.end == position_at(text, @end_byte)
}

// What the text has at some pieces, with a space between each two.
spec fn text_at(text: Str, pieces: [Piece]) -> [u8] {
  last = pieces.last() else return []
  if not (0 <= last.first_byte <= last.end_byte <= text.size) { return [] }
  words = text.bytes[last.first_byte..last.end_byte]
  if pieces.size == 1 { words } else { text_at(text, pieces[..pieces.size - 1]) + [' '] + words }
}

pub spec fn Cell.is_in(self, text: Str) -> Bool {
  @text.bytes == text_at(text, @pieces) and every piece in @pieces { piece.is_in(text) }
}

pub spec fn Row.is_in(self, text: Str) -> Bool {
  every cell in @cells { cell.is_in(text) }
}

// How many pieces have the text's byte at `at`.
pub spec fn Cell.uses(self, at: Int) -> Int {
  @pieces.count(piece => piece.first_byte <= at < piece.end_byte)
}

pub spec fn Row.uses(self, at: Int) -> Int { @cells.sum(cell => cell.uses(at)) }

pub spec fn uses_in(rows: [Row], at: Int) -> Int { rows.sum(row => row.uses(at)) }

pub spec fn are_unfilled(rows: [Row]) -> Bool {
  every row in rows { row.filled.is_empty() }
}

// Whether some rows differ from others only in what's filled, and in being uncertain.
pub spec fn are_printed_alike(rows: [Row], others: [Row]) -> Bool {
  rows.size == others.size and every index, row in rows {
    row.line == others[index].line
      and row.cells == others[index].cells
      and (row.fit == others[index].fit or row.fit == :uncertain)
  }
}

// Whether a piece on this line, in the cell of this column, bears out its row's fit.
spec fn Piece.bears_out(self, row: Row, line: Line, columns: [Column], column: Int) -> Bool {
  line.has_only_spaces_after_signs()
    and (every word in line.words {
      if @first_byte <= line.offset + word.first_byte < @end_byte {
        (row.fit != :aligned or belongs_in(line, word, columns, column))
          and (not is_laid_out(line, columns) or stands_in(line, word, columns, column))
      }
    })
    and (every index in 1..line.words.size {
      if @first_byte < line.offset + line.head_of(index).first_byte < @end_byte {
        not line.is_far_before(index, is_free_text: column == columns.size - 1)
      }
    })
    and every index in 0..min(row.cells.size, columns.size) {
      not row.cells[index].pieces.is_empty() or line.is_clear_of(columns[index].extent)
    }
}

// Whether a row has a cell named for each column, and its fit can be trusted. In an aligned row,
// each word fits its cell's column. Unless the row is uncertain, no line has text over an empty
// cell, no piece has words that are far apart, and a line whose words all stand in columns has each
// of them in that column's cell.
pub spec fn Row.is_read_by(self, text: Str, columns: [Column]) -> Bool {
  opaque

  @cells.size == columns.size and every column, cell in @cells {
    cell.name == columns[column].name
      and (@fit == :uncertain or every piece in cell.pieces {
        any line: Line {
          line.is_in(text)
            and line.has_byte(piece.first_byte)
            and piece.bears_out(self, line, columns, column)
        }
      })
  }
}

// Whether a row that ends before `placed[end]` is flagged as its line at `index` calls for. Only a
// line that spills onto the next, as in df, may be uncertain in a row that's not.
spec fn carries_flag(
  fit: Fit,
  placed: [PlacedLine],
  index: Int,
  end: Int,
  columns: [Column],
) -> Bool {
  0 <= index < end <= placed.size and match fit {
    :aligned => placed[index].reading.fit == :aligned
    :overflowed => placed[index].reading.fit != :uncertain
      or (index + 1 < end and spills_onto(placed[index], placed[index + 1], columns))
    :uncertain => true
  }
}
