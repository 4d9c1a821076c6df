// Steps from what holds for each line to what holds for a row.

part of rows

spec fn Piece.is_of(self, line: Line, run: Run) -> Bool {
  0 <= run.first < run.end <= line.words.size
    and @first_byte == line.offset + line.head_of(run.first).first_byte
    and @end_byte == line.offset + line.words[run.end - 1].end_byte
}

// Whether a cell is an earlier one with a run's words added.
spec fn Cell.adds_to(self, before: Cell, line: Line, run: Run) -> Bool {
  @name == before.name
    and if run.first == run.end {
      @pieces == before.pieces
    } else {
      @pieces.last() is some(piece)
        and piece.is_of(line, run)
        and @pieces == before.pieces + [piece]
    }
}

// Whether each cell has the runs that `placed[first..end]` have in its column.
spec fn Row.is_made_of(
  self,
  placed: [PlacedLine],
  first: Int,
  end: Int,
  columns: [Column],
) -> Bool {
  0 <= first <= end <= placed.size
    and @cells.size == columns.size
    and every column, cell in @cells {
      cell.name == columns[column].name
        and (every index in first..end {
          not (placed[index].fills(column) and cell.pieces.is_empty())
        })
        and every piece in cell.pieces {
          any index in first..end { gives(placed[index], piece, column) }
        }
    }
}

spec fn gives(placed: PlacedLine, piece: Piece, column: Int) -> Bool {
  placed.reading.runs.get(column) is some(run) and piece.is_of(placed.line, run)
}

proof fn sound_lines_make_a_sound_row(
  text: Str,
  row: Row,
  placed: [PlacedLine],
  first: Int,
  end: Int,
  columns: [Column],
) {
  require row.is_made_of(placed, first, end, columns)
  require every each in placed { each.is_sound(text, columns) }
  require every index in first..end { carries_flag(row.fit, placed, index, end, columns) }
  claim row.is_read_by(text, columns)

  prove every column, cell in row.cells {
    every piece in cell.pieces {
      every index in first..end {
        if row.fit != :uncertain and gives(placed[index], piece, column) {
          placed[index].line.has_byte(piece.first_byte)
            and piece.bears_out(row, placed[index].line, columns, column)
        }
      }
    }
  }
}

proof fn one_run_has_each_byte(text: Str, line: Line, runs: [Run], at: Int) {
  require line.is_in(text) and share_out(runs, line.words.size) and is_visible(text, at)
  claim runs.count(run => run.has_byte(line, at)) == if line.has_byte(at) { 1 } else { 0 }

  prove line.has_byte(at) == any run in runs { run.has_byte(line, at) }
}
