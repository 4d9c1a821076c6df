// The rules of NOTES.md, stated for any line and any columns, or any rows that were filled down.
// This file is only here for its proofs. The other rules about whole rows and tables are in
// reader/rows.stet and spacetable.stet.

import ./reader/cells { Run, deal_by_position, may_merge_values, read_line }
import ./reader/columns {
  Column, are_in_order, belongs_in, later_columns_are_further_right, stands_in,
}
import ./reader/filling { are_filled_from_above }
import ./reader/lines { Line, is_gap }
import ./reader/rows { Row }

spec fn has_byte(run: Run, line: Line, at: Int) -> Bool {
  run.bytes(line) is some((first, end)) and first <= at < end
}

pub proof fn every_visible_byte_is_in_a_cell(line: Line, columns: [Column], at: Int) {
  require not columns.is_empty() and not is_gap(line.text, at)
  claim if read_line(line, columns) returns reading {
    any run in reading.runs { has_byte(run, line, at) }
  }

  prove any index, word in line.words { line.head_of(index).first_byte <= at < word.end_byte }
  prove every j in 0..line.words.size {
    every i in 0..=j { line.head_of(i).first_byte <= line.head_of(j).first_byte }
  }
}

pub proof fn a_joined_sign_is_in_its_amounts_cell(
  line: Line,
  columns: [Column],
  column: Int,
  word: Int,
) {
  require 0 <= column < columns.size
  claim if read_line(line, columns) returns reading {
    run = reading.runs[column]
    if run.first <= word < run.end and line.sign_of(word) is some(sign) {
      has_byte(run, line, sign.first_byte) and has_byte(run, line, line.words[word].first_byte)
    }
  }
}

pub proof fn no_byte_is_in_two_cells(line: Line, columns: [Column], at: Int, a: Int, b: Int) {
  require 0 <= a < b < columns.size
  claim if read_line(line, columns) returns reading {
    not (has_byte(reading.runs[a], line, at) and has_byte(reading.runs[b], line, at))
  }
}

pub proof fn no_word_is_cut(line: Line, columns: [Column], column: Int) {
  require 0 <= column < columns.size
  claim if read_line(line, columns) returns reading {
    if reading.runs[column].bytes(line) is some((first, end)) {
      is_gap(line.text, first - 1) and is_gap(line.text, end)
    }
  }
}

// `homes` has the column that each word belongs in. However many columns have no word, each word
// goes to its own, and the line is only flagged for a tab or a wide gap inside a cell. Only a
// single space between two columns can cast any other doubt.
pub proof fn empty_cells_shift_nothing(line: Line, columns: [Column], homes: [Int]) {
  require not columns.is_empty() and are_in_order(columns) and homes.size == line.words.size
  require every index, word in line.words {
    0 <= homes[index] < columns.size and belongs_in(line, word, columns, homes[index])
  }

  require every index in 1..homes.size {
    homes[index] == homes[index - 1]
      or line.words[index].span.start != line.words[index - 1].span.end + 1
  }

  claim if read_line(line, columns) returns reading {
    is_merged = may_merge_values(line, reading.runs, columns, is_pushed: false)
    reading.fit == (if is_merged { :uncertain } else { :aligned })
      and every index, home in homes { reading.runs[home].first <= index < reading.runs[home].end }
  }

  // Dealing by position sends each word home, so no cell starts one space after another.
  later_columns_are_further_right(columns)
  spec runs = deal_by_position(line.words, columns)
  prove every index, home in homes { runs[home].first <= index < runs[home].end }
}

// The same goes for a line whose amounts may have too many digits, except that it needn't be
// aligned.
pub proof fn long_amounts_shift_nothing_unflagged(line: Line, columns: [Column], homes: [Int]) {
  require not columns.is_empty() and are_in_order(columns) and homes.size == line.words.size
  require every index, word in line.words {
    0 <= homes[index] < columns.size and stands_in(line, word, columns, homes[index])
  }

  require every index in 1..homes.size {
    homes[index] == homes[index - 1]
      or line.words[index].span.start != line.words[index - 1].span.end + 1
  }

  claim if read_line(line, columns) returns reading {
    reading.fit == :uncertain
      or every index, home in homes { reading.runs[home].first <= index < reading.runs[home].end }
  }

  spec runs = deal_by_position(line.words, columns)
  prove every index, home in homes { runs[home].first <= index < runs[home].end }
}

pub proof fn aligned_words_belong_in_their_columns(
  line: Line,
  columns: [Column],
  column: Int,
  word: Int,
) {
  require 0 <= column < columns.size and 0 <= word < line.words.size
  claim if read_line(line, columns) returns reading {
    if reading.fit == :aligned and reading.runs[column].first <= word < reading.runs[column].end {
      belongs_in(line, line.words[word], columns, column)
    }
  }
}

pub proof fn text_over_an_empty_cell_is_flagged(
  line: Line,
  columns: [Column],
  column: Int,
  word: Int,
) {
  require are_in_order(columns) and 0 <= column < columns.size and 0 <= word < line.words.size
  require line.words[word].span.start < columns[column].extent.end
  require line.words[word].span.end > columns[column].extent.start
  claim if read_line(line, columns) returns reading {
    reading.runs[column].first < reading.runs[column].end or reading.fit == :uncertain
  }
}

// What a caller gets by asking for a column by name is the row's own cell, unless that's empty and
// the row says that it's filled. Then it's a cell that an earlier row prints in the same column.
// Unless the row is uncertain, that earlier one isn't.
pub proof fn a_value_is_its_own_or_printed_above(rows: [Row], index: Int, column: Int) {
  require are_filled_from_above(rows) and 0 <= index < rows.size
  require 0 <= column < rows[index].cells.size

  spec row = rows[index]
  spec own = row.cells[column]

  require every left in 0..column { row.cells[left].name != own.name }

  claim row.cell(own.name) is some(cell)
    and row.get(own.name) == cell.text
    and if row.is_filled(own.name) {
      own.pieces.is_empty() and not cell.pieces.is_empty() and any earlier in 0..index {
        rows[earlier].cells.get(column) == cell
          and (row.fit == :uncertain or rows[earlier].fit != :uncertain)
      }
    } else {
      cell == own
    }
}
