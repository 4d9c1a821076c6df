// Shares out the words of one line among the columns.

import ./columns { Column, is_inside }
import ./lines { Line, Span, Word }
import ./overflow { guess_owners }

// How well a line agreed with the columns:
// - aligned: every word is inside its own column.
// - overflowed: some value isn't, but there's only one plausible way to read the line.
// - uncertain: the cells are a best guess.
pub type Fit = aligned | overflowed | uncertain

// The words of a line that one cell gets, from index `first` up to but not including `end`.
pub data Run { first: Int, end: Int }

// One way to read a line. It has a run for each column, which is empty for an empty cell.
pub data Reading { runs: List<Run>, fit: Fit }

pub fn Run.size(self) -> Int { @end - @first }

// Returns the positions that these words take up, or none if the cell is empty.
pub fn Run.span(self, words: [Word]) -> Span? {
  if @size() == 0 { return none }
  Span { start: words[@first].span.start, end: words[@end - 1].span.end }
}

// Deals out the words in order. Each column takes words for as long as `belongs` accepts their
// indexes, and the last takes the rest, so no choice of `belongs` can drop or repeat a word.
pub fn deal(word_count: Int, column_count: Int, belongs: fn(Int, Int) -> Bool) -> List<Run> {
  var runs = List<Run>(), next = 0
  for column in 0..column_count {
    first = next
    while next < word_count and (column == column_count - 1 or belongs(next, column)) { next += 1 }
    runs.push(Run { first, end: next })
  }

  runs
}

fn are_all_inside(words: [Word], runs: [Run], columns: [Column]) -> Bool {
  for column, run in runs {
    for word in words[run.first..run.end] {
      if not is_inside(word.span, columns, column) { return false }
    }
  }

  true
}

// Whether a cell's value has moved off its column's edge, or has taken in a later value.
pub fn is_out_of_line(line: Line, run: Run, column: Column) -> Bool {
  value = run.span(line.words) else return false
  column.displacement(value) != 0
    or any word in run.first + 1..run.end { not line.is_tight_before(word) }
}

// Every word may be inside some column, and yet the space on a narrow channel may really be part of
// a value. This looks for signs of that, wherever text comes within one space of the next cell.
pub fn has_doubtful_split(line: Line, runs: [Run], columns: [Column]) -> Bool {
  var previous: Int? = none, may_be_pushed = false
  for index, run in runs {
    if run.size() == 0 { continue }
    if previous is some(left)
        and columns[left].content != :numbers
        and line.is_tight_before(run.first) {
      // If neither side has an edge there, any space nearby could be the channel.
      has_edge = columns[left].alignment == :right or columns[index].alignment != :right
      has_other_space = runs[left].size() + run.size() > 2
      if not has_edge and has_other_space and columns[index].content != :numbers { return true }
      may_be_pushed = true
    }

    if may_be_pushed and is_out_of_line(line, run, columns[index]) { return true }
    previous = index
  }

  false
}

// Text over an empty cell may be that cell's value, run together with its neighbor's.
fn covers_empty_cell(line: Line, runs: [Run], columns: [Column]) -> Bool {
  for index, run in runs {
    if run.size() == 0 and line.has_text_in(columns[index].extent) { return true }
  }

  false
}

// There has to be at least one column.
pub fn read_line(line: Line, columns: [Column]) -> Reading {
  words = line.words
  by_position = deal(words.size, columns.size, (word, column) => {
    words[word].span.start < columns[column + 1].extent.start
  })

  if are_all_inside(words, by_position, columns)
      and not has_doubtful_split(line, by_position, columns) {
    return Reading { runs: by_position, fit: :aligned }
  }

  guess = guess_owners(line, columns)
  runs = deal(words.size, columns.size, (word, column) => guess.owners[word] == column)
  is_certain = guess.is_certain and not covers_empty_cell(line, runs, columns)
  Reading { runs, fit: if is_certain { :overflowed } else { :uncertain } }
}
