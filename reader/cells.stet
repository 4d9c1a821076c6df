// Shares out the words of one line among the columns.

import ./columns { Column, is_inside }
import ./lines { Line, Span, Word }

// How well a line agreed with the columns.
pub type Fit = aligned | uncertain

// The words of a line that one cell gets, from index `first` up to but not including `end`.
pub data Run { first: Int, end: Int }

// One way to read a line. It has a run for each column, which is empty for an empty cell.
pub data Reading { runs: List<Run>, fit: Fit }

pub fn Run.size(self) -> Int { @end - @first }

// Returns the positions that these words take up, or none if the cell is empty.
pub fn Run.span(self, words: [Word]) -> Span? {
  if @size() == 0 { return none }
  Span { start: words[@first].span.start, end: words[@end - 1].span.end }
}

// Deals out the words in order. Each column takes words for as long as `belongs` accepts their
// indexes, and the last takes the rest, so no choice of `belongs` can drop or repeat a word.
pub fn deal(word_count: Int, column_count: Int, belongs: fn(Int, Int) -> Bool) -> List<Run> {
  var runs = List<Run>(), next = 0
  for column in 0..column_count {
    first = next
    while next < word_count and (column == column_count - 1 or belongs(next, column)) { next += 1 }
    runs.push(Run { first, end: next })
  }

  runs
}

fn are_all_inside(words: [Word], runs: [Run], columns: [Column]) -> Bool {
  for column, run in runs {
    for word in words[run.first..run.end] {
      if not is_inside(word.span, columns, column) { return false }
    }
  }

  true
}

pub fn read_line(line: Line, columns: [Column]) -> Reading {
  words = line.words
  runs = deal(words.size, columns.size, (word, column) => {
    words[word].span.start < columns[column + 1].extent.start
  })

  Reading { runs, fit: if are_all_inside(words, runs, columns) { :aligned } else { :uncertain } }
}
