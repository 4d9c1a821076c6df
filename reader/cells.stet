// Shares out the words of one line among the columns.

import ./columns {
  Column, Value, are_in_order, belongs_in, fits_in, is_laid_out, later_columns_are_further_right,
  stands_in, stays_in,
}
import ./lines { Line, Span, Word }
import ./overflow { guess_owners }

// How well a line agreed with the columns:
// - aligned: every word fits in its own column.
// - overflowed: some value doesn't, but there's only one plausible way to read the line.
// - uncertain: the cells are a best guess, or one of them may be two values.
pub type Fit = aligned | overflowed | uncertain

// The words of a line that one cell gets, from index `first` up to but not including `end`.
pub data Run { first: Int, end: Int }

// One way to read a line. It has a run for each column, which is empty for an empty cell.
pub data Reading { runs: List<Run>, fit: Fit }

pub fn Run.size(self) -> Int { @end - @first }

// Returns the positions that these words and their signs take up, or none if the cell is empty.
pub fn Run.span(self, line: Line) -> Span? {
  if @size() == 0 { return none }
  Span { start: line.head_of(@first).span.start, end: line.words[@end - 1].span.end }
}

pub fn Run.value(self, line: Line) -> Value? {
  if @size() == 0 { none } else { Value.of(line, @first, @end) }
}

// Returns where the cell's text starts and ends in its line, in bytes, or none if it's empty.
pub fn Run.bytes(self, line: Line) -> (Int, Int)? {
  if @size() == 0 { return none }
  (line.head_of(@first).first_byte, line.words[@end - 1].end_byte)
}

// Deals out the words in order. Each column takes words for as long as `belongs` accepts their
// indexes, and the last takes the rest, so no choice of `belongs` can drop or repeat a word.
pub fn deal(word_count: Int, column_count: Int, belongs: fn(Int, Int) -> Bool) -> List<Run> {
  require word_count >= 0 and column_count >= 1
  claim result.size == column_count and share_out(result, word_count)
  claim every column in 0..column_count - 1 {
    takes_what_belongs(result[column], column, word_count, belongs)
  }

  var runs = List<Run>(), next = 0
  for column in 0..column_count {
    invariant runs.size == column and 0 <= next <= word_count and share_out(runs, next)
    invariant column < column_count or next == word_count
    invariant every done in 0..min(column, column_count - 1) {
      takes_what_belongs(runs[done], done, word_count, belongs)
    }

    first = next
    while next < word_count and (column == column_count - 1 or belongs(next, column)) {
      invariant column == column_count - 1 or every word in first..next { belongs(word, column) }

      next += 1
    }

    runs.push(Run { first, end: next })
  }

  runs
}

// Gives each word to the first column that ends no earlier than it starts.
pub fn deal_by_position(words: [Word], columns: [Column]) -> List<Run> {
  require not columns.is_empty()
  claim are_by_position(words, result, columns)

  deal(words.size, columns.size, (word, column) => {
    words[word].span.start <= columns[column].extent.end
  })
}

fn all_fit(line: Line, runs: [Run], columns: [Column]) -> Bool {
  proved require runs.size == columns.size and share_out(runs, line.words.size)
  claim result == are_in_own_columns(line, runs, columns)

  every column, run in runs {
    every word in run.first..run.end { fits_in(line, line.words[word], columns, column) }
  }
}

pub fn has_wide_gap(line: Line, run: Run) -> Bool {
  any word in run.first + 1..run.end { not line.is_tight_before(word) }
}

// Whether a cell's value has moved off its column's edge or point, or has taken in a later value.
pub fn is_out_of_line(line: Line, run: Run, column: Column) -> Bool {
  value = run.value(line) else return false
  column.shift_of(value) != 0
    or any word in run.first + 1..run.end { not column.may_run_on(line, word) }
}

// Whether a cell has something other than an amount, in a column where only amounts line up.
fn is_stray(line: Line, run: Run, column: Column) -> Bool {
  column.point is not none
    and run.value(line) is some(value)
    and not value.is_nil
    and not column.has_place_for(value)
}

// Every word may be inside some column, and yet the space on a narrow channel may really be part of
// a value. This looks for signs of that, wherever text comes within one space of the next cell.
pub fn has_doubtful_split(line: Line, runs: [Run], columns: [Column]) -> Bool {
  claim if not has_tight_start(line, runs) { not result }

  var previous: Int? = none, may_be_pushed = false
  for index, run in runs {
    if run.size() == 0 { continue }
    if previous is some(left)
        and columns[left].content != :numbers
        and line.is_tight_before(run.first) {
      // If neither side has an edge there, any space nearby could be the channel.
      has_edge = columns[left].alignment == :right or columns[index].alignment != :right
      has_other_space = runs[left].size() + run.size() > 2
      if not has_edge and has_other_space and columns[index].content != :numbers { return true }
      may_be_pushed = true
    }

    if may_be_pushed
        and (is_out_of_line(line, run, columns[index]) or is_stray(line, run, columns[index])) {
      return true
    }

    previous = index
  }

  false
}

// Whether a line is aligned, and each of its values keeps to its column's edge or point.
pub fn fits_tidily(line: Line, columns: [Column]) -> Bool {
  runs = deal_by_position(line.words, columns)
  all_fit(line, runs, columns)
    and not has_doubtful_split(line, runs, columns)
    and every index, run in runs { not is_out_of_line(line, run, columns[index]) }
}

// Returns the words that could start the value in `next`, if none was pushed. Either value may be
// wider than any that was measured.
fn possible_starts(line: Line, column: Column, next: Column) -> List<Int> {
  words = line.words
  var starts = List<Int>(), at = words.partition_point(word => word.span.start <= column.extent.end)
  if at > 0 and words[at - 1].span.overlaps(next.extent) and next.alignment != :unknown {
    starts.push(at - 1)
  }

  while words.get(at) is some(word) and word.span.start <= next.extent.end {
    runs_on = at > 0 and column.may_run_on(line, at)
    if not runs_on and word.span.end > next.extent.start { break }

    // Anything lines up in a column with no values, so it gets no part of a phrase that sticks out.
    sticks_out = runs_on and words[at - 1].span.end > column.extent.end
    if next.content != :empty or not sticks_out { starts.push(at) }
    at += 1
  }

  starts + [at]
}

// Whether a line can be read with a value in every column, each of which is like that column's own.
pub fn looks_like_full_row(line: Line, columns: [Column]) -> Bool {
  var starts: List<Int> = [0]
  for index, column in columns {
    ends = if columns.get(index + 1) is some(next) {
      possible_starts(line, column, next)
    } else {
      [line.words.size]
    }

    starts = ends.filter(end => starts.any(first => column.could_have(line, first, end)))
  }

  not starts.is_empty()
}

// Whether each word could be just where it was printed, though some amount has too many digits.
pub fn may_be_unpushed(line: Line, columns: [Column]) -> Bool {
  require not columns.is_empty()
  claim if are_in_order(columns) and is_laid_out(line, columns) { result }

  runs = deal_by_position(line.words, columns)
  proof position_sends_words_home(line, runs, columns)
  not has_doubtful_split(line, runs, columns) and every column, run in runs {
    every word in run.first..run.end { stays_in(line, line.words[word], columns, column) }
  }
}

// Text over an empty cell may be that cell's value, run together with its neighbor's.
fn covers_empty_cell(line: Line, runs: [Run], columns: [Column]) -> Bool {
  claim if not result { leaves_empty_cells_clear(line.words, runs, columns) }

  for index, run in runs {
    if run.size() == 0 and line.has_text_in(columns[index].extent) { return true }
  }

  false
}

// A sign that ends one cell may have been pushed there from the start of the next, if that column's
// values have had their signs no further right.
fn may_strand_sign(line: Line, runs: [Run], columns: [Column]) -> Bool {
  any index, run in runs {
    run.size() > 0
      and run.first > 0
      and columns[index].signs.any(usual => usual <= line.words[run.first - 1].span.start)
      and line.is_leading_sign(run.first - 1)
  }
}

// Whether a tab comes before a word, or a run of spaces that isn't let off.
fn is_set_apart(line: Line, word: Int, column: Column, is_free_text: Bool, push: Int) -> Bool {
  claim result or not line.is_far_before(word, is_free_text)

  line.has_tab_before(word)
    or not (is_free_text or column.may_run_on(line, word, push) or line.ends_price(word))
}

// Whether some cell may be two values, since it has a tab between two words, or a run of spaces
// that isn't padding. The last cell may be free text, unless it follows an empty one. If the line
// `is_pushed`, its padding may be anywhere to the right of its place.
pub fn may_merge_values(line: Line, runs: [Run], columns: [Column], is_pushed: Bool) -> Bool {
  claim if result {
    line.has_tab_after_sign() or any run in runs { has_wide_gap(line, run) }
  } else {
    keeps_far_words_apart(line, runs)
  }

  if line.has_tab_after_sign() { return true }
  any index, run in runs {
    is_free_text = index == runs.size - 1 and (index == 0 or runs[index - 1].size() > 0)
    any word in run.first + 1..run.end {
      push = if is_pushed { line.words[word].span.start } else { 0 }
      not line.is_tight_before(word)
        and is_set_apart(line, word, columns[index], is_free_text, push)
    }
  }
}

pub fn read_line(line: Line, columns: [Column]) -> Reading {
  require not columns.is_empty()
  claim result.runs.size == columns.size and share_out(result.runs, line.words.size)
  claim if result.fit == :aligned { are_in_own_columns(line, result.runs, columns) }
  claim if result.fit == :overflowed { leaves_empty_cells_clear(line.words, result.runs, columns) }
  claim if are_in_order(columns) and result.fit != :uncertain {
    is_safe(line, result.runs, columns)
  }

  claim if result.fit != :uncertain { keeps_far_words_apart(line, result.runs) }

  words = line.words
  by_position = deal_by_position(words, columns)
  proof position_sends_words_home(line, by_position, columns)
  proof words_at_home_cover_no_other_cell(line, by_position, columns)
  if all_fit(line, by_position, columns) and not has_doubtful_split(line, by_position, columns) {
    is_merged = may_merge_values(line, by_position, columns, is_pushed: false)
    return Reading { runs: by_position, fit: if is_merged { :uncertain } else { :aligned } }
  }

  guess = guess_owners(line, columns)
  runs = deal(words.size, columns.size, (word, column) => guess.owners[word] == column)

  // An amount with too many digits may have pushed a later value right into another column, or that
  // value may have been printed there.
  has_rival = runs != by_position and may_be_unpushed(line, columns)
  is_certain = guess.is_certain
    and not has_rival
    and not covers_empty_cell(line, runs, columns)
    and not may_strand_sign(line, runs, columns)
    and not may_merge_values(line, runs, columns, is_pushed: true)
  Reading { runs, fit: if is_certain { :overflowed } else { :uncertain } }
}

// `at` counts from the start of the whole text.
pub spec fn Run.has_byte(self, line: Line, at: Int) -> Bool {
  0 <= @first < @end <= line.words.size
    and line.head_of(@first).first_byte <= at - line.offset < line.words[@end - 1].end_byte
}

// Whether the runs have each of so many words exactly once, in order.
pub spec fn share_out(runs: [Run], word_count: Int) -> Bool {
  (every run in runs { 0 <= run.first <= run.end <= word_count })
    and (every j in 0..runs.size {
      every i in 0..j { runs[i].end <= runs[j].first }
    })
    and every word in 0..word_count {
      any run in runs { run.first <= word < run.end }
    }
}

pub spec fn are_in_own_columns(line: Line, runs: [Run], columns: [Column]) -> Bool {
  every column in 0..min(runs.size, columns.size) {
    every index, word in line.words {
      if runs[column].first <= index < runs[column].end { belongs_in(line, word, columns, column) }
    }
  }
}

pub spec fn leaves_empty_cells_clear(words: [Word], runs: [Run], columns: [Column]) -> Bool {
  every column in 0..min(runs.size, columns.size) {
    if runs[column].first == runs[column].end {
      every word in words { not word.span.overlaps(columns[column].extent) }
    }
  }
}

spec fn takes_what_belongs(
  run: Run,
  column: Int,
  word_count: Int,
  belongs: fn(Int, Int) -> Bool,
) -> Bool {
  (every word in run.first..run.end { belongs(word, column) })
    and (run.end == word_count or not belongs(run.end, column))
}

// Whether some cell starts one space after the cell before it.
pub spec fn has_tight_start(line: Line, runs: [Run]) -> Bool {
  any run in runs {
    0 < run.first < line.words.size
      and run.first != run.end
      and line.words[run.first].span.start == line.words[run.first - 1].span.end + 1
  }
}

pub spec fn are_by_position(words: [Word], runs: [Run], columns: [Column]) -> Bool {
  runs.size == columns.size
    and share_out(runs, words.size)
    and every column in 0..columns.size - 1 {
      run = runs[column]
      limit = columns[column].extent.end
      (every word in run.first..run.end { words[word].span.start <= limit })
        and (run.end == words.size or words[run.end].span.start > limit)
    }
}

pub spec fn stand_in_own_columns(line: Line, runs: [Run], columns: [Column]) -> Bool {
  every column in 0..min(runs.size, columns.size) {
    every index, word in line.words {
      if runs[column].first <= index < runs[column].end { stands_in(line, word, columns, column) }
    }
  }
}

// What a reading has to do to go unflagged: it leaves no cell empty that has text over it, and if
// each word stands in a column, it moves none to another.
pub spec fn is_safe(line: Line, runs: [Run], columns: [Column]) -> Bool {
  leaves_empty_cells_clear(line.words, runs, columns)
    and (not is_laid_out(line, columns) or stand_in_own_columns(line, runs, columns))
}

// Whether no cell has two words that are far apart. The last may be free text, unless it follows an
// empty cell.
pub spec fn keeps_far_words_apart(line: Line, runs: [Run]) -> Bool {
  line.has_only_spaces_after_signs() and every column, run in runs {
    is_free_text =
      column == runs.size - 1 and (column == 0 or runs[column - 1].first != runs[column - 1].end)
    every word in 1..line.words.size {
      if run.first < word < run.end { not line.is_far_before(word, is_free_text) }
    }
  }
}

proof fn position_sends_words_home(line: Line, runs: [Run], columns: [Column]) {
  require are_by_position(line.words, runs, columns)
  claim if are_in_order(columns) and is_laid_out(line, columns) {
    stand_in_own_columns(line, runs, columns) and not has_tight_start(line, runs)
  }

  if are_in_order(columns) and is_laid_out(line, columns) {
    later_columns_are_further_right(columns)
    prove every index, word in line.words {
      every home in 0..columns.size {
        if stands_in(line, word, columns, home) { runs[home].first <= index < runs[home].end }
      }
    }
  }
}

proof fn words_at_home_cover_no_other_cell(line: Line, runs: [Run], columns: [Column]) {
  require runs.size == columns.size and share_out(runs, line.words.size)
  claim if are_in_order(columns) and are_in_own_columns(line, runs, columns) {
    leaves_empty_cells_clear(line.words, runs, columns)
  }

  if are_in_order(columns) { later_columns_are_further_right(columns) }
}
