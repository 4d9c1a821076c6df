// Works out which column each word belongs to, in a line where some value didn't fit.
//
// A value that's too wide pushes the later ones to the right. printf pushes them all by the same
// amount, while ps lets later padding take up the excess. So a reading is *plausible* if each value
// is somewhere from its usual place to as far as it could have been pushed, has no wide gap inside
// it but its column's usual padding, and is a number where numbers belong. The search goes word by
// word, and keeps the few best readings so far. Its costs only choose the best guess: a guess
// counts as certain when no other reading is plausible.

import ./columns { Column, Value, is_inside }
import ./lines { Line }

// The search follows at most this many readings. If it has to drop a plausible one, it's unsure.
const beam_width = 32

// An extent may take in a value that overflowed slightly, which makes a push look this much
// smaller.
const push_tolerance = 2

const unusual_cost = 2  // For something that's plausible, but not what the column usually has.
const implausible_cost = 8
const hopeless_cost = 40  // An implausible reading is dropped once it's this far behind the best.

// `owners` has the column of each word.
pub data Guess { owners: List<Int>, is_certain: Bool }

// A reading of the words so far, whose last cell may still grow.
type Attempt {
  column: Int = -1,
  first_word: Int = 0,
  shift: Int = 0,  // How far the latest value that lined up was from its usual place.
  push: Int = 0,   // The furthest that earlier values could have pushed this one.
  cost: Int = 0,
  is_plausible: Bool = true,
  parent: Int = 0,  // Which of the previous word's attempts this one continues.
}

fn Attempt.rule_out(edit self, distance: Int = 0) {
  @is_plausible = false
  @cost += implausible_cost + min(distance, hopeless_cost)
}

fn Attempt.reach(self) -> Int {
  if @push > 0 { @push + push_tolerance } else { 0 }
}

fn Attempt.judge_position(edit self, column: Column, value: Value) {
  if not column.has_place_for(value) {
    span = value.span
    distance = max(column.extent.start - span.end, span.start - column.extent.end - @reach())
    if distance >= 0 { @rule_out(distance) }
    return
  }

  displacement = column.shift_of(value, @push)
  if displacement < 0 {
    @rule_out(-displacement)
  } else if displacement > @reach() and not column.is_overfilled_by(value, @reach()) {
    @rule_out(displacement - @reach())
  } else if displacement != @shift {
    @cost += 1
  }

  // Where most values keep to an edge, a longer or shorter tail than theirs is the exception.
  if column.has_edge() and displacement != column.displacement(value.span) { @cost += unusual_cost }

  @shift = max(displacement, 0)
  @push = @shift
}

// Ends the last cell before the given word. A value that's aligned left was judged when it began.
fn Attempt.end_cell(edit self, line: Line, columns: [Column], end_word: Int) {
  if @column < 0 { return }
  column = columns[@column]
  value = Value.of(line, @first_word, end_word)
  if column.alignment != :left { @judge_position(column, value) }
  @push = max(@push, value.span.end - column.extent.end)
}

// Leaves every column empty between the last cell and the given column.
fn Attempt.skip_to(edit self, column: Int) {
  @cost += unusual_cost * (column - @column - 1)
  @column = column
}

fn Attempt.begin_cell(edit self, line: Line, columns: [Column], word: Int, index: Int) {
  @skip_to(index)
  @first_word = word

  column = columns[index]
  if column.alignment == :left { @judge_position(column, Value.of(line, word, word + 1)) }
  if column.content == :numbers and not line.is_number(word) { @rule_out() }
}

fn Attempt.extend_cell(edit self, line: Line, columns: [Column], word: Int) {
  if not columns[@column].may_run_on(line, word, @reach()) {
    value = line.words[@first_word].span.union(line.words[word].span)
    @rule_out(if is_inside(value, columns, @column) { 0 } else { implausible_cost })
  }

  if word > @first_word + 1 { return }
  match columns[@column].content {
    :numbers => @rule_out()
    :words => @cost += unusual_cost
    :phrases | :empty => {}
  }
}

type Search {
  attempts: List<Attempt>,
  is_roomy: Bool,  // No two columns come within one space of each other.
  has_dropped_plausible: Bool = false,
}

// Tries a word in each attempt's last cell, and as the start of each column that's near enough.
fn Search.add_word(edit self, line: Line, columns: [Column], word: Int) {
  span = line.words[word].span
  var next = List<Attempt>()
  for parent, attempt in @attempts {
    if attempt.column >= 0 {
      var extended = Attempt { ..attempt, parent }
      extended.extend_cell(line, columns, word)
      next.push(extended)
    }

    var ended = Attempt { ..attempt, parent }
    ended.end_cell(line, columns, word)
    passed = columns.partition_point(column => column.extent.end + ended.reach() <= span.start)
    reached = columns.partition_point(column => column.extent.start < span.end)
    first = max(ended.column + 1, passed - 1)
    end = min(max(first, reached) + 1, columns.size)
    if end > first + beam_width { @has_dropped_plausible = true }

    for column in first..min(end, first + beam_width) {
      var begun = copy ended
      begun.begin_cell(line, columns, word, column)
      if @is_roomy and line.is_tight_before(word) and columns[column].content != :numbers {
        begun.cost += unusual_cost
      }

      next.push(begun)
    }
  }

  @keep_best(next)
}

fn Search.keep_best(edit self, take attempts: List<Attempt>) {
  lowest = attempts.min_by(attempt => attempt.cost)?.cost else panic("a word can go somewhere")
  attempts.retain(attempt => attempt.is_plausible or attempt.cost < lowest + hopeless_cost)
  attempts.sort_by(attempt => (not attempt.is_plausible, attempt.cost))
  if attempts.get(beam_width)?.is_plausible == true { @has_dropped_plausible = true }
  attempts.truncate(beam_width)
  @attempts = attempts
}

// There has to be at least one column.
pub fn guess_owners(line: Line, columns: [Column]) -> Guess {
  is_roomy = every index in 1..columns.size {
    columns[index].extent.start > columns[index - 1].extent.end + 1
  }

  var search = Search { attempts: [Attempt {}], is_roomy }, history = List<List<Attempt>>()
  for word in 0..line.words.size {
    search.add_word(line, columns, word)
    history.push(search.attempts)
  }

  for edit attempt in search.attempts {
    attempt.end_cell(line, columns, line.words.size)
    attempt.skip_to(columns.size)
  }

  var best = search.attempts.find_min_by(attempt => attempt.cost) else panic("one is always kept")
  is_certain = search.attempts[best].is_plausible
    and search.attempts.count(attempt => attempt.is_plausible) == 1
    and not search.has_dropped_plausible

  var owners = List.filled(line.words.size, 0)
  for word, attempts in reverse history {
    owners[word] = attempts[best].column
    best = attempts[best].parent
  }

  Guess { owners, is_certain }
}
