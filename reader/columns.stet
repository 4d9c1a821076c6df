// What is known about a column, and how to tell whether a value sits properly in it.

import ./amounts { looks_like_number }
import ./lines { Line, Span, Word }

// A column is `unknown` if it has no values, or if most of them don't line up with each other.
pub type Alignment = left | right | center | unknown

// What a column's values are like. `numbers` covers any single word that starts like a number, such
// as -3.50, $12, 80% or 10:45. A column has `phrases` if any of its values has several words.
pub type Content = empty | numbers | words | phrases

pub data Column {
  name: Text,
  heading: Span,  // Where its name is printed.
  extent: Span,   // This covers the heading, and the values that didn't overflow.
  alignment: Alignment,
  edge: Int,  // Where the values end if they're aligned right, and otherwise where they start.
  content: Content,
  point: Int? = none,       // Where its amounts have their decimal point, or would, if they agree.
  slots: List<Span> = [],   // Where most values have a number after a word, as "Jan 15" has " 15".
  signs: List<Int> = [],    // Where its values start with a lone currency sign.
  is_absent: Bool = false,  // Whether it's unnamed, and these pages leave no room for it.
}

// Some words of a line that are taken as one value. It has a point only if it's one amount. A
// sign's dash for nil has no place to line up with, since it may be printed anywhere in its field.
pub data Value { span: Span, point: Int? = none, is_nil: Bool = false }

// A sign is only part of the span if there's no padding after it, as in "$ 4.50".
pub fn Value.of(line: Line, first: Int, end: Int) -> Value {
  word = line.words[first]
  head = line.head_of(first).span
  start = if head.end + 1 == word.span.start { head.start } else { word.span.start }
  span = Span { start, end: line.words[end - 1].span.end }
  if end > first + 1 { return Value { span } }
  point = line.point_of(word)
  Value { span, point, is_nil: point is none and line.sign_of(first) is not none }
}

// How far a value is to the right of where it should line up. It's 0 if there's no edge to go by.
pub fn Column.displacement(self, value: Span) -> Int {
  match @alignment {
    :left => value.start - @edge
    :right => value.end - @edge
    :center | :unknown => 0
  }
}

internal fn Column.has_edge(self) -> Bool { @alignment is :left | :right }

fn Column.past_point(self, value: Value) -> Int? { (try value.point) - (try @point) }

// Whether a value has an edge or a point to line up with.
internal fn Column.has_place_for(self, value: Value) -> Bool {
  (@has_edge() and not value.is_nil) or @past_point(value) is not none
}

// How far a value is to the right of its place. An amount goes by its point, unless it's on the
// edge, as a plain 0 under 4.50 may be. `push` is how far earlier values may have moved it.
internal fn Column.shift_of(self, value: Value, push: Int = 0) -> Int {
  if value.is_nil { return 0 }
  past_edge = @displacement(value.span)
  if @has_edge() and (past_edge == 0 or past_edge == push) { return past_edge }
  @past_point(value) else past_edge
}

// Whether a value is placed as this column's are. If it has none, the value has to be under it.
fn Column.is_in_line(self, value: Value) -> Bool {
  if @has_place_for(value) { return @shift_of(value) == 0 }
  span = value.span
  if @content == :empty or value.is_nil {
    return span.start <= @extent.end and @extent.start <= span.end
  }

  if @alignment == :unknown { return true }

  // A center is only known to half a position.
  [@heading, @extent].any(other => (span.start + span.end - other.start - other.end).abs() <= 1)
}

// Whether some words of a line are placed as this column's values are, and are a number if they all
// are.
internal fn Column.could_have(self, line: Line, first: Int, end: Int) -> Bool {
  is_number = end == first + 1 and line.is_number(first)
  first < end and (is_number or @content != :numbers) and @is_in_line(Value.of(line, first, end))
}

// Whether a value was too wide to line up, and so sticks out on the right.
internal fn Column.is_overfilled_by(self, value: Value, push: Int = 0) -> Bool {
  (@alignment == :right or @past_point(value) is not none)
    and value.span.start <= @extent.start + push
    and @shift_of(value) > 0
}

// Two spaces between a date and a time, and one for a missing digit. More would let a whole column
// of numbers pass for a part of the values before it.
const widest_padding = 3

// Returns the positions that a word and its padding take up, if it's a number that closely follows
// another word.
pub fn slot_of(line: Line, index: Int) -> Span? {
  word = line.words[index]
  start = line.words[index - 1].span.end
  is_close = word.span.start - start <= widest_padding
  if is_close and looks_like_number(line.text_of(word)) {
    Span { start, end: word.span.end }
  } else {
    none
  }
}

fn starts_sentence(line: Line, index: Int) -> Bool {
  before = line.words[index - 1]
  line.head_of(index).span.start == before.span.end + 2
    and line.text[before.end_byte - 1] is '.' | '?' | '!'
}

// Whether a word may follow the one before it in a value: after one space, after two that end a
// sentence, or padded to fill a slot, as in "Jan  5". `push` is how far earlier values may have
// moved it.
internal fn Column.may_run_on(self, line: Line, index: Int, push: Int = 0) -> Bool {
  if line.is_tight_before(index) or line.has_tight_sign(index) { return true }
  if @content == :phrases and starts_sentence(line, index) { return true }
  found = slot_of(line, index) else return false
  @slots.any(slot => {
    found.start - push <= slot.start <= found.start and slot.end == slot.start + found.width()
  })
}

// Whether a span lies inside a column. The outer columns reach to the ends of the line.
pub fn is_inside(span: Span, columns: [Column], index: Int) -> Bool {
  (index == 0 or columns[index].extent.start <= span.start)
    and (index == columns.size - 1 or span.end <= columns[index].extent.end)
}

// Whether a word is an amount with its point at a column's, that keeps clear of the other columns.
// It takes two spaces on the left, since after one it could be the end of a long value.
fn lines_up_in(line: Line, word: Word, columns: [Column], index: Int) -> Bool {
  columns[index].point is some(point)
    and word.span.start <= point
    and line.point_of(word) == point
    and (index == 0 or columns[index - 1].extent.end + 1 < word.span.start)
    and (index == columns.size - 1 or word.span.end < columns[index + 1].extent.start)
}

// Whether a word is an amount with more before its point than the column has room for. It may still
// be inside the extent, where other amounts have their tails.
fn is_too_long_for(line: Line, word: Word, column: Column) -> Bool {
  column.point is not none
    and word.span.start <= column.extent.start
    and line.point_of(word) is some(point)
    and column.is_overfilled_by(Value { span: word.span, point })
}

// Nothing is too long for the last column, since it reaches to the end of the line.
pub fn fits_in(line: Line, word: Word, columns: [Column], index: Int) -> Bool {
  claim result == belongs_in(line, word, columns, index)

  if not is_inside(word.span, columns, index) { return lines_up_in(line, word, columns, index) }
  index == columns.size - 1 or not is_too_long_for(line, word, columns[index])
}

// Whether a word would fit a column, if it didn't matter how many digits an amount has.
pub fn stays_in(line: Line, word: Word, columns: [Column], index: Int) -> Bool {
  claim result == stands_in(line, word, columns, index)

  is_inside(word.span, columns, index) or lines_up_in(line, word, columns, index)
}

// Returns the first of some names that no column has.
pub fn unknown_name(names: [Text], columns: [Column]) -> read Text? {
  from names

  names.first_where(name => not columns.any(column => column.name == name))
}

// Whether the columns run from left to right, with a channel between each two.
pub fn are_in_order(columns: [Column]) -> Bool {
  columns.all(
    column => 0 <= column.extent.start <= column.edge <= column.extent.end <= Size.largest()
  )
    and columns.all(column => column.point is not some(point) or 0 <= point <= column.extent.end)
    and every index in 1..columns.size {
      columns[index - 1].extent.end < columns[index].extent.start
    }
}

// Whether a word is within a column's extent. The outer columns reach to the ends of the line.
spec fn lies_in(word: Span, columns: [Column], index: Int) -> Bool {
  (index == 0 or columns[index].extent.start <= word.start)
    and (index == columns.size - 1 or word.end <= columns[index].extent.end)
}

// Whether a word is an amount at a column's point, that keeps clear of the columns beside it.
spec fn hangs_from_point(line: Line, word: Word, columns: [Column], index: Int) -> Bool {
  columns[index].point is some(point)
    and word.span.start <= point
    and line.point_of(word) == point
    and (index == 0 or word.span.start >= columns[index - 1].extent.end + 2)
    and (index == columns.size - 1 or word.span.end + 1 <= columns[index + 1].extent.start)
}

// Whether a word is an amount that starts at the very left of a column, and yet has its point past
// the column's and isn't on its edge.
spec fn has_too_many_digits(line: Line, word: Word, column: Column) -> Bool {
  column.point is some(usual)
    and line.point_of(word) is some(point)
    and word.span.start <= column.extent.start
    and point > usual
    and not (column.alignment == :left and word.span.start == column.edge)
    and not (column.alignment == :right and word.span.end == column.edge)
}

pub spec fn belongs_in(line: Line, word: Word, columns: [Column], index: Int) -> Bool {
  is_too_long = index < columns.size - 1 and has_too_many_digits(line, word, columns[index])
  (lies_in(word.span, columns, index) and not is_too_long)
    or hangs_from_point(line, word, columns, index)
}

pub spec fn stands_in(line: Line, word: Word, columns: [Column], index: Int) -> Bool {
  lies_in(word.span, columns, index) or hangs_from_point(line, word, columns, index)
}

// Whether each word of a line stands in some column, and no two in different columns are just one
// position apart.
pub spec fn is_laid_out(line: Line, columns: [Column]) -> Bool {
  every index, word in line.words {
    is_tight = index > 0 and word.span.start == line.words[index - 1].span.end + 1
    any home in 0..columns.size {
      stands_in(line, word, columns, home)
        and (not is_tight or stands_in(line, line.words[index - 1], columns, home))
    }
  }
}

pub proof fn later_columns_are_further_right(columns: [Column]) {
  require are_in_order(columns)
  claim every b in 0..columns.size {
    every a in 0..b { columns[a].extent.end < columns[b].extent.start }
  }

  if columns.size > 1 { later_columns_are_further_right(columns[..columns.size - 1]) }
}
