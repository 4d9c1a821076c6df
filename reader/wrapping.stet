// Decides whether a line carries on the row above it, or starts a row whose first cells are empty.

import unicode
import ./amounts { is_just_an_amount, is_quantity, most_amount_words }
import ./cells {
  Fit, Reading, are_in_own_columns, has_wide_gap, is_safe, keeps_far_words_apart, may_be_unpushed,
  read_line, share_out,
}
import ./columns { Column, are_in_order, fits_in, is_laid_out, unknown_name }
import ./lines { Line }
import ./rows { Cell }

// How to tell that a line carries on the row above:
// - infer: its first cell is blank, and its text looks wrapped.
// - one_line_rows: it never does.
// - when_blank: its cell in the named column is blank.
pub type Wrapping = infer | one_line_rows | when_blank(Text)

// A line, with its words shared out among the columns. A suspect may be a title or a page number.
pub data PlacedLine { line: read Line, reading: Reading, is_suspect: Bool }

fn PlacedLine.has_value(self, column: Int) -> Bool { @reading.runs[column].size() > 0 }

// Decides whether `placed[next]` carries on the row above it, which has these cells so far. If it
// does, returns the fit that the line above then gives that row. A suspect is a row of its own.
pub fn fit_if_continued(
  cells: [Cell],
  placed: [PlacedLine],
  next: Int,
  columns: [Column],
  wrapping: Wrapping,
) -> Fit? {
  proved require every each in placed { share_out(each.reading.runs, each.line.words.size) }

  above = placed[next - 1]
  below = try placed.get(next)
  if above.is_suspect or below.is_suspect { return none }
  fit_if_joined(cells, above, below, columns, wrapping)
}

// Whether a row only ended before `placed[end]` because a suspect has to be a row of its own.
pub fn may_be_cut(
  cells: [Cell],
  placed: [PlacedLine],
  end: Int,
  columns: [Column],
  wrapping: Wrapping,
) -> Bool {
  proved require every each in placed { share_out(each.reading.runs, each.line.words.size) }

  above = placed[end - 1]
  if end == placed.size or above.is_suspect == placed[end].is_suspect { return false }
  below = placed[end..].first_where(each => not each.is_suspect) else return false
  fit_if_joined(cells, above, below, columns, wrapping) is not none
}

// Whether a line could be inferred to carry on some row, whatever that row's cells are.
pub fn PlacedLine.may_be_wrapped(self, columns: [Column], wrapping: Wrapping) -> Bool {
  wrapping == :infer and every index, column in columns {
    not @has_value(index) or (index > 0 and column.content != :numbers)
  }
}

// These are all the rules for joining a line to a row whose last line is `above`, in their order.
// Returns the upper line's fit once they're joined, or none if they aren't.
fn fit_if_joined(
  cells: [Cell],
  above: PlacedLine,
  below: PlacedLine,
  columns: [Column],
  wrapping: Wrapping,
) -> Fit? {
  proved require share_out(above.reading.runs, above.line.words.size)
  proved require share_out(below.reading.runs, below.line.words.size)

  match wrapping {
    :infer => {
      if below.has_value(0) or adds_to_closed_cell(below, cells) { return none }
      fit_if_spilled(above, below, columns) else fit_if_wrapped(cells, above, below, columns)
    }
    :one_line_rows => none
    :when_blank(name) => {
      // The name was checked, so its column is only missing if it's absent, and then it's blank.
      key = columns.find_where(column => column.name == name)
      if key is some(index) and below.has_value(index) { none } else { above.reading.fit }
    }
  }
}

fn adds_to_closed_cell(below: PlacedLine, cells: [Cell]) -> Bool {
  any column, run in below.reading.runs {
    run.bytes(below.line) is some((first, end))
      and is_closed_to(cells[column], below.line.text[first..end])
  }
}

// Whether a value on a later line can't be a cell's wrapped end. Counting the pieces first saves
// reading a long cell again for each of its lines.
fn is_closed_to(cell: Cell, value: Str) -> Bool {
  cell.pieces.size <= most_amount_words
    and (is_just_an_amount(cell.text) or (is_quantity(cell.text) and is_quantity(value)))
}

// Recognizes the way that df wraps: a value is too long, so the rest of its row goes on the next
// line, in the usual columns. Returns the upper line's fit given that, or none if it isn't so.
fn fit_if_spilled(above: PlacedLine, below: PlacedLine, columns: [Column]) -> Fit? {
  proved require share_out(above.reading.runs, above.line.words.size)
  proved require share_out(below.reading.runs, below.line.words.size)
  claim result != :aligned
  claim if result == :overflowed and are_in_order(columns) { spills_onto(above, below, columns) }

  last = try above.reading.runs.find_last_where(run => run.size() > 0)
  resumed = try below.reading.runs.find_where(run => run.size() > 0)
  if resumed <= last { return none }

  run = above.reading.runs[last]
  word = above.line.words[run.end - 1]
  next = columns[last + 1]
  is_short = word.span.end <= columns[last].extent.end or fits_in(above.line, word, columns, last)

  // A value that comes within one space of the next column may be too long, or just fill its own.
  if is_short {
    return if word.span.end + 1 < next.extent.start { none } else { :uncertain }
  }

  // Text over a cell that neither line fills may be its value, and so may a word that's inside one.
  covers_empty_cell = any index, column in columns {
    not above.has_value(index)
      and not below.has_value(index)
      and above.line.has_text_in(column.extent)
  }

  if covers_empty_cell or may_be_unpushed(above.line, columns) { return :uncertain }

  // The later words of a long value could be the start of the next cell, unless that's a number.
  is_one_value = run.size() == 1
    or (next.content == :numbers and resumed == last + 1 and not has_wide_gap(above.line, run))
  rest = read_line(above.line, columns[..=last])
  is_rest_aligned = rest.fit == :aligned and rest.runs == above.reading.runs[..=last]
  if is_one_value and is_rest_aligned { :overflowed } else { :uncertain }
}

// The clues that one cell's text was wrapped from a line to the next.
type Clues { is_prose: Bool, reads_on: Bool, had_no_room: Bool }

fn starts_with(text: Str, test: fn(Char) -> Bool) -> Bool {
  text.decode_char(0) is some((char, _)) and test(char)
}

// Both lines have to have a value in the column.
fn clues_of(above: PlacedLine, below: PlacedLine, columns: [Column], index: Int) -> Clues {
  upper = above.line.words[above.reading.runs[index].first..above.reading.runs[index].end]
  lower = below.line.words[below.reading.runs[index].first..below.reading.runs[index].end]
  last_word = above.line.text_of(upper[upper.size - 1])

  breaks_off = last_word.ends_with(",")
    or (last_word.ends_with("-") and starts_with(last_word, unicode.is_letter))
  is_lower = starts_with(below.line.text_of(lower[0]), unicode.is_lower)
  is_sentence = is_lower and starts_with(above.line.text_of(upper[0]), unicode.is_upper)
  has_phrases = columns[index].content == :phrases or upper.size > 1 or lower.size > 1
  width = upper[0].span.union(upper[upper.size - 1].span).width() + 1 + lower[0].span.width()

  Clues {
    is_prose: has_phrases or breaks_off or is_sentence,
    reads_on: breaks_off or is_lower,
    had_no_room: width > columns[index].extent.width(),
  }
}

// Only prose wraps, and only from a cell that had some text on the line above. Beyond that, any one
// clue could be chance, so it takes two to be sure.
fn fit_if_wrapped(cells: [Cell], above: PlacedLine, below: PlacedLine, columns: [Column]) -> Fit? {
  var leaves_cell_blank = false, reads_on = false, had_no_room = true
  for index in 1..columns.size {
    if not below.has_value(index) {
      if cells[index].text != "" { leaves_cell_blank = true }
      continue
    }

    if not above.has_value(index) { return none }
    clues = clues_of(above, below, columns, index)
    if not clues.is_prose { return none }
    if clues.reads_on { reads_on = true }
    if not clues.had_no_room { had_no_room = false }
  }

  match [leaves_cell_blank, reads_on, had_no_room].count(clue => clue) {
    0 => none
    1 => :uncertain
    else => above.reading.fit
  }
}

// Returns the names of the columns that a way of wrapping goes by.
pub fn key_names(wrapping: Wrapping) -> List<Text> {
  if wrapping is :when_blank(name) { [name] } else { [] }
}

// Returns the name that this asks for, if no column has it. The reader doesn't call this, but the
// package's callers can.
pub fn Wrapping.unknown_name(self, columns: [Column]) -> Str? {
  from self

  :when_blank(name) = self else return none
  if unknown_name(key_names(self), columns) is none { none } else { name }
}

// Whether a line has a word that's out of place, and the next line starts in a later column and
// fills each empty cell that it has text over. None of its own cells has words that are far apart.
pub spec fn spills_onto(above: PlacedLine, below: PlacedLine, columns: [Column]) -> Bool {
  keeps_far_words_apart(above.line, above.reading.runs)
    and not is_laid_out(above.line, columns)
    and every index, column in columns {
      if above.fills(index) {
        every earlier in 0..=index { not below.fills(earlier) }
      } else {
        below.fills(index) or above.line.is_clear_of(column.extent)
      }
    }
}

pub spec fn PlacedLine.fills(self, column: Int) -> Bool {
  @reading.runs.get(column) is some(run) and run.first != run.end
}

// Whether this is a line of the text, with a reading that `read_line` might give it.
pub spec fn PlacedLine.is_sound(self, text: Str, columns: [Column]) -> Bool {
  runs = @reading.runs
  @line.is_in(text)
    and runs.size == columns.size
    and share_out(runs, @line.words.size)
    and (@reading.fit != :aligned or are_in_own_columns(@line, runs, columns))
    and (@reading.fit == :uncertain or is_safe(@line, runs, columns))
    and (@reading.fit == :uncertain or keeps_far_words_apart(@line, runs))
}
