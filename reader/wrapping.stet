// Decides whether a line carries on the row above it, or starts a row whose first cells are empty.

import unicode
import ./cells {
  Fit, Reading, are_in_own_columns, has_wide_gap, is_safe, keeps_far_words_apart, may_be_unpushed,
  read_line, share_out,
}
import ./columns { Column, are_in_order, fits_in, is_laid_out }
import ./lines { Line }

// How to tell that a line carries on the row above:
// - infer: its first cell is blank, and its text looks wrapped.
// - one_line_rows: it never does.
// - when_blank: its cell in the named column is blank.
pub type Wrapping = infer | one_line_rows | when_blank(Text)

// A line, with its words shared out among the columns. A suspect may be a title or a page number.
pub data PlacedLine { line: read Line, reading: Reading, is_suspect: Bool }

pub type Continuation = no | unsure | yes

pub fn PlacedLine.has_value(self, column: Int) -> Bool { @reading.runs[column].size() > 0 }

// Recognizes the way that df wraps: a value is too long, so the rest of its row goes on the next
// line, in the usual columns. Returns the upper line's fit given that, or none if it isn't so.
pub fn fit_if_spilled(above: PlacedLine, below: PlacedLine, columns: [Column]) -> Fit? {
  proved require share_out(above.reading.runs, above.line.words.size)
  proved require share_out(below.reading.runs, below.line.words.size)
  claim result != :aligned
  claim if result == :overflowed and are_in_order(columns) { spills_onto(above, below, columns) }

  last = try above.reading.runs.find_last_where(run => run.size() > 0)
  resumed = try below.reading.runs.find_where(run => run.size() > 0)
  if resumed <= last { return none }

  run = above.reading.runs[last]
  word = above.line.words[run.end - 1]
  next = columns[last + 1]
  is_short = word.span.end <= columns[last].extent.end or fits_in(above.line, word, columns, last)

  // A value that comes within one space of the next column may be too long, or just fill its own.
  if is_short {
    return if word.span.end + 1 < next.extent.start { none } else { :uncertain }
  }

  // Text over a cell that neither line fills may be its value, and so may a word that's inside one.
  covers_empty_cell = any index, column in columns {
    not above.has_value(index)
      and not below.has_value(index)
      and above.line.has_text_in(column.extent)
  }

  if covers_empty_cell or may_be_unpushed(above.line, columns) { return :uncertain }

  // The later words of a long value could be the start of the next cell, unless that's a number.
  is_one_value = run.size() == 1
    or (next.content == :numbers and resumed == last + 1 and not has_wide_gap(above.line, run))
  rest = read_line(above.line, columns[..=last])
  is_rest_aligned = rest.fit == :aligned and rest.runs == above.reading.runs[..=last]
  if is_one_value and is_rest_aligned { :overflowed } else { :uncertain }
}

// Whether a line could carry on some row, whatever that row's cells are.
pub fn PlacedLine.may_be_wrapped(self, columns: [Column]) -> Bool {
  every index, column in columns {
    not @has_value(index) or (index > 0 and column.content != :numbers)
  }
}

// The signs that one cell's text was wrapped from a line to the next.
type Signs { is_prose: Bool, reads_on: Bool, had_no_room: Bool }

fn starts_with(text: Str, test: fn(Char) -> Bool) -> Bool {
  text.decode_char(0) is some((char, _)) and test(char)
}

// Both lines have to have a value in the column.
fn signs_of(above: PlacedLine, below: PlacedLine, columns: [Column], index: Int) -> Signs {
  upper = above.line.words[above.reading.runs[index].first..above.reading.runs[index].end]
  lower = below.line.words[below.reading.runs[index].first..below.reading.runs[index].end]
  last_word = above.line.text_of(upper[upper.size - 1])

  breaks_off = last_word.ends_with(",")
    or (last_word.ends_with("-") and starts_with(last_word, unicode.is_letter))
  is_lower = starts_with(below.line.text_of(lower[0]), unicode.is_lower)
  is_sentence = is_lower and starts_with(above.line.text_of(upper[0]), unicode.is_upper)
  has_phrases = columns[index].content == :phrases or upper.size > 1 or lower.size > 1
  width = upper[0].span.union(upper[upper.size - 1].span).width() + 1 + lower[0].span.width()

  Signs {
    is_prose: has_phrases or breaks_off or is_sentence,
    reads_on: breaks_off or is_lower,
    had_no_room: width > columns[index].extent.width(),
  }
}

// Only prose wraps, and only from a cell that had some text on the line above. Beyond that, any one
// sign could be chance, so it takes two to be sure. `row_has_value` is about the row so far.
pub fn infer_continuation(
  above: PlacedLine,
  below: PlacedLine,
  columns: [Column],
  row_has_value: fn(Int) -> Bool,
) -> Continuation {
  if below.has_value(0) { return :no }

  var leaves_cell_blank = false, reads_on = false, had_no_room = true
  for index in 1..columns.size {
    if not below.has_value(index) {
      if row_has_value(index) { leaves_cell_blank = true }
      continue
    }

    if not above.has_value(index) { return :no }
    signs = signs_of(above, below, columns, index)
    if not signs.is_prose { return :no }
    if signs.reads_on { reads_on = true }
    if not signs.had_no_room { had_no_room = false }
  }

  match [leaves_cell_blank, reads_on, had_no_room].count(sign => sign) {
    0 => :no
    1 => :unsure
    else => :yes
  }
}

// Returns the name that this asks for, if no column has it.
pub fn Wrapping.unknown_name(self, columns: [Column]) -> Str? {
  from self

  :when_blank(name) = self else return none
  if columns.any(column => column.name == name) { none } else { name }
}

// Whether a line has a word that's out of place, and the next line starts in a later column and
// fills each empty cell that it has text over. None of its own cells has words that are far apart.
pub spec fn spills_onto(above: PlacedLine, below: PlacedLine, columns: [Column]) -> Bool {
  keeps_far_words_apart(above.line, above.reading.runs)
    and not is_laid_out(above.line, columns)
    and every index, column in columns {
      if above.fills(index) {
        every earlier in 0..=index { not below.fills(earlier) }
      } else {
        below.fills(index) or above.line.is_clear_of(column.extent)
      }
    }
}

pub spec fn PlacedLine.fills(self, column: Int) -> Bool {
  @reading.runs.get(column) is some(run) and run.first != run.end
}

// Whether this is a line of the text, with a reading that `read_line` might give it.
pub spec fn PlacedLine.is_sound(self, text: Str, columns: [Column]) -> Bool {
  runs = @reading.runs
  @line.is_in(text)
    and runs.size == columns.size
    and share_out(runs, @line.words.size)
    and (@reading.fit != :aligned or are_in_own_columns(@line, runs, columns))
    and (@reading.fit == :uncertain or is_safe(@line, runs, columns))
    and (@reading.fit == :uncertain or keeps_far_words_apart(@line, runs))
}
