// Finds the figures on a total's line, with their currency signs and their columns.

import unicode
import ./amounts { is_currency_sign }
import ./cells { Run }
import ./columns { Column }
import ./lines { Line, Span }
import ./rows { Piece, piece_of }

// How a figure compares with the sum of its column, in the rows that its total covers:
// - agrees: they're exactly equal.
// - differs: they aren't, and this is the sum, as in "-1204.50".
// - unchecked: there's no telling.
pub type Check = agrees | differs(Text) | unchecked

// `column` is an index into the layout's columns, and so into each row's cells.
pub data Figure { text: Text, piece: Piece, column: Int?, check: Check = :unchecked }

// A figure that's yet to be checked. A loose mark beside it may make it negative.
pub data FoundFigure { figure: Figure, has_loose_mark: Bool }

// The columns of the lines from the byte `offset` on. `present` has the indexes of those that
// aren't absent, and `signs` the positions where their values start with a lone currency sign.
pub type Grid {
  pub readonly offset: Int,
  columns: List<Column>,
  present: List<Int>,
  signs: Set<Int>,
}

pub fn Grid.new(offset: Int, columns: [Column]) -> Grid {
  present = List.filled_by(columns.size, at => at).filter(at => not columns[at].is_absent)
  Grid { offset, columns, present, signs: Set.of(columns.flat_map(column => column.signs)) }
}

// Returns the rightmost column whose extent a span overlaps.
fn Grid.column_at(self, span: Span) -> Int? {
  index = try @present.get(@present.partition_point(at => @columns[at].extent.start < span.end) - 1)
  if @columns[index].extent.overlaps(span) { index } else { none }
}

fn is_figure(line: Line, index: Int) -> Bool {
  text = line.text_of(line.words.get(index) else return false)
  text == "-" or text.chars.any(unicode.is_digit)
}

fn is_sign(line: Line, index: Int) -> Bool {
  line.words.get(index) is some(word) and is_currency_sign(line.text_of(word))
}

// Returns the column of a figure's digits, or else of its dash.
fn Grid.column_of(self, line: Line, figure: Int) -> Int? {
  word = line.words[figure]
  text = line.text_of(word)
  first = text.bytes.find_where(byte => byte.is_digit()) else return @column_at(word.span)
  last = text.bytes.find_last_where(byte => byte.is_digit()) else panic("there's a digit")
  @column_at(Span {
    start: word.span.start + unicode.display_width(text[..first]),
    end: word.span.end - unicode.display_width(text[last + 1..]),
  })
}

// Whether the word before a figure is a sign that could be its own. A total is often wider than its
// column, so a sign that's close to it may be under any heading.
fn Grid.has_sign_before(self, line: Line, figure: Int) -> Bool {
  if not is_sign(line, figure - 1) { return false }
  sign = line.words[figure - 1].span
  under = @column_at(sign) else return true
  line.is_tight_before(figure)
    or under == @column_of(line, figure)
    or not @columns[under].heading.overlaps(sign)
}

// Whether the word after a figure is its sign, and not the next figure's.
fn Grid.has_sign_after(self, line: Line, figure: Int) -> Bool {
  if not is_sign(line, figure + 1) { return false }
  sign = line.words[figure + 1].span
  is_close = line.is_tight_before(figure + 1)
  if is_figure(line, figure + 2) and @has_sign_before(line, figure + 2) {
    return is_close and not @signs.has(sign.start)
  }

  is_close or (@column_at(sign) is some(under) and under == @column_of(line, figure))
}

// Whether a word is CR, or is only brackets and dashes, apart from any currency sign. A dash that's
// in a column is that column's nil.
fn Grid.is_loose_mark(self, line: Line, index: Int) -> Bool {
  text = line.text_of(line.words.get(index) else return false)
  if text == "-" { return @column_of(line, index) is none }
  marks = text.chars.filter(char => not is_currency_sign("{char}"))
  marks is ['C' | 'c', 'R' | 'r']
    or (not marks.is_empty() and marks.all(char => char is '(' | ')' | '-' | '−'))
}

// Returns the figures that follow a caption of so many words.
pub fn Grid.find_figures(self, line: Line, caption_size: Int) -> List<FoundFigure> {
  claim every found in result { found.figure.check == :unchecked }

  var figures = List<FoundFigure>(), taken = caption_size, previous: Int? = none
  for index in caption_size..line.words.size {
    if not is_figure(line, index) { continue }
    run = if index > taken and @has_sign_before(line, index) {
      Run { first: index - 1, end: index + 1 }
    } else {
      Run { first: index, end: index + if @has_sign_after(line, index) { 2 } else { 1 } }
    }

    piece = piece_of(line, run) else panic("the run has a word")
    text = line.text[piece.first_byte - line.offset..piece.end_byte - line.offset]

    // The figure before may have taken a sign that's between them, as the dash does in "- $ 4.50".
    before = if run.first > taken { run.first - 1 } else { previous }
    figures.push(FoundFigure {
      figure: Figure { text, piece, column: @column_of(line, index) },
      has_loose_mark: @is_loose_mark(line, run.end)
        or (before is some(word) and @is_loose_mark(line, word)),
    })

    previous = index
    taken = run.end
  }

  figures
}
