// A plain model of which lines look like full rows. The words of a line that doesn't fit can be
// shared out in several ways, so it says which lines have to count, and which can't.

import spacetable { Column, Span }
import unicode

// Returns where a terminal shows each word of a line.
pub fn spans_in(line: Str) -> List<Span> {
  var spans = List<Span>(), position = 0
  for stretch in line.split('\t') {
    position = position.round_up(8)
    for word in stretch.split(' ') {
      end = position + unicode.display_width(word)
      if word != "" { spans.push(Span { start: position, end }) }
      position = end + 1
    }
  }

  spans
}

type Word { text: Text, span: Span }

fn words_in(line: Str) -> List<Word> {
  texts = line.words().list()
  spans = spans_in(line)
  List.filled_by(texts.size, at => Word { text: texts[at], span: spans[at] })
}

// Whether some words start with a lone sign, and then a dash or a word with a digit.
fn is_price(words: [Word]) -> Bool {
  words.size > 1
    and words[0].text is "$" | "€"
    and (words[1].text == "-" or words[1].text.bytes.any(byte => byte.is_digit()))
}

fn is_on_edge(value: [Word], column: Column) -> Bool {
  (column.alignment == :left and value[0].span.start == column.edge)
    or (column.alignment == :right and value[value.size - 1].span.end == column.edge)
}

fn is_plain_value(value: [Word], column: Column) -> Bool {
  first = value.first() else return false
  is_number = value.size == 1 and first.text.bytes.all(byte => byte.is_digit())
  if column.content == :numbers and not is_number { return false }
  if is_on_edge(value, column) { return true }
  if column.point is some(point) { return is_number and first.span.end == point }

  indent = first.span.start - column.extent.start
  column.alignment == :unknown
    or (column.alignment == :center
      and value[value.size - 1].span.end + indent == column.extent.end)
}

// Whether every word is inside a column's extent, and each column's words make a value like its
// own. A sign may go with a later amount, whichever extent it's in.
pub fn is_plainly_full_row(line: Str, columns: [Column]) -> Bool {
  words = words_in(line)
  if any at in 1..words.size { is_price(words[at - 1..=at]) } { return false }
  values = columns.map(column => words.filter(word => {
    column.extent.start <= word.span.start and word.span.end <= column.extent.end
  }))

  values.sum(value => value.size) == words.size
    and every index, column in columns { is_plain_value(values[index], column) }
}

fn could_be_value(value: [Word], column: Column) -> Bool {
  if is_price(value) {
    is_placed = value.size == 2 and (value[1].text == "-" or is_on_edge(value, column))
    if is_placed or could_be_value(value[1..], column) { return true }
  }

  span = value[0].span
  has_number = value.size == 1 and value[0].text.bytes.any(byte => byte.is_digit())
  is_at_point = has_number and column.point is some(point) and span.start <= point <= span.end
  (has_number or column.content != :numbers)
    and (is_on_edge(value, column) or is_at_point or column.alignment is :center | :unknown)
}

fn could_fill(words: [Word], columns: [Column]) -> Bool {
  column = columns.first() else return words.is_empty()
  any size in 1..=words.size {
    could_be_value(words[..size], column) and could_fill(words[size..], columns[1..])
  }
}

// Whether there's any way to share out the words so that each column has a value like its own.
pub fn could_be_full_row(line: Str, columns: [Column]) -> Bool {
  could_fill(words_in(line), columns)
}
