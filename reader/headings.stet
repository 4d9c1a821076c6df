// A table's heading: its words, and the column that each of them names.

part locating

import ./heading_gaps { columns_by_underline, columns_by_values }
import ./heading_lines { HeadingLines }
import ./lines { Line, Span }
import ./margin { MarginColumn, has_margin_values }
import ./placements { Placement }

pub data HeadingWord { text: Text, column: Size }

// A column that has a stroke of the underline in place of a name. `rank` is that stroke's.
pub data StrokeColumn { column: Size, rank: Size }

// The words of each line. A column with none has an empty name. It's among the `strokes`,
// which are in order, or is the margin column, or both.
pub data Heading { lines: List<List<HeadingWord>>, strokes: List<StrokeColumn> = [] }

pub fn Heading.infer(printed: HeadingLines, body: [read Line]) -> Heading {
  stacks = printed.stacks()
  columns = columns_by_underline(stacks, printed.strokes()) else columns_by_values(stacks, body)
  lines = printed.lines.map(line => line.words.map(word => {
    stack = stacks.partition_point(each => each.end < word.span.start)
    HeadingWord { text: line.text_of(word), column: columns[stack] }
  }))

  Heading { lines }
}

// Makes a heading of one line, from names that the caller knows.
pub fn Heading.of_names(names: [Text]) -> Heading {
  var words = List<HeadingWord>(), column = 0
  for name in names {
    for text in name.words() { words.push(HeadingWord { text, column }) }
    column += 1
  }

  Heading { lines: [words] }
}

fn Heading.insert_column(edit self, at: Int) {
  for edit line in @lines {
    for edit word in line {
      if word.column >= at { word.column += 1 }
    }
  }

  for edit stroke in @strokes {
    if stroke.column >= at { stroke.column += 1 }
  }
}

fn Heading.is_named(self, column: Int) -> Bool {
  @lines.any(line => line.any(word => word.column == column))
}

// Returns the rank of the stroke that a column has in place of a name, if it has one.
fn Heading.rank_of(self, column: Int) -> Size? {
  @strokes.first_where(stroke => stroke.column == column)?.rank
}

// Returns the first column, if that's a margin column.
fn Heading.margin_column(self) -> MarginColumn? {
  if not @is_named(0) and @is_named(1) { MarginColumn { rank: @rank_of(0) } } else { none }
}

// Adds a margin column, if the rows have values there.
pub fn Heading.add_margin_column(edit self, printed: HeadingLines, body: [read Line]) {
  if has_margin_values(printed.stacks()[0], body) { @insert_column(0) }
}

// Gives a column to each stroke that has values on some pages, unless one already stands there.
// Returns the indexes of the new columns, in order.
pub fn Heading.add_stroke_columns(edit self, placement: Placement) -> List<Int> {
  if placement.strokes.is_empty() { return [] }
  printed = placement.heading else panic("strokes are under a heading")

  // Headings that overlap are refused when their page is read.
  spans = @locate(printed, [], []) else return []
  var added = List<Int>()
  for stroke in placement.strokes {
    if spans.any(span => span?.overlaps(stroke.span) == true) { continue }
    next = spans.find_where(each => each is some(span) and span.start > stroke.span.start)
    var column = added.size + (next else spans.size)

    // The values left of the first heading may already have the margin column. Their stroke is then
    // that column's own, since a new one would take them from it.
    if column == 1 and @margin_column() == MarginColumn { rank: none } {
      column = 0
    } else {
      @insert_column(column)
      added.push(column)
    }

    @strokes.insert(@strokes.partition_point(each => each.column < column), StrokeColumn {
      column,
      rank: stroke.rank,
    })
  }

  added
}

// Whether this could be the heading of so many columns.
pub fn Heading.has_columns(self, count: Int) -> Bool {
  @lines.any(line => not line.is_empty())
    and @lines.all(line => line.all(word => word.column < count))
    and @strokes.all(stroke => stroke.column < count)
    and (@is_named(count - 1) or @rank_of(count - 1) is not none)
}

pub fn Heading.word_texts(self) -> List<List<Text>> {
  @lines.map(line => line.map(word => word.text))
}

fn Heading.column_count(self) -> Int {
  var count = 0
  for line in @lines {
    for word in line { count = max(count, word.column + 1) }
  }

  for stroke in @strokes { count = max(count, stroke.column + 1) }
  count
}

pub fn Heading.names(self) -> List<Text> {
  var names = List<Text>.filled(@column_count(), "")
  for line in @lines {
    for word in line {
      edit name = names[word.column]
      if not name.is_empty() { name.add(" ") }
      name.add(word.text)
    }
  }

  made_unique(names)
}

// Returns the name for one more unnamed column.
pub fn next_unnamed(names: [Text]) -> Text { made_unique(names + [""])[names.size] }

// A name that's taken gets a number, so that every column can be asked for by name.
fn made_unique(take names: List<Text>) -> List<Text> {
  var taken = Set.of(names), uses = Map<Text, Int>()
  for edit name in names {
    edit count = uses.get_or_insert(name, 0)
    count += 1
    if count == 1 { continue }
    while not taken.add("{name} ({count})") { count += 1 }
    name = "{name} ({count})"
  }

  names
}
