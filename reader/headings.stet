// A table's heading: its words, and the column that each of them names.

import ./grouping { group_by_underline, group_words, has_row_labels }
import ./heading_lines { HeadingLines }
import ./lines { Line, Span, merge_spans }
import ./measuring { Label }
import ./placements { Placement }
import ./strokes { BareStroke, find_bare_strokes, find_stray_values, room_between }

pub data HeadingWord { text: Text, column: Size }

// A column that has a stroke of the underline in place of a name. `rank` is that stroke's.
pub data StrokeColumn { column: Size, rank: Size }

// The words of each line. A column with none has an empty name. It's either among the `strokes`,
// which are in order, or is the first column and has the margin to itself.
pub data Heading { lines: List<List<HeadingWord>>, strokes: List<StrokeColumn> = [] }

pub fn Heading.infer(printed: HeadingLines, body: [read Line]) -> Heading {
  stacks = printed.stacks()
  columns = group_by_underline(stacks, printed.strokes()) else group_words(stacks, body)
  lines = printed.lines.map(line => line.words.map(word => {
    stack = stacks.partition_point(each => each.end < word.span.start)
    HeadingWord { text: line.text_of(word), column: columns[stack] }
  }))

  Heading { lines }
}

// Makes a heading of one line, from names that the caller knows.
pub fn Heading.of_names(names: [Text]) -> Heading {
  var words = List<HeadingWord>(), column = 0
  for name in names {
    for text in name.words() { words.push(HeadingWord { text, column }) }
    column += 1
  }

  Heading { lines: [words] }
}

fn Heading.insert_column(edit self, at: Int) {
  for edit line in @lines {
    for edit word in line {
      if word.column >= at { word.column += 1 }
    }
  }

  for edit stroke in @strokes {
    if stroke.column >= at { stroke.column += 1 }
  }
}

// Adds a column with no name at the left, if the rows have labels there.
pub fn Heading.add_label_column(edit self, printed: HeadingLines, body: [read Line]) {
  if has_row_labels(printed.stacks()[0], body) { @insert_column(0) }
}

fn Heading.has_label_column(self) -> Bool { not @marks_column(0) }

// Whether a column has a word or a stroke.
fn Heading.marks_column(self, column: Int) -> Bool {
  @lines.any(line => line.any(word => word.column == column))
    or @strokes.any(stroke => stroke.column == column)
}

// Gives a column to each stroke that has values on some pages, unless one already stands there.
// Returns the indexes of the new columns, in order.
pub fn Heading.add_stroke_columns(edit self, placement: Placement) -> List<Int> {
  if placement.strokes.is_empty() { return [] }
  printed = placement.heading else panic("strokes are under a heading")

  // Headings that overlap are refused when their page is read.
  labels = @labels(printed, []) else return []
  var added = List<Int>()
  for stroke in placement.strokes {
    if labels.any(label => label.span.overlaps(stroke.span)) { continue }
    var column = added.size
      + (labels.find_where(label => label.span.start > stroke.span.start) else labels.size)
    if column == 1 and @has_label_column() {
      column = 0
    } else {
      @insert_column(column)
      added.push(column)
    }

    @strokes.insert(@strokes.partition_point(each => each.column < column), StrokeColumn {
      column,
      rank: stroke.rank,
    })
  }

  added
}

// Whether this could be the heading of so many columns.
pub fn Heading.has_columns(self, count: Int) -> Bool {
  @lines.any(line => not line.is_empty())
    and @lines.all(line => line.all(word => word.column < count))
    and @strokes.all(stroke => stroke.column < count)
    and @marks_column(count - 1)
}

pub fn Heading.word_texts(self) -> List<List<Text>> {
  @lines.map(line => line.map(word => word.text))
}

// A name that's taken gets a number, so that every column can be asked for by name.
fn make_names_unique(edit labels: List<Label>) {
  var taken = Set.of(labels.map(label => label.name)), uses = Map<Text, Int>()
  for edit label in labels {
    edit count = uses.get_or_insert(label.name, 0)
    count += 1
    if count == 1 { continue }
    while not taken.add("{label.name} ({count})") { count += 1 }
    label.name = "{label.name} ({count})"
  }
}

const unplaced = Label { name: "", span: Span { start: 0, end: 0 }, is_absent: true }

// Returns the label of one more unnamed column, which is yet to be placed.
pub fn next_unnamed(names: [Text]) -> Label {
  var labels = names.map(name => Label { ..unplaced, name }) + [unplaced]
  make_names_unique(edit labels)
  labels[names.size]
}

fn places_of(labels: [Label]) -> List<Span> {
  labels.filter_map(label => if label.is_absent { none } else { label.span })
}

fn are_apart(labels: [Label]) -> Bool {
  spans = places_of(labels)
  every index in 1..spans.size { spans[index - 1].end < spans[index].start }
}

// An underline often spans its whole column, and so says more about the extent than a name does.
fn stretched_to(strokes: [Span], labels: [Label]) -> List<Label> {
  labels.map(label => {
    stroke = strokes.get(strokes.partition_point(each => each.end <= label.span.start))
    if stroke is some(span) and span.overlaps(label.span) {
      Label { ..label, span: label.span.union(span) }
    } else {
      label
    }
  })
}

fn within(room: Span, spans: [Span]) -> List<Span> {
  spans.filter(span => room.start <= span.start and span.end <= room.end)
}

// Puts each column that has a stroke for a name at its stroke. Where two headings have no stroke
// between them, it goes by the values there.
fn Heading.place_stroke_columns(
  self,
  edit labels: List<Label>,
  printed: HeadingLines,
  body: [read Line],
) {
  named = places_of(labels)
  bare = printed.bare_strokes().map(stroke => stroke.span)
  var strays: List<Span>? = none
  for run in @runs_of_strokes() {
    after = run[0].column + run.size
    room = room_between(labels.get(run[0].column - 1)?.span, labels.get(after)?.span)
    var places = within(room, bare)
    if places.is_empty() and after == 1 {
      places = within(room, [unplaced.span])  // A first column only needs the margin.
    } else if places.is_empty() {
      found = strays.take() else find_stray_values(named, body)
      places = copy within(room, found).last_items(run.size)
      strays = found
    }

    // If strokes have gone, they're taken to be those with no column, and then the last ones.
    var next = 0
    for index, stroke in run {
      next = max(next, min(stroke.rank, places.size - (run.size - index)))
      span = places.get(next) else break
      labels[stroke.column] = Label { name: labels[stroke.column].name, span }
      next += 1
    }
  }
}

// Groups the columns that have strokes for names, and no other column between them.
fn Heading.runs_of_strokes(self) -> List<List<StrokeColumn>> {
  var runs = List<List<StrokeColumn>>()
  for index, stroke in @strokes {
    if index == 0 or @strokes[index - 1].column + 1 != stroke.column { runs.push([]) }
    runs[runs.size - 1].push(stroke)
  }

  runs
}

// Returns each column's name and place in one printing of this heading, which has to have the same
// words. Returns none if they've moved so that two columns overlap.
pub fn Heading.labels(self, printed: HeadingLines, body: [read Line]) -> List<Label>? {
  var labels = List<Label>()
  for row, line in @lines {
    for index, word in line {
      span = printed.lines[row].words[index].span
      labels.grow_to(word.column + 1, unplaced)
      edit label = labels[word.column]
      if label.name.is_empty() {
        label = Label { name: word.text, span }
      } else {
        label.name.add(" {word.text}")
        label.span = label.span.union(span)
      }
    }
  }

  for stroke in @strokes { labels.grow_to(stroke.column + 1, unplaced) }
  if @has_label_column() and labels[1].span.start > 0 { labels[0].is_absent = false }
  make_names_unique(edit labels)
  stretched = stretched_to(printed.strokes(), labels)
  if are_apart(stretched) { labels = stretched }
  if not @strokes.is_empty() { @place_stroke_columns(edit labels, printed, body) }
  if are_apart(labels) { labels } else { none }
}
