// A table's heading: its words, and the column that each of them names.

import ./grouping { group_by_underline, group_words, has_row_labels }
import ./lines { Line, Span }
import ./measuring { Label }
import ./pages { HeadingLines }

pub data HeadingWord { text: Text, column: Size }

// The words of each line. Only the first column may have none, and then its name is empty.
pub data Heading { lines: List<List<HeadingWord>> }

// Returns the positions that a heading's words take up. Words that are stacked count as one.
pub fn stacks_of(printed: HeadingLines) -> List<Span> {
  var stacks = List<Span>()
  for span in printed.lines.flat_map(line => line.spans()).sorted_by(span => span.start) {
    if stacks.last() is some(last) and span.start <= last.end {
      stacks[stacks.size - 1] = last.union(span)
    } else {
      stacks.push(span)
    }
  }

  stacks
}

fn strokes_of(printed: HeadingLines) -> List<Span> {
  if printed.underline is some(line) { line.spans() } else { [] }
}

pub fn Heading.infer(printed: HeadingLines, body: [read Line]) -> Heading {
  stacks = stacks_of(printed)
  columns = group_by_underline(stacks, strokes_of(printed)) else group_words(stacks, body)
  lines = printed.lines.map(line => line.words.map(word => {
    stack = stacks.partition_point(each => each.end < word.span.start)
    HeadingWord { text: line.text_of(word), column: columns[stack] }
  }))

  Heading { lines }
}

// Makes a heading of one line, from names that the caller knows.
pub fn Heading.of_names(names: [Text]) -> Heading {
  var words = List<HeadingWord>(), column = 0
  for name in names {
    for text in name.words() { words.push(HeadingWord { text, column }) }
    column += 1
  }

  Heading { lines: [words] }
}

// Adds a column with no name at the left, if the rows have labels there.
pub fn Heading.add_label_column(edit self, printed: HeadingLines, body: [read Line]) {
  if not has_row_labels(stacks_of(printed)[0], body) { return }
  for edit line in @lines {
    for edit word in line { word.column += 1 }
  }
}

// Whether this could be the heading of so many columns.
pub fn Heading.has_columns(self, count: Int) -> Bool {
  @lines.all(line => line.all(word => word.column < count))
    and @lines.any(line => line.any(word => word.column + 1 == count))
}

pub fn Heading.word_texts(self) -> List<List<Text>> {
  @lines.map(line => line.map(word => word.text))
}

// A name that's taken gets a number, so that every column can be asked for by name.
fn make_names_unique(edit labels: List<Label>) {
  var taken = Set.of(labels.map(label => label.name)), uses = Map<Text, Int>()
  for edit label in labels {
    edit count = uses.get_or_insert(label.name, 0)
    count += 1
    if count == 1 { continue }
    while not taken.add("{label.name} ({count})") { count += 1 }
    label.name = "{label.name} ({count})"
  }
}

fn are_apart(labels: [Label]) -> Bool {
  spans = labels.filter_map(label => if label.is_absent { none } else { label.span })
  every index in 1..spans.size { spans[index - 1].end < spans[index].start }
}

// An underline often spans its whole column, and so says more about the extent than a name does.
fn stretched_to(strokes: [Span], labels: [Label]) -> List<Label> {
  labels.map(label => {
    stroke = strokes.get(strokes.partition_point(each => each.end <= label.span.start))
    if stroke is some(span) and span.overlaps(label.span) {
      Label { ..label, span: label.span.union(span) }
    } else {
      label
    }
  })
}

// Returns each column's name and place in one printing of this heading, which has to have the same
// words. Returns none if they've moved so that two columns overlap.
pub fn Heading.labels(self, printed: HeadingLines) -> List<Label>? {
  var labels = List<Label>()
  for row, line in @lines {
    for index, word in line {
      span = printed.lines[row].words[index].span
      labels.grow_to(word.column + 1, Label { name: "", span: Span { start: 0, end: 0 } })
      edit label = labels[word.column]
      if label.name.is_empty() {
        label = Label { name: word.text, span }
      } else {
        label.name.add(" {word.text}")
        label.span = label.span.union(span)
      }
    }
  }

  if labels[0].name.is_empty() and labels[1].span.start == 0 { labels[0].is_absent = true }
  if not are_apart(labels) { return none }
  make_names_unique(edit labels)
  stretched = stretched_to(strokes_of(printed), labels)
  if are_apart(stretched) { stretched } else { labels }
}
