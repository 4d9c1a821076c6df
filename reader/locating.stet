// Finds where each of a heading's columns is on a page, before any values are measured.

part of headings

import ./columns { Column }
import ./strokes { find_stray_values, room_between, within }

// Returns each column's span in one printing of this heading, which has to have the same words. An
// absent column has none. `measured` has the columns of earlier pages, if any. Returns none if the
// words have moved so that two columns overlap.
pub fn Heading.locate(
  self,
  printed: HeadingLines,
  body: [read Line],
  measured: [Column],
) -> List<Span?>? {
  var spans = @stretched_to(printed.strokes(), @locate_names(printed))
  if spans.has(none) {
    bare = printed.bare_strokes().map(stroke => stroke.span)
    @locate_stroke_columns(edit spans, bare, body)
    if @margin_column() is some(column) {
      spans[0] = column.locate(after_margin(spans), bare, body, measured)
    }
  }

  if are_apart(spans) { spans } else { none }
}

fn after_margin(spans: [Span?]) -> Span {
  spans[1] else panic("a named column follows the margin column")
}

fn are_apart(spans: [Span?]) -> Bool {
  found = spans.filter_map(span => span)
  every index in 1..found.size { found[index - 1].end < found[index].start }
}

fn Heading.locate_names(self, printed: HeadingLines) -> List<Span?> {
  var spans = List<Span?>.filled(@column_count(), none)
  for row, line in @lines {
    for index, word in line {
      span = printed.lines[row].words[index].span
      spans[word.column] = spans[word.column]?.union(span) else span
    }
  }

  spans
}

// An underline often spans its whole column, and so says more about the extent than a name does. No
// name is stretched if any would then run into another column.
fn Heading.stretched_to(self, strokes: [Span], take spans: List<Span?>) -> List<Span?> {
  stretched = spans.map(each => each.map(span => {
    next = strokes.get(strokes.partition_point(stroke => stroke.end <= span.start))
    if next is some(stroke) and stroke.overlaps(span) { span.union(stroke) } else { span }
  }))

  is_allowed = @margin_column() is not some(column)
    or column.allows_stretch(after_margin(spans), after_margin(stretched))
  if is_allowed and are_apart(stretched) { stretched } else { spans }
}

// Puts each column that has a stroke for a name at its stroke. Where two headings have no stroke
// between them, it goes by the values there.
fn Heading.locate_stroke_columns(self, edit spans: List<Span?>, bare: [Span], body: [read Line]) {
  named = spans.filter_map(span => span)
  var strays: List<Span>? = none
  for run in @runs_of_strokes() {
    first = run[0].column
    room = room_between(spans.get(first - 1) else none, spans.get(first + run.size) else none)
    var places = within(room, bare)
    if places.is_empty() {
      found = strays.take() else find_stray_values(named, body)
      places = copy within(room, found).last_items(run.size)
      strays = found
    }

    // If strokes have gone, they're taken to be those with no column, and then the last ones.
    var next = 0
    for index, stroke in run {
      next = max(next, min(stroke.rank, places.size - (run.size - index)))
      span = places.get(next) else break
      spans[stroke.column] = span
      next += 1
    }
  }
}

// Groups the columns that have strokes for names, and no other column between them. The margin
// column is left out, as it locates itself.
fn Heading.runs_of_strokes(self) -> List<List<StrokeColumn>> {
  has_margin_column = @margin_column() is not none
  others = @strokes.filter(stroke => stroke.column > 0 or not has_margin_column)
  var runs = List<List<StrokeColumn>>()
  for index, stroke in others {
    if index == 0 or others[index - 1].column + 1 != stroke.column { runs.push([]) }
    runs[runs.size - 1].push(stroke)
  }

  runs
}
