// Infers each column's extent, alignment and content from the lines under the headings.

import ./cells { Run, deal, is_out_of_line, has_doubtful_split }
import ./channels { find_channels }
import ./columns { Alignment, Column, Content, looks_like_number }
import ./lines { Line, Span }

// A column's name, and where that's printed.
pub data Label { name: Text, span: Span }

// A line that's clear of every channel, with the words that lie between each two.
type Sample { line: read Line, runs: List<Run> }

fn content_of(samples: [Sample], column: Int) -> Content {
  var content = Content.empty
  for sample in samples {
    run = sample.runs[column]
    if run.size() > 1 { return :phrases }
    if run.size() == 0 or content == :words { continue }
    word = sample.line.text_of(sample.line.words[run.first])
    content = if looks_like_number(word) { :numbers } else { :words }
  }

  content
}

type Vote { position: Int = 0, count: Int = 0 }

// Finds the position that the most spans have in common. In a tie, the earlier span wins.
fn most_common(spans: [Span], position_of: fn(Span) -> Int) -> Vote {
  var counts = Map<Int, Int>(), best = Vote {}
  for span in spans { counts.increment(position_of(span)) }
  for position, count in counts {
    if count > best.count { best = Vote { position, count } }
  }

  best
}

// The heading votes along with the values, which settles it when they're all one width. If it's
// that wide too, numbers are taken to be aligned right, and anything else left.
fn alignment_of(heading: Span, values: [Span], content: Content) -> (Alignment, Int) {
  voters = values + [heading]
  left = most_common(voters, span => span.start)
  right = most_common(voters, span => span.end)
  center = most_common(voters, span => span.start + span.end + span.width() % 2)
  other_center = most_common(voters, span => span.start + span.end - span.width() % 2)
  centered = max(center.count, other_center.count)

  // A center is only known to half a position, so more spans have to agree on one.
  flush = max(left.count, right.count)
  if centered > flush and 4 * centered > 3 * voters.size {
    (:center, heading.start)
  } else if values.is_empty() or 2 * flush <= values.size {
    (:unknown, heading.start)
  } else if right.count > left.count or (right.count == left.count and content == :numbers) {
    (:right, right.position)
  } else {
    (:left, left.position)
  }
}

fn describe(label: Label, samples: [Sample], column: Int) -> Column {
  values = samples.filter_map(sample => sample.runs[column].span(sample.line.words))
  content = content_of(samples, column)
  (alignment, edge) = alignment_of(label.span, values, content)

  var extent = label.span
  for value in values { extent = extent.union(value) }
  Column { name: label.name, heading: label.span, extent, alignment, edge, content }
}

fn describe_all(labels: [Label], samples: [Sample]) -> List<Column> {
  List.filled_by(labels.size, column => describe(labels[column], samples, column))
}

fn Sample.is_tidy(self, columns: [Column]) -> Bool {
  every index, run in @runs { not is_out_of_line(@line, run, columns[index]) }
}

// Whether a value is wider than any in the tidy lines, and it or a later one is out of line. An
// indent, or a number that lines up at its point, is out of line without any such cause.
fn Sample.pushes_later_values(self, draft: [Column], tidy: [Column]) -> Bool {
  var has_overflowed = false
  for index, run in @runs {
    value = run.span(@line.words) else continue
    is_out = is_out_of_line(@line, run, draft[index])
    if has_overflowed and is_out { return true }

    extent = tidy[index].extent
    if value.end > extent.end and value.width() > extent.width() {
      if is_out and draft[index].alignment == :right { return true }
      has_overflowed = true
    }
  }

  false
}

// The labels have to run from left to right, with a gap between each two.
pub fn measure(labels: [Label], lines: [read Line]) -> List<Column> {
  channels = find_channels(labels.map(label => label.span), lines)
  var samples = List<Sample>()
  for line in channels.clear_lines {
    runs = deal(line.words.size, labels.size, (word, column) => {
      line.words[word].span.start <= channels.dividers[column]
    })

    samples.push(Sample { line, runs })
  }

  // A line that overflowed without crossing a channel only shows once the alignments are known.
  draft = describe_all(labels, samples)
  if samples.all(sample => sample.is_tidy(draft)) { return draft }
  tidy = describe_all(labels, samples.filter(sample => sample.is_tidy(draft)))
  samples.retain(sample => {
    not has_doubtful_split(sample.line, sample.runs, draft)
      and not sample.pushes_later_values(draft, tidy)
  })

  describe_all(labels, samples)
}
