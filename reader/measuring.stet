// Infers each column's extent, alignment and content from the lines under the headings.

import ./cells { Run, deal, looks_pushed }
import ./channels { find_channels }
import ./columns { Alignment, Column, Content, looks_like_number }
import ./lines { Line, Span }

// A column's name, and where that's printed.
pub data Label { name: Text, span: Span }

// A line that's clear of every channel, with the words that lie between each two.
type Sample { line: read Line, runs: List<Run> }

fn content_of(samples: [Sample], column: Int) -> Content {
  var content = Content.empty
  for sample in samples {
    run = sample.runs[column]
    if run.size() > 1 { return :phrases }
    if run.size() == 0 or content == :words { continue }
    word = sample.line.text_of(sample.line.words[run.first])
    content = if looks_like_number(word) { :numbers } else { :words }
  }

  content
}

type Vote { position: Int = 0, count: Int = 0 }

// Finds the position that the most spans have in common. In a tie, the earlier span wins.
fn most_common(spans: [Span], position_of: fn(Span) -> Int) -> Vote {
  var counts = Map<Int, Int>(), best = Vote {}
  for span in spans { counts.increment(position_of(span)) }
  for position, count in counts {
    if count > best.count { best = Vote { position, count } }
  }

  best
}

// The heading votes along with the values, which settles it when they're all one width. If it's
// that wide too, numbers are taken to be aligned right, and anything else left.
fn alignment_of(heading: Span, values: [Span], content: Content) -> (Alignment, Int) {
  voters = values + [heading]
  left = most_common(voters, span => span.start)
  right = most_common(voters, span => span.end)
  center = most_common(voters, span => span.start + span.end + span.width() % 2)
  other_center = most_common(voters, span => span.start + span.end - span.width() % 2)
  centered = max(center.count, other_center.count)

  // A center is only known to half a position, so more spans have to agree on one.
  flush = max(left.count, right.count)
  if centered > flush and 4 * centered > 3 * voters.size {
    (:center, heading.start)
  } else if values.is_empty() or 2 * flush <= values.size {
    (:unknown, heading.start)
  } else if right.count > left.count or (right.count == left.count and content == :numbers) {
    (:right, right.position)
  } else {
    (:left, left.position)
  }
}

fn describe(label: Label, samples: [Sample], column: Int) -> Column {
  values = samples.filter_map(sample => sample.runs[column].span(sample.line.words))
  content = content_of(samples, column)
  (alignment, edge) = alignment_of(label.span, values, content)

  var extent = label.span
  for value in values { extent = extent.union(value) }
  Column { name: label.name, heading: label.span, extent, alignment, edge, content }
}

fn describe_all(labels: [Label], samples: [Sample]) -> List<Column> {
  List.filled_by(labels.size, column => describe(labels[column], samples, column))
}

// The labels have to run from left to right, with a gap between each two.
pub fn measure(labels: [Label], lines: [read Line]) -> List<Column> {
  channels = find_channels(labels.map(label => label.span), lines)
  var samples = List<Sample>()
  for line in channels.clear_lines {
    runs = deal(line.words.size, labels.size, (word, column) => {
      line.words[word].span.start <= channels.dividers[column]
    })

    samples.push(Sample { line, runs })
  }

  // A line that overflowed without crossing a channel only shows once the alignments are known.
  draft = describe_all(labels, samples)
  count = samples.size
  samples.retain(sample => not looks_pushed(sample.line, sample.runs, draft))
  if samples.size == count { draft } else { describe_all(labels, samples) }
}
