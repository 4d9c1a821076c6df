// Infers each column's extent, alignment and content from the lines under the headings.

import ./cells { Run, deal, has_doubtful_split, is_out_of_line }
import ./channels { find_channels }
import ./columns { Alignment, Column, Content, Value, slot_of }
import ./lines { Line, Span }

// What a column is measured from: its name, and the span of its words, its stroke or the margin.
pub data Anchor { name: Text, span: Span }

// A line that's clear of every channel, with the words that lie between each two.
type Sample { line: read Line, runs: List<Run> }

// What the samples have in one column. `slots` counts the values that have each slot. Dashes for
// nil are kept apart from the `values`, as they have no say in how those line up.
type Tally {
  values: List<Value> = [],
  nils: List<Span> = [],
  content: Content = :empty,
  slots: Map<Span, Int> = Map(),
  signs: Set<Int> = Set(),
}

fn Tally.add(edit self, line: Line, run: Run) {
  value = run.value(line) else return
  if value.is_nil { @nils.push(value.span) } else { @values.push(value) }
  if line.sign_of(run.first) is not none or line.is_clear_sign(run.first) {
    _ = @signs.add(line.head_of(run.first).span.start)
  }

  if run.size() > 1 {
    @content = :phrases
    for word in run.first + 1..run.end {
      if slot_of(line, word) is some(slot) { @slots.increment(slot) }
    }
  } else if @content is :empty | :numbers {
    @content = if line.is_number(run.first) { :numbers } else { :words }
  }
}

fn Tally.usual_slots(self) -> List<Span> {
  @slots.filter_map((slot, count) => if 2 * count > @values.size { slot } else { none })
}

type Vote { position: Int = 0, count: Int = 0 }

// Finds the position that the most voters have in common. In a tie, the earlier voter wins.
fn most_common<T>(voters: [T], position_of: fn(T) -> Int) -> Vote {
  var counts = Map<Int, Int>(), best = Vote {}
  for voter in voters { counts.increment(position_of(voter)) }
  for position, count in counts {
    if count > best.count { best = Vote { position, count } }
  }

  best
}

// The heading votes along with the values, which settles it when they're all one width. If it's
// that wide too, numbers are taken to be aligned right, and anything else left.
fn alignment_of(heading: Span, values: [Span], content: Content) -> (Alignment, Vote) {
  voters = values + [heading]
  left = most_common(voters, span => span.start)
  right = most_common(voters, span => span.end)
  center = most_common(voters, span => span.start + span.end + span.width() % 2)
  other_center = most_common(voters, span => span.start + span.end - span.width() % 2)
  centered = max(center.count, other_center.count)

  // A center is only known to half a position, so more spans have to agree on one.
  flush = max(left.count, right.count)
  if centered > flush and 4 * centered > 3 * voters.size {
    (:center, Vote { position: heading.start, count: centered })
  } else if values.is_empty() or 2 * flush <= values.size {
    (:unknown, Vote { position: heading.start, count: flush })
  } else if right.count > left.count or (right.count == left.count and content == :numbers) {
    (:right, right)
  } else {
    (:left, left)
  }
}

// Returns the point that most of the values share, unless their alignment had more votes.
fn point_of(heading: Span, values: [Value], content: Content, alignment_votes: Int) -> Int? {
  point = most_common(values.filter_map(value => value.point), position => position)
  if 2 * point.count <= values.size { return none }

  // Where a mark stands a space after some numbers, and no tail sticks out, the edge says it all.
  ends =
    values.filter_map(value => if value.point == point.position { value.span.end } else { none })
  if content == :phrases and ends.all(end => end == ends[0]) { return none }

  // The heading votes for the point by ending over the tails.
  has_heading = ends.any(end => point.position <= heading.end <= end)
  votes = point.count + if has_heading { 1 } else { 0 }
  if votes >= alignment_votes { point.position } else { none }
}

fn starting_by(margin: Int, span: Span) -> Span { Span { ..span, start: max(span.start, margin) } }

// `margin` is the first position that's clear of the column before. A sign may be left of that, as
// the channels only keep the amounts apart, and then it's no part of the extent.
fn describe(anchor: Anchor, tally: Tally, margin: Int) -> Column {
  spans = tally.values.map(value => starting_by(margin, value.span))
  content = tally.content
  (alignment, vote) = alignment_of(anchor.span, spans, content)
  point = point_of(anchor.span, tally.values, content, vote.count)

  var extent = anchor.span
  for span in spans { extent = extent.union(span) }
  for span in tally.nils { extent = extent.union(starting_by(margin, span)) }
  for sign in tally.signs {
    if sign >= margin { extent.start = min(extent.start, sign) }
  }

  Column {
    name: anchor.name,
    heading: anchor.span,
    extent,
    alignment,
    edge: vote.position,
    content,
    point,
    slots: tally.usual_slots(),
    signs: tally.signs.keys(),
  }
}

// Tallies all the columns in one pass, since fetching a line costs more than looking at it.
fn describe_all(anchors: [Anchor], samples: [Sample]) -> List<Column> {
  var tallies = List.filled(anchors.size, Tally {})
  for sample in samples {
    for column, run in sample.runs { tallies[column].add(sample.line, run) }
  }

  var columns = List<Column>()
  for at, anchor in anchors {
    margin = if columns.last() is some(before) { before.extent.end + 1 } else { 0 }
    columns.push(describe(anchor, tallies[at], margin))
  }

  columns
}

fn Sample.is_tidy(self, columns: [Column]) -> Bool {
  every index, run in @runs { not is_out_of_line(@line, run, columns[index]) }
}

// Whether a value is wider than any in the tidy lines, and it or a later one is out of line. An
// indent is out of line without any such cause.
fn Sample.pushes_later_values(self, draft: [Column], tidy: [Column]) -> Bool {
  var has_overflowed = false
  for index, run in @runs {
    value = run.value(@line) else continue
    is_out = is_out_of_line(@line, run, draft[index])
    if has_overflowed and is_out { return true }

    if value.point is not none and tidy[index].point is not none {
      if tidy[index].is_overfilled_by(value) { return true }
      continue
    }

    extent = tidy[index].extent
    if value.span.end > extent.end and value.span.width() > extent.width() {
      if is_out and draft[index].alignment == :right { return true }
      has_overflowed = true
    }
  }

  false
}

// Returns a column for each anchor. Those have to run from left to right, with a gap between each
// two.
pub fn measure(anchors: [Anchor], lines: [read Line]) -> List<Column> {
  channels = find_channels(anchors.map(anchor => anchor.span), lines)
  var samples = List<Sample>()
  for line in channels.clear_lines {
    runs = deal(line.words.size, anchors.size, (word, column) => {
      line.words[word].span.start <= channels.dividers[column]
    })

    samples.push(Sample { line, runs })
  }

  // A line that overflowed without crossing a channel only shows once the alignments are known.
  draft = describe_all(anchors, samples)
  if samples.all(sample => sample.is_tidy(draft)) { return draft }
  tidy = describe_all(anchors, samples.filter(sample => sample.is_tidy(draft)))
  samples.retain(sample => {
    not has_doubtful_split(sample.line, sample.runs, draft)
      and not sample.pushes_later_values(draft, tidy)
  })

  describe_all(anchors, samples)
}
