// Looks at how the values under a heading line up with it.

import ./lines { Line, Span }

// Counts the lines that have text under a heading, and those where a word starts or ends just where
// it does. A start is padded if it follows more than one space, and an end is tight if another word
// follows after one. `amounts` are the values that share a point under the heading, if most do.
// They all count as ending with the heading if it ends over their tails, unless they all start with
// it.
pub data Edges {
  filled: Int = 0,
  starts: Int = 0,
  ends: Int = 0,
  padded_starts: Int = 0,
  tight_ends: Int = 0,
  amounts: Amounts? = none,
}

// Some amounts that have their points in the same place. `end` is where the longest tail ends.
// `off_ends` counts those that don't end just where their heading does.
pub data Amounts {
  point: Int,
  end: Int,
  count: Int = 0,
  off_ends: Int = 0,
  tight_off_ends: Int = 0,
}

fn Edges.add_line(edit self, heading: Span, line: Line, edit by_point: Map<Int, Amounts>) {
  if not line.has_text_in(heading) { return }
  @filled += 1

  first = line.first_word_past(heading.start)
  if line.words[first].span.start == heading.start {
    @starts += 1
    if not line.is_tight_before(first) { @padded_starts += 1 }
  }

  var last = first
  while line.words.get(last + 1) is some(next) and next.span.start < heading.end { last += 1 }
  word = line.words[last]
  is_tight = line.is_tight_before(last + 1)
  if word.span.end == heading.end {
    @ends += 1
    if is_tight { @tight_ends += 1 }
  }

  point = line.point_of(word) else return
  edit amounts = by_point.get_or_insert(point, Amounts { point, end: point })
  amounts.count += 1
  amounts.end = max(amounts.end, word.span.end)
  if word.span.end != heading.end {
    amounts.off_ends += 1
    if is_tight { amounts.tight_off_ends += 1 }
  }
}

// Takes in the amounts at one point, once every line has been counted.
fn Edges.add_amounts(edit self, heading: Span, amounts: Amounts) {
  if 2 * amounts.count <= @filled or amounts.point > heading.end { return }
  @amounts = amounts
  if amounts.end < heading.end or @starts == @filled { return }
  @ends += amounts.off_ends
  @tight_ends += amounts.tight_off_ends
}

// Counts for all the headings in one pass, since fetching a line costs more than looking at it.
pub fn count_edges(headings: [Span], lines: [read Line]) -> List<Edges> {
  var edges = List.filled(headings.size, Edges {})
  var by_point = List.filled(headings.size, Map<Int, Amounts>())
  for line in lines {
    for index, heading in headings { edges[index].add_line(heading, line, edit by_point[index]) }
  }

  for index, heading in headings {
    for _, amounts in by_point[index] { edges[index].add_amounts(heading, amounts) }
  }

  edges
}

// Returns where a heading ends, along with any tails that stick out past it.
pub fn Edges.end_of(self, heading: Span) -> Int { max(heading.end, @amounts?.end else 0) }

// Whether most values start where the heading does. If they end with it too, it takes padding to
// show that they aren't the last words of longer values.
pub fn Edges.is_flush_left(self) -> Bool {
  (2 * @starts > @filled and @starts > @ends)
    or (@filled > 0 and 2 * @padded_starts >= @filled and @padded_starts >= @ends)
}

pub fn Edges.is_flush_right(self) -> Bool { 2 * @ends > @filled and @ends > @starts }

// Whether every value starts where the heading does, and not because it's the same width.
pub fn Edges.only_starts(self) -> Bool { @starts == @filled and @ends < @filled }

pub fn Edges.only_ends(self) -> Bool { @ends == @filled and @starts < @filled }

// Whether some amounts that line up have more or less of a tail than the heading covers.
pub fn Edges.has_loose_tails(self) -> Bool { @amounts is some(amounts) and amounts.off_ends > 0 }
