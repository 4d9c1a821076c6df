// Looks at how the values under a heading line up with it.

import ./lines { Line, Span }

// Counts the lines that have text under a heading, and those where a word starts or ends just where
// it does. A start is padded if it follows more than one space, and an end is tight if another word
// follows after one.
pub data Edges {
  filled: Int = 0,
  starts: Int = 0,
  ends: Int = 0,
  padded_starts: Int = 0,
  tight_ends: Int = 0,
}

fn Edges.add_line(edit self, heading: Span, line: Line) {
  if not line.has_text_in(heading) { return }
  @filled += 1

  first = line.first_word_past(heading.start)
  if line.words[first].span.start == heading.start {
    @starts += 1
    if not line.is_tight_before(first) { @padded_starts += 1 }
  }

  last = line.first_word_past(heading.end - 1)
  if line.words.get(last)?.span.end == heading.end {
    @ends += 1
    if line.is_tight_before(last + 1) { @tight_ends += 1 }
  }
}

// Counts for all the headings in one pass, since fetching a line costs more than looking at it.
pub fn count_edges(headings: [Span], lines: [read Line]) -> List<Edges> {
  var edges = List.filled(headings.size, Edges {})
  for line in lines {
    for index, heading in headings { edges[index].add_line(heading, line) }
  }

  edges
}

// Whether most values start where the heading does. If they end with it too, it takes padding to
// show that they aren't the last words of longer values.
pub fn Edges.is_flush_left(self) -> Bool {
  (2 * @starts > @filled and @starts > @ends)
    or (@filled > 0 and 2 * @padded_starts >= @filled and @padded_starts >= @ends)
}

pub fn Edges.is_flush_right(self) -> Bool { 2 * @ends > @filled and @ends > @starts }

// Whether every value starts where the heading does, and not because it's the same width.
pub fn Edges.only_starts(self) -> Bool { @starts == @filled and @ends < @filled }

pub fn Edges.only_ends(self) -> Bool { @ends == @filled and @starts < @filled }
