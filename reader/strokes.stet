// Finds the strokes of an underline that have no heading, and the values that have none.

import ./heading_gaps { columns_by_underline }
import ./lines { Line, Span, merge_spans }

// A stroke with no heading over it. `rank` counts the others between it and the heading before.
pub data BareStroke { span: Span, rank: Size }

// There are none unless each of the heading's words has one stroke. A word may stick out past its
// own, so the bare strokes are cut short where they'd touch one.
pub fn find_bare_strokes(words: [Span], strokes: [Span]) -> List<BareStroke> {
  if columns_by_underline(words, strokes) is none { return [] }
  var bare = List<BareStroke>(), rank = 0
  for stroke in strokes {
    next = words.partition_point(word => word.end <= stroke.start)
    if words.get(next)?.overlaps(stroke) == true {
      rank = 0
      continue
    }

    room = room_between(words.get(next - 1), words.get(next))
    span = Span { start: max(stroke.start, room.start), end: min(stroke.end, room.end) }
    if span.width() <= 0 { continue }
    bare.push(BareStroke { span, rank })
    rank += 1
  }

  bare
}

// Returns the positions that a column could take up between two others, if it has them.
pub fn room_between(left: Span?, right: Span?) -> Span {
  Span {
    start: if left is some(span) { span.end + 1 } else { 0 },
    end: if right is some(span) { span.start - 1 } else { Int.max_value() },
  }
}

pub fn within(room: Span, spans: [Span]) -> List<Span> {
  spans.filter(span => room.start <= span.start and span.end <= room.end)
}

// Returns where a line's phrases are, without any leading signs. A word that starts just where a
// place does starts a phrase. One that runs from a place into the next has overflowed, and may have
// pushed the rest, so it and they are left out.
fn values_on(line: Line, places: [Span]) -> List<Span> {
  var values = List<Span>()
  for index, word in line.words {
    if line.is_leading_sign(index) { continue }
    var value = word.span
    reached = places.partition_point(place => place.start < value.end) - 1
    if line.is_tight_before(index)
        and not line.is_leading_sign(index - 1)
        and places.get(reached)?.start != value.start {
      value = value.union(values.pop() else panic("the word before is in a value"))
    }

    if places.get(reached - 1)?.overlaps(value) == true { break }
    values.push(value)
  }

  values
}

// Returns the bare strokes that have a value on some line. `strokes` is the whole underline.
pub fn with_values(bare: [BareStroke], strokes: [Span], lines: [read Line]) -> List<BareStroke> {
  bare.filter(stroke => lines.any(line => {
    line.has_text_in(stroke.span)
      and values_on(line, strokes).any(value => value.overlaps(stroke.span))
  }))
}

// Returns the stretches that have values which are clear of every heading.
pub fn find_stray_values(headings: [Span], lines: [read Line]) -> List<Span> {
  var strays = Set<Span>()
  for line in lines {
    for value in values_on(line, headings) {
      next = headings.get(headings.partition_point(heading => heading.end < value.start))
      if next is not some(heading) or value.end < heading.start { _ = strays.add(value) }
    }
  }

  merge_spans(strays.keys())
}
