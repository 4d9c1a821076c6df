// Finds the vertical channel of blank space between each heading and the next.

import ./edges { count_edges }
import ./lines { Line, Span }

// `dividers` has a position inside each channel. `clear_lines` are the lines with no text on any.
pub data Channels { dividers: List<Int>, clear_lines: List<read Line> }

// Returns the stretches of a gap where the fewest lines have text. That's usually none of them, but
// a value that overflows may cross the whole gap.
fn clearest_stretches(gap: Span, lines: [read Line]) -> List<Span> {
  var crossings = List.filled(gap.end - gap.start, 0)
  for line in lines {
    for word in line.words[line.first_word_past(gap.start)..] {
      if word.span.start >= gap.end { break }
      for position in max(word.span.start, gap.start)..min(word.span.end, gap.end) {
        crossings[position - gap.start] += 1
      }
    }
  }

  fewest = crossings.min()
  var stretches = List<Span>(), start = gap.start
  for run in crossings.chunks_by(count => count) {
    if run[0] == fewest { stretches.push(Span { start, end: start + run.size }) }
    start += run.size
  }

  stretches
}

fn find_divider(left: Span, right: Span, lines: [read Line]) -> Int {
  stretches = clearest_stretches(Span { start: left.end, end: right.start }, lines)

  // A narrower stretch may be no more than the space between two words of a value.
  sure =
    stretches.filter(each => each.width() > 1 and not lines.any(line => line.has_text_in(each)))

  // Failing that, values that line up with a heading show where the channel should be.
  left_edges = count_edges(left, lines)
  right_edges = count_edges(right, lines)
  if right_edges.is_flush_left() {
    is_clear = not lines.any(line => line.has_text_at(right.start - 1))
    return if not is_clear and sure.last() is some(last) { last.end - 1 } else { right.start - 1 }
  }

  if left_edges.is_flush_right() { return sure.first()?.start else left.end }

  // Text that stands between two headings goes to the one that would otherwise have none.
  if left_edges.filled == 0 { return stretches[stretches.size - 1].end - 1 }
  if right_edges.filled == 0 and sure.first() is some(first) { return first.start }

  widest = stretches.max_by(each => (each.width(), each.start)) else panic("headings don't touch")
  widest.end - 1
}

// Works from left to right. A line that crosses one channel has no say in the later ones, because
// its overflow has probably pushed the rest of it out of place.
pub fn find_channels(headings: [Span], lines: [read Line]) -> Channels {
  var dividers = List<Int>(), clear_lines = copy lines
  for index in 1..headings.size {
    divider = find_divider(headings[index - 1], headings[index], clear_lines)
    clear_lines.retain(line => not line.has_text_at(divider))
    dividers.push(divider)
  }

  Channels { dividers, clear_lines }
}
