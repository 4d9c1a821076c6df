// Finds the vertical channel of blank space between each heading and the next.

import ./edges { count_edges }
import ./lines { Line, Span }

// `dividers` has a position inside each channel. `clear_lines` are the lines with no text on any.
pub data Channels { dividers: List<Int>, clear_lines: List<read Line> }

// How many lines stand in the way at one position. `phrases` also counts those that only have the
// space between two words there, and counts them twice if they have a wider space nearby.
// A price is a sign and its amount, along with the spaces between them.
type Crossings { phrases: Int = 0, words: Int = 0, has_price: Bool = false }

// A price that stops short of the next heading is surer to be one value than any phrase is. One
// that reaches it only breaks a tie, since its sign may turn out to be in a column of its own.
const price_weight = 3

type Stretch { span: Span, crossings: Crossings }

// Divides a gap into stretches that are equally clear.
fn stretches_of(gap: Span, lines: [read Line]) -> List<Stretch> {
  var counts = List.filled(gap.width(), Crossings {})
  for line in lines {
    first = line.first_word_past(gap.start)
    end = min(line.first_word_past(gap.end) + 1, line.words.size)
    has_wide_space = any index in max(first, 1)..end { not line.is_tight_before(index) }
    for index in first..end {
      span = line.words[index].span
      if line.is_tight_before(index) and gap.start < span.start <= gap.end {
        counts[span.start - 1 - gap.start].phrases += if has_wide_space { 2 } else { 1 }
      }

      if line.sign_of(index) is some(sign) {
        for position in max(sign.span.start, gap.start)..min(span.end, gap.end) {
          counts[position - gap.start].has_price = true
          if span.end <= gap.end { counts[position - gap.start].phrases += price_weight }
        }
      }

      for position in max(span.start, gap.start)..min(span.end, gap.end) {
        counts[position - gap.start].phrases += 1
        counts[position - gap.start].words += 1
      }
    }
  }

  var stretches = List<Stretch>(), start = gap.start
  for run in counts.chunks_by(count => count) {
    stretches.push(Stretch { span: Span { start, end: start + run.size }, crossings: run[0] })
    start += run.size
  }

  stretches
}

// `start` is where the left heading's column starts, as its values may lie before the heading.
fn find_divider(start: Int, left: Span, right: Span, lines: [read Line]) -> Int {
  stretches = stretches_of(Span { start: left.end, end: right.start }, lines)
  open = stretches.filter(each => each.crossings.phrases == 0).map(each => each.span)
  has_left_text = lines.any(line => {
    first = line.first_word_past(start)
    first < line.words.size and line.head_of(first).span.start < left.end
  })

  // Values that line up with a heading show where the channel should be, even if some cross it.
  [left_edges, right_edges] = count_edges([left, right], lines) else panic("there are two")

  // If no value follows padding there, a phrase may only happen to have a word at the heading.
  may_be_chance = right_edges.padded_starts == 0
    and has_left_text
    and not left_edges.is_flush_left()
    and open.any(each => each.width() > 1)
  if right_edges.is_flush_left() and not may_be_chance {
    // Words that just fill the heading may be the ends of values, as "9:15" ends "1/7/27   9:15".
    may_be_ends =
      has_left_text and right_edges.ends >= right_edges.starts and open.last()?.end == right.start
    if may_be_ends and open.max_by(each => (each.width(), each.start)) is some(widest) {
      return widest.end - 1
    }

    is_clear = stretches[stretches.size - 1].crossings.words == 0
    return if not is_clear and open.last() is some(last) { last.end - 1 } else { right.start - 1 }
  }

  // A word that follows only some of the values is a mark such as CR, and not the next value.
  if left_edges.is_flush_right() {
    is_always_followed = left_edges.tight_ends == left_edges.filled
    return if not is_always_followed and open.first() is some(first) {
      first.start
    } else {
      min(left_edges.end_of(left), right.start - 1)
    }
  }

  // Text that stands between two headings goes to the one that would otherwise have none.
  if not has_left_text and open.last() is some(last) { return last.end - 1 }
  if right_edges.filled == 0 and open.first() is some(first) { return first.start }

  // Otherwise it's the clearest stretch, and of those the widest. A space in every line is still
  // better than a place that's inside a word in most of them.
  best = stretches.min_by(each => {
    Crossings { phrases, words, has_price } = each.crossings
    cuts_most = 2 * words > lines.size
    (cuts_most, phrases, words, has_price, -each.span.width(), -each.span.start)
  })

  (best else panic("headings don't touch")).span.end - 1
}

// Works from left to right. A line that crosses one channel has no say in the later ones, because
// its overflow has probably pushed the rest of it out of place.
pub fn find_channels(headings: [Span], lines: [read Line]) -> Channels {
  var dividers = List<Int>(), clear_lines = copy lines
  for index in 1..headings.size {
    divider =
      find_divider(dividers.last() else 0, headings[index - 1], headings[index], clear_lines)
    clear_lines.retain(line => not line.has_text_at(divider))
    dividers.push(divider)
  }

  Channels { dividers, clear_lines }
}
