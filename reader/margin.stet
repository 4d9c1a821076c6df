// The margin column is an unnamed one that's alone at the left of the first heading, as in the
// output of free. Unlike other unnamed columns it needs no stroke, since the margin places it.

import unicode
import ./columns { Column }
import ./lines { Line, Span }
import ./strokes { room_between, within }

pub const left_margin = Span { start: 0, end: 0 }

// `rank` is that of its stroke, if it has one.
pub data MarginColumn { rank: Size? }

// Returns where this is on some pages: at its stroke, or else at the margin. Returns none if it's
// absent, as the next column takes up its room. `measured` has the columns of earlier pages, if
// any.
pub fn MarginColumn.locate(
  self,
  first_heading: Span,
  bare_strokes: [Span],
  body: [read Line],
  measured: [Column],
) -> Span? {
  strokes = within(room_between(none, first_heading), bare_strokes)
  if @rank is some(rank) and not strokes.is_empty() { return strokes[min(rank, strokes.size - 1)] }

  may_grow_left = measured.get(1) is some(next) and next.alignment != :left
  is_taken = first_heading.start == 0 or (may_grow_left and fills_margin(first_heading, body))
  if is_taken { none } else { left_margin }
}

// With no stroke of its own, this keeps its room even if the first heading's stroke runs over that.
pub fn MarginColumn.allows_stretch(self, first_heading: Span, stretched: Span) -> Bool {
  @rank is not none or first_heading.start == 0 or stretched.start > 0
}

// Whether a line starts with a value that's clear of the first heading, as in "Mem:   1024". One
// space is enough after a marker, as in "* main".
fn has_margin_value(line: Line, heading: Span) -> Bool {
  value = line.first_word_past(heading.start)
  if value == 0 or not line.has_text_in(heading) { return false }
  if not line.is_tight_before(value) { return true }

  line.words[1].span.start == heading.start
    and line.text_of(line.words[0]).chars
      .all(char => not unicode.is_letter(char) and not char.is_digit())
}

// Whether some lines call for a margin column.
pub fn has_margin_values(first_heading: Span, lines: [read Line]) -> Bool {
  2 * lines.count(line => has_margin_value(line, first_heading))
    > lines.count(line => line.words[0].span.start < first_heading.start)
}

// Whether the first heading's own values take up the room at its left, as they may if they're
// aligned right.
fn fills_margin(first_heading: Span, lines: [read Line]) -> Bool {
  lines.all(line => line.words[0].span.end > first_heading.start)
    and lines.any(
      line => line.head_of(0).span.start == 0 and line.words[0].span.end == first_heading.end
    )
}
