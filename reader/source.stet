// What the claims mean by a visible byte, a line number and a screen position. These go by the
// caller's text alone, as "Text" in NOTES.md describes it, and use none of the reader's code.

import unicode

pub spec fn is_line_ending(byte: u8) -> Bool { byte == '\n' or byte == '\r' or byte == 0x0c }

// Whether `at` is the start of the text, or just after a line ending.
pub spec fn is_at_margin(text: Str, at: Int) -> Bool {
  at == 0 or (0 < at <= text.size and is_line_ending(text[at - 1]))
}

// Whether a line opens with a byte order mark at `at`. The line itself starts after that.
spec fn has_mark_at(text: Str, at: Int) -> Bool {
  is_at_margin(text, at)
    and at + 3 <= text.size
    and text[at] == 0xef
    and text[at + 1] == 0xbb
    and text[at + 2] == 0xbf
}

spec fn starts_line(text: Str, at: Int) -> Bool {
  has_mark_at(text, at - 3) or (is_at_margin(text, at) and not has_mark_at(text, at))
}

pub spec fn is_visible(text: Str, at: Int) -> Bool {
  0 <= at < text.size
    and text[at] != ' '
    and text[at] != '\t'
    and not is_line_ending(text[at])
    and not (has_mark_at(text, at) or has_mark_at(text, at - 1) or has_mark_at(text, at - 2))
}

// Every kind of escape code starts with this byte.
pub spec fn is_plain(text: Str) -> Bool {
  every at in 0..text.size { text[at] != 0x1b }
}

pub spec fn line_number_at(text: Str, at: Int) -> Int {
  if at <= 0 or at > text.size { return 1 }
  is_lone_return = text[at - 1] == '\r' and not (at < text.size and text[at] == '\n')
  line_number_at(text, at - 1) + if text[at - 1] == '\n' or is_lone_return { 1 } else { 0 }
}

// Where the run of visible bytes that ends just before `at` starts.
pub spec fn word_start(text: Str, at: Int) -> Int {
  claim result <= at

  if at > 0 and is_visible(text, at - 1) { word_start(text, at - 1) } else { at }
}

pub spec fn width_between(text: Str, first: Int, end: Int) -> Int {
  if 0 <= first <= end <= text.size and text.slice(first, end) is some(word) {
    unicode.display_width(word)
  } else {
    0
  }
}

// Where a terminal's cursor is, once it has printed the text before `at`.
pub spec fn position_at(text: Str, at: Int) -> Int {
  decreases at

  if at <= 0 or at > text.size or is_at_margin(text, at) or starts_line(text, at) { return 0 }
  if text[at - 1] == ' ' { return position_at(text, at - 1) + 1 }
  if text[at - 1] == '\t' { return (position_at(text, at - 1) / 8 + 1) * 8 }
  first = word_start(text, at - 1)
  position_at(text, first) + width_between(text, first, at)
}

// Whether `line` is the whole of a line of the text, that starts at `offset`.
pub spec fn is_line_at(text: Str, line: Str, offset: Int) -> Bool {
  end = offset + line.size
  starts_line(text, offset)
    and end <= text.size
    and (every at in offset..end {
      text[at] == line[at - offset] and not is_line_ending(text[at])
    })
    and (end == text.size or is_line_ending(text[end]))
}

pub proof fn a_line_has_one_number(text: Str, first: Int, end: Int) {
  require 0 <= first <= end <= text.size and every at in first..end { not is_line_ending(text[at]) }
  claim every at in first..=end { line_number_at(text, at) == line_number_at(text, first) }

  if first < end { a_line_has_one_number(text, first, end - 1) }
}
