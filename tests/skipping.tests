// A plain model of which lines are skipped, written from "Pages" in NOTES.md. It shares no code
// with the reader.

import spacetable { SkipReason, SkippedLine }

type Printed { number: Int, text: Text, words: List<Text>, starts_page: Bool, reason: SkipReason? }

fn printed_lines(text: Str) -> List<Printed> {
  var lines = List<Printed>()
  for index, whole in text.replace("\r\n", "\n").replace("\r", "\n").split('\n').list() {
    for page, line in whole.split('\u{c}').list() {
      words = line.words().map(word => copy word)
      lines.push(Printed {
        number: index + 1,
        text: line,
        words,
        starts_page: page > 0,
        reason: none,
      })
    }
  }

  lines
}

fn Printed.is_row(self) -> Bool { not @words.is_empty() and @reason is none }

fn Printed.has_stroke_of(self, width: Int) -> Bool {
  @words.all(word => word.chars.all(char => "-=_+─━═".contains("{char}")))
    and @words.any(word => word.char_count() >= width)
}

fn Printed.without_digits(self) -> List<List<u8>> {
  @words.map(word => word.bytes.filter(byte => not byte.is_digit()))
}

fn is_whole(word: Str) -> Bool { word != "" and word.bytes.all(byte => byte.is_digit()) }

fn Printed.names_a_page(self) -> Bool {
  @words[0].lower_ascii() == "page" and match @words[1..] {
    [number] => number.count("/") <= 1 and number.split('/').all(is_whole)
    [number, of, count] => is_whole(number) and of.lower_ascii() == "of" and is_whole(count)
    else => false
  }
}

// Marks the title above a repeated heading. `first` is the title of the first page.
fn mark_later_title(edit lines: List<Printed>, heading: Int, first: [Printed]) {
  after_heading = (lines[..heading].find_last_where(line => line.reason == :heading) else -1) + 1
  page_start = lines[..=heading].find_last_where(line => line.starts_page) else -1
  above = indexes_of_rows(lines).filter(at => max(after_heading, page_start) <= at < heading)
  if page_start >= after_heading and above.size <= max(first.size, 1) {
    for at in above { lines[at].reason = :title }
    return
  }

  for at in above.last_items(first.size).reversed() {
    if not first.any(line => line.without_digits() == lines[at].without_digits()) { return }
    lines[at].reason = :title
  }
}

// Returns the lines above the first heading, from below the last one that's worded like a row. The
// rows that count start each page, and end at a break or where the next title could start.
fn first_title(lines: [Printed], tops: [Int], bottoms: [Int]) -> List<Printed> {
  above = lines.filter(line => line.reason == :title)
  var rows = List<Printed>()
  for page, bottom in bottoms {
    end = tops.get(page + 1) else lines.size
    var under = indexes_of_rows(lines).filter(at => bottom < at < end)
    if end < lines.size { under.truncate(max(under.size - above.size, 0)) }
    for count, at in under {
      if lines[at].starts_page or at != under[0] + count { break }
      rows.push(lines[at])
    }
  }

  last_row = above.find_last_where(line => {
    rows.any(row => row.without_digits() == line.without_digits())
  })

  copy above[(last_row else -1) + 1..]
}

fn indexes_of_rows(lines: [Printed]) -> List<Int> {
  List.filled_by(lines.size, at => at).filter(at => lines[at].is_row())
}

// Returns the words of the first lines that could be headings, from a given line on.
pub fn heading_in(text: Str, heading_line: Int, height: Int) -> List<List<Text>> {
  printed_lines(text)
    .filter(line => line.number >= heading_line and line.is_row() and not line.has_stroke_of(3))
    .first_items(height)
    .map(line => line.words)
}

// The heading is looked for from `heading_line` on. If that's none, the text starts with rows and
// has no title.
pub fn lines_to_skip(text: Str, heading: [List<Text>], heading_line: Int?) -> List<SkippedLine> {
  var lines = printed_lines(text)
  for edit line in lines {
    if line.has_stroke_of(3) { line.reason = :rule }
  }

  worded = indexes_of_rows(lines).filter(at => lines[at].number >= (heading_line else 1))
  var tops = List<Int>(), bottoms = List<Int>()
  for first in 0..=worded.size - heading.size {
    stack = worded[first..first + heading.size]
    if lines[stack[0]].reason == :heading or stack.map(at => lines[at].words) != heading {
      continue
    }

    for at in stack { lines[at].reason = :heading }
    tops.push(stack[0])
    bottoms.push(stack[stack.size - 1])
  }

  for at in indexes_of_rows(lines) {
    if bottoms.has(at - 1) and lines[at].has_stroke_of(2) { lines[at].reason = :rule }
    if heading_line is not none and at < tops[0] { lines[at].reason = :title }
  }

  title = first_title(lines, tops, bottoms)
  for top in tops { mark_later_title(edit lines, top, title) }

  for at in indexes_of_rows(lines) {
    is_apart_above = lines[at].starts_page or (at > 0 and lines[at - 1].words.is_empty())
    is_apart_below = lines.get(at + 1) is not some(next) or next.starts_page or not next.is_row()
    if is_apart_above and is_apart_below and lines[at].names_a_page() {
      lines[at].reason = :page_number
    }
  }

  lines.filter_map(line => SkippedLine {
    line: line.number,
    reason: try line.reason,
    text: line.text,
  })
}
