// A plain model of which lines are skipped, written from "Pages" in NOTES.md. It shares no code
// with the reader.

import spacetable { Column, Layout, SkipReason, SkippedLine, Table }
import ./full_rows { could_be_full_row, is_plainly_full_row, spans_in }

type Printed { number: Int, text: Text, words: List<Text>, starts_page: Bool, reason: SkipReason? }

fn printed_lines(text: Str) -> List<Printed> {
  var lines = List<Printed>()
  for index, whole in text.replace("\r\n", "\n").replace("\r", "\n").split('\n').list() {
    for page, line in whole.split('\u{c}').list() {
      words = line.words().map(word => copy word)
      lines.push(Printed {
        number: index + 1,
        text: line,
        words,
        starts_page: page > 0,
        reason: none,
      })
    }
  }

  lines
}

fn Printed.is_row(self) -> Bool { not @words.is_empty() and @reason is none }

fn Printed.has_stroke_of(self, width: Int) -> Bool {
  @words.all(word => word.chars.all(char => "-=_+─━═".contains("{char}")))
    and @words.any(word => word.char_count() >= width)
}

fn Printed.without_digits(self) -> List<List<u8>> {
  @words.map(word => word.bytes.filter(byte => not byte.is_digit()))
}

fn is_whole(word: Str) -> Bool { word != "" and word.bytes.all(byte => byte.is_digit()) }

fn Printed.names_a_page(self) -> Bool {
  @words[0].lower_ascii() == "page" and match @words[1..] {
    [number] => number.count("/") <= 1 and number.split('/').all(is_whole)
    [number, of, count] => is_whole(number) and of.lower_ascii() == "of" and is_whole(count)
    else => false
  }
}

// Marks the title above a repeated heading. `first` is the title of the first page.
fn mark_later_title(edit lines: List<Printed>, heading: Int, first: [Printed]) {
  after_heading = (lines[..heading].find_last_where(line => line.reason == :heading) else -1) + 1
  page_start = lines[..=heading].find_last_where(line => line.starts_page) else -1
  above = indexes_of_rows(lines).filter(at => max(after_heading, page_start) <= at < heading)
  if page_start >= after_heading and above.size <= max(first.size, 1) {
    for at in above { lines[at].reason = :title }
    return
  }

  for at in above.last_items(first.size).reversed() {
    if not first.any(line => line.without_digits() == lines[at].without_digits()) { return }
    lines[at].reason = :title
  }
}

// Returns the lines above the first heading, from below the last one that's worded like a row. The
// rows that count start each page, and end at a break or where the next title could start.
fn first_title(lines: [Printed], tops: [Int], bottoms: [Int]) -> List<Printed> {
  above = lines.filter(line => line.reason == :title)
  var rows = List<Printed>()
  for page, bottom in bottoms {
    end = tops.get(page + 1) else lines.size
    var under = indexes_of_rows(lines).filter(at => bottom < at < end)
    if end < lines.size { under.truncate(max(under.size - above.size, 0)) }
    for count, at in under {
      if lines[at].starts_page or at != under[0] + count { break }
      rows.push(lines[at])
    }
  }

  last_row = above.find_last_where(line => {
    rows.any(row => row.without_digits() == line.without_digits())
  })

  copy above[(last_row else -1) + 1..]
}

fn indexes_of_rows(lines: [Printed]) -> List<Int> {
  List.filled_by(lines.size, at => at).filter(at => lines[at].is_row())
}

// Returns the words of the first lines that could be headings, from a given line on.
pub fn heading_in(text: Str, heading_line: Int, height: Int) -> List<List<Text>> {
  printed_lines(text)
    .filter(line => line.number >= heading_line and line.is_row() and not line.has_stroke_of(3))
    .first_items(height)
    .map(line => line.words)
}

// The heading is looked for from `heading_line` on. If that's none, the text starts with rows and
// has no title. Also returns the index of each heading's first line.
fn marked_lines(
  text: Str,
  heading: [List<Text>],
  heading_line: Int?,
) -> (List<Printed>, List<Int>) {
  var lines = printed_lines(text)
  for edit line in lines {
    if line.has_stroke_of(3) { line.reason = :rule }
  }

  worded = indexes_of_rows(lines).filter(at => lines[at].number >= (heading_line else 1))
  var tops = List<Int>(), bottoms = List<Int>()
  for first in 0..=worded.size - heading.size {
    stack = worded[first..first + heading.size]
    if lines[stack[0]].reason == :heading or stack.map(at => lines[at].words) != heading {
      continue
    }

    for at in stack { lines[at].reason = :heading }
    tops.push(stack[0])
    bottoms.push(stack[stack.size - 1])
  }

  for at in indexes_of_rows(lines) {
    if bottoms.has(at - 1) and lines[at].has_stroke_of(2) { lines[at].reason = :rule }
    if heading_line is not none and at < tops[0] { lines[at].reason = :title }
  }

  title = first_title(lines, tops, bottoms)
  for top in tops { mark_later_title(edit lines, top, title) }

  for at in indexes_of_rows(lines) {
    is_apart_above = lines[at].starts_page or (at > 0 and lines[at - 1].words.is_empty())
    is_apart_below = lines.get(at + 1) is not some(next) or next.starts_page or not next.is_row()
    if is_apart_above and is_apart_below and lines[at].names_a_page() {
      lines[at].reason = :page_number
    }
  }

  (lines, tops)
}

// Returns the columns that the line at `at` is under. They're what the layout makes of the rows of
// its page, and of the other pages whose headings are in the same place.
fn columns_at(lines: [Printed], tops: [Int], height: Int, at: Int, layout: Layout) -> List<Column> {
  page = tops.find_last_where(top => top < at) else return layout.columns
  headings = tops.map(top => {
    copy lines[top..].filter(line => line.reason == :heading).first_items(height)
  })

  places = headings.map(heading => heading.map(line => spans_in(line.text)))
  var alike = List<Printed>()
  for index, top in tops {
    if places[index] == places[page] {
      alike.extend(lines[top..(tops.get(index + 1) else lines.size)])
    }
  }

  // Titles and page numbers have no say, so a rule takes the place of each.
  texts = alike.map(line => if line.reason is some(:title | :page_number) {
    "\n---"
  } else {
    copy line.text
  })

  table = layout.parse(texts.join("\n"))
  if not table.rows.is_empty() { return table.layout.columns }

  // It takes a row to learn where the headings are. If they've moved, they're all there is to go
  // by.
  moved = layout.parse(texts.join("\n") + "\nx").layout.columns
  spans = moved.map(column => column.heading)
  if spans == layout.columns.map(column => column.heading) { return layout.columns }
  moved.map(column => {
    span = column.heading
    Column {
      name: "",
      heading: span,
      extent: span,
      alignment: :unknown,
      edge: span.start,
      content: :empty,
      is_absent: column.is_absent,
    }
  })
}

// Checks a table that `layout` read. The other arguments are those of `marked_lines`.
pub fn check_skipped(
  table: Table,
  layout: Layout,
  text: Str,
  heading: [List<Text>],
  heading_line: Int?,
) {
  (lines, tops) = marked_lines(text, heading, heading_line)
  var listed = 0
  for at, line in lines {
    reason = line.reason else continue
    is_listed = table.skipped.get(listed)
      == SkippedLine { line: line.number, reason, text: line.text }
    if is_listed { listed += 1 }
    if reason is :heading | :rule or (heading_line is not none and at < tops[0]) {
      expect is_listed
      continue
    }

    columns = columns_at(lines, tops, heading.size, at, layout).filter(each => not each.is_absent)
    if is_listed {
      expect not is_plainly_full_row(line.text, columns)
    } else {
      expect could_be_full_row(line.text, columns)
      expect table.rows.any(row => {
        words = row.cells.flat_map(cell => cell.text.words().map(word => copy word))
        row.line == line.number and row.fit == :uncertain and words == line.words
      })
    }
  }

  expect listed == table.skipped.size
}
