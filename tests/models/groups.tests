// A slow model of labelled lines, groups and what each total covers. It shares no code with the
// reader, and looks back through the text for each answer.

import spacetable { Options, Row, SkipReason, Table }

// A labelled line. `rest` has its words after the label, less any "(continued)".
type Labelled {
  number: Int,
  offset: Int,
  text: Text,
  reason: SkipReason,
  level: Int,
  rest: List<Text>,
  is_continued: Bool,
}

type Printed { number: Int, offset: Int, text: Text }

fn words_of(text: Str) -> List<Text> { text.words().map(word => copy word) }

fn printed_lines(text: Str) -> List<Printed> {
  var lines = List<Printed>(), offset = 0
  for line in text.split_in(ascii_set("\n\r\u{c}")) {
    number = text[..offset].replace("\r\n", "\n").bytes.count(byte => byte is '\n' | '\r') + 1
    if not line.is_blank() { lines.push(Printed { number, offset, text: line }) }
    offset += line.size + 1
  }

  lines
}

fn Printed.labelled(self, options: Options) -> Labelled? {
  var labels = options.notes.map(label => (words_of(label), SkipReason.note, 0))
  for index, level in options.levels {
    if level.opening is some(label) { labels.push((words_of(label), :group, index)) }
    if level.total is some(label) { labels.push((words_of(label), :total, index)) }
  }

  words = words_of(@text)
  found = labels.filter(each => words.first_items(each.0.size) == each.0)
  (label, reason, level) = try found.max_by(each => each.0.size)
  rest = words[label.size..].join(" ")
  kept = rest.lower_ascii().trim_suffix("(continued)").size
  Labelled {
    number: @number,
    offset: @offset,
    text: @text,
    reason,
    level,
    rest: words_of(rest[..kept]),
    is_continued: kept < rest.size,
  }
}

// `boundaries` has the totals and the lines that open new groups.
pub type Model { text: Text, labelled: List<Labelled> = [], boundaries: List<Labelled> = [] }

// Returns the last total or new group before a byte, at a level or an outer one.
fn Model.last_before(self, offset: Int, level: Int) -> read Labelled? {
  @boundaries.last_where(each => each.offset < offset and each.level <= level)
}

fn Model.open_group(self, offset: Int, level: Int) -> read Labelled? {
  last = try @last_before(offset, level)
  if last.reason == :group and last.level == level { last } else { none }
}

// Only the headings are taken from the table, since skipping.tests has the model of those. Lines
// that share a number may be alike, so the table's list is followed in order.
pub fn Model.new(text: Str, options: Options, table: Table) -> Model {
  var model = Model { text }, listed = 0
  for printed in printed_lines(text) {
    if table.skipped.get(listed) is some(skip)
        and (skip.line, skip.text) == (printed.number, printed.text) {
      listed += 1
      if skip.reason == :heading { continue }
    }

    line = printed.labelled(options) else continue
    is_new = line.reason == :group and model.open_group(line.offset, line.level)?.rest != line.rest
    if is_new or line.reason == :total { model.boundaries.push(line) }
    model.labelled.push(line)
  }

  model
}

// Returns the text with a space for each byte of its labelled lines.
pub fn Model.blanked(self) -> Text {
  var text = ""
  for line in @labelled {
    text.add(@text[text.size..line.offset] + " ".repeat(line.text.size))
  }

  text + @text[text.size..]
}

fn bytes_of(row: Row) -> List<Int> {
  row.cells.flat_map(cell => cell.pieces.map(piece => piece.first_byte)).sorted()
}

fn Model.check_groups(self, table: Table) {
  for row in table.rows {
    bytes = bytes_of(row)
    expect not @boundaries.any(line => bytes[0] < line.offset < bytes[bytes.size - 1])
    for level in 0..table.groups.size {
      found = table.group_of(row, level).map(group => {
        expect @text[group.piece.first_byte..group.piece.end_byte] == group.value
        (group.piece.line, words_of(group.value), group.is_continued)
      })

      expect found == @open_group(bytes[0], level)
        .map(line => (line.number, copy line.rest, line.is_continued))
    }
  }
}

fn Model.check_totals(self, table: Table) {
  lines = @labelled.filter(line => line.reason == :total)
  expect table.totals.map(total => (total.line, total.level))
    == lines.map(line => (line.number, line.level))
  for index, total in table.totals {
    end = lines[index].offset
    start = @last_before(end, total.level)?.offset else 0
    expect table.rows[total.first_row..total.end_row]
      == table.rows.filter(row => start <= bytes_of(row)[0] < end)
  }
}

pub fn Model.check(self, table: Table) {
  listed = table.skipped.filter(skip => skip.reason is :group | :total | :note)
  expect listed.map(skip => (skip.line, skip.reason, copy skip.text))
    == @labelled.map(line => (line.number, line.reason, copy line.text))
  @check_groups(table)
  @check_totals(table)
}

// Returns where each total and each new group is printed.
pub fn Model.stops(self) -> List<Int> { @boundaries.map(line => line.offset) }

// Says of each total whether its rows may have begun before the text did.
pub fn Model.cut_off_totals(self, has_no_headings: Bool) -> List<Bool> {
  @labelled.filter(line => line.reason == :total).map(total => {
    start = @last_before(total.offset, total.level) else return has_no_headings
    start.reason == :group and start.is_continued
  })
}
