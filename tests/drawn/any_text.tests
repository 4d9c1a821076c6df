// The rules that have to hold for any text at all, however little it looks like a table.

import random { Rng }
import spacetable { Headings, Level, Options, Problem, SkipReason, Table, Wrapping, parse }
import unicode
import ../helpers { names_of, reloaded }
import ../models/filling { check_filled, random_names }
import ../models/groups { Model }
import ../models/skipped_lines { check_skipped, heading_in }

table Token | text: Str {
  letter    | "a"
  word      | "Name"
  number    | "12"
  decimals  | ".50"
  credit    | "CR"
  bracketed | "(7)"
  long      | "a-very-long-word"
  wide      | "東京"
  accent    | "\u{301}"
  comma     | ","
  rule      | "---"
  dashes    | "--"
  page      | "Page 2"
  page_of   | " of 9"
  footer    | "\t\t Page 3"
  slash     | "/"
  page_name | "page1 2"
  sign      | "$"
  padded    | " €   "
  nil       | "-"
  space     | " "
  gap       | "   "
  tab       | "\t"
  form_feed | "\u{c}"
  carriage  | "\r"
}

// A line either repeats an earlier one, as a heading does, or is new.
type Printed = repeated(u8) | fresh(List<Token>)

fn text_of(printed: [Printed]) -> Text {
  var lines = List<Text>()
  for each_line in printed {
    lines.push(match each_line {
      :repeated(pick) => if lines.is_empty() { "" } else { copy lines[Int(pick) % lines.size] }
      :fresh(tokens) => tokens.map(token => token.text).join("")
    })
  }

  lines.join("\n")
}

fn is_blank(byte: u8) -> Bool { byte is ' ' | '\t' | '\n' | '\r' | 12 }

fn visible_bytes(text: Str) -> Int { text.bytes.count(byte => not is_blank(byte)) }

fn line_number_at(text: Str, offset: Int) -> Int {
  text[..offset].replace("\r\n", "\n").bytes.count(byte => byte is '\n' | '\r') + 1
}

// Returns where a terminal's cursor is, once it has printed the text up to an offset.
fn position_at(text: Str, offset: Int) -> Int {
  line_start = (text.bytes[..offset].find_last_where(byte => byte is '\n' | '\r' | 12) else -1) + 1
  var position = 0
  for index, stretch in text[line_start..offset].split('\t').list() {
    if index > 0 { position = (position + 1).round_up(8) }
    position += unicode.display_width(stretch)
  }

  position
}

fn check_accounts_for(table: Table, text: Str) {
  var uses = List.filled(text.size, 0), read_up_to = 0
  for row in table.rows {
    expect row.cells.map(cell => cell.name) == names_of(table)
    for cell in row.cells {
      expect cell.text == cell.pieces.map(piece => text[piece.first_byte..piece.end_byte]).join(" ")
      for piece in cell.pieces {
        expect piece.line == line_number_at(text, piece.first_byte)
        expect piece.first_byte == 0 or is_blank(text[piece.first_byte - 1])
        expect piece.end_byte == text.size or is_blank(text[piece.end_byte])
        for at in piece.first_byte..piece.end_byte { uses[at] += 1 }

        expect not is_blank(text[piece.first_byte]) and not is_blank(text[piece.end_byte - 1])
        expect piece.span.start == position_at(text, piece.first_byte)
        expect piece.span.end == position_at(text, piece.end_byte)
      }
    }

    // The rows are in the text's order, and each starts at its first piece.
    pieces = row.cells.flat_map(cell => cell.pieces).sorted_by(piece => piece.first_byte)
    expect row.line == pieces[0].line and read_up_to <= pieces[0].first_byte
    read_up_to = pieces[pieces.size - 1].end_byte
  }

  expect uses.all(count => count <= 1)
  in_cells = table.rows.sum(row => row.cells.sum(cell => visible_bytes(cell.text)))
  expect in_cells + table.skipped.sum(line => visible_bytes(line.text)) == visible_bytes(text)
}

type HeadingLine = Int where 1 <= it <= 4

type Sample {
  first: List<Printed>,
  later: List<Printed>,
  heading_line: HeadingLine,
  is_stacked: Bool,
  joins_by_name: Bool,
}

// Reads the first text, and then the later one by its layout. Returns the tables that it checked.
fn Sample.check(self) -> List<Table> {
  headings: Headings = if @is_stacked { :stacked(2) } else { :one_line }
  wrapping: Wrapping = if @joins_by_name { :when_blank("a") } else { :infer }
  text = text_of(@first)
  heading = heading_in(text, @heading_line, if @is_stacked { 2 } else { 1 })
  table = parse(text, Options { heading_line: @heading_line, headings, wrapping }) catch problem {
    // Headings that are on one line can't overlap, however they move.
    expect @is_stacked or problem is not :jumbled_headings(_)
    return []
  }

  check_accounts_for(table, text)
  check_skipped(table, table.layout, text, heading, @heading_line)
  expect reloaded(table.layout) == table.layout

  more = text_of(@first + @later)
  again = table.layout.parse(more) catch :jumbled_headings(_) {
    expect @is_stacked
    return [table]
  }

  check_accounts_for(again, more)
  check_skipped(again, table.layout, more, heading, 1)

  rest = text_of(@later)
  rows = table.layout.parse_rows(rest) catch :jumbled_headings(_) {
    expect @is_stacked
    return [table, again]
  }

  check_accounts_for(rows, rest)
  check_skipped(rows, table.layout, rest, heading, none)
  [table, again, rows]
}

test "every visible character is in one cell or a line to skip, and no word is cut" (
  sample: Sample,
) {
  _ = Sample { ..sample, heading_line: 1 }.check()
  _ = sample.check()
}

fn short_lines(edit rng: Rng) -> List<Printed> {
  List.filled_by(rng.between(1, 12), _ => {
    if rng.chance(0.3) { return Printed.repeated(u8(rng.below(4))) }
    Printed.fresh(List.filled_by(rng.below(4), _ => Token.all[rng.below(Token.all.size)]))
  })
}

// A long line of tokens is hardly ever a rule or a page number.
test "the same holds for short lines, many of which are skipped" {
  set_time_limit(120s)
  var skips = Map<SkipReason, Int>(), rows = 0
  for seed in 0..10_000 {
    var rng = random.new(seed)
    sample = Sample {
      first: short_lines(edit rng),
      later: short_lines(edit rng),
      heading_line: rng.between(1, 4),
      is_stacked: rng.chance(0.2),
      joins_by_name: false,
    }

    for table in sample.check() {
      rows += table.rows.size
      for line in table.skipped { skips.increment(line.reason) }
    }
  }

  reasons = [SkipReason.title, :heading, :rule, :page_number]
  expect rows > 50_000 and reasons.all(reason => (skips.get(reason) else 0) > 200)
}

// Signs at every position, so that many are under a heading or in another column's extent.
fn signed_line(edit rng: Rng) -> Printed {
  values = [Token.sign, :sign, :number, :bracketed, :nil, :word, :long]
  gaps = [Token.space, :space, :gap, :gap, :gap, :tab]
  pairs = List.filled_by(rng.between(1, 7), _ => {
    [values[rng.below(values.size)], gaps[rng.below(gaps.size)]] + List<Token>()
  })

  :fresh(pairs.flat_map(pair => copy pair))
}

test "the same holds for lines that are full of signs" {
  set_time_limit(120s)
  var prices = 0
  for seed in 0..5000 {
    var rng = random.new(seed)
    sample = Sample {
      first: List.filled_by(rng.between(2, 8), _ => signed_line(edit rng)),
      later: List.filled_by(rng.between(1, 4), _ => signed_line(edit rng)),
      heading_line: 1,
      is_stacked: rng.chance(0.2),
      joins_by_name: false,
    }

    for table in sample.check() {
      prices += table.rows.sum(row => row.cells.count(cell => cell.text.starts_with("$   ")))
    }
  }

  expect prices > 5000
}

// The heading's words and its strokes are each placed anywhere.
fn underlined_page(edit rng: Rng) -> Text {
  heading = ["a", "Name"].map(word => " ".repeat(rng.below(9)) + word).join(" ")
  strokes =
    List.filled_by(rng.below(7), _ => " ".repeat(rng.below(2)) + "-".repeat(rng.between(1, 8)))
  rows = List.filled_by(rng.below(4), _ => signed_line(edit rng))
  "{heading}\n{strokes.join(" ")}\n{text_of(rows)}\n"
}

test "every character is accounted for under strokes that have no headings, however they move" {
  set_time_limit(120s)
  var unnamed = 0
  for seed in 0..6000 {
    var rng = random.new(seed)
    text = List.filled_by(3, _ => underlined_page(edit rng)).join("")
    table = parse(text)
    check_accounts_for(table, text)
    unnamed += names_of(table).count(name => name == " (2)")

    later = "{text_of([signed_line(edit rng)])}\n{underlined_page(edit rng)}"
    again = reloaded(table.layout).parse_rows(later)
    check_accounts_for(again, later)
    names = Set.of(names_of(again))
    expect names.size == again.layout.columns.size
    expect names_of(table).all(name => names.has(name))
  }

  expect unnamed > 500
}

const labelled = Options {
  levels: [
    Level { opening: "Name", total: "a a" },
    Level { opening: "東京" },
    Level { opening: "Name a", total: "a" },
  ],
  notes: ["CR", "--"],
}

// Most lines start with a label.
fn labelled_text(edit rng: Rng) -> Text {
  starts = ["", "", "", "12   ", "Name ", "a a  ", "東京 ", " Name\ta ", "a  ", "CR "]
  lines = text_of(short_lines(edit rng) + [signed_line(edit rng)]).split('\n').map(line => {
    "{starts[rng.below(starts.size)]}{line}{if rng.chance(0.1) { " (Continued)" } else { "" }}"
  })

  List.filled_by(rng.between(2, 30), _ => copy lines[rng.below(lines.size)]).join("\n")
}

// `read_plainly` reads a text in the way that the table was read, but with no labels.
fn check_labelled(
  table: Table,
  text: Str,
  options: Options,
  read_plainly: fn(Str) -> Table fails Problem,
) {
  check_accounts_for(table, text)
  model = Model(text, options, table)
  model.check(table)

  plain = read_plainly(model.blanked())
  expect table.layout.columns == plain.layout.columns
  expect table.skipped.filter(skip => skip.reason is not :group | :total | :note) == plain.skipped

  // Otherwise, a row may carry on past a blank line where it doesn't past a total.
  if options.wrapping == :one_line_rows or options.levels.is_empty() {
    expect table.rows == plain.rows
  }

  var taken = 0
  for figure in table.totals.flat_map(total => total.figures) {
    piece = figure.piece
    expect taken <= piece.first_byte and figure.text == text[piece.first_byte..piece.end_byte]
    taken = piece.end_byte
  }
}

test "with labels, the other lines are read as if the labelled ones were blank" {
  set_time_limit(120s)
  var skips = Map<SkipReason, Int>()
  for seed in 0..10_000 {
    var rng = random.new(seed)
    plain = Options {
      heading_line: rng.between(1, 4),
      headings: if rng.chance(0.3) { :stacked(2) } else { :one_line },
      wrapping: if rng.chance(0.4) { :one_line_rows } else { :infer },
    }

    options = if rng.chance(0.7) {
      Options { ..plain, levels: labelled.levels, notes: labelled.notes }
    } else {
      Options { ..plain, notes: ["Name", "a", "---"] }
    }

    text = labelled_text(edit rng)
    table = parse(text, options) catch :no_headings | :jumbled_headings(_) { continue }
    check_labelled(table, text, options, blanked => parse(blanked, plain))
    for line in table.skipped { skips.increment(line.reason) }

    layout = parse(Model(text, options, table).blanked(), plain).layout
    more = "{labelled_text(edit rng)}\n{text}"
    again = table.layout.parse(more) catch :jumbled_headings(_) { continue }
    check_labelled(again, more, options, blanked => layout.parse(blanked))
    check_labelled(
      table.layout.parse_rows(more),
      more,
      options,
      blanked => layout.parse_rows(blanked),
    )
  }

  expect SkipReason.all.all(reason => (skips.get(reason) else 0) > 200)
}

test "values are filled as a slow model fills them, and nothing else changes" {
  set_time_limit(120s)
  var filled = 0
  for seed in 0..10_000 {
    var rng = random.new(seed)
    options = Options {
      ..if rng.chance(0.7) { labelled } else { Options {} },
      wrapping: if rng.chance(0.4) { :one_line_rows } else { :infer },
    }

    text = "REF   MEMO  QTY  DUE\n".repeat(rng.below(2)) + labelled_text(edit rng)
    plain = parse(text, options) catch :no_headings | :jumbled_headings(_) { continue }
    names = random_names(edit rng, plain)
    table = parse(text, Options { ..options, fill_down: names })
    filled += check_filled(table, plain, names, Model(text, options, plain).stops())

    layout = reloaded(table.layout)
    more = "{labelled_text(edit rng)}\n{text}"
    again = plain.layout.parse(more) catch :jumbled_headings(_) { continue }
    stops = Model(more, options, again).stops()
    filled += check_filled(layout.parse(more), again, names, stops)
    filled += check_filled(layout.parse_rows(more), plain.layout.parse_rows(more), names, stops)
  }

  expect filled > 20_000
}

test "no text or option makes the reader panic" (text: Text, options: Options) {
  // Most generated labels are refused before the text is looked at, and most names to fill
  // before the rows are read.
  _ = parse(text, Options { ..options, levels: [], notes: [], fill_down: [] }) catch _ {}
  _ = parse(text, options) catch _ {}
}
