// The rules that have to hold for any text at all, however little it looks like a table.

import json
import spacetable { Headings, Layout, Options, Table, Wrapping, parse }
import unicode

table Token | text: Str {
  letter    | "a"
  word      | "Name"
  number    | "12"
  decimals  | ".50"
  credit    | "CR"
  bracketed | "(7)"
  long      | "a-very-long-word"
  wide      | "東京"
  accent    | "\u{301}"
  comma     | ","
  rule      | "---"
  dashes    | "--"
  page      | "Page 2"
  space     | " "
  gap       | "   "
  tab       | "\t"
  form_feed | "\u{c}"
  carriage  | "\r"
}

// A line either repeats an earlier one, as a heading does, or is new.
type Printed = repeated(u8) | fresh(List<Token>)

fn text_of(printed: [Printed]) -> Text {
  var lines = List<Text>()
  for each_line in printed {
    lines.push(match each_line {
      :repeated(pick) => if lines.is_empty() { "" } else { copy lines[Int(pick) % lines.size] }
      :fresh(tokens) => tokens.map(token => token.text).join("")
    })
  }

  lines.join("\n")
}

fn is_blank(byte: u8) -> Bool { byte is ' ' | '\t' | '\n' | '\r' | 12 }

fn visible_bytes(text: Str) -> Int { text.bytes.count(byte => not is_blank(byte)) }

fn line_number_at(text: Str, offset: Int) -> Int {
  text[..offset].replace("\r\n", "\n").bytes.count(byte => byte is '\n' | '\r') + 1
}

fn check_accounts_for(table: Table, text: Str) {
  var uses = List.filled(text.size, 0)
  for row in table.rows {
    expect row.cells.map(cell => cell.name) == table.layout.columns.map(column => column.name)
    for cell in row.cells {
      expect cell.text == cell.pieces.map(piece => text[piece.first_byte..piece.end_byte]).join(" ")
      for piece in cell.pieces {
        expect piece.line == line_number_at(text, piece.first_byte)
        expect piece.first_byte == 0 or is_blank(text[piece.first_byte - 1])
        expect piece.end_byte == text.size or is_blank(text[piece.end_byte])
        for at in piece.first_byte..piece.end_byte { uses[at] += 1 }

        words = text[piece.first_byte..piece.end_byte]
        expect words.has('\t') or piece.span.end - piece.span.start == unicode.display_width(words)
      }
    }
  }

  expect uses.all(count => count <= 1)
  in_cells = table.rows.sum(row => row.cells.sum(cell => visible_bytes(cell.text)))
  expect in_cells + table.skipped.sum(line => visible_bytes(line.text)) == visible_bytes(text)
}

test "every visible character is in one cell or a skipped line, and no word is cut" (
  first: List<Printed>,
  later: List<Printed>,
  is_stacked: Bool,
  joins_by_name: Bool,
) {
  headings: Headings = if is_stacked { :stacked(2) } else { :one_line }
  wrapping: Wrapping = if joins_by_name { :when_blank("a") } else { :infer }
  text = text_of(first)
  table = parse(text, Options { headings, wrapping }) catch _ { return }
  check_accounts_for(table, text)
  expect json.decode<Layout>(json.encode(table.layout)) == table.layout

  more = text_of(first + later)
  check_accounts_for(table.layout.parse(more) catch :jumbled_headings(_) { return }, more)
  rest = text_of(later)
  check_accounts_for(table.layout.parse_rows(rest) catch :jumbled_headings(_) { return }, rest)
}

test "no text or option makes the reader panic" (text: Text, options: Options) {
  _ = parse(text, options) catch _ { return }
}
