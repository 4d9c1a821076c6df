// A byte order mark starts each export, so exports that are put end to end have some in mid-text.

import spacetable { Piece, Span, parse }
import ../helpers { show }

test "a mark at the start of any line is passed over" {
  lines = [
    "\u{feff}NAME   QTY",
    "bolt     1",
    "\u{feff}NAME   QTY",
    "nut      3",
    "\u{feff}pin      5",
  ]
  text = lines.join(each("\n", "\r\n", "\r"))
  table = parse(text)
  expect show(table) == "NAME|QTY\nbolt|1\nnut|3\npin|5"
  expect table.skipped.map(line => "{line.line} {line.reason.name} {line.text}")
    == ["1 heading NAME   QTY", "3 heading NAME   QTY"]

  first_byte = text.size - "pin      5".size
  expect table.rows[2].cells[0].pieces
    == [Piece { line: 5, span: Span { start: 0, end: 3 }, first_byte, end_byte: first_byte + 3 }]
}

test "so is one after a form feed, or on a line by itself" {
  expect show(parse("A   B\n1   2\u{c}\u{feff}A   B\n\u{feff}\n3   4\n\u{feff}")) == "A|B\n1|2\n3|4"
}

test "a mark anywhere else is part of a word" {
  expect show(parse("A   B\n\u{feff}\u{feff}x   \u{feff}y")) == "A|B\n\u{feff}x|\u{feff}y"
}
