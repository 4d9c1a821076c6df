import spacetable { Level, Options, Piece, Span, Table, Wrapping, parse }
import ../helpers { show }
import ../samples { by_fund, by_region, funds, regions }

// Writes out each row's groups, from the outermost in.
fn paths(table: Table) -> List<Text> {
  table.rows.map(row => {
    List.filled_by(table.groups.size, level => table.group_of(row, level)?.value else "-").join("/")
  })
}

test "each row is in the group that was opened above it" {
  table = parse(regions, by_region)
  expect paths(table) == ["-/NORTH", "-/NORTH", "-/SOUTH AND ISLANDS"]
  expect table.group_of(table.rows[0], 1)?.piece
    == Piece { line: 2, span: Span { start: 8, end: 13 }, first_byte: 52, end_byte: 57 }
  expect table.group_of(table.rows[0], each(-1, 2)) is none
}

test "groups that are repeated on a new page carry on" {
  table = parse(funds, by_fund)
  rent = "10 General/4000 Rent and service charges"
  expect paths(table) == [rent, rent, "10 General/4100 Fees"]
  expect table.groups.map(level => level.map(group => group.piece.line)) == [[2], [4, 13]]
}

// Each "x" is a row.
fn outlined(lines: Str) -> Table {
  parse("REF\n" + lines.replace("; ", "\n"), Options { ..by_fund, heading_line: 1 })
}

test "a new group or a total closes the groups at its level and inside it" {
  (line, path) = each(
    ("ACCOUNT c", "a/c"),
    ("FUND c", "c/-"),
    ("FUND A", "A/-"),
    ("TOTAL", "a/-"),
    ("TOTAL FUND", "-/-"),
    ("  FUND   a  ", "a/b"),
    ("FUND a (continued)", "a/b"),
    ("CARRIED FORWARD", "a/b"),
  )
  expect paths(outlined("x; FUND a; ACCOUNT b; x; {line}; x")) == ["-/-", "a/b", path]
}

test "a group carries on however its words are spaced, but only while it's open" {
  expect outlined("FUND a  b; FUND a\tb").groups[0].map(group => group.value) == ["a  b"]
  expect outlined("ACCOUNT a; {each("TOTAL", "FUND b")}; ACCOUNT a").groups[1].size == 2
}

test "only a final (continued) is left out of a value" {
  (rest, value, start, end, is_continued) = each(
    ("a (continued)", "a", 5, 6, true),
    ("東京\t(CONTINUED) ", "東京", 5, 9, true),
    ("a(Continued)", "a", 5, 6, true),
    ("(continued)", "", 4, 4, true),
    ("", "", 4, 4, false),
    ("(continued) a", "(continued) a", 5, 18, false),
    ("a continued", "a continued", 5, 16, false),
  )
  group = outlined("FUND {rest}").groups[0][0]
  expect group.value == value and group.is_continued == is_continued
  expect group.piece.span == Span { start, end }
}

test "a row carries on across a page break, but not past a total or a new group" {
  (line, is_joined) = each(
    ("ACCOUNT a (continued)", true),
    ("CARRIED FORWARD", true),
    ("ACCOUNT b", false),
    ("TOTAL", false),
  )
  heading = "ID  NOTE       QTY"
  page_break = each("{line}\n\u{c}{heading}", "\u{c}{line}\n{heading}", "{heading}\n{line}")
  text = "{heading}\nACCOUNT a\nA1  Call the     1\n{page_break}\n    bank"
  wrapping = each(Wrapping.infer, Wrapping.when_blank("QTY"))
  expect show(parse(text, Options { ..by_fund, heading_line: 1, wrapping }))
    == "ID|NOTE|QTY\n" + if is_joined { "A1|Call the bank|1" } else { "A1|Call the|1\n|bank|" }
}

test "within a page, any labelled line ends a row" {
  text = "ID  NOTE       QTY\nA1  Call the     1\nNB\n    bank"
  expect show(parse(text, Options { notes: ["NB"] })) == "ID|NOTE|QTY\nA1|Call the|1\n|bank|"
}

test "a row after a total isn't flagged as the end of a cell from before it" {
  (line, is_flagged) = each(("NB", true), ("TOTAL", false))
  heading = each("ID  NOTE        TO    QTY", "ID  NOTE        TO      QTY")
  page_break = each("{line}\n{heading}", "{heading}\n{line}")
  page = """
    ID  NOTE        TO    QTY
    A0  Pay a bill  shop    2
    A1  Go    to            1
    """
  text = "{page}\n{page_break}\n                bank"
  table = parse(text, Options { levels: [Level { total: "TOTAL" }], notes: ["NB"] })
  expect table.rows.map(row => row.fit == :uncertain) == [false, true, is_flagged]
}
