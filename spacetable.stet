// Recovers rows and columns from text that's lined up with spaces.

pub module

import ./reader/cells
import ./reader/columns
import ./reader/headings { Heading }
import ./reader/lines { Line, split_lines }
import ./reader/measuring { measure }
import ./reader/rows
import ./reader/wrapping

pub type Alignment = columns.Alignment
pub type Cell = rows.Cell
pub type Column = columns.Column
pub type Content = columns.Content
pub type Fit = cells.Fit
pub type Piece = rows.Piece
pub type Row = rows.Row
pub type Span = lines.Span
pub type Wrapping = wrapping.Wrapping

pub data Options { wrapping: Wrapping = :infer }

pub type Layout { pub readonly columns: List<Column> }

pub data Table { layout: Layout, rows: List<Row> }

pub type Problem = no_headings | no_such_column(Text)

Problem is Shown {
  fn text(self) -> Text {
    match self {
      :no_headings => "the table's headings weren't found"
      :no_such_column(name) => "the table has no column named {name}"
    }
  }
}

// Reads a table, and infers its layout from the headings and the rows under them.
pub fn parse(text: Str, options: Options = Options {}) -> Table fails Problem {
  all = split_lines(text)
  at = all.find_where(line => not line.words.is_empty()) else fail :no_headings

  var body = List<read Line>()
  for line in all[at + 1..] {
    if not line.words.is_empty() { body.push(line) }
  }

  layout = Layout { columns: measure(Heading.infer(all[at], body).labels(), body) }
  if options.wrapping is :when_blank(name) and not layout.columns.any(each => each.name == name) {
    fail :no_such_column(name)
  }

  // A blank line ends a row.
  var found = List<Row>(), first = 0
  for end in 1..=body.size {
    if end < body.size and body[end].number == body[end - 1].number + 1 { continue }
    found.append(rows.read_rows(body[first..end], layout.columns, options.wrapping))
    first = end
  }

  Table { layout, rows: found }
}
