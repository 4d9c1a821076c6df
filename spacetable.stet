// Recovers rows and columns from text that's lined up with spaces.

pub module

import ./reader/cells
import ./reader/columns
import ./reader/headings { Heading }
import ./reader/lines { Line, split_lines }
import ./reader/measuring { measure }
import ./reader/rows

pub type Alignment = columns.Alignment
pub type Cell = rows.Cell
pub type Column = columns.Column
pub type Content = columns.Content
pub type Fit = cells.Fit
pub type Piece = rows.Piece
pub type Row = rows.Row
pub type Span = lines.Span

pub type Layout { pub readonly columns: List<Column> }

pub data Table { layout: Layout, rows: List<Row> }

pub type Problem = no_headings

Problem is Shown {
  fn text(self) -> Text {
    match self {
      :no_headings => "the table's headings weren't found"
    }
  }
}

// Reads a table, and infers its layout from the headings and the rows under them.
pub fn parse(text: Str) -> Table fails Problem {
  all = split_lines(text)
  at = all.find_where(line => not line.words.is_empty()) else fail :no_headings

  var body = List<read Line>()
  for line in all[at + 1..] {
    if not line.words.is_empty() { body.push(line) }
  }

  layout = Layout { columns: measure(Heading.infer(all[at], body).labels(), body) }
  Table { rows: rows.read_rows(body, layout.columns), layout }
}
