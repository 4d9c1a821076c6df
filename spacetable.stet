// Recovers rows and columns from text that's lined up with spaces.

pub module

import ./reader/cells
import ./reader/columns
import ./reader/headings { Heading }
import ./reader/lines { split_lines }
import ./reader/measuring { measure }
import ./reader/pages { find_headings, split_pages, worded_lines }
import ./reader/rows
import ./reader/wrapping

pub type Alignment = columns.Alignment
pub type Cell = rows.Cell
pub type Column = columns.Column
pub type Content = columns.Content
pub type Fit = cells.Fit
pub type Piece = rows.Piece
pub type Row = rows.Row
pub type SkipReason = pages.SkipReason
pub type SkippedLine = pages.SkippedLine
pub type Span = lines.Span
pub type Wrapping = wrapping.Wrapping

// `heading_line` is the number of the line that the headings are on, and earlier lines are a title.
// If that line is blank or a rule, the headings are on the next one that isn't.
pub data Options { heading_line: Int = 1, wrapping: Wrapping = :infer }

pub type Layout { pub readonly columns: List<Column> }

// If the columns move from page to page, `layout` is that of the pages with the most lines.
pub data Table { layout: Layout, rows: List<Row>, skipped: List<SkippedLine> }

pub type Problem = no_headings | no_such_column(Text)

Problem is Shown {
  fn text(self) -> Text {
    match self {
      :no_headings => "the table's headings weren't found"
      :no_such_column(name) => "the table has no column named {name}"
    }
  }
}

// Reads a table, and infers its layout from the headings and the rows under them.
pub fn parse(text: Str, options: Options = Options {}) -> Table fails Problem {
  all = split_lines(text)
  worded = worded_lines(all)
  first = worded.find_where(at => all[at].number >= options.heading_line) else fail :no_headings
  repeats = find_headings(all, worded[first..], [all[worded[first]].word_texts()])
  found = split_pages(all, worded, repeats.map(at => first + at), 1)

  main = found.sections.max_by(section => section.body().size) else panic("a heading was found")
  heading = Heading.infer(main.heading, main.body())
  layout = Layout { columns: measure(heading.labels(main.heading), main.body()) }
  if options.wrapping is :when_blank(name) and not layout.columns.any(each => each.name == name) {
    fail :no_such_column(name)
  }

  var table = Table { layout, rows: [], skipped: found.skipped }
  for section in found.sections {
    fitted = measure(heading.labels(section.heading), section.body())
    for block in section.blocks {
      table.rows.append(rows.read_rows(block, fitted, options.wrapping))
    }
  }

  table
}
