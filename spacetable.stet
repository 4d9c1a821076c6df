// Recovers rows and columns from text that's lined up with spaces.

pub module

import ./reader/cells
import ./reader/columns
import ./reader/headings { Heading }
import ./reader/lines { Line, split_lines }
import ./reader/measuring { measure }
import ./reader/pages { Pages, Section, find_headings, split_pages, worded_lines }
import ./reader/rows
import ./reader/wrapping

pub type Alignment = columns.Alignment
pub type Cell = rows.Cell
pub type Column = columns.Column
pub type Content = columns.Content
pub type Fit = cells.Fit
pub type Piece = rows.Piece
pub type Row = rows.Row
pub type SkipReason = pages.SkipReason
pub type SkippedLine = pages.SkippedLine
pub type Span = lines.Span
pub type Wrapping = wrapping.Wrapping

pub type Height = Int where it >= 1

// What the headings look like:
// - one_line: they're on one line.
// - stacked: they take this many lines, as "UNIT" over "PRICE" takes two.
// - named: they're on the first line that has exactly these names, in this order.
pub type Headings = one_line | stacked(Height) | named(List<Text>)

// The headings are looked for from the line numbered `heading_line` on, passing over blank lines
// and rules. Whatever comes before them is a title.
pub data Options {
  heading_line: Int = 1,
  headings: Headings = :one_line,
  wrapping: Wrapping = :infer,
}

pub type Layout { pub readonly columns: List<Column> }

// If the columns move from page to page, `layout` is that of the pages with the most lines.
pub data Table { layout: Layout, rows: List<Row>, skipped: List<SkippedLine> }

pub type Problem = no_headings | jumbled_headings(Int) | no_such_column(Text)

Problem is Shown {
  fn text(self) -> Text {
    match self {
      :no_headings => "the table's headings weren't found"
      :jumbled_headings(line) => "the headings at line {line} overlap each other"
      :no_such_column(name) => "the table has no column named {name}"
    }
  }
}

fn find_pages(all: [Line], options: Options) -> Pages fails Problem {
  from all

  worded = worded_lines(all)
  first = worded.find_where(at => all[at].number >= options.heading_line) else fail :no_headings
  words = match options.headings {
    :one_line => [all[worded[first]].word_texts()]
    :stacked(height) => {
      if height > worded.size - first { fail :no_headings }
      worded[first..first + height].map(at => all[at].word_texts())
    }
    :named(names) => {
      if names.any(name => name.is_blank()) { fail :no_headings }
      Heading.of_names(names).word_texts()
    }
  }

  starts = find_headings(all, worded[first..], words).map(at => first + at)
  if starts.is_empty() { fail :no_headings }
  split_pages(all, worded, starts, words.size)
}

fn measure_section(section: Section, heading: Heading) -> List<Column> fails Problem {
  labels =
    heading.labels(section.heading) else fail :jumbled_headings(section.heading.lines[0].number)

  measure(labels, section.body())
}

// Reads a table, and infers its layout from the headings and the rows under them.
pub fn parse(text: Str, options: Options = Options {}) -> Table fails Problem {
  all = split_lines(text)
  found = find_pages(all, options)
  main = found.sections.max_by(section => section.body().size) else panic("a heading was found")
  body = main.body()
  var heading = match options.headings {
    :one_line | :stacked(_) => Heading.infer(main.heading, body)
    :named(names) => Heading.of_names(names)
  }

  heading.add_label_column(main.heading, body)
  layout = Layout { columns: measure_section(main, heading) }
  if options.wrapping is :when_blank(name) and not layout.columns.any(each => each.name == name) {
    fail :no_such_column(name)
  }

  var table = Table { layout, rows: [], skipped: found.skipped }
  for section in found.sections {
    fitted = measure_section(section, heading)
    for block in section.blocks {
      table.rows.append(rows.read_rows(block, fitted, options.wrapping))
    }
  }

  table
}
