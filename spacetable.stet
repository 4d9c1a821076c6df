// Recovers rows and columns from text that's lined up with spaces. This file has all that a caller
// sees, and the work starts in reader/tables.stet.

pub module

part reader/tables, reader/layouts, reader/sections

import json { Json }
import ./reader/absent { present }
import ./reader/cells
import ./reader/columns { are_in_order, unknown_name }
import ./reader/figures
import ./reader/filling { are_filled_from_above }
import ./reader/groups { open_at }
import ./reader/headings { Heading }
import ./reader/labels as labelling { Labels }
import ./reader/lines
import ./reader/pages { is_skipped }
import ./reader/rows { are_unfilled, uses_in }
import ./reader/source { is_plain, is_visible }
import ./reader/totals { are_sound }
import ./reader/wrapping { key_names }

pub type Alignment = columns.Alignment
pub type Cell = rows.Cell
pub type Check = figures.Check
pub type Column = columns.Column
pub type Content = columns.Content
pub type Figure = figures.Figure
pub type Fit = cells.Fit
pub type Group = groups.Group
pub type LabelFault = labelling.LabelFault
pub type Level = labelling.Level
pub type Piece = rows.Piece
pub type Row = rows.Row
pub type SkipReason = pages.SkipReason
pub type SkippedLine = pages.SkippedLine
pub type Span = lines.Span
pub type Total = totals.Total
pub type Wrapping = wrapping.Wrapping

pub type Height = Int where it >= 1

// What the headings look like:
// - one_line: they're on one line.
// - stacked: they take this many lines, as "UNIT" over "PRICE" takes two.
// - named: they're on the first line that has exactly these names, in this order.
pub type Headings = one_line | stacked(Height) | named(List<Text>)

// The headings are looked for from the line numbered `heading_line` on, passing over blank lines
// and rules. Whatever comes before them is a title. A report's `levels` go from the outermost in,
// and `notes` has the labels of other lines that aren't rows. `fill_down` names the columns in
// which a blank means "as above", in any order.
pub data Options {
  heading_line: Int = 1,
  headings: Headings = :one_line,
  wrapping: Wrapping = :infer,
  levels: List<Level> = [],
  notes: List<Text> = [],
  fill_down: List<Text> = [],
}

fn Options.labels(self) -> Labels { Labels { levels: @levels, notes: @notes } }

// What was learned about a table, for reading later output of the same kind. It can be kept as
// JSON.
pub type Layout {
  pub readonly columns: List<Column>,
  heading: Heading,
  wrapping: Wrapping,
  labels: Labels = Labels {},
  fill_down: List<Text> = [],
}
  where are_in_order(present(columns))
    and columns.any(column => not column.is_absent)
    and heading.has_columns(columns.size)
    and labels.fault() is none
    and unknown_name(key_names(wrapping) + fill_down, columns) is none

pub Layout is Json
pub Layout is Equal

// If the columns move from page to page, `layout` is that of the pages with the most lines.
// `groups` has a list for each level, in the text's order.
pub data Table {
  layout: Layout,
  rows: List<Row>,
  skipped: List<SkippedLine>,
  groups: List<List<Group>> = [],
  totals: List<Total> = [],
}

// Returns the group that one of this table's rows is in at a level, if any. Levels count from 0.
pub fn Table.group_of(self, row: Row, level: Int) -> read Group? {
  from self

  open_at(try @groups.get(level), row)
}

pub type Problem =
  | no_headings
  | escape_code(Int)
  | jumbled_headings(Int)
  | no_such_column(Text)
  | bad_label(LabelFault)

Problem is Shown {
  fn text(self) -> Text {
    match self {
      :no_headings => "the table's headings weren't found"
      :escape_code(line) => "line {line} has a terminal escape code, so turn off colors and links"
      :jumbled_headings(line) => "the headings at line {line} overlap each other"
      :no_such_column(name) => "the table has no column named {name}"
      :bad_label(:blank) => "a label is blank"
      :bad_label(:repeated(label)) => "the label {label} is given twice"
      :bad_label(:missing(at)) => "levels[{at}] has neither an opening label nor a total label"
    }
  }
}

// Reads a table, and infers its layout from the headings and the rows under them.
pub fn parse(text: Str, options: Options = Options {}) -> Table fails Problem {
  claim if succeeds { result.accounts_for(text) and is_plain(text) }
  claim if succeeds { are_sound(result.totals, result.rows) }
  claim if succeeds { are_filled_from_above(result.rows) }
  claim if succeeds and options.fill_down.is_empty() { are_unfilled(result.rows) }

  if options.labels().fault() is some(fault) { fail :bad_label(fault) }
  read_first(text, options)
}

// Reads later output that has the same headings, which may come after a title. If they've moved, as
// they do when a command sizes its columns to fit, the columns are measured again.
pub fn Layout.parse(self, text: Str) -> Table fails Problem {
  claim if succeeds { result.accounts_for(text) and is_plain(text) }
  claim if succeeds { are_sound(result.totals, result.rows) }
  claim if succeeds { are_filled_from_above(result.rows) }
  claim if succeeds and @fill_down.is_empty() { are_unfilled(result.rows) }

  @read_later(text, starts_midway: false)
}

// Reads later output that begins with rows and not with headings, such as the rest of a stream.
// Those rows have to have the widths that this layout was inferred from.
pub fn Layout.parse_rows(self, text: Str) -> Table fails Problem {
  claim if succeeds { result.accounts_for(text) and is_plain(text) }
  claim if succeeds { are_sound(result.totals, result.rows) }
  claim if succeeds { are_filled_from_above(result.rows) }
  claim if succeeds and @fill_down.is_empty() { are_unfilled(result.rows) }

  @read_later(text, starts_midway: true)
}

// Whether each cell has the text and the positions of its pieces, which are whole words, and each
// visible byte of the text is in just one piece, or else in a line that's listed as skipped.
pub spec fn Table.accounts_for(self, text: Str) -> Bool {
  (every row in @rows { row.is_in(text) }) and every at in 0..text.size {
    if is_visible(text, at) {
      uses_in(@rows, at) == 1 or (uses_in(@rows, at) == 0 and is_skipped(@skipped, text, at))
    }
  }
}
