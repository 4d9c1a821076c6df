// Recovers rows and columns from text that's lined up with spaces.

pub module

import json { Json }
import ./reader/absent {
  absent_column, filling_keeps_the_reading, is_read_under, present, with_absent_cells,
  with_absent_columns,
}
import ./reader/cells
import ./reader/columns { are_in_order }
import ./reader/documents { Document, find_document }
import ./reader/figures { Grid }
import ./reader/filling { are_filled_from_above, fill_rows, first_unknown }
import ./reader/fitting { Draft, infer_with_signs }
import ./reader/grouping { fills_margin }
import ./reader/groups { Outline, open_at }
import ./reader/heading_lines { HeadingLines }
import ./reader/headings { Heading, next_unnamed }
import ./reader/labels as labelling { Labels }
import ./reader/lines { Line, are_lines_of, borrow_all, split_lines }
import ./reader/measuring { Label, measure }
import ./reader/pages {
  Pages, Section, Skip, Survey, are_in, blocks_with, is_skipped, list_skips, sections_with,
  skips_with, split_pages, worded_lines,
}
import ./reader/placements { Placement }
import ./reader/rows { are_unfilled, read_rows, uses_in }
import ./reader/signs { Signs }
import ./reader/source { is_plain, is_visible }
import ./reader/totals { are_sound, read_totals }
import ./reader/wrapping

pub type Check = figures.Check

pub type Alignment = columns.Alignment
pub type Cell = rows.Cell
pub type Column = columns.Column
pub type Content = columns.Content
pub type Figure = figures.Figure
pub type Fit = cells.Fit
pub type Group = groups.Group
pub type LabelFault = labelling.LabelFault
pub type Level = labelling.Level
pub type Piece = rows.Piece
pub type Row = rows.Row
pub type SkipReason = pages.SkipReason
pub type SkippedLine = pages.SkippedLine
pub type Span = lines.Span
pub type Total = totals.Total
pub type Wrapping = wrapping.Wrapping

pub type Height = Int where it >= 1

// What the headings look like:
// - one_line: they're on one line.
// - stacked: they take this many lines, as "UNIT" over "PRICE" takes two.
// - named: they're on the first line that has exactly these names, in this order.
pub type Headings = one_line | stacked(Height) | named(List<Text>)

// The headings are looked for from the line numbered `heading_line` on, passing over blank lines
// and rules. Whatever comes before them is a title. A report's `levels` go from the outermost in,
// and `notes` has the labels of other lines that aren't rows. `fill_down` names the columns in
// which a blank means "as above", in any order.
pub data Options {
  heading_line: Int = 1,
  headings: Headings = :one_line,
  wrapping: Wrapping = :infer,
  levels: List<Level> = [],
  notes: List<Text> = [],
  fill_down: List<Text> = [],
}

fn Options.labels(self) -> Labels { Labels { levels: @levels, notes: @notes } }

// What was learned about a table, for reading later output of the same kind. It can be kept as
// JSON.
pub type Layout {
  pub readonly columns: List<Column>,
  heading: Heading,
  wrapping: Wrapping,
  labels: Labels = Labels {},
  fill_down: List<Text> = [],
}
  where are_in_order(present(columns))
    and columns.any(column => not column.is_absent)
    and heading.has_columns(columns.size)
    and wrapping.unknown_name(columns) is none
    and labels.fault() is none
    and first_unknown(fill_down, columns) is none

pub Layout is Json
pub Layout is Equal

// If the columns move from page to page, `layout` is that of the pages with the most lines.
// `groups` has a list for each level, in the text's order.
pub data Table {
  layout: Layout,
  rows: List<Row>,
  skipped: List<SkippedLine>,
  groups: List<List<Group>> = [],
  totals: List<Total> = [],
}

// Returns the group that one of this table's rows is in at a level, if any. Levels count from 0.
pub fn Table.group_of(self, row: Row, level: Int) -> read Group? {
  from self

  open_at(try @groups.get(level), row)
}

pub type Problem =
  | no_headings
  | escape_code(Int)
  | jumbled_headings(Int)
  | no_such_column(Text)
  | bad_label(LabelFault)

Problem is Shown {
  fn text(self) -> Text {
    match self {
      :no_headings => "the table's headings weren't found"
      :escape_code(line) => "line {line} has a terminal escape code, so turn off colors and links"
      :jumbled_headings(line) => "the headings at line {line} overlap each other"
      :no_such_column(name) => "the table has no column named {name}"
      :bad_label(:blank) => "a label is blank"
      :bad_label(:repeated(label)) => "the label {label} is given twice"
      :bad_label(:missing(at)) => "levels[{at}] has neither an opening label nor a total label"
    }
  }
}

// Reads a table, and infers its layout from the headings and the rows under them.
pub fn parse(text: Str, options: Options = Options {}) -> Table fails Problem {
  claim if succeeds { result.accounts_for(text) and is_plain(text) }
  claim if succeeds { are_sound(result.totals, result.rows) }
  claim if succeeds { are_filled_from_above(result.rows) }
  claim if succeeds and options.fill_down.is_empty() { are_unfilled(result.rows) }

  if options.labels().fault() is some(fault) { fail :bad_label(fault) }
  all = plain_lines(text)
  worded = worded_lines(all)
  first = worded.find_where(at => all[at].number >= options.heading_line) else fail :no_headings
  words = heading_words(all, worded[first..], options.headings) else fail :no_headings
  document = find_document(all, worded, first, words, options.labels(), starts_midway: false)
    else fail :no_headings
  infer_layout(document.placements, options).read_table(text, document)
}

// Reads later output that has the same headings, which may come after a title. If they've moved, as
// they do when a command sizes its columns to fit, the columns are measured again.
pub fn Layout.parse(self, text: Str) -> Table fails Problem {
  claim if succeeds { result.accounts_for(text) and is_plain(text) }
  claim if succeeds { are_sound(result.totals, result.rows) }
  claim if succeeds { are_filled_from_above(result.rows) }
  claim if succeeds and @fill_down.is_empty() { are_unfilled(result.rows) }

  @read_later(text, starts_midway: false)
}

// Reads later output that begins with rows and not with headings, such as the rest of a stream.
// Those rows have to have the widths that this layout was inferred from.
pub fn Layout.parse_rows(self, text: Str) -> Table fails Problem {
  claim if succeeds { result.accounts_for(text) and is_plain(text) }
  claim if succeeds { are_sound(result.totals, result.rows) }
  claim if succeeds { are_filled_from_above(result.rows) }
  claim if succeeds and @fill_down.is_empty() { are_unfilled(result.rows) }

  @read_later(text, starts_midway: true)
}

fn Layout.read_later(self, text: Str, starts_midway: Bool) -> Table fails Problem {
  all = plain_lines(text)
  document = find_document(all, worded_lines(all), 0, @heading.word_texts(), @labels, starts_midway)
    else fail :no_headings
  @with_stroke_columns(document.placements).read_table(text, document)
}

// An escape code, as for a color or a link, takes no room on a screen but does in the text, so it
// would push values into the wrong columns.
fn plain_lines(text: Str) -> List<Line> fails Problem {
  claim if succeeds { are_lines_of(result, text) and is_plain(text) }

  all = split_lines(text)
  if all.first_where(line => line.text.has(0x1b)) is some(line) { fail :escape_code(line.number) }

  all
}

// Returns the words on each line of the heading, given the lines that it may start at.
fn heading_words(all: [Line], worded: [Int], headings: Headings) -> List<List<Text>>? {
  match headings {
    :one_line => [all[worded[0]].word_texts()]
    :stacked(height) => {
      if height > worded.size { return none }
      worded[..height].map(at => all[at].word_texts())
    }
    :named(names) => {
      if names.any(name => name.words().count() == 0) { return none }
      Heading.of_names(names).word_texts()
    }
  }
}

fn labels_of(heading: Heading, printed: HeadingLines, body: [read Line]) -> List<Label>
    fails Problem {
  heading.labels(printed, body) else fail :jumbled_headings(printed.lines[0].number)
}

// The pages with the most lines decide, except that a stroke may have its values on any.
fn infer_layout(placements: [Placement], options: Options) -> Layout fails Problem {
  longest = placements.max_by(each => each.body.size) else panic("there's a heading")
  printed = longest.heading else panic("the text began with a heading")
  draft = infer_with_signs(longest.guides(), longest.body, body => {
    var heading = match options.headings {
      :one_line | :stacked(_) => Heading.infer(printed, body)
      :named(names) => Heading.of_names(names)
    }

    heading.add_label_column(printed, body)
    for placement in placements { _ = heading.add_stroke_columns(placement) }
    Draft { columns: measure(labels_of(heading, printed, longest.body), body), heading }
  })

  inferred = with_absent_columns(draft.columns, labels_of(draft.heading, printed, longest.body))
  if options.wrapping.unknown_name(inferred) is some(name) { fail :no_such_column(name) }
  if first_unknown(options.fill_down, inferred) is some(name) { fail :no_such_column(name) }
  Layout {
    columns: inferred,
    heading: draft.heading,
    wrapping: options.wrapping,
    labels: options.labels(),
    fill_down: options.fill_down,
  }
}

// Returns this layout with a column for each stroke that has values and had none before. Such a
// column is absent until the layout is fitted to a page that has it.
fn Layout.with_stroke_columns(self, placements: [Placement]) -> Layout {
  var heading = copy @heading, all = copy @columns
  for placement in placements {
    for index in heading.add_stroke_columns(placement) {
      all.insert(index, absent_column(next_unnamed(all.map(column => column.name))))
    }
  }

  if all.size == @columns.size { self } else { Layout { ..self, heading, columns: all } }
}

// Returns this layout with its columns where some pages have them.
fn Layout.fitted_to(self, placement: Placement) -> Layout fails Problem {
  printed = placement.heading else return self
  var labels = labels_of(@heading, printed, placement.body)
  if labels.map(label => label.span) == @columns.map(column => column.heading) { return self }
  is_at_margin = labels[0].name.is_empty() and labels[0].span.end == 0
  if is_at_margin
      and @columns[1].alignment != :left
      and fills_margin(labels[1].span, placement.body) {
    labels[0].is_absent = true
  }

  for index, column in @columns { labels[index].name = column.name }
  draft = infer_with_signs(placement.guides(), placement.body, body => {
    Draft { heading: @heading, columns: measure(labels, body) }
  })

  Layout { ..self, columns: with_absent_columns(draft.columns, labels) }
}

// Reads the pages of one placement, by a layout that's fitted to them. `line_count` is how many of
// their lines are surely rows.
type PageReader { layout: Layout, signs: Signs, line_count: Int }
  claim @signs.columns == present(@layout.columns)

// Returns a reader for each placement.
fn Layout.readers_for(self, placements: [Placement]) -> List<PageReader> fails Problem {
  claim if succeeds {
    result.size == placements.size and every at, reader in result {
      @fitted_to(placements[at]) returns layout and layout == reader.layout
    }
  }

  placements.map(placement => {
    layout = @fitted_to(placement)
    signs = Signs(placement.body, present(layout.columns))
    PageReader { layout, signs, line_count: placement.body.size }
  })
}

// Returns a section's rows, and the titles and page numbers that were among them.
// `is_under_doubt` says whether the page before it ended with an uncertain line.
fn PageReader.read_blocks(
  self,
  text: Str,
  section: Section,
  is_under_doubt: Bool,
) -> (List<Row>, List<Skip>) {
  from section
  proved require section.is_in(text)
  claim every row in result.0 {
    row.is_in(text) and is_read_under(row, text, @layout.columns)
  }

  claim are_unfilled(result.0) and are_in(result.1, text)
  claim every at in 0..text.size {
    if is_visible(text, at) {
      uses_in(result.0, at) + skips_with(result.1, at) == blocks_with(section.blocks, at)
    }
  }

  claim result.0.size <= section.blocks.sum(block => block.size)

  printed = @signs.columns
  var all = List<Row>(), skips = List<Skip>()
  for index, block in section.blocks {
    invariant all.size <= section.blocks[..index].sum(done => done.size)
    invariant every row in all { row.is_in(text) and row.is_read_by(text, printed) }

    // This one could be inferred, but it shows that each line goes to a row or is skipped.
    invariant every at in 0..text.size {
      if is_visible(text, at) {
        uses_in(all, at) + skips_with(skips, at) == blocks_with(section.blocks[..index], at)
      }
    }

    (kept, dropped) = section.sift(block, @signs)
    joined = @signs.join_all(kept)
    all.append(
      read_rows(
        text,
        if joined is some(lines) { borrow_all(lines) } else { kept },
        printed,
        @layout.wrapping,
        is_under_doubt and index == 0,
        line => section.suspects.has(line.offset),
      )
    )
    skips.append(dropped)
  }

  (with_absent_cells(all, @layout.columns), skips)
}

// A table's rows before any are filled, and all the lines that are in none. The sections before
// `first_section` have no rows.
type Body { rows: List<Row>, skips: List<Skip>, first_section: Int }

fn read_sections(text: Str, pages: Pages, readers: [PageReader]) -> Body {
  from pages
  proved require pages.account_for(text)
  claim are_unfilled(result.rows) and are_in(result.skips, text)
  claim every at in 0..text.size {
    if is_visible(text, at) {
      uses_in(result.rows, at) == 1
        or (uses_in(result.rows, at) == 0 and skips_with(result.skips, at) > 0)
    }
  }

  claim every row in result.rows {
    row.is_in(text) and any index, section in pages.sections {
      index >= result.first_section
        and readers.get(section.placement) is some(reader)
        and is_read_under(row, text, reader.layout.columns)
    }
  }

  var all = List<Row>(), skips = copy pages.skips, first_section = 0, is_under_doubt = false
  for index, section in pages.sections {
    invariant every at in 0..text.size {
      if is_visible(text, at) {
        uses_in(all, at) + skips_with(skips, at)
            == sections_with(pages.sections[..index], at) + skips_with(pages.skips, at)
          and skips_with(skips, at) >= skips_with(pages.skips, at)
      }
    }

    reader = readers[section.placement]
    if section.follows_boundary { is_under_doubt = false }
    (new_rows, new_skips) = reader.read_blocks(text, section, is_under_doubt)
    if not new_rows.is_empty() { is_under_doubt = section.ends_in_doubt(reader.signs) }
    all.append(new_rows)
    skips.append(new_skips)
    if all.is_empty() { first_section = index + 1 }
  }

  Body { rows: all, skips, first_section }
}

// Returns the layout of the pages with the most lines, and of the first if several have as many.
fn longest_layout(sections: [Section], readers: [PageReader]) -> read Layout? {
  from readers

  longest = try sections.max_by(section => readers[section.placement].line_count)
  readers[longest.placement].layout
}

// Returns the columns that totals go by: this layout's at first, and then those of each heading.
fn Layout.grids_for(self, document: Document, readers: [PageReader]) -> List<Grid> {
  var grids: List<Grid> = [Grid(0, @columns)]
  if document.outline.boundaries.is_empty() { return grids }
  for section in document.pages.sections {
    printed = section.heading else continue
    grids.push(Grid(printed.lines[0].offset, readers[section.placement].layout.columns))
  }

  grids
}

fn Layout.read_table(self, text: Str, document: Document) -> Table fails Problem {
  proved require document.pages.account_for(text)
  claim if succeeds { result.accounts_for(text) }
  claim if succeeds { are_sound(result.totals, result.rows) }
  claim if succeeds { are_filled_from_above(result.rows) }
  claim if succeeds and @fill_down.is_empty() { are_unfilled(result.rows) }

  // Each row is read by the columns of its own page, which are the table's if they never move.
  claim if succeeds {
    every row in result.rows {
      any placement in document.placements {
        @fitted_to(placement) returns layout and is_read_under(row, text, layout.columns)
      }
    }
  }

  claim if succeeds and document.pages.sections.size <= 1 {
    every row in result.rows { is_read_under(row, text, result.layout.columns) }
  }

  Document { pages, placements, outline, starts_midway } = document
  readers = @readers_for(placements)
  var body = read_sections(text, pages, readers)

  spec printed_rows = body.rows
  fill_rows(edit body.rows, @columns, @fill_down, outline.boundaries)
  proof filling_keeps_the_reading(text, body.rows, printed_rows)

  // The choice of layout starts at the first rows, even if all of those may be titles.
  Table {
    layout: longest_layout(pages.sections[body.first_section..], readers) else self,
    skipped: list_skips(text, body.skips),
    groups: outline.groups,
    totals: read_totals(outline, body.rows, @grids_for(document, readers), starts_midway),
    rows: take body.rows,
  }
}

// Whether each cell has the text and the positions of its pieces, which are whole words, and each
// visible byte of the text is in just one piece, or else in a line that's listed as skipped.
pub spec fn Table.accounts_for(self, text: Str) -> Bool {
  (every row in @rows { row.is_in(text) }) and every at in 0..text.size {
    if is_visible(text, at) {
      uses_in(@rows, at) == 1 or (uses_in(@rows, at) == 0 and is_skipped(@skipped, text, at))
    }
  }
}
