// The steps from a text to its table.

part of spacetable

import ./absent { filling_keeps_the_reading }
import ./documents { Document, find_document }
import ./figures { Grid }
import ./filling { fill_rows }
import ./lines { Line, are_lines_of, split_lines }
import ./pages { list_skips, worded_lines }
import ./totals { read_totals }

fn read_first(text: Str, options: Options) -> Table fails Problem {
  all = plain_lines(text)
  worded = worded_lines(all)
  first = worded.find_where(at => all[at].number >= options.heading_line) else fail :no_headings
  words = heading_words(all, worded[first..], options.headings) else fail :no_headings
  document = find_document(all, worded, first, words, options.labels(), starts_midway: false)
    else fail :no_headings
  infer_layout(document.placements, options).read_table(text, document)
}

fn Layout.read_later(self, text: Str, starts_midway: Bool) -> Table fails Problem {
  all = plain_lines(text)
  document = find_document(all, worded_lines(all), 0, @heading.word_texts(), @labels, starts_midway)
    else fail :no_headings
  @with_stroke_columns(document.placements).read_table(text, document)
}

// An escape code, as for a color or a link, takes no room on a screen but does in the text, so it
// would push values into the wrong columns.
fn plain_lines(text: Str) -> List<Line> fails Problem {
  claim if succeeds { are_lines_of(result, text) and is_plain(text) }

  all = split_lines(text)
  if all.first_where(line => line.text.has(0x1b)) is some(line) { fail :escape_code(line.number) }

  all
}

// Returns the words on each line of the heading, given the lines that it may start at.
fn heading_words(all: [Line], worded: [Int], headings: Headings) -> List<List<Text>>? {
  match headings {
    :one_line => [all[worded[0]].word_texts()]
    :stacked(height) => {
      if height > worded.size { return none }
      worded[..height].map(at => all[at].word_texts())
    }
    :named(names) => {
      if names.any(name => name.words().count() == 0) { return none }
      Heading.of_names(names).word_texts()
    }
  }
}

fn Layout.read_table(self, text: Str, document: Document) -> Table fails Problem {
  proved require document.pages.account_for(text)
  claim if succeeds { result.accounts_for(text) }
  claim if succeeds { are_sound(result.totals, result.rows) }
  claim if succeeds { are_filled_from_above(result.rows) }
  claim if succeeds and @fill_down.is_empty() { are_unfilled(result.rows) }

  // Each row is read by the columns of its own page, which are the table's if they never move.
  claim if succeeds {
    every row in result.rows {
      any placement in document.placements {
        @fitted_to(placement) returns layout
          and is_read_by_present_columns(row, text, layout.columns)
      }
    }
  }

  claim if succeeds and document.pages.sections.size <= 1 {
    every row in result.rows { is_read_by_present_columns(row, text, result.layout.columns) }
  }

  Document { pages, placements, outline, starts_midway } = document
  readers = @readers_for(placements)
  var body = read_sections(text, pages, readers)

  spec printed_rows = body.rows
  fill_rows(edit body.rows, @columns, @fill_down, outline.boundaries)
  proof filling_keeps_the_reading(text, body.rows, printed_rows)

  // Pages before the first row have no say in the layout. So if every row may be a title, and no
  // page has lines that count, it's the layout that the first row was read by.
  Table {
    layout: longest_layout(pages.sections[body.first_section..], readers) else self,
    skipped: list_skips(text, body.skips),
    groups: outline.groups,
    totals: read_totals(outline, body.rows, @grids_for(document, readers), starts_midway),
    rows: take body.rows,
  }
}

// Returns the layout of the pages with the most lines, and of the first if several have as many.
fn longest_layout(sections: [Section], readers: [PageReader]) -> read Layout? {
  from readers

  longest = try sections.max_by(section => readers[section.placement].line_count)
  readers[longest.placement].layout
}

// Returns the columns that totals go by: this layout's at first, and then those of each heading.
fn Layout.grids_for(self, document: Document, readers: [PageReader]) -> List<Grid> {
  var grids: List<Grid> = [Grid(0, @columns)]
  if document.outline.boundaries.is_empty() { return grids }
  for section in document.pages.sections {
    printed = section.heading else continue
    grids.push(Grid(printed.lines[0].offset, readers[section.placement].layout.columns))
  }

  grids
}
