// Reads the rows of each run of pages, by the columns that those pages have.

part of spacetable

import ./absent { is_read_by_present_columns, with_absent_cells }
import ./lines { borrow_all }
import ./pages { Pages, Section, Skip, are_in, blocks_with, sections_with, skips_with }
import ./rows { read_rows }
import ./signs { Signs }

// Reads the pages of one placement, by a layout that's fitted to them. `line_count` is how many of
// their lines are surely rows.
type PageReader { layout: Layout, signs: Signs, line_count: Int }
  claim @signs.columns == present(@layout.columns)

// Returns a reader for each placement.
fn Layout.readers_for(self, placements: [Placement]) -> List<PageReader> fails Problem {
  claim if succeeds {
    result.size == placements.size and every at, reader in result {
      @fitted_to(placements[at]) returns layout and layout == reader.layout
    }
  }

  placements.map(placement => {
    layout = @fitted_to(placement)
    signs = Signs(placement.body, present(layout.columns))
    PageReader { layout, signs, line_count: placement.body.size }
  })
}

// Returns a section's rows, and the titles and page numbers that were among them.
// `is_under_doubt` says whether the page before it ended with an uncertain line.
fn PageReader.read_blocks(
  self,
  text: Str,
  section: Section,
  is_under_doubt: Bool,
) -> (List<Row>, List<Skip>) {
  from section
  proved require section.is_in(text)
  claim every row in result.0 {
    row.is_in(text) and is_read_by_present_columns(row, text, @layout.columns)
  }

  claim are_unfilled(result.0) and are_in(result.1, text)
  claim every at in 0..text.size {
    if is_visible(text, at) {
      uses_in(result.0, at) + skips_with(result.1, at) == blocks_with(section.blocks, at)
    }
  }

  claim result.0.size <= section.blocks.sum(block => block.size)

  printed = @signs.columns
  var all = List<Row>(), skips = List<Skip>()
  for index, block in section.blocks {
    invariant all.size <= section.blocks[..index].sum(done => done.size)
    invariant every row in all { row.is_in(text) and row.is_read_by(text, printed) }

    // This one could be inferred, but it shows that each line goes to a row or is skipped.
    invariant every at in 0..text.size {
      if is_visible(text, at) {
        uses_in(all, at) + skips_with(skips, at) == blocks_with(section.blocks[..index], at)
      }
    }

    (kept, dropped) = section.sift(block, @signs)
    joined = @signs.join_all(kept)
    all.append(
      read_rows(
        text,
        if joined is some(lines) { borrow_all(lines) } else { kept },
        printed,
        @layout.wrapping,
        is_under_doubt and index == 0,
        line => section.suspects.has(line.offset),
      )
    )
    skips.append(dropped)
  }

  (with_absent_cells(all, @layout.columns), skips)
}

// A table's rows before any are filled, and all the lines that are in none. The sections before
// `first_section` have no rows.
type Body { rows: List<Row>, skips: List<Skip>, first_section: Int }

fn read_sections(text: Str, pages: Pages, readers: [PageReader]) -> Body {
  from pages
  proved require pages.account_for(text)
  claim are_unfilled(result.rows) and are_in(result.skips, text)
  claim every at in 0..text.size {
    if is_visible(text, at) {
      uses_in(result.rows, at) == 1
        or (uses_in(result.rows, at) == 0 and skips_with(result.skips, at) > 0)
    }
  }

  claim every row in result.rows {
    row.is_in(text) and any index, section in pages.sections {
      index >= result.first_section
        and readers.get(section.placement) is some(reader)
        and is_read_by_present_columns(row, text, reader.layout.columns)
    }
  }

  var all = List<Row>(), skips = copy pages.skips, first_section = 0, is_under_doubt = false
  for index, section in pages.sections {
    invariant every at in 0..text.size {
      if is_visible(text, at) {
        uses_in(all, at) + skips_with(skips, at)
            == sections_with(pages.sections[..index], at) + skips_with(pages.skips, at)
          and skips_with(skips, at) >= skips_with(pages.skips, at)
      }
    }

    reader = readers[section.placement]
    if section.follows_boundary { is_under_doubt = false }
    (new_rows, new_skips) = reader.read_blocks(text, section, is_under_doubt)
    if not new_rows.is_empty() { is_under_doubt = section.ends_in_doubt(reader.signs) }
    all.append(new_rows)
    skips.append(new_skips)
    if all.is_empty() { first_section = index + 1 }
  }

  Body { rows: all, skips, first_section }
}
