// Works out which rows each of a report's totals covers.

import ./checking { check_figures }
import ./figures { Figure, Grid }
import ./groups { Boundary, Outline }
import ./lines { Line }
import ./rows { Row }

// A total covers the table's rows from the index `first_row` up to but not including `end_row`.
pub data Total {
  line: Int,
  level: Int,
  caption: Text,
  first_row: Int,
  end_row: Int,
  figures: List<Figure>,
}

// Returns how many words a total's caption has, counting those of its label.
fn caption_size(line: Line, label_size: Int) -> Int {
  var size = label_size
  while line.is_tight_before(size) { size += 1 }
  size
}

// The first row that a level's next total would cover. It `is_cut_off` if that total's rows may
// have begun before the text did.
type Start { row: Int, is_cut_off: Bool }

// `rows` has all the rows above the total.
fn read_total(
  line: Line,
  level: Int,
  label_size: Int,
  grid: Grid,
  rows: [Row],
  start: Start,
) -> Total {
  size = caption_size(line, label_size)
  figures = grid.find_figures(line, size)
  Total {
    line: line.number,
    level,
    caption: line.text[line.words[0].first_byte..line.words[size - 1].end_byte],
    first_row: start.row,
    end_row: rows.size,
    figures: if start.is_cut_off { figures } else { check_figures(figures, rows[start.row..]) },
  }
}

// The grids are in order, and the first starts where the text does. That `starts_midway` if it's
// read without its headings.
pub fn read_totals(
  outline: Outline,
  rows: [Row],
  grids: [Grid],
  starts_midway: Bool,
) -> List<Total> {
  var starts = List.filled(outline.groups.size, Start { row: 0, is_cut_off: starts_midway })
  var totals = List<Total>(), above = 0
  for boundary in outline.boundaries {
    Boundary { line, level, kind } = boundary
    while above < rows.size and rows[above].first_byte() < line.offset { above += 1 }

    if kind is :total(label_size) {
      grid = grids[grids.partition_point(each => each.offset <= line.offset) - 1]
      totals.push(read_total(line, level, label_size, grid, rows[..above], starts[level]))
    }

    next = Start { row: above, is_cut_off: kind == :opening(is_continued: true) }
    for inner in level..starts.size { starts[inner] = next }
  }

  totals
}
