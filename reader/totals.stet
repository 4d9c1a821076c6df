// Works out which rows each of a report's totals covers.

import ./checking { are_only_checked_alone, check_figures, is_rightly_checked }
import ./figures { Figure, Grid }
import ./groups { Boundary, Outline }
import ./lines { Line }
import ./rows { Row }

// A total covers the table's rows from the index `first_row` up to but not including `end_row`.
pub data Total {
  line: Int,
  level: Int,
  caption: Text,
  first_row: Int,
  end_row: Int,
  figures: List<Figure>,
}

// Returns how many words a total's caption has, counting those of its label.
fn caption_size(line: Line, label_size: Int) -> Int {
  var size = label_size
  while line.is_tight_before(size) { size += 1 }
  size
}

// The first row that a level's next total would cover. It `is_cut_off` if that total's rows may
// have begun before the text did.
type Start { row: Int, is_cut_off: Bool }

fn read_total(
  line: Line,
  level: Int,
  label_size: Int,
  grid: Grid,
  rows: [Row],
  start: Start,
  end_row: Int,
) -> Total {
  proved require 0 <= start.row <= end_row <= rows.size
  claim result.is_true_of(rows)
  claim result.level == level and result.first_row == start.row and result.end_row == end_row

  size = caption_size(line, label_size)
  figures = grid.find_figures(line, size)
  Total {
    line: line.number,
    level,
    caption: line.text[line.words[0].first_byte..line.words[size - 1].end_byte],
    first_row: start.row,
    end_row,
    figures: if start.is_cut_off {
      figures.map(found => found.figure)
    } else {
      check_figures(figures, rows[start.row..end_row])
    },
  }
}

// The grids are in order, and the first starts where the text does. That `starts_midway` if it's
// read without its headings.
pub fn read_totals(
  outline: Outline,
  rows: [Row],
  grids: [Grid],
  starts_midway: Bool,
) -> List<Total> {
  claim are_sound(result, rows)

  if outline.boundaries.is_empty() { return [] }
  offsets = rows.map(row => row.first_byte())
  var starts = List.filled(outline.groups.size, Start { row: 0, is_cut_off: starts_midway })
  var totals = List<Total>(), above = 0
  for boundary in outline.boundaries {
    // A level's next total starts no earlier than its last one ended.
    invariant every total in totals {
      0 <= total.level < starts.size and total.end_row <= starts[total.level].row
    }

    Boundary { line, level, kind } = boundary
    while above < rows.size and offsets[above] < line.offset { above += 1 }

    if kind is :total(label_size) {
      grid = grids[grids.partition_point(each => each.offset <= line.offset) - 1]
      totals.push(read_total(line, level, label_size, grid, rows, starts[level], above))
    }

    next = Start { row: above, is_cut_off: kind == :opening(is_continued: true) }
    for inner in level..starts.size { starts[inner] = next }
  }

  totals
}

spec fn Total.is_true_of(self, rows: [Row]) -> Bool {
  0 <= @first_row <= @end_row <= rows.size
    and are_only_checked_alone(@figures)
    and every figure in @figures { is_rightly_checked(figure, rows[@first_row..@end_row]) }
}

// Whether each figure's check can be trusted, and no two totals of one level cover the same row.
pub spec fn are_sound(totals: [Total], rows: [Row]) -> Bool {
  every index, total in totals {
    total.is_true_of(rows) and every earlier in 0..index {
      totals[earlier].level != total.level or totals[earlier].end_row <= total.first_row
    }
  }
}
