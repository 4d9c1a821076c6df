// Works out which rows each of a report's totals covers.

import ./figures { Figure, Grid }
import ./groups { Boundary }
import ./lines { Line }
import ./rows { Row }

// A total covers the table's rows from the index `first_row` up to but not including `end_row`.
pub data Total {
  line: Int,
  level: Int,
  caption: Text,
  first_row: Int,
  end_row: Int,
  figures: List<Figure>,
}

// Returns how many words a total's caption has, counting those of its label.
fn caption_size(line: Line, label_size: Int) -> Int {
  var size = label_size
  while line.is_tight_before(size) { size += 1 }
  size
}

// The grids are in order, and the first starts where the text does.
pub fn read_totals(
  boundaries: [Boundary],
  level_count: Size,
  rows: [Row],
  grids: [Grid],
) -> List<Total> {
  // `starts` has the first row that each level's next total would cover.
  var totals = List<Total>(), starts = List.filled(level_count, 0), end_row = 0
  for boundary in boundaries {
    Boundary { line, level, kind } = boundary
    while end_row < rows.size and rows[end_row].first_byte() < line.offset { end_row += 1 }

    if kind is :total(label_size) {
      size = caption_size(line, label_size)
      caption = line.text[line.words[0].first_byte..line.words[size - 1].end_byte]
      grid = grids[grids.partition_point(each => each.offset <= line.offset) - 1]
      figures = grid.find_figures(line, size)
      totals.push(Total {
        line: line.number,
        level,
        caption,
        first_row: starts[level],
        end_row,
        figures,
      })
    }

    for inner in level..level_count { starts[inner] = end_row }
  }

  totals
}
