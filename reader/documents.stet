// Finds all that can be known about a text before it has any columns.

import ./groups { Outline }
import ./labels { Labels }
import ./lines { Line, are_lines_of }
import ./pages { Pages, Survey, split_pages }
import ./placements { Placement, find_placements }

// A text's pages, where their headings are, and its groups. It `starts_midway` if what's above its
// first heading is rows, and not a title.
pub data Document {
  pages: Pages,
  placements: List<Placement>,
  outline: Outline,
  starts_midway: Bool,
}

// Looks for a heading with these words from `worded[first]` on. Returns none if there isn't one,
// unless the text starts midway.
pub fn find_document(
  lines: [Line],
  worded: [Int],
  first: Int,
  heading: [List<Text>],
  labels: Labels,
  starts_midway: Bool,
) -> Document? {
  from lines
  claim every text: Str {
    if are_lines_of(lines, text) and result is some(document) { document.pages.account_for(text) }
  }

  survey = Survey(lines, worded, first, heading, labels)
  title_size = if starts_midway { 0 } else { try survey.starts.first() }
  var pages = split_pages(lines, survey, heading.size, title_size)
  placements = find_placements(edit pages.sections)
  Document { pages, placements, outline: survey.outline, starts_midway }
}
