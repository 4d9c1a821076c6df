// Brings together the pages whose headings are in the same place, so that they're measured as one.

import ./heading_lines { HeadingLines, HeadingPlace }
import ./lines { Line, Span, merge_spans }
import ./pages { Section }
import ./strokes { BareStroke, with_values }

// The first printing of a heading in some place, and the lines that are surely rows under any.
// Only they have a say in the columns. `strokes` has those of its underline that have values
// there, but no heading.
pub data Placement {
  heading: HeadingLines?,
  body: List<read Line> = [],
  strokes: List<BareStroke> = [],
}

// Returns the placements in the order that they're first seen, and tells each section its own.
pub fn find_placements(edit sections: List<Section>) -> List<Placement> {
  claim sections.size == (old sections).size
    and every index, section in sections { section.blocks == (old sections)[index].blocks }

  var all = List<Placement>()
  var indexes = Map<HeadingPlace, Int>(), latest_places = Map<List<List<Span>>, HeadingPlace>()
  for edit section in sections {
    edit place = latest_places.get_or_insert(section.heading?.word_spans() else [], HeadingPlace {})
    if section.heading is some(printed) { place = printed.place_after(place) }
    section.placement = indexes.get_or_insert(place, all.size)
    if section.placement == all.size { all.push(Placement { heading: section.heading }) }
    for block in section.blocks {
      for line in block {
        if not section.suspects.has(line.offset) { all[section.placement].body.push(line) }
      }
    }
  }

  for edit placement in all {
    printed = placement.heading else continue
    placement.strokes = with_values(printed.bare_strokes(), printed.strokes(), placement.body)
  }

  all
}

// Returns what the values may line up with: the heading's words, and the strokes in place of any.
pub fn Placement.guides(self) -> List<Span> {
  printed = @heading else return []
  merge_spans(printed.stacks() + @strokes.map(stroke => stroke.span))
}
