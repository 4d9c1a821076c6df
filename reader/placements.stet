// Brings together the pages whose headings are in the same place, so that they're measured as one.

import ./heading_lines { HeadingLines, HeadingPlace }
import ./lines { Line, Span, merge_spans }
import ./pages { Section }
import ./strokes { BareStroke, with_values }

// The first printing of a heading in some place, and the lines that are surely rows under any.
// `strokes` has those of its underline that have values there, but no heading.
pub data Placement {
  heading: HeadingLines?,
  body: List<read Line> = [],
  strokes: List<BareStroke> = [],
}

// `of_sections` has the index of each section's placement.
pub data Placements { all: List<Placement>, of_sections: List<Int> }

pub fn Placements.new(sections: [Section]) -> Placements {
  from sections

  var all = List<Placement>(), of_sections = List<Int>()
  var indexes = Map<HeadingPlace, Int>(), latest_places = Map<List<List<Span>>, HeadingPlace>()
  for section in sections {
    edit place = latest_places.get_or_insert(section.heading?.word_spans() else [], HeadingPlace {})
    if section.heading is some(printed) { place = printed.place_after(place) }
    index = copy indexes.get_or_insert(place, all.size)
    if index == all.size { all.push(Placement { heading: section.heading }) }
    all[index].body.append(section.body())
    of_sections.push(index)
  }

  for edit placement in all {
    printed = placement.heading else continue
    placement.strokes = with_values(printed.bare_strokes(), printed.strokes(), placement.body)
  }

  Placements { all, of_sections }
}

// Returns what the values may line up with: the heading's words, and the strokes in place of any.
pub fn Placement.guides(self) -> List<Span> {
  printed = @heading else return []
  merge_spans(printed.stacks() + @strokes.map(stroke => stroke.span))
}
