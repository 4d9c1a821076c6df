// Brings together the pages whose headings are in the same place, so that they're measured as one.

import ./lines { Line, Span }
import ./pages { HeadingLines, Section }

// The first printing of a heading in some place, and the lines that are surely rows under any.
pub data Placement { heading: HeadingLines?, body: List<read Line> = [] }

// `of_sections` has the index of each section's placement.
pub data Placements { all: List<Placement>, of_sections: List<Int> }

pub fn Placements.new(sections: [Section]) -> Placements {
  from sections

  var all = List<Placement>(), of_sections = List<Int>(), indexes = Map<List<List<Span>>?, Int>()
  for section in sections {
    index = copy indexes.get_or_insert(section.heading?.word_spans(), all.size)
    if index == all.size { all.push(Placement { heading: section.heading }) }
    all[index].body.append(section.body())
    of_sections.push(index)
  }

  Placements { all, of_sections }
}
