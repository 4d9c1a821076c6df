// Infers a layout, and fits it to other pages.

part of spacetable

import ./absent { absent_column, present_anchors, with_absent_columns }
import ./fitting { Draft, infer_with_signs }
import ./heading_lines { HeadingLines }
import ./headings { next_unnamed }
import ./margin { left_margin }
import ./measuring { measure }
import ./placements { Placement }

fn locate_columns(
  heading: Heading,
  printed: HeadingLines,
  body: [read Line],
  measured: [Column],
) -> List<Span?> fails Problem {
  heading.locate(printed, body, measured) else fail :jumbled_headings(printed.lines[0].number)
}

// The pages with the most lines decide, except that a stroke may have its values on any.
fn infer_layout(placements: [Placement], options: Options) -> Layout fails Problem {
  longest = placements.max_by(each => each.body.size) else panic("there's a heading")
  printed = longest.heading else panic("the text began with a heading")
  draft = infer_with_signs(longest.guides(), longest.body, body => {
    var heading = match options.headings {
      :one_line | :stacked(_) => Heading.infer(printed, body)
      :named(names) => Heading.of_names(names)
    }

    heading.add_margin_column(printed, body)
    for placement in placements { _ = heading.add_stroke_columns(placement) }
    spans = locate_columns(heading, printed, longest.body, [])
    Draft { columns: measure(present_anchors(heading.names(), spans), body), heading }
  })

  spans = locate_columns(draft.heading, printed, longest.body, [])
  inferred = with_absent_columns(draft.columns, draft.heading.names(), spans)
  asked_for = key_names(options.wrapping) + options.fill_down
  if unknown_name(asked_for, inferred) is some(name) { fail :no_such_column(name) }
  Layout {
    columns: inferred,
    heading: draft.heading,
    wrapping: options.wrapping,
    labels: options.labels(),
    fill_down: options.fill_down,
  }
}

// Returns this layout with a column for each stroke that has values and had none before. Such a
// column is absent until the layout is fitted to a page that has it.
fn Layout.with_stroke_columns(self, placements: [Placement]) -> Layout {
  var heading = copy @heading, all = copy @columns
  for placement in placements {
    for index in heading.add_stroke_columns(placement) {
      all.insert(index, absent_column(next_unnamed(all.map(column => column.name))))
    }
  }

  if all.size == @columns.size { self } else { Layout { ..self, heading, columns: all } }
}

// Returns this layout with its columns where some pages have them.
fn Layout.fitted_to(self, placement: Placement) -> Layout fails Problem {
  printed = placement.heading else return self
  spans = locate_columns(@heading, printed, placement.body, @columns)

  // An absent column has the margin for its heading.
  is_unmoved = every index, column in @columns { column.heading == (spans[index] else left_margin) }
  if is_unmoved { return self }

  names = @columns.map(column => column.name)
  anchors = present_anchors(names, spans)
  draft = infer_with_signs(placement.guides(), placement.body, body => {
    Draft { heading: @heading, columns: measure(anchors, body) }
  })

  Layout { ..self, columns: with_absent_columns(draft.columns, names, spans) }
}
