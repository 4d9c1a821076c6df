// What is known about a column, and how to tell whether a value sits properly in it.

import ./lines { Span }

// A column is `unknown` if it has no values, or if most of them don't line up with each other.
pub type Alignment = left | right | center | unknown

// What a column's values are like. `numbers` covers any single word that starts like a number, such
// as -3.50, $12, 80% or 10:45. A column has `phrases` if any of its values has several words.
pub type Content = empty | numbers | words | phrases

pub data Column {
  name: Text,
  heading: Span,  // Where its name is printed.
  extent: Span,   // This covers the heading, and the values that didn't overflow.
  alignment: Alignment,
  edge: Int,  // Where the values end if they're aligned right, and otherwise where they start.
  content: Content,
}

// How far a value is to the right of where it should line up. It's 0 if there's no edge to go by.
pub fn Column.displacement(self, value: Span) -> Int {
  match @alignment {
    :left => value.start - @edge
    :right => value.end - @edge
    :center | :unknown => 0
  }
}

// Whether a span lies inside a column. The outer columns reach to the ends of the line.
pub fn is_inside(span: Span, columns: [Column], index: Int) -> Bool {
  (index == 0 or columns[index].extent.start <= span.start)
    and (index == columns.size - 1 or span.end <= columns[index].extent.end)
}

pub fn looks_like_number(word: Str) -> Bool {
  for char in word.chars {
    if char is not '+' | '-' | '(' | '.' | '$' | '£' | '€' | '¥' { return char.is_digit() }
  }

  false
}

// Whether the columns run from left to right, with a channel between each two.
pub fn are_in_order(columns: [Column]) -> Bool {
  columns.all(
    column => 0 <= column.extent.start <= column.edge <= column.extent.end <= Size.largest()
  )
    and every index in 1..columns.size {
      columns[index - 1].extent.end < columns[index].extent.start
    }
}
