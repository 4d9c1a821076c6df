// Decides which lone currency signs go with the amount after them.

import ./cells { read_line }
import ./columns { Column }
import ./lines { Line, lines_with }

// `usual` has the positions where some row has a leading sign that can't be part of the word
// before.
pub type Signs { pub readonly columns: List<Column>, usual: Set<Int> }

// With no columns, no sign is held back by a heading.
pub fn Signs.new(rows: [read Line], take columns: List<Column>) -> Signs {
  var usual = Set.of(columns.flat_map(column => column.signs))
  for line in rows {
    if not line.has_leading_sign() { continue }
    for index, word in line.words {
      if line.is_clear_sign(index) { _ = usual.add(word.span.start) }
    }
  }

  Signs { columns, usual }
}

fn is_under(position: Int, columns: [Column]) -> Bool {
  columns.any(column => column.heading.start <= position < column.heading.end)
}

// Returns the positions of the joined signs that are under another column's heading. It takes a
// reading of the line to tell which column each amount is in.
fn Signs.held_back(self, line: Line) -> List<Int> {
  var held = List<Int>()
  if @columns.is_empty() { return held }
  for index, run in read_line(line, @columns).runs {
    value = run.value(line) else continue
    position = line.sign_of(run.first)?.span.start else continue

    // A long value may have pushed a sign out from under its heading, as far as it did the amount.
    unpushed = position - max(@columns[index].shift_of(value), 0)
    if is_under(position, @columns[..index])
        or (@usual.has(unpushed) and is_under(unpushed, @columns[..index])) {
      held.push(position)
    }
  }

  held
}

// Returns a line with each sign joined that goes with its amount.
pub fn Signs.join(self, line: Line) -> Line {
  from line
  claim result.is_like(line)

  free = line.with_signs(at => line.is_clear_sign(at) or @usual.has(line.words[at].span.start))
  held = @held_back(free)
  if held.is_empty() { return free }
  kept = Set.of(free.signs.filter_map(sign => sign?.span.start)).difference(Set.of(held))
  line.with_signs(at => kept.has(line.words[at].span.start))
}

// Returns none if no line has a leading sign, which saves copying them.
pub fn Signs.join_all(self, lines: [read Line]) -> List<Line>? {
  from lines
  claim if result is some(joined) {
    joined.size == lines.size and every index, line in lines { joined[index].is_like(line) }
  }

  claim if result is some(joined) {
    every at: Int {
      joined.count(line => line.has_byte(at)) == lines_with(lines, at)
    }
  }

  if lines.any(line => line.has_leading_sign()) { lines.map(line => @join(line)) } else { none }
}
