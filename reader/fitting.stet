// Keeps the lines that plainly overflow from having a say in the columns.
//
// It takes the columns to tell which lines overflow. So a draft is inferred from just the lines
// that line up with the heading, and every line is judged by that draft.

import ./cells { fits_tidily, has_wide_gap, read_line }
import ./columns { Column }
import ./edges { count_edges }
import ./headings { Heading }
import ./lines { Line, Span, borrow_all }
import ./measuring { Anchor, measure }
import ./signs { Signs }

// What some lines show: which of the heading's words belong together, and where each column lies.
pub data Draft { heading: Heading, columns: List<Column> }

// Whether each phrase has a word that starts or ends where one of the heading's does, or that has
// its point where the amounts under the heading do.
fn meets_heading(line: Line, starts: Set<Int>, ends: Set<Int>, points: Set<Int>) -> Bool {
  var has_met = false
  for index, word in line.words {
    if starts.has(word.span.start) or ends.has(word.span.end) { has_met = true }
    if not has_met and line.point_of(word) is some(point) { has_met = points.has(point) }
    if line.is_tight_before(index + 1) { continue }
    if not has_met { return false }
    has_met = false
  }

  true
}

// Returns the stretches that no word of a row should cover, going by the heading's words.
fn find_barriers(words: [Span], lines: [read Line]) -> List<Span> {
  var barriers = List<Span>()
  for index, edges in count_edges(words, lines) {
    word = words[index]

    // Words that are well apart name different columns, so no value is under both.
    if words.get(index - 1) is some(before) and word.start > before.end + 1 {
      barriers.push(Span { start: before.end - 1, end: word.start + 1 })
    }

    // It takes some padding to tell an edge from a space that a few phrases have in common.
    if edges.is_flush_left() and edges.padded_starts > 0 {
      barriers.push(Span { start: word.start - 1, end: word.start })
    } else if edges.is_flush_right() and edges.tight_ends < edges.ends {
      end = edges.end_of(word)
      barriers.push(Span { start: end, end: end + 1 })
    }
  }

  barriers
}

fn has_word_over(line: Line, span: Span) -> Bool {
  line.words.get(line.first_word_past(span.start)) is some(word)
    and word.span.start <= span.start
    and span.end <= word.span.end
}

// Returns the lines that line up with the heading's words, however those are grouped.
fn lined_up(words: [Span], lines: [read Line]) -> List<read Line> {
  starts = Set.of(words.map(word => word.start))
  ends = Set.of(words.map(word => word.end))

  // One amount by itself may have been pushed there.
  amounts = count_edges(words, lines).filter_map(edges => edges.amounts)
  points = Set.of(amounts.filter(each => each.count > 1).map(each => each.point))
  var kept = lines.filter(line => meets_heading(line, starts, ends, points))

  // If most lines miss the heading, that's just how this table is printed.
  if 2 * kept.size < lines.size { kept = copy lines }

  barriers = find_barriers(words, kept)
  kept.filter(line => not barriers.any(barrier => has_word_over(line, barrier)))
}

// Whether a value runs into another column, or pushes itself or a later value off its edge. One
// that's only wider than any other doesn't count.
fn plainly_overflows(line: Line, columns: [Column]) -> Bool {
  var sticks_out = false
  for index, run in read_line(line, columns).runs {
    value = run.value(line) else continue
    span = value.span
    if columns.get(index - 1) is some(left) and span.start < left.extent.end { return true }
    if columns.get(index + 1) is some(right) and span.end >= right.extent.start { return true }
    if span.end > columns[index].extent.end or columns[index].is_overfilled_by(value) {
      sticks_out = true
    }

    if sticks_out and columns[index].shift_of(value) > 0 { return true }
  }

  false
}

fn Draft.count_tidy(self, lines: [read Line]) -> Int {
  lines.count(line => fits_tidily(line, @columns))
}

// Counts the cells that have a wide gap inside, and so are likely to be two values.
fn Draft.count_gapped(self, lines: [read Line]) -> Int {
  lines.sum(line => read_line(line, @columns).runs.count(run => has_wide_gap(line, run)))
}

// Ragged values can pass for overflow. So leaving lines out has to make more lines tidy, or else
// regroup the heading and keep as many.
fn Draft.improves_on(self, from_all: Draft, lines: [read Line]) -> Bool {
  gain = @count_tidy(lines) - from_all.count_tidy(lines)
  if gain != 0 or @heading == from_all.heading { return gain > 0 }

  // A column's only value may be in a line that overflows, and would have to share a cell.
  @columns.size >= from_all.columns.size or @count_gapped(lines) <= from_all.count_gapped(lines)
}

// Returns what `infer` makes of the lines that don't plainly overflow, or of all the lines if most
// of them do. `words` has the places of the heading's words.
fn infer_from_fitting<E>(
  words: [Span],
  lines: [read Line],
  infer: fn([read Line]) -> Draft fails E,
) -> Draft fails E {
  from_all = infer(lines)
  if lines.all(line => fits_tidily(line, from_all.columns)) { return from_all }

  trusted = lined_up(words, lines)
  draft = if trusted.size == lines.size { copy from_all } else { infer(trusted) }
  fitting = lines.filter(line => not plainly_overflows(line, draft.columns))
  if 2 * fitting.size < lines.size or fitting.size == lines.size { return from_all }

  are_same = fitting.map(line => line.offset) == trusted.map(line => line.offset)
  from_fitting = if are_same { draft } else { infer(fitting) }
  if from_fitting.improves_on(from_all, lines) { from_fitting } else { from_all }
}

// Does the same with the signs joined to their amounts. It takes the columns to tell which signs
// are under another column's heading, so they're measured again if any is. The heading isn't
// inferred again, since that could split it for a sign's sake.
pub fn infer_with_signs<E>(
  words: [Span],
  lines: [read Line],
  infer: fn([read Line]) -> Draft fails E,
) -> Draft fails E {
  all_joined = Signs(lines, []).join_all(lines) else return infer_from_fitting(words, lines, infer)
  draft = infer_from_fitting(words, borrow_all(all_joined), infer)
  settled = Signs(lines, draft.columns).join_all(lines) else panic("some line has a sign")
  if settled == all_joined { return draft }

  anchors = draft.columns.map(column => Anchor { name: column.name, span: column.heading })
  infer_from_fitting(words, borrow_all(settled), body => {
    Draft { heading: draft.heading, columns: measure(anchors, body) }
  })
}
