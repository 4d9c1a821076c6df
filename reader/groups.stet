// Follows a report's labelled lines, to find where each group opens and closes.

import ./labels { Tag }
import ./lines { Line, Span }
import ./rows { Piece, Row }

// `piece` is where the value was first printed. The group is open from there until the line that
// starts at the byte `closed_at`, or else to the end. It `is_continued` if it was first seen as
// "(continued)", and so may have had rows before the text began.
pub data Group { value: Text, piece: Piece, is_continued: Bool, closed_at: Int? = none }

// A total, or a line that opens a new group.
pub data Boundary { line: read Line, level: Int, kind: BoundaryKind }

pub type BoundaryKind = total(label_size: Int) | opening(is_continued: Bool)

// `groups` has a list for each level. All the lists are in the text's order.
pub data Outline { groups: List<List<Group>>, boundaries: List<Boundary> }

const continued = "(continued)"

// The value is the words after the label. If it has none, it's placed at the end of the label.
fn Group.new(line: Line, label_size: Int) -> Group {
  var words = copy line.words[label_size..], is_continued = false
  if words.last() is some(last) and line.text_of(last).lower_ascii().ends_with(continued) {
    is_continued = true
    edit word = words[words.size - 1]
    word.end_byte -= continued.size
    word.span.end -= continued.size
    if word.end_byte == word.first_byte { _ = words.pop() }
  }

  end = words.last() else line.words[label_size - 1]
  first_byte = words.first()?.first_byte else end.end_byte
  piece = Piece {
    line: line.number,
    span: Span { start: words.first()?.span.start else end.span.end, end: end.span.end },
    first_byte: line.offset + first_byte,
    end_byte: line.offset + end.end_byte,
  }

  Group { value: line.text[first_byte..end.end_byte], piece, is_continued }
}

// Adds a boundary, which closes the groups at its level and inside it.
fn Outline.close(edit self, take boundary: Boundary) {
  for edit groups in @groups[boundary.level..] {
    if groups.last() is some(last) and last.closed_at is none {
      groups[groups.size - 1].closed_at = boundary.line.offset
    }
  }

  @boundaries.push(boundary)
}

// `tags` has the labelled lines in order, keyed by their indexes.
pub fn Outline.new(lines: [Line], tags: Map<Int, Tag>, level_count: Size) -> Outline {
  from lines

  var outline = Outline { groups: List.filled(level_count, List<Group>()), boundaries: [] }

  // These are kept, as a value may have any amount of space in it, and be carried on many times.
  var latest_words = List.filled(level_count, List<Text>())
  for index, tag in tags {
    line = lines[index]
    match tag.meaning {
      :note => {}
      :total(level) => outline.close(Boundary { line, level, kind: :total(tag.size) })
      :opening(level) => {
        group = Group(line, tag.size)
        words = group.value.words().map(word => copy word)
        is_open = outline.groups[level].last() is some(last) and last.closed_at is none
        if is_open and words == latest_words[level] { continue }

        outline.close(Boundary { line, level, kind: :opening(group.is_continued) })
        outline.groups[level].push(group)
        latest_words[level] = words
      }
    }
  }

  outline
}

// Returns the one of a level's groups that's open at a row's first line.
pub fn open_at(groups: [Group], row: Row) -> read Group? {
  from groups

  at = row.first_byte()
  group = try groups.get(groups.partition_point(each => each.piece.first_byte <= at) - 1)
  if group.closed_at is some(end) and end <= at { none } else { group }
}
