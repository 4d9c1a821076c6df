// One printing of a table's heading, and where on its page that is.

import ./lines { Line, Span, merge_spans }
import ./strokes { BareStroke, find_bare_strokes }

pub data HeadingLines { lines: List<read Line>, underline: read Line? }

pub fn HeadingLines.has_text_of(self, other: HeadingLines) -> Bool {
  @underline?.text == other.underline?.text
    and every index, line in @lines { line.text == other.lines[index].text }
}

pub fn HeadingLines.word_spans(self) -> List<List<Span>> { @lines.map(line => line.spans()) }

// Returns the positions that the words take up. Words that are stacked count as one.
pub fn HeadingLines.stacks(self) -> List<Span> {
  merge_spans(@lines.flat_map(line => line.spans()))
}

pub fn HeadingLines.strokes(self) -> List<Span> { @underline?.spans() else [] }

pub fn HeadingLines.bare_strokes(self) -> List<BareStroke> {
  underline = @underline else return []
  find_bare_strokes(@stacks(), underline.spans())
}

// Two pages have their headings in the same place just if these are equal. A stroke with no heading
// counts, since it may move by itself.
pub data HeadingPlace { words: List<List<Span>> = [], bare_strokes: List<BareStroke> = [] }

// On a page with no underline, the strokes are taken to stay at an earlier place if the words do.
pub fn HeadingLines.place_after(self, earlier: HeadingPlace) -> HeadingPlace {
  words = @word_spans()
  strokes_stay = @underline is none and words == earlier.words
  HeadingPlace {
    words,
    bare_strokes: if strokes_stay { copy earlier.bare_strokes } else { @bare_strokes() },
  }
}
