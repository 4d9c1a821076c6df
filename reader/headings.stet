// A table's heading: its words, and the column that each of them names.

import ./grouping { group_words }
import ./lines { Line, Span }
import ./measuring { Label }

pub data HeadingWord { text: Text, span: Span, column: Int }

pub type Heading { words: List<HeadingWord> }

pub fn Heading.infer(line: Line, body: [read Line]) -> Heading {
  columns = group_words(line.words.map(word => word.span), body)
  words = List.filled_by(line.words.size, index => {
    word = line.words[index]
    HeadingWord { text: line.text_of(word), span: word.span, column: columns[index] }
  })

  Heading { words }
}

// A name that's taken gets a number, so that every column can be asked for by name.
fn make_names_unique(edit labels: List<Label>) {
  var taken = Set.of(labels.map(label => label.name)), uses = Map<Text, Int>()
  for edit label in labels {
    edit count = uses.get_or_insert(label.name, 0)
    count += 1
    if count == 1 { continue }
    while not taken.add("{label.name} ({count})") { count += 1 }
    label.name = "{label.name} ({count})"
  }
}

pub fn Heading.labels(self) -> List<Label> {
  var labels = @words.chunks_by(word => word.column).map(words => Label {
    name: words.map(word => word.text).join(" "),
    span: words[0].span.union(words[words.size - 1].span),
  })

  make_names_unique(edit labels)
  labels
}
