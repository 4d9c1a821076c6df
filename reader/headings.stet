// A table's heading: its words, and the column that each of them names.

import ./grouping { group_words }
import ./lines { Line }
import ./measuring { Label }
import ./pages { HeadingLines }

pub data HeadingWord { text: Text, column: Int }

pub type Heading { words: List<HeadingWord> }

pub fn Heading.infer(printed: HeadingLines, body: [read Line]) -> Heading {
  line = printed.lines[0]
  columns = group_words(line.spans(), body)
  texts = line.word_texts()
  Heading {
    words: List.filled_by(texts.size, at => HeadingWord { text: texts[at], column: columns[at] }),
  }
}

// A name that's taken gets a number, so that every column can be asked for by name.
fn make_names_unique(edit labels: List<Label>) {
  var taken = Set.of(labels.map(label => label.name)), uses = Map<Text, Int>()
  for edit label in labels {
    edit count = uses.get_or_insert(label.name, 0)
    count += 1
    if count == 1 { continue }
    while not taken.add("{label.name} ({count})") { count += 1 }
    label.name = "{label.name} ({count})"
  }
}

// Returns each column's name and place in one printing of this heading.
pub fn Heading.labels(self, printed: HeadingLines) -> List<Label> {
  var labels = List<Label>()
  for index, word in @words {
    span = printed.lines[0].words[index].span
    if word.column == labels.size {
      labels.push(Label { name: word.text, span })
    } else {
      edit label = labels[word.column]
      label.name.add(" {word.text}")
      label.span = label.span.union(span)
    }
  }

  make_names_unique(edit labels)
  labels
}
