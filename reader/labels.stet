// The labels that start a report's group lines, totals and notes.

import ./lines { Line }

// One level of a report's groups. It needs at least one of its labels.
pub data Level { opening: Text? = none, total: Text? = none }

// The outermost level comes first.
pub data Labels { levels: List<Level> = [], notes: List<Text> = [] }

// A level with no label is given by its index.
pub type LabelFault = blank | repeated(Text) | missing(Int)

// What a label says that its line is. Each number is a level's index.
pub type Meaning = opening(Int) | total(Int) | note

// The label that a line starts with, which takes `size` of its words.
pub data Tag { meaning: Meaning, size: Int }

type Entry { words: List<Text>, meaning: Meaning }

fn Entry.new(label: Str, meaning: Meaning) -> Entry {
  Entry { words: label.words().map(word => copy word), meaning }
}

fn Labels.entries(self) -> List<Entry> {
  var entries = List<Entry>()
  for index, level in @levels {
    if level.opening is some(label) { entries.push(Entry(label, :opening(index))) }
    if level.total is some(label) { entries.push(Entry(label, :total(index))) }
  }

  entries + @notes.map(label => Entry(label, :note))
}

pub fn Labels.fault(self) -> LabelFault? {
  if @levels.find(Level {}) is some(index) { return :missing(index) }

  var seen = Set<List<Text>>()
  for entry in @entries() {
    if entry.words.is_empty() { return :blank }
    if not seen.add(entry.words) { return :repeated(entry.words.join(" ")) }
  }

  none
}

// Returns the longest label that each line starts with, keyed by the line's index and in order.
pub fn Labels.find_in(self, lines: [Line]) -> Map<Int, Tag> {
  entries = @entries().sorted_by(entry => -entry.words.size)
  var tags = Map<Int, Tag>()
  for index, line in lines {
    entry = entries.first_where(each => line.starts_with(each.words)) else continue
    tags[index] = Tag { meaning: entry.meaning, size: entry.words.size }
  }

  tags
}
