import ./lines { split_lines }

fn column(start: Int, end: Int) -> Column {
  extent = Span { start, end }
  Column { name: "", heading: extent, extent, alignment: :left, edge: start, content: :words }
}

// Returns how many words each of three columns gets.
fn word_counts(text: Str) -> (List<Int>, Fit) {
  reading = read_line(split_lines(text)[0], [column(0, 4), column(6, 10), column(12, 16)])
  (reading.runs.map(run => run.size()), reading.fit)
}

test "words go to the columns that they're in" {
  expect word_counts("a b   c     d") == ([2, 1, 1], :aligned)
}

test "an empty cell takes no word from its neighbors" {
  expect word_counts("a           d") == ([1, 0, 1], :aligned)
  expect word_counts("      c") == ([0, 1, 0], :aligned)
}

test "the last column runs to the end of the line" {
  expect word_counts("a     c     the rest of it") == ([1, 1, 4], :aligned)
}

test "a word that runs into an empty cell stays whole, and is flagged" {
  expect word_counts("abcdefgh    d") == ([1, 0, 1], :uncertain)
}
