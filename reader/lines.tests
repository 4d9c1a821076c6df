fn spans_of(text: Str) -> List<(Int, Int)> {
  split_lines(text)[0].words.map(word => (word.span.start, word.span.end))
}

expect spans_of(" ab  c ") == [(1, 3), (5, 6)]
expect spans_of("  ").is_empty()

test "a tab moves to the next multiple of eight" {
  expect spans_of("a\tb\t\tc") == [(0, 1), (8, 9), (24, 25)]
}

test "a tab sets words apart, even if it's one position wide" {
  expect split_lines("1234567 a")[0].is_tight_before(1)
  expect not split_lines("1234567\ta")[0].is_tight_before(1)
}

test "a wide character takes two positions, and a combining accent takes none" {
  expect spans_of("東京 e\u{301} x") == [(0, 4), (5, 6), (7, 8)]
}

test "a no-break space stays inside its word" { expect spans_of("1\u{a0}000") == [(0, 5)] }

test "every kind of line ending is recognized" {
  lines = split_lines("\u{feff}a\r\nb\rc\n\u{c}d\u{c}e\n")
  expect lines.map(line => "{line.number}:{line.offset}:{line.text}").join(" ")
    == "1:3:a 2:6:b 3:8:c 4:10: 4:11:d 4:13:e"
  expect lines.filter(line => line.follows_form_feed).map(line => line.text).join(" ") == "d e"
}

test "a line's offset leads back to its text" (text: Text) {
  for line in split_lines(text) { expect text[line.offset..].starts_with(line.text) }
}

// Returns each word with its sign, once every leading sign has been joined.
fn joined_words(text: Str) -> List<Text> {
  line = split_lines(text)[0].with_signs(_ => true)
  List.filled_by(line.words.size, at => {
    copy text[line.head_of(at).first_byte..line.words[at].end_byte]
  })
}

test "a lone sign can be joined to an amount or a dash, and to nothing else" {
  expect joined_words("a $  4.50 £ (7) €\t-") == ["a", "$  4.50", "£ (7)", "€\t-"]
  expect joined_words("$ $ 1 US$ 2 $ 80% $ -- $")
    == ["$", "$ 1", "US$", "2", "$", "80%", "$", "--", "$"]
}
