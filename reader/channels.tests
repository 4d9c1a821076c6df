import ./lines { split_lines }

// Takes each word of the first line as a heading. Returns the dividers, and the numbers of the
// lines that are clear of them.
fn channels_of(text: Str) -> (List<Int>, List<Int>) {
  all = split_lines(text)
  var body = List<read Line>()
  for line in all[1..] { body.push(line) }

  channels = find_channels(all[0].words.map(word => word.span), body)
  (channels.dividers, channels.clear_lines.map(line => line.number))
}

test "a channel lies between long text and wide numbers" {
  text = """
    ITEM          QTY
    hex bolt        2
    nut       1000000
    """
  expect channels_of(text) == ([9], [2, 3])
}

test "numbers at the far side of their headings stay with them" {
  text = """
    ID       AGE       NAME
           1        30 Ann
          22         4 Bob
    """
  expect channels_of(text) == ([8, 18], [2, 3])
}

test "a space inside a value that overflows isn't taken for a channel" {
  text = """
    NAME      CITY      ZIP
    Alice     Paris     123
    Ann Marie Smith Rome      456
    """
  expect channels_of(text) == ([9, 19], [2])
}
