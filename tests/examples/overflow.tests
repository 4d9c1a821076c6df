import spacetable { parse }
import ../helpers { show, texts }

const people = """
  NAME       AGE  CITY       ZIP
  Alice       30  Paris      75001
  Bob Ray      7  San Jose   95112
  """

// Reads a table with one more line, and shows what became of that line.
fn last_row(table: Str, line: Str) -> Text {
  shown = show(parse("{table}\n{line}"))
  shown.cut_last('\n').1 else panic("the table has rows")
}

test "values that were pushed right go back to their columns" {
  expect last_row(people, "Bartholomew-Smith  41  Rome       00100")
    == "Bartholomew-Smith|41|Rome|00100 (overflowed)"
  expect last_row(people, "Ann Marie de la Cruz  41  New York   10001")
    == "Ann Marie de la Cruz|41|New York|10001 (overflowed)"
}

test "a row that overflows doesn't change the layout" {
  table = parse(people + "\nBartholomew-Smith  41  Rome       00100")
  expect table.layout.columns == parse(people).layout.columns
  expect table.rows.map(row => row.fit) == [:aligned, :aligned, :overflowed]
}

test "a number that's too wide stays whole" {
  expect last_row(people, "Old Tom    10000000  Bath       11111")
    == "Old Tom|10000000|Bath|11111 (overflowed)"
}

test "an empty cell in a row that was pushed stays empty" {
  expect last_row(people, "Bartholomew-Smith      Rome       00100")
    == "Bartholomew-Smith||Rome|00100 (uncertain)"
  expect last_row(people, "Bartholomew-Smith  41             00100")
    == "Bartholomew-Smith|41||00100 (uncertain)"
}

test "two values that ran together are flagged, and not cut" {
  expect last_row(people, "Bartholomew-S41  Rome       00100")
    == "Bartholomew-S41||Rome|00100 (uncertain)"
}

test "text that could be split at either of two spaces is flagged" {
  table = "NAME      CITY\nAl        San Jose\nBob Ray   Rome"
  expect last_row(table, "Bartholomew Smith New York").ends_with("(uncertain)")
}

test "overflow is noticed even when one of its spaces falls on the channel" {
  table = """
    NAME      CITY         ZIP
    Alice     Santa Monica 90401
    Bob Ray   Rome         00100
    """

  // Oslo could also be the end of the name, with no city.
  expect last_row(table, "Ann Marie Smith Oslo         01500")
    == "Ann Marie Smith|Oslo|01500 (uncertain)"
}

test "ps, where later padding takes up the overflow" {
  table = """
    USER       PID %CPU    VSZ   RSS TTY      STAT   TIME COMMAND
    root         1  3.0  64960 12896 ?        Ss     0:01 init --system
    ann      20417 12.5 812004     0 pts/0    R+    10:00 ps aux
    """
  expect last_row(table, "ann       3012  4.1 34567890 412000 ?     Sl    12:34 browser --tab 1")
    == "ann|3012|4.1|34567890|412000|?|Sl|12:34|browser --tab 1 (overflowed)"
}

test "a line that was padded by counting bytes is still read" {
  expect last_row(people, "Zoë Ré     41  Rome       00100").starts_with("Zoë Ré|41|Rome|00100")
}

test "a line of prose is flagged" {
  expect last_row(people, "warning: some of the records couldn't be read").ends_with("(uncertain)")
}

test "a wide gap inside a cell gives away overflow that left every word inside a column" {
  table = "NAME        NOTE\nAl          late\nBob Ray     on time"
  expect last_row(table, "Ann Marie O Connor  away") == "Ann Marie O Connor|away (overflowed)"
}

test "a long word that stops short of the next column can still push values into other ones" {
  table = """
    NAME             IN    OUT  NOTE
    Al                1      2  ok
    Bob              10     20  ok
    Cy              100  20000  ok
    """
  expect last_row(table, "Bartholomew             3      4  late")
    == "Bartholomew|3|4|late (overflowed)"
}

test "overflow doesn't move the channel into the middle of another row's value" {
  text = """
    FILE            AGE
    a       12 days ago
    b             today
    a-much-longer-name        today
    """
  expect show(parse(text))
    == "FILE|AGE\na|12 days ago\nb|today\na-much-longer-name|today (overflowed)"
}

test "two phrases that meet with no edge between them are flagged" {
  table = "JOB             AGE\nbackup    a day ago\nmail            now"
  expect last_row(table, "log swap a week ago").ends_with("(uncertain)")
}

test "vmstat, where every row overflows" {
  text = """
     r  b   swpd   free   buff  cache   si   so    bi    bo   in   cs us sy id wa st
     2  0      0 24074532   1644 459772    0    0   247   115   88 1343  8  1 92  0  0
     1  0      0 24074532   1644 459772    0    0     0     0  327  332  2  2 96  0  0
    """
  table = parse(text)
  expect table.layout.columns.size == 17
  expect texts(table.rows[0]).join("|")
    == "2|0|0|24074532|1644|459772|0|0|247|115|88|1343|8|1|92|0|0"
}

// The search ends with one plausible reading, having dropped another along the way.
test "a line is flagged if it has a second reading that there was no room to follow" {
  layout = parse("A   B   C   D   E   F   G   H\nx y x y x y 12z x y x y x y x y").layout
  line = "xxxxxxxxxx   bc  a   7 7 7   7 a bc bc 7 a   bc 7 bc   bc bc"
  expect layout.parse_rows(line).rows[0].fit == :uncertain
}
