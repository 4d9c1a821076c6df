// A tab or a wide gap inside a cell may lie between two values, so it gets its row flagged.

import spacetable { Options, parse }
import ../helpers { show }

test "tab-separated text that doesn't line up is flagged, and keeps its cells" {
  text = "NAME\tDEPARTMENT\tQTY\nann\tops\t3\nbob\tdev\t14\ncy\tpurchasing\t5"
  expect show(parse(text))
    == "NAME|DEPARTMENT|QTY\nann|ops\t3| (uncertain)\nbob|dev\t14| (uncertain)\ncy|purchasing|5"
}

test "two values that share a cell under centered headings are flagged" {
  text = """
          PART NO              SIZE             NOTE
    RED-211                         9.50  East
    PUM-105                         1.50  Queue
    """
  expect show(parse(text, Options { headings: :named(["PART NO", "SIZE", "NOTE"]) })) == """
    PART NO|SIZE|NOTE
    RED-211|9.50  East| (uncertain)
    PUM-105|1.50  Queue| (uncertain)
    """
}

test "a currency sign may stand apart from its amount" {
  text = """
    ITEM           AMOUNT  BIN
    Bolts     $      4.50  A1
    Nuts      $  1,204.50  B2
    Pumps     $ 12,000.00  C3
    """
  cells = """
    ITEM|AMOUNT|BIN
    Bolts|$      4.50|A1
    Nuts|$  1,204.50|B2
    Pumps|$ 12,000.00|C3
    """
  sign = each("$", "€", "£", "¥")
  expect show(parse(text.replace("$", sign))) == cells.replace("$", sign)
}

test "ps, where commands are indented" {
  text = """
      PID TTY      STAT   TIME COMMAND
      812 pts/0    Ss     0:00 -bash
      901 pts/0    S      0:00  \\_ make all
      950 pts/0    R      0:02  |   \\_ cc main.c
    """
  expect show(parse(text)) == """
    PID|TTY|STAT|TIME|COMMAND
    812|pts/0|Ss|0:00|-bash
    901|pts/0|S|0:00|\\_ make all
    950|pts/0|R|0:02||   \\_ cc main.c
    """
}

test "ps, where the day is padded" {
  text = """
      PID                  STARTED CMD
        1 Thu Jan  7 21:47:07 2027 init
       20 Mon Dec 28 09:01:44 2026 cron -f
      312 Wed Jan  6 11:00:02 2027 sshd
    """
  expect show(parse(text)) == """
    PID|STARTED|CMD
    1|Thu Jan  7 21:47:07 2027|init
    20|Mon Dec 28 09:01:44 2026|cron -f
    312|Wed Jan  6 11:00:02 2027|sshd
    """
}

const notes = """
  ID  NOTE            OWNER
  1   Call the banks  Ann Lee
  2   Pay the rent    Bo
  """

// Shows what becomes of some later lines of that table.
fn later(lines: Str) -> Text {
  show(parse(notes).layout.parse_rows(lines)).trim_prefix("ID|NOTE|OWNER\n")
}

test "only spaces between a lone sign and its own amount are let off" {
  note = each("$    4.50", "$    (4.50)", "4.50    €")
  expect later("3   {note.pad_end(16)}Cy") == "3|{note}|Cy"
}

test "any other gap beside a sign is flagged" {
  note = each("$    paid", "US$    4.50", "#    4.50", "12    $ 4.50", "$ 4.50    12", "due    $")
  expect later("3   {note.pad_end(16)}Cy") == "3|{note}|Cy (uncertain)"
}

test "a sign that's cut off from the amount after it doesn't belong to the one before" {
  expect later("3   1  $            4.50") == "3|1  $|4.50 (uncertain)"
  expect later("3   12           $  4.50") == "3|12|$  4.50"
}

test "spaces in the last column only count after an empty cell" {
  expect later("3   Done            Cy   Al") == "3|Done|Cy   Al"
  expect later("3                   Cy   Al") == "3||Cy   Al (uncertain)"
  expect show(parse("COMMAND\nmake   all")) == "COMMAND\nmake   all"
}

test "a tab counts even where spaces wouldn't" {
  expect later("3   Done            Cy\tAl") == "3|Done|Cy\tAl (uncertain)"
  expect later("3   $\t4.50        Cy") == "3|$\t4.50|Cy (uncertain)"
  expect later("3   A.\tThen B      Cy") == "3|A.\tThen B|Cy (uncertain)"
  expect later("3   Pay\tAl          Cy") == "3|Pay\tAl|Cy (uncertain)"
}

test "a tab counts in a row that overflows" {
  expect later("1234  Pay Alan.  Go   Cy") == "1234|Pay Alan.  Go|Cy (overflowed)"
  expect later("1234  Pay Ali.\tGo    Cy") == "1234|Pay Ali.\tGo|Cy (uncertain)"
}

test "a gap counts on any line of a row, and the cell before is judged on that line" {
  expect later("3   Call Al and     Cy\n    then   Bo") == "3|Call Al and then   Bo|Cy (uncertain)"
  expect later("3   Done            Cy Li,\n                    Al  Wu")
    == "3|Done|Cy Li, Al  Wu (uncertain)"
}

test "a padded date that's pushed along is still padded" {
  layout = parse("NAME   DATE      N\nann    Jan  5    1\nbob    Jan 16    2").layout
  expect show(layout.parse_rows("christopher  Jan  7    2"))
    == "NAME|DATE|N\nchristopher|Jan  7|2 (overflowed)"
}
