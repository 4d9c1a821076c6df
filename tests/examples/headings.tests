import spacetable { Options, parse }
import ../helpers { names_of, show }

fn names(text: Str) -> Text { names_of(parse(text)).join("|") }

test "docker ps, where values run under both words of a heading" {
  text = """
    CONTAINER ID   IMAGE     CREATED       STATUS                  PORTS    NAMES
    4c01db0b339c   nginx     2 hours ago   Up 2 hours              80/tcp   web
    d7886598dbe2   busybox   3 days ago    Exited (0) 3 days ago            job
    """
  expect show(parse(text)) == """
    CONTAINER ID|IMAGE|CREATED|STATUS|PORTS|NAMES
    4c01db0b339c|nginx|2 hours ago|Up 2 hours|80/tcp|web
    d7886598dbe2|busybox|3 days ago|Exited (0) 3 days ago||job
    """
}

test "df, where one space may be inside a heading or between two" {
  text = """
    Filesystem      Size  Used Avail Use% Mounted on
    /dev/sda1       252G  112G  140G  45% /
    tmpfs            24G     0   24G   0% /run
    """
  expect names(text) == "Filesystem|Size|Used|Avail|Use%|Mounted on"
  expect names(text + "\n/dev/sdb1       1.0T  1.0T     0 100% /media/old disk") == names(text)
}

test "ps, where numbers and text meet at one space" {
  text = """
    USER       PID %CPU %MEM    VSZ   RSS TTY      STAT START   TIME COMMAND
    root         1  3.0  0.0  64960 12896 ?        Ss   13:47   0:01 init --system
    ann      20417 12.5  1.1 812004     0 pts/0    R+   Jan05 100:00 ps aux
    """
  expect show(parse(text)) == """
    USER|PID|%CPU|%MEM|VSZ|RSS|TTY|STAT|START|TIME|COMMAND
    root|1|3.0|0.0|64960|12896|?|Ss|13:47|0:01|init --system
    ann|20417|12.5|1.1|812004|0|pts/0|R+|Jan05|100:00|ps aux
    """
}

test "netstat, where every kind of gap occurs" {
  text = """
    Proto Recv-Q Send-Q Local Address           Foreign Address         State
    tcp        0      0 0.0.0.0:22              0.0.0.0:*               LISTEN
    udp6       0      0 :::53                   :::*
    """
  expect names(text) == "Proto|Recv-Q|Send-Q|Local Address|Foreign Address|State"
}

test "a word with nothing under it joins the side where the values don't line up" {
  expect names("Last Name City\nDoe       Rome\nLi        Paris") == "Last Name|City"
  expect names("Qty Unit Price\n  3       4.50\n 12      10.00") == "Qty|Unit Price"
  expect names("Year Unit Price\n2024       4.50") == "Year|Unit Price"
}

test "an empty column between two that line up against it stands alone" {
  expect names("PID TTY CMD\n  7     sh") == "PID|TTY|CMD"
}

test "words that happen to line up don't split a heading in a roomy table" {
  expect names("Full Name    Age\nJohn Smith    30\nMary Jones    41") == "Full Name|Age"
  expect names("Code Name Age\nABCD Bob   30\nEFGH Al    41") == "Code|Name|Age"
}

test "a name that's used twice gets a number" {
  expect names("n  n  n (2)  n\n1  2  33333  4") == "n|n (3)|n (2)|n (4)"
}

test "an underline settles which words belong together" {
  expect names("Last Name Age\n--------- ---\nMary Jane  30") == "Last Name|Age"
  expect names("Id Note Tag\n-- ---- ---\n") == "Id|Note|Tag"
  expect names("Name  Age\n---------\nMary   30") == "Name|Age"
}

test "an underline settles nothing if a word has no stroke, or has two" {
  expect names("Name    Age  Bin\n{each("----         ---", "- --    --------")}\nMary     30  A1")
    == "Name|Age|Bin"
}

test "an underline shows how far a column reaches" {
  text = """
    id          name
    ----------- ----
              1 bob
    12345678901 al
    """
  expect show(parse(text)) == "id|name\n1|bob\n12345678901|al"
}

test "stacked headings are read from the top down" {
  text = """
            DATE OF    UNIT
    PART    ORDER     PRICE
    A1      Jan 5      4.50
            DATE OF    UNIT
    PART    ORDER     PRICE
    B2      Feb 11     0.05
    """
  expect show(parse(text, Options { headings: :stacked(2) }))
    == "PART|DATE OF ORDER|UNIT PRICE\nA1|Jan 5|4.50\nB2|Feb 11|0.05"
  expect parse(text, Options { headings: :stacked(each(7, Int.max_value())) }) fails :no_headings
}

test "stacked headings that come back out of line are refused" {
  text = "A  B\nC  D\n1  2\nA  B\n    C  D"
  expect parse(text, Options { headings: :stacked(2) }) fails :jumbled_headings(4)
}

test "names that the caller gives find the headings, and settle the columns" {
  text = "2 sessions\nUSER FROM IDLE TIME\nann"
  table = parse(text, Options { headings: :named(["USER", "FROM", "IDLE TIME"]) })
  expect show(table) == "USER|FROM|IDLE TIME\nann||" and table.skipped[0].reason == :title
  expect parse(text, Options { headings: :named(["USER", "FROM"]) }) fails :no_headings
}

test "free, where the first column has no heading" {
  text = """
                   total        used   available
    Mem:        24679664      363312    24316352
    Swap:              0           0
    """
  expect show(parse(text)) == "|total|used|available\nMem:|24679664|363312|24316352\nSwap:|0|0|"
}

test "a marker in the margin is a column, and a value that's wider than its heading isn't" {
  expect show(parse("  BRANCH  AGE\n* main    2d\n  fix     5h"))
    == "|BRANCH|AGE\n*|main|2d\n|fix|5h"
  expect names("   SIZE  N\n12.5 MB  1\n 1.0 GB  2") == "SIZE|N"
  expect names("     AT  N\nlate pm  1\n    now  2") == "AT|N"
}
