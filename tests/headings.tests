import spacetable { parse }
import ./helpers { show }

fn names(text: Str) -> Text {
  parse(text).layout.columns.map(column => column.name).join("|")
}

test "docker ps, where values run under both words of a heading" {
  text = """
    CONTAINER ID   IMAGE     CREATED       STATUS                  PORTS    NAMES
    4c01db0b339c   nginx     2 hours ago   Up 2 hours              80/tcp   web
    d7886598dbe2   busybox   3 days ago    Exited (0) 3 days ago            job
    """
  expect show(parse(text)) == """
    CONTAINER ID|IMAGE|CREATED|STATUS|PORTS|NAMES
    4c01db0b339c|nginx|2 hours ago|Up 2 hours|80/tcp|web
    d7886598dbe2|busybox|3 days ago|Exited (0) 3 days ago||job
    """
}

test "df, where one space may be inside a heading or between two" {
  text = """
    Filesystem      Size  Used Avail Use% Mounted on
    /dev/sda1       252G  112G  140G  45% /
    tmpfs            24G     0   24G   0% /run
    """
  expect names(text) == "Filesystem|Size|Used|Avail|Use%|Mounted on"
  expect names(text + "\n/dev/sdb1       1.0T  1.0T     0 100% /media/old disk") == names(text)
}

test "ps, where numbers and text meet at one space" {
  text = """
    USER       PID %CPU %MEM    VSZ   RSS TTY      STAT START   TIME COMMAND
    root         1  3.0  0.0  64960 12896 ?        Ss   13:47   0:01 init --system
    ann      20417 12.5  1.1 812004     0 pts/0    R+   Jan05 100:00 ps aux
    """
  expect show(parse(text)) == """
    USER|PID|%CPU|%MEM|VSZ|RSS|TTY|STAT|START|TIME|COMMAND
    root|1|3.0|0.0|64960|12896|?|Ss|13:47|0:01|init --system
    ann|20417|12.5|1.1|812004|0|pts/0|R+|Jan05|100:00|ps aux
    """
}

test "netstat, where every kind of gap occurs" {
  text = """
    Proto Recv-Q Send-Q Local Address           Foreign Address         State
    tcp        0      0 0.0.0.0:22              0.0.0.0:*               LISTEN
    udp6       0      0 :::53                   :::*
    """
  expect names(text) == "Proto|Recv-Q|Send-Q|Local Address|Foreign Address|State"
}

test "a word with nothing under it joins the side where the values don't line up" {
  expect names("Last Name City\nDoe       Rome\nLi        Paris") == "Last Name|City"
  expect names("Qty Unit Price\n  3       4.50\n 12      10.00") == "Qty|Unit Price"
  expect names("Year Unit Price\n2024       4.50") == "Year|Unit Price"
}

test "an empty column between two that line up against it stands alone" {
  expect names("PID TTY CMD\n  7     sh") == "PID|TTY|CMD"
}

test "words that happen to line up don't split a heading in a roomy table" {
  expect names("Full Name    Age\nJohn Smith    30\nMary Jones    41") == "Full Name|Age"
  expect names("Code Name Age\nABCD Bob   30\nEFGH Al    41") == "Code|Name|Age"
}

test "a name that's used twice gets a number" {
  expect names("n  n  n (2)  n\n1  2  33333  4") == "n|n (3)|n (2)|n (4)"
}
