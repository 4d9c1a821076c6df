// A value may have a run of spaces inside, as a padded date does. That isn't overflow.

import spacetable { parse }
import ../helpers { show }

test "who, where the day is padded" {
  text = """
    NAME     LINE         TIME          COMMENT
    ann      pts/0        Jan  7 09:15  (10.0.0.1)
    roberto  pts/1        Jan  7 10:15  (10.0.0.2)
    """
  expect show(parse(text)) == """
    NAME|LINE|TIME|COMMENT
    ann|pts/0|Jan  7 09:15|(10.0.0.1)
    roberto|pts/1|Jan  7 10:15|(10.0.0.2)
    """
}

test "PowerShell's dir, where the time is padded" {
  text = """
    Mode                 LastWriteTime         Length Name
    ----                 -------------         ------ ----
    d-----          1/7/2027   9:15 PM                docs
    -a----        11/17/2027  10:15 AM             12 my file.txt
    """
  expect show(parse(text)) == """
    Mode|LastWriteTime|Length|Name
    d-----|1/7/2027   9:15 PM||docs
    -a----|11/17/2027  10:15 AM|12|my file.txt
    """
}

test "a long name doesn't take the month from a padded date" {
  text = """
    NAME     DATE    N
    ann      Jan  5  1
    bob      Jan 16  2
    christopher Jan  7  2
    """
  expect show(parse(text)).ends_with("christopher|Jan  7|2 (uncertain)")
}

test "two spaces after a sentence don't get a row flagged" {
  expect show(parse("PART    NOTE\nnut     In stock\nwasher  Low.  Reorder"))
    == "PART|NOTE\nnut|In stock\nwasher|Low.  Reorder"
}
