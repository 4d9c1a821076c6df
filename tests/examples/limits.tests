// The limits that docs/limits.md gives, each with what it tells a caller to do.

import spacetable { Level, Options, Wrapping, parse }
import ../helpers { show, skipped, texts }
import ../samples { by_region, with_totals }

test "a list in lower case is joined, unless the caller says how rows wrap" {
  text = "HOST  SERVICE\nweb   http proxy\n      ssh server"
  expect show(parse(text)) == "HOST|SERVICE\nweb|http proxy ssh server"

  wrapping = each(Wrapping.one_line_rows, Wrapping.when_blank("SERVICE"))
  expect show(parse(text, Options { wrapping })) == "HOST|SERVICE\nweb|http proxy\n|ssh server"
}

test "an amount under words is joined, unless the caller says how rows wrap" {
  text = "REF  AMOUNT\nA1   no fee\n     245.50"
  expect parse(text).rows.map(row => row.cells[1].text) == ["no fee 245.50"]

  wrapping = each(Wrapping.one_line_rows, Wrapping.when_blank("AMOUNT"))
  expect show(parse(text, Options { wrapping })) == "REF|AMOUNT\nA1|no fee\n|245.50"
}

test "a later title is read as a row, unless the text starts with the first" {
  page = "Shop\nNAME   QTY\nbolt     1\n"
  layout = parse(page, Options { heading_line: 2 }).layout
  expect show(layout.parse_rows("nut      2\n{page}")) == "NAME|QTY\nnut|2\nShop|\nbolt|1"
  expect show(layout.parse(page + page)) == "NAME|QTY\nbolt|1\nbolt|1"
}

test "a row with an empty cell can pass for a title, and can be read from the skipped lines" {
  table = parse("NAME   QTY\nbolt     1\n\u{c}nut\nNAME   QTY\npin      3")
  expect table.rows.size == 2 and table.skipped[1].reason == :title
  expect show(table.layout.parse_rows(table.skipped[1].text)) == "NAME|QTY\nnut|"
}

test "an empty column takes the end of a padded value, unless the layout has seen it filled" {
  text = "USER  WHEN          NOTE\nann   Jan 15  9:15\nbob   Jan 17  9:15"
  expect show(parse(text)) == "USER|WHEN|NOTE\nann|Jan 15|9:15\nbob|Jan 17|9:15"
  expect show(parse("{text}  late").layout.parse(text))
    == "USER|WHEN|NOTE\nann|Jan 15  9:15|\nbob|Jan 17  9:15|"
}

test "a customer named TOTAL WINE is a total, unless the label is longer" {
  text = "CUSTOMER      DUE\nBaker        1.00\nTOTAL WINE   2.00\nTOTAL DUE    3.00"
  expect parse(text, with_totals).totals.map(total => total.caption) == ["TOTAL WINE", "TOTAL DUE"]

  table = parse(text, Options { levels: [Level { total: "TOTAL DUE" }] })
  expect table.rows.size == 2 and table.totals[0].figures[0].check == :agrees
}

test "a group line at the top is taken for the headings, unless the caller says where they are" {
  text = "REGION: NORTH\nNAME   QTY\nbolt     1"
  expect parse(text, by_region).skipped[0].reason == :heading

  options = each(
    Options { ..by_region, heading_line: 2 },
    Options { ..by_region, headings: :named(["NAME", "QTY"]) },
  )
  expect parse(text, options).groups[1][0].value == "NORTH"
}

test "a mark that's a space from its figure leaves it unchecked, unless that space is moved" {
  text = "NAME     DUE\nBaker   1.00\nTOTAL   1.00 CR"
  expect parse(text, with_totals).totals[0].figures[0].check == :unchecked
  expect parse(text.replace(" CR", "CR "), with_totals).totals[0].figures[0].check
    == :differs("1.00")
}

test "any other word beside a figure is passed over" {
  text = "NAME     DUE\nBaker   1.00\nTOTAL   1.00 {each("CREDIT", "(CR)")}"
  expect parse(text, with_totals).totals[0].figures[0].check == :agrees
}

test "an unnamed first column is missed if the longest pages lack it, unless a layout has it" {
  first = "  BRANCH  AGE\n* main    2d\n"
  text = "{first}BRANCH  AGE\nfix     5h\ndocs    1h"
  expect parse(text).rows[0].get("BRANCH") == "* main"
  expect parse(first).layout.parse(text).rows[0].get("BRANCH") == "main"
}

test "a row for someone named Page is a page number, unless the blank lines are taken out" {
  text = "NAME    AGE  TOWN\n\nBaker    31  York\n\nPage     45\n\nDiaz     28  Leeds"
  table = parse(text)
  expect show(table) == "NAME|AGE|TOWN\nBaker|31|York\nDiaz|28|Leeds"
  expect skipped(table) == "1:heading 5:page_number"
  expect show(parse(text.replace("\n\n", "\n")))
    == "NAME|AGE|TOWN\nBaker|31|York\nPage|45|\nDiaz|28|Leeds"
}

test "a padded date among other values is flagged, unless its day has two digits" {
  text = """
    ITEM      DUE           QTY
    Bolt      never           1
    Nut       Jan  5 2027     2
    Pin       never           3
    Cap       never           4
    """
  (day, flag) = each((" 5", " (uncertain)"), ("15", ""), ("05", ""))
  expect show(parse(text.replace(" 5", day)))
    == "ITEM|DUE|QTY\nBolt|never|1\nNut|Jan {day} 2027|2{flag}\nPin|never|3\nCap|never|4"
}

test "after the headings move back with no underline, one that returns ends a wrapped row" {
  underline = "--  ---------  ---\n"
  pages =
    "id  note\n{underline}A1  Call Bo     12\nid   note\nB2   Done\nid  note\nC3  Pay the      7"
  expect show(parse("{pages}\nid  note\n{underline}    bank")).ends_with("C3|Pay the|7\n|bank|")
  expect show(parse("{pages}\nid  note\n    bank")).ends_with("C3|Pay the bank|7")
}

test "rows after a form feed pass for a title and spoil the filling, unless it's taken out" {
  text = """
    ACME LTD
    Open invoices
    CUST  INVOICE
    1001  A1
    \u{c}1002
          A2
    CUST  INVOICE
          A3
    """
  (page_break, customers) = each(("\u{c}", "1001 1001"), ("", "1001 1002 1002 1002"))
  table = parse(text.replace("\u{c}", page_break), Options { heading_line: 3, fill_down: ["CUST"] })
  expect table.rows.map(row => row.get("CUST") else "?").join(" ") == customers
}

test "a name that wraps beside an invoice is filled by its end, though its number is right" {
  text = """
    CUST  NAME               INVOICE
    1002  Northern Hardware  A1
          and tools          A2
                             A3
    """
  last = parse(text, Options { fill_down: ["CUST", "NAME"] }).rows[2]
  expect last.get("NAME") == "and tools" and last.get("CUST") == "1002"
}

test "a layout joins two rows that fit, unless it never wraps or has seen the widest value" {
  heading = "DATE   ITEM             AMOUNT"
  first = "{heading}\n01/02  Rent             500.00\n01/03  Wages            120.00"
  later = "{heading}\n01/07  Free samples\n                         15.00"
  expect show(parse(first).layout.parse(later))
    == "DATE|ITEM|AMOUNT\n01/07|Free samples|15.00 (overflowed)"

  table = each(parse(first, Options { wrapping: :one_line_rows }), parse("{first}\n{later}"))
  expect table.layout.parse(later).rows.map(texts)
    == [["01/07", "Free samples", ""], ["", "", "15.00"]]
}

test "an underline doesn't settle a row that fills its fields, unless its gaps are widened" {
  text = """
    NAME             SIZE
    -------------- ------
    Logs            12 MB
    Annual reports 307 MB
    """
  expect show(parse(text)) == "NAME|SIZE\nLogs|12 MB\nAnnual reports 307|MB (uncertain)"

  widened = text.lines().map(line => "{line[..14]} {line[14..]}").join("\n")
  expect show(parse(widened)) == "NAME|SIZE\nLogs|12 MB\nAnnual reports|307 MB"
}

test "a layout forgets an alignment when the headings move, unless the later text shows it" {
  layout = parse("NET         ID\nA1        2 kB\nA22     446 MB").layout
  expect show(layout.parse("NET       ID\nA73660 10 kB")) == "NET|ID\nA73660 10|kB"

  later = each("NET       ID\n------ -----\nA73660 10 kB", "NET        ID\nA73660  10 kB")
  expect show(layout.parse(later)) == "NET|ID\nA73660|10 kB"
}

test "a title that starts with TOTAL ends the group on every page, unless it's given as a note" {
  top = "TOTAL SALES BY REGION\nCUST  AMOUNT"
  text = "{top}\nREGION: NORTH\n1001    1.00\n\u{c}{top}\n        2.00\nTOTAL   3.00"
  options = Options { ..by_region, heading_line: 2, fill_down: ["CUST"] }
  table = parse(text, options)
  expect table.group_of(table.rows[1], 1) is none and table.rows[1].get("CUST") == ""
  expect table.totals[2].figures[0].check == :differs("2.00")

  noted = parse(text, Options { ..options, notes: ["TOTAL SALES BY REGION"] })
  expect noted.rows[1].get("CUST") == "1001" and noted.totals[0].figures[0].check == :agrees
}

test "a page number on a group's line opens a new group, unless it's removed" {
  top = "CUST  AMOUNT\nREGION: NORTH"
  text = "{top}\n1001    1.00\n\u{c}{top}  Page 2\n        2.00\nTOTAL   3.00"
  expect parse(text, by_region).totals[0].figures[0].check == :differs("2.00")
  expect parse(text.replace("Page 2", ""), by_region).totals[0].figures[0].check == :agrees
}
