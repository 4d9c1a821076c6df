// The limits that README.md gives, each with what it tells a caller to do.

import spacetable { Options, Wrapping, parse }
import ./helpers { show }

test "a list in lower case is joined, unless the caller says how rows wrap" {
  text = "HOST  SERVICE\nweb   http proxy\n      ssh server"
  expect show(parse(text)) == "HOST|SERVICE\nweb|http proxy ssh server"

  wrapping = each(Wrapping.one_line_rows, Wrapping.when_blank("SERVICE"))
  expect show(parse(text, Options { wrapping })) == "HOST|SERVICE\nweb|http proxy\n|ssh server"
}

test "a later title is read as a row, unless the text starts with the first" {
  page = "Shop\nNAME   QTY\nbolt     1\n"
  layout = parse(page, Options { heading_line: 2 }).layout
  expect show(layout.parse_rows("nut      2\n{page}")) == "NAME|QTY\nnut|2\nShop|\nbolt|1"
  expect show(layout.parse(page + page)) == "NAME|QTY\nbolt|1\nbolt|1"
}

test "a row with an empty cell can pass for a title, and can be read from the skipped lines" {
  table = parse("NAME   QTY\nbolt     1\n\u{c}nut\nNAME   QTY\npin      3")
  expect table.rows.size == 2 and table.skipped[1].reason == :title
  expect show(table.layout.parse_rows(table.skipped[1].text)) == "NAME|QTY\nnut|"
}

test "an empty column takes the end of a padded value, unless the layout has seen it filled" {
  text = "USER  WHEN          NOTE\nann   Jan 15  9:15\nbob   Jan 17  9:15"
  expect show(parse(text)) == "USER|WHEN|NOTE\nann|Jan 15|9:15\nbob|Jan 17|9:15"
  expect show(parse("{text}  late").layout.parse(text))
    == "USER|WHEN|NOTE\nann|Jan 15  9:15|\nbob|Jan 17  9:15|"
}
