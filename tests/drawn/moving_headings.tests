// Prints pages whose headings move to and fro among a few places.

import random { Rng }
import spacetable { Fit, Table, parse }
import ../helpers { texts }
import ../printers/table_printer { Printer, random_printer }
import ../samples { with_totals }

type Page { number: Int, place: Int, text: Text, row_count: Int }

// A page ends with a total, so that the next can't carry on its last row.
fn random_page(edit rng: Rng, narrowest: Printer, number: Int) -> Page {
  place = rng.below(3)
  var printer = copy narrowest
  for edit field in printer.fields { field.width += place }
  rows = List.filled_by(rng.between(1, 4), _ => printer.random_row(edit rng, 0.3))
  Page { number, place, text: "{printer.print(rows)}\nTOTAL", row_count: rows.size }
}

fn text_of(pages: [Page]) -> Text { pages.map(page => page.text).join("\n") }

// Returns the cells and the fit of each page's rows, keyed by its number.
fn rows_by_page(table: Table, pages: [Page]) -> Map<Int, List<(List<Text>, Fit)>> {
  var found = Map<Int, List<(List<Text>, Fit)>>(), top = 1
  for page in pages {
    rows = table.rows.filter(row => top < row.line <= top + page.row_count)
    found[page.number] = rows.map(row => (texts(row), row.fit))
    top += 2 + page.row_count
  }

  found
}

test "a page reads the same whether or not it's next to the others with its headings' place" {
  set_time_limit(120s)
  for seed in 0..2000 {
    var rng = random.new(seed)
    printer = random_printer(edit rng, 1 + seed % 2).with_worded_names(edit rng)
    mixed = List.filled_by(rng.between(3, 6), number => random_page(edit rng, printer, number))
    together = mixed.sorted_by(
      page => mixed.find_where(other => other.place == page.place) else panic("it's there")
    )

    table = parse(text_of(mixed), with_totals)
    other = parse(text_of(together), with_totals)
    expect rows_by_page(table, mixed) == rows_by_page(other, together)
    expect table.layout == other.layout

    layout = parse(mixed[0].text, with_totals).layout
    expect rows_by_page(layout.parse(text_of(mixed)), mixed)
      == rows_by_page(layout.parse(text_of(together)), together)
  }
}
