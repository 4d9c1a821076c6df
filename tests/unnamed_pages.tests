// Prints pages whose cells are known, with unnamed columns that come and go.

import json
import random { Rng }
import spacetable { Layout, Options, Table, parse }
import ./helpers { names_of, texts }
import ./printing { Printer, random_printer }

type Page { text: Text, rows: List<List<Text>> }

// The first column has no name.
fn random_form(edit rng: Rng) -> Printer {
  var form = random_printer(edit rng, 2)
  form.names[0] = ""
  for edit field in form.fields {
    if field.kind == :phrase { field.kind = :word }
  }

  form
}

// A page has widths of its own, and leaves out each unnamed column by the given chance.
fn random_page(edit rng: Rng, form: Printer, full_rows: Int, gone_chance: F64) -> Page {
  kept = List
    .filled_by(form.names.size, column => column)
    .filter(column => form.names[column] != "" or not rng.chance(gone_chance))
  var printer = Printer {
    ..form,
    fields: kept.map(column => form.fields[column]),
    names: kept.map(column => form.names[column]),
  }

  extra = rng.below(3)
  for edit field in printer.fields { field.width += extra }
  rows = List.filled_by(full_rows, _ => printer.full_row(edit rng))
    + List.filled_by(3, _ => printer.random_row(edit rng, 0.4))
  Page {
    text: printer.print(rows),
    rows: rows.map(row => List.filled_by(form.names.size, column => {
      if kept.find(column) is some(at) { copy row[at] } else { "" }
    })),
  }
}

fn check(table: Table, form: Printer, rows: [List<Text>]) {
  expect names_of(table) == form.names
  expect table.rows.map(texts) == rows and table.rows.all(row => row.fit == :aligned)
}

test "every value is in its own column, whichever unnamed columns a page has room for" {
  set_time_limit(120s)
  options = Options { wrapping: :one_line_rows }
  for seed in 0..2000 {
    var rng = random.new(seed)
    form = random_form(edit rng)
    first = random_page(edit rng, form, 6, 0.0)
    pages = [first] + List.filled_by(2, _ => random_page(edit rng, form, 1, 0.5))
    whole = parse(pages.map(page => page.text).join("\n"), options)
    check(whole, form, pages.flat_map(page => page.rows))

    // Each page is also read by the layout that was saved from the one before.
    var table = parse(first.text, options)
    for page in pages {
      table = json.decode<Layout>(json.encode(table.layout)).parse(page.text)
      check(table, form, page.rows)
    }
  }
}
