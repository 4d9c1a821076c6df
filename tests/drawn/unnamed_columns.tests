// Prints pages whose cells are known, with unnamed columns that come and go.

import random { Rng }
import spacetable { Options, Table, parse }
import ../helpers { names_of, reloaded, texts }
import ../printers/table_printer { Printer, random_printer }

type Page { text: Text, rows: List<List<Text>> }

fn random_form(edit rng: Rng, gutter: Int) -> Printer {
  var form = random_printer(edit rng, gutter)
  for edit field in form.fields {
    if field.kind == :phrase { field.kind = :word }
  }

  form
}

// A page has widths of its own, and leaves out each unnamed column by the given chance. Of several
// in a row, the later ones go too, or there would be no telling which had gone.
fn random_page(
  edit rng: Rng,
  form: Printer,
  full_rows: Int,
  gone_chance: F64,
  is_underlined: Bool = false,
) -> Page {
  var is_gone = false
  kept = List.filled_by(form.names.size, column => column).filter(column => {
    is_gone = form.names[column] == "" and (is_gone or rng.chance(gone_chance))
    not is_gone
  })

  var printer = Printer {
    ..form,
    fields: kept.map(column => form.fields[column]),
    names: kept.map(column => form.names[column]),
  }

  extra = rng.below(3)
  for edit field in printer.fields { field.width += extra }
  rows = List.filled_by(full_rows, _ => printer.full_row(edit rng))
    + List.filled_by(3, _ => printer.random_row(edit rng, 0.4))
  underline = printer.fields.map(field => "-".repeat(field.width))
  Page {
    text: printer.print(if is_underlined { [underline] + rows } else { copy rows }),
    rows: rows.map(row => List.filled_by(form.names.size, column => {
      if kept.find(column) is some(at) { copy row[at] } else { "" }
    })),
  }
}

fn check(table: Table, form: Printer, rows: [List<Text>], is_reused: Bool) {
  expect names_of(table) == List.filled_by(form.names.size, column => {
    uses = form.names[..=column].count(name => name == form.names[column])
    if uses == 1 { copy form.names[column] } else { " ({uses})" }
  })

  expect table.rows.size == rows.size
  for index, row in table.rows {
    // A layout that has only seen a column full may have its alignment wrong.
    if is_reused and form.gutter == 1 and row.fit == :uncertain { continue }
    expect texts(row) == rows[index] and row.fit == :aligned
  }
}

// `first` is a page that has every column.
fn check_pages(form: Printer, first: Page, pages: [Page]) {
  options = Options { wrapping: :one_line_rows }
  whole = parse(pages.map(page => page.text).join("\n"), options)
  check(whole, form, pages.flat_map(page => page.rows), is_reused: false)

  // Each page is also read by the layout that was saved from the one before.
  var table = parse(first.text, options)
  for page in pages {
    table = reloaded(table.layout).parse(page.text)
    check(table, form, page.rows, is_reused: true)
  }
}

test "every value is in its own column, whether or not a page has room for an unnamed first one" {
  set_time_limit(120s)
  for seed in 0..2000 {
    var rng = random.new(seed)
    var form = random_form(edit rng, 2)
    form.names[0] = ""
    first = random_page(edit rng, form, 6, 0.0)
    check_pages(form, first, [first] + List.filled_by(2, _ => random_page(edit rng, form, 1, 0.5)))
  }
}

test "so it is with underlined columns that have no names, wherever they stand and on any page" {
  set_time_limit(120s)
  for seed in 0..2000 {
    var rng = random.new(seed)
    var form = if seed % 2 == 0 { random_printer(edit rng, 2) } else { random_form(edit rng, 1) }
    named = rng.below(form.names.size)
    for column in 0..form.names.size {
      if column != named and rng.chance(0.5) { form.names[column] = "" }
    }

    var pages = [0.0, 0.3, 0.3].map(gone_chance => {
      full_rows = rng.between(1, 4)
      random_page(edit rng, form, full_rows, gone_chance, is_underlined: true)
    })

    first = copy pages[0]
    rng.shuffle(edit pages)
    check_pages(form, first, pages)
  }
}
