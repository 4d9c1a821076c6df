// Prints tables whose values have runs of spaces inside, and reads them back.

import random { Rng }
import spacetable { Options, parse }
import ../helpers { texts }
import ../printers/table_printer { Field, Kind, Printer, random_printer, random_value }
import ./shortfalls { Shortfall, expect_as_listed }

const table_count = 2000
const options = Options { wrapping: :one_line_rows }

// The first field has words, and one of the others has values of the given kind.
fn padded_printer(edit rng: Rng, gutter: Int, kind: Kind) -> Printer {
  var printer = random_printer(edit rng, gutter)
  printer.fields[0] = Field { kind: :word, width: 8, placement: :left }
  printer.fields[rng.between(1, printer.fields.size - 1)] = Field {
    kind,
    width: 12,
    placement: :left,
  }

  printer
}

// If all of a column's values have a wide gap at one place past its heading, what follows the gap
// can look like the value of an empty column.
test "values with runs of spaces are read exactly, unless an empty column could claim a part" {
  set_time_limit(120s)
  gutter = each(2, 3)
  kind = each(Kind.stamp, Kind.sentences)
  var misread = Shortfall { name: "{kind.name}, gutter {gutter}: not read exactly" }
  for seed in 0..table_count {
    var rng = random.new(seed)
    printer = padded_printer(edit rng, gutter, kind)
    rows = printer.random_rows(edit rng)
    table = parse(printer.print(rows), options)
    if table.rows.map(texts) == rows and table.rows.all(row => row.fit == :aligned) { continue }

    padded = printer.fields.find_where(field => field.kind == kind) else panic("one field has it")
    expect rows.all(row => row.get(padded + 1) == "")
    misread.seeds.push(seed)
  }

  expect_as_listed([misread])
}

test "a long value that pushes such a value is read correctly or flagged" {
  set_time_limit(120s)
  gutter = each(1, 2)
  kind = each(Kind.stamp, Kind.sentences)
  for seed in 0..table_count {
    var rng = random.new(seed)
    printer = padded_printer(edit rng, gutter, kind)
    rows = printer.random_rows(edit rng) + [printer.full_row(edit rng)]
    layout =
      parse(printer.print(rows), Options { ..options, headings: :named(printer.names) }).layout

    var long = printer.full_row(edit rng)
    long[0] = random_value(edit rng, :word, rng.between(10, 20))
    found = layout.parse_rows(printer.line(long)).rows[0]
    expect found.fit == :uncertain or texts(found) == long
  }
}
