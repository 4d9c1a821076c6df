// Tables in which every value fits, with headings of one or two words, and with addresses, versions
// and dates among the values.

import random { Rng }
import spacetable { Headings, Options, Table, parse }
import ../helpers { names_of, texts }
import ../printers/table_printer { Field, Placement, Printer, random_printer }
import ./shortfalls { Shortfall, expect_as_listed }

const table_count = 3000

type Sample { printer: Printer, rows: List<List<Text>> }

fn random_sample(edit rng: Rng, gutter: Int) -> Sample {
  plain = random_printer(edit rng, gutter)
  narrow = if rng.chance(0.5) { plain.with_dotted_values(edit rng) } else { plain }
  Sample { printer: narrow.with_worded_names(edit rng), rows: narrow.random_rows(edit rng) }
}

fn Sample.read(self, headings: Headings) -> Table {
  parse(@printer.print(@rows), Options { headings, wrapping: :one_line_rows })
}

fn Sample.is_read_exactly(self, table: Table) -> Bool {
  names_of(table) == @printer.names
    and table.rows.map(texts) == @rows
    and table.rows.all(row => row.fit == :aligned)
}

fn Sample.is_misread(self, table: Table) -> Bool {
  any index, row in table.rows { row.fit != :uncertain and texts(row) != @rows[index] }
}

test "a table whose values fit is read exactly, whichever cells are empty" {
  set_time_limit(120s)
  gutter = each(2, 3)
  for seed in 0..table_count {
    var rng = random.new(seed)
    printer = random_printer(edit rng, gutter)
    rows = printer.random_rows(edit rng)
    table = parse(printer.print(rows), Options { wrapping: :one_line_rows })
    expect table.rows.map(texts) == rows and table.rows.all(row => row.fit == :aligned)
  }
}

test "given the names, a table that fits is read exactly, or at one space may be flagged" {
  set_time_limit(120s)
  gutter = each(1, 2, 3)
  for seed in 0..table_count {
    var rng = random.new(seed)
    sample = random_sample(edit rng, gutter)
    table = sample.read(:named(sample.printer.names))
    expect names_of(table) == sample.printer.names and table.rows.size == sample.rows.size
    expect if gutter == 1 { not sample.is_misread(table) } else { sample.is_read_exactly(table) }
  }
}

test "only the listed tables that fit are flagged, or have their headings grouped wrongly" {
  set_time_limit(120s)
  gutter = each(1, 2)
  var flagged = Shortfall { name: "fitting, gutter {gutter}: a row is flagged" }
  var names = Shortfall { name: "fitting, gutter {gutter}: wrong names" }
  for seed in 0..table_count {
    var rng = random.new(seed)
    sample = random_sample(edit rng, gutter)
    named = sample.read(:named(sample.printer.names))
    inferred = sample.read(:one_line)
    has_names = names_of(inferred) == sample.printer.names
    if not has_names { names.seeds.push(seed) }
    if not sample.is_read_exactly(named) or (has_names and not sample.is_read_exactly(inferred)) {
      flagged.seeds.push(seed)
    }

    expect not (has_names and sample.is_misread(inferred))
  }

  expect_as_listed([flagged, names])
}

// Fields are often wider than any of their values, and then a value may lie wholly beside its
// heading. About a third of those after the first have stamps, aligned right.
fn roomy_sample(edit rng: Rng) -> Sample {
  var narrow = random_printer(edit rng, 2)
  for edit field in narrow.fields[1..] {
    if rng.chance(0.3) { field = Field { kind: :stamp, width: 12, placement: :right } }
  }

  var printer = narrow.with_worded_names(edit rng)
  for edit field in printer.fields { field.width += rng.below(9) }
  Sample { printer, rows: narrow.random_rows(edit rng) }
}

test "however the headings are placed over their values, only the listed tables are misread" {
  set_time_limit(120s)
  placement = each(Placement.left, Placement.right, Placement.centered)
  var misread = Shortfall { name: "{placement.name} headings: misread with no flag" }
  for seed in 0..table_count {
    var rng = random.new(seed)
    sample = roomy_sample(edit rng)
    var above = copy sample.printer
    for edit field in above.fields { field.placement = placement }

    lines = [above.line(above.names)] + sample.rows.map(row => sample.printer.line(row))
    options = Options { headings: :named(above.names), wrapping: :one_line_rows }
    if sample.is_misread(parse(lines.join("\n"), options)) { misread.seeds.push(seed) }
  }

  expect_as_listed([misread])
}
