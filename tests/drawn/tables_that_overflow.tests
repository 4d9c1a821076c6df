// Prints tables whose cells are known, with some rows that overflow, and reads them back.

import random
import spacetable { Options, Row, Table, parse }
import ../helpers { names_of, texts }
import ../printers/table_printer { Printer, Style, random_printer }
import ./shortfalls { Shortfall, expect_as_listed }

// Whether a row's cells all sit where this printer would put them. Nothing could then tell the line
// from one that had those cells.
fn Printer.could_print(self, row: Row) -> Bool {
  var start = 0
  for index, field in @fields {
    cell = row.cells[index]
    if cell.pieces.first() is some(piece) {
      found = if field.placement == :right {
        piece.span.end - field.width
      } else {
        piece.span.start
      }

      if found != start or cell.text.contains("  ") { return false }
    }

    start += field.width + @gutter
  }

  true
}

fn Printer.is_misread(self, row: Row, printed: [Text]) -> Bool {
  row.fit != :uncertain and texts(row) != printed and not @could_print(row)
}

// Where columns are one space apart, the words of "H0 H1" could be one name.
fn Printer.options(self) -> Options {
  Options {
    wrapping: :one_line_rows,
    headings: if @gutter == 1 { :named(@names) } else { :one_line },
  }
}

const table_count = 2000

test "a row that overflows is read correctly or flagged, and leaves the other rows alone" {
  set_time_limit(120s)
  gutter = each(1, 2)
  var correct = 0, unflagged = 0
  for seed in 0..table_count {
    var rng = random.new(seed)
    printer = random_printer(edit rng, gutter)
    rows = printer.random_rows(edit rng) + [printer.full_row(edit rng)]
    long = printer.overflowing_row(edit rng)

    table = parse(printer.print(rows + [long]), printer.options())
    found = table.rows[rows.size]
    expect not printer.is_misread(found, long)
    for index, cells in rows {
      // With one space between columns, even a row that fits can be in doubt.
      row = table.rows[index]
      expect texts(row) == cells or (gutter == 1 and row.fit == :uncertain)
    }

    if texts(found) == long { correct += 1 }
    if found.fit != :uncertain { unflagged += 1 }

    layout = parse(printer.print(rows), printer.options()).layout
    expect not printer.is_misread(layout.parse_rows(printer.line(long)).rows[0], long)
  }

  // Flagging every row would pass the checks above, and so would a poor guess at a flagged one.
  expect 100 * correct >= 90 * table_count
  expect 100 * unflagged >= (if gutter == 1 { 45 } else { 80 }) * table_count
}

type Entry { cells: List<Text>, is_long: Bool }

// A table of 3 to 25 rows. One to three of them overflow, and the rest are more than half.
type Report { printer: Printer, entries: List<Entry> }

fn random_report(seed: Int, gutter: Int, style: Style) -> Report {
  var rng = random.new(seed)
  narrow = random_printer(edit rng, gutter).in_style(edit rng, style)
  printer = narrow.with_worded_names(edit rng)
  row_count = rng.between(3, 25)
  long_count = min(rng.between(1, 3), (row_count - 1) / 2)

  var entries = List.filled_by(row_count, index => {
    if index < long_count {
      return Entry { cells: printer.overflowing_row(edit rng), is_long: true }
    }

    Entry { cells: narrow.random_row(edit rng, style.empty_chance), is_long: false }
  })

  rng.shuffle(edit entries)
  Report { printer, entries }
}

fn Report.read(self) -> Table {
  parse(@printer.print(@entries.map(entry => entry.cells)), Options { wrapping: :one_line_rows })
}

// Whether a reading of this report has the right names, and the right cells in each row that fits.
fn Report.is_kept_by(self, table: Table) -> Bool {
  names_of(table) == @printer.names
    and every index, entry in @entries { entry.is_long or texts(table.rows[index]) == entry.cells }
}

fn Report.without_long_rows(self) -> Report {
  Report { ..self, entries: @entries.filter(entry => not entry.is_long) }
}

fn Report.is_shown_by_rows_that_fit(self) -> Bool {
  fitting = @without_long_rows()
  fitting.is_kept_by(fitting.read())
}

// Whether a row has some value that meets no word of the headings at either end of any of its own.
fn Printer.is_out_of_line(self, cells: [Text]) -> Bool {
  heading = " {@line(@names)} "
  line = " {@line(cells)} "
  var start = 1
  for index, cell in cells {
    end = start + max(cell.size, @fields[index].width)
    lines_up = any at in start..min(end, heading.size - 1) {
      line[at] != ' '
        and heading[at] != ' '
        and any side in [at - 1, at + 1] { line[side] == ' ' and heading[side] == ' ' }
    }

    if cell != "" and not lines_up { return true }
    start = end + @gutter
  }

  false
}

const report_count = 3000

test "rows that plainly overflow never change the columns, or the cells of the rows that fit" {
  set_time_limit(120s)
  gutter = each(2, 3)
  var checked = 0
  for seed in 0..report_count {
    report = random_report(seed, gutter, :printf)
    is_plain =
      report.entries.all(entry => not entry.is_long or report.printer.is_out_of_line(entry.cells))
    if not is_plain or not report.is_shown_by_rows_that_fit() { continue }

    table = report.read()
    expect report.is_kept_by(table)
    for index, entry in report.entries {
      expect not report.printer.is_misread(table.rows[index], entry.cells)
    }

    checked += 1
  }

  expect 3 * checked > report_count
}

// This takes in the long rows that look like rows that fit.
test "long rows change only the listed tables, and only there are they misread with no flag" {
  set_time_limit(120s)
  gutter = each(1, 2)
  style = each(Style.all)
  title = "{style.name}, gutter {gutter}"
  var unnamed = Shortfall { name: "{title}: wrong names with no long rows" }
  var unread = Shortfall { name: "{title}: wrong cells with no long rows" }
  var names = Shortfall { name: "{title}: long rows change the names" }
  var cells = Shortfall { name: "{title}: long rows change other rows' cells" }
  var misread = Shortfall { name: "{title}: a long row is misread with no flag" }
  for seed in 0..report_count {
    report = random_report(seed, gutter, style)
    table = report.read()
    fitting = report.without_long_rows()
    alone = fitting.read()
    if names_of(alone) != report.printer.names {
      unnamed.seeds.push(seed)
    } else if not fitting.is_kept_by(alone) {
      unread.seeds.push(seed)
    } else if names_of(table) != report.printer.names {
      names.seeds.push(seed)
    } else if not report.is_kept_by(table) {
      cells.seeds.push(seed)
    } else {
      // A seed is listed once for each such row.
      for index, row in table.rows {
        if row.fit != :uncertain and texts(row) != report.entries[index].cells {
          misread.seeds.push(seed)
        }
      }
    }
  }

  expect_as_listed([unnamed, unread, names, cells, misread])
}
