// Prints reports whose cells are known, with wrapped rows and pages, and reads them back.

import random { Rng }
import spacetable { Options, SkipReason, SkippedLine, Table, parse }
import ../helpers { names_of, reloaded, texts }
import ../models/filling { check_filled, random_names }
import ../printers/table_printer { Field, Printer, random_printer, random_value }
import ./shortfalls { Shortfall, expect_as_listed }

// What's printed around the rows. If a report `resizes`, each page is wider than the one before.
type Form {
  rows_per_page: Int,
  has_title: Bool,
  has_underline: Bool,
  has_page_numbers: Bool,
  has_form_feeds: Bool,
  resizes: Bool,
  line_ending: Text,
}

fn random_form(edit rng: Rng) -> Form {
  Form {
    rows_per_page: rng.between(1, 8),
    has_title: rng.chance(0.5),
    has_underline: rng.chance(0.5),
    has_page_numbers: rng.chance(0.5),
    has_form_feeds: rng.chance(0.5),
    resizes: rng.chance(0.3),
    line_ending: if rng.chance(0.3) { "\r\n" } else { "\n" },
  }
}

// The first column has a word that starts each row. Prose is at the left of its field, which has
// room for two words.
fn wrapping_printer(edit rng: Rng, gutter: Int) -> Printer {
  var printer = random_printer(edit rng, gutter)
  printer.fields[0].kind = :word
  for edit field in printer.fields {
    if field.kind == :phrase {
      field = Field { ..field, width: field.width + 5, placement: :left }
    }
  }

  printer.with_worded_names(edit rng)
}

// The first field always grows, so the headings always move.
fn widened(printer: Printer, edit rng: Rng) -> Printer {
  var wider = copy printer
  for edit field in wider.fields { field.width += rng.below(4) }
  wider.fields[0].width += 1
  wider
}

// Returns the lines of a cell. Prose fills each line with as many words as fit.
fn random_cell(edit rng: Rng, field: Field) -> List<Text> {
  if field.kind != :phrase {
    return [random_value(edit rng, field.kind, rng.between(1, field.width))]
  }

  var lines = List<Text>()
  for _ in 0..rng.between(1, 12) {
    word = random_value(edit rng, :word, rng.between(1, 4))
    if lines.last() is some(last) and last.size + 1 + word.size <= field.width {
      lines[lines.size - 1].add(" {word}")
    } else {
      lines.push(word)
    }
  }

  lines
}

// A cell's text, and the numbers of the lines that it's printed on.
type Known { text: Text, lines: List<Int> }

type Report {
  printer: Printer,
  form: Form,
  page: Int = 0,
  lines: List<Text> = [],
  rows: List<List<Known>> = [],
  skipped: List<SkippedLine> = [],
}

fn Report.print_skipped(edit self, text: Str, reason: SkipReason) {
  @lines.push(text)
  @skipped.push(SkippedLine { line: @lines.size, reason, text })
}

fn Report.start_page(edit self) {
  @page += 1
  top = @lines.size
  if @form.has_title {
    @print_skipped("STOCK REPORT   SHEET {@page}", :title)
    @lines.push("")
  }

  @print_skipped(@printer.line(@printer.names), :heading)
  if @form.has_underline {
    @print_skipped(@printer.line(@printer.fields.map(field => "-".repeat(field.width))), :rule)
  }

  if @form.has_form_feeds and @page > 1 { @lines[top].insert(0, "\u{c}") }
}

fn Report.end_page(edit self) {
  if not @form.has_page_numbers { return }
  @lines.push("")
  @print_skipped("    Page {@page}", :page_number)
}

// If `break_before` is the index of one of the row's lines, a new page starts there.
fn Report.print_row(edit self, cells: [List<Text>], break_before: Int?) {
  var row = cells.map(cell => Known { text: cell.join(" "), lines: [] })
  for index in 0..height_of(cells) {
    if index == break_before {
      @end_page()
      @start_page()
    }

    @lines.push(@printer.line(cells.map(cell => if index < cell.size {
      copy cell[index]
    } else {
      ""
    })))

    for column, cell in cells {
      if index < cell.size { row[column].lines.push(@lines.size) }
    }
  }

  @rows.push(row)
}

fn height_of(cells: [List<Text>]) -> Int {
  cells.map(cell => cell.size).max() else panic("a row has cells")
}

// A page may end in the middle of a row, unless the next has other widths.
fn random_report(edit rng: Rng, printer: Printer) -> Report {
  var report = Report { printer, form: random_form(edit rng) }
  report.start_page()
  for index in 0..rng.between(1, 16) {
    turns_page = index > 0 and index % report.form.rows_per_page == 0
    if turns_page and report.form.resizes { report.printer = widened(report.printer, edit rng) }

    var cells = report.printer.fields.map(field => random_cell(edit rng, field))
    for column in 1..cells.size {
      if rng.chance(0.2) { cells[column].clear() }
    }

    line = if report.form.resizes { 0 } else { rng.below(height_of(cells)) }
    report.print_row(cells, if turns_page { line } else { none })
  }

  report.end_page()
  report
}

fn Report.text(self) -> Text { @lines.join(@form.line_ending) }

fn Report.read(self, joins_by_name: Bool, fill_down: [Text] = []) -> Table {
  parse(@text(), Options {
    heading_line: if @form.has_title { 2 } else { 1 },
    headings: if @printer.gutter == 1 { :named(@printer.names) } else { :one_line },
    wrapping: if joins_by_name { :when_blank(@printer.names[0]) } else { :infer },
    fill_down,
  })
}

type Outcome = exact | flagged | split | misnamed | title_kept

// A title or a page number may happen to look like a full row, and is then kept as one.
fn Report.check(self, table: Table) -> Outcome {
  kept = @skipped.filter(line => not table.skipped.has(line))
  expect table.skipped == @skipped.filter(line => not kept.has(line))
  for line in kept {
    expect line.reason is :title | :page_number
    expect table.rows.any(row => row.line == line.line and row.fit == :uncertain)
  }

  rows = table.rows.filter(row => not kept.any(line => line.line == row.line))
  outcome = @check_rows(Table { ..table, rows })
  if kept.is_empty() { outcome } else { :title_kept }
}

// With one space between columns, even a row that fits can be in doubt. If the guess at its cells
// is wrong, the line that carries it on may then pass for a new row. And a heading is split, as in
// vmstat, if a page of one line happens to have just as many words.
fn Report.check_rows(self, table: Table) -> Outcome {
  if names_of(table) != @printer.names { return :misnamed }
  if table.rows.size > @rows.size and table.rows.any(row => row.fit == :uncertain) { return :split }
  expect table.rows.map(row => row.line) == @rows.map(row => row[0].lines[0])
  for index, row in table.rows {
    if row.fit == :uncertain { continue }
    found =
      row.cells.map(cell => Known { text: cell.text, lines: cell.pieces.map(piece => piece.line) })
    expect found == @rows[index]
  }

  if table.rows.all(row => row.fit == :aligned) { :exact } else { :flagged }
}

// `outcomes` has the seed of each report that was read.
fn expect_exact_or_listed(title: Str, gutter: Int, outcomes: [(Int, Outcome)]) {
  expect_as_listed([Outcome.flagged, :split, :misnamed, :title_kept].map(fault => Shortfall {
    name: "{title}, gutter {gutter}: {fault.name}",
    seeds: outcomes.filter_map(((seed, outcome)) => if outcome == fault { seed } else { none }),
  }))
}

const report_count = 3000

test "wrapped rows are joined and the rest of each page is skipped, in all but the listed reports" {
  set_time_limit(120s)
  gutter = each(1, 2, 3)
  var outcomes = List<(Int, Outcome)>()
  for seed in 0..report_count {
    var rng = random.new(seed)
    printer = wrapping_printer(edit rng, gutter)
    report = random_report(edit rng, printer)
    outcomes.push((seed, report.check(report.read(joins_by_name: seed % 4 == 1))))
  }

  expect_exact_or_listed("report", gutter, outcomes)
}

test "a saved layout follows headings that have moved right or left, in all but the listed reports" {
  set_time_limit(120s)
  gutter = each(1, 2)
  var outcomes = List<(Int, Outcome)>()
  for seed in 0..report_count {
    var rng = random.new(seed)
    printer = wrapping_printer(edit rng, gutter)
    narrow = random_report(edit rng, printer)
    wider = widened(narrow.printer, edit rng)
    wide = random_report(edit rng, wider)
    (first, later) = if rng.chance(0.5) { (narrow, wide) } else { (wide, narrow) }
    layout = reloaded(first.read(joins_by_name: seed % 4 == 1).layout)
    outcomes.push((seed, later.check(layout.parse(later.text()))))
  }

  expect_exact_or_listed("moved report", gutter, outcomes)
}

test "wrapped values are filled across pages, as a slow model fills them" {
  set_time_limit(120s)
  var filled = 0
  for seed in 0..report_count {
    var rng = random.new(seed)
    printer = wrapping_printer(edit rng, 2)
    report = random_report(edit rng, printer)
    plain = report.read(joins_by_name: seed % 4 == 1)

    // Every row prints its first column, so naming that would leave nothing to fill.
    names = random_names(edit rng, plain).filter(name => name != plain.layout.columns[0].name)
    table = report.read(joins_by_name: seed % 4 == 1, fill_down: names)
    filled += check_filled(table, plain, names, [])
  }

  expect filled > report_count
}

test "rows with no prose are never joined without a flag, whichever cells are empty" {
  set_time_limit(120s)
  gutter = each(1, 2)
  for seed in 0..report_count {
    var rng = random.new(seed)
    var printer = random_printer(edit rng, gutter)
    for edit field in printer.fields {
      if field.kind == :phrase { field.kind = :word }
    }

    rows = printer.random_rows(edit rng)
    for row in parse(printer.print(rows), Options { headings: :named(printer.names) }).rows {
      expect texts(row) == rows[row.line - 2] or (gutter == 1 and row.fit == :uncertain)
    }
  }
}

test "a row of one line has its line's fit, unless it may carry on a line that's uncertain" {
  set_time_limit(120s)
  gutter = each(1, 2)
  var loose_ends = 0
  for seed in 0..report_count {
    var rng = random.new(seed)
    printer = wrapping_printer(edit rng, gutter)
    var report = Report {
      printer,
      form: Form { ..random_form(edit rng), has_title: false, has_page_numbers: false },
    }

    report.start_page()
    for _ in 0..12 {
      var cells = printer.fields.map(field => random_cell(edit rng, field))
      if rng.chance(0.2) {
        cells[0] = [random_value(edit rng, :phrase, rng.between(10, 30))]
      }

      for edit cell in cells {
        if rng.chance(0.2) { cell.clear() }
      }

      report.print_row(cells, rng.below(8))
    }

    // Where rows never wrap, each has the cells and the fit of one line.
    options = Options { headings: :named(printer.names) }
    lines = parse(report.text(), Options { ..options, wrapping: :one_line_rows }).rows
    table = parse(report.text(), options)
    for row in table.rows {
      at = lines.find_where(line => line.line == row.line) else panic("a row starts at a line")
      is_loose_end = lines.get(at - 1)?.fit == :uncertain
        and every index, column in table.layout.columns {
          lines[at].cells[index].text == "" or (index > 0 and column.content != :numbers)
        }

      if is_loose_end {
        expect row.fit == :uncertain
        loose_ends += 1
      } else if row.cells == lines[at].cells {
        expect row.fit == lines[at].fit
      }
    }
  }

  expect loose_ends > 50
}
