// Prints the log of a command that reports again and again, and reads it from any line on.

import random { Rng }
import spacetable { Column, Options, parse }
import ../helpers { texts }
import ../printers/table_printer { Field, Printer, Style, random_printer, random_value }

type Part = margin | title | heading | row
type Logged { part: Part, text: Text }

fn with_new_numbers(edit rng: Rng, printer: Printer, cells: [Text]) -> List<Text> {
  List.filled_by(cells.size, index => {
    field = printer.fields[index]
    if field.kind != :number or cells[index] == "" { return copy cells[index] }
    random_value(edit rng, :number, rng.between(1, field.width))
  })
}

// Each page has the same rows as the last, apart from their numbers.
fn random_log(edit rng: Rng, printer: Printer) -> List<Logged> {
  rows = printer.random_rows(edit rng)
  has_title = rng.chance(0.5)
  has_margin = rng.chance(0.5)
  var log = List<Logged>()
  for page in 0..rng.between(2, 5) {
    if has_margin { log.push(Logged { part: :margin, text: "" }) }
    if has_title {
      log.push(Logged { part: :title, text: "Sampled at 10:0{page}" })
    }

    log.push(Logged { part: :heading, text: printer.line(printer.names) })
    for row in rows {
      log.push(Logged { part: :row, text: printer.line(with_new_numbers(edit rng, printer, row)) })
    }
  }

  log
}

test "wherever a log starts, every row that's under a heading is kept" {
  set_time_limit(120s)
  for seed in 0..300 {
    var rng = random.new(seed)
    printer = random_printer(edit rng, 2)
    log = random_log(edit rng, printer)
    options = Options { headings: :named(printer.names), wrapping: :one_line_rows }
    layout = parse(log.map(line => line.text).join("\n"), options).layout

    // These logs have two columns of text, and a word of the title starts just where each does.
    is_title_full = seed is 2 | 123
    for start in 0..log.size {
      tail = log[start..]
      heading = tail.find_where(line => line.part == :heading) else break

      // Nothing tells later titles from rows, if the first was cut off or they look like full rows.
      kept = List.filled_by(tail.size, at => at)[heading..].filter(at => {
        tail[at].part == :row or ((heading == 0 or is_title_full) and tail[at].part == :title)
      })

      text = tail.map(line => line.text).join("\n")
      for table in [parse(text, options), layout.parse(text)] {
        expect table.rows.map(row => row.line - 1) == kept
      }
    }
  }
}

// Whether there were rows enough to show how a field is printed.
fn Field.is_shown_by(self, column: Column) -> Bool {
  match @placement {
    :left => column.alignment == :left
    :right => column.alignment == :right
    :centered => column.alignment == :center and column.point is none
    :ragged => column.alignment == :unknown and column.point is none
  }
}

test "a full row that's printed where a title would be is kept, and changes no other row" {
  set_time_limit(120s)
  gutter = each(1, 2)
  style = each(Style.printf, Style.dotted, Style.centered, Style.ragged)
  var checked = 0
  for seed in 0..2000 {
    var rng = random.new(seed)
    printer = random_printer(edit rng, gutter).in_style(edit rng, style)
    page = printer.print(printer.random_rows(edit rng))
    options = Options { headings: :named(printer.names), wrapping: :one_line_rows }
    without = parse("{page}\n{page}", options)
    columns = without.layout.columns
    if any index, field in printer.fields { not field.is_shown_by(columns[index]) } { continue }

    // A line that has a word where a number belongs is a title.
    var cells = printer.random_row(edit rng, 0.0)
    spoiled = rng.below(cells.size)
    is_title = columns[spoiled].content == :numbers and rng.chance(0.5)
    if is_title { cells[spoiled] = "X".repeat(cells[spoiled].size) }

    line = printer.line(cells)
    table = parse("{page}\n\u{c}{line}\n{page}", options)
    number = page.count("\n") + 2
    expect table.rows.first_where(row => row.line == number)?.fit
      == if is_title { none } else { some(:uncertain) }
    expect table.rows.filter(row => row.line != number).map(row => (texts(row), row.fit))
      == without.rows.map(row => (texts(row), row.fit))
    expect table.layout == without.layout
    checked += 1
  }

  expect checked > 500
}
