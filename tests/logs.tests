// Prints the log of a command that reports again and again, and reads it from any line on.

import random { Rng }
import spacetable { Options, parse }
import ./printing { Printer, random_printer, random_value }

type Part = margin | title | heading | row
type Logged { part: Part, text: Text }

fn with_new_numbers(edit rng: Rng, printer: Printer, cells: [Text]) -> List<Text> {
  List.filled_by(cells.size, index => {
    field = printer.fields[index]
    if field.kind != :number or cells[index] == "" { return copy cells[index] }
    random_value(edit rng, :number, rng.between(1, field.width))
  })
}

// Each page has the same rows as the last, apart from their numbers.
fn random_log(edit rng: Rng, printer: Printer) -> List<Logged> {
  rows = printer.random_rows(edit rng)
  has_title = rng.chance(0.5)
  has_margin = rng.chance(0.5)
  var log = List<Logged>()
  for page in 0..rng.between(2, 5) {
    if has_margin { log.push(Logged { part: :margin, text: "" }) }
    if has_title {
      log.push(Logged { part: :title, text: "Sampled at 10:0{page}" })
    }

    log.push(Logged { part: :heading, text: printer.line(printer.names) })
    for row in rows {
      log.push(Logged { part: :row, text: printer.line(with_new_numbers(edit rng, printer, row)) })
    }
  }

  log
}

test "wherever a log starts, every row that's under a heading is kept" {
  set_time_limit(120s)
  for seed in 0..300 {
    var rng = random.new(seed)
    printer = random_printer(edit rng, 2)
    log = random_log(edit rng, printer)
    options = Options { headings: :named(printer.names), wrapping: :one_line_rows }
    layout = parse(log.map(line => line.text).join("\n"), options).layout
    for start in 0..log.size {
      tail = log[start..]
      heading = tail.find_where(line => line.part == :heading) else break

      // If the first title was cut off, nothing tells the later ones from rows.
      kept = List.filled_by(tail.size, at => at)[heading..].filter(at => {
        tail[at].part == :row or (heading == 0 and tail[at].part == :title)
      })

      text = tail.map(line => line.text).join("\n")
      for table in [parse(text, options), layout.parse(text)] {
        expect table.rows.map(row => row.line - 1) == kept
      }
    }
  }
}
