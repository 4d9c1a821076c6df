// Prints statements with groups, pages and totals whose sums are known, and reads them back.

import random { Rng }
import spacetable { Check, Level, Options, Table, parse }
import ../models/groups { Model }

const options = Options {
  heading_line: 2,
  levels: [
    Level { total: "GRAND TOTAL" },
    Level { opening: "FUND", total: "TOTAL FUND" },
    Level { opening: "ACCOUNT", total: "TOTAL" },
  ],
  notes: ["CARRIED FORWARD"],
}

table Negative | before: Str | after: Str {
  leading      | "-"         | "  "
  trailing     | ""          | "- "
  brackets     | "("         | ") "
  credit       | ""          | "CR"
}

type Field { negative: Negative, sign: Text }

fn decimal(cents: Int) -> Text { "{(cents / 100).with_commas()}.{(cents % 100).zero_pad(2)}" }

fn Field.print(self, cents: Int) -> Text {
  amount = match cents.sign() {
    0 => "-  "
    1 => "{decimal(cents)}  "
    else => "{@negative.before}{decimal(-cents)}{@negative.after}"
  }

  "  {@sign}{amount.pad_start(14)}"
}

// `amounts` has the cents that each row and total shows, keyed by its line's number. `open` has the
// lines that opened the groups in progress.
type Statement {
  rng: Rng,
  fields: List<Field>,
  resizes: Bool,
  memo_width: Int = 18,
  lines: List<Text> = [],
  open: List<Text> = [],
  rows: List<Int> = [],
  amounts: Map<Int, List<Int>> = Map(),
}

fn Statement.start_page(edit self) {
  @lines.push("\u{c}STATEMENT")
  if @resizes { @memo_width = @rng.between(18, 40) }
  names = List.filled_by(@fields.size, index => "AMOUNT{index}  ".pad_start(17))
  @lines.push("REF   MEMO".pad_end(@memo_width) + names.join(""))
  @lines.append(@open.map(line => "{line} (continued)"))
}

fn Statement.print(edit self, caption: Str, cents: [Int]) {
  if @rng.chance(0.1) {
    @lines.push("CARRIED FORWARD              1.00")
    @start_page()
  }

  var line = caption.pad_end(@memo_width)
  for index, field in @fields { line.add(field.print(cents[index])) }
  @lines.push(line)
  @amounts[@lines.size] = cents
}

fn Statement.sum(self, lines: [Int], field: Int) -> Int {
  lines.sum(line => (@amounts.get(line) else panic("that line has amounts"))[field])
}

// Prints a group and what's inside it. Some of its total's figures are a cent out.
fn Statement.print_level(edit self, index: Int) {
  level = options.levels.get(index) else {
    cents = List.filled_by(@fields.size, _ => {
      if @rng.chance(0.1) { 0 } else { @rng.between(-150_000, 250_000) }
    })

    @print("J{@rows.size.zero_pad(3)}  Rent due", cents)
    @rows.push(@lines.size)
    return
  }

  if level.opening is some(label) {
    opening = "{label} {@rng.below(3)}"
    @lines.push(opening)
    @open.push(opening)
  }

  first = @rows.size
  for _ in 0..@rng.between(1, 3) { @print_level(index + 1) }
  sums = List.filled_by(@fields.size, field => @sum(@rows[first..], field))
  figures = sums.map(sum => sum + [0, 0, 1, -1][@rng.below(4)])
  @print(level.total else panic("each level has a total"), figures)
  if level.opening is not none { _ = @open.pop() }
}

fn random_statement(seed: Int) -> Statement {
  var rng = random.new(seed)
  fields = List.filled_by(rng.between(1, 3), _ => {
    Field { negative: Negative.all[rng.below(4)], sign: [" ", " ", "$", "€"][rng.below(4)] }
  })

  resizes = rng.chance(0.3)
  var statement = Statement { rng, fields, resizes }
  statement.start_page()
  statement.print_level(0)
  statement
}

// The lines that are left out are blank, so that the rest keep their numbers.
fn Statement.text_after(self, left_out: Int) -> Text {
  "\n".repeat(left_out) + @lines[left_out..].join("\n")
}

fn Statement.check(self, table: Table, left_out: Int) {
  model = Model(@text_after(left_out), options, table)
  model.check(table)
  expect table.rows.map(row => row.line) == @rows.filter(line => line > left_out)

  are_cut_off = model.cut_off_totals(has_no_headings: left_out > 0)
  for index, total in table.totals {
    rows = table.rows[total.first_row..total.end_row]
    covered = rows.map(row => row.line)
    expect total.figures.size == @fields.size
    for field, figure in total.figures {
      printed = @sum([total.line], field)
      sum = @sum(covered, field)
      expect figure.text == @fields[field].print(printed).trim() and figure.column == field + 2
      expect figure.check
        == if are_cut_off[index] or rows.any(row => row.fit == :uncertain) {
          Check.unchecked
        } else if printed == sum {
          Check.agrees
        } else if covered.all(line => @sum([line], field) == 0) {
          Check.differs("0")  // Dashes have no decimals.
        } else {
          Check.differs((if sum < 0 { "-" } else { "" }) + decimal(sum.abs()).replace(",", ""))
        }
    }
  }
}

test "every right figure agrees, and every one that's a cent out gives the sum" {
  set_time_limit(120s)
  var flagged = List<Int>()
  for seed in 0..3000 {
    statement = random_statement(seed)
    table = parse(statement.text_after(0), options)
    statement.check(table, 0)
    if table.rows.any(row => row.fit == :uncertain) { flagged.push(seed) }
  }

  // A short page that's measured by itself can have a row flagged, as when an amount's only
  // neighbor in its column is a dash.
  expect flagged == [685, 871, 956, 2648]
}

test "a statement that's read from any line on has just its whole totals checked" {
  set_time_limit(120s)
  for seed in 0..300 {
    statement = random_statement(seed)
    if statement.resizes { continue }
    layout = parse(statement.text_after(0), options).layout
    for left_out in 1..statement.lines.size {
      table = layout.parse_rows(statement.text_after(left_out))
      statement.check(table, left_out)
      expect table.rows.all(row => row.fit != :uncertain)
    }
  }
}
