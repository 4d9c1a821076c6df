// Prints ledgers whose cells are known, with amounts lined up at the point, and reads them back.

import random { Rng }
import spacetable { Column, Table, parse }
import ../helpers { names_of }
import ../printers/ledger_printer {
  Ledger, LedgerField, is_misread, random_name, random_run, random_words,
}
import ./shortfalls { Shortfall, expect_as_listed }

table Sign | before: Str | after: Str {
  unsigned | ""          | ""
  minus    | ""          | "-"
  plus     | ""          | "+"
  credit   | ""          | "CR"
  debit    | ""          | "DR"
  brackets | "("         | ")"
}

// A field has `width` positions for text, or for what comes before an amount's point. An amount
// then has room for its decimals and its sign. The heading ends `overhang` positions after `width`.
type Style { digits: Int, decimals: Int, is_ragged: Bool, sign: Sign, overhang: Int }
type Field { name: Text, width: Int, style: Style? }

fn Style.tail_room(self) -> Int {
  (if @decimals > 0 { @decimals + 1 } else { 0 }) + @sign.after.size
}

fn random_field(edit rng: Rng, index: Int, is_amount: Bool) -> Field {
  name = random_name(edit rng, index, two_word_chance: 0.4)
  if not is_amount {
    return Field { name, width: max(name.size, rng.between(4, 12)), style: none }
  }

  var style = Style {
    digits: rng.between(2, 6),
    decimals: [0, 1, 2, 2, 2, 3][rng.below(6)],
    is_ragged: rng.chance(0.4),
    sign: Sign.all[rng.below(Sign.all.size)],
    overhang: 0,
  }

  // The heading ends over the sign, the last decimal or the last whole digit.
  style.overhang = [style.tail_room(), style.tail_room() - style.sign.after.size, 0][rng.below(3)]
  widest = 10.pow(style.digits - 1).with_commas().size + style.sign.before.size
  Field { name, width: max(widest, name.size - style.overhang) + rng.below(3), style }
}

fn Field.amount(self, edit rng: Rng, style: Style, whole: Str) -> Text {
  sign = if rng.chance(0.3) { style.sign } else { Sign.unsigned }
  decimals = if style.is_ragged { rng.between(0, style.decimals) } else { style.decimals }
  head = "{sign.before}{whole}"
  tail = "{if decimals > 0 { "." } else { "" }}{random_run(edit rng, "0259", decimals)}{sign.after}"
  head.pad_start(@width) + tail.pad_end(style.tail_room())
}

fn Field.fitting(self, edit rng: Rng) -> Text {
  style = @style else return random_words(edit rng, rng.between(1, @width)).pad_end(@width)
  lowest = 10.pow(rng.below(style.digits))
  @amount(edit rng, style, rng.between(lowest, 10 * lowest - 1).with_commas())
}

Field is LedgerField {
  fn column_name(self) -> Text { @name }

  fn heading_text(self) -> Text {
    style = @style else return @name.pad_end(@width)
    @name.pad_start(@width + style.overhang).pad_end(@width + style.tail_room())
  }

  fn random_cell(self, edit rng: Rng, may_be_empty: Bool) -> Text {
    if not may_be_empty or rng.chance(0.8) { return @fitting(edit rng) }
    " ".repeat(@heading_text().size)
  }

  fn too_long(self, edit rng: Rng) -> Text {
    style = @style else return random_words(edit rng, @width + rng.between(1, 12))
    @amount(edit rng, style, random_run(edit rng, "1234", @width + rng.between(1, 4)))
  }
}

fn random_ledger(edit rng: Rng, gutter: Int) -> Ledger<Field> {
  fields = List.filled_by(rng.between(2, 6), index => {
    is_amount = index > 0 and rng.chance(0.7)
    random_field(edit rng, index, is_amount)
  })

  blank = Ledger { fields, gutter, rows: [] }
  Ledger { ..blank, rows: List.filled_by(rng.between(3, 25), _ => blank.fitting_row(edit rng)) }
}

fn Ledger.read(self) -> Table { parse(@text()) }

// Amounts that stop before a heading's last word look just like a column beside an empty one.
fn has_ambiguous_heading(ledger: Ledger<Field>) -> Bool {
  any index, field in ledger.fields {
    field.style is not none
      and field.heading_text().trim_end().find_last(' ') is some(space)
      and field.name.has(' ')
      and ledger.rows.all(row => row[index][space..].is_blank())
  }
}

const ledger_count = 3000

test "a ledger in which everything fits is read exactly, and no row is flagged" {
  set_time_limit(120s)
  gutter = each(2, 3)
  var checked = 0
  for seed in 0..ledger_count {
    var rng = random.new(seed)
    ledger = random_ledger(edit rng, gutter)
    if has_ambiguous_heading(ledger) { continue }
    expect ledger.is_kept_by(ledger.read())
    checked += 1
  }

  expect 100 * checked > 98 * ledger_count
}

const survey_size = 10_000

// The ways that a ledger's names, and the rows that fit it, can be spoiled.
type Spoiled { names: Shortfall, misread: Shortfall, flagged: Shortfall }

fn Spoiled.new(title: Str) -> Spoiled {
  Spoiled {
    names: Shortfall { name: "{title}: wrong names" },
    misread: Shortfall { name: "{title}: a row that fits is misread with no flag" },
    flagged: Shortfall { name: "{title}: a row that fits is flagged" },
  }
}

fn Spoiled.add(edit self, seed: Int, ledger: Ledger<Field>, table: Table) {
  if names_of(table) != ledger.names() {
    @names.seeds.push(seed)
  } else if any index, row in ledger.rows { is_misread(table.rows[index], row) } {
    @misread.seeds.push(seed)
  } else {
    @flagged.seeds.push(seed)
  }
}

fn Spoiled.all(self) -> List<Shortfall> { [@names, @misread, @flagged] }

test "only the listed ledgers are misread or flagged, before and after a long row is added" {
  set_time_limit(120s)
  gutter = each(1, 2)
  var plain = Spoiled("ledger, gutter {gutter}")
  var by_long = Spoiled("ledger with a long row, gutter {gutter}")
  var misread = Shortfall {
    name: "ledger with a long row, gutter {gutter}: it's misread with no flag",
  }

  for seed in 0..survey_size {
    var rng = random.new(seed)
    ledger = random_ledger(edit rng, gutter)
    alone = ledger.read()
    if not ledger.is_kept_by(alone) {
      plain.add(seed, ledger, alone)
      continue
    }

    long = ledger.long_row(edit rng)
    table = Ledger { ..ledger, rows: ledger.rows + [long] }.read()
    if not ledger.is_kept_by(table) {
      by_long.add(seed, ledger, table)
    } else if is_misread(table.rows[ledger.rows.size], long) {
      misread.seeds.push(seed)
    }
  }

  expect_as_listed(plain.all() + by_long.all() + [misread])
}

test "a ledger's layout takes any later amounts that fit, and never misreads a long row" {
  set_time_limit(120s)
  var checked = 0
  for seed in 0..ledger_count {
    var rng = random.new(seed)
    ledger = random_ledger(edit rng, 2)
    layout = ledger.read().layout

    // It takes some amounts to show where a column's point is. Text may be no wider than before.
    var row = ledger.fitting_row(edit rng)
    for index, field in ledger.fields {
      if field.style is none or layout.columns.get(index)?.point is none {
        row[index] = ledger.rows[0][index]
      } else {
        checked += 1
      }
    }

    if has_ambiguous_heading(ledger) { continue }
    later = layout.parse_rows(ledger.lines([row]))
    expect Ledger { ..ledger, rows: [row] }.is_kept_by(later)

    long = ledger.long_row(edit rng)
    found = layout.parse_rows(ledger.lines([long])).rows[0]
    expect not is_misread(found, long)
  }

  expect checked > 2 * ledger_count
}

// Whether a row has an amount that's too long for its field, in a column that has a point. One that
// happens to keep to the column's edge looks like a value that fits.
fn shows_long_amount(ledger: Ledger<Field>, row: [Text], columns: [Column]) -> Bool {
  var start = 0
  for index, field in ledger.fields {
    column = columns[index]
    if row[index].size > field.heading_text().size {
      edge = if column.alignment == :left { start } else { start + row[index].trim().size }
      is_on_edge = column.alignment is :left | :right and column.edge == edge
      return field.style is not none and column.point is not none and not is_on_edge
    }

    start += field.heading_text().size + ledger.gutter
  }

  false
}

test "a row with an amount that's too long is never aligned" {
  set_time_limit(120s)
  var checked = 0
  for seed in 0..ledger_count {
    var rng = random.new(seed)
    ledger = random_ledger(edit rng, 2)
    long = ledger.long_row(edit rng)
    layout = ledger.read().layout
    if has_ambiguous_heading(ledger) or not shows_long_amount(ledger, long, layout.columns) {
      continue
    }

    expect layout.parse_rows(ledger.lines([long])).rows[0].fit != :aligned
    checked += 1

    // In the table itself, an amount that pushes nothing may pass for the widest of a centered
    // column.
    if long[long.size - 1].is_blank() { continue }
    table = Ledger { ..ledger, rows: ledger.rows + [long] }.read()
    expect table.rows[ledger.rows.size].fit != :aligned
  }

  expect 4 * checked > ledger_count
}
