// Prints ledgers whose cells are known, with a currency sign at the left of each amount's field,
// and reads them back.

import random { Rng }
import spacetable { Options, Table, parse }
import ../helpers { reloaded }
import ../printers/ledger_printer {
  Ledger, LedgerField, is_misread, random_name, random_run, random_words,
}
import ./shortfalls { Shortfall, expect_as_listed }

type Placement = left | right | centered

// The rows in which a column's amounts have their sign.
type Signing = every_row | first_row | some_rows

// A nil's dash ends `nil_indent` positions before the digits would.
type Style {
  sign: Text,
  signing: Signing,
  digits: Int,
  has_cents: Bool,
  has_brackets: Bool,
  nil_chance: F64,
  nil_indent: Int,
}

type Field { name: Text, width: Int, heading: Placement, style: Style? }

fn random_field(edit rng: Rng, index: Int, is_amount: Bool) -> Field {
  name = random_name(edit rng, index, two_word_chance: 0.3)
  if not is_amount {
    return Field { name, width: max(name.size, rng.between(4, 12)), heading: :left, style: none }
  }

  style = Style {
    sign: ["$", "€", "£", "¥"][rng.below(4)],
    signing: [Signing.every_row, :every_row, :first_row, :some_rows][rng.below(4)],
    digits: rng.between(2, 6),
    has_cents: rng.chance(0.8),
    has_brackets: rng.chance(0.4),
    nil_chance: [0.0, 0.1, 0.5][rng.below(3)],
    nil_indent: [0, 0, 2][rng.below(3)],
  }

  widest = style.amount(10.pow(style.digits - 1), "00", is_negative: true).size
  width = max(name.size, widest + rng.between(2, 10))
  Field { name, width, heading: Placement.all[rng.below(3)], style }
}

// Returns an amount, along with any room after it for a bracket.
fn Style.amount(self, whole: Int, cents: Str, is_negative: Bool) -> Text {
  digits = whole.with_commas() + if @has_cents { ".{cents}" } else { "" }
  if not @has_brackets { digits } else if is_negative { "({digits})" } else { "{digits} " }
}

// Returns a value as it's printed, with its padding.
fn Field.fitting(self, edit rng: Rng, is_first: Bool) -> Text {
  style = @style else return random_words(edit rng, rng.between(1, @width)).pad_end(@width)
  is_signed =
    is_first or style.signing == :every_row or (style.signing == :some_rows and rng.chance(0.5))
  amount = if is_signed and not is_first and rng.chance(style.nil_chance) {
    "-" + " ".repeat(style.nil_indent + if style.has_brackets { 1 } else { 0 })
  } else {
    lowest = 10.pow(rng.below(style.digits))
    whole = rng.between(lowest, 10 * lowest - 1)
    style.amount(whole, random_run(edit rng, "0259", 2), is_negative: rng.chance(0.3))
  }

  (if is_signed { style.sign } else { " " }) + amount.pad_start(@width - 1)
}

Field is LedgerField {
  fn column_name(self) -> Text { @name }

  fn heading_text(self) -> Text {
    room = @width - @name.size
    indent = match @heading {
      :left => 0
      :right => room
      :centered => room / 2
    }

    (" ".repeat(indent) + @name).pad_end(@width)
  }

  fn random_cell(self, edit rng: Rng, may_be_empty: Bool) -> Text {
    if may_be_empty and rng.chance(0.2) { return " ".repeat(@width) }
    @fitting(edit rng, is_first: false)
  }

  fn too_long(self, edit rng: Rng) -> Text {
    style = @style else return random_words(edit rng, @width + rng.between(1, 12))
    digits = random_run(edit rng, "1234", @width - 2)
    "{style.sign} {digits}{style.amount(1, "00", is_negative: false)}"
  }
}

// The first row has a value in every column, and a sign with every amount.
fn first_row(ledger: Ledger<Field>, edit rng: Rng) -> List<Text> {
  ledger.fields.map(field => field.fitting(edit rng, is_first: true))
}

fn random_ledger(edit rng: Rng, gutter: Int) -> Ledger<Field> {
  fields = List.filled_by(rng.between(2, 6), index => {
    is_amount = rng.chance(if index == 0 { 0.1 } else { 0.7 })
    random_field(edit rng, index, is_amount)
  })

  blank = Ledger { fields, gutter }
  rows = List.filled_by(rng.between(2, 15), index => {
    if index == 0 { first_row(blank, edit rng) } else { blank.fitting_row(edit rng) }
  })

  Ledger { ..blank, rows }
}

fn Ledger.read(self, is_named: Bool) -> Table {
  parse(@text(), Options { headings: if is_named { :named(@names()) } else { :one_line } })
}

const ledger_count = 3000

test "a ledger in which everything fits is read exactly, and no row is flagged" {
  set_time_limit(120s)
  gutter = each(2, 3)
  is_named = each(false, true)
  for seed in 0..ledger_count {
    var rng = random.new(seed)
    ledger = random_ledger(edit rng, gutter)
    expect ledger.is_kept_by(ledger.read(is_named))
  }
}

test "a saved layout takes any later amounts that fit, with their signs" {
  set_time_limit(120s)
  for seed in 0..ledger_count {
    var rng = random.new(seed)
    ledger = random_ledger(edit rng, 2)
    layout = reloaded(ledger.read(is_named: true).layout)

    // Like a first row, this one has every sign. Text may be no wider than before.
    var row = first_row(ledger, edit rng)
    for index, field in ledger.fields {
      if field.style is none { row[index] = ledger.rows[0][index] }
    }

    later = Ledger { ..ledger, rows: [row] }
    expect later.is_kept_by(layout.parse_rows(later.lines([row])))
    expect later.is_kept_by(layout.parse(later.text()))
  }
}

test "a layout that has never seen a sign reads the same rows with their signs" {
  set_time_limit(120s)
  var checked = 0
  for seed in 0..ledger_count {
    var rng = random.new(seed)
    ledger = random_ledger(edit rng, 2)
    unsigned = Ledger {
      ..ledger,
      rows: ledger.rows.map(row => row.map(text => without_sign(text))),
    }

    table = unsigned.read(is_named: true)
    if not unsigned.is_kept_by(table) { continue }
    expect ledger.is_kept_by(table.layout.parse_rows(ledger.lines(ledger.rows)))
    checked += 1
  }

  expect 10 * checked > 8 * ledger_count
}

fn without_sign(text: Str) -> Text {
  text.replace("$", " ").replace("€", " ").replace("£", " ").replace("¥", " ")
}

// Whether some column's signs are all one space after another word, and so may be part of that.
fn has_ambiguous_signs(ledger: Ledger<Field>) -> Bool {
  ledger.gutter == 1 and any index, field in ledger.fields {
    index > 0
      and field.style is some(style)
      and ledger.rows.all(
        row => not row[index].starts_with(style.sign) or not row[index - 1].ends_with(" ")
      )
  }
}

test "only the listed ledgers are misread or flagged, before and after a long row is added" {
  set_time_limit(120s)
  gutter = each(1, 2)
  title = "signed ledger, gutter {gutter}"
  var plain = Shortfall { name: "{title}: misread or flagged" }
  var by_long = Shortfall { name: "{title}: a long row changes the others" }
  var misread = Shortfall { name: "{title}: a long row is misread with no flag" }
  for seed in 0..ledger_count {
    var rng = random.new(seed)
    ledger = random_ledger(edit rng, gutter)
    if has_ambiguous_signs(ledger) { continue }
    if not ledger.is_kept_by(ledger.read(is_named: false)) {
      plain.seeds.push(seed)
      continue
    }

    long = ledger.long_row(edit rng)
    table = Ledger { ..ledger, rows: ledger.rows + [long] }.read(is_named: false)
    if not ledger.is_kept_by(table) {
      by_long.seeds.push(seed)
    } else if is_misread(table.rows[ledger.rows.size], long) {
      misread.seeds.push(seed)
    }
  }

  expect_as_listed([plain, by_long, misread])
}
