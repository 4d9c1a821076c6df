// Makes up ledgers whose cells are known, out of fields of any kind, and prints them.

import random { Rng }
import spacetable { Row, Table }
import ../helpers { names_of, texts }

// A heading or a value comes as it's printed, with its padding.
pub trait LedgerField {
  column_name(self) -> Text
  heading_text(self) -> Text
  random_cell(self, edit rng: Rng, may_be_empty: Bool) -> Text
  too_long(self, edit rng: Rng) -> Text
}

pub data Ledger<Field: LedgerField> {
  fields: List<Field>,
  gutter: Int,
  rows: List<List<Text>> = [],
}

pub fn random_run(edit rng: Rng, alphabet: Str, size: Int) -> Text {
  var text = ""
  for _ in 0..size { text.push_char(Char(alphabet[rng.below(alphabet.size)])) }
  text
}

// The index keeps it apart from the other columns' names.
pub fn random_name(edit rng: Rng, index: Int, two_word_chance: F64) -> Text {
  name = random_run(edit rng, "ABCDEF", rng.between(1, 6)) + "{index}"
  if not rng.chance(two_word_chance) { return name }
  "{random_run(edit rng, "ABCDEF", rng.between(2, 6))} {name}"
}

pub fn random_words(edit rng: Rng, size: Int) -> Text {
  text = random_run(edit rng, "abcdef", size)
  if size > 4 and rng.chance(0.3) { "{text[..size - 3]} {text[size - 2..]}" } else { text }
}

// Any cell but the first may be empty.
pub fn Ledger.fitting_row(self, edit rng: Rng) -> List<Text> {
  List.filled_by(@fields.size, index => @fields[index].random_cell(edit rng, index > 0))
}

// The last column has no end, so it's one of the others that overflows.
pub fn Ledger.long_row(self, edit rng: Rng) -> List<Text> {
  var row = @fitting_row(edit rng)
  index = rng.below(@fields.size - 1)
  row[index] = @fields[index].too_long(edit rng)
  row
}

pub fn Ledger.names(self) -> List<Text> { @fields.map(field => field.column_name()) }

pub fn Ledger.lines(self, rows: [List<Text>]) -> Text {
  rows.map(row => row.join(" ".repeat(@gutter))).join("\n")
}

pub fn Ledger.text(self) -> Text { @lines([@fields.map(field => field.heading_text())] + @rows) }

// Whether a table has this ledger's names, and starts with its rows, all of them aligned.
pub fn Ledger.is_kept_by(self, table: Table) -> Bool {
  names_of(table) == @names() and every index, row in @rows {
    has_cells(table.rows[index], row) and table.rows[index].fit == :aligned
  }
}

fn has_cells(row: Row, printed: [Text]) -> Bool {
  texts(row) == printed.map(text => copy text.trim())
}

pub fn is_misread(row: Row, printed: [Text]) -> Bool {
  row.fit != :uncertain and not has_cells(row, printed)
}
