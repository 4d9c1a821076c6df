// Prints lines with amounts and prose mixed in every column, and looks at what's joined to what.

import random { Rng }
import spacetable { Cell, Options, parse }
import unicode

const amounts: List<Text> = [
  "7", "1,204.50", "(3.00)", "12.50CR", "12.50 CR", "9 DR", "DR 4.00", "$ 4.50", "£   4.50",
  "31.00 €", "$ 4.50 CR", "8.00 € DR",
]

const quantities: List<Text> = ["245 MB", "12 kB", "80% full", "1.5G free", "$ 5 each"]

// Some of these make an amount or a quantity once they're joined.
const others: List<Text> = [
  "no fee", "Paid on the", "rent,", "3 of them", "$", "4.50", "80%", "full",
]

const width = 13

fn printed(cells: [Text]) -> Text {
  cells.map(cell => cell + " ".repeat(max(width - unicode.display_width(cell), 1))).join("")
}

fn random_line(edit rng: Rng) -> Text {
  // The line after this one may go on in a later column, as in df.
  if rng.chance(0.1) { return printed(["", "and-a-very-long-word"]) }
  printed(List.filled_by(4, column => {
    if column == 0 {
      return if rng.chance(0.4) { "A1" } else { "" }
    }

    kind = [amounts, quantities, others, others][rng.below(4)]
    if rng.chance(0.5) { "" } else { copy kind[rng.below(kind.size)] }
  }))
}

// Returns how many pieces were joined to the first.
fn check_joins(cell: Cell, text: Str) -> Int {
  pieces = cell.pieces.map(piece => copy text[piece.first_byte..piece.end_byte])
  for at in 1..pieces.size {
    so_far = pieces[..at].join(" ")
    expect not amounts.has(so_far) and so_far != "4.50"
    expect not (quantities.has(so_far) and quantities.has(pieces[at]))
  }

  max(pieces.size - 1, 0)
}

test "nothing is joined to an amount, and no quantity to another, though prose still wraps" {
  set_time_limit(120s)
  names: List<Text> = ["REF", "MEMO", "NET", "NOTE"]
  top = [printed(names), printed(List.filled(4, "-".repeat(width - 2)))]
  var joins = 0
  for seed in 0..3000 {
    var rng = random.new(seed)
    text = (top + List.filled_by(rng.between(2, 12), _ => random_line(edit rng))).join("\n")
    for row in parse(text, Options { headings: :named(names) }).rows {
      for cell in row.cells { joins += check_joins(cell, text) }
    }
  }

  expect joins > 1000
}
