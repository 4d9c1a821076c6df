// Prints totals with words of every kind in every place, and works out each figure's check.

import random { Rng }
import spacetable { Check, Figure, parse }
import ../samples { with_totals }

// Each column of amounts adds up to 5.
const rows = """
  ITEM     NET    TAX       DUE
  Nuts   2.000  2.000  2.000000
  Pins   3.000  3.000  3.000000
  """

table Kind | words: Str {
  right    | "5 5.0 $5 5DR"
  wrong    | "6 5CR (5)"
  nil      | "-"
  unread   | "5* −5 5) (5 A5 5%"
  mark     | "CR cr Cr ( ) () -- − -$ ($ €)"
  sign     | "$"
  plain    | "** DR due + CREDIT"
}

type Word { kind: Kind, first_byte: Int }

fn Word.is_in(self, figure: Figure) -> Bool {
  figure.piece.first_byte <= @first_byte < figure.piece.end_byte
}

// Returns a report, and the words after its total's caption.
fn random_report(edit rng: Rng) -> (Text, List<Word>) {
  var text = "{rows}\n{["TOTAL", "TOTAL 5", "TOTAL -", "TOTAL CR"][rng.below(4)]} "
  words = List.filled_by(rng.between(1, 5), _ => {
    kind = if rng.chance(0.3) { Kind.right } else { Kind.all[rng.below(Kind.all.size)] }
    choices = kind.words.words().list()
    text.add(" ".repeat(rng.between(1, 5)))
    first_byte = text.size
    text.add(choices[rng.below(choices.size)])
    Word { kind, first_byte }
  })

  (text, words)
}

fn is_mark(words: [Word], at: Int, figures: [Figure]) -> Bool {
  word = words.get(at) else return false
  word.kind == :mark
    or (word.kind == :nil and figures.any(each => word.is_in(each) and each.column is none))
}

fn right_check(figure: Figure, words: [Word], figures: [Figure]) -> Check {
  if figure.column is none or figures.count(each => each.column == figure.column) > 1 {
    return :unchecked
  }

  // A sign that the figure before has taken hides nothing.
  start = figure.piece.first_byte
  before = words.filter(word => {
    word.first_byte < start and not (word.kind == :sign and figures.any(each => word.is_in(each)))
  })

  after = words.filter(word => word.first_byte >= figure.piece.end_byte)
  if is_mark(before, before.size - 1, figures) or is_mark(after, 0, figures) { return :unchecked }
  if figure.text.count("$") > 1 { return :unchecked }
  match words.filter(word => word.is_in(figure) and word.kind != :sign).map(word => word.kind) {
    [:right] => :agrees
    [:wrong] | [:nil] => :differs(if figure.column == 3 { "5.000000" } else { "5.000" })
    [:unread] => :unchecked
    else => panic("{figure.text} isn't a figure")
  }
}

test "every digit is in a figure, and just the amounts that stand alone are checked" {
  set_time_limit(120s)
  var agreeing = 0
  for seed in 0..10_000 {
    var rng = random.new(seed)
    (text, words) = random_report(edit rng)
    figures = parse(text, with_totals).totals[0].figures
    for figure in figures { expect figure.check == right_check(figure, words, figures) }
    for word in words.filter(word => word.kind is :right | :wrong | :nil | :unread) {
      expect figures.count(figure => word.is_in(figure)) == 1
    }

    agreeing += figures.count(figure => figure.check == :agrees)
  }

  expect agreeing > 2000
}
