// Prints cells with every kind of gap inside, and works out which rows have to be flagged.

import random { Rng }
import spacetable { parse }
import ../helpers { texts }

// Two words and what's between them, in a column that has phrases and no slots.
type Pair { before: Text, gap: Text, after: Text }

fn random_pair(edit rng: Rng) -> Pair {
  words = ["ab", "Go.", "Eh?", "12", "4.50-", "80%", "$", "€", "$5"]
  gaps = [" ", " ", " ", "  ", "  ", "   ", "     ", "\t", " \t"]
  Pair {
    before: words[rng.below(words.size)],
    gap: gaps[rng.below(gaps.size)],
    after: words[rng.below(words.size)],
  }
}

fn is_amount(word: Str) -> Bool { word is "12" | "4.50-" | "$5" }

// `next` is the word after the pair on its line, if there is one.
fn Pair.may_be_two_values(self, is_free_text: Bool, next: Str) -> Bool {
  if @gap.has('\t') { return true }
  is_padding = @gap == "  " and @before is "Go." | "Eh?"
  is_price = (@before is "$" | "€" and is_amount(@after))
    or (is_amount(@before) and @after is "$" | "€" and not is_amount(next))
  not (@gap == " " or is_padding or is_price or is_free_text)
}

test "a line that fits keeps its cells, and is flagged just if one of them may be two values" {
  full = ["a phrase this long is ok"; 3].join("        ")
  layout = parse("{"A".pad_end(32)}{"B".pad_end(32)}C\n{full}").layout
  for seed in 0..5000 {
    var rng = random.new(seed)
    pairs = List.filled_by(3, _ => if rng.chance(0.6) { random_pair(edit rng) } else { none })
    cells = pairs.map(pair => pair.map(each => each.before + each.gap + each.after) else "")

    // Each cell is followed by enough tabs to reach the next column.
    padded = cells.map(cell => cell + "\t".repeat(4 - width_of(cell) / 8))
    row = layout.parse_rows(padded.join("")).rows.first() else continue
    is_doubtful = any index, cell in pairs {
      next = pairs[index + 1..].filter_map(later => later?.before).first() else ""
      cell is some(pair) and pair.may_be_two_values(index == 2 and pairs[1] is not none, next)
    }

    // A sign that's moved brings some tabs into its new cell.
    expected = with_signs_moved(pairs, padded)
    expect texts(row) == expected
    expect row.fit == if is_doubtful or expected != cells { :uncertain } else { :aligned }
  }
}

// Returns the cells, where a sign that stands apart at the end of one has gone to a later amount.
fn with_signs_moved(pairs: [Pair?], padded: [Text]) -> List<Text> {
  var cells = copy padded
  for index, cell in pairs {
    pair = cell else continue
    next = index + 1 + (pairs[index + 1..].find_where(later => later is not none) else continue)
    if pair.after is "$" | "€" and pair.gap != " " and is_amount(pairs[next]?.before else "") {
      tabs = padded[index][padded[index].trim_end().size..] + padded[index + 1..next].join("")
      cells[index] = cells[index].trim_end().trim_suffix(pair.after)
      cells[next] = pair.after + tabs + cells[next]
    }
  }

  cells.map(cell => copy cell.trim())
}

fn width_of(cell: Str) -> Int {
  (before, after) = cell.cut('\t')
  rest = after else return before.char_count()
  (before.char_count() + 1).round_up(8) + rest.char_count()
}
