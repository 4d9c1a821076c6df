// Some printed tables can't be told from others, and the reader gets a few more wrong. A ceiling on
// their number would let one table go wrong while another comes right, or a rare fault double. So
// shortfalls.txt lists the seed of each, under the kind of fault.

import ../printers/table_printer { Style }

const listed: Str = embed "shortfalls.txt"
const limits_page: Str = embed "../../docs/limits.md"

// The seeds of the tables that went wrong in one way.
pub data Shortfall { name: Text, seeds: List<Int> = [] }

fn listed_seeds(name: Str) -> List<Int> {
  entry = listed.cut_text("[{name}]\n").1 else return []
  entry.cut('[').0.words().map(word => word.to_int() else panic("a seed is a number"))
}

test "docs/limits.md has the counts that are listed here" {
  gutter = each(1, 2)
  for style in Style.all {
    counts = [
      "wrong names with no long rows",
      "wrong cells with no long rows",
      "long rows change the names",
      "long rows change other rows' cells",
      "a long row is misread with no flag",
    ].map(fault => "{listed_seeds("{style.name}, gutter {gutter}: {fault}").size}")
    expect limits_page.contains("| {style.name} | {gutter} | {counts.join(" | ")} |")
  }
}

// A seed under `worse` is a step back. If one is under `better`, take it off the list, and correct
// the figures in docs/limits.md.
pub fn expect_as_listed(shortfalls: [Shortfall]) {
  var changes = List<Text>()
  for found in shortfalls {
    known = listed_seeds(found.name)
    worse = found.seeds.filter(seed => not known.has(seed))
    better = known.filter(seed => not found.seeds.has(seed))
    if found.seeds != known {
      changes.push("[{found.name}] worse: {worse}, better: {better}")
    }
  }

  expect changes == []
}
