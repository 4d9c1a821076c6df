import json
import spacetable { Layout, Level, Options, parse }

const any_texts: List<Text> = ["A  B\n1  2", "", "\u{1b}[1m"]

fn refusal(options: Options) -> Text {
  _ = parse(each(any_texts), options) catch problem { return "{problem}" }
  "accepted"
}

test "a blank label is refused" {
  blank = each("", "   ", " \t")
  options = each(
    Options { notes: [blank] },
    Options { levels: [Level { opening: blank, total: "TOTAL" }] },
    Options { levels: [Level { total: blank }] },
  )
  expect refusal(options) == "a label is blank"
}

test "a repeated label is refused, however it's spaced" {
  level = Level { total: "TOTAL" }
  again = each("TOTAL", " TOTAL  ")
  options = each(
    Options { levels: [level, Level { total: again }] },
    Options { levels: [level], notes: [again] },
    Options { levels: [Level { ..level, opening: again }] },
    Options { notes: ["TOTAL", again] },
  )
  expect refusal(options) == "the label TOTAL is given twice"
}

test "a level with neither label is refused" {
  expect refusal(Options { levels: [Level { total: "TOTAL" }, Level {}] })
    == "levels[1] has neither an opening label nor a total label"
}

test "a saved layout keeps its labels, and is refused if they're damaged" {
  options = Options { levels: [Level { total: "TOTAL" }], notes: ["END"] }
  layout = parse("A  B\n1  2", options).layout
  saved = json.encode(layout)
  expect json.decode<Layout>(saved) == layout and layout != parse("A  B\n1  2").layout

  (before, after) = each((`"END"`, `" "`), (`"END"`, `"TOTAL"`), (`"total":"TOTAL"`, ""))
  expect saved.contains(before)
  expect json.try_decode<Layout>(saved.replace(before, after)) is none
}
