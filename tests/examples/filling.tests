import spacetable { Level, Options, Span, Table, parse }
import ../helpers { expect_damage_is_refused, refusal, reloaded, show }
import ../samples { by_fund, with_totals }

const invoices = """
  CUST  NAME               INVOICE    AMOUNT  NOTE
  1001  Baker and Sons     A10021   1,204.50  late
                           A10022     310.00
  1002  Northern Hardware  A10023      99.00
        and tools
                           A10024       1.00
                           A10025      40.00  paid
  """

const by_customer = Options { fill_down: ["CUST", "NAME"] }

// Writes out each row's line and its values in some columns, with a ^ after one that was filled.
fn values(table: Table, names: [Text]) -> List<Text> {
  table.rows.map(row => {
    texts = names.map(name => {
      "{row.get(name) else panic("there's no {name}")}{if row.is_filled(name) { "^" } else { "" }}"
    })

    "{row.line} {texts.join("|")}{if row.fit == :aligned { "" } else { " ({row.fit.name})" }}"
  })
}

fn places(table: Table, row: Int, name: Str) -> List<(Int, Span)> {
  cell = table.rows[row].cell(name) else panic("there's no {name}")
  cell.pieces.map(piece => (piece.line, piece.span))
}

test "a blank takes the whole value above it, and says where that's printed" {
  table = parse(invoices, by_customer)
  expect values(table, ["CUST", "NAME", "NOTE"]) == [
    "2 1001|Baker and Sons|late",
    "3 1001^|Baker and Sons^|",
    "4 1002|Northern Hardware and tools|",
    "6 1002^|Northern Hardware and tools^|",
    "7 1002^|Northern Hardware and tools^|paid",
  ]
  expect places(table, 1, "CUST") == [(2, Span { start: 0, end: 4 })]
  expect places(table, each(3, 4), "NAME").map(place => place.0) == [4, 5]
  expect table.rows.map(row => row.filled.size) == [0, 5, 0, 5, 5]
  expect table.rows[1].get("TOWN") is none and not table.rows[1].is_filled("TOWN")
}

test "a row's own cells have only what's printed" {
  expect show(parse(invoices, by_customer)) == show(parse(invoices))
  expect values(parse(invoices), ["CUST", "NAME"])[1] == "3 |"
}

const shops = """
  REGION  TOWN     SHOP    QTY
  North   Leeds    Baker     4
                   Diaz     12
          York     Evans     7
  South            Fox       1
                   Gray      2
  -       Dover    Hill      3
                   Ito       5
  """

test "nothing is filled to the right of a printed value, in whatever order the names come" {
  fill_down = each("TOWN REGION", "REGION TOWN", "TOWN REGION TOWN").words().map(name => copy name)
  expect values(parse(shops, Options { fill_down }), ["REGION", "TOWN"]) == [
    "2 North|Leeds",
    "3 North^|Leeds^",
    "4 North^|York",
    "5 South|",
    "6 South^|",
    "7 -|Dover",
    "8 -^|Dover^",
  ]
}

test "a value in a column that isn't filled stops nothing" {
  expect values(parse(shops, Options { fill_down: ["TOWN"] }), ["REGION", "TOWN"])[3..5]
    == ["5 South|York^", "6 |York^"]
}

test "a saved layout fills across a blank line, but not from one call to the next" {
  layout = reloaded(parse(invoices, by_customer).layout)
  text = """
                             A10026       5.00
    1003  Diaz               A10027      15.25

                             A10028       8.00
    """
  table = layout.parse_rows(text)
  expect values(table, ["CUST", "NAME"]) == ["1 |", "2 1003|Diaz", "4 1003^|Diaz^"]
  expect places(table, 2, each("CUST", "NAME")).map(place => place.0) == [2]
  expect layout.parse_rows(text) == table
  expect layout.parse(invoices) == parse(invoices, by_customer)
}

test "filling goes on when the headings move" {
  text = """
    HOST  PORT  STATE
    web     80  open
           443  open
    HOST       PORT  STATE
               8080  closed
    database   5432  open
               5433  closed
    """
  expect values(parse(text, Options { fill_down: ["HOST"] }), ["HOST"])
    == ["2 web", "3 web^", "5 web^", "6 database", "7 database^"]
}

test "filling goes on across a note and a page break, and stops at a total or a new group" {
  text = """
    CUST  INVOICE    AMOUNT
    REGION: NORTH
    1001  A10021      10.00
    CARRIED FORWARD   10.00
    \u{c}CUST  INVOICE    AMOUNT
    REGION: NORTH (continued)
          A10022       2.50
    TOTAL             12.50
          A10023       4.00
    1002  A10024       6.00
    REGION: SOUTH
          A10025       7.00
    """
  levels = [Level { opening: "REGION:", total: "TOTAL" }]
  table = parse(text, Options { levels, notes: ["CARRIED FORWARD"], fill_down: ["CUST"] })
  expect values(table, ["CUST"]) == ["3 1001", "7 1001^", "9 ", "10 1002", "12 "]
  expect table.totals.map(total => total.figures.map(figure => figure.check)) == [[:agrees]]
}

test "only a total or a new group stops it, at any level and even with no line number of its own" {
  (between, value) = each(
    ("", "a"),
    ("--------", "a"),
    ("\nPage 2\n", "a"),
    ("FUND 1\nACCOUNT 2", "a"),
    ("ACCOUNT 2 (continued)", "a"),
    ("ACCOUNT 3 (continued)", ""),
    ("ACCOUNT 3\nACCOUNT 2", ""),
    ("FUND 3", ""),
    ("TOTAL", ""),
    ("TOTAL FUND", ""),
  )
  ending = each("\n", "\u{c}")
  text = "REF  QTY\nFUND 1\nACCOUNT 2\na      1{ending}{between}{ending}       2\n       3"
  table = parse(text, Options { ..by_fund, heading_line: 1, fill_down: ["REF"] })
  expect table.rows.map(row => "{row.get("REF") else "?"}") == ["a", value, value]
}

test "a filled amount isn't added to a total" {
  text = "ITEM   FEE\nNuts     5\nPins\nTOTAL    5"
  table = parse(text, Options { ..with_totals, fill_down: ["FEE"] })
  expect values(table, ["FEE"]) == ["2 5", "3 5^"] and table.totals[0].figures[0].check == :agrees
}

test "a value from an uncertain row flags the rows that take it" {
  text = "NAME         QTY\nAnn Lee        1\nBo    Ray      2\n               3"
  expect values(parse(text, Options { fill_down: ["NAME"] }), ["NAME"])
    == ["2 Ann Lee", "3 Bo    Ray (uncertain)", "4 Bo    Ray^ (uncertain)"]
}

test "so it does further down, but a sound value that's taken past such a row flags nothing" {
  text = """
    CUST  NAME            MEMO           AMOUNT
    1001  Baker and Sons  Rent for yard   10.00
                          Fee     late    20.00
                          Light            1.00
    1002  Diaz     Ltd    Water            2.00
                          Stamps           5.00
                          Power            6.00
    1003  Evans           Rent             7.00
                          Light            8.00
    """
  expect values(parse(text, by_customer), ["CUST"]) == [
    "2 1001",
    "3 1001^ (uncertain)",
    "4 1001^",
    "5 1002 (uncertain)",
    "6 1002^ (uncertain)",
    "7 1002^ (uncertain)",
    "8 1003",
    "9 1003^",
  ]
  expect parse(text).rows.filter(row => row.fit != :aligned).map(row => row.line) == [3, 5]
}

test "a first column with no heading can be filled" {
  text = "        USED  FREE\nMem:      12     4\n           7     9"
  expect values(parse(text, Options { fill_down: [""] }), [""]) == ["2 Mem:", "3 Mem:^"]
}

test "a name that the table doesn't have is refused" {
  expect parse(invoices, Options { fill_down: ["CUSTOMER"] }) fails :no_such_column("CUSTOMER")
  expect parse(invoices, Options { fill_down: ["NAME", "cust"] }) fails :no_such_column("cust")
  expect parse(invoices, Options { fill_down: [""] }) fails :no_such_column("")
}

test "a fault in the text is refused first, then a name for wrapping, and then one to fill" {
  text = "ITEM  QTY\nBolt    4"
  options = Options { wrapping: :when_blank("Qty"), fill_down: ["Item"] }
  expect refusal(text, options) == "the table has no column named Qty"
  expect refusal(text, Options { ..options, wrapping: :infer })
    == "the table has no column named Item"
  expect refusal("{text}\n\u{1b}[0m", options)
    == "line 3 has a terminal escape code, so turn off colors and links"
  expect refusal("", options) == "the table's headings weren't found"
}

test "a saved layout keeps the names, which are checked as it's loaded" {
  layout = parse(invoices, by_customer).layout
  expect reloaded(layout) == layout and layout != parse(invoices).layout
  expect_damage_is_refused(layout, `["CUST","NAME"]`, `["CUST","TOWN"]`)
}
