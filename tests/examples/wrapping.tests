import spacetable { Options, Table, Wrapping, parse }
import ../helpers { show, texts }

const tickets = """
  ID  SUMMARY             OWNER    HOURS
   1  Printer jams when   Ann Lee      2
      the tray is full
   2  Replace the badge   Robert      10
      reader at the side  Smith
      door
   3  Done                Al           1
  """

test "text that wraps is joined to its row" {
  expect show(parse(tickets)) == """
    ID|SUMMARY|OWNER|HOURS
    1|Printer jams when the tray is full|Ann Lee|2
    2|Replace the badge reader at the side door|Robert Smith|10
    3|Done|Al|1
    """
}

test "a wrapped cell has a piece for each line" {
  row = parse(tickets).rows[1]
  expect row.line == 4 and row.cells[1].pieces.map(piece => piece.line) == [4, 5, 6]
  expect row.cells[2].pieces.map(piece => tickets[piece.first_byte..piece.end_byte]).join("/")
    == "Robert/Smith"
}

test "df puts the rest of a row under a long name" {
  text = """
    Filesystem           1K-blocks      Used Use% Mounted on
    /dev/mapper/VolGroup00-LogVol00
                          18156292   3211808  19% /
    /dev/sda1               101086     12644  14% /boot/efi
    """
  expect show(parse(text)) == """
    Filesystem|1K-blocks|Used|Use%|Mounted on
    /dev/mapper/VolGroup00-LogVol00|18156292|3211808|19%|/ (overflowed)
    /dev/sda1|101086|12644|14%|/boot/efi
    """
}

test "a line with numbers of its own is a row, even if its first cell is empty" {
  text = """
    REGION  CITY       SALES
    West    San Jose      12
            Las Vegas      7
    """
  expect parse(text).rows.size == 2
}

test "a column of single words doesn't wrap, unless a list breaks off" {
  expect show(parse("ID  CITY\n1   Rome\n    Oslo")) == "ID|CITY\n1|Rome\n|Oslo"
  expect show(parse("ID  CITY\n1   Rome,\n    Oslo")) == "ID|CITY\n1|Rome, Oslo"
}

test "a lone word wraps after a hyphen, or if it starts a sentence" {
  expect show(parse("ID  NOTE\n1   over-\n    due")) == "ID|NOTE\n1|over- due"
  expect show(parse("ID  NOTE\n1   Paid\n    late")) == "ID|NOTE\n1|Paid late"
}

test "prose with no sign of wrapping starts a row" {
  expect show(parse("TEAM  MEMBER\nred   Al Lee\n      Bo Ray\nblue  Christina Oakley"))
    == "TEAM|MEMBER\nred|Al Lee\n|Bo Ray\nblue|Christina Oakley"
}

test "a short name by itself doesn't claim the row under it" {
  text = "REGION     CITY  SALES\nWest\n           Reno     12"
  expect show(parse(text)) == "REGION|CITY|SALES\nWest||\n|Reno|12"
}

test "a name that only fills its column doesn't claim the row under it without a flag" {
  expect show(parse("REGION CITY\nWest   Reno\nIsland\n       Hilo"))
    == "REGION|CITY\nWest|Reno\nIsland|Hilo (uncertain)"
}

test "two values with a wide gap aren't taken for one long name, as in df" {
  layout = parse("NAME      SIZE  USED\nroot        10     5").layout
  expect layout.parse_rows("boot  a\n            20     7").rows[0].fit == :uncertain
}

test "a long name over a cell that the next line leaves empty is flagged" {
  layout = parse("NAME      SIZE  USED\nroot        10     5").layout
  expect show(layout.parse_rows("boot-volume-20\n                   7"))
    == "NAME|SIZE|USED\nboot-volume-20||7 (uncertain)"
}

test "a blank line ends a row" {
  expect parse("ID  NOTE\n1   Call the\n\n    bank").rows.size == 2
}

const teams = "TEAM  MEMBER\nred   Ann Lee\n      Bob Ray"

test "a join that rests on one sign is flagged, and the caller can settle it" {
  expect show(parse(teams)) == "TEAM|MEMBER\nred|Ann Lee Bob Ray (uncertain)"
  expect show(parse(teams, Options { wrapping: :one_line_rows }))
    == "TEAM|MEMBER\nred|Ann Lee\n|Bob Ray"
  expect show(parse(teams, Options { wrapping: :when_blank("TEAM") }))
    == "TEAM|MEMBER\nred|Ann Lee Bob Ray"
}

test "the first column can wrap, if another column marks each row" {
  text = "ITEM        QTY\nLarge blue    2\nwidget\nNut           5"
  expect show(parse(text, Options { wrapping: :when_blank("QTY") }))
    == "ITEM|QTY\nLarge blue widget|2\nNut|5"
  expect parse(text, Options { wrapping: :when_blank("Qty") }) fails :no_such_column("Qty")
}

const chores = """
  NAME       NOTE        QTY
  Ann Lee    Buy milk      1
  Bob Ray    Call home     2
  Bartholomew Smith Pay the 3
             rent today
  Cy Young   Fix door      4
  """

fn flagged_lines(table: Table) -> List<Int> {
  table.rows.filter(row => row.fit != :aligned).map(row => row.line)
}

test "what may be the end of a wrapped cell is flagged, if the line above is uncertain" {
  table = parse(chores)
  expect table.rows.map(row => row.fit) == [:aligned, :aligned, :uncertain, :uncertain, :aligned]
  expect texts(table.rows[3]) == ["", "rent today", ""]

  unwrapped = parse(chores, Options { wrapping: :one_line_rows })
  expect flagged_lines(unwrapped) == [4] and unwrapped.rows.map(texts) == table.rows.map(texts)
}

test "it isn't flagged if it has a first cell or a number" {
  line = each("Al         rent today", "           rent today    5")
  expect flagged_lines(parse(chores.replace("           rent today", line))) == [4]
}

test "that flag doesn't spread to later rows" {
  expect flagged_lines(parse(chores.replace("rent today", "Rent\n           Mop"))) == [4, 5]
}

fn chores_broken_by(line: Str) -> Table { parse(chores.replace("the 3\n", "the 3\n{line}\n")) }

test "that flag crosses a page break, even if the headings move" {
  heading = each("NAME       NOTE        QTY", " NAME      NOTE        QTY")
  expect flagged_lines(chores_broken_by("\n{heading}")) == [4, 7]
}

test "that flag doesn't cross a blank line or a rule" {
  expect flagged_lines(chores_broken_by(each("", "-----"))) == [4]
}

test "a line with an amount under an amount is a row, whatever else the column holds" {
  (first, second, last) = each(
    ("120.00", "245.50", " 12.50 CR"),
    ("120.00", "245.50", "no fee"),
    ("120.00", "no fee", " 12.50"),
    ("120 MB", "245 MB", " 12 kB"),
  )
  text = """
    CUST  ITEM        AMOUNT     NOTE
    1001  Hex bolt    {first}     late
          Wing nut    {second}
    1002  Washer      {last}
    """
  expect show(parse(text)) == """
    CUST|ITEM|AMOUNT|NOTE
    1001|Hex bolt|{first}|late
    |Wing nut|{second}|
    1002|Washer|{last.trim()}|
    """
}

test "amounts with their signs after them are rows too, and can be filled" {
  text = """
    CUST  NAME              AMOUNT
    1001  Baker and Sons  120.00 €
                          245.50 €
                           31.00 €
    1002  Diaz             12.50 €
    """
  rows = parse(text, Options { fill_down: ["CUST", "NAME"] }).rows
  expect rows.map(row => row.cells[2].text) == ["120.00 €", "245.50 €", "31.00 €", "12.50 €"]
  expect rows.map(row => row.get("NAME") == "Baker and Sons") == [true, true, true, false]
  expect rows.all(row => row.fit == :aligned)
}

test "a long wrapped line doesn't bring the next row's amount into its own row" {
  layout = parse("REF  MEMO           AMOUNT\nA1   Rent for yard   10.00").layout
  text = """
    A1   Rent for yard   10.00
         and-the-old-shed
                         20.00
    """
  expect layout.parse_rows(text).rows.map(row => row.cells[2].text) == ["10.00", "20.00"]
}

test "an amount under words may be their wrapped end, and they may go on below it" {
  text = """
    REF  MEMO             AMOUNT
    A1   Paid on invoice   10.00
         10021
    A2   Rent for yard     20.00
    """
  expect show(parse(text))
    == "REF|MEMO|AMOUNT\nA1|Paid on invoice 10021|10.00\nA2|Rent for yard|20.00"
  expect parse(text.replace("10021", "10021\n     in full")).rows[0].get("MEMO")
    == "Paid on invoice 10021 in full"
}

test "a caller can ask whether a table lacks the column that wrapping goes by" {
  columns = parse(tickets).layout.columns
  expect Wrapping.when_blank("Hours").unknown_name(columns) == "Hours"
  expect each(Wrapping.when_blank("HOURS"), Wrapping.infer).unknown_name(columns) is none
}
