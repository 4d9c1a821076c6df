import json
import spacetable { Layout, Options, parse }

const invoices = """
  CUST  NAME               INVOICE    AMOUNT  NOTE
  1001  Baker and Sons     A10021   1,204.50  late
                           A10022     310.00
  1002  Northern Hardware  A10023      99.00
        and tools
                           A10024       1.00
                           A10025      40.00  paid
  """

const by_customer = Options { fill_down: ["CUST", "NAME"] }

test "a name that the table doesn't have is refused" {
  expect parse(invoices, Options { fill_down: ["CUSTOMER"] }) fails :no_such_column("CUSTOMER")
  expect parse(invoices, Options { fill_down: ["NAME", "cust"] }) fails :no_such_column("cust")
  expect parse(invoices, Options { fill_down: [""] }) fails :no_such_column("")
}

test "a saved layout keeps the names, which are checked as it's loaded" {
  layout = parse(invoices, by_customer).layout
  saved = json.encode(layout)
  expect json.decode<Layout>(saved) == layout and layout != parse(invoices).layout
  expect json.try_decode<Layout>(saved.replace(`["CUST","NAME"]`, `["CUST","TOWN"]`)) is none
}

test "a layout that was saved before there was filling has no columns to fill" {
  saved = `{"columns":[{"name":"ITEM","heading":{"start":0,"end":4},"extent":{"start":0,"end":4},`
    + `"alignment":"left","edge":0,"content":"words","slots":[],"signs":[]}],`
    + `"heading":{"lines":[[{"text":"ITEM","column":0}]]},`
    + `"wrapping":"infer","labels":{"levels":[],"notes":[]}}`
  expect json.decode<Layout>(saved) == parse("ITEM\nnut").layout
}
