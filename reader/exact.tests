fn plain(text: Str) -> Text? { Exact.read(text)?.plain_text() }

fn sum(a: Str, b: Str) -> Text? { (try Exact.read(a)).plus(try Exact.read(b))?.plain_text() }

expect plain(each("", "-", "$   -", "- €", "0", "(0)", "000")) == "0"
expect plain(each("1,204.50", "1204.50DR", "+1204.50", "1204.50+", "£1,204.50")) == "1204.50"
expect plain(each("(.5)", "0.5CR", "-.5", ".5-", "(-.5)", "-.5CR", "-.5DR")) == "-0.5"
expect plain(each("$(7)", "($7)", "-¥7", "¥-7", "$     (7)", "7- €")) == "-7"

expect plain("999,999,999,999,999,999.000000000000000001")
  == "999999999999999999.000000000000000001"

expect plain(each("1,20", "1,2345", "1234,567", ",123", "1,,234", "1,.5", "1.234,567")) is none
expect plain(each("n/a", "--", "$", "$-", ".", "7.", "80%", "1.2.3", "10:45", "1-2", "1e3")) is none
expect plain(each("(7", "7)", "((7))", "--7", "+-7", "7--", "7cr", "7 CR", "- 7", "1 000")) is none
expect plain(each("$$7", "$-$7", "$ $7", "$ 7 €", "7€", "$ €")) is none
expect plain(each("1000000000000000000", ".0000000000000000001")) is none

expect sum("0.1", "0.20") == "0.30"
expect sum("$5", each("(7)", "$ 7CR")) == "-2"
expect sum("$5", each("€5", "5 £", "¥ -")) is none
