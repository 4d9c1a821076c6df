// Reads the exact value of a cell or a figure, and adds such values up.

import ./amounts { is_currency_sign }

// An amount may have this many digits on each side of its point.
const places = 18
const one = 1_000_000_000_000_000_000

const leading_marks = ascii_set("(+-")

// `units` counts in the last of those places. `decimals` is how many of them were printed.
pub data Exact { units: i128 = 0, decimals: Int = 0, currency: Char? = none }

fn read_digits(digits: Str) -> Int? {
  if digits.size > places or not digits.bytes.all(byte => byte.is_digit()) { return none }
  if digits.is_empty() { 0 } else { digits.to_int() }
}

fn read_whole(digits: Str) -> Int? {
  if not digits.has(',') { return read_digits(digits) }
  is_in_threes = digits[0] != ','
    and every at in 0..digits.size { (digits[at] == ',') == ((digits.size - at) % 4 == 0) }
  if is_in_threes { read_digits(digits.replace(",", "")) } else { none }
}

fn read_word(word: Str) -> Exact? {
  if word == "-" { return Exact {} }
  end = 1 + try word.bytes.find_last_where(byte => byte.is_digit())
  start = try word.bytes.find_where(byte => byte.is_digit() or byte == '.')
  before = word[..start]
  after = word[end..]

  sign = before.trim_chars(leading_marks)
  has_known_marks = (sign.is_empty() or is_currency_sign(sign))
    and after is "" | "CR" | "DR" | "-" | "+" | ")"
    and before.count("(") == after.count(")")
    and before.count("-") + before.count("+") <= 1
  if not has_known_marks { return none }

  (whole, after_point) = word[start..end].cut('.')
  fraction = after_point else ""
  size =
    i128(try read_whole(whole)) * one + (try read_digits(fraction)) * 10.pow(places - fraction.size)
  is_negative = before.has('-') or after is "CR" | "-" | ")"
  Exact {
    units: if is_negative { -size } else { size },
    decimals: fraction.size,
    currency: sign.chars.first(),
  }
}

fn read_with_sign(word: Str, sign: Str) -> Exact? {
  amount = try read_word(word)
  if amount.currency is none { Exact { ..amount, currency: sign.chars.first() } } else { none }
}

// Returns none unless the text is empty, or is an amount or a dash with at most one currency sign.
pub fn Exact.read(text: Str) -> Exact? {
  match text.words().list() {
    [] => Exact {}
    [word] => read_word(word)
    [sign, word] if is_currency_sign(sign) => read_with_sign(word, sign)
    [word, sign] if is_currency_sign(sign) => read_with_sign(word, sign)
    else => none
  }
}

// A value with no currency sign goes with any other.
pub fn Exact.clashes_with(self, other: Exact) -> Bool {
  @currency is not none and other.currency is not none and @currency != other.currency
}

// Returns none if the currencies clash, or the sum is too large to hold.
pub fn Exact.plus(self, other: Exact) -> Exact? {
  if @clashes_with(other) { return none }
  Exact {
    units: try @units.checked_add(other.units),
    decimals: max(@decimals, other.decimals),
    currency: @currency else other.currency,
  }
}

// Writes the value with no commas or currency sign, as in "-1204.50".
pub fn Exact.plain_text(self) -> Text {
  digits = @units.text().trim_prefix("-").pad_start(places + 1, '0')
  point = digits.size - places
  minus = if @units < 0 { "-" } else { "" }
  fraction = if @decimals == 0 { "" } else { ".{digits[point..point + @decimals]}" }
  "{minus}{digits[..point]}{fraction}"
}
