// Recognizes numbers, and finds the decimal point that they may be lined up at.

pub fn looks_like_number(word: Str) -> Bool {
  for char in word.chars {
    if char is not '+' | '-' | '(' | '.' | '$' | '£' | '€' | '¥' { return char.is_digit() }
  }

  false
}

pub fn is_currency_sign(word: Str) -> Bool { word is "$" | "€" | "£" | "¥" }

fn sign_size(word: Str) -> Int {
  if word.ends_with("CR") or word.ends_with("DR") { return 2 }
  is_bracketed = word.ends_with(")") and word.has('(')
  if is_bracketed or word.ends_with("-") or word.ends_with("+") { 1 } else { 0 }
}

// An amount is a number that ends with a digit, or with a digit and a sign. Its tail is the point,
// the decimals and the sign, as far as it has them. Returns the tail's width, or none if the word
// isn't an amount.
pub fn tail_width(word: Str) -> Int? {
  if not looks_like_number(word) { return none }
  digits_end = word.size - sign_size(word)
  var at = digits_end
  while at > 0 and word[at - 1].is_digit() { at -= 1 }
  if at == digits_end { return none }
  word.size - if at > 0 and word[at - 1] == '.' { at - 1 } else { digits_end }
}

// An amount may have both a lone currency sign and a CR or DR.
pub const most_amount_words = 3

// Returns a value's words, unless it has too many to be an amount or a quantity.
fn few_words(value: Str) -> List<Str>? {
  if value.words().get(most_amount_words) is none { value.words().list() } else { none }
}

// Whether a value is one amount, with or without a lone currency sign, CR or DR.
pub fn is_just_an_amount(value: Str) -> Bool {
  words = few_words(value) else return false
  rest = words.filter(word => not is_currency_sign(word) and word is not "CR" | "DR")
  rest is [amount] and tail_width(amount) is not none
}

// Whether a value is a number and then one word, as "245 MB" and "$ 5 each" are.
pub fn is_quantity(value: Str) -> Bool {
  words = few_words(value) else return false
  match words {
    [number, _] => looks_like_number(number)
    [sign, amount, _] => is_currency_sign(sign) and tail_width(amount) is not none
    else => false
  }
}
