// Recognizes numbers, and finds the decimal point that they may be lined up at.

pub fn looks_like_number(word: Str) -> Bool {
  for char in word.chars {
    if char is not '+' | '-' | '(' | '.' | '$' | '£' | '€' | '¥' { return char.is_digit() }
  }

  false
}

pub fn is_currency_sign(word: Str) -> Bool { word is "$" | "€" | "£" | "¥" }

fn sign_size(word: Str) -> Int {
  if word.ends_with("CR") or word.ends_with("DR") { return 2 }
  is_bracketed = word.ends_with(")") and word.has('(')
  if is_bracketed or word.ends_with("-") or word.ends_with("+") { 1 } else { 0 }
}

// An amount is a number that ends with a digit, or with a digit and a sign. Its tail is the point,
// the decimals and the sign, as far as it has them. Returns the tail's width, or none if the word
// isn't an amount.
pub fn tail_width(word: Str) -> Int? {
  if not looks_like_number(word) { return none }
  digits_end = word.size - sign_size(word)
  var at = digits_end
  while at > 0 and word[at - 1].is_digit() { at -= 1 }
  if at == digits_end { return none }
  word.size - if at > 0 and word[at - 1] == '.' { at - 1 } else { digits_end }
}
