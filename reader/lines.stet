// Splits text into lines and words, and works out where a terminal would show each word.

import unicode
import ./amounts { is_currency_sign, looks_like_number, tail_width }
import ./source {
  a_line_has_one_number, is_at_margin, is_line_at, is_visible, line_number_at, position_at,
  word_start,
}

const tab_width = 8
const byte_order_mark = "\u{feff}"
const line_endings = ascii_set("\n\r\u{c}")

// The screen positions from `start` up to but not including `end`. The left margin is 0.
pub data Span { start: Int, end: Int }

pub fn Span.overlaps(self, other: Span) -> Bool { @start < other.end and other.start < @end }

pub fn Span.width(self) -> Int { @end - @start }

pub fn Span.union(self, other: Span) -> Span {
  Span { start: min(@start, other.start), end: max(@end, other.end) }
}

// Returns the stretches that some spans cover, from left to right. Spans that touch count as one.
pub fn merge_spans(spans: [Span]) -> List<Span> {
  var merged = List<Span>()
  for span in spans.sorted_by(span => span.start) {
    if merged.last() is some(last) and span.start <= last.end {
      merged[merged.size - 1] = last.union(span)
    } else {
      merged.push(span)
    }
  }

  merged
}

// A run of visible characters. `first_byte` and `end_byte` count from the start of its line.
pub data Word { span: Span, first_byte: Int, end_byte: Int }

// A lone currency sign can be joined to the amount after it. It's then not one of the `words`, so
// it has no say in where that amount fits. `signs` has each word's sign, or is empty.
pub type Line {
  pub readonly number: Int,
  pub readonly offset: Int,  // Where the line starts in the whole text, in bytes.
  pub readonly text: Str,
  pub readonly words: List<Word>,
  pub readonly signs: List<Word?> = [],
  pub readonly follows_form_feed: Bool,
}
  claim are_in_order(@words)
    and are_whole(@words, @text)
    and are_signs_of(@signs, @words, @text)
    and cover(@words, @signs, @text, @text.size)

// A no-break space isn't a blank, since it's there to hold a value such as "1 000" together.
fn is_blank(byte: u8) -> Bool { byte == ' ' or byte == '\t' }

// `text` is one line. It's at `offset` in the whole text.
fn find_words(text: Str, whole: Str, offset: Int) -> List<Word> {
  proved require is_line_at(whole, text, offset)
  claim are_in_order(result) and are_whole(result, text) and cover(result, [], text, text.size)
  claim are_placed(result, whole, offset)

  var words = List<Word>(), at = 0, position = 0
  while at < text.size {
    invariant 0 <= at <= text.size and position >= 0
    invariant every word in words { word.end_byte <= at and word.span.end <= position }
    invariant position == position_at(whole, offset + at) and are_placed(words, whole, offset)

    // This one could be inferred, but it shows how the claim is built up.
    invariant are_in_order(words) and are_whole(words, text) and cover(words, [], text, at)

    if is_blank(text[at]) {
      position += if text[at] == '\t' { tab_width - position % tab_width } else { 1 }
      at += 1
      continue
    }

    first_byte = at
    while at < text.size and not is_blank(text[at]) {
      invariant word_start(whole, offset + at) == offset + first_byte

      at += 1
    }

    width = unicode.display_width(whole[offset + first_byte..offset + at])
    span = Span { start: position, end: position + width }
    words.push(Word { span, first_byte, end_byte: at })
    position = span.end
  }

  words
}

// A form feed ends a line too, but doesn't advance its number, so that numbers match an editor's.
pub fn split_lines(text: Str) -> List<Line> {
  claim are_lines_of(result, text)

  var lines = List<Line>(), number = 1, offset = 0, follows_form_feed = false
  while offset < text.size {
    invariant offset >= text.size or is_at_margin(text, offset)
    invariant offset >= text.size or number == line_number_at(text, offset)
    invariant every done in lines { done.is_in(text) }
    invariant every at in 0..text.size {
      if is_visible(text, at) {
        lines.count(done => done.has_byte(at)) == if at < offset { 1 } else { 0 }
      }
    }

    if text[offset..].starts_with(byte_order_mark) { offset += byte_order_mark.size }
    end = offset + (text[offset..].find_in(line_endings) else text.size - offset)
    line = text[offset..end]
    words = find_words(line, text, offset)
    proof a_line_has_one_number(text, offset, end)
    lines.push(Line { number, offset, text: line, words, follows_form_feed })

    follows_form_feed = text[end..].starts_with("\u{c}")
    if not follows_form_feed { number += 1 }
    offset = end + if text[end..].starts_with("\r\n") { 2 } else { 1 }
  }

  lines
}

pub fn borrow_all(lines: [Line]) -> List<read Line> {
  claim result.size == lines.size and every index, line in lines { result[index] == line }
  claim every at: Int {
    lines_with(result, at) == lines.count(line => line.has_byte(at))
  }

  var all = List<read Line>()
  for line in lines { all.push(line) }
  all
}

pub fn Line.text_of(self, word: Word) -> Str { @text[word.first_byte..word.end_byte] }

pub fn Line.sign_of(self, index: Int) -> Word? { try @signs.get(index) }

// Returns the sign that's joined to a word, or else the word itself.
pub fn Line.head_of(self, index: Int) -> Word { @sign_of(index) else @words[index] }

// Whether a word starts like a number, or is a dash for nil with its sign.
pub fn Line.is_number(self, index: Int) -> Bool {
  looks_like_number(@text_of(@words[index])) or @sign_of(index) is not none
}

// Returns the position of an amount's decimal point, or of where that would be.
pub fn Line.point_of(self, word: Word) -> Int? { word.span.end - try tail_width(@text_of(word)) }

// Returns the index of the first word that ends after a position, or else the number of words.
pub fn Line.first_word_past(self, position: Int) -> Int {
  @words.partition_point(word => word.span.end <= position)
}

pub fn Line.has_text_in(self, span: Span) -> Bool {
  claim result == @words.any(word => word.span.overlaps(span))

  @words.get(@first_word_past(span.start)) is some(word) and word.span.overlaps(span)
}

pub fn Line.has_text_at(self, position: Int) -> Bool {
  @has_text_in(Span { start: position, end: position + 1 })
}

// Whether a word follows another after one space, as the words of a phrase do. A tab always sets
// two words apart, even where it's only one position wide.
pub fn Line.is_tight_before(self, index: Int) -> Bool {
  0 < index < @words.size
    and @words[index].span.start == @words[index - 1].span.end + 1
    and @text[@words[index].first_byte - 1] == ' '
}

// Whether a word's sign is one space after the word before.
pub fn Line.has_tight_sign(self, index: Int) -> Bool {
  @sign_of(index) is some(sign) and sign.span.start == @words[index - 1].span.end + 1
}

pub fn Line.has_tab_before(self, index: Int) -> Bool {
  any at in @words[index - 1].end_byte..@words[index].first_byte { @text[at] == '\t' }
}

pub fn Line.has_tab_after_sign(self) -> Bool {
  claim result == not @has_only_spaces_after_signs()

  any index, entry in @signs {
    entry is some(sign) and any at in sign.end_byte..@words[index].first_byte { @text[at] == '\t' }
  }
}

// Whether a word is an amount that has no sign joined to it.
fn Line.is_amount(self, index: Int) -> Bool {
  @words.get(index) is some(word) and @point_of(word) is not none and @sign_of(index) is none
}

// Whether a word is a lone currency sign, and the next is an amount or a dash for nil.
pub fn Line.is_leading_sign(self, index: Int) -> Bool {
  is_currency_sign(@text_of(@words[index]))
    and @words.get(index + 1) is some(next)
    and @sign_of(index + 1) is none
    and (@point_of(next) is not none or @text_of(next) == "-")
}

// Most lines have no currency sign at all, which their bytes show sooner than their words do.
pub fn Line.has_leading_sign(self) -> Bool {
  (@text.has('$') or not @text.is_ascii())
    and any index in 0..@words.size { @is_leading_sign(index) }
}

// Whether a word is a leading sign that isn't one space after another word.
pub fn Line.is_clear_sign(self, index: Int) -> Bool {
  @is_leading_sign(index) and not @is_tight_before(index)
}

// Returns this line with some of its leading signs joined. `joins` is given the index of each.
pub fn Line.with_signs(self, joins: fn(Int) -> Bool) -> Line {
  from self
  claim result.is_like(self)

  var words = List<Word>(), signs = List<Word?>(), at = 0
  while at < @words.size {
    invariant 0 <= at <= @words.size and signs.size == words.size
    invariant are_in_order(words) and are_whole(words, @text) and are_signs_of(signs, words, @text)
    invariant if at == 0 { words.is_empty() } else { words.last() == @words[at - 1] }
    invariant cover(words, signs, @text, if at == 0 { 0 } else { @words[at - 1].end_byte })
    invariant every word in words { @words.has(word) }
    invariant every entry in signs {
      entry is not some(sign) or @words.has(sign) or @signs.has(entry)
    }

    is_joined = @is_leading_sign(at) and joins(at)
    signs.push(if is_joined { @words[at] } else { @sign_of(at) })
    if is_joined { at += 1 }
    words.push(@words[at])
    at += 1
  }

  Line { ..self, words, signs }
}

// Whether a word and the one before it are a lone currency sign and its amount. A sign that's
// between two amounts goes with the later one.
pub fn Line.ends_price(self, index: Int) -> Bool {
  (is_currency_sign(@text_of(@words[index - 1])) and @is_amount(index))
    or (is_currency_sign(@text_of(@words[index]))
      and @is_amount(index - 1)
      and not @is_amount(index + 1))
}

pub fn Line.spans(self) -> List<Span> { @words.map(word => word.span) }

pub fn Line.word_texts(self) -> List<Text> { @words.map(word => copy @text_of(word)) }

pub fn Line.has_words(self, texts: [Text]) -> Bool {
  @words.size == texts.size and every index, word in @words { @text_of(word) == texts[index] }
}

pub fn Line.starts_with(self, texts: [Text]) -> Bool {
  @words.size >= texts.size and every index, text in texts { @text_of(@words[index]) == text }
}

// Whether a place in a line is a space, a tab or outside the line.
pub spec fn is_gap(text: Str, at: Int) -> Bool {
  at < 0 or at >= text.size or text[at] == ' ' or text[at] == '\t'
}

pub spec fn are_in_order(words: [Word]) -> Bool {
  (every word in words { 0 <= word.span.start <= word.span.end }) and every j in 0..words.size {
    every i in 0..j {
      words[i].end_byte <= words[j].first_byte and words[i].span.end <= words[j].span.start
    }
  }
}

spec fn is_whole(word: Word, text: Str) -> Bool {
  0 <= word.first_byte < word.end_byte <= text.size
    and is_gap(text, word.first_byte - 1)
    and is_gap(text, word.end_byte)
    and every at in word.first_byte..word.end_byte { not is_gap(text, at) }
}

pub spec fn are_whole(words: [Word], text: Str) -> Bool {
  every word in words { is_whole(word, text) }
}

// Whether each sign is a lone currency sign that comes just before its word, which is an amount or
// a dash.
pub spec fn are_signs_of(signs: [Word?], words: [Word], text: Str) -> Bool {
  signs.size <= words.size and every index, entry in signs {
    if entry is some(sign) {
      word = words[index]
      is_whole(sign, text)
        and sign.end_byte <= word.first_byte
        and sign.span.start <= word.span.start
        and (every at in sign.end_byte..word.first_byte { is_gap(text, at) })
        and (every earlier in 0..index { words[earlier].end_byte <= sign.first_byte })
        and is_price(sign, word, text)
    }
  }
}

spec fn is_price(sign: Word, amount: Word, text: Str) -> Bool {
  text.slice(sign.first_byte, sign.end_byte) is some(first)
    and text.slice(amount.first_byte, amount.end_byte) is some(second)
    and is_currency_sign(first)
    and (second == "-" or tail_width(second) is not none)
}

// Whether every visible byte before `end` is in some word, or in its sign.
pub spec fn cover(words: [Word], signs: [Word?], text: Str, end: Int) -> Bool {
  every at in 0..end {
    is_gap(text, at) or any index, word in words {
      (if signs.get(index) is some(some(sign)) { sign } else { word }).first_byte
        <= at
        < word.end_byte
    }
  }
}

// Whether the words of the line at `offset` are where a terminal would show them.
pub spec fn are_placed(words: [Word], text: Str, offset: Int) -> Bool {
  every word in words { is_placed(word, text, offset) }
}

spec fn is_placed(word: Word, text: Str, offset: Int) -> Bool {
  word.span.start == position_at(text, offset + word.first_byte)
    and word.span.end == position_at(text, offset + word.end_byte)
    and is_visible(text, offset + word.first_byte)
    and is_visible(text, offset + word.end_byte - 1)
}

pub spec fn Line.is_clear_of(self, span: Span) -> Bool {
  every word in @words { not word.span.overlaps(span) }
}

pub spec fn Line.has_only_spaces_after_signs(self) -> Bool {
  every index, entry in @signs {
    entry is not some(sign)
      or every at in sign.end_byte..@words[index].first_byte { @text[at] == ' ' }
  }
}

// Whether a tab comes between a word and the one before it, or more spaces than any padding has.
// Spaces don't count beside a lone currency sign, or in free text.
pub spec fn Line.is_far_before(self, index: Int, is_free_text: Bool) -> Bool {
  before = @words[index - 1]
  word = @words[index]
  has_sign = is_currency_sign(@text_of(before)) or is_currency_sign(@text_of(word))
  is_one_space = word.span.start == before.span.end + 1 and @text[word.first_byte - 1] == ' '
  (not is_one_space and any at in before.end_byte..word.first_byte { @text[at] == '\t' })
    or (@head_of(index).span.start - before.span.end > 3 and not has_sign and not is_free_text)
}

// `at` counts from the start of the whole text.
pub spec fn Line.has_byte(self, at: Int) -> Bool { @offset <= at < @offset + @text.size }

// Whether this is a line of the text, with the right number and its words in the right places.
pub spec fn Line.is_in(self, text: Str) -> Bool {
  is_line_at(text, @text, @offset)
    and (every at in @offset..=@offset + @text.size { line_number_at(text, at) == @number })
    and are_placed(@words, text, @offset)
    and every entry in @signs { entry is not some(sign) or is_placed(sign, text, @offset) }
}

// Whether this is the same line as another, but for which of its signs are joined.
pub spec fn Line.is_like(self, other: Line) -> Bool {
  @offset == other.offset and @text.size == other.text.size and every text: Str {
    if other.is_in(text) { @is_in(text) }
  }
}

pub spec fn lines_with(lines: [read Line], at: Int) -> Int {
  lines.count(line => line.has_byte(at))
}

// Whether these are lines of the text, and each visible byte is in just one of them.
pub spec fn are_lines_of(lines: [Line], text: Str) -> Bool {
  (every line in lines { line.is_in(text) }) and every at in 0..text.size {
    if is_visible(text, at) { lines.count(line => line.has_byte(at)) == 1 }
  }
}
