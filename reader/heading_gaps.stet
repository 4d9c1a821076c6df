// Decides which gaps in a heading lie between two columns, as in "PID TTY" but not "Mounted on".

import ./amounts { looks_like_number }
import ./edges { Edges, count_edges }
import ./lines { Line, Span }

// What the rows say about the gap between two words of a heading.
type Verdict = wide | apart | together | unsure

// Counts the lines that bear on a gap of one space.
type Evidence {
  crossing: Int = 0,  // A word runs across the gap.
  left: Int = 0,      // A word stops short of the gap, under the heading's word before it.
  right: Int = 0,     // A word starts past the gap, under the heading's word after it.
  both: Int = 0,      // The line counts for both the left and the right.
  spanning: Int = 0,  // A sign is before the gap, and its amount is past it.
  padded: Int = 0,    // Padding shows that the two sides aren't one phrase.
  numbered: Int = 0,  // The word before the gap has a digit, as an id or a time does.
}

// Returns the sign of the first amount that's under a heading's word or past it. The amount has to
// end by `limit`, or else it's in a later column than the word.
fn sign_from(word: Span, limit: Int, line: Line) -> Span? {
  next = line.first_word_past(word.start)
  sign = try line.sign_of(next)
  if line.words[next].span.end <= limit { sign.span } else { none }
}

// Returns for each word the start of the next one that's surely in another column.
fn limits_of(words: [Span]) -> List<Int> {
  var limits = List.filled(words.size, Int.max_value())
  for index in reverse 1..words.size {
    is_wide = words[index].start > words[index - 1].end + 1
    limits[index - 1] = if is_wide { words[index].start } else { limits[index] }
  }

  limits
}

// A sign counts towards the word on the right, where it starts a value. It doesn't count towards
// the one on the left, or a sign under "UNIT" would split "UNIT PRICE".
fn gather_evidence(left: Span, right: Span, limit: Int, lines: [read Line]) -> Evidence {
  var evidence = Evidence {}
  for line in lines {
    if line.has_text_at(left.end) {
      evidence.crossing += 1
      continue
    }

    has_left = line.has_text_in(left)
    if has_left { evidence.left += 1 }
    sign = sign_from(right, limit, line)
    if sign is some(span) and span.start < right.start { evidence.spanning += 1 }
    if not line.has_text_in(right) and sign?.overlaps(right) != true { continue }
    evidence.right += 1
    if has_left { evidence.both += 1 }

    next = line.first_word_past(right.start)
    if not line.is_tight_before(next) {
      evidence.padded += 1
      continue
    }

    // A number that's padded so as to end where its heading ends is a value by itself.
    before = line.words[next - 1]
    is_padded = before.span.start != left.start and not line.is_tight_before(next - 1)
    if is_padded and looks_like_number(line.text_of(before)) { evidence.padded += 1 }
    if line.text_of(before).bytes.any(byte => byte.is_digit()) { evidence.numbered += 1 }
  }

  evidence
}

// A few crossings are overflow, and more of them show that the values span both words. It takes
// fewer to show that if nothing else sets the two sides apart.
fn Evidence.verdict(self) -> Verdict {
  separate = min(@left, @right)

  // A sign and its amount are like one word, unless some line has a value on each side.
  crossing = @crossing + if @both == 0 { @spanning } else { 0 }
  if @padded > 0 {
    return if 2 * separate >= crossing { :apart } else { :together }
  }

  if separate <= 3 * crossing { return :together }
  if @numbered == @right { :apart } else { :unsure }
}

// Judges the gaps on each side of some words that have nothing under them, given the words one
// space away. A heading can stick out past its values only on the side where they don't line up.
// Amounts may have room for longer tails than they show, so a heading can stick out past those too.
fn judge_bare_words(before: Edges?, after: Edges?) -> (Verdict, Verdict) {
  can_follow = before is some(edges) and (not edges.only_ends() or edges.has_loose_tails())
  can_lead = after is some(edges) and not edges.only_starts()
  rather_leads = after is some(next)
    and next.only_ends()
    and not (before is some(previous) and previous.only_starts())

  if can_follow and not rather_leads {
    (:together, :apart)
  } else if can_lead {
    (:apart, :together)
  } else if before is none and after is some(edges) and edges.has_loose_tails() {
    (:apart, :unsure)
  } else {
    (:apart, :apart)
  }
}

// Overflow can push every line away from the heading, as it does in vmstat. Two words still name
// two columns if each line has a word for each of the heading's, and has whole numbers for these.
fn counts_out_apart(index: Int, word_count: Int, lines: [read Line]) -> Bool {
  not lines.is_empty() and lines.all(line => {
    line.words.size == word_count
      and line.words[index - 1..=index].all(
        word => line.text_of(word).bytes.all(byte => byte.is_digit())
      )
  })
}

// Returns a verdict on the gap before each word. The first is `wide`.
fn judge_gaps(words: [Span], lines: [read Line]) -> List<Verdict> {
  edges = count_edges(words, lines)
  limits = limits_of(words)

  // A word isn't bare if it's over a sign, or over the spaces between that and its amount.
  is_bare = List.filled_by(words.size, at => {
    edges[at].filled == 0
      and not lines.any(
        line => sign_from(words[at], limits[at], line) is some(sign) and sign.start < words[at].end
      )
  })

  var verdicts = List.filled_by(words.size, index => {
    if index == 0 or words[index].start > words[index - 1].end + 1 { return Verdict.wide }
    if is_bare[index - 1] or is_bare[index] { return Verdict.together }
    gather_evidence(words[index - 1], words[index], limits[index], lines).verdict()
  })

  var end = 0
  while end < words.size {
    first = end
    end += 1
    if not is_bare[first] { continue }
    while end < words.size and is_bare[end] and verdicts[end] != :wide { end += 1 }

    before = if verdicts[first] != :wide { edges[first - 1] } else { none }
    after = if end < words.size and verdicts[end] != :wide { edges[end] } else { none }
    (opening, closing) = judge_bare_words(before, after)
    if before is not none { verdicts[first] = opening }
    if after is not none { verdicts[end] = closing }
  }

  for index in 1..words.size {
    if verdicts[index] != :wide and counts_out_apart(index, words.size, lines) {
      verdicts[index] = :apart
    }
  }

  verdicts
}

// Returns the column of each word, counting from 0. The words have to run from left to right.
pub fn columns_by_values(words: [Span], lines: [read Line]) -> List<Int> {
  verdicts = judge_gaps(words, lines)

  // "Full Name" over "John Smith" could be one column or two. It's one if the table keeps its other
  // columns further apart than that.
  is_roomy = verdicts.count(verdict => verdict == :wide) > 1 and not verdicts.has(:apart)

  var column = -1
  verdicts.map(verdict => {
    starts_column = match verdict {
      :wide | :apart => true
      :together => false
      :unsure => not is_roomy
    }

    if starts_column { column += 1 }
    column
  })
}

// Returns the column of each word, if the underline has one stroke for each column. It doesn't if
// it's unbroken, or if some word has no stroke to itself.
pub fn columns_by_underline(words: [Span], strokes: [Span]) -> List<Int>? {
  if strokes.size < 2 { return none }
  var columns = List<Int>(), previous = -1, column = -1
  for word in words {
    stroke = strokes.partition_point(each => each.end <= word.start)
    if not (try strokes.get(stroke)).overlaps(word) { return none }
    if strokes.get(stroke + 1) is some(next) and next.overlaps(word) { return none }
    if stroke != previous { column += 1 }
    previous = stroke
    columns.push(column)
  }

  columns
}
