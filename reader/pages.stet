// Separates a table's rows from what's printed around them: titles, headings, rules, page numbers
// and labelled lines.

import ./cells { looks_like_full_row, read_line }
import ./groups { Outline }
import ./heading_lines { HeadingLines, HeadingPlace }
import ./labels { Labels, Meaning, Tag }
import ./lines { Line, are_lines_of, lines_with }
import ./signs { Signs }
import ./source { is_line_at, is_visible, line_number_at }

pub type SkipReason = title | heading | rule | page_number | group | total | note

// A line that isn't blank, and isn't part of any row.
pub data SkippedLine { line: Int, reason: SkipReason, text: Text }

pub data Skip { line: read Line, reason: SkipReason }

// A suspect is placed like a title or a page number, but is under a heading. It takes the columns
// to tell whether it's really a row.
type Role = blank | body | suspect(SkipReason) | skipped(SkipReason)

// Other lines are read as if the labelled ones were blank.
fn Role.acts_as_blank(self) -> Bool { self is :blank | :skipped(:group | :total | :note) }

table reason_for(meaning: Meaning) -> SkipReason {
  :opening(_) => :group
  :total(_)   => :total
  :note       => :note
}

// `worded` has the indexes of the lines that aren't blank, rules or labelled, and `starts` says
// where among those the heading is printed. `tags` has the labelled lines, keyed by their indexes.
pub data Survey { worded: List<Int>, starts: List<Int>, tags: Map<Int, Tag>, outline: Outline }

// A run of pages whose headings are all in the same place. A row can't wrap from one of its blocks
// to the next, since a blank line, a rule or a labelled line lies between them. Only the first
// section may have no heading. The blocks include the `suspects`, which are keyed by their offsets.
pub data Section {
  heading: HeadingLines?,
  blocks: List<List<read Line>> = [],
  suspects: Map<Int, SkipReason> = Map(),
  follows_boundary: Bool = false,  // Whether a total or a new group is just before its first block.
  placement: Int = 0,  // Its index among the placements, once `find_placements` has set it.
}

pub data Pages { sections: List<Section>, skips: List<Skip> }

// Dashes also stand for missing values, so a rule needs a stroke that's longer than those.
fn is_drawn(line: Line, shortest_stroke: Int) -> Bool {
  line.text.chars.all(char => char is ' ' | '\t' | '-' | '=' | '_' | '+' | '─' | '━' | '═')
    and line.words.any(word => word.span.width() >= shortest_stroke)
}

fn first_role(line: Line) -> Role {
  if line.words.is_empty() { :blank } else if is_drawn(line, 3) { :skipped(:rule) } else { :body }
}

// Returns the indexes of the lines that are neither blank nor rules.
pub fn worded_lines(lines: [Line]) -> List<Int> {
  List.filled_by(lines.size, index => index).filter(index => first_role(lines[index]) == :body)
}

// Returns where each printing of the heading starts in `worded`, however its words are spaced.
fn find_headings(lines: [Line], worded: [Int], heading: [List<Text>]) -> List<Int> {
  var found = List<Int>(), at = 0
  while at + heading.size <= worded.size {
    if every row in 0..heading.size { lines[worded[at + row]].has_words(heading[row]) } {
      found.push(at)
      at += heading.size
    } else {
      at += 1
    }
  }

  found
}

// Finds the labelled lines, and the headings from `worded[first]` on. A heading's lines are never
// labelled, whatever they start with.
pub fn Survey.new(
  lines: [Line],
  worded: [Int],
  first: Int,
  heading: [List<Text>],
  labels: Labels,
) -> Survey {
  from lines

  var tags = labels.find_in(lines)
  candidates = worded[first..].filter(index => {
    not tags.has(index) or heading.any(words => lines[index].has_words(words))
  })

  tops = find_headings(lines, candidates, heading)
  in_headings = Set.of(tops.flat_map(top => copy candidates[top..top + heading.size]))
  tags.retain((index, _) => not in_headings.has(index))

  rest = worded.filter(index => not tags.has(index))
  starts = tops.map(top => rest.partition_point(index => index < candidates[top]))
  outline = Outline(lines, tags, labels.levels.size)
  Survey { worded: rest, starts, tags, outline }
}

// What's left of a line without its spacing and its digits, which differ from page to page.
fn wording(line: Line) -> Text {
  var text = ""
  for word in line.words {
    for char in line.text_of(word).chars {
      if not char.is_digit() { text.push_char(char) }
    }

    text.add(" ")
  }

  text
}

// What later pages may repeat of the first title: how many lines it has, and their wordings.
type Title { size: Int, wordings: Set<Text> }

// Returns a page's lines up to the first break, since what follows one may be a title or a footer.
fn unbroken_rows(roles: [Role], lines: [Line], page: [Int]) -> List<Int> {
  var rows = List<Int>()
  for index in page {
    if roles[index] != :body { continue }
    if lines[index].follows_form_feed or (rows.last() is some(last) and index != last + 1) { break }
    rows.push(index)
  }

  rows
}

// Text that starts in the middle of a page has rows before its first heading, and later rows
// mustn't be taken for repeats of those. So the title starts below any line that's worded like a
// row. The arguments are those of `split_pages`.
fn find_title(
  roles: [Role],
  lines: [Line],
  worded: [Int],
  starts: [Int],
  height: Int,
  title_size: Int,
) -> Title {
  if title_size == 0 or starts.size < 2 { return Title { size: 0, wordings: Set() } }

  above = worded[..title_size].map(index => wording(lines[index]))
  var ends = Map<Text, Int>(), first = 0
  for index, text in above { ends[text] = index + 1 }
  for page, start in starts {
    below = start + height
    end = if starts.get(page + 1) is some(next) {
      max(next - title_size, below)
    } else {
      worded.size
    }

    for index in unbroken_rows(roles, lines, worded[below..end]) {
      if ends.get(wording(lines[index])) is some(after) { first = max(first, after) }
    }
  }

  Title { size: title_size - first, wordings: Set.of(above[first..]) }
}

// Marks the title above a repeated heading. That's whatever comes between a form feed and the
// heading, if it's no longer than the first title, and otherwise the lines that repeat that title.
fn mark_title(edit roles: List<Role>, lines: [Line], heading: Int, title: Title) {
  claim blanks_no_more(roles, old roles) and skips_no_less(roles, old roles)

  var above = List<Int>(), top = heading
  while top > 0 and not lines[top].follows_form_feed and roles[top - 1] != :skipped(:heading) {
    if roles[top - 1] == :body {
      if above.size == max(title.size, 1) { break }
      above.push(top - 1)
    }

    top -= 1
  }

  for index in above {
    if not lines[top].follows_form_feed and not title.wordings.has(wording(lines[index])) { return }
    roles[index] = :suspect(:title)
  }
}

fn is_whole_number(word: Str) -> Bool { word != "" and word.bytes.all(byte => byte.is_digit()) }

fn names_a_page(line: Line) -> Bool {
  words = line.words.map(word => line.text_of(word).lower_ascii())
  match words {
    ["page", number] => {
      (page, count) = number.cut('/')
      is_whole_number(page) and (count is not some(digits) or is_whole_number(digits))
    }
    ["page", page, "of", count] => is_whole_number(page) and is_whole_number(count)
    else => false
  }
}

// A line such as "Page 2 of 9" is a page number if it stands apart from the rows.
fn is_page_number(roles: [Role], lines: [Line], index: Int) -> Bool {
  roles[index] == :body
    and ((index > 0 and roles[index - 1].acts_as_blank()) or lines[index].follows_form_feed)
    and (roles.get(index + 1) != :body or lines[index + 1].follows_form_feed)
    and names_a_page(lines[index])
}

// Marks one printing of the heading, given the indexes of its lines.
fn mark_heading(edit roles: List<Role>, lines: [Line], indexes: [Int]) -> HeadingLines {
  from lines
  claim blanks_no_more(roles, old roles) and skips_no_less(roles, old roles)

  var heading = HeadingLines { lines: [], underline: none }
  for index in indexes {
    roles[index] = :skipped(:heading)
    heading.lines.push(lines[index])
  }

  below = indexes[indexes.size - 1] + 1
  if lines.get(below) is some(line) and is_drawn(line, 2) and not roles[below].acts_as_blank() {
    roles[below] = :skipped(:rule)
    heading.underline = line
  }

  heading
}

// Gathers the body's lines under their headings. `headings` is keyed by the index of a first line.
// `boundaries` has the offsets of the lines that no row carries on past.
fn gather_sections(
  lines: [Line],
  roles: [Role],
  take headings: Map<Int, HeadingLines>,
  boundaries: Set<Int>,
) -> List<Section> {
  from lines, headings
  claim every text: Str {
    if every line in lines { line.is_in(text) } {
      every section in result { section.is_in(text) }
    }
  }

  claim every at: Int {
    0 <= sections_with(result, at) <= lines.count(line => line.has_byte(at))
  }

  claim every at: Int {
    every index, line in lines {
      if roles.get(index) is some(:body | :suspect(_)) and line.has_byte(at) {
        sections_with(result, at) >= 1
      }
    }
  }

  claim every at: Int {
    if sections_with(result, at) > 0 {
      any index, line in lines {
        line.has_byte(at) and roles.get(index) is some(:body | :suspect(_))
      }
    }
  }

  var sections = List<Section>(), has_gap = false, has_page_break = false, has_boundary = false
  var section_place = HeadingPlace {}
  for index, line in lines {
    invariant every text: Str {
      if every any_line in lines { any_line.is_in(text) } {
        every section in sections { section.is_in(text) }
      }
    }

    invariant every at: Int {
      0 <= sections_with(sections, at) <= lines[..index].count(done => done.has_byte(at))
    }

    invariant every at: Int {
      every done in 0..index {
        if roles.get(done) is some(:body | :suspect(_)) and lines[done].has_byte(at) {
          sections_with(sections, at) >= 1
        }
      }
    }

    invariant every at: Int {
      if sections_with(sections, at) > 0 {
        any done in 0..index {
          lines[done].has_byte(at) and roles.get(done) is some(:body | :suspect(_))
        }
      }
    }

    if headings.get(index) is some(heading) {
      // Most pages repeat the heading exactly, which saves working out its place.
      if sections.last()?.heading is not some(first) or not heading.has_text_of(first) {
        place = heading.place_after(section_place)
        if place != section_place { sections.push(Section { heading }) }
        section_place = place
      }

      has_page_break = true
    }

    if line.follows_form_feed { has_page_break = true }
    if boundaries.has(line.offset) { has_boundary = true }
    is_row = roles[index] == :body
    if not is_row { has_gap = true }
    if roles[index] is :blank | :skipped(_) { continue }
    if sections.is_empty() { sections.push(Section { heading: none }) }

    // A page may end in the middle of a row, so the margins around a page break don't count.
    spec before = sections
    edit section = sections[sections.size - 1]
    if roles[index] is :suspect(reason) { section.suspects[line.offset] = reason }
    if section.blocks.is_empty() { section.follows_boundary = has_boundary }
    edit blocks = section.blocks
    if blocks.is_empty() or has_boundary or (is_row and has_gap and not has_page_break) {
      blocks.push([])
    }

    blocks[blocks.size - 1].push(line)
    prove every at: Int {
      sections_with(sections, at)
        == sections_with(before, at) + if line.has_byte(at) { 1 } else { 0 }
    }

    has_boundary = false
    if is_row {
      has_gap = false
      has_page_break = false
    }
  }

  sections
}

// Each printing of the heading takes `height` of the survey's worded lines. The first `title_size`
// of them are the title.
pub fn split_pages(lines: [Line], survey: Survey, height: Int, title_size: Int) -> Pages {
  from lines
  claim every text: Str {
    if are_lines_of(lines, text) { result.account_for(text) }
  }

  // Rows and columns only come from the sections, and no labelled line is in one.
  claim every text: Str {
    if are_lines_of(lines, text) {
      every index, line in lines {
        every at in 0..text.size {
          if survey.tags.has(index) and line.has_byte(at) and is_visible(text, at) {
            sections_with(result.sections, at) == 0
          }
        }
      }
    }
  }

  Survey { worded, starts, tags, outline } = survey
  var roles = lines.map(first_role), headings = Map<Int, HeadingLines>()
  for index, tag in tags { roles[index] = :skipped(reason_for(tag.meaning)) }
  for index in worded[..title_size] { roles[index] = :skipped(:title) }
  for start in starts {
    headings[worded[start]] = mark_heading(edit roles, lines, worded[start..start + height])
  }

  title = find_title(roles, lines, worded, starts, height, title_size)
  for start in starts { mark_title(edit roles, lines, worded[start], title) }

  var skips = List<Skip>()
  for index, line in lines {
    invariant roles.size == lines.size
      and every at, role in roles { role != :blank or lines[at].words.is_empty() }
    invariant every at, role in roles { role is :skipped(_) or not tags.has(at) }

    invariant every text: Str {
      if every any_line in lines { any_line.is_in(text) } { are_in(skips, text) }
    }

    if is_page_number(roles, lines, index) { roles[index] = :suspect(:page_number) }
    if roles[index] is :skipped(reason) { skips.push(Skip { line, reason }) }
  }

  prove every at: Int {
    every index, line in lines {
      if roles[index] is :skipped(_) and line.has_byte(at) { skips_with(skips, at) > 0 }
    }
  }

  boundaries = Set.of(outline.boundaries.map(boundary => boundary.line.offset))
  Pages { sections: gather_sections(lines, roles, headings, boundaries), skips }
}

fn Section.reason_to_skip(self, line: Line, signs: Signs) -> SkipReason? {
  reason = try @suspects.get(line.offset)
  if looks_like_full_row(signs.join(line), signs.columns) { none } else { reason }
}

// Whether the last line of the last row is uncertain by its own reading.
pub fn Section.ends_in_doubt(self, signs: Signs) -> Bool {
  block = @blocks.last() else return false
  last = block.last_where(line => @reason_to_skip(line, signs) is none) else return false
  read_line(signs.join(last), signs.columns).fit == :uncertain
}

// Returns a block's lines that are in rows, and those that are skipped.
pub fn Section.sift(self, block: [read Line], signs: Signs) -> (List<read Line>, List<Skip>) {
  from block
  claim every text: Str {
    if every line in block { line.is_in(text) } {
      (every line in result.0 { line.is_in(text) }) and are_in(result.1, text)
    }
  }

  claim every at: Int {
    lines_with(result.0, at) + skips_with(result.1, at) == lines_with(block, at)
  }

  var kept = List<read Line>(), skips = List<Skip>()
  for line in block {
    if @reason_to_skip(line, signs) is some(reason) {
      skips.push(Skip { line, reason })
    } else {
      kept.push(line)
    }
  }

  (kept, skips)
}

// Lists the skipped lines in the text's order.
pub fn list_skips(text: Str, skips: [Skip]) -> List<SkippedLine> {
  proved require are_in(skips, text)
  claim every at in 0..text.size {
    if skips_with(skips, at) > 0 { is_skipped(result, text, at) }
  }

  skips.sorted_by(skip => skip.line.offset).map(skip => {
    SkippedLine { line: skip.line.number, reason: skip.reason, text: skip.line.text }
  })
}

spec fn blanks_no_more(roles: [Role], before: [Role]) -> Bool {
  roles.size == before.size
    and every index, role in roles { role != :blank or before[index] == :blank }
}

spec fn skips_no_less(roles: [Role], before: [Role]) -> Bool {
  roles.size == before.size
    and every index, role in roles { role is :skipped(_) or before[index] is not :skipped(_) }
}

pub spec fn Section.is_in(self, text: Str) -> Bool {
  every block in @blocks {
    every line in block { line.is_in(text) }
  }
}

// How many of the lines in some blocks have the text's byte at `at`.
pub spec fn blocks_with(blocks: [List<read Line>], at: Int) -> Int {
  blocks.sum(block => lines_with(block, at))
}

pub spec fn sections_with(sections: [Section], at: Int) -> Int {
  sections.sum(section => blocks_with(section.blocks, at))
}

pub spec fn skips_with(skips: [Skip], at: Int) -> Int {
  skips.count(skip => skip.line.has_byte(at))
}

pub spec fn are_in(skips: [Skip], text: Str) -> Bool {
  every skip in skips { skip.line.is_in(text) }
}

// Whether the line that has the text's byte at `at` is listed, with its number and all its text.
pub spec fn is_skipped(skipped: [SkippedLine], text: Str, at: Int) -> Bool {
  any each in skipped {
    each.line == line_number_at(text, at) and any offset in 0..=at {
      at < offset + each.text.size and is_line_at(text, each.text, offset)
    }
  }
}

// Whether each visible byte of the text is in just one line of a section, or else was skipped.
pub spec fn Pages.account_for(self, text: Str) -> Bool {
  (every section in @sections { section.is_in(text) })
    and are_in(@skips, text)
    and every at in 0..text.size {
      if is_visible(text, at) {
        sections_with(@sections, at) == 1
          or (sections_with(@sections, at) == 0 and skips_with(@skips, at) > 0)
      }
    }
}
