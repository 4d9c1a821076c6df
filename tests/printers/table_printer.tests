// Makes up tables whose cells are known, and prints them.

import random { Rng }

// Addresses, versions and dates look like amounts with decimals, and aren't. A stamp is padded
// inside, as "Jan  5 10:00" and "Jan 15  2026" are, and sentences are two spaces apart.
pub type Kind = number | word | phrase | address | version | date | stamp | sentences

// A ragged value is anywhere in its field.
pub type Placement = left | right | centered | ragged

pub data Field { kind: Kind, width: Int, placement: Placement }

// If it `catches_up`, later padding takes up what a long value pushed, as in ps.
pub data Printer { fields: List<Field>, names: List<Text>, gutter: Int, catches_up: Bool = false }

pub table Style | empty_chance: F64 | odd_placement: Placement? {
  printf        | 0.15              | none
  centered      | 0.15              | :centered
  ragged        | 0.15              | :ragged
  sparse        | 0.7               | none
  dotted        | 0.15              | none
  ps            | 0.15              | none
}

pub fn random_printer(edit rng: Rng, gutter: Int) -> Printer {
  fields = List.filled_by(rng.between(2, 6), _ => {
    kind = Kind.all[rng.below(3)]
    Field {
      kind,
      width: rng.between(4, 14),
      placement: if rng.chance(if kind == :number { 0.8 } else { 0.1 }) { :right } else { :left },
    }
  })

  Printer { fields, names: List.filled_by(fields.size, index => "H{index}"), gutter }
}

// About half of the fields get the style's placement, if it has one.
pub fn Printer.in_style(self, edit rng: Rng, style: Style) -> Printer {
  if style == :dotted { return @with_dotted_values(edit rng) }
  var printer = Printer { ..self, catches_up: style == :ps }
  for edit field in printer.fields {
    if style.odd_placement is some(placement) and rng.chance(0.5) { field.placement = placement }
  }

  printer
}

// About half of the fields get addresses, versions or dates, and the room that those may take.
pub fn Printer.with_dotted_values(self, edit rng: Rng) -> Printer {
  var printer = copy self
  for edit field in printer.fields {
    (kind, width) = [(Kind.address, 15), (Kind.version, 8), (Kind.date, 10)][rng.below(3)]
    if rng.chance(0.5) { field = Field { ..field, kind, width } }
  }

  printer
}

// Joins some numbers with dots. Each has from one digit up to its limit, to come nearest the width.
fn random_dotted(edit rng: Rng, limits: [Int], width: Int) -> Text {
  var sizes = List.filled(limits.size, 1)
  while sizes.sum() < min(width - (limits.size - 1), limits.sum()) {
    part = rng.below(limits.size)
    if sizes[part] < limits[part] { sizes[part] += 1 }
  }

  sizes.map(size => random_run(edit rng, :number, size)).join(".")
}

pub fn random_value(edit rng: Rng, kind: Kind, width: Int) -> Text {
  match kind {
    :number | :word | :phrase => random_run(edit rng, kind, width)
    :address => random_dotted(edit rng, [3, 3, 3, 3], width)
    :version => random_dotted(edit rng, List.filled(if width < 5 { 2 } else { 3 }, 2), width)
    :date => random_dotted(edit rng, [2, 2, 4], 10)
    :stamp => {
      day = "{rng.between(1, 20)}".pad_start(2)
      "Jan {day} {["10:00", " 9:15", " 2026"][rng.below(3)]}"
    }
    :sentences => {
      if width < 5 { return random_run(edit rng, :word, width) }
      first = rng.between(1, width - 4)
      "{random_run(edit rng, :phrase, first)}.  {random_run(edit rng, :phrase, width - 3 - first)}"
    }
  }
}

fn random_run(edit rng: Rng, kind: Kind, width: Int) -> Text {
  var text = ""
  for at in 0..width {
    is_space =
      kind == :phrase and 0 < at < width - 1 and not text.ends_with(" ") and rng.chance(0.25)
    text.push_char(
      if is_space {
        ' '
      } else {
        Char(u8((if kind is :word | :phrase { 97 } else { 48 }) + rng.below(10)))
      }
    )
  }

  text
}

// Any cell but one may be empty, and no value is wider than its field.
pub fn Printer.random_row(self, edit rng: Rng, empty_chance: F64) -> List<Text> {
  kept = rng.below(@fields.size)
  List.filled_by(@fields.size, index => {
    field = @fields[index]
    if index != kept and rng.chance(empty_chance) { return "" }
    random_value(edit rng, field.kind, rng.between(1, field.width))
  })
}

pub fn Printer.random_rows(self, edit rng: Rng) -> List<List<Text>> {
  List.filled_by(rng.between(2, 12), _ => @random_row(edit rng, 0.25))
}

// Every value fills its field, which shows the reader how wide the columns really are.
pub fn Printer.full_row(self, edit rng: Rng) -> List<Text> {
  @fields.map(field => random_value(edit rng, field.kind, field.width))
}

pub fn Printer.overflowing_row(self, edit rng: Rng) -> List<Text> {
  var cells = @random_row(edit rng, 0.15)
  index = rng.below(@fields.size)
  cells[index] =
    random_run(edit rng, @fields[index].kind, @fields[index].width + rng.between(1, 20))
  cells
}

fn Field.indent_of(self, value: Str) -> Int {
  room = max(@width - value.size, 0)
  match @placement {
    :left => 0
    :right => room
    :centered => room / 2
    :ragged => value.bytes.sum(byte => Int(byte)) % (room + 1)
  }
}

pub fn Printer.line(self, cells: [Text]) -> Text {
  var line = "", start = 0
  for index, value in cells {
    field = @fields[index]
    if value != "" {
      earliest = if line == "" { 0 } else { line.size + @gutter }
      line = line.pad_end(max(start + field.indent_of(value), earliest)) + value
    }

    start += @gutter + if @catches_up { field.width } else { max(field.width, value.size) }
  }

  line.pad_end(start - @gutter)
}

pub fn Printer.print(self, rows: [List<Text>]) -> Text {
  ([@names] + rows).map(cells => @line(cells)).join("\n")
}

// Gives each column a name of one or two words, and widens its field if the name needs that.
pub fn Printer.with_worded_names(self, edit rng: Rng) -> Printer {
  var printer = copy self
  for index in 0..@fields.size {
    words = List.filled_by(rng.between(1, 2), _ => random_value(edit rng, :word, rng.between(2, 6)))
    name = words.join(" ").upper_ascii()
    printer.fields[index].width = max(@fields[index].width, name.size)
    printer.names[index] = name
  }

  // The reader would give a number to a name that's used twice.
  if Set.of(printer.names).size < @fields.size { @with_worded_names(edit rng) } else { printer }
}
