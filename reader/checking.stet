// Compares a total's figures with the sums of the rows that it covers.

import ./exact { Exact }
import ./figures { Check, Figure, FoundFigure }
import ./rows { Row }

fn sum_of(rows: [Row], column: Int) -> Exact? {
  claim if result is some(total) {
    can_add(rows, column) and total.units == exact_sum(rows, column)
  }

  var sum = Exact {}
  for row in rows {
    if row.fit == :uncertain { return none }
    sum = try sum.plus(try Exact.read(row.cells[column].text))
  }

  sum
}

fn compare(text: Str, sum: Exact) -> Check {
  printed = Exact.read(text) else return :unchecked
  if printed.clashes_with(sum) { return :unchecked }
  if printed.units == sum.units { :agrees } else { :differs(sum.plain_text()) }
}

// Of figures that share a column, any may have stuck out from another.
pub fn check_figures(figures: [FoundFigure], rows: [Row]) -> List<Figure> {
  claim every figure in result { is_rightly_checked(figure, rows) }
  claim are_only_checked_alone(result)

  var counts = Map<Int?, Int>()
  for found in figures { counts.increment(found.figure.column) }
  prove every column: Int? {
    (counts.get(column) else 0) == figures.count(found => found.figure.column == column)
  }

  figures.map(found => {
    FoundFigure { figure, has_loose_mark } = found
    is_clear = not has_loose_mark and counts.get(figure.column) == 1
    check = if is_clear and figure.column is some(column) and sum_of(rows, column) is some(sum) {
      compare(figure.text, sum)
    } else {
      :unchecked
    }

    Figure { ..figure, check }
  })
}

spec fn value_in(row: Row, column: Int) -> Exact? { Exact.read((try row.cells.get(column)).text) }

spec fn can_add(rows: [Row], column: Int) -> Bool {
  every row in rows { row.fit != :uncertain and value_in(row, column) is not none }
}

spec fn exact_sum(rows: [Row], column: Int) -> Int {
  rows.sum(row => value_in(row, column)?.units else 0)
}

// Whether a figure is either unchecked, or covers no uncertain row and agrees just if it's exactly
// the sum of its column.
pub spec fn is_rightly_checked(figure: Figure, rows: [Row]) -> Bool {
  figure.check == :unchecked
    or (figure.column is some(column)
      and can_add(rows, column)
      and Exact.read(figure.text) is some(printed)
      and (figure.check == :agrees) == (printed.units == exact_sum(rows, column)))
}

// Whether figures that share a column are all unchecked.
pub spec fn are_only_checked_alone(figures: [Figure]) -> Bool {
  every figure in figures {
    figure.check == :unchecked or figures.count(other => other.column == figure.column) == 1
  }
}
