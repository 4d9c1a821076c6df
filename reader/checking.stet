// Compares a total's figures with the sums of the rows that it covers.

import ./exact { Exact }
import ./figures { Check, Figure }
import ./rows { Row }

fn sum_of(rows: [Row], column: Int) -> Exact? {
  claim if result is some(total) {
    can_add(rows, column) and total.units == exact_sum(rows, column)
  }

  var sum = Exact {}
  for row in rows {
    if row.fit == :uncertain { return none }
    sum = try sum.plus(try Exact.read(row.cells[column].text))
  }

  sum
}

fn compare(text: Str, sum: Exact) -> Check {
  printed = Exact.read(text) else return :unchecked
  if printed.clashes_with(sum) { return :unchecked }
  if printed.units == sum.units { :agrees } else { :differs(sum.plain_text()) }
}

// Any number of figures may share a column, so it's only added up for the first of them.
pub fn check_figures(figures: [Figure], rows: [Row]) -> List<Figure> {
  claim every figure in result { is_rightly_checked(figure, rows) }
  claim are_only_checked_alone(result)

  var checked = List<Figure>(), summed: Int? = none, column_sum: Exact? = none
  for figure in figures {
    invariant if column_sum is some(total) {
      summed is some(at) and can_add(rows, at) and total.units == exact_sum(rows, at)
    }

    if figure.column != summed {
      summed = figure.column
      column_sum = if summed is some(column) { sum_of(rows, column) } else { none }
    }

    check = if column_sum is some(sum) { compare(figure.text, sum) } else { :unchecked }
    checked.push(Figure { ..figure, check })
  }

  checked
}

spec fn value_in(row: Row, column: Int) -> Exact? { Exact.read((try row.cells.get(column)).text) }

spec fn can_add(rows: [Row], column: Int) -> Bool {
  every row in rows { row.fit != :uncertain and value_in(row, column) is not none }
}

spec fn exact_sum(rows: [Row], column: Int) -> Int {
  rows.sum(row => value_in(row, column)?.units else 0)
}

// Whether a figure is either unchecked, or covers no uncertain row and agrees just if it's exactly
// the sum of its column.
pub spec fn is_rightly_checked(figure: Figure, rows: [Row]) -> Bool {
  figure.check == :unchecked
    or (figure.column is some(column)
      and can_add(rows, column)
      and Exact.read(figure.text) is some(printed)
      and (figure.check == :agrees) == (printed.units == exact_sum(rows, column)))
}

// Whether figures that share a column are all unchecked.
pub spec fn are_only_checked_alone(figures: [Figure]) -> Bool {
  every figure in figures {
    figure.check == :unchecked or figures.count(other => other.column == figure.column) == 1
  }
}
