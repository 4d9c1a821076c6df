// Compares a total's figures with the sums of the rows that it covers.

import ./exact { Exact }
import ./figures { Check, Figure }
import ./rows { Row }

fn sum_of(rows: [Row], column: Int) -> Exact? {
  var sum = Exact {}
  for row in rows {
    if row.fit == :uncertain { return none }
    sum = try sum.plus(try Exact.read(row.cells[column].text))
  }

  sum
}

fn compare(text: Str, sum: Exact) -> Check {
  printed = Exact.read(text) else return :unchecked
  if printed.clashes_with(sum) { return :unchecked }
  if printed.units == sum.units { :agrees } else { :differs(sum.plain_text()) }
}

// Any number of figures may share a column, so it's only added up for the first of them.
pub fn check_figures(figures: [Figure], rows: [Row]) -> List<Figure> {
  var checked = List<Figure>(), summed: Int? = none, column_sum: Exact? = none
  for figure in figures {
    if figure.column != summed {
      summed = figure.column
      column_sum = if summed is some(column) { sum_of(rows, column) } else { none }
    }

    check = if column_sum is some(sum) { compare(figure.text, sum) } else { :unchecked }
    checked.push(Figure { ..figure, check })
  }

  checked
}
