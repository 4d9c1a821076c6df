// Fills down the blanks that mean "as above".

import ./columns { Column }

// Returns the first of some names that no column has.
pub fn first_unknown(names: [Text], columns: [Column]) -> read Text? {
  from names

  names.first_where(name => not columns.any(column => column.name == name))
}
