// Reads a table from standard input, and prints each row as a line of JSON.

import io
import json
import spacetable { Fit, Row }

data Record is json.Json { line: Int, fit: Fit, cells: Map<Text, Text> }

fn record_of(row: Row) -> Record {
  Record { line: row.line, fit: row.fit, cells: Map.of(row.cells, cell => (cell.name, cell.text)) }
}

fn main() -> u8 {
  input = io.read_stdin()
  text = input.utf8() else {
    Log.line("the input isn't UTF-8")
    return 1
  }

  for row in spacetable.parse(text).rows { Console.print(json.encode(record_of(row))) }
  0
}
