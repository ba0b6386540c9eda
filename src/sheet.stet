// Reads the CSV files that the assistant keeps in a spreadsheet.
import csv
import ./mistake { Mistake, mistake }

// Passes each row to `handle` with its line number, which is also added to any mistake.
pub fn each_row<T: csv.Csv + Owned>(text: Str, handle: fn(T, Size) fails Mistake) {
  var reader = csv.named_reader(text, ',') catch e { fail mistake("{e}") }
  reader.rename_columns(name => name.trim().lower_ascii()) catch e { fail mistake("{e}") }

  // Otherwise a file that lacks its heading would lose its first row without a word.
  for name in csv.column_names<T>() {
    if not reader.names.has(name) { fail mistake("the first line has no column called {name}") }
  }

  while reader.next() catch e { fail mistake("{e}") } {
    if reader.row.all(cell => cell.is_blank()) { continue }
    row = reader.decode<T>(csv.RecordOptions { trim_cells: true }) catch e { fail mistake("{e}") }
    handle(row, reader.line) catch e { fail mistake("line {reader.line}: {e.message}") }
  }
}
