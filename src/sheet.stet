// Reads the CSV files that the assistant keeps in a spreadsheet.
import csv
import ./mistake { Mistake, mistake }

// It's at the line of headings at first, and then at one row after another.
pub type Sheet { reader: csv.Reader }

// There has to be a column for each of T's fields.
pub fn open<T: csv.Csv>(text: Str) -> Sheet {
  var reader = csv.named_reader(text, ',') catch e { fail mistake("{e}") }
  check_one_row(reader.names, 1)
  reader.rename_columns(name => name.trim().lower_ascii()) catch e { fail mistake("{e}") }

  // Otherwise a file that lacks its heading would lose its first row without a word.
  for name in csv.column_names<T>() {
    if not reader.names.has(name) { fail mistake("the first line has no column called {name}") }
  }

  Sheet { reader }
}

// Moves to the next row that isn't blank, and returns whether there was one.
pub fn Sheet.next_row(edit self) -> Bool {
  while @reader.next() catch e { fail mistake("{e}") } {
    if @reader.row.all(cell => cell.is_blank()) { continue }
    check_one_row(@reader.row, @reader.line)
    return true
  }

  false
}

pub fn Sheet.headings(self) -> [Text] { @reader.names }
pub fn Sheet.cells(self) -> [Text] { @reader.row }
pub fn Sheet.line_number(self) -> Size { @reader.line }

// Reads the row's cells that T has fields for, and passes over the others.
pub fn Sheet.row<T: csv.Csv + Owned>(self) -> T {
  @reader.decode<T>(csv.RecordOptions { trim_cells: true }) catch e { fail mistake("{e}") }
}

pub fn Sheet.mistake_here(self, message: Str) -> Mistake { mistake_on(@reader.line, message) }

fn mistake_on(line_number: Size, message: Str) -> Mistake {
  mistake("line {line_number}: {message}")
}

// To CSV, all that's between two stray quotes, such as ditto marks, is one cell. If that's in a
// column of notes, nothing else would show that it has swallowed some rows.
fn check_one_row(cells: [Text], line_number: Size) {
  if cells.any(cell => cell.has('\n') and cell.has(',')) {
    fail mistake_on(line_number, "a quoted cell seems to hold other rows; keep it to one line")
  }
}
