// Reads the CSV files that the assistant keeps in a spreadsheet.
import csv
import time { Date }
import unicode
import ./mistake { Mistake, mistake }

// Which of the columns that aren't read may hold something.
pub type OtherColumns = allowed | need_headings

// Passes each row to `handle` with its line number, which is also added to any mistake.
pub fn each_row<T: csv.Csv + Owned>(
  text: Str,
  others: OtherColumns,
  handle: fn(T, Size) fails Mistake,
) {
  var reader = csv.named_reader(text, ',') catch e { fail mistake("{e}") }
  check_one_row(reader.names, 1)
  reader.rename_columns(name => name.trim().lower_ascii()) catch e { fail mistake("{e}") }

  // Otherwise a file that lacks its heading would lose its first row without a word.
  for name in csv.column_names<T>() {
    if not reader.names.has(name) { fail mistake("the first line has no column called {name}") }
  }

  if others is :need_headings { check_no_date(reader.names, reader.line) }

  while reader.next() catch e { fail mistake("{e}") } {
    if reader.row.all(cell => cell.is_blank()) { continue }
    check_one_row(reader.row, reader.line)
    if others is :need_headings { check_headed(reader.row, reader.names, reader.line) }
    row = reader.decode<T>(csv.RecordOptions { trim_cells: true }) catch e { fail mistake("{e}") }
    handle(row, reader.line) catch e { fail mistake("line {reader.line}: {e.message}") }
  }
}

// To CSV, all that's between two stray quotes, such as ditto marks, is one cell. If that's in a
// column of notes, nothing else would show that it has swallowed some rows.
fn check_one_row(cells: [Text], line_number: Size) {
  if cells.any(cell => cell.has('\n') and cell.has(',')) {
    fail mistake("line {line_number}: a quoted cell seems to hold other rows; keep it to one line")
  }
}

// A row that's joined to the end of the headings would pass for more of them.
fn check_no_date(headings: [Text], line_number: Size) {
  date = headings.filter_map(heading => Date.parse(unicode.trim(heading))).first() else return
  fail mistake("line {line_number}: the heading {date} is a date; is a row joined to it?")
}

fn check_headed(cells: [Text], headings: [Text], line_number: Size) {
  for column, cell in cells {
    if headings[column].is_blank() and not cell.is_blank() {
      fail mistake("line {line_number}: column {column + 1} isn't blank, but has no heading")
    }
  }
}
