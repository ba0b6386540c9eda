// Lines up a table as `unicode.format_table` does, but keeps all its cells in one text, since a
// district's table has tens of thousands.
import unicode { Align }

// The bytes that a cell has in the text, and the columns that it takes on a terminal.
data Extent { size: u32, width: u32 }

pub type Table {
  aligns: List<Align>,
  widths: List<Int>,
  cells: Text = "",
  extents: List<Extent> = [],
}

pub fn Table.new(take aligns: List<Align>) -> Table {
  Table { widths: List.filled(aligns.size, 0), aligns }
}

// Adds the next cell, a row at a time.
pub fn Table.add(edit self, cell: Str) {
  if cell.bytes.all(byte => byte is ' '..='~') { return @add_shown(cell, cell.size) }

  shown = printable(cell)
  @add_shown(shown, unicode.display_width(shown))
}

// The cell as a table shows it.
pub fn printable(cell: Str) -> Text {
  // The library knows which characters aren't safe to print. The bar keeps any spaces before it.
  unicode.format_table([[copy cell, "|"]], []).trim_suffix("  |\n")
}

fn Table.add_shown(edit self, shown: Str, width: Int) {
  edit widest = @widths[@extents.size % @widths.size]
  widest = max(widest, width)
  @cells.add(shown)
  @extents.push(Extent { size: u32(shown.size), width: u32(width) })
}

// The last column has to be aligned left, and have no empty cell.
pub fn Table.add_to(self, edit text: Text) {
  var at = 0
  for row in @extents.chunks(@widths.size) {
    for column, extent in row {
      room = @widths[column] - extent.width
      if @aligns[column] is :right { add_spaces(edit text, room) }
      text.add(@cells[at..at + extent.size])
      at += extent.size
      if column == row.size - 1 { break }
      add_spaces(edit text, if @aligns[column] is :right { 2 } else { room + 2 })
    }

    text.push('\n')
  }
}

fn add_spaces(edit text: Text, count: Int) {
  for _ in 0..count { text.push(' ') }
}
