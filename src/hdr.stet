// Reads the .hdr file beside an ESRI .bil grid, which says where the grid lies.
import ./cell
import ./grid { CellSize, Grid, Side }
import ./lengths { Point, length_of, metre }
import ./mistake { mistake }

// A header's values, by their keys in capitals.
type Header { values: Map<Text, Text> }

fn Header.parse(text: Str) -> Header {
  var values = Map<Text, Text>()
  for line in text.upper_ascii().lines() {
    [key, value, ..] = line.words().list() else continue
    if values.has(key) { fail mistake("{key} is given twice") }
    values[key] = value
  }

  Header { values }
}

fn Header.text(self, key: Str) -> Str { @values.get(key) else fail mistake("{key} is missing") }

fn Header.number(self, key: Str) -> F64 {
  @text(key).to_float() else fail mistake("{key} isn't a number")
}

fn Header.side(self, key: Str) -> Side {
  if @text(key).to_int() is some(number) and Side.of(number) is some(side) { return side }
  fail mistake("{key} isn't a number of cells")
}

fn Header.cell_size(self, key: Str) -> CellSize {
  if length_of(@number(key)) is some(size) and size >= metre { return size }
  fail mistake("{key} has to be in metres, and at least 1")
}

// Refuses a grid whose bytes would be misread as 16-bit little-endian reflectances.
fn Header.check_encoding(self) {
  if @text("NBITS") != "16" { fail mistake("NBITS has to be 16") }
  if @text("BYTEORDER") != "I" { fail mistake("BYTEORDER has to be I") }
  if @values.has("NBANDS") and @text("NBANDS") != "1" { fail mistake("NBANDS has to be 1") }
  for key in ["NODATA", "NODATA_VALUE"] {
    if @values.has(key) and 1.0 <= @number(key) <= F64(cell.full_reflectance) {
      fail mistake("{key} can't be told from a reading; use 0")
    }
  }
}

pub fn parse(text: Str) -> Grid {
  header = Header.parse(text)
  header.check_encoding()
  cell_size = header.cell_size("XDIM")
  if header.cell_size("YDIM") != cell_size { fail mistake("cells have to be square") }

  origin = Point.from_metres(header.number("ULXMAP"), header.number("ULYMAP"))
    else fail mistake("ULXMAP and ULYMAP aren't a place on Earth")
  Grid { rows: header.side("NROWS"), columns: header.side("NCOLS"), origin, cell_size }
}
