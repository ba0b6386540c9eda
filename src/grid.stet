// Where a grid lies on the ground, as the .hdr file beside an ESRI .bil grid gives it.
import ./cell
import ./footprint { Bounds }
import ./mistake { mistake }

// Lengths count hundred-millionths of a metre, so that geometry is exact to eight decimal places.
pub const metre = 100_000_000
pub const equator = 40_000_000 * metre

pub type Length = Int where -equator <= it <= equator

// A smaller cell means that the grid is in degrees, and then its hectares would be wrong.
pub type CellSize = Length where it >= metre

// GDAL's limit on a grid's side.
pub type Side = Int where 1 <= it < 1 << 31

pub data Point { east: Length, north: Length }

pub fn Point.from_metres(east: F64, north: F64) -> Point? {
  Point { east: try length_of(east), north: try length_of(north) }
}

// On Earth, a float is within 0.38 of a hundred-millionth of the decimal that it was read from, so
// this gives back eight places exactly. Scaling the whole metres as a float would lose the eighth.
pub fn length_of(metres: F64) -> Length? {
  whole = try metres.to_int()
  fraction = try ((metres - F64(whole)) * F64(metre)).round().to_int()
  Length.of(try (try whole.checked_mul(metre)).checked_add(fraction))
}

pub fn in_metres(length: Length) -> F64 { F64(length) / F64(metre) }

// `origin` is the centre of the cell at row 0 and column 0. Rows run south and columns run east.
pub data Grid { rows: Side, columns: Side, origin: Point, cell_size: CellSize }

// Returns the row and column of the cell that holds the point, or none if it's off the grid.
pub fn Grid.cell_at(self, point: Point) -> (Int, Int)? {
  row = (2 * (@origin.north - point.north) + @cell_size).floor_div(2 * @cell_size)
  column = (2 * (point.east - @origin.east) + @cell_size).floor_div(2 * @cell_size)
  if 0 <= row < @rows and 0 <= column < @columns { (row, column) } else { none }
}

// An area may reach this far past the grid's outer edge. A corner that's further is mistyped.
pub const max_km_off = 500

// Each direction is judged alone.
pub fn Grid.is_near(self, point: Point) -> Bool {
  claim if @cell_at(point) is not none { result }

  @is_near_cells(point.east - @origin.east, @columns)
    and @is_near_cells(@origin.north - point.north, @rows)
}

// `offset` is from the centre of the first of these cells. Doubling keeps half a cell whole.
fn Grid.is_near_cells(self, offset: Int, count: Side) -> Bool {
  margin = 2 * max_km_off * 1000 * metre
  -margin <= 2 * offset + @cell_size <= 2 * i128(count) * @cell_size + margin
}

// A cell's position in a .bil file, which has one row after another.
pub fn Grid.cell_number(self, row: Int, column: Int) -> Int {
  require 0 <= row < @rows, 0 <= column < @columns

  row * @columns + column
}

// Says where a cell's centre is, in metres.
pub fn Grid.place_words(self, row: Int, column: Int) -> Text {
  (east, north) = (@origin.east + column * @cell_size, @origin.north - row * @cell_size)
  "east {east / metre}, north {north / metre}"
}

pub fn Grid.bounds(self) -> Bounds { Bounds { top: 0, bottom: @rows, left: 0, right: @columns } }

pub fn Grid.byte_size(self) -> Int { 2 * @rows * @columns }

// A header's values, by their keys in capitals.
type Header { values: Map<Text, Text> }

fn Header.parse(text: Str) -> Header {
  var values = Map<Text, Text>()
  for line in text.upper_ascii().lines() {
    [key, value, ..] = line.words().list() else continue
    if values.has(key) { fail mistake("{key} is given twice") }
    values[key] = value
  }

  Header { values }
}

fn Header.text(self, key: Str) -> Str { @values.get(key) else fail mistake("{key} is missing") }

fn Header.number(self, key: Str) -> F64 {
  @text(key).to_float() else fail mistake("{key} isn't a number")
}

fn Header.side(self, key: Str) -> Side {
  if @text(key).to_int() is some(number) and Side.of(number) is some(side) { return side }
  fail mistake("{key} isn't a number of cells")
}

fn Header.cell_size(self, key: Str) -> CellSize {
  if length_of(@number(key)) is some(size) and size >= metre { return size }
  fail mistake("{key} has to be in metres, and at least 1")
}

// Refuses a grid whose bytes would be misread as 16-bit little-endian reflectances.
fn Header.check_encoding(self) {
  if @text("NBITS") != "16" { fail mistake("NBITS has to be 16") }
  if @text("BYTEORDER") != "I" { fail mistake("BYTEORDER has to be I") }
  if @values.has("NBANDS") and @text("NBANDS") != "1" { fail mistake("NBANDS has to be 1") }
  for key in ["NODATA", "NODATA_VALUE"] {
    if @values.has(key) and 1.0 <= @number(key) <= F64(cell.full_reflectance) {
      fail mistake("{key} can't be told from a reading; use 0")
    }
  }
}

pub fn Grid.from_header(text: Str) -> Grid {
  header = Header.parse(text)
  header.check_encoding()
  cell_size = header.cell_size("XDIM")
  if header.cell_size("YDIM") != cell_size { fail mistake("cells have to be square") }

  origin = Point.from_metres(header.number("ULXMAP"), header.number("ULYMAP"))
    else fail mistake("ULXMAP and ULYMAP aren't a place on Earth")
  Grid { rows: header.side("NROWS"), columns: header.side("NCOLS"), origin, cell_size }
}
