// Where a grid of cells lies on the ground.
import ./footprint { Bounds }
import ./lengths { Length, Point, metre }

// A smaller cell means that the grid is in degrees, and then its hectares would be wrong.
pub type CellSize = Length where it >= metre

// GDAL's limit on a grid's side.
pub type Side = Int where 1 <= it < 1 << 31

// `origin` is the centre of the cell at row 0 and column 0. Rows run south and columns run east.
pub data Grid { rows: Side, columns: Side, origin: Point, cell_size: CellSize }

// Returns the row and column of the cell that holds the point, or none if it's off the grid.
pub fn Grid.cell_at(self, point: Point) -> (Int, Int)? {
  row = (2 * (@origin.north - point.north) + @cell_size).floor_div(2 * @cell_size)
  column = (2 * (point.east - @origin.east) + @cell_size).floor_div(2 * @cell_size)
  if 0 <= row < @rows and 0 <= column < @columns { (row, column) } else { none }
}

// An area may reach this far past the grid's outer edge. A corner that's further is mistyped.
pub const max_km_off = 500

// Each direction is judged alone.
pub fn Grid.is_near(self, point: Point) -> Bool {
  claim if @cell_at(point) is not none { result }

  @is_near_cells(point.east - @origin.east, @columns)
    and @is_near_cells(@origin.north - point.north, @rows)
}

// `offset` is from the centre of the first of these cells. Doubling keeps half a cell whole.
fn Grid.is_near_cells(self, offset: Int, count: Side) -> Bool {
  margin = 2 * max_km_off * 1000 * metre
  -margin <= 2 * offset + @cell_size <= 2 * i128(count) * @cell_size + margin
}

// A cell's position in a .bil file, which has one row after another.
pub fn Grid.cell_number(self, row: Int, column: Int) -> Int {
  require 0 <= row < @rows, 0 <= column < @columns

  row * @columns + column
}

// Says where a cell's centre is, in metres.
pub fn Grid.place_words(self, row: Int, column: Int) -> Text {
  (east, north) = (@origin.east + column * @cell_size, @origin.north - row * @cell_size)
  "east {east / metre}, north {north / metre}"
}

pub fn Grid.bounds(self) -> Bounds { Bounds { top: 0, bottom: @rows, left: 0, right: @columns } }

pub fn Grid.byte_size(self) -> Int { 2 * @rows * @columns }
