// Divides the ground around the areas into the tiles of the map, one for each character.
import ./areas { Area, bounds_of }
import ./footprint { Bounds }

// Two maps fit side by side on a terminal that's 80 characters wide.
const max_columns = 38
const max_rows = 24

pub type TileWidth = Int where it >= 1

// `top`, `left` and `tile_width` count cells, while `rows` and `columns` count tiles.
pub data Frame { top: Int, left: Int, tile_width: TileWidth, rows: Size, columns: Size }

// A row and a column of the map.
pub type Tile = (Int, Int)

pub fn Frame.around(areas: [Area]) -> Frame {
  Bounds { top, bottom, left, right } = bounds_of(areas)
  (width, height) = (right - left, bottom - top)
  tile_width = max(width.ceil_div(max_columns), height.ceil_div(2 * max_rows))
  rows = height.ceil_div(2 * tile_width)
  Frame { top, left, tile_width, rows, columns: width.ceil_div(tile_width) }
}

// A character is about twice as tall as it's wide, so a tile is too.
pub fn Frame.tile_at(self, row: Int, column: Int) -> Tile {
  ((row - @top).floor_div(2 * @tile_width), (column - @left).floor_div(@tile_width))
}

// Returns the first column of cells that's east of this column's tile.
pub fn Frame.tile_end(self, column: Int) -> Int {
  claim column < result <= column + @tile_width

  column + @tile_width - (column - @left).floor_mod(@tile_width)
}

// Returns the first row of cells that's south of this row's tile.
pub fn Frame.tile_bottom(self, row: Int) -> Int {
  claim result > row

  row + 2 * @tile_width - (row - @top).floor_mod(2 * @tile_width)
}
