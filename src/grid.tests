import ./lengths { equator }

const small = Grid {
  rows: 3,
  columns: 4,
  origin: Point { east: 300_005 * metre, north: 9_700_025 * metre + metre / 2 },
  cell_size: 10 * metre,
}

const west_edge = 300_000 * metre
const east_edge = 300_040 * metre
const south_edge = 9_700_000 * metre + metre / 2
const north_edge = 9_700_030 * metre + metre / 2

test "a point belongs to the cell around it" {
  centre = small.origin
  expect small.cell_at(Point { east: west_edge, north: north_edge }) == (0, 0)
  expect small.cell_at(Point { east: east_edge - 1, north: south_edge + 1 }) == (2, 3)
  expect small.cell_at(Point { ..centre, east: west_edge - 1 }) is none
  expect small.cell_at(Point { ..centre, east: east_edge }) is none
  expect small.cell_at(Point { ..centre, north: north_edge + 1 }) is none
  expect small.cell_at(Point { ..centre, north: south_edge }) is none
}

test "a point is near up to 500 km past each edge, even past two at once" {
  (west, east) = (west_edge - 500_000 * metre, east_edge + 500_000 * metre)
  (south, north) = (south_edge - 500_000 * metre, north_edge + 500_000 * metre)
  (x, y) = (each(west - 1, west, east, east + 1), each(south - 1, south, north, north + 1))
  expect small.is_near(Point { east: x, north: y }) == (west <= x <= east and south <= y <= north)
}

test "the largest grid that a header can give is near the far side of the Earth" {
  vast = Grid { ..small, rows: (1 << 31) - 1, columns: (1 << 31) - 1, cell_size: equator }
  expect vast.is_near(Point { east: equator, north: -equator })
}
