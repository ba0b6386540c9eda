import ./lengths { metre }

// The centre of the cell at row r and column c is 2c metres east and 2r metres south of (0, 0), so
// corners at whole metres often put a centre exactly on the line.
const lattice = Grid {
  rows: 4,
  columns: 4,
  origin: Point { east: 0, north: 0 },
  cell_size: 2 * metre,
}

type Metres = Int where -4 <= it <= 12
type Corner = (Metres, Metres)

fn ring_of(corners: [Corner]) -> Ring {
  corners.map(((east, south)) => Point { east: east * metre, north: -south * metre })
}

fn times_covered(runs: [Run], row: Int, column: Int) -> Int {
  runs.count(run => run.row == row and run.from <= column < run.to)
}

// Counts the edges that a ray going west from the point would meet.
fn is_inside(rings: [List<Corner>], x: Int, y: Int) -> Bool {
  var met = 0
  for ring in rings {
    for i, (x1, y1) in ring {
      (x2, y2) = ring[(i + 1) % ring.size]
      side = (x - x1) * (y2 - y1) - (y - y1) * (x2 - x1)
      if y1 <= y < y2 and side >= 0 { met += 1 }
      if y2 <= y < y1 and side <= 0 { met += 1 }
    }
  }

  met % 2 == 1
}

test "a square with a hole" {
  outer = ring_of([(-1, -1), (5, -1), (5, 5), (-1, 5), (-1, -1)])
  hole = ring_of([(1, 1), (3, 1), (3, 3), (1, 3)])
  expect enclosed([outer, hole], lattice) == [
    Run { row: 0, from: 0, to: 3 },
    Run { row: 1, from: 0, to: 1 },
    Run { row: 1, from: 2, to: 3 },
    Run { row: 2, from: 0, to: 3 },
  ]
}

test "the runs hold just the cells that a ray finds inside" (rings: List<List<Corner>>) {
  runs = enclosed(rings.map(ring => ring_of(ring)), lattice)
  for row in -3..8 {
    for column in -3..8 {
      expect times_covered(runs, row, column) == Int(is_inside(rings, 2 * column, 2 * row))
    }
  }
}

test "two areas with a common border share out the cells" (top: Metres, bottom: Metres) {
  west = enclosed([ring_of([(-4, 0), (top, 0), (bottom, 8), (-4, 8)])], lattice)
  east = enclosed([ring_of([(top, 0), (12, 0), (12, 8), (bottom, 8)])], lattice)
  for row in 0..4 {
    for column in -2..6 { expect times_covered(west + east, row, column) == 1 }
  }
}

test "long edges and far-apart rings give what the plain version does" (
  rings: List<List<Point>>,
  origin: Point,
  size: u32,
) {
  coarse = Grid { ..lattice, origin, cell_size: 500_000 * metre + 100_001 * Int(size) }
  expect enclosed(rings, coarse) == plain_enclosed(rings, coarse)
}

test "a shallow edge and a steep one, at the far side of the Earth" {
  drop = each(17_000 * metre, equator)
  remote = Grid { ..lattice, origin: Point { east: -equator, north: 0 }, cell_size: 1000 * metre }
  ring: Ring = [
    Point { east: equator, north: 0 },
    Point { east: -equator, north: -drop },
    Point { east: equator, north: -drop },
  ]
  expect enclosed([ring], remote) == plain_enclosed([ring], remote)
}
