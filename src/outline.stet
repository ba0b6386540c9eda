// Finds the cells that a boundary encloses.
import ./grid { CellSize, Grid, Point }

// The cells of one row in the columns `from..to`. They may lie off the grid.
pub data Run { row: Int, from: Int, to: Int } where from < to

pub fn Run.width(self) -> Int { @to - @from }

// How many of the runs have this cell.
pub spec fn times_in(runs: [Run], row: Int, column: Int) -> Int {
  runs.count(run => run.row == row and run.from <= column < run.to)
}

// A closed line through these corners. The last one joins the first.
pub type Ring = List<Point>

// Returns the cells whose centres are inside an odd number of the rings, so a ring inside another
// is a hole. A centre on the line belongs to the side to its east, or if the line runs east, to
// its south. So two areas with a common border never share a cell, and leave none out.
pub fn enclosed(rings: [Ring], grid: Grid) -> List<Run> {
  tested claim same as plain_enclosed

  var edges = List<Edge>(), top = Int.max_value(), bottom = Int.min_value(), count = 0
  edges.reserve(rings.sum(ring => ring.size))
  for ring in rings {
    var last = Vertex.of(ring.last() else continue, grid)
    for point in ring {
      vertex = Vertex.of(point, grid)
      edges.push(Edge { from: last, to: vertex })
      (top, bottom) = (min(top, vertex.row), max(bottom, vertex.row))
      count += (vertex.row - last.row).abs()
      last = vertex
    }
  }

  // Rings that are far apart, or that cross no row, would leave most of the rows below empty.
  if count == 0 or bottom - top > count { return plain_enclosed(rings, grid) }

  // This is a counting sort by row. `ends` moves from each row's start to its end as it's filled.
  var ends = row_starts(edges, top, bottom), columns = List.filled(count, 0)
  for edge in edges {
    edge.each_crossing(grid.cell_size, (row, column) => {
      columns[ends[row - top]] = column
      ends[row - top] += 1
    })
  }

  var runs = List<Run>(), start = 0
  runs.reserve(count / 2)
  for i, end in ends {
    add_runs(edit runs, top + i, edit columns[start..end])
    start = end
  }

  runs
}

// `x` and `y` are east and south of the grid's origin. `row` is the first that isn't north of it.
data Vertex { x: Offset, y: Offset, row: Offset }

type Offset = Int where -80_000_000_000 <= it <= 80_000_000_000

inline fn Vertex.of(point: Point, grid: Grid) -> Vertex {
  y = grid.origin.north - point.north
  Vertex { x: point.east - grid.origin.east, y, row: y.ceil_div(grid.cell_size) }
}

data Edge { from: Vertex, to: Vertex }

// Counts the crossings before each of the rows `top..=bottom`.
fn row_starts(edges: [Edge], top: Int, bottom: Int) -> List<Int> {
  var starts = List.filled(bottom - top + 1, 0)
  for edge in edges {
    starts[min(edge.from.row, edge.to.row) - top] += 1
    starts[max(edge.from.row, edge.to.row) - top] -= 1
  }

  var in_row = 0, before = 0
  for edit start in starts {
    in_row += replace(edit start, before)
    before += in_row
  }

  starts
}

// An edge that drops less than this, 16 km, has crossings that can be worked out in 64 bits.
const max_short_drop = 1 << 24

// Visits what `add_crossings` would add.
inline fn Edge.each_crossing(self, cell_size: CellSize, visit: fn(Int, Int)) {
  (top, bottom) = if @from.y < @to.y { (@from, @to) } else { (@to, @from) }
  (run, drop) = (bottom.x - top.x, bottom.y - top.y)
  for row in top.row..bottom.row {
    down = row * cell_size - top.y
    column = if drop < max_short_drop {
      (top.x * drop + run * down).ceil_div(drop * cell_size)
    } else {
      Int(-(-(i128(top.x) * drop + i128(run) * down)).floor_div(i128(drop) * cell_size))
    }

    visit(row, column)
  }
}

// `columns` has all the row's crossings, in any order. Most rows have two.
inline fn add_runs(edit runs: List<Run>, row: Int, edit columns: [Int]) {
  if columns.size > 2 { columns.sort() }
  for i in 0..columns.size by 2 {
    (from, to) = (min(columns[i], columns[i + 1]), max(columns[i], columns[i + 1]))
    if from < to { runs.push(Run { row, from, to }) }
  }
}

fn plain_enclosed(rings: [Ring], grid: Grid) -> List<Run> {
  var crossings = List<(Int, Int)>()
  for ring in rings {
    for i, corner in ring {
      add_crossings(edit crossings, corner, ring[(i + 1) % ring.size], grid)
    }
  }

  // A closed line crosses each row an even number of times, going in and then out.
  crossings.sort()
  var runs = List<Run>()
  for i in 0..crossings.size by 2 {
    (row, from) = crossings[i]
    (_, to) = crossings[i + 1]
    if from < to { runs.push(Run { row, from, to }) }
  }

  runs
}

// For each row whose centre line this edge crosses, adds the row and the first column whose centre
// is on the edge or east of it.
fn add_crossings(edit crossings: List<(Int, Int)>, a: Point, b: Point, grid: Grid) {
  (top, bottom) = if a.north > b.north { (a, b) } else { (b, a) }
  (top_x, top_y) = (top.east - grid.origin.east, grid.origin.north - top.north)
  (run, drop) = (i128(bottom.east - top.east), top.north - bottom.north)
  for row in top_y.ceil_div(grid.cell_size)..(top_y + drop).ceil_div(grid.cell_size) {
    // This is how far east the crossing is, times `drop` to keep it whole.
    scaled_x = i128(top_x) * drop + run * (row * grid.cell_size - top_y)
    column = -(-scaled_x).floor_div(i128(drop) * grid.cell_size)
    crossings.push((row, Int(column)))
  }
}
