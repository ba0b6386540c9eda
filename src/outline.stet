// Finds the cells that a boundary encloses.
import ./grid { Grid, Point }

// The cells of one row in the columns `from..to`. They may lie off the grid.
pub data Run { row: Int, from: Int, to: Int } where from < to

pub fn Run.width(self) -> Int { @to - @from }

// A closed line through these corners. The last one joins the first.
pub type Ring = List<Point>

// Returns the cells whose centres are inside an odd number of the rings, so a ring inside another
// is a hole. A centre on the line belongs to the side to its east, or if the line runs east, to
// its south. So two areas with a common border never share a cell, and leave none out.
pub fn enclosed(rings: [Ring], grid: Grid) -> List<Run> {
  var crossings = List<(Int, Int)>()
  for ring in rings {
    for i, corner in ring {
      add_crossings(edit crossings, corner, ring[(i + 1) % ring.size], grid)
    }
  }

  // A closed line crosses each row an even number of times, going in and then out.
  crossings.sort()
  var runs = List<Run>()
  for i in 0..crossings.size by 2 {
    (row, from) = crossings[i]
    (_, to) = crossings[i + 1]
    if from < to { runs.push(Run { row, from, to }) }
  }

  runs
}

// For each row whose centre line this edge crosses, adds the row and the first column whose centre
// is on the edge or east of it.
fn add_crossings(edit crossings: List<(Int, Int)>, a: Point, b: Point, grid: Grid) {
  (top, bottom) = if a.north > b.north { (a, b) } else { (b, a) }
  (top_x, top_y) = (top.east - grid.origin.east, grid.origin.north - top.north)
  (run, drop) = (i128(bottom.east - top.east), top.north - bottom.north)
  for row in top_y.ceil_div(grid.cell_size)..(top_y + drop).ceil_div(grid.cell_size) {
    // This is how far east the crossing is, times `drop` to keep it whole.
    scaled_x = i128(top_x) * drop + run * (row * grid.cell_size - top_y)
    column = -(-scaled_x).floor_div(i128(drop) * grid.cell_size)
    crossings.push((row, Int(column)))
  }
}
