// Finds the cells that a boundary encloses.
part proofs/outline

import ./grid { CellSize, Grid }
import ./lengths { Point, equator }

// The cells of one row in the columns `from..to`. They may lie off the grid.
pub data Run { row: Int, from: Int, to: Int } where from < to

pub fn Run.width(self) -> Int { @to - @from }

// How many of the runs have this cell.
pub spec fn times_in(runs: [Run], row: Int, column: Int) -> Int {
  runs.count(run => run.row == row and run.from <= column < run.to)
}

// A closed line through these corners. The last one joins the first.
pub type Ring = List<Point>

// A cell, which may lie off the grid.
pub spec data Place { row: Int, column: Int }

// Whether a ray going west from the cell's centre would meet the edge between these corners. An
// edge includes its northern end, and not its southern one.
pub spec fn Place.meets(self, a: Point, b: Point, grid: Grid) -> Bool {
  opaque

  (top, bottom) = if a.north > b.north { (a, b) } else { (b, a) }
  east = grid.origin.east + @column * grid.cell_size
  north = grid.origin.north - @row * grid.cell_size
  bottom.north < north <= top.north
    and (top.north - north) * (bottom.east - top.east)
      <= (east - top.east) * (top.north - bottom.north)
}

// How many it meets of the edges that end at the ring's first `count` corners.
pub spec fn Place.edges_met(self, ring: [Point], count: Int, grid: Grid) -> Int {
  decreases count
  claim result >= 0

  if not 0 < count <= ring.size { return 0 }
  previous = ring[if count == 1 { ring.size - 1 } else { count - 2 }]
  @edges_met(ring, count - 1, grid) + Int(@meets(previous, ring[count - 1], grid))
}

pub spec fn Place.all_met(self, rings: [Ring], grid: Grid) -> Int {
  claim result >= 0

  rings.sum(ring => @edges_met(ring, ring.size, grid))
}

pub spec fn Place.is_inside(self, rings: [Ring], grid: Grid) -> Bool {
  @all_met(rings, grid) % 2 == 1
}

// How many of the rings it's inside, taking each by itself.
pub spec fn Place.rings_around(self, rings: [Ring], grid: Grid) -> Int {
  rings.count(ring => @edges_met(ring, ring.size, grid) % 2 == 1)
}

pub proof fn rings_add_up(place: Place, rings: [Ring], grid: Grid) {
  claim place.all_met(rings, grid) % 2 == place.rings_around(rings, grid) % 2

  if rings.size > 0 { rings_add_up(place, rings[..rings.size - 1], grid) }
}

// Whether the runs have each cell that's inside once, and no others.
pub spec fn are_inside(runs: [Run], rings: [Ring], grid: Grid) -> Bool {
  every place: Place {
    times_in(runs, place.row, place.column) == Int(place.is_inside(rings, grid))
  }
}

// Returns the cells whose centres are inside an odd number of the rings, so a ring inside another
// is a hole. A centre on the line belongs to the side to its east, or if the line runs east, to
// its south. So two areas with a common border never share a cell, and leave none out.
pub fn enclosed(rings: [Ring], grid: Grid) -> List<Run> {
  claim are_inside(result, rings, grid)
  tested claim same as plain_enclosed

  Outline { edges, top, bottom, crossings } = take Outline.of(rings, grid)

  // Rings that are far apart, or that cross no row, would leave most of the rows below empty.
  if crossings == 0 or bottom - top > crossings { return plain_enclosed(rings, grid) }

  var columns = List.filled(crossings, 0)
  ends = sort_crossings(edges, top, bottom, grid.cell_size, edit columns)
  spec unsorted = columns

  var runs = List<Run>(), start = 0
  runs.reserve(crossings / 2)
  for i, end in ends {
    invariant start == (if i == 0 { 0 } else { ends[i - 1] }) and columns.size == unsorted.size
    invariant every at in start..columns.size { columns[at] == unsorted[at] }
    invariant every place: Place {
      times_in(runs, place.row, place.column)
        == if place.row < top + i { west_of(edges, place, grid.cell_size) % 2 } else { 0 }
    }

    prove columns[start..end] == columns_in(edges, top + i, grid.cell_size)
    add_runs(edit runs, top + i, edit columns[start..end])
    start = end
  }

  runs
}

// `x` and `y` are east and south of the grid's origin. `row` is the first that isn't north of it.
data Vertex { x: Offset, y: Offset, row: Offset }

type Offset = Int where -2 * equator <= it <= 2 * equator

inline fn Vertex.of(point: Point, grid: Grid) -> Vertex {
  y = grid.origin.north - point.north
  Vertex { x: point.east - grid.origin.east, y, row: y.ceil_div(grid.cell_size) }
}

// It crosses the rows `top.row..bottom.row`.
data Edge { top: Vertex, bottom: Vertex }

inline fn Edge.between(a: Vertex, b: Vertex) -> Edge {
  if a.y < b.y { Edge { top: a, bottom: b } } else { Edge { top: b, bottom: a } }
}

// The edges of some rings, the rows `top..bottom` that they cross, and how often they cross one.
data Outline { edges: List<Edge>, top: Int, bottom: Int, crossings: Int }

inline fn Outline.of(rings: [Ring], grid: Grid) -> Outline {
  claim are_within(result.edges, result.top, result.bottom)
  claim every place: Place {
    west_of(result.edges, place, grid.cell_size) == place.all_met(rings, grid)
  }

  var edges = List<Edge>(), top = Int.max_value(), bottom = Int.min_value(), crossings = 0
  edges.reserve(rings.sum(ring => ring.size))
  for done, ring in rings {
    invariant every place: Place {
      west_of(edges, place, grid.cell_size) == place.all_met(rings[..done], grid)
    }

    var last = Vertex.of(ring.last() else continue, grid)
    for i, point in ring {
      spec previous = ring[if i == 0 { ring.size - 1 } else { i - 1 }]

      invariant are_within(edges, top, bottom) and last == Vertex.of(previous, grid)
      invariant every place: Place {
        west_of(edges, place, grid.cell_size)
          == place.all_met(rings[..done], grid) + place.edges_met(ring, i, grid)
      }

      vertex = Vertex.of(point, grid)
      edge = Edge.between(last, vertex)
      proof edge_is_met(ring[if i == 0 { ring.size - 1 } else { i - 1 }], point, grid)
      edges.push(edge)
      (top, bottom) = (min(top, edge.top.row), max(bottom, edge.bottom.row))
      crossings += edge.bottom.row - edge.top.row
      last = vertex
    }
  }

  Outline { edges, top, bottom, crossings }
}

// This is a counting sort of the crossings' columns by row. It returns where each row's end.
inline fn sort_crossings(
  edges: [Edge],
  top: Int,
  bottom: Int,
  cell_size: CellSize,
  edit columns: [Int],
) -> List<Int> {
  proved require are_within(edges, top, bottom)
  claim result.size == bottom - top + 1
  claim every i, end in result {
    start = if i == 0 { 0 } else { result[i - 1] }
    holds(columns, start, end, columns_in(edges, top + i, cell_size))
  }

  // Each of these moves from its row's start to its end as the row is filled.
  var ends = row_starts(edges, top, bottom)
  proof starts_are_in_order(edges, top, bottom, cell_size)
  for done, edge in edges {
    invariant ends.size == bottom - top + 1
    invariant every i, end in ends {
      holds(
        columns,
        crossings_before(edges, top + i),
        end,
        columns_in(edges[..done], top + i, cell_size),
      )
    }

    prove every i in 0..ends.size {
      crossings_before(edges, top + i) + columns_in(edges[..done + 1], top + i, cell_size).size
        <= crossings_before(edges, top + i + 1)
    } by {
      row_has_room(edges, done + 1, top + i, cell_size)
    }

    for row in edge.top.row..edge.bottom.row {
      invariant ends.size == bottom - top + 1
      invariant every i, end in ends {
        holds(
          columns,
          crossings_before(edges, top + i),
          end,
          columns_in(edges[..if top + i < row { done + 1 } else { done }], top + i, cell_size),
        )
      }

      columns[ends[row - top]] = edge.column_at(row, cell_size)
      ends[row - top] += 1
    }
  }

  ends
}

// Counts the crossings before each of the rows `top..=bottom`.
fn row_starts(edges: [Edge], top: Int, bottom: Int) -> List<Int> {
  proved require are_within(edges, top, bottom)
  claim result.size == bottom - top + 1
  claim every i, start in result { start == crossings_before(edges, top + i) }

  var starts = List.filled(bottom - top + 1, 0)
  for done, edge in edges {
    invariant every i, change in starts {
      change == crossings_in(edges[..done], top + i) - crossings_in(edges[..done], top + i - 1)
    }

    starts[edge.top.row - top] += 1
    starts[edge.bottom.row - top] -= 1
  }

  var in_row = 0, before = 0
  for row in 0..starts.size {
    invariant in_row == crossings_in(edges, top + row - 1)
      and before == crossings_before(edges, top + row)

    // The rows so far have their starts, and the rest still have their changes.
    invariant every i, start in starts {
      start
        == if i < row {
          crossings_before(edges, top + i)
        } else {
          crossings_in(edges, top + i) - crossings_in(edges, top + i - 1)
        }
    }

    in_row += replace(edit starts[row], before)
    before += in_row
  }

  starts
}

// Returns the row's first column whose centre is on the edge or east of it.
inline fn Edge.column_at(self, row: Int, cell_size: CellSize) -> Int {
  claim if @top.y < @bottom.y { result == @exact_column(row, cell_size) }

  (run, drop) = (@bottom.x - @top.x, @bottom.y - @top.y)
  down = row * cell_size - @top.y
  proof if drop > 0 { rounds_up_in_two_steps(@top.x, run * down, drop, cell_size) }
  (@top.x + Int(-(-i128(run) * down).floor_div(drop))).ceil_div(cell_size)
}

// `columns` has all the row's crossings, in any order. Most rows have two.
inline fn add_runs(edit runs: List<Run>, row: Int, edit columns: [Int]) {
  claim every place: Place {
    times_in(runs, place.row, place.column)
      == times_in(old runs, place.row, place.column)
        + if place.row == row { count_up_to(old columns, place.column) % 2 } else { 0 }
  }

  if columns.size > 2 { columns.sort() }
  prove every place: Place {
    count_up_to(columns, place.column) == count_up_to(old columns, place.column)
  }

  var i = 0
  while i < columns.size {
    invariant every place: Place {
      times_in(runs, place.row, place.column)
        == times_in(old runs, place.row, place.column)
          + if place.row == row { count_up_to(columns[..i], place.column) % 2 } else { 0 }
    }

    (from, to) = (min(columns[i], columns[i + 1]), max(columns[i], columns[i + 1]))
    if from < to { runs.push(Run { row, from, to }) }
    proof next_pair_is_apart(columns, i)
    i += 2
  }
}

fn plain_enclosed(rings: [Ring], grid: Grid) -> List<Run> {
  claim are_inside(result, rings, grid)

  // A closed line crosses each row an even number of times, going in and then out.
  crossings = sorted_crossings(rings, grid)
  var runs = List<Run>(), i = 0
  while i < crossings.size {
    // No pair so far spans two rows.
    invariant 0 <= i <= crossings.size and i % 2 == 0 and are_paired(crossings[..i])
    invariant every place: Place {
      times_in(runs, place.row, place.column) == met_among(crossings[..i], place) % 2
    }

    (row, from) = crossings[i]
    (_, to) = crossings[i + 1]
    if from < to { runs.push(Run { row, from, to }) }
    proof next_pair_shares_a_row(crossings, i)
    i += 2
  }

  runs
}

fn sorted_crossings(rings: [Ring], grid: Grid) -> List<(Int, Int)> {
  claim is_in_order(result) and are_paired(result)
  claim every place: Place { met_among(result, place) == place.all_met(rings, grid) }

  var crossings = List<(Int, Int)>()
  for done, ring in rings {
    invariant every place: Place {
      met_among(crossings, place) == place.all_met(rings[..done], grid)
    }

    last = ring.last() else continue
    for i, corner in ring {
      spec reached = if i == 0 { last } else { ring[i - 1] }

      invariant every row: Int {
        (in_row(crossings, row) % 2 == 0)
          == (is_south_of(reached, row, grid) == is_south_of(last, row, grid))
      }

      invariant every place: Place {
        met_among(crossings, place)
          == place.all_met(rings[..done], grid) + place.edges_met(ring, i, grid)
      }

      add_crossings(edit crossings, if i == 0 { last } else { ring[i - 1] }, corner, grid)
    }
  }

  crossings.sort()
  crossings
}

// For each row whose centre line this edge crosses, adds the row and the first column whose centre
// is on the edge or east of it.
fn add_crossings(edit crossings: List<(Int, Int)>, a: Point, b: Point, grid: Grid) {
  claim every row: Int {
    in_row(crossings, row)
      == in_row(old crossings, row) + Int(is_south_of(a, row, grid) != is_south_of(b, row, grid))
  }

  claim every place: Place {
    met_among(crossings, place) == met_among(old crossings, place) + Int(place.meets(a, b, grid))
  }

  (top, bottom) = if a.north > b.north { (a, b) } else { (b, a) }
  (top_x, top_y) = (top.east - grid.origin.east, grid.origin.north - top.north)
  (run, drop) = (i128(bottom.east - top.east), top.north - bottom.north)
  spec edge = Edge.between(Vertex.of(a, grid), Vertex.of(b, grid))
  proof edge_is_met(a, b, grid)
  for row in top_y.ceil_div(grid.cell_size)..(top_y + drop).ceil_div(grid.cell_size) {
    invariant every each: Int {
      in_row(crossings, each) == in_row(old crossings, each) + Int(edge.top.row <= each < row)
    }

    invariant every place: Place {
      met_among(crossings, place)
        == met_among(old crossings, place)
          + Int(place.row < row and edge.is_west_of(place, grid.cell_size))
    }

    // This is how far east the crossing is, times `drop` to keep it whole.
    scaled_x = i128(top_x) * drop + run * (row * grid.cell_size - top_y)
    column = -(-scaled_x).floor_div(i128(drop) * grid.cell_size)
    proof column_is_exact(edge, row, grid.cell_size, top_x, top_y, run, drop)
    crossings.push((row, Int(column)))
  }
}
