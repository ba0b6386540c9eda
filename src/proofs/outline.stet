// Why the crossings of each row, taken in pairs, bound the cells that are inside.
part of outline

spec fn Edge.crosses(self, row: Int) -> Bool { @top.row <= row < @bottom.row }

spec fn Edge.exact_column(self, row: Int, cell_size: CellSize) -> Int {
  opaque

  drop = @bottom.y - @top.y
  if drop <= 0 { return 0 }
  (@top.x * drop + (@bottom.x - @top.x) * (row * cell_size - @top.y)).ceil_div(drop * cell_size)
}

spec fn Edge.is_west_of(self, place: Place, cell_size: CellSize) -> Bool {
  @crosses(place.row) and @exact_column(place.row, cell_size) <= place.column
}

spec fn Edge.is_upright(self) -> Bool {
  @top.row == @bottom.row or @top.row < @bottom.row and @top.y < @bottom.y
}

proof fn rounds_up(n: Int, divisor: Int, limit: Int) {
  require divisor > 0
  claim (n.ceil_div(divisor) <= limit) == (n <= limit * divisor)
}

proof fn rounds_up_in_two_steps(x: Int, n: Int, first: Int, second: Int) {
  require first > 0, second > 0
  claim (x - (-n).floor_div(first)).ceil_div(second) == (x * first + n).ceil_div(first * second)

  halfway = x + n.ceil_div(first)
  (in_two, in_one) = (halfway.ceil_div(second), (x * first + n).ceil_div(first * second))
  rounds_up(halfway, second, in_two)
  rounds_up(n, first, in_two * second - x)
  rounds_up(x * first + n, first * second, in_two)
  rounds_up(x * first + n, first * second, in_one)
  rounds_up(n, first, in_one * second - x)
  rounds_up(halfway, second, in_one)
}

proof fn column_is_exact(
  edge: Edge,
  row: Int,
  cell_size: CellSize,
  x: Int,
  y: Int,
  run: Int,
  drop: Int,
) {
  require x == edge.top.x,
    y == edge.top.y,
    run == edge.bottom.x - x,
    drop == edge.bottom.y - y,
    drop > 0
  claim edge.exact_column(row, cell_size)
    == -(-(x * drop + run * (row * cell_size - y))).floor_div(drop * cell_size)

  scaled_x = x * drop + run * (row * cell_size - y)
  prove edge.exact_column(row, cell_size) == scaled_x.ceil_div(drop * cell_size)
}

proof fn edge_is_met(a: Point, b: Point, grid: Grid) {
  spec edge = Edge.between(Vertex.of(a, grid), Vertex.of(b, grid))
  claim edge.is_upright()
  claim every place: Place {
    edge.is_west_of(place, grid.cell_size) == place.meets(a, b, grid)
  } by {
    drop = edge.bottom.y - edge.top.y
    rounds_up(edge.top.y, grid.cell_size, place.row)
    rounds_up(edge.bottom.y, grid.cell_size, place.row)
    if drop > 0 {
      scaled_x =
        edge.top.x * drop + (edge.bottom.x - edge.top.x) * (place.row * grid.cell_size - edge.top.y)
      rounds_up(scaled_x, drop * grid.cell_size, place.column)
    }
  }
}

spec fn are_within(edges: [Edge], top: Int, bottom: Int) -> Bool {
  every edge in edges {
    edge.is_upright() and top <= edge.top.row and edge.bottom.row <= bottom
  }
}

// The columns at which the edges cross this row.
spec fn columns_in(edges: [Edge], row: Int, cell_size: CellSize) -> [Int] {
  claim result.size == crossings_in(edges, row)

  last = edges.last() else return []
  earlier = columns_in(edges[..edges.size - 1], row, cell_size)
  if last.crosses(row) { earlier + [last.exact_column(row, cell_size)] } else { earlier }
}

spec fn count_up_to(columns: [Int], limit: Int) -> Int { columns.count(column => column <= limit) }

spec fn west_of(edges: [Edge], place: Place, cell_size: CellSize) -> Int {
  claim result == count_up_to(columns_in(edges, place.row, cell_size), place.column)
  claim 0 <= result <= crossings_in(edges, place.row)

  last = edges.last() else return 0
  west_of(edges[..edges.size - 1], place, cell_size) + Int(last.is_west_of(place, cell_size))
}

spec fn crossings_in(edges: [Edge], row: Int) -> Int { edges.count(edge => edge.crosses(row)) }

spec fn crossings_before(edges: [Edge], row: Int) -> Int {
  claim result >= 0

  edges.sum(edge => max(min(row, edge.bottom.row) - edge.top.row, 0))
}

proof fn starts_are_in_order(edges: [Edge], top: Int, bottom: Int, cell_size: CellSize) {
  require are_within(edges, top, bottom)
  claim crossings_before(edges, top) == 0
  claim every i in 0..bottom - top + 1 {
    crossings_before(edges, top + i + 1)
      == crossings_before(edges, top + i) + columns_in(edges, top + i, cell_size).size
  }

  claim every j in 0..bottom - top + 1 {
    every i in 0..j {
      crossings_before(edges, top + i + 1) <= crossings_before(edges, top + j)
    }
  }
}

proof fn row_has_room(edges: [Edge], count: Int, row: Int, cell_size: CellSize) {
  require 0 <= count <= edges.size
  claim crossings_before(edges, row) + columns_in(edges[..count], row, cell_size).size
    <= crossings_before(edges, row + 1)
}

// Whether `columns[start..end]` is `wanted`.
spec fn holds(columns: [Int], start: Int, end: Int, wanted: [Int]) -> Bool {
  0 <= start
    and end == start + wanted.size
    and every at in start..end { at < columns.size and columns[at] == wanted[at - start] }
}

proof fn next_pair_is_apart(columns: [Int], at: Int) {
  require 0 <= at, at % 2 == 0, at + 2 <= columns.size
  require columns.size == 2 or every j in 0..columns.size {
    every i in 0..j { columns[i] <= columns[j] }
  }

  spec from = min(columns[at], columns[at + 1])
  spec to = max(columns[at], columns[at + 1])
  claim every place: Place {
    count_up_to(columns[..at + 2], place.column) % 2
      == count_up_to(columns[..at], place.column) % 2 + Int(from <= place.column < to)
  }
}

// The rest is for the plain version, whose crossings are a row and a column each.
spec fn is_in_order(crossings: [(Int, Int)]) -> Bool {
  every j in 0..crossings.size {
    every i in 0..j { crossings[i] <= crossings[j] }
  }
}

spec fn in_row(crossings: [(Int, Int)], row: Int) -> Int { crossings.count(each => each.0 == row) }

spec fn are_paired(crossings: [(Int, Int)]) -> Bool {
  every row: Int { in_row(crossings, row) % 2 == 0 }
}

spec fn met_among(crossings: [(Int, Int)], place: Place) -> Int {
  crossings.count(each => each.0 == place.row and each.1 <= place.column)
}

spec fn is_south_of(point: Point, row: Int, grid: Grid) -> Bool { row < Vertex.of(point, grid).row }

proof fn next_pair_shares_a_row(crossings: [(Int, Int)], at: Int) {
  require 0 <= at, at + 2 <= crossings.size, is_in_order(crossings)
  require are_paired(crossings), are_paired(crossings[..at])

  spec row = crossings[at].0

  require Int.min_value() <= row <= Int.max_value()

  claim crossings[at + 1].0 == row by {
    prove in_row(crossings, row)
      == in_row(crossings[..at + 1], row) + in_row(crossings[at + 1..], row)
  }

  claim are_paired(crossings[..at + 2])

  claim every place: Place {
    is_between = place.row == row and crossings[at].1 <= place.column < crossings[at + 1].1
    met_among(crossings[..at + 2], place) % 2
      == met_among(crossings[..at], place) % 2 + Int(is_between)
  }
}
