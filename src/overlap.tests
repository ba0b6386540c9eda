import ./fixtures { area_of }
import ./outline { Run }

// Sorts all the runs at once.
fn plain_first(areas: [Area]) -> Overlap? {
  var owned = List<(Run, Size)>()
  for index, area in areas {
    for run in area.cells.runs() { owned.push((run, index)) }
  }

  owned.sort_by(((run, _)) => (run.row, run.from))
  for i in 1..owned.size {
    ((left, west), (right, east)) = (owned[i - 1], owned[i])
    if left.row == right.row and right.from < left.to {
      return Overlap { row: right.row, column: right.from, west, east }
    }
  }

  none
}

test "areas may touch, but not share a cell" {
  west = area_of("West", [(0, 0, 5), (200, 0, 5)])
  expect first([area_of("East", [(0, 5, 9), (199, 0, 9)]), west]) is none
  expect first([area_of("East", [(0, 5, 9), (200, 4, 9)]), west])
    == Overlap { row: 200, column: 4, west: 1, east: 0 }
}

type Choice = Int where 0 <= it < 8

// These are on either side of the bands' edges, and at the ends of the Earth.
const some_rows = [-80_000_000, -1, 0, 1, 63, 64, 128, 80_000_000]

test "the bands find what one sort finds" (runs: List<(Choice, Choice, i8, Choice)>) {
  var owned = List.filled(8, List<(Int, Int, Int)>())
  for (area, row, from, width) in runs {
    owned[area].push((some_rows[row], Int(from), Int(from) + 1 + 4 * width))
  }

  all = owned.map(own => area_of("Hill", own))
  expect first(all) == plain_first(all)
}
