import ./fixtures { footprint_of }

test "areas may touch, but not share a cell" {
  west = footprint_of([(0, 0, 5), (200, 0, 5)])
  expect first([footprint_of([(0, 5, 9), (199, 0, 9)]), west]) is none
  expect first([footprint_of([(0, 5, 9), (200, 4, 9)]), west])
    == Overlap { row: 200, column: 4, west: 1, east: 0 }
}

type Choice = Int where 0 <= it < 8

// Two of these are at the ends of the Earth.
const some_rows = [-80_000_000, -1, 0, 1, 63, 64, 128, 80_000_000]

test "areas that are far apart give what one sort does" (runs: List<(Choice, Choice, i8, Choice)>) {
  var owned = List.filled(8, List<(Int, Int, Int)>())
  for (area, row, from, width) in runs {
    owned[area].push((some_rows[row], Int(from), Int(from) + 1 + 4 * width))
  }

  all = owned.map(own => footprint_of(own))
  expect first(all) == plain_first(all)
}

test "counting cells tells what sorting does" (runs: List<(Choice, i8, Choice)>, belt_cells: u16) {
  // The runs are added one at a time, up to the first that overlaps.
  var all = List<Footprint>()
  for (row, from, width) in runs {
    all.push(footprint_of([(Int(row) - 3, Int(from), Int(from) + 1 + 9 * width)]))
    is_apart = plain_first(all) is none
    expect are_apart(all, bounds_of(all), belt_cells) == is_apart
    if not is_apart { break }
  }
}

test "a cell that's in three areas is found" {
  expect first(List.filled(3, footprint_of([(0, 0, 64)])))
    == Overlap { row: 0, column: 0, west: 0, east: 1 }
}
