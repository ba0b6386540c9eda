import sim

test "a footprint knows its size and its bounds" {
  footprint = Footprint.of([Run { row: -2, from: 5, to: 9 }, Run { row: 7, from: -3, to: 0 }])
  expect footprint.size == 7
  expect footprint.bounds == Bounds { top: -2, bottom: 8, left: -3, right: 9 }
}

// Favors the distances on either side of what a step can hold.
fn any_distance() -> Int {
  if Sim.below(20) > 0 { 1 + Sim.below(300) } else { sim.one_of([32_767, 32_768, 32_769, 1 << 27]) }
}

test "any rows give back the runs that were packed" (count: u8, top: i8, height: u8) {
  var runs = List<Run>(), row = -20, from = 0
  for _ in 0..count {
    row += if Sim.below(40) > 0 { Sim.below(2) } else { 2 }
    from += sim.one_of([-1, 1]) * any_distance()
    runs.push(Run { row, from, to: from + any_distance() })
  }

  var visited = List<Run>()
  Footprint.of(runs).unpack(top, Int(top) + height, edit visited)
  expect visited == runs.filter(run => top <= run.row < Int(top) + height)
}

test "a tall area is found from any row" {
  footprint = Footprint.of(List.filled_by(200, i => Run { row: i / 2, from: i, to: i + 1 }))
  row = each(0..100)
  var runs = List<Run>()
  footprint.unpack(row, row + 1, edit runs)
  expect runs.map(run => run.from) == [2 * row, 2 * row + 1]
}
