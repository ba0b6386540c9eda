// Cuts the areas' runs in one band into pieces, each in one strip and one tile of the map.
part of sweep

// What has to be tallied in a band: each strip's pieces, and the totals that they count toward.
data Plan { jobs: List<Job>, totals: List<Total> = [] }
data Job { first_cell: Size, width: Width, pieces: List<Piece> = [] }

// A guess, which saves growing each strip's list from nothing.
const usual_piece_cells = 128

fn Sweep.plan(self, areas: [Area], top: Size, bottom: Size) -> Plan {
  require top < bottom <= @grid.rows
  claim all_fit(result.jobs, result.totals) and are_empty(result.totals)
  claim every question: Question {
    if question.ground.grid == @grid {
      owed_by_jobs(question, result.jobs) == owed_in_rows(question, areas, top, bottom)
    }
  }

  (start, end, width) = (top * @grid.columns, bottom * @grid.columns, 1 << @strip_bits)
  var runs = List<Run>()
  var plan = Plan {
    jobs: List.filled_by((end - start).ceil_div(width), i => Job {
      first_cell: start + (i << @strip_bits),
      width: min(width, end - start - (i << @strip_bits)),
    }),
  }

  for edit job in plan.jobs { job.pieces.reserve(width / usual_piece_cells) }
  for position, area in areas {
    invariant every question: Question {
      if question.ground.grid == @grid {
        owed_by_jobs(question, plan.jobs)
          == if question.area < position { owed_in_rows(question, areas, top, bottom) } else { 0 }
      }
    }

    @plan_area(edit plan, position, area, top, bottom, edit runs)
  }

  plan
}

// Plans an area's cells in the band `top..bottom`, a row of tiles at a time.
inline fn Sweep.plan_area(
  self,
  edit plan: Plan,
  position: Size,
  area: Area,
  top: Size,
  bottom: Size,
  edit runs: List<Run>,
) {
  spec start = top * @grid.columns
  spec end = bottom * @grid.columns
  proved require top < bottom <= @grid.rows and plan.is_sound(start, end, @strip_bits)
  claim plan.is_sound(start, end, @strip_bits)
  claim every question: Question {
    if question.ground.grid == @grid {
      adds(question, old plan, plan, position, in_rows(area.cells.packed, top, bottom))
    }
  }

  bounds = area.cells.bounds
  (first_row, end_row) = (max(bounds.top, top), min(bounds.bottom, bottom))
  (left, right) = (max(bounds.left, 0), min(bounds.right, @grid.columns))
  if first_row >= end_row or left >= right { return }

  var row = first_row
  while row < end_row {
    invariant first_row <= row <= end_row and plan.is_sound(start, end, @strip_bits)
    invariant every question: Question {
      if question.ground.grid == @grid {
        adds(question, old plan, plan, position, in_rows(area.cells.packed, top, row))
      }
    }

    next_row = min(@frame.tile_bottom(row), end_row)
    area.cells.unpack(row, next_row, edit runs)
    @plan_runs(edit plan, top, bottom, position, @frame.tile_at(row, left), left, right, runs)
    prove every question: Question {
      question.ground.over(question.measure, in_rows(area.cells.packed, top, next_row))
        == question.ground.over(question.measure, in_rows(area.cells.packed, top, row))
          + question.ground.over(question.measure, runs)
    } by {
      rows_split(question.ground, question.measure, area.cells.packed, top, row, next_row)
    }

    row = next_row
  }

  prove in_rows(area.cells.packed, top, end_row) == in_rows(area.cells.packed, top, bottom)
}

// Cuts an area's runs in one row of tiles into pieces, each in one tile and one strip. `left` and
// `right` bound the columns that the area has on the grid, and `corner` is the first one's tile.
fn Sweep.plan_runs(
  self,
  edit plan: Plan,
  top: Size,
  bottom: Size,
  position: Size,
  corner: Tile,
  left: Size,
  right: Size,
  runs: [Run],
) {
  spec start = top * @grid.columns
  spec end = bottom * @grid.columns
  require left < right <= @grid.columns
  proved require bottom <= @grid.rows and plan.is_sound(start, end, @strip_bits)
  proved require every run in runs {
    top <= run.row < bottom and left <= max(run.from, 0) and min(run.to, @grid.columns) <= right
  }

  claim plan.is_sound(start, end, @strip_bits)
  claim every question: Question {
    if question.ground.grid == @grid { adds(question, old plan, plan, position, runs) }
  }

  (bits, tile_width, columns) = (@strip_bits, @frame.tile_width, @grid.columns)
  (first_total, west) = (plan.totals.size, @frame.tile_end(left) - tile_width)
  tiles = (right - 1 - west) / tile_width + 1
  add_totals(edit plan, position, corner, tiles)
  for done, run in runs {
    invariant every question: Question {
      if question.ground.grid == @grid { adds(question, old plan, plan, position, runs[..done]) }
    }

    spec before = plan
    row_start = run.row * columns
    first = max(run.from, 0)
    var column = first
    while column < min(run.to, columns) {
      invariant first <= column <= max(min(run.to, columns), first)
      invariant every question: Question {
        adds_cells(question, before, plan, position, row_start + first, row_start + column)
      }

      tile = (column - west) / tile_width
      to = min(min(run.to, columns), west + (tile + 1) * tile_width)
      spec from = column
      column += add_piece(
        edit plan,
        top * columns,
        proof_only(end),
        bits,
        row_start + column,
        row_start + to,
        first_total + tile,
        proof_only(position),
      )
      prove every question: Question {
        adds_cells(question, before, plan, position, row_start + first, row_start + column)
      } by {
        ground.between_splits(
          question.ground,
          question.measure,
          row_start + first,
          row_start + from,
          row_start + column,
        )
      }
    }
  }
}

// Adds a total for each of `count` tiles, from `first` eastward.
inline fn add_totals(edit plan: Plan, area: Size, first: Tile, count: Size) {
  claim plan.jobs == old plan.jobs and plan.ends_with(old plan.totals.size, count, area)
  claim every at, total in old plan.totals { plan.totals[at] == total }
  claim if are_empty(old plan.totals) { are_empty(plan.totals) }

  for i in 0..count {
    plan.totals.push(Total { area, tile: (first.0, first.1 + i) })
  }
}

// Adds those of the cells `from..to` that are in the first one's strip, and returns their number.
// `start` and `end` bound the band's cells.
inline fn add_piece(
  edit plan: Plan,
  start: Int,
  end: ProofOnly<Int>,
  bits: StripBits,
  from: Int,
  to: Int,
  total: Int,
  area: ProofOnly<Size>,
) -> Int {
  proved require plan.is_sound(start, end, bits) and start <= from and to <= end
  proved require 0 <= total < plan.totals.size and plan.totals[total].area == area
  claim 0 < result <= to - from
    and plan.totals == old plan.totals
    and plan.is_sound(start, end, bits)
  claim every question: Question {
    adds_cells(question, old plan, plan, area, from, from + result)
  }

  at = (from - start) >> bits
  origin = start + (at << bits)
  last = min(to, origin + (1 << bits))
  plan.jobs[at].pieces.push(Piece {
    from: u32(from - origin),
    to: u32(last - origin),
    total: u32(total),
    area,
  })

  last - from
}
