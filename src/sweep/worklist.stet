// Cuts the areas' runs in one belt into pieces, each in one strip and one tile of the map.
part of sweep

// What has to be tallied in a belt: each strip's pieces, and the totals that they count toward.
data Worklist { jobs: List<Job>, totals: List<Total> = [] }
data Job { first_cell: Size, width: Width, pieces: List<Piece> = [] }

// A guess, which saves growing each strip's list from nothing.
const usual_piece_cells = 128

fn Sweep.worklist(self, areas: [Area], top: Size, bottom: Size) -> Worklist {
  require top < bottom <= @grid.rows
  claim all_fit(result.jobs, result.totals) and are_empty(result.totals)
  claim every question: Question {
    if question.ground.grid == @grid {
      owed_by_jobs(question, result.jobs) == owed_in_rows(question, areas, top, bottom)
    }
  }

  (start, end, width) = (top * @grid.columns, bottom * @grid.columns, 1 << @strip_bits)
  var runs = List<Run>()
  var work = Worklist {
    jobs: List.filled_by((end - start).ceil_div(width), i => Job {
      first_cell: start + (i << @strip_bits),
      width: min(width, end - start - (i << @strip_bits)),
    }),
  }

  for edit job in work.jobs { job.pieces.reserve(width / usual_piece_cells) }
  for position, area in areas {
    invariant every question: Question {
      if question.ground.grid == @grid {
        owed_by_jobs(question, work.jobs)
          == if question.area < position { owed_in_rows(question, areas, top, bottom) } else { 0 }
      }
    }

    @list_area(edit work, position, area, top, bottom, edit runs)
  }

  work
}

// Lists an area's cells in the belt `top..bottom`, a row of tiles at a time.
inline fn Sweep.list_area(
  self,
  edit work: Worklist,
  position: Size,
  area: Area,
  top: Size,
  bottom: Size,
  edit runs: List<Run>,
) {
  spec start = top * @grid.columns
  spec end = bottom * @grid.columns
  proved require top < bottom <= @grid.rows and work.is_sound(start, end, @strip_bits)
  claim work.is_sound(start, end, @strip_bits)
  claim every question: Question {
    if question.ground.grid == @grid {
      adds(question, old work, work, position, in_rows(area.cells.packed, top, bottom))
    }
  }

  bounds = area.cells.bounds
  (first_row, end_row) = (max(bounds.top, top), min(bounds.bottom, bottom))
  (left, right) = (max(bounds.left, 0), min(bounds.right, @grid.columns))
  if first_row >= end_row or left >= right { return }

  var row = first_row
  while row < end_row {
    invariant first_row <= row <= end_row and work.is_sound(start, end, @strip_bits)
    invariant every question: Question {
      if question.ground.grid == @grid {
        adds(question, old work, work, position, in_rows(area.cells.packed, top, row))
      }
    }

    next_row = min(@frame.tile_bottom(row), end_row)
    area.cells.unpack(row, next_row, edit runs)
    @list_runs(edit work, top, bottom, position, @frame.tile_at(row, left), left, right, runs)
    prove every question: Question {
      question.ground.over(question.measure, in_rows(area.cells.packed, top, next_row))
        == question.ground.over(question.measure, in_rows(area.cells.packed, top, row))
          + question.ground.over(question.measure, runs)
    } by {
      rows_split(question.ground, question.measure, area.cells.packed, top, row, next_row)
    }

    row = next_row
  }

  prove in_rows(area.cells.packed, top, end_row) == in_rows(area.cells.packed, top, bottom)
}

// Cuts an area's runs in one row of tiles into pieces, each in one tile and one strip. `left` and
// `right` bound the columns that the area has on the grid, and `corner` is the first one's tile.
fn Sweep.list_runs(
  self,
  edit work: Worklist,
  top: Size,
  bottom: Size,
  position: Size,
  corner: Tile,
  left: Size,
  right: Size,
  runs: [Run],
) {
  spec start = top * @grid.columns
  spec end = bottom * @grid.columns
  require left < right <= @grid.columns
  proved require bottom <= @grid.rows and work.is_sound(start, end, @strip_bits)
  proved require every run in runs {
    top <= run.row < bottom and left <= max(run.from, 0) and min(run.to, @grid.columns) <= right
  }

  claim work.is_sound(start, end, @strip_bits)
  claim every question: Question {
    if question.ground.grid == @grid { adds(question, old work, work, position, runs) }
  }

  (bits, tile_width, columns) = (@strip_bits, @frame.tile_width, @grid.columns)
  (first_total, west) = (work.totals.size, @frame.tile_end(left) - tile_width)
  tiles = (right - 1 - west) / tile_width + 1
  add_totals(edit work, position, corner, tiles)
  for done, run in runs {
    invariant every question: Question {
      if question.ground.grid == @grid { adds(question, old work, work, position, runs[..done]) }
    }

    spec before = work
    row_start = run.row * columns
    first = max(run.from, 0)
    var column = first
    while column < min(run.to, columns) {
      invariant first <= column <= max(min(run.to, columns), first)
      invariant every question: Question {
        adds_cells(question, before, work, position, row_start + first, row_start + column)
      }

      tile = (column - west) / tile_width
      to = min(min(run.to, columns), west + (tile + 1) * tile_width)
      spec from = column
      column += add_piece(
        edit work,
        top * columns,
        proof_only(end),
        bits,
        row_start + column,
        row_start + to,
        first_total + tile,
        proof_only(position),
      )
      prove every question: Question {
        adds_cells(question, before, work, position, row_start + first, row_start + column)
      } by {
        ground.between_splits(
          question.ground,
          question.measure,
          row_start + first,
          row_start + from,
          row_start + column,
        )
      }
    }
  }
}

// Adds a total for each of `count` tiles, from `first` eastward.
inline fn add_totals(edit work: Worklist, area: Size, first: Tile, count: Size) {
  claim work.jobs == old work.jobs and work.ends_with(old work.totals.size, count, area)
  claim every at, total in old work.totals { work.totals[at] == total }
  claim if are_empty(old work.totals) { are_empty(work.totals) }

  for i in 0..count {
    work.totals.push(Total { area, tile: (first.0, first.1 + i) })
  }
}

// Adds those of the cells `from..to` that are in the first one's strip, and returns their number.
// `start` and `end` bound the belt's cells.
inline fn add_piece(
  edit work: Worklist,
  start: Int,
  end: ProofOnly<Int>,
  bits: StripBits,
  from: Int,
  to: Int,
  total: Int,
  area: ProofOnly<Size>,
) -> Int {
  proved require work.is_sound(start, end, bits) and start <= from and to <= end
  proved require 0 <= total < work.totals.size and work.totals[total].area == area
  claim 0 < result <= to - from
    and work.totals == old work.totals
    and work.is_sound(start, end, bits)
  claim every question: Question {
    adds_cells(question, old work, work, area, from, from + result)
  }

  at = (from - start) >> bits
  origin = start + (at << bits)
  last = min(to, origin + (1 << bits))
  work.jobs[at].pieces.push(Piece {
    from: u32(from - origin),
    to: u32(last - origin),
    total: u32(total),
    area,
  })

  last - from
}
