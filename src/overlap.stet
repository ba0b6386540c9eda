// Finds cells that are in two areas, or twice in one.
import masks
import parallel
import ./areas { Area, bounds_of }
import ./footprint { Bounds }
import ./outline { Run }

// The cell is the first of a run of the area `east`, and is also in `west`.
pub data Overlap { row: Int, column: Int, west: Size, east: Size }

// Sorting a run takes about as long as looking at this many cells' bits.
const cells_per_run = 2048

// Returns the first overlap, from north to south and then from west to east.
pub fn first(areas: [Area]) -> Overlap? {
  bounds = bounds_of(areas)
  is_dense = bounds.cells() / cells_per_run <= areas.sum(area => area.cells.run_count())
  if is_dense and are_apart(areas, bounds) { none } else { plain_first(areas) }
}

fn plain_first(areas: [Area]) -> Overlap? {
  var owned = List<(Run, Size)>()
  for index, area in areas {
    for run in area.cells.runs() { owned.push((run, index)) }
  }

  owned.sort_by(((run, _)) => (run.row, run.from))
  for i in 1..owned.size {
    (left, west) = owned[i - 1]
    (right, east) = owned[i]
    if left.row == right.row and right.from < left.to {
      return Overlap { row: right.row, column: right.from, west, east }
    }
  }

  none
}

// The cells that are in an odd number of runs are as many as the areas' sizes add up to, unless
// some cell is in more than one.
fn are_apart(areas: [Area], bounds: Bounds, band_cells: Size = 1 << 20) -> Bool {
  height = max(band_cells / max(bounds.right - bounds.left, 1), 1)
  counts = parallel.filled_by((bounds.bottom - bounds.top).ceil_div(height), band => {
    top = bounds.top + band * height
    count_odd_cells(areas, Bounds { ..bounds, top, bottom: min(top + height, bounds.bottom) })
  })

  counts.sum() == areas.sum(area => area.cells.size)
}

// Each run flips a bit at its two ends. Going through the band row after row, the cells that are in
// an odd number of runs then lie between the first and second bits, the third and fourth, and so
// on.
fn count_odd_cells(areas: [Area], band: Bounds) -> Int {
  var ends = List.filled(band.cells() / 64 + 1, u64(0)), runs = List<Run>()
  for area in areas {
    if area.cells.bounds.bottom <= band.top or band.bottom <= area.cells.bounds.top { continue }
    area.cells.unpack(band.top, band.bottom, edit runs)
    for run in runs {
      start = (run.row - band.top) * (band.right - band.left) - band.left
      for end in [start + run.from, start + run.to] { ends[end >> 6] ^= u64(1) << (end & 63) }
    }
  }

  var count = 0, sign = -1
  for at, word in ends {
    var bits = word
    while bits != 0 {
      count += sign * (64 * at + masks.first_set_bit(bits))
      sign = -sign
      bits = masks.clear_first_set_bit(bits)
    }
  }

  count
}
