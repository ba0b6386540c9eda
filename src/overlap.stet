// Finds cells that are in two footprints, or twice in one.
part proofs/overlap

import masks
import parallel
import ./footprint { Bounds, Footprint, bounds_of, in_rows }
import ./outline { Run, times_in }

// The cell is the first of a run of the footprint `east`, and is also in `west`.
pub data Overlap { row: Int, column: Int, west: Size, east: Size }

// Sorting a run takes about as long as looking at this many cells' bits.
const cells_per_run = 2048

// How many runs of all the footprints have this cell.
pub spec fn times_covered(footprints: [Footprint], row: Int, column: Int) -> Int {
  claim result >= 0

  footprints.sum(footprint => times_in(footprint.packed, row, column))
}

pub spec fn covers_no_cell_twice(footprints: [Footprint]) -> Bool {
  every row: Int {
    every column: Int { times_covered(footprints, row, column) <= 1 }
  }
}

// Returns the first overlap, from north to south and then from west to east.
pub fn first(footprints: [Footprint]) -> Overlap? {
  claim if result is some(found) {
    times_covered(footprints, found.row, found.column) > 1
  } else {
    covers_no_cell_twice(footprints)
  }

  bounds = bounds_of(footprints)
  is_dense = bounds.cells() / cells_per_run <= footprints.sum(footprint => footprint.run_count())
  if is_dense and are_apart(footprints, bounds) { none } else { plain_first(footprints) }
}

fn plain_first(footprints: [Footprint]) -> Overlap? {
  claim if result is some(found) {
    times_covered(footprints, found.row, found.column) > 1
  } else {
    covers_no_cell_twice(footprints)
  }

  owned = sorted_runs(footprints)
  for i in 1..owned.size {
    // A run that clears the one before it clears all the earlier ones.
    invariant are_in_line(owned[..min(i, owned.size)])

    (left, west) = owned[i - 1]
    (right, east) = owned[i]
    if left.row == right.row and right.from < left.to {
      return Overlap { row: right.row, column: right.from, west, east }
    }
  }

  prove every row: Int {
    every column: Int { times_owned(owned, row, column) <= 1 }
  } by {
    runs_in_line_are_apart(owned, row, column)
  }

  none
}

// Returns every run with its footprint's position, from north to south and then from west to east.
fn sorted_runs(footprints: [Footprint]) -> List<(Run, Size)> {
  claim every i in 1..result.size {
    (result[i - 1].0.row, result[i - 1].0.from) <= (result[i].0.row, result[i].0.from)
  }

  claim every row: Int {
    every column: Int {
      times_owned(result, row, column) == times_covered(footprints, row, column)
    }
  }

  var owned = List<(Run, Size)>()
  for index, footprint in footprints {
    invariant every row: Int {
      every column: Int {
        times_owned(owned, row, column) == times_covered(footprints[..index], row, column)
      }
    }

    runs = footprint.runs()
    for done, run in runs {
      invariant every row: Int {
        every column: Int {
          times_owned(owned, row, column)
            == times_covered(footprints[..index], row, column) + times_in(runs[..done], row, column)
        }
      }

      owned.push((run, index))
    }
  }

  owned.sort_by(((run, _)) => (run.row, run.from))
  owned
}

// The cells that are in an odd number of runs are as many as the footprints' sizes add up to,
// unless some cell is in more than one. They're counted in belts of whole rows, on all cores.
fn are_apart(footprints: [Footprint], bounds: Bounds, belt_cells: Size = 1 << 20) -> Bool {
  proved require every footprint in footprints {
    every run in footprint.packed { bounds.holds(run) }
  }

  claim if result { covers_no_cell_twice(footprints) }

  height = max(belt_cells / max(bounds.right - bounds.left, 1), 1)
  counts = parallel.filled_by((bounds.bottom - bounds.top).ceil_div(height), belt => {
    top = bounds.top + belt * height
    bottom = top + min(height, bounds.bottom - top)
    count_odd_cells(footprints, Bounds { ..bounds, top, bottom })
  })

  proof {
    belts_add_up(footprints, bounds, height, counts, counts.size)
    all_rows_hold_all_cells(footprints, bounds)
  }

  counts.sum() == footprints.sum(footprint => footprint.size)
}

// Each run flips a bit at its two ends. Going through the belt row after row, the cells that are in
// an odd number of runs then lie between the first and second bits, the third and fourth, and so
// on.
fn count_odd_cells(footprints: [Footprint], belt: Bounds) -> Int {
  proved require every footprint in footprints {
    every run in footprint.packed { belt.left <= run.from and run.to <= belt.right }
  }

  claim is_telling(result, footprints, belt.top, belt.bottom)

  var ends = List.filled(belt.cells() / 64 + 1, u64(0)), runs = List<Run>()
  spec var spans: List<Span> = []
  for done, footprint in footprints {
    invariant are_flipped(ends, spans) and stand_for(spans, belt, footprints[..done], [])

    if footprint.bounds.bottom <= belt.top or belt.bottom <= footprint.bounds.top {
      prove in_rows(footprint.packed, belt.top, belt.bottom) == []
      proof footprint_is_done(spans, belt, footprints[..done + 1])
      continue
    }

    footprint.unpack(belt.top, belt.bottom, edit runs)
    for i, run in runs {
      invariant are_flipped(ends, spans) and stand_for(spans, belt, footprints[..done], runs[..i])

      start = (run.row - belt.top) * (belt.right - belt.left) - belt.left
      flip(edit ends, start + run.from)
      flip(edit ends, start + run.to)
      proof run_is_done(spans, belt, footprints[..done], runs[..i + 1])
      spec spans = spans + [Span { from: start + run.from, to: start + run.to }]
    }
  }

  proof odd_cells_tell(ends, spans, belt, footprints)
  count_between_bits(ends)
}

inline fn flip(edit ends: [u64], at: Int) {
  claim 0 <= at < 64 * ends.size
  claim every x in 0..64 * ends.size { is_set(ends, x) == (is_set(old ends, x) != (x == at)) }

  ends[at >> 6] ^= u64(1) << (at & 63)
}

fn count_between_bits(ends: [u64]) -> Int {
  claim result == signed_count(ends, 64 * ends.size)

  var count = 0, sign = -1
  for at, word in ends {
    var bits = word
    spec var from = 0
    while bits != 0 {
      invariant 0 <= from <= 64
        and every k in 0..64 { has_bit(bits, k) == (k >= from and has_bit(word, k)) }
      invariant count == signed_count(ends, 64 * at + from)
      invariant sign == if is_odd_before(ends, 64 * at + from) { 1 } else { -1 }

      next = masks.first_set_bit(bits)
      proof no_bits_between(ends, 64 * at + from, 64 * at + next)
      count += sign * (64 * at + next)
      sign = -sign
      bits = masks.clear_first_set_bit(bits)
      spec from = next + 1
    }

    proof no_bits_between(ends, 64 * at + from, 64 * at + 64)
  }

  count
}
