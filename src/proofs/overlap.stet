// Why sorting and counting both rule out an overlap.
part of overlap

spec fn times_owned(owned: [(Run, Size)], row: Int, column: Int) -> Int {
  owned.count(each => each.0.row == row and each.0.from <= column < each.0.to)
}

// Whether each run ends before all the later ones begin.
spec fn are_in_line(owned: [(Run, Size)]) -> Bool {
  every j in 0..owned.size {
    every i in 0..j {
      (owned[i].0.row, owned[i].0.to) <= (owned[j].0.row, owned[j].0.from)
    }
  }
}

proof fn runs_in_line_are_apart(owned: [(Run, Size)], row: Int, column: Int) {
  require are_in_line(owned)
  claim times_owned(owned, row, column) <= 1

  if owned.size > 0 { runs_in_line_are_apart(owned[..owned.size - 1], row, column) }
}

// A run, by the positions of its ends among a belt's cells.
spec data Span { from: Int, to: Int }

spec fn position(belt: Bounds, row: Int, column: Int) -> Int {
  (row - belt.top) * (belt.right - belt.left) - belt.left + column
}

spec fn depth(spans: [Span], x: Int) -> Int { spans.count(span => span.from <= x < span.to) }

spec fn is_set(ends: [u64], x: Int) -> Bool {
  0 <= x < 64 * ends.size and has_bit(ends[x / 64], x % 64)
}

// Whether a bit is set just where the number of spans goes from even to odd, or back.
spec fn are_flipped(ends: [u64], spans: [Span]) -> Bool {
  (every span in spans { 0 <= span.from < span.to < 64 * ends.size })
    and every x in 0..64 * ends.size {
      is_set(ends, x) == (depth(spans, x) % 2 != depth(spans, x - 1) % 2)
    }
}

spec fn size_of(runs: [Run]) -> Int { runs.sum(run => run.to - run.from) }

spec fn size_in_rows(footprints: [Footprint], top: Int, bottom: Int) -> Int {
  footprints.sum(footprint => size_of(in_rows(footprint.packed, top, bottom)))
}

// Whether the spans are those of the footprints' runs in the belt, and of some more runs.
spec fn stand_for(spans: [Span], belt: Bounds, footprints: [Footprint], more: [Run]) -> Bool {
  opaque

  spans.sum(span => span.to - span.from)
      == size_in_rows(footprints, belt.top, belt.bottom) + size_of(more)
    and every row in belt.top..belt.bottom {
      every column: Int {
        times_covered(footprints, row, column) + times_in(more, row, column)
          <= depth(spans, position(belt, row, column))
      }
    }
}

proof fn run_is_done(spans: [Span], belt: Bounds, footprints: [Footprint], runs: [Run]) {
  require runs.size > 0, stand_for(spans, belt, footprints, runs[..runs.size - 1])

  spec run = runs[runs.size - 1]
  claim stand_for(
    spans + [Span { from: position(belt, run.row, run.from), to: position(belt, run.row, run.to) }],
    belt,
    footprints,
    runs,
  )
}

proof fn footprint_is_done(spans: [Span], belt: Bounds, footprints: [Footprint]) {
  require footprints.size > 0
  require stand_for(
    spans,
    belt,
    footprints[..footprints.size - 1],
    in_rows(footprints[footprints.size - 1].packed, belt.top, belt.bottom),
  )
  claim stand_for(spans, belt, footprints, [])
}

spec fn is_odd_before(ends: [u64], x: Int) -> Bool {
  decreases x

  x > 0 and is_odd_before(ends, x - 1) != is_set(ends, x - 1)
}

// Takes the positions of the first, third and so on of the bits before x from those of the others.
spec fn signed_count(ends: [u64], x: Int) -> Int {
  decreases x

  if x <= 0 { return 0 }
  change = if is_odd_before(ends, x - 1) { x - 1 } else { 1 - x }
  signed_count(ends, x - 1) + if is_set(ends, x - 1) { change } else { 0 }
}

proof fn no_bits_between(ends: [u64], from: Int, to: Int) {
  require 0 <= from <= to, every x in from..to { not is_set(ends, x) }
  claim is_odd_before(ends, to) == is_odd_before(ends, from)
  claim signed_count(ends, to) == signed_count(ends, from)
}

spec fn size_before(spans: [Span], x: Int) -> Int {
  spans.sum(span => max(min(x, span.to) - span.from, 0))
}

proof fn one_more_cell(spans: [Span], x: Int) {
  claim size_before(spans, x + 1) == size_before(spans, x) + depth(spans, x)
}

// Each cell before `end` adds its depth to the spans' size, and at most 1 to the odd cells.
proof fn odd_cells_before(ends: [u64], spans: [Span], end: Int) {
  require are_flipped(ends, spans), 0 <= end <= 64 * ends.size
  decreases end

  spec odd_cells = signed_count(ends, end) + if is_odd_before(ends, end) { end } else { 0 }
  claim is_odd_before(ends, end) == (depth(spans, end - 1) % 2 == 1)
  claim odd_cells <= size_before(spans, end)
  claim if odd_cells == size_before(spans, end) {
    every x in 0..end { depth(spans, x) <= 1 }
  }

  if end > 0 {
    odd_cells_before(ends, spans, end - 1)
    one_more_cell(spans, end - 1)
  }
}

// Whether the count is at most the footprints' size in these rows, and only that if they're apart
// there.
spec fn is_telling(count: Int, footprints: [Footprint], top: Int, bottom: Int) -> Bool {
  size = size_in_rows(footprints, top, bottom)
  count <= size
    and if count == size {
      every row in top..bottom {
        every column: Int { times_covered(footprints, row, column) <= 1 }
      }
    }
}

proof fn odd_cells_tell(ends: [u64], spans: [Span], belt: Bounds, footprints: [Footprint]) {
  require are_flipped(ends, spans), stand_for(spans, belt, footprints, [])
  claim is_telling(signed_count(ends, 64 * ends.size), footprints, belt.top, belt.bottom)

  end = 64 * ends.size
  odd_cells_before(ends, spans, end)
  prove size_before(spans, end) == spans.sum(span => span.to - span.from)
  prove every x: Int { 0 <= x < end - 1 or depth(spans, x) == 0 }
}

proof fn rows_split(footprints: [Footprint], top: Int, middle: Int, bottom: Int) {
  require top <= middle <= bottom
  claim size_in_rows(footprints, top, bottom)
    == size_in_rows(footprints, top, middle) + size_in_rows(footprints, middle, bottom)

  prove every footprint in footprints {
    size_of(in_rows(footprint.packed, top, bottom))
      == size_of(in_rows(footprint.packed, top, middle))
        + size_of(in_rows(footprint.packed, middle, bottom))
  }
}

spec fn belt_top(bounds: Bounds, height: Int, belt: Int) -> Int {
  min(bounds.top + belt * height, bounds.bottom)
}

proof fn belts_add_up(
  footprints: [Footprint],
  bounds: Bounds,
  height: Int,
  counts: [Int],
  done: Int,
) {
  require height > 0, 0 <= done <= counts.size
  require every belt, count in counts {
    is_telling(
      count,
      footprints,
      belt_top(bounds, height, belt),
      belt_top(bounds, height, belt + 1),
    )
  }

  decreases done
  claim is_telling(
    counts[..done].sum(),
    footprints,
    belt_top(bounds, height, 0),
    belt_top(bounds, height, done),
  )

  if done > 0 {
    belts_add_up(footprints, bounds, height, counts, done - 1)
    rows_split(
      footprints,
      belt_top(bounds, height, 0),
      belt_top(bounds, height, done - 1),
      belt_top(bounds, height, done),
    )
  }
}

proof fn all_rows_hold_all_cells(footprints: [Footprint], bounds: Bounds) {
  require every footprint in footprints {
    every run in footprint.packed { bounds.holds(run) }
  }

  spec top = min(bounds.top, bounds.bottom)
  claim size_in_rows(footprints, top, bounds.bottom) == footprints.sum(footprint => footprint.size)
  claim every row: Int {
    every column: Int {
      top <= row < bounds.bottom or times_covered(footprints, row, column) == 0
    }
  }

  prove every footprint in footprints {
    in_rows(footprint.packed, top, bounds.bottom) == footprint.packed
  }
}
