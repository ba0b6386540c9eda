// The cells that an area covers. A district has hundreds of thousands of runs, so they're packed
// into about four bytes each.
import ./outline { Run }

// The rows `top..bottom` and the columns `left..right`.
pub data Bounds { top: Int, bottom: Int, left: Int, right: Int }

pub fn Bounds.cells(self) -> Int { (@bottom - @top) * (@right - @left) }

pub fn Bounds.join(self, other: Bounds) -> Bounds {
  Bounds {
    top: min(@top, other.top),
    bottom: max(@bottom, other.bottom),
    left: min(@left, other.left),
    right: max(@right, other.right),
  }
}

fn bounds_of(run: Run) -> Bounds {
  Bounds { top: run.row, bottom: run.row + 1, left: run.from, right: run.to }
}

// Says where a run is from the one before it. `shift` is how much further east it starts, and
// `width_and_row` is twice its width, plus 1 if it's in the next row.
data Step { shift: i16, width_and_row: u16 }

inline fn Step.between(last: Run, next: Run) -> Step? {
  down = next.row - last.row
  if not 0 <= down <= 1 { return none }
  Step {
    shift: try i16.of(next.from - last.from),
    width_and_row: try u16.of(2 * next.width() + down),
  }
}

inline fn Step.after(self, last: Run) -> Run {
  from = last.from + @shift
  Run { row: last.row + (@width_and_row & 1), from, to: from + (@width_and_row >> 1) }
}

// A run in full, and where the steps that follow it begin.
data Leg { first: Run, first_step: Size }

// Unpacking has to start at a leg, so this limits the work of finding a row.
const max_steps = 64

// `size` counts the cells, including any that lie off the grid.
pub type Footprint {
  pub readonly size: Size,
  pub readonly bounds: Bounds,
  legs: List<Leg>,
  steps: List<Step>,
}

// The runs have to be in order of their rows.
pub fn Footprint.of(runs: [Run]) -> Footprint {
  require runs.is_sorted_by(run => run.row)
  claim result.size == runs.sum(run => run.width())
  tested claim result.runs() == runs

  var size = 0, legs = List<Leg>(), steps = List<Step>(), steps_left = 0
  var bounds = runs.first().map(run => bounds_of(run))
    else Bounds { top: 0, bottom: 0, left: 0, right: 0 }
  legs.reserve(runs.size.ceil_div(max_steps))
  steps.reserve(runs.size)
  for i, run in runs {
    size += run.width()
    bounds = bounds.join(bounds_of(run))
    if steps_left > 0 and Step.between(runs[i - 1], run) is some(step) {
      steps.push(step)
      steps_left -= 1
    } else {
      legs.push(Leg { first: run, first_step: steps.size })
      steps_left = max_steps
    }
  }

  Footprint { size, bounds, legs, steps }
}

pub fn Footprint.run_count(self) -> Size { @legs.size + @steps.size }

// Visits the runs in the rows `top..bottom`, in order.
pub inline fn Footprint.each_run(self, top: Int, bottom: Int, visit: fn(Run)) {
  for at in max(@legs.partition_point(leg => leg.first.row < top) - 1, 0)..@legs.size {
    var run = @legs[at].first, next = @legs[at].first_step
    end = @legs.get(at + 1)?.first_step else @steps.size
    loop {
      if run.row >= bottom { return }
      if run.row >= top { visit(run) }
      if next >= end { break }
      run = @steps[next].after(run)
      next += 1
    }
  }
}

pub fn Footprint.runs(self) -> List<Run> {
  var runs = List<Run>()
  @each_run(@bounds.top, @bounds.bottom, run => runs.push(run))
  runs
}
