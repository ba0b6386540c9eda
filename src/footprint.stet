// The cells that an area covers. A district has hundreds of thousands of runs, so they're packed
// into about four bytes each.
import ./outline { Run }

// The rows `top..bottom` and the columns `left..right`.
pub data Bounds { top: Int, bottom: Int, left: Int, right: Int }

pub fn Bounds.cells(self) -> Int { (@bottom - @top) * (@right - @left) }

pub fn Bounds.join(self, other: Bounds) -> Bounds {
  Bounds {
    top: min(@top, other.top),
    bottom: max(@bottom, other.bottom),
    left: min(@left, other.left),
    right: max(@right, other.right),
  }
}

pub spec fn Bounds.holds(self, run: Run) -> Bool {
  @top <= run.row < @bottom and @left <= run.from and run.to <= @right
}

// There has to be at least one.
pub fn Bounds.around(all: [Bounds]) -> Bounds {
  claim every each in all { result.join(each) == result }

  var bounds = all[0]
  for each in all { bounds = bounds.join(each) }
  bounds
}

fn Bounds.of_run(run: Run) -> Bounds {
  Bounds { top: run.row, bottom: run.row + 1, left: run.from, right: run.to }
}

// Says where a run is from the one before it. `shift` is how much further east it starts, and
// `width_and_row` is twice its width, plus 1 if it's in the next row.
data Step { shift: i16, width_and_row: u16 }

inline fn Step.between(last: Run, next: Run) -> Step? {
  claim if result is some(step) { step.leads(last, next) }

  down = next.row - last.row
  if not 0 <= down <= 1 { return none }
  Step {
    shift: try i16.of(next.from - last.from),
    width_and_row: try u16.of(2 * next.width() + down),
  }
}

spec fn Step.leads(self, last: Run, next: Run) -> Bool {
  next.row == last.row + @width_and_row % 2
    and next.from == last.from + @shift
    and next.to == next.from + @width_and_row / 2
}

inline fn Step.after(self, last: Run) -> Run {
  claim @leads(last, result)

  from = last.from + @shift
  Run { row: last.row + (@width_and_row & 1), from, to: from + (@width_and_row >> 1) }
}

// A run in full, and where the steps that follow it begin.
data Leg { first: Run, first_step: Size }

// Unpacking has to start at a leg, so this limits the work of finding a row.
const max_steps = 64

// `size` counts the cells, including any that lie off the grid. `packed` has the runs that the legs
// and the steps stand for.
pub type Footprint {
  pub readonly size: Size,
  pub readonly bounds: Bounds,
  pub readonly packed: ProofOnly<List<Run>>,
  legs: List<Leg>,
  steps: List<Step>,
}
  claim @size == @packed.sum(run => run.to - run.from)
  claim every run in @packed { @bounds.holds(run) }
  claim is_in_order(@packed) and are_packed(@packed, @legs, @steps)

spec fn is_in_order(runs: [Run]) -> Bool {
  every j in 0..runs.size {
    every i in 0..j { runs[i].row <= runs[j].row }
  }
}

spec fn end_of(legs: [Leg], at: Int, step_count: Int) -> Int {
  if 0 <= at + 1 < legs.size { legs[at + 1].first_step } else { step_count }
}

// Each leg and each step stands for one run, so the leg at `at` has the run at `at + first_step`.
spec fn are_packed(runs: [Run], legs: [Leg], steps: [Step]) -> Bool {
  runs.size == legs.size + steps.size
    and end_of(legs, -1, steps.size) == 0
    and every at, leg in legs {
      end = end_of(legs, at, steps.size)
      leg.first_step <= end <= steps.size
        and runs[at + leg.first_step] == leg.first
        and every i in leg.first_step..end { steps[i].leads(runs[at + i], runs[at + i + 1]) }
    }
}

pub Footprint is Equal {
  fn equals(self, other: Footprint) -> Bool {
    (@size, @bounds) == (other.size, other.bounds) and @legs == other.legs and @steps == other.steps
  }
}

// The runs have to be in order of their rows.
pub fn Footprint.of(runs: [Run]) -> Footprint {
  require runs.is_sorted_by(run => run.row)
  claim result.packed == runs
  claim result.size == runs.sum(run => run.to - run.from)
  claim result.runs() == runs

  var size = 0, legs = List<Leg>(), steps = List<Step>(), steps_left = 0
  var bounds = runs.first().map(run => Bounds.of_run(run))
    else Bounds { top: 0, bottom: 0, left: 0, right: 0 }
  legs.reserve(runs.size.ceil_div(max_steps))
  steps.reserve(runs.size)
  for i, run in runs {
    // The legs and the steps stand for the runs so far.
    invariant is_in_order(runs[..i]) and are_packed(runs[..i], legs, steps)

    size += run.width()
    bounds = bounds.join(Bounds.of_run(run))
    if steps_left > 0 and Step.between(runs[i - 1], run) is some(step) {
      steps.push(step)
      steps_left -= 1
    } else {
      legs.push(Leg { first: run, first_step: steps.size })
      steps_left = max_steps
    }
  }

  Footprint { size, bounds, packed: proof_only(runs), legs, steps }
}

pub fn Footprint.run_count(self) -> Size { @legs.size + @steps.size }

// Replaces `runs` with those in the rows `top..bottom`, in order. Callers use one list many times.
pub inline fn Footprint.unpack(self, top: Int, bottom: Int, edit runs: List<Run>) {
  claim runs == in_rows(@packed, top, bottom)

  runs.clear()
  first = max(@legs.partition_point(leg => leg.first.row < top) - 1, 0)
  proof none_in_rows(@packed, 0, first + end_of(@legs, first - 1, @steps.size), top, bottom)
  for at in first..@legs.size {
    invariant runs == in_rows(@packed[..at + end_of(@legs, at - 1, @steps.size)], top, bottom)

    var run = @legs[at].first, next = @legs[at].first_step
    end = @legs.get(at + 1)?.first_step else @steps.size
    loop {
      invariant @legs[at].first_step <= next <= end and run == @packed[at + next]
      invariant runs == in_rows(@packed[..at + next], top, bottom)

      if run.row >= bottom {
        proof none_in_rows(@packed, at + next, @packed.size, top, bottom)
        return
      }

      if run.row >= top { runs.push(run) }
      if next >= end { break }
      run = @steps[next].after(run)
      next += 1
    }
  }
}

pub spec fn in_rows(runs: [Run], top: Int, bottom: Int) -> [Run] {
  runs.filter(run => top <= run.row < bottom)
}

proof fn none_in_rows(runs: [Run], from: Int, to: Int, top: Int, bottom: Int) {
  require 0 <= from <= to <= runs.size, every i in from..to { not top <= runs[i].row < bottom }
  claim in_rows(runs[..to], top, bottom) == in_rows(runs[..from], top, bottom)
}

pub fn Footprint.runs(self) -> List<Run> {
  claim result == @packed

  var runs = List<Run>()
  @unpack(@bounds.top, @bounds.bottom, edit runs)
  runs
}

pub fn bounds_of(footprints: [Footprint]) -> Bounds {
  claim every footprint in footprints {
    every run in footprint.packed { result.holds(run) }
  }

  Bounds.around(footprints.map(footprint => footprint.bounds))
}
