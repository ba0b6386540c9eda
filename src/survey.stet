// Goes over an area, and tallies each cell's latest clear reading.
import cores
import time { Date }
import ./areas { Area }
import ./cell { Line, Mask }
import ./grid { Grid }
import ./outline { Run }
import ./scenes { Scene }
import ./strip { Strip, Tally, Width }

// `scenes` has the newest first.
pub data Survey { grid: Grid, scenes: List<Scene>, mask: Mask, line: Line }

// `oldest` is the date of the oldest reading that was used.
pub data Findings { tally: Tally = Tally {}, oldest: Date? = none }

fn Findings.note_date(edit self, date: Date?) {
  if date is some(used) and used <= (@oldest else used) { @oldest = used }
}

// This is enough work to be worth handing to another core.
const runs_per_batch = 64

pub fn Survey.of_area(self, area: Area) -> Findings {
  tested claim if succeeds { result.tally.clear + result.tally.hidden == area.size() }

  var findings = Findings {}
  for part in cores.map(area.runs.chunks(runs_per_batch).list(), runs => @of_runs(runs)) {
    findings.tally.add(part.tally)
    findings.note_date(part.oldest)
  }

  findings
}

fn Survey.of_runs(self, runs: [Run]) -> Findings {
  claim if succeeds {
    result.tally.clear + result.tally.hidden == runs.sum(run => run.width())
  }

  var findings = Findings {}
  for run in runs { @add_run(edit findings, run) }
  findings
}

fn Survey.add_run(self, edit findings: Findings, run: Run) {
  claim if succeeds {
    findings.tally.clear + findings.tally.hidden
      == old findings.tally.clear + old findings.tally.hidden + run.width()
  }

  // No scene shows the cells that lie off the grid, so they're hidden.
  from = run.from.clamp(0, @grid.columns)
  to = if 0 <= run.row < @grid.rows { run.to.clamp(0, @grid.columns) } else { from }
  findings.tally.hidden += run.width() - (to - from)

  var column = from
  while column < to {
    width = min(to - column, strip.max_cells)
    (cells, oldest) = @latest_clear(run.row, column, width)
    findings.tally.add(cells.tally(0, width, @line))
    findings.note_date(oldest)
    column += width
  }
}

// Returns the cells' latest clear readings, and the date of the oldest of those. Reading the files
// is most of the work, so it stops at the first scene that leaves no cell hidden.
fn Survey.latest_clear(self, row: Int, column: Int, width: Width) -> (Strip, Date?) {
  claim if succeeds { result.0.red.size == width }

  var cells = Strip.new(width), hidden = Int(width), oldest: Date? = none
  var red = List.filled(2 * width, u8(0)), infrared = List.filled(2 * width, u8(0))
  for scene in @scenes {
    scene.read(row, column, edit red, edit infrared)
    filled = cells.fill(red, infrared, @mask)
    if filled > 0 { oldest = scene.date }
    hidden -= filled
    if hidden == 0 { break }
  }

  (cells, oldest)
}
