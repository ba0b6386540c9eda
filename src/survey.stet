// Goes over an area, and tallies each cell's latest clear reading.
import cores
import time { Date }
import ./areas { Area }
import ./cell { Line, Mask }
import ./frame { Frame, Tile }
import ./grid { Grid }
import ./outline { Run }
import ./scenes { Scene }
import ./strip { Strip, Tally, Width }

// `scenes` has the newest first.
pub data Survey { grid: Grid, scenes: List<Scene>, mask: Mask, line: Line, frame: Frame }

// `tiles` has the same cells as `tally`, by where they are on the map. `oldest` is the date of the
// oldest reading that was used.
pub data Findings { tally: Tally = Tally {}, tiles: Map<Tile, Tally> = Map(), oldest: Date? = none }

spec fn Findings.cells(self) -> Int { @tally.clear + @tally.hidden }

fn Findings.add(edit self, tile: Tile, tally: Tally) {
  @tally.add(tally)
  @tiles.get_or_insert(tile, Tally {}).add(tally)
}

fn Findings.merge(edit self, other: Findings) {
  claim @cells() == (old self).cells() + other.cells()

  @tally.add(other.tally)
  for tile, tally in other.tiles { @tiles.get_or_insert(tile, Tally {}).add(tally) }
  @note_date(other.oldest)
}

fn Findings.note_date(edit self, date: Date?) {
  if date is some(used) and used <= (@oldest else used) { @oldest = used }
}

// This is enough work to be worth handing to another core.
const runs_per_batch = 64

pub fn Survey.of_area(self, area: Area) -> Findings {
  tested claim if succeeds {
    result.tally.clear + result.tally.hidden == area.cells.runs().sum(run => run.width())
  }

  all_runs = area.cells.runs()
  batches = all_runs.chunks(runs_per_batch).list()
  parts = cores.map(batches, runs => @of_runs(runs))
  prove every i in 0..parts.size { parts[i].cells() == batches[i].sum(run => run.width()) }

  var findings = Findings {}
  for at, part in parts {
    invariant findings.cells() == batches[..at].sum(runs => runs.sum(run => run.width()))

    findings.merge(part)
  }

  proof sum_by_pieces(all_runs, batches, run => run.width())
  findings
}

fn Survey.of_runs(self, runs: [Run]) -> Findings {
  claim if succeeds { result.cells() == runs.sum(run => run.width()) }

  var findings = Findings {}
  for run in runs { @add_run(edit findings, run) }
  findings
}

fn Survey.add_run(self, edit findings: Findings, run: Run) {
  claim if succeeds { findings.cells() == (old findings).cells() + run.width() }

  // The columns `from..to` are the part of the run that's on the grid.
  from = min(max(run.from, 0), run.to)
  to = if 0 <= run.row < @grid.rows { @grid.columns.clamp(from, run.to) } else { from }
  @add_off_grid(edit findings, run.row, run.from, from)
  @add_off_grid(edit findings, run.row, to, run.to)

  var column = from
  while column < to {
    width = min(to - column, strip.max_cells)
    @add_strip(edit findings, run.row, column, width)
    column += width
  }
}

// No scene shows these cells, so they're hidden.
fn Survey.add_off_grid(self, edit findings: Findings, row: Int, from: Int, to: Int) {
  require from <= to
  claim findings.cells() == (old findings).cells() + (to - from)

  var column = from
  while column < to {
    end = min(@frame.tile_end(column), to)
    findings.add(@frame.tile_at(row, column), Tally { hidden: end - column })
    column = end
  }
}

fn Survey.add_strip(self, edit findings: Findings, row: Int, from: Int, width: Width) {
  claim if succeeds { findings.cells() == (old findings).cells() + width }

  (cells, oldest) = @latest_clear(row, from, width)
  findings.note_date(oldest)

  var at = 0
  while at < width {
    end = min(@frame.tile_end(from + at) - from, width)
    findings.add(@frame.tile_at(row, from + at), cells.tally(at, end, @line))
    at = end
  }
}

// Returns the cells' latest clear readings, and the date of the oldest of those. Reading the files
// is most of the work, so it stops at the first scene that leaves no cell hidden.
fn Survey.latest_clear(self, row: Int, column: Int, width: Width) -> (Strip, Date?) {
  claim if succeeds { result.0.red.size == width }

  var cells = Strip.new(width), hidden = Int(width), oldest: Date? = none
  var red = List.filled(2 * width, u8(0)), infrared = List.filled(2 * width, u8(0))
  for scene in @scenes {
    scene.read(row, column, edit red, edit infrared)
    filled = cells.fill(red, infrared, @mask)
    if filled > 0 { oldest = scene.date }
    hidden -= filled
    if hidden == 0 { break }
  }

  (cells, oldest)
}
