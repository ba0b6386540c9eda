// Sweeps the grid from north to south, and tallies each cell's latest clear reading.
part sweep/worklist, proofs/sweep

import cores
import time { Date }
import ./areas { Area, bounds_of }
import ./cell { Line, Mask }
import ./footprint { in_rows }
import ./frame { Frame, Tile }
import ./grid { Grid }
import ./ground { Ground, Measure, Question }
import ./outline { Run }
import ./scenes { Scene }
import ./strip { Piece, Strip, Tally, Total, Width }

// A strip has 2 to the power of `strip_bits` cells.
pub data Sweep {
  grid: Grid,
  scenes: List<Scene>,
  mask: Mask,
  line: Line,
  frame: Frame,
  strip_bits: StripBits = 15,
}

pub type StripBits = Int where 0 <= it <= 15

// `tiles` has the same cells as `tally`, by where they are on the map, and is in order. `oldest` is
// the date of the oldest reading that was used.
pub data Findings { tally: Tally = Tally {}, tiles: List<(Tile, Tally)> = [], oldest: Date? = none }

fn Findings.add(edit self, tile: Tile, tally: Tally) {
  claim @oldest == old @oldest and @tally.forage == old @tally.forage + tally.forage
  claim @tally.clear == old @tally.clear + tally.clear
    and @tally.hidden == old @tally.hidden + tally.hidden

  @tally.add(tally)
  at = @tiles.partition_point(((earlier, _)) => earlier < tile)
  if @tiles.get(at)?.0 != tile { @tiles.insert(at, (tile, Tally {})) }
  @tiles[at].1.add(tally)
}

fn Findings.note_date(edit self, date: Date) {
  if date <= (@oldest else date) { @oldest = date }
}

// Whether these pictures are what the sweep's scenes have held whenever they were read.
pub spec fn Sweep.has_seen(self, ground: Ground) -> Bool { @is_of(ground) and ground.was_read() }

pub spec fn Sweep.is_of(self, ground: Ground) -> Bool {
  ground.grid == @grid
    and ground.mask == @mask
    and ground.line == @line
    and ground.pictures.size == @scenes.size
    and every n, scene in @scenes { ground.pictures[n].date == scene.date }
}

// Whether these are the findings that the plain rules give for the cells of these runs.
pub spec fn Findings.are_right(self, ground: Ground, runs: [Run]) -> Bool {
  @tally.clear == ground.over(:clear, runs)
    and @tally.forage == ground.over(:forage, runs)
    and (if @oldest is some(date) {
      any picture in ground.pictures { picture.date == date }
    })
    and every n, picture in ground.pictures {
      (@oldest is some(date) and date <= picture.date) == (ground.over(:from_scene(n), runs) > 0)
    }
}

// A belt is the rows that one core takes at a time, which is about this many strips.
const strips_per_belt = 16

// Returns the findings of each area, in order.
pub fn Sweep.of_areas(self, areas: [Area]) -> List<Findings> {
  proved require scenes.are_newest_first(@scenes)
  claim never uses files except [Scene.read]
  claim if succeeds {
    result.size == areas.size and every i, area in areas {
      result[i].tally.clear + result[i].tally.hidden == area.cells.size
    }
  }

  // An area's clear count, forage and Age come from its own cells' latest clear readings.
  claim every ground: Ground {
    if succeeds and @has_seen(ground) {
      result.size == areas.size
        and every i, area in areas { result[i].are_right(ground, area.cells.packed) }
    }
  }

  findings = @gather(areas)

  // Any ground will do for counting the cells.
  spec blank = Ground { grid: @grid, pictures: [], mask: @mask, line: @line }
  prove every i in 0..areas.size {
    findings[i].tally.clear + findings[i].tally.hidden == areas[i].cells.size
  } by {
    question = Question { ground: blank, measure: :cells, area: i }
    prove @can_count(question)
    size_adds_up(self, question, areas, findings)
  }

  prove every ground: Ground {
    if @has_seen(ground) {
      every i, area in areas { findings[i].are_right(ground, area.cells.packed) }
    }
  } by {
    answers_are_right(self, ground, areas, findings)
  }

  findings
}

fn Sweep.gather(self, areas: [Area]) -> List<Findings> {
  proved require scenes.are_newest_first(@scenes)
  claim if succeeds { result.size == areas.size and @dates_are_scenes(result) }
  claim every question: Question {
    if succeeds and @can_count(question) { @answers(question, areas, result) }
  }

  claim every question: Question {
    if succeeds and @can_answer(question) { @answers(question, areas, result) }
  }

  bounds = bounds_of(areas)
  first_row = max(bounds.top, 0)
  end_row = max(min(bounds.bottom, @grid.rows), first_row)
  belts = @belts_of(first_row, end_row)
  parts = cores.map(belts, belt => @of_belt(areas, belt.top, belt.bottom))
  prove every question: Question {
    if @can_count(question) {
      every i, belt in belts {
        give(parts[i], question, owed_in_rows(question, areas, belt.top, belt.bottom))
      }
    }
  }

  prove every question: Question {
    if @can_answer(question) {
      every i, belt in belts {
        give(parts[i], question, owed_in_rows(question, areas, belt.top, belt.bottom))
      }
    }
  }

  var findings = areas.map(area => @off_grid(area))
  for done, totals in parts {
    spec row = if done == 0 { first_row } else { belts[done - 1].bottom }

    invariant findings.size == areas.size and @dates_are_scenes(findings)
    invariant every question: Question {
      if @can_count(question) { @has_swept(question, areas, findings, first_row, row) }
    }

    invariant every question: Question {
      if @can_answer(question) { @has_swept(question, areas, findings, first_row, row) }
    }

    @merge(edit findings, totals)
    proof owed_rows_split(areas, first_row, belts[done].top, belts[done].bottom)
  }

  // No area has a cell on the grid outside the belts' rows, so nothing is still owed.
  proof all_rows_are_swept(self, areas, findings, first_row, end_row)
  findings
}

// The rows `top..bottom`.
data Belt { top: Size, bottom: Size }

fn Sweep.belts_of(self, first_row: Size, end_row: Size) -> List<Belt> {
  require first_row <= end_row
  claim every i, belt in result {
    belt.top == (if i == 0 { first_row } else { result[i - 1].bottom })
      and first_row <= belt.top < belt.bottom <= end_row
  }

  claim end_row == (result.last()?.bottom else first_row)

  height = max((strips_per_belt << @strip_bits) / @grid.columns, 1)
  var belts = List<Belt>(), top = first_row
  while top < end_row {
    bottom = min(top + height, end_row)
    belts.push(Belt { top, bottom })
    top = bottom
  }

  belts
}

fn Sweep.merge(self, edit findings: [Findings], totals: [Total]) {
  proved require scenes.are_newest_first(@scenes) and @dates_are_scenes(findings)
  claim @dates_are_scenes(findings)
  claim every question: Question {
    question.measure.agrees(
      @found(question, findings),
      @found(question, old findings) + strip.counted(question, totals),
    )
  }

  for done, total in totals {
    invariant every question: Question {
      question.measure.agrees(
        @found(question, findings),
        @found(question, old findings) + strip.counted(question, totals[..done]),
      )
    }

    @add_total(edit findings[total.area], total)
  }
}

fn Sweep.add_total(self, edit findings: Findings, total: Total) {
  proved require scenes.are_newest_first(@scenes)
  claim findings.oldest == old findings.oldest
    or any scene in @scenes { findings.oldest == scene.date }
  claim every measure: Measure {
    measure.agrees(
      @amount(measure, findings),
      @amount(measure, old findings) + total.amount(measure),
    )
  }

  if total.tally != (Tally {}) { findings.add(total.tile, total.tally) }
  if total.scenes > 0 { findings.note_date(@scenes[total.scenes - 1].date) }
}

// No scene shows the cells that are off the grid, so they're hidden.
fn Sweep.off_grid(self, area: Area) -> Findings {
  claim result.tally.clear == 0 and result.tally.forage == 0 and result.oldest is none
  claim result.tally.hidden == cells_off(@grid, area.cells.packed)

  var findings = Findings {}
  if area.cells.bounds.join(@grid.bounds()) == @grid.bounds() { return findings }

  runs = area.cells.runs()
  for run in runs {
    // The columns `from..to` are the part of the run that's on the grid.
    from = min(max(run.from, 0), run.to)
    to = if 0 <= run.row < @grid.rows { @grid.columns.clamp(from, run.to) } else { from }
    @add_hidden(edit findings, run.row, run.from, from)
    @add_hidden(edit findings, run.row, to, run.to)
  }

  findings
}

fn Sweep.add_hidden(self, edit findings: Findings, row: Int, from: Int, to: Int) {
  require from <= to
  claim findings.tally.hidden == old findings.tally.hidden + (to - from)
  claim findings.tally.clear == old findings.tally.clear
    and findings.tally.forage == old findings.tally.forage
  claim findings.oldest == old findings.oldest

  var column = from
  while column < to {
    end = min(@frame.tile_end(column), to)
    findings.add(@frame.tile_at(row, column), Tally { hidden: end - column })
    column = end
  }
}

fn Sweep.of_belt(self, areas: [Area], top: Size, bottom: Size) -> List<Total> {
  require top < bottom <= @grid.rows
  claim every question: Question {
    if succeeds and @can_count(question) {
      give(result, question, owed_in_rows(question, areas, top, bottom))
    }
  }

  claim every question: Question {
    if succeeds and @can_answer(question) {
      give(result, question, owed_in_rows(question, areas, top, bottom))
    }
  }

  Worklist { jobs, totals } = take @worklist(areas, top, bottom)
  if totals.is_empty() {
    prove every job in jobs { job.pieces.size == 0 }

    return []
  }

  @run(jobs, take totals)
}

fn Sweep.run(self, jobs: [Job], take empty: List<Total>) -> List<Total> {
  proved require all_fit(jobs, empty) and are_empty(empty)
  claim every question: Question {
    if succeeds and @can_count(question) { give(result, question, owed_by_jobs(question, jobs)) }
  }

  claim every question: Question {
    if succeeds and @can_answer(question) { give(result, question, owed_by_jobs(question, jobs)) }
  }

  var cells = Strip.new(jobs[0].width), totals = empty
  for job in jobs {
    if job.pieces.is_empty() { continue }
    @settle(edit cells, job)
    cells.tally(job.pieces, @line, edit totals)
  }

  totals.shrink_to_fit()  // Every belt's totals are kept until the sweep ends.
  totals
}

// Gives each of the job's cells its latest clear reading. Reading the files is most of the work, so
// it stops once no cell is hidden.
fn Sweep.settle(self, edit cells: Strip, job: Job) {
  proved require every piece in job.pieces { piece.to <= job.width }
  claim if succeeds {
    cells.first_cell == job.first_cell and cells.width == job.width
  }

  claim every ground: Ground {
    if succeeds and @has_seen(ground) {
      every piece in job.pieces { cells.has_settled(ground, piece) }
    }
  }

  cells.restart(job.first_cell, job.width, job.pieces)
  for done, scene in @scenes {
    invariant cells.first_cell == job.first_cell
      and cells.width == job.width
      and cells.scenes == done
    invariant every ground: Ground {
      if @has_seen(ground) {
        every piece in job.pieces {
          every i in Int(piece.from)..Int(piece.to) { cells.knows(ground, i) }
        }
      }
    }

    cells.offer(scene, @mask)
    if cells.is_full() { break }
  }
}
