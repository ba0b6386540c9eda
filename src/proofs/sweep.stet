// The terms and lemmas that the proofs about the sweep use.
part of sweep

// The number of cells doesn't depend on what the files hold, but the other sums do. The two are
// claimed apart, since a caller's proof can only use the first if it asks nothing about the reads.
spec fn Sweep.can_count(self, question: Question) -> Bool {
  question.ground.grid == @grid and question.measure is :cells
}

spec fn Sweep.can_answer(self, question: Question) -> Bool { @has_seen(question.ground) }

// Whether the totals give the answer that's owed.
spec fn give(totals: [Total], question: Question, owed: Int) -> Bool {
  question.measure.agrees(strip.counted(question, totals), owed)
}

// Whether the findings give the answer for the cells that are off the grid or in these rows.
spec fn Sweep.has_swept(
  self,
  question: Question,
  areas: [Area],
  findings: [Findings],
  top: Int,
  bottom: Int,
) -> Bool {
  owed = @off_grid_amount(question, areas) + owed_in_rows(question, areas, top, bottom)
  question.measure.agrees(@found(question, findings), owed)
}

spec fn Sweep.amount(self, measure: Measure, findings: Findings) -> Int {
  claim result >= 0

  if measure is :from_scene(n) {
    Int(n < @scenes.size and findings.oldest is some(date) and date <= @scenes[n].date)
  } else {
    findings.tally.amount(measure)
  }
}

// The answer that the findings give.
spec fn Sweep.found(self, question: Question, findings: [Findings]) -> Int {
  if 0 <= question.area < findings.size {
    @amount(question.measure, findings[question.area])
  } else {
    0
  }
}

spec fn Sweep.dates_are_scenes(self, findings: [Findings]) -> Bool {
  every found in findings {
    found.oldest is none or any scene in @scenes { found.oldest == scene.date }
  }
}

spec fn cells_off(grid: Grid, runs: [Run]) -> Int {
  runs.sum(
    run => run.to
      - run.from
      - if 0 <= run.row < grid.rows {
        max(min(run.to, grid.columns) - max(run.from, 0), 0)
      } else {
        0
      }
  )
}

spec fn runs_of(question: Question, areas: [Area]) -> [Run] {
  if 0 <= question.area < areas.size { areas[question.area].cells.packed } else { [] }
}

spec fn Sweep.off_grid_amount(self, question: Question, areas: [Area]) -> Int {
  if question.measure is :cells { cells_off(@grid, runs_of(question, areas)) } else { 0 }
}

// Whether the findings give the right answer.
spec fn Sweep.answers(self, question: Question, areas: [Area], findings: [Findings]) -> Bool {
  on_grid = question.ground.over(question.measure, runs_of(question, areas))
  question.measure.agrees(@found(question, findings), @off_grid_amount(question, areas) + on_grid)
}

proof fn size_adds_up(sweep: Sweep, question: Question, areas: [Area], findings: [Findings]) {
  require question.measure is :cells, question.ground.grid == sweep.grid
  require 0 <= question.area < areas.size, findings.size == areas.size
  require sweep.answers(question, areas, findings)

  spec tally = findings[question.area].tally
  claim tally.clear + tally.hidden == areas[question.area].cells.size
}

proof fn answers_are_right(sweep: Sweep, ground: Ground, areas: [Area], findings: [Findings]) {
  require sweep.is_of(ground), findings.size == areas.size, sweep.dates_are_scenes(findings)
  require every question: Question {
    if question.ground == ground { sweep.answers(question, areas, findings) }
  }

  claim every i, area in areas { findings[i].are_right(ground, area.cells.packed) } by {
    prove sweep.answers(Question { ground, measure: :clear, area: i }, areas, findings)
    prove sweep.answers(Question { ground, measure: :forage, area: i }, areas, findings)
    prove every n, picture in ground.pictures {
      (findings[i].oldest is some(date) and date <= picture.date)
        == (ground.over(:from_scene(n), area.cells.packed) > 0)
    } by {
      prove sweep.answers(Question { ground, measure: :from_scene(n), area: i }, areas, findings)
    }
  }
}

// The right answer for the rows `top..bottom`.
spec fn owed_in_rows(question: Question, areas: [Area], top: Int, bottom: Int) -> Int {
  claim result >= 0
  claim if bottom <= top { result == 0 }

  question.ground.over(question.measure, in_rows(runs_of(question, areas), top, bottom))
}

proof fn rows_split(
  ground: Ground,
  measure: Measure,
  runs: [Run],
  top: Int,
  middle: Int,
  bottom: Int,
) {
  require top <= middle <= bottom
  claim ground.over(measure, in_rows(runs, top, bottom))
    == ground.over(measure, in_rows(runs, top, middle))
      + ground.over(measure, in_rows(runs, middle, bottom))
}

proof fn owed_rows_split(areas: [Area], top: Int, middle: Int, bottom: Int) {
  require top <= middle <= bottom
  claim every question: Question {
    owed_in_rows(question, areas, top, bottom)
      == owed_in_rows(question, areas, top, middle) + owed_in_rows(question, areas, middle, bottom)
  }
}

spec fn owed_by_jobs(question: Question, jobs: [Job]) -> Int {
  claim result >= 0

  jobs.sum(job => strip.owed(question, job.first_cell, job.pieces))
}

spec fn all_fit(jobs: [Job], totals: [Total]) -> Bool {
  every job in jobs {
    every piece in job.pieces { piece.fits(job.width, totals) }
  }
}

spec fn are_empty(totals: [Total]) -> Bool {
  every total in totals { total.tally == (Tally {}) and total.scenes == 0 }
}

// Whether the worklist's strips follow each other over the cells `start..end`, and its pieces fit.
spec fn Worklist.is_sound(self, start: Int, end: Int, bits: StripBits) -> Bool {
  all_fit(@jobs, @totals) and are_empty(@totals) and every at, job in @jobs {
    job.first_cell == start + (at << bits) and job.width == min(1 << bits, end - job.first_cell)
  }
}

spec fn Worklist.ends_with(self, first: Int, count: Int, area: Int) -> Bool {
  0 <= first
    and @totals.size == first + count
    and every at in first..@totals.size { @totals[at].area == area }
}

// Whether `after` is the worklist `before` with these runs of this area added.
spec fn adds(
  question: Question,
  before: Worklist,
  after: Worklist,
  area: Int,
  runs: [Run],
) -> Bool {
  added = if question.area == area { question.ground.over(question.measure, runs) } else { 0 }
  owed_by_jobs(question, after.jobs) == owed_by_jobs(question, before.jobs) + added
}

spec fn adds_cells(
  question: Question,
  before: Worklist,
  after: Worklist,
  area: Int,
  from: Int,
  to: Int,
) -> Bool {
  added = if question.area == area {
    question.ground.between(question.measure, from, to)
  } else {
    0
  }

  owed_by_jobs(question, after.jobs) == owed_by_jobs(question, before.jobs) + added
}

proof fn all_rows_are_swept(
  sweep: Sweep,
  areas: [Area],
  findings: [Findings],
  top: Int,
  bottom: Int,
) {
  require every area in areas {
    every run in area.cells.packed {
      top <= run.row < bottom or not 0 <= run.row < sweep.grid.rows
    }
  }

  claim every question: Question {
    if question.ground.grid == sweep.grid
        and sweep.has_swept(question, areas, findings, top, bottom) {
      sweep.answers(question, areas, findings)
    }
  }
}
