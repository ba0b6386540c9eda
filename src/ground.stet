// What the claims about a sweep are measured against: what the scenes' files hold, and what the
// plain rules of cell.stet make of each cell. None of this is in the built program.
//
// Cells are numbered as they are in a .bil file.
import time { Date }
import ./block
import ./cell { Line, Mask, Reading }
import ./grid { Grid }
import ./outline { Run }
import ./scenes { Scene }

// The bytes of one scene's two files.
pub spec data Picture { date: Date, red: List<u8>, infrared: List<u8> }

pub spec fn Picture.reading(self, cell_number: Int) -> Reading {
  block.reading_in(@red, @infrared, cell_number)
}

// Whether the buffers have the cells from `first_cell` on.
pub spec fn Picture.fills(self, first_cell: Int, red: [u8], infrared: [u8]) -> Bool {
  every i in 0..red.size / 2 {
    block.reading_in(red, infrared, i) == @reading(first_cell + i)
  }
}

// Whether each read of the scene so far has agreed with this picture. A proof can't know that a
// file stays as it is, so this is a condition of the claims.
pub spec fn Picture.was_read(self) -> Bool {
  every Scene.read(scene, first_cell, red, infrared) returned _ {
    scene.date != @date or @fills(first_cell, red, infrared)
  }
}

// `pictures` has the newest first.
pub spec data Ground { grid: Grid, pictures: List<Picture>, mask: Mask, line: Line }

pub spec fn Ground.was_read(self) -> Bool {
  every picture in @pictures { picture.was_read() }
}

// The position of the first picture in which the cell is clear, or their number if there's none.
pub spec fn Ground.source(self, cell_number: Int) -> Int {
  opaque

  claim 0 <= result <= @pictures.size
  claim result == @pictures.size or @mask.is_clear(@pictures[result].reading(cell_number))
  claim every n in 0..result { not @mask.is_clear(@pictures[n].reading(cell_number)) }

  @pictures.find_where(picture => @mask.is_clear(picture.reading(cell_number))) else @pictures.size
}

// With the newest first, that's the latest: the cell is hidden in every picture of a later date.
pub proof fn source_is_the_latest(ground: Ground, cell_number: Int) {
  spec pictures = ground.pictures
  spec source = ground.source(cell_number)

  require every j in 0..pictures.size {
    every i in 0..j { pictures[i].date > pictures[j].date }
  }

  claim every picture in pictures {
    if ground.mask.is_clear(picture.reading(cell_number)) {
      source < pictures.size and picture.date <= pictures[source].date
    }
  }
}

// Whether this is the scene that follows the first `count` pictures, under the same mask.
pub spec fn Ground.is_next(self, count: Int, scene: Scene, mask: Mask) -> Bool {
  0 <= count < @pictures.size and @pictures[count].date == scene.date and @mask == mask
}

// What can be added up over cells. `from_scene(n)` counts those whose reading is from the picture
// at n or an older one.
pub spec type Measure = cells | clear | forage | from_scene(Size)

pub spec fn Ground.value(self, measure: Measure, cell_number: Int) -> Int {
  claim result >= 0

  source = @source(cell_number)
  is_clear = source < @pictures.size
  match measure {
    :cells => 1
    :clear => Int(is_clear)
    :forage => if is_clear {
      @line.forage(@pictures[source].reading(cell_number).greenness())
    } else {
      0
    }
    :from_scene(n) => Int(is_clear and source >= n)
  }
}

// Adds up the cells `from..to`.
pub spec fn Ground.between(self, measure: Measure, from: Int, to: Int) -> Int {
  decreases to - from
  claim result >= 0
  claim if measure is :cells { result == max(to - from, 0) }

  if to <= from { 0 } else { @between(measure, from, to - 1) + @value(measure, to - 1) }
}

pub proof fn between_splits(ground: Ground, measure: Measure, from: Int, middle: Int, to: Int) {
  require from <= middle <= to
  decreases to - middle
  claim ground.between(measure, from, to)
    == ground.between(measure, from, middle) + ground.between(measure, middle, to)

  if middle < to { between_splits(ground, measure, from, middle, to - 1) }
}

// Adds up the run's cells that are on the grid.
pub spec fn Ground.along(self, measure: Measure, run: Run) -> Int {
  claim result >= 0

  if not 0 <= run.row < @grid.rows { return 0 }
  start = run.row * @grid.columns
  @between(measure, start + max(run.from, 0), start + min(run.to, @grid.columns))
}

pub spec fn Ground.over(self, measure: Measure, runs: [Run]) -> Int {
  claim result >= 0

  runs.sum(run => @along(measure, run))
}

// Hidden ground is credited with no grass, and clear ground with no more than anyone measured.
pub proof fn forage_is_limited(ground: Ground, runs: [Run]) {
  claim ground.over(:forage, runs) <= ground.line.heaviest * ground.over(:clear, runs)

  if runs.last() is some(run) {
    forage_is_limited(ground, runs[..runs.size - 1])
    start = run.row * ground.grid.columns
    cells_are_limited(ground, start + max(run.from, 0), start + min(run.to, ground.grid.columns))
  }
}

proof fn cells_are_limited(ground: Ground, from: Int, to: Int) {
  decreases to - from
  claim ground.between(:forage, from, to) <= ground.line.heaviest * ground.between(:clear, from, to)

  if from < to { cells_are_limited(ground, from, to - 1) }
}

// The sweep only keeps whether there are any cells from a scene, and keeps the other sums in full.
pub spec fn Measure.agrees(self, a: Int, b: Int) -> Bool {
  if self is :from_scene(_) { (a > 0) == (b > 0) } else { a == b }
}

// One sum over one area's cells. The steps of the sweep claim to be right about every such sum.
pub spec data Question { ground: Ground, measure: Measure, area: Int }
