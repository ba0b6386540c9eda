// Sweeps the grid from north to south, and tallies each cell's latest clear reading.
import cores
import time { Date }
import ./areas { Area, bounds_of }
import ./cell { Line, Mask }
import ./frame { Frame, Tile }
import ./grid { Grid }
import ./outline { Run }
import ./scenes { Scene }
import ./strip { Piece, Strip, Tally, Total, Width }

// A strip has 2 to the power of `strip_bits` cells.
pub data Survey {
  grid: Grid,
  scenes: List<Scene>,
  mask: Mask,
  line: Line,
  frame: Frame,
  strip_bits: StripBits = 15,
}

pub type StripBits = Int where 0 <= it <= 15

// `tiles` has the same cells as `tally`, by where they are on the map, and is in order. `oldest` is
// the date of the oldest reading that was used.
pub data Findings { tally: Tally = Tally {}, tiles: List<(Tile, Tally)> = [], oldest: Date? = none }

fn Findings.add(edit self, tile: Tile, tally: Tally) {
  @tally.add(tally)
  at = @tiles.partition_point(((earlier, _)) => earlier < tile)
  if @tiles.get(at)?.0 != tile { @tiles.insert(at, (tile, Tally {})) }
  @tiles[at].1.add(tally)
}

fn Findings.note_date(edit self, date: Date) {
  if date <= (@oldest else date) { @oldest = date }
}

// A band is the rows that one core takes at a time, which is about this many strips.
const strips_per_band = 16

// Returns the findings of each area, in order.
pub fn Survey.of_areas(self, areas: [Area]) -> List<Findings> {
  proved require scenes.are_newest_first(@scenes)
  claim if succeeds {
    result.size == areas.size and every i, area in areas {
      result[i].tally.clear + result[i].tally.hidden == area.cells.size
    }
  }

  findings = @sweep(areas)
  if findings.size != areas.size { panic("each area has findings") }
  for i, area in areas {
    counted = findings[i].tally.clear + findings[i].tally.hidden
    if counted != area.cells.size { panic("the sweep counts each cell once") }
  }

  findings
}

fn Survey.sweep(self, areas: [Area]) -> List<Findings> {
  bounds = bounds_of(areas)
  (first_row, end_row) = (max(bounds.top, 0), min(bounds.bottom, @grid.rows))
  height = max((strips_per_band << @strip_bits) / @grid.columns, 1)
  cores.fold(
    List.filled_by(max(end_row - first_row, 0).ceil_div(height), band => first_row + band * height),
    :any_order,
    areas.map(area => @off_grid(area)),
    top => @of_band(areas, top, min(top + height, end_row)),
    (edit findings, take totals) => {
      for total in totals {
        findings[total.area].add(total.tile, total.tally)
        if total.scenes > 0 {
          findings[total.area].note_date(@scenes[total.scenes - 1].date)
        }
      }
    },
  )
}

// No scene shows the cells that are off the grid, so they're hidden.
fn Survey.off_grid(self, area: Area) -> Findings {
  var findings = Findings {}
  bounds = area.cells.bounds
  if bounds.join(@grid.bounds()) == @grid.bounds() { return findings }

  for run in area.cells.runs() {
    // The columns `from..to` are the part of the run that's on the grid.
    from = min(max(run.from, 0), run.to)
    to = if 0 <= run.row < @grid.rows { @grid.columns.clamp(from, run.to) } else { from }
    @add_hidden(edit findings, run.row, run.from, from)
    @add_hidden(edit findings, run.row, to, run.to)
  }

  findings
}

fn Survey.add_hidden(self, edit findings: Findings, row: Int, from: Int, to: Int) {
  var column = from
  while column < to {
    end = min(@frame.tile_end(column), to)
    findings.add(@frame.tile_at(row, column), Tally { hidden: end - column })
    column = end
  }
}

// What has to be tallied in a band: each strip's pieces, and the totals that they count toward.
data Plan { strips: List<List<Piece>>, totals: List<Total> = [] }

fn Survey.of_band(self, areas: [Area], top: Int, bottom: Int) -> List<Total> {
  (start, end) = (top * @grid.columns, bottom * @grid.columns)
  width = min(1 << @strip_bits, end - start)
  var plan = Plan { strips: List.filled((end - start).ceil_div(width), []) }
  var runs = List<Run>()
  for position, area in areas {
    var row = max(area.cells.bounds.top, top)
    while row < min(area.cells.bounds.bottom, bottom) {
      next_row = min(@frame.tile_bottom(row), bottom)
      @plan_rows(edit plan, start, position, area, row, next_row, edit runs)
      row = next_row
    }
  }

  if plan.totals.is_empty() { return [] }
  var cells = Strip.new(width), totals = take plan.totals
  for i, pieces in plan.strips {
    if pieces.is_empty() { continue }
    first = start + i * width
    cells.restart(first, min(width, end - first), pieces)

    // Reading the files is most of the work, so it stops once no cell is hidden.
    for scene in @scenes {
      cells.offer(scene, @mask)
      if cells.is_full() { break }
    }

    cells.tally(pieces, @line, edit totals)
  }

  totals.retain(total => total.tally != (Tally {}))
  totals
}

// Cuts an area's runs in one row of tiles into pieces, each in one tile and one strip. `start` is
// the band's first cell.
fn Survey.plan_rows(
  self,
  edit plan: Plan,
  start: Int,
  position: Size,
  area: Area,
  top: Int,
  bottom: Int,
  edit runs: List<Run>,
) {
  (left, right) = (max(area.cells.bounds.left, 0), min(area.cells.bounds.right, @grid.columns))
  if left >= right { return }

  first_total = plan.totals.size
  (tile_row, first_tile) = @frame.tile_at(top, left)
  for tile in first_tile..=@frame.tile_at(top, right - 1).1 {
    plan.totals.push(Total { area: position, tile: (tile_row, tile) })
  }

  (bits, tile_width, columns) = (@strip_bits, @frame.tile_width, @grid.columns)
  first_end = @frame.tile_end(left)
  area.cells.unpack(top, bottom, edit runs)
  for run in runs {
    row_start = run.row * columns - start
    var column = max(run.from, left)
    while column < min(run.to, right) {
      tile = (column - first_end + tile_width) / tile_width
      strip_at = (row_start + column) >> bits
      origin = (strip_at << bits) - row_start
      end = min(min(run.to, right), min(first_end + tile * tile_width, origin + (1 << bits)))
      plan.strips[strip_at].push(Piece {
        from: u32(column - origin),
        to: u32(end - origin),
        total: u32(first_total + tile),
        area: proof_only(position),
      })

      column = end
    }
  }
}
