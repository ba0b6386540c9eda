// Finds cells that are in two areas, or twice in one.
import parallel
import ./areas { Area, bounds_of }

// The cell is the first of a run of the area `east`, and is also in `west`.
pub data Overlap { row: Int, column: Int, west: Size, east: Size }

// A run in a row that's known. The Earth is too small for a column to overflow.
data Span { from: i32, to: i32, area: u32 }

// Each band looks at every area, so tall bounds get taller bands instead of more of them.
const min_band_rows = 64
const max_bands = 1024

// Returns the first overlap, from north to south and then from west to east.
pub fn first(areas: [Area]) -> Overlap? {
  bounds = bounds_of(areas)
  rows = bounds.bottom - bounds.top
  height = max(rows.ceil_div(max_bands), min_band_rows)
  found = parallel.filled_by(rows.ceil_div(height), band => {
    first_in_band(areas, bounds.top + band * height, height)
  })

  try found.first_where(overlap => overlap is not none)
}

fn first_in_band(areas: [Area], top: Int, height: Size) -> Overlap? {
  var present = List<Size>()
  for position, area in areas {
    if area.cells.bounds.top < top + height and top < area.cells.bounds.bottom {
      present.push(position)
    }
  }

  if present.is_empty() { return none }

  // Taking the areas from west to east leaves each row nearly in order.
  present.sort_by(position => areas[position].cells.bounds.left)
  var rows = List.filled(height, List<Span>())
  for position in present {
    areas[position].cells.each_run(top, top + height, run => {
      rows[run.row - top].push(Span { from: i32(run.from), to: i32(run.to), area: u32(position) })
    })
  }

  for i, edit spans in rows {
    spans.sort_by(span => (Int(span.from) << 32) + span.area)
    for at in 1..spans.size {
      (west, east) = (spans[at - 1], spans[at])
      if east.from < west.to {
        return Overlap { row: top + i, column: east.from, west: west.area, east: east.area }
      }
    }
  }

  none
}
