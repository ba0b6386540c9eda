// Works out the cells of an area's polygons, and finds the flaws in their corners and holes.
import ./footprint { Footprint }
import ./grid { Grid }
import ./lengths { Point }
import ./outline { Place, Ring, Run, times_in }
import ./overlap

// Why an area's cells can't be worked out. A stray hole has a cell that's outside the boundary, or
// is in another hole too.
pub type Flaw = off_earth | far_corner(Point) | stray_hole(row: Int, column: Int)

// Whether it's told before any area's other mistakes, such as a name that's used twice.
pub fn Flaw.is_told_first(self) -> Bool { self is not :off_earth }

// A polygon's first ring is its boundary, and the others are its holes.
spec fn has_centre(rings: [Ring], place: Place, grid: Grid) -> Bool {
  rings.size > 0
    and place.rings_around(rings[..1], grid) == 1
    and place.rings_around(rings[1..], grid) == 0
}

spec fn is_stray(rings: [Ring], place: Place, grid: Grid) -> Bool {
  rings.size > 0 and place.rings_around(rings[1..], grid) > place.rings_around(rings[..1], grid)
}

spec fn has_far_corner(polygons: [List<Ring>], grid: Grid) -> Bool {
  any rings in polygons {
    any ring in rings {
      any corner in ring { not grid.is_near(corner) }
    }
  }
}

fn check_near(polygons: [List<Ring>], grid: Grid) {
  claim fails == has_far_corner(polygons, grid)

  for rings in polygons {
    for ring in rings {
      if ring.first_where(corner => not grid.is_near(corner)) is some(corner) {
        fail Flaw.far_corner(corner)
      }
    }
  }
}

pub fn cells_in(polygons: [List<Ring>], grid: Grid) -> Footprint {
  // An area has a cell once for each of its polygons that has the cell's centre.
  claim every place: Place {
    if succeeds {
      times_in(result.packed, place.row, place.column)
        == polygons.count(rings => has_centre(rings, place, grid))
    }
  }

  claim if fails :stray_hole(row, column) {
    any rings in polygons { is_stray(rings, Place { row, column }, grid) }
  }

  claim (fails :far_corner(_)) == has_far_corner(polygons, grid)

  check_near(polygons, grid)
  if polygons is [rings] { return Footprint.of(runs_in(rings, grid)) }

  var runs = List<Run>()
  for rings in polygons { runs.append(runs_in(rings, grid)) }

  runs.sort_by_int(run => run.row)
  Footprint.of(runs)
}

// `enclosed` treats all rings alike, so a stray hole would add ground. There's none if what's
// enclosed and the holes are apart, as areas have to be.
fn runs_in(rings: [Ring], grid: Grid) -> List<Run> {
  claim every place: Place {
    if succeeds {
      times_in(result, place.row, place.column) == Int(has_centre(rings, place, grid))
    }
  }

  claim if fails :stray_hole(row, column) { is_stray(rings, Place { row, column }, grid) }

  runs = outline.enclosed(rings, grid)
  if rings.size <= 1 { return runs }

  var parts: List<Footprint> = [Footprint.of(runs)]
  for i in 1..rings.size {
    invariant every place: Place {
      overlap.times_covered(parts, place.row, place.column)
        == Int(place.is_inside(rings, grid)) + place.rings_around(rings[1..i], grid)
    }

    parts.push(Footprint.of(outline.enclosed(rings[i..i + 1], grid)))
  }

  prove every place: Place {
    place.all_met(rings, grid) % 2
      == (place.rings_around(rings[..1], grid) + place.rings_around(rings[1..], grid)) % 2
  } by {
    outline.rings_add_up(place, rings, grid)
  }

  if overlap.first(parts) is some(found) { fail Flaw.stray_hole(found.row, found.column) }
  runs
}
