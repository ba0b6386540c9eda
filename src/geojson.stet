// Reads the features of a GeoJSON file, whose coordinates are in the grid's own metres.
import json { Json }
import ./footprint { Footprint }
import ./grid { Grid, max_km_off }
import ./lengths { Point, in_metres }
import ./mistake { mistake }
import ./outline { Place, Ring, Run, times_in }
import ./overlap

// `cells` is none if the feature has a corner that's not on Earth.
pub data Feature { name: Text, cells: Footprint? }

data Collection is Json { features: List<Written> }
data Written { properties: Properties, geometry: Geometry }
data Properties { name: Text }

type Geometry = polygon(Polygon) | multi_polygon(MultiPolygon)
data Polygon { coordinates: Rings }
data MultiPolygon { coordinates: List<Rings> }
type Rings = List<List<Position>>
type Position = List<F64> where it.size >= 2, "needs an east and a north"

Geometry is Json {
  tag = :member("type")
  polygon as "Polygon"
  multi_polygon as "MultiPolygon"
}

pub fn parse(text: Str, grid: Grid) -> List<Feature> {
  collection = json.decode<Collection>(text) catch e { fail mistake("{e}") }
  collection.features.map(feature => Feature {
    name: feature.properties.name,
    cells: feature.geometry.polygons().map(polygons => cells_in(polygons, grid)) catch e {
      problem = match e {
        FarCorner(far) => far.words()
        StrayHole(stray) => stray.words(grid)
      }

      fail mistake("{feature.properties.name} {problem}")
    },
  })
}

fn Geometry.polygons(self) -> List<List<Ring>>? {
  parts: List<Rings> = match self {
    :polygon(polygon) => [polygon.coordinates]
    :multi_polygon(several) => several.coordinates
  }

  var polygons = List<List<Ring>>()
  for part in parts {
    var rings = List<Ring>()
    for positions in part { rings.push(try ring_of(positions)) }
    polygons.push(rings)
  }

  polygons
}

fn ring_of(positions: [Position]) -> Ring? {
  var ring = Ring()
  for position in positions { ring.push(try Point.from_metres(position[0], position[1])) }
  ring
}

// A polygon's first ring is its boundary, and the others are its holes.
spec fn has_centre(rings: [Ring], place: Place, grid: Grid) -> Bool {
  rings.size > 0
    and place.rings_around(rings[..1], grid) == 1
    and place.rings_around(rings[1..], grid) == 0
}

// A cell that's in a hole, and is either outside the boundary or in another hole too.
pub data StrayHole { row: Int, column: Int }

fn StrayHole.words(self, grid: Grid) -> Text {
  "has a hole outside its boundary or in another hole, at {grid.place_words(@row, @column)}"
}

spec fn is_stray(rings: [Ring], place: Place, grid: Grid) -> Bool {
  rings.size > 0 and place.rings_around(rings[1..], grid) > place.rings_around(rings[..1], grid)
}

pub data FarCorner { corner: Point }

fn FarCorner.words(self) -> Text {
  place = "east {in_metres(@corner.east)}, north {in_metres(@corner.north)}"
  "has a corner that's over {max_km_off} km off the grid, at {place}; is it in the grids' metres?"
}

spec fn has_far_corner(polygons: [List<Ring>], grid: Grid) -> Bool {
  any rings in polygons {
    any ring in rings {
      any corner in ring { not grid.is_near(corner) }
    }
  }
}

fn check_near(polygons: [List<Ring>], grid: Grid) {
  claim fails == has_far_corner(polygons, grid)

  for rings in polygons {
    for ring in rings {
      if ring.first_where(corner => not grid.is_near(corner)) is some(corner) {
        fail FarCorner { corner }
      }
    }
  }
}

pub fn cells_in(polygons: [List<Ring>], grid: Grid) -> Footprint {
  // An area has a cell once for each of its polygons that has the cell's centre.
  claim every place: Place {
    if succeeds {
      times_in(result.packed, place.row, place.column)
        == polygons.count(rings => has_centre(rings, place, grid))
    }
  }

  claim if fails StrayHole(e) {
    any rings in polygons {
      is_stray(rings, Place { row: e.row, column: e.column }, grid)
    }
  }

  claim (fails FarCorner(_)) == has_far_corner(polygons, grid)

  check_near(polygons, grid)
  if polygons is [rings] { return Footprint.of(runs_in(rings, grid)) }

  var runs = List<Run>()
  for rings in polygons { runs.append(runs_in(rings, grid)) }

  runs.sort_by_int(run => run.row)
  Footprint.of(runs)
}

// `enclosed` treats all rings alike, so a stray hole would add ground. There's none if what's
// enclosed and the holes are apart, as areas have to be.
fn runs_in(rings: [Ring], grid: Grid) -> List<Run> {
  claim every place: Place {
    if succeeds {
      times_in(result, place.row, place.column) == Int(has_centre(rings, place, grid))
    }
  }

  claim if fails StrayHole(e) {
    is_stray(rings, Place { row: e.row, column: e.column }, grid)
  }

  runs = outline.enclosed(rings, grid)
  if rings.size <= 1 { return runs }

  var parts: List<Footprint> = [Footprint.of(runs)]
  for i in 1..rings.size {
    invariant every place: Place {
      overlap.times_covered(parts, place.row, place.column)
        == Int(place.is_inside(rings, grid)) + place.rings_around(rings[1..i], grid)
    }

    parts.push(Footprint.of(outline.enclosed(rings[i..i + 1], grid)))
  }

  prove every place: Place {
    place.all_met(rings, grid) % 2
      == (place.rings_around(rings[..1], grid) + place.rings_around(rings[1..], grid)) % 2
  } by {
    outline.rings_add_up(place, rings, grid)
  }

  if overlap.first(parts) is some(found) { fail StrayHole { row: found.row, column: found.column } }
  runs
}
