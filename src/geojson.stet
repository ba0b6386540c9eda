// Reads the features of a GeoJSON file, whose coordinates are in the grid's own metres.
import json { Json }
import ./footprint { Footprint }
import ./grid { Grid, Point }
import ./mistake { mistake }
import ./outline { Place, Ring, Run, times_in }

// `cells` is none if the feature has a corner that's not on Earth.
pub data Feature { name: Text, cells: Footprint? }

data Collection is Json { features: List<Written> }
data Written { properties: Properties, geometry: Geometry }
data Properties { name: Text }

type Geometry = polygon(Polygon) | multi_polygon(MultiPolygon)
data Polygon { coordinates: Rings }
data MultiPolygon { coordinates: List<Rings> }
type Rings = List<List<Position>>
type Position = List<F64> where it.size >= 2, "needs an east and a north"

Geometry is Json {
  tag = :member("type")
  polygon as "Polygon"
  multi_polygon as "MultiPolygon"
}

pub fn parse(text: Str, grid: Grid) -> List<Feature> {
  collection = json.decode<Collection>(text) catch e { fail mistake("{e}") }
  collection.features.map(feature => Feature {
    name: feature.properties.name,
    cells: feature.geometry.polygons().map(polygons => cells_in(polygons, grid)),
  })
}

fn Geometry.polygons(self) -> List<List<Ring>>? {
  parts: List<Rings> = match self {
    :polygon(polygon) => [polygon.coordinates]
    :multi_polygon(several) => several.coordinates
  }

  var polygons = List<List<Ring>>()
  for part in parts {
    var rings = List<Ring>()
    for positions in part { rings.push(try ring_of(positions)) }
    polygons.push(rings)
  }

  polygons
}

fn ring_of(positions: [Position]) -> Ring? {
  var ring = Ring()
  for position in positions { ring.push(try Point.from_metres(position[0], position[1])) }
  ring
}

// A polygon's first ring is its boundary, and the others are its holes.
spec fn has_centre(rings: [Ring], place: Place, grid: Grid) -> Bool {
  rings.size > 0
    and place.rings_around(rings[..1], grid) == 1
    and place.rings_around(rings[1..], grid) == 0
}

pub fn cells_in(polygons: [List<Ring>], grid: Grid) -> Footprint {
  // An area has a cell once for each of its polygons that has the cell's centre.
  claim every place: Place {
    times_in(result.packed, place.row, place.column)
      == polygons.count(rings => has_centre(rings, place, grid))
  }

  if polygons is [rings] { return Footprint.of(outline.enclosed(rings, grid)) }

  var runs = List<Run>()
  for done, rings in polygons {
    invariant every place: Place {
      times_in(runs, place.row, place.column)
        == polygons[..done].count(each => place.is_inside(each, grid))
    }

    runs.append(outline.enclosed(rings, grid))
  }

  runs.sort_by_int(run => run.row)
  Footprint.of(runs)
}
