// The committee's areas, read from GeoJSON whose coordinates are in the grid's own metres.
import json { Json }
import unicode
import ./footprint { Bounds, Footprint }
import ./grid { Grid, Point }
import ./mistake { mistake }
import ./outline { Ring, Run }
import ./overlap

pub data Area { name: Text, cells: Footprint }

pub fn bounds_of(areas: [Area]) -> Bounds {
  var bounds = areas.first()?.cells.bounds else panic("there's an area")
  for area in areas { bounds = bounds.join(area.cells.bounds) }
  bounds
}

// Finds an area's position in the list by its name.
pub type Directory { positions: Map<Text, Size> }

pub fn Directory.of(areas: [Area]) -> Directory {
  var positions = Map<Text, Size>()
  for position, area in areas {
    _ = positions.get_or_insert(unicode.name_key(area.name), position)
  }

  Directory { positions }
}

// People type names in different ways, so case and the spaces around a name don't count.
pub fn Directory.find(self, name: Str) -> Size? { @positions.get(unicode.name_key(name)) }

data Collection is Json { features: List<Feature> }
data Feature { properties: Properties, geometry: Geometry }
data Properties { name: Text }

type Geometry = polygon(Polygon) | multi_polygon(MultiPolygon)
data Polygon { coordinates: Rings }
data MultiPolygon { coordinates: List<Rings> }
type Rings = List<List<Position>>
type Position = List<F64> where it.size >= 2, "needs an east and a north"

Geometry is Json {
  tag = :member("type")
  polygon as "Polygon"
  multi_polygon as "MultiPolygon"
}

pub fn parse(geojson: Str, grid: Grid) -> List<Area> {
  collection = json.decode<Collection>(geojson) catch e { fail mistake("{e}") }
  if collection.features.is_empty() { fail mistake("there are no areas") }

  var areas = List<Area>(), names = Set<Text>()
  for feature in collection.features {
    name = unicode.trim(feature.properties.name)
    if name.is_empty() { fail mistake("area {areas.size + 1} has no name") }
    if not names.add(unicode.name_key(name)) { fail mistake("two areas are called {name}") }

    runs = feature.geometry.runs(grid) else fail mistake("{name} has a corner that's not on Earth")
    if runs.is_empty() {
      fail mistake("{name} covers no cell; is it in the grids' metres?")
    }

    areas.push(Area { name, cells: Footprint.of(runs) })
  }

  check_apart(areas, grid)
  areas
}

fn Geometry.runs(self, grid: Grid) -> List<Run>? {
  parts: List<Rings> = match self {
    :polygon(polygon) => [polygon.coordinates]
    :multi_polygon(several) => several.coordinates
  }

  var runs = List<Run>()
  for part in parts {
    var rings = List<Ring>()
    for positions in part { rings.push(try ring_of(positions)) }
    runs.append(outline.enclosed(rings, grid))
  }

  if parts.size > 1 { runs.sort_by_int(run => run.row) }
  runs
}

fn ring_of(positions: [Position]) -> Ring? {
  var ring = Ring()
  for position in positions { ring.push(try Point.from_metres(position[0], position[1])) }
  ring
}

// If areas could overlap, reserved ground could be suggested under another area's name.
fn check_apart(areas: [Area], grid: Grid) {
  found = overlap.first(areas) else return
  other = if found.west == found.east { "itself" } else { areas[found.east].name[..] }
  east = (grid.origin.east + found.column * grid.cell_size) / 1000
  north = (grid.origin.north - found.row * grid.cell_size) / 1000
  fail mistake("{areas[found.west].name} overlaps {other} at east {east}, north {north}")
}
