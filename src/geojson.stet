// Reads the features of a GeoJSON file, whose coordinates are in the grid's own metres.
import json { Json }
import ./boundary { Flaw }
import ./footprint { Footprint }
import ./grid { Grid }
import ./lengths { Point }
import ./mistake { mistake }
import ./outline { Ring }

pub data Feature { name: Text, cells: Cells }
pub type Cells = found(Footprint) | flawed(Flaw)

data Collection is Json { features: List<Written> }
data Written { properties: Properties, geometry: Geometry }
data Properties { name: Text }

type Geometry = polygon(Polygon) | multi_polygon(MultiPolygon)
data Polygon { coordinates: Rings }
data MultiPolygon { coordinates: List<Rings> }
type Rings = List<List<Position>>
type Position = List<F64> where it.size >= 2, "needs an east and a north"

Geometry is Json {
  tag = :member("type")
  polygon as "Polygon"
  multi_polygon as "MultiPolygon"
}

// The list ends at a flaw that's told first, so that no time goes into the features after it.
pub fn parse(text: Str, grid: Grid) -> List<Feature> {
  collection = json.decode<Collection>(text) catch e { fail mistake("{e}") }
  var features = List<Feature>()
  for written in collection.features {
    features.push(Feature { name: written.properties.name, cells: written.geometry.cells(grid) })
    if features[features.size - 1].cells is :flawed(flaw) and flaw.is_told_first() { break }
  }

  features
}

fn Geometry.cells(self, grid: Grid) -> Cells {
  polygons = @polygons() else return :flawed(:off_earth)
  :found(boundary.cells_in(polygons, grid) catch flaw { return :flawed(flaw) })
}

fn Geometry.polygons(self) -> List<List<Ring>>? {
  parts: List<Rings> = match self {
    :polygon(polygon) => [polygon.coordinates]
    :multi_polygon(several) => several.coordinates
  }

  var polygons = List<List<Ring>>()
  for part in parts {
    var rings = List<Ring>()
    for positions in part { rings.push(try ring_of(positions)) }
    polygons.push(rings)
  }

  polygons
}

fn ring_of(positions: [Position]) -> Ring? {
  var ring = Ring()
  for position in positions { ring.push(try Point.from_metres(position[0], position[1])) }
  ring
}
