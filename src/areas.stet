// The committee's areas, each with its own name and its own cells.
import io
import unicode
import ./footprint { Bounds, Footprint }
import ./geojson { Feature }
import ./grid { Grid }
import ./mistake { mistake }
import ./overlap
import ./skim

pub data Area { name: Text, cells: Footprint }

pub fn bounds_of(areas: [Area]) -> Bounds {
  claim every area in areas {
    every run in area.cells.packed { result.holds(run) }
  }

  var bounds = areas.first()?.cells.bounds else panic("there's an area")
  for done, area in areas {
    invariant every each in areas[..done] {
      every run in each.cells.packed { bounds.holds(run) }
    }

    bounds = bounds.join(area.cells.bounds)
  }

  bounds
}

// Finds an area's position in the list by its name.
pub type Directory { positions: Map<Text, Size> }

pub fn Directory.of(areas: [Area]) -> Directory {
  var positions = Map<Text, Size>()
  for position, area in areas {
    _ = positions.get_or_insert(unicode.name_key(area.name), position)
  }

  Directory { positions }
}

// People type names in different ways, so case and the spaces around a name don't count.
pub fn Directory.find(self, name: Str) -> Size? { @positions.get(unicode.name_key(name)) }

// Reads the file quickly if it can, and otherwise in the plain way, which says what's wrong with
// it.
pub fn read(path: Path, grid: Grid) -> List<Area> {
  if skim.features(path, grid) is some(features) { return checked(take features, grid) }
  parse(io.read_text(path), grid)
}

fn parse(text: Str, grid: Grid) -> List<Area> { checked(geojson.parse(text, grid), grid) }

fn checked(take features: List<Feature>, grid: Grid) -> List<Area> {
  if features.is_empty() { fail mistake("there are no areas") }

  var areas = List<Area>(), names = Set<Text>()
  areas.reserve(features.size)
  for feature in take features {
    name = unicode.trim(feature.name)
    if name.is_empty() { fail mistake("area {areas.size + 1} has no name") }
    if not names.add(unicode.name_key(name)) { fail mistake("two areas are called {name}") }

    cells = take feature.cells else fail mistake("{name} has a corner that's not on Earth")
    if cells.size == 0 {
      fail mistake("{name} covers no cell; is it in the grids' metres?")
    }

    areas.push(Area { name, cells })
  }

  check_apart(areas, grid)
  areas
}

// If areas could overlap, reserved ground could be suggested under another area's name.
fn check_apart(areas: [Area], grid: Grid) {
  found = overlap.first(areas) else return
  other = if found.west == found.east { "itself" } else { areas[found.east].name[..] }
  east = (grid.origin.east + found.column * grid.cell_size) / 1000
  north = (grid.origin.north - found.row * grid.cell_size) / 1000
  fail mistake("{areas[found.west].name} overlaps {other} at east {east}, north {north}")
}
