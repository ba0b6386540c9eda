// The committee's areas, each with its own name and its own cells.
import io
import unicode
import ./boundary { Flaw }
import ./footprint { Bounds, Footprint }
import ./geojson { Feature }
import ./grid { Grid, max_km_off }
import ./lengths { in_metres, metre }
import ./mistake { mistake }
import ./outline { Place, times_in }
import ./overlap
import ./skim

pub data Area { name: Text, cells: Footprint }

pub fn bounds_of(areas: [Area]) -> Bounds {
  claim every area in areas {
    every run in area.cells.packed { result.holds(run) }
  }

  Bounds.around(areas.map(area => area.cells.bounds))
}

// Finds an area's position in the list by its name.
pub type Directory { positions: Map<Text, Size> }

pub spec fn Directory.is_of(self, areas: [Area]) -> Bool {
  every key, position in @positions {
    position < areas.size and unicode.name_key(areas[position].name) == key
  }
}

pub fn Directory.of(areas: [Area]) -> Directory {
  claim result.is_of(areas)

  var positions = Map<Text, Size>()
  for position, area in areas {
    _ = positions.get_or_insert(unicode.name_key(area.name), position)
  }

  Directory { positions }
}

// People type names in different ways, so case and the spaces around a name don't count.
pub fn Directory.find(self, name: Str) -> Size? { @positions.get(unicode.name_key(name)) }

pub spec fn Area.has(self, row: Int, column: Int) -> Bool {
  any run in @cells.packed { run.row == row and run.from <= column < run.to }
}

pub spec fn Area.is_apart_from(self, other: Area) -> Bool {
  every place: Place {
    not (@has(place.row, place.column) and other.has(place.row, place.column))
  }
}

pub spec fn share_no_cell(areas: [Area]) -> Bool {
  every i, area in areas {
    every j, other in areas { i == j or area.is_apart_from(other) }
  }
}

spec fn footprints_of(areas: [Area]) -> [Footprint] { areas.map(area => area.cells) }

proof fn two_areas_count_twice(areas: [Area], i: Int, j: Int, row: Int, column: Int) {
  require 0 <= i < j < areas.size
  claim if areas[i].has(row, column) and areas[j].has(row, column) {
    overlap.times_covered(footprints_of(areas), row, column) > 1
  }
}

proof fn no_cell_is_shared(areas: [Area]) {
  require overlap.covers_no_cell_twice(footprints_of(areas))
  claim share_no_cell(areas)

  prove every j in 0..areas.size {
    every i in 0..j {
      every place: Place {
        not (areas[i].has(place.row, place.column) and areas[j].has(place.row, place.column))
      }
    }
  } by {
    two_areas_count_twice(areas, i, j, place.row, place.column)
  }
}

// Reads the file quickly if it can, and otherwise in the plain way, which says what's wrong with
// it.
pub fn read(path: Path, grid: Grid) -> List<Area> {
  // No ground has two names, and no area counts a cell twice.
  claim if succeeds {
    share_no_cell(result) and overlap.covers_no_cell_twice(footprints_of(result))
  }

  if skim.features(path, grid) is some(features) { return checked(take features, grid) }
  parse(io.read_text(path), grid)
}

fn parse(text: Str, grid: Grid) -> List<Area> { checked(geojson.parse(text, grid), grid) }

// The days of a far larger area could overflow.
const earth_surface: i128 = 510_000_000_000_000 * i128(metre) * metre

fn checked(take features: List<Feature>, grid: Grid) -> List<Area> {
  claim if succeeds {
    share_no_cell(result) and overlap.covers_no_cell_twice(footprints_of(result))
  }

  // Each area has its own feature's name and cells.
  claim if succeeds {
    result.size == features.size and every i, area in result {
      area.name == unicode.trim(features[i].name)
        and features[i].cells is :found(cells)
        and identical(area.cells, cells)
    }
  }

  if features.is_empty() { fail mistake("there are no areas") }
  for feature in features {
    if feature.cells is :flawed(flaw) and flaw.is_told_first() {
      fail mistake("{feature.name} {flaw_words(flaw, grid)}")
    }
  }

  var names = List<Text>(), footprints = List<Footprint>(), keys = Set<Text>()
  footprints.reserve(features.size)
  for feature in take features {
    name = unicode.trim(feature.name)
    if name.is_empty() { fail mistake("area {names.size + 1} has no name") }
    if not keys.add(unicode.name_key(name)) { fail mistake("two areas are called {name}") }

    cells = match take feature.cells {
      :found(found) => found
      :flawed(flaw) => fail mistake("{name} {flaw_words(flaw, grid)}")
    }

    if cells.size == 0 {
      fail mistake("{name} covers no cell; is it in the grids' metres?")
    }

    if cells.size > earth_surface / (i128(grid.cell_size) * grid.cell_size) {
      fail mistake("{name} is larger than the Earth; is it in the grids' metres?")
    }

    names.push(name)
    footprints.push(cells)
  }

  check_apart(names, footprints, grid)

  var areas = List<Area>()
  areas.reserve(names.size)
  for i, cells in take footprints { areas.push(Area { name: names[i], cells }) }
  proof no_cell_is_shared(areas)
  areas
}

fn flaw_words(flaw: Flaw, grid: Grid) -> Text {
  match flaw {
    :off_earth => "has a corner that's not on Earth"
    :far_corner(corner) => {
      place = "east {in_metres(corner.east)}, north {in_metres(corner.north)}"
      hint = "is it in the grids' metres?"
      "has a corner that's over {max_km_off} km off the grid, at {place}; {hint}"
    }
    :stray_hole(row, column) =>
      "has a hole outside its boundary or in another hole, at {grid.place_words(row, column)}"
  }
}

// If areas could overlap, reserved ground could be suggested under another area's name.
fn check_apart(names: [Text], footprints: [Footprint], grid: Grid) {
  claim succeeds == overlap.covers_no_cell_twice(footprints)

  found = overlap.first(footprints) else return
  other = if found.west == found.east { "itself" } else { names[found.east][..] }
  place = grid.place_words(found.row, found.column)
  fail mistake("{names[found.west]} overlaps {other} at {place}")
}
