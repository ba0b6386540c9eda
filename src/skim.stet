// Reads a large GeoJSON file a piece at a time, on all cores.
//
// Nearly all of such a file is coordinates. Each member with that name is turned into cells as soon
// as it's read, and a flag is left in its place. The JSON library then reads the little that's
// left, and so still judges all the rest of the file.
import cores
import io
import json { Json }
import ./coordinates
import ./footprint { Footprint }
import ./geojson { Feature }
import ./grid { Grid }

data Collection is Json { features: List<Written> }
data Written { properties: Properties, geometry: Geometry }
data Properties { name: Text }
type Geometry = polygon(Flag) | multi_polygon(Flag)
data Flag { is_multi: Bool }

Flag is Json { is_multi as "coordinates" }

Geometry is Json {
  tag = :member("type")
  polygon as "Polygon"
  multi_polygon as "MultiPolygon"
}

// A file's text without its coordinates, and the cells that each of those enclosed.
data Skimmed { rest: List<u8> = [], shapes: List<Footprint> = [] }

pub type PieceSize = Size where 0 < it <= 1 << 30

// Returns what `geojson.parse` would, or none if the file is unusual, wrong or can't be read.
pub fn features(path: Path, grid: Grid, piece_size: PieceSize = 64 * 1024) -> List<Feature>? {
  var whole = try (skim_file(path, grid, piece_size) catch io.Error(_) { none })

  // Any of these escapes could hide a member's name from the search.
  rest = try whole.rest.utf8()
  if rest.contains(`\u006`) or rest.contains(`\u007`) { return none }

  // Each feature has a flag, so if there are no others, the shapes are theirs and in their order.
  collection = json.decode<Collection>(rest) catch _ { return none }
  if collection.features.size != whole.shapes.size { return none }

  var found = List<Feature>()
  found.reserve(whole.shapes.size)
  for i, cells in take whole.shapes {
    written = collection.features[i]
    if not written.geometry.matches_its_flag() { return none }
    found.push(Feature { name: written.properties.name, cells })
  }

  found
}

fn Geometry.matches_its_flag(self) -> Bool {
  match self {
    :polygon(flag) => not flag.is_multi
    :multi_polygon(flag) => flag.is_multi
  }
}

fn skim_file(path: Path, grid: Grid, piece_size: PieceSize) -> Skimmed? {
  // A pipe can only be read once.
  if (try io.stat(path)).kind is not :file { return none }

  file = io.open(path)
  pieces = file.fail_if_changed(() => {
    size = file.size()
    starts = List.filled_by(size.ceil_div(piece_size), i => i * piece_size)
    cores.map(starts, start => skim_piece(file, size, start, piece_size, grid))
  })

  var whole = Skimmed {}
  for piece in take pieces {
    Skimmed { rest, shapes } = try take piece
    whole.rest.append(rest)
    whole.shapes.append(shapes)
  }

  whole
}

// Each cut between pieces is moved on to the next `{`, which can't be among coordinates.
fn skim_piece(
  file: io.File,
  file_size: Size,
  start: Size,
  size: PieceSize,
  grid: Grid,
) -> Skimmed? {
  var margin = size.ceil_div(8)
  loop {
    text = try file.read_exact(start, min(size + margin, file_size - start))
    cut = min(size, text.size)
    from = if start == 0 { 0 } else { text[..cut].find('{') else return Skimmed {} }
    to = cut + text[cut..].find_or_end('{')
    if to < text.size or start + to == file_size { return skim(text[from..to], grid) }
    margin *= 4
  }
}

const member = `"coordinates"`

fn skim(text: [u8], grid: Grid) -> Skimmed? {
  var skimmed = Skimmed {}, at: Size = 0
  while text[at..].find_bytes(member) is some(offset) {
    skimmed.rest.extend(text[at..at + offset + member.size])
    at += offset + member.size
    shape = try coordinates.read(text, edit at)
    skimmed.rest.extend(if shape.is_multi { ":true" } else { ":false" })
    skimmed.shapes.push(geojson.cells_in(shape.polygons, grid))
  }

  skimmed.rest.extend(text[at..])
  skimmed
}
