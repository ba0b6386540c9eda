// Reads a large GeoJSON file a chunk at a time, on all cores.
//
// Nearly all of such a file is coordinates. Each member with that name is turned into cells as soon
// as it's read, and a flag is left in its place. The JSON library then reads the little that's
// left, and so still judges all the rest of the file.
import cores
import io
import json { Json }
import ./boundary
import ./coordinates
import ./footprint { Footprint }
import ./geojson { Feature }
import ./grid { Grid }

data Collection is Json { features: List<Written> }
data Written { properties: Properties, geometry: Geometry }
data Properties { name: Text }
type Geometry = polygon(Flag) | multi_polygon(Flag)
data Flag { is_multi: Bool }

Flag is Json { is_multi as "coordinates" }

Geometry is Json {
  tag = :member("type")
  polygon as "Polygon"
  multi_polygon as "MultiPolygon"
}

// A file's text without its coordinates, and the cells that each of those enclosed.
data Skimmed { rest: List<u8> = [], shapes: List<Footprint> = [] }

pub type ChunkSize = Size where 0 < it <= 1 << 30

// Returns what `geojson.parse` would, or none if the file is unusual, wrong or can't be read.
pub fn features(path: Path, grid: Grid, chunk_size: ChunkSize = 64 * 1024) -> List<Feature>? {
  claim never uses files except [files.read]

  // The features' names and the shapes are paired in order, and none of either is left over.
  claim if result is some(found) {
    any skim_file(_, _, _) returned skimmed {
      skimmed is some(whole)
        and whole.shapes.size == found.size
        and every i, feature in found { feature.cells == :found(whole.shapes[i]) }
    }
  }

  claim if result is some(found) {
    any json.decode<Collection>(_, _) returned collection {
      found.map(feature => feature.name)
        == collection.features.map(written => written.properties.name)
    }
  }

  var whole = try (skim_file(path, grid, chunk_size) catch io.Error(_) { none })

  // Any of these escapes could hide a member's name from the search.
  rest = try whole.rest.utf8()
  if rest.contains(`\u006`) or rest.contains(`\u007`) { return none }

  // Each feature has a flag, so if there are no others, the shapes are theirs and in their order.
  collection = json.decode<Collection>(rest) catch _ { return none }
  if collection.features.size != whole.shapes.size { return none }

  var found = List<Feature>()
  found.reserve(whole.shapes.size)
  for i, cells in take whole.shapes {
    written = collection.features[i]
    if not written.geometry.matches_its_flag() { return none }
    found.push(Feature { name: written.properties.name, cells: :found(cells) })
  }

  found
}

fn Geometry.matches_its_flag(self) -> Bool {
  match self {
    :polygon(flag) => not flag.is_multi
    :multi_polygon(flag) => flag.is_multi
  }
}

fn skim_file(path: Path, grid: Grid, chunk_size: ChunkSize) -> Skimmed? {
  // A pipe can only be read once.
  if (try io.stat(path)).kind is not :file { return none }

  file = io.open(path)
  chunks = file.fail_if_changed(() => {
    size = file.size()
    starts = List.filled_by(size.ceil_div(chunk_size), i => i * chunk_size)
    cores.map(starts, start => {
      chunk = try read_chunk(file, size, start, chunk_size)
      skim(chunk.text[chunk.from..chunk.to], grid)
    })
  })

  var whole = Skimmed {}
  for chunk in take chunks {
    Skimmed { rest, shapes } = try take chunk
    whole.rest.append(rest)
    whole.shapes.append(shapes)
  }

  whole
}

// Each cut between chunks is moved on to the next `{`, which can't be among coordinates.
spec fn moved_cut(contents: [u8], at: Int) -> Int {
  opaque

  claim 0 <= result <= contents.size
  claim if at <= 0 {
    result == 0
  } else {
    min(at, contents.size) <= result
      and (result == contents.size or contents[result] == '{')
      and every i in at..result { contents[i] != '{' }
  }

  if at <= 0 { return 0 }
  if at >= contents.size { return contents.size }
  at + (contents[at..].find_where(byte => byte == '{') else contents.size - at)
}

// The chunk is `text[from..to]`.
data Chunk { text: List<u8> = [], from: Size = 0, to: Size = 0 } where from <= to <= text.size

// Returns none if the file has shrunk.
fn read_chunk(file: io.File, file_size: Size, start: Size, size: ChunkSize) -> Chunk? {
  require start < file_size
  claim never uses files except [files.read]

  // A chunk ends just where the next begins, so no byte is left out or read twice.
  claim every contents: List<u8> {
    if succeeds and io.holds(file.name, contents) and contents.size == file_size {
      result is some(chunk)
        and chunk.text[chunk.from..chunk.to]
          == contents[
            moved_cut(contents, start)..max(
              moved_cut(contents, start),
              moved_cut(contents, start + size),
            )
          ]
    }
  }

  var margin = size.ceil_div(8)
  loop {
    invariant margin > 0

    text = try file.read_exact(start, min(size + margin, file_size - start))
    cut = min(size, text.size)
    from = if start == 0 { 0 } else { text[..cut].find('{') else return Chunk {} }
    to = cut + text[cut..].find_or_end('{')
    if to < text.size or start + to == file_size { return Chunk { text, from, to } }
    margin *= 4
  }
}

const member = `"coordinates"`

fn skim(text: [u8], grid: Grid) -> Skimmed? {
  var skimmed = Skimmed {}, at: Size = 0
  while text[at..].find_bytes(member) is some(offset) {
    skimmed.rest.extend(text[at..at + offset + member.size])
    at += offset + member.size
    shape = try coordinates.read(text, edit at)
    skimmed.rest.extend(if shape.is_multi { ":true" } else { ":false" })
    skimmed.shapes.push(boundary.cells_in(shape.polygons, grid) catch _ { return none })
  }

  skimmed.rest.extend(text[at..])
  skimmed
}
