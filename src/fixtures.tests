// Builds a survey's files, for tests.
import io
import sim
import time { Date }
import ./areas { Area }
import ./footprint { Footprint }
import ./outline { Run }
import ./scenes { Archive, Scene }

pub fn date(text: Str) -> Date { Date.parse(text) else panic("that's a date") }

// Each run is a row, and the columns that it goes from and to.
pub fn area_of(name: Str, runs: [(Int, Int, Int)]) -> Area {
  in_order = runs.sorted().map(((row, from, to)) => Run { row, from, to })
  Area { name, cells: Footprint.of(in_order) }
}

pub fn box(west: Int, south: Int, east: Int, north: Int) -> Text {
  "[[{west}, {south}], [{east}, {south}], [{east}, {north}], [{west}, {north}], [{west}, {south}]]"
}

pub fn feature(name: Str, kind: Str, coordinates: Str) -> Text {
  geometry = "\{\"type\": \"{kind}\", \"coordinates\": {coordinates}}"
  "\{\"type\": \"Feature\", \"properties\": \{\"name\": \"{name}\"}, \"geometry\": {geometry}}"
}

pub fn polygon(name: Str, ring: Str) -> Text { feature(name, "Polygon", "[{ring}]") }

pub fn collection(features: [Text]) -> Text {
  "\{\"type\": \"FeatureCollection\", \"features\": [{features.join(", ")}]}"
}

// Cells are a hectare each, and the grid's north-west corner is at east 0, north 10,000.
pub fn header(rows: Int, columns: Int) -> Text {
  "BYTEORDER I\nNBITS 16\nNROWS {rows}\nNCOLS {columns}\nULXMAP 50\nULYMAP 9950\nXDIM 100\nYDIM 100"
}

// Writes so many hundred-millionths of a metre as metres, in any of the ways that a file may.
pub fn written(length: Int) -> Text {
  sign = if length < 0 { "-" } else { "" }
  plain = "{sign}{length.abs() / 100_000_000}.{(length.abs() % 100_000_000).zero_pad(8)}"
  sim.one_of([plain, plain.without_trailing_zeros(), "{plain}000", "{length}e-8"])
}

// A grid's numbers, in hundred-millionths of a metre.
pub data Placing { east: Int, north: Int, cell_size: Int }

// It's anywhere that has room for 11,000 cells each way. All its digits are drawn alike, since
// a generated number is mostly small or round.
pub fn any_placing() -> Placing {
  Placing {
    east: any_length(-39_500_000, 39_500_000),
    north: any_length(-39_500_000, 39_500_000),
    cell_size: any_length(1, 40),
  }
}

fn any_length(from_metres: Int, to_metres: Int) -> Int {
  (from_metres + Sim.below(to_metres - from_metres)) * 100_000_000 + Sim.below(100_000_000)
}

pub fn Placing.header(self, rows: Int, columns: Int) -> Text {
  place = "ULXMAP {written(@east)}\nULYMAP {written(@north)}"
  sizes = "XDIM {written(@cell_size)}\nYDIM {written(@cell_size)}"
  "BYTEORDER I\nNBITS 16\nNROWS {rows}\nNCOLS {columns}\n{place}\n{sizes}"
}

// What a letter in a picture of a scene stands for. With a digit d, the greenness is 128 d.
pub fn red_and_infrared(letter: u8) -> (u16, u16) {
  match letter {
    'C' => (6000, 6500)  // cloud
    'S' => (200, 800)    // shadow, which looks green
    '_' => (0, 0)        // no data
    else => (u16(2000 - 250 * Int(letter - '0')), u16(2000 + 250 * Int(letter - '0')))
  }
}

// The four files of a scene. `picture` has a word for each row, and a letter for each cell.
pub fn scene_files(day: Str, picture: Str) -> List<(Text, List<u8>)> {
  rows = picture.words().list()
  var red = List<u8>(), infrared = List<u8>()
  for row in rows {
    for letter in row.bytes {
      red.put_le16(red_and_infrared(letter).0)
      infrared.put_le16(red_and_infrared(letter).1)
    }
  }

  text = header(rows.size, rows[0].size).into_bytes()
  [
    ("survey/scenes/{day}-red.bil", red),
    ("survey/scenes/{day}-infrared.bil", infrared),
    ("survey/scenes/{day}-red.hdr", text),
    ("survey/scenes/{day}-infrared.hdr", text),
  ]
}

pub fn save_scene(day: Str, picture: Str) {
  io.make_folders("survey/scenes")
  for (name, bytes) in scene_files(day, picture) {
    io.save("survey/scenes/{name.trim_prefix("survey/scenes/")}", bytes)
  }
}

// Saves a scene that's one row of these readings, and opens it.
pub fn scene_of(red: [u16], infrared: [u16]) -> Scene {
  io.make_folders("row/scenes", durable: false)
  for (band, values) in [("red", red), ("infrared", infrared)] {
    var bytes = List<u8>()
    for value in values { bytes.put_le16(value) }
    io.save("row/scenes/2027-01-01-{band}.bil", bytes, durable: false)
    io.save("row/scenes/2027-01-01-{band}.hdr", header(1, values.size), durable: false)
  }

  Archive.list("row", date("2027-01-01")).open(date("2027-01-01"))
}
