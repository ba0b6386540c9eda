// What several modules' tests share: a survey's files, and some values to try.
import io
import sim
import time { Date }
import ./areas { Area }
import ./feeding { Herd, Terms }
import ./footprint { Footprint }
import ./lengths { metre }
import ./outline { Run }
import ./scenes { Archive, Scene }

pub fn date(text: Str) -> Date { Date.parse(text) else panic("that's a date") }

// Each cell is a hectare, and the herd takes half of the grass. So a forage of 1,000 on clear
// ground feeds 80 cattle for a day.
pub fn terms_for(cattle: Int) -> Terms {
  herd = Herd { cattle, sheep: 0, goats: 0 }
  Terms { herd, eaten: 50, min_clear: 60, cell_size: 100 * metre }
}

// Each run is a row, and the columns that it goes from and to.
pub fn footprint_of(runs: [(Int, Int, Int)]) -> Footprint {
  Footprint.of(runs.sorted().map(((row, from, to)) => Run { row, from, to }))
}

pub fn area_of(name: Str, runs: [(Int, Int, Int)]) -> Area {
  Area { name, cells: footprint_of(runs) }
}

pub fn box(west: Int, south: Int, east: Int, north: Int) -> Text {
  "[[{west}, {south}], [{east}, {south}], [{east}, {north}], [{west}, {north}], [{west}, {south}]]"
}

pub fn feature(name: Str, kind: Str, coordinates: Str) -> Text {
  geometry = "\{\"type\": \"{kind}\", \"coordinates\": {coordinates}}"
  "\{\"type\": \"Feature\", \"properties\": \{\"name\": \"{name}\"}, \"geometry\": {geometry}}"
}

pub fn polygon(name: Str, ring: Str) -> Text { feature(name, "Polygon", "[{ring}]") }

pub fn collection(features: [Text]) -> Text {
  "\{\"type\": \"FeatureCollection\", \"features\": [{features.join(", ")}]}"
}

// Cells are a hectare each, and the grid's north-west corner is at east 0, north 10,000.
pub const hectare_cells = placed_at("50", "9950", "100")

// The lines of a header that give the first cell's centre and the cells' size, in metres.
pub fn placed_at(east: Str, north: Str, cell_size: Str, cell_height: Str? = none) -> Text {
  "ULXMAP {east}\nULYMAP {north}\nXDIM {cell_size}\nYDIM {cell_height else cell_size}"
}

pub fn header(rows: Int, columns: Int, place: Str = hectare_cells) -> Text {
  "BYTEORDER I\nNBITS 16\nNROWS {rows}\nNCOLS {columns}\n{place}"
}

// Writes so many hundred-millionths of a metre as metres, in any of the ways that a file may.
pub fn written(length: Int) -> Text {
  sign = if length < 0 { "-" } else { "" }
  plain = "{sign}{length.abs() / 100_000_000}.{(length.abs() % 100_000_000).zero_pad(8)}"
  sim.one_of([plain, plain.without_trailing_zeros(), "{plain}000", "{length}e-8"])
}

// A hundred-millionth of a metre either way, or nothing.
pub type Hair = Int where -1 <= it <= 1

// A row or a column, as far as the other side of a Sentinel-2 tile.
pub type Far = Int where 0 <= it <= 10_980

// A grid's numbers, in hundred-millionths of a metre.
pub data Placing { east: Int, north: Int, cell_size: Int }

// It's anywhere that has room for 11,000 cells each way. All its digits are drawn alike, since
// a generated number is mostly small or round.
pub fn any_placing() -> Placing {
  Placing {
    east: any_length(-39_500_000, 39_500_000),
    north: any_length(-39_500_000, 39_500_000),
    cell_size: any_length(1, 40),
  }
}

fn any_length(from_metres: Int, to_metres: Int) -> Int {
  (from_metres + Sim.below(to_metres - from_metres)) * 100_000_000 + Sim.below(100_000_000)
}

pub fn Placing.header(self, rows: Int, columns: Int) -> Text {
  place = placed_at(written(@east), written(@north), written(@cell_size), written(@cell_size))
  header(rows, columns, place)
}

// What a letter in a picture of a scene stands for. With a digit d, the greenness is 128 d.
pub fn red_and_infrared(letter: u8) -> (u16, u16) {
  match letter {
    'C' => (6000, 6500)  // cloud
    'S' => (200, 800)    // shadow, which looks green
    'H' => (2600, 2916)  // haze, which passes for ground by default
    '_' => (0, 0)        // no data
    'w' => (1124, 1892)  // the plains' grass, from the poorest to the richest
    'x' => (1124, 2404)
    'y' => (1124, 2916)
    'z' => (1124, 3684)
    else => (u16(2000 - 250 * Int(letter - '0')), u16(2000 + 250 * Int(letter - '0')))
  }
}

// The four files of a scene. `picture` has a word for each row, and a letter for each cell.
pub fn scene_files(day: Str, picture: Str, place: Str = hectare_cells) -> List<(Text, List<u8>)> {
  rows = picture.words().list()
  cells = rows.join("").bytes.map(letter => red_and_infrared(letter))
  header_text = header(rows.size, rows[0].size, place)
  band_files(day, header_text, cells.map(cell => cell.0), cells.map(cell => cell.1))
}

fn band_files(day: Str, header_text: Str, red: [u16], infrared: [u16]) -> List<(Text, List<u8>)> {
  var files = List<(Text, List<u8>)>()
  for (band, values) in [("red", red), ("infrared", infrared)] {
    var bytes = List<u8>()
    for value in values { bytes.put_le16(value) }
    files.push(("{day}-{band}.bil", bytes))
    files.push(("{day}-{band}.hdr", copy header_text.bytes))
  }

  files
}

fn save_in_scenes(files: [(Text, List<u8>)]) {
  io.make_folders("survey/scenes", durable: false)
  for (name, bytes) in files { io.save("survey/scenes/{name}", bytes, durable: false) }
}

pub fn save_scene(day: Str, picture: Str) { save_in_scenes(scene_files(day, picture)) }

// Saves a scene that's one row of these readings, and opens it.
pub fn scene_of(red: [u16], infrared: [u16]) -> Scene {
  save_in_scenes(band_files("2027-01-01", header(1, red.size), red, infrared))
  Archive.list("survey", date("2027-01-01")).open(date("2027-01-01"))
}
