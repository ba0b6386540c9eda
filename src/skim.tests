import sim
import system { FakeDisk }
import ./fixtures { box, collection, feature, polygon }
import ./lengths { Point, metre }
import ./outline { Run }

with Fs, Disk, FileInfo, FileControl = FakeDisk.new()

const ground = Grid {
  rows: 4,
  columns: 4,
  origin: Point { east: 0, north: 0 },
  cell_size: 100 * metre,
}

fn skimmed(bytes: [u8], chunk_size: ChunkSize) -> List<Feature>? {
  io.save("areas.geojson", bytes, durable: false)
  features("areas.geojson", ground, chunk_size)
}

fn parsed(bytes: [u8]) -> List<Feature>? {
  geojson.parse(try bytes.utf8(), ground) catch _ { none }
}

fn sample() -> Text {
  collection([
    feature(`Ol Doinyo {Orok}`, "Polygon", "[{box(0, 100, 300, 400)}, {box(100, 200, 200, 300)}]"),
    feature("Pâture", "MultiPolygon", "[[{box(0, 0, 100, 100)}], [{box(300, -200, 600, 100)}]]"),
    `{"geometry": {"coordinates": [[[0.5, 1e2, 7], [250.25, 0], [-99.9995, -310]]],`
      + `"type": "Polygon"}, "id": [{}], "properties": {"name": "Hill"}}`,
  ])
}

test "a file is read alike wherever it's cut" {
  expect parsed(sample())?.size == 3
  expect skimmed(sample(), each(1, 2, 7, 50, 200, 100_000)) == parsed(sample())
  expect skimmed("\u{feff}{sample()}\n", 64) == parsed(sample())
}

test "a file that's unusual or missing is left to the plain reader" {
  expect features("missing.geojson", ground) is none

  square = "[{box(0, 0, 100, 100)}]"
  decoy = `"name": "Hill", "coordinates": ` + square
  hidden_name = `"\u0063oordinates": false`
  odd = each(
    polygon("Hill", box(0, 0, 100, 100)).replace(`"name": "Hill"`, decoy),
    feature("Hill", "Polygon", "false"),
    feature("Hill", "Polygon", "false")
      .replace(`"name": "Hill"`, decoy)
      .replace(`"coordinates": false`, hidden_name),
    feature("Hill", "MultiPolygon", square),
    feature("Hill", "Polygon", "[{square}]"),
    feature("coordinates", "Polygon", square),
    feature("Hill", "Polygon", "[{box(0, 0, 100, 100)}, {box(200, 0, 300, 100)}]"),
  )
  expect skimmed(collection([odd]), 64) is none
}

test "a damaged file is read as the plain reader would, or left to it" (chunk_size: u8) {
  var bytes = sample().into_bytes()
  for _ in 0..=Sim.below(2) {
    at = Sim.below(bytes.size)
    if Sim.below(2) == 0 { _ = bytes.remove(at) }
    if Sim.below(3) > 0 {
      bytes.insert(at, sim.one_of(copy "[]\{},:\"\\ \n-.05é".bytes))
    }
  }

  trace(bytes.utf8_lossy())
  if skimmed(bytes, Int(chunk_size) + 1) is some(found) { expect parsed(bytes) == found }
}

// What a mapping program may put beside the members that are used. Some hold a cut's `{`.
fn any_extra() -> Text {
  sim.one_of([
    "",
    "",
    `"id": 7,`,
    `"bbox": [0, 0, 1.5, 2],`,
    `"note": "{ \"}",`,
    `"style": {"a": [{}]},`,
  ])
}

fn any_space() -> Text { sim.one_of(["", "", " ", "\n", "\r\n\t "]) }

fn in_any_order(first: Str, second: Str) -> Text {
  (a, b) = if Sim.below(2) == 0 { (first, second) } else { (second, first) }
  "\{{any_space()}{any_extra()}{a},{any_space()}{b}{any_space()}}"
}

// The cells of one row, with each corner written in any way, and under a metre from its cell's.
fn any_ring(run: Run) -> Text {
  (west, east, north) = (100 * run.from - 50, 100 * run.to - 50, 50 - 100 * run.row)
  corners = [(west, north), (east, north), (east, north - 100), (west, north - 100)].map(
    ((x, y)) => {
      ending = sim.one_of(["", ".0", ".{Sim.below(1000)}", ".0005", ".123456789012", "e0", "0E-1"])
      "[{any_space()}{x}{ending},{any_space()}{y}{ending}{sim.one_of(["", ", 1520.5"])}]"
    }
  )

  "[{corners.join(",")}]"
}

type Column = Int where -4 <= it < 4

test "each name gets its own ground, however it's written" (lefts: List<Column>, chunk_size: u8) {
  var written = List<Text>(), expected = List<Feature>()
  for i, left in lefts {
    runs =
      List.filled_by(1 + Sim.below(2), part => Run { row: 2 * i + part, from: left, to: 4 + i })
    rings = runs.map(run => "[{any_ring(run)}]").join(",")
    is_multi = runs.size > 1 or Sim.below(2) == 0
    geometry = in_any_order(
      if is_multi { `"type": "MultiPolygon"` } else { `"type": "Polygon"` },
      `"coordinates"` + "{any_space()}:{any_space()}" + if is_multi { "[{rings}]" } else { rings },
    )

    name = "{sim.one_of(["Hill", "Pâture", "\{Orok}", "coordinates of"])} {i}"
    properties = in_any_order("\"name\": \"{name}\"", `"use": null`)
    written.push(in_any_order("\"properties\": {properties}", "\"geometry\": {geometry}"))
    expected.push(Feature { name, cells: :found(Footprint.of(runs)) })
  }

  text = in_any_order("\"features\": [{written.join(",")}]", `"type": "FeatureCollection"`)
  trace(text)
  expect skimmed(text, Int(chunk_size) + 1) == expected
  expect parsed(text) == expected
}
