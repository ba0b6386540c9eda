import sim
import system { FakeDisk }
import ./fixtures { box, collection, feature, polygon }
import ./grid { Point }

with Fs, Disk, FileInfo, FileControl = FakeDisk.new()

const ground = Grid { rows: 4, columns: 4, origin: Point { east: 0, north: 0 }, cell_size: 100_000 }

fn skimmed(bytes: [u8], piece_size: PieceSize) -> List<Feature>? {
  io.save("areas.geojson", bytes, durable: false)
  features("areas.geojson", ground, piece_size)
}

fn parsed(bytes: [u8]) -> List<Feature>? {
  geojson.parse(try bytes.utf8(), ground) catch _ { none }
}

fn sample() -> Text {
  collection([
    feature(`Ol Doinyo {Orok}`, "Polygon", "[{box(0, 100, 300, 400)}, {box(100, 200, 200, 300)}]"),
    feature("Pâture", "MultiPolygon", "[[{box(0, 0, 100, 100)}], [{box(300, -200, 600, 100)}]]"),
    `{"geometry": {"coordinates": [[[0.5, 1e2, 7], [250.25, 0], [-99.9995, -310]]],`
      + `"type": "Polygon"}, "id": [{}], "properties": {"name": "Hill"}}`,
  ])
}

test "a file is read alike wherever it's cut" {
  expect parsed(sample())?.size == 3
  expect skimmed(sample(), each(1, 2, 7, 50, 200, 100_000)) == parsed(sample())
  expect skimmed("\u{feff}{sample()}\n", 64) == parsed(sample())
}

test "a file that's unusual or missing is left to the plain reader" {
  expect features("missing.geojson", ground) is none

  square = "[{box(0, 0, 100, 100)}]"
  decoy = `"name": "Hill", "coordinates": ` + square
  hidden_name = `"\u0063oordinates": false`
  odd = each(
    polygon("Hill", box(0, 0, 100, 100)).replace(`"name": "Hill"`, decoy),
    feature("Hill", "Polygon", "false"),
    feature("Hill", "Polygon", "false")
      .replace(`"name": "Hill"`, decoy)
      .replace(`"coordinates": false`, hidden_name),
    feature("Hill", "MultiPolygon", square),
    feature("Hill", "Polygon", "[{square}]"),
    feature("coordinates", "Polygon", square),
  )
  expect skimmed(collection([odd]), 64) is none
}

test "a damaged file is read as the plain reader would, or left to it" (piece_size: u8) {
  var bytes = sample().into_bytes()
  for _ in 0..=Sim.below(2) {
    at = Sim.below(bytes.size)
    if Sim.below(2) == 0 { _ = bytes.remove(at) }
    if Sim.below(3) > 0 {
      bytes.insert(at, sim.one_of(copy "[]\{},:\"\\ \n-.05é".bytes))
    }
  }

  trace(bytes.utf8_lossy())
  if skimmed(bytes, Int(piece_size) + 1) is some(found) { expect parsed(bytes) == found }
}
