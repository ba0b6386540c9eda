import ./fixtures { box, collection, feature, polygon }
import ./grid { Point }
import ./outline { Run }

const ground = Grid {
  rows: 4,
  columns: 4,
  origin: Point { east: 50_000, north: 350_000 },
  cell_size: 100_000,
}

fn refusal(features: [Text]) -> Text {
  _ = parse(collection(features), ground) catch e { return e.message }
  "accepted"
}

fn two_parts(first: Str, second: Str) -> Text {
  feature("Parts", "MultiPolygon", "[[{first}], [{second}]]")
}

test "polygons, holes and areas in several parts" {
  features = [
    feature("Outer", "Polygon", "[{box(0, 100, 300, 400)}, {box(100, 200, 200, 300)}]"),
    polygon(" Calves ", box(100, 200, 200, 300)),
    two_parts(box(0, 0, 100, 100), box(300, 0, 600, 100)),
  ]
  areas = parse(collection(features), ground)
  expect areas.map(area => "{area.name} {area.cells.size}") == ["Outer 8", "Calves 1", "Parts 4"]
  expect areas[1].cells.runs() == [Run { row: 1, from: 1, to: 2 }]
  expect Directory.of(areas).find("CALVES ") == 1
  expect Directory.of(areas).find("Calf") is none
}

test "areas that share a cell are refused" {
  outer = polygon("Outer", box(0, 0, 400, 400))
  expect refusal([outer, polygon("Calves", box(100, 200, 200, 300))])
    == "Outer overlaps Calves at east 150, north 250"
  expect refusal([two_parts(box(0, 0, 200, 100), box(100, 0, 300, 100))])
    == "Parts overlaps itself at east 150, north 50"
  expect refusal([outer, polygon("Next", box(400, 0, 500, 400))]) == "accepted"
}

test "other mistakes are refused" {
  square = box(0, 0, 100, 100)
  expect refusal([]) == "there are no areas"
  expect refusal([polygon(" ", square)]) == "area 1 has no name"
  expect refusal([polygon("Hill", square), polygon("hill", square)]) == "two areas are called hill"
  expect refusal([polygon("Hill", "[[36.1, -2.5], [36.3, -2.5], [36.3, -2.7]]")])
    == "Hill covers no cell; is it in the grids' metres?"
  expect refusal([polygon("Hill", "[[1e12, 0]]")]) == "Hill has a corner that's not on Earth"
  expect refusal([polygon("Hill", "[[5]]")]).contains("needs an east and a north")
  expect refusal([feature("Well", "Point", "[5, 5]")]).contains("features[0].geometry")
}

fn with_holes(holes: [Text]) -> Text {
  feature("Outer", "Polygon", "[{box(0, 100, 300, 400)}, {holes.join(", ")}]")
}

test "a hole never adds ground" {
  pokes_out = with_holes([box(200, 200, 400, 300)])
  expect refusal([pokes_out])
    == "Outer has a hole outside its boundary or in another hole, at east 350, north 250"

  overlapping = with_holes([box(0, 200, 200, 300), box(100, 200, 300, 300)])
  expect refusal([overlapping]).ends_with("in another hole, at east 150, north 250")

  touching = with_holes([box(0, 200, 100, 300), box(100, 200, 300, 300), box(1, 101, 2, 102)])
  expect parse(collection([touching]), ground)[0].cells.size == 6
}
