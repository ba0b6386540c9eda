import system { FakeDisk }
import ./fixtures { Far, Hair, any_placing, box, collection, feature, polygon }
import ./hdr
import ./lengths { Point, metre }
import ./mistake { Mistake }
import ./outline { Run }

with Fs, Disk, FileInfo, FileControl = FakeDisk.new()

const ground = Grid {
  rows: 4,
  columns: 4,
  origin: Point { east: 50 * metre, north: 350 * metre },
  cell_size: 100 * metre,
}

fn refusal(features: [Text]) -> Text {
  _ = parse(collection(features), ground) catch e { return e.message }
  "accepted"
}

fn two_parts(first: Str, second: Str) -> Text {
  feature("Parts", "MultiPolygon", "[[{first}], [{second}]]")
}

test "polygons, holes and areas in several parts" {
  features = [
    feature("Outer", "Polygon", "[{box(0, 100, 300, 400)}, {box(100, 200, 200, 300)}]"),
    polygon(" Calves ", box(100, 200, 200, 300)),
    two_parts(box(0, 0, 100, 100), box(300, 0, 600, 100)),
  ]
  areas = parse(collection(features), ground)
  expect areas.map(area => "{area.name} {area.cells.size}") == ["Outer 8", "Calves 1", "Parts 4"]
  expect areas[1].cells.runs() == [Run { row: 1, from: 1, to: 2 }]
  expect Directory.of(areas).find("CALVES ") == 1
  expect Directory.of(areas).find("Calf") is none
}

test "areas that share a cell are refused" {
  outer = polygon("Outer", box(0, 0, 400, 400))
  expect refusal([outer, polygon("Calves", box(100, 200, 200, 300))])
    == "Outer overlaps Calves at east 150, north 250"
  expect refusal([two_parts(box(0, 0, 200, 100), box(100, 0, 300, 100))])
    == "Parts overlaps itself at east 150, north 50"
  expect refusal([outer, polygon("Next", box(400, 0, 500, 400))]) == "accepted"
}

test "the thinnest overlap is refused, if it has a cell's centre" {
  west = polygon("West", "[[0, 0], [150.00000001, 0], [150.00000001, 100], [0, 100]]")
  expect refusal([west, polygon("East", box(150, 0, 400, 100))])
    == "West overlaps East at east 150, north 50"
}

test "other mistakes are refused" {
  square = box(0, 0, 100, 100)
  expect refusal([]) == "there are no areas"
  expect refusal([polygon(" ", square)]) == "area 1 has no name"
  expect refusal([polygon("Hill", square), polygon("hill", square)]) == "two areas are called hill"
  expect refusal([polygon("Hill", "[[36.1, -2.5], [36.3, -2.5], [36.3, -2.7]]")])
    == "Hill covers no cell; is it in the grids' metres?"
  expect refusal([polygon("Hill", "[[1e12, 0]]")]) == "Hill has a corner that's not on Earth"
  expect refusal([polygon("Hill", "[[5]]")]).contains("needs an east and a north")
  expect refusal([feature("Well", "Point", "[5, 5]")]).contains("features[0].geometry")
}

fn with_holes(holes: [Text]) -> Text {
  feature("Outer", "Polygon", "[{box(0, 100, 300, 400)}, {holes.join(", ")}]")
}

test "a hole never adds ground" {
  pokes_out = with_holes([box(200, 200, 400, 300)])
  expect refusal([pokes_out])
    == "Outer has a hole outside its boundary or in another hole, at east 350, north 250"

  overlapping = with_holes([box(0, 200, 200, 300), box(100, 200, 300, 300)])
  expect refusal([overlapping]).ends_with("in another hole, at east 150, north 250")

  touching = with_holes([box(0, 200, 100, 300), box(100, 200, 300, 300), box(1, 101, 2, 102)])
  expect parse(collection([touching]), ground)[0].cells.size == 6
}

test "a far corner or a stray hole is told before any earlier area's other mistakes" {
  earlier = each(polygon(" ", box(0, 0, 100, 100)), polygon("Hill", each("[[1e12, 0]]", "[]")))
  (far, stray) = (polygon("Far", "[[0, 900000]]"), with_holes([box(200, 200, 400, 300)]))
  expect refusal([earlier, far, stray]).starts_with("Far has a corner that's over 500 km off")
  expect refusal([earlier, stray, far]).starts_with("Outer has a hole outside")
}

test "a corner that's not on Earth is told in its area's turn" {
  (off_earth, empty) = (polygon(" Hill ", "[[1e12, 0]]"), polygon("Well", "[]"))
  expect refusal([off_earth, empty]) == "Hill has a corner that's not on Earth"
  expect refusal([empty, off_earth]).starts_with("Well covers no cell")
  expect refusal([polygon("hill", box(0, 0, 100, 100)), off_earth]) == "two areas are called Hill"
}

type Cells = Int where 1 <= it <= 30
type CoarseSize = Int where 20_000 * metre <= it <= 100_000 * metre
type Nudge = Int where -9_000_000 * metre <= it <= 9_000_000 * metre
type Use = boundary | hole | second_part

// A coordinate that's so far past the limit, on one side of the grid or the other.
data Reach { is_forward: Bool, past: Nudge }

fn metres(length: Int) -> Text { "{F64(length) / F64(metre)}" }

fn ring_of(corners: [(Int, Int)]) -> Text {
  "[{corners.map(((east, north)) => "[{metres(east)}, {metres(north)}]").join(", ")}]"
}

test "a corner is refused just when it's over 500 km off the grid, in any ring" (
  rows: Cells,
  columns: Cells,
  cell_size: CoarseSize,
  across: Reach,
  down: Reach,
  use: Use,
) {
  origin = Point { east: 180_500 * metre, north: 9_789_500 * metre }
  margin = cell_size / 2 + 500_000 * metre
  (west, east) = (origin.east - margin, origin.east + (columns - 1) * cell_size + margin)
  (north, south) = (origin.north + margin, origin.north - (rows - 1) * cell_size - margin)
  x = if across.is_forward { east + across.past } else { west - across.past }
  y = if down.is_forward { south - down.past } else { north + down.past }

  // The ring goes round the first cell's centre, and then out to the corner and straight back.
  (a, b) = (origin.east - metre, origin.north - metre)
  (c, d) = (origin.east + metre, origin.north + metre)
  ring = ring_of([(a, b), (c, b), (c, d), (a, d), (a, b), (x, y)])
  widest = ring_of([(west, north), (east, north), (east, south), (west, south)])
  written = match use {
    :boundary => polygon("Hill", ring)
    :hole => feature("Hill", "Polygon", "[{widest}, {ring}]")
    :second_part => feature("Hill", "MultiPolygon", "[[[[{metres(a)}, {metres(b)}]]], [{ring}]]")
  }

  io.save("areas.geojson", collection([written]), durable: false)
  answer = ("{read("areas.geojson", Grid { rows, columns, origin, cell_size })[0].name}") catch Mistake(e) {
    e.message
  }

  place = "east {metres(x)}, north {metres(y)}"
  expect answer
    == if west <= x <= east and south <= y <= north {
      "Hill"
    } else {
      "Hill has a corner that's over 500 km off the grid, at {place}; is it in the grids' metres?"
    }
}

type Near = Int where 0 <= it <= 4

// It's at a cell's centre, or a hundred-millionth of a metre from it.
data Corner { row: Near, column: Near, east: Hair, north: Hair }
type Corners = List<Corner> where 3 <= it.size <= 6

// Counts the edges that a ray going west from the point would meet.
fn is_inside(ring: [(Int, Int)], x: Int, y: Int) -> Bool {
  var met = 0
  for i, (x1, y1) in ring {
    (x2, y2) = ring[(i + 1) % ring.size]
    side = i128(x - x1) * (y2 - y1) - i128(y - y1) * (x2 - x1)
    if y1 < y <= y2 and side >= 0 or y2 < y <= y1 and side <= 0 { met += 1 }
  }

  met % 2 == 1
}

test "an area has just the cells whose centres are in it, by the files' eight places" (
  corners: Corners,
  top: Far,
  left: Far,
) {
  placing = any_placing()
  grid = hdr.parse(placing.header(11_000, 11_000))
  ring = corners.map(
    corner => (
      placing.east + (left + corner.column) * placing.cell_size + corner.east,
      placing.north - (top + corner.row) * placing.cell_size + corner.north,
    )
  )

  positions = ring.map(((x, y)) => "[{fixtures.written(x)}, {fixtures.written(y)}]")
  text = collection([polygon("Hill", "[{positions.join(", ")}]")])
  trace(text)
  io.save("areas.geojson", text, durable: false)
  features = geojson.parse(text, grid)
  expect skim.features("areas.geojson", grid) == features

  var inside = List<(Int, Int)>()
  for row in top - 1..top + 6 {
    for column in left - 1..left + 6 {
      (x, y) = (placing.east + column * placing.cell_size, placing.north - row * placing.cell_size)
      if is_inside(ring, x, y) { inside.push((row, column)) }
    }
  }

  :found(cells) = features[0].cells else panic("the corners are near the grid")
  runs = cells.runs()
  expect runs.flat_map(run => List.filled_by(run.width(), i => (run.row, run.from + i))) == inside
}
