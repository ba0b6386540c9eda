import system { FakeDisk }
import ./fixtures { Far, any_placing, date, save_scene, written }
import ./hdr

with Fs, Disk, FileInfo, FileControl = FakeDisk.new()

fn matches_for(rows: [Str]) -> Matches {
  today = date("2027-01-31")
  measurements = parse("date,east,north,kg_per_ha\n{rows.join("\n")}")
  mask = Mask { cloud_red: 3000, shadow_infrared: 1200 }
  match_up(measurements, Archive.list("survey", today), mask, today, max_age: 90)
}

fn refusal(row: Str) -> Text {
  _ = parse("date,east,north,kg_per_ha\n{row}") catch e { return e.message }
  "accepted"
}

test "a measurement gets the clear reading that's nearest in time" {
  save_scene("2027-01-01", "11")
  save_scene("2027-01-11", "2C")
  save_scene("2027-01-21", "33")
  matches = matches_for([
    "2027-01-10,50,9950,100",     // The next day's scene is the nearest.
    "2027-01-06,50,9950,100",     // It's halfway between two.
    "2027-01-12,150.5,9950,100",  // The nearest is under cloud.
    "2027-01-31,50,9950,100",     // It's ten days after the last.
  ])
  expect matches.samples.map(sample => sample.greenness) == [256, 128, 384, 384]
  expect matches.left_out == []
}

test "a measurement that can't be used is named" {
  save_scene("2027-01-11", "2S")
  matches = matches_for([
    "2027-01-11,150,9950,100",
    "2027-01-22,50,9950,100",
    "2027-01-11,250,9950,100",
    "2027-02-01,50,9950,100",
  ])
  expect matches.samples == []
  expect matches.left_out.map(each => "{each.line_number} {each.why.name}")
    == ["2 not_seen", "3 not_seen", "4 off_grid", "5 too_new"]
}

test "a measurement that's too old is only counted, wherever it is" {
  save_scene("2026-11-01", "12")
  matches = matches_for([
    "2026-11-02,50,9950,100",  // It's 90 days old.
    "2026-11-01,150,9950,200",
    "2026-11-01,250,9950,300",  // It's off the grid too.
    "0001-01-01,50,9950,400",   // It has no scene.
  ])
  expect matches.samples == [Sample { line_number: 2, greenness: 128, weight: 100 }]
  expect matches.left_out == []
  expect matches.too_old.count == 3
}

fn count_words(count: Size, max_age: Size) -> Text? { TooOld { count, max_age }.words() }

test count_words {
  0, 90      => none
  1, 1       => "1 measurement over 1 day old is left out"
  2, 0       => "2 measurements over 0 days old are left out"
  1200, 1095 => "1,200 measurements over 1,095 days old are left out"
}

test "a number that's out of range is refused" {
  expect refusal("2027-01-11,50,50,50000") == "accepted"
  expect refusal("2027-01-11,50,50,50001").contains("kg_per_ha")
  expect refusal("2027-01-11,50,50,-1").contains("kg_per_ha")
  expect refusal("2027-01-11,1e20,50,100") == "line 2: that's not a place on Earth"
}

test "measurements may need more scenes than are kept open" {
  for day in 1..=20 { save_scene("2027-01-{day.zero_pad(2)}", "{day % 8}") }
  rows = List.filled_by(40, i => "2027-01-{(1 + i % 20).zero_pad(2)},50,9950,100")
  expect matches_for(rows.map(row => row[..])).samples.map(sample => sample.greenness)
    == List.filled_by(40, i => (1 + i % 20) % 8 * 128)
}

test "a measurement isn't lost between two ditto marks" {
  expect parse("date,east,north,kg_per_ha,by\n2027-01-11,50,50,1,\"\n2027-01-11,50,50,2,\"") fails _
}

test "a note beside a measurement needs no heading" {
  expect parse("date,east,north,kg_per_ha,,2027-01-11\n2027-01-11,50,50,1,wet,").size == 1
}

test "a plot is in the cell around it, by the files' eight places" (row: Far, column: Far) {
  placing = any_placing()
  grid = hdr.parse(placing.header(11_000, 11_000))

  // This is the cell's last point to the south-east, and one more step leaves it.
  reach = (placing.cell_size - 1) / 2
  east = placing.east + column * placing.cell_size + reach
  north = placing.north - row * placing.cell_size - reach
  for (down, across) in [(0, 0), (0, 1), (1, 0), (1, 1)] {
    plots = parse(
      "date,east,north,kg_per_ha\n2027-01-11,{written(east + across)},{written(north - down)},1"
    )
    expect grid.cell_at(plots[0].place) == (row + down, column + across)
  }
}
