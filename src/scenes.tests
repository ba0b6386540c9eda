import system { FakeDisk }
import ./fixtures { Hair, Placing, any_placing, date, header, save_scene, written }
import ./mistake { Mistake }

with Fs, Disk, FileInfo, FileControl = FakeDisk.new()

fn list_and_open() -> List<Scene> {
  Archive.list("survey", date("2027-01-07")).open_recent(date("2027-01-07"), 30)
}

fn refusal() -> Text {
  _ = list_and_open() catch Mistake(e) { return e.message }
  "accepted"
}

test "recent scenes come newest first, without the stale or the future ones" {
  for day in ["2026-12-08", "2027-01-08", "2027-01-07", "2026-12-07"] { save_scene(day, "44") }
  for name in [
    "2027-01-07-red.prj", "2027-01-05-red.bil.aux.xml", "._2027-01-07-red.bil", "a.hdr",
  ] {
    io.save("survey/scenes/{name}", "")
  }

  expect list_and_open().map(scene => "{scene.date}") == ["2027-01-07", "2026-12-08"]
}

test "a cell is read from its own place in both bands" {
  save_scene("2027-01-02", "012 34C")
  scenes = list_and_open()
  expect scenes[0].reading_at(0, 2) == Reading { red: 1500, infrared: 2500 }
  expect scenes[0].reading_at(1, 2) == Reading { red: 6000, infrared: 6500 }
}

test "scenes that can't be trusted are refused" {
  save_scene("2027-01-08", "44")
  expect refusal() == "scenes: there's no scene from 2027-01-07 or earlier"

  save_scene("2027-01-02", "44")
  io.save("survey/scenes/2027-01-02-infrared.bil", "cut")
  expect refusal() == "scenes/2027-01-02-infrared.bil: it has 3 bytes, but its header calls for 4"

  io.save("survey/scenes/2027-01-02-infrared.hdr", header(2, 1))
  expect refusal() == "scenes: 2027-01-02-infrared.hdr doesn't line up with 2027-01-02-red.hdr"

  io.save("survey/scenes/2027-01-02-red.hdr", "")
  expect refusal() == "scenes/2027-01-02-red.hdr: NBITS is missing"

  io.save("survey/scenes/2027-01-03-nir.bil", "")
  expect refusal().starts_with("scenes: 2027-01-03-nir.bil isn't named like")
}

test "a grid that shrinks while it's open is an error" {
  save_scene("2027-01-02", "44")
  scenes = list_and_open()
  io.open_to_write("survey/scenes/2027-01-02-red.bil").resize(2)
  expect scenes[0].reading_at(0, 1) fails io.Error { reason: :changed, .. }
}

test "a scene whose grids never arrived isn't passed over" {
  for day in ["2027-01-02", "2027-01-06"] { save_scene(day, "44") }
  for band in Band.all { io.remove("survey/scenes/2027-01-06-{band.name}.bil") }
  expect list_and_open() fails io.Error { reason: :missing, .. }
}

table Fate   | ending: Str? {
  kept       | ""
  lost       | none
  unfinished | ".part"
}

test "a scene with any of its four files is used, or there's no report" {
  fates = [each(Fate.all), each(Fate.all), each(Fate.all), each(Fate.all)]
  save_scene("2027-01-02", "44")
  for i, (name, bytes) in fixtures.scene_files("2027-01-06", "11") {
    ending = fates[i].ending else continue
    io.save("survey/scenes/{name}{ending}", bytes)
  }

  newest: Date? = list_and_open()[0].date catch _ { none }
  if fates.has(:kept) {
    expect newest == if fates.all(fate => fate is :kept) { some(date("2027-01-06")) } else { none }
  }
}

test "the grids of a scene that's too old to be used may be deleted" {
  for day in ["2026-01-02", "2027-01-06"] { save_scene(day, "44") }
  for band in Band.all { io.remove("survey/scenes/2026-01-02-{band.name}.bil") }
  expect list_and_open().map(scene => scene.date) == [date("2027-01-06")]
}

test "cells have to be square, and the scenes on one grid, to eight places" (
  east: Hair,
  north: Hair,
  size: Hair,
) {
  placing = any_placing()
  moved = Placing {
    east: placing.east + east,
    north: placing.north + north,
    cell_size: placing.cell_size + size.abs(),
  }

  save_scene("2027-01-02", "44")
  io.save("survey/scenes/2027-01-02-red.hdr", placing.header(1, 2))
  io.save("survey/scenes/2027-01-02-infrared.hdr", moved.header(1, 2))
  expect if moved == placing {
    refusal() == "accepted"
  } else {
    refusal().contains("doesn't line up")
  }

  oblong = "{placing.header(1, 2).cut_text("YDIM").0}YDIM {written(moved.cell_size)}"
  for band in Band.all { io.save("survey/scenes/2027-01-02-{band.name}.hdr", oblong) }
  expect if size == 0 { refusal() == "accepted" } else { refusal().ends_with("have to be square") }
}
