import sim
import system { FakeDisk }
import ./fixtures { area_of, date, save_scene }
import ./scenes { Archive }

with Fs, Disk, FileInfo, FileControl = FakeDisk.new()

const days: List<Text> = [
  "2027-01-06", "2027-01-04", "2027-01-02", "2026-12-31", "2026-12-29", "2026-12-20", "2026-12-08",
]

// Saves the pictures as scenes, newest first. A cell with the digit d gets 100 d kg/ha.
fn sweep_of(pictures: [Text]) -> Sweep {
  for i, picture in pictures { save_scene(days[i], picture) }
  archive = Archive.list("survey", date("2027-01-07"))
  Sweep {
    grid: archive.grid,
    scenes: archive.open_recent(date("2027-01-07"), 30),
    mask: Mask { cloud_red: 3000, shadow_infrared: 1200 },
    line: Line { base: 0, rise: 800, heaviest: 800 },
    frame: Frame { top: -38, left: -20, tile_width: 20, rows: 5, columns: 4 },
  }
}

fn Sweep.of_area(self, area: Area) -> Findings { @of_areas([area])[0] }

test "each cell gets its latest clear reading, though an older one is greener" {
  found = sweep_of(["1CS_C", "723CS", "7774_"]).of_area(area_of("Hill", [(0, 0, 5)]))
  expect found.tally == Tally { clear: 4, hidden: 1, forage: 1000 }
  expect found.oldest == date("2027-01-02")
}

test "a scene that adds nothing doesn't date the area" {
  expect sweep_of(["1C", "7C"]).of_area(area_of("Hill", [(0, 0, 2)])).oldest == date("2027-01-06")
}

test "cells off the grid are hidden" {
  found =
    sweep_of(["12 34"]).of_area(area_of("Hill", [(-1, 0, 2), (0, -3, 5), (1, 2, 4), (2, 0, 2)]))
  expect found.tally == Tally { clear: 2, hidden: 12, forage: 300 }
}

test "a run that's longer than a strip, and more rows than a band" {
  wide = Sweep { ..sweep_of(["{"1".repeat(4096)}C2"]), strip_bits: 12 }
  expect wide.of_area(area_of("Hill", [(0, 0, 4098)])).tally
    == Tally { clear: 4097, hidden: 1, forage: 409_800 }

  tall = Sweep { ..sweep_of(["3C ".repeat(130)]), strip_bits: 3 }
  expect tall.of_area(area_of("Hill", List.filled_by(130, row => (row, 0, 2)))).tally
    == Tally { clear: 130, hidden: 130, forage: 39_000 }
}

test "an area isn't dated by its neighbour's readings" {
  neighbours = [area_of("West", [(0, 0, 2)]), area_of("East", [(0, 2, 4)])]
  expect sweep_of(["1CCC", "7C2C", "7C73"]).of_areas(neighbours).map(found => found.oldest)
    == [date("2027-01-06"), date("2027-01-02")]
}

test "a strip that needs fewer scenes than the ones before it doesn't date the area" {
  (clear, cloud) = ("1".repeat(32), "C".repeat(32))
  rows = ["{cloud} {cloud} {clear}", "{clear} {cloud} {cloud}", "{cloud} {clear} {cloud}"]
  sweep = sweep_of(rows.map(scene => "{clear} {clear} {scene}"))
  both = [area_of("Outer", [(2, 0, 32), (4, 0, 32)]), area_of("Middle", [(3, 0, 32)])]
  expect Sweep { ..sweep, strip_bits: 5 }.of_areas(both).map(found => found.oldest)
    == [date("2027-01-04"), date("2027-01-02")]
}

type Edge = Int where -3 <= it <= 43

// Some rows are all clear or all hidden, so that strips need different numbers of scenes.
fn any_row() -> Text {
  letters = sim.one_of(["CS_027", "CS_027", "027", "CS_"])
  List.filled_by(40, _ => "{Char(letters[Sim.below(letters.size)])}").join("")
}

// Works out an area's findings a cell at a time, from each scene's rows of letters.
fn plain_findings(scenes: [List<Text>], runs: [(Int, Int, Int)]) -> Findings {
  var expected = Findings {}, tiles = Map<Tile, Tally>()
  for (row, from, to) in runs {
    for column in from..to {
      letters = scenes.filter_map(scene => scene.get(row)?.get(column))
      var one = Tally { hidden: 1 }
      if letters.find_where(letter => letter.is_digit()) is some(scene) {
        one = Tally { clear: 1, forage: 100 * Int(letters[scene] - '0') }
        expected.oldest = min(expected.oldest else date(days[scene]), date(days[scene]))
      }

      expected.tally.add(one)
      tiles.get_or_insert(((row + 38) / 40, (column + 20).floor_div(20)), Tally {}).add(one)
    }
  }

  Findings {
    ..expected,
    tiles: tiles.map((tile, tally) => (tile, tally)).sorted_by(each => each.0),
  }
}

test "a sweep matches a cell-by-cell model" (ends: List<(Edge, Edge)>, strip_bits: StripBits) {
  rows = List.filled_by(3, _ => List.filled_by(6, _ => any_row()))
  var runs = List.filled(3, List<(Int, Int, Int)>())
  for i, (from, to) in ends {
    if from < to { runs[Sim.below(3)].push((i % 8 - 1, from, to)) }
  }

  sweep = Sweep { ..sweep_of(rows.map(scene => scene.join(" "))), strip_bits }
  expect sweep.of_areas(runs.map(own => area_of("Hill", own)))
    == runs.map(own => plain_findings(rows, own))
}

const wide_columns = 6000

// Each scene is grass but for some clouds, which are mostly far apart and clear up one by one.
fn any_wide_scenes(count: Int) -> List<List<Text>> {
  var scenes = List.filled(count, List<Text>())
  for _ in 0..3 {
    var rows = List.filled_by(count, _ => List.filled(wide_columns, u8('0' + Sim.below(8))))
    for near in [0, 3000, wide_columns - 200] {
      from = near + Sim.below(100)
      for edit row in rows[..Sim.below(count + 1)] {
        row[from..from + 1 + Sim.below(100)].fill(sim.one_of(copy "CS_".bytes))
      }
    }

    for i, row in rows { scenes[i].push(row.utf8_lossy()) }
  }

  scenes
}

type SceneCount = Int where 4 <= it <= 7
type LongStripBits = StripBits where it >= 12

test "a wide sweep with many scenes matches the model" (
  count: SceneCount,
  strip_bits: LongStripBits,
) {
  set_time_limit(120s)
  rows = any_wide_scenes(count)
  var runs = List.filled(3, List<(Int, Int, Int)>())
  for row in 0..3 {
    for near in [-50, 2950, wide_columns - 250] {
      (from, border) = (near + Sim.below(100), near + 100 + Sim.below(100))
      runs[Sim.below(3)].push((row, from, border))
      runs[Sim.below(3)].push((row, border, border + 1 + Sim.below(150)))
    }
  }

  sweep = Sweep { ..sweep_of(rows.map(scene => scene.join(" "))), strip_bits }
  expect sweep.of_areas(runs.map(own => area_of("Hill", own)))
    == runs.map(own => plain_findings(rows, own))
}
