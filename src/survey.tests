import sim
import system { FakeDisk }
import ./fixtures { area_of, date, save_scene }
import ./scenes { Archive }

with Fs, Disk, FileInfo, FileControl = FakeDisk.new()

const days: List<Text> = ["2027-01-06", "2027-01-04", "2027-01-02"]

// Saves the pictures as scenes, newest first. A cell with the digit d gets 100 d kg/ha.
fn survey_of(pictures: [Text]) -> Survey {
  for i, picture in pictures { save_scene(days[i], picture) }
  archive = Archive.list("survey", date("2027-01-07"))
  Survey {
    grid: archive.grid,
    scenes: archive.open_recent(date("2027-01-07"), 30),
    mask: Mask { cloud_red: 3000, shadow_infrared: 1200 },
    line: Line { base: 0, rise: 800, heaviest: 800 },
    frame: Frame { top: -2, left: -20, tile_width: 20, rows: 3, columns: 4 },
  }
}

test "each cell gets its latest clear reading, though an older one is greener" {
  found = survey_of(["1CS_C", "723CS", "7774_"]).of_area(area_of("Hill", [(0, 0, 5)]))
  expect found.tally == Tally { clear: 4, hidden: 1, forage: 1000 }
  expect found.oldest == date("2027-01-02")
}

test "a scene that adds nothing doesn't date the area" {
  expect survey_of(["1C", "7C"]).of_area(area_of("Hill", [(0, 0, 2)])).oldest == date("2027-01-06")
}

test "cells off the grid are hidden" {
  found =
    survey_of(["12 34"]).of_area(area_of("Hill", [(-1, 0, 2), (0, -3, 5), (1, 2, 4), (2, 0, 2)]))
  expect found.tally == Tally { clear: 2, hidden: 12, forage: 300 }
}

test "a run that's longer than a strip, and more runs than a batch" {
  wide = survey_of(["{"1".repeat(4096)}C2"]).of_area(area_of("Hill", [(0, 0, 4098)]))
  expect wide.tally == Tally { clear: 4097, hidden: 1, forage: 409_800 }

  tall =
    survey_of(["3C ".repeat(130)]).of_area(area_of("Hill", List.filled_by(130, row => (row, 0, 2))))
  expect tall.tally == Tally { clear: 130, hidden: 130, forage: 39_000 }
}

type Edge = Int where -3 <= it <= 43

fn any_row() -> Text {
  List.filled_by(40, _ => sim.one_of(["C", "S", "_", "0", "2", "7"])).join("")
}

test "a survey matches a cell-by-cell model" (ends: List<(Edge, Edge)>) {
  rows = List.filled_by(3, _ => List.filled_by(2, _ => any_row()))
  var runs = List<(Int, Int, Int)>(), expected = Findings {}
  for i, (from, to) in ends {
    row = i % 4 - 1
    if from < to { runs.push((row, from, to)) }
    for column in from..to {
      letters = rows.filter_map(scene => scene.get(row)?.get(column))
      digit = letters.first_where(letter => letter.is_digit())
      forage = digit.map(letter => 100 * Int(letter - '0'))
      one = Tally {
        clear: Int(digit is not none),
        hidden: Int(digit is none),
        forage: forage else 0,
      }

      expected.tally.add(one)
      expected.tiles.get_or_insert((0, (column + 20) / 20), Tally {}).add(one)
    }
  }

  found = survey_of(rows.map(scene => scene.join(" "))).of_area(area_of("Hill", runs))
  expect found.tally == expected.tally and found.tiles == expected.tiles
}
