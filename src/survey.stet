// What a survey's folder holds, and the two steps that turn it into each area's forage.
import io
import time { Date, days_between }
import ./areas { Area, Directory }
import ./calibration { Calibration }
import ./cell { Line, Mask }
import ./frame { Frame }
import ./grass { LeftOut, Measurement, TooOld }
import ./mistake { Mistake, in_file, mistake }
import ./reserves { Reserve }
import ./scenes { Archive }
import ./sweep { Findings, Sweep }

// The folder as of `today`. `start` is the area that the herd is in, if that's known.
pub data Survey {
  today: Date,
  archive: Archive,
  areas: List<Area>,
  start: Size?,
  reserved: List<Reserve>,
  measurements: List<Measurement>,
}

// No area has the name that the herd is said to be in.
pub data NoSuchArea { name: Text }

// Only the first mistake is told, so the order of these steps is part of what users see.
pub fn Survey.read(folder: Path, today: Date, start_name: Str?) -> Survey {
  areas_path: Path = "{folder}/areas.geojson"
  (reserves_text, grass_text, archive) = read_sheets_and_list_scenes(folder, today) catch failure {
    check_readable(areas_path)
    fail failure
  }

  all_areas = areas.read(areas_path, archive.grid) catch Mistake(e) {
    fail mistake("areas.geojson: {e.message}")
  }

  start = start_name.map(name => Directory.of(all_areas).find(name) else fail NoSuchArea { name })
  reserved = in_file("reserves.csv", () => reserves.parse(reserves_text, all_areas))
  measurements = in_file("grass.csv", () => grass.parse(grass_text))
  Survey { today, archive, areas: all_areas, start, reserved, measurements }
}

fn read_sheets_and_list_scenes(folder: Path, today: Date) -> (Text, Text, Archive) {
  reserves_text = io.read_text("{folder}/reserves.csv")
  grass_text = io.read_text("{folder}/grass.csv")
  (reserves_text, grass_text, Archive.list(folder, today))
}

// An areas.geojson that can't be read is told first, though the areas have to wait for the scenes'
// grid. This is only for a run that has failed, since reading the file twice would slow the others,
// and would use up a pipe.
fn check_readable(areas_path: Path) { _ = io.read_text(areas_path) }

// Each measurement is used in the calibration, or named as left out, or counted as too old.
pub data Fit { calibration: Calibration, left_out: List<LeftOut>, too_old: TooOld }

// Fits the line from greenness to grass, to the measurements that are at most `max_age` days old.
pub fn Survey.fit(self, mask: Mask, max_age: Size) -> Fit {
  claim if succeeds {
    recent = @measurements.filter(each => days_between(each.date, @today) <= max_age)
    result.calibration.sample_count + result.left_out.size == recent.size
      and result.too_old.count == @measurements.size - recent.size
      and recent.any(each => each.weight == result.calibration.line.heaviest)
  }

  matches = grass.match_up(@measurements, @archive, mask, @today, max_age)
  calibration = in_file("grass.csv", () => matches.calibrate())
  Fit { calibration, left_out: matches.left_out, too_old: matches.too_old }
}

// Returns each area's findings in the scenes that are at most `max_age` days old.
pub fn Survey.sweep(self, mask: Mask, line: Line, frame: Frame, max_age: Size) -> List<Findings> {
  recent = @archive.open_recent(@today, max_age)
  Sweep { grid: @archive.grid, scenes: take recent, mask, line, frame }.of_areas(@areas)
}
