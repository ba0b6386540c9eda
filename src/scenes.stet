// The satellite's passes. Each is a red and an infrared grid in the survey's scenes/ folder, named
// like 2027-01-02-red.bil, with a header beside it.
import io
import time { Date }
import ./cell { Reading }
import ./grid { Grid }
import ./hdr
import ./mistake { in_file, mistake }

type Band = red | infrared

// The scenes up to some day, newest first, and the grid that they share.
pub type Archive { folder: Path, pub readonly grid: Grid, pub readonly dates: List<Date> }
  claim every j in 0..@dates.size {
    every i in 0..j { @dates[i] > @dates[j] }
  }

pub fn Archive.list(survey: Path, last_day: Date) -> Archive {
  claim if succeeds {
    every date in result.dates { date <= last_day }
  }

  folder: Path = "{survey}/scenes"
  dates = scene_dates(io.list_names(folder)).filter(date => date <= last_day)
  newest = dates.first() else fail mistake("scenes: there's no scene from {last_day} or earlier")

  grid = read_header(folder, newest, :red)
  for date in dates {
    for band in Band.all {
      if read_header(folder, date, band) != grid {
        fail mistake("scenes: {stem(date, band)}.hdr doesn't line up with {stem(newest, :red)}.hdr")
      }
    }
  }

  Archive { folder, grid, dates }
}

fn stem(date: Date, band: Band) -> Text { "{date}-{band.name}" }

// A header is enough to list a scene, so that its grids are missed if they're needed. Other files,
// such as the .prj that GDAL writes, are passed over, but a misnamed grid isn't.
fn scene_dates(names: [Text]) -> List<Date> {
  claim if succeeds {
    every j in 0..result.size {
      every i in 0..j { result[i] > result[j] }
    }
  }

  var dates = List<Date>()
  for name in names {
    invariant every j in 0..dates.size {
      every i in 0..j { dates[i] != dates[j] }
    }

    if date_in_name(name) is some(date) {
      dates.push_unique(date)
    } else if name.lower_ascii().ends_with(".bil") and not name.starts_with(".") {
      fail mistake("scenes: {name} isn't named like 2027-01-02-red.bil or 2027-01-02-infrared.bil")
    }
  }

  dates.sorted().reversed()
}

fn date_in_name(name: Str) -> Date? {
  date = try Date.parse(name.first_bytes(10))
  (front, some("bil" | "hdr")) = name.cut('.') else return none
  if Band.all.any(band => front == stem(date, band)) { date } else { none }
}

fn read_header(folder: Path, date: Date, band: Band) -> Grid {
  name = "{stem(date, band)}.hdr"
  text = io.read_text("{folder}/{name}")
  in_file("scenes/{name}", () => hdr.parse(text))
}

pub type Scene { pub readonly date: Date, grid: Grid, red: io.File, infrared: io.File }

pub spec fn are_newest_first(scenes: [Scene]) -> Bool {
  every j in 0..scenes.size {
    every i in 0..j { scenes[i].date > scenes[j].date }
  }
}

pub fn Archive.open(self, date: Date) -> Scene {
  claim if succeeds { result.date == date }

  Scene { date, grid: @grid, red: @open_band(date, :red), infrared: @open_band(date, :infrared) }
}

fn Archive.open_band(self, date: Date, band: Band) -> io.File {
  name = "{stem(date, band)}.bil"
  file = io.open("{@folder}/{name}")
  size = file.size()
  if size != @grid.byte_size() {
    fail mistake("scenes/{name}: it has {size} bytes, but its header calls for {@grid.byte_size()}")
  }

  file
}

// Opens the scenes that are at most `max_age` days old, newest first.
pub fn Archive.open_recent(self, today: Date, max_age: Size) -> List<Scene> {
  claim if succeeds { are_newest_first(result) }
  claim if succeeds {
    result.map(scene => scene.date)
      == @dates.filter(date => time.days_between(date, today) <= max_age)
  }

  var scenes = List<Scene>()
  for done, date in @dates {
    invariant every scene in scenes { done > 0 and scene.date >= @dates[done - 1] }

    if time.days_between(date, today) <= max_age { scenes.push(@open(date)) }
  }

  scenes
}

// Fills both buffers with the cells from this one on, which may span several rows.
pub fn Scene.read(self, first_cell: Int, edit red: [u8], edit infrared: [u8]) {
  read_band(@red, first_cell, edit red)
  read_band(@infrared, first_cell, edit infrared)
}

// This blocks, where `File.read_at` would get ready to run other tasks. There are none, and over a
// tile's hundred thousand reads that takes several milliseconds.
fn read_band(file: io.File, first_cell: Size, edit into: [u8]) {
  match Disk.read_at(file.handle, 2 * first_cell, edit into) {
    :ok(size) => if size < into.size { fail file.error(:changed) }
    :failed(reason) => fail file.error(reason)
  }
}

pub fn Scene.reading_at(self, row: Int, column: Int) -> Reading {
  var red = [u8(0); 2], infrared = [u8(0); 2]
  @read(@grid.cell_number(row, column), edit red, edit infrared)
  Reading { red: red.load_le16(0), infrared: infrared.load_le16(0) }
}
