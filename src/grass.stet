// The local grass measurements, and what the satellite saw where each was taken.
import csv
import time { Date, days_between }
import ./calibration { Calibration, Sample }
import ./cell { Greenness, KgPerHectare, Mask }
import ./lengths { Point }
import ./mistake { mistake }
import ./scenes { Archive, Scene }
import ./sheet

pub data Measurement { line_number: Size, date: Date, place: Point, weight: KgPerHectare }

data Row { date: Date, east: F64, north: F64, kg_per_ha: KgPerHectare }
Row is csv.Csv

// Other columns are passed over, even if they have no heading.
pub fn parse(text: Str) -> List<Measurement> {
  var rows = sheet.open<Row>(text), measurements = List<Measurement>()
  while rows.next_row() {
    (row, line_number) = (rows.row<Row>(), rows.line_number())
    place = Point.from_metres(row.east, row.north)
      else fail rows.mistake_here("that's not a place on Earth")
    measurements.push(Measurement { line_number, date: row.date, place, weight: row.kg_per_ha })
  }

  measurements
}

// Grass changes, so a reading says little about a measurement that's more days from it than this.
const max_days_apart = 10

pub table Unusable | reason: Text {
  too_new          | "it's dated after the report"
  off_grid         | "it's off the grid"
  not_seen         | "it has no clear reading within {max_days_apart} days"
}

pub data LeftOut { line_number: Size, why: Unusable }

// How many measurements are over `max_age` days old. They pile up over the years, so none is named.
pub data TooOld { count: Size, max_age: Size }

pub fn TooOld.words(self) -> Text? {
  if @count == 0 { return none }

  verb = if @count == 1 { "is" } else { "are" }
  "{@count.with_noun("measurement")} over {@max_age.with_noun("day")} old {verb} left out"
}

// Each measurement is in just one of these.
pub data Matches { samples: List<Sample> = [], left_out: List<LeftOut> = [], too_old: TooOld }

// If no line fits, the measurements that were left out are the likely reason, so it gives them.
pub fn Matches.calibrate(self) -> Calibration {
  calibration.fit(@samples) catch e {
    too_old = @too_old.words().map(words => "; {words}") else ""
    reasons = @left_out.map(each => "; line {each.line_number} is left out, as {each.why.reason}")
    fail mistake("{e.message}{too_old}{reasons.join("")}")
  }
}

pub fn match_up(
  measurements: [Measurement],
  archive: Archive,
  mask: Mask,
  today: Date,
  max_age: Size,
) -> Matches {
  // Each measurement counts once, and one that's too old is neither used nor named.
  claim if succeeds {
    allowed = measurements.filter(each => days_between(each.date, today) <= max_age)
    result.too_old.count == measurements.size - allowed.size
      and result.samples.size + result.left_out.size == allowed.size
      and result.samples.all(
        sample => allowed.any(
          each => each.line_number == sample.line_number and each.weight == sample.weight
        )
      )
      and result.left_out.all(named => allowed.any(each => each.line_number == named.line_number))
  }

  // No scene is read for one that's too old.
  claim before greenness_at(measurement, _, _, _, _) {
    days_between(measurement.date, today) <= max_age
  }

  recent = measurements.filter(each => days_between(each.date, today) <= max_age)
  too_old = TooOld { count: measurements.size - recent.size, max_age }

  var matches = Matches { too_old }, opened = Map<Date, Scene>()
  for measurement in recent {
    greenness = greenness_at(measurement, archive, edit opened, mask, today) catch Unusable(why) {
      matches.left_out.push(LeftOut { line_number: measurement.line_number, why })
      continue
    }

    matches.samples.push(Sample {
      line_number: measurement.line_number,
      greenness,
      weight: measurement.weight,
    })
  }

  matches
}

// Scenes stay open for the next measurement, but a long archive mustn't use up the open files.
const max_open_scenes = 16

// Takes the clear reading that's nearest in time. Of two, it takes the earlier.
fn greenness_at(
  measurement: Measurement,
  archive: Archive,
  edit opened: Map<Date, Scene>,
  mask: Mask,
  today: Date,
) -> Greenness {
  if measurement.date > today { fail Unusable.too_new }
  (row, column) = archive.grid.cell_at(measurement.place) else fail Unusable.off_grid

  for date in archive.dates.sorted_by(date => (days_apart(date, measurement.date), date)) {
    if days_apart(date, measurement.date) > max_days_apart { break }
    if opened.size == max_open_scenes { opened.clear() }
    reading = opened.get_or_insert_by(date, () => archive.open(date)).reading_at(row, column)
    if mask.is_clear(reading) { return reading.greenness() }
  }

  fail Unusable.not_seen
}

fn days_apart(a: Date, b: Date) -> Size { days_between(a, b).abs() }
