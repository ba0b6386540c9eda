// The dates on which the committee has closed an area.
import csv
import time { Date, days_between }
import unicode
import ./areas { Area, Directory }
import ./sheet { Sheet }

// `area` is a position in the list of areas. Both dates are included, and with no `to` the reserve
// lasts until the committee lifts it.
pub data Reserve { area: Size, from: Date, to: Date? }

// Whether this reserve closes the area on the day that's `day` days after today.
pub spec fn Reserve.closes(self, area: Int, today: Date, day: Int) -> Bool {
  @area == area
    and days_between(today, @from) <= day
    and if @to is some(last) { day <= days_between(today, last) }
}

// Returns how many days the area stays open, counting today, or none if no reserve lies ahead.
// This is the plain version, which only claims and tests call. `open_days_by_area` is measured
// against it, so the two mustn't be merged.
pub fn open_days(reserves: [Reserve], area: Size, today: Date) -> Size? {
  claim every day: Size {
    if (if result is some(days) { day < days }) {
      every reserve in reserves { not reserve.closes(area, today, day) }
    }
  }

  claim if result is some(days) {
    any reserve in reserves { reserve.closes(area, today, days) }
  }

  var soonest: Size? = none
  for reserve in reserves {
    if reserve.area != area { continue }
    first = max(days_between(today, reserve.from), 0)
    if reserve.to is some(last) and days_between(today, last) < first { continue }
    soonest = min(soonest else first, first)
  }

  soonest
}

// Returns `open_days` for each of the `count` areas, in one pass over the reserves.
pub fn open_days_by_area(reserves: [Reserve], count: Size, today: Date) -> List<Size?> {
  proved require every reserve in reserves { reserve.area < count }
  claim result.size == count
  claim every area in 0..count { result[area] == open_days(reserves, area, today) }

  var soonest = List<Size?>.filled(count, none)
  for at, reserve in reserves {
    // Each area has the answer for the reserves so far.
    invariant every area in 0..count { soonest[area] == open_days(reserves[..at], area, today) }

    first = max(days_between(today, reserve.from), 0)
    if reserve.to is some(last) and days_between(today, last) < first { continue }
    soonest[reserve.area] = min(soonest[reserve.area] else first, first)
  }

  soonest
}

pub spec fn is_calendar(
  is_open: [Bool],
  reserves: [Reserve],
  area: Int,
  today: Date,
  day_count: Int,
) -> Bool {
  is_open.size == day_count and every day in 0..day_count {
    is_open[day] == every reserve in reserves { not reserve.closes(area, today, day) }
  }
}

// Returns whether each of the `count` areas is open on each of `day_count` days, counting today.
pub fn calendars(
  reserves: [Reserve],
  count: Size,
  today: Date,
  day_count: Size,
) -> List<List<Bool>> {
  proved require every reserve in reserves { reserve.area < count }
  claim result.size == count
  claim every area in 0..count { is_calendar(result[area], reserves, area, today, day_count) }

  var is_open = List.filled(count, List.filled(day_count, true))
  for at, reserve in reserves {
    invariant every area in 0..count {
      is_calendar(is_open[area], reserves[..at], area, today, day_count)
    }

    reserve.cross_out(edit is_open[reserve.area], today)
  }

  is_open
}

fn Reserve.cross_out(self, edit is_open: List<Bool>, today: Date) {
  claim is_open.size == old is_open.size
  claim every day in 0..is_open.size {
    is_open[day] == ((old is_open)[day] and not @closes(@area, today, day))
  }

  first = max(days_between(today, @from), 0)
  end = @to.map(last => days_between(today, last) + 1) else is_open.size
  for day in first..min(end, is_open.size) { is_open[day] = false }
}

data Row { area: Text, from: Date, to: Date? }
Row is csv.Csv

// A lost reserve would open the ground that it was meant to close. So whatever may be one is a
// mistake, and is never passed over: a row among the headings, a cell that has no heading, or a
// misspelled name. Any sheet also has to have its headings, and no rows inside a quoted cell.
pub fn parse(text: Str, known: [Area]) -> List<Reserve> {
  claim if succeeds {
    every reserve in result { reserve.area < known.size }
  }

  var rows = sheet.open<Row>(text)
  check_no_row_in_headings(rows)

  directory = Directory.of(known)
  var reserves = List<Reserve>()
  while rows.next_row() {
    check_each_cell_has_a_heading(rows)
    row = rows.row<Row>()
    area = directory.find(row.area) else fail rows.mistake_here("no area is called {row.area}")
    if row.to is some(last) and last < row.from {
      fail rows.mistake_here("it ends before it begins")
    }

    reserves.push(Reserve { area, from: row.from, to: row.to })
  }

  reserves
}

// A row that's joined to the end of the headings would pass for more of them, but for its dates.
fn check_no_row_in_headings(rows: Sheet) {
  date =
    rows.headings().filter_map(heading => Date.parse(unicode.trim(heading))).first() else return
  fail rows.mistake_here("the heading {date} is a date; is a row joined to it?")
}

// Such a cell may be a second reserve, typed beside the first.
fn check_each_cell_has_a_heading(rows: Sheet) {
  for column, cell in rows.cells() {
    if rows.headings()[column].is_blank() and not cell.is_blank() {
      fail rows.mistake_here("column {column + 1} isn't blank, but has no heading")
    }
  }
}
