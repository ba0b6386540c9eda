// The dates on which the committee has closed an area.
import csv
import time { Date, days_between }
import ./areas { Area, Directory }
import ./mistake { mistake }
import ./sheet

// `area` is a position in the list of areas. Both dates are included, and with no `to` the reserve
// lasts until the committee lifts it.
pub data Reserve { area: Size, from: Date, to: Date? }

// Whether this reserve closes the area on the day that's `day` days after today.
pub spec fn Reserve.closes(self, area: Int, today: Date, day: Int) -> Bool {
  @area == area
    and days_between(today, @from) <= day
    and if @to is some(last) { day <= days_between(today, last) }
}

// Returns how many days the area stays open, counting today, or none if no reserve lies ahead.
pub fn open_days(reserves: [Reserve], area: Size, today: Date) -> Size? {
  claim every day: Size {
    if (if result is some(days) { day < days }) {
      every reserve in reserves { not reserve.closes(area, today, day) }
    }
  }

  claim if result is some(days) {
    any reserve in reserves { reserve.closes(area, today, days) }
  }

  var soonest: Size? = none
  for reserve in reserves {
    if reserve.area != area { continue }
    first = max(days_between(today, reserve.from), 0)
    if reserve.to is some(last) and days_between(today, last) < first { continue }
    soonest = min(soonest else first, first)
  }

  soonest
}

// Returns `open_days` for each of the `count` areas, in one pass over the reserves.
pub fn open_days_by_area(reserves: [Reserve], count: Size, today: Date) -> List<Size?> {
  proved require every reserve in reserves { reserve.area < count }
  claim result.size == count
  claim every area in 0..count { result[area] == open_days(reserves, area, today) }

  var soonest = List<Size?>.filled(count, none)
  for at, reserve in reserves {
    // Each area has the answer for the reserves so far.
    invariant every area in 0..count { soonest[area] == open_days(reserves[..at], area, today) }

    first = max(days_between(today, reserve.from), 0)
    if reserve.to is some(last) and days_between(today, last) < first { continue }
    soonest[reserve.area] = min(soonest[reserve.area] else first, first)
  }

  soonest
}

pub spec fn is_calendar(
  is_open: [Bool],
  reserves: [Reserve],
  area: Int,
  today: Date,
  day_count: Int,
) -> Bool {
  is_open.size == day_count and every day in 0..day_count {
    is_open[day] == every reserve in reserves { not reserve.closes(area, today, day) }
  }
}

// Returns whether each of the `count` areas is open on each of `day_count` days, counting today.
pub fn calendars(
  reserves: [Reserve],
  count: Size,
  today: Date,
  day_count: Size,
) -> List<List<Bool>> {
  proved require every reserve in reserves { reserve.area < count }
  claim result.size == count
  claim every area in 0..count { is_calendar(result[area], reserves, area, today, day_count) }

  var is_open = List.filled(count, List.filled(day_count, true))
  for at, reserve in reserves {
    invariant every area in 0..count {
      is_calendar(is_open[area], reserves[..at], area, today, day_count)
    }

    reserve.cross_out(edit is_open[reserve.area], today)
  }

  is_open
}

fn Reserve.cross_out(self, edit is_open: List<Bool>, today: Date) {
  claim is_open.size == old is_open.size
  claim every day in 0..is_open.size {
    is_open[day] == ((old is_open)[day] and not @closes(@area, today, day))
  }

  first = max(days_between(today, @from), 0)
  end = @to.map(last => days_between(today, last) + 1) else is_open.size
  for day in first..min(end, is_open.size) { is_open[day] = false }
}

data Row { area: Text, from: Date, to: Date? }
Row is csv.Csv

pub fn parse(text: Str, known: [Area]) -> List<Reserve> {
  claim if succeeds {
    every reserve in result { reserve.area < known.size }
  }

  directory = Directory.of(known)
  var reserves = List<Reserve>()
  sheet.each_row<Row>(text, :need_headings, (row, _) => {
    // Skipping a misspelled name would open the area that it was meant to close.
    area = directory.find(row.area) else fail mistake("no area is called {row.area}")
    if row.to is some(last) and last < row.from { fail mistake("it ends before it begins") }
    reserves.push(Reserve { area, from: row.from, to: row.to })
  })

  reserves
}
