// Plans the herd's moves, from today until a given day.
import time { Date, days_between }
import ./feeding { Estimate, Percent, Terms }
import ./reserves { Reserve }
import ./rota { Pasture }
import ./strip { Tally }

pub const max_days_ahead = 365

pub fn can_plan(today: Date, until: Date) -> Bool {
  0 <= days_between(today, until) <= max_days_ahead
}

// `left` is the area's unused days after the stay.
pub data Stay { area: Size, left: Int }

// An unbroken run of days in one area, or of short days if it has no stay. Today is day 0, and `to`
// isn't included.
pub data Spell { from: Size, to: Size, stay: Stay? }

// `fed_share` is the greatest share of the herd that would never be short, if there is one.
pub data Shortage { fed_share: Percent?, unknown_areas: Size }

// `areas` has each day's area, or none if it's short, and `spells` has the same days in runs.
pub data Plan {
  areas: List<Size?>,
  spells: List<Spell>,
  fed_days: Size,
  hidden_days: Size,
  shortage: Shortage?,
}

pub fn plan(tallies: [Tally], reserved: [Reserve], today: Date, until: Date, terms: Terms) -> Plan {
  require can_plan(today, until)

  day_count = days_between(today, until) + 1
  estimates = tallies.map(tally => feeding.estimate(tally, terms))
  calendars = reserves.calendars(reserved, tallies.size, today, day_count)
  pastures = pastures_at(100, tallies, calendars, terms)
  areas = rota.feed_most(pastures, day_count)
  var shortage: Shortage? = none
  if areas.has(none) {
    shortage = Shortage {
      fed_share: fed_share(tallies, calendars, terms, day_count),
      unknown_areas: estimates.count(estimate => estimate is none),
    }
  }

  Plan {
    spells: spells_of(areas, pastures),
    fed_days: areas.count(area => area is not none),
    hidden_days: hidden_days(areas, estimates),
    areas,
    shortage,
  }
}

fn pastures_at(
  share: Percent,
  tallies: [Tally],
  calendars: [List<Bool>],
  terms: Terms,
) -> List<Pasture> {
  List.filled_by(tallies.size, area => Pasture {
    days: feeding.days_at(share, tallies[area], terms),
    is_open: calendars[area],
  })
}

// The whole herd is known to be short. A smaller one never has fewer days anywhere, so this
// bisects.
fn fed_share(tallies: [Tally], calendars: [List<Bool>], terms: Terms, day_count: Size) -> Percent? {
  var fed = 0, short = 100
  while short - fed > 1 {
    share = (fed + short) / 2
    if rota.can_feed_all(pastures_at(share, tallies, calendars, terms), day_count) {
      fed = share
    } else {
      short = share
    }
  }

  Percent.of(fed)
}

fn spells_of(areas: [Size?], pastures: [Pasture]) -> List<Spell> {
  var spells = List<Spell>(), from = 0
  while from < areas.size {
    var to = from + 1
    while to < areas.size and areas[to] == areas[from] { to += 1 }
    stay = areas[from].map(area => Stay {
      area,
      left: pastures[area].days - areas[..to].count(each => each == area),
    })

    spells.push(Spell { from, to, stay })
    from = to
  }

  spells
}

// Adds up the planned days that each area's clear ground alone wouldn't feed.
fn hidden_days(areas: [Size?], estimates: [Estimate?]) -> Size {
  var total = 0
  for area, estimate in estimates {
    total += max(areas.count(each => each == area) - (estimate?.clear_days else 0), 0)
  }

  total
}
