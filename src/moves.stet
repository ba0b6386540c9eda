// Plans the herd's moves, from today until a given day.
import time { Date, days_between }
import ./feeding { Estimate, Percent, Terms }
import ./reserves { Reserve }
import ./rota { Pasture }
import ./strip { Tally }

pub const max_days_ahead = 365

pub fn can_plan(today: Date, until: Date) -> Bool {
  0 <= days_between(today, until) <= max_days_ahead
}

// `left` is the area's unused days after the stay.
pub data Stay { area: Size, left: Int }

// An unbroken run of days in one area, or of short days if it has no stay. Today is day 0, and `to`
// isn't included.
pub data Spell { from: Size, to: Size, stay: Stay? }

// `fed_share` is the greatest share of the herd that would never be short, if there is one.
pub data Shortage { fed_share: Percent?, unknown_areas: Size }

// `schedule` has each day's area, or none if it's short, and `spells` has the same days in runs.
pub data Plan {
  schedule: List<Size?>,
  spells: List<Spell>,
  fed_days: Size,
  hidden_days: Size,
  shortage: Shortage?,
}

// There's a tally for each area.
pub data Season { tallies: [Tally], reserved: [Reserve], today: Date, terms: Terms }

// Whether a herd that ate `share` percent of its need could keep to this schedule. It's
// never on reserved or unknown ground, and each area's grass lasts for all its days there.
pub spec fn Season.allows(self, schedule: [Size?], share: Int) -> Bool {
  (every day in 0..schedule.size {
    if schedule[day] is some(area) {
      area < @tallies.size and every reserve in @reserved { not reserve.closes(area, @today, day) }
    }
  })
    and every area in 0..@tallies.size {
      feeding.can_give(rota.days_in(schedule, area), share, @tallies[area], @terms)
    }
}

// Whether no other plan would have fed more days by any date. So the herd is short for no longer
// than it has to be, and no sooner.
pub spec fn Season.is_fed_best_by(self, schedule: [Size?]) -> Bool {
  every other: List<Size?> {
    if other.size <= schedule.size and @allows(other, 100) {
      rota.fed_days(other) <= rota.fed_days(schedule[..other.size])
    }
  }
}

pub spec fn Season.can_feed(self, share: Int, day_count: Int) -> Bool {
  any schedule: List<Size?> {
    schedule.size == day_count and @allows(schedule, share) and not schedule.has(none)
  }
}

// Whether the shares of the herd that would never be short are just those up to this one.
pub spec fn Season.feeds_up_to(self, most: Percent?, day_count: Int) -> Bool {
  every share in 1..=100 { @can_feed(share, day_count) == (share <= (most else 0)) }
}

// Whether the spells have each of the days once, in order, and in that day's area.
pub spec fn are_spells_of(spells: [Spell], schedule: [Size?]) -> Bool {
  (spells.last()?.to else 0) == schedule.size and every i, spell in spells {
    spell.from == (if i == 0 { 0 } else { spells[i - 1].to })
      and spell.from < spell.to <= schedule.size
      and every day in spell.from..spell.to { schedule[day] == spell.stay?.area }
  }
}

// `start` is the area that the herd is in, if that's known.
pub fn Season.plan(self, until: Date, start: Size? = none) -> Plan {
  require can_plan(@today, until)
  proved require every reserve in @reserved { reserve.area < @tallies.size }
  proved require if start is some(area) { area < @tallies.size }
  claim result.schedule.size == days_between(@today, until) + 1
  claim are_spells_of(result.spells, result.schedule)
  claim @allows(result.schedule, 100) and @is_fed_best_by(result.schedule)
  claim every area, tally in @tallies {
    rota.days_in(result.schedule, area) <= (feeding.estimate(tally, @terms)?.days else 0)
  }

  claim every spell in result.spells {
    if spell.stay is some(Stay { area, left }) {
      area < @tallies.size
        and spell.to <= result.schedule.size
        and left + rota.days_in(result.schedule[..spell.to], area)
          == (feeding.estimate(@tallies[area], @terms)?.days else 0)
    }
  }

  claim result.fed_days == rota.fed_days(result.schedule)
  claim (result.shortage is not none) == result.schedule.has(none)
  claim if result.shortage is some(short) { @feeds_up_to(short.fed_share, result.schedule.size) }

  day_count = days_between(@today, until) + 1
  estimates = @tallies.map(tally => feeding.estimate(tally, @terms))
  pastures = @pastures(100, day_count)
  schedule = rota.feed_most(pastures, day_count, start)
  var shortage: Shortage? = none
  if schedule.has(none) {
    shortage = Shortage {
      fed_share: @fed_share(day_count),
      unknown_areas: estimates.count(estimate => estimate is none),
    }
  }

  Plan {
    spells: spells_of(schedule, pastures),
    fed_days: schedule.count(area => area is not none),
    hidden_days: hidden_days(schedule, estimates),
    schedule,
    shortage,
  }
}

fn Season.pastures(self, share: Percent, day_count: Size) -> List<Pasture> {
  proved require every reserve in @reserved { reserve.area < @tallies.size }
  claim result.size == @tallies.size
  claim every area, pasture in result {
    pasture.days == feeding.days_at(share, @tallies[area], @terms)
  }

  claim every schedule: List<Size?> {
    if schedule.size <= day_count { rota.fits(schedule, result) == @allows(schedule, share) }
  }

  calendars = reserves.calendars(@reserved, @tallies.size, @today, day_count)
  List.filled_by(@tallies.size, area => Pasture {
    days: feeding.days_at(share, @tallies[area], @terms),
    is_open: calendars[area],
  })
}

// The whole herd is known to be short. A smaller one never has fewer days, so this can bisect.
fn Season.fed_share(self, day_count: Size) -> Percent? {
  proved require every reserve in @reserved { reserve.area < @tallies.size }
  proved require not @can_feed(100, day_count)
  claim @feeds_up_to(result, day_count)

  var fed = 0, short = 100
  while short - fed > 1 {
    invariant (fed == 0 or @can_feed(fed, day_count)) and not @can_feed(short, day_count)

    share = (fed + short) / 2
    if rota.can_feed_all(@pastures(share, day_count), day_count) {
      fed = share
    } else {
      short = share
    }
  }

  prove every share in 1..=fed { @can_feed(share, day_count) } by {
    smaller_herd_is_fed(self, share, fed, day_count)
  }

  Percent.of(fed)
}

proof fn smaller_herd_is_fed(season: Season, smaller: Int, larger: Int, day_count: Int) {
  require smaller <= larger
  claim if season.can_feed(larger, day_count) { season.can_feed(smaller, day_count) }

  prove every schedule: List<Size?> {
    if season.allows(schedule, larger) { season.allows(schedule, smaller) }
  }
}

fn spells_of(schedule: [Size?], pastures: [Pasture]) -> List<Spell> {
  claim are_spells_of(result, schedule)
  claim every spell in result {
    if spell.stay is some(Stay { area, left }) {
      area < pastures.size
        and spell.to <= schedule.size
        and left == pastures[area].days - rota.days_in(schedule[..spell.to], area)
    }
  }

  var spells = List<Spell>(), from = 0
  while from < schedule.size {
    var to = from + 1
    while to < schedule.size and schedule[to] == schedule[from] { to += 1 }
    stay = schedule[from].map(area => Stay {
      area,
      left: pastures[area].days - schedule[..to].count(each => each == area),
    })

    spells.push(Spell { from, to, stay })
    from = to
  }

  spells
}

// Adds up the planned days that each area's clear ground alone wouldn't feed.
fn hidden_days(schedule: [Size?], estimates: [Estimate?]) -> Size {
  var total = 0
  for area, estimate in estimates {
    total += max(schedule.count(each => each == area) - (estimate?.clear_days else 0), 0)
  }

  total
}
