// Plans the herd's moves, from today until a given day.
import time { Date, days_between }
import ./feeding { Estimate, Percent }
import ./rota { Pasture }
import ./season { Season }

pub const max_days_ahead = 365

pub fn can_plan(today: Date, until: Date) -> Bool {
  0 <= days_between(today, until) <= max_days_ahead
}

// `left` is the area's unused days after the stay.
pub data Stay { area: Size, left: Int }

// An unbroken run of days in one area, or of short days if it has no stay. Today is day 0, and `to`
// isn't included.
pub data Spell { from: Size, to: Size, stay: Stay? }

// `fed_share` is the greatest share of the herd that would never be short, if there is one.
pub data Shortage { fed_share: Percent?, unknown_areas: Size }

// `schedule` has each day's area, or none if it's short, and `spells` has the same days in runs.
pub data Plan {
  schedule: List<Size?>,
  spells: List<Spell>,
  fed_days: Size,
  hidden_days: Size,
  shortage: Shortage?,
}

// Whether the spells have each of the days once, in order, and in that day's area.
pub spec fn are_spells_of(spells: [Spell], schedule: [Size?]) -> Bool {
  (spells.last()?.to else 0) == schedule.size and every i, spell in spells {
    spell.from == (if i == 0 { 0 } else { spells[i - 1].to })
      and spell.from < spell.to <= schedule.size
      and every day in spell.from..spell.to { schedule[day] == spell.stay?.area }
  }
}

// `start` is the area that the herd is in, if that's known.
pub fn plan(season: Season, until: Date, start: Size? = none) -> Plan {
  require can_plan(season.today, until)
  proved require every reserve in season.reserved { reserve.area < season.tallies.size }
  proved require if start is some(area) { area < season.tallies.size }
  claim result.schedule.size == days_between(season.today, until) + 1
  claim are_spells_of(result.spells, result.schedule)
  claim season.allows(result.schedule, 100) and season.is_fed_best_by(result.schedule)
  claim every area, tally in season.tallies {
    rota.days_in(result.schedule, area) <= (feeding.estimate(tally, season.terms)?.days else 0)
  }

  claim every spell in result.spells {
    if spell.stay is some(Stay { area, left }) {
      area < season.tallies.size
        and spell.to <= result.schedule.size
        and left + rota.days_in(result.schedule[..spell.to], area)
          == (feeding.estimate(season.tallies[area], season.terms)?.days else 0)
    }
  }

  claim result.fed_days == rota.fed_days(result.schedule)
  claim (result.shortage is not none) == result.schedule.has(none)
  claim if result.shortage is some(short) {
    season.feeds_up_to(short.fed_share, result.schedule.size)
  }

  day_count = days_between(season.today, until) + 1
  estimates = season.tallies.map(tally => feeding.estimate(tally, season.terms))
  pastures = season.pastures(100, day_count)
  schedule = rota.feed_most(pastures, day_count, start)
  var shortage: Shortage? = none
  if schedule.has(none) {
    shortage = Shortage {
      fed_share: season.fed_share(day_count),
      unknown_areas: estimates.count(estimate => estimate is none),
    }
  }

  Plan {
    spells: spells_of(schedule, pastures),
    fed_days: schedule.count(area => area is not none),
    hidden_days: hidden_days(schedule, estimates),
    schedule,
    shortage,
  }
}

fn spells_of(schedule: [Size?], pastures: [Pasture]) -> List<Spell> {
  claim are_spells_of(result, schedule)
  claim every spell in result {
    if spell.stay is some(Stay { area, left }) {
      area < pastures.size
        and spell.to <= schedule.size
        and left == pastures[area].days - rota.days_in(schedule[..spell.to], area)
    }
  }

  var spells = List<Spell>(), from = 0
  while from < schedule.size {
    var to = from + 1
    while to < schedule.size and schedule[to] == schedule[from] { to += 1 }
    stay = schedule[from].map(area => Stay {
      area,
      left: pastures[area].days - schedule[..to].count(each => each == area),
    })

    spells.push(Spell { from, to, stay })
    from = to
  }

  spells
}

// Adds up the planned days that each area's clear ground alone wouldn't feed.
fn hidden_days(schedule: [Size?], estimates: [Estimate?]) -> Size {
  var total = 0
  for area, estimate in estimates {
    total += max(schedule.count(each => each == area) - (estimate?.clear_days else 0), 0)
  }

  total
}
