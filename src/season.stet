// The grass and the reserves that lie ahead of the herd, and how much of it they could feed.
import time { Date }
import ./feeding { Percent, Terms }
import ./reserves { Reserve }
import ./rota { Pasture }
import ./strip { Tally }

// The suggestion and the plan are both made from this. There's a tally for each area.
pub data Season { tallies: [Tally], reserved: [Reserve], today: Date, terms: Terms }

// Whether a herd that ate `share` percent of its need could keep to this schedule. It's
// never on reserved or unknown ground, and each area's grass lasts for all its days there.
pub spec fn Season.allows(self, schedule: [Size?], share: Int) -> Bool {
  (every day in 0..schedule.size {
    if schedule[day] is some(area) {
      area < @tallies.size and every reserve in @reserved { not reserve.closes(area, @today, day) }
    }
  })
    and every area in 0..@tallies.size {
      feeding.can_give(rota.days_in(schedule, area), share, @tallies[area], @terms)
    }
}

// Whether no other plan would have fed more days by any date. So the herd is short for no longer
// than it has to be, and no sooner.
pub spec fn Season.is_fed_best_by(self, schedule: [Size?]) -> Bool {
  every other: List<Size?> {
    if other.size <= schedule.size and @allows(other, 100) {
      rota.fed_days(other) <= rota.fed_days(schedule[..other.size])
    }
  }
}

pub spec fn Season.can_feed(self, share: Int, day_count: Int) -> Bool {
  any schedule: List<Size?> {
    schedule.size == day_count and @allows(schedule, share) and not schedule.has(none)
  }
}

// Whether the shares of the herd that would never be short are just those up to this one.
pub spec fn Season.feeds_up_to(self, most: Percent?, day_count: Int) -> Bool {
  every share in 1..=100 { @can_feed(share, day_count) == (share <= (most else 0)) }
}

pub fn Season.pastures(self, share: Percent, day_count: Size) -> List<Pasture> {
  proved require every reserve in @reserved { reserve.area < @tallies.size }
  claim result.size == @tallies.size
  claim every area, pasture in result {
    pasture.days == feeding.days_at(share, @tallies[area], @terms)
  }

  claim every schedule: List<Size?> {
    if schedule.size <= day_count { rota.fits(schedule, result) == @allows(schedule, share) }
  }

  calendars = reserves.calendars(@reserved, @tallies.size, @today, day_count)
  List.filled_by(@tallies.size, area => Pasture {
    days: feeding.days_at(share, @tallies[area], @terms),
    is_open: calendars[area],
  })
}

// The whole herd is known to be short. A smaller one never has fewer days, so this can bisect.
pub fn Season.fed_share(self, day_count: Size) -> Percent? {
  proved require every reserve in @reserved { reserve.area < @tallies.size }
  proved require not @can_feed(100, day_count)
  claim @feeds_up_to(result, day_count)

  var fed = 0, short = 100
  while short - fed > 1 {
    invariant (fed == 0 or @can_feed(fed, day_count)) and not @can_feed(short, day_count)

    share = (fed + short) / 2
    if rota.can_feed_all(@pastures(share, day_count), day_count) {
      fed = share
    } else {
      short = share
    }
  }

  prove every share in 1..=fed { @can_feed(share, day_count) } by {
    smaller_herd_is_fed(self, share, fed, day_count)
  }

  Percent.of(fed)
}

proof fn smaller_herd_is_fed(season: Season, smaller: Int, larger: Int, day_count: Int) {
  require smaller <= larger
  claim if season.can_feed(larger, day_count) { season.can_feed(smaller, day_count) }

  prove every schedule: List<Size?> {
    if season.allows(schedule, larger) { season.allows(schedule, smaller) }
  }
}
