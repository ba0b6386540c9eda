// What a search knows as it goes, and why no plan feeds more days once it has failed.
part of rota

// Whether each area only takes over a day that it's open on, from an area that was reached.
spec fn Rota.can_follow(self, links: [Link]) -> Bool {
  links.size == @spare.size and every area in 0..links.size {
    if links[area] is :takes_over(day) {
      day < @schedule.size and @pastures[area].is_open_on(day) and is_reached(@schedule[day], links)
    }
  }
}

// Whether all the choices have been reached, for each of these days that the area has.
spec fn Rota.is_explored(self, area: Size, links: [Link], from: Size, to: Int) -> Bool {
  every day in from..to {
    if day < @schedule.size and @schedule[day] == area {
      every other in @choices[day] { is_reached(other, links) }
    }
  }
}

spec fn is_reached(area: Size?, links: [Link]) -> Bool {
  area is some(at) and at < links.size and links[at] is not :unreached
}

// Whether the areas that were reached are just those in `full`, and the first `visited` of them
// have been explored.
spec fn Rota.is_searching(
  self,
  links: [Link],
  wanted: [Size],
  full: [Size],
  visited: Int,
  from: Size,
) -> Bool {
  @can_follow(links)
    and (every area in wanted { is_reached(area, links) })
    and (every area in full { is_reached(area, links) })
    and (every area, link in links { link is not :wanted or wanted.has(area) })
    and (every area, link in links { link is :unreached or (@spare[area] == 0 and full.has(area)) })
    and 0 <= visited <= full.size
    and every at in 0..visited { @is_explored(full[at], links, from, @schedule.size) }
}

// Whether the `stuck` areas are full, and are the only choices for each day before `end` that's in
// one of them or is short. No later day has been fed yet.
spec fn Rota.is_stuck(self, stuck: [Bool], end: Int) -> Bool {
  stuck.size == @spare.size
    and 0 <= end <= @schedule.size
    and (every area in 0..stuck.size {
      if stuck[area] { @spare[area] == 0 }
    })
    and (every day in end..@schedule.size { @schedule[day] is none })
    and every day in 0..end {
      if @schedule[day] is none or is_in(@schedule[day], stuck) {
        every area in @choices[day] { is_in(area, stuck) }
      }
    }
}

spec fn stays_stuck(before: Rota, after: Rota) -> Bool {
  every stuck: List<Bool> {
    every end in 0..after.schedule.size {
      if before.is_stuck(stuck, end) { after.is_stuck(stuck, end) }
    }
  }
}

spec fn is_in(area: Size?, set: [Bool]) -> Bool { area is some(at) and at < set.size and set[at] }

spec fn days_among(schedule: [Size?], set: [Bool]) -> Int {
  schedule.count(area => is_in(area, set))
}

spec fn days_outside(schedule: [Size?], set: [Bool]) -> Int {
  schedule.count(area => area is not none and not is_in(area, set))
}

// Another plan can't take more from the stuck areas, and the rota feeds every day that has a
// choice outside them.
proof fn stuck_is_fullest(rota: Rota, stuck: [Bool], other: [Size?]) {
  require rota.is_stuck(stuck, other.size), fits(other, rota.pastures)
  claim fed_days(other) <= fed_days(rota.schedule[..other.size])

  own = rota.schedule[..other.size]
  no_more_among(other, own, stuck)
  no_more_outside(other, own, stuck)
  fed_days_split(other, stuck)
  fed_days_split(own, stuck)
}

proof fn fed_days_split(schedule: [Size?], set: [Bool]) {
  claim fed_days(schedule) == days_among(schedule, set) + days_outside(schedule, set)
}

proof fn no_more_outside(a: [Size?], b: [Size?], set: [Bool]) {
  require a.size == b.size
  require every day in 0..a.size {
    if a[day] is not none and not is_in(a[day], set) {
      b[day] is not none and not is_in(b[day], set)
    }
  }

  claim days_outside(a, set) <= days_outside(b, set)

  if a.size > 0 { no_more_outside(a[..a.size - 1], b[..b.size - 1], set) }
}

proof fn no_more_among(a: [Size?], b: [Size?], set: [Bool]) {
  require every area in 0..set.size {
    if set[area] { days_in(a, area) <= days_in(b, area) }
  }

  claim days_among(a, set) <= days_among(b, set)

  if set.size > 0 {
    no_more_among(a, b, set[..set.size - 1])
    last_area_adds(a, set)
  }
}

proof fn last_area_adds(schedule: [Size?], set: [Bool]) {
  require set.size > 0
  claim days_among(schedule, set)
    == days_among(schedule, set[..set.size - 1])
      + if set[set.size - 1] { days_in(schedule, set.size - 1) } else { 0 }

  if schedule.size > 0 { last_area_adds(schedule[..schedule.size - 1], set) }
}

proof fn alike_is_as_full(a: [Size?], b: [Size?], pastures: [Pasture], end: Int) {
  require 0 <= end <= a.size, end <= b.size, is_fullest(a, pastures, end)
  require every day in 0..end { (a[day] is none) == (b[day] is none) }
  claim is_fullest(b, pastures, end)
}
