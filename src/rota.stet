// Shares out a run of days among the areas. Days count from 0, and an area is a position in the
// list of pastures. A schedule has an item for each day, which is its area, or none if it's short.
//
// This is a bipartite matching of days to areas, which grows by augmenting paths.
part proofs/rota

pub type DayCount = Int where it >= 0

// An area has grass for `days` days, and `is_open` says which days it may be used on.
pub data Pasture { days: DayCount, is_open: List<Bool> }

pub fn Pasture.is_open_on(self, day: Int) -> Bool { @is_open.get(day) == true }

pub spec fn days_in(schedule: [Size?], area: Int) -> Int {
  schedule.count(each => each is some(found) and found == area)
}

pub spec fn fed_days(schedule: [Size?]) -> Int { schedule.count(area => area is not none) }

// Whether each day is short or in an open area, and no area gives more days than it has.
pub spec fn fits(schedule: [Size?], pastures: [Pasture]) -> Bool {
  (every day in 0..schedule.size {
    if schedule[day] is some(area) { area < pastures.size and pastures[area].is_open_on(day) }
  }) and every area in 0..pastures.size { days_in(schedule, area) <= pastures[area].days }
}

// Whether no plan could have fed more days than this one has, by any day up to `end`.
pub spec fn is_fullest(schedule: [Size?], pastures: [Pasture], end: Int) -> Bool {
  end <= schedule.size and every other: List<Size?> {
    if other.size <= end and fits(other, pastures) {
      fed_days(other) <= fed_days(schedule[..other.size])
    }
  }
}

pub spec fn has_full_plan(pastures: [Pasture], day_count: Int) -> Bool {
  any schedule: List<Size?> {
    schedule.size == day_count and fits(schedule, pastures) and not schedule.has(none)
  }
}

spec fn feed_same_days(a: [Size?], b: [Size?]) -> Bool {
  a.size == b.size and every day in 0..a.size { (a[day] is none) == (b[day] is none) }
}

// Returns each day's area, or none if the day is short. It feeds as many days as can be fed, and
// the shortage comes as late as it can. Each stay in turn is then as long as the later days allow.
// The first is in `start`, if they allow even a day there.
pub fn feed_most(pastures: [Pasture], day_count: Size, start: Size? = none) -> List<Size?> {
  proved require if start is some(area) { area < pastures.size }
  claim result.size == day_count and fits(result, pastures)
  claim is_fullest(result, pastures, day_count)
  claim result.has(none) == not has_full_plan(pastures, day_count)

  var rota = Rota.fullest(pastures, day_count)
  spec matched = rota.schedule
  var day = if start is some(area) { rota.stay_on(area) } else { 0 }
  while day < day_count {
    // Choosing the stays never changes which days are fed.
    invariant feed_same_days(rota.schedule, matched)

    day += if rota.schedule[day] is none { 1 } else { rota.settle_stay(day) }
  }

  proof alike_is_as_full(matched, rota.schedule, pastures, day_count)
  rota.schedule
}

pub fn can_feed_all(pastures: [Pasture], day_count: Size) -> Bool {
  claim result == has_full_plan(pastures, day_count)

  not Rota.fullest(pastures, day_count).schedule.has(none)
}

type Rota {
  pastures: [Pasture],
  schedule: List<Size?>,      // each day's area
  spare: List<Int>,           // each area's days that aren't given out
  choices: List<List<Size>>,  // each day's open areas, without those that never had grass
}
  claim @spare.size == @pastures.size and @choices.size == @schedule.size
  claim fits(@schedule, @pastures)
  claim every area in 0..@spare.size {
    @spare[area] == @pastures[area].days - days_in(@schedule, area)
  }
  claim every day in 0..@choices.size { are_choices(@choices[day], day, @pastures) }

spec fn are_choices(choices: [Size], day: Size, pastures: [Pasture]) -> Bool {
  (every area in choices { area < pastures.size and pastures[area].is_open_on(day) })
    and every area in 0..pastures.size {
      if pastures[area].days > 0 and pastures[area].is_open_on(day) { choices.has(area) }
    }
}

fn Rota.empty(pastures: [Pasture], day_count: Size) -> Rota {
  Rota {
    pastures,
    schedule: List<Size?>.filled(day_count, none),
    spare: pastures.map(pasture => Int(pasture.days)),
    choices: List.filled_by(day_count, day => usable_on(day, pastures)),
  }
}

fn usable_on(day: Size, pastures: [Pasture]) -> List<Size> {
  claim are_choices(result, day, pastures)

  var usable = List<Size>()
  for area, pasture in pastures {
    if pasture.days > 0 and pasture.is_open_on(day) { usable.push(area) }
  }

  usable
}

// Feeds each day in turn, if that can be done by moving earlier days and dropping none.
fn Rota.fullest(pastures: [Pasture], day_count: Size) -> Rota {
  claim result.pastures == pastures and result.schedule.size == day_count
  claim is_fullest(result.schedule, pastures, day_count)

  var rota = Rota.empty(pastures, day_count)

  // These are the areas that any search has reached in vain.
  spec var stuck = List.filled(pastures.size, false)
  for day in 0..day_count {
    invariant rota.is_stuck(stuck, day) and is_fullest(rota.schedule, pastures, day)

    spec before = rota.schedule
    search = rota.search(rota.choices[day], from: 0)
    if search.found is some(found) {
      area = rota.make_room(search.links, found)
      rota.put(day, area)
    } else {
      spec stuck =
        range_list(0, stuck.size).map(area => stuck[area] or search.links[area] is not :unreached)
    }

    prove rota.is_stuck(stuck, day + 1)
    proof alike_is_as_full(before, rota.schedule, pastures, day)
    prove every other: List<Size?> {
      if other.size == day + 1 and fits(other, pastures) {
        fed_days(other) <= fed_days(rota.schedule[..day + 1])
      }
    } by {
      stuck_is_fullest(rota, stuck, other)
    }
  }

  rota
}

// A stay in the area could last `days` at most. `unused` is what the earlier stays have left there.
data Offer { area: Size, days: Int, unused: Int }

spec fn is_open_for(pastures: [Pasture], area: Size, first: Int, days: Int) -> Bool {
  area < pastures.size
    and every day in first..first + days { pastures[area].is_open.get(day) == true }
}

fn is_better(a: Offer, b: Offer) -> Bool {
  (a.days, a.unused, -a.area) > (b.days, b.unused, -b.area)
}

// Keeps the herd in the area from day 0 for as long as the later days allow, and returns how long.
fn Rota.stay_on(edit self, area: Size) -> Size {
  proved require area < @pastures.size
  claim @pastures == old @pastures and feed_same_days(@schedule, old @schedule)

  var open_days = 0
  while open_days < @schedule.size and @pastures[area].is_open_on(open_days) { open_days += 1 }
  @stretch(area, 0, open_days)
}

// Arranges the best stay that begins on `first`, and returns its length.
fn Rota.settle_stay(edit self, first: Size) -> Size {
  claim @pastures == old @pastures and feed_same_days(@schedule, old @schedule)

  // Trying an offer can only shorten it, so the best one wins as soon as it's met in full.
  var offers = Heap.of(@offers(first), is_better)
  loop {
    offer = copy offers.peek() else panic("the area that feeds this day has an offer")
    days = @stretch(offer.area, first, offer.days)
    if days == offer.days { return days }
    offers.replace_first(Offer { ..offer, days }, is_better)
  }
}

// What each area could offer from `first` on, if no later day needed its grass.
fn Rota.offers(self, first: Size) -> List<Offer> {
  claim every offer in result { is_open_for(@pastures, offer.area, first, offer.days) }

  var unused = copy @spare
  for later in @schedule[first..] {
    if later is some(area) { unused[area] += 1 }
  }

  @choices[first].map(area => {
    var days = 0
    while days < unused[area] and @pastures[area].is_open_on(first + days) { days += 1 }
    Offer { area, days, unused: unused[area] }
  })
}

// Gives the area up to `most` days in a row from `first`, for as long as later days can move aside,
// and returns how many it got. The same days are fed afterward, so there's never a need to undo it.
fn Rota.stretch(edit self, area: Size, first: Size, most: Int) -> Size {
  proved require is_open_for(@pastures, area, first, most)
  claim @pastures == old @pastures and feed_same_days(@schedule, old @schedule)
  claim result <= most

  for day in first..first + most {
    former = @schedule[day] else return day - first
    @put(day, none)
    search = @search([area], from: day + 1)
    found = search.found else {
      @put(day, former)
      return day - first
    }

    _ = @make_room(search.links, found)
    @put(day, area)
  }

  most
}

fn Rota.put(edit self, day: Size, area: Size?) {
  proved require if area is some(entered) {
    entered < @spare.size and @spare[entered] > 0 and @pastures[entered].is_open_on(day)
  }

  claim @schedule == (old @schedule).with_item_at(day, area)

  if @schedule[day] is some(left) { @spare[left] += 1 }
  if area is some(entered) { @spare[entered] -= 1 }
  @schedule[day] = area
}

// How a search came to an area: room was wanted there, or it can take over a day from an area that
// was reached before it.
type Link = unreached | wanted | takes_over(Size)

// There's a link for each area, and `found` is one that was reached and has a day to spare.
data Search { links: List<Link>, found: Size? }

// Looks, breadth first, for a way to spare a day in any wanted area. No day before `from` may move.
fn Rota.search(self, wanted: [Size], from: Size) -> Search {
  claim @can_follow(result.links)
  claim every area, link in result.links {
    if link is :wanted { wanted.has(area) }
  }

  claim if result.found is some(found) { is_reached(found, result.links) and @spare[found] > 0 }

  // It only gives up once it has reached every area that could help, and they're all full.
  claim if result.found is none {
    (every area in wanted { is_reached(area, result.links) })
      and every area in 0..result.links.size {
        if result.links[area] is not :unreached {
          @spare[area] == 0 and @is_explored(area, result.links, from, @schedule.size)
        }
      }
  }

  var links = List.filled(@spare.size, Link.unreached)
  for at, area in wanted {
    // The wanted areas so far are all full, and no other has been reached.
    invariant @is_searching(links, wanted[..at], wanted[..at], 0, from)

    links[area] = :wanted
    if @spare[area] > 0 { return Search { links, found: area } }
  }

  // Each full area has a day of its own, so there are few to visit, however large the district is.
  var full = copy wanted, visited = 0
  while visited < full.size {
    // `full` has every area that's been reached, and those before `visited` lead to no others.
    invariant @is_searching(links, wanted, full, visited, from)

    area = full[visited]
    for day in from..@schedule.size {
      invariant full.get(visited) == area and @is_explored(area, links, from, day)

      if @schedule[day] != area { continue }
      for tried, other in @choices[day] {
        invariant @is_searching(links, wanted, full, visited, from)

        // The day is explored once all its choices have been reached.
        invariant every each in @choices[day][..tried] { is_reached(each, links) }

        if links[other] is not :unreached { continue }
        links[other] = :takes_over(day)
        if @spare[other] > 0 { return Search { links, found: other } }
        full.push(other)
      }
    }

    visited += 1
  }

  Search { links, found: none }
}

// Moves the days along a search's links, and returns the wanted area that then has one to spare.
fn Rota.make_room(edit self, links: [Link], found: Size) -> Size {
  proved require @can_follow(links) and is_reached(found, links) and @spare[found] > 0
  claim @pastures == old @pastures and feed_same_days(@schedule, old @schedule)
  claim result < links.size and links[result] is :wanted and @spare[result] > 0
  claim stays_stuck(old self, self)

  var area = found
  while links[area] is :takes_over(day) {
    invariant @pastures == old @pastures and feed_same_days(@schedule, old @schedule)
    invariant @can_follow(links) and is_reached(area, links) and @spare[area] > 0
    invariant stays_stuck(old self, self)

    relieved = @schedule[day] else panic("a search only links days that are fed")
    @put(day, area)
    area = relieved
  }

  area
}
