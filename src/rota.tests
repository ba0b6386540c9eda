import random

// Each word is an area's days, a colon, and its calendar, with a # for each day that's reserved.
fn pastures_of(picture: Str) -> List<Pasture> {
  picture.words().map(word => {
    (days, some(calendar)) = word.cut(':') else panic("each word has a colon")
    Pasture {
      days: days.to_int() else panic("that's a number"),
      is_open: calendar.bytes.map(letter => letter != '#'),
    }
  })
}

// A letter for each day's area, or a dash if it's short.
fn planned(picture: Str, start: Size? = none) -> Text {
  pastures = pastures_of(picture)
  schedule = feed_most(pastures, pastures[0].is_open.size, start)
  schedule.map(each => each.map(area => "{Char(u8('A' + area))}") else "-").join("")
}

test "earlier days move aside, so that a later one is fed" {
  expect planned("2:.... 2:..##") == "BBAA"
  expect planned("1:#..# 1:..## 1:.### 1:##..") == "CBAD"
}

test "shortage comes as late as it can" {
  expect planned("2:....") == "AA--"
  expect planned("2:#.#..") == "-A-A-"
  expect planned("0:... 9:###") == "---"
}

test "a stay is the longest that leaves grass for the days that have nowhere else" {
  expect planned("2:..... 4:.....") == "BBBBA"
  expect planned("4:...... 3:#...##") == "AABBAA"
  expect planned("4:..#... 2:..####") == "BB-AAA"
}

test "of equal stays, the most unused days win, and then the first area" {
  expect planned("500:.. 900:.. 900:..") == "BB"
  expect planned("5:..#.. 4:..#..") == "AA-BB"
  expect planned("3:..#.. 5:..#..") == "BB-AA"
}

test "the herd stays where it starts until the grass, the open days or the plan end" {
  expect planned("2:..... 5:.....", start: 0) == "AABBB"
  expect planned("9:.#... 5:.....", start: 0) == "ABBBB"
  expect planned("9:... 4:...", start: 1) == "BBB"
}

test "a start that's reserved or bare changes nothing" {
  expect planned("9:#... 2:....", start: 0) == "BBAA"
  expect planned("0:... 2:...", start: 0) == "BB-"
  expect planned("2:#..", start: 0) == "-AA"
}

test "the herd doesn't stay on if that would cost a later day" {
  expect planned("3:..... 3:...##", start: 0) == "ABBAA"
  expect planned("2:.... 2:..##", start: 0) == "BBAA"
}

test "the herd doesn't stay on if that would bring a shortage forward" {
  expect planned("1:..# 1:.#.", start: 0) == "BA-"
}

// Every way to spend the days from `day` on, within the areas' days and calendars.
fn all_plans(pastures: [Pasture], day: Size, day_count: Size) -> List<List<Size?>> {
  if day == day_count { return [[]] }

  var plans = all_plans(pastures, day + 1, day_count)
  for edit plan in plans { plan.insert(0, none) }
  for area, pasture in pastures {
    if pasture.days == 0 or not pasture.is_open[day] { continue }
    var rest = copy pastures
    rest[area].days -= 1
    var later = all_plans(rest, day + 1, day_count)
    for edit plan in later { plan.insert(0, area) }
    plans.append(later)
  }

  plans
}

fn fed_days(plan: [Size?]) -> List<Bool> { plan.map(area => area is not none) }

// The plans that feed the most days, and of those, the ones that are fed first.
fn best_plans(pastures: [Pasture], day_count: Size) -> List<List<Size?>> {
  plans = all_plans(pastures, 0, day_count)
  patterns = plans.map(plan => fed_days(plan))
  best = patterns.max_by(fed => (fed.count(is_fed => is_fed), copy fed))
    else panic("a plan can be short on every day")
  plans.filter(plan => fed_days(plan) == best)
}

// How good the plan's stay from this day is, by its length, its area's unused days and its area.
fn stay_rank(plan: [Size?], first: Size, pastures: [Pasture]) -> (Int, Int, Int) {
  area = plan[first] else return (1, 0, 0)
  days = plan[first..].find_where(each => each != area) else (plan.size - first)
  (days, pastures[area].days - plan[..first].count(each => each == area), -area)
}

fn first_days_in(plan: [Size?], area: Size) -> Int {
  plan.find_where(each => each != area) else plan.size
}

fn best_of_all_plans(pastures: [Pasture], day_count: Size, start: Size? = none) -> List<Size?> {
  var plans = best_plans(pastures, day_count), day = 0
  if start is some(area) {
    day = plans.map(plan => first_days_in(plan, area)).max() else panic("there's always a plan")
    plans.retain(plan => first_days_in(plan, area) == day)
  }

  while day < day_count {
    best = plans.map(plan => stay_rank(plan, day, pastures)).max() else panic("one is always kept")
    plans.retain(plan => stay_rank(plan, day, pastures) == best)
    day += best.0
  }

  plans[0]
}

// There's about as much grass as the days need, so that the areas compete for them.
fn drawn_pastures(edit rng: random.Rng, day_count: Size) -> List<Pasture> {
  List.filled_by(1 + rng.below(4), _ => Pasture {
    days: rng.below(5),
    is_open: List.filled_by(day_count, _ => rng.below(5) < 3),
  })
}

test "the plan is the best of all that there are" (seed: u64) {
  var rng = random.new(seed)
  for day_count in 1..=7 {
    pastures = drawn_pastures(edit rng, day_count)
    expect feed_most(pastures, day_count) == best_of_all_plans(pastures, day_count)

    start = rng.below(pastures.size)
    expect feed_most(pastures, day_count, start) == best_of_all_plans(pastures, day_count, start)
  }
}

// By Hall's theorem, they can unless some set of areas has less grass than the days that have
// nowhere else.
fn can_all_be_fed(days: [Int], pastures: [Pasture]) -> Bool {
  areas = List.filled_by(pastures.size, area => area)
  open_sets = days.map(day => areas.sum(area => Int(pastures[area].is_open[day]) << area))
  every set in 0..(1 << pastures.size) {
    open_sets.count(open => (open | set) == set)
      <= areas.sum(area => ((set >> area) & 1) * pastures[area].days)
  }
}

fn plan_by_counting(
  take pastures: List<Pasture>,
  day_count: Size,
  start: Size? = none,
) -> List<Size?> {
  var fed = List<Int>(), plan = List<Size?>.filled(day_count, none)
  for day in 0..day_count {
    if can_all_be_fed(fed + [day], pastures) { fed.push(day) }
  }

  while not fed.is_empty() {
    var best = (false, 0, 0, 0)
    for area, pasture in pastures {
      var rest = copy pastures
      for i, day in fed {
        if day != fed[0] + i or rest[area].days == 0 or not pasture.is_open[day] { break }
        rest[area].days -= 1
        rank = (fed[0] == 0 and start == area, i + 1, Int(pasture.days), -area)
        if rank > best and can_all_be_fed(fed[i + 1..], rest) { best = rank }
      }
    }

    (days, area) = (best.1, -best.3)
    for day in fed[..days] { plan[day] = area }
    pastures[area].days -= days
    fed.remove_range(0, days)
  }

  plan
}

test "a longer season's plan is the one that counting the grass gives" (seed: u64) {
  var rng = random.new(seed)
  day_count = 10 + rng.below(30)
  pastures = List.filled_by(6, _ => {
    var is_open = List.filled(day_count, true)
    for _ in 0..rng.below(5) {
      from = rng.below(day_count + 5) - 5
      for day in max(from, 0)..min(from + rng.below(15), day_count) { is_open[day] = false }
    }

    Pasture { days: rng.below(day_count / 3 + 2), is_open }
  })

  expect feed_most(pastures, day_count) == plan_by_counting(pastures, day_count)

  start = rng.below(pastures.size)
  expect feed_most(pastures, day_count, start) == plan_by_counting(pastures, day_count, start)
}
