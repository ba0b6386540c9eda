import random

// Each word is an area's days, a colon, and its calendar, with a # for each day that's reserved.
fn pastures_of(picture: Str) -> List<Pasture> {
  picture.words().map(word => {
    (days, some(calendar)) = word.cut(':') else panic("each word has a colon")
    Pasture {
      days: days.to_int() else panic("that's a number"),
      is_open: calendar.bytes.map(letter => letter != '#'),
    }
  })
}

// A letter for each day's area, or a dash if it's short.
fn planned(picture: Str) -> Text {
  pastures = pastures_of(picture)
  areas = feed_most(pastures, pastures[0].is_open.size)
  areas.map(each => each.map(area => "{Char(u8('A' + area))}") else "-").join("")
}

test "earlier days move aside, so that a later one is fed" {
  expect planned("2:.... 2:..##") == "BBAA"
  expect planned("1:#..# 1:..## 1:.### 1:##..") == "CBAD"
}

test "shortage comes as late as it can" {
  expect planned("2:....") == "AA--"
  expect planned("2:#.#..") == "-A-A-"
  expect planned("0:... 9:###") == "---"
}

// Every way to spend the days from `day` on, within the areas' days and calendars.
fn all_plans(pastures: [Pasture], day: Size, day_count: Size) -> List<List<Size?>> {
  if day == day_count { return [[]] }

  var plans = all_plans(pastures, day + 1, day_count)
  for edit plan in plans { plan.insert(0, none) }
  for area, pasture in pastures {
    if pasture.days == 0 or not pasture.is_open[day] { continue }
    var rest = copy pastures
    rest[area].days -= 1
    var later = all_plans(rest, day + 1, day_count)
    for edit plan in later { plan.insert(0, area) }
    plans.append(later)
  }

  plans
}

fn fed_days(plan: [Size?]) -> List<Bool> { plan.map(area => area is not none) }

// The plans that feed the most days, and of those, the ones that are fed first.
fn best_plans(pastures: [Pasture], day_count: Size) -> List<List<Size?>> {
  plans = all_plans(pastures, 0, day_count)
  patterns = plans.map(plan => fed_days(plan))
  best = patterns.max_by(fed => (fed.count(is_fed => is_fed), copy fed))
    else panic("a plan can be short on every day")
  plans.filter(plan => fed_days(plan) == best)
}

// There's about as much grass as the days need, so that the areas compete for them.
fn drawn_pastures(edit rng: random.Rng, day_count: Size) -> List<Pasture> {
  List.filled_by(1 + rng.below(4), _ => Pasture {
    days: rng.below(5),
    is_open: List.filled_by(day_count, _ => rng.below(5) < 3),
  })
}

test "the plan is the best of all that there are" (seed: u64) {
  var rng = random.new(seed)
  for day_count in 1..=7 {
    pastures = drawn_pastures(edit rng, day_count)
    expect best_plans(pastures, day_count).has(feed_most(pastures, day_count))
  }
}
