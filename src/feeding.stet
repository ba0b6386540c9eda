// Turns an area's forage into days of grazing.
import ./grid { CellSize }
import ./lengths { metre }
import ./strip { Tally }

pub type Head = Int where 0 <= it <= 100_000_000
pub type Percent = Int where 1 <= it <= 100

pub data Herd { cattle: Head, sheep: Head, goats: Head } where cattle + sheep + goats > 0

// An animal eats 2.5% of its weight in dry grass each day. Cattle weigh 250 kg, and the others 30.
pub fn Herd.daily_grams(self) -> Int {
  claim result > 0

  6250 * @cattle + 750 * (@sheep + @goats)
}

// `eaten` is the share of the grass that the herd may take, and `min_clear` is the share of an area
// that has to be clear for it to get an estimate.
pub data Terms { herd: Herd, eaten: Percent, min_clear: Percent, cell_size: CellSize }

// `days` takes hidden ground to be like the rest, and `clear_days` takes it to be bare.
pub data Estimate { kg_per_hectare: Size, days: Size, clear_days: Size }

pub spec fn is_clear_enough(tally: Tally, terms: Terms) -> Bool {
  tally.clear > 0 and 100 * tally.clear >= terms.min_clear * (tally.clear + tally.hidden)
}

// Whether the herd's share of the grass on this many cells would last this many days, if each had
// the clear cells' mean.
pub spec fn lasts(days: Int, cells: Int, tally: Tally, terms: Terms) -> Bool {
  lasts_at(100, days, cells, tally, terms)
}

// The same, if the herd ate `share` percent of its daily need. Both sides are multiplied out, so
// that nothing is rounded.
pub spec fn lasts_at(share: Int, days: Int, cells: Int, tally: Tally, terms: Terms) -> Bool {
  hectare = (100 * metre) * (100 * metre)
  needed = days * terms.herd.daily_grams() * (tally.clear * hectare * share)
  needed <= tally.forage * 1000 * (cells * terms.cell_size * terms.cell_size) * terms.eaten
}

// Returns none if the area has too little clear ground.
pub fn estimate(tally: Tally, terms: Terms) -> Estimate? {
  claim (result is not none) == is_clear_enough(tally, terms)
  claim if result is some(found) {
    lasts(found.days, tally.clear + tally.hidden, tally, terms)
      and not lasts(found.days + 1, tally.clear + tally.hidden, tally, terms)
  }

  claim if result is some(found) {
    lasts(found.clear_days, tally.clear, tally, terms)
      and not lasts(found.clear_days + 1, tally.clear, tally, terms)
  }

  size = tally.clear + tally.hidden
  if tally.clear == 0 or 100 * i128(tally.clear) < terms.min_clear * i128(size) { return none }

  Estimate {
    kg_per_hectare: tally.forage / tally.clear,
    days: whole_days(size, tally, terms),
    clear_days: whole_days(tally.clear, tally, terms),
  }
}

// Whether the area can give this many days to a herd that eats `share` percent of its daily need.
pub spec fn can_give(days: Int, share: Int, tally: Tally, terms: Terms) -> Bool {
  days == 0
    or (is_clear_enough(tally, terms)
      and lasts_at(share, days, tally.clear + tally.hidden, tally, terms))
}

// The area's days, if the herd ate just this share of its daily need. An unknown area has none.
pub fn days_at(share: Percent, tally: Tally, terms: Terms) -> Int {
  claim result >= 0
  claim every days: Size { (days <= result) == can_give(days, share, tally, terms) }
  claim if share == 100 { result == (estimate(tally, terms)?.days else 0) }

  if estimate(tally, terms) is none { return 0 }
  whole_days(tally.clear + tally.hidden, tally, terms, share)
}

fn whole_days(cells: Size, tally: Tally, terms: Terms, share: Percent = 100) -> Int {
  require tally.clear > 0
  claim result >= 0
  claim every days: Int {
    (days <= result) == lasts_at(share, days, cells, tally, terms)
  }

  // One percent of 1 kg/ha on a square metre is a thousandth of a gram.
  surface = i128(cells) * terms.cell_size * terms.cell_size
  supply = surface.mul_div(i128(tally.forage) * terms.eaten, tally.clear, :floor)
    else panic("no area is larger than the Earth")
  daily_need = i128(terms.herd.daily_grams()) * share * (1000 / 100 * metre * metre)
  prove every days: Int {
    (days <= supply / daily_need) == lasts_at(share, days, cells, tally, terms)
  } by {
    rounds_down_twice(surface * tally.forage * terms.eaten, tally.clear, daily_need, days)
  }

  Int(supply / daily_need)
}

proof fn rounds_down_twice(n: Int, first: Int, second: Int, limit: Int) {
  require n >= 0, first > 0, second > 0
  claim (limit <= n / first / second) == (limit * second * first <= n)
}
