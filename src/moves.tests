import random
import ./fixtures { date, terms_for }
import ./reserves { Reserve }
import ./strip { Tally }

fn day(number: Int) -> Date {
  date("2027-01-07").plus_days(number) else panic("that's near 2027")
}

fn plan_for(day_count: Size, tallies: [Tally], reserved: [Reserve] = []) -> Plan {
  plan(
    Season { tallies, reserved, today: day(0), terms: terms_for(cattle: 80) },
    day(day_count - 1),
  )
}

test "each share from none to 99% is found, even where the whole herd gets no day" {
  share = each(0..100)
  found = plan_for(1, [Tally { clear: 10, forage: 10 * share + each(0, 9) }])
  expect found.spells == [Spell { from: 0, to: 1, stay: none }]
  expect found.shortage == Shortage { fed_share: Percent.of(share), unknown_areas: 0 }
}

test "one area's unused clear ground doesn't make up for another's hidden ground" {
  tally = Tally { clear: 8, hidden: 2, forage: 8000 }
  expect [8, 9, 11, 19, 25].map(days => plan_for(days, [tally, tally]).hidden_days)
    == [0, 1, 2, 3, 4]
}

test "the share that's fed is the most cattle in a hundred whose own plan is never short" (
  seed: u64,
) {
  var rng = random.new(seed)
  tallies =
    List.filled_by(4, _ => Tally { clear: 6, hidden: rng.below(6), forage: rng.below(6000) })
  reserved = List.filled_by(rng.below(8), _ => {
    from = rng.below(16) - 2
    Reserve { area: rng.below(4), from: day(from), to: day(from + rng.below(8)) }
  })

  plans = List.filled_by(100, at => {
    plan(Season { tallies, reserved, today: day(0), terms: terms_for(cattle: at + 1) }, day(11))
  })

  most_cattle = plans.find_last_where(each => each.fed_days == 12).map(at => at + 1)
  expect most_cattle == if plans[99].shortage is some(shortage) { shortage.fed_share } else { 100 }
}
