import ./fixtures { terms_for }

// The herd eats 625 kg a day.
const terms = terms_for(cattle: 100)

test "a herd's daily need" {
  expect Herd { cattle: 2, sheep: 3, goats: 5 }.daily_grams() == 18_500
}

test "half of 100 tonnes feeds 100 cattle for 80 days, and a kilogram less for 79" {
  expect estimate(Tally { clear: 100, forage: 100_000 }, terms)
    == Estimate { kg_per_hectare: 1000, days: 80, clear_days: 80 }
  expect estimate(Tally { clear: 100, forage: 99_999 }, terms)?.days == 79
}

test "hidden ground is taken to be like the rest, until there's too much of it" {
  expect estimate(Tally { clear: 60, hidden: 40, forage: 60_000 }, terms)
    == Estimate { kg_per_hectare: 1000, days: 80, clear_days: 48 }
  expect estimate(Tally { clear: 599, hidden: 401, forage: 599_000 }, terms) is none
  expect estimate(Tally { hidden: 100 }, Terms { ..terms, min_clear: 1 }) is none
}

test "ten million hectares of 1 m cells don't overflow" {
  cells = 100_000_000_000
  one_goat = Terms { ..terms, herd: Herd { cattle: 0, sheep: 0, goats: 1 }, cell_size: metre }
  expect estimate(Tally { clear: cells, forage: cells * 45_000 }, one_goat)?.days == 300_000_000_000
}

test "a cell's size counts to its eighth place" {
  just_smaller = Terms { ..terms, cell_size: 100 * metre - 1 }
  expect estimate(Tally { clear: 100, forage: 100_000 }, just_smaller)?.days == 79
}

test "a share of the herd gets its days from the grass, and not from the rounded days" {
  nearly_two_days = Tally { clear: 100, forage: 2499 }
  expect [100, 99, 50, 1].map(share => days_at(share, nearly_two_days, terms)) == [1, 2, 3, 199]
  expect days_at(1, Tally { clear: 599, hidden: 401, forage: 599_000 }, terms) == 0
}

test "a hundredth of a goat on an Earth of the richest grass doesn't overflow" {
  cells = 51_000_000_000
  one_goat = Terms { ..terms, herd: Herd { cattle: 0, sheep: 0, goats: 1 }, eaten: 100 }
  expect days_at(1, Tally { clear: cells, forage: cells * 50_000 }, one_goat)
    == 340_000_000_000_000_000
}
