import ./fixtures { date, terms_for }
import ./reserves { Reserve }
import ./strip { Tally }

fn feeds_for(days: Size) -> Tally { Tally { clear: 10, forage: days * 1000 } }

fn reserve(area: Size, from: Str) -> Reserve { Reserve { area, from: date(from), to: none } }

fn suggested(tallies: [Tally], reserved: [Reserve], start: Size? = none) -> (Int, Int)? {
  season = Season { tallies, reserved, today: date("2027-01-07"), terms: terms_for(cattle: 80) }
  suggestion = try advise(season, start).suggestion
  (suggestion.area, suggestion.days)
}

test "the longest stay is suggested, and the first of a tie" {
  expect suggested([feeds_for(5), feeds_for(9), feeds_for(9)], []) == (1, 9)
}

test "a reserved or an unknown area is passed over, however rich" {
  cloudy = Tally { clear: 5, hidden: 5, forage: 200_000 }
  expect suggested([feeds_for(90), cloudy, feeds_for(2)], [reserve(0, "2027-01-07")]) == (2, 2)
}

test "a stay ends when a reserve begins" {
  tallies = [feeds_for(90), feeds_for(20)]
  expect suggested(tallies, [reserve(0, "2027-02-06")]) == (0, 30)
  expect suggested(tallies, [reserve(0, "2027-01-08")]) == (1, 20)
  expect suggested(tallies, [reserve(0, "9999-12-31")]) == (0, 90)
}

test "nothing is suggested if no area offers a day" {
  expect suggested([], []) is none
  expect suggested([feeds_for(0), Tally { hidden: 9 }], []) is none
  expect suggested([feeds_for(90)], [reserve(0, "2026-01-01")]) is none
}

test "the herd stays where it is, until the grass runs out or a reserve begins" {
  tallies = [feeds_for(90), feeds_for(20)]
  expect suggested(tallies, [], start: 1) == (1, 20)
  expect suggested(tallies, [reserve(1, "2027-01-08")], start: 1) == (1, 1)
}

test "the herd leaves an area that's reserved, unknown or bare, for the longest stay" {
  cloudy = Tally { clear: 5, hidden: 5, forage: 200_000 }
  tallies = [feeds_for(90), cloudy, feeds_for(0), feeds_for(2), feeds_for(3)]
  expect suggested(tallies, [reserve(0, "2027-01-07")], start: each(0..3)) == (4, 3)
}
