// Compares the areas, and suggests one.
import ./feeding { Estimate }
import ./reserves
import ./season { Season }

// An area with no estimate is unknown, and one with no `open_days` has no reserve ahead.
pub data Outlook { estimate: Estimate?, open_days: Size? }

// How long the herd could stay from today, until the grass runs out or a reserve begins.
pub fn Outlook.stay(self) -> Size {
  claim every days: Size {
    (days < result)
      == (@estimate is some(found)
        and days < found.days
        and if @open_days is some(open) { days < open })
  }

  estimate = @estimate else return 0
  min(estimate.days, @open_days else estimate.days)
}

pub data Suggestion { area: Size, days: Size }

// There's an outlook for each area, in order.
pub data Advice { outlooks: List<Outlook>, suggestion: Suggestion? }

// Whether the herd stays in `start` for as long as it can. If that's not even a day, no area offers
// a longer stay than the suggested one, and there's a suggestion if any offers a day.
pub spec fn Advice.is_best_from(self, start: Size?) -> Bool {
  if start is some(area) and @outlooks.get(area) is some(here) and here.stay() > 0 {
    @suggestion == Suggestion { area, days: here.stay() }
  } else {
    every outlook in @outlooks { outlook.stay() <= (@suggestion?.days else 0) }
  }
}

// `start` is the area that the herd is in, if that's known.
pub fn advise(season: Season, start: Size?) -> Advice {
  proved require every reserve in season.reserved { reserve.area < season.tallies.size }
  claim result.outlooks.size == season.tallies.size

  // The herd is never sent to reserved ground, to unseen ground or to too little grass.
  claim if result.suggestion is some(Suggestion { area, days }) {
    days > 0 and every day in 0..days {
      every reserve in season.reserved { not reserve.closes(area, season.today, day) }
    }
  }

  claim if result.suggestion is some(Suggestion { area, days }) {
    season.tallies.get(area) is some(tally)
      and feeding.is_clear_enough(tally, season.terms)
      and feeding.lasts(days, tally.clear + tally.hidden, tally, season.terms)
  }

  claim result.is_best_from(start)

  // `returns` lets a caller use `estimate`'s own claims, such as which areas are unknown.
  claim every area, outlook in result.outlooks {
    feeding.estimate(season.tallies[area], season.terms) returns _
      and outlook.estimate == feeding.estimate(season.tallies[area], season.terms)
      and outlook.open_days == reserves.open_days(season.reserved, area, season.today)
  }

  open_days = reserves.open_days_by_area(season.reserved, season.tallies.size, season.today)
  var outlooks = List<Outlook>()
  for area, tally in season.tallies {
    outlooks.push(Outlook {
      estimate: feeding.estimate(tally, season.terms),
      open_days: open_days[area],
    })
  }

  suggestion = stay_on(outlooks, start) else longest_stay(outlooks)
  prove if suggestion is some(Suggestion { area, days }) {
    feeding.estimate(season.tallies[area], season.terms) is some(estimate)
      and days <= estimate.days
      and days <= (reserves.open_days(season.reserved, area, season.today) else days)
  }

  Advice { outlooks, suggestion }
}

fn stay_on(outlooks: [Outlook], start: Size?) -> Suggestion? {
  area = try start
  days = outlooks[area].stay()
  if days == 0 { return none }
  Suggestion { area, days }
}

// Of equal stays, the first wins.
fn longest_stay(outlooks: [Outlook]) -> Suggestion? {
  claim if result is some(Suggestion { area, days }) {
    area < outlooks.size and days > 0 and days == outlooks[area].stay()
  }

  claim every outlook in outlooks { outlook.stay() <= (result?.days else 0) }

  var best: Suggestion? = none
  for area, outlook in outlooks {
    if outlook.stay() > (best?.days else 0) { best = Suggestion { area, days: outlook.stay() } }
  }

  best
}
