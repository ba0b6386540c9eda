// What's proved of every report, in the terms that `prepare_report`'s claims use. They start from
// the options, and from what the files' readers returned in that same call.
part of main

// Whether the ground has the options' mask, the fitted line, and a picture of what was read from
// each listed scene that's recent enough.
spec fn was_swept(ground: Ground, report: Report, options: Options, today: Date) -> Bool {
  ground.was_read()
    and ground.line == report.fit.calibration.line
    and ground.mask.cloud_red == options.cloud_red
    and ground.mask.shadow_infrared == options.shadow_infrared
    and every Archive.list(_, _) returned archive {
      recent = archive.dates.filter(date => days_between(date, today) <= options.max_age)
      ground.grid == archive.grid and ground.pictures.map(picture => picture.date) == recent
    }
}

// Each area's findings are those of its own cells on this ground.
spec fn has_findings_of(ground: Ground, report: Report) -> Bool {
  report.findings.size == report.areas.size
    and every i, area in report.areas { report.findings[i].are_right(ground, area.cells.packed) }
}

// Just the measurements that are recent enough are used or named, and one of them is the most that
// any cell gets. The rest are counted as too old.
spec fn counts_each_measurement(report: Report, options: Options, today: Date) -> Bool {
  any grass.parse(_) returned measurements {
    recent = measurements.filter(each => days_between(each.date, today) <= options.max_grass_age)
    report.fit.calibration.sample_count + report.fit.left_out.size == recent.size
      and report.fit.too_old.count == measurements.size - recent.size
      and recent.any(each => each.weight == report.fit.calibration.line.heaviest)
  }
}

// The report is for the options' herd and shares, and the scenes' cells.
spec fn has_terms_from(options: Options, report: Report) -> Bool {
  report.terms.herd == Herd { cattle: options.cattle, sheep: options.sheep, goats: options.goats }
    and report.terms.eaten == options.eaten
    and report.terms.min_clear == options.min_clear
    and any Archive.list(_, _) returned archive { report.terms.cell_size == archive.grid.cell_size }
}

// The days are those of each area's own findings, on the report's terms.
spec fn estimates_each_area(report: Report) -> Bool {
  report.advice.outlooks.size == report.findings.size and every i, found in report.findings {
    report.advice.outlooks[i].estimate == feeding.estimate(found.tally, report.terms)
  }
}

// Each area's cells add up, and it's unknown exactly when too few of them are clear.
spec fn adds_up_each_area(report: Report, options: Options) -> Bool {
  report.findings.size == report.areas.size
    and report.advice.outlooks.size == report.areas.size
    and every i, area in report.areas {
      tally = report.findings[i].tally
      tally.clear + tally.hidden == area.cells.size
        and (report.advice.outlooks[i].estimate is none)
          == (tally.clear == 0 or 100 * tally.clear < options.min_clear * area.cells.size)
    }
}

// The herd starts in the area that the options name, if they name one.
spec fn starts_where_asked(report: Report, options: Options) -> Bool {
  if options.at is some(name) {
    report.start is some(area)
      and area < report.areas.size
      and unicode.name_key(report.areas[area].name) == unicode.name_key(name)
  } else {
    report.start is none
  }
}

// The suggestion is to stay on, or else the longest stay that any area offers. Its grass lasts.
spec fn suggests_the_best_stay(report: Report) -> Bool {
  report.advice.is_best_from(report.start)
    and if report.advice.suggestion is some(Suggestion { area, days }) {
      report.findings.get(area)?.tally is some(tally)
        and feeding.is_clear_enough(tally, report.terms)
        and feeding.lasts(days, tally.clear + tally.hidden, tally, report.terms)
    }
}

// Each area is open until the first of its own reserves.
spec fn says_how_long_areas_are_open(report: Report, today: Date) -> Bool {
  any reserves.parse(_, _) returned reserved {
    every area, outlook in report.advice.outlooks {
      outlook.open_days == reserves.open_days(reserved, area, today)
    }
  }
}

// Neither the suggestion nor the plan ever puts the herd on a cell that's reserved that day.
spec fn keeps_off_reserved_cells(report: Report, today: Date) -> Bool {
  any reserves.parse(_, known) returned reserved {
    identical(known, report.areas)
      and (if report.advice.suggestion is some(Suggestion { area, days }) {
        area < known.size
          and every day in 0..days { is_unreserved(area, day, known, reserved, today) }
      })
      and if report.plan is some(plan) {
        every day in 0..plan.schedule.size {
          if plan.schedule[day] is some(area) { is_unreserved(area, day, known, reserved, today) }
        }
      }
  }
}

// Whether none of the area's cells is reserved `day` days after today, under any area's name.
spec fn is_unreserved(
  area: Size,
  day: Int,
  known: [Area],
  reserved: [Reserve],
  today: Date,
) -> Bool {
  area < known.size and every reserve in reserved {
    if reserve.closes(reserve.area, today, day) {
      reserve.area < known.size and known[area].is_apart_from(known[reserve.area])
    }
  }
}

// There's a plan just when one is asked for, and its rows have each of its days exactly once.
spec fn plans_each_day_once(report: Report, options: Options, today: Date) -> Bool {
  if options.until is some(until) {
    report.plan is some(plan)
      and plan.schedule.size == days_between(today, until) + 1
      and moves.are_spells_of(plan.spells, plan.schedule)
  } else {
    report.plan is none
  }
}

// The plan takes no more than an area's Days, and nothing from one that's unknown.
spec fn keeps_to_the_days(plan: Plan, report: Report) -> Bool {
  every area, outlook in report.advice.outlooks {
    rota.days_in(plan.schedule, area) <= (outlook.estimate?.days else 0)
  }
}

// No other plan that the grass and the reserves allow is short for less time, or later. The share
// of the herd that's given is the greatest that needn't be short at all.
spec fn feeds_all_it_can(plan: Plan, report: Report, today: Date) -> Bool {
  any reserves.parse(_, _) returned reserved {
    tallies = report.findings.map(each => each.tally)
    season = Season { tallies, reserved, today, terms: report.terms }
    season.is_fed_best_by(plan.schedule)
      and (plan.shortage is not none) == plan.schedule.has(none)
      and if plan.shortage is some(short) {
        season.feeds_up_to(short.fed_share, plan.schedule.size)
      }
  }
}
