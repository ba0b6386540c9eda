// grazing-days FOLDER --cattle N
//
// Reads a survey's folder, and prints the report. It exits with 1 for a mistake in the survey's
// files, with 2 for a wrong option or a file that can't be read, and with 3 if output was lost.
import cli
import io
import system
import time { Date, days_between }
import unicode
import zone
import ./advice { Suggestion }
import ./cell { Mask, Reflectance }
import ./feeding { Head, Herd, Percent, Terms }
import ./frame { Frame }
import ./grass
import ./grid { CellSize }
import ./ground { Ground }
import ./mistake { Mistake }
import ./moves
import ./outline
import ./report { Report }
import ./reserves
import ./rota
import ./scenes { Archive }
import ./season { Season }
import ./survey { NoSuchArea, Survey }

// Estimates how many days each area could feed a herd, from satellite readings. FOLDER holds
// scenes/, areas.geojson, reserves.csv and grass.csv.
data Options {
  folder: cli.File,
  cattle: Head = 0,                     // cattle in the herd
  sheep: Head = 0,                      // sheep in the herd
  goats: Head = 0,                      // goats in the herd
  on: Date?,                            // the first day of grazing, if it isn't today
  until: Date?,                         // plan the herd's moves up to this day
  at: Text?,                            // the herd is in this area, and stays while it can
  eaten: Percent = 50,                  // how much of the grass the herd may take
  min_clear: Percent = 60,              // an area with less clear ground is unknown
  max_age: Size = 30,                   // older scenes aren't used
  max_grass_age: Size = 90,             // older grass measurements aren't used
  cloud_red: Reflectance = 3000,        // a cell with more red is cloud
  shadow_infrared: Reflectance = 1200,  // a cell with less infrared is shadow
} where cattle + sheep + goats > 0, "give the herd with --cattle, --sheep or --goats"

Options is cli.Cli {
  folder as "FOLDER"
  on as "--on DATE"
  until as "--until DATE"
  at as "--at AREA"
  eaten as "--eaten PERCENT"
  min_clear as "--min-clear PERCENT"
  max_age as "--max-age DAYS"
  max_grass_age as "--max-grass-age DAYS"
}

fn Options.mask(self) -> Mask {
  Mask { cloud_red: @cloud_red, shadow_infrared: @shadow_infrared }
}

fn Options.terms(self, cell_size: CellSize) -> Terms {
  herd = Herd { cattle: @cattle, sheep: @sheep, goats: @goats }
  Terms { herd, eaten: @eaten, min_clear: @min_clear, cell_size }
}

// No time or memory goes into the cells of a ring that has a corner far off the grid.
claim before outline.enclosed(rings, grid) {
  every ring in rings {
    every corner in ring { grid.is_near(corner) }
  }
}

// Whether the ground has the options' mask, and a picture for each listed scene that's recent
// enough.
spec fn is_asked_for(ground: Ground, options: Options, today: Date) -> Bool {
  ground.mask.cloud_red == options.cloud_red
    and ground.mask.shadow_infrared == options.shadow_infrared
    and every Archive.list(_, _) returned archive {
      recent = archive.dates.filter(date => days_between(date, today) <= options.max_age)
      ground.grid == archive.grid and ground.pictures.map(picture => picture.date) == recent
    }
}

fn prepare_report(options: Options, today: Date) -> Report {
  // Each area's findings are those of its cells in the recent scenes, under the options' mask and
  // the fitted line.
  claim every ground: Ground {
    if succeeds
        and ground.was_read()
        and is_asked_for(ground, options, today)
        and ground.line == result.fit.calibration.line {
      result.findings.size == result.areas.size and every i, area in result.areas {
        result.findings[i].are_right(ground, area.cells.packed)
      }
    }
  }

  // Just the measurements that are recent enough are used or named, and one of them is the most
  // that any cell gets. The rest are counted as too old.
  claim if succeeds {
    any grass.parse(_) returned measurements {
      recent = measurements.filter(each => days_between(each.date, today) <= options.max_grass_age)
      result.fit.calibration.sample_count + result.fit.left_out.size == recent.size
        and result.fit.too_old.count == measurements.size - recent.size
        and recent.any(each => each.weight == result.fit.calibration.line.heaviest)
    }
  }

  // Each area's cells add up, and it's unknown exactly when too few of them are clear.
  claim if succeeds {
    result.findings.size == result.areas.size
      and result.advice.outlooks.size == result.areas.size
      and every i, area in result.areas {
        tally = result.findings[i].tally
        tally.clear + tally.hidden == area.cells.size
          and (result.advice.outlooks[i].estimate is none)
            == (tally.clear == 0 or 100 * tally.clear < options.min_clear * area.cells.size)
      }
  }

  // The days are those of each area's own findings, for the options' herd and the scenes' cells.
  claim if succeeds {
    result.terms.herd == Herd { cattle: options.cattle, sheep: options.sheep, goats: options.goats }
      and result.terms.eaten == options.eaten
      and result.terms.min_clear == options.min_clear
      and any Archive.list(_, _) returned archive {
        result.terms.cell_size == archive.grid.cell_size
      }
  }

  claim if succeeds {
    result.advice.outlooks.size == result.findings.size and every i, found in result.findings {
      result.advice.outlooks[i].estimate == feeding.estimate(found.tally, result.terms)
    }
  }

  // The herd starts in the area that the options name, if they name one.
  claim if succeeds {
    if options.at is some(name) {
      result.start is some(area)
        and area < result.areas.size
        and unicode.name_key(result.areas[area].name) == unicode.name_key(name)
    } else {
      result.start is none
    }
  }

  // The suggestion is to stay on, or else the longest stay that any area offers. Its grass lasts.
  claim if succeeds { result.advice.is_best_from(result.start) }

  claim if succeeds and result.advice.suggestion is some(Suggestion { area, days }) {
    result.findings.get(area)?.tally is some(tally)
      and feeding.is_clear_enough(tally, result.terms)
      and feeding.lasts(days, tally.clear + tally.hidden, tally, result.terms)
  }

  // Each area is open until the first of its own reserves.
  claim if succeeds {
    any reserves.parse(_, _) returned reserved {
      every area, outlook in result.advice.outlooks {
        outlook.open_days == reserves.open_days(reserved, area, today)
      }
    }
  }

  // The herd is never sent to a cell that's reserved, under any area's name, during its stay.
  claim if succeeds and result.advice.suggestion is some(Suggestion { area, days }) {
    area < result.areas.size and any reserves.parse(_, known) returned reserved {
      identical(known, result.areas) and every reserve in reserved {
        every day in 0..days {
          if reserve.closes(reserve.area, today, day) {
            reserve.area < known.size and known[area].is_apart_from(known[reserve.area])
          }
        }
      }
    }
  }

  // There's a plan just when one is asked for, and its rows have each of its days exactly once.
  claim if succeeds {
    if options.until is some(until) {
      result.plan is some(plan)
        and plan.schedule.size == days_between(today, until) + 1
        and moves.are_spells_of(plan.spells, plan.schedule)
    } else {
      result.plan is none
    }
  }

  // A plan takes no more than an area's Days, and nothing from one that's unknown.
  claim if succeeds and result.plan is some(plan) {
    every area, outlook in result.advice.outlooks {
      rota.days_in(plan.schedule, area) <= (outlook.estimate?.days else 0)
    }
  }

  // A plan never puts the herd on a cell that's reserved that day, under any area's name.
  claim if succeeds and result.plan is some(plan) {
    any reserves.parse(_, known) returned reserved {
      identical(known, result.areas) and every day in 0..plan.schedule.size {
        if plan.schedule[day] is some(area) {
          area < known.size and every reserve in reserved {
            if reserve.closes(reserve.area, today, day) {
              reserve.area < known.size and known[area].is_apart_from(known[reserve.area])
            }
          }
        }
      }
    }
  }

  // No other plan that the grass and the reserves allow is short for less time, or later. The share
  // of the herd that's given is the greatest that needn't be short at all.
  claim if succeeds and result.plan is some(plan) {
    any reserves.parse(_, _) returned reserved {
      tallies = result.findings.map(each => each.tally)
      season = Season { tallies, reserved, today, terms: result.terms }
      season.is_fed_best_by(plan.schedule)
        and (plan.shortage is not none) == plan.schedule.has(none)
        and if plan.shortage is some(short) {
          season.feeds_up_to(short.fed_share, plan.schedule.size)
        }
    }
  }

  survey = Survey.read(options.folder.path(), today, options.at)
  fit = survey.fit(options.mask(), options.max_grass_age)
  frame = Frame.around(survey.areas)
  findings = survey.sweep(options.mask(), fit.calibration.line, frame, options.max_age)

  (terms, start) = (options.terms(survey.archive.grid.cell_size), survey.start)
  tallies = findings.map(each => each.tally)
  season = Season { tallies, reserved: survey.reserved, today, terms }
  advised = advice.advise(season, start)
  plan = options.until.map(until => moves.plan(season, until, start))
  Report { today, terms, areas: survey.areas, findings, frame, start, advice: advised, plan, fit }
}

// A reserve begins at the committee's midnight, and not at UTC's.
fn local_date() -> Date { zone.local(system.time_zone()).to_local(Clock.now()).date }

// Prints the message on standard error, with any control characters escaped, and returns the code.
fn report_error(exit_code: u8, message: Str) -> u8 {
  io.report(exit_code, "grazing-days: {system.unquoted_line(message)}")
}

// Prints the text on standard output, and returns the exit code.
fn print_output(text: Str) -> u8 {
  io.with_stdout(print => print(text)) catch e {
    return report_error(3, "the output is incomplete: {e}")
  }

  0
}

fn main() -> u8 {
  // Any other way of printing would lose its output with the wrong exit code.
  claim never uses Console except [print_output, cli.read, cli.report]
  claim never uses Stdout except [print_output, cli.read, cli.report]
  claim before cli.read<Options>(_, _, _, _, prints_help) { not prints_help }
  claim before cli.report(e) { e.reason is not :help }

  options = cli.read<Options>("grazing-days", prints_help: false) catch e {
    if e.reason is not :help { return cli.report(e) }
    return print_output(e.help.map(line => "{line}\n").join(""))
  }

  today = options.on else (local_date() catch e { return report_error(2, "{e}; pass --on") })
  if options.until is some(until) and not moves.can_plan(today, until) {
    return report_error(2, "--until has to be from {today} to {moves.max_days_ahead} days later")
  }

  prepared = prepare_report(options, today) catch failure {
    return match failure {
      Mistake(e) => report_error(1, e.message)
      NoSuchArea(e) => report_error(2, "--at: no area is called {e.name}")
      io.Error(e) => report_error(2, "{e.unquoted()}")
    }
  }

  print_output(prepared.text())
}
