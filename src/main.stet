// grazing-days FOLDER --cattle N
//
// Reads a survey's folder, and prints the report. It exits with 1 for a mistake in the survey's
// files, with 2 for a wrong option or a file that can't be read, and with 3 if output was lost.
part promises

import cli
import io
import system
import time { Date, days_between }
import unicode
import zone
import ./advice { Suggestion }
import ./areas { Area }
import ./cell { Mask, Reflectance }
import ./feeding { Head, Herd, Percent, Terms }
import ./frame { Frame }
import ./grass
import ./grid { CellSize }
import ./ground { Ground }
import ./mistake { Mistake }
import ./moves { Plan }
import ./outline
import ./report { Report }
import ./reserves { Reserve }
import ./rota
import ./scenes { Archive }
import ./season { Season }
import ./survey { NoSuchArea, Survey }

// Estimates how many days each area could feed a herd, from satellite readings. FOLDER holds
// scenes/, areas.geojson, reserves.csv and grass.csv.
data Options {
  folder: cli.File,
  cattle: Head = 0,                     // cattle in the herd
  sheep: Head = 0,                      // sheep in the herd
  goats: Head = 0,                      // goats in the herd
  on: Date?,                            // the first day of grazing, if it isn't today
  until: Date?,                         // plan the herd's moves up to this day
  at: Text?,                            // the herd is in this area, and stays while it can
  eaten: Percent = 50,                  // how much of the grass the herd may take
  min_clear: Percent = 60,              // an area with less clear ground is unknown
  max_age: Size = 30,                   // older scenes aren't used
  max_grass_age: Size = 90,             // older grass measurements aren't used
  cloud_red: Reflectance = 3000,        // a cell with more red is cloud
  shadow_infrared: Reflectance = 1200,  // a cell with less infrared is shadow
} where cattle + sheep + goats > 0, "give the herd with --cattle, --sheep or --goats"

Options is cli.Cli {
  folder as "FOLDER"
  on as "--on DATE"
  until as "--until DATE"
  at as "--at AREA"
  eaten as "--eaten PERCENT"
  min_clear as "--min-clear PERCENT"
  max_age as "--max-age DAYS"
  max_grass_age as "--max-grass-age DAYS"
}

fn Options.mask(self) -> Mask {
  Mask { cloud_red: @cloud_red, shadow_infrared: @shadow_infrared }
}

fn Options.terms(self, cell_size: CellSize) -> Terms {
  herd = Herd { cattle: @cattle, sheep: @sheep, goats: @goats }
  Terms { herd, eaten: @eaten, min_clear: @min_clear, cell_size }
}

// No time or memory goes into the cells of a ring that has a corner far off the grid.
claim before outline.enclosed(rings, grid) {
  every ring in rings {
    every corner in ring { grid.is_near(corner) }
  }
}

fn prepare_report(options: Options, today: Date) -> Report {
  // promises.stet spells these out.
  claim every ground: Ground {
    if succeeds and was_swept(ground, result, options, today) { has_findings_of(ground, result) }
  }

  claim if succeeds { counts_each_measurement(result, options, today) }
  claim if succeeds { has_terms_from(options, result) }
  claim if succeeds { estimates_each_area(result) }
  claim if succeeds { adds_up_each_area(result, options) }
  claim if succeeds { starts_where_asked(result, options) }
  claim if succeeds { suggests_the_best_stay(result) }
  claim if succeeds { says_how_long_areas_are_open(result, today) }
  claim if succeeds { keeps_off_reserved_cells(result, today) }
  claim if succeeds { plans_each_day_once(result, options, today) }
  claim if succeeds and result.plan is some(plan) { keeps_to_the_days(plan, result) }
  claim if succeeds and result.plan is some(plan) { feeds_all_it_can(plan, result, today) }

  survey = Survey.read(options.folder.path(), today, options.at)
  fit = survey.fit(options.mask(), options.max_grass_age)
  frame = Frame.around(survey.areas)
  findings = survey.sweep(options.mask(), fit.calibration.line, frame, options.max_age)

  (terms, start) = (options.terms(survey.archive.grid.cell_size), survey.start)
  tallies = findings.map(each => each.tally)
  season = Season { tallies, reserved: survey.reserved, today, terms }
  advised = advice.advise(season, start)
  plan = options.until.map(until => moves.plan(season, until, start))
  Report { today, terms, areas: survey.areas, findings, frame, start, advice: advised, plan, fit }
}

// A reserve begins at the committee's midnight, and not at UTC's.
fn local_date() -> Date { zone.local(system.time_zone()).to_local(Clock.now()).date }

// Prints the message on standard error, with any control characters escaped, and returns the code.
fn report_error(exit_code: u8, message: Str) -> u8 {
  io.report(exit_code, "grazing-days: {system.unquoted_line(message)}")
}

// Prints the text on standard output, and returns the exit code.
fn print_output(text: Str) -> u8 {
  io.with_stdout(print => print(text)) catch e {
    return report_error(3, "the output is incomplete: {e}")
  }

  0
}

fn main() -> u8 {
  // Any other way of printing would lose its output with the wrong exit code.
  claim never uses Console except [print_output, cli.read, cli.report]
  claim never uses Stdout except [print_output, cli.read, cli.report]
  claim before cli.read<Options>(_, _, _, _, prints_help) { not prints_help }
  claim before cli.report(e) { e.reason is not :help }

  options = cli.read<Options>("grazing-days", prints_help: false) catch e {
    if e.reason is not :help { return cli.report(e) }
    return print_output(e.help.map(line => "{line}\n").join(""))
  }

  today = options.on else (local_date() catch e { return report_error(2, "{e}; pass --on") })
  if options.until is some(until) and not moves.can_plan(today, until) {
    return report_error(2, "--until has to be from {today} to {moves.max_days_ahead} days later")
  }

  prepared = prepare_report(options, today) catch failure {
    return match failure {
      Mistake(e) => report_error(1, e.message)
      NoSuchArea(e) => report_error(2, "--at: no area is called {e.name}")
      io.Error(e) => report_error(2, "{e.unquoted()}")
    }
  }

  print_output(prepared.text())
}
