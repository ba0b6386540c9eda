// Which of grass.csv's measurements are used, and what the report says of them.
import server/scenarios { CommandResult, read_file, remove_file, write_file }
import ../cell { KgPerHectare }
import ../fixtures { scene_files }
import ./surveys {
  plains_report, refused, row_of, run, this_season, with_plains, with_survey, write_measurements,
  write_plains_scene, write_scene,
}

fn add_measurements(rows: Str) {
  so_far = read_file("survey/grass.csv") else panic("the survey has one")
  write_file("survey/grass.csv", "{so_far}\n{rows}")
}

const past_season = """
  2024-01-02,180500.0,9789500.0,1200
  2024-01-02,181500.0,9789500.0,2100
  2024-01-02,183500.0,9789500.0,3600
  """

test "a past season's grass doesn't add to today's days" with scenarios {
  with_survey(() => {
    write_scene("2024-01-05", "1C66CC 1166C5")
    add_measurements("2024-01-04,50,9950,1500\n2024-01-04,250,9950,9000\n2024-01-04,550,9850,7500")
    expect row_of("Plain", "--on 2027-01-07") == "Plain 4 4 0 12 750 24 24 yes"
  })
}

test "a past season is left out, and needs no grids, unless the limit takes it in" with scenarios {
  stdout = """
    Grazing days from 2027-01-07 for 600 cattle

    Areas   Grass (north is up)
    AABB    :+##
    kg/ha:  . under 300   : 300 up   + 600 up   # 900 up   ~ hidden

       Area        Cells  Clear  Hidden  Age  kg/ha  Days  Seen  Open
    A  West Plain      4      4       0    4    551    29    29  yes
    B  East Ridge      4      4       0    4  1,004    53    53  yes

    Suggested: East Ridge, for about 53 days.

    Days takes hidden ground to be like the rest. Seen counts clear ground alone.
    An area that's under 60% clear is unknown. A cell is 1000 m across.
    Age is how many days old an area's oldest reading is.
    The herd eats 3750 kg a day, and takes 50% of the grass.
    Greenness fits 3 grass measurements to about 6 kg/ha.
    3 measurements over 90 days old are left out.

    """
  with_plains(2, [], () => {
    write_plains_scene("2024-01-03")
    add_measurements(past_season)
    expect plains_report() == CommandResult { stdout }

    both = plains_report("--max-grass-age 1101").stdout
    expect both.contains("Suggested: East Ridge, for about 107 days.")
    expect both.ends_with("Greenness fits 6 grass measurements to about 767 kg/ha.\n")

    for band in ["red", "infrared"] { remove_file("survey/scenes/2024-01-03-{band}.bil") }
    add_measurements("2024-01-02,180500.0,9784500.0,900")
    expect plains_report()
      == CommandResult { stdout: stdout.replace("3 measurements over", "4 measurements over") }
  })
}

test "a measurement of 90 days counts, and one of 91 doesn't" with scenarios {
  others = """
    2026-10-09,182500.0,9789500.0,1000
    2026-10-08,183500.0,9789500.0,5000
    2027-01-02,180500.0,9784500.0,900
    """
  ending = """
    Greenness fits 4 grass measurements to about 16 kg/ha.
    1 measurement over 90 days old is left out.
    Line 7 of grass.csv is left out, as it's off the grid.

    """
  with_plains(2, [], () => {
    write_plains_scene("2026-10-07")
    add_measurements(others)
    printed = plains_report().stdout
    expect printed.contains("Suggested: East Ridge, for about 54 days.")
    expect printed.ends_with(ending)
  })
}

test "if no line fits, the error counts the measurements that are too old" with scenarios {
  too_few = this_season.lines()[1..].join("\n")
  reason = "are needed, not 2; 3 measurements over 90 days old are left out"
  with_plains(2, [], () => {
    write_plains_scene("2024-01-03")
    write_measurements("{too_few}\n{past_season}")
    expect plains_report() == refused(1, "grass.csv: 3 measurements on clear ground {reason}")
  })
}

test "a measurement that's too old still has to be well formed" with scenarios {
  with_survey(() => {
    add_measurements(each("2024-01-04,50,9950,50001", "2024-01-04,1e20,9950,1", "2024-01-04,50"))
    outcome = run("--on 2027-01-07")
    expect outcome.exit_code == 1 and outcome.stderr.contains("line 6")
  })
}

type Days = Int where 0 <= it <= 1200
type Column = Int where 0 <= it <= 7

// `days_over` is how much older it is than the limit. Columns 6 and 7 are off the grid.
data Plot { days_over: i8, column: Column, weight: KgPerHectare, has_grids: Bool }

type Plots = List<Plot> where it.size <= 6

test "measurements that are too old are counted, and change nothing else" (
  limit: Days?,
  plots: Plots,
) with scenarios {
  max_age = limit else 90
  options = "--on 2027-01-07 {limit.map(days => "--max-grass-age {days}") else ""}"
  usable = [(0, 500), (2, 3000), (5, 2500)].map(((column, weight)) => Plot {
    days_over: 0,
    column,
    weight,
    has_grids: true,
  })

  with_survey(() => {
    // A blank row in place of each old one keeps the others' line numbers.
    var all = "", only_recent = ""
    for plot in plots + usable {
      age = max_age + plot.days_over
      day = fixtures.date("2027-01-07").plus_days(-age) else panic("that's near 2027")
      row = "{day},{100 * plot.column + 50},9950,{plot.weight}\n"
      all.add(row)
      only_recent.add(if age > max_age { ",,,\n" } else { row })

      is_unneeded = age > max(max_age + 10, 30)
      for (name, bytes) in scene_files("{day}", "1266C5 1166C5") {
        if name.ends_with(".hdr") or plot.has_grids or not is_unneeded {
          write_file("survey/scenes/{name}", bytes)
        }
      }
    }

    write_measurements(only_recent)
    without = run(options)
    write_measurements(all)
    expect not (without.stdout + without.stderr).contains(" old is left out")
    expect not (without.stdout + without.stderr).contains(" old are left out")
    expect without.exit_code <= 1
    expect run(options) == with_count(without, plots.count(plot => plot.days_over > 0), max_age)
  })
}

// Adds the count of old measurements to a report or an error, before any lines that it names.
fn with_count(outcome: CommandResult, count: Int, max_age: Int) -> CommandResult {
  if count == 0 { return outcome }

  (noun, verb) = if count == 1 { ("measurement", "is") } else { ("measurements", "are") }
  words = "{count} {noun} over {max_age.with_noun("day")} old {verb} left out"
  var (stdout, stderr) = (outcome.stdout, outcome.stderr)
  if outcome.exit_code == 0 {
    stdout.insert(stdout.find_bytes("Line ") else stdout.size, "{words}.\n")
  } else {
    stderr.insert(stderr.find_bytes("; line ") else (stderr.size - 1), "; {words}")
  }

  CommandResult { ..outcome, stdout, stderr }
}

// Eight measurements on the plains, of which the third has this weight.
fn write_eight_plots(before_third: Str, third: Int) {
  rows = """
    2027-01-02,180500.0,9789500.0,400
    2027-01-02,181500.0,9789500.0,700{before_third}
    2027-01-02,182500.0,9789500.0,{third}
    2027-01-02,183500.0,9789500.0,1200
    2027-01-02,180500.0,9788500.0,380
    2027-01-02,181500.0,9788500.0,650
    2027-01-02,182500.0,9788500.0,950
    2027-01-02,185500.0,9789500.0,1250
    """
  write_measurements(rows)
}

test "a weight that's far from the fit is named, and still used" with scenarios {
  unused = "\n2026-03-01,180500.0,9789500.0,30000\n2027-01-02,170500.0,9789500.0,20000"
  ending = """
    Greenness fits 8 grass measurements to about 1712 kg/ha.
    Check line 6 of grass.csv, as it's far from the fit.
    1 measurement over 90 days old is left out.
    Line 5 of grass.csv is left out, as it's off the grid.

    """
  with_plains(4, [], () => {
    write_eight_plots(unused, third: 9000)
    outcome = plains_report()
    expect outcome.exit_code == 0 and outcome.stdout.ends_with(ending)
    expect outcome.stdout.contains("Suggested: East Ridge, for about 123 days.")
  })
}

test "a weight isn't named until it's missed by over twice the mean" with scenarios {
  with_plains(4, [], () => {
    write_eight_plots("", third: 3642)
    expect plains_report().stdout.ends_with("fits 8 grass measurements to about 573 kg/ha.\n")

    write_eight_plots("", third: 3643)
    expect plains_report().stdout
      .ends_with("Check line 4 of grass.csv, as it's far from the fit.\n")
  })
}
