// These tests run the real main on a simulated machine.
import json
import sim
import tasks
import server/scenarios {
  CommandResult, read_file, remove_file, run_command, start_command, write_file,
}
import ./cell { KgPerHectare }
import ./end_to_end/surveys {
  plain, plains_report, refused, row_of, run, this_season, with_plains, with_survey, write_areas,
  write_measurements, write_plains_scene, write_reserves, write_scene,
}
import ./fixtures { box, placed_at, polygon, scene_files }

// Runs the test's steps on a machine that has no survey yet.
pub fn play(steps: fn()) { scenarios.run(main, autostart: false, steps) }

test "the whole report" with scenarios {
  stdout = """
    Grazing days from 2027-01-07 for 10 cattle

    Areas    Grass (north is up)
    AABBCC   .:##~~
    kg/ha:  . under 750   : 750 up   + 1,500 up   # 2,250 up   ~ hidden

       Area    Cells  Clear  Hidden  Age  kg/ha     Days  Seen  Open
    A  Plain       4      4       0   12    750       24    24  yes
    B  Calves      4      4       0    2  3,000       96    96  reserved
    C  Hill        4      1       3    2      -  unknown     -  yes

    Suggested: Plain, for about 24 days.

    Days takes hidden ground to be like the rest. Seen counts clear ground alone.
    An area that's under 60% clear is unknown. A cell is 100 m across.
    Age is how many days old an area's oldest reading is.
    The herd eats 62.5 kg a day, and takes 50% of the grass.
    Greenness fits 3 grass measurements to about 0 kg/ha.
    Line 4 of grass.csv is left out, as it has no clear reading within 10 days.

    """
  with_survey(() => { expect run("--on 2027-01-07") == CommandResult { stdout } })
}

test "the options change the estimates" with scenarios {
  with_survey(() => {
    expect row_of("Plain", "--on 2027-01-07 --eaten 25") == "Plain 4 4 0 12 750 12 12 yes"
    expect row_of("Plain", "--on 2027-01-07 --sheep 50") == "Plain 4 4 0 12 750 15 15 yes"
    expect row_of("Plain", "--on 2027-01-07 --goats 50") == "Plain 4 4 0 12 750 15 15 yes"
    expect row_of("Plain", "--on 2027-01-07 --max-age 11") == "Plain 4 3 1 2 500 16 12 yes"
    expect row_of("Hill", "--on 2027-01-07 --min-clear 25") == "Hill 4 1 3 2 2,500 80 20 yes"
    expect row_of("Hill", "--on 2027-01-07 --cloud-red 6000").starts_with("Hill 4 4 0 2 ")
    expect row_of("Hill", "--on 2027-01-07 --shadow-infrared 800").starts_with("Hill 4 3 1 12 ")
  })
}

test "the suggestion follows the reserves and the scenes' age" with scenarios {
  with_survey(() => {
    expect run("--on 2027-01-31").stdout.contains("Suggested: Plain, for about 16 days.")
    expect run("--on 2027-02-01").stdout.contains("Suggested: Calves, for about 96 days.")
    expect run("--on 2027-02-05").stdout.contains("No suggestion")
    expect row_of("Calves", "--on 2027-02-05") == "Calves 4 0 4 - - unknown - yes"

    write_reserves(["Calves,2027-02-16,"])
    expect row_of("Calves", "--on 2027-01-07").ends_with("96 96 to 2027-02-15")
    expect run("--on 2027-01-07").stdout
      .contains("Suggested: Calves, for about 40 days, until its reserve begins.")
  })
}

test "a suggestion tells of a reserve that begins just after the grass runs out" with scenarios {
  with_survey(() => {
    write_reserves(["Calves,2027-04-14,"])
    expect run("--on 2027-01-07").stdout
      .contains("Suggested: Calves, for about 96 days. Its reserve begins on 2027-04-14.\n")
  })
}

test "a reserved area is only suggested before its reserve, and with a warning" (
  days_ahead: i8,
  length: u8,
) with scenarios {
  from = fixtures.date("2027-01-07").plus_days(days_ahead) else panic("that's near 2027")
  to = from.plus_days(length) else panic("that's near 2027")
  with_survey(() => {
    write_reserves(["Plain,2020-01-01,", "Calves,{from},{to}"])
    lines = run("--on 2027-01-07").stdout.lines()
    suggestion = lines.first_where(line => line.starts_with("Suggested: ")) else ""
    if days_ahead > 0 {
      expect suggestion.starts_with("Suggested: Calves, for about {min(days_ahead, 96)} day")
      expect suggestion.contains("reserve begins")
    } else if Int(days_ahead) + length >= 0 {
      expect lines.any(line => line.starts_with("No suggestion"))
    } else {
      expect suggestion == "Suggested: Calves, for about 96 days."
    }
  })
}

fn add_measurements(rows: Str) {
  so_far = read_file("survey/grass.csv") else panic("the survey has one")
  write_file("survey/grass.csv", "{so_far}\n{rows}")
}

test "a past season's grass doesn't add to today's days" with scenarios {
  with_survey(() => {
    write_scene("2024-01-05", "1C66CC 1166C5")
    add_measurements("2024-01-04,50,9950,1500\n2024-01-04,250,9950,9000\n2024-01-04,550,9850,7500")
    expect row_of("Plain", "--on 2027-01-07") == "Plain 4 4 0 12 750 24 24 yes"
  })
}

type Days = Int where 0 <= it <= 1200
type Column = Int where 0 <= it <= 7

// `days_over` is how much older it is than the limit. Columns 6 and 7 are off the grid.
data Plot { days_over: i8, column: Column, weight: KgPerHectare, has_grids: Bool }
type Plots = List<Plot> where it.size <= 6

test "measurements that are too old are counted, and change nothing else" (
  limit: Days?,
  plots: Plots,
) with scenarios {
  max_age = limit else 90
  options = "--on 2027-01-07 {limit.map(days => "--max-grass-age {days}") else ""}"
  usable = [(0, 500), (2, 3000), (5, 2500)].map(((column, weight)) => Plot {
    days_over: 0,
    column,
    weight,
    has_grids: true,
  })

  with_survey(() => {
    // A blank row in place of each old one keeps the others' line numbers.
    var all = "", only_recent = ""
    for plot in plots + usable {
      age = max_age + plot.days_over
      day = fixtures.date("2027-01-07").plus_days(-age) else panic("that's near 2027")
      row = "{day},{100 * plot.column + 50},9950,{plot.weight}\n"
      all.add(row)
      only_recent.add(if age > max_age { ",,,\n" } else { row })

      is_unneeded = age > max(max_age + 10, 30)
      for (name, bytes) in scene_files("{day}", "1266C5 1166C5") {
        if name.ends_with(".hdr") or plot.has_grids or not is_unneeded {
          write_file("survey/scenes/{name}", bytes)
        }
      }
    }

    write_measurements(only_recent)
    without = run(options)
    write_measurements(all)
    expect not (without.stdout + without.stderr).contains(" old is left out")
    expect not (without.stdout + without.stderr).contains(" old are left out")
    expect without.exit_code <= 1
    expect run(options) == with_count(without, plots.count(plot => plot.days_over > 0), max_age)
  })
}

// Adds the count of old measurements to a report or an error, before any lines that it names.
fn with_count(outcome: CommandResult, count: Int, max_age: Int) -> CommandResult {
  if count == 0 { return outcome }

  (noun, verb) = if count == 1 { ("measurement", "is") } else { ("measurements", "are") }
  words = "{count} {noun} over {max_age.with_noun("day")} old {verb} left out"
  var (stdout, stderr) = (outcome.stdout, outcome.stderr)
  if outcome.exit_code == 0 {
    stdout.insert(stdout.find_bytes("Line ") else stdout.size, "{words}.\n")
  } else {
    stderr.insert(stderr.find_bytes("; line ") else (stderr.size - 1), "; {words}")
  }

  CommandResult { ..outcome, stdout, stderr }
}

test "a measurement that's too old still has to be well formed" with scenarios {
  with_survey(() => {
    add_measurements(each("2024-01-04,50,9950,50001", "2024-01-04,1e20,9950,1", "2024-01-04,50"))
    outcome = run("--on 2027-01-07")
    expect outcome.exit_code == 1 and outcome.stderr.contains("line 6")
  })
}

test "mistakes name their file, and exit with 1" with scenarios {
  with_survey(() => {
    write_measurements("2027-01-04,36.1,-2.5,500")
    reason = "are needed, not 0; line 2 is left out, as it's off the grid"
    expect run("--on 2027-01-07")
      == refused(1, "grass.csv: 3 measurements on clear ground {reason}")

    write_reserves(["Calfs,2027-01-01,"])
    expect run("--on 2027-01-07") == refused(1, "reserves.csv: line 2: no area is called Calfs")

    write_areas([])
    expect run("--on 2027-01-07") == refused(1, "areas.geojson: there are no areas")
  })
}

test "a missing file or a wrong option exits with 2" with scenarios {
  with_survey(() => {
    expect run_command("other --goats 1")
      == refused(2, "other/areas.geojson: no such file or folder")
    expect run_command("survey").stderr.contains("give the herd")
    expect run(each("--eaten 0", "--min-clear 101", "--on 2027-02-30", "--goats -1")).exit_code == 2
    expect run("--max-grass-age -1").exit_code == 2
    expect run_command("--help").stdout.contains("usage")
  })
}

test "a reader that goes away ends the tool with 141" with scenarios {
  with_survey(() => {
    process = start_command(each("survey --cattle 10 --on 2027-01-07", "--help"))
    process.close_output()
    expect process.wait_for_exit(1m) == 141
  })
}

test "with no date, the report is for today" with scenarios {
  with_survey(() => {
    _ = tasks.sleep(fixtures.date("2027-04-09").start_of_day() + 12h - Clock.now())
    expect run("--max-grass-age 95").stdout.starts_with("Grazing days from 2027-04-09 ")
  })
}

// One area, which goes `reach` metres each way from the middle of nine cells. All but
// two of those have the heaviest grass that can be measured.
fn write_square_survey(cell_size: Int, reach: Int) {
  write_scene("2027-01-05", "147 777 777", placed_at("{-cell_size}", "{cell_size}", "{cell_size}"))
  weights = [(-1, 49_000), (0, 49_500), (1, 50_000)]
  rows = weights.map(((column, kg)) => "2027-01-05,{column * cell_size},{cell_size},{kg}\n")
  write_measurements(rows.join(""))
  write_reserves([])
  write_areas([polygon("All", box(-reach, -reach, reach, reach))])
}

test "an area that's larger than the Earth is a mistake, and no crash" with scenarios {
  play(() => {
    write_square_survey(39_000_000, 40_000_000)
    expect run_command("survey --on 2027-01-07 --goats 1 --eaten 100")
      == refused(1, "areas.geojson: All is larger than the Earth; is it in the grids' metres?")
  })
}

type CellMetres = Int where 1 <= it <= 40_000_000
type Reach = Int where 1 <= it <= 20

test "any area that's near the grid and fits on the Earth gets a report, and no other does" (
  cell_size: CellMetres,
  cells: Reach,
  goats: Head,
  eaten: Percent,
) with scenarios {
  drawn = min(cells * cell_size, 40_000_000)
  furthest = 3 * cell_size / 2 + 500_000
  play(() => {
    for reach in [drawn, min(drawn, furthest)] {
      write_square_survey(cell_size, reach)
      side = (reach / cell_size + reach.ceil_div(cell_size)) * cell_size
      options = "--on 2027-01-07 --goats {max(goats, 1)} --eaten {eaten} --min-clear 1"
      expect run_command("survey {options}").exit_code
        == u8(reach > furthest or side * side > 510_000_000_000_000)
    }
  })
}

const past_season = """
  2024-01-02,180500.0,9789500.0,1200
  2024-01-02,181500.0,9789500.0,2100
  2024-01-02,183500.0,9789500.0,3600
  """

test "a past season is left out, and needs no grids, unless the limit takes it in" with scenarios {
  stdout = """
    Grazing days from 2027-01-07 for 600 cattle

    Areas   Grass (north is up)
    AABB    :+##
    kg/ha:  . under 300   : 300 up   + 600 up   # 900 up   ~ hidden

       Area        Cells  Clear  Hidden  Age  kg/ha  Days  Seen  Open
    A  West Plain      4      4       0    4    551    29    29  yes
    B  East Ridge      4      4       0    4  1,004    53    53  yes

    Suggested: East Ridge, for about 53 days.

    Days takes hidden ground to be like the rest. Seen counts clear ground alone.
    An area that's under 60% clear is unknown. A cell is 1000 m across.
    Age is how many days old an area's oldest reading is.
    The herd eats 3750 kg a day, and takes 50% of the grass.
    Greenness fits 3 grass measurements to about 6 kg/ha.
    3 measurements over 90 days old are left out.

    """
  with_plains(2, [], () => {
    write_plains_scene("2024-01-03")
    add_measurements(past_season)
    expect plains_report() == CommandResult { stdout }

    both = plains_report("--max-grass-age 1101").stdout
    expect both.contains("Suggested: East Ridge, for about 107 days.")
    expect both.ends_with("Greenness fits 6 grass measurements to about 767 kg/ha.\n")

    for band in ["red", "infrared"] { remove_file("survey/scenes/2024-01-03-{band}.bil") }
    add_measurements("2024-01-02,180500.0,9784500.0,900")
    expect plains_report()
      == CommandResult { stdout: stdout.replace("3 measurements over", "4 measurements over") }
  })
}

test "a measurement of 90 days counts, and one of 91 doesn't" with scenarios {
  others = """
    2026-10-09,182500.0,9789500.0,1000
    2026-10-08,183500.0,9789500.0,5000
    2027-01-02,180500.0,9784500.0,900
    """
  ending = """
    Greenness fits 4 grass measurements to about 16 kg/ha.
    1 measurement over 90 days old is left out.
    Line 7 of grass.csv is left out, as it's off the grid.

    """
  with_plains(2, [], () => {
    write_plains_scene("2026-10-07")
    add_measurements(others)
    printed = plains_report().stdout
    expect printed.contains("Suggested: East Ridge, for about 54 days.")
    expect printed.ends_with(ending)
  })
}

test "if no line fits, the error counts the measurements that are too old" with scenarios {
  too_few = this_season.lines()[1..].join("\n")
  reason = "are needed, not 2; 3 measurements over 90 days old are left out"
  with_plains(2, [], () => {
    write_plains_scene("2024-01-03")
    write_measurements("{too_few}\n{past_season}")
    expect plains_report() == refused(1, "grass.csv: 3 measurements on clear ground {reason}")
  })
}

test "a mistyped corner is refused" with scenarios {
  mistyped = "[[180000, 9790000], [182000, 9790000], [182000, 9788000], [180000, 978800]]"
  problem = "has a corner that's over 500 km off the grid, at east 180000, north 978800"
  with_plains(2, [], () => {
    write_areas([polygon("West Plain", mistyped), plain(1)])
    expect plains_report()
      == refused(1, "areas.geojson: West Plain {problem}; is it in the grids' metres?")
  })
}

test "ground that's up to 500 km off the grid is hidden, and a metre more is refused"
    with scenarios {
  with_plains(2, [], () => {
    write_plains_scene("2027-01-03", "wxyz wxyy")  // The grid ends at east 184,000.
    write_areas([plain(0), polygon("East Ridge", box(182_000, 9_788_000, 684_000, 9_790_000))])
    printed = plains_report().stdout
    expect printed.contains("B  East Ridge  1,004      4   1,000    4      -  unknown     -  yes\n")
    expect printed.contains("Suggested: West Plain, for about 29 days.")

    write_areas([plain(0), polygon("East Ridge", box(182_000, 9_788_000, 684_001, 9_790_000))])
    outcome = plains_report()
    expect outcome.exit_code == 1 and outcome.stderr.contains("off the grid, at east 684001, ")
  })
}

test "the herd's area is named as in the table, with nothing that's unsafe to print"
    with scenarios {
  with_plains(1, [], () => {
    write_areas([plain(0, name: `Ol\u001bé\u200e 2`)])
    printed = plains_report("--at 'OL\u{1b}É\u{200e} 2'").stdout
    expect printed.contains("\nA  Ol\u{fffd}é 2  ")
    expect printed.contains("\nThe herd can stay in Ol\u{fffd}é 2.\n")
  })
}

test "a name that no area has is a wrong option" with scenarios {
  with_plains(4, [each("", "Nowhere,2027-01-01,")], () => {
    for name in ["Saltlick", "West", ""] {
      expect plains_report("--at '{name}'") == refused(2, "--at: no area is called {name}")
    }

    expect run_command("--help").stdout.contains("--at AREA")
  })
}

test "a reserve that has no heading, or is joined to the heading, is a mistake" with scenarios {
  unheaded = """
    area,from,to,,
    Dry Wells,2026-01-01,2026-06-30,,
    River Flats,2026-01-01,2026-06-30,2027-01-01,2027-06-30
    """
  joined = "area,from,to,noteRiver Flats,2027-01-01,2027-06-30\n"
  with_plains(4, [], () => {
    write_file("survey/reserves.csv", unheaded)
    expect plains_report()
      == refused(1, "reserves.csv: line 3: column 4 isn't blank, but has no heading")

    write_file("survey/reserves.csv", joined)
    expect plains_report() == refused(
      1,
      "reserves.csv: line 1: the heading 2027-01-01 is a date; is a row joined to it?",
    )
  })
}

test "other columns that have a heading, and blank ones, are passed over" with scenarios {
  text = "area,from,to,agreed,,\nRiver Flats,2027-01-01,2027-06-30,2026-10-15, ,\n"
  with_plains(4, ["River Flats,2027-01-01,2027-06-30"], () => {
    usual = plains_report()
    expect usual.stdout.contains("  reserved\n")
    write_file("survey/reserves.csv", text)
    expect plains_report() == usual
  })
}

test "a direction mark in a name doesn't garble the suggestion" with scenarios {
  with_plains(2, [], () => {
    usual = plains_report()
    expect usual.stdout.contains("Suggested: East Ridge, for about 53 days.")
    write_areas([plain(0), plain(1, name: `East\u200f Ridge`)])
    expect plains_report() == usual
  })
}

const odd_chars = [
  '\u{200e}', '\u{200f}', '\u{61c}', '\u{202e}', '\u{2066}', '\u{2028}', '\n', '草',
]

type Name = List<Char?> where it.size <= 4

test "a name is as the table has it, throughout the report" (drawn: Name) with scenarios {
  name = "<{drawn.map(char => "{char else sim.one_of(odd_chars)}").join("")}>"
  with_plains(1, [], () => {
    written = read_file("survey/areas.geojson") else panic("the survey has one")
    write_file("survey/areas.geojson", written.replace(`"West Plain"`, json.quote(name)))

    // A command line can't hold every character.
    at = if name.has('\'') or name.has('\u{0}') { "" } else { "--at '{name}'" }
    for options in [at, "{at} --until 2027-01-16"] {
      lines = plains_report(options).stdout.lines().filter(line => line.has('<'))
      names = lines.map(line => line[(line.find('<') else 0)..=(line.find_last('>') else 0)])
      expect names.size == if at == "" { 2 } else { 3 }
      expect names.all(shown => shown == names[0])
    }
  })
}

// Eight measurements on the plains, of which the third has this weight.
fn write_eight_plots(before_third: Str, third: Int) {
  rows = """
    2027-01-02,180500.0,9789500.0,400
    2027-01-02,181500.0,9789500.0,700{before_third}
    2027-01-02,182500.0,9789500.0,{third}
    2027-01-02,183500.0,9789500.0,1200
    2027-01-02,180500.0,9788500.0,380
    2027-01-02,181500.0,9788500.0,650
    2027-01-02,182500.0,9788500.0,950
    2027-01-02,185500.0,9789500.0,1250
    """
  write_measurements(rows)
}

test "a weight that's far from the fit is named, and still used" with scenarios {
  unused = "\n2026-03-01,180500.0,9789500.0,30000\n2027-01-02,170500.0,9789500.0,20000"
  ending = """
    Greenness fits 8 grass measurements to about 1712 kg/ha.
    Check line 6 of grass.csv, as it's far from the fit.
    1 measurement over 90 days old is left out.
    Line 5 of grass.csv is left out, as it's off the grid.

    """
  with_plains(4, [], () => {
    write_eight_plots(unused, third: 9000)
    outcome = plains_report()
    expect outcome.exit_code == 0 and outcome.stdout.ends_with(ending)
    expect outcome.stdout.contains("Suggested: East Ridge, for about 123 days.")
  })
}

test "a weight isn't named until it's missed by over twice the mean" with scenarios {
  with_plains(4, [], () => {
    write_eight_plots("", third: 3642)
    expect plains_report().stdout.ends_with("fits 8 grass measurements to about 573 kg/ha.\n")

    write_eight_plots("", third: 3643)
    expect plains_report().stdout
      .ends_with("Check line 4 of grass.csv, as it's far from the fit.\n")
  })
}

test "a corner partway along a common border changes nothing" with scenarios {
  plots = """
    2027-01-02,180050.0,9786950.0,400
    2027-01-02,181050.0,9786950.0,700
    2027-01-02,182950.0,9786950.0,1200
    """
  (west, east, corner) = ("[180000, 9786000]", "[183000, 9787000]", "[181500.0012, 9786500.0004], ")
  play(() => {
    place = placed_at("180050.0", "9786950.0", "100.0")
    write_scene("2027-01-03", "wwwwwwwwxxxxxxxxyyyyyyyyzzzzzz ".repeat(10), place)
    write_reserves([])
    write_measurements(plots)
    reports = [("", ""), (corner, ""), ("", corner)].map(((in_north, in_south)) => {
      write_areas([
        polygon("North", "[{west}, {in_north}{east}, [180000, 9787000], {west}]"),
        polygon("South", "[{west}, [183000, 9786000], {east}, {in_south}{west}]"),
      ])
      plains_report()
    })

    expect reports[0].stdout.contains("A  North    145    145       0    4    617    11    11  yes")
    expect reports[0].stdout.contains("B  South    155    155       0    4    939    19    19  yes")
    expect reports[each(1, 2)] == reports[0]
  })
}

// One row of poor and rich cells in turn, with a plot in each of the first two and at these easts.
fn report_on_row(cell_size: Str, count: Size, plots: (Str, Str), area: (Str, Str)) -> Text {
  write_scene("2027-01-03", "wz".repeat(count / 2), placed_at("0", "0", cell_size))
  weights = [("0", 300), (cell_size, 1200), (plots.0, 300), (plots.1, 1200)]
  rows = weights.map(((east, kg)) => "2027-01-03,{east},0,{kg}\n")
  write_measurements(rows.join(""))
  ring = "[[{area.0}, -0.5], [{area.1}, -0.5], [{area.1}, 0.5], [{area.0}, 0.5]]"
  write_areas([polygon("East", ring)])
  write_reserves([])
  run_command("survey --on 2027-01-07 --goats 1").stdout
}

test "a wide grid's cells are where its header says, to the far side" with scenarios {
  exact_fit = "Greenness fits 4 grass measurements to about 0 kg/ha.\n"
  play(() => {
    short = report_on_row("1.00049", 1200, ("1150.5635", "1199.58751"), ("1100", "1199.8"))
    expect short.contains("A  East    100    100       0    4    750     5     5  yes\n")
    expect short.contains("A cell is 1 m across.") and short.ends_with(exact_fit)

    wide = report_on_row("9.99649", 10_980, ("104963.15", "109751.46"), ("109000", "109756"))
    expect wide.contains("A  East     76     76       0    4    750   379   379  yes\n")
    expect wide.contains("A cell is 9.996 m across.") and wide.ends_with(exact_fit)
  })
}
