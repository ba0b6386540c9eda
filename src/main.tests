// These tests run the real main on a simulated machine.
import json
import sim
import tasks
import server/scenarios {
  CommandResult, read_file, remove_file, run_command, start_command, write_file,
}
import ./cell { KgPerHectare }
import ./fixtures { box, collection, hectare_cells, placed_at, polygon, scene_files }

// Runs the test's steps on a machine that has no survey yet.
fn play(steps: fn()) { scenarios.run(main, autostart: false, steps) }

fn write_scene(day: Str, picture: Str, place: Str = hectare_cells) {
  for (name, bytes) in scene_files(day, picture, place) {
    write_file("survey/scenes/{name}", bytes)
  }
}

fn write_areas(features: [Text]) { write_file("survey/areas.geojson", collection(features)) }

fn write_reserves(rows: [Str]) {
  write_file("survey/reserves.csv", "area,from,to\n{rows.join("\n")}")
}

fn write_measurements(rows: Str) {
  write_file("survey/grass.csv", "date,east,north,kg_per_ha\n{rows}")
}

// There are three areas side by side, of four hectares each. The measurements make the digit d
// stand for 500 d kg/ha, and ten cattle eat 62.5 kg a day.
fn with_survey(steps: fn()) {
  measurements = """
    2027-01-04,50,9950,500
    2027-01-04,250,9950,3000
    2027-01-04,450,9950,2000
    2027-01-04,550,9850,2500
    """
  play(() => {
    write_scene("2027-01-05", "1C66CC 1166C5")
    write_scene("2026-12-26", "2326CS C246S3")
    write_areas([
      polygon("Plain", box(0, 9800, 200, 10_000)),
      polygon("Calves", box(200, 9800, 400, 10_000)),
      polygon("Hill", box(400, 9800, 600, 10_000)),
    ])
    write_reserves(["Calves,2027-01-01,2027-01-31"])
    write_measurements(measurements)
    steps()
  })
}

fn run(options: Str) -> CommandResult { run_command("survey --cattle 10 {options}") }

// Returns an area's line of the table, with single spaces and without its mark.
fn row_of(name: Str, options: Str) -> Text {
  line = run(options).stdout.lines().first_where(line => line.contains("{name}  ")) else return ""
  line.words().list()[1..].join(" ")
}

fn refused(exit_code: u8, message: Str) -> CommandResult {
  CommandResult { exit_code, stderr: "grazing-days: {message}\n" }
}

test "the whole report" with scenarios {
  stdout = """
    Grazing days from 2027-01-07 for 10 cattle

    Areas    Grass (north is up)
    AABBCC   .:##~~
    kg/ha:  . under 750   : 750 up   + 1,500 up   # 2,250 up   ~ hidden

       Area    Cells  Clear  Hidden  Age  kg/ha     Days  Seen  Open
    A  Plain       4      4       0   12    750       24    24  yes
    B  Calves      4      4       0    2  3,000       96    96  reserved
    C  Hill        4      1       3    2      -  unknown     -  yes

    Suggested: Plain, for about 24 days.

    Days takes hidden ground to be like the rest. Seen counts clear ground alone.
    An area that's under 60% clear is unknown. A cell is 100 m across.
    Age is how many days old an area's oldest reading is.
    The herd eats 62.5 kg a day, and takes 50% of the grass.
    Greenness fits 3 grass measurements to about 0 kg/ha.
    Line 4 of grass.csv is left out, as it has no clear reading within 10 days.

    """
  with_survey(() => { expect run("--on 2027-01-07") == CommandResult { stdout } })
}

test "the options change the estimates" with scenarios {
  with_survey(() => {
    expect row_of("Plain", "--on 2027-01-07 --eaten 25") == "Plain 4 4 0 12 750 12 12 yes"
    expect row_of("Plain", "--on 2027-01-07 --sheep 50") == "Plain 4 4 0 12 750 15 15 yes"
    expect row_of("Plain", "--on 2027-01-07 --goats 50") == "Plain 4 4 0 12 750 15 15 yes"
    expect row_of("Plain", "--on 2027-01-07 --max-age 11") == "Plain 4 3 1 2 500 16 12 yes"
    expect row_of("Hill", "--on 2027-01-07 --min-clear 25") == "Hill 4 1 3 2 2,500 80 20 yes"
    expect row_of("Hill", "--on 2027-01-07 --cloud-red 6000").starts_with("Hill 4 4 0 2 ")
    expect row_of("Hill", "--on 2027-01-07 --shadow-infrared 800").starts_with("Hill 4 3 1 12 ")
  })
}

test "the suggestion follows the reserves and the scenes' age" with scenarios {
  with_survey(() => {
    expect run("--on 2027-01-31").stdout.contains("Suggested: Plain, for about 16 days.")
    expect run("--on 2027-02-01").stdout.contains("Suggested: Calves, for about 96 days.")
    expect run("--on 2027-02-05").stdout.contains("No suggestion")
    expect row_of("Calves", "--on 2027-02-05") == "Calves 4 0 4 - - unknown - yes"

    write_reserves(["Calves,2027-02-16,"])
    expect row_of("Calves", "--on 2027-01-07").ends_with("96 96 to 2027-02-15")
    expect run("--on 2027-01-07").stdout
      .contains("Suggested: Calves, for about 40 days, until its reserve begins.")
  })
}

test "a suggestion tells of a reserve that begins just after the grass runs out" with scenarios {
  with_survey(() => {
    write_reserves(["Calves,2027-04-14,"])
    expect run("--on 2027-01-07").stdout
      .contains("Suggested: Calves, for about 96 days. Its reserve begins on 2027-04-14.\n")
  })
}

test "a reserved area is only suggested before its reserve, and with a warning" (
  days_ahead: i8,
  length: u8,
) with scenarios {
  from = fixtures.date("2027-01-07").plus_days(days_ahead) else panic("that's near 2027")
  to = from.plus_days(length) else panic("that's near 2027")
  with_survey(() => {
    write_reserves(["Plain,2020-01-01,", "Calves,{from},{to}"])
    lines = run("--on 2027-01-07").stdout.lines()
    suggestion = lines.first_where(line => line.starts_with("Suggested: ")) else ""
    if days_ahead > 0 {
      expect suggestion.starts_with("Suggested: Calves, for about {min(days_ahead, 96)} day")
      expect suggestion.contains("reserve begins")
    } else if Int(days_ahead) + length >= 0 {
      expect lines.any(line => line.starts_with("No suggestion"))
    } else {
      expect suggestion == "Suggested: Calves, for about 96 days."
    }
  })
}

fn add_measurements(rows: Str) {
  so_far = read_file("survey/grass.csv") else panic("the survey has one")
  write_file("survey/grass.csv", "{so_far}\n{rows}")
}

test "a past season's grass doesn't add to today's days" with scenarios {
  with_survey(() => {
    write_scene("2024-01-05", "1C66CC 1166C5")
    add_measurements("2024-01-04,50,9950,1500\n2024-01-04,250,9950,9000\n2024-01-04,550,9850,7500")
    expect row_of("Plain", "--on 2027-01-07") == "Plain 4 4 0 12 750 24 24 yes"
  })
}

type Days = Int where 0 <= it <= 1200
type Column = Int where 0 <= it <= 7

// `days_over` is how much older it is than the limit. Columns 6 and 7 are off the grid.
data Plot { days_over: i8, column: Column, weight: KgPerHectare, has_grids: Bool }
type Plots = List<Plot> where it.size <= 6

test "measurements that are too old are counted, and change nothing else" (
  limit: Days?,
  plots: Plots,
) with scenarios {
  max_age = limit else 90
  options = "--on 2027-01-07 {limit.map(days => "--max-grass-age {days}") else ""}"
  usable = [(0, 500), (2, 3000), (5, 2500)].map(((column, weight)) => Plot {
    days_over: 0,
    column,
    weight,
    has_grids: true,
  })

  with_survey(() => {
    // A blank row in place of each old one keeps the others' line numbers.
    var all = "", only_recent = ""
    for plot in plots + usable {
      age = max_age + plot.days_over
      day = fixtures.date("2027-01-07").plus_days(-age) else panic("that's near 2027")
      row = "{day},{100 * plot.column + 50},9950,{plot.weight}\n"
      all.add(row)
      only_recent.add(if age > max_age { ",,,\n" } else { row })

      is_unneeded = age > max(max_age + 10, 30)
      for (name, bytes) in scene_files("{day}", "1266C5 1166C5") {
        if name.ends_with(".hdr") or plot.has_grids or not is_unneeded {
          write_file("survey/scenes/{name}", bytes)
        }
      }
    }

    write_measurements(only_recent)
    without = run(options)
    write_measurements(all)
    expect not (without.stdout + without.stderr).contains(" old is left out")
    expect not (without.stdout + without.stderr).contains(" old are left out")
    expect without.exit_code <= 1
    expect run(options) == with_count(without, plots.count(plot => plot.days_over > 0), max_age)
  })
}

// Adds the count of old measurements to a report or an error, before any lines that it names.
fn with_count(outcome: CommandResult, count: Int, max_age: Int) -> CommandResult {
  if count == 0 { return outcome }

  (noun, verb) = if count == 1 { ("measurement", "is") } else { ("measurements", "are") }
  words = "{count} {noun} over {max_age.with_noun("day")} old {verb} left out"
  var (stdout, stderr) = (outcome.stdout, outcome.stderr)
  if outcome.exit_code == 0 {
    stdout.insert(stdout.find_bytes("Line ") else stdout.size, "{words}.\n")
  } else {
    stderr.insert(stderr.find_bytes("; line ") else (stderr.size - 1), "; {words}")
  }

  CommandResult { ..outcome, stdout, stderr }
}

test "a measurement that's too old still has to be well formed" with scenarios {
  with_survey(() => {
    add_measurements(each("2024-01-04,50,9950,50001", "2024-01-04,1e20,9950,1", "2024-01-04,50"))
    outcome = run("--on 2027-01-07")
    expect outcome.exit_code == 1 and outcome.stderr.contains("line 6")
  })
}

test "mistakes name their file, and exit with 1" with scenarios {
  with_survey(() => {
    write_measurements("2027-01-04,36.1,-2.5,500")
    reason = "are needed, not 0; line 2 is left out, as it's off the grid"
    expect run("--on 2027-01-07")
      == refused(1, "grass.csv: 3 measurements on clear ground {reason}")

    write_reserves(["Calfs,2027-01-01,"])
    expect run("--on 2027-01-07") == refused(1, "reserves.csv: line 2: no area is called Calfs")

    write_areas([])
    expect run("--on 2027-01-07") == refused(1, "areas.geojson: there are no areas")
  })
}

test "a missing file or a wrong option exits with 2" with scenarios {
  with_survey(() => {
    expect run_command("other --goats 1")
      == refused(2, "other/areas.geojson: no such file or folder")
    expect run_command("survey").stderr.contains("give the herd")
    expect run(each("--eaten 0", "--min-clear 101", "--on 2027-02-30", "--goats -1")).exit_code == 2
    expect run("--max-grass-age -1").exit_code == 2
    expect run_command("--help").stdout.contains("usage")
  })
}

test "a reader that goes away ends the tool with 141" with scenarios {
  with_survey(() => {
    process = start_command(each("survey --cattle 10 --on 2027-01-07", "--help"))
    process.close_output()
    expect process.wait_for_exit(1m) == 141
  })
}

test "with no date, the report is for today" with scenarios {
  with_survey(() => {
    _ = tasks.sleep(fixtures.date("2027-04-09").start_of_day() + 12h - Clock.now())
    expect run("--max-grass-age 95").stdout.starts_with("Grazing days from 2027-04-09 ")
  })
}

// One area, which goes `reach` metres each way from the middle of nine cells. All but
// two of those have the heaviest grass that can be measured.
fn write_square_survey(cell_size: Int, reach: Int) {
  write_scene("2027-01-05", "147 777 777", placed_at("{-cell_size}", "{cell_size}", "{cell_size}"))
  weights = [(-1, 49_000), (0, 49_500), (1, 50_000)]
  rows = weights.map(((column, kg)) => "2027-01-05,{column * cell_size},{cell_size},{kg}\n")
  write_measurements(rows.join(""))
  write_reserves([])
  write_areas([polygon("All", box(-reach, -reach, reach, reach))])
}

test "an area that's larger than the Earth is a mistake, and no crash" with scenarios {
  play(() => {
    write_square_survey(39_000_000, 40_000_000)
    expect run_command("survey --on 2027-01-07 --goats 1 --eaten 100")
      == refused(1, "areas.geojson: All is larger than the Earth; is it in the grids' metres?")
  })
}

type CellMetres = Int where 1 <= it <= 40_000_000
type Reach = Int where 1 <= it <= 20

test "any area that's near the grid and fits on the Earth gets a report, and no other does" (
  cell_size: CellMetres,
  cells: Reach,
  goats: Head,
  eaten: Percent,
) with scenarios {
  drawn = min(cells * cell_size, 40_000_000)
  furthest = 3 * cell_size / 2 + 500_000
  play(() => {
    for reach in [drawn, min(drawn, furthest)] {
      write_square_survey(cell_size, reach)
      side = (reach / cell_size + reach.ceil_div(cell_size)) * cell_size
      options = "--on 2027-01-07 --goats {max(goats, 1)} --eaten {eaten} --min-clear 1"
      expect run_command("survey {options}").exit_code
        == u8(reach > furthest or side * side > 510_000_000_000_000)
    }
  })
}

const kilometre_cells = placed_at("180500.0", "9789500.0", "1000.0")
const plain_names: List<Text> = ["West Plain", "East Ridge", "River Flats", "Dry Wells"]

// The first `count` of four areas side by side, each of two cells by two. They would feed 600
// cattle for 29, 53, 53 and 21 days.
fn with_plains(count: Size, reserved: [Str], steps: fn()) {
  play(() => {
    write_plains_scene("2027-01-03")
    write_areas(List.filled_by(count, i => plain(i)))
    write_reserves(reserved)
    write_measurements(this_season)
    steps()
  })
}

fn write_plains_scene(day: Str, picture: Str = "wxyzyzww wxyyyyww") {
  write_scene(day, picture, kilometre_cells)
}

// The plain that's at this position from the west, under its own name or another.
fn plain(position: Size, name: Str? = none) -> Text {
  west = 180_000 + 2000 * position
  polygon(name else plain_names[position], box(west, 9_788_000, west + 2000, 9_790_000))
}

const this_season = """
  2027-01-02,180500.0,9789500.0,400
  2027-01-02,181500.0,9789500.0,700
  2027-01-02,183500.0,9789500.0,1200
  """

const past_season = """
  2024-01-02,180500.0,9789500.0,1200
  2024-01-02,181500.0,9789500.0,2100
  2024-01-02,183500.0,9789500.0,3600
  """

fn plains_report(options: Str = "") -> CommandResult {
  run_command("survey --on 2027-01-07 --cattle 600 {options}")
}

test "a past season is left out, and needs no grids, unless the limit takes it in" with scenarios {
  stdout = """
    Grazing days from 2027-01-07 for 600 cattle

    Areas   Grass (north is up)
    AABB    :+##
    kg/ha:  . under 300   : 300 up   + 600 up   # 900 up   ~ hidden

       Area        Cells  Clear  Hidden  Age  kg/ha  Days  Seen  Open
    A  West Plain      4      4       0    4    551    29    29  yes
    B  East Ridge      4      4       0    4  1,004    53    53  yes

    Suggested: East Ridge, for about 53 days.

    Days takes hidden ground to be like the rest. Seen counts clear ground alone.
    An area that's under 60% clear is unknown. A cell is 1000 m across.
    Age is how many days old an area's oldest reading is.
    The herd eats 3750 kg a day, and takes 50% of the grass.
    Greenness fits 3 grass measurements to about 6 kg/ha.
    3 measurements over 90 days old are left out.

    """
  with_plains(2, [], () => {
    write_plains_scene("2024-01-03")
    add_measurements(past_season)
    expect plains_report() == CommandResult { stdout }

    both = plains_report("--max-grass-age 1101").stdout
    expect both.contains("Suggested: East Ridge, for about 107 days.")
    expect both.ends_with("Greenness fits 6 grass measurements to about 767 kg/ha.\n")

    for band in ["red", "infrared"] { remove_file("survey/scenes/2024-01-03-{band}.bil") }
    add_measurements("2024-01-02,180500.0,9784500.0,900")
    expect plains_report()
      == CommandResult { stdout: stdout.replace("3 measurements over", "4 measurements over") }
  })
}

test "a measurement of 90 days counts, and one of 91 doesn't" with scenarios {
  others = """
    2026-10-09,182500.0,9789500.0,1000
    2026-10-08,183500.0,9789500.0,5000
    2027-01-02,180500.0,9784500.0,900
    """
  ending = """
    Greenness fits 4 grass measurements to about 16 kg/ha.
    1 measurement over 90 days old is left out.
    Line 7 of grass.csv is left out, as it's off the grid.

    """
  with_plains(2, [], () => {
    write_plains_scene("2026-10-07")
    add_measurements(others)
    printed = plains_report().stdout
    expect printed.contains("Suggested: East Ridge, for about 54 days.")
    expect printed.ends_with(ending)
  })
}

test "if no line fits, the error counts the measurements that are too old" with scenarios {
  too_few = this_season.lines()[1..].join("\n")
  reason = "are needed, not 2; 3 measurements over 90 days old are left out"
  with_plains(2, [], () => {
    write_plains_scene("2024-01-03")
    write_measurements("{too_few}\n{past_season}")
    expect plains_report() == refused(1, "grass.csv: 3 measurements on clear ground {reason}")
  })
}

test "a mistyped corner is refused" with scenarios {
  mistyped = "[[180000, 9790000], [182000, 9790000], [182000, 9788000], [180000, 978800]]"
  problem = "has a corner that's over 500 km off the grid, at east 180000, north 978800"
  with_plains(2, [], () => {
    write_areas([polygon("West Plain", mistyped), plain(1)])
    expect plains_report()
      == refused(1, "areas.geojson: West Plain {problem}; is it in the grids' metres?")
  })
}

test "ground that's up to 500 km off the grid is hidden, and a metre more is refused"
    with scenarios {
  with_plains(2, [], () => {
    write_plains_scene("2027-01-03", "wxyz wxyy")  // The grid ends at east 184,000.
    write_areas([plain(0), polygon("East Ridge", box(182_000, 9_788_000, 684_000, 9_790_000))])
    printed = plains_report().stdout
    expect printed.contains("B  East Ridge  1,004      4   1,000    4      -  unknown     -  yes\n")
    expect printed.contains("Suggested: West Plain, for about 29 days.")

    write_areas([plain(0), polygon("East Ridge", box(182_000, 9_788_000, 684_001, 9_790_000))])
    outcome = plains_report()
    expect outcome.exit_code == 1 and outcome.stderr.contains("off the grid, at east 684001, ")
  })
}

// A report's paragraphs are its title, its maps, its table, what it proposes, and its notes.
const proposal_at = 3

fn paragraphs_for(options: Str) -> List<Text> {
  run_command("survey --on 2027-01-07 {options}").stdout.split_text("\n\n").map(each => copy each)
}

// Expects one more option to put these lines in place of the suggestion or the plan, and to leave
// the rest of the report as it is.
fn expect_proposal(options: Str, one_more: Str, proposal: Str) {
  var paragraphs = paragraphs_for(options)
  paragraphs[proposal_at] = proposal
  expect run_command("survey --on 2027-01-07 {options} {one_more}")
    == CommandResult { stdout: paragraphs.join("\n\n") }
}

fn expect_plan(until: Str, plan: Str, cattle: Int = 600) {
  expect_proposal("--cattle {cattle}", "--until {until}", "Plan to {until}\n{plan}")
}

test "a plan uses an area before its reserve begins" with scenarios {
  plan = """
    From        To          Days  Left  Area
    2027-01-07  2027-01-26    20     9  West Plain
    2027-01-27  2027-03-17    50     3  East Ridge
    The herd is fed for 70 of 70 days.
    """
  with_plains(2, ["West Plain,2027-01-27,"], () => expect_plan("2027-03-17", plan))
}

test "a plan's equal stays go to the most unused days, and then to the first area" with scenarios {
  plan = """
    From        To          Days  Left  Area
    2027-01-07  2027-02-28    53     0  East Ridge
    2027-03-01  2027-03-10    10    43  River Flats
    The herd is fed for 63 of 63 days.
    """
  with_plains(4, [], () => expect_plan("2027-03-10", plan))
}

test "a plan leaves an area early, to come back when there's nowhere else" with scenarios {
  reserved = [
    "West Plain,2027-02-01,2027-02-10",
    "East Ridge,2027-01-01,2027-01-09",
    "East Ridge,2027-03-01,",
  ]

  plan = """
    From        To          Days  Left  Area
    2027-01-07  2027-01-15     9    20  West Plain
    2027-01-16  2027-02-28    44     9  East Ridge
    2027-03-01  2027-03-20    20     0  West Plain
    The herd is fed for 73 of 73 days.
    """
  with_plains(2, reserved, () => expect_plan("2027-03-20", plan))
}

test "a plan can end 365 days ahead" with scenarios {
  reserved = ["East Ridge,2027-06-01,2027-06-30", "West Plain,2028-01-07,"]
  plan = """
    From        To          Days   Left  Area
    2027-01-07  2028-01-06   365  1,398  West Plain
    2028-01-07  2028-01-07     1  3,211  East Ridge
    The herd is fed for 366 of 366 days.
    """
  with_plains(2, reserved, () => expect_plan("2028-01-07", plan, cattle: 10))
}

test "a plan that would end before today or too far ahead is a wrong option" with scenarios {
  with_plains(2, [], () => {
    for until in ["2028-01-08", "2027-01-06", "0001-01-01", "9999-12-31"] {
      for folder in ["survey", "missing"] {
        expect run_command("{folder} --on 2027-01-07 --cattle 600 --until {until}")
          == refused(2, "--until has to be from 2027-01-07 to 365 days later")
      }
    }

    for until in ["2027-02-30", "30", ""] {
      outcome = plains_report("--until {until}")
      expect outcome.exit_code == 2 and outcome.stdout == "" and outcome.stderr.contains("--until")
    }
  })
}

test "with no date, a plan begins today" with scenarios {
  with_plains(2, [], () => {
    _ = tasks.sleep(fixtures.date("2027-03-20").start_of_day() + 12h - Clock.now())
    expect run("--max-age 90 --until 2027-03-20").stdout.contains(" fed for 1 of 1 day.\n")
    expect run("--max-age 90 --until 2028-03-19").stdout.contains(" fed for 366 of 366 days.\n")
    expect run("--until 2027-03-19").exit_code == 2
  })
}

test "a plan counts the days beyond an area's Seen, over all its stays" with scenarios {
  plan = """
    From        To          Days  Left  Area
    2027-01-07  2027-02-06    31    23  East Ridge
    2027-02-07  2027-03-07    29     0  West Plain
    2027-03-08  2027-03-18    11    12  East Ridge
    The herd is fed for 71 of 71 days.
    The plan counts on hidden ground for 1 day.
    """
  with_plains(3, ["East Ridge,2027-02-07,2027-02-07"], () => {
    write_plains_scene("2027-01-03", "wxyzCCww wxyCyyww")
    expect_plan("2027-03-18", plan)
    expect not plains_report("--until 2027-03-17").stdout.contains("The plan")
  })
}

test "a plan may be short until a reserve ends, and says how much of the herd to keep"
    with scenarios {
  reserved = ["West Plain,2027-01-17,2027-03-31", "River Flats,2026-11-01,2027-04-09"]
  plan = """
    From        To          Days  Left  Area
    2027-01-07  2027-01-16    10    19  West Plain
    2027-01-17  2027-03-10    53     0  East Ridge
    2027-03-11  2027-03-31    21     -  (short)
    2027-04-01  2027-04-19    19     0  West Plain
    2027-04-20  2027-04-30    11    42  River Flats
    The herd is fed for 93 of 114 days.
    About 72% of the herd could be fed throughout.
    """
  with_plains(3, reserved, () => expect_plan("2027-04-30", plan))
}

test "a plan that's short counts the unknown areas, reserved or not" with scenarios {
  plan = """
    From        To          Days  Left  Area
    2027-01-07  2027-03-01    54     0  East Ridge
    2027-03-02  2027-03-30    29     0  West Plain
    2027-03-31  2027-04-16    17     -  (short)
    The herd is fed for 83 of 100 days.
    The plan counts on hidden ground for 13 days.
    About 83% of the herd could be fed throughout.
    The plan leaves out 1 unknown area.
    """
  with_plains(4, ["Dry Wells,2026-01-01,", each("", "River Flats,2026-01-01,")], () => {
    write_plains_scene("2027-01-03", "wxyzCCww wxyCyyww")
    expect_plan("2027-04-16", plan)
    expect plains_report("--until 2027-04-16 --min-clear 80").stdout
      .contains("The plan leaves out 2 unknown areas.\n")
  })
}

test "no share of the herd is fed on a day when everything is reserved" with scenarios {
  reserved = ["West Plain,2027-01-07,2027-01-07", "East Ridge,2026-12-01,2027-01-07"]
  plan = """
    From        To          Days  Left  Area
    2027-01-07  2027-01-07     1     -  (short)
    The herd is fed for 0 of 1 day.
    Not even 1% of the herd could be fed throughout.
    """
  with_plains(2, reserved, () => expect_plan("2027-01-07", plan))
}

fn expect_from(name: Str, options: Str, proposal: Str) {
  expect_proposal(options, "--at '{name}'", proposal)
}

test "the herd's own area is suggested, however its name is typed" with scenarios {
  west = "The herd can stay in West Plain.\nSuggested: West Plain, for about 29 days."
  river = "The herd can stay in River Flats.\nSuggested: River Flats, for about 53 days."
  with_plains(4, [], () => {
    expect_from("West Plain", "--cattle 600", west)
    expect_from(each("river FLATS", " River Flats "), "--cattle 600", river)
  })
}

test "a plan begins where the herd is" with scenarios {
  plan = """
    The herd can stay in Dry Wells.
    Plan to 2027-03-31
    From        To          Days  Left  Area
    2027-01-07  2027-01-27    21     0  Dry Wells
    2027-01-28  2027-03-21    53     0  East Ridge
    2027-03-22  2027-03-31    10    43  River Flats
    The herd is fed for 84 of 84 days.
    """
  with_plains(4, ["East Ridge,2026-12-01,2027-01-20"], () => {
    expect_from("Dry Wells", "--cattle 600 --until 2027-03-31", plan)
  })
}

test "the first stay ends with the plan" with scenarios {
  plan = """
    The herd can stay in West Plain.
    Plan to 2027-01-16
    From        To          Days  Left  Area
    2027-01-07  2027-01-16    10    19  West Plain
    The herd is fed for 10 of 10 days.
    """
  with_plains(4, [], () => expect_from("West Plain", "--cattle 600 --until 2027-01-16", plan))
}

test "a plan from where the herd is may be short" with scenarios {
  plan = """
    The herd can stay in West Plain.
    Plan to 2027-04-30
    From        To          Days  Left  Area
    2027-01-07  2027-02-04    29     0  West Plain
    2027-02-05  2027-03-29    53     0  East Ridge
    2027-03-30  2027-04-19    21     0  Dry Wells
    2027-04-20  2027-04-30    11     -  (short)
    The herd is fed for 103 of 114 days.
    About 90% of the herd could be fed throughout.
    """
  with_plains(4, ["River Flats,2026-12-01,"], () => {
    expect_from("West Plain", "--cattle 600 --until 2027-04-30", plan)
  })
}

test "the herd has to leave an area that lacks a day's grass" with scenarios {
  suggestion = "The herd has to leave Dry Wells.\nSuggested: East Ridge, for about 2 days."
  plan = """
    The herd has to leave Dry Wells.
    Plan to 2027-01-11
    From        To          Days  Left  Area
    2027-01-07  2027-01-08     2     0  East Ridge
    2027-01-09  2027-01-10     2     0  River Flats
    2027-01-11  2027-01-11     1     0  West Plain
    The herd is fed for 5 of 5 days.
    """
  with_plains(4, [], () => {
    expect_from("Dry Wells", "--cattle 15000", suggestion)
    expect_from("dry wells", "--cattle 15000 --until 2027-01-11", plan)
  })
}

// Expects the usual report, with one more line.
fn expect_to_leave(name: Str, options: Str) {
  usual = paragraphs_for("--cattle 600 {options}")[proposal_at]
  expect_from(name, "--cattle 600 {options}", "The herd has to leave {name}.\n{usual}")
}

test "the herd has to leave a reserved or an unknown area, even with nowhere to go" with scenarios {
  reserved = ["West Plain,2027-01-07,2027-01-07", each("", "East Ridge,2027-01-01,")]
  with_plains(3, reserved, () => {
    write_plains_scene("2027-01-03", "wxyzCCww wxyyyyww")
    expect_to_leave(each("West Plain", "River Flats"), each("", "--until 2027-03-31"))
  })
}

test "the herd only stays on until a reserve begins" with scenarios {
  suggestion = """
    The herd can stay in West Plain.
    Suggested: West Plain, for about 1 day, until its reserve begins.
    """
  with_plains(2, ["West Plain,2027-01-08,"], () => {
    expect_from("West Plain", "--cattle 600", suggestion)
  })
}

test "the herd leaves early, or at once, if its grass is needed later" with scenarios {
  plan = """
    The herd can stay in West Plain.
    Plan to 2027-03-20
    From        To          Days  Left  Area
    2027-01-07  2027-01-15     9    20  West Plain
    2027-01-16  2027-02-28    44     9  East Ridge
    2027-03-01  2027-03-20    20     0  West Plain
    The herd is fed for 73 of 73 days.
    """
  with_plains(2, ["East Ridge,2027-03-01,"], () => {
    expect_from("West Plain", "--cattle 600 --until 2027-03-20", plan)
    expect_to_leave("West Plain", "--until 2027-03-29")
  })
}

test "the herd's area is named as in the table, with nothing that's unsafe to print"
    with scenarios {
  with_plains(1, [], () => {
    write_areas([plain(0, name: `Ol\u001bé\u200e 2`)])
    printed = plains_report("--at 'OL\u{1b}É\u{200e} 2'").stdout
    expect printed.contains("\nA  Ol\u{fffd}é 2  ")
    expect printed.contains("\nThe herd can stay in Ol\u{fffd}é 2.\n")
  })
}

test "a name that no area has is a wrong option" with scenarios {
  with_plains(4, [each("", "Nowhere,2027-01-01,")], () => {
    for name in ["Saltlick", "West", ""] {
      expect plains_report("--at '{name}'") == refused(2, "--at: no area is called {name}")
    }

    expect run_command("--help").stdout.contains("--at AREA")
  })
}

test "a reserve that has no heading, or is joined to the heading, is a mistake" with scenarios {
  unheaded = """
    area,from,to,,
    Dry Wells,2026-01-01,2026-06-30,,
    River Flats,2026-01-01,2026-06-30,2027-01-01,2027-06-30
    """
  joined = "area,from,to,noteRiver Flats,2027-01-01,2027-06-30\n"
  with_plains(4, [], () => {
    write_file("survey/reserves.csv", unheaded)
    expect plains_report()
      == refused(1, "reserves.csv: line 3: column 4 isn't blank, but has no heading")

    write_file("survey/reserves.csv", joined)
    expect plains_report() == refused(
      1,
      "reserves.csv: line 1: the heading 2027-01-01 is a date; is a row joined to it?",
    )
  })
}

test "other columns that have a heading, and blank ones, are passed over" with scenarios {
  text = "area,from,to,agreed,,\nRiver Flats,2027-01-01,2027-06-30,2026-10-15, ,\n"
  with_plains(4, ["River Flats,2027-01-01,2027-06-30"], () => {
    usual = plains_report()
    expect usual.stdout.contains("  reserved\n")
    write_file("survey/reserves.csv", text)
    expect plains_report() == usual
  })
}

test "a direction mark in a name doesn't garble the suggestion" with scenarios {
  with_plains(2, [], () => {
    usual = plains_report()
    expect usual.stdout.contains("Suggested: East Ridge, for about 53 days.")
    write_areas([plain(0), plain(1, name: `East\u200f Ridge`)])
    expect plains_report() == usual
  })
}

const odd_chars = [
  '\u{200e}', '\u{200f}', '\u{61c}', '\u{202e}', '\u{2066}', '\u{2028}', '\n', '草',
]

type Name = List<Char?> where it.size <= 4

test "a name is as the table has it, throughout the report" (drawn: Name) with scenarios {
  name = "<{drawn.map(char => "{char else sim.one_of(odd_chars)}").join("")}>"
  with_plains(1, [], () => {
    written = read_file("survey/areas.geojson") else panic("the survey has one")
    write_file("survey/areas.geojson", written.replace(`"West Plain"`, json.quote(name)))

    // A command line can't hold every character.
    at = if name.has('\'') or name.has('\u{0}') { "" } else { "--at '{name}'" }
    for options in [at, "{at} --until 2027-01-16"] {
      lines = plains_report(options).stdout.lines().filter(line => line.has('<'))
      names = lines.map(line => line[(line.find('<') else 0)..=(line.find_last('>') else 0)])
      expect names.size == if at == "" { 2 } else { 3 }
      expect names.all(shown => shown == names[0])
    }
  })
}

// Eight measurements on the plains, of which the third has this weight.
fn write_eight_plots(before_third: Str, third: Int) {
  rows = """
    2027-01-02,180500.0,9789500.0,400
    2027-01-02,181500.0,9789500.0,700{before_third}
    2027-01-02,182500.0,9789500.0,{third}
    2027-01-02,183500.0,9789500.0,1200
    2027-01-02,180500.0,9788500.0,380
    2027-01-02,181500.0,9788500.0,650
    2027-01-02,182500.0,9788500.0,950
    2027-01-02,185500.0,9789500.0,1250
    """
  write_measurements(rows)
}

test "a weight that's far from the fit is named, and still used" with scenarios {
  unused = "\n2026-03-01,180500.0,9789500.0,30000\n2027-01-02,170500.0,9789500.0,20000"
  ending = """
    Greenness fits 8 grass measurements to about 1712 kg/ha.
    Check line 6 of grass.csv, as it's far from the fit.
    1 measurement over 90 days old is left out.
    Line 5 of grass.csv is left out, as it's off the grid.

    """
  with_plains(4, [], () => {
    write_eight_plots(unused, third: 9000)
    outcome = plains_report()
    expect outcome.exit_code == 0 and outcome.stdout.ends_with(ending)
    expect outcome.stdout.contains("Suggested: East Ridge, for about 123 days.")
  })
}

test "a weight isn't named until it's missed by over twice the mean" with scenarios {
  with_plains(4, [], () => {
    write_eight_plots("", third: 3642)
    expect plains_report().stdout.ends_with("fits 8 grass measurements to about 573 kg/ha.\n")

    write_eight_plots("", third: 3643)
    expect plains_report().stdout
      .ends_with("Check line 4 of grass.csv, as it's far from the fit.\n")
  })
}

test "a corner partway along a common border changes nothing" with scenarios {
  plots = """
    2027-01-02,180050.0,9786950.0,400
    2027-01-02,181050.0,9786950.0,700
    2027-01-02,182950.0,9786950.0,1200
    """
  (west, east, corner) = ("[180000, 9786000]", "[183000, 9787000]", "[181500.0012, 9786500.0004], ")
  play(() => {
    place = placed_at("180050.0", "9786950.0", "100.0")
    write_scene("2027-01-03", "wwwwwwwwxxxxxxxxyyyyyyyyzzzzzz ".repeat(10), place)
    write_reserves([])
    write_measurements(plots)
    reports = [("", ""), (corner, ""), ("", corner)].map(((in_north, in_south)) => {
      write_areas([
        polygon("North", "[{west}, {in_north}{east}, [180000, 9787000], {west}]"),
        polygon("South", "[{west}, [183000, 9786000], {east}, {in_south}{west}]"),
      ])
      plains_report()
    })

    expect reports[0].stdout.contains("A  North    145    145       0    4    617    11    11  yes")
    expect reports[0].stdout.contains("B  South    155    155       0    4    939    19    19  yes")
    expect reports[each(1, 2)] == reports[0]
  })
}

// One row of poor and rich cells in turn, with a plot in each of the first two and at these easts.
fn report_on_row(cell_size: Str, count: Size, plots: (Str, Str), area: (Str, Str)) -> Text {
  write_scene("2027-01-03", "wz".repeat(count / 2), placed_at("0", "0", cell_size))
  weights = [("0", 300), (cell_size, 1200), (plots.0, 300), (plots.1, 1200)]
  rows = weights.map(((east, kg)) => "2027-01-03,{east},0,{kg}\n")
  write_measurements(rows.join(""))
  ring = "[[{area.0}, -0.5], [{area.1}, -0.5], [{area.1}, 0.5], [{area.0}, 0.5]]"
  write_areas([polygon("East", ring)])
  write_reserves([])
  run_command("survey --on 2027-01-07 --goats 1").stdout
}

test "a wide grid's cells are where its header says, to the far side" with scenarios {
  exact_fit = "Greenness fits 4 grass measurements to about 0 kg/ha.\n"
  play(() => {
    short = report_on_row("1.00049", 1200, ("1150.5635", "1199.58751"), ("1100", "1199.8"))
    expect short.contains("A  East    100    100       0    4    750     5     5  yes\n")
    expect short.contains("A cell is 1 m across.") and short.ends_with(exact_fit)

    wide = report_on_row("9.99649", 10_980, ("104963.15", "109751.46"), ("109000", "109756"))
    expect wide.contains("A  East     76     76       0    4    750   379   379  yes\n")
    expect wide.contains("A cell is 9.996 m across.") and wide.ends_with(exact_fit)
  })
}
