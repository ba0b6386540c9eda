// These tests run the real main on a simulated machine. They're about the options and the exit
// codes, and end_to_end/ has a file for each other subject.
import tasks
import server/scenarios { CommandResult, run_command, start_command, write_file }
import ./end_to_end/surveys {
  refused, row_of, run, with_survey, write_areas, write_measurements, write_reserves, plains_report,
  with_plains, write_plains_scene,
}
import ./fixtures

// Runs the test's steps on a machine that has no survey yet.
pub fn play(steps: fn()) { scenarios.run(main, autostart: false, steps) }

test "the whole report" with scenarios {
  stdout = """
    Grazing days from 2027-01-07 for 10 cattle

    Areas    Grass (north is up)
    AABBCC   .:##~~
    kg/ha:  . under 750   : 750 up   + 1,500 up   # 2,250 up   ~ hidden

       Area    Cells  Clear  Hidden  Age  kg/ha     Days  Seen  Open
    A  Plain       4      4       0   12    750       24    24  yes
    B  Calves      4      4       0    2  3,000       96    96  reserved
    C  Hill        4      1       3    2      -  unknown     -  yes

    Suggested: Plain, for about 24 days.

    Days takes hidden ground to be like the rest. Seen counts clear ground alone.
    An area that's under 60% clear is unknown. A cell is 100 m across.
    Age is how many days old an area's oldest reading is.
    The herd eats 62.5 kg a day, and takes 50% of the grass.
    Greenness fits 3 grass measurements to about 0 kg/ha.
    Line 4 of grass.csv is left out, as it has no clear reading within 10 days.

    """
  with_survey(() => { expect run("--on 2027-01-07") == CommandResult { stdout } })
}

test "the options change the estimates" with scenarios {
  with_survey(() => {
    expect row_of("Plain", "--on 2027-01-07 --eaten 25") == "Plain 4 4 0 12 750 12 12 yes"
    expect row_of("Plain", "--on 2027-01-07 --sheep 50") == "Plain 4 4 0 12 750 15 15 yes"
    expect row_of("Plain", "--on 2027-01-07 --goats 50") == "Plain 4 4 0 12 750 15 15 yes"
    expect row_of("Plain", "--on 2027-01-07 --max-age 11") == "Plain 4 3 1 2 500 16 12 yes"
    expect row_of("Hill", "--on 2027-01-07 --min-clear 25") == "Hill 4 1 3 2 2,500 80 20 yes"
    expect row_of("Hill", "--on 2027-01-07 --cloud-red 6000").starts_with("Hill 4 4 0 2 ")
    expect row_of("Hill", "--on 2027-01-07 --shadow-infrared 800").starts_with("Hill 4 3 1 12 ")
  })
}

test "the whole report, with several options at once" with scenarios {
  stdout = """
    Grazing days from 2027-01-07 for 600 cattle, 900 sheep, 1 goat

    Areas      Grass (north is up)
    AABBCCDD   :+##~~::
    kg/ha:  . under 300   : 300 up   + 600 up   # 900 up   ~ hidden

       Area         Cells  Clear  Hidden  Age  kg/ha  Days  Seen  Open
    A  West Plain       4      4       0   14    609    22    22  yes
    B  East Ridge       4      4       0   14  1,068    38    38  to 2027-03-31
    C  River Flats      4      1       3   14    940    33     8  yes
    D  Dry Wells        4      4       0    4    395    14    14  yes

    Suggested: East Ridge, for about 38 days. Its reserve begins on 2027-04-01.

    Days takes hidden ground to be like the rest. Seen counts clear ground alone.
    An area that's under 25% clear is unknown. A cell is 1000 m across.
    Age is how many days old an area's oldest reading is.
    The herd eats 4425.75 kg a day, and takes 40% of the grass.
    Greenness fits 3 grass measurements to about 6 kg/ha.

    """
  options = "--sheep 900 --goats 1 --eaten 40 --min-clear 25 --max-age 14 --cloud-red 2500"
  with_plains(4, ["East Ridge,2027-04-01,2027-06-30"], () => {
    write_plains_scene("2027-01-03", "wxCzCCww wSyyCHww")
    write_plains_scene("2026-12-24", "zzzyCyzz zyzzCCzz")
    write_plains_scene("2026-12-14", "zzzzzzzz zzzzzzzz")
    expect plains_report(options) == CommandResult { stdout }
  })
}

test "the whole report, with nothing to suggest" with scenarios {
  stdout = """
    Grazing days from 2027-01-07 for 600 cattle

    Areas      Grass (north is up)
    AABBCCDD   :+##~~::
    kg/ha:  . under 300   : 300 up   + 600 up   # 900 up   ~ hidden

       Area         Cells  Clear  Hidden  Age  kg/ha     Days  Seen  Open
    A  West Plain       4      4       0    4    551       29    29  reserved
    B  East Ridge       4      4       0    4  1,004       53    53  reserved
    C  River Flats      4      1       3    4      -  unknown     -  yes
    D  Dry Wells        4      4       0    4    395       21    21  reserved

    No suggestion: each area is reserved, unknown or short of a day's grass.

    Days takes hidden ground to be like the rest. Seen counts clear ground alone.
    An area that's under 60% clear is unknown. A cell is 1000 m across.
    Age is how many days old an area's oldest reading is.
    The herd eats 3750 kg a day, and takes 50% of the grass.
    Greenness fits 3 grass measurements to about 6 kg/ha.
    Line 5 of grass.csv is left out, as it's dated after the report.
    Line 6 of grass.csv is left out, as it has no clear reading within 10 days.

    """
  measurements = """
    date,east,north,kg_per_ha,
    2027-01-02,180500.0,9789500.0,400,
    2027-01-02,181500.0,9789500.0,700,wet
    2027-01-02,183500.0,9789500.0,1200,
    2027-01-08,182500.0,9789500.0,900,
    2027-01-02,184500.0,9789500.0,900,
    """
  reserved = ["West Plain,2027-01-07,", "East Ridge,2027-01-07,", "Dry Wells,2027-01-07,"]
  with_plains(4, reserved, () => {
    write_plains_scene("2027-01-03", "wxyzCCww wxyyCyww")
    write_file("survey/grass.csv", measurements)
    expect plains_report() == CommandResult { stdout }
  })
}

test "mistakes name their file, and exit with 1" with scenarios {
  with_survey(() => {
    write_measurements("2027-01-04,36.1,-2.5,500")
    reason = "are needed, not 0; line 2 is left out, as it's off the grid"
    expect run("--on 2027-01-07")
      == refused(1, "grass.csv: 3 measurements on clear ground {reason}")

    write_reserves(["Calfs,2027-01-01,"])
    expect run("--on 2027-01-07") == refused(1, "reserves.csv: line 2: no area is called Calfs")

    write_areas([])
    expect run("--on 2027-01-07") == refused(1, "areas.geojson: there are no areas")
  })
}

test "a missing file or a wrong option exits with 2" with scenarios {
  with_survey(() => {
    expect run_command("other --goats 1")
      == refused(2, "other/areas.geojson: no such file or folder")
    expect run_command("survey").stderr.contains("give the herd")
    expect run(each("--eaten 0", "--min-clear 101", "--on 2027-02-30", "--goats -1")).exit_code == 2
    expect run("--max-grass-age -1").exit_code == 2
    expect run_command("--help").stdout.contains("usage")
  })
}

test "a reader that goes away ends the tool with 141" with scenarios {
  with_survey(() => {
    process = start_command(each("survey --cattle 10 --on 2027-01-07", "--help"))
    process.close_output()
    expect process.wait_for_exit(1m) == 141
  })
}

test "with no date, the report is for today" with scenarios {
  with_survey(() => {
    _ = tasks.sleep(fixtures.date("2027-04-09").start_of_day() + 12h - Clock.now())
    expect run("--max-grass-age 95").stdout.starts_with("Grazing days from 2027-04-09 ")
  })
}
