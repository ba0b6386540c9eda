// The plan of moves that `--until` asks for.
import tasks
import server/scenarios { run_command }
import ../fixtures
import ./surveys { expect_proposal, plains_report, refused, run, with_plains, write_plains_scene }

fn expect_plan(until: Str, plan: Str, cattle: Int = 600) {
  expect_proposal("--cattle {cattle}", "--until {until}", "Plan to {until}\n{plan}")
}

test "a plan uses an area before its reserve begins" with scenarios {
  plan = """
    From        To          Days  Left  Area
    2027-01-07  2027-01-26    20     9  West Plain
    2027-01-27  2027-03-17    50     3  East Ridge
    The herd is fed for 70 of 70 days.
    """
  with_plains(2, ["West Plain,2027-01-27,"], () => expect_plan("2027-03-17", plan))
}

test "a plan's equal stays go to the most unused days, and then to the first area" with scenarios {
  plan = """
    From        To          Days  Left  Area
    2027-01-07  2027-02-28    53     0  East Ridge
    2027-03-01  2027-03-10    10    43  River Flats
    The herd is fed for 63 of 63 days.
    """
  with_plains(4, [], () => expect_plan("2027-03-10", plan))
}

test "a plan leaves an area early, to come back when there's nowhere else" with scenarios {
  reserved = [
    "West Plain,2027-02-01,2027-02-10",
    "East Ridge,2027-01-01,2027-01-09",
    "East Ridge,2027-03-01,",
  ]

  plan = """
    From        To          Days  Left  Area
    2027-01-07  2027-01-15     9    20  West Plain
    2027-01-16  2027-02-28    44     9  East Ridge
    2027-03-01  2027-03-20    20     0  West Plain
    The herd is fed for 73 of 73 days.
    """
  with_plains(2, reserved, () => expect_plan("2027-03-20", plan))
}

test "a plan can end 365 days ahead" with scenarios {
  reserved = ["East Ridge,2027-06-01,2027-06-30", "West Plain,2028-01-07,"]
  plan = """
    From        To          Days   Left  Area
    2027-01-07  2028-01-06   365  1,398  West Plain
    2028-01-07  2028-01-07     1  3,211  East Ridge
    The herd is fed for 366 of 366 days.
    """
  with_plains(2, reserved, () => expect_plan("2028-01-07", plan, cattle: 10))
}

test "a plan that would end before today or too far ahead is a wrong option" with scenarios {
  with_plains(2, [], () => {
    for until in ["2028-01-08", "2027-01-06", "0001-01-01", "9999-12-31"] {
      for folder in ["survey", "missing"] {
        expect run_command("{folder} --on 2027-01-07 --cattle 600 --until {until}")
          == refused(2, "--until has to be from 2027-01-07 to 365 days later")
      }
    }

    for until in ["2027-02-30", "30", ""] {
      outcome = plains_report("--until {until}")
      expect outcome.exit_code == 2 and outcome.stdout == "" and outcome.stderr.contains("--until")
    }
  })
}

test "with no date, a plan begins today" with scenarios {
  with_plains(2, [], () => {
    _ = tasks.sleep(fixtures.date("2027-03-20").start_of_day() + 12h - Clock.now())
    expect run("--max-age 90 --until 2027-03-20").stdout.contains(" fed for 1 of 1 day.\n")
    expect run("--max-age 90 --until 2028-03-19").stdout.contains(" fed for 366 of 366 days.\n")
    expect run("--until 2027-03-19").exit_code == 2
  })
}

test "a plan counts the days beyond an area's Seen, over all its stays" with scenarios {
  plan = """
    From        To          Days  Left  Area
    2027-01-07  2027-02-06    31    23  East Ridge
    2027-02-07  2027-03-07    29     0  West Plain
    2027-03-08  2027-03-18    11    12  East Ridge
    The herd is fed for 71 of 71 days.
    The plan counts on hidden ground for 1 day.
    """
  with_plains(3, ["East Ridge,2027-02-07,2027-02-07"], () => {
    write_plains_scene("2027-01-03", "wxyzCCww wxyCyyww")
    expect_plan("2027-03-18", plan)
    expect not plains_report("--until 2027-03-17").stdout.contains("The plan")
  })
}

test "a plan may be short until a reserve ends, and says how much of the herd to keep"
    with scenarios {
  reserved = ["West Plain,2027-01-17,2027-03-31", "River Flats,2026-11-01,2027-04-09"]
  plan = """
    From        To          Days  Left  Area
    2027-01-07  2027-01-16    10    19  West Plain
    2027-01-17  2027-03-10    53     0  East Ridge
    2027-03-11  2027-03-31    21     -  (short)
    2027-04-01  2027-04-19    19     0  West Plain
    2027-04-20  2027-04-30    11    42  River Flats
    The herd is fed for 93 of 114 days.
    About 72% of the herd could be fed throughout.
    """
  with_plains(3, reserved, () => expect_plan("2027-04-30", plan))
}

test "a plan that's short counts the unknown areas, reserved or not" with scenarios {
  plan = """
    From        To          Days  Left  Area
    2027-01-07  2027-03-01    54     0  East Ridge
    2027-03-02  2027-03-30    29     0  West Plain
    2027-03-31  2027-04-16    17     -  (short)
    The herd is fed for 83 of 100 days.
    The plan counts on hidden ground for 13 days.
    About 83% of the herd could be fed throughout.
    The plan leaves out 1 unknown area.
    """
  with_plains(4, ["Dry Wells,2026-01-01,", each("", "River Flats,2026-01-01,")], () => {
    write_plains_scene("2027-01-03", "wxyzCCww wxyCyyww")
    expect_plan("2027-04-16", plan)
    expect plains_report("--until 2027-04-16 --min-clear 80").stdout
      .contains("The plan leaves out 2 unknown areas.\n")
  })
}

test "no share of the herd is fed on a day when everything is reserved" with scenarios {
  reserved = ["West Plain,2027-01-07,2027-01-07", "East Ridge,2026-12-01,2027-01-07"]
  plan = """
    From        To          Days  Left  Area
    2027-01-07  2027-01-07     1     -  (short)
    The herd is fed for 0 of 1 day.
    Not even 1% of the herd could be fed throughout.
    """
  with_plains(2, reserved, () => expect_plan("2027-01-07", plan))
}
