// How reserves.csv is read, and how a reserve changes the suggestion.
import server/scenarios { write_file }
import ../fixtures
import ./surveys { plains_report, refused, row_of, run, with_plains, with_survey, write_reserves }

test "the suggestion follows the reserves and the scenes' age" with scenarios {
  with_survey(() => {
    expect run("--on 2027-01-31").stdout.contains("Suggested: Plain, for about 16 days.")
    expect run("--on 2027-02-01").stdout.contains("Suggested: Calves, for about 96 days.")
    expect run("--on 2027-02-05").stdout.contains("No suggestion")
    expect row_of("Calves", "--on 2027-02-05") == "Calves 4 0 4 - - unknown - yes"

    write_reserves(["Calves,2027-02-16,"])
    expect row_of("Calves", "--on 2027-01-07").ends_with("96 96 to 2027-02-15")
    expect run("--on 2027-01-07").stdout
      .contains("Suggested: Calves, for about 40 days, until its reserve begins.")
  })
}

test "a suggestion tells of a reserve that begins just after the grass runs out" with scenarios {
  with_survey(() => {
    write_reserves(["Calves,2027-04-14,"])
    expect run("--on 2027-01-07").stdout
      .contains("Suggested: Calves, for about 96 days. Its reserve begins on 2027-04-14.\n")
  })
}

test "a reserved area is only suggested before its reserve, and with a warning" (
  days_ahead: i8,
  length: u8,
) with scenarios {
  from = fixtures.date("2027-01-07").plus_days(days_ahead) else panic("that's near 2027")
  to = from.plus_days(length) else panic("that's near 2027")
  with_survey(() => {
    write_reserves(["Plain,2020-01-01,", "Calves,{from},{to}"])
    lines = run("--on 2027-01-07").stdout.lines()
    suggestion = lines.first_where(line => line.starts_with("Suggested: ")) else ""
    if days_ahead > 0 {
      expect suggestion.starts_with("Suggested: Calves, for about {min(days_ahead, 96)} day")
      expect suggestion.contains("reserve begins")
    } else if Int(days_ahead) + length >= 0 {
      expect lines.any(line => line.starts_with("No suggestion"))
    } else {
      expect suggestion == "Suggested: Calves, for about 96 days."
    }
  })
}

test "a reserve that has no heading, or is joined to the heading, is a mistake" with scenarios {
  unheaded = """
    area,from,to,,
    Dry Wells,2026-01-01,2026-06-30,,
    River Flats,2026-01-01,2026-06-30,2027-01-01,2027-06-30
    """
  joined = "area,from,to,noteRiver Flats,2027-01-01,2027-06-30\n"
  with_plains(4, [], () => {
    write_file("survey/reserves.csv", unheaded)
    expect plains_report()
      == refused(1, "reserves.csv: line 3: column 4 isn't blank, but has no heading")

    write_file("survey/reserves.csv", joined)
    expect plains_report() == refused(
      1,
      "reserves.csv: line 1: the heading 2027-01-01 is a date; is a row joined to it?",
    )
  })
}

test "other columns that have a heading, and blank ones, are passed over" with scenarios {
  text = "area,from,to,agreed,,\nRiver Flats,2027-01-01,2027-06-30,2026-10-15, ,\n"
  with_plains(4, ["River Flats,2027-01-01,2027-06-30"], () => {
    usual = plains_report()
    expect usual.stdout.contains("  reserved\n")
    write_file("survey/reserves.csv", text)
    expect plains_report() == usual
  })
}
