// The suggestion and the plan, when `--at` says where the herd is.
import server/scenarios
import ./surveys { expect_proposal, paragraphs_for, proposal_at, with_plains, write_plains_scene }

fn expect_from(name: Str, options: Str, proposal: Str) {
  expect_proposal(options, "--at '{name}'", proposal)
}

// Expects the usual report, with one more line.
fn expect_to_leave(name: Str, options: Str) {
  usual = paragraphs_for("--cattle 600 {options}")[proposal_at]
  expect_from(name, "--cattle 600 {options}", "The herd has to leave {name}.\n{usual}")
}

test "the herd's own area is suggested, however its name is typed" with scenarios {
  west = "The herd can stay in West Plain.\nSuggested: West Plain, for about 29 days."
  river = "The herd can stay in River Flats.\nSuggested: River Flats, for about 53 days."
  with_plains(4, [], () => {
    expect_from("West Plain", "--cattle 600", west)
    expect_from(each("river FLATS", " River Flats "), "--cattle 600", river)
  })
}

test "the herd only stays on until a reserve begins" with scenarios {
  suggestion = """
    The herd can stay in West Plain.
    Suggested: West Plain, for about 1 day, until its reserve begins.
    """
  with_plains(2, ["West Plain,2027-01-08,"], () => {
    expect_from("West Plain", "--cattle 600", suggestion)
  })
}

test "a plan begins where the herd is" with scenarios {
  plan = """
    The herd can stay in Dry Wells.
    Plan to 2027-03-31
    From        To          Days  Left  Area
    2027-01-07  2027-01-27    21     0  Dry Wells
    2027-01-28  2027-03-21    53     0  East Ridge
    2027-03-22  2027-03-31    10    43  River Flats
    The herd is fed for 84 of 84 days.
    """
  with_plains(4, ["East Ridge,2026-12-01,2027-01-20"], () => {
    expect_from("Dry Wells", "--cattle 600 --until 2027-03-31", plan)
  })
}

test "the first stay ends with the plan" with scenarios {
  plan = """
    The herd can stay in West Plain.
    Plan to 2027-01-16
    From        To          Days  Left  Area
    2027-01-07  2027-01-16    10    19  West Plain
    The herd is fed for 10 of 10 days.
    """
  with_plains(4, [], () => expect_from("West Plain", "--cattle 600 --until 2027-01-16", plan))
}

test "a plan from where the herd is may be short" with scenarios {
  plan = """
    The herd can stay in West Plain.
    Plan to 2027-04-30
    From        To          Days  Left  Area
    2027-01-07  2027-02-04    29     0  West Plain
    2027-02-05  2027-03-29    53     0  East Ridge
    2027-03-30  2027-04-19    21     0  Dry Wells
    2027-04-20  2027-04-30    11     -  (short)
    The herd is fed for 103 of 114 days.
    About 90% of the herd could be fed throughout.
    """
  with_plains(4, ["River Flats,2026-12-01,"], () => {
    expect_from("West Plain", "--cattle 600 --until 2027-04-30", plan)
  })
}

test "the herd has to leave an area that lacks a day's grass" with scenarios {
  suggestion = "The herd has to leave Dry Wells.\nSuggested: East Ridge, for about 2 days."
  plan = """
    The herd has to leave Dry Wells.
    Plan to 2027-01-11
    From        To          Days  Left  Area
    2027-01-07  2027-01-08     2     0  East Ridge
    2027-01-09  2027-01-10     2     0  River Flats
    2027-01-11  2027-01-11     1     0  West Plain
    The herd is fed for 5 of 5 days.
    """
  with_plains(4, [], () => {
    expect_from("Dry Wells", "--cattle 15000", suggestion)
    expect_from("dry wells", "--cattle 15000 --until 2027-01-11", plan)
  })
}

test "the herd has to leave a reserved or an unknown area, even with nowhere to go" with scenarios {
  reserved = ["West Plain,2027-01-07,2027-01-07", each("", "East Ridge,2027-01-01,")]
  with_plains(3, reserved, () => {
    write_plains_scene("2027-01-03", "wxyzCCww wxyyyyww")
    expect_to_leave(each("West Plain", "River Flats"), each("", "--until 2027-03-31"))
  })
}

test "the herd leaves early, or at once, if its grass is needed later" with scenarios {
  plan = """
    The herd can stay in West Plain.
    Plan to 2027-03-20
    From        To          Days  Left  Area
    2027-01-07  2027-01-15     9    20  West Plain
    2027-01-16  2027-02-28    44     9  East Ridge
    2027-03-01  2027-03-20    20     0  West Plain
    The herd is fed for 73 of 73 days.
    """
  with_plains(2, ["East Ridge,2027-03-01,"], () => {
    expect_from("West Plain", "--cattle 600 --until 2027-03-20", plan)
    expect_to_leave("West Plain", "--until 2027-03-29")
  })
}
