import sim
import ./fixtures { area_of, date }

fn parse_text(text: Str) -> List<Reserve> {
  parse(text, [area_of("Hill", []), area_of("Plain", [])])
}

fn refusal(text: Str) -> Text {
  _ = parse_text(text) catch e { return e.message }
  "accepted"
}

fn hill_is_open_for(rows: Str, today: Str) -> Size? {
  reserved = parse_text("area,from,to\n{rows}")
  each_area = open_days_by_area(reserved, 2, date(today))
  expect each_area == [0, 1].map(area => open_days(reserved, area, date(today)))[..]
  each_area[0]
}

test "a reserve includes its first and last days" {
  rows = "Hill,2027-02-01,2027-02-28"
  expect hill_is_open_for(rows, "2027-01-31") == 1
  expect hill_is_open_for(rows, "2027-02-01") == 0
  expect hill_is_open_for(rows, "2027-02-28") == 0
  expect hill_is_open_for(rows, "2027-03-01") is none
}

test "a reserve with no end lasts, and the soonest of several counts" {
  expect hill_is_open_for("Hill,2020-01-01,", "9999-12-31") == 0
  expect hill_is_open_for("Hill,9999-01-01,\nHill,2027-01-17,2027-01-17", "2027-01-07") == 10
  expect hill_is_open_for("Plain,2020-01-01,", "2027-01-07") is none
  expect hill_is_open_for("", "2027-01-07") is none
}

// The week from 2027-01-07, for Hill and then Plain, with a # for each day that's reserved.
fn week(rows: Str) -> Text {
  each_area = calendars(parse_text("area,from,to\n{rows}"), 2, date("2027-01-07"), 7)
  each_area.map(days => days.map(is_open => if is_open { "." } else { "#" }).join("")).join(" ")
}

test "an area is open before, between and after its reserves, in any order" {
  expect week("") == "....... ......."
  expect week("Hill,2027-01-11,2027-01-12\nHill,2027-01-08,2027-01-08") == ".#..##. ......."
  expect week("Plain,2027-01-08,2027-01-11\nPlain,2027-01-09,2027-01-10") == "....... .####.."
  expect week("Hill,2020-01-01,2027-01-07\nPlain,2027-01-13,") == "#...... ......#"
  expect week("Hill,2020-01-01,2027-01-06\nPlain,2027-01-14,") == "....... ......."
  expect week("Hill,0001-01-01,9999-12-31\nPlain,9999-12-31,") == "####### ......."
}

test "a spreadsheet's export is read as it was meant" {
  expect parse_text("\u{feff}From, To ,Area,Why\r\n2027-01-01, , plain ,calves\r\n,,,\r\n")
    == [Reserve { area: 1, from: date("2027-01-01"), to: none }]
}

test "a reserve is never dropped because of a mistake" {
  expect refusal("area,from,to\nHil,2027-01-01,") == "line 2: no area is called Hil"
  expect refusal("area,from,to\nHill,2027-02-01,2027-01-01") == "line 2: it ends before it begins"
  expect refusal("area,from,to\nHill,1/2/27,").contains("line 2")
  expect refusal("Hill,2027-01-01,2027-02-01") == "the first line has no column called area"
  expect refusal("") == "the first line has no column called area"
}

test "a reserve isn't lost between two ditto marks" {
  text = """
    area,from,to,why
    Hill,2026-01-01,2026-03-31,calves
    Hill,2026-11-01,2026-12-31,"
    Plain,2027-01-01,,"
    """
  expect refusal(text) == "line 3: a quoted cell seems to hold other rows; keep it to one line"
  expect refusal("area,from,to,\"why\nHill,2027-01-01,,\"").starts_with("line 1: a quoted cell")
}

type Day = Int where 1 <= it <= 28

// Returns a heading and a row for each reserve. The columns are in any order, and one has notes.
fn any_sheet(reserved: [Reserve], notes: [Str]) -> Text {
  var order = List<Int>()
  for column in 0..4 { order.insert(Sim.below(column + 1), column) }

  var rows: List<List<Text>> = [["area", "from", "to", sim.one_of(["why", "why", "\"why\""])]]
  for reserve in reserved {
    name = sim.one_of([["Hill", " hill", `"HILL"`], ["Plain", "plain ", `"PLAIN"`]][reserve.area])
    last = reserve.to.map(day => "{day}") else ""
    rows.push([name, "{reserve.from}", last, notes[Sim.below(notes.size)]])
  }

  ending = sim.one_of(["\n", "\r\n", "\n\n", "\n,,,\n"])
  rows.map(row => order.map(column => row[column][..]).join(",")).join(ending)
}

fn reserves_of(drawn: [(Bool, Day, Day?)]) -> List<Reserve> {
  drawn.map(((is_plain, from, to)) => Reserve {
    area: Int(is_plain),
    from: date("2027-01-{from.zero_pad(2)}"),
    to: to.map(day => date("2027-02-{day.zero_pad(2)}")),
  })
}

test "each row that a spreadsheet wrote gives its own reserve" (drawn: List<(Bool, Day, Day?)>) {
  reserved = reserves_of(drawn)
  text = any_sheet(reserved, ["", "calves", `"calves, kids"`, `""""`, "\"calves\nand kids\""])
  trace(text)
  expect parse_text(text) == reserved
}

test "whatever is typed in the notes, every reserve is read or the file is refused" (
  drawn: List<(Bool, Day, Day?)>,
) {
  reserved = reserves_of(drawn.first_items(4))
  text =
    any_sheet(reserved, ["", "calves", `"`, `"calves`, `6"`, `"a"`, "a, b", "# a", "a\r", "\\"])
  trace(text)
  expect (parse_text(text) catch _ { return }) == reserved
}

table Heading | spellings: List<Text> {
  named       | ["why", " Agreed on ", "2027", "as of 2027-01-01"]
  blank       | ["", "", " ", "\t", "\u{a0}"]
  dated       | ["2027-01-01", " 2026-06-30 ", `"9999-12-31"`, "0001-01-01\u{a0}"]
}

type Headings = List<Heading> where it.size <= 3

test "a sheet is read just if all that's passed over has a heading, and no heading is a date" (
  drawn: List<(Bool, Day, Day?)>,
  extras: Headings,
  blank_lines: Day?,
) {
  reserved = reserves_of(drawn.first_items(4))
  var rows: List<List<Text>> = [["area", "from", "to"]], bad_rows = List<Int>()
  for reserve in reserved {
    last = reserve.to.map(day => "{day}") else ""
    rows.push([["Hill", "Plain"][reserve.area], "{reserve.from}", last])
  }

  for kind in extras {
    heading = sim.one_of(kind.spellings)
    if heading != "" and rows[0].has(heading) { continue }
    column = Sim.below(rows[0].size + 1)
    rows[0].insert(column, heading)
    if kind is :dated { bad_rows.push(0) }
    for row in 1..rows.size {
      is_filled = Sim.below(3) == 0
      cells: [Str] = if is_filled { ["2027-01-01", "Hill", "0", "-"] } else { ["", " ", `""`] }
      rows[row].insert(column, cells[Sim.below(cells.size)])
      if is_filled and kind is :blank { bad_rows.push(row) }
    }
  }

  skipped = blank_lines else 0
  text = "\n".repeat(skipped) + rows.map(row => row.join(",")).join("\n")
  trace(text)
  if bad_rows.min() is some(row) {
    expect refusal(text).starts_with("line {skipped + row + 1}: ")
  } else {
    expect parse_text(text) == reserved
  }
}

test "whichever line break is lost, every reserve is read or the file is refused" (
  drawn: List<(Day, Day?)>,
) {
  reserved = reserves_of(drawn.first_items(3).map(((from, to)) => (false, from, to)))
  (headings, cells) = sim.one_of([("", ""), (",note", ","), (",note", ",calves"), (",,", ",,")])
  lost = Sim.below(reserved.size + 1)
  var text = "area,from,to{headings}"
  for i, reserve in reserved {
    if i != lost { text.add("\n") }
    text.add("Hill,{reserve.from},{reserve.to.map(day => "{day}") else ""}{cells}")
  }

  trace(text)
  expect (parse_text(text) catch _ { return }) == reserved
}
