// The made-up surveys that the tests of the whole command share, and ways to run it on them.
import server/scenarios { CommandResult, run_command, write_file }
import ../fixtures { box, collection, hectare_cells, placed_at, polygon, scene_files }
import ../main { play }

pub fn write_scene(day: Str, picture: Str, place: Str = hectare_cells) {
  for (name, bytes) in scene_files(day, picture, place) {
    write_file("survey/scenes/{name}", bytes)
  }
}

pub fn write_areas(features: [Text]) { write_file("survey/areas.geojson", collection(features)) }

pub fn write_reserves(rows: [Str]) {
  write_file("survey/reserves.csv", "area,from,to\n{rows.join("\n")}")
}

pub fn write_measurements(rows: Str) {
  write_file("survey/grass.csv", "date,east,north,kg_per_ha\n{rows}")
}

pub fn refused(exit_code: u8, message: Str) -> CommandResult {
  CommandResult { exit_code, stderr: "grazing-days: {message}\n" }
}

// There are three areas side by side, of four hectares each. The measurements make the digit d
// stand for 500 d kg/ha, and ten cattle eat 62.5 kg a day.
pub fn with_survey(steps: fn()) {
  measurements = """
    2027-01-04,50,9950,500
    2027-01-04,250,9950,3000
    2027-01-04,450,9950,2000
    2027-01-04,550,9850,2500
    """
  play(() => {
    write_scene("2027-01-05", "1C66CC 1166C5")
    write_scene("2026-12-26", "2326CS C246S3")
    write_areas([
      polygon("Plain", box(0, 9800, 200, 10_000)),
      polygon("Calves", box(200, 9800, 400, 10_000)),
      polygon("Hill", box(400, 9800, 600, 10_000)),
    ])
    write_reserves(["Calves,2027-01-01,2027-01-31"])
    write_measurements(measurements)
    steps()
  })
}

pub fn run(options: Str) -> CommandResult { run_command("survey --cattle 10 {options}") }

// Returns an area's line of the table, with single spaces and without its mark.
pub fn row_of(name: Str, options: Str) -> Text {
  line = run(options).stdout.lines().first_where(line => line.contains("{name}  ")) else return ""
  line.words().list()[1..].join(" ")
}

const kilometre_cells = placed_at("180500.0", "9789500.0", "1000.0")
const plain_names: List<Text> = ["West Plain", "East Ridge", "River Flats", "Dry Wells"]

pub const this_season = """
  2027-01-02,180500.0,9789500.0,400
  2027-01-02,181500.0,9789500.0,700
  2027-01-02,183500.0,9789500.0,1200
  """

// The first `count` of four areas side by side, each of two cells by two. They would feed 600
// cattle for 29, 53, 53 and 21 days.
pub fn with_plains(count: Size, reserved: [Str], steps: fn()) {
  play(() => {
    write_plains_scene("2027-01-03")
    write_areas(List.filled_by(count, i => plain(i)))
    write_reserves(reserved)
    write_measurements(this_season)
    steps()
  })
}

pub fn write_plains_scene(day: Str, picture: Str = "wxyzyzww wxyyyyww") {
  write_scene(day, picture, kilometre_cells)
}

// The plain that's at this position from the west, under its own name or another.
pub fn plain(position: Size, name: Str? = none) -> Text {
  west = 180_000 + 2000 * position
  polygon(name else plain_names[position], box(west, 9_788_000, west + 2000, 9_790_000))
}

pub fn plains_report(options: Str = "") -> CommandResult {
  run_command("survey --on 2027-01-07 --cattle 600 {options}")
}

// A report's paragraphs are its title, its maps, its table, what it proposes, and its notes.
pub const proposal_at = 3

pub fn paragraphs_for(options: Str) -> List<Text> {
  run_command("survey --on 2027-01-07 {options}").stdout.split_text("\n\n").map(each => copy each)
}

// Expects one more option to put these lines in place of the suggestion or the plan, and to leave
// the rest of the report as it is.
pub fn expect_proposal(options: Str, one_more: Str, proposal: Str) {
  var paragraphs = paragraphs_for(options)
  paragraphs[proposal_at] = proposal
  expect run_command("survey --on 2027-01-07 {options} {one_more}")
    == CommandResult { stdout: paragraphs.join("\n\n") }
}
