// Which cells an area has, and which areas are refused.
import server/scenarios { CommandResult, run_command }
import ../feeding { Head, Percent }
import ../fixtures { box, feature, placed_at, polygon }
import ../main { play }
import ./surveys {
  plain, plains_report, refused, this_season, with_plains, write_areas, write_measurements,
  write_plains_scene, write_reserves, write_scene,
}

const west_boundary = box(180_000, 9_787_000, 183_000, 9_790_000)
const calf_pasture = box(181_000, 9_788_000, 182_000, 9_789_000)

// West Plain has these rings, and goes round the reserved Calf Pasture. Two Wells is in two parts.
fn report_with_west(rings: [Text]) -> CommandResult {
  north_well = box(183_000, 9_789_000, 185_000, 9_790_000)
  south_well = box(186_000, 9_787_000, 188_000, 9_788_000)
  write_plains_scene("2027-01-03", "wxyzyzww wzyyyyww xxxxxxxx")
  write_areas([
    feature("West Plain", "Polygon", "[{rings.join(", ")}]"),
    polygon("Calf Pasture", calf_pasture),
    feature("Two Wells", "MultiPolygon", "[[{north_well}], [{south_well}]]"),
  ])
  write_reserves(["Calf Pasture,2026-01-01,"])
  write_measurements(this_season)
  plains_report()
}

test "an area may lie in another's hole, or be in several parts" with scenarios {
  stdout = """
    Grazing days from 2027-01-07 for 600 cattle

    Areas      Grass (north is up)
    AAACC      :####
    AAA   CC   +++   ++
    kg/ha:  . under 300   : 300 up   + 600 up   # 900 up   ~ hidden

       Area          Cells  Clear  Hidden  Age  kg/ha  Days  Seen  Open
    A  West Plain        8      8       0    4    687    73    73  yes
    B  Calf Pasture      1      1       0    4  1,196    15    15  reserved
    C  Two Wells         4      4       0    4    887    47    47  yes

    Suggested: West Plain, for about 73 days.

    Days takes hidden ground to be like the rest. Seen counts clear ground alone.
    An area that's under 60% clear is unknown. A cell is 1000 m across.
    Age is how many days old an area's oldest reading is.
    The herd eats 3750 kg a day, and takes 50% of the grass.
    Greenness fits 3 grass measurements to about 6 kg/ha.

    """
  play(() => {
    expect report_with_west([west_boundary, calf_pasture]) == CommandResult { stdout }
  })
}

test "a hole that's missing, or that pokes out, is refused" with scenarios {
  pokes_out = box(182_000, 9_788_000, 184_000, 9_789_000)
  problem = "has a hole outside its boundary or in another hole, at east 183500, north 9788500"
  play(() => {
    expect report_with_west([west_boundary])
      == refused(1, "areas.geojson: West Plain overlaps Calf Pasture at east 181500, north 9788500")
    expect report_with_west([west_boundary, pokes_out])
      == refused(1, "areas.geojson: West Plain {problem}")
  })
}

test "a mistyped corner is refused" with scenarios {
  mistyped = "[[180000, 9790000], [182000, 9790000], [182000, 9788000], [180000, 978800]]"
  problem = "has a corner that's over 500 km off the grid, at east 180000, north 978800"
  with_plains(2, [], () => {
    write_areas([polygon("West Plain", mistyped), plain(1)])
    expect plains_report()
      == refused(1, "areas.geojson: West Plain {problem}; is it in the grids' metres?")
  })
}

test "ground that's up to 500 km off the grid is hidden, and a metre more is refused"
    with scenarios {
  with_plains(2, [], () => {
    write_plains_scene("2027-01-03", "wxyz wxyy")  // The grid ends at east 184,000.
    write_areas([plain(0), polygon("East Ridge", box(182_000, 9_788_000, 684_000, 9_790_000))])
    printed = plains_report().stdout
    expect printed.contains("B  East Ridge  1,004      4   1,000    4      -  unknown     -  yes\n")
    expect printed.contains("Suggested: West Plain, for about 29 days.")

    write_areas([plain(0), polygon("East Ridge", box(182_000, 9_788_000, 684_001, 9_790_000))])
    outcome = plains_report()
    expect outcome.exit_code == 1 and outcome.stderr.contains("off the grid, at east 684001, ")
  })
}

// One area, which goes `reach` metres each way from the middle of nine cells. All but
// two of those have the heaviest grass that can be measured.
fn write_square_survey(cell_size: Int, reach: Int) {
  write_scene("2027-01-05", "147 777 777", placed_at("{-cell_size}", "{cell_size}", "{cell_size}"))
  weights = [(-1, 49_000), (0, 49_500), (1, 50_000)]
  rows = weights.map(((column, kg)) => "2027-01-05,{column * cell_size},{cell_size},{kg}\n")
  write_measurements(rows.join(""))
  write_reserves([])
  write_areas([polygon("All", box(-reach, -reach, reach, reach))])
}

test "an area that's larger than the Earth is a mistake, and no crash" with scenarios {
  play(() => {
    write_square_survey(39_000_000, 40_000_000)
    expect run_command("survey --on 2027-01-07 --goats 1 --eaten 100")
      == refused(1, "areas.geojson: All is larger than the Earth; is it in the grids' metres?")
  })
}

type CellMetres = Int where 1 <= it <= 40_000_000
type Reach = Int where 1 <= it <= 20

test "any area that's near the grid and fits on the Earth gets a report, and no other does" (
  cell_size: CellMetres,
  cells: Reach,
  goats: Head,
  eaten: Percent,
) with scenarios {
  drawn = min(cells * cell_size, 40_000_000)
  furthest = 3 * cell_size / 2 + 500_000
  play(() => {
    for reach in [drawn, min(drawn, furthest)] {
      write_square_survey(cell_size, reach)
      side = (reach / cell_size + reach.ceil_div(cell_size)) * cell_size
      options = "--on 2027-01-07 --goats {max(goats, 1)} --eaten {eaten} --min-clear 1"
      expect run_command("survey {options}").exit_code
        == u8(reach > furthest or side * side > 510_000_000_000_000)
    }
  })
}

test "a corner partway along a common border changes nothing" with scenarios {
  plots = """
    2027-01-02,180050.0,9786950.0,400
    2027-01-02,181050.0,9786950.0,700
    2027-01-02,182950.0,9786950.0,1200
    """
  (west, east, corner) = ("[180000, 9786000]", "[183000, 9787000]", "[181500.0012, 9786500.0004], ")
  play(() => {
    place = placed_at("180050.0", "9786950.0", "100.0")
    write_scene("2027-01-03", "wwwwwwwwxxxxxxxxyyyyyyyyzzzzzz ".repeat(10), place)
    write_reserves([])
    write_measurements(plots)
    reports = [("", ""), (corner, ""), ("", corner)].map(((in_north, in_south)) => {
      write_areas([
        polygon("North", "[{west}, {in_north}{east}, [180000, 9787000], {west}]"),
        polygon("South", "[{west}, [183000, 9786000], {east}, {in_south}{west}]"),
      ])
      plains_report()
    })

    expect reports[0].stdout.contains("A  North    145    145       0    4    617    11    11  yes")
    expect reports[0].stdout.contains("B  South    155    155       0    4    939    19    19  yes")
    expect reports[each(1, 2)] == reports[0]
  })
}

// One row of poor and rich cells in turn, with a plot in each of the first two and at these easts.
fn report_on_row(cell_size: Str, count: Size, plots: (Str, Str), area: (Str, Str)) -> Text {
  write_scene("2027-01-03", "wz".repeat(count / 2), placed_at("0", "0", cell_size))
  weights = [("0", 300), (cell_size, 1200), (plots.0, 300), (plots.1, 1200)]
  rows = weights.map(((east, kg)) => "2027-01-03,{east},0,{kg}\n")
  write_measurements(rows.join(""))
  ring = "[[{area.0}, -0.5], [{area.1}, -0.5], [{area.1}, 0.5], [{area.0}, 0.5]]"
  write_areas([polygon("East", ring)])
  write_reserves([])
  run_command("survey --on 2027-01-07 --goats 1").stdout
}

test "a wide grid's cells are where its header says, to the far side" with scenarios {
  exact_fit = "Greenness fits 4 grass measurements to about 0 kg/ha.\n"
  play(() => {
    short = report_on_row("1.00049", 1200, ("1150.5635", "1199.58751"), ("1100", "1199.8"))
    expect short.contains("A  East    100    100       0    4    750     5     5  yes\n")
    expect short.contains("A cell is 1 m across.") and short.ends_with(exact_fit)

    wide = report_on_row("9.99649", 10_980, ("104963.15", "109751.46"), ("109000", "109756"))
    expect wide.contains("A  East     76     76       0    4    750   379   379  yes\n")
    expect wide.contains("A cell is 9.996 m across.") and wide.ends_with(exact_fit)
  })
}
