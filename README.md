# Grazing days

This command helps a grazing committee to compare its areas. It estimates how many days each area
could feed a herd, from red and infrared satellite grids and local grass measurements. It shows
where clouds hid the ground, and suggests an area that isn't reserved, or plans a season's moves.
It's one more report to set beside the scouts'.

## Getting a report
Give the command a survey's folder and the size of the herd. From the top of this project, these
lines build it and run it on the made-up survey in example/:

    stet build -o tmp/grazing-days
    tmp/grazing-days example --on 2027-01-07 --cattle 600 --sheep 900 --goats 700

```text
Grazing days from 2027-01-07 for 600 cattle, 900 sheep, 700 goats

Areas                                    Grass (north is up)
    AAAAAAAAAAAAAAAABBBBBBBBBBBB             :++++++++::::::::...~~~~~~~~
   AAAAAAAAAAAAAAAAAABBBBBBBBBBBBB          ::++++++~~~~~~::::::~~~~~~~~~~~
  AAAAAAAAAAAAAAAAAAABBBBBBBBBBBBBB        :::++++++~~~~~~~::::~~~~~~~~~~~~~
  AAAAAAAAAAAAAAAAAAAABBBBBBBBBBBBBB       ::::++++++~~~~~~::::~~~~~~~~~~~~~~
 AAAAAAAAAAAAAAAAAAAAABBBBBBBBBBBBBBB     :::::::++:::::::::::::~~~~~~~~~~~~~:
 CCCCAAAAAAAAAAAAAEEEEEEBBBBBBBBBBBBBB    ::::::::::::::::::::::::~~~~~~~~~~:::
CCCCCCCCCCCCCCEEEEEEEEEEEEBBBBBBBBBEEE   :::::::::::::::::::::+++++++~~~~~:::::
CCCCCCCCDDCCCCCEEEEEEEEEEEEEEEEEEEEEEE   .:::::++++:::::::::+++++####+++++:::::
CCCCCDDDDDDCCCCEEEEEEEEEEEEEEEEEEEEEE    ..:::++###++::::::++++########++++:::
CCCCCCDDDDDDCCCCEEEEEEEEEEEEEEEEEEEE     ..:::+####++::::::+++##########++++:
CCCCCCDDDCCCCCCCEEEEEEEEEEEEEEEEEEEE     ..::::+++++:::::::++++#########+++::
  CCCCCCCCCCCCCCCEEEEEEEEEEEEEEEEEE        ..:::::::::::::::+++++#####+++++:
    CCCCCCCCCCCCCEEEEEEEEEEEEEEEEE           ...:..::::::::::++++++++++++::
      CCCCCCCCCCCCEEEEE                        ..:.:.::::::::::+
kg/ha:  . under 348   : 348 up   + 696 up   # 1,044 up   ~ hidden

   Area          Cells  Clear  Hidden  Age  kg/ha     Days  Seen  Open
A  North Plain     782    627     155   14    622       49    39  yes
B  East Hills      664    145     519   14      -  unknown     -  yes
C  Dry Wells       737    737       0    9    470       35    35  to 2027-01-31
D  Calf Pasture    144    144       0    9    997       14    14  reserved
E  River Flats   1,086  1,086       0   14    860       94    94  reserved

Suggested: North Plain, for about 49 days.

Days takes hidden ground to be like the rest. Seen counts clear ground alone.
An area that's under 60% clear is unknown. A cell is 100 m across.
Age is how many days old an area's oldest reading is.
The herd eats 4950 kg a day, and takes 50% of the grass.
Greenness fits 8 grass measurements to about 57 kg/ha.
Line 10 of grass.csv is left out, as it has no clear reading within 10 days.
```

The left map shows where the areas lie, and the right one shows the grass and the hidden ground. In
the table, Cells is an area's size, which is split into Clear and Hidden. The kg/ha is the mean
weight of grass on the clear cells, and Days is how long the area could feed the herd. Open says
whether the area is reserved, or gives the last day before its next reserve.

`--on` is the first day of grazing. Without it, that's today in the machine's time zone. `--help`
lists all the options. The command exits with 1 for a mistake in the files, 2 for a wrong option or
a file that can't be read, and 3 if output was lost, or 141 if its reader went away.

## A survey's folder
The folder holds scenes/ and three files. Those in example/ were written by example/make.py.

- **scenes/** has a pair of grids for each satellite pass, named like `2027-01-03-red.bil` and
  `2027-01-03-infrared.bil`, each with its `.hdr`. They're all on the same grid, in the format that
  GDAL calls EHdr. Values are 16-bit reflectance times 10,000, and 0 is no data. **Take off any
  offset first,** such as the 1,000 that Sentinel-2 has added since 2022.
- **areas.geojson** has a Polygon or MultiPolygon for each area, with a `name`. Areas can't overlap,
  so cut a hole for one that's inside another. Holes have to be inside the boundary, and can't
  overlap. Ground that's off the grid is hidden, but a corner that's over 500 km west, east, north
  or south of the grid's edge is refused as a mistake.
- **reserves.csv** has the columns `area,from,to`. Both dates are included, and an empty `to` has no
  end. If there are no reserves, keep the heading. Other columns that have a heading are passed
  over, whatever they hold. A cell that isn't blank under a blank heading is a mistake, and so is a
  heading that's a date, such as 2027-01-01, since either may be a lost reserve.
- **grass.csv** has the columns `date,east,north,kg_per_ha`, with weights in whole kg of dry grass.
  At least three measurements have to be recent and on clear ground, in poor and rich places. Older
  ones can stay in the file.

All coordinates are in metres, in the grids' own projection, such as UTM. Corners, plots, and a
header's place and cell size count as written, to eight decimal places. Any further places are
rounded, up or down. Cells have to be square, and the scenes on one grid, to those eight places. The
report prints a cell's size to three places at most.

## A plan of moves
`--until` gives the last day that the herd has to be fed, from the report's date to 365 days later.
A plan then takes the suggestion's place. With `--until 2027-03-31`, the example prints this:

```text
Plan to 2027-03-31
From        To          Days  Left  Area
2027-01-07  2027-01-31    25    10  Dry Wells
2027-02-01  2027-03-21    49     0  North Plain
2027-03-22  2027-03-31    10     -  (short)
The herd is fed for 74 of 84 days.
The plan counts on hidden ground for 10 days.
About 83% of the herd could be fed throughout.
The plan leaves out 1 unknown area.
```

- Each day, the whole herd is in one area or is short. An area can be used before, between and after
  its reserves, for no more than its Days in all. An unknown area is never used.
- The plan feeds as many days as any could, and any shortage comes as late as it can.
- Each stay, in date order, is the longest that still lets the rest of those days be fed. Of equal
  stays, it takes the area with the most unused Days, and then the first in the table.
- Left is the area's unused Days after the stay. The days on hidden ground are those that go beyond
  each area's Seen.
- The last two lines come only if a day is short. The percentage shows how many animals to keep.
  It's the greatest share of the herd's daily need at which no day would be short.

## Starting from where the herd is
`--at` names the area that the herd is in on the report's date, whatever its case. The herd stays
there for as long as it can, even if another area offers a longer stay. That stay is the suggestion,
or a plan's first row. With `--at "Dry Wells"` added, the example prints this:

```text
The herd can stay in Dry Wells.
Suggested: Dry Wells, for about 25 days, until its reserve begins.
```

- If the area is reserved, unknown or short of a day's grass, the line says that the herd "has to
  leave" it, and the rest is the same as without `--at`.
- A plan feeds the same days wherever the herd starts. So the herd leaves early, or at once, if
  staying would make a shortage longer or bring it forward. In the plan above, a herd in North Plain
  has to leave, to use Dry Wells before its reserve begins.

## How it estimates
1. A reading is hidden if its red is over 3,000 (`--cloud-red`) or its infrared is under 1,200
   (`--shadow-infrared`). Each cell takes its latest clear reading of the last 30 days (`--max-age`).
2. A straight line, fitted to the measurements, turns greenness (NDVI) into kg/ha. A measurement
   that's over 90 days old (`--max-grass-age`) is left out and counted, and needs no scene's grids.
   If the line misses a measurement by over twice the mean weight of those that are used, the report
   names the worst, or the first of equals: "Check line 5 of grass.csv, as it's far from the fit."
   It's still used.
3. The herd takes half of the grass (`--eaten`). Cattle eat 6.25 kg a day, and sheep and goats 0.75.
4. An area that's under 60% clear (`--min-clear`) is unknown.
5. An area may be suggested for the days before its reserve begins. The herd may have eaten its
   whole share by then.

## Its limits
- Two bands can't tell everything. Bright sand passes for cloud and water for shadow, thin haze gets
  through, bush looks like grass, and dry standing grass looks poorer than it is.
- Ground that's never clear, such as a lake, is taken to be like the rest of its area. So it counts
  toward Days, and only Seen leaves it out.
- The grids can't show whether they still have Sentinel-2's offset, so taking it off is the
  assistant's job. If it's left on, shadows pass for clear ground.
- A `crs` in areas.geojson isn't read, so boundaries and plots in another datum are shifted without
  a word.
- In a plan, moves take no time, grass doesn't regrow and the herd is never split. It knows nothing
  of distance or water, and may move the herd every day. It doesn't look for the fewest moves, and
  may eat an area's whole share just before its reserve begins.
- A heading of reserves.csv is a date only if all of it is one, written as in 2027-01-01. So if
  `from` is the first column, a reserve with no end can be lost when its row is joined to the
  heading, as in `from,to,area,note2027-01-01,,River Flats`.
- Only a weight that's far from the fit is pointed out. Smaller slips pass, as may any among very
  few measurements. A very poor fit isn't refused, so look at the report's line about it.
- A measurement that's repeated counts twice, even toward the three that are needed.
- Red and infrared bands that are mixed up aren't noticed, and nor is one band that's given twice,
  or a boundary that crosses itself.
- Scenes that are dated after the report, or are in a subfolder, are passed over silently.
- A corner that's meant to be on another area's side has to be on it to eight places. If a cell's
  centre falls in the sliver between them, the areas overlap, or that cell is in neither.
- A mistyped corner that's within 500 km of the grid still passes for real ground.
- Scenes mustn't be changed during a run, or the report may mix their old and new readings.
- It won't follow a link that leads out of the survey's folder, such as a scenes/ that's on another
  disk.
- Each recent scene keeps two files open. With a limit of 1,024 open files, a `--max-age` that takes
  in over about 500 scenes exits with 2, and says to raise the limit.
- If an option is given twice, the last one counts, without a word.

## How fast it is
A whole Sentinel-2 tile (120 million cells) with six cloudy scenes and 2,500 areas takes about
0.17 s on four cores and 13 MB, once the files are cached. Over half of that time is the system
reading the scenes. These lines time it, and take 2.9 GB of disk:

    python3 slow/make_district.py tmp/district
    python3 slow/time_district.py tmp/district tmp/grazing-days

Memory grows with the areas and the grid's width. Ten tiles side by side, with 25,000 areas, take
about 130 MB. Long edges off the grid cost memory too: 100 corners that are 500 km south of one
tile take about 200 MB.

A year's plan for 2,500 areas with a few reserves each adds under 0.1 s and about 4 MB, whether
grass is plentiful or scarce. For 25,000 such areas it adds up to about 0.7 s and 80 MB.

Awkward reserves take much longer. The slowest plan that's known is a year for 2,500 areas of a day
each, with all but the first 270 reserved after 96 days. It has taken from 1.7 s to 3.4 s, depending
on the machine and its load, and about as long with 25,000 areas. Other reserves may be slower
still. slow/make_slow_plan.py writes that survey.

## What's proved
These hold for every run that gives a report. That the program always finishes, and never stops on a
panic, isn't proved. The proofs begin once the options and the files have been read, and end at the
numbers that the report is printed from. So a reserve is proved to be kept, but reading it from
reserves.csv is only tested.

### The suggestion
- No day of a suggested stay is in a reserve of that area, or of any area that has one of its cells.
  The area is clear enough, and its estimated grass lasts the stay.
- If the herd can stay for a day in the area that `--at` names, that area is suggested, until its
  Days run out or a reserve begins. Otherwise, and without `--at`, the longest stay is suggested.
- An area is unknown exactly when less of it is clear than `--min-clear` asks.
- Days and Seen are the most whole days that the estimated grass would last, for the herd and the
  share that the options give.

### The plan, with or without `--at`
- Its rows have each day from the report's date to `--until` exactly once, in order.
- It never puts the herd in an unknown area, or on a cell that's reserved that day. Its stays in an
  area add up to no more than that area's Days, and Left is what remains of them.
- No other plan that keeps those rules feeds more days, by the last day or by any earlier one. So
  the herd is short for no longer than it has to be, and no sooner. The count of fed days is exact.
- The share of the herd that "could be fed throughout" is the greatest whole percentage that some
  plan would feed every day. It only says "Not even 1%" if no plan would feed that.

### The cells
- An area's clear and hidden cells add up to its size, whatever the scenes hold.
- Its clear count, total forage and Age are what the plain integer rules give for its own cells.
  Each cell counts once, by its latest clear reading in the recent scenes that were found, and is
  hidden if it has none. This assumes that the scenes' files don't change during the run.
- The SIMD masking and the SIMD forage match their plain integer versions.
- Hidden ground adds no forage, no cell gets more than the heaviest measurement, and greener ground
  never gets less.

### The measurements
- The count of those that are too old is exact, and the ones that are used or named as left out add
  up to the rest.
- No reading is looked up for one that's too old. Every weight that's used comes from a measurement
  that isn't too old, including the heaviest, which limits each cell's forage.
- One is picked out to be checked just when the line misses some used measurement by over twice
  their mean weight. It's the one that's missed by most, and the first of equals.

### The boundaries
These hold once the corners and the grid have been read to eight decimal places.

- An area has just the cells whose centres are inside its boundary and in none of its holes. Where a
  line crosses itself, ground that it goes round twice is outside it.
- A corner that's too far off the grid is always refused, before its area's cells are worked out. No
  corner on the grid counts as too far off. That the limit is 500 km is only tested.
- A hole is only refused if it has a cell that's outside the boundary or in another hole.
- No cell is in two areas, or twice in one, and areas are only refused as overlapping if one is.

src/promises.stet spells out what's proved of a whole report. src/cell.stet has the plain integer
rules, and src/ground.stet says how those add up over an area. `stet prove` checks the proofs.

## What's only tested
`stet test --scripts` runs the tests. They cover the following, which no proof does.

- The options are read as they're given, and today's date is found.
- The scenes are found, their headers are read, and the right bytes are read from a scene's two
  files.
- reserves.csv and grass.csv are read rightly, so that each reserve goes to the area that it names,
  and none is lost but for the limit above.
- Of several mistakes, the right one is told.
- Each area gets its own corners from areas.geojson. The program's quick reader is compared with the
  JSON library on generated and damaged files. Just three of its steps are proved: cutting the file
  into chunks with no byte lost or repeated, reading most plain decimals to eight places, and
  pairing the names and the shapes that it finds in order.
- All other corners, the plots and the headers are read exactly to eight places, and each plot is
  put in the right cell. test/bricks.py checks that adjoining areas share out their cells, at any
  angle.
- The fast and the plain way of finding a boundary's cells split them into the same runs, and a
  refusal names the right overlap or corner.
- The plain rules for greenness and forage, and how much each animal eats, are the ones under "How
  it estimates".
- A report is the same without the measurements that are too old, apart from their count.
- A plan starts in `--at`'s area and stays for as long as it can. Each other stay is the longest,
  and the right one of equals. Drawn plans of up to a week are compared with every possible plan,
  and longer ones with a slow model.
- `--at` is only refused if no area has its name. Its line rightly says to stay or to leave, and it
  leaves the rest of the report alone.
- A plan counts its days on hidden ground and its unknown areas, and `--until` keeps to its limits.
  test/year_plan.py checks and times a year's plans for 2,500 areas in the built program.
- The measurements are matched with readings, those that are dated after the report are left out,
  the right ones are named, and the line is fitted to the rest. Every estimate of grass rests on
  that line.
- "Check line …" is printed, and gives the right line of grass.csv.
- The table's kg/ha, the choice among equal suggestions, the map, and the printed words and dates
  are right.

The tests also compare the areas' numbers with a cell-by-cell model, with up to seven scenes and
with gaps between the reads. test/cloudy_district.py does that for the built program's table, and
test/every_reading.stet runs all 100 million readings that can be clear through its vector code.

The program has only been run on made-up scenes.

## Where the code is
Start at `prepare_report` in src/main.stet, which joins the steps. survey.stet reads the folder,
fits the line and starts the sweep over the scenes, which is in sweep.stet and strip.stet.
advice.stet makes the suggestion, moves.stet makes the plan, and report.stet words them. A module's
tests are beside it, src/end_to_end/ tries the whole command a subject at a time, and the scripts in
test/ try the built program.
