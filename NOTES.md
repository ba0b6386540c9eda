# Notes

## Rules that must always hold
1. The herd is never sent to reserved ground: no day of a suggested stay or of a plan is in a
   reserve.
2. An area with too little clear ground is reported as unknown, and is never suggested or used in a
   plan.
3. A cell is in an area just when its centre is, by the files' numbers to eight places. No cell is
   in two areas, so reserved ground can't be suggested under another name.
4. An area's numbers come from its own cells alone, and its clear and hidden cells add up exactly to
   its size.
5. Each cell's estimate comes from its latest clear reading, and never from a cloud or a shadow.
6. The SIMD estimates match the plain integer version exactly.
7. The herd is never promised more days than the estimated forage would feed it, so a plan takes no
   more than an area's Days. No ground is credited with more grass than anyone measured.
8. Each measurement is either used, named as left out, or counted as too old, and only one of these.
   One that's too old never changes the map, the table or the suggestion.
9. A plan has each day exactly once, and never leaves the herd short for more days than it has to
   be.
10. `--at` never changes the map, the table of areas or the notes at the report's end.
11. Nothing in a row of reserves.csv is passed over unless it has a heading of its own.

## Other rules
**The files**
- Only the first mistake is told. A wrong `--until` comes before any file is read, and an
  areas.geojson that can't be read comes before anything else in the folder. A wrong `--at` comes as
  soon as the areas have been read, before any mistake in reserves.csv or grass.csv.
- A missing reserves.csv, a reserve for an area that isn't there and a misnamed .bil file are
  errors. So is a scene that lacks a header, or lacks a grid that's needed. Other files in scenes/,
  such as a .tif, are passed over.
- Cells have to be at least 1 m across, to eight places, and grids little-endian. A header's NODATA
  or NODATA_value can't be from 1 to 10,000.
- A CSV cell with both a line break and a comma is an error, since a stray quote may have joined
  several rows.
- In reserves.csv, a cell or a heading that's only spaces is blank. In grass.csv, other columns are
  passed over even if they have no heading.

**The areas**
- A polygon's first ring is its boundary, and the others are holes. A cell whose centre is on a
  border goes to the area east or south of it.
- An area that has no cell, or is larger than the Earth, is an error. The error for a corner that's
  too far off the grid gives the area and its first such corner, unless one of its corners isn't on
  Earth.
- Names match whatever their case, and a name is the same throughout a report. Invisible direction
  marks are left out of it, and other characters that aren't safe to print become U+FFFD. Those
  marks still count when names are matched.
- A character of the map shows the area that has most of it, and is hidden unless over half of it is
  clear. Areas after the 62nd share the mark `*`.

**The measurements**
- A measurement takes the clear reading that's nearest in time, within 10 days, and the earlier of
  two. One that can't be used, or is dated after the report, is named in the report.
- A measurement that's too old is never named, even if it's off the grid too, but its line still has
  to be well formed. The count comes before the named lines, in the report and in the error that no
  line fits.
- The fit's miss of a measurement is from the kg/ha that its cell gets, which is never under 0 or
  over the heaviest weight. That goes for the mean miss, and for the line that's to be checked.
- There's no report if the usable measurements span under 0.05 NDVI, or if their grass doesn't rise
  with greenness or rises impossibly fast. A measurement is at most 50,000 kg/ha.
- Ground under an NDVI of 0.1 is bare, and has no forage. NDVI is counted in 1,024ths, rounded down,
  so that's 102 of them, and the span of 0.05 is 51.

**The suggestion and the plan**
- Days are rounded down, and allow for no regrowth and no other herds. So what's left of a day's
  grass in several areas isn't added up for a plan.
- Of equal stays, the area that's first in areas.geojson is suggested. A stay of no days isn't. If
  the area has a reserve ahead, the suggestion says when that begins.
- Where unused Days decide between a plan's equal stays, they count even if the area's reserves or
  the plan's end leave no time to use them.
- The share of the herd that could be fed may count on an area whose Days is 0 for the whole herd,
  and on hidden ground. The line on hidden ground is only about the plan that's printed.
- A plan may bring the herd back to the area that it had to leave under `--at`. No reason is given
  for leaving.
