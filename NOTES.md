# Notes

## Open questions
- Should a heading of reserves.csv that only ends in a date be a mistake too? For now it isn't. So
  if `from` is the first column, a reserve with no end that's joined to the heading can still be
  lost, as in `from,to,area,note2027-01-01,,River Flats`.
- Should a heading such as 1/2/27 count as a date? For now only one that's written as in 2027-01-01
  does, since reserves.csv takes no other dates.

## Rules that must always hold
1. An area that the committee has reserved is never suggested, and no suggested stay runs into a
   reserve.
2. An area with too little clear ground is reported as unknown, and is never suggested.
3. Clear and hidden cells add up exactly to each area's size.
4. Each cell's estimate comes from its latest clear reading, and never from a cloud or a shadow.
5. The SIMD estimates match the plain integer version exactly.
6. The herd is never promised more days than the estimated forage would feed it, and no ground is
   credited with more grass than anyone measured.
7. No cell is in two areas, so reserved ground can't be suggested under another name. An area's
   numbers come from its own cells alone.
8. A measurement that's too old never changes the map, the table or the suggestion.
9. Each measurement is either used, named as left out, or counted as too old, and only one of these.
10. A plan never puts the herd on reserved or unknown ground, or takes more than an area's Days, and
    it has each day exactly once.
11. A plan never leaves the herd short for more days than it has to be.
12. `--at` never changes the map, the table of areas or the notes at the report's end.
13. Nothing in a row of reserves.csv is passed over unless it has a heading of its own.
14. A cell is in an area just when its centre is, by the files' numbers to eight places.

## Other rules
- An area may be suggested for the days before its reserve begins, and the suggestion says when that
  is.
- An area that's under 60% clear is unknown, by default. Days takes hidden ground to be like the
  rest, with Seen beside it.
- Taking off Sentinel-2's offset is the assistant's job, since the grids can't show whether they
  still have it.
- Scenes mustn't be changed during a run, and scenes/ can't be a link out of the folder.
- A `crs` in areas.geojson isn't read, so boundaries and plots in another datum are shifted without
  a word.
- A cell whose centre is on a border goes to the area east or south of it.
- A polygon's first ring is its boundary, and the others are holes. A hole is an error if it has a
  cell that's outside the boundary or in another hole.
- A corner that's too far off the grid is refused before any of its area's cells are worked out. The
  error gives the area and its first such corner, unless one of its corners isn't on Earth.
- An area that has no cell, or is larger than the Earth, is an error.
- Without `--on`, the date is today's in the machine's time zone. Later scenes and measurements
  aren't used.
- A measurement takes the clear reading that's nearest in time, within 10 days, and the earlier of
  two. One that can't be used is named in the report.
- A measurement that's too old is counted and never named, even if it's off the grid too. The count
  comes before the named lines, in the report and in the error that no line fits. Its own line still
  has to be well formed.
- The fit's miss of a measurement is from the kg/ha that its cell gets, which is never under 0 or
  over the heaviest weight. That goes for the mean miss, and for the line that's to be checked.
- There's no report if the usable measurements span under 0.05 NDVI, or if their grass doesn't rise
  with greenness or rises impossibly fast. A measurement is at most 50,000 kg/ha.
- Ground under an NDVI of 0.1 is bare, and has no forage. NDVI is counted in 1,024ths, rounded down,
  so that's 102 of them, and the span of 0.05 is 51.
- Days are rounded down, and allow for no regrowth and no other herds. Of equal stays, the area
  that's first in areas.geojson is suggested. A stay of no days isn't.
- A wrong `--until` is refused before any of the survey's files are read.
- A plan feeds whole days only, so what's left of a day's grass in several areas isn't added up. It
  may move the herd every day.
- Of a plan's equal stays, the area with the most unused Days wins, even if its reserves or the
  plan's end leave no time to use them.
- The share of the herd that could be fed may count on an area whose Days is 0 for the whole herd,
  and on hidden ground. The line on hidden ground is only about the plan that's printed.
- With `--at`, the herd can't stay in an area that's reserved that day or unknown. It "has to
  leave", with no reason given.
- `--at` never changes which of a plan's days are fed, so staying on never brings a shortage
  forward. The first stay ends early if a later day needs that, so the herd may have to leave an
  area that has grass, and may come back to it.
- A wrong `--at` is refused as soon as the areas have been read, before any mistake in reserves.csv
  or grass.csv.
- Names match whatever their case. A reserve for an unknown area, a missing reserves.csv and a
  misnamed .bil file are errors. So is a scene that lacks a header, or lacks a grid that's needed.
  Other files in scenes/, such as a .tif, are passed over.
- A name is the same throughout a report. Invisible direction marks are left out of it, and other
  characters that aren't safe to print become U+FFFD. Those marks still count when names are
  matched.
- A CSV cell with both a line break and a comma is an error, since a stray quote may have joined
  several rows.
- In reserves.csv, a cell or a heading that's only spaces is blank. In grass.csv, other columns are
  passed over even if they have no heading.
- Cells have to be at least 1 m across, to eight places, and grids little-endian. A header's NODATA
  or NODATA_value can't be from 1 to 10,000.
- A character of the map shows the area that has most of it, and is hidden unless over half of it is
  clear. Areas after the 62nd share the mark `*`.
