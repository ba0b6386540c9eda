# Reviews

## 2027-01-07, at 5142fd9
One bug was found.

### Bug: areas that only share a border can be refused as overlapping, or lose cells
Take the example, leave just the heading in reserves.csv, and use this areas.geojson. North's second
corner lies exactly on the common border, which rises 1 m in 3, so it doesn't change North's shape.

```json
{"type": "FeatureCollection", "features": [
 {"type": "Feature", "properties": {"name": "North"}, "geometry": {"type": "Polygon", "coordinates":
  [[[180000, 9786000], [181500.0012, 9786500.0004], [183000, 9787000], [180000, 9787000], [180000, 9786000]]]}},
 {"type": "Feature", "properties": {"name": "South"}, "geometry": {"type": "Polygon", "coordinates":
  [[[180000, 9786000], [183000, 9786000], [183000, 9787000], [180000, 9786000]]]}}]}
```

Run it with `--on 2027-01-07 --cattle 600`.

- **The right answer** is the report that comes without that corner: North has 145 cells, and South
  has 155 and 16 days. NOTES.md says that a cell is in an area if its centre is, and that a centre
  on a border goes east or south. README.md said that areas are only refused if they share a cell.
- **The program** exits with 1 and no report: "North overlaps South at east 182850, north 9786950".
- With that corner in South's ring instead, after `[183000, 9787000]`, it exits with 0 and gives
  South 145 cells and 15 days. Ten cells are in neither area, and nothing says so.

The numbers needn't be chosen. Any area that's split in two gets such a corner on its neighbour's
border. I laid adjoining areas out like bricks, at a random angle and with all their decimals, on a
tile of 10 m cells. It refused 3 of 20 such maps with 25 areas (25 km across), 6 of 20 with 100
(50 km), and all 20 with 2,500 (75 km). Each time, exact arithmetic on the file's decimals put the
named cell's centre in just one area.

### For the owner to decide
Each of these exits with 0. The figures are for README.md's herd, where North Plain has 49 days.
- **Should a repeated line of grass.csv count twice?** Lines 2 and 5 alone, each entered twice, pass
  for the three measurements that are needed. North Plain gets 59 days, and the report says that
  greenness "fits 4 grass measurements to about 0 kg/ha".
- **Should a very poor fit be refused?** With 1390 typed as 13900, North Plain gets 62 days, and
  River Flats 283 for its 94. The only signs are the map's key and a fit "to about 2250 kg/ha".
- **Should mixed-up bands be noticed?** With 2027-01-03's two grids swapped, North Plain gets 8 days
  and Dry Wells is suggested. One band given twice passes too.
- **Should "has to leave" give its reason?** With `--until 2027-03-31`, it's said of North Plain
  with all its 49 days underfoot. The words are the same for East Hills, which is only under cloud.

The limits that the owner has already accepted behave as README.md says, and give no warning.
Sentinel-2's offset passes 34 of North Plain's hidden cells as clear. A corner that's mistyped by
1 km takes Dry Wells from 35 days to 41. A `crs` is ignored. A scene that's rewritten during a run
gives a report that's neither the old one nor the new.

### What else was tried
- Some 21,000 drawn surveys were each run five ways, with and without `--at` and `--until`, against
  a separate model. The tables, suggestions, plans of up to 60 days, percentages and left-out
  measurements all agreed.
- Spreadsheets' CSV, stray quotes, odd names, nested and repeated GeoJSON, files cut short, links, a
  named pipe, time zones, lost output, and the limits of the dates and the herd. None gave a panic.
- A whole tile, 1,000 scenes, 45,000 measurements, 100,000 holes and a million corners each took
  under a second.
- The slowest plan took about 2 s, where README.md has 0.6 s for made-up reserves. It was a year for
  2,500 areas of a day each, all but the first 270 of them reserved after 96 days.

## 2027-01-07, a second review, at d6c5573
One more bug was found, a small one. No code has changed since the review above, so its bug stands.

### Bug: a wide grid's cells are misplaced, if their size isn't whole millimetres
A tile that's been reprojected can have such a size. This makes one row of a tile, with poor and
rich cells in turn, and four plots that are each at a cell's centre.

```python
import json, pathlib, struct
C, N = 9.99649, 10980
d = pathlib.Path("wide")
(d / "scenes").mkdir(parents=True)
for band, row in ("red", [1000] * N), ("infrared", [1500, 3000] * (N // 2)):
    (d / f"scenes/2027-01-03-{band}.bil").write_bytes(struct.pack(f"<{N}H", *row))
    (d / f"scenes/2027-01-03-{band}.hdr").write_text("BYTEORDER I\nNBITS 16\nNROWS 1\n"
        f"NCOLS {N}\nULXMAP 200000\nULYMAP 9790000\nXDIM {C}\nYDIM {C}\n")
plots = [(0, 300), (1, 1200), (10500, 300), (10979, 1200)]
(d / "grass.csv").write_text("date,east,north,kg_per_ha\n"
    + "".join(f"2027-01-03,{200000 + n * C:.2f},9790000,{kg}\n" for n, kg in plots))
(d / "reserves.csv").write_text("area,from,to\n")
ring = [[309000, 9789995], [309756, 9789995], [309756, 9790005], [309000, 9790005]]
(d / "areas.geojson").write_text(json.dumps({"features": [{"properties": {"name": "East"},
    "geometry": {"type": "Polygon", "coordinates": [ring + ring[:1]]}}]}))
```

Run `tmp/main wide --on 2027-01-07 --goats 1`.

- **The right answer** is 76 cells, 750 kg/ha and 379 days, from four measurements that fit exactly.
  By the header, East has the centres of columns 10,904 to 10,979, and NOTES.md says that a cell is
  in an area if its centre is. README.md only allows for rounding the boundaries' corners.
- **The program** exits with 0, and gives 75 cells, 528 kg/ha and 263 days. It says that line 5 of
  grass.csv is "off the grid", though that's the last cell's centre. Line 4 gets the next cell's
  reading without a word, so the other three fit "to about 300 kg/ha".
- With `C = 9.996`, all four are used, and they fit exactly.

The cells are out by up to 5 m at a tile's far side, so it matters most where the grass is patchy.
On slow/make_district.py's smooth ground, scaled to that cell size, 2,439 of the 2,500 areas' Cells
changed, by up to 170, but no area's Days changed by more than 1. At 9.996, just 34 areas' Cells
changed, by up to 2.

### For the owner to decide
Each of these exits with 0. The figures are for the example, with README.md's herd.
- **Should dates that no heading covers be refused in reserves.csv?** Under `area,from,to,,`, the
  row `River Flats,2026-01-01,2026-06-30,2027-01-01,2027-06-30` loses its second reserve, and River
  Flats is suggested for 94 days. A row that's appended to the heading `area,from,to,note` with no
  line break between them is lost too.
- **Should ground that's never clear count as grass?** With a lake, or bright sand, on 205 of Dry
  Wells' 737 cells in every scene, it keeps its 35 days. Only Seen has the true 25. With bush there
  it gets 54, and Seen agrees. README.md names these limits, but the report doesn't.
- **Should a boundary that crosses itself be refused?** With its second and third corners swapped,
  North Plain has 496 cells for its 782, and 31 days for its 49.
- **Should scenes that are passed over be mentioned?** With 2027-01-03 named 2027-03-01, or put in a
  folder inside scenes/, the report rests on the older two. Every Age is the same as before.

### What else was tried
- 1,935 drawn surveys agreed with a separate model in both maps, the table and the fit. They had up
  to 12 scenes, grids from one row to 40,001 rows or columns, areas in several parts and off the
  grid, over 62 areas, plots on cells' corners, and readings at the mask's edges. 97 of them were
  also run on one core, and under valgrind, which has no AVX-512.
- Headers with a byte order mark, CRLF, comments, signed cells and odd NODATA; GDAL's side files;
  CSV with bare CRs, ditto marks and other ways of writing dates and numbers; and repeated, empty
  and extreme options. None gave a panic. Of an option that's given twice, the last counts.
- With a limit of 1,024 open files, an archive of 523 scenes works. If `--max-age` takes them all
  in, it exits with 2 and says to raise the limit.
- On a whole tile, 2,500 long strips, an area in 102,400 parts, a year's plan for as many areas, and
  a year's plan with 335,000 rotating reserves each took under a second.
