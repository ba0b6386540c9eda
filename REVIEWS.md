# Reviews

## 2027-01-07, at 5142fd9
One bug was found.

### Bug: areas that only share a border can be refused as overlapping, or lose cells
Take the example, leave just the heading in reserves.csv, and use this areas.geojson. North's second
corner lies exactly on the common border, which rises 1 m in 3, so it doesn't change North's shape.

```json
{"type": "FeatureCollection", "features": [
 {"type": "Feature", "properties": {"name": "North"}, "geometry": {"type": "Polygon", "coordinates":
  [[[180000, 9786000], [181500.0012, 9786500.0004], [183000, 9787000], [180000, 9787000], [180000, 9786000]]]}},
 {"type": "Feature", "properties": {"name": "South"}, "geometry": {"type": "Polygon", "coordinates":
  [[[180000, 9786000], [183000, 9786000], [183000, 9787000], [180000, 9786000]]]}}]}
```

Run it with `--on 2027-01-07 --cattle 600`.

- **The right answer** is the report that comes without that corner: North has 145 cells, and South
  has 155 and 16 days. NOTES.md says that a cell is in an area if its centre is, and that a centre
  on a border goes east or south. README.md said that areas are only refused if they share a cell.
- **The program** exits with 1 and no report: "North overlaps South at east 182850, north 9786950".
- With that corner in South's ring instead, after `[183000, 9787000]`, it exits with 0 and gives
  South 145 cells and 15 days. Ten cells are in neither area, and nothing says so.

The numbers needn't be chosen. Any area that's split in two gets such a corner on its neighbour's
border. I laid adjoining areas out like bricks, at a random angle and with all their decimals, on a
tile of 10 m cells. It refused 3 of 20 such maps with 25 areas (25 km across), 6 of 20 with 100
(50 km), and all 20 with 2,500 (75 km). Each time, exact arithmetic on the file's decimals put the
named cell's centre in just one area.

### For the owner to decide
Each of these exits with 0. The figures are for README.md's herd, where North Plain has 49 days.
- **Should a repeated line of grass.csv count twice?** Lines 2 and 5 alone, each entered twice, pass
  for the three measurements that are needed. North Plain gets 59 days, and the report says that
  greenness "fits 4 grass measurements to about 0 kg/ha".
- **Should a very poor fit be refused?** With 1390 typed as 13900, North Plain gets 62 days, and
  River Flats 283 for its 94. The only signs are the map's key and a fit "to about 2250 kg/ha".
- **Should mixed-up bands be noticed?** With 2027-01-03's two grids swapped, North Plain gets 8 days
  and Dry Wells is suggested. One band given twice passes too.
- **Should "has to leave" give its reason?** With `--until 2027-03-31`, it's said of North Plain
  with all its 49 days underfoot. The words are the same for East Hills, which is only under cloud.

The limits that the owner has already accepted behave as README.md says, and give no warning.
Sentinel-2's offset passes 34 of North Plain's hidden cells as clear. A corner that's mistyped by
1 km takes Dry Wells from 35 days to 41. A `crs` is ignored. A scene that's rewritten during a run
gives a report that's neither the old one nor the new.

### What else was tried
- Some 21,000 drawn surveys were each run five ways, with and without `--at` and `--until`, against
  a separate model. The tables, suggestions, plans of up to 60 days, percentages and left-out
  measurements all agreed.
- Spreadsheets' CSV, stray quotes, odd names, nested and repeated GeoJSON, files cut short, links, a
  named pipe, time zones, lost output, and the limits of the dates and the herd. None gave a panic.
- A whole tile, 1,000 scenes, 45,000 measurements, 100,000 holes and a million corners each took
  under a second.
- The slowest plan took about 2 s, where README.md has 0.6 s for made-up reserves. It was a year for
  2,500 areas of a day each, all but the first 270 of them reserved after 96 days.
