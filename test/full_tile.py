#!/usr/bin/env python3
"""Runs a whole Sentinel-2 tile, 10,980 cells on a side, with six scenes and 100 areas.

Only the oldest scene is complete, so nearly every cell has to be looked for in all six.
"""
import json
import os
import shutil
import struct
import subprocess
import sys
import time
from pathlib import Path

SIDE, ACROSS = 10_980, 10
AREA_SIDE = SIDE // ACROSS
HEADER = f"BYTEORDER I\nNBITS 16\nNROWS {SIDE}\nNCOLS {SIDE}\nULXMAP 5\nULYMAP -5\nXDIM 10\nYDIM 10\n"

if shutil.disk_usage(".").free < 600_000_000:
    Path(os.environ["SKIP_FILE"]).write_text("the scenes need 600 MB of disk")
    sys.exit(0)


def write_scene(day, cells, row_count):
    """Repeats one row of (red, infrared) cells. The other rows are left as a hole, of no data."""
    for band, values in zip(["red", "infrared"], zip(*cells)):
        Path(f"tile/scenes/2027-01-0{day}-{band}.hdr").write_text(HEADER)
        row = struct.pack(f"<{SIDE}H", *values)
        with open(f"tile/scenes/2027-01-0{day}-{band}.bil", "wb") as file:
            for _ in range(row_count):
                file.write(row)
            file.truncate(2 * SIDE * SIDE)


def grass(level):
    """The measurements below make this cell 500 kg/ha for each level."""
    return 2000 - 250 * level, 2000 + 250 * level


def area(row, column):
    steps = [(0, 0), (0, 1), (1, 1), (1, 0)]
    ring = [[(column + x) * AREA_SIDE * 10, -(row + y) * AREA_SIDE * 10] for x, y in steps]
    geometry = {"type": "Polygon", "coordinates": [ring]}
    return {"properties": {"name": f"area-{row}-{column}"}, "geometry": geometry}


# Every ninth column is cloud, and the others get greener from west to east.
levels = [1 + column * 7 // ACROSS for column in range(ACROSS)]
os.makedirs("tile/scenes")
write_scene(1, [grass(levels[x // AREA_SIDE]) if x % 9 else (6000, 6500) for x in range(SIDE)], SIDE)
for day in range(2, 7):
    write_scene(day, [(200, 800)] * SIDE, 10)

features = [area(row, column) for row in range(ACROSS) for column in range(ACROSS)]
Path("tile/areas.geojson").write_text(json.dumps({"features": features}))
Path("tile/reserves.csv").write_text("area,from,to\narea-0-9,2027-01-01,\n")
plots = [f"2027-01-01,{i * AREA_SIDE * 10 + 15},-5,{500 * levels[i]}\n" for i in range(ACROSS)]
Path("tile/grass.csv").write_text("date,east,north,kg_per_ha\n" + "".join(plots))

start = time.monotonic()
command = [os.environ["PROGRAM"], "tile", "--cattle", "10000", "--on", "2027-01-07"]
report = subprocess.run(command, check=True, capture_output=True, text=True).stdout
print(f"the report took {time.monotonic() - start:.2f} s")

table = {words[1]: words[2:9] for words in map(str.split, report.splitlines()) if len(words) == 10}
for row in range(ACROSS):
    for column, level in enumerate(levels):
        size, weight = AREA_SIDE**2, 500 * level
        clear = size * 8 // 9
        days = [cells * weight // 100 // 2 // 62_500 for cells in (size, clear)]
        expected = [f"{number:,}" for number in [size, clear, size - clear, 6, weight, *days]]
        assert table[f"area-{row}-{column}"] == expected, (row, column, expected, report)
assert "Suggested: area-1-9, for about 337 days." in report, report
