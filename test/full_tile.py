#!/usr/bin/env python3
"""Runs a whole Sentinel-2 tile, 10,980 cells on a side, with six scenes and 100 areas.

Only the oldest scene is complete, so nearly every cell has to be looked for in all six.
"""
import os
import shutil
import subprocess
import sys
import time
from pathlib import Path

from survey_folder import SurveyFolder, grass

SIDE, ACROSS = 10_980, 10
AREA_SIDE = SIDE // ACROSS

if shutil.disk_usage(".").free < 600_000_000:
    Path(os.environ["SKIP_FILE"]).write_text("the scenes need 600 MB of disk")
    sys.exit(0)


def ring(row, column):
    steps = [(0, 0), (0, 1), (1, 1), (1, 0)]
    return [[(column + x) * AREA_SIDE * 10, -(row + y) * AREA_SIDE * 10] for x, y in steps]


# Every ninth column is cloud, and the others get greener from west to east.
levels = [1 + column * 7 // ACROSS for column in range(ACROSS)]
cells = [grass(levels[x // AREA_SIDE]) if x % 9 else (6000, 6500) for x in range(SIDE)]
folder = SurveyFolder("tile", SIDE, SIDE, first_centre=(5, -5), cell_size=10)
folder.write_scene("2027-01-01", *zip(*cells), times=SIDE)

# The newer scenes have ten rows of shadow, and then no data.
for day in range(2, 7):
    folder.write_scene(f"2027-01-0{day}", [200] * SIDE, [800] * SIDE, times=10)

folder.write_areas({f"area-{row}-{column}": ring(row, column) for row in range(ACROSS) for column in range(ACROSS)})
folder.write_reserves([("area-0-9", "2027-01-01", "")])
folder.write_measurements(("2027-01-01", i * AREA_SIDE * 10 + 15, -5, 500 * levels[i]) for i in range(ACROSS))

start = time.monotonic()
command = [os.environ["PROGRAM"], "tile", "--cattle", "10000", "--on", "2027-01-07"]
report = subprocess.run(command, check=True, capture_output=True, text=True).stdout
print(f"the report took {time.monotonic() - start:.2f} s")

table = {words[1]: words[2:9] for words in map(str.split, report.splitlines()) if len(words) == 10}
for row in range(ACROSS):
    for column, level in enumerate(levels):
        size, weight = AREA_SIDE**2, 500 * level
        clear = size * 8 // 9
        days = [cells * weight // 100 // 2 // 62_500 for cells in (size, clear)]
        expected = [f"{number:,}" for number in [size, clear, size - clear, 6, weight, *days]]
        assert table[f"area-{row}-{column}"] == expected, (row, column, expected, report)
assert "Suggested: area-1-9, for about 337 days." in report, report
