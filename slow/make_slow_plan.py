"""Writes the survey whose plan is the slowest that's known, to time the program on.

    python3 slow/make_slow_plan.py FOLDER [--across AREAS] [--open AREAS] [--days DAYS]
    time PROGRAM FOLDER --on 2027-01-07 --cattle 40 --until 2028-01-07

Each area feeds that herd for a day, and all but the first few are reserved after some days. So the
later days need every one of those few, and each is tried in vain for each of the earlier days.
"""
import argparse
import sys
from datetime import date, timedelta
from pathlib import Path

sys.path.append(str(Path(__file__).parent.parent / "test"))
from survey_folder import SurveyFolder, grass

TODAY = date(2027, 1, 7)

parser = argparse.ArgumentParser()
parser.add_argument("folder")
parser.add_argument("--across", type=int, default=50, help="areas in each of the grid's 50 rows")
parser.add_argument("--open", type=int, default=270, help="areas that are never reserved")
parser.add_argument("--days", type=int, default=96, help="days until the others are")
options = parser.parse_args()
ROWS, ACROSS = 50, options.across
areas = range(ROWS * ACROSS)


def ring(area):
    row, column = divmod(area, ACROSS)
    return [[(column + x) * 100, -(row + y) * 100] for x, y in [(0, 0), (0, 1), (1, 1), (1, 0)]]


# Each area is one cell, and the grass is measured in one more row.
folder = SurveyFolder(options.folder, ROWS + 1, ACROSS, first_centre=(50, -50), cell_size=100)
folder.write_scene(TODAY, *zip(*map(grass, [1] * len(areas) + [1, 2, 3])))
folder.write_measurements((TODAY, 100 * level - 50, -100 * ROWS - 50, 500 * level) for level in [1, 2, 3])
folder.write_areas({f"area-{i}": ring(i) for i in areas})
folder.write_reserves((f"area-{i}", TODAY + timedelta(options.days), "") for i in areas[options.open :])
