"""Writes the made-up survey in this folder: five areas, three cloudy scenes and some grass plots."""
import json
import math
import random
import struct
from pathlib import Path

HERE = Path(__file__).parent
COLUMNS, ROWS, CELL = 76, 56, 100
WEST, NORTH = 180_000, 9_790_000

# Corners and plots are (column, row), and a cloud is (column, row, radius).
CALVES = [(9, 31), (20, 29), (24, 40), (13, 44)]
AREAS = {
    "North Plain": [[(8, 3), (40, 0), (44, 19), (28, 25), (2, 20)]],
    "East Hills": [[(40, 0), (66, 4), (76, 24), (56, 29), (44, 19)]],
    "Dry Wells": [[(2, 20), (28, 25), (36, 54), (12, 53), (0, 40)], CALVES],
    "Calf Pasture": [CALVES],
    "River Flats": [[(28, 25), (44, 19), (56, 29), (76, 24), (68, 49), (36, 54)]],
}
CLOUDS = {
    "2026-12-24": [(60, 12, 14), (30, 10, 7), (14, 24, 6)],
    "2026-12-29": [(57, 14, 15), (50, 44, 8), (28, 9, 8)],
    "2027-01-03": [(62, 13, 16), (29, 11, 7), (24, 48, 6)],
}
PLOTS = [(10, 10), (20, 17), (6, 42), (16, 36), (30, 40), (40, 30), (50, 38), (62, 40), (60, 12)]


def metres(column, row):
    return [WEST + column * CELL, NORTH - row * CELL]


def greenness(column, row):
    def patch(x, y, radius):
        return math.exp(-((column - x) ** 2 + (row - y) ** 2) / radius**2)

    return 0.16 + 0.4 * patch(52, 38, 17) + 0.4 * patch(16, 36, 7) + 0.22 * patch(18, 8, 16)


def reading(column, row, clouds):
    def is_under_cloud(x, y):
        return any(math.hypot(x - east, y - south) < radius for east, south, radius in clouds)

    if is_under_cloud(column, row):
        return 5800, 6200
    ndvi = greenness(column, row) + random.uniform(-0.02, 0.02)
    light = 0.25 if is_under_cloud(column + 2, row + 2) else 1
    return round(1900 * (1 - ndvi) * light), round(1900 * (1 + ndvi) * light)


def write_scene(date, clouds):
    cells = [reading(column, row, clouds) for row in range(ROWS) for column in range(COLUMNS)]
    for band, values in zip(["red", "infrared"], zip(*cells)):
        (HERE / f"scenes/{date}-{band}.bil").write_bytes(struct.pack(f"<{len(values)}H", *values))
        (HERE / f"scenes/{date}-{band}.hdr").write_text(
            f"BYTEORDER I\nLAYOUT BIL\nNROWS {ROWS}\nNCOLS {COLUMNS}\nNBANDS 1\nNBITS 16\n"
            f"ULXMAP {WEST + CELL // 2}\nULYMAP {NORTH - CELL // 2}\nXDIM {CELL}\nYDIM {CELL}\n"
        )


def feature(name, rings):
    coordinates = [[metres(*corner) for corner in ring + ring[:1]] for ring in rings]
    geometry = {"type": "Polygon", "coordinates": coordinates}
    return json.dumps({"type": "Feature", "properties": {"name": name}, "geometry": geometry})


def plot(column, row):
    east, north = metres(column, row)
    weight = round(3000 * greenness(column, row) - 300 + random.uniform(-120, 120), -1)
    return f"2027-01-02,{east + 50},{north - 50},{weight:.0f}\n"


random.seed(1)
(HERE / "scenes").mkdir(exist_ok=True)
for date, clouds in CLOUDS.items():
    write_scene(date, clouds)

features = ",\n".join(feature(name, rings) for name, rings in AREAS.items())
(HERE / "areas.geojson").write_text(f'{{"type": "FeatureCollection", "features": [\n{features}\n]}}\n')
(HERE / "grass.csv").write_text("date,east,north,kg_per_ha\n" + "".join(plot(*at) for at in PLOTS))
(HERE / "reserves.csv").write_text(
    "area,from,to\nRiver Flats,2026-11-01,2027-06-30\nCalf Pasture,2026-01-01,\n"
    "Dry Wells,2027-02-01,2027-04-30\n"
)
