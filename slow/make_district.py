"""Writes a made-up district's survey, to time the program on. It takes 2.9 GB at full size.

    python3 slow/make_district.py FOLDER [--side CELLS] [--across AREAS] [--patch CELLS]

There are six scenes five days apart, each about a third hidden by its own patches of cloud and
shadow. The areas adjoin along wandering borders, and a quarter of them have a reserve.
"""
import argparse
import json
import math
import random
from array import array
from datetime import date, timedelta
from pathlib import Path

CELL, WEST, NORTH = 10, 199_980, 9_800_020
DAYS = [date(2026, 12, 11) + timedelta(5 * i) for i in range(6)]
CORNERS_PER_SIDE, MEASUREMENTS = 50, 300

parser = argparse.ArgumentParser()
parser.add_argument("folder", type=Path)
parser.add_argument("--side", type=int, default=10_980, help="cells along each side of the grid")
parser.add_argument("--across", type=int, default=50, help="areas along each side of the grid")
parser.add_argument("--patch", type=int, default=60, help="a middling cloud's radius, in cells")
options = parser.parse_args()
SIDE, ACROSS = options.side, options.across


def greenness(row, column):
    """It depends only on row + column, so that each row is a slice of one long line."""
    return 0.38 + 0.2 * math.sin((row + column) / 900) + 0.1 * math.sin((row + column) / 70)


def noisy_line(value, spread):
    return array("H", (round(value(i) + random.uniform(-spread, spread)) for i in range(2 * SIDE)))


def hidden_spans():
    """Returns (from, to, kind) for the patches in each row. Each cloud casts a shadow beside it."""
    spans, area = [[] for _ in range(SIDE)], 0
    while area < math.log(1.5) * SIDE**2:  # With their overlaps, they then hide a third.
        x, y = random.randrange(SIDE), random.randrange(SIDE)
        radius = max(1, round(options.patch * 2 ** random.uniform(-2, 1)))
        area += 2 * math.pi * radius**2
        for kind, shift in [("shadow", 3 * radius // 2), ("cloud", 0)]:
            for down in range(-radius, radius + 1):
                half, middle = math.isqrt(radius**2 - down**2), (x + shift) % SIDE
                span = max(middle - half, 0), min(middle + half + 1, SIDE), kind
                spans[(y + shift + down) % SIDE].append(span)
    return spans


def write_scene(day):
    spans = hidden_spans()
    for band, sign, cloud, shadow in [("red", -1, 5800, 300), ("infrared", 1, 6200, 700)]:
        ground = noisy_line(lambda i: 1900 * (1 + sign * greenness(0, i)), 60)
        covers = {"cloud": noisy_line(lambda _: cloud, 900), "shadow": noisy_line(lambda _: shadow, 200)}
        with open(options.folder / f"scenes/{day}-{band}.bil", "wb") as file:
            for row in range(SIDE):
                cells = ground[row : row + SIDE]
                for start, end, kind in spans[row]:
                    cells[start:end] = covers[kind][row + start : row + end]
                file.write(cells)
        (options.folder / f"scenes/{day}-{band}.hdr").write_text(
            f"BYTEORDER I\nLAYOUT BIL\nNROWS {SIDE}\nNCOLS {SIDE}\nNBANDS 1\nNBITS 16\n"
            f"ULXMAP {WEST + CELL // 2}\nULYMAP {NORTH - CELL // 2}\nXDIM {CELL}\nYDIM {CELL}\n"
        )


def border(start, end, is_straight):
    """Returns the corners from start to end, which wander most in the middle."""
    (x, y), across, down = start, end[0] - start[0], end[1] - start[1]
    waves = [(random.uniform(-0.08, 0.08) / n**0.7, n) for n in (1, 2, 3, 5, 9, 17)]
    corners = [start]
    for step in range(1, CORNERS_PER_SIDE):
        t = step / CORNERS_PER_SIDE
        aside = 0 if is_straight else sum(size * math.sin(math.pi * n * t) for size, n in waves)
        aside *= min(1, 6 * t, 6 * (1 - t))
        corners.append((x + t * across - aside * down, y + t * down + aside * across))
    return corners + [end]


def features():
    def along(n):
        return (n + (random.uniform(-0.15, 0.15) if 0 < n < ACROSS else 0)) * SIDE / ACROSS

    lines, edges = range(ACROSS + 1), (0, ACROSS)
    posts = {(r, c): (along(c), along(r)) for r in lines for c in lines}
    east = {(r, c): border(at, posts[r, c + 1], r in edges) for (r, c), at in posts.items() if c < ACROSS}
    south = {(r, c): border(at, posts[r + 1, c], c in edges) for (r, c), at in posts.items() if r < ACROSS}
    for r in range(ACROSS):
        for c in range(ACROSS):
            ring = east[r, c] + south[r, c + 1][1:] + east[r + 1, c][-2::-1] + south[r, c][-2::-1]
            corners = [[round(WEST + x * CELL, 2), round(NORTH - y * CELL, 2)] for x, y in ring]
            geometry = {"type": "Polygon", "coordinates": [corners]}
            yield {"type": "Feature", "properties": {"name": f"Area {r}-{c}"}, "geometry": geometry}


def reserve(name):
    first = DAYS[-1] + timedelta(random.randrange(-60, 60))
    return f"{name},{first},{random.choice(['', first + timedelta(90)])}\n"


def measurement():
    row, column = random.randrange(SIDE), random.randrange(SIDE)
    weight = max(0, round(3000 * greenness(row, column) - 200 + random.uniform(-150, 150)))
    day = DAYS[0] + timedelta(random.randrange(26))
    return f"{day},{WEST + column * CELL + 5},{NORTH - row * CELL - 5},{weight}\n"


random.seed(1)
(options.folder / "scenes").mkdir(parents=True, exist_ok=True)
areas = list(features())
reserved = [area["properties"]["name"] for area in random.sample(areas, len(areas) // 4)]
plots = [measurement() for _ in range(MEASUREMENTS)]
(options.folder / "areas.geojson").write_text(json.dumps({"type": "FeatureCollection", "features": areas}))
(options.folder / "reserves.csv").write_text("area,from,to\n" + "".join(map(reserve, reserved)))
(options.folder / "grass.csv").write_text("date,east,north,kg_per_ha\n" + "".join(plots))
for day in DAYS:
    write_scene(day)
