#!/usr/bin/env python3
"""Checks that areas laid like bricks, at any angle, share out all the cells of their wall.

Each brick's corners lie partway along the sides of those in the next row, as nearly as eight
decimal places can put them. The areas are mostly off the grid, so that the scene can be tiny.
"""
import json
import math
import os
import random
import subprocess
from array import array
from pathlib import Path

WEST, NORTH, ROWS, ACROSS, BRICK = 180_005, 9_789_995, 10, 10, 2000
PLACE = f"ULXMAP {WEST}\nULYMAP {NORTH}\nXDIM 10\nYDIM 10\n"


def write_survey():
    os.makedirs("wall/scenes", exist_ok=True)
    for band, values in [("red", [1750, 1000, 250]), ("infrared", [2250, 3000, 3750])]:
        Path(f"wall/scenes/2027-01-03-{band}.bil").write_bytes(array("H", values).tobytes())
        header = f"BYTEORDER I\nNBITS 16\nNROWS 1\nNCOLS 3\n{PLACE}"
        Path(f"wall/scenes/2027-01-03-{band}.hdr").write_text(header)
    plots = [f"2027-01-03,{WEST + 10 * i},{NORTH},{500 * (i + 1)}\n" for i in range(3)]
    Path("wall/grass.csv").write_text("date,east,north,kg_per_ha\n" + "".join(plots))
    Path("wall/reserves.csv").write_text("area,from,to\n")


def total_cells(boxes, angle):
    """Each box is its left, bottom, right and top, in bricks, before the wall is turned."""
    cos, sin = BRICK * math.cos(angle), BRICK * math.sin(angle)
    features = []
    for i, (left, bottom, right, top) in enumerate(boxes):
        corners = [(left, bottom), (right, bottom), (right, top), (left, top)]
        turned = [(WEST + 3 + x * cos - y * sin, NORTH + 3 + x * sin + y * cos) for x, y in corners]
        ring = [[round(east, 8), round(north, 8)] for east, north in turned]
        geometry = {"type": "Polygon", "coordinates": [ring]}
        features.append({"properties": {"name": f"brick-{i}"}, "geometry": geometry})
    Path("wall/areas.geojson").write_text(json.dumps({"features": features}))

    command = [os.environ["PROGRAM"], "wall", "--cattle", "1", "--on", "2027-01-07"]
    lines = map(str.split, subprocess.check_output(command, text=True).splitlines())
    sizes = [words[2] for words in lines if len(words) == 10 and words[1].startswith("brick-")]
    assert len(sizes) == len(boxes), sizes
    return sum(int(size.replace(",", "")) for size in sizes)


write_survey()
for seed in range(100):
    rng = random.Random(seed)
    angle, bricks = rng.uniform(0, 2 * math.pi), []
    for row in range(ROWS):
        joints = [0, *(i + rng.uniform(-0.4, 0.4) for i in range(1, ACROSS)), ACROSS]
        bricks += [(left, row, right, row + 1) for left, right in zip(joints, joints[1:])]
    assert total_cells(bricks, angle) == total_cells([(0, 0, ACROSS, ROWS)], angle), seed
