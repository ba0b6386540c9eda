#!/usr/bin/env python3
"""Checks that areas laid like bricks, at any angle, share out all the cells of their wall.

Each brick's corners lie partway along the sides of those in the next row, as nearly as eight
decimal places can put them. The areas are mostly off the grid, so that the scene can be tiny.
"""
import math
import os
import random
import subprocess

from survey_folder import SurveyFolder, grass

WEST, NORTH, ROWS, ACROSS, BRICK = 180_005, 9_789_995, 10, 10, 2000

folder = SurveyFolder("wall", rows=1, columns=3, first_centre=(WEST, NORTH), cell_size=10)
folder.write_scene("2027-01-03", *zip(*map(grass, [1, 4, 7])))
folder.write_measurements(("2027-01-03", WEST + 10 * i, NORTH, 500 * (i + 1)) for i in range(3))
folder.write_reserves([])


def total_cells(boxes, angle):
    """Each box is its left, bottom, right and top, in bricks, before the wall is turned."""
    cos, sin = BRICK * math.cos(angle), BRICK * math.sin(angle)
    rings = {}
    for i, (left, bottom, right, top) in enumerate(boxes):
        corners = [(left, bottom), (right, bottom), (right, top), (left, top)]
        turned = [(WEST + 3 + x * cos - y * sin, NORTH + 3 + x * sin + y * cos) for x, y in corners]
        rings[f"brick-{i}"] = [[round(east, 8), round(north, 8)] for east, north in turned]
    folder.write_areas(rings)

    command = [os.environ["PROGRAM"], "wall", "--cattle", "1", "--on", "2027-01-07"]
    lines = map(str.split, subprocess.check_output(command, text=True).splitlines())
    sizes = [words[2] for words in lines if len(words) == 10 and words[1].startswith("brick-")]
    assert len(sizes) == len(boxes), sizes
    return sum(int(size.replace(",", "")) for size in sizes)


for seed in range(100):
    rng = random.Random(seed)
    angle, bricks = rng.uniform(0, 2 * math.pi), []
    for row in range(ROWS):
        joints = [0, *(i + rng.uniform(-0.4, 0.4) for i in range(1, ACROSS)), ACROSS]
        bricks += [(left, row, right, row + 1) for left, right in zip(joints, joints[1:])]
    assert total_cells(bricks, angle) == total_cells([(0, 0, ACROSS, ROWS)], angle), seed
