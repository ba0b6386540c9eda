#!/usr/bin/env python3
"""Compares the built program's report with a cell-by-cell model, on drawn districts.

Unlike the tests in src/, this runs the real vector code on the real cores, from the boundaries'
text to the printed table. The grid has several belts of strips, and seven scenes with few clouds.
"""
import os
import random
import subprocess
from array import array

from survey_folder import SurveyFolder, grass

ROWS, COLUMNS, DAYS = 150, 8000, [20, 18, 17, 12, 9, 5, 2]
TODAY, CATTLE, HEAVIEST = 21, 20, 3584
METRE = 10**8
CELL = 10 * METRE
LEVELS = [1, 4, 7]
HIDING = [(3001, 6500), (200, 1199), (0, 3000), (600, 10_001)]


def draw_band(rng, least, most):
    pattern = array("H", rng.choices(range(least, most + 1), k=9973))
    return (pattern * (ROWS * COLUMNS // len(pattern) + 1))[: ROWS * COLUMNS]


def draw_scenes(rng):
    """Returns each scene's two bands, newest first. Each cloud hides some of the newest."""
    scenes = [(draw_band(rng, 1, 3000), draw_band(rng, 1200, 10_000)) for _ in DAYS]
    for _ in range(25):
        top, left = rng.randrange(1, ROWS), rng.randrange(COLUMNS - 400)
        height, width = rng.randrange(1, 70), rng.randrange(1, 400)
        for scene in scenes[: rng.randint(1, len(DAYS) + 1)]:
            for band, value in zip(scene, rng.choice(HIDING)):
                for row in range(top, min(top + height, ROWS)):
                    start = row * COLUMNS + left
                    band[start : start + width] = array("H", [value]) * width

    # These are measured, and make a cell's forage four times its greenness.
    for column, level in enumerate(LEVELS):
        scenes[0][0][column], scenes[0][1][column] = grass(level)
    return scenes


def draw_rings(rng):
    """Returns quadrilaterals to eight places of a metre, side by side. Some reach off the grid."""
    rings = []
    for left in range(-100, COLUMNS, 330):
        top = rng.randrange(-20, ROWS - 20)
        corners = [(left, top), (left + 160, top), (left + 160, top + 60), (left, top + 60)]
        moved = [(x + rng.uniform(0, 160), y + rng.uniform(0, 50)) for x, y in corners]
        rings.append([(round(x * CELL), round(-y * CELL)) for x, y in moved])
    return rings


def cells_in(ring):
    """Yields the cells from whose centres a ray going west meets an odd number of edges."""
    edges = [sorted(pair, key=lambda corner: -corner[1]) for pair in zip(ring, ring[1:] + ring[:1])]
    easts, norths = zip(*ring)
    for row in range(-max(norths) // CELL, -min(norths) // CELL + 1):
        y = -row * CELL
        crossing = [(a, b) for a, b in edges if b[1] < y <= a[1]]
        for column in range(min(easts) // CELL, max(easts) // CELL + 1):
            x = column * CELL
            met = [(a[1] - y) * (b[0] - a[0]) <= (x - a[0]) * (a[1] - b[1]) for a, b in crossing]
            if sum(met) % 2:
                yield row, column


def modelled(ring, scenes):
    """Returns an area's days, or None if it's unknown, and its numbers in the table."""
    size, clear, forage, age = 0, 0, 0, None
    for row, column in cells_in(ring):
        size += 1
        if not (0 <= row < ROWS and 0 <= column < COLUMNS):
            continue
        for day, (reds, infrareds) in zip(DAYS, scenes):
            red, infrared = reds[row * COLUMNS + column], infrareds[row * COLUMNS + column]
            if 0 < red <= 3000 and 1200 <= infrared <= 10_000:
                greenness = (infrared - red) * 1024 // (infrared + red)
                clear += 1
                forage += min(4 * greenness, HEAVIEST) if greenness >= 102 else 0
                age = max(age or 0, TODAY - day)
                break

    counts = [f"{number:,}" for number in (size, clear, size - clear)] + [str(age or "-")]
    if 100 * clear < 60 * size:
        return None, counts + ["-", "unknown", "-"]
    # A cell is a hundredth of a hectare, the herd takes half, and each animal eats 6.25 kg a day.
    days, seen = (forage * cells // (clear * 1250 * CATTLE) for cells in (size, clear))
    return days, counts + [f"{number:,}" for number in (forage // clear, days, seen)]


def check(seed):
    rng = random.Random(seed)
    scenes, rings = draw_scenes(rng), draw_rings(rng)
    expected = {f"area-{i}": modelled(ring, scenes) for i, ring in enumerate(rings)}
    best, second = sorted(expected, key=lambda name: -(expected[name][0] or 0))[:2]

    folder = SurveyFolder("district", ROWS, COLUMNS, first_centre=(0, 0), cell_size=10)
    for day, scene in zip(DAYS, scenes):
        folder.write_scene(f"2027-01-{day:02}", *scene)
    folder.write_areas({name: [[x / METRE, y / METRE] for x, y in ring] for name, ring in zip(expected, rings)})
    folder.write_reserves([(best, "2027-01-01", "")])
    folder.write_measurements(("2027-01-20", 10 * column, 0, 512 * level) for column, level in enumerate(LEVELS))

    options = ["--cattle", str(CATTLE), "--on", f"2027-01-{TODAY}"]
    report = subprocess.check_output([os.environ["PROGRAM"], "district", *options], text=True)
    lines = map(str.split, report.splitlines())
    table = {words[1]: words[2:9] for words in lines if len(words) == 10}
    for name, (_, numbers) in expected.items():
        assert table[name] == numbers, (seed, name, numbers, report)
    assert f"Suggested: {second}, for about {expected[second][0]:,} days." in report, (seed, report)
    return {numbers[3] for _, numbers in expected.values()}


ages = set().union(*map(check, range(4)))
assert {str(TODAY - day) for day in DAYS} <= ages, f"some scene dated no area: {ages}"
