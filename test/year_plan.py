#!/usr/bin/env python3
"""Plans a year for 2,500 areas, with grass that's plentiful, scarce or awkwardly reserved.

Each plan has to keep to the table and the reserves, and feed the days that a plain matching does,
wherever the herd starts.
"""
import os
import random
import subprocess
from collections import Counter
from datetime import date, timedelta

from survey_folder import SurveyFolder, grass

SIDE, DAY_COUNT, TODAY = 50, 366, date(2027, 1, 7)
AREA_COUNT = SIDE * SIDE
MAX_ADDED_SECONDS = 3  # The aim is one, and this leaves room for a slow machine.


def day(number):
    return TODAY + timedelta(number)


def ring(area):
    row, column = divmod(area, SIDE)
    return [[(column + x) * 100, -(row + y) * 100] for x, y in [(0, 0), (0, 1), (1, 1), (1, 0)]]


def write_survey(areas):
    """Each area is one cell, with a level and reserves. Each level feeds 40 cattle for a day."""
    levels = [level for level, _ in areas] + [column % 8 for column in range(SIDE)]
    folder = SurveyFolder("year", SIDE + 1, SIDE, first_centre=(50, -50), cell_size=100)
    folder.write_scene(TODAY, *zip(*map(grass, levels)))
    folder.write_measurements((TODAY, level * 100 + 50, -SIDE * 100 - 50, 500 * level) for level in range(1, 8))
    folder.write_reserves(
        (f"area-{i}", day(first), day(last)) for i, (_, spans) in enumerate(areas) for first, last in spans
    )
    folder.write_areas({f"area-{i}": ring(i) for i in range(AREA_COUNT)})


def run(cattle, *options):
    """Returns the report's paragraphs, and the processor time that it took."""
    start = os.times().children_user
    command = [os.environ["PROGRAM"], "year", "--cattle", str(cattle), "--on", str(TODAY), *options]
    report = subprocess.run(command, check=True, capture_output=True, text=True).stdout
    return report.split("\n\n"), os.times().children_user - start


def days_that_can_be_fed(days, reserved):
    choices = [[i for i in range(AREA_COUNT) if days[i] and n not in reserved[i]] for n in range(DAY_COUNT)]
    given = [set() for _ in days]

    def feed(number, tried):
        for area in choices[number]:
            if len(given[area]) < days[area]:
                given[area].add(number)
                return True
        for area in choices[number]:
            if area not in tried:
                tried.add(area)
                for other in given[area]:
                    if feed(other, tried):
                        given[area] ^= {other, number}
                        return True
        return False

    return [number for number in range(DAY_COUNT) if feed(number, set())]


def planned_areas(title, plan, days, reserved):
    """Checks the plan's rows, and returns the area of each day that's fed."""
    rows = [line.split() for line in plan.splitlines() if line[0].isdigit()]
    used, planned, at = Counter(), {}, 0
    for first, last, length, left, name in rows:
        spell = range(at, at + int(length))
        assert (first, last) == (str(day(spell[0])), str(day(spell[-1]))), (title, first)
        if name != "(short)":
            area = int(name.removeprefix("area-"))
            used[area] += len(spell)
            assert int(left.replace(",", "")) == days[area] - used[area] >= 0, (title, first)
            assert reserved[area].isdisjoint(spell), (title, first)
            planned.update(dict.fromkeys(spell, area))
        at = spell.stop

    assert at == DAY_COUNT and f"The herd is fed for {len(planned)} of 366 days." in plan, title
    return planned


def check(season, cattle, areas):
    write_survey(areas)
    usual, usual_seconds = run(cattle)
    days = [int(line.split()[7].replace(",", "")) for line in usual[2].splitlines()[1:]]
    reserved = [{n for first, last in spans for n in range(first, last + 1)} for _, spans in areas]
    fed = days_that_can_be_fed(days, reserved)

    for start in [None, 0, 8]:
        options = [] if start is None else ["--at", f"area-{start}"]
        title = " ".join([season, *options])
        report, seconds = run(cattle, "--until", str(day(DAY_COUNT - 1)), *options)
        assert report[:3] + report[4:] == usual[:3] + usual[4:], title

        planned = planned_areas(title, report[3], days, reserved)
        assert list(planned) == fed, title
        if start is not None:
            verdict = "can stay in" if planned.get(0) == start else "has to leave"
            assert report[3].startswith(f"The herd {verdict} area-{start}.\nPlan to "), title

        print(f"{title}: {len(fed)} days fed, added {seconds - usual_seconds:.2f} s")
        assert seconds - usual_seconds < MAX_ADDED_SECONDS, title


def a_few_reserves():
    return [(first, first + random.randrange(120)) for first in random.sample(range(-60, DAY_COUNT), 3)]


def open_only(first, last):
    return [(-1, first - 1), (last + 1, DAY_COUNT)]


def needed_later(first, spare):
    """Some areas offer the longest stay on every early day, but the days from `first` need them."""
    needed = [(2, [])] * ((DAY_COUNT - first) // 2) + [(spare, open_only(first, DAY_COUNT - 1))]
    return needed + [(3, open_only(i % first, i % first)) for i in range(AREA_COUNT - len(needed))]


random.seed(1)
everywhere = range(AREA_COUNT)
check("plentiful", 1, [(random.randrange(1, 8), a_few_reserves()) for _ in everywhere])
check("a day each", 40, [(1, a_few_reserves()) for _ in everywhere])
check("scarce", 280, [(7 if i % 8 == 0 else random.randrange(7), a_few_reserves()) for i in everywhere])
check("just enough", 40, [(3 if i < 122 else 0, a_few_reserves()) for i in everywhere])
check("brief openings", 100, [(random.randrange(8), open_only(i % 350, i % 350 + 3)) for i in everywhere])
check("needed later", 40, needed_later(92, spare=0))
check("all but a day needed later", 40, needed_later(92, spare=1))
