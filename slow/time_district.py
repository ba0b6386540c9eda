"""Times ten reports on a survey from make_district.py, for different herds and dates.

    python3 slow/time_district.py FOLDER PROGRAM...

The programs take turns, and have to print the same reports.
"""
import statistics
import subprocess
import sys
import time

ROUNDS = 5
REPORTS = [
    f"--on 2027-01-{5 + i:02} --cattle {200 + 150 * i} --sheep {300 * (i % 3)} --goats {250 * (i % 4)}"
    for i in range(10)
]

folder, programs = sys.argv[1], sys.argv[2:]
seconds, peak_kb, printed = {program: [] for program in programs}, dict.fromkeys(programs, 0), {}
for _ in range(ROUNDS):
    for program in programs:
        start = time.monotonic()
        for options in REPORTS:
            command = ["time", "--format=%M", program, folder, *options.split()]
            run = subprocess.run(command, check=True, capture_output=True)
            peak_kb[program] = max(peak_kb[program], int(run.stderr))
            assert printed.setdefault(options, run.stdout) == run.stdout, f"{program} differs: {options}"
        seconds[program].append(time.monotonic() - start)

for program in programs:
    print(f"{program}: {statistics.median(seconds[program]):.2f} s, {peak_kb[program] / 1024:.1f} MB")
