#!/usr/bin/env python3
"""Checks that the search pays for its work, on the tables in search.tests.

`stet eval --cost` counts the work of a call, and gives the same count on every run. Each search
here runs out of steps, so it has used its whole budget. A long loop that isn't paid for shows as
more work for each step.
"""
import re
import subprocess
import sys

# Each table, a budget that's a little too small for it, and the most work that a step may take. The
# limits are about a third above what was measured. A step takes more where it looks at a cell.
CASES = [
    ("records", 3_000_000, 8),
    ("bins", 20_000_000, 95),
    ("columns", 6_000_000, 180),
    ("width", 25_000_000, 16),
    ("finds", 2_400_000, 55),
    ("pairs", 30_000_000, 12),
    ("labels", 300_000, 130),
    ("sets", 5_000_000, 115),
]


def work(table, steps):
    call = f"strained_search(:{table}, {steps})"
    command = ["stet", "eval", "search.tests", "--cost", call]
    printed = subprocess.run(command, capture_output=True, text=True, check=True).stdout
    if "=> false" not in printed:
        sys.exit(f"{call} should have been cut short:\n{printed}")
    return int(re.search(r"(\d+) units of work", printed)[1])


failed = False
for table, steps, limit in CASES:
    # With no steps, the work is just that of making the table and its grid.
    per_step = (work(table, steps) - work(table, 0)) / steps
    print(f"{table}: {per_step:.1f} units of work for each step, and the limit is {limit}")
    failed = failed or per_step > limit

sys.exit(failed)
