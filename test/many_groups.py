#!/usr/bin/env python3
"""Checks that the work after the search grows about as the number of groups does.

No budget covers that work. `stet eval --cost` counts it, on the tables in pruning.tests.
"""
import re
import subprocess
import sys

FEW, MANY = 20, 100


def work(groups, stage):
    command = ["stet", "eval", "pruning.tests", "--cost", f"count_after(:{stage}, {groups})"]
    printed = subprocess.run(command, capture_output=True, text=True, check=True).stdout
    if int(re.search(r"=> (\d+)", printed)[1]) < groups:
        sys.exit(f"all {groups} groups should have been found:\n{printed}")
    return int(re.search(r"(\d+) units of work", printed)[1])


failed = False
for earlier, stage in [("search", "pruning"), ("pruning", "reporting")]:
    few, many = ((work(n, stage) - work(n, earlier)) // n for n in (FEW, MANY))
    print(f"{stage}: {few} units of work for each of {FEW} groups, and {many} for each of {MANY}")
    failed = failed or many > 1.25 * few

sys.exit(failed)
