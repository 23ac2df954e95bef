#!/usr/bin/env python3
"""Rubs the currents off ordinary sheets, solves what's left, and compares that with --calm.

With no arguments it tries a few seeds. `sail_in_calm_water.py SIZE COUNT` tries COUNT of one size.
"""
import sys

from sheet_checks import check_sheets
from sheets import Maze


def check_calm(size, seed):
    ordinary, calm = Maze(size, seed).key(), Maze(size, seed, calm=True)
    long_side = ordinary.sail("solid").side
    ordinary.currents = {}
    fewest = ordinary.fewest_turns()
    if fewest[long_side] < fewest[not long_side]:
        assert calm.puzzle().chart() == ordinary.chart()
        check_sheets(calm)
    else:
        refused = calm.run(check=False)
        assert (refused.returncode, refused.stdout) == (1, b""), f"{calm.heading} wasn't refused"
        assert b"no calm maze" in refused.stderr


if len(sys.argv) == 3:
    cases = [(sys.argv[1], seed) for seed in range(int(sys.argv[2]))]
else:
    # Small 0's long way saves one turn, 9's is slower, 25's ties, and 82's is beyond the range.
    # Small 105929's and medium 147's answers are shorter than their dashed courses.
    cases = [("small", seed) for seed in (-(2**63), -7, 0, 9, 25, 58, 82, 105929)]
    cases += [("medium", 147), ("large", 0)]
for case in cases:
    check_calm(*case)
