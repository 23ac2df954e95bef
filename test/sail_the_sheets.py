#!/usr/bin/env python3
"""Plays mazes from nothing but their printed sheets, and checks all that's on them.

With no arguments it tries a few seeds. `sail_the_sheets.py SIZE COUNT` tries COUNT of one size.
"""
import sys

from sheet_checks import check_sheets
from sheets import Maze

if len(sys.argv) == 3:
    cases = [(sys.argv[1], seed) for seed in range(int(sys.argv[2]))]
else:
    # On the keys for 9 and 34, the two courses leave little room for the turns' numbers.
    cases = [("small", seed) for seed in (-(2**63), -1, 0, 1, 2, 9, 34, 2**63 - 1)]
    cases += [("medium", seed) for seed in range(4)] + [("large", seed) for seed in range(2)]
for case in cases:
    check_sheets(Maze(*case))
