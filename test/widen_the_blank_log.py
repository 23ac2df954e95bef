#!/usr/bin/env python3
"""Checks the sheets of a rare seed, whose short way takes more turns than the usual blank log has."""
from sheet_checks import check_sheets
from sheets import Maze

for calm, turns in [(False, 32), (True, 31)]:
    puzzle, key = check_sheets(Maze("large", 600371, calm))
    assert len(puzzle.printed_log()) == key.sail("dashed").turns == turns
