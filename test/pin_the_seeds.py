#!/usr/bin/env python3
"""Checks that a few seeds still make what they always have.

There are two kinds of pin, since a sheet's wording or looks may change, but its maze never may.
"""
import hashlib
import subprocess

from sheets import Maze

# These cover just the land, the currents, the boat, the dock and the lighthouse. Never update them:
# a teacher may print a puzzle today, and make its key next term.
FINGERPRINTS = {
    Maze("small", 0): "0f23db1c350c",
    Maze("medium", 0): "18c4d9fc84b3",
    Maze("large", 0): "68e4babd51d8",
}

# These cover every byte of both sheets, to catch a change that nobody meant. Update them if the
# sheets are meant to change, so long as the fingerprints still hold.
CHECKSUMS = {
    Maze("small", 9): "2899745362 103645",
    Maze("medium", 7): "643186962 148121",
    Maze("large", 0): "1199474487 196533",
    Maze("small", 58, calm=True): "2441867558 93568",
}


def fingerprint(maze):
    puzzle = maze.puzzle()
    places = (puzzle.start, puzzle.dock, puzzle.lighthouse)
    facts = (places, sorted(puzzle.shore()), sorted(puzzle.currents.items()))
    return hashlib.sha256(repr(facts).encode()).hexdigest()[:12]


def checksum(maze):
    both_sheets = maze.run().stdout + maze.run("--key").stdout
    return subprocess.check_output(["cksum"], input=both_sheets).decode().strip()


for maze, pinned in FINGERPRINTS.items():
    assert fingerprint(maze) == pinned, f"{maze.heading} is another maze"
for maze, pinned in CHECKSUMS.items():
    assert checksum(maze) == pinned, f"the sheets for {maze.heading} now sum to {checksum(maze)}"
