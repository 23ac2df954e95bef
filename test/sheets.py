"""Runs the built program, and reads and solves its sheets, as a very patient student would.

It shares no code or method with the program: it reads the land from the SVG, takes every position
from the printed axes, tests each move by crossing lines, and tells the lighthouse's sides apart by
a ray that runs east.
"""
import functools
import heapq
import math
import os
import re
import subprocess
from collections import defaultdict
from typing import NamedTuple

import svg

STEERS = [(x, y) for x in (-1, 0, 1) for y in (-1, 0, 1)]
LEGS = [(x, y) for x in range(-3, 4) for y in range(-3, 4) if math.gcd(x, y) == 1]

# In millimeters. A browser adds this margin unless a page sets its own.
BROWSER_MARGIN = 10


def add(a, b):
    return (a[0] + b[0], a[1] + b[1])


def subtract(a, b):
    return (a[0] - b[0], a[1] - b[1])


def pair(text):
    x, y = re.fullmatch(r"\((−?\d+), (−?\d+)\)", text).groups()
    return (int(x.replace("−", "-")), int(y.replace("−", "-")))


def turning(a, b, c):
    return (b[0] - a[0]) * (c[1] - a[1]) - (b[1] - a[1]) * (c[0] - a[0])


def segments_meet(a, b, c, d):
    boxes_meet = all(
        min(a[i], b[i]) <= max(c[i], d[i]) and min(c[i], d[i]) <= max(a[i], b[i]) for i in (0, 1)
    )
    return (
        boxes_meet
        and turning(a, b, c) * turning(a, b, d) <= 0
        and turning(c, d, a) * turning(c, d, b) <= 0
    )


def is_along(a, b):
    """Whether two vectors point the same way, to within a degree."""
    return a[0] * b[0] + a[1] * b[1] > math.cos(math.radians(1)) * math.hypot(*a) * math.hypot(*b)


def beyond(a, b):
    """Returns the point that's a hair past b, as seen from a."""
    return (b[0] + (b[0] - a[0]) / 1000, b[1] + (b[1] - a[1]) / 1000)


class Maze(NamedTuple):
    """Says which maze to ask the program for."""

    size: str
    seed: int
    calm: bool = False

    @property
    def heading(self):
        return f"{self.size}{' calm' * self.calm} sea, seed {self.seed}"

    def run(self, *more, check=True):
        options = ["--size", self.size, f"--seed={self.seed}", *["--calm"] * self.calm, *more]
        return subprocess.run([os.environ["PROGRAM"], *options], check=check, capture_output=True)

    def puzzle(self):
        return Sheet(self.run().stdout)

    def key(self):
        return Sheet(self.run("--key").stdout)


class Paper:
    """Squared paper, whose lines are counted from the west and the south."""

    def __init__(self, marks):
        lines = [piece for mark in marks for piece in mark.pieces]
        self.xs = sorted(a[0] for a, b in lines if a[0] == b[0])
        self.ys = sorted((a[1] for a, b in lines if a[1] == b[1]), reverse=True)
        self.side = self.xs[1] - self.xs[0]
        self.width, self.height = len(self.xs) - 1, len(self.ys) - 1
        assert len(self.xs) + len(self.ys) == len(lines), "a grid line slants"
        assert [self.point((x, self.ys[0]))[0] for x in self.xs] == list(range(self.width + 1))
        assert [self.point((self.xs[0], y))[1] for y in self.ys] == list(range(self.height + 1))

    def position(self, spot):
        """Says where a spot on the page is, in squares east and north."""
        return ((spot[0] - self.xs[0]) / self.side, (self.ys[0] - spot[1]) / self.side)

    def point(self, spot):
        """The same, for a spot that has to be where grid lines cross."""
        position = self.position(spot)
        point = (round(position[0]), round(position[1]))
        assert math.dist(position, point) < 1e-6, f"{position} is off the grid"
        return point

    def has(self, point):
        return 0 <= point[0] <= self.width and 0 <= point[1] <= self.height

    def arrow(self, mark):
        """Returns where an arrow's tip is, and the vector from its back to there."""
        back, tip = map(self.position, svg.arrow(mark.points))
        return tip, subtract(tip, back)

    def currents(self, arrows):
        """Returns the push at each point that has a blue arrow on it."""
        pushes = {}
        for mark in arrows:
            at = self.point(mark.origin)
            tip, heading = self.arrow(mark)
            assert math.dist(at, tip) < 0.5 and svg.hue(mark.style["fill"]) == "blue"
            [pushes[at]] = [push for push in STEERS if is_along(heading, push)]
        return pushes


class Course(NamedTuple):
    """One of a key's two courses, as it was sailed from its arrows."""

    log: list
    side: bool
    length: float

    @property
    def turns(self):
        return len(self.log)


class Sheet:
    def __init__(self, source):
        self.marks = svg.marks(source)
        self.size, self.margin = svg.page_setup(source, BROWSER_MARGIN)
        self.text = " ".join(mark.text for mark in self.marks if mark.tag == "text")
        self.paper = Paper(self.find("sea", "grid"))
        self.start, self.dock, self.lighthouse = (
            self.paper.point(self.find(name)[0].origin) for name in ("boat", "dock", "lighthouse")
        )

        self.edges = defaultdict(list)  # The edges of the land that start at each point.
        for corners in self.shapes("land"):
            for i, corner in enumerate(corners):
                self.edges[corner].append(corners[i - 1])

        self.currents = self.paper.currents(self.find("sea", "currents"))

    def find(self, *names):
        return [mark for mark in self.marks if mark.names >= set(names)]

    def shapes(self, name):
        pieces = [piece for mark in self.find(name) for piece in mark.pieces]
        return [[self.paper.point(spot) for spot in piece] for piece in pieces]

    def shore(self):
        """Returns the edges of the land that have no land on their other side."""
        edges = {(a, b) for a in self.edges for b in self.edges[a]}
        return {(a, b) for a, b in edges if (b, a) not in edges}

    def chart(self):
        return (self.start, self.dock, self.lighthouse, dict(self.edges), self.currents)

    def number(self, pattern):
        return float(re.search(pattern, self.text)[1])

    def pair(self, before):
        return pair(re.search(before + r" (\(.*?\))", self.text)[1])

    @functools.cache
    def is_clear(self, a, b):
        return not any(
            segments_meet(a, b, (x, y), end)
            for x in range(min(a[0], b[0]) - 1, max(a[0], b[0]) + 2)
            for y in range(min(a[1], b[1]) - 1, max(a[1], b[1]) + 2)
            for end in self.edges.get((x, y), ())
        )

    def crosses_ray(self, a, b):
        low, high = sorted((a, b), key=lambda point: point[1])
        return low[1] <= self.lighthouse[1] < high[1] and turning(low, high, self.lighthouse) > 0

    def fewest_turns(self):
        """Returns the fewest turns to dock on each side of the lighthouse."""
        wave = {(self.start, (0, 0), False)}
        seen, fewest, turns = set(wave), {}, 0
        while wave and len(fewest) < 2:
            turns += 1
            reached = set()
            for at, speed, side in wave:
                for steer in STEERS:
                    move = add(add(speed, steer), self.currents.get(at, (0, 0)))
                    to = add(at, move)
                    if self.is_clear(at, to):
                        reached.add((to, move, side ^ self.crosses_ray(at, to)))
            wave = reached - seen
            seen |= wave
            fewest.update({side: turns for side in (False, True) if (self.dock, (0, 0), side) in wave})
        return fewest

    def shortest(self, points_after):
        """Returns the length of the shortest line to the dock, on each side."""
        leads, lengths = [(0, self.start, False)], {}
        while leads:
            length, at, side = heapq.heappop(leads)
            if (at, side) not in lengths:
                lengths[at, side] = length
                for to in points_after(at):
                    lead = (length + math.dist(at, to), to, side ^ self.crosses_ray(at, to))
                    heapq.heappush(leads, lead)
        return {side: lengths[self.dock, side] for side in (False, True)}

    def grid_lines(self):
        """Measures each side in legs that end where grid lines cross."""
        return self.shortest(
            lambda at: [add(at, leg) for leg in LEGS if self.is_clear(at, add(at, leg))]
        )

    def taut_strings(self):
        """Measures each side with a string, which is pulled tight around the headlands."""
        shore, pegs = self.shore(), [self.start, self.dock]
        for a, tip in shore:
            for b in self.edges[tip]:
                if (tip, b) in shore and turning(a, tip, b) < 0:
                    pegs.append(beyond(a, beyond(b, tip)))

        @functools.cache
        def pegs_in_sight(at):
            return [to for to in pegs if not any(segments_meet(at, to, *edge) for edge in shore)]

        return self.shortest(pegs_in_sight)

    def sail(self, pen):
        """Follows the arrows of one pen by the rules, and returns their Course."""
        at, speed, side, log, length = self.start, (0, 0), False, [], 0
        for mark in self.find(pen):
            ends = [self.paper.point(spot) for spot in mark.points]
            assert ends[0] == at, "the arrows don't join up"
            to, push = ends[-1], self.currents.get(at)
            move = subtract(to, at)
            steer = subtract(subtract(move, speed), push or (0, 0))
            assert steer in STEERS, f"too sharp a turn at {at}"
            assert self.is_clear(at, to), f"aground between {at} and {to}"
            log.append({"Current": push, "Steering": steer, "Speed": move, "Position": to})
            side ^= self.crosses_ray(at, to)
            length += math.dist(at, to)
            at, speed = to, move
        assert (at, speed) == (self.dock, (0, 0)), "not at rest on the dock"
        return Course(log, side, length)

    def printed_log(self):
        """Reads each turn's column by the number above it, and each entry by its row's heading."""
        marks, cells = self.find("log"), {}
        for box in marks:
            if box.tag == "rect":
                [cells[box.points[0]]] = [m.text for m in marks if m.tag == "text" and box.holds(m)]

        west = min(x for x, _ in cells)
        columns = []
        for x, y in sorted(cells, key=lambda corner: corner[::-1]):
            heading, text = cells[west, y], cells[x, y]
            if x != west and heading == "Turn":
                assert text == str(len(columns) + 1)
                columns.append((x, {}))
            elif x != west:
                column = next(column for above, column in reversed(columns) if above == x)
                column[heading] = pair(text) if text else None
        return [column for _, column in columns]
