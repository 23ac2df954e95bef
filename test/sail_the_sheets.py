#!/usr/bin/env python3
"""Plays mazes from nothing but their printed sheets, as a very patient student would.

It shares no code or method with the program: it reads the land from the SVG, takes every position
from the printed axes, tests each move by crossing lines, and tells the lighthouse's sides apart by
a ray that runs east.

With no arguments it tries a few seeds. `sail_the_sheets.py SIZE COUNT` tries COUNT of one size.
"""
import functools
import hashlib
import heapq
import math
import os
import re
import subprocess
import sys
from collections import defaultdict

import svg

STEERS = [(x, y) for x in (-1, 0, 1) for y in (-1, 0, 1)]
LEGS = [(x, y) for x in range(-3, 4) for y in range(-3, 4) if math.gcd(x, y) == 1]

# In millimeters. A browser adds a margin unless a page sets its own, and no printer inks the edge.
PAPERS = {"A4": (210, 297), "US Letter": (215.9, 279.4)}
BROWSER_MARGIN, UNPRINTABLE_EDGE = 10, 6.35

# A teacher may print a puzzle today and make its key next term, so these mazes mustn't drift.
FINGERPRINTS = {
    ("small", 0): "0f23db1c350c",
    ("medium", 0): "18c4d9fc84b3",
    ("large", 0): "68e4babd51d8",
}


def add(a, b):
    return (a[0] + b[0], a[1] + b[1])


def subtract(a, b):
    return (a[0] - b[0], a[1] - b[1])


def pair(text):
    x, y = re.fullmatch(r"\((−?\d+), (−?\d+)\)", text).groups()
    return (int(x.replace("−", "-")), int(y.replace("−", "-")))


def turning(a, b, c):
    return (b[0] - a[0]) * (c[1] - a[1]) - (b[1] - a[1]) * (c[0] - a[0])


def segments_meet(a, b, c, d):
    boxes_meet = all(
        min(a[i], b[i]) <= max(c[i], d[i]) and min(c[i], d[i]) <= max(a[i], b[i]) for i in (0, 1)
    )
    return (
        boxes_meet
        and turning(a, b, c) * turning(a, b, d) <= 0
        and turning(c, d, a) * turning(c, d, b) <= 0
    )


def is_along(a, b):
    """Whether two vectors point the same way, to within a degree."""
    return a[0] * b[0] + a[1] * b[1] > math.cos(math.radians(1)) * math.hypot(*a) * math.hypot(*b)


def beyond(a, b):
    """Returns the point that's a hair past b, as seen from a."""
    return (b[0] + (b[0] - a[0]) / 1000, b[1] + (b[1] - a[1]) / 1000)


class Paper:
    """Squared paper, whose lines are counted from the west and the south."""

    def __init__(self, marks):
        lines = [piece for mark in marks for piece in mark.pieces]
        self.xs = sorted(a[0] for a, b in lines if a[0] == b[0])
        self.ys = sorted((a[1] for a, b in lines if a[1] == b[1]), reverse=True)
        self.side = self.xs[1] - self.xs[0]
        self.width, self.height = len(self.xs) - 1, len(self.ys) - 1
        assert len(self.xs) + len(self.ys) == len(lines), "a grid line slants"
        assert [self.point((x, self.ys[0]))[0] for x in self.xs] == list(range(self.width + 1))
        assert [self.point((self.xs[0], y))[1] for y in self.ys] == list(range(self.height + 1))

    def position(self, spot):
        """Says where a spot on the page is, in squares east and north."""
        return ((spot[0] - self.xs[0]) / self.side, (self.ys[0] - spot[1]) / self.side)

    def point(self, spot):
        """The same, for a spot that has to be where grid lines cross."""
        position = self.position(spot)
        point = (round(position[0]), round(position[1]))
        assert math.dist(position, point) < 1e-6, f"{position} is off the grid"
        return point

    def has(self, point):
        return 0 <= point[0] <= self.width and 0 <= point[1] <= self.height

    def arrow(self, mark):
        """Returns where an arrow's tip is, and the vector from its back to there."""
        back, tip = map(self.position, svg.arrow(mark.points))
        return tip, subtract(tip, back)

    def currents(self, arrows):
        """Returns the push at each point that has a blue arrow on it."""
        pushes = {}
        for mark in arrows:
            at = self.point(mark.origin)
            tip, heading = self.arrow(mark)
            assert math.dist(at, tip) < 0.5 and svg.hue(mark.style["fill"]) == "blue"
            [pushes[at]] = [push for push in STEERS if is_along(heading, push)]
        return pushes


class Sheet:
    def __init__(self, *arguments):
        run = subprocess.run([os.environ["PROGRAM"], *arguments], check=True, capture_output=True)
        self.marks = svg.marks(run.stdout)
        self.size, self.margin = svg.page_setup(run.stdout, BROWSER_MARGIN)
        self.text = " ".join(mark.text for mark in self.marks if mark.tag == "text")
        self.paper = Paper(self.find("sea", "grid"))
        self.start, self.dock, self.lighthouse = (
            self.paper.point(self.find(name)[0].origin) for name in ("boat", "dock", "lighthouse")
        )

        self.edges = defaultdict(list)  # The edges of the land that start at each point.
        for corners in self.shapes("land"):
            for i, corner in enumerate(corners):
                self.edges[corner].append(corners[i - 1])

        self.currents = self.paper.currents(self.find("sea", "currents"))

    def find(self, *names):
        return [mark for mark in self.marks if mark.names >= set(names)]

    def shapes(self, name):
        pieces = [piece for mark in self.find(name) for piece in mark.pieces]
        return [[self.paper.point(spot) for spot in piece] for piece in pieces]

    def shore(self):
        """Returns the edges of the land that have no land on their other side."""
        edges = {(a, b) for a in self.edges for b in self.edges[a]}
        return {(a, b) for a, b in edges if (b, a) not in edges}

    def chart(self):
        return (self.start, self.dock, self.lighthouse, dict(self.edges), self.currents)

    def fingerprint(self):
        places = (self.start, self.dock, self.lighthouse)
        facts = (places, sorted(self.shore()), sorted(self.currents.items()))
        return hashlib.sha256(repr(facts).encode()).hexdigest()[:12]

    def number(self, pattern):
        return float(re.search(pattern, self.text)[1])

    def pair(self, before):
        return pair(re.search(before + r" (\(.*?\))", self.text)[1])

    @functools.cache
    def is_clear(self, a, b):
        return not any(
            segments_meet(a, b, (x, y), end)
            for x in range(min(a[0], b[0]) - 1, max(a[0], b[0]) + 2)
            for y in range(min(a[1], b[1]) - 1, max(a[1], b[1]) + 2)
            for end in self.edges.get((x, y), ())
        )

    def crosses_ray(self, a, b):
        low, high = sorted((a, b), key=lambda point: point[1])
        return low[1] <= self.lighthouse[1] < high[1] and turning(low, high, self.lighthouse) > 0

    def fewest_turns(self):
        """Returns the fewest turns to dock on each side of the lighthouse."""
        wave = {(self.start, (0, 0), False)}
        seen, fewest, turns = set(wave), {}, 0
        while wave and len(fewest) < 2:
            turns += 1
            reached = set()
            for at, speed, side in wave:
                for steer in STEERS:
                    move = add(add(speed, steer), self.currents.get(at, (0, 0)))
                    to = add(at, move)
                    if self.is_clear(at, to):
                        reached.add((to, move, side ^ self.crosses_ray(at, to)))
            wave = reached - seen
            seen |= wave
            fewest.update({side: turns for side in (False, True) if (self.dock, (0, 0), side) in wave})
        return fewest

    def shortest(self, points_after):
        """Returns the length of the shortest line to the dock, on each side."""
        leads, lengths = [(0, self.start, False)], {}
        while leads:
            length, at, side = heapq.heappop(leads)
            if (at, side) not in lengths:
                lengths[at, side] = length
                for to in points_after(at):
                    lead = (length + math.dist(at, to), to, side ^ self.crosses_ray(at, to))
                    heapq.heappush(leads, lead)
        return {side: lengths[self.dock, side] for side in (False, True)}

    def grid_lines(self):
        """Measures each side in legs that end where grid lines cross."""
        return self.shortest(
            lambda at: [add(at, leg) for leg in LEGS if self.is_clear(at, add(at, leg))]
        )

    def taut_strings(self):
        """Measures each side with a string, which is pulled tight around the headlands."""
        shore, pegs = self.shore(), [self.start, self.dock]
        for a, tip in shore:
            for b in self.edges[tip]:
                if (tip, b) in shore and turning(a, tip, b) < 0:
                    pegs.append(beyond(a, beyond(b, tip)))

        @functools.cache
        def pegs_in_sight(at):
            return [to for to in pegs if not any(segments_meet(at, to, *edge) for edge in shore)]

        return self.shortest(pegs_in_sight)

    def sail(self, pen):
        """Follows the arrows of one pen by the rules. Returns the log, the side and the length."""
        at, speed, side, log, length = self.start, (0, 0), False, [], 0
        for mark in self.find(pen):
            ends = [self.paper.point(spot) for spot in mark.points]
            assert ends[0] == at, "the arrows don't join up"
            to, push = ends[-1], self.currents.get(at)
            move = subtract(to, at)
            steer = subtract(subtract(move, speed), push or (0, 0))
            assert steer in STEERS, f"too sharp a turn at {at}"
            assert self.is_clear(at, to), f"aground between {at} and {to}"
            log.append({"Current": push, "Steering": steer, "Speed": move, "Position": to})
            side ^= self.crosses_ray(at, to)
            length += math.dist(at, to)
            at, speed = to, move
        assert (at, speed) == (self.dock, (0, 0)), "not at rest on the dock"
        return log, side, length

    def printed_log(self):
        """Reads each turn's column by the number above it, and each entry by its row's heading."""
        marks, cells = self.find("log"), {}
        for box in marks:
            if box.tag == "rect":
                [cells[box.points[0]]] = [m.text for m in marks if m.tag == "text" and box.holds(m)]

        west = min(x for x, _ in cells)
        columns = []
        for x, y in sorted(cells, key=lambda corner: corner[::-1]):
            heading, text = cells[west, y], cells[x, y]
            if x != west and heading == "Turn":
                assert text == str(len(columns) + 1)
                columns.append((x, {}))
            elif x != west:
                column = next(column for above, column in reversed(columns) if above == x)
                column[heading] = pair(text) if text else None
        return [column for _, column in columns]


def check_axes(sheet):
    """Each grid line has its own number, outside the chart and in line with it."""
    labels = [(mark.text, *sheet.paper.position(mark.points[0])) for mark in sheet.find("axes")]
    along = [(text, round(x, 1)) for text, x, y in labels if y < -1]
    up = [(text, round(y, 1)) for text, x, y in labels if x < -1]
    assert along == [(str(x), x) for x in range(sheet.paper.width + 1)], along
    assert up == [(str(y), y) for y in range(sheet.paper.height + 1)], up
    assert all(mark.style["text-anchor"] == "middle" for mark in sheet.find("axes"))


def check_chart(sheet):
    """What a student goes by, the shoreline and the blue patches, agrees with what's sailed."""
    paper = sheet.paper
    outer = {edge for edge in sheet.shore() if not all(map(paper.has, edge))}
    assert len(outer) == 2 * (paper.width + 2) + 2 * (paper.height + 2), "a gap in the mainland"
    shoreline = {frozenset(edge) for edge in sheet.shapes("shore")}
    assert shoreline == {frozenset(edge) for edge in sheet.shore() - outer}

    [tint] = sheet.find("sea", "tint")
    assert {paper.point(svg.middle(square)) for square in tint.pieces} == set(sheet.currents)
    assert sheet.find("land")[0].style["fill"] != sheet.find("water")[0].style["fill"]


def check_page(sheet):
    """Nothing runs off the page, and nothing that's needed is painted over."""
    [page, *marks] = sheet.marks
    assert page.points == [(0, 0), tuple(svg.numbers(page.style["viewBox"])[2:])]
    assert all(page.holds(mark) for mark in marks)

    layers = "water tint land grid shore currents dashed solid turns boat dock".split()
    painted = [layers.index(name) for m in sheet.find("sea") for name in m.names & set(layers)]
    assert painted == sorted(painted)

    # The title, the chart, the notes and the log each have their own band of the page.
    parts = [[m for m in marks if not m.names], *map(sheet.find, ("sea", "notes", "log"))]
    bands = [[y for mark in part for _, y in mark.points] for part in parts]
    assert all(max(upper) + 6 < min(lower) for upper, lower in zip(bands, bands[1:]))


def check_printing(sheet):
    """A sheet fits each paper at full size, and all of its marks are where a printer can reach."""
    [page, *marks] = sheet.marks
    [_, corner] = page.points
    for axis, name in enumerate(("width", "height")):
        size = sheet.size[axis]
        spots = [sheet.margin + p[axis] / corner[axis] * size for m in marks for p in m.points]
        for paper, room in PAPERS.items():
            assert size + 2 * sheet.margin <= room[axis], f"too much {name} for {paper}"
            assert UNPRINTABLE_EDGE <= min(spots) and max(spots) <= room[axis] - UNPRINTABLE_EDGE


def check_examples(puzzle, calm):
    """The dots in each example are where the rules lead, and its caption says what's drawn."""
    assert bool(puzzle.find("pushed")) != calm
    for name, pushes in [("calm", [])] + ([] if calm else [("pushed", [(0, 1)])]):
        paper = Paper(puzzle.find(name, "grid"))
        (before, at), repeat, dots = (
            [paper.point(spot) for spot in puzzle.find(name, part)[0].points]
            for part in ("solid", "dashed", "choices")
        )
        move = subtract(at, before)
        currents = paper.currents(puzzle.find(name, "currents"))
        assert repeat == [at, add(at, move)] and currents == {at: push for push in pushes}
        drift = add(repeat[1], currents.get(at, (0, 0)))
        assert set(dots) == {add(drift, steer) for steer in STEERS}
        assert puzzle.pair("After the move") == move
        assert all(puzzle.pair("This current adds") == push for push in pushes)


def check_arrows(key, pen):
    """Each move has a head at its far end that points onward, and a turn at rest has a ring."""
    moves = key.shapes(pen)
    assert [mark.tag == "circle" for mark in key.find(pen)] == [len(set(m)) == 1 for m in moves]
    arrows = [move for move in moves if len(move) > 1]
    for (at, to), head in zip(arrows, key.find(f"{pen}-head"), strict=True):
        tip, heading = key.paper.arrow(head)
        assert is_along(heading, subtract(to, at)), f"the head at {to} points the wrong way"

        # A head stops short of the boat and the dock, which would hide it.
        gap = math.dist(tip, to)
        assert 0.4 < gap < 0.5 if to in (key.start, key.dock) else gap < 0.01
        assert math.isclose(math.dist(at, tip) + gap, math.dist(at, to), abs_tol=0.001)

    # The key's notes tell the two courses apart as "solid red" and "dashed".
    for mark in key.find(pen):
        assert (mark.style["stroke-dasharray"] == "none") == (pen == "solid")
        assert (svg.hue(mark.style["stroke"]) == "red") == (pen == "solid")


def check_turn_numbers(key):
    """Each move of the answer has its turn's number beside it."""
    for turn, (move, label) in enumerate(zip(key.shapes("solid"), key.find("turns"), strict=True)):
        gap = math.dist(key.paper.position(label.points[0]), svg.middle(move))
        assert label.text == str(turn + 1) and gap < (1.1 if len(move) == 1 else 0.6)


def check_numbers_hide_nothing(key):
    """No turn's number covers the middle of an arrowhead, of another number or of a symbol."""
    numbers = key.find("turns")
    middles = [svg.middle(mark.points) for mark in key.find("solid-head") + key.find("dashed-head")]
    middles += [key.find(name)[0].origin for name in ("boat", "dock")]
    for number in numbers:
        others = [other.points[0] for other in numbers if other is not number]
        assert not any(map(number.covers, middles + others)), f"{number.text} hides something"


def check_lesson(key, red_channel, dashed_channel):
    """A key's own figures show that the red way is the longer: its courses', or else its channels'."""
    notes = [mark.text for mark in key.find("notes")]
    assert len(notes) == (4 if "lighthouse, only" in notes[1] else 5), "the key doesn't say why"
    if len(notes) == 4:
        dashed, red = key.number(r"only ([\d.]+) squares"), key.number(r"course, ([\d.]+) squares")
    else:
        figures = re.fullmatch(
            r"The shortest line over water is (\d+\.\d) squares on the dashed side"
            r" and (\d+\.\d) on the red\. The dashed course swings wide of it\.",
            notes[2],
        )
        dashed, red = map(float, figures.groups())
        assert key.number(r"lighthouse, ([\d.]+) squares") > dashed

        # A leg is a square or more, and is cut to a thousandth.
        for figure, channel in [(dashed, dashed_channel), (red, red_channel)]:
            assert abs(figure - channel) <= 0.05 + 0.001 * channel
    assert dashed < red


def check(size, seed, calm=False):
    print(size, seed, flush=True)
    arguments = ["--size", size, f"--seed={seed}"] + ["--calm"] * calm
    puzzle, key = Sheet(*arguments), Sheet(*arguments, "--key")
    assert puzzle.chart() == key.chart()
    if not calm and (size, seed) in FINGERPRINTS:
        assert puzzle.fingerprint() == FINGERPRINTS[size, seed], puzzle.fingerprint()
    for sheet in (puzzle, key):
        check_axes(sheet)
        check_chart(sheet)
        check_page(sheet)
        check_printing(sheet)
        assert f"{size}{' calm' * calm} sea, seed {seed}" in (mark.text for mark in sheet.marks)
        assert ("current" in sheet.text.lower()) != calm
    assert re.findall(r"(\d)\.  [A-Z]", puzzle.text) == list("12345" if calm else "123456")
    assert not any(puzzle.find("sea", name) for name in ("solid", "dashed", "turns"))
    assert puzzle.start not in puzzle.edges and puzzle.lighthouse in puzzle.edges

    check_examples(puzzle, calm)
    check_arrows(key, "solid")
    check_arrows(key, "dashed")
    check_turn_numbers(key)
    check_numbers_hide_nothing(key)

    long_log, long_side, long_length = key.sail("solid")
    short_log, short_side, short_length = key.sail("dashed")
    long_turns, short_turns = len(long_log), len(short_log)
    rows = ["Steering", "Speed", "Position"] + ([] if calm else ["Current"])
    assert key.printed_log() == [{row: turn[row] for row in rows} for turn in long_log]
    blank_log = puzzle.printed_log()
    assert len(blank_log) == max(30, long_turns + 2, short_turns), len(blank_log)
    assert all(column == {"Speed": None, "Position": None} for column in blank_log)
    assert puzzle.fewest_turns() == {long_side: long_turns, short_side: short_turns}
    assert long_turns < short_turns
    assert calm or long_length > 1.149 * short_length

    # The long way's channel is longer too, so the answer isn't just a course that swings wide.
    lines, strings = puzzle.grid_lines(), puzzle.taut_strings()
    assert lines[long_side] > 1.149 * lines[short_side], lines
    assert strings[long_side] > strings[short_side], strings
    check_lesson(key, lines[long_side], lines[short_side])

    assert puzzle.number(r"done in (\d+) turns") == long_turns
    assert key.number(r"long way around takes (\d+)") == long_turns
    assert key.number(r"short way takes (\d+)") == short_turns
    assert key.pair("The boat starts at") == key.start and key.pair("with speed") == (0, 0)

    # A length is printed to a tenth, after each move is cut to a thousandth.
    for pattern, length, turns in [
        (r"course, ([\d.]+) squares", long_length, long_turns),
        (r"lighthouse, (?:only )?([\d.]+) squares", short_length, short_turns),
    ]:
        assert abs(key.number(pattern) - length) <= 0.05 + 0.001 * turns
    if abs(long_length - short_length - 0.1) > 0.001 * short_turns:
        assert ("lighthouse, only" in key.text) == (long_length - short_length > 0.1)


if __name__ == "__main__":
    if len(sys.argv) == 3:
        cases = [(sys.argv[1], seed) for seed in range(int(sys.argv[2]))]
    else:
        # On the keys for 9 and 34, the two courses leave little room for the turns' numbers.
        cases = [("small", seed) for seed in (-(2**63), -1, 0, 1, 2, 9, 34, 2**63 - 1)]
        cases += [("medium", seed) for seed in range(4)] + [("large", seed) for seed in range(2)]
        cases += [("large", 600371)]  # Its short way takes 32 turns.
    for case in cases:
        check(*case)
