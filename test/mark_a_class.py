#!/usr/bin/env python3
"""Marks made-up classes from nothing but the printed sheets, and compares that with --mark.

The program searches backward from the dock. This lists every move that can be made from the start,
and counts the turns to go along those. It counts laps by adding up angles, and not by a beam.
"""
import cmath
import os
import random
import resource
import subprocess
from collections import defaultdict
from itertools import accumulate, pairwise

from sheets import STEERS, Maze, add, subtract

REST = (0, 0)
PENS = ("solid", "dashed")


class Teacher:
    """Marks one maze. A boat is a position and a speed."""

    def __init__(self, maze):
        self.heading, self.key = maze.heading, maze.key()
        answer, short_way = ([turn["Speed"] for turn in self.key.sail(pen).log] for pen in PENS)
        self.turns, self.long_angle = len(answer), self.angle(self.key.start, answer)
        self.ways = {0: "the long way", self.laps(short_way): "the short way"}
        self.start, self.docked = (self.key.start, REST), (self.key.dock, REST)

        comes_from, unexplored = defaultdict(list), [self.start]
        while unexplored:
            boat = unexplored.pop()
            for after in self.moves(boat):
                if after not in comes_from:
                    unexplored.append(after)
                comes_from[after].append(boat)

        self.to_go, queue = {self.docked: 0}, [self.docked]
        for boat in queue:
            for before in comes_from[boat]:
                if before not in self.to_go:
                    self.to_go[before] = self.to_go[boat] + 1
                    queue.append(before)

    def angle(self, at, speeds):
        """Returns how far these moves go around the lighthouse, counterclockwise, in radians."""
        bearings = [subtract(to, self.key.lighthouse) for to in accumulate(speeds, add, initial=at)]
        return sum(cmath.phase(complex(*b) / complex(*a)) for a, b in pairwise(bearings))

    def laps(self, speeds):
        """Returns how many more laps a course makes than the answer."""
        return round((self.angle(self.key.start, speeds) - self.long_angle) / cmath.tau)

    def drift(self, boat):
        return add(boat[1], self.key.currents.get(boat[0], REST))

    def moves(self, boat):
        at, speeds = boat[0], [add(self.drift(boat), steer) for steer in STEERS]
        return [(add(at, speed), speed) for speed in speeds if self.key.is_clear(at, add(at, speed))]

    def best_moves(self, boat):
        return [to for to in self.moves(boat) if self.to_go.get(to) == self.to_go[boat] - 1]

    def note(self, finding, boat):
        speeds = sorted(speed for _, speed in self.best_moves(boat))
        return f"  {finding}; best: {' '.join(map(str, speeds))}\n"

    def mark(self, speeds):
        boat, turn, notes, lost, verdict = self.start, 1, "", 0, None
        for speed in speeds:
            if boat == self.docked:
                break
            at, steer = boat[0], subtract(speed, self.drift(boat))
            after = (add(at, speed), speed)
            if steer not in STEERS:
                current = f" in current {self.key.currents[at]}" if at in self.key.currents else ""
                verdict = f"turn {turn} steers by {steer}{current}"
                break
            if not self.key.is_clear(at, after[0]):
                verdict = f"turn {turn} touches land between {at} and {after[0]}"
                break
            if after in self.to_go:
                if after not in self.best_moves(boat):
                    cost = 1 + self.to_go[after] - self.to_go[boat]
                    notes += self.note(f"turn {turn} cost {cost}", boat)
                    lost += cost
            elif boat in self.to_go:
                notes += self.note(f"turn {turn} left no way to dock", boat)
            boat, turn = after, turn + 1

        if boat == self.docked:
            assert lost == turn - 1 - self.turns
            way = self.ways.get(self.laps(speeds[: turn - 1]), "with an extra lap")
            return f"docked in {turn - 1} turns, {way}\n{notes}"
        if boat in self.to_go:
            notes += self.note(f"{self.to_go[boat]} to go from turn {turn}", boat)
        return f"{verdict or f'unfinished at {boat[0]}'}\n{notes}"

    def invent_log(self, rng):
        """A student wanders, then makes for the dock, and now and then slips or gives up."""
        wandering, slips = rng.choice([0, 0, 5, 100]), rng.choice([0, 0.03, 0.2])
        boat, speeds = self.start, []
        for turn in range(rng.choice([rng.randrange(30), 200])):
            if rng.random() < slips or boat not in self.to_go or boat == self.docked:
                reach = rng.choice([1, 1, 1, 2])
                speed = add(self.drift(boat), [rng.randint(-reach, reach) for _ in "xy"])
                boat = (add(boat[0], speed), speed)
            elif turn < wandering:
                boat = rng.choice([to for to in self.moves(boat) if to in self.to_go])
            else:
                boat = rng.choice(self.best_moves(boat))
            speeds.append(boat[1])
        return speeds

    def invent_laps(self, rng):
        """A student circles the lighthouse for a while, perhaps circles back, and then docks."""
        boat, speeds, direction = self.start, [], rng.choice([-1, 1])
        for _ in range(rng.choice([1, 2])):
            for _ in range(rng.randrange(150)):
                moves = [to for to in self.moves(boat) if self.to_go.get(to)]
                if not moves:
                    break  # The boat can only stop on the dock.
                some = rng.choices(moves, k=4)
                boat = max(some, key=lambda to: direction * self.angle(boat[0], [to[1]]))
                speeds.append(boat[1])
            direction = -direction
        while boat != self.docked:
            boat = rng.choice(self.best_moves(boat))
            speeds.append(boat[1])
        return speeds

    def section(self, logs):
        """Returns a heading with these logs, and what should be printed for them."""
        written = "".join(f"No. {i}: {' '.join(map(str, log))}\n" for i, log in enumerate(logs))
        marks = "".join(f"No. {i}: {self.mark(log)}" for i, log in enumerate(logs))
        return f"{self.heading}\n{written}", f"{self.heading}: {self.turns} turns\n{marks}"


def check(sections):
    """Runs --mark on these sections. Returns what it printed, and the processor time that it took."""
    with open("class.txt", "w") as file:
        file.writelines(written for written, _ in sections)
    began = resource.getrusage(resource.RUSAGE_CHILDREN).ru_utime
    printed = subprocess.check_output([os.environ["PROGRAM"], "--mark", "class.txt"], text=True)
    seconds = resource.getrusage(resource.RUSAGE_CHILDREN).ru_utime - began
    expected = "".join(marks for _, marks in sections)
    for got, wanted in zip(printed.split("\n"), expected.split("\n"), strict=True):
        assert got == wanted, f"printed {got!r}, and not {wanted!r}"
    return printed, seconds


rng = random.Random(1)
mazes = [Maze("small", 0, calm=True), Maze("medium", 147, calm=True)]
mazes += [Maze("small", seed) for seed in (-(2**63), 0, 9)] + [Maze("medium", 7), Maze("large", 0)]
teachers = [Teacher(maze) for maze in mazes]

printed, _ = check([t.section([t.invent_log(rng) for _ in range(200)]) for t in teachers * 2])
for words in ["long way", "short way", "in current", "land", "unfinished", "cost 3", "no way"]:
    assert words in printed, f"no log was told {words!r}"

circling = [(t, [t.invent_laps(rng) for _ in range(40)]) for t in teachers]
check([t.section(logs) for t, logs in circling])
laps = {t.laps(log) for t, logs in circling for log in logs}
assert laps >= set(range(-3, 4)), f"the logs only made {laps} laps"

# 300 logs take little longer than one, even if each has its own copy of the heading.
large = teachers[-1]
logs = [large.invent_log(rng) for _ in range(300)]
_, one = check([large.section(logs[:1])])
for sections in ([large.section(logs)], [large.section([log]) for log in logs]):
    _, many = check(sections)
    assert many < 2 * one + 0.5, f"one log took {one} s, and 300 took {many} s"

# A log can be any length.
check([large.section([[REST] * 50_000])])
