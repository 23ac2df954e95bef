"""Checks a puzzle and its key against the rules, and against a solution that's found afresh."""
import math
import re

import svg
from sheets import STEERS, Paper, add, is_along, subtract

# In millimeters. No printer inks the very edge of the paper.
PAPERS = {"A4": (210, 297), "US Letter": (215.9, 279.4)}
UNPRINTABLE_EDGE = 6.35


def check_axes(sheet):
    """Each grid line has its own number, outside the chart and in line with it."""
    labels = [(mark.text, *sheet.paper.position(mark.points[0])) for mark in sheet.find("axes")]
    along = [(text, round(x, 1)) for text, x, y in labels if y < -1]
    up = [(text, round(y, 1)) for text, x, y in labels if x < -1]
    assert along == [(str(x), x) for x in range(sheet.paper.width + 1)], along
    assert up == [(str(y), y) for y in range(sheet.paper.height + 1)], up
    assert all(mark.style["text-anchor"] == "middle" for mark in sheet.find("axes"))


def check_chart(sheet):
    """What a student goes by, the shoreline and the blue patches, agrees with what's sailed."""
    paper = sheet.paper
    outer = {edge for edge in sheet.shore() if not all(map(paper.has, edge))}
    assert len(outer) == 2 * (paper.width + 2) + 2 * (paper.height + 2), "a gap in the mainland"
    shoreline = {frozenset(edge) for edge in sheet.shapes("shore")}
    assert shoreline == {frozenset(edge) for edge in sheet.shore() - outer}

    [tint] = sheet.find("sea", "tint")
    assert {paper.point(svg.middle(square)) for square in tint.pieces} == set(sheet.currents)
    assert sheet.find("land")[0].style["fill"] != sheet.find("water")[0].style["fill"]


def check_page(sheet):
    """Nothing runs off the page, and nothing that's needed is painted over."""
    [page, *marks] = sheet.marks
    assert page.points == [(0, 0), tuple(svg.numbers(page.style["viewBox"])[2:])]
    assert all(page.holds(mark) for mark in marks)

    layers = "water tint land grid shore currents dashed solid turns boat dock".split()
    painted = [layers.index(name) for m in sheet.find("sea") for name in m.names & set(layers)]
    assert painted == sorted(painted)

    # The title, the chart, the notes and the log each have their own band of the page.
    parts = [[m for m in marks if not m.names], *map(sheet.find, ("sea", "notes", "log"))]
    bands = [[y for mark in part for _, y in mark.points] for part in parts]
    assert all(max(upper) + 6 < min(lower) for upper, lower in zip(bands, bands[1:]))


def check_printing(sheet):
    """A sheet fits each paper at full size, and all of its marks are where a printer can reach."""
    [page, *marks] = sheet.marks
    [_, corner] = page.points
    for axis, name in enumerate(("width", "height")):
        size = sheet.size[axis]
        spots = [sheet.margin + p[axis] / corner[axis] * size for m in marks for p in m.points]
        for paper, room in PAPERS.items():
            assert size + 2 * sheet.margin <= room[axis], f"too much {name} for {paper}"
            assert UNPRINTABLE_EDGE <= min(spots) and max(spots) <= room[axis] - UNPRINTABLE_EDGE


def check_examples(puzzle, calm):
    """The dots in each example are where the rules lead, and its caption says what's drawn."""
    assert bool(puzzle.find("pushed")) != calm
    for name, pushes in [("calm", [])] + ([] if calm else [("pushed", [(0, 1)])]):
        paper = Paper(puzzle.find(name, "grid"))
        (before, at), repeat, dots = (
            [paper.point(spot) for spot in puzzle.find(name, part)[0].points]
            for part in ("solid", "dashed", "choices")
        )
        move = subtract(at, before)
        currents = paper.currents(puzzle.find(name, "currents"))
        assert repeat == [at, add(at, move)] and currents == {at: push for push in pushes}
        drift = add(repeat[1], currents.get(at, (0, 0)))
        assert set(dots) == {add(drift, steer) for steer in STEERS}
        assert puzzle.pair("After the move") == move
        assert all(puzzle.pair("This current adds") == push for push in pushes)


def check_arrows(key, pen):
    """Each move has a head at its far end that points onward, and a turn at rest has a ring."""
    moves = key.shapes(pen)
    assert [mark.tag == "circle" for mark in key.find(pen)] == [len(set(m)) == 1 for m in moves]
    arrows = [move for move in moves if len(move) > 1]
    for (at, to), head in zip(arrows, key.find(f"{pen}-head"), strict=True):
        tip, heading = key.paper.arrow(head)
        assert is_along(heading, subtract(to, at)), f"the head at {to} points the wrong way"

        # A head stops short of the boat and the dock, which would hide it.
        gap = math.dist(tip, to)
        assert 0.4 < gap < 0.5 if to in (key.start, key.dock) else gap < 0.01
        assert math.isclose(math.dist(at, tip) + gap, math.dist(at, to), abs_tol=0.001)

    # The key's notes tell the two courses apart as "solid red" and "dashed".
    for mark in key.find(pen):
        assert (mark.style["stroke-dasharray"] == "none") == (pen == "solid")
        assert (svg.hue(mark.style["stroke"]) == "red") == (pen == "solid")


def check_turn_numbers(key):
    """Each move of the answer has its turn's number beside it."""
    for turn, (move, label) in enumerate(zip(key.shapes("solid"), key.find("turns"), strict=True)):
        gap = math.dist(key.paper.position(label.points[0]), svg.middle(move))
        assert label.text == str(turn + 1) and gap < (1.1 if len(move) == 1 else 0.6)


def check_numbers_hide_nothing(key):
    """No turn's number covers the middle of an arrowhead, of another number or of a symbol."""
    numbers = key.find("turns")
    middles = [svg.middle(mark.points) for mark in key.find("solid-head") + key.find("dashed-head")]
    middles += [key.find(name)[0].origin for name in ("boat", "dock")]
    for number in numbers:
        others = [other.points[0] for other in numbers if other is not number]
        assert not any(map(number.covers, middles + others)), f"{number.text} hides something"


def check_lesson(key, red_channel, dashed_channel):
    """A key's own figures show that the red way is the longer: its courses', or else its channels'."""
    notes = [mark.text for mark in key.find("notes")]
    assert len(notes) == (4 if "lighthouse, only" in notes[1] else 5), "the key doesn't say why"
    if len(notes) == 4:
        dashed, red = key.number(r"only ([\d.]+) squares"), key.number(r"course, ([\d.]+) squares")
    else:
        figures = re.fullmatch(
            r"The shortest line over water is (\d+\.\d) squares on the dashed side"
            r" and (\d+\.\d) on the red\. The dashed course swings wide of it\.",
            notes[2],
        )
        dashed, red = map(float, figures.groups())
        assert key.number(r"lighthouse, ([\d.]+) squares") > dashed

        # A leg is a square or more, and is cut to a thousandth.
        for figure, channel in [(dashed, dashed_channel), (red, red_channel)]:
            assert abs(figure - channel) <= 0.05 + 0.001 * channel
    assert dashed < red


def check_wording(sheet, maze):
    """A sheet names its maze, and only mentions currents if it has some."""
    assert maze.heading in (mark.text for mark in sheet.marks)
    assert ("current" in sheet.text.lower()) != maze.calm


def check_rule_numbers(puzzle, calm):
    """The rules are numbered with no gap, though a calm puzzle has one fewer."""
    assert re.findall(r"(\d)\.  [A-Z]", puzzle.text) == list("12345" if calm else "123456")


def check_puzzle_chart(puzzle, key):
    """The puzzle has the key's sea, with the boat afloat and the lighthouse ashore, and no course."""
    assert puzzle.chart() == key.chart()
    assert puzzle.start not in puzzle.edges and puzzle.lighthouse in puzzle.edges
    assert not any(puzzle.find("sea", name) for name in ("solid", "dashed", "turns"))


def check_answer_log(key, long, calm):
    """The key's table has the red course's numbers, and the text says where they start from."""
    rows = ["Steering", "Speed", "Position"] + ([] if calm else ["Current"])
    assert key.printed_log() == [{row: turn[row] for row in rows} for turn in long.log]
    assert key.pair("The boat starts at") == key.start and key.pair("with speed") == (0, 0)


def check_blank_log(puzzle, long, short):
    """The puzzle's log is empty, and has room for either course."""
    columns = puzzle.printed_log()
    assert len(columns) == max(30, long.turns + 2, short.turns), len(columns)
    assert all(column == {"Speed": None, "Position": None} for column in columns)


def check_turns(puzzle, key, long, short):
    """Each course is the quickest on its side, the long one wins, and the sheets give their turns."""
    assert puzzle.fewest_turns() == {long.side: long.turns, short.side: short.turns}
    assert long.turns < short.turns
    assert puzzle.number(r"done in (\d+) turns") == long.turns
    assert key.number(r"long way around takes (\d+)") == long.turns
    assert key.number(r"short way takes (\d+)") == short.turns


def check_long_way_is_longer(puzzle, long, short, channels, calm):
    """The answer's side is the longer one, so it isn't just a course that swings wide."""
    assert calm or long.length > 1.149 * short.length
    assert channels[long.side] > 1.149 * channels[short.side], channels
    strings = puzzle.taut_strings()
    assert strings[long.side] > strings[short.side], strings


def check_lengths(key, long, short):
    """The key gives each course's length, and says "only" of a dashed one that's plainly shorter."""
    # A length is printed to a tenth, after each move is cut to a thousandth.
    for pattern, course in [
        (r"course, ([\d.]+) squares", long),
        (r"lighthouse, (?:only )?([\d.]+) squares", short),
    ]:
        assert abs(key.number(pattern) - course.length) <= 0.05 + 0.001 * course.turns
    if abs(long.length - short.length - 0.1) > 0.001 * short.turns:
        assert ("lighthouse, only" in key.text) == (long.length - short.length > 0.1)


def check_sheets(maze):
    """Makes a maze's two sheets, and puts them through every check above. Returns them."""
    print(maze.heading, flush=True)
    puzzle, key = maze.puzzle(), maze.key()
    for sheet in (puzzle, key):
        check_axes(sheet)
        check_chart(sheet)
        check_page(sheet)
        check_printing(sheet)
        check_wording(sheet, maze)

    check_puzzle_chart(puzzle, key)
    check_rule_numbers(puzzle, maze.calm)
    check_examples(puzzle, maze.calm)
    check_arrows(key, "solid")
    check_arrows(key, "dashed")
    check_turn_numbers(key)
    check_numbers_hide_nothing(key)

    long, short, channels = key.sail("solid"), key.sail("dashed"), puzzle.grid_lines()
    check_answer_log(key, long, maze.calm)
    check_blank_log(puzzle, long, short)
    check_turns(puzzle, key, long, short)
    check_long_way_is_longer(puzzle, long, short, channels, maze.calm)
    check_lengths(key, long, short)
    check_lesson(key, channels[long.side], channels[short.side])
    return puzzle, key
