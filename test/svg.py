"""Reads an SVG page as a list of marks, each where it would be printed."""
import math
import re
import xml.etree.ElementTree as ElementTree

NUMBER = r"-?[\d.]+"


def numbers(text):
    return [float(number) for number in re.findall(NUMBER, text)]


def transformed(point, transform):
    x, y = point
    for kind, arguments in reversed(re.findall(r"(\w+)\((.*?)\)", transform)):
        match kind, numbers(arguments):
            case "translate", [right, down]:
                x, y = x + right, y + down
            case "scale", [factor]:
                x, y = x * factor, y * factor
            case "rotate", [degrees]:
                cos, sin = math.cos(math.radians(degrees)), math.sin(math.radians(degrees))
                x, y = x * cos - y * sin, x * sin + y * cos
            case _:
                raise ValueError(f"can't follow {transform}")
    return (x, y)


def subpaths(path):
    """Returns the corners of each piece of a path. A curve counts as a line between its ends."""
    pieces, x, y = [], 0, 0
    for command, arguments in re.findall(r"([A-Za-z])([^A-Za-z]*)", path):
        values = numbers(arguments)
        match command:
            case "M" | "L":
                x, y = values
            case "m" | "l" | "q" | "t":
                x, y = x + values[-2], y + values[-1]
            case "h":
                x += values[0]
            case "v":
                y += values[0]
            case "V":
                y = values[0]
            case "Z" | "z":
                x, y = pieces[-1][0]
                continue
            case _:
                raise ValueError(f"can't follow {command}")
        if command in "Mm":
            pieces.append([])
        pieces[-1].append((x, y))
    return [piece for piece in pieces if len(piece) > 1]


class Mark:
    """A path, a circle, a rectangle or a text, with all that it inherits from its groups."""

    def __init__(self, lineage):
        self.tag, self.text = lineage[-1].tag.split("}")[1], lineage[-1].text or ""
        self.style = {name: value for each in lineage for name, value in each.attrib.items()}
        self.names = {each.get(name) for each in lineage for name in ("id", "class")} - {None}
        transform = " ".join(each.get("transform", "") for each in lineage)

        def number(name):
            return float(self.style.get(name, 0))

        if self.tag == "path":
            pieces = subpaths(self.style["d"])
        elif self.tag == "rect":
            x, y = number("x"), number("y")
            pieces = [[(x, y), (x + number("width"), y + number("height"))]]
        elif self.tag == "circle":
            pieces = [[(number("cx"), number("cy"))]]
        else:
            # A digit's middle is about a third of the font's size above its baseline.
            pieces = [[(number("x"), number("y") - number("font-size") / 3)]]
        self.pieces = [[transformed(point, transform) for point in piece] for piece in pieces]
        self.points = [point for piece in self.pieces for point in piece]
        self.origin = transformed((0, 0), transform)
        self.scale = math.dist(self.origin, transformed((1, 0), transform))

    def holds(self, other):
        """Whether all of another mark is inside the rectangle around this one."""
        xs, ys = zip(*self.points)
        west, east, top, bottom = min(xs), max(xs), min(ys), max(ys)
        return all(west <= x <= east and top <= y <= bottom for x, y in other.points)

    def covers(self, spot):
        """Whether a spot is under this centered number or its outline, going by Arial's digits."""
        size, outline = float(self.style["font-size"]), float(self.style["stroke-width"])
        box = (0.56 * size * len(self.text) + outline, 0.72 * size + outline)
        return all(abs(spot[i] - self.points[0][i]) < box[i] / 2 * self.scale for i in (0, 1))


def marks(source):
    """Returns a page's marks in the order that they're painted."""

    def below(lineage):
        for child in lineage[-1]:
            tag = child.tag.split("}")[1]
            if tag == "g":
                yield from below(lineage + [child])
            elif tag not in ("title", "style", "clipPath"):
                yield Mark(lineage + [child])

    return list(below([ElementTree.fromstring(source)]))


def page_setup(source, default_margin):
    """Returns a page's width and height, and the margin that's printed around it, in millimeters."""
    root = ElementTree.fromstring(source)
    size = [float(root.get(name).removesuffix("mm")) for name in ("width", "height")]
    style = root.findtext("{*}style")
    if style is None:
        return size, default_margin
    rule = re.fullmatch(rf"@page {{ margin: ({NUMBER})(mm)? }}", style)
    assert rule, f"can't follow {style}"
    return size, float(rule[1])


def middle(points):
    return tuple(sum(point[i] for point in points) / len(points) for i in (0, 1))


def arrow(corners):
    """Returns the back and the tip of an arrow's outline, going by its shape alone.

    The tip is the only corner that has its two farthest corners equally far away.
    """
    found = []
    for tip in corners:
        a, b = sorted(corners, key=lambda corner: math.dist(corner, tip))[-2:]
        if math.isclose(math.dist(a, tip), math.dist(b, tip)):
            found.append((middle([a, b]), tip))
    assert len(found) == 1, f"{corners} isn't an arrow"
    return found[0]


def hue(color):
    """Names a color such as #c8261b, if one of its parts is much stronger than the others."""
    parts = sorted(zip(bytes.fromhex(color[1:]), ("red", "green", "blue")))
    return parts[2][1] if parts[2][0] > 1.5 * parts[1][0] else None
