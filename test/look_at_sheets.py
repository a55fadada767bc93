#!/usr/bin/env python3
"""Checks what a reader sees on the built program's sheets.

It works out where on the page each shape lands, and in which color. A kite is known by how it's
drawn and by the square that it's in, and not by its class.
"""
import cmath
import itertools
import math
import re
import xml.etree.ElementTree as ElementTree

from program import run
from svg_reading import numbers

PAIRS = {
    "A": ("Ada’s", "diamond"),
    "B": ("Ben’s", "box"),
    "C": ("Cleo’s", "carp"),
    "D": ("Dev’s", "delta"),
    "E": ("Eve’s", "butterfly"),
    "F": ("Finn’s", "star"),
    "G": ("Gus’s", "octopus"),
    "H": ("Hana’s", "hexagon"),
    "J": ("Jo’s", "swallow"),
}


def path_points(path):
    """Returns where each part of a path ends. A point is the complex number x + yi."""
    points = [0j]
    for command, arguments in re.findall(r"([A-Za-z])([^A-Za-z]*)", path):
        values, origin = numbers(arguments), points[-1] if command.islower() else 0j
        if command == "H":
            points.append(complex(values[0], points[-1].imag))
        elif command == "V":
            points.append(complex(points[-1].real, values[0]))
        elif command != "Z":
            points.append(origin + complex(*values[-2:]))
    return points[1:]


class Shape:
    """An element that draws something. Its point p is at `scale * p + shift` on the page."""

    def __init__(self, element, paint, scale, shift):
        def number(name):
            return float(element.get(name, 0))

        self.tag, self.text = element.tag.split("}")[1], element.text
        self.fill, self.stroke, self.scale = paint["fill"], paint["stroke"], scale
        corner, center = complex(number("x"), number("y")), complex(number("cx"), number("cy"))
        values = numbers(element.get("points", ""))
        self.outline = {
            "path": path_points(element.get("d", "")),
            "polyline": [complex(x, y) for x, y in zip(values[::2], values[1::2])],
            "rect": [corner, corner + complex(number("width"), number("height"))],
            "circle": [center + number("r") * way for way in [1, 1j, -1, -1j]],
            "text": [corner],
        }[self.tag]
        self.points = [scale * point + shift for point in self.outline]


def shapes_in(element, paint={"fill": "#000", "stroke": "none"}, scale=1, shift=0j):
    """Returns the shapes in the order that they're painted."""
    paint = {name: element.get(name, inherited) for name, inherited in paint.items()}
    assert not {"display", "visibility", "opacity", "style"} & set(element.keys())
    for name, arguments in re.findall(r"(\w+)\((.*?)\)", element.get("transform", "")):
        values = numbers(arguments)
        if name == "translate":
            shift += scale * complex(*values)
        elif name == "rotate":
            turn = cmath.rect(1, math.radians(values[0]))
            shift += scale * complex(*values[1:]) * (1 - turn)
            scale *= turn
        else:
            assert name == "scale" and len(values) == 1
            scale *= values[0]
    if element.tag.endswith(("}svg", "}g", "}title")):
        return [shape for child in element for shape in shapes_in(child, paint, scale, shift)]
    return [Shape(element, paint, scale, shift)]


def bounds(shapes):
    """Returns the left, top, right and bottom."""
    xs, ys = zip(*[(point.real, point.imag) for shape in shapes for point in shape.points])
    return min(xs), min(ys), max(xs), max(ys)


def words(shapes):
    return [shape.text for shape in shapes if shape.tag == "text"]


def looks(shapes):
    return [(shape.tag, shape.outline, shape.fill, shape.text) for shape in shapes]


def is_turned(shape, degrees):
    return cmath.isclose(shape.scale / abs(shape.scale), cmath.rect(1, math.radians(degrees)))


class Board:
    """A grid's strings, and the shapes in each square. A square is a row and a column."""

    def __init__(self, shapes, side):
        paper, lines, *contents, frame = shapes
        assert paper.fill == "#fff" and paper.points == frame.points
        assert frame.fill == "none" and "none" != frame.stroke != paper.fill
        first, last = frame.points
        self.width = abs((last - first).real)
        assert math.isclose((last - first).real, (last - first).imag)

        def in_squares(shape):
            places = [(point - first) / (last - first).real * side for point in shape.points]
            return [(round(place.imag, 2), round(place.real, 2)) for place in places]

        # A line runs right across the grid between every two rows, and every two columns.
        ends = in_squares(lines)
        assert "none" != lines.stroke != paper.fill
        assert sorted(zip(ends[::2], ends[1::2])) == sorted(
            line for at in range(1, side) for line in [((at, 0), (at, side)), ((0, at), (side, at))]
        )

        self.strings, self.squares = [], {}
        for shape in contents:
            if shape.tag == "polyline":
                assert shape.fill == "none" and "none" != shape.stroke != paper.fill
                cells = [(row - 0.5, column - 0.5) for row, column in in_squares(shape)]
                assert self.squares.keys().isdisjoint(cells), "a string is painted over a letter"
                self.strings.append((shape.stroke, cells))
            else:
                [square] = {(row // 1, column // 1) for row, column in in_squares(shape)}
                self.squares.setdefault(square, []).append(shape)

    def letters(self):
        return {square: words(shapes) for square, shapes in self.squares.items()}

    def figures(self):
        return {square: looks(shapes) for square, shapes in self.squares.items()}


def read_sheet(side, answer):
    """Returns the shapes in each part of the page, having checked how those are laid out."""
    svg = ElementTree.fromstring(run("--size", side, "--seed", 1, "--answer", answer))
    assert (svg.get("width"), svg.get("height")) == ("148mm", "210mm")
    assert svg.get("viewBox") == "0 0 740 1050"
    parts = {group.get("id"): shapes_in(group) for group in svg.findall("*[@id]")}
    assert list(parts) == ["puzzle", "legend", "grade"] + (["answer"] if answer == "corner" else [])

    # The parts, and the lines of text between them, keep clear of each other and the page's edge.
    captions = [shapes_in(text) for text in svg.findall("{*}text")]
    assert words(captions[-1]) == [f"{side} × {side}, seed 1"]
    boxes = [bounds(shapes) for shapes in [*parts.values(), *captions]]
    for left, top, right, bottom in boxes:
        assert min(left, top, 740 - right, 1050 - bottom) >= 25
    for a, b in itertools.combinations(boxes, 2):
        assert a[2] < b[0] or b[2] < a[0] or a[3] < b[1] or b[3] < a[1]

    for name, shapes in parts.items():
        degrees = 180 if name == "answer" else 0
        assert all(is_turned(shape, degrees) for shape in shapes if shape.tag == "text")
    return parts


def read_legend(shapes):
    """Returns the kite that's drawn beside each flyer's name, by the name's initial."""
    kites, places = {}, []
    while shapes:
        size = [at for at, shape in enumerate(shapes) if shape.tag == "text"][2] + 1
        (*kite, flyer_name, kite_name), shapes = shapes[:size], shapes[size:]
        letter = flyer_name.text[0]
        assert letter not in kites and words(kite) == [letter]
        assert (flyer_name.text, kite_name.text) == PAIRS[letter]
        _, top, right, bottom = bounds(kite)
        x, y = flyer_name.points[0].real, flyer_name.points[0].imag
        assert right < x < right + 20 and top < y < bottom
        assert all(abs(complex(x, y) - other) >= 40 for other in places)
        kites[letter] = kite
        places.append(complex(x, y))
    return kites


def check_sheets(side):
    full, corner, hidden = [read_sheet(side, answer) for answer in ["full", "corner", "hidden"]]
    solved = Board(full["puzzle"], side)
    assert solved.width == 600 and len(solved.squares) == 2 * len(solved.strings) == 2 * (side - 1)

    legend = read_legend(full["legend"])
    assert list(legend) == list(PAIRS)[: side - 1]
    flyer_outlines = []
    for letter, (color, cells) in zip(legend, solved.strings):
        (kite_tile, *kite), (flyer_tile, *flyer) = [solved.squares[cells[at]] for at in [0, -1]]
        assert looks(kite) == looks(legend[letter]) and words(flyer) == [letter]
        assert kite_tile.fill == flyer_tile.fill and cells[0][0] <= cells[-1][0]
        assert all(color in [shape.fill for shape in figure] for figure in [kite, flyer])
        assert color not in ["#fff", "#23324a"], "every figure has some white and some ink"
        flyer_outlines.append([shape.outline for shape in flyer])

    # Every flyer is the same person in other colors, and no kite is like them or like another.
    kite_outlines = [[shape.outline for shape in kite] for kite in legend.values()]
    assert len(set(map(str, flyer_outlines))) == 1
    assert len(set(map(str, kite_outlines + flyer_outlines))) == len(legend) + 1
    assert len({color for color, _ in solved.strings}) == len(legend)

    for sheet in [corner, hidden]:
        unsolved = Board(sheet["puzzle"], side)
        assert unsolved.figures() == solved.figures() and not unsolved.strings
        assert all(looks(sheet[part]) == looks(full[part]) for part in ["legend", "grade"])

    *key_shapes, caption = corner["answer"]
    key = Board(key_shapes, side)
    assert caption.text == "Answer key" and math.isclose(key.width, 150)
    assert key.letters() == solved.letters()
    assert [cells for _, cells in key.strings] == [cells for _, cells in solved.strings]
    assert len({color for color, _ in key.strings}) == 1


for side in range(5, 11):
    print(side, flush=True)
    check_sheets(side)
