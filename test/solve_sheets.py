#!/usr/bin/env python3
"""Reads the built program's sheets as a solver would, and checks every rule from the SVG alone."""
import xml.etree.ElementTree as ElementTree

from program import run
from svg_reading import markers, strings_in

# Each grade's detours and sizes, as README.md gives them.
GRADES = {
    "calm": (range(0, 5), [5, 6, 7]),
    "breezy": (range(5, 10), [6, 7, 8]),
    "gusty": (range(10, 16), [7, 8, 9, 10]),
    "stormy": (range(16, 100), [9, 10]),
}


def make_sheet(grade, side, seed, answer):
    options = ["--grade", grade, "--size", side, "--seed", seed, "--answer", answer]
    return ElementTree.fromstring(run(*options))


def distance(a, b):
    return abs(a[0] - b[0]) + abs(a[1] - b[1])


def count_taut_routings(side, pairs):
    """Counts the routings in which no string runs alongside itself. Cells may stay empty.

    Any other routing can be shortened to one of these that leaves a cell empty. So if the only one
    fills the grid, there are no others at all. Sets of cells are bit masks, with a spare column.
    """
    stride = side + 1

    def bit(cell):
        return 1 << (cell[0] * stride + cell[1])

    def around(cells):
        return cells << 1 | cells >> 1 | cells << stride | cells >> stride

    def can_meet(head, goal, room):
        reached = edge = head
        while edge and not around(edge) & goal:
            edge = around(edge) & room & ~reached
            reached |= edge
        return edge != 0

    # Each open string has two growing ends, and the cells beside its body that it has to avoid.
    def count(free, strings):
        strings = [string for string in strings if not around(string[0]) & string[1]]
        if not strings:
            return 1
        if not all(can_meet(head, goal, free & ~avoid) for head, goal, avoid in strings):
            return 0
        choices = [
            (bin(around(head) & free & ~avoid).count("1"), index, head, goal, avoid)
            for index, (a, b, avoid) in enumerate(strings)
            for head, goal in [(a, b), (b, a)]
        ]
        _, index, head, goal, avoid = min(choices)
        steps, total = around(head) & free & ~avoid, 0
        while steps:
            step = steps & -steps
            steps ^= step
            strings[index] = (step, goal, avoid | around(head))
            total += count(free ^ step, strings)
        return total

    ends = {cell for pair in pairs for cell in pair}
    free = sum(bit((r, c)) for r in range(side) for c in range(side) if (r, c) not in ends)
    return count(free, [(bit(kite), bit(flyer), 0) for kite, flyer in pairs])


def check_sheet(grade, side, seed):
    sheet = make_sheet(grade, side, seed, "corner")
    puzzle, key = sheet.find("*[@id='puzzle']"), sheet.find("*[@id='answer']")
    kites, flyers, strings = markers(puzzle, "kite"), markers(puzzle, "flyer"), strings_in(key)
    assert list(dict(kites)) == list(dict(flyers)) and len(dict(kites)) == len(kites) == side - 1
    assert not strings_in(puzzle)

    pairs = [(kite, flyer) for (_, kite), (_, flyer) in zip(kites, flyers)]
    assert all(distance(kite, flyer) >= 2 for kite, flyer in pairs)
    assert markers(key, "end") == sorted(kites + flyers)
    assert [(string[0], string[-1]) for string in strings] == pairs
    assert sorted(sum(strings, [])) == [(r, c) for r in range(side) for c in range(side)]
    for string in strings:
        for i, a in enumerate(string):
            assert all((distance(a, b) == 1) == (j == i - 1) for j, b in enumerate(string[:i]))

    detours = sum(len(string) - 1 - distance(string[0], string[-1]) for string in strings) // 2
    sign = " ".join(sheet.find("*[@id='grade']").itertext())
    assert detours in GRADES[grade][0] and grade.title() in sign and f"take {detours} detour" in sign

    assert strings_in(make_sheet(grade, side, seed, "full")) == strings
    assert count_taut_routings(side, pairs) == 1


# The solver has to notice a second routing, and a puzzle with none.
assert count_taut_routings(3, [((0, 0), (1, 1))]) == 2
assert count_taut_routings(3, [((0, 1), (2, 1)), ((1, 0), (1, 2))]) == 0

for grade, (_, sides) in GRADES.items():
    for side in sides:
        # This solver can take ten seconds over the largest grid.
        for seed in range(1 if side == 10 else 5):
            print(grade, side, seed, flush=True)
            check_sheet(grade, side, seed)
