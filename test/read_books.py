#!/usr/bin/env python3
"""Reads the built program's books as a reader would, and checks them from the SVG alone.

A plain model works out what each book should hold, from the sheets that single runs make.
"""
import itertools
import os
import re
import tempfile
import xml.etree.ElementTree as ElementTree
from collections import namedtuple

from program import run
from svg_reading import SVG, markers, numbers, strings_in, words_in

USUAL_SIZES = {"calm": 6, "breezy": 7, "gusty": 8, "stormy": 9}
LARGEST_SEED = 2**63 - 1
ENTRY = r"(?:(\d+)x)?([a-z]+)(?::(\d+))?(?:@(-?\d+))?"

Puzzle = namedtuple("Puzzle", "grade side seed detours strings")


def make_alone(grade, side, seed):
    strings = strings_in(ElementTree.fromstring(run("-g", grade, "-n", side, "-s", seed)))
    direct = sum(abs(s[0][0] - s[-1][0]) + abs(s[0][1] - s[-1][1]) + 1 for s in strings)
    return Puzzle(grade, side, seed, (side * side - direct) // 2, strings)


def orientations(puzzle):
    """Returns the size and the pairs after each of four turns, mirrored and not."""
    pairs, found = [(string[0], string[-1]) for string in puzzle.strings], set()
    for _ in range(4):
        pairs = [[(column, puzzle.side - 1 - row) for row, column in pair] for pair in pairs]
        mirrored = [[(row, puzzle.side - 1 - column) for row, column in pair] for pair in pairs]
        found |= {(puzzle.side, frozenset(map(frozenset, way))) for way in [pairs, mirrored]}
    return found


def expected_puzzles(entries, seed):
    """Returns the puzzles in the order of their numbers, and how many repeats were skipped."""
    seeds = itertools.chain(range(seed, LARGEST_SEED + 1), itertools.count())
    requests = [
        (grade, int(side or USUAL_SIZES[grade]), int(own_seed) if own_seed else None)
        for count, grade, side, own_seed in re.findall(ENTRY, entries)
        for _ in range(int(count or 1))
    ]
    favorites = {request: make_alone(*request) for request in requests if request[2] is not None}
    chosen, seen, skipped = [], set().union(*map(orientations, favorites.values())), 0
    for grade, side, own_seed in requests:
        if own_seed is not None:
            chosen.append(favorites[grade, side, own_seed])
            continue
        puzzle = make_alone(grade, side, next(seeds))
        while orientations(puzzle) & seen:
            puzzle, skipped = make_alone(grade, side, next(seeds)), skipped + 1
        chosen.append(puzzle)
        seen |= orientations(puzzle)
    return sorted(chosen, key=lambda puzzle: (puzzle.detours, puzzle.side)), skipped


def read_pages(folder, first_page, count, name):
    page_numbers = range(first_page, first_page + count)
    assert sorted(os.listdir(folder)) == [f"page-{number:03}.svg" for number in page_numbers]
    pages = {n: ElementTree.parse(f"{folder}/page-{n:03}.svg").getroot() for n in page_numbers}
    for number, page in pages.items():
        assert (page.get("width"), page.get("height")) == ("148mm", "210mm")
        assert words_in(page)[0] == name and words_in(page)[-1] == f"Page {number}"
    return pages


def read_answers(page):
    """Returns each answer by its label, in reading order, having checked how they're drawn."""
    assert words_in(page)[1] == "Answers"
    answers, corners = {}, []
    for group in page.findall(f"{SVG}g"):
        assert not any("rotate" in part.get("transform", "") for part in group.iter())
        (x, y), width = numbers(group.get("transform")), float(group.find(f"{SVG}rect").get("width"))
        assert 25 <= x <= 715 - width and 160 <= y <= 1005 - width
        assert all(y == top and x > left + width or y > top + width + 25 for left, top in corners)
        corners.append((x, y))

        # The letters are white on the page's dark ink, and at least 9 points, which is 16 units.
        grid = group.find("*[@class='grid']")
        [scale] = numbers(grid.get("transform"))
        for disc, letter in grid.findall("*[@class='end']"):
            assert disc.get("fill") is None and letter.get("fill") == "#fff"
            assert scale * float(letter.get("font-size")) >= 16
        answers[words_in(group)[0]] = group
    return answers


def check_book(entries, seed, first_page, name):
    """Returns how many repeats the book had to skip."""
    print(entries, seed, flush=True)
    folder = tempfile.mkdtemp(dir=".") + "/program/puzzles"
    contents = run(
        "--book", entries, "--seed", seed, "--first-page", first_page, "--title", name, "--out", folder
    )

    puzzles, skipped = expected_puzzles(entries, seed)
    pages = read_pages(folder, first_page, len(puzzles) + (len(puzzles) + 5) // 6, name)
    answers = {n: read_answers(page) for n, page in list(pages.items())[len(puzzles) :]}
    lines, labels = [], []
    for index, (grade, side, seed, detours, strings) in enumerate(puzzles):
        number, page_number = index + 1, first_page + index
        answer_page = first_page + len(puzzles) + index // 6
        lines.append(
            f"{number}. {grade}, size {side}, seed {seed}, detours {detours}, "
            f"page {page_number}, answer on page {answer_page}\n"
        )

        page = pages[page_number]
        kites, flyers = markers(page, "kite"), markers(page, "flyer")
        printed = {f"Puzzle {number}", f"Answer on page {answer_page}", "Untangle the Kite Strings"}
        printed |= {grade.title(), f"{side} × {side}, seed {seed}"}
        assert printed <= set(words_in(page)) and not strings_in(page)
        assert kites == [(letter, string[0]) for letter, string in zip("ABCDEFGHJ", strings)]
        assert flyers == [(letter, string[-1]) for letter, string in zip("ABCDEFGHJ", strings)]

        labels.append(f"Puzzle {number}, page {page_number}")
        answer = answers[answer_page][labels[-1]]
        assert strings_in(answer) == strings and markers(answer, "end") == sorted(kites + flyers)

    assert contents == "".join(lines)
    assert [label for on_page in answers.values() for label in on_page] == labels
    return skipped


NAME = "Wind & Wings <Île de Ré>"
check_book("2xstormy,gusty:7,2xbreezy:8,2xbreezy:6,2xcalm,calm:7,gusty,breezy,calm:5", -3, 95, NAME)
check_book("calm", 0, 1, " \"Kites'  ]]> &amp; \U0010feea ")
assert check_book("4xcalm:5,breezy", 4766, 1, NAME) == 2
assert sum(check_book("24xcalm:5", seed, 1, NAME) for seed in range(0, 1500, 100)) > 0

# Favorites among the rest, and ones that the rest would repeat, by the same seed or turned.
assert check_book("calm,calm@900,breezy@31,2xcalm,breezy:6,gusty@0,stormy@-7", 55, 12, NAME) == 0
assert check_book("calm@2027,3xcalm,calm@2029", 2027, 1, NAME) == 2
assert check_book("calm:5@4770,2xcalm:5,calm:5@4768", 4766, 1, NAME) == 4
with_favorites = ",".join(f"calm:5,calm:5@{seed}" for seed in range(12))
assert sum(check_book(with_favorites, seed, 1, NAME) for seed in range(0, 600, 100)) >= 12

# The largest books, with the longest seeds, page numbers and title.
check_book("24xstormy:10", LARGEST_SEED - 11, 900, "🪁" * 40)
check_book(",".join(f"stormy:10@{n - 2**63}" for n in range(24)), 0, 900, "🪁" * 40)
