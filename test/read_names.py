#!/usr/bin/env python3
"""Has Chromium say where the words of a festival's name land, to check that they read in order."""
from chromium import measure_pages
from named_pages import HEBREW_NAME, IS_FROM_RIGHT, book_pages, sheet

# Returns the name, its middle, and the middle of each word's first character. A `!` counts as a word.
PLACES = """svg => {
  const name = svg.querySelector("#festival"), middle = ({ x, width }) => x + width / 2;
  const words = [...name.textContent.matchAll(/!|[^ !]+/g)];
  return [name.textContent, middle(name.getBBox()), words.map(word => middle(name.getExtentOfChar(word.index)))];
}"""

svgs = [sheet(name) for name in IS_FROM_RIGHT] + book_pages(HEBREW_NAME)
drawn = measure_pages(svgs, PLACES)
assert {name for name, _, _ in drawn} == set(IS_FROM_RIGHT)
for name, middle, words in drawn:
    assert words == sorted(set(words), reverse=IS_FROM_RIGHT[name]), (name, words)
    assert abs(middle - 370) < 2, (name, middle)
