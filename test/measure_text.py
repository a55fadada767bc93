#!/usr/bin/env python3
"""Has Chromium measure the text on the built program's pages, to check that it all fits."""
import itertools

from chromium import measure_pages
from named_pages import HEBREW_NAME, IS_FROM_RIGHT, LARGE_NAMES, book_pages, sheet

# Returns the text and the box of each line, grid and flag, in the page's units. A line's box is as
# high as its ink, and the letters on a grid are left out.
BOXES = """svg => {
  const pen = document.createElement("canvas").getContext("2d");
  const parts = svg.querySelectorAll("text:not(.grid *), rect[rx='4'][fill='none'], :scope > path[transform]");
  return [...parts].map(part => {
    let { x, y, width, height } = part.getBBox();
    if (part.tagName == "text") {
      const style = getComputedStyle(part), scale = parseFloat(style.fontSize) / 100;
      pen.font = `${style.fontWeight} 100px ${svg.getAttribute("font-family")}`;
      const ink = pen.measureText(part.textContent);
      y = part.getAttribute("y") - ink.actualBoundingBoxAscent * scale;
      height = (ink.actualBoundingBoxAscent + ink.actualBoundingBoxDescent) * scale;
    }
    const toPage = svg.getScreenCTM().inverse().multiply(part.getScreenCTM());
    const [a, b] = [[x, y], [x + width, y + height]].map(p => new DOMPoint(...p).matrixTransform(toPage));
    return [part.textContent, Math.min(a.x, b.x), Math.min(a.y, b.y), Math.max(a.x, b.x), Math.max(a.y, b.y)];
  });
}"""


def check_page(boxes):
    """Checks that each line keeps clear of the page's edge and of every other box."""
    for text, left, top, right, bottom in boxes:
        assert not text or min(left, top, 740 - right, 1050 - bottom) >= 20, text
    for (a, *one), (b, *other) in itertools.combinations(boxes, 2):
        is_apart = one[2] < other[0] or other[2] < one[0] or one[3] < other[1] or other[3] < one[1]
        assert is_apart or not (a or b), (a, one, b, other)


svgs = [sheet(name) for name in [*LARGE_NAMES, *IS_FROM_RIGHT]]
svgs += book_pages("Ågypj " * 6) + book_pages(HEBREW_NAME) + book_pages()
for page in measure_pages(svgs, BOXES):
    check_page(page)
