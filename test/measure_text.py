#!/usr/bin/env python3
"""Has Chromium measure the text on the built program's pages, to check that none is covered,
and that a festival's name reads in order."""
import html
import itertools
import json
import pathlib
import re
import shutil
import subprocess

from program import run, skip

if not shutil.which("chromium"):
    skip("Chromium isn't installed")

# Each page is measured in its own font, and in a wide one. The boxes are in the page's units. A
# text's is as high as its ink, and it's left out if it's a letter on a grid.
MEASURE = """
const pen = document.createElement("canvas").getContext("2d"), pages = [];
for (const svg of document.querySelectorAll("svg")) {
  for (const family of [svg.getAttribute("font-family"), "'DejaVu Sans'"]) {
    svg.setAttribute("font-family", family);
    const parts = svg.querySelectorAll("text:not(.grid *), rect[rx='4'][fill='none'], :scope > path[transform]");
    pages.push([...parts].map(part => {
      let { x, y, width, height } = part.getBBox();
      if (part.tagName == "text") {
        const style = getComputedStyle(part), scale = parseFloat(style.fontSize) / 100;
        pen.font = `${style.fontWeight} 100px ${family}`;
        const ink = pen.measureText(part.textContent);
        y = part.getAttribute("y") - ink.actualBoundingBoxAscent * scale;
        height = (ink.actualBoundingBoxAscent + ink.actualBoundingBoxDescent) * scale;
      }
      const toPage = svg.getScreenCTM().inverse().multiply(part.getScreenCTM());
      const [a, b] = [[x, y], [x + width, y + height]].map(p => new DOMPoint(...p).matrixTransform(toPage));
      return [part.textContent, Math.min(a.x, b.x), Math.min(a.y, b.y), Math.max(a.x, b.x), Math.max(a.y, b.y)];
    }));
  }
}
// For each name, the middle of the whole and of each word's first character.
const middle = ({ x, width }) => x + width / 2;
const names = [...document.querySelectorAll("#festival")].map(name => [
  name.textContent,
  middle(name.getBBox()),
  [...name.textContent.matchAll(/!|[^ !]+/g)].map(word => middle(name.getExtentOfChar(word.index))),
]);
document.body.textContent = JSON.stringify([pages, names]);
"""


# The widest character of each kind, some tall ones, and accents that pile up.
names = [letter * 40 for letter in "mbWŒщЩǄ風ᙱ‱⸻﷽🪁😴שصﷺ"]
names += ["Wind & Wings <Île de Ré>", "ẪÅgjpqy", "A" + "\u0301" * 39, "g" + "\u0323" * 39]

# Names of several words, and whether each reads from the right. A `!` counts as a word.
is_from_right = {"مهرجان DXB للطائرات الورقية": True, "פסטיבל העפיפונים!": True}
for start in ["", "2027 ", "٢٠٢٧ ", "؟ ", "🪁 "]:
    for word in ["חיפה", "دبي", "ދިވެހި", "ߒߞߏ", "𞤀𞤣𞤤𞤢𞤥"]:
        is_from_right[f"{start}{word} KITE {word}!"] = True
for start in ["", "2027 ", "🪁 "]:
    for word in ["Kite", "Змей", "風"]:
        is_from_right[f"{start}{word} חיפה {word}!"] = False
is_from_right["2027 - 28!"] = False

svgs = [run("-n", "5", "-s", "1", "--title", name) for name in [*names, *is_from_right]]
titles = {"named": ["--title", "Ågypj " * 6], "hebrew": ["--title", "פסטיבל העפיפונים!"], "plain": []}
for folder, title in titles.items():
    book = ["--book", "12xcalm:5,stormy:10", "--seed", str(-(2**63)), "--first-page", "900"]
    run(*book, *title, "--out", folder)
    svgs += [page.read_text("utf-8") for page in pathlib.Path(folder).iterdir()]

document = pathlib.Path("pages.html").resolve()
document.write_text(f"<meta charset='utf-8'><body>{''.join(svgs)}<script>{MEASURE}</script>", "utf-8")
dump = subprocess.check_output(
    ["chromium", "--headless", "--no-sandbox", "--user-data-dir=profile", "--dump-dom", document.as_uri()],
    stderr=subprocess.DEVNULL,
    encoding="utf-8",
    timeout=120,
)

pages, drawn_names = json.loads(html.unescape(re.search("<body>(.*)</body>", dump, re.DOTALL)[1]))
assert len(pages) == 2 * len(svgs)
for boxes in pages:
    for text, left, top, right, bottom in boxes:
        assert not text or min(left, top, 740 - right, 1050 - bottom) >= 20, text
    for (a, *one), (b, *other) in itertools.combinations(boxes, 2):
        is_apart = one[2] < other[0] or other[2] < one[0] or one[3] < other[1] or other[3] < one[1]
        assert is_apart or not (a or b), (a, one, b, other)

assert set(is_from_right) <= {name for name, _, _ in drawn_names}
for name, middle, words in drawn_names:
    if name in is_from_right:
        assert words == sorted(set(words), reverse=is_from_right[name]), (name, words)
        assert abs(middle - 370) < 2, (name, middle)
