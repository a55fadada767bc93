"""Festival names that are hard to set, and the pages that the built program heads with them."""
import pathlib
import tempfile

from program import run

HEBREW_NAME = "פסטיבל העפיפונים!"

# The widest character of each kind, some tall ones, and accents that pile up.
LARGE_NAMES = [letter * 40 for letter in "mbWŒщЩǄ風ᙱ‱⸻﷽🪁😴שصﷺ"]
LARGE_NAMES += ["Wind & Wings <Île de Ré>", "ẪÅgjpqy", "A" + "\u0301" * 39, "g" + "\u0323" * 39]

# Names of several words, and whether each reads from the right.
IS_FROM_RIGHT = {
    "مهرجان DXB للطائرات الورقية": True,
    HEBREW_NAME: True,
    **{
        f"{start}{word} KITE {word}!": True
        for start in ["", "2027 ", "٢٠٢٧ ", "؟ ", "🪁 "]
        for word in ["חיפה", "دبي", "ދިވެހި", "ߒߞߏ", "𞤀𞤣𞤤𞤢𞤥"]
    },
    **{
        f"{start}{word} חיפה {word}!": False
        for start in ["", "2027 ", "🪁 "]
        for word in ["Kite", "Змей", "風"]
    },
    "2027 - 28!": False,
}


def sheet(name):
    return run("-n", 5, "-s", 1, "--title", name)


def book_pages(name=None):
    """Returns the pages of a book with the longest seeds and page numbers, and the largest legend."""
    folder = pathlib.Path(tempfile.mkdtemp(dir="."))
    title = ["--title", name] if name else []
    run("--book", "12xcalm:5,stormy:10", "--seed", -(2**63), "--first-page", 900, *title, "--out", folder)
    return [page.read_text("utf-8") for page in folder.iterdir()]
