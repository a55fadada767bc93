"""Reads what's drawn in a page's SVG. A cell is a row and a column."""
import re

SVG = "{http://www.w3.org/2000/svg}"


def numbers(text):
    return [float(number) for number in re.findall(r"-?(?:\d+\.?\d*|\.\d+)", text)]


def cells_in(text):
    return [(int(y) // 100, int(x) // 100) for x, y in re.findall(r"(\d+),(\d+)", text)]


def strings_in(group):
    return [cells_in(line.get("points")) for line in group.iter(f"{SVG}polyline")]


def words_in(group):
    return [text.text for text in group.iter(f"{SVG}text")]


def markers(group, role):
    """Returns the letter and the cell of each marker with this role."""
    found = group.findall(f".//*[@class='{role}']")
    return sorted((words_in(marker)[0], cells_in(marker.get("transform"))[0]) for marker in found)
