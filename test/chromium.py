"""Has Chromium lay out pages, so that a script can measure their text."""
import html
import json
import pathlib
import re
import shutil
import subprocess

from program import skip

MEASURE_EVERY_PAGE = """
const results = [];
for (const svg of document.querySelectorAll("svg")) {
  for (const family of [svg.getAttribute("font-family"), "'DejaVu Sans'"]) {
    svg.setAttribute("font-family", family);
    results.push(measure(svg));
  }
}
document.body.textContent = JSON.stringify(results);
"""


def measure_pages(svgs, measure):
    """Returns what the JavaScript function `measure` says of each page, in the page's own font and
    then in a wide one."""
    if not shutil.which("chromium"):
        skip("Chromium isn't installed")

    script = f"const measure = {measure};{MEASURE_EVERY_PAGE}"
    document = pathlib.Path("pages.html").resolve()
    document.write_text(f"<meta charset='utf-8'><body>{''.join(svgs)}<script>{script}</script>", "utf-8")
    dump = subprocess.check_output(
        ["chromium", "--headless", "--no-sandbox", "--user-data-dir=profile", "--dump-dom", document.as_uri()],
        stderr=subprocess.DEVNULL,
        encoding="utf-8",
        timeout=120,
    )

    results = json.loads(html.unescape(re.search("<body>(.*)</body>", dump, re.DOTALL)[1]))
    assert len(results) == 2 * len(svgs)
    return results
