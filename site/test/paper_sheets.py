#!/usr/bin/env -S python3 -B
"""Prints the page to PDF, to see where its sheets break, as a page test can't."""
import base64
import itertools
import json

import pdf_text
from chromium import open_site

INCHES = {"A4": (8.27, 11.69), "Letter": (8.5, 11)}


def printed(page, paper, landscape):
    width, height = INCHES[paper]
    reply = page.send("Page.printToPDF", paperWidth=width, paperHeight=height, landscape=landscape)
    return pdf_text.sheets(base64.b64decode(reply["data"]))


def missing(page, selector, text):
    wanted = page.texts(selector)
    assert wanted, f"nothing matches {selector}"
    return [words for words in wanted if "".join(words.split()) not in text]


def faults(page, sheets):
    # The key is under the chart, so a sheet with both it and the title has all of the chart.
    for words in missing(page, "h1, .shoal text, .scale text, .legend li", sheets[0]):
        yield f"the first sheet hasn't got {words!r}"
    for words in missing(page, ".verdict h2, .sheet h2, .sheet td", "".join(sheets)):
        yield f"no sheet has {words!r}"
    for number, text in enumerate(sheets, 1):
        if not text:
            yield f"sheet {number} is blank"


def scenes(page):
    """Puts the page in each state that changes what's above the key, or how long the tables are."""
    yield "the example"

    # A westerly flags the trip home, which makes the checks longer.
    setup = page.example_setup()
    setup["weather"]["wind_from"] = 270
    for size in [1, 14, 27, 30, 45]:
        boats = [{**setup["boats"][0], "id": id, "sailor": f"Sailor {id + 1}"} for id in range(size)]
        page.open_saved(json.dumps({**setup, "boats": boats}))
        yield f"a fleet of {size}"

        page.run("document.querySelector('.playback input').focus()")
        page.send("Input.dispatchKeyEvent", type="keyDown", key="PageUp", windowsVirtualKeyCode=33)
        page.wait_for("document.querySelector('.distances')")
        yield f"a fleet of {size} in the replay"

    page.open_saved("{")
    page.wait_for("document.querySelector('.app > .alert')")
    yield "a setup that can't be read"


with open_site() as page:
    found = []
    for scene in scenes(page):
        for paper, landscape in itertools.product(INCHES, [False, True]):
            sheets = printed(page, paper, landscape)
            if scene == "the example" and not landscape:
                assert len(sheets) == 3, f"{paper} takes {len(sheets)} sheets"
            found += [f"{scene}, {paper}, {landscape=}: {fault}" for fault in faults(page, sheets)]
    assert not found, "\n".join(found)
