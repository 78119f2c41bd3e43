#!/usr/bin/env -S python3 -B
"""Looks at the chart's pixels, to see that shallows, flags and trips show, on screen and in print."""
import collections
import itertools
import json

from chromium import open_site

# Places in the example's bay, in meters, that nothing else is drawn over.
DEEP_WATER = (660, 660)
LAND = (30, 30)
SHORE_STRIP = (505, 48)
SHALLOWS = {"the shore's strip": SHORE_STRIP, "Heron Bank": (202, 147)}


def lay_a_beat_past_the_knuckle(page):
    setup = page.example_setup()
    setup["weather"] = {"wind_from": 0, "wind_knots": 9, "current_toward": 180, "current_knots": 1.0}
    setup["buoys"] = [{"id": 0, "at": {"x": 500, "y": 500}}, {"id": 1, "at": {"x": 500, "y": 200}}]
    setup["waypoints"] = [{"x": 30, "y": 500}, {"x": 180, "y": 500}]
    setup["boats"] = [{**setup["boats"][0], "limit_minutes": 55}]
    page.open_saved(json.dumps(setup))


def chart(page):
    """One pixel of this is one meter."""
    return page.picture(".chart", 1000)


def contrast(one, other):
    return max(abs(a - b) for a, b in zip(one, other))


def color_at(picture, place):
    return picture[place[1]][place[0]]


def class_shows(page, picture, selector, name):
    """Whether a class plainly changes as many pixels as a thin line round its shape would."""
    page.run(f"shape = document.querySelector('{selector}'); shape.classList.remove('{name}')")
    without = chart(page)
    page.run(f"shape.classList.add('{name}')")
    pairs = zip(itertools.chain(*picture), itertools.chain(*without))
    changed = sum(one != other and contrast(one, other) >= 40 for one, other in pairs)
    return changed >= page.run("(shape.querySelector('path') ?? shape).getTotalLength()") / 2


def stray_shading(page):
    """The colors that cover more of the bay than a piece does, but aren't land, shallows or water."""
    page.run("marked = document.querySelectorAll('.area, .meeting-zone, .shoal')")
    page.run("marked.forEach(it => it.style.display = 'none')")
    bay = chart(page)
    page.run("marked.forEach(it => it.style.display = '')")
    squares = collections.Counter(
        bay[y][x]
        for x, y in itertools.product(range(0, 990, 5), range(0, 690, 5))
        if bay[y][x] == bay[y + 4][x + 4]
    )
    known = [color_at(bay, place) for place in [LAND, SHORE_STRIP, DEEP_WATER]]
    return [color for color, count in squares.items() if count > 100 and color not in known]


def flags(page, group):
    return page.run(f"[...document.querySelectorAll('{group} .area')].map(it => it.matches('.flagged'))")


def faults(page):
    assert page.texts(".check-shallows p") == [
        "1 → 2 takes in the shore.",
        "A → B takes in The Knuckle, the shore and water off the chart.",
        "2 → 1 takes in the shore.",
    ]
    assert page.texts(".shoal.flagged text") == ["The Knuckle"]
    assert flags(page, ".areas") == [True, False]
    assert flags(page, ".trip-areas") == [True, False, False, True]

    picture = chart(page)
    if not class_shows(page, picture, ".areas .area.flagged", "flagged"):
        yield "a flagged area looks like a clear one"
    if not class_shows(page, picture, ".trip-areas .area.flagged", "flagged"):
        yield "a trip's flagged area looks like a clear one"
    if not class_shows(page, picture, ".trip-areas", "trip-areas"):
        yield "a trip's area looks like the race's"
    if not class_shows(page, picture, ".shoal.flagged", "flagged"):
        yield "a flagged shoal looks like any other"
    for name, place in SHALLOWS.items():
        if contrast(color_at(picture, place), color_at(picture, DEEP_WATER)) < 40:
            yield f"{name} looks like deep water"
    for color in stray_shading(page):
        yield f"water that raises no flag is shaded {color}"


with open_site() as page:
    lay_a_beat_past_the_knuckle(page)
    found = []
    for media, scheme in itertools.product(["screen", "print"], ["light", "dark"]):
        features = [{"name": "prefers-color-scheme", "value": scheme}]
        page.send("Emulation.setEmulatedMedia", media=media, features=features)
        found += [f"{media}, {scheme}: {fault}" for fault in faults(page)]
    assert not found, "\n".join(found)
