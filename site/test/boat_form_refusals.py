#!/usr/bin/env -S python3 -B
"""Reads the browser's bubble for each entry that a boat's form refuses, as a page test can't."""
from chromium import open_site


def whole(least, most):
    wrong = [str(least - 1), str(most + 1), f"{least}.5", "lots", "", " "]
    return f"Enter a whole number from {least} to {most}.", wrong, [str(least), str(most)]


SPEED = "Enter a number from 0.1 to 20 in tenths.", ["0", "20.1", "2.25", "lots", "", " "], ["0.1", "20"]

# What each field says, with entries that it refuses and entries that it takes.
FIELDS = {
    "Sailor": ("Enter the sailor's name.", [" ", ""], ["Dana"]),
    "Time limit afloat minutes": whole(1, 480),
    "Lost in each turn seconds": whole(0, 120),
    "Closest to the wind degrees": whole(25, 85),
    "At that angle knots": SPEED,
    "Beam reach, 90° knots": SPEED,
    "Broad reach, 135° knots": SPEED,
    "Run, 180° knots": SPEED,
}

LABEL = "it => it.labels[0].textContent.trim()"


def open_form(page):
    page.wait_for("!document.querySelector('.boat-form')")
    page.run("""document.querySelector('[aria-label="Edit Dana"]').click()""")
    page.wait_for("document.querySelector('.boat-form')")


def refusal(page, label, text):
    """What the field says once Enter has tried to save the form with this text in it, or None if it saved."""
    field = f"[...document.querySelectorAll('.boat-form input')].find({LABEL} == {label!r})"
    page.type(field, text)
    return page.run(f"{field}?.validationMessage")


with open_site() as page:
    page.run("[...document.querySelectorAll('[role=tab]')].find(it => it.textContent == 'Fleet').click()")
    page.wait_for("document.querySelector('.boat-row')")
    open_form(page)
    assert page.run(f"[...document.querySelectorAll('.boat-form [required]')].map({LABEL})") == list(FIELDS)

    for label, (allowed, wrong, right) in FIELDS.items():
        for text in wrong:
            said = refusal(page, label, text)
            assert said == allowed, f"{label}: {text!r} gets {said!r}"
        for text in right:
            assert refusal(page, label, text) is None, f"{label}: {text!r} is refused"
            open_form(page)
