#!/usr/bin/env -S python3 -B
"""Reads the page back from its pixels, with forced colors on, in a light theme and a dark one."""
import collections
import functools
import json
import pathlib
import re
import string

import chromium
from chromium import expect


@functools.cache
def luminance(*color):
    red, green, blue = (
        part / 255 / 12.92 if part <= 10 else ((part / 255 + 0.055) / 1.055) ** 2.4
        for part in color
    )
    return 0.2126 * red + 0.7152 * green + 0.0722 * blue


def contrast(one, other):
    """WCAG's ratio, which should be at least 3 for a shape, and 4.5 for text."""
    darker, lighter = sorted([luminance(*one), luminance(*other)])
    return (lighter + 0.05) / (darker + 0.05)


def pixels(picture):
    return [tuple(pixel) for row in picture for pixel in row]


def ground(picture):
    return collections.Counter(pixels(picture)).most_common(1)[0][0]


def greatest_contrast(picture):
    behind = ground(picture)
    return max(contrast(pixel, behind) for pixel in pixels(picture))


def look_at(tab, selector):
    return tab.pictures(tab.boxes(selector))


def stars(tab, within):
    """Each row of stars, such as "★★☆", with a space for one that can't be seen."""
    def read(star):
        if contrast(star[len(star) // 2][len(star[0]) // 2], star[0][0]) >= 3:
            return "★"
        return "☆" if greatest_contrast(star) >= 1.5 else " "

    seen = "".join(map(read, look_at(tab, f"{within} .star-row svg")))
    return [seen[at:at + 3] for at in range(0, len(seen), 3)]


def stars_keys_and_cards_can_be_read(tab):
    expect(stars(tab, ".targets"), ["★★★", "★★☆", "★☆☆"])
    keys = dict(zip(string.ascii_uppercase, map(ground, look_at(tab, ".key"))))
    expect("".join(key for key in keys if contrast(keys[key], keys["A"]) >= 3), "DEFGHIJKLMNOP")

    tab.play("CANDY", "DECAF", "BEACH", "CABAL")
    tab.wait_for("document.querySelector('.verdict')")
    expect(stars(tab, ".award"), ["★★☆"])
    tab.click("Canals")
    expect(stars(tab, ".choice"), ["☆☆☆", "★★☆"] + ["☆☆☆"] * 11)
    labels = ".choice :is(b, small)"
    read = zip(tab.texts(labels), look_at(tab, labels), strict=True)
    expect([text for text, picture in read if greatest_contrast(picture) < 4.5], [])


# Every class that a view turns on and off, so that one that's added later is tried too.
STATES = {"good", "bad"} | {
    name
    for file in pathlib.Path("site/src").glob("*.stet")
    for name in re.findall(r"class\.([\w-]+)=", file.read_text())
}

# These needn't show: words say the same, or they're a movement.
EXCUSED = {"free", "thrifty", "good", "refused"}


def is_plain_to_see(tab, selector, toggle):
    """Whether the toggle sharply changes a third of the ink on and round the first match."""
    left, top, width, height = tab.boxes(selector)[0]
    box = [left - 3, top - 3, width + 6, height + 6]
    tab.evaluate(f"window.toggled = document.querySelector({json.dumps(selector)})")
    pictures = []
    for _ in range(2):
        pictures += tab.pictures([box])
        tab.evaluate(f"toggled.{toggle}")

    pairs = list(zip(*map(pixels, pictures)))
    paper = pairs[0][0]
    inked = sum(any(contrast(pixel, paper) >= 2 for pixel in pair) for pair in pairs)
    return 3 * sum(contrast(*pair) >= 2 for pair in pairs) >= inked


def nothing_is_told_by_color_alone(tab):
    untried, faults = set(STATES), set()

    def inspect(within):
        # The picture keeps its own colors.
        for state in STATES:
            if tab.boxes(f"{within} .{state}"):
                untried.discard(state)
            selector = f"{within} .{state}:not(.scene *)"
            if state not in EXCUSED and tab.boxes(selector):
                if not is_plain_to_see(tab, selector, f"classList.toggle('{state}')"):
                    faults.add(f"{state} can't be seen")

        texts = f"{within} :is(h2, h3, p, dt, dd, b, small, button:enabled)"
        texts += ":not(.unlisted, .unlisted *)"
        if any(greatest_contrast(picture) < 4.5 for picture in look_at(tab, texts)):
            faults.add(f"some text in {within} can't be read")

    tab.call("Emulation.setFocusEmulationEnabled", enabled=True)
    tab.play("DECAF")
    for draft in ["CABA", "L"]:
        for letter in draft:
            tab.click(letter)
        inspect("main")

    # This strands the barge, and then the next word is too dear.
    tab.click("Restart")
    tab.play("DECAF", "DROVE", "ZESTY")
    inspect("main")
    tab.click("Canals")
    inspect("dialog")
    current = "ariaCurrent = toggled.ariaCurrent != 'true'"
    if not is_plain_to_see(tab, "[aria-current=true]", current):
        faults.add("the open canal can't be seen")

    expect(sorted(faults), [])
    expect(sorted(untried), [])


for theme in ["light", "dark"]:
    for check in [nothing_is_told_by_color_alone, stars_keys_and_cards_can_be_read]:
        print(theme, check.__name__, flush=True)
        with chromium.browser() as browser:
            check(browser.open_tab(
                forced_colors="active", prefers_color_scheme=theme, prefers_reduced_motion="reduce"
            ))
