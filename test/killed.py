#!/usr/bin/env -S python3 -B
"""Kills the browser two seconds after a move, and sees what it comes back with."""
import time

import chromium
from chromium import expect


def kill_and_reopen(browser):
    time.sleep(2)
    browser.kill()
    browser.start()
    return browser.open_tab()


def expect_voyage(tab, title, words):
    """What was lost may come back a moment after the page opens."""
    deadline = time.monotonic() + 10
    while True:
        seen = tab.texts(".briefing h2, .logbook .letters")
        if seen == [title, *words] or time.monotonic() > deadline:
            return expect(seen, [title, *words])
        time.sleep(0.05)


def bests(tab):
    tab.click("Canals")
    tab.wait_for("document.querySelector('.tally')")
    shown = tab.texts(".tally, .best")
    tab.click("Close")
    return shown


# Chromium writes the first change to disk within seconds, and then puts off the later ones.
with chromium.browser() as browser:
    tab = browser.open_tab()
    for pause, word in [(0, "CAMEL"), (12, "DECAF"), (8, "CABAL")]:
        time.sleep(pause)
        tab.play(word)

    tab = kill_and_reopen(browser)
    expect_voyage(tab, "First Lift", ["CAMEL", "DECAF", "CABAL"])
    expect(tab.texts(".figures dd")[0], "15")
    expect(len(tab.texts(".award .earned")), 3)
    expect(bests(tab), ["3 of 36 stars", "best 15"])
    tab.click("Drop")

    tab = kill_and_reopen(browser)
    expect_voyage(tab, "First Lift", ["DECAF", "CABAL"])
    expect(bests(tab), ["3 of 36 stars", "best 11"])
