#!/usr/bin/env -S python3 -B
"""Kills the browser two seconds after a move, and sees what it comes back with."""
import concurrent.futures
import json
import time

import chromium
from chromium import expect


def kill_and_reopen(browser):
    time.sleep(2)
    browser.kill()
    browser.start()
    return browser.open_tab()


def expect_voyage(tab, title, words):
    """What was lost may come back a moment after the page opens."""
    deadline = time.monotonic() + 10
    while True:
        seen = tab.texts(".briefing h2, .logbook .letters")
        if seen == [title, *words] or time.monotonic() > deadline:
            return expect(seen, [title, *words])
        time.sleep(0.05)


def bests(tab):
    tab.click("Canals")
    tab.wait_for("document.querySelector('.tally')")
    shown = tab.texts(".tally, .best")
    tab.click("Close")
    return shown


# Chromium writes the first change to disk within seconds, and then puts off the later ones.
def a_finish_is_kept(browser):
    tab = browser.open_tab()
    for pause, word in [(0, "CAMEL"), (12, "DECAF"), (8, "CABAL")]:
        time.sleep(pause)
        tab.play(word)

    tab = kill_and_reopen(browser)
    expect_voyage(tab, "First Lift", ["CAMEL", "DECAF", "CABAL"])
    expect(tab.texts(".figures dd")[0], "15")
    expect(len(tab.texts(".award .earned")), 3)
    expect(bests(tab), ["3 of 36 stars", "best 15"])
    tab.click("Drop")

    tab = kill_and_reopen(browser)
    expect_voyage(tab, "First Lift", ["DECAF", "CABAL"])
    expect(bests(tab), ["3 of 36 stars", "best 11"])


def the_first_word_ever_is_kept(browser):
    browser.open_tab().play("CAMEL")
    expect_voyage(kill_and_reopen(browser), "First Lift", ["CAMEL"])


OLD_SAVE = {
    "current": "otter_holt",
    "words": {"otter_holt": ["POWER"], "first_lift": ["CAMEL", "FACED", "FADED"]},
    "bests": {"first_lift": {"spent": 15, "stars": 3}},
}

# Each kind of move, as the buttons to press, and the canal and the words that it leaves.
MOVES = [
    (["Undo"], "Otter Holt", []),
    (["Canals", "First Lift"], "First Lift", ["CAMEL", "FACED", "FADED"]),
    (["Drop"], "First Lift", ["FACED", "FADED"]),
    (["Go back"], "First Lift", []),
    (["Canals", "Otter Holt", *"BEGIN", "Set levels"], "Otter Holt", ["BEGIN"]),
    (["Restart", "Undo"], "Otter Holt", ["BEGIN"]),
    (["Restart"], "Otter Holt", []),
]


def every_kind_of_move_is_kept(browser):
    tab = browser.open_tab()
    tab.evaluate(f"localStorage['alphabet-canal-locks'] = '{json.dumps(OLD_SAVE)}'")
    browser.quit()
    browser.start()
    tab = browser.open_tab()
    for buttons, title, words in MOVES:
        for button in buttons:
            tab.click(button)

        tab = kill_and_reopen(browser)
        expect_voyage(tab, title, words)
        expect(bests(tab), ["3 of 36 stars", "best 15"])


def run(check):
    with chromium.browser() as browser:
        check(browser)


# They spend their time waiting, so they run side by side.
with concurrent.futures.ThreadPoolExecutor() as pool:
    list(pool.map(run, [every_kind_of_move_is_kept, a_finish_is_kept, the_first_word_ever_is_kept]))
