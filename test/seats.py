#!/usr/bin/env python3
"""Moves a guest in the built site at the largest tables, where the search for a round is longest."""

import os
import sys

sys.dont_write_bytecode = True
import chromium


def texts(tab, selector):
    return tab.evaluate(f"[...document.querySelectorAll('{selector}')].map(it => it.textContent)")


def move_bear(tab, beat):
    melody = texts(tab, ".bead")
    tab.evaluate("""document.querySelector('[aria-label="Bear comes in on"]').click()""")
    tab.wait(1)
    tab.click(f"Beat {beat}")
    tab.wait(1)
    assert texts(tab, ".bead") == melody, "the move changed the melody"


with chromium.serve(os.environ["SITE"]) as site, chromium.start() as browser:
    # Six singers and 24 pins, some of which have to come out.
    tab = chromium.Tab(browser, f"{site}#major-0.5.8.13.16.21-168-3-abcefhgfcbcedcefebcedcba")
    move_bear(tab, 24)
    pins = texts(tab, ".bead.required")
    assert 0 < len(pins) < 24, pins
    for _ in range(24 - len(pins)):
        tab.click("Hint")
        tab.wait(0.05)
    assert texts(tab, ".verdict") == ["It's a round!"] and texts(tab, ".bead.required") == pins
    assert texts(tab, ".guest-list button")[5] == "Bear +23"

    # Here the search runs to its limit, and finds nothing.
    tab = chromium.Tab(browser, f"{site}#major-0.9.10.17.19.20-08-7-432105432105432105762105")
    move_bear(tab, 23)
    assert "nobody has moved" in texts(tab, ".toast")[0]
    assert texts(tab, ".guest-list button")[5] == "Bear +20"
