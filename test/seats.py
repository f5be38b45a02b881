#!/usr/bin/env python3
"""Moves a guest in the built site at the largest tables, where the search for a round is longest."""

import os
import sys

sys.dont_write_bytecode = True
import chromium


def move_bear(tab, beat):
    melody = tab.texts(".bead")
    tab.evaluate("""document.querySelector('[aria-label="Bear comes in on"]').click()""")
    tab.wait(1)
    tab.click(f"Beat {beat}")
    tab.wait(1)
    assert tab.texts(".bead") == melody, "the move changed the melody"


with chromium.serve(os.environ["SITE"]) as site, chromium.start() as browser:
    # Six singers and 24 pins, some of which have to come out.
    tab = chromium.Tab(browser, f"{site}#major-0.5.8.13.16.21-168-3-abcefhgfcbcedcefebcedcba")
    move_bear(tab, 24)
    pins = tab.texts(".bead.required")
    assert 0 < len(pins) < 24, pins
    for _ in range(24 - len(pins)):
        tab.click("Hint")
        tab.wait(0.05)
    assert tab.texts(".verdict") == ["It's a round!"] and tab.texts(".bead.required") == pins
    assert tab.texts(".guest-list button")[5] == "Bear +23"

    # Here the search runs to its limit, and finds nothing.
    tab = chromium.Tab(browser, f"{site}#major-0.9.10.17.19.20-08-7-432105432105432105762105")
    move_bear(tab, 23)
    assert "nobody has moved" in tab.texts(".toast")[0]
    assert tab.texts(".guest-list button")[5] == "Bear +20"
