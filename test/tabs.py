#!/usr/bin/env python3
"""Opens two friends' links in tabs that load together. A page test's tabs only take turns."""

import os
import sys
import time

sys.dont_write_bytecode = True
import chromium

ROUNDS = {"major-0.2-168-4-a020": "do do mi do", "minor-0.2.4-168-4-a02244": "la la do do mi mi"}
CARDS = """[...document.querySelectorAll(`.place-card[aria-label^="A Friend's"]`)]"""


def melody(tab):
    return " ".join(tab.texts(".bead"))


def open_both(browser, site, gap):
    context = browser.call("Target.createBrowserContext")
    tabs = [chromium.LiveTab(browser, context) for _ in ROUNDS]
    for tab, code in zip(tabs, ROUNDS):
        tab.evaluate(f"location.href = '{site}#{code}'")
        time.sleep(gap)
    for tab in tabs:
        tab.finish_loading()
        tab.wait_for("location.hash == ''")
    for tab in tabs:
        tab.wait_for(f"{CARDS}.length == 2")
    shown = [melody(tab) for tab in tabs]
    assert shown == list(ROUNDS.values()), f"the tabs show {shown}"

    for tab in tabs:
        tab.call("Page.reload")
    for tab in tabs:
        tab.finish_loading()
        tab.wait_for(f"{CARDS}.length == 2")
        kept = []
        for card in range(2):
            tab.evaluate(f"{CARDS}[{card}].click()")
            tab.wait_for(f"{CARDS}[{card}].ariaCurrent == 'true'")
            kept.append(melody(tab))
        assert sorted(kept) == list(ROUNDS.values()), f"the place cards have {kept}"
    browser.call("Target.disposeBrowserContext", **context)


with chromium.start() as browser:
    for script_delay, gap, tries in [(0, 0, 5), (2, 1, 1)]:
        with chromium.serve(os.environ["SITE"], script_delay) as site:
            for _ in range(tries):
                open_both(browser, site, gap)
