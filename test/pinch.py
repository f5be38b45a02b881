#!/usr/bin/env python3
"""Pinches the table on a phone. A page test can't see the zoom, or stay zoomed in."""

import os
import sys
import time

sys.dont_write_bytecode = True
import chromium


def on_screen(tab, beat, ring):
    """Beats 5 and 13 are level with the middle, to its right and its left."""
    box = tab.evaluate("document.querySelector('#board').getBoundingClientRect().toJSON()")
    left, top = tab.evaluate("[visualViewport.offsetLeft, visualViewport.offsetTop]")
    across = 0.5 + {5: 1, 13: -1}[beat] * (119 + 34 * ring) / 1000
    return {"x": box["x"] + box["width"] * across - left, "y": box["y"] + box["height"] / 2 - top}


def touch(tab, kind, *points):
    fingers = [{"id": finger, **point} for finger, point in enumerate(points)]
    tab.call("Input.dispatchTouchEvent", type=kind, touchPoints=fingers)
    time.sleep(0.05)


with chromium.serve(os.environ["SITE"]) as site, chromium.start() as browser:
    tab = chromium.LiveTab(browser, browser.call("Target.createBrowserContext"))
    tab.call("Emulation.setDeviceMetricsOverride", width=360, height=740, deviceScaleFactor=1, mobile=True)
    tab.call("Emulation.setTouchEmulationEnabled", enabled=True, maxTouchPoints=5)
    tab.call("Page.navigate", url=f"{site}#major-0.8-168-4-01200120234t234t")
    tab.finish_loading()
    tab.wait_for("document.querySelectorAll('.spoke').length == 16")
    melody = tab.texts(".bead")

    spread = [[on_screen(tab, beat, ring) for beat in (5, 13)] for ring in range(1, 8)]
    touch(tab, "touchStart", spread[0][0])
    touch(tab, "touchStart", *spread[0])
    for fingers in spread[1:]:
        touch(tab, "touchMove", *fingers)
    touch(tab, "touchEnd")
    tab.wait_for("visualViewport.scale > 1.2")
    assert tab.texts(".bead") == melody and tab.texts(".verdict") == ["It's a round!"]
    assert tab.evaluate("document.querySelector('[aria-label=Undo]').disabled")

    touch(tab, "touchStart", on_screen(tab, 5, 1))
    touch(tab, "touchEnd")
    tab.wait_for("!document.querySelector('[aria-label=Undo]').disabled")
    assert tab.texts(".bead[data-beat='5']") == ["re"] and tab.evaluate("visualViewport.scale > 1.2")
