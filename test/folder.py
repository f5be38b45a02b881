#!/usr/bin/env python3
"""A page test is always served from the top of its site. This opens a link to one in a folder."""

import os
import sys

sys.dont_write_bytecode = True
import chromium

FRAGMENT = "20-major-0.2-168-4-a020"

with chromium.serve(os.environ["SITE"]) as site, chromium.start() as browser:
    tab = chromium.Tab(browser, f"{site}#{FRAGMENT}")
    assert tab.evaluate("document.querySelector('h2').textContent") == "A Friend's Round"
    address = tab.evaluate("location.href")
    assert address.removesuffix("#") == site, f"opening a link led to {address}"

    tab.click("Share")
    tab.wait(1)
    link = tab.evaluate("document.querySelector('dialog input').value")
    assert link == f"{site}#{FRAGMENT}", f"the link to share is {link}"
