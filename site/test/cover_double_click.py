#!/usr/bin/env python3
"""The second click of a double click never lifts a cover, however late it comes.

Stet's page tests can't send that click by itself. The cover's other tests are in views/cover.tests.
"""
import time

from chromium import open_tab

with open_tab() as tab:
    tab.set_screen(340, height=700)
    tab.start(7, ["W" * 12, None, "Otis", None])
    covers = 0
    for choice in range(1, 13):
        if tab.has(".cover"):
            covers += 1
            tab.click(".cover button:enabled", count=2)
            time.sleep(0.05)  # A lifted cover would be gone by now.
            tab.expect("the cover is still there after a second click", tab.has(".cover"), True)
            if tab.has(".cover"):
                tab.lift_cover()
        tab.choose(is_buried=choice % 2 == 1)
    tab.expect("the covers in six picks", covers, 7)
