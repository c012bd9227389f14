#!/usr/bin/env python3
"""The verdict and the standings stick to the top of the screen, but never fill a low one."""
import itertools

from chromium import open_tab

with open_tab() as tab:
    tab.start(7)
    tab.play(range(1, 21))
    tab.see_the_museum()
    for font_size, width, height in itertools.product([16, 20, 24], [340, 500, 640], [300, 400, 500]):
        tab.set_screen(width, font_size, height)
        room = tab.run("roomBelow", ".scoreboard")
        tab.expect("there's room for a row of the table below the standings", room >= 3 * font_size, True)
