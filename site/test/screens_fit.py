#!/usr/bin/env python3
"""The rest of each screen fits too, at the browser's font sizes from 16 to 24 pixels."""
import random

from chromium import draw_screens, open_tab


def check_on_any_screen(tab, rng, selector):
    for screen in draw_screens(rng):
        tab.set_screen(**screen)
        tab.expect_in_sight(selector)


with open_tab() as tab:
    rng = random.Random(1)
    tab.load()
    check_on_any_screen(tab, rng, "main")
    tab.click(".friends")
    check_on_any_screen(tab, rng, "dialog")

    tab.start(7)
    for picks in [range(1, 2), range(2, 15), range(15, 21)]:
        tab.play(picks)
        check_on_any_screen(tab, rng, ".top-bar, .play-area")
    tab.see_the_museum()
    check_on_any_screen(tab, rng, "header, .scoreboard, .gallery")

    tab.start(7, ["W" * 12, None, "M" * 12, None])
    check_on_any_screen(tab, rng, ".top-bar, .yard, .cover p")
