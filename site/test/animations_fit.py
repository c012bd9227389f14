#!/usr/bin/env python3
"""Nothing makes the page scroll sideways while it moves.

Stet's page tests finish each animation before they measure, so this stops the animations partway.
"""
from chromium import open_tab

odd_picks = range(1, 21, 2)


def check_spill(tab, moment):
    tab.expect(f"something moves at {moment}", tab.run("() => document.getAnimations().length > 0"), True)
    tab.expect(f"the pixels by which {moment} makes the page too wide", tab.run("widestSpill"), 0)


def check_dig(tab):
    tab.click(".seat-otis .dig")
    tab.click("dialog .primary")
    tab.wait_for(".finds")
    check_spill(tab, "the dig")
    tab.click("dialog .primary")


def check_ending(tab):
    tab.wait_fifty_years()
    check_spill(tab, "the time lapse")
    tab.click(".unveil")
    tab.wait_for(".record")
    check_spill(tab, "the museum")


def check_game_for_one(tab):
    tab.start(7)
    check_spill(tab, "the first pack")
    for pick in range(1, 21):
        tab.play([pick], odd_picks)
        check_spill(tab, f"pick {pick}")
        if pick == 10:
            check_dig(tab)
    check_ending(tab)


def check_game_with_friends(tab):
    tab.start(7, ["W" * 12, None, "Otis", None])
    for choice in range(1, 13):
        if tab.has(".cover"):
            check_spill(tab, "a cover")
            tab.lift_cover()
            check_spill(tab, "a lifted cover")
        tab.choose(is_buried=choice % 2 == 1)
        check_spill(tab, f"a friend's choice {choice}")


with open_tab() as tab:
    tab.hold_animations()
    for width in [340, 390, 768, 1280]:
        tab.set_screen(width, height=700)
        check_game_for_one(tab)

    tab.set_screen(340, height=700)
    check_game_with_friends(tab)
