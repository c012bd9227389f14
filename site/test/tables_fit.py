#!/usr/bin/env python3
"""Both tables are whole from 340 pixels wide, at the browser's font sizes from 16 to 24 pixels."""
import itertools
import random

from chromium import draw_screens, font_sizes, open_tab


def check_notebook_of_deal_7(tab):
    usual_size = tab.run("textSize", ".best")
    for font_size, width in itertools.product([20, 24], [340, 360, 390]):
        tab.set_screen(width, font_size)
        prices = "$450 $400 $400 $350 $350 $300 $250 $200 $200 $200 $150 $150".split()
        tab.expect("At best", tab.run("cellsUnder", "At best"), prices)
        tab.expect("the ticket stub's marks", tab.run("() => all('#marks-ticket_stub .mark').length"), 10)
        tab.expect("the text is larger", tab.run("textSize", ".best") > usual_size, True)
        tab.expect_in_sight(".data-table")


def check_appraisal_of_deal_7(tab):
    for font_size, width in itertools.product([20, 24], [340, 390, 601, 640]):
        tab.set_screen(width, font_size)
        tab.expect("Gain", tab.run("cellsUnder", "Gain"), ["+90", "+35", "+230", "−170", "−78"])
        tab.expect("Price", tab.run("cellsUnder", "Price"), ["$116", "$125", "$150", "$150", "$116"])
        tab.expect_in_sight(".data-table")


def check_on_any_screen(tab, rng, headings):
    """The table reads as it does on a laptop, where tables.tests compares it with the rules."""
    def read():
        return [tab.run("cellsUnder", heading) for heading in headings], tab.run("() => all('.mark').length")

    tab.set_screen(1280)
    wanted = read()
    seasons = tab.run("cellsUnder", "Buried in")
    tab.expect("there are rows", all(wanted[0]), True)
    for screen in draw_screens(rng):
        tab.set_screen(**screen)
        tab.expect("the columns", read(), wanted)
        tab.expect_in_sight(".data-table")

        # The season is there with its heading, or neither is.
        tab.expect("the seasons are all there, or none", tab.run("cellsUnder", "Buried in") in (seasons, None), True)
        tab.expect("cells without a heading", tab.run("() => all('td').length - all('th').length * all('tbody tr').length"), 0)


def check_both_orders(tab, rng, headings):
    check_on_any_screen(tab, rng, headings)

    # A table is widest when it's sorted by every column, since each heading then has a number too.
    for heading in headings:
        if heading != "Copies":
            tab.click(f"th[aria-label='{heading}'] button", shift=True)
    tab.expect("the first heading", tab.texts("th")[0].split(), ["Thing", "1"])
    check_on_any_screen(tab, rng, headings)


def check_text_grows(tab, selectors):
    """A table doesn't fit by ignoring the setting."""
    for width in [340, 640, 1280]:
        shares = set()
        for font_size in font_sizes:
            tab.set_screen(width, font_size)
            shares.add(tuple(round(tab.run("textSize", selector) / font_size, 2) for selector in selectors))
        tab.expect("the text's different shares of the font size", len(shares), 1)


def check_drawn_game(tab, rng):
    burials = rng.sample(range(1, 21), rng.randint(1, 20))
    pause = rng.randint(1, 20)
    tab.start(rng.randint(1, 99_999))
    tab.play(range(1, pause), burials)
    check_both_orders(tab, rng, ["Thing", "Copies", "At best"])
    tab.play(range(pause, 21), burials)
    tab.see_the_museum()
    check_both_orders(tab, rng, ["Thing", "Passed up", "Price", "Gain"])


with open_tab() as tab:
    tab.start(7)
    check_notebook_of_deal_7(tab)
    check_text_grows(tab, [".best", "th span"])
    tab.play(range(1, 21))
    tab.see_the_museum()
    check_appraisal_of_deal_7(tab)
    check_text_grows(tab, [".gain", "th span"])
    for seed in range(2):
        check_drawn_game(tab, random.Random(seed))
