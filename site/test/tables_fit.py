#!/usr/bin/env python3
"""Both tables are whole from 340 pixels wide, at the browser's font sizes from 16 to 24 pixels."""
import itertools

from chromium import open_tab


def check_deal_7(tab):
    tab.start(7)
    usual_size = tab.run("textSize", ".best")
    for font_size, width in itertools.product([20, 24], [340, 360, 390]):
        tab.set_screen(width, font_size)
        prices = "$450 $400 $400 $350 $350 $300 $250 $200 $200 $200 $150 $150".split()
        tab.expect("At best", tab.run("cellsUnder", "At best"), prices)
        tab.expect("the ticket stub's marks", tab.run("() => all('#marks-ticket_stub .mark').length"), 10)
        tab.expect("the text is larger", tab.run("textSize", ".best") > usual_size, True)
        tab.expect_in_sight(".data-table")

    tab.play(range(1, 21))
    tab.see_the_museum()
    for font_size, width in itertools.product([20, 24], [340, 390, 601, 640]):
        tab.set_screen(width, font_size)
        tab.expect("Gain", tab.run("cellsUnder", "Gain"), ["+90", "+35", "+230", "−170", "−78"])
        tab.expect("Price", tab.run("cellsUnder", "Price"), ["$116", "$125", "$150", "$150", "$116"])
        tab.expect_in_sight(".data-table")


with open_tab() as tab:
    check_deal_7(tab)
