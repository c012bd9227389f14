#!/usr/bin/env python3
"""The price chart is whole from 340 pixels wide, at the browser's font sizes from 16 to 24 pixels."""
import itertools

from chromium import open_tab


def check_deal_7(tab):
    tab.start(7)
    tab.play([1])
    tab.click("#card-0")
    for font_size, width in itertools.product([16, 20, 24], [340, 390, 701, 768, 1280, 1366]):
        tab.set_screen(width, font_size)
        tab.expect("the prices", tab.texts(".ladder .price"), "$450 $200 $116 $75 $50 $33 $21 $12 $5 $0".split())
        tab.expect_in_sight(".ladder")


with open_tab() as tab:
    check_deal_7(tab)
