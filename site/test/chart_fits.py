#!/usr/bin/env python3
"""The price chart is whole from 340 pixels wide, at the browser's font sizes from 16 to 24 pixels."""
import itertools
import random

from chromium import draw_screens, open_tab


def check_deal_7(tab):
    tab.start(7)
    tab.play([1])
    tab.click("#card-0")
    for font_size, width in itertools.product([16, 20, 24], [340, 390, 701, 768, 1280, 1366]):
        tab.set_screen(width, font_size)
        tab.expect("the prices", tab.texts(".price-chart .price"), "$450 $200 $116 $75 $50 $33 $21 $12 $5 $0".split())
        tab.expect_in_sight(".price-chart")


def check_chart(tab, kind, font_size):
    """Each price is by its own bar, and the bars and the dashed line are to one scale."""
    chart = tab.run("readChart")
    prices = [int(price[1:]) for price in tab.texts(".price-chart .price")]
    joy = int(tab.texts(".enjoy strong")[0])
    scale = chart["bars"][0] / prices[0]
    is_to_scale = [abs(length - value * scale) <= 2 for length, value in zip(chart["bars"] + [chart["line"]], prices + [joy])]
    tab.expect(f"the {kind}'s bars and line are to scale", is_to_scale, [True] * (len(prices) + 1))
    tab.expect(f"the {kind}'s chart has some size", max(prices[0], joy) * scale > 3 * font_size, True)
    tab.expect("the prices grow with the font size", tab.run("textSize", ".price") > 0.79 * font_size, True)
    tab.expect(f"the {kind}'s labels that aren't by their bars", chart["strays"], 0)
    tab.expect_in_sight(".decision")


def check_each_kind(tab, rng):
    """Plays drawn games until every kind has been picked up, and tries each on the drawn screens."""
    seen = set()
    while len(seen) < 12:
        tab.start(rng.randint(1, 99_999))
        for _ in range(1, 21):
            tab.click("#card-0")
            kind = tab.texts("#card-0 strong")[0]
            if kind not in seen:
                seen.add(kind)
                screens = list(draw_screens(rng))
                for screen in screens if kind == "Ticket stub" else rng.sample(screens, 12):
                    tab.set_screen(**screen)
                    check_chart(tab, kind, screen["font_size"])
            tab.click(rng.choice([".bury", ".enjoy"]))


with open_tab() as tab:
    check_deal_7(tab)
    check_each_kind(tab, random.Random(1))
