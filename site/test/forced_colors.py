#!/usr/bin/env python3
"""The page can be read in high contrast, on a light theme and a dark one. This goes by its pixels."""
import random

from chromium import open_tab


def picture_in_each_theme(tab):
    for theme in ["light", "dark"]:
        tab.force_colors(theme)
        yield tab.take_picture()


def check_deal_7(tab):
    tab.start(7)
    tab.play(range(1, 13))
    tab.click("#card-0")
    for picture in picture_in_each_theme(tab):
        marks = ["enjoyed"] * 3 + ["in your capsule", "buried by a rival"] + ["unknown"] * 2
        tab.expect("the soda's marks", tab.run("readMarks", picture, "#marks-soda"), marks)
        tab.expect("the thing that's picked up", tab.texts("[aria-pressed=true] strong"), ["Snapshot"])
        tab.expect("its faint words", tab.run("faintWords", picture, "[aria-pressed=true]"), [])
        bars = tab.run("inkIn", picture, ".price-chart li:not(.ruled-out) .bar")
        tab.expect("its solid bars", [ink > 0.7 for ink in bars], [True] * 4)

    # The snapshot's only ruled-out price is $0, which has no bar. The soda has two with tall ones.
    tab.play([13])
    tab.click("#card-0")
    for picture in picture_in_each_theme(tab):
        bars = tab.run("inkIn", picture, ".price-chart li:nth-child(-n + 4) .bar")
        looks = ["solid" if ink > 0.7 else "hollow" if 0 < ink < 0.4 else "neither" for ink in bars]
        tab.expect("the soda's bars", looks, ["hollow", "hollow", "solid", "solid"])

    tab.play(range(14, 21))
    tab.see_the_museum()
    for picture in picture_in_each_theme(tab):
        tab.expect("the standings' bars", [ink > 0.3 for ink in tab.run("inkIn", picture, ".standings .bar i")], [True] * 8)


def check_screen(tab):
    """No word is faint, and nothing that the page says in color is lost."""
    tab.force_colors(None)
    patches = tab.keep("findPatches")
    marks = tab.run("() => all('.marks').map(marks => marks.ariaLabel)")
    wanted = [part[part.index(" ") + 1:] for row in marks for part in row.split(", ") for _ in range(int(part.split()[0]))]
    for picture in picture_in_each_theme(tab):
        tab.expect("faint words", tab.run("faintWords", picture, "body"), [])
        tab.expect("lost patches", tab.run("lostPatches", picture, patches), [])
        tab.expect("the marks are as the legend has them", tab.run("readMarks", picture, ".marks") == wanted, True)


def check_drawn_game(tab, rng):
    burials = rng.sample(range(1, 21), 8)
    pauses = rng.sample(range(4, 21), 2)
    tab.start(rng.randint(1, 99_999))
    for pick in range(1, 21):
        if pick in pauses:
            tab.click("#card-0")
            check_screen(tab)
        tab.play([pick], burials)
    tab.see_the_museum()
    check_screen(tab)


with open_tab() as tab:
    tab.set_screen(1280, height=1600)
    tab.load()
    check_screen(tab)
    check_deal_7(tab)

    # The window is tall enough for the picture to have the whole page.
    for seed, (width, font_size, height) in enumerate([(1280, 16, 1800), (340, 16, 3400), (340, 24, 9000)]):
        tab.set_screen(width, font_size, height)
        check_drawn_game(tab, random.Random(seed))
