# Reviews

## 2027-01-09, at 071f834: no bug found

I tried the built site in Chromium, with real clicks, taps and keys.

- **Whole games.** Sixty games for one to four people, with digs, on deals that include 1 and 99999, at five widths from 340 pixels. A separate model of the rules agreed with every pack, capsule, cover, dig, notebook and "While it went round", and with each burial's range, each price, total and gain, and the best total.
- **Doing things twice.** Double clicks and taps on **Dig up**, and on the dialogs' buttons where they lie over **Enjoy it now** or **Bury it**, spent no pick or dig. Nor did a click outside a dialog, or a shortcut while one was open.
- **Saves.** Nineteen damaged or odd saves, storage that's full or blocked, a replay begun in a second tab during the unveiling, and coming back by Back to a game that had moved on.
- **Typed text.** Names with accents, emoji, markup and other scripts, and deal numbers at and past both ends.
- **The unveiling,** on some twenty sizes of screen.

### For the owner to decide

1. **"While it went round" often doesn't say who buried what.** In my game on deal 1, pick 5 read "Otis buried the ticket stub or the snapshot.", and the same for Mei. The ticket asked for one thing in each line, but that would give away a secret, as README.md explains. It came up on 168 of 528 returning packs, in games where the people buried about half their picks.
2. **A save that's cut short loses the best total too.** With its last five characters gone, a save that still held `"best_total":1797` gave "Your saved game couldn’t be read.", no best total and no played deals. README.md allows that, and a browser is unlikely to cause it. The old text stays in storage as `worth-keeping.replaced`, but the page can't bring it back.
3. **A crowded case doesn't quite fit a phone on its side.** On deal 7 at 667 by 331, four people each bury the first thing in every pack. The bottom 30 pixels of the first three cases are then off the screen as they're unveiled, though their prices show. In another game with many burials, two prices were partly cut off. On such screens the standings also cover up to 35 pixels of the last case's picture.
4. **Two seats can look as if they had the same name,** and a name can look blank. "Jo Ann" passes beside the same name with two spaces, as does "IŞIK" beside "Işık", and a zero-width space passes as a name.
5. **If two tabs choose at the same moment, only one choice is kept,** with no notice. In twenty tries the tabs always agreed afterward.

## 2027-01-09, at 823b5c4: one small bug

I looked where the review above didn't, on the built site in Chromium.

- **Older saves.** Nine games with a dig, saved by three earlier builds both halfway and at the end, opened with the same notebooks, prices, totals and best total. A tab left open on a build from before friends didn't write over a game with friends.
- **The rules.** All 99,999 deals differ, and each plays to its end with the computer in every seat. The rules' 55 tests pass as JavaScript too. On four deals, two people swapped burials that no rival could see, and the rivals scored the same on every pick.
- **Sorting** both tables, and playing on with the notebook sorted.
- **The keyboard.** Tab order, a dig without the mouse, Enter held down, Caps Lock, the number pad and modifier keys.
- **The browser's settings.** Larger text, high contrast, dark mode and reduced motion. I measured three screens at about a hundred widths for figures that spill or overlap.
- **Extremes.** Four people burying all 80 things, which is a four-way tie at 0. Right-to-left names, and names with control characters or 5,000 accents.
- **Quitting the browser, and killing it.**

### The bug

**With the browser's text set larger, both tables cut off their last column, so a price can read as a tenth of itself.** Set Chromium's font size to "Very large", which is 24 pixels (`--blink-settings=defaultFontSize=24`), and start deal 7 for one.

| Input | Right answer | What the page showed |
|-|-|-|
| Pick 1, on a phone's screen 390 pixels wide | "At best" begins $450, $400, $400, $350 | $45, $40, $40, $35. At 360 pixels, no price is in sight |
| A desktop window 640 pixels wide. Always take the first thing, bury picks 2, 6, 7, 11 and 16, and open the museum | "Gain" reads +90, +35, +230, −170, −78 | +9, +3, +23, −17, −7, under "Ga". At 360 pixels, no gain is in sight |

The rest shows only if you scroll the table sideways. README.md says that from 340 pixels up both tables "show every figure whole and under its own heading, with no sideways scrolling", and makes no exception for the size of text. At "Large", which is 20 pixels, both tables scroll sideways on a screen of 360. At the usual 16, they fit at every width that I tried.

### For the owner to decide

1. **In high contrast, the notebook can't be read by its marks.** With forced colors, as Windows sets them, "enjoyed" and "unknown" are the same empty circle, and "in your capsule" and "buried by a rival" are the same empty square. The price chart loses its bars. The prices still show.
2. **A browser that crashes can lose recent picks and a new best total,** with no notice. I played deal 7 in about 15 seconds, opened the museum, and killed Chromium 1, 8 or 20 seconds later. It came back on pick 7 or 8, with no best total. Quitting normally kept everything. The browser delays its writes, but README.md says that a choice is "saved at once".
3. **Pressing Enter twice on "New game" gives up the game for good.** The second press deals, whether or not the warning has been read, and the game can't be brought back. Holding Enter down is safe.
4. **The shortcuts depend on the keyboard's layout.** E does nothing on a Russian layout, and 1 needs Shift on a French one. The buttons still work.
5. **On a screen just over 700 pixels wide, the ticket stub's chart is cramped.** At 701, the label "$75" covers part of the 6 in "$116".
