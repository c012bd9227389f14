# Reviews

## 2027-01-09, at 071f834: no bug found

I tried the built site in Chromium, with real clicks, taps and keys.

- **Whole games.** Sixty games for one to four people, with digs, on deals that include 1 and 99999, at five widths from 340 pixels. A separate model of the rules agreed with every pack, capsule, cover, dig, notebook and "While it went round", and with each burial's range, each price, total and gain, and the best total.
- **Doing things twice.** Double clicks and taps on **Dig up**, and on the dialogs' buttons where they lie over **Enjoy it now** or **Bury it**, spent no pick or dig. Nor did a click outside a dialog, or a shortcut while one was open.
- **Saves.** Nineteen damaged or odd saves, storage that's full or blocked, a replay begun in a second tab during the unveiling, and coming back by Back to a game that had moved on.
- **Typed text.** Names with accents, emoji, markup and other scripts, and deal numbers at and past both ends.
- **The unveiling,** on some twenty sizes of screen.

### For the owner to decide

1. **"While it went round" often doesn't say who buried what.** In my game on deal 1, pick 5 read "Otis buried the ticket stub or the snapshot.", and the same for Mei. The ticket asked for one thing in each line, but that would give away a secret, as README.md explains. It came up on 168 of 528 returning packs, in games where the people buried about half their picks.
2. **A save that's cut short loses the best total too.** With its last five characters gone, a save that still held `"best_total":1797` gave "Your saved game couldn’t be read.", no best total and no played deals. README.md allows that, and a browser is unlikely to cause it. The old text stays in storage as `worth-keeping.replaced`, but the page can't bring it back.
3. **A crowded case doesn't quite fit a phone on its side.** On deal 7 at 667 by 331, four people each bury the first thing in every pack. The bottom 30 pixels of the first three cases are then off the screen as they're unveiled, though their prices show. In another game with many burials, two prices were partly cut off. On such screens the standings also cover up to 35 pixels of the last case's picture.
4. **Two seats can look as if they had the same name,** and a name can look blank. "Jo Ann" passes beside the same name with two spaces, as does "IŞIK" beside "Işık", and a zero-width space passes as a name.
5. **If two tabs choose at the same moment, only one choice is kept,** with no notice. In twenty tries the tabs always agreed afterward.
