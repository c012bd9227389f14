# Worth Keeping for Later

This is a game about guessing what will be rare. It's 1977, and four neighbors are passing around packs of ordinary things. You can enjoy a thing for points now, or bury it in a time capsule and hope that everyone else uses theirs up. It's a web page, which you play against the computer or with up to three friends at one screen.

## How it's played

There are 80 things of 12 kinds, such as lunch boxes, ticket stubs and toys. All of them are dealt, in packs of five, over four seasons. A season begins with a new pack for each neighbor.

A game has twenty **picks**, five to a season. On each pick, all four neighbors choose one thing from the pack that they hold, and pass the rest next door. Packs go right in spring and fall, and left in summer and winter, so your first pack of a season comes back to you with one thing left. You do one of two things with what you chose.

- **Enjoy it now,** for the points on its card. Everyone sees what it was. Each season has a craze, which is one kind that's worth 50 more points to enjoy. A craze adds nothing to a price.
- **Bury it** in your capsule, which has room for any number of things. Everyone sees that you buried something, but not what, though a pack that comes back can give that away.

In 2027 a museum buys each buried thing, at a price that depends on what became of its kind:

    price = $50 × copies enjoyed ÷ copies buried, rounded down

Each copy counts, even if one neighbor enjoyed several, and a kind that nobody enjoyed is worth $0. A dollar counts as a point. The highest total wins, and a tie is a shared win.

Three things help you to guess.

- **Your notebook** counts the copies of each kind that you know about, and gives the most that burying another could fetch.
- **"While it went round"** appears on picks 5, 10, 15 and 20, when your pack comes back. It has a line for each neighbor, in the order in which they held the pack, that says what they did with the thing that they took. If they buried different things, and your dig doesn't settle who has which, their lines list them all, as in "Rosa buried the comic book or the yo-yo".
- **Dig up** shows what's in one other neighbor's capsule at that moment. Each person has one dig in a game, which is free, and is made while it's theirs to choose. It finds only burials from finished picks, and can't be spent on a capsule that has none. Nobody else learns of it.

The computer's neighbors, or rivals, never dig. They all estimate prices in the same way, but differ in patience and in which kinds they grow fond of.

## Running it

You need Stet, and Node 22.15 or later. Run this in the project's folder:

    stet run --watch

1. Open http://127.0.0.1:8080 and press **Play a friend’s deal**. Type 7 as the deal's number, and press **Deal**. A number from 1 to 99999 always deals the same packs, so a friend can play the ones that you did.
2. The first thing in your pack is a tin robot. Click it and then **Enjoy it now**, for 120 points. By the keyboard, 1 to 5 pick a thing up, E enjoys it and B buries it.
3. Go on taking the first thing in each pack. Bury it on picks 2, 6, 7, 11 and 16, and enjoy it on the rest.
4. Press **Wait fifty years**. Seven ticket stubs were enjoyed and three were buried, so each of your two sells for $50 × 7 ÷ 3, which is **$116**.
5. You enjoyed 1,140 points' worth, and the museum pays you $657, so your total is **1,797**. Mei wins with 2,780.

The game is saved in your browser. If one is already there, begin with **New game** in step 1.

These commands check the program and build it:

    stet prove           # proves the claims
    stet test            # runs the tests, most of the page's in Chromium
    stet test --scripts  # also runs the scripts in site/test, and needs Python 3.10 or later
    stet release         # writes the site to site/dist

## Rules that must always hold

1. Every thing that's chosen is either enjoyed or buried, once, and its price comes from the exact counts by the formula above.
2. A rival chooses only from the packs that it has held and from what's public.
3. Until the museum opens, what a person is shown depends only on what's public and on their own packs, choices and dig.
4. The same choices give the same rivals' choices, prices and totals, whichever seats are people.
5. Enter alone never gives up a game that's under way.
6. A best total that can be read is never lowered or lost.
7. A saved game is finished under the rules that it began with, and every game that opens today must still open with the same picks, prices and totals.

## The other rules

### Starting a game

A game is under way from anyone's first choice until the museum opens. **New game** then shows a warning, and pressing **Deal** gives the game up. Enter in one of the dialog's fields does nothing at first, but any other key, or a click in the form, lets it deal. With no game to lose, Enter deals at once.

**Play with friends** and **New game** open a dialog that makes each of Rosa, Otis and Mei a person or the computer. The first seat is always a person. With no other, it's a game for one, which has no names and no covers. The dialog, **Replay this deal** and **Play again** keep the last game's seats and names, except that **Play with friends** starts with Rosa's seat as a person.

### Friends at one screen

- **Names.** Once it's trimmed, a person's name has 1 to 12 characters. A letter with its accents is one character, and so is an emoji. No two seats' names may match, ignoring case, and that includes the computer's seats, which keep their own. No seat is labeled "You" unless someone types that. For that name, in capitals or small letters, the sentence that says who won has "win" and not "wins".
- **Turns.** A turn is one person's go within a pick. People take their turns from left to right on odd picks, and from right to left on even ones, so whoever chose last keeps the screen.
- **Choices.** A choice is final, and is saved at once. A pick's four choices take effect together when the last person has chosen, and until then nobody learns anything of another's.
- **The cover.** A cover such as "Pass to Otis" hides a person's pack, capsule and notebook until they press its button. It comes at the start, whenever the person changes, and after any reload, new tab or catching up with another tab. No double click, held key or shortcut gets past it. Its button sits out the first half second, since not every browser reports a double tap. A cover shows only what's public, and so does the screen after the last pick.

### The museum

- The cases are unveiled one by one, and the page scrolls to keep each in sight together with the standings. The standings' bars are scaled to the highest total so far. On a phone, **Unveil everything** stays at the foot of the screen.
- From the last case on, the sentence that says who won stays at the top of the screen with the standings. If together they'd fill it, they scroll, and leave room for a row of the tables.
- Each person has a table called "Was it worth keeping?". A burial's Gain is what it added to its owner's total, supposing that their later copies of that kind had been enjoyed and all other choices were the same. The gains add up to the prices less the points passed up, and a row whose Gain isn't its Price less its Passed up says why.

### Your best total

- A game counts if it's a game for one and isn't a replay. Opening its museum makes your best total the higher of what it was and that game's total. The first screen shows a best total that's above 0.
- A game is a replay if its deal had been played when the game began, whether it came by **Replay this deal**, by a typed number or by chance. A reload or a second tab never changes that.
- A deal has been played once anyone has made a choice in it in this browser, alone or with friends, even if the game was then given up. Only looking at the first pack isn't playing it. Every played deal is remembered.
- During the year and in the finished museum, a game that doesn't count says "A game with friends doesn’t count toward your best total.", or else "A replay doesn’t count toward your best total."

### Saves

- All of a browser's tabs share one game. If a tab has fallen behind, a choice, a dig or a new game there is dropped, and the tab catches up. If the museum is opened there, the game on that screen decides whether its total counts.
- The game, the best total and the memory of played deals are each kept if they can be read, whatever is wrong with the others. One that can't be read starts afresh. A game can't be read if its seats or names can't be, or if they break the rules above.
- If the game or the whole save can't be read, the first screen says "Your saved game couldn’t be read." until a new game begins. A first visit has no such message.
- An unfinished game that's marked as having an open museum ends like any other. A finished one stays in its museum, and its total isn't counted again, even if the best total has started afresh.
- Whether a game is a replay is saved with the game, so it outlasts the memory of played deals. If a save has lost that memory or is too old to have it, its game's deal still counts as played once a choice has been made.
- A save from before there were seats is a game for one. A save from before replays were told apart keeps its best total and its game, which is no replay.

### Narrow screens, larger text and high contrast

From 340 pixels wide, at the browser's font sizes from 16 to 24 pixels, every figure in the two tables and the price chart is whole and uncovered, with no sideways scrolling. The text grows with that setting. A long name may be shortened, but never hides a figure.

- **The tables** keep each figure under its own heading, and the notebook keeps a mark for every copy. A name or a heading takes a second line where it has to, and where there's least room a row's name goes above its figures. The museum's table leaves out the season and its heading at 600 pixels or less. That width grows with the font size, to 900 at 24.
- **The price chart** appears when you pick a thing up, and goes below the two buttons if it has no room between them. Where ten prices wouldn't fit side by side, its bars lie down, with a line for each.
- **The rest** makes room for large text too. The notebook goes below the pack sooner, the museum has fewer cases to a row, the standings may leave out their portraits, and on a phone the street's yards go two by two.
- **With forced colors,** on a light theme or a dark one, shapes take the place of colors. As in its legend, the notebook has a solid circle for enjoyed, a square with a dot for your capsule, a half-filled square for a rival's and an empty circle for unknown. The chart's bars are solid, or hollow if they're ruled out. The standings' bars are solid for what was enjoyed, and striped for what was buried.

## Limits

- Stet's pages are experimental, and this one has only been tried in Chromium.
- Font sizes above 24 pixels may not fit. With very large text on the narrowest phone, the winner's name in the standings and "Computer" in the dialog may be shortened.
- On a very low screen, an edge of a case may be out of sight as it's unveiled.
- A browser that crashes may lose the latest picks and a new best total. A save that's cut short loses all its parts. If two tabs save within a few milliseconds, one save may be lost.
- Names that only look alike, or look blank, can pass.
- The shortcuts go by the character that's typed, so they depend on the keyboard's layout.
- A deal's number is no secret, so someone who replays it can work out the packs.

## What's proved

Stet's prover shows that these hold for every deal and every way of playing. They cover the facts that the rules hand to the page, but not what the page draws. The files are in site/src/rules/.

- **Every thing is accounted for.** Each season has its deal's packs and craze, and the packs are passed as described above. Each choice comes from the pack that the neighbor holds, and is never changed. Every copy is always in a pack, enjoyed or buried, and none is left over. (game.stet, calendar.stet)
- **Turns and digs keep their rules.** People choose in the order above, and nothing changes until the last has chosen. Each person has one dig, which moves nothing, and the computer has none. (game.stet, draft.stet)
- **Names pass just if they keep the rules on length and matching.** Trimming, counting and ignoring case are left to Stet's unicode library. (seating.stet)
- **Scores are exact.** Prices, crazes, totals, winners and gains follow the rules above, and no thing earns twice or less than 0. One more enjoyed always raises a price, and one more buried lowers it unless it's already $0. (price.stet, scores.stet, gains.stet)
- **The museum adds up.** It has a case for each kind, in order of price, with its exact counts and who buried it. Neighbors are paid for just the cases that have been unveiled, and end with their totals. (exhibits.stet)
- **Rivals don't cheat.** A rival makes the same choice in any two games that agree on what's public and on its own packs and choices, whichever other seats are people. The same choices have the same prices and totals. (turns.stet, draft.stet)
- **Secrets stay secret.** During the year, the facts that the page gets depend only on what's public and on one person's own packs, choices and dig. With friends, it gets a person's secrets just if it's their turn and they were the last to lift a cover. (secrets.stet, outlook.stet)
- **The notebook is true.** It has the exact counts of what was enjoyed and what you buried. Of the others' burials, it has all that you dug up, and none that didn't happen. (notes.stet, pools.stet)
- **"While it went round" is true.** It accounts for all that has gone from your pack, in order, and lists several things in a line only as described above. (round_trip.stet)
- **A thing that you bury sells within the range on the Bury button,** whatever the others do. Its price is on a bar that the chart hadn't ruled out, and is no more than the notebook's "At best". (notes.stet)
- **A save replays as the game that was played.** A move that the rules refuse does nothing. Later moves never change an earlier choice or win a dig back, even in a save that was edited by hand. (diary.stet)
- **No press changes a game that you weren't looking at,** so long as presses are saved one at a time. Whatever a save holds, only the press that opens the museum leads into it. An undamaged save is read as it stands, and a lost game is reported until a new one begins. (save.stet)
- **Only a deal's first game counts, and none with friends.** Opening its museum raises your best total to the total that the page passes, if that's higher. No other press changes your best total, and none lowers it or forgets a played deal. (save.stet)
- **Playing and scoring never crash.** That covers replaying any saved moves and adding one, which also never hang, and working out the rivals' choices, the facts that the page gets, the totals, the winners, the gains and the museum's cases.

## What's only tested

- **The page passes the right things to the rules.** Those are your click, the game on your screen, who last lifted a cover and your final total. It lets its screens see the whole game only once the museum is open.
- **The page draws what the rules give it.** Six seeded games are played through the page, and every pick and every case is compared with the game's full record. Others are read back against known answers, including the example above.
- **The screen keeps friends' secrets.** Whole games check each cover, and compare one person's screen across another's different choices and digs. Double clicks, held keys, tooltips, reloads and second tabs are tried against the cover.
- **Whole games come out the same,** whichever seats are people.
- **Saves are stored and read back.** The tests try reloads, two tabs, full storage, older saves, any field damaged in seven ways, and all 99,999 deals played.
- **A slip doesn't lose a game.** Enter is tried from every control, and no button turns up where "Unveil everything" has just been.
- **Everything fits, and is legible.** Each screen is measured at the widths and font sizes above, and its pixels are read in high contrast. The longest names fit, each case is in sight as it's unveiled, and no animation makes the page scroll sideways.
- **The notebook works out a burial in time to use it,** as soon as your pack comes back without it.
- **The rivals are sensible, and the deals are fair.** Over forty deals, weighing each choice wins at least half, and never burying or always burying wins at most four. Different numbers give different deals, a deal's four crazes differ, and over 4,000 deals no kind favors a place or a season.
- **The rest doesn't crash.** That includes the drawing, reading and updating a save, checking names and numbers, the Bury button's range and the running payments.

## The code

| In site/ | |
|-|-|
| src/rules/ | The game, with no vars or views. Start at game.stet, and then read draft.stet, where people take turns. The longest proofs are in proofs/ there |
| src/session.stet, ceremony.stet, keys.stet | The saved game and who has the screen, the pacing of the ending, and the shortcuts |
| src/app.stet, views/, art/ | The screens, each part with its own style sheet, and the SVG drawings |
| style.css, styles/ | The palette, a guide to the thresholds, and the styles that several views share |
| src/\*.tests, views/\*.tests | The page's tests, each file named for a rule or a part of the screen |
| src/test_helpers/ | The games that those tests play, their saves, and their steps on the page |
| test/ | Scripts that drive the built site through chromium.py, for what Stet's page tests can't do, such as stopping an animation, changing the font size or forcing the colors |

The code has its own words. What the page calls pick 1 is `Turn` 0 there, and a `Pick` is one neighbor's choice. `Seat.you` is the first seat, whoever is in it.

A game is saved as its deal's number, its seats and the people's moves, and the rest is replayed. So a change to the things, the shuffle, the prices or the rivals has to keep the old rules for games that began under them. No rule has changed yet, so a save names no version. The test of sixty recorded games in rules/diary.tests is there to notice such a change.

Claims, spec functions and the tests' own models, such as those in playthrough.tests, repeat some of the code on purpose. Keep them apart from it, so that one slip can't change both.

The page uses Stet's look, data_table, dialog, tooltips, shortcuts and icons. It leaves out toasts, since each notice has a place of its own on the page, and the shortcuts' palette and help sheet, since each key is printed on its button. A seat is chosen with a plain select, since its options need no markup. The dig asks its question in a plain Dialog and not by `dialog.confirm`, because the same dialog goes on to show what was found.
