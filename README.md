# Worth Keeping for Later

A drafting game for four neighbors: you against the computer, or up to four friends at one screen. It's 1977, and packs of ordinary things are going around the street. Take one from each pack, and either enjoy it for points now or bury it in secret. In 2027 a museum buys whatever survived:

    price = $50 × copies enjoyed ÷ copies buried, rounded down

A dollar counts as a point, and the highest total wins. A game is twenty picks.

Click a thing and then **Enjoy it now** or **Bury it**, or press 1 to 5 and then E or B. Your notebook keeps count of what you've seen, and once a game you may **Dig up** a rival's capsule for a look. The game is saved in your browser. Give a friend your deal's number, and they'll be dealt the same packs.

It's written in Stet, whose pages are experimental. It has only been tried in Chromium.

    stet run --watch     # serves it at http://127.0.0.1:8080, and needs Node 22.15 or later
    stet prove           # proves the claims
    stet test            # runs the tests, most of the page's in Chromium
    stet test --scripts  # also checks animations and the browser's settings, and needs Python 3.10 or later
    stet release         # writes the site to site/dist

## Giving up a game

**Enter alone never gives up a game that's under way.** A game is under way from anyone's first choice until the museum opens. **New game** then shows a warning, and Enter in the deal's number does nothing until something else has been pressed in the dialog. Pressing **Deal** gives the game up, and so does Enter after typing a number. With no game to lose, Enter deals at once.

## The pack that comes back

On picks 5, 10, 15 and 20, "While it went round" says what became of the other three things in your own pack, with a line for each neighbor in the order in which they held it. If neighbors buried different things from it, and your dig doesn't settle who has which, their lines list them all, as in "Rosa buried the comic book or the yo-yo", since naming one would break the rule below on what a person is shown.

## Friends at one screen

**Play with friends** and **New game** open a dialog that makes each of Rosa, Otis and Mei a person or the computer. The first seat is always a person, and with no other it's a game for one, which has no names and no covers. The dialog, **Replay this deal** and **Play again** keep the last game's seats and names, except that **Play with friends** starts with Rosa's seat as a person.

- **Names.** Once trimmed, a person's name has 1 to 12 characters, and no two seats' names match, ignoring case. That includes the computer's seats, which keep their own names. A letter with its accents is one character, and so is an emoji. No seat is labeled "You", unless someone types that as their name. For that name, in capitals or small letters, the verdict says "win" and not "wins". No other sentence changes. A long name may be shortened on the screen, but never hides a figure.
- **Turns.** People choose from left to right on odd picks, and from right to left on even ones, so whoever chose last keeps the screen. The computer's rivals choose just as they do in a game for one, and never dig.
- **The cover.** "Pass to Otis" comes first, whenever the person changes, and after any reload, new tab or catching up. It shows only what's public, and no double click, held key or shortcut gets past it. Its button sits out the first half second, since not every browser reports a double tap. Behind it are that person's own pack, capsule and notebook.
- **Choices.** A choice is final, and saved at once. A pick's four choices take effect together, when the last person has chosen. Until then nobody learns anything of another's choice. After the last pick, the screen shows only what's public.
- **Digs.** Each person has one, of any other neighbor's capsule, while it's theirs to choose. It finds only burials from finished picks, and can't be spent on a capsule that has none. Nobody else learns of it.

Two rules always hold. Until the museum opens, what a person is shown depends only on public actions and their own packs, choices and dig. And the same choices give the same rivals' picks, prices and totals, whichever seats are people.

## The museum

- Each case is kept in sight as it's unveiled, together with the standings. The page scrolls to follow them, and on a phone **Unveil everything** stays at the foot of the screen.
- From the last case on, the sentence that says who won stays at the top of the screen with the standings. If together they'd fill it, they scroll, and leave room for a row of the tables.
- Each person has a "Was it worth keeping?". A burial's Gain is what it added to its owner's total, supposing that their later copies of that kind had been enjoyed, and all other picks were the same. The gains add up to the prices less the points passed up, and a row whose Gain isn't its Price less its Passed up says why.

## Your best total

- A game with friends never changes it. It says "A game with friends doesn’t count toward your best total." in place of a replay's line, and its deal has been played from anyone's first choice.
- Opening the museum on a deal's first game, if that's a game for one, makes your best total the higher of what it was and that game's total. A replay never changes it, since the player knows the packs and the capsules.
- A best total that can be read is never lowered or lost.
- A deal has been played once anyone has made a choice in it in this browser, even if you then gave the game up. Only looking at the first pack isn't playing it. Every played deal is remembered.
- A game is a replay if its deal had been played when the game began, whether it came by **Replay this deal**, by a typed number or by chance. A reload or a second tab never changes that. In a tab that has fallen behind, the game on that screen decides whether its total counts.
- A replay is played, scored and won just as any game is. During the year and in the finished museum it says "A replay doesn’t count toward your best total."
- A save from before replays were told apart keeps its best total and its game. That game is no replay, and its deal has been played if it has a pick.

## A damaged save

- The game, the best total and the memory of played deals are each kept if they can be read, whatever is wrong with the others. One that can't be read starts afresh.
- A game whose seats or names can't be read, or break the rules above, can't be read itself. A save from before there were seats is a game for one.
- Where the game or the whole save can't be read, the first screen says "Your saved game couldn’t be read." until a new game begins. A first visit has no such message.
- The first screen shows a best total that's above 0.
- An unfinished game that's marked as having an open museum ends like any other. A finished one stays in its museum, and its total isn't counted again, even if the best total has started afresh.
- Whether a game is a replay is saved with the game, so it outlasts the memory of played deals. If that memory starts afresh, the game's own deal still counts as played if it has a pick.

## When the rules change

**A saved game is finished under the rules that it began with,** and every game that opens today must still open with the same picks, prices and totals. A game is saved as its deal's number, its seats and the people's moves, and the rest is replayed. So a change to the things, the shuffle, the prices or the rivals has to keep the old rules for games that began under them. No rule has changed yet, so a save names no version. The test of sixty recorded games in rules/diary.tests is there to notice such a change.

## Where the brief was silent

- There are 80 things of 12 kinds, and all are dealt, in packs of five over four seasons. Packs change direction each season.
- "The more people enjoyed them" counts each copy that's enjoyed, even if one person enjoys several. A kind that nobody enjoyed is worth $0.
- Each season has a craze, which is worth 50 more points to enjoy. Its price isn't changed.
- Everyone sees that a burial happened, but not what was buried, though a pack that comes back can give that away. A capsule has no limit.
- Only a person can dig. It's free, it shows what's in the capsule at that moment, and it can't be spent on an empty one.
- The rivals all estimate prices in the same way, but differ in patience and in which kinds they grow fond of.
- A tie is a shared win.
- All of a browser's tabs share one game. If a tab has fallen behind, a choice, a dig or a new game there is dropped, and the tab catches up. A browser has no lock on its storage, so if two tabs save within a few milliseconds, one save may be lost.
- While the museum's cases are unveiled, the standings' bars are scaled to the highest total so far.

## On a narrow screen, or with larger text

From 340 pixels wide, at the browser's font sizes from 16 to 24 pixels, every figure in the two tables and the price chart is whole and uncovered, with no sideways scrolling. The text grows with that setting.

- **The tables** keep each figure under its own heading, and the notebook keeps a mark for every copy. A name or a heading takes a second line where it has to, and where there's least room a row's name goes above its figures. The museum's table leaves out the season, along with its heading, at 600 pixels or less. That width grows with the font size, to 900 at 24.
- **The price chart** goes below the two buttons where it has no room between them. Where ten prices wouldn't fit side by side, its bars lie down, with a line for each.
- **The rest** makes room for large text too. The notebook goes below the pack sooner, the museum has fewer cases to a row, the standings may leave out their portraits, and on a phone the street's yards go two by two.

## In high contrast

With forced colors, on a light theme or a dark one, shapes take the place of colors. The notebook's marks are a solid circle for enjoyed, a square with a dot for your capsule, a half-filled square for a rival's and an empty circle for unknown, as in its legend. The chart's bars are solid, or hollow if they're ruled out. The standings' bars are solid for what was enjoyed, and striped for what was buried.

## Limits

- Font sizes above 24 pixels may not fit.
- A browser that crashes may lose the latest picks and a new best total. A save that's cut short loses all its parts.
- Names that only look alike, or look blank, can pass.
- The shortcuts go by the character that's typed, so they depend on the keyboard's layout.
- On a very low screen, an edge of a case may be out of sight as it's unveiled.

## What's proved

These hold for every deal and every way of playing. The claims are in site/src/rules/. They're about the values that the page is given, and not about what it draws. The rules on saves cover one press at a time. Storing a save and getting it back are only tested, and two tabs that save at the same moment can lose a press.

- **Every pick is enjoyed or buried, once.** Each neighbor makes one pick a turn, from the pack that they hold, and the rest of that pack goes next door. No pick is changed later. Every copy is always in a pack, enjoyed or buried, and none is left in a pack at the end. (game.stet, calendar.stet)
- **A game follows its deal.** Each five turns are a season, which begins with the deal's next four packs and has the deal's craze for that season. A pack always holds what it was dealt, less what has been picked from it. Packs go right in spring and fall, and left in summer and winter. (game.stet, calendar.stet)
- **A save replays as the game that you played.** It starts from its deal and its seats, and each allowed move is a choice or a dig by the person whose turn it is. Any other move does nothing, and isn't written down. Later moves never change an earlier pick or a choice that's waiting for the others, or win a dig back. That holds for a save that was edited by hand, too. (diary.stet)
- **People take turns.** They choose from left to right on odd picks and from right to left on even ones, each from their own pack. A choice changes nothing in the game until the last person's, and then all four take effect. (draft.stet)
- **The seating doesn't sway the game.** Given the same deal, packs and picks so far, a computer's seat makes the same choice whichever of the others are people, and the same picks have the same prices and totals. That whole games then match is only tested. (draft.stet)
- **Names keep their rules.** Names pass just if each person's has 1 to 12 characters once it's trimmed, and matches no other seat's, and a game with friends can only hold names that pass. Trimming, counting and ignoring case are left to Stet's unicode library. (seating.stet)
- **No press changes a game that you weren't looking at.** A new game, a move or the museum's opening is carried out just if the saved game is still the one on your screen. Whatever a save holds, no move leads into the museum, and only its opening does. (save.stet)
- **Only a deal's first game counts, and none with friends.** A deal becomes played just by someone's choice in it. No press forgets one, though a damaged save can. A new game is a replay just if its deal has been played, and no move changes that. Opening the museum raises your best total to the total that the page passes, if that's higher and the game on your screen is a game for one and no replay. No other press changes it, and none lowers it. (save.stet)
- **A sound save is read as it stands,** and a lost game is reported until a new one begins. Reading a damaged save is only tested. (save.stet)
- **A price comes from the exact counts, by the formula above.** For the counts that a game can have, one more enjoyed always raises it, and one more buried always lowers it unless it's already $0. (price.stet, scores.stet)
- **A pick earns points if it's enjoyed, or its price if it's buried,** and never both. Neither is below 0. An enjoyed thing has the bonus just if it's the craze of the season in which it was picked. A total is the sum of a neighbor's picks, and the winners are those with the highest. (scores.stet)
- **Rivals don't cheat.** In two games that agree on the public actions, the season's craze and a rival's own packs and picks, that rival makes the same choice. The other packs, the other capsules, people's digs and their choices on the same turn make no difference. (turns.stet)
- **Burials are secret.** The record that a neighbor is given names what was enjoyed, what they buried themselves and what they dug up. It names no other burial. (secrets.stet)
- **The year's screen is given no secret.** The rules give it the street, and at most one person's pack, notebook and "While it went round". All of that is the same in any two games that agree on the public actions, the crazes so far, who has chosen on this turn, and that person's own packs, picks and dig, with what it found. (outlook.stet)
- **A cover is given only what's public,** and so is the year's end among friends. With friends, the screen is given a pack and a notebook just if the person whose turn it is was the last to lift a cover. Keeping track of who that was is only tested. (outlook.stet)
- **The notebook is true.** It has the exact counts of what was enjoyed and what you buried. Of the rivals' burials, it has all that you dug up, and never more of a kind than there are. That it works out any others while you can still use them is only tested. (notes.stet, pools.stet)
- **"While it went round" is true.** It has three lines on a season's last pick, and none on any other. They're the other neighbors' picks from your pack, in order, and account for all that has gone from it. Each names the thing that was taken, unless neighbors buried different things that you haven't dug up. Then their lines list just those things. Putting the lines into words is only tested. (round_trip.stet)
- **A thing that you bury sells within the Bury button's range,** however the year goes on. Its price is on a bar that the chart hadn't ruled out, and is no more than the notebook's "At best". The range allows for anything that the rivals could do, however unlikely. (notes.stet)
- **Each person has one dig,** on their own turn, of another's capsule that has a burial from a finished pick. It moves nothing, and the computer never digs. (game.stet, draft.stet)
- **The museum has one case for each kind,** in order of price. A case has its kind's exact counts, which give its price, and names each neighbor once for each copy that they buried. As cases are unveiled, a neighbor is paid for their survivors of just those kinds. After the last, those payments and their points for enjoying things add up to their total. (exhibits.stet)
- **A gain is what the burial added** to its owner's total, supposing that their later copies of that kind had been enjoyed. A neighbor's gains add up to their prices less the points that they passed up. The words that explain a gain are only tested. (gains.stet)
- **Playing and scoring a game never crash.** That covers replaying any saved moves and adding one, which also never hang, and working out the rivals' choices, what the year's screen is given, the totals, the winners, the gains and the museum's cases. It's only tested that the rest doesn't crash, which includes reading and updating a save, checking names, the Bury button's range and the running payments.

## What's only tested

- That the page passes your click, the game on your screen and your final total to the rules, saves the result, and hands the views the whole game only once the museum is open. That's session.stet. It keeps the game private, so a view can't reach past it. The deal's number is no secret, so someone who replays it can work out the rest.
- All that the page draws, and that it never crashes. Six seeded games, each with a dig, are played through the page. Every turn's pack, street, notebook and "While it went round", each burial's range, and the museum's totals and bars after each case are compared with the game's full record. One more game is read back against answers that were worked out by hand, including the chart and "Was it worth keeping?". Other tests try reloads, two tabs, damaged saves, double clicks, the keys and narrow screens.
- Games with friends on the page. Two and four people play whole games, and each cover is checked for secrets. Other tests compare one person's screen across another's different choices and digs, and try double clicks, held keys, tooltips, reloads and two tabs against the cover. They also cover the dialog, damaged seats, and the longest names from 340 pixels up.
- That Enter alone never gives up a game, from any control, with keys held, or when another tab began the game.
- That each case is in sight as it's unveiled, on seven sizes of screen, and the verdict with the last.
- That the lines of "While it went round" read the same whoever has which secret, follow a dig, and fit from 340 pixels up with the longest names.
- The rivals' estimates are sensible. Over forty deals, weighing each pick wins at least half, and never burying or always burying wins at most four.
- That different numbers give different deals, that a deal's four crazes differ, and that over 4,000 deals no kind favors a place or a season.
- That the notebook works out a burial as soon as your pack comes back without it.
- That each part of a damaged save is kept if it can be read, and that a lost game is noticed. A test draws saves, and damages any of their fields in seven ways.
- That a save from before seats or replays still opens, that a reload or a second tab leaves a replay as it is, and that the line about replays shows and fits. The page is also tried with all 99,999 deals played.
- That no animation makes the page scroll sideways, and that no button turns up where "Unveil everything" has just been.
- Each figure in the two tables is in sight and under its heading. Tests measure where it's drawn, in a few random games, on a page that's opened at a phone's width and then resized and sorted. A script does the same on the built site, at each font size from 16 to 24 pixels.
- Each kind's price chart is whole, to scale and clear of all else, on drawn screens at those font sizes. Another script checks the rest of each screen there for words that overlap or are cut off.
- That with forced colors every word is legible, each mark looks like its entry in the legend and no other, and the bars and the calendar show. A script reads the pixels, on Chromium's light and dark themes.

## The code

| In site/src | |
|-|-|
| rules/ | The game, with no vars or views. Start at game.stet, and then draft.stet, where people take turns |
| rules/proofs/ | The long proofs, which show that the notebook's reasoning, "While it went round" and the gains are sound |
| session.stet, ceremony.stet, keys.stet | The saved game and who has the screen, the pacing of the ending, and the shortcuts |
| app.stet, views/ | The screens, each part with its own style sheet |
| art/ | The SVG drawings |

The scripts in site/test/ try the built site in Chromium, for what Stet's page tests can't do: stop an animation, change the font size or force the colors.

The page uses Stet's look, data_table, dialog, tooltips, shortcuts and icons. It leaves out toasts, since each notice has a place of its own on the page, and the shortcuts' palette and help sheet, since each key is printed on its button. A seat is chosen with a plain select, since its options need no markup. The dig asks its question in a plain Dialog and not by `dialog.confirm`, because the same dialog goes on to show what was found.
