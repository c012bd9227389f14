# Worth Keeping for Later

A drafting game for one player against three neighbors. It's 1977, and packs of ordinary things are going around the street. Take one from each pack, and either enjoy it for points now or bury it in secret. In 2027 a museum buys whatever survived:

    price = $50 × copies enjoyed ÷ copies buried, rounded down

A dollar counts as a point, and the highest total wins. A game is twenty picks.

Click a thing and then **Enjoy it now** or **Bury it**, or press 1 to 5 and then E or B. Your notebook keeps count of what you've seen, and once a game you may **Dig up** a rival's capsule for a look. The game is saved in your browser. Give a friend your deal's number, and they'll be dealt the same packs.

It's written in Stet, whose pages are experimental. It has only been tried in Chromium.

    stet run --watch    # serves it at http://127.0.0.1:8080, and needs Node 22.15 or later
    stet prove          # proves the claims
    stet test           # runs the tests, most of the page's in Chromium
    stet release        # writes the site to site/dist

## Where the brief was silent

- There are 80 things of 12 kinds, and all are dealt, in packs of five over four seasons. Packs change direction each season.
- "The more people enjoyed them" counts each copy that's enjoyed, even if one person enjoys several. A kind that nobody enjoyed is worth $0.
- Each season has a craze, which is worth 50 more points to enjoy. Its price isn't changed.
- Everyone sees that a burial happened, but not what was buried. A capsule has no limit.
- Only you can dig. It's free, it shows what's in the capsule at that moment, and it can't be spent on an empty one.
- The rivals all estimate prices in the same way, but differ in patience and in which kinds they grow fond of.
- A tie is a shared win.

## On a narrow screen

From 340 pixels up, the notebook and the museum's table show every figure whole and under its own heading, with no sideways scrolling. A name or a heading takes a second line where it has to, and the notebook keeps a mark for every copy. At 600 pixels or less, the museum's table leaves out the season, along with its heading.

## What's proved

These hold for every deal and every way of playing. The claims are in site/src/rules/, and cover calls that return. That the code never panics is only tested.

- **Every pick is enjoyed or buried, once.** Each neighbor makes one pick a turn, from the pack that they hold, and the rest of that pack goes next door. No pick is changed later. Every copy is always in a pack, enjoyed or buried, and none is left in a pack at the end. (game.stet, calendar.stet)
- **A price comes from the exact counts, by the formula above.** For the counts that a game can have, one more enjoyed always raises it, and one more buried always lowers it unless it's already $0. (price.stet, scores.stet)
- **A pick earns its joy or its price, and never both,** or less than nothing. A total is the sum of a neighbor's picks, and the winners are those with the highest. (scores.stet)
- **Rivals don't cheat.** In two games that agree on the public actions, the season's craze and a rival's own packs and picks, that rival makes the same choice. The other packs, the other capsules, your dig and your pick on the same turn make no difference. (turns.stet)
- **Burials are secret.** The record that a neighbor is given names what was enjoyed, what they buried themselves and, for you, what you dug up. It names no other burial. (secrets.stet)
- **There's one dig,** of a rival's capsule, before the year ends. It moves nothing. (game.stet)
- **The museum has one case for each kind,** in order of price, and the counts on a case give its price. (exhibits.stet)

## What's only tested

- The notebook never says anything false, and a thing always sells within the range that the Bury button gave. Both are compared with the truth in generated games. The range can be wider than a sharp player could work out.
- The rivals' estimates are sensible. Over forty deals, weighing each pick wins at least half, and never burying or always burying wins at most four.
- Which season a turn falls in, and which craze goes with it. The claims above take both as given.
- The museum credits each survivor to its owner, and its running totals end at the proved ones.
- All that the page draws, including that it shows no secret early. Page tests read back the cards, the chart, the street, the notebook and the museum against one game's record. They also try reloads, two tabs, damaged saves, double clicks, the keys and narrow screens.
- Each figure in the two tables is in sight and under its heading. Tests measure where it's drawn, in a few random games, on a page that's opened at a phone's width and then resized and sorted.

## The code

| In site/src | |
|-|-|
| rules/ | The game, with no vars or views. Start at game.stet |
| session.stet, ceremony.stet, keys.stet | The saved game, the pacing of the ending, and the shortcuts |
| app.stet, views/ | The screens, each part with its own style sheet |
| art/ | The SVG drawings |

A save holds only the deal's number and your moves, and the rest is replayed. So a change to the things, the shuffle or the rivals also changes games that are under way.

The page uses Stet's look, data_table, dialog, tooltips, shortcuts and icons. It leaves out toasts, since each notice has a place of its own on the page, and the shortcuts' palette and help sheet, since each key is printed on its button. The dig asks its question in a plain Dialog and not by `dialog.confirm`, because the same dialog goes on to show what was found.
