# Climbing From Both Sides

A logic puzzle on a mountain map. Place each height once in every row and column. A team sets out
from each clue on the edge. It may skip any peaks it likes, but each camp must be higher than its
last, and the clue is the most camps it could make. Solve the map, and it rises into a little range
that you can turn.

It's a page of HTML and SVG with no server, written in Stet. Stet's pages are experimental, and this
one has only been tried in Chromium.

    stet run --watch    # serves it at http://127.0.0.1:8080, and needs Node 22.15 or later
    stet prove          # proves the claims
    stet test           # runs the tests, most of the page's in Chromium
    stet release        # writes the site to site/dist

## Playing

- Choose a cell and a height, or use the arrow and number keys. **Notes** pencils in candidates.
- Select a clue to draw its team's best chain on the map, and to see that line from the side.
- **Hint** says where to look, then why, and only then writes anything in. If an entry is wrong, it
  points that out first.
- **New range** offers sizes from 4 × 4 to 7 × 7, in three grades. The link button copies an address
  that gives a friend the same puzzle.
- The browser keeps the last 30 ranges that you made a move in. They're listed under **New range**.

## The rules that it keeps

These are proved, in site/src/rules:

- **A clue is exact.** The chain that's found for a line rises all the way, and no rising selection
  is longer. Every clue of a puzzle is the length of such a chain in its solution, which has each
  height once in each line.
- **Line-by-line deduction finishes every puzzle.** The setter can't drop a clue or a given height
  otherwise. No step of that deduction rules out an answer.
- **Every puzzle has just one answer,** and a climb is finished exactly when the map is that answer.
- **A broken clue is really broken.** It's too long exactly when the entries already hold a longer
  chain. It's short exactly when the line is full and falls short, or could still be completed but
  not with enough camps. Nobody is told that a clue is broken while some order for its line could
  meet it.
- **No move changes a given height,** and nor does a saved game that's been tampered with.
- **A hint never blames a right entry,** and the heights that it finds are the solution's.

The proofs are about calls that return. The random grid that the setter starts from isn't proved to
have each height once in each line, so that's checked on every call.

These are only tested:

- Which cells make up a line, and which end a team starts from. The claims use the same code for
  that as the rules do.
- That a puzzle is no harder than its grade (below).
- That there's always a hint until the map is finished, that "Write it in" enters what the hint
  found, and that an Expedition has no clue to spare.
- Everything that's drawn or said, including the ropes, the number by which a clue is out and the
  risen range. So are notes, undo, saving, links, and playing in two tabs.

## Where the brief was silent

- One step of deduction looks at one line, and lists the orders that fit its clues, its entries and
  the entries that cross it. It enters a height where they all agree. So that a person can follow,
  it gives up past 3 orders in a Stroll, 4 in a Trek or 6 in an Expedition.
- Edge clues alone seldom pin a grid down, so most puzzles give a few heights. The setter drops
  heights first and clues second. A Stroll keeps at least three quarters of its clues, and a Trek at
  least half.
- A shortfall shows as soon as it's certain from that line alone, and doesn't wait for a full line.
- A repeated height is marked on its cells. Its line's clues are never ticked, and show a shortfall
  only once the line is full.
- A link or a saved game holds a size, a grade and a number, and the setter makes the puzzle again
  from those. So a change to the setter changes what old links and saves open.

## The code

| In site/src | |
|-|-|
| rules/ | Chains, clues, deduction, the setter and moves, with their claims. It has no vars or views |
| scene/ | The geometry of the risen range |
| game.stet, keys.stet | The page's state, and the keyboard |
| views/, words.stet | What's drawn, each with its styles beside it, and what's said |

It uses Stet's look, icons, dialog, toasts, tooltips, shortcuts, undo and gestures. It leaves
extra/data_table, since the map is a game board and the hint's orders are a few tiles, with nothing
to sort or filter. It leaves extra/zoomable, since the range is turned and not panned, and
widgets/tabs, since Range and Map are two looks at one thing, for which the look has a segmented
button.
