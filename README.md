# Climbing From Both Sides

A logic puzzle on a mountain map. Place each height once in every row and column. A team sets out
from each clue on the edge. It may skip any peaks it likes, but each camp must be higher than its
last, and the clue is the most camps it could make. Solve the map, and it rises into a little range
that you can turn.

It's a page of HTML and SVG with no server, written in Stet. Stet's pages are experimental, and this
one has only been tried in Chromium. High-contrast colors and enlarged text aren't promised.

    stet run --watch    # serves it at http://127.0.0.1:8080, and needs Node 22.15 or later
    stet prove          # proves the claims
    stet test           # runs the tests, most of the page's in Chromium
    stet release        # writes the site to site/dist

## Playing

- Choose a cell and a height, or use the arrow and number keys. **Notes** pencils in candidates,
  and **Fill notes**, or F, does that for every blank that has none.
- Select a clue to draw its team's best chain on the map, and to see that line from the side.
- **Hint** says where to look, then why, and only then changes anything. If an entry or a cell's
  notes are wrong, it points that out first.
- **New range** offers sizes from 4 × 4 to 7 × 7, in three grades. The link button copies an address
  that gives a friend the same puzzle.
- The browser keeps a logbook of the ranges that you've made a move in. It's under **New range**.
- When a tap or click uncovers a key or a tool, or moves one under your finger, another on that spot
  within two seconds makes no move. Taps elsewhere, the keyboard, and repeated taps on a button that
  hasn't moved work at once.

## Grades

A grade caps how many orders one step of deduction may weigh. Steps *get stuck* if, taken from the
given heights for as long as any line offers one, they leave a blank.

| | Its cap | Its share of the clues | From 5 × 5 up, a new one is a range on which |
|-|-|-|-|
| Stroll | 3 orders | At least three quarters | |
| Trek | 4 orders | At least half | A Stroll's steps get stuck |
| Expedition | 6 orders | None to spare | A Trek's steps get stuck |

- Set out and Another like this always give a range of the chosen size and grade, which its own
  grade's steps finish. It's drawn at random from thousands, and no other range shows first.
- Any Stroll may be drawn, and so may any range at 4 × 4. New range only promises a harder step
  where there is one.
- A link or the logbook opens the puzzle that it always did, even one that's too easy to be drawn
  now, such as 5 × 5 Expedition no. 1.

Setting out tries numbers at random until one is hard enough. The scarcest are the 5 × 5
Expeditions, at about one number in 12, or some 8,000 in all. In Chromium, one of those opened in
about 40 ms, and a 7 × 7 Expedition in about 90. The slowest of 480 new ranges took 200 ms.

## Notes and hints

A blank's *candidates* are the heights that aren't entered in its row or column. If it has notes,
only the noted ones of those count. Each height has a fixed place among a cell's notes. Fill notes
is one move, and is disabled when it would change nothing.

A hint is the first of these that applies. Following it is one move, and looking changes nothing.

| | It finds | It ends in | Ties go to |
|-|-|-|-|
| 1 | A wrong entry | Take it out | The first cell in reading order |
| 2 | Notes that leave out their cell's height | Clear them | The same |
| 3 | A blank with one candidate | Write it in | The same |
| 4 | A height with one place in a line | Write it in | Rows, the lowest line, the lowest height |
| 5 | A clue that rules out candidates | Rule them out | The fewest ways, rows, the lowest line, the left or top clue |
| 6 | The few orders that fit a line, ignoring notes | Write it in | The fewest orders, the fewest blanks |

- Kinds 3 to 6 first say where to look, and name no height until Show me why.
- A *way* fills a line with each height once, keeps its entries, and takes a candidate in each
  blank. A clue rules out a candidate if some way uses it, and all the ways that use it give that
  team too few camps, or all give too many.
- Show me why marks those candidates on the map, and gives a reason for each, in reading order and
  then lowest height first. A reason has the exact number of camps, and shows one way that makes
  that many, with a best chain.
- Rule them out sets each marked cell's notes to its remaining candidates, and changes nothing else.
- At 360 × 640 and at 740 × 360, a hint or a selected clue's report is on the screen with its
  buttons, its line and that line's clues, and none covers another.
- On the risen range, no peak covers a clue, and a selected team climbs up the screen.

At 7 × 7, a hint took about 6 ms in Chromium, and the slowest of some 400 took 32 ms.

## The logbook

- A range is *under way* when its map isn't finished, and has an entry or a note of the player's.
  The logbook keeps every range that's under way. Of the others, which are finished or empty, it
  keeps the 30 that had a move most recently.
- It's one list, with the last played first. Only looking at a range changes nothing.
- Once a range has been finished, it's climbed for as long as the logbook keeps it. It says
  "Climbed" while its map is finished or empty, and "Climbed, 3 placed" when it's under way again.
  A range that's finished in an old save counts too. It only rises while its map is the answer.
- Start over and Climb it again don't ask first, since one Undo brings back every entry and note,
  even after a reload, closing the page or playing elsewhere. That lasts until the next move in that
  range, for as long as the logbook keeps it. Meanwhile the range counts as empty. Other moves can't
  be undone after leaving, apart from a Redo that empties the map, which counts as Start over.
- While any move is unsaved, "Your changes couldn't be saved on this device." stays on the page, in
  every range, and with the logbook in New range. It can't be dismissed, and covers no cell, clue,
  key or tool. It goes by itself once everything is saved.
- A record that can't be read costs only itself, and the page says "Part of your logbook couldn't
  be read." If no records can be told apart, the logbook opens empty, and the page says "Your
  logbook couldn't be read." Either message can be dismissed, and play goes on.
- A record can't be read if it has an entry or a note that's off its map, or whose height isn't from
  1 to its size. That goes for those that Start over cleared too.
- Text that can't be read is set aside by the next save, and later visits then say nothing. It stays
  for good in the saved logbook's `set_aside` list.
- A size, a grade and a number name the same puzzle for good, in every link and save. That's all
  that either holds of a puzzle, so the setter must go on making the same ones, and a different
  setter would need a new kind of link.
- Every logbook that an earlier page saved still opens, with all its entries and notes.

It has three limits:

- A browser that's killed may lose its last minute of moves.
- If two tabs save within some 10 ms of each other, one tab's move can be lost with no warning.
- A browser gives the page about 5 MB. That's some 3,000 half-done 7 × 7 ranges, or about 550 with
  Fill notes in each. Past that, saves fail. Start over makes no room, since Undo needs it.

With 300 half-done 7 × 7 ranges, a move took 7 ms in Chromium, or 37 ms with 300 notes in each.

## The rules that it keeps

The rules below are proved for every size, grade and number. The proofs cover the code in
site/src/rules, and most of them take for granted that it gives an answer, and doesn't panic or run
for ever. The page's own code, which calls those rules and shows their answers, is only tested. The
one exception is that setting out is proved to ask for just one range, which earns its grade.

One thing is checked on every call, and not proved: that the setter's random grid, which becomes the
answer, has each height once in each line. If it didn't, the setter would panic and set no puzzle.

Puzzles:

- **A clue is exact.** It's the most camps that its team could make in the answer, from its own end
  of its row or column. The chain that's found for a line rises all the way, and none is longer.
- **Every puzzle has just one answer,** and a climb is finished exactly when the map is that answer.
- **Every puzzle can be finished a line at a time.** Whichever right heights have been entered so
  far, some single line gives another away. That takes at most 3 orders in a Stroll, 4 in a Trek or
  6 in an Expedition.
- **A grade keeps its share of the clues.** A Stroll has at least three quarters of them, and a Trek
  at least half. An Expedition has none to spare: without any one of them, its steps get stuck.
  A Stroll or a Trek keeps more than its share only if it has none to spare either.
- **A new range earns its grade.** It has the size and grade that were asked for, and isn't the
  number that's open. From 5 × 5 up, a Stroll's steps get stuck on a new Trek, and a Trek's on a new
  Expedition. A range that's hard enough is never taken for an easy one.
- **A link's code reads back** as the same size, grade and number.

Moves and hints:

- **A move changes only what it should.** An entry rubs out its own cell's notes and the same note
  along its row and column. Erasing clears one cell, and a note goes in or out of one blank cell.
  No move changes a given height, and nor does a saved game that's been tampered with.
- **Fill notes** adds just the candidates of the blanks that have no notes, and is possible exactly
  when there are some.
- **A broken clue is really broken.** It's too long exactly when the entries already hold a longer
  chain. It's short exactly when the line's unused heights can't make enough camps, however they
  fill its blanks. The number by which it's out is exact. A clue is never called broken while
  some order that keeps its line's entries would meet it.
- **There's a hint until the map is finished.** It points out a wrong entry if there is one, and
  never blames a right one. Next come notes that leave out their cell's height, and then a blank
  with one candidate. The order of the other kinds, and the ties, are only tested.
- **A hint never rules out a right height, or writes in a wrong one.**
- **Every reason is true.** A blank's only candidate and a height's only place are just that. A
  clue's hint has a reason for each candidate that the clue rules out, and for no other. Each
  reason's number of camps is exact, and its way makes that many. A list of orders has just those
  that fit the line, and finds every blank on which they agree.
- **Following a hint changes only what it says.** Write it in enters the heights that were found,
  as any entry does. Rule them out leaves each marked cell its other candidates as notes, and Clear
  them rubs out one cell's notes.
- **Following hints finishes the map,** whatever has been entered or noted, and never panics.

The logbook has a *record* for each range, and the next rules are about records that have been read.
Reading and writing the browser's storage is only tested, and has the three limits above.

- **A record brings back its entries and notes,** as long as the setter makes the same puzzle.
- **What Start over cleared comes back.** A save keeps the entries and notes that it's told were
  cleared, until the range's next save. All those entries come back, and if the saved map is empty,
  it's just as it was left, notes and all. Telling the save, and giving that to Undo, is only
  tested.
- **A save never forgets or alters another range that's under way.** It puts its own range first,
  and alters no other. Of the finished or empty ones, it keeps the newest 30.
- **A climbed range stays climbed** for as long as it's in the logbook. A save marks it as climbed
  if its map was finished before the move or after it, even with the help of another tab's entries.
- **A save keeps the entries that another tab has saved,** apart from the cells that this tab
  changed. If both changed a cell, the later save wins.
- **No record in a logbook has an entry or a note that's off its map,** or a height that isn't from
  1 to its size. So a record like that is never read or saved.
- **A record that can't be read costs no other.** It's set aside, and no save drops it. Every range
  that has a readable record is listed, and they're kept in order unless two name the same range.

That last rule misses damage that leaves every entry and note possible. Where two such records name
one range, the first opens and the other is set aside, even if it's the sound one.

These are only tested:

- **That a link or a save opens the same puzzle as before.** rules/links.tests pins 41 puzzles of
  each size and grade, and a page test opens an old save. A change that alters only a rare puzzle
  could still get past them.
- **That setting out finds a range,** from thousands. It has no limit on its tries, and
  rules/draw.tests samples each size and grade for how many will do. grades.tests sets out on the
  page, and takes a plain model's steps on what it gets.
- Entries, notes, the cursor, undo, starting over and saving on the page, which play.tests compares
  with a plain model on a 4 × 4 map, with a second tab watching. That includes undoing Start over
  after leaving the range.
- That the page says a move is unsaved for just as long as it is, which saving.tests tries at
  random.
- That a second tap makes no move, which taps.tests tries at random on a phone held either way.
- That the page saves every entry when two tabs miss each other's saves or find storage full, which
  saving.tests tries at random, and that a save keeps both tabs' notes.
- That a finish still counts if it's undone while saves are failing, which saving.tests also tries
  at random.
- Which hint comes first, and the order of a clue's reasons, which rules/model.tests compares with a
  plain model on scribbled maps.
- That a list of orders takes the easiest line, and that the setter leaves most of the heights
  blank.
- Writing the saved text, reading it back, and finding the records in it when it's damaged.
  rules/reading.tests damages a record at every byte, cuts a logbook short at every byte, and puts
  a mark just on and just off each edge of the map.
- That trying a save again never writes over what a newer page saved.
- Everything that's drawn or said, including the ropes, the hint's words, the risen range and what
  fits a phone's screen.

## Where the brief was silent

- One step of deduction looks at one line, and lists the orders that fit its clues, its entries and
  the entries that cross it. It enters a height where they all agree. So that a person can follow,
  it gives up past 3 orders in a Stroll, 4 in a Trek or 6 in an Expedition.
- Edge clues alone seldom pin a grid down, so most puzzles give a few heights. The setter drops
  heights first and clues second. A Stroll keeps at least three quarters of its clues, and a Trek at
  least half.
- A new range never has the number of the one that's open. It may by chance be another in the
  logbook, which then opens as it was left, or repeat another number's puzzle.
- A range is judged by steps alone. The hints also use notes, so they may finish a hard one without
  ever listing orders.
- A shortfall shows as soon as it's certain from that line alone, and doesn't wait for a full line.
- A repeated height is marked on its cells. Its line's clues are never ticked, but they still show a
  chain that's too long, or a shortfall.
- A chain is only too long once the entries hold it, even if the blanks are sure to make one.
- Before Show me why, a blank with one candidate is named by its cell, and a height with one place
  only by its line. After it, the height is marked in its cell.
- A clue's reasons go round from the last to the first. The left and right keys step through them
  while the focus is on their buttons, where Show me why puts it.
- On a phone, a hint goes between the map and the keypad, and a report goes under the tools. The page
  scrolls to show either with the map, even when it's an entry that selects a broken clue. If both
  are open, the report is next to the map until the player goes on with the hint. On a screen lower
  than 640, the map shrinks to make room for a way or a list of orders.
- On a wide screen lower than 480, such as a phone on its side, the cards, keys and tools go beside
  the map, which stays put while they scroll. Turning the phone keeps an open card on the screen.
- On the risen range, the far clues stand on poles. Selecting a clue turns the range until its line
  runs straight across, so that higher camps are higher on the screen. The player can turn it on
  from there, and the rope may then seem to fall.
- The plain address opens the range that was played last, in any tab.
- Two taps are on one spot if they're within 24 pixels. The two seconds run from the tap that moved
  or uncovered the button, and cover Climb it again too. Notes and Hint make no move, and a hint's
  own buttons aren't keys or tools, so those always work at once.
- A held key counts once, apart from the arrows, undo and redo.
- If a save fails, play goes on. The page tries again at each move and every 5 seconds, and keeps
  whatever another tab has saved meanwhile. Until a save works, leaving or reloading the page loses
  those moves. The notice is next to the map, which shrinks to make room, so no key or tool moves.
- A newer page's record can look just like a damaged one. So trying a save again only sets aside
  damage that was there when the page loaded, and leaves alone JSON with a name or a shape that it
  doesn't know.
- If the saved text is no longer JSON, as when it's cut short, each record that's whole still opens.

## The code

| In site/src | |
|-|-|
| rules/ | Chains, clues, deduction, the setter, the draw, moves, hints and the logbook, with their claims. It has no vars or views |
| rules/proofs/ | The lemmas about deduction and hints. A step, a candidate and a way are defined at the top of deduction.stet, candidates.stet and ways.stet |
| scene/ | The geometry of the risen range |
| game.stet, keys.stet, taps.stet | The page's state and its saving, the keyboard, and second taps |
| views/, words.stet | What's drawn, each with its styles beside it, and what's said |

It uses Stet's look, icons, dialog, toasts, tooltips, shortcuts, undo and gestures. It leaves
extra/data_table, since the map is a game board and the hint's orders are a few tiles, with nothing
to sort or filter. It leaves extra/zoomable, since the range is turned and not panned, and
widgets/tabs, since Range and Map are two looks at one thing, for which the look has a segmented
button. Damage and failed saves are reported on the page itself, and not in a toast or the slot's
own notice, so that they cover no key on a phone.
