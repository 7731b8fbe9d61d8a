# Climbing From Both Sides

This is a logic puzzle on a mountain map. Each puzzle is a *range*, which is a square of peaks from
4 × 4 to 7 × 7. You give every peak a height, so that each height appears once in every *line*,
which means every row and every column.

The numbers around the edge are clues. A *team* sets out from each clue and walks along its line. A
*camp* is a peak where it stops. A team may skip any peaks it likes, but each camp must be higher
than its last, so its camps form a rising *chain*. The clue is the most camps that it could make.
When you solve the map, it rises into a little range that you can turn.

## How to play

The puzzle is a web page of HTML and SVG with no server, written in Stet. To start it, run this
command, which needs Node 22.15 or later, and open http://127.0.0.1:8080.

    stet run --watch

Your first visit opens The Cloudy Tors, which has three heights given.

         4 4 2 2 2
      3  . 1 . . .
         . . . . .  2
         . . . . .  3
      2  . . 5 . .  4
      2  . . . . 3
         2   3 4 4

1. Choose the top left cell, and press 2.
2. Enter 4, 3 and 5 in the row's other three blanks, so that it reads 2 1 4 3 5. The 3 to the left
   of the row gets a tick.
3. Select that clue. A rope shows its team's best chain, and a report shows the row from the side
   and says, "Just right. The team can camp on 2, 4 and 5, and no chain is longer."

The team skips the 1 and the 3, since each is lower than the camp before it. It could camp on 1, 3
and 5 instead, but no choice gives it four camps. That's why the clue is 3.

You can play with the buttons under the map, or with the arrow and number keys.

- **Notes** lets you pencil in heights. A blank's *candidates* are the heights that aren't entered
  in its row or column, and if it has notes, only the noted ones of those count. **Fill notes**, or
  F, notes the candidates of every blank that has no notes.
- **Hint** says where to look, then why, and changes the map only if you follow it.
- **New range** offers each size in three grades, which are Stroll, Trek and Expedition. It also
  shows your *logbook*, where the browser keeps a *record* of each range that you've made a move in.
- The link button copies an address that gives a friend the same puzzle.

## What is proved, and what is only tested

### Proved

These rules are proved for every size, grade and number. The proofs cover the code in
site/src/rules, and most take for granted that it gives an answer, and doesn't panic or run for
ever. Some speak of a *step* of deduction. A step takes one line, lists the *orders* of heights that
fit its clues, its entries and the entries that cross it, and enters a height where they all agree.
So that a person can follow, it gives up past a cap on the orders. Steps *get stuck* if, taken from
the given heights for as long as any line offers one, they leave a blank.

| Grade | Its cap | Its share of the clues | From 5 × 5 up, a new one is a range on which |
|-|-|-|-|
| Stroll | 3 orders | At least three quarters | |
| Trek | 4 orders | At least half | A Stroll's steps get stuck |
| Expedition | 6 orders | None to spare | A Trek's steps get stuck |

About the puzzles:

- **Every clue is exact.** The chain that's found for a line rises all the way, and none is longer.
- **Every puzzle has just one answer,** and is finished exactly when the map is that answer.
- **Every puzzle can be finished a line at a time.** Whichever right heights have been entered, a
  step within the grade's cap gives another away.
- **A grade keeps its share of the clues.** It has none to spare if its steps would get stuck
  without any one of them. A Stroll or a Trek exceeds its share only if it has none to spare.
- **A new range earns its grade,** as the table says, and one that's hard enough is never taken for
  an easy one. It has the size and grade that were chosen, and not the number that's open. Setting
  out asks for just that one range.
- **A link's code reads back** as the same size, grade and number.

About moves and hints:

- **A move changes only what it should.** An entry rubs out its own cell's notes, and the same note
  along its row and column. Erasing clears one cell, and a note goes in or out of one blank. Fill
  notes adds nothing but those candidates, and is possible exactly when there's one to add. Neither
  a move nor a save that's been tampered with can change a given height.
- **A broken clue is really broken,** by exactly the number that's given. It's too long just when
  the entries already hold a longer chain. It's short just when the line's unused heights can't make
  enough camps, however they fill its blanks. It's never called broken while some order that keeps
  its line's entries would meet it.
- **There's a hint until the map is finished,** and following hints finishes it without a panic,
  whatever has been entered or noted. A wrong entry is pointed out first, then notes that leave out
  their cell's height, and then a blank with one candidate.
- **A hint is true and harmless.** It never blames a right entry, rules out a right height or writes
  in a wrong one. An only candidate or an only place is just that. A clue's hint has a reason for
  each candidate that the clue rules out, and for no other. Its number of camps is exact, and its
  example makes that many. A list of orders has just those that fit the line, and finds every blank
  on which they agree.
- **Following a hint changes only what it says.** Write it in enters what was found, as any entry
  does. Rule them out leaves each marked cell its other candidates as notes, and Clear them rubs out
  one cell's notes.

About the logbook, once its records have been read:

- **A record brings back its entries and notes,** as long as the same puzzle is set.
- **A save puts its own range first, and alters no other.** It keeps every range that's *under way*,
  which means unfinished, with an entry or a note of the player's. Of the others, which are finished
  or empty, it keeps the 30 that had a move most recently.
- **A range that's been finished stays *climbed*** for as long as it's in the logbook. A save marks
  it if its map was finished before the move or after it, even with another tab's entries.
- **A save keeps the entries that another tab has saved,** apart from the cells that this tab
  changed. If both changed a cell, the later save wins.
- **A save keeps what it's told that Start over cleared,** until the range's next save. All those
  entries can be brought back, and if the saved map is empty, so can exactly its notes.
- **No record has an impossible entry or note,** which is one that's off its map or whose height
  isn't from 1 to its size. That goes for those that Start over cleared too.
- **A record that can't be read costs no other.** It's set aside, and no save drops it. Every range
  with a readable record is listed, and they stay in order unless two name the same range.

One rule is checked on every call, and not proved. The random grid that becomes a puzzle's answer
has each height once in each line. If it didn't, the page would panic and set no puzzle.

### Only tested

The rules below are only tested, apart from the order of the first three kinds of hint. So is the
page's own code, which calls the proved rules and shows their answers. That includes all that's
drawn or said, writing and reading the saved text, and telling a save what Start over cleared.

Moves on the page and the choice of a hint are compared with plain models. Failed saves, missed
saves and second taps are tried at random, and the saved text is damaged at every byte. To show
that a link opens the puzzle that it always did, the tests pin 41 of each size and grade, so a
change that alters only a rare one could get past them.

## The other rules

### Ranges and links

- A size, a grade and a number name the same puzzle for good. That's all that a link or a save holds
  of a puzzle, so a different way of setting puzzles would need a new kind of link.
- Edge clues alone seldom pin a grid down, so most puzzles give a few heights. Heights are dropped
  first and clues second, which leaves most of the map blank.
- Set out and Another like this draw a range at random from thousands, and no other range shows
  first. Any Stroll may be drawn, and so may any range at 4 × 4. New range only promises a harder
  step where there is one.
- A link or the logbook still opens a range that's too easy to be drawn, such as 5 × 5 Expedition
  no. 1. The plain address opens the range that was played last, in any tab.
- A grade is judged by steps alone. The hints also use notes, so they may finish a hard range
  without ever listing orders.

### The map

- A shortfall shows as soon as it's certain from that line alone. A chain is only too long once the
  entries hold it, even if the blanks are sure to make one.
- A repeated height is marked on its cells. Its line's clues are never ticked, but they still show a
  chain that's too long, or a shortfall.
- Each height has a fixed place among a cell's notes. Fill notes is one move, and is disabled when
  it would change nothing.
- A range is risen only while its map is the answer. Its far clues stand on poles, so no peak covers
  one. Selecting a clue turns the range until that line runs straight across, and its team climbs up
  the screen. If the player turns it further, the rope may seem to fall.

### Hints

A hint is the first of these that applies, and following it is one move.

| | It finds | It ends in | Ties go to |
|-|-|-|-|
| 1 | A wrong entry | Take it out | The first cell in reading order |
| 2 | Notes that leave out their cell's height | Clear them | The same |
| 3 | A blank with one candidate | Write it in | The same |
| 4 | A height with one place in a line | Write it in | Rows, the lowest line, the lowest height |
| 5 | A clue that rules out candidates | Rule them out | The fewest ways, rows, the lowest line, the left or top clue |
| 6 | The few orders that fit a line, ignoring notes | Write it in | The fewest orders, the fewest blanks |

- Kinds 3 to 6 first say where to look, and name no height until Show me why. Kind 3 names its cell,
  and kind 4 only its line. Show me why then marks that height in its cell.
- A *way* fills a line with each height once, keeps its entries, and takes a candidate in each
  blank. A clue rules out a candidate if some way uses it, and all the ways that use it give that
  team too few camps, or all give too many.
- Show me why marks those candidates on the map, and gives a reason for each, in reading order and
  then lowest height first. A reason's example is one way, drawn with a best chain.
- The reasons go round from the last to the first. The left and right keys go through them while the
  focus is on their buttons, where Show me why puts it.

### The logbook

- The logbook is one list, and only looking at a range changes nothing in it. A save keeps another
  tab's notes, as it does its entries.
- A climbed range says "Climbed" while its map is finished or empty, and "Climbed, 3 placed" when
  it's under way again.
- Every logbook that an earlier version of the page saved still opens, with all its entries and
  notes. A range that's finished in one counts as climbed.

### Start over and Undo

- Start over and Climb it again don't ask first, since one Undo brings back every entry and note,
  even after reloading, closing the page or playing elsewhere. That lasts until the next move in
  that range, for as long as the logbook keeps it. Meanwhile the range counts as empty.
- A Redo that empties the map counts as Start over. No other move can be undone after leaving.

### Failed saves

- If a save fails, play goes on. The page tries again at each move and every 5 seconds, and keeps
  whatever another tab has saved meanwhile. A finish still counts if it's undone before then.
- For just as long as any move is unsaved, the page says "Your changes couldn't be saved on this
  device." It says so in every range, and with the logbook in New range. The notice can't be
  dismissed. It's next to the map, which shrinks to make room, so no key or tool moves and nothing
  is covered.
- Trying again never writes over what a newer version of the page saved, which can look just like
  damage. So it only sets aside damage that was there when the page loaded, and leaves alone JSON
  with a name or a shape that it doesn't know.

### Damage

- If a record can't be read, or has an impossible entry or note, the page says "Part of your logbook
  couldn't be read." If the saved text is no longer JSON, as when it's cut short, each record that's
  whole still opens.
- If no records can be told apart, the logbook opens empty, and the page says "Your logbook couldn't
  be read." Either message can be dismissed, and play goes on.
- The next save puts what couldn't be read in the saved logbook's `set_aside` list, and later visits
  then say nothing.

### Second taps and held keys

- When a tap or a click uncovers a key, a tool or Climb it again, or moves one under the finger,
  another tap within 24 pixels and two seconds of that one makes no move.
- Taps elsewhere, the keyboard, and repeated taps on a button that hasn't moved all work at once. So
  do Notes and Hint, which make no move.
- A held key counts once, apart from the arrows, undo and redo.

### Phones

- At 360 × 640 and at 740 × 360, a hint or a selected clue's report is on the screen with its
  buttons, its line and that line's clues, and none covers another. The page scrolls to show them,
  even when it's an entry that selects a broken clue, and again when the phone is turned.
- A hint goes between the map and the keypad, and a report goes under the tools. If both are open,
  the report is next to the map until the player goes on with the hint. On a screen lower than 640,
  the map shrinks to make room for a way or a list of orders.
- On a wide screen lower than 480, such as a phone on its side, the cards, keys and tools go beside
  the map, which stays put while they scroll.

## Limits

- Stet's pages are experimental, and this one has only been tried in Chromium. High-contrast colors
  and enlarged text aren't promised.
- A browser that's killed may lose its last minute of moves. Leaving or reloading the page loses any
  moves that couldn't be saved yet.
- If two tabs save within some 10 ms of each other, one tab's move can be lost with no warning.
- A browser gives the page about 5 MB, and past that, saves fail. That's some 3,000 half-done 7 × 7
  ranges, or about 550 with Fill notes in each.
- Start over frees no storage, since Undo needs what it cleared.
- An earlier version of the page that saves over the logbook drops what Start over cleared. That can
  happen after a rollback, or in a tab that was left open.
- Damage that leaves every entry and note possible goes unnoticed. If it makes two records name one
  range, the first opens and the other is set aside, even if that's the sound one.
- A hint's own buttons work at once, so a second tap on Show me why can land on Write it in.
- A new range may by chance be one in the logbook, which then opens as it was left, or repeat
  another number's puzzle.
- Setting out tries numbers until one is hard enough, with no limit on its tries. The scarcest are
  the 5 × 5 Expeditions, at about one number in 12, or some 8,000 in all.

## The code

    stet prove      # proves the claims
    stet test       # runs the tests, most of the page's in Chromium
    stet release    # writes the site to site/dist

| In site/src | What it holds |
|-|-|
| rules/ | Chains, clues, deduction, setting and drawing puzzles, moves, hints and the logbook, with their claims. It has no vars or views. reading.stet has the saved text's shape, and reads it |
| rules/proofs/ | The lemmas about deduction and hints. A step, a candidate and a way are defined at the top of deduction.stet, candidates.stet and ways.stet in rules/ |
| app.stet, views/ | What's drawn, each with its styles beside it. site/phone.css lays them out for a small screen |
| words.stet | Every warning and hint, and whatever describes a range, a cell or a clue. The views keep only their controls' labels and their set prose |
| game.stet | The page's state, and all that the player can do to it |
| session.stet, open_hint.stet | Two plain values in that state: the open range with its Undo, and the hint that's showing |
| saving.stet, address.stet | The browser's storage with its retries, and the links that open ranges |
| keys.stet, taps.stet | The keyboard, and the guard against second taps |
| scene/ | The geometry of the risen range |

A module's or a view's tests are beside it, under the same name, and the page's other tests are
filed by subject. A test about saving goes in the first of these that fits: failed_saves.tests,
two_tabs.tests, damage.tests, old_saves.tests, starting_over.tests, keeping.tests (which ranges the
logbook keeps) and saving.tests. They all reach the saved text through storage_helpers.tests.

The page uses Stet's look, icons, dialog, toasts, tooltips, shortcuts, undo and gestures. It leaves
extra/data_table, since the map is a game board and the hint's orders are a few tiles, with nothing
to sort or filter. It leaves extra/zoomable, since the range is turned and not panned, and
widgets/tabs, since Range and Map are two looks at one thing, for which the look has a segmented
button. Damage and failed saves are reported on the page itself, and not in a toast or the slot's
own notice, so that they cover no key on a phone.
