# Reviews

## 2027-01-09, of 6f9125e

**No bug found.** Five cases that could hurt a player are listed below, for the owner to decide.

### What was tried

All of it was on the built page in Chromium, by real clicks and keys where a player could do it.

- **The rules, against a separate model.** 216 new ranges, 18 of each size and grade, were what was
  chosen, and earned their grade. 36 of them were scribbled on, reloaded, and finished by hints. All
  1,618 hints, their reasons and every clue's standing agreed with the model.
- **A phone, at 360 × 640.** In nine ranges, each hint and report was on the screen with its line.
  Once they had risen, no clue was covered, and each selected team climbed.
- **Doing things twice, and going back.** Double clicks, a held Enter, keys inside a dialog, 260
  undos, Start over and Undo, Back from a link, and 13 odd links.
- **Saving.** Two tabs, a frozen tab, storage that's full, blocked or cleared, and a logbook that's
  damaged or cut short. With 3,000 ranges in it, a move took about 0.2 s.
- **Setting out,** with the processor slowed four times. The slowest of 40 Expeditions took 0.7 s.

Not tried: any other browser, and killing the browser, whose cost the owner has already accepted.

### For the owner to decide

The worst comes first. "The Tors" is The Cloudy Tors, 5 × 5 Stroll no. 4.

1. **Should the page keep saying that saves are failing?** It says so once. In the Tors, enter 2 in
   row 1, column 1, and fill the browser's storage. Enter 4 in column 3, and dismiss the notice,
   which covers the tools on a phone. Complete the row. Nothing more is said, even in another range,
   and the logbook says "4 placed". Open the Tors' link again, and only the 2 is left.

   Storage can also fill sooner than README.md's 3,000 ranges suggested. With Fill notes in each,
   550 ranges the size of 7 × 7 Trek no. 4 fit, and 600 don't.
2. **May a damaged record displace a sound one?** An earlier ticket said never, and README.md makes
   this exception. Complete row 1 of the Tors. Then enter 1 in row 5, columns 4 and 5 of 5 × 5
   Stroll no. 5. Change `"number":5` to `"number":4` in the saved text, and open the Tors. Row 1 is
   fresh again, and row 5 has the other range's 1 in column 4. The page says that part of the logbook
   couldn't be read. The sound record is set aside, and the page has no way to bring it back.
3. **Should an impossible entry count as damage?** Complete row 1 of the Tors, change `"height":2`
   to `"height":9` in the saved text, and reload. The 2 has gone with no message, and the logbook
   says "4 placed" of a map that has 3. The next move drops that entry's text without setting it
   aside. `"row":9` does the same, whereas `"size":9` is reported and set aside.
4. **Should a new range pass over those in the logbook?** With the browser's random numbers made to
   repeat, Set out gave 5 × 5 Expedition no. 32990 a second time, and it opened already solved.
   README.md allows that. With 30 of those in the logbook, it would be about 1 draw in 280.
5. **Does it matter that two tabs can save at the same instant?** A script made a move in each of two
   tabs, in different ranges. At about 10 ms apart or less, one of the moves wasn't saved in all 15
   tries, and nothing was said. At 50 ms or more, both were saved in all 15. One player's hands are
   unlikely to be that quick.
