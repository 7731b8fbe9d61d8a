# Reviews

## 2027-01-09, of 6f9125e

**No bug found.** Five cases that could hurt a player are listed below, for the owner to decide.

### What was tried

All of it was on the built page in Chromium, by real clicks and keys where a player could do it.

- **The rules, against a separate model.** 216 new ranges, 18 of each size and grade, were what was
  chosen, and earned their grade. 36 of them were scribbled on, reloaded, and finished by hints. All
  1,618 hints, their reasons and every clue's standing agreed with the model.
- **A phone, at 360 × 640.** In nine ranges, each hint and report was on the screen with its line.
  Once they had risen, no clue was covered, and each selected team climbed.
- **Doing things twice, and going back.** Double clicks, a held Enter, keys inside a dialog, 260
  undos, Start over and Undo, Back from a link, and 13 odd links.
- **Saving.** Two tabs, a frozen tab, storage that's full, blocked or cleared, and a logbook that's
  damaged or cut short. With 3,000 ranges in it, a move took about 0.2 s.
- **Setting out,** with the processor slowed four times. The slowest of 40 Expeditions took 0.7 s.

Not tried: any other browser, and killing the browser, whose cost the owner has already accepted.

### For the owner to decide

The worst comes first. "The Tors" is The Cloudy Tors, 5 × 5 Stroll no. 4.

1. **Should the page keep saying that saves are failing?** It says so once. In the Tors, enter 2 in
   row 1, column 1, and fill the browser's storage. Enter 4 in column 3, and dismiss the notice,
   which covers the tools on a phone. Complete the row. Nothing more is said, even in another range,
   and the logbook says "4 placed". Open the Tors' link again, and only the 2 is left.

   Storage can also fill sooner than README.md's 3,000 ranges suggested. With Fill notes in each,
   550 ranges the size of 7 × 7 Trek no. 4 fit, and 600 don't.
2. **May a damaged record displace a sound one?** An earlier ticket said never, and README.md makes
   this exception. Complete row 1 of the Tors. Then enter 1 in row 5, columns 4 and 5 of 5 × 5
   Stroll no. 5. Change `"number":5` to `"number":4` in the saved text, and open the Tors. Row 1 is
   fresh again, and row 5 has the other range's 1 in column 4. The page says that part of the logbook
   couldn't be read. The sound record is set aside, and the page has no way to bring it back.
3. **Should an impossible entry count as damage?** Complete row 1 of the Tors, change `"height":2`
   to `"height":9` in the saved text, and reload. The 2 has gone with no message, and the logbook
   says "4 placed" of a map that has 3. The next move drops that entry's text without setting it
   aside. `"row":9` does the same, whereas `"size":9` is reported and set aside.
4. **Should a new range pass over those in the logbook?** With the browser's random numbers made to
   repeat, Set out gave 5 × 5 Expedition no. 32990 a second time, and it opened already solved.
   README.md allows that. With 30 of those in the logbook, it would be about 1 draw in 280.
5. **Does it matter that two tabs can save at the same instant?** A script made a move in each of two
   tabs, in different ranges. At about 10 ms apart or less, one of the moves wasn't saved in all 15
   tries, and nothing was said. At 50 ms or more, both were saved in all 15. One player's hands are
   unlikely to be that quick.

## 2027-01-09, of 2574bd5

**No bug found.** This review looked where the one above didn't. Its five cases are still open, and
here are five more.

### What was tried

The setter was run by itself, in a throwaway program. The rest was on the built page in Chromium.

- **The setter, in bulk.** Every number at 4 × 4 and 5 × 5, the first 20,000 at 6 × 6 and the first
  10,000 at 7 × 7, in each grade. None panicked, and 8,767 of the 5 × 5 Expeditions are hard enough.
  The page showed the same puzzle for each of 120 that were compared.
- **Old links and saves.** Some 619,000 of those puzzles were compared with the setter of 6348f10,
  and none has changed. Logbooks that were played on the pages of 6348f10, 03cfde8 and 76f4bf6, with
  12 ranges each, opened with every entry and note.
- **Touch.** In 2,080 random taps at 360 × 640, the hint or report never left the screen, and nor
  did its line. Also double taps at several speeds, and dragging, scrolling and pinching the range.
- **The risen range,** one of each size, turned all the way round. No clue was cut off or hidden by
  another, and none hid a selected team's numbers.
- **Other screens and keys.** Widths from 320 to 1920, a phone on its side, dark and high-contrast
  colors, larger text, Tab, Caps Lock, and keys after the focused button has gone.
- **Coming back** to a page that the browser had cached, after moves elsewhere. It caught up.

Not tried: any other browser, a real phone, or a screen reader.

### For the owner to decide

The worst comes first. "The Tors" is The Cloudy Tors, 5 × 5 Stroll no. 4.

6. **Should Undo outlast leaving a range?** README.md says that Start over needn't ask, since Undo
   takes it back. Complete row 1 of the Tors, and choose Start over. Then reload, or set out on
   another range and press Back. The row is gone for good, and Undo is disabled.
7. **May a move's button come up under the finger that just tapped?** A quick double tap is safe. A
   second tap in the same place that comes after half a second counts, and nothing says what it did.
   At 360 × 640, with row 1 of the Tors complete:
   - Tap Got it twice in How to play. The second tap is on Start over, which empties the map. With
     case 6, a reload then makes that final.
   - From 4 × 4 Trek no. 1, after Fill notes there, tap the Tors' "4 placed" twice in the logbook.
     That starts the Tors over too.
   - Enter the row's 5 last, ask for a hint, and tap its × twice. That erases the 5.

   On a fresh map of the Tors, a second tap on Hint enters a 3 in row 1, column 1.
8. **Should a hint's marks show in high-contrast colors?** With forced colors on, choose Fill notes,
   Hint and Show me why in the Tors. Row 4 and its clue aren't picked out. The three candidates that
   are ruled out differ from the other notes only in being upright, where How to play says that
   they're red. Nothing on the map shows whose reason is being given.
9. **Should a hint fit with larger text, or on a phone that's on its side?** Only 360 × 640 is
   promised. At that size, with the browser's text at 24 px, the first reason in 7 × 7 Trek no. 4 is
   435 px wide, so its words and Rule them out run off the screen. At 740 × 360, the Tors' first
   reason pushes rows 1 to 3 off the top, with part of row 4, which it's about.
10. **Is a range new if only its number is?** README.md says that a new range is never the one
    that's open, but two numbers can name one puzzle. 5 × 5 Expeditions no. 584 and no. 2545 have
    the same clues and no given heights, and either can be drawn. Counting over all the numbers,
    Another like this repeats the very puzzle about once in 20,000 for a 4 × 4 or 5 × 5 Expedition.
    It repeats the answer about once in 290 at 4 × 4, and once in 400 for a 5 × 5 Expedition.
