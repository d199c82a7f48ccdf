# Reviews

## 2027-01-09, at d3b7e62

**No bug was found.**

### What was tried

All play was on the built site, in Chromium.

- **Every reef** was read into a separate model. All 39,996 answers fit their touches, and on the
  first 500 of each level the givens are just the distances that no touch can reveal.
- **10,620 random steps on 118 reefs:** notes, marks, limits, hints, Undo, Redo, Start over and
  reloads. After each, the notes, arrows, verdicts, clashes, pale worms and the limits button
  matched that model, and each hint was sound.
- **Saved work:** two tabs writing in turn, starting over a won reef and undoing that, Back, full
  storage, damaged storage, and an older build of the page.
- **Odd input:** addresses that name no reef, keys with modifiers or with the picker open, and a
  double click on a hint. Turning the sound off does silence it.
- **The reefs with the most touches,** at 13 window sizes. No reef that was timed took a second to
  open.

### For the owner to decide

None of these breaks the spec or README.md's rules.

1. **Start over can lose a reef's work in one tap.** It doesn't ask, it's next to Redo, and a reload
   clears Undo. On Lagoon 2, press L, Start over and reload, and the note is gone for good.
2. **On a short phone the distance buttons are off the screen.** At 375×553, 320×568 and 540×360 the
   page has to be scrolled to reach them. 360×640 and 800×360, which the ticket asked for, fit.
3. **A touch can stay Open when the notes already rule it out,** as README.md says. On Tide pool 4,
   showing Ada's touch, note Bo as 2. No way of finishing the notes gives that result, but the
   caption only says that they "have yet to explain why Bo and Eli ducked". Note limits then turns
   it into a conflict, so the button can seem to have caused one.
4. **Going back to a build from before marks (2513951) drops the marks,** as README.md says. Mark
   Hal on Bo's touch of Lagoon 2, open Tide pool 3 in that build, and return: the mark is gone.
   README.md's own example, an old tab that was left open, did no harm here. That tab said that it
   couldn't save, and the mark stayed.
5. **One bad number in the saved text blanks all progress, with no message.** With one note's
   `"least"` edited by hand to 9, a solved reef opened empty. The old text is kept under
   `tube-worms.unread`, but the page doesn't offer it. No way was found to cause this by playing.
6. **The glove covers the foot of a sign's count** on some touch of 1,828 reefs, such as Cleo's on
   Trench 7. The digits 0 to 4 were looked at, and could still be read. On a phone the cards don't
   repeat the counts.
7. **Some reefs are repeats.** 342 have the same worms and answer as an earlier one. Tide pool 635
   repeats Tide pool 1.

## 2027-01-09, a second review, at fbec0d7

**One small bug was found.** Nothing was found that loses work or gives a wrong answer.

### The bug

**On some reefs the arrow keys can't reach a worm.**

- **Input:** open `?reef=trench-5`, which is in the picker's first row, and try to pick Mo with the
  arrow keys.
- **The right answer:** some arrow key leads to Mo, who is in plain view between Ivy, Nell and Otto
  and needs a note. README.md says that "the arrow keys move between worms", and they're the only
  keys that the help lists for picking one.
- **What the page did:** all four arrows were pressed from each of the other 15 worms, and none
  picked Mo. Down from Ivy and Right from Nell both go to Otto, Left from Otto goes to Nell, and Up
  from Nell goes to Hal.
- **Other reefs:** the same was seen for Gus on Shelf 49. On Lagoon 245, Cleo and Dot can only be
  reached from each other. A model of the keys finds such a worm on 471 of the 39,996 reefs, and on
  every level.
- Tab, a click or a tap still picks the worm, so the reef can be finished.

### What was tried

This review looked where the first didn't. All play was on the built site, in Chromium.

- **What hints say:** 500 reefs were finished by hints alone. In all 7,450 hints, the names, the
  numbers and the note that was written matched a separate model, and each link of a chain was
  within reach.
- **The fullest captions:** hints and noted limits on Trench 1 to 400, at 360×640 and 800×360. The
  pad always stayed in view.
- **What covers what:** on 1,800 nearly finished reefs at a phone's size, no arrow's head covered a
  note or a sign's count. No reef has a rock without a worm.
- **Saved work:** storage that the browser blocks, a browser restart, and a tab that was frozen or
  in the back-forward cache while another wrote. With 3,000 reefs saved, a note took under 50 ms.
- **Long play:** memory stayed level over 14,000 frames of replays. The picture came back after
  windows of 1×1 and 5120×2880.
- **Other ways in:** a touch screen, large text, high contrast, French and Russian keys, a double
  click on the winning note, and the site from `stet release`.

### For the owner to decide

None of these breaks the spec or README.md's rules. The first review's seven still stand.

1. **In a light high-contrast theme, the chosen touch can't be read.** Its card has a white name on
   pale blue. The ruler's numbers on sand nearly vanish too, since the water turns white.
2. **A hidden tab plays its replays aloud.** Open Tide pool 1 in two tabs, click once in the first,
   and win it in the second. Both tabs play the wave's pops.
3. **A Russian keyboard's letters do nothing.** Its Q key writes no bound, though Ctrl+Z works. A
   French keyboard's digits need Shift. Delete and Ctrl+Y, which the help doesn't list, do nothing.
4. **On a phone, a name can clip its neighbor's distance.** On Trench 11 at 390×750, pick Kit or
   Lulu, and Otto's name covers the right edge of the digit in "Nell ↔2" or "Nell ↔4". Both could
   still be read.
