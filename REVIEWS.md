# Reviews

## 2027-01-09, at d3b7e62

**No bug was found.**

### What was tried

All play was on the built site, in Chromium.

- **Every reef** was read into a separate model. All 39,996 answers fit their touches, and on the
  first 500 of each level the givens are just the distances that no touch can reveal.
- **10,620 random steps on 118 reefs:** notes, marks, limits, hints, Undo, Redo, Start over and
  reloads. After each, the notes, arrows, verdicts, clashes, pale worms and the limits button
  matched that model, and each hint was sound.
- **Saved work:** two tabs writing in turn, starting over a won reef and undoing that, Back, full
  storage, damaged storage, and an older build of the page.
- **Odd input:** addresses that name no reef, keys with modifiers or with the picker open, and a
  double click on a hint. Turning the sound off does silence it.
- **The reefs with the most touches,** at 13 window sizes. No reef that was timed took a second to
  open.

### For the owner to decide

None of these breaks the spec or README.md's rules.

1. **Start over can lose a reef's work in one tap.** It doesn't ask, it's next to Redo, and a reload
   clears Undo. On Lagoon 2, press L, Start over and reload, and the note is gone for good.
2. **On a short phone the distance buttons are off the screen.** At 375×553, 320×568 and 540×360 the
   page has to be scrolled to reach them. 360×640 and 800×360, which the ticket asked for, fit.
3. **A touch can stay Open when the notes already rule it out,** as README.md says. On Tide pool 4,
   showing Ada's touch, note Bo as 2. No way of finishing the notes gives that result, but the
   caption only says that they "have yet to explain why Bo and Eli ducked". Note limits then turns
   it into a conflict, so the button can seem to have caused one.
4. **Going back to a build from before marks (2513951) drops the marks,** as README.md says. Mark
   Hal on Bo's touch of Lagoon 2, open Tide pool 3 in that build, and return: the mark is gone.
   README.md's own example, an old tab that was left open, did no harm here. That tab said that it
   couldn't save, and the mark stayed.
5. **One bad number in the saved text blanks all progress, with no message.** With one note's
   `"least"` edited by hand to 9, a solved reef opened empty. The old text is kept under
   `tube-worms.unread`, but the page doesn't offer it. No way was found to cause this by playing.
6. **The glove covers the foot of a sign's count** on some touch of 1,828 reefs, such as Cleo's on
   Trench 7. The digits 0 to 4 were looked at, and could still be read. On a phone the cards don't
   repeat the counts.
7. **Some reefs are repeats.** 342 have the same worms and answer as an earlier one. Tide pool 635
   repeats Tide pool 1.
