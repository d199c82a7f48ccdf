# The Shyest Tube Worms

A logic puzzle on a canvas. Every worm on a reef has an alarm distance of 1 to 4 cells, and ducks
whenever another worm ducks within it. You're shown what a few touches did, sometimes only as a
count for each rock, and you work out every distance.

Choose a touch to see its result. Pick a worm to measure from it, and write its distance or a bound
such as ≥2. Arrows show who would startle whom under your notes, and a touch that they explain
replays as a wave. Note limits writes "at most" for all the worms that stayed out. Where a touch was
only counted, you can mark who you think ducked. Hint gives the next deduction with its reason, and
`?` has the rules and the keys. Once a reef is solved, you can touch any worm.

There are four levels, of 5 to 16 worms, with 9,999 reefs each. An address such as `?reef=lagoon-3`
always opens the same reef. Notes and marks are kept in the browser.

    stet run --watch       # serves it at http://127.0.0.1:8080
    stet test --scripts    # the page's tests need Chromium, and the script Python
    stet prove
    stet release           # writes the site to site/dist

It's written in Stet, whose pages are experimental, and it has only been tried in Chromium. It needs
Node 22.15 or later to build.

## Where the brief was silent

- Cells are hexagons, and a distance is the fewest steps between two. Rocks and sand don't affect it.
- The touched worm ducks too, and is part of its rock's count.
- A distance is one that "no touch can reveal" if the worm could have another, and a touch of any
  worm would still end the same way. Those distances are given, and no others.
- A touch is solved when every way of finishing the notes gives its result. So a worm that stayed
  out needs a note too, if it was within four cells of one that ducked.
- Wrong notes can give the right counts. So a counted touch replays the notes' wave, and says so,
  and then its plumes go pale again until the whole reef is solved.
- An arrow is drawn once it's certain, so worms that are side by side have arrows from the start.
- The picker offers a level's first few reefs, more as they're solved, and any other that's been
  played.
- An arrow stops short of its listener's name, and its head is painted over everything else.
- On a short, wide screen the touches, the caption and the pad go beside the reef.
- A rock's sign stands on that rock, or beside it if its worms leave no room.

## Marks

- On a counted touch, any pale worm can be marked "Ducked" or "Stayed out", given or not, from the
  pad or by D and S. The same mark again rubs it out, and Erase leaves it alone. A mark belongs to
  one worm on one touch. A replay or a solved reef shows none.
- A worm is *in* if it's shown or marked as ducked, and *out* if it's shown or marked as out. A
  touch that has marks **clashes** if the alarm, spreading from those that are in by each note's
  least distance, reaches one that's out or exceeds a rock's count. It also clashes if the alarm,
  spreading from the touched worm by each note's greatest distance and never through one that's
  out, misses one that's in or falls short of a rock's count.
- A clash points to such a worm, or failing that to a rock. A touch in conflict shows only its
  conflict. With marks and no clash, an open touch says how many are left to place on each rock.
- Hint names a wrong note first, then a wrong mark on any touch, and then a deduction, which never
  rests on marks. One about a count names the worms that would duck and draws the chain to them, or
  names those that the alarm couldn't reach.
- Marks are saved, shared between tabs, undone and cleared along with the notes. When Undo or Redo
  changes one mark and nothing else, it turns to that mark's touch, without a replay.

Where the ticket was silent:

- A mark that's made during a replay ends the replay. A replay hides a clash in the picture, and
  leaves it on the card and in the caption.
- Winning a reef only hides its marks, so Undo brings them back.
- Undo or Redo brings the card that it turns to into view, as N and P do.
- A reef with no counted touch has no buttons for marks.
- A page from before there were marks drops them all if it saves, as from a tab that was left open.

These must always hold:

- A clash is never false. When one is shown, no way of finishing the notes gives both that touch's
  counts and its marks.
- Marks give nothing away. Apart from Hint, what the page says of them follows from the touch, the
  notes and the marks alone.
- Marks never change a note, a verdict, which arrows the notes give, or when a reef is won.

## Note limits

- The pad's "Note limits", or L, works on the touch that's shown, and no worm need be picked. Each
  worm that's shown to have stayed out keeps just those distances in its note that are less than its
  distance from the nearest worm that's shown to have ducked. A note that would have none is left.
- A pale worm counts as neither, and the notes aren't used to work out who ducked.
- When a press would change nothing, the button is off and L does nothing.
- The caption names the worms whose notes changed, until the player writes, undoes or turns to
  another touch. The notes themselves are like any others.

Where the ticket was silent:

- A pale worm is still in doubt once it's marked, since a mark is a guess and never changes a note.
- The names stay through a replay, a hint about the same touch, and a win, where they last until the
  next touch. They go when another tab writes on the reef, or on a reload.

These must always hold:

- A press only ever narrows notes, and a second press straight after changes nothing.
- One Undo takes back all that one press wrote.

## What's proved

These hold for every colony and all notes, whenever the code returns an answer.

- **A distance is the fewest steps** between two cells, and the same both ways. (grid.stet)
- **A result is the whole chain reaction.** The touched worm ducks first. Any other worm ducks one
  beat after a worm within its own distance does, and never without that cause. (alarm.stet)
- **Distances fit a touch** just when their chain reaction has the worms that were seen, or the
  count that was given for each rock. (touch.stet)
- **A puzzle's touches leave nobody out.** Each has a result for every worm, or a count for every
  rock that has worms, and its total is the number that ducked. (puzzle.stet)
- **Every puzzle has exactly one answer** that agrees with its givens and its touches, and it's the
  colony's own. A puzzle can only be made by a check that solves it, using steps that are proved
  never to rule out an answer. That check runs each time a reef is set. That the setter always
  passes it is only tested. (puzzle.stet, solver.stet, setter.stet)
- **The setter gives just the distances that no touch can reveal,** and says nothing of any other.
  (colony.stet, setter.stet)
- **A verdict is never wrong.** A touch is called solved just when every way of finishing the notes
  gives its result, and if it's called a conflict, none does. Once every note is exact, no touch is
  left open, but a conflict in unfinished notes may go unnoticed for a while. (verdict.stet)
- **A conflict names a worm or a rock where the notes go wrong,** with the right numbers. One about
  too many ducking takes it that the worms which the result shows to have ducked did. If it says
  that a worm would duck, it names one that was seen to duck and is near enough. (verdict.stet)
- **A clash is never false.** No way of finishing the notes gives both the touch's counts and its
  marks. (clash.stet)
- **A touch clashes just when the rule above says so,** unless it's in conflict or the reef is
  solved, and so by nothing but the touch, the notes and the marks. The clash points to a worm
  that's reached or missed, or to a rock if there's none, with the right numbers. Its wording, and
  how many are left to place, are only tested. (clash.stet, alarm.stet, work.stet)
- **Making a mark changes no note and no other mark,** and only a worm that's pale on that touch
  takes one. Writing a note changes no mark. Loading keeps just the marks on pale worms. Verdicts,
  arrows and winning are never given the marks. (work.stet, mark.stet)
- **Marks reach the painter only on pale plumes,** so never on a solved reef, and a replay takes
  them off. They change no plume, arrow or sign. (scene.stet)
- **Noting limits follows the rule above,** so it only narrows notes, and a second press changes
  nothing. It isn't given the marks, and changes no mark and no given. (limits.stet, work.stet)
- **Noting limits never adds a mistake.** Every way of finishing the notes that gave the touch's
  result is still allowed, and right notes stay right. That a press is one step for Undo, when the
  button is off, and the caption are only tested. (limits.stet, work.stet)
- **A change is put down to a mark's touch** just when it's to that one mark and nothing else. That
  Undo and Redo then turn there is only tested. (work.stet)
- **A reef is won just when every touch is solved,** if the notes keep the givens. (puzzle.stet)
- **A hint never misleads.** It names a wrong note if there is one, and failing that a wrong mark.
  Otherwise it narrows a note, keeps the true distance in it, and follows from the notes and the
  touch that it names, whatever the marks are. A solved reef has none. Its wording, the reason that
  it gives, the worms and the chain in that, and taking it are only tested. (hint.stet)
- **Nobody has to guess.** There's a hint for any notes that keep the givens, until the reef is
  solved. (hint.stet, puzzle.stet)
- **The list of arrows** has one from a worm to another just when the first is within the least
  distance that the second's note allows. (arrows.stet)
- **The counts and plumes that a touch hands to the painter are true.** Each sign has how many
  ducked on its rock and how many live there. Whatever the notes say, a plume is as it truly was, or
  else pale, which it never is on a watched touch or a solved reef. At each beat of a replay, the
  plumes follow its wave. Which plumes a count leaves pale, that a replay's wave is the notes' own,
  and a replay's signs are only tested. (scene.stet)
- **Each sign has a cell to itself,** with no worm in it. (reef.stet)
- **Writing a note changes no other,** and neither that nor loading saved notes changes a given.
  Loading keeps the player's own notes, if they're for the right number of worms. (puzzle.stet)
- **The picker's list has every reef that has notes or was solved,** once each and in order. Saving
  marks saves the notes too, so that covers a reef with only marks. How many others it offers is
  only tested. (progress.stet)
- **Saving one reef's notes and marks changes no other's,** and no two reefs have the same address.
  The way through the browser's storage is only tested. (progress.stet, reef.stet)

The proofs stop at plain values, and none covers the painter, the views or the game's handlers. The
claims share some short definitions with the code, so read these as part of them: `Note.allows`,
`Note.is_exact`, `calmest`, `jumpiest`, `ducked_in`, `Touch.known_ducked`, `Touch.is_complete`,
`Touch.leaves_in_doubt`, `can_mark`, `worms_in`, `worms_out`, `Puzzle.is_given` and `ReefId.slug`.
The claim about a total assumes that adding the counts returns, and those about which clash or hint
is shown assume that finding one does. Those about a second press and about a change to one
mark likewise assume that the code returns.

## What's only tested

- **An address always opens the same reef.** site/src/golden/reefs.txt has fingerprints of every
  reef's rocks, worms, givens, touches and answer. `stet test` checks the first 99 reefs of each
  level, and that a browser sets the last of each as the tests do.
- **All 39,996 reefs** can be set, match their fingerprints, and have each sign on or beside its
  rock. `slow/every_reef.sh` checks that in a few minutes, and isn't part of `stet test`. Run it
  after any change to the setter, the solver or how a colony grows, or to Stet's version. If a
  fingerprint changes, so have the reefs that saved notes and shared links refer to.
- No touch can be dropped without the step-by-step solver getting stuck. Small reefs are also
  checked by trying every answer.
- **What's written on the canvas.** Page tests read every sign, ruler number, name, "↔" distance and
  note on a few reefs, with its cell, on its way to the canvas (stage.tests). Pixels show that each
  kind of writing arrives and can be seen, but no test recognizes a digit from its pixels.
- **What's drawn on it.** Page tests find an arrow's head and a replay's spark in the pixels, and
  check the colors of rocks, plumes, marks, givens, conflicts, clashes and a hint's chain.
- On 20 Trench reefs, fewer than 1 in 500 of the arrows that notes could give has its head on
  another worm or a name.
- Clashes are compared with a slow model on 30 reefs, which also checks who counts as in or out.
- Limits are compared with a slow model on 40 reefs, which takes who ducked from the plumes.
- The picture comes back whole after the browser wipes its canvases (test/lost_canvas.py).
- The lists and the sentences. That the page's notes keep the givens, and that they and the marks
  are the ones that were saved, is checked after every event in a page test.
- Replays, Undo, saving, two tabs at once, addresses, the keyboard, reduced motion and a phone's
  layout, upright and sideways. Progress that was saved before there were marks opens whole.

The sound is played in tests, but nothing checks how it sounds, or that turning it off silences it.

## The code

It's all in site/src.

| Files | What they have |
|-|-|
| grid, alarm, touch, note, entry, verdict, loose_ends, arrows, limits | The rules |
| mark, clash, work | Marks, and the notes and marks together |
| solver, hint, supposition, puzzle | Reasoning, and the type that has one answer |
| level, rocks, colony, setter, reef | Growing a colony and setting its puzzle |
| scene, layout, arc, motion, names, words, hint_words | What to show, as plain values |
| lemmas/ | The longer proofs |
| paint/ | The canvas |
| game, progress, replay, commands, sound | The state, and what changes it |
| app, stage, caption, pad, touch_list, toolbar, picker, help | The views |

Each worm has a real button over it, for the keyboard and for screen readers.

The page uses Stet's look, icons, dialog, tooltips, shortcuts, storage and extra/undo. It leaves
these parts out:

- **tabs,** since the touches are cards of evidence that are read together, and a finished reef has
  none of them selected.
- **menus,** since the reefs are chosen from a grid, which suits a dialog.
- **toasts,** since a hint or a verdict has to stay for as long as it's true.
- **extra/zoomable,** since a deduction needs the whole reef in view, and the arrow keys move between
  worms.
