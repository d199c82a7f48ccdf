# The Shyest Tube Worms

A logic puzzle on a canvas. Every worm on a reef has an alarm distance of 1 to 4 cells, and ducks
whenever another worm ducks within it. You're shown what a few touches did, sometimes only as a
count for each rock, and you work out every distance.

Choose a touch to see its result. Pick a worm to measure from it, and write its distance or a bound
such as ≥2. Arrows show who would startle whom under your notes, and a touch that they explain
replays as a wave. Hint gives the next deduction with its reason, and `?` has the rules and the
keys. Once a reef is solved, you can touch any worm.

There are four levels, of 5 to 16 worms, with 9,999 reefs each. An address such as `?reef=lagoon-3`
always opens the same reef. Notes are kept in the browser.

    stet run --watch    # serves it at http://127.0.0.1:8080
    stet test           # the page's tests need Chromium
    stet prove
    stet release        # writes the site to site/dist

It's written in Stet, whose pages are experimental, and it has only been tried in Chromium. It needs
Node 22.15 or later to build.

## Where the brief was silent

- Cells are hexagons, and a distance is the fewest steps between two. Rocks and sand don't affect it.
- The touched worm ducks too, and is part of its rock's count.
- A distance is one that "no touch can reveal" if the worm could have another, and a touch of any
  worm would still end the same way. Those distances are given, and no others.
- A touch is solved when every way of finishing the notes gives its result. So a worm that stayed
  out needs a note too, if it was within four cells of one that ducked.
- An arrow is drawn once it's certain, so worms that are side by side have arrows from the start.

## What's proved

These hold for every colony and all notes, whenever the code returns an answer.

- **A result is the whole chain reaction.** The touched worm ducks first. Any other worm ducks one
  beat after a worm within its own distance does, and never without that cause. (alarm.stet)
- **Every puzzle has exactly one answer** that agrees with its givens and its touches. A puzzle can
  only be made by a check that solves it, using steps that are proved never to rule out an answer.
  That check runs each time a reef is set. That the setter always passes it is only tested.
  (puzzle.stet, solver.stet)
- **A verdict is never wrong.** If a touch is called solved, every way of finishing the notes gives
  its result, and if it's called a conflict, none does. Exact notes that fit a touch always solve it.
  A conflict in unfinished notes may go unnoticed for a while. (verdict.stet)
- **A reef is won just when every touch is solved.** (puzzle.stet)
- **The list of arrows** has one from a worm to another just when the first is within the least
  distance that the second's note allows. (arrows.stet)
- **A hint never misleads.** It either names a note that's really wrong, or narrows a note and keeps
  the true distance in it. Its wording, and that there always is a hint, are only tested. (hint.stet)
- **Writing a note changes no other,** and neither that nor loading saved notes changes a given.
  (puzzle.stet)

The claims and the code share the formula for the distance between two cells. It's proved to be the
same both ways, and tested against a walk across the grid. They also share `Touch.fits`, which
compares a wave with a touch's result, and is tested on examples.

## What's only tested

- The setter gives just the distances that no touch can reveal, and no touch can be dropped without
  the step-by-step solver getting stuck. Small reefs are also checked by trying every answer.
- All 39,996 reefs can be set. `slow/every_reef.sh` checks that in a few minutes, and isn't part of
  `stet test`. Run it after any change to the setter. Such a change may also alter the reefs that
  saved notes and shared links refer to.
- Plumes, signs and sentences show what the rules worked out. Page tests read back the lists, the
  captions and chosen pixels of the canvas, but not the digits that are painted on it.
- Replays, Undo, saving, two tabs at once, addresses, the keyboard and a phone's layout.

The sound is played in tests, but nothing checks how it sounds. Nothing tests reduced motion.

## The code

It's all in site/src.

| Files | What they have |
|-|-|
| grid, alarm, touch, note, mark, verdict, loose_ends, arrows, lemmas/ | The rules |
| solver, hint, puzzle | Reasoning, and the type that has one answer |
| level, rocks, colony, setter, reef | Growing a colony and setting its puzzle |
| scene, layout, arc, motion, names, words, hint_words | What to show, as plain values |
| paint/ | The canvas |
| game, progress, replay, commands, sound | The state, and what changes it |
| app, stage, caption, pad, touch_list, toolbar, picker, help | The views |

Each worm has a real button over it, for the keyboard and for screen readers.

The page uses Stet's look, icons, dialog, tooltips, shortcuts, storage and extra/undo. It leaves
these parts out:

- **tabs,** since the touches are cards of evidence that are read together, and a finished reef has
  none of them selected.
- **menus,** since the reefs are chosen from a grid, which suits a dialog.
- **toasts,** since a hint or a verdict has to stay for as long as it's true.
- **extra/zoomable,** since a deduction needs the whole reef in view, and the arrow keys move between
  worms.
