# The Shyest Tube Worms

A logic puzzle on a canvas. Every worm on a reef has an alarm distance of 1 to 4 cells, and ducks
whenever another worm ducks within it. You're shown what a few touches did, sometimes only as a
count for each rock, and you work out every distance.

Choose a touch to see its result. Pick a worm to measure from it, and write its distance or a bound
such as ≥2. Arrows show who would startle whom under your notes, and a touch that they explain
replays as a wave. Note limits writes "at most" for all the worms that stayed out. Where a touch was
only counted, you can mark who you think ducked. Hint gives the next deduction with its reason, and
`?` has the rules and the keys. Once a reef is solved, you can touch any worm.

There are four levels, of 5 to 16 worms, with 9,999 reefs each. An address such as `?reef=lagoon-3`
always opens the same reef. Notes and marks are kept in the browser.

    stet run --watch       # serves it at http://127.0.0.1:8080
    stet test --scripts    # the page's tests need Chromium, and the scripts Python
    stet prove
    stet release           # writes the site to site/dist

It's written in Stet, whose pages are experimental, and it has only been tried in Chromium. It needs
Node 22.15 or later to build.

## Where the brief was silent

- Cells are hexagons, and a distance is the fewest steps between two. Rocks and sand don't affect it.
- The touched worm ducks too, and is part of its rock's count.
- A distance is one that "no touch can reveal" if the worm could have another, and a touch of any
  worm would still end the same way. Those distances are given, and no others.
- A touch is solved when every way of finishing the notes gives its result. So a worm that stayed
  out needs a note too, if it was within four cells of one that ducked.
- A watched touch is in conflict just when no way of finishing the notes gives its result. That must
  always hold. A counted touch can stay open though unfinished notes rule it out.
- Wrong notes can give the right counts. So a counted touch replays the notes' wave, and says so,
  and then its plumes go pale again until the whole reef is solved.
- An arrow is drawn once it's certain, so worms that are side by side have arrows from the start.
- The picker offers a level's first few reefs, more as they're solved, and any other that's been
  played.
- An arrow stops short of its listener's name, and its head is painted over everything else.
- On a short, wide screen the touches, the caption and the pad go beside the reef.
- The touches, the caption, the whole reef and the whole pad are in view together, from 320×553
  upright and from 540×360 sideways, and a cell is at least 20 pixels wide. On the smallest of those
  screens the title and a new player's reminder give way. On a desktop, a long list of touches
  scrolls by itself.
- On every reef, the arrow keys lead from each worm to every other. That must always hold. An arrow
  first picks a worm that's within 45° of its direction and has no third worm between them. Failing
  that, it picks the nearest that lies its way, where going aside counts double.
- In a high-contrast theme the reef and its water keep their own colors. All else takes the theme's,
  and the chosen card, a pad button that's on and a solved reef in the picker take its highlight.
- A rock's sign stands on that rock, or beside it if its worms leave no room.

## Marks

- On a counted touch, any pale worm can be marked "Ducked" or "Stayed out", given or not, from the
  pad or by D and S. The same mark again rubs it out, and Erase leaves it alone. A mark belongs to
  one worm on one touch. A replay or a solved reef shows none.
- A worm is *in* if it's shown or marked as ducked, and *out* if it's shown or marked as out. A
  touch that has marks **clashes** if the alarm, spreading from those that are in by each note's
  least distance, reaches one that's out or exceeds a rock's count. It also clashes if the alarm,
  spreading from the touched worm by each note's greatest distance and never through one that's
  out, misses one that's in or falls short of a rock's count.
- A clash points to such a worm, or failing that to a rock. A touch in conflict shows only its
  conflict. With marks and no clash, an open touch says how many are left to place on each rock.
- Hint names a wrong note first, then a wrong mark on any touch, and then a deduction, which never
  rests on marks. One about a count names the worms that would duck and draws the chain to them, or
  names those that the alarm couldn't reach.
- Marks are saved, shared between tabs, undone and cleared along with the notes. When Undo or Redo
  changes one mark and nothing else, it turns to that mark's touch, without a replay.

Where the ticket was silent:

- A mark that's made during a replay ends the replay. A replay hides a clash in the picture, and
  leaves it on the card and in the caption.
- Winning a reef only hides its marks, so Undo brings them back.
- Undo or Redo brings the card that it turns to into view, as N and P do.
- A reef with no counted touch has no buttons for marks.
- A page from before there were marks drops them all if it saves, as from a tab that was left open.

These must always hold:

- A clash is never false. When one is shown, no way of finishing the notes gives both that touch's
  counts and its marks.
- Marks give nothing away. Apart from Hint, what the page says of them follows from the touch, the
  notes and the marks alone.
- Marks never change a note, a verdict, which arrows the notes give, or when a reef is won.

## Note limits

- The pad's "Note limits", or L, works on the touch that's shown, and no worm need be picked. Each
  worm that's shown to have stayed out keeps just those distances in its note that are less than its
  distance from the nearest worm that's shown to have ducked. A note that would have none is left.
- A pale worm counts as neither, and the notes aren't used to work out who ducked.
- When a press would change nothing, the button is off and L does nothing.
- The caption names the worms whose notes changed, until the player writes, undoes or turns to
  another touch. The notes themselves are like any others.

Where the ticket was silent:

- A pale worm is still in doubt once it's marked, since a mark is a guess and never changes a note.
- The names stay through a replay, a hint about the same touch, and a win, where they last until the
  next touch. They go when another tab writes on the reef, or on a reload.

These must always hold:

- A press only ever narrows notes, and a second press straight after changes nothing.
- One Undo takes back all that one press wrote.

## Start over

- Start over asks first, and names the reef. Agreeing clears its notes and marks, and one Undo
  brings them all back. Declining, Escape, Back or a reload changes nothing.
- A double tap, or Enter pressed twice, doesn't agree. While it's asking, no key writes on the reef.
- If another tab writes on the reef meanwhile, agreeing clears that too, and Undo brings it back.

This must always hold:

- Start over clears nothing until the player agrees, and then only the reef that it named.

## What's proved

These hold for every colony and all notes, whenever the code returns an answer. All but the one on
Start over are about the rules, and not about the page that uses them: see [Where the proofs
stop](#where-the-proofs-stop).

### The puzzle

- **A distance is the fewest steps** between two cells, and the same both ways. (grid.stet)
- **A result is the whole chain reaction.** The touched worm ducks first. Any other worm ducks one
  beat after the first worm within its own distance does, and never without that cause. (alarm.stet)
- **Distances fit a touch** just when their chain reaction has the worms that were seen, or the
  count that was given for each rock. (touch.stet)
- **A touch leaves nobody out.** It has a result for every worm, or a count for every rock that has
  worms, and its total is the number that ducked. (puzzle.stet)
- **Every puzzle has exactly one answer** that agrees with its givens and its touches, and it's the
  colony's own. This is checked each time a reef is set, by a solver that's proved never to rule out
  an answer. That every reef passes is only tested. (puzzle.stet, solver.stet, setter.stet)
- **The setter gives just the distances that no touch can reveal,** and says nothing of any other.
  (colony.stet, setter.stet)

### Notes and hints

- **A verdict is never wrong.** A touch is called solved just when every way of finishing the notes
  gives its result, and if it's called a conflict, none does. (verdict.stet)
- **A watched touch is in conflict just when no way of finishing the notes gives its result.** A
  counted touch may still be open when unfinished notes already rule it out, but never once every
  note is exact. (verdict.stet)
- **A conflict names a worm or a rock where the notes go wrong,** with the right numbers. When it
  says that too many would duck, it spreads the alarm from all that are shown to have ducked. A worm
  that it blames for startling another was seen to duck, and is near enough. One that it says the
  alarm can't reach did duck, and no way of finishing the notes makes it duck while keeping out all
  that stayed out. (verdict.stet)
- **A reef is won just when every touch is solved,** if the notes keep the givens. (puzzle.stet)
- **The notes give an arrow** from one worm to another just when the first is within the least
  distance that the second's note allows. That the picture has those arrows, the right way round, is
  only tested. (arrows.stet)
- **A hint's conclusion is right.** It names a wrong note if there is one, and failing that a wrong
  mark. Otherwise it narrows a note, keeps the true distance in it, and follows from the notes and
  the touch that it names, whatever the marks are. A solved reef has none. The reason that it gives,
  the chain that it draws, and what taking it writes are only tested. (hint.stet)
- **Nobody has to guess.** There's a hint for any notes that keep the givens, until the reef is
  solved. (hint.stet, puzzle.stet)
- **Noting limits follows [its rule](#note-limits),** so it only narrows notes, and a second press
  changes nothing. Marks make no difference to it, and it changes no mark and no given.
  (limits.stet, work.stet)
- **Noting limits never adds a mistake.** Every way of finishing the notes that gave the touch's
  result is still allowed, and right notes stay right. (limits.stet, work.stet)

### Marks and clashes

- **A clash is never false.** When there is one, no way of finishing the notes gives both the
  touch's counts and its marks. (clash.stet)
- **A touch clashes just when [the rule](#marks) says so,** unless it's in conflict or the reef is
  solved. The clash points to a worm that goes wrong, or to a rock if none does, with the right
  numbers. How many are left to place is only tested. (clash.stet, alarm.stet, work.stet)
- **Making a mark changes no note and no other mark,** and only a worm that's pale on that touch
  takes one. Writing a note changes no mark. Verdicts, arrows and winning are worked out without the
  marks. (work.stet)
- **Undo and Redo can tell when a step changes one mark and nothing else,** and which touch that
  mark is on. That they then turn there is only tested. (work.stet)

### What the picture is told to show

- **Signs and plumes are true.** Each sign has how many ducked on its rock and how many live there.
  Whatever the notes say, a plume is as it truly was, or else pale. None is pale on a watched touch
  or a solved reef. (scene.stet)
- **In a replay, each plume goes in on its beat** of the wave. That it's the wave which the notes
  give, and the signs during it, are only tested. (scene.stet)
- **Only a pale worm shows a mark,** so none does on a solved reef or in a replay. Marks change no
  arrow, no count, and not which worms are pale. (scene.stet)
- **Each sign has a cell to itself,** with no worm in it. (reef.stet)

### The arrow keys

- **The arrows lead from every worm to every other,** wherever the worms are, so long as no two
  share a cell. That no reef's worms do, and that each key is tied to its direction, are only
  tested. (steering.stet)
- **An arrow picks a worm that lies its way,** whenever there is one. It passes over none within 45°
  of its direction that's both less far ahead and no further aside. (steering.stet)

### Keeping work

- **Start over does nothing until a question has been answered with a yes,** whichever button or key
  leads to it. That it clears the reef which the question named is only tested. (app.stet)
- **Writing a note changes no other, and no given.** Which note a button writes, and putting it into
  the player's work, are only tested. (puzzle.stet)
- **Saving one reef's notes and marks changes no other's,** and no two reefs have the same address.
  (progress.stet, reef.stet)
- **Loading keeps the givens, the player's notes and the marks on pale worms,** and drops any other
  mark. Notes for the wrong number of worms are dropped too. Finding a reef's own notes and marks
  among those that were saved is only tested. (puzzle.stet, mark.stet)
- **The picker lists every reef that has notes or marks, or was solved,** once each and in order.
  How many others it offers is only tested. (progress.stet)

### Where the proofs stop

- **The rest of the page is only tested.** That's the painting, every sentence, the buttons and
  keys, Undo and Redo, and the browser's storage. So it isn't proved that one Undo takes back one
  press of Note limits, or that a reload brings your work back.
- **Which worms a count leaves pale is only tested.** It's proved that a worm which is shown as
  ducked or out truly was, but not that a worm is pale only when it has to be. The rules above for
  marks, clashes and limits take the pale worms as they find them.
- **The claims share some short definitions with the code,** so a slip in one could change both:
  `Note.allows`, `Note.is_exact`, `calmest`, `jumpiest`, `ducked_in`, `Touch.known_ducked`,
  `Touch.is_complete`, `Touch.leaves_in_doubt`, `can_mark`, `worms_in`, `worms_out`,
  `Puzzle.is_given`, `bearing_of` and `ReefId.slug`.

## What's only tested

- **An address always opens the same reef.** site/src/golden/reefs.txt has fingerprints of every
  reef's rocks, worms, givens, touches and answer. `stet test` checks the first 99 reefs of each
  level, and that a browser sets the last of each as the tests do.
- **All 39,996 reefs** can be set, match their fingerprints, have each sign on or beside its rock,
  and have no worm that the arrow keys miss. `slow/every_reef.sh` checks that in a few minutes, and
  isn't part of `stet test`. Run it after any change to the setter, the solver or how a colony
  grows, or to Stet's version. If a fingerprint changes, so have the reefs that saved notes and
  shared links refer to.
- No touch can be dropped without the step-by-step solver getting stuck. Small reefs are also
  checked by trying every answer.
- **What's written on the canvas.** Page tests read every sign, ruler number, name, "↔" distance and
  note on a few reefs, with its cell, on its way to the canvas (stage.tests). Pixels show that each
  kind of writing arrives and can be seen, but no test recognizes a digit from its pixels.
- **What's drawn on it.** Page tests find an arrow's head and a replay's spark in the pixels, and
  check the colors of rocks, plumes, marks, givens, conflicts, clashes and a hint's chain.
- On 20 Trench reefs, fewer than 1 in 500 of the arrows that notes could give has its head on
  another worm or a name.
- Clashes are compared with a slow model on 30 reefs, which also checks who counts as in or out.
- Limits are compared with a slow model on 40 reefs, which takes who ducked from the plumes.
- The picture comes back whole after the browser wipes its canvases (test/lost_canvas.py).
- The game fits the screen at over 100 sizes, with the fullest captions, the most touches and the
  longest name (screens.tests). That's in one font, and a wider one could need more room.
- In Chromium's light and dark high-contrast themes, the writing on eight screens has a contrast of
  at least 4.5 to 1, what's chosen stands out, and the reef's picture is the same as without a theme
  (test/high_contrast.py).
- The lists and the sentences. That the page's notes keep the givens, and that they and the marks
  are the ones that were saved, is checked after every event in a page test.
- Replays, Undo, saving, two tabs at once, addresses, the keyboard, reduced motion and a phone's
  layout, upright and sideways. Progress that was saved before there were marks opens whole.

The sound is played in tests, but nothing checks how it sounds, or that turning it off silences it.

## The code

It's all in site/src.

| Files | What they have |
|-|-|
| grid, alarm, touch, note, entry, verdict, loose_ends, arrows, limits | The rules |
| mark, clash, work | Marks, and the notes and marks together |
| solver, hint, supposition, puzzle | Reasoning, and the type that has one answer |
| level, rocks, colony, setter, reef | Growing a colony and setting its puzzle |
| scene, layout, arc, motion, names, words, hint_words | What to show, as plain values |
| lemmas/ | The longer proofs |
| paint/ | The canvas |
| game, progress, replay, commands, steering, sound | The state, and what changes it |
| app, stage, caption, pad, touch_list, toolbar, picker, help | The views |

Each worm has a real button over it, for the keyboard and for screen readers.

The page uses Stet's look, icons, dialog, tooltips, shortcuts, storage and extra/undo. It leaves
these parts out:

- **tabs,** since the touches are cards of evidence that are read together, and a finished reef has
  none of them selected.
- **menus,** since the reefs are chosen from a grid, which suits a dialog.
- **toasts,** since a hint or a verdict has to stay for as long as it's true.
- **extra/zoomable,** since a deduction needs the whole reef in view, and the arrow keys move between
  worms.
