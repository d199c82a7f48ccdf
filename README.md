# The Shyest Tube Worms

This is a logic puzzle that you play in a browser. Every worm on a reef has an alarm distance of 1
to 4 cells, and ducks whenever another worm ducks within that distance. You're shown what happened
when a few of the worms were touched, sometimes only as a count for each rock. From that you work
out every worm's distance, and you never have to guess.

There are four levels, of 5 to 16 worms, with 9,999 reefs each. An address such as `?reef=lagoon-3`
always opens the same reef, and your work is kept in the browser.

## Start the game

You need Stet, and Node 22.15 or later. Run this in the project's folder:

    stet run

Then open <http://127.0.0.1:8080/?reef=pool-1>.

## Solve a reef

Choose a touch's card to see its result. Pick a worm to measure from it, and then use the pad to
write its distance, or a bound such as ≤2. The first reef, Tide pool 1, looks like this:

    Ada   .     .     .     .     Bo
       .     .     .     .     .
    .     .     .     .     Cleo  .
       .     Dot   .     .     .
    Eli   .     .     .     .     .

Ada's distance is given as 3. Touching Ada made Dot and Eli duck too, touching Bo made Cleo duck,
and touching Cleo startled nobody.

1. Bo stayed out when Cleo was touched, though they're only 2 cells apart. Pick Bo and press 1.
2. Cleo ducked when Bo was touched, so Cleo hears that far. On Ada's touch, Cleo stayed out though
   Dot ducked 3 cells away. Pick Cleo and press 2.
3. Dot stayed out when Cleo was touched, so Dot can't hear 3 cells, and Ada is that far away. Dot
   must have heard Eli, who is 2 cells away. Pick Dot and press 2. Bo's and Cleo's cards now say
   "Solved".
4. So Eli ducked before Dot, and can only have heard Ada, who is 4 cells away. Pick Eli and press 4.
   The page says "You know every worm here!", and now you can touch any worm to watch its wave.

If you're stuck, Hint gives the next deduction with its reason. Press `?` for the help and the keys.

## The rules

[SPEC.md](SPEC.md) is the owner's brief, and these rules fill it in.

### Rules that must always hold

1. A watched touch is in conflict just when no way of finishing the notes gives its result.
2. A clash is never false. When one is shown, no way of finishing the notes gives both that touch's
   counts and its marks.
3. Marks give nothing away. Apart from Hint, what the page says of them follows from the touch, the
   notes and the marks alone.
4. Marks never change a note, a verdict, which arrows the notes give, or when a reef is won.
5. A press of Note limits only ever narrows notes, and a second press straight after changes
   nothing.
6. One Undo takes back all that one press of Note limits wrote.
7. Start over clears nothing until the player agrees, and then only the reef that it named.
8. On every reef, the arrow keys lead from each worm to every other.

### Reefs and touches

- Cells are hexagons, and a distance is the fewest steps between two. Rocks and sand don't affect
  it.
- A touch is either *watched*, which shows what every worm did, or *counted*, which shows how many
  ducked on each rock. The touched worm ducks too, and is part of its rock's count.
- A touch shows each worm as *ducked*, *out* or *pale*. A worm is pale if its rock's count doesn't
  say what it did.
- A distance is one that "no touch can reveal" if the worm could have another, and a touch of any
  worm would still end the same way. Those distances are given, and no others.
- The picker offers a level's first few reefs, more as they're solved, and any other that's been
  played.

### Notes, verdicts and replays

- An arrow shows that one worm would startle another under the notes. It's drawn once it's certain,
  so worms that are side by side have arrows from the start.
- A touch is solved when every way of finishing the notes gives its result. So a worm that stayed
  out needs a note too, if it was within four cells of one that ducked.
- A counted touch, unlike a watched one, can stay open though unfinished notes rule it out.
- A solved touch replays as a wave. Wrong notes can give the right counts, so a counted touch
  replays the notes' wave and says so. Then its plumes go pale again until the whole reef is solved.

### Note limits

- The pad's "Note limits", or L, works on the touch that's shown, and no worm need be picked. Each
  worm that's shown to have stayed out keeps just those distances in its note that are less than its
  distance from the nearest worm that's shown to have ducked. A note that would have none is left.
  The notes that it writes are like any others.
- A pale worm counts as neither ducked nor out, even if it's marked, and the notes aren't used to
  work out who ducked.
- When a press would change nothing, the button is off and L does nothing.
- The caption names the worms whose notes changed. The names go when the player writes, undoes or
  turns to another touch, when another tab writes on the reef, and on a reload. They stay through a
  replay, a hint about the same touch, and a win, where they last until the next touch.

### Marks and clashes

- A mark is the player's guess at what one pale worm did on one counted touch. Any pale worm, given
  or not, can be marked "Ducked" or "Stayed out", from the pad or by D and S. The same mark again
  rubs it out, and Erase leaves it alone.
- A reef with no counted touch has no buttons for marks.
- A replay or a solved reef shows no marks. Making a mark ends a replay, and undoing a win shows the
  marks again.
- For a clash, a worm is *in* if it's shown or marked as ducked, and *out* if it's shown or marked
  as out. A touch that has marks **clashes** if the alarm, spreading from those that are in by each
  note's least distance, reaches one that's out or exceeds a rock's count. It also clashes if the
  alarm, spreading from the touched worm by each note's greatest distance and never through one
  that's out, misses one that's in or falls short of a rock's count.
- A clash points to such a worm, or failing that to a rock. A replay hides it in the picture, and
  leaves it on the card and in the caption. A touch in conflict shows only its conflict.
- With marks and no clash, an open touch says how many are left to place on each rock.

### Hints

- Hint names a wrong note first, then a wrong mark on any touch, and then a deduction, which never
  rests on marks.
- A deduction about a count names the worms that would duck and draws the chain to them, or names
  those that the alarm couldn't reach.

### Saving, Undo and Start over

- Notes and marks are saved, shared between tabs, undone and cleared together.
- When Undo or Redo changes one mark and nothing else, it turns to that mark's touch without a
  replay. It brings that card into view, as N and P do when they turn to the next or previous touch.
- Start over asks first, and names the reef. Agreeing clears its notes and marks, with any that
  another tab wrote meanwhile, and one Undo brings them all back. Declining, Escape, Back or a
  reload changes nothing.
- A double tap, or Enter pressed twice, doesn't agree. While it's asking, no key writes on the reef.

### The screen and the keys

- The touches, the caption, the whole reef and the whole pad are in view together, from 320×553
  upright and from 540×360 sideways, and a cell is at least 20 pixels wide. On a desktop, a long
  list of touches scrolls by itself.
- On a short, wide screen the touches, the caption and the pad go beside the reef. On the smallest
  screens the title and a new player's reminder give way.
- A rock's sign stands on that rock, or beside it if its worms leave no room.
- An arrow stops short of its listener's name, and its head is painted over everything else.
- In a high-contrast theme the reef and its water keep their own colors. All else takes the theme's,
  and the chosen card, a pad button that's on and a solved reef in the picker take its highlight.
- An arrow key first picks a worm that's within 45° of its direction and has no third worm between
  them. Failing that, it picks the nearest that lies its way, where going aside counts double.

## What's proved

These hold for every colony and all notes, whenever the code returns an answer. All but the one on
Start over are about the rules' code, and not about the page that uses it. A number refers to the
[rules that must always hold](#rules-that-must-always-hold).

### The puzzle

- **A distance is the fewest steps** between two cells, and the same both ways. (grid.stet)
- **A result is the whole chain reaction.** The touched worm ducks first. Any other worm ducks one
  beat after the first worm within its own distance does, and never without that cause. (alarm.stet)
- **Distances fit a touch** just when their chain reaction has the worms that were seen, or the
  count that was given for each rock. (touch.stet)
- **A touch leaves nobody out.** It has a result for every worm, or a count for every rock that has
  worms, and its total is the number that ducked. (puzzle.stet)
- **Every puzzle has exactly one answer** that agrees with its givens and its touches, and it's the
  colony's own. This is checked each time a reef is set, by a solver that's proved never to rule out
  an answer. That every reef passes is only tested. (puzzle.stet, solver.stet, setter.stet)
- **The setter gives just the distances that no touch can reveal,** and says nothing of any other.
  (colony.stet, setter.stet)

### Notes and hints

- **A verdict is never wrong, and rule 1 holds.** A touch is called solved just when
  [its rule](#notes-verdicts-and-replays) says so. One that's called a conflict has no way of
  finishing the notes that gives its result, and none is open once every note is exact.
  (verdict.stet)
- **A conflict names a worm or a rock where the notes go wrong,** with the right numbers. When it
  says that too many would duck, it spreads the alarm from all that are shown to have ducked. A worm
  that it blames for startling another was seen to duck, and is near enough. One that it says the
  alarm can't reach did duck, and no way of finishing the notes makes it duck while keeping out all
  that stayed out. (verdict.stet)
- **A reef is won just when every touch is solved,** if the notes keep the givens. (puzzle.stet)
- **The notes give an arrow** from one worm to another just when the first is within the least
  distance that the second's note allows. That the picture has those arrows, the right way round, is
  only tested. (arrows.stet)
- **A hint's conclusion is right,** and hints come in [their order](#hints). A deduction narrows a
  note, keeps the true distance in it, and follows from the notes and the touch that it names,
  whatever the marks are. A solved reef has no hint. The reason that a hint gives, the chain that it
  draws, and what taking it writes are only tested. (hint.stet)
- **Nobody has to guess.** There's a hint for any notes that keep the givens, until the reef is
  solved. (hint.stet, puzzle.stet)
- **Note limits writes what [its rule](#note-limits) says, and rule 5 holds.** Marks make no
  difference to it, and it changes no mark and no given. (limits.stet, work.stet)
- **Note limits never adds a mistake.** Every way of finishing the notes that gave the touch's
  result is still allowed, and right notes stay right. (limits.stet, work.stet)

### Marks and clashes

- **A clash is never false,** which is rule 2. (clash.stet)
- **A touch clashes just when [the rule](#marks-and-clashes) says so,** unless it's in conflict or
  the reef is solved. The clash points where the rule says, with the right numbers. How many are
  left to place is only tested. (clash.stet, alarm.stet, work.stet)
- **Making a mark changes no note and no other mark,** and only a worm that's pale on that touch
  takes one. Writing a note changes no mark. Verdicts, arrows and winning are worked out without the
  marks, which gives rule 4. (work.stet)
- **Undo and Redo can tell when a step changes one mark and nothing else,** and which touch that
  mark is on. That they then turn there is only tested. (work.stet)

### What the picture is told to show

- **Signs and plumes are true.** Each sign has how many ducked on its rock and how many live there.
  Whatever the notes say, a plume is as it truly was, or else pale. None is pale on a watched touch
  or a solved reef. (scene.stet)
- **In a replay, each plume goes in on its beat** of the wave. That it's the wave which the notes
  give, and the signs during it, are only tested. (scene.stet)
- **Only a pale worm shows a mark,** so none does on a solved reef or in a replay. Marks change no
  arrow, no count, and not which worms are pale. (scene.stet)
- **Each sign has a cell to itself,** with no worm in it. (reef.stet)

### The arrow keys

- **Rule 8 holds wherever the worms are,** so long as no two share a cell. That no reef's worms do,
  and that each key is tied to its direction, are only tested. (steering.stet)
- **An arrow key picks a worm that lies its way,** whenever there is one. It passes over none within
  45° of its direction that's both less far ahead and no further aside. (steering.stet)

### Keeping work

- **Start over does nothing until a question has been answered with a yes,** whichever button or key
  leads to it. The rest of rule 7, that it clears the reef which it named, is only tested.
  (app.stet)
- **Writing a note changes no other, and no given.** Which note a button writes, and putting it into
  the player's work, are only tested. (puzzle.stet)
- **Saving one reef's notes and marks changes no other's,** and no two reefs have the same address.
  (progress.stet, reef.stet)
- **Loading keeps the givens, the player's notes and the marks on pale worms,** and drops any other
  mark. Notes for the wrong number of worms are dropped too. Finding a reef's own notes and marks
  among those that were saved is only tested. (puzzle.stet, mark.stet)
- **The picker lists every reef that has notes or marks, or was solved,** once each and in order.
  How many others it offers is only tested. (progress.stet)

### Where the proofs stop

- **The rest of the page is only tested.** That's the painting, every sentence, the buttons and
  keys, Undo and Redo, and the browser's storage. So rule 6 isn't proved, and nor is it proved that
  a reload brings your work back. Rule 3 has no claim of its own, and rests on clash.stet never
  being given the answer.
- **Which worms a count leaves pale is only tested.** It's proved that a worm which is shown as
  ducked or out truly was, but not that a worm is pale only when it has to be. The proofs about
  marks, clashes and limits take the pale worms as they find them.
- **The claims share some short definitions with the code,** so a slip in one could change both.
  They are `Note.allows`, `Note.is_exact`, `calmest`, `jumpiest`, `ducked_in`, `Touch.known_ducked`,
  `Touch.is_complete`, `Touch.plumes`, `Puzzle.plumes_on`, `worms_in`, `worms_out`,
  `Puzzle.is_given`, `bearing_of` and `ReefId.slug`.

## What's only tested

- **An address always opens the same reef.** site/src/golden/reefs.txt has fingerprints of every
  reef's rocks, worms, givens, touches and answer. `stet test` checks the first 99 reefs of each
  level, and that a browser sets the last of each as the tests do.
- **All 39,996 reefs** can be set, match their fingerprints, have each sign on or beside its rock,
  and have no worm that the arrow keys miss. `slow/every_reef.sh` checks that.
- **No touch can be dropped** without the step-by-step solver getting stuck. Small reefs are also
  checked by trying every answer.
- **Clashes and limits agree with slow models.** The one for clashes runs on 30 reefs, and also
  checks who counts as in or out. The one for limits runs on 40, and takes who ducked from the
  plumes.
- **The writing on the canvas is right.** Page tests read every sign, ruler number, name, "↔"
  distance and note on a few reefs, with its cell, on its way to the canvas (stage.tests). Pixels
  show that each kind of writing arrives and can be seen, but no test recognizes a digit from its
  pixels.
- **The drawing is right.** Page tests find an arrow's head and a replay's spark in the pixels, and
  check the colors of rocks, plumes, marks, givens, conflicts, clashes and a hint's chain. On 20
  Trench reefs, fewer than 1 in 500 of the arrows that notes could give has its head on another worm
  or a name.
- **The picture comes back whole** after the browser wipes its canvases (test/lost_canvas.py).
- **The game fits the screen** at over 100 sizes, with the fullest captions, the most touches and
  the longest name (screens.tests). That's in one font, and a wider one could need more room.
- **High-contrast themes can be read.** In Chromium's light and dark ones, the writing on eight
  screens has a contrast of at least 4.5 to 1, what's chosen stands out, and the reef's picture is
  the same as without a theme (test/high_contrast.py).
- **A replay plays a tone for each beat,** and none when the sound is off (test/sound.py). Nothing
  checks how it sounds.
- **The page plays as it should.** Page tests cover the example above, the lists, the sentences,
  replays, Undo, saving, two tabs at once, addresses, the keyboard and reduced motion. They also
  open progress that was saved before there were marks. After every event they check that the notes
  keep the givens, and that the notes and marks are the ones that were saved.

## Known limits

- Stet's pages are experimental, and the game has only been tried in Chromium.
- A page from before there were marks drops them all if it saves.
- If the saved text is damaged, all progress opens blank, with no message. The old text is kept in
  the browser's storage as `tube-worms.unread`.
- When the alarm can't reach several worms, a conflict names the first, which may not be the one
  whose note is wrong.
- Some reefs repeat an earlier one's worms and answer, as Tide pool 635 does Tide pool 1's.
- The glove can cover the foot of a sign's count, and on a phone a name can clip a neighbor's
  distance.
- A hidden tab plays its replays aloud.
- The letter keys do nothing on a Russian keyboard, and a French one's digits need Shift.

## Work on the code

    stet run --watch       # serves the game, and reloads it after each change
    stet test --scripts    # needs Chromium for the page's tests, and Python for the scripts
    stet prove             # proves the claims
    stet release           # writes the site to site/dist

`slow/every_reef.sh` takes a few minutes, and isn't part of `stet test`. Run it after any change to
the setter, the solver or how a colony grows, or to Stet's version. If a fingerprint changes, so
have the reefs that saved notes and shared links refer to.

The code is all in site/src, and site/style.css has a table of the layouts.

| Files | What they have |
|-|-|
| grid, indexes, alarm, touch, note, entry, verdict, loose_ends, arrows, limits | The rules |
| mark, clash, work | Marks, and the notes and marks together |
| solver, hint, supposition, puzzle | Reasoning, and the type that has one answer |
| level, rocks, colony, setter, reef | Growing a colony and setting its puzzle |
| scene, layout, arc, motion, names, words, hint_words | What to show, as plain values |
| lemmas/ | The longer proofs |
| paint/ | The canvas |
| game, progress, replay, commands, steering, sound | The state, and what changes it |
| app, stage, caption, pad, touch_list, toolbar, picker, help | The views |
| player.tests, pixels.tests, helpers.tests | What the tests share |

Each worm has a real button over it, for the keyboard and for screen readers.

The page uses Stet's look, icons, dialog, tooltips, shortcuts, storage and extra/undo. It leaves
these parts out:

- It has no **tabs,** since the touches are cards of evidence that are read together, and a finished
  reef has none of them selected.
- It has no **menus,** since the reefs are chosen from a grid, which suits a dialog.
- It has no **toasts,** since a hint or a verdict has to stay for as long as it's true.
- It has no **extra/zoomable,** since a deduction needs the whole reef in view, and the arrow keys
  move between worms.
