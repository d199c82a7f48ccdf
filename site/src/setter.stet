// Sets a puzzle for a colony, by choosing what the player is told.
import ./colony { Colony, no_touch_can_reveal }
import ./note { Note, exactly }
import ./puzzle { Puzzle }
import ./solver
import ./touch { Touch, all_fit, count_touch, watch_touch }

// Up to `most_counted` of the puzzle's touches are given only as counts.
pub fn set_puzzle(colony: Colony, most_counted: Int) -> Puzzle {
  claim result.worms == colony.worms and result.answer == colony.reaches
  claim gives_just_the_hidden(result)

  hidden = colony.hidden_reaches()
  givens = List.filled_by(hidden.size, worm => if hidden[worm] {
    exactly(colony.reaches[worm])
  } else {
    Note {}
  })

  needed = without_spares(colony, givens, pick_touches(colony, givens, most_counted))
  touches = with_more_counted(colony, givens, needed, most_counted)
    .sorted_by(touch => (touch.is_counted(), touch.worm))

  // Watching every touch reveals each reach that isn't hidden, so the picks can't run out too soon.
  Puzzle.checked(colony.worms, touches, givens) else panic("the touches don't solve the reef")
}

// Each reach that no touch can reveal is given, and nothing is said of any other.
pub spec fn gives_just_the_hidden(puzzle: Puzzle) -> Bool {
  every worm, given in puzzle.givens {
    if no_touch_can_reveal(puzzle.worms, puzzle.answer, worm) {
      given.least == puzzle.answer[worm] and given.most == puzzle.answer[worm]
    } else {
      given.least == 1 and given.most == 4
    }
  }
}

// Keeps adding the touch that rules out the most, until none rules out anything.
fn pick_touches(colony: Colony, givens: [Note], most_counted: Int) -> List<Touch> {
  claim all_fit(result, colony.worms, colony.reaches)

  Colony { worms, reaches, rock_centers } = colony
  counted = List.filled_by(worms.size, worm => count_touch(worms, reaches, worm, rock_centers.size))
  watched = List.filled_by(worms.size, worm => watch_touch(worms, reaches, worm))
  var picked = List<Touch>(), notes: List<Note> = givens
  loop {
    may_count = picked.count(touch => touch.is_counted()) < most_counted
    best_counted = if may_count { most_telling(colony, notes, counted) } else { none }
    touch = if best_counted is some(best) {
      best
    } else {
      most_telling(colony, notes, watched) else return picked
    }

    // Watching a touch tells all that counting it did.
    picked.retain(earlier => earlier.worm != touch.worm)
    picked.push(touch)
    notes = solver.solve(worms, picked, notes)
  }
}

fn most_telling(colony: Colony, notes: [Note], touches: [Touch]) -> Touch? {
  claim if result is some(touch) { touches.has(touch) }

  var best: Touch? = none, fewest = open_choices(notes)
  for touch in touches {
    left = open_choices(solver.sweep(colony.worms, notes, touch))
    if left < fewest {
      best = touch
      fewest = left
    }
  }

  best
}

// How many reaches are still to be ruled out.
fn open_choices(notes: [Note]) -> Int { notes.sum(note => note.most - note.least) }

// Drops each touch that later picks made needless. Watched ones go first, to keep the counts.
fn without_spares(colony: Colony, givens: [Note], touches: [Touch]) -> List<Touch> {
  claim every touch in result { touches.has(touch) }

  var kept: List<Touch> = touches
  for spare in touches.sorted_by(touch => touch.is_counted()) {
    others = kept.filter(touch => touch != spare)
    if is_enough(colony, givens, others) { kept = others }
  }

  kept
}

// If dropping spares left room for more counts, blurs watched touches that can stand it.
fn with_more_counted(
  colony: Colony,
  givens: [Note],
  touches: [Touch],
  most_counted: Int,
) -> List<Touch> {
  proved require all_fit(touches, colony.worms, colony.reaches)
  claim all_fit(result, colony.worms, colony.reaches)

  var kept: List<Touch> = touches
  for index, touch in touches {
    if kept.count(it => it.is_counted()) >= most_counted { break }
    var blurred = kept
    blurred[index] = count_touch(colony.worms, colony.reaches, touch.worm, colony.rock_centers.size)
    if is_enough(colony, givens, blurred) { kept = blurred }
  }

  kept
}

fn is_enough(colony: Colony, givens: [Note], touches: [Touch]) -> Bool {
  open_choices(solver.solve(colony.worms, touches, givens)) == 0
}
