// Finds the player's next step, by the same reasoning that the setter checked the reef with.
import ./note { Note }
import ./puzzle { Puzzle }
import ./solver { Step, step_for }
import ./touch { Touch }

pub type Hint = mistake(worm: Int) | deduction(touch: Int, step: Step)

pub fn Hint.worm(self) -> Int {
  match self {
    :mistake(worm) => worm
    :deduction(_, step) => step.worm
  }
}

// What the worm's note becomes if the player takes the hint.
pub fn Hint.note(self) -> Note {
  match self {
    :mistake(_) => Note {}
    :deduction(_, step) => step.note
  }
}

// A mistake comes first, since nothing that's deduced from one can be trusted.
pub fn hint_for(puzzle: Puzzle, notes: [Note], shown_touch: Int) -> Hint? {
  require notes.size == puzzle.worms.size
  claim match result {
    some(:mistake(worm)) => not notes[worm].allows(puzzle.answer[worm])
    some(:deduction(_, step)) => is_progress(puzzle, notes, step)
    none => true
  }

  for worm, note in notes {
    if not note.allows(puzzle.answer[worm]) { return :mistake(worm) }
  }

  var easiest: Hint? = none, least_effort = Int.max_value()
  for index, touch in puzzle.touches {
    invariant easiest is none
      or (easiest is some(:deduction(_, step)) and is_progress(puzzle, notes, step))

    for worm in 0..notes.size {
      found = step_for(puzzle.worms, notes, touch, worm) else continue
      effort = effort_of(found, touch, is_shown: index == shown_touch)
      if effort < least_effort {
        easiest = :deduction(index, found)
        least_effort = effort
      }
    }
  }

  easiest
}

// The step narrows a note, and leaves the true reach in it.
spec fn is_progress(puzzle: Puzzle, notes: [Note], step: Step) -> Bool {
  0 <= step.worm < notes.size
    and step.note.is_narrower_than(notes[step.worm])
    and step.note.allows(puzzle.answer[step.worm])
}

// It's easiest to reason about a worm that stayed out, a short chain, and the touch that's on show.
fn effort_of(step: Step, touch: Touch, is_shown: Bool) -> Int {
  effort = match step.conflict {
    :would_duck(_) => 0
    :would_stay(_) => 2
    :too_many(_, _, _) => 1 + touch.total()
    :too_few(_, _, _) => 3 + touch.total()
  }

  if is_shown { effort } else { effort + 3 }
}
