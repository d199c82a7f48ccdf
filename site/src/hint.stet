// Finds the player's next step, by the same reasoning that the setter checked the reef with.
import ./note { Note, all_allow, all_within }
import ./puzzle { Puzzle }
import ./solver { Step, is_settled, is_sound, is_stuck, step_for, true_note_is_settled }
import ./touch { Touch }

pub type Hint = mistake(worm: Int) | deduction(touch: Int, step: Step)

pub fn Hint.worm(self) -> Int {
  match self {
    :mistake(worm) => worm
    :deduction(_, step) => step.worm
  }
}

// What the worm's note becomes if the player takes the hint.
pub fn Hint.note(self) -> Note {
  match self {
    :mistake(_) => Note {}
    :deduction(_, step) => step.note
  }
}

// A mistake comes first, since nothing that's deduced from one can be trusted.
pub fn hint_for(puzzle: Puzzle, notes: [Note], shown_touch: Int) -> Hint? {
  require notes.size == puzzle.worms.size
  claim match result {
    some(:mistake(worm)) => not notes[worm].allows(puzzle.answer[worm])
    some(:deduction(touch, step)) =>
      is_progress(puzzle, notes, step) and follows(puzzle, notes, touch, step)
    none => if all_within(notes, puzzle.givens) { puzzle.is_solved_by(notes) }
  }

  claim (result is some(:mistake(_))) == not all_allow(notes, puzzle.answer)

  for worm, note in notes {
    if not note.allows(puzzle.answer[worm]) { return :mistake(worm) }
  }

  var easiest: Hint? = none, least_effort = 0
  for index, touch in puzzle.touches {
    invariant easiest is none
      or (easiest is some(:deduction(from, step))
        and is_progress(puzzle, notes, step)
        and follows(puzzle, notes, from, step))
    invariant if easiest is none { is_stuck(puzzle.worms, puzzle.touches[..index], notes) }

    for worm in 0..notes.size {
      invariant if easiest is none {
        is_stuck(puzzle.worms, puzzle.touches[..index], notes)
          and every earlier in 0..worm { is_settled(puzzle.worms, notes, touch, earlier) }
      }

      proof true_note_is_settled(puzzle.worms, notes, puzzle.answer, touch, worm)
      found = step_for(puzzle.worms, notes, touch, worm) else continue
      effort = effort_of(found, touch, is_shown: index == shown_touch)
      if easiest is none or effort < least_effort {
        easiest = :deduction(index, found)
        least_effort = effort
      }
    }
  }

  easiest
}

// The player could have worked the step out from their notes and that touch alone.
spec fn follows(puzzle: Puzzle, notes: [Note], touch: Int, step: Step) -> Bool {
  0 <= touch < puzzle.touches.size
    and is_sound(puzzle.worms, notes, puzzle.touches[touch], step.worm, step)
}

// The step narrows a note, and leaves the true reach in it.
spec fn is_progress(puzzle: Puzzle, notes: [Note], step: Step) -> Bool {
  0 <= step.worm < notes.size
    and step.note.is_narrower_than(notes[step.worm])
    and step.note.allows(puzzle.answer[step.worm])
}

// It's easiest to reason about a worm that stayed out, a short chain, and the touch that's on show.
fn effort_of(step: Step, touch: Touch, is_shown: Bool) -> Int {
  effort = match step.conflict {
    :would_duck(_, _) => 0
    :would_stay(_) => 2
    :too_many(_, _, _) => 1 + touch.total()
    :too_few(_, _, _) => 3 + touch.total()
  }

  if is_shown { effort } else { effort + 3 }
}
