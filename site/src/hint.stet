// Finds the player's next step, by the same reasoning that the setter checked the reef with.
import ./mark { Mark, all_true, are_for }
import ./note { Note, all_allow, all_within }
import ./puzzle { Puzzle }
import ./solver { Step, is_settled, is_sound, is_stuck, step_for, true_note_is_settled }
import ./touch { Touch, ducked_after }
import ./work { Work }

pub type Hint =
  | mistake(worm: Int)
  | wrong_mark(touch: Int, worm: Int)
  | deduction(touch: Int, step: Step)

pub fn Hint.worm(self) -> Int {
  match self {
    :mistake(worm) | :wrong_mark(_, worm) => worm
    :deduction(_, step) => step.worm
  }
}

// What the work becomes if the player takes the hint.
pub fn Hint.taken_on(self, puzzle: Puzzle, work: Work) -> Work {
  match self {
    :mistake(worm) => work.with_note(puzzle, worm, Note {})
    :wrong_mark(touch, worm) => work.with_mark(puzzle, touch, worm, none)
    :deduction(_, step) => work.with_note(puzzle, step.worm, step.note)
  }
}

// A wrong mark comes after a wrong note, and before a deduction. The marks change nothing else.
pub fn next_hint(puzzle: Puzzle, work: Work, shown_touch: Int) -> Hint? {
  require work.notes.size == puzzle.worms.size

  spec from_notes = hint_from_notes(puzzle, work.notes, shown_touch)
  spec are_all_true = every touch, marks in work.marks { all_true(marks, truth_of(puzzle, touch)) }
  claim if are_for(puzzle, work.marks) {
    match result {
      some(:wrong_mark(touch, worm)) => from_notes is some(:deduction(_, _))
        and work.marks[touch][worm]
          == some(if truth_of(puzzle, touch)[worm] { Mark.stayed } else { Mark.ducked })
      else => result == from_notes and (are_all_true or from_notes is not some(:deduction(_, _)))
    }
  }

  claim if puzzle.is_solved_by(work.notes) { result is none }

  found = try hint_from_notes(puzzle, work.notes, shown_touch)
  if found is :mistake(_) { return found }
  for touch, marks in work.marks {
    ducked = ducked_after(puzzle.worms, puzzle.answer, puzzle.touches[touch].worm)
    for worm, mark in marks {
      if mark is some(made) and (made == :ducked) != ducked[worm] {
        return :wrong_mark(touch, worm)
      }
    }
  }

  found
}

spec fn truth_of(puzzle: Puzzle, touch: Int) -> List<Bool> {
  ducked_after(puzzle.worms, puzzle.answer, puzzle.touches[touch].worm)
}

// The hint that the notes alone call for. A mistake comes first, since nothing that's deduced from
// one can be trusted.
pub fn hint_from_notes(puzzle: Puzzle, notes: [Note], shown_touch: Int) -> Hint? {
  require notes.size == puzzle.worms.size
  claim match result {
    some(:mistake(worm)) => not notes[worm].allows(puzzle.answer[worm])
    some(:wrong_mark(_, _)) => false
    some(:deduction(touch, step)) =>
      is_progress(puzzle, notes, step) and follows(puzzle, notes, touch, step)
    none => if all_within(notes, puzzle.givens) { puzzle.is_solved_by(notes) }
  }

  claim (result is some(:mistake(_))) == not all_allow(notes, puzzle.answer)

  for worm, note in notes {
    if not note.allows(puzzle.answer[worm]) { return :mistake(worm) }
  }

  var easiest: Hint? = none, least_effort = 0
  for index, touch in puzzle.touches {
    invariant easiest is none
      or (easiest is some(:deduction(from, step))
        and is_progress(puzzle, notes, step)
        and follows(puzzle, notes, from, step))
    invariant if easiest is none { is_stuck(puzzle.worms, puzzle.touches[..index], notes) }

    for worm in 0..notes.size {
      invariant if easiest is none {
        is_stuck(puzzle.worms, puzzle.touches[..index], notes)
          and every earlier in 0..worm { is_settled(puzzle.worms, notes, touch, earlier) }
      }

      proof true_note_is_settled(puzzle.worms, notes, puzzle.answer, touch, worm)
      found = step_for(puzzle.worms, notes, touch, worm) else continue
      effort = effort_of(found, touch, is_shown: index == shown_touch)
      if easiest is none or effort < least_effort {
        easiest = :deduction(index, found)
        least_effort = effort
      }
    }
  }

  easiest
}

// The player could have worked the step out from their notes and that touch alone.
spec fn follows(puzzle: Puzzle, notes: [Note], touch: Int, step: Step) -> Bool {
  0 <= touch < puzzle.touches.size
    and is_sound(puzzle.worms, notes, puzzle.touches[touch], step.worm, step)
}

// The step narrows a note, and leaves the true reach in it.
spec fn is_progress(puzzle: Puzzle, notes: [Note], step: Step) -> Bool {
  0 <= step.worm < notes.size
    and step.note.is_narrower_than(notes[step.worm])
    and step.note.allows(puzzle.answer[step.worm])
}

// It's easiest to reason about a worm that stayed out, a short chain, and the touch that's on show.
fn effort_of(step: Step, touch: Touch, is_shown: Bool) -> Int {
  effort = match step.conflict {
    :would_duck(_, _) => 0
    :would_stay(_) => 2
    :too_many(_, _, _) => 1 + touch.total()
    :too_few(_, _, _) => 3 + touch.total()
  }

  if is_shown { effort } else { effort + 3 }
}
