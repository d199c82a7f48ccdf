// A reef that's ready to play.
import ./alarm { Reach, Worm }
import ./note { Note, calmest }
import ./solver
import ./touch { Touch }

// `givens` are the notes that the player starts with: a few exact ones, and the rest blank.
pub type Puzzle {
  pub readonly worms: List<Worm>,
  pub readonly touches: List<Touch>,
  pub readonly givens: List<Note>,
  pub readonly answer: List<Reach>,
}

// This is the only way to make a puzzle, and gives none unless reasoning alone solves it.
pub fn Puzzle.checked(worms: [Worm], touches: [Touch], givens: [Note]) -> Puzzle? {
  notes = solver.solve(worms, touches, givens)
  answer = calmest(notes)
  if not notes.all(note => note.is_exact()) { return none }
  if not touches.all(touch => touch.fits(worms, answer)) { return none }
  Puzzle { worms, touches, givens, answer }
}

pub fn Puzzle.is_given(self, worm: Int) -> Bool { @givens[worm].is_exact() }
