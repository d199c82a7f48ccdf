// A reef that's ready to play.
import ./alarm { Reach, Worm }
import ./note { Note, all_allow, all_within, calmest, jumpiest }
import ./solver
import ./touch { Plume, Touch, all_fit, counts_add_up, ducked_after }
import ./verdict { Verdict, judge }

// `givens` are the notes that the player starts with: a few exact ones, and the rest blank.
pub type Puzzle {
  pub readonly worms: List<Worm>,
  pub readonly touches: List<Touch>,
  pub readonly givens: List<Note>,
  pub readonly answer: List<Reach>,
}
  claim @givens.size == @worms.size

  // Each touch is of one of the worms, and has a result for every worm or a count for every rock.
  claim every touch in @touches { 0 <= touch.worm < @worms.size }
  claim every touch in @touches {
    match touch.sighting {
      :seen(ducked) => ducked.size == @worms.size
      :counted(counts) => every worm in @worms { worm.rock < counts.size }
    }
  }

  // The answer agrees with the givens and with every touch, and nothing else does.
  claim all_allow(@givens, @answer) and all_fit(@touches, @worms, @answer)
  claim every reaches: List<Reach> {
    if all_allow(@givens, reaches) and all_fit(@touches, @worms, reaches) { reaches == @answer }
  }

  // Nobody has to guess: notes that go on from the givens have a next step until they're all exact.
  claim every notes: List<Note> {
    if all_within(notes, @givens) and solver.is_stuck(@worms, @touches, notes) {
      every note in notes { note.is_exact() }
    }
  }

// This is the only way to make a puzzle, and gives none unless reasoning alone solves it.
pub fn Puzzle.checked(worms: [Worm], touches: [Touch], givens: [Note]) -> Puzzle? {
  require givens.size == worms.size
  claim if result is some(puzzle) {
    puzzle.worms == worms and puzzle.touches == touches and puzzle.givens == givens
  }

  if not touches.all(touch => touch.is_complete(worms)) { return none }
  notes = solver.solve(worms, touches, givens)
  answer = calmest(notes)
  if not notes.all(note => note.is_exact()) { return none }
  if not touches.all(touch => touch.fits(worms, answer)) { return none }
  Puzzle { worms, touches, givens, answer }
}

pub fn Puzzle.is_given(self, worm: Int) -> Bool { @givens[worm].is_exact() }

pub fn Puzzle.plumes_on(self, touch: Int) -> List<Plume> {
  require 0 <= touch < @touches.size
  claim never panics

  @touches[touch].plumes(@worms)
}

// The notes after the player writes one. A given stays as it is.
pub fn Puzzle.with_note(self, notes: [Note], worm: Int, note: Note) -> List<Note> {
  claim result.size == notes.size
  claim every other in 0..notes.size {
    result[other] == if other == worm and not @is_given(worm) { note } else { notes[other] }
  }

  var written: List<Note> = notes
  if not @is_given(worm) { written[worm] = note }
  written
}

// Notes that were saved, made safe to play on. They may have been edited by hand.
pub fn Puzzle.restored(self, saved: [Note]) -> List<Note> {
  claim result.size == @worms.size
  claim every worm in 0..result.size {
    if @is_given(worm) { result[worm] == @givens[worm] }
  }

  // The player's own notes come back as they were, unless they're for some other number of worms.
  claim every worm in 0..result.size {
    if not @is_given(worm) {
      result[worm] == if saved.size == @worms.size { saved[worm] } else { @givens[worm] }
    }
  }

  if saved.size != @worms.size { return @givens }
  List.filled_by(saved.size, worm => if @is_given(worm) { @givens[worm] } else { saved[worm] })
}

pub fn Puzzle.verdicts_under(self, notes: [Note]) -> List<Verdict> {
  require notes.size == @worms.size
  claim never panics
  claim result.size == @touches.size
  claim every index, touch in @touches { result[index] == judge(@worms, notes, touch) }

  @touches.map(touch => judge(@worms, notes, touch))
}

pub fn Puzzle.is_solved_by(self, notes: [Note]) -> Bool {
  claim result
    == (notes.size == @answer.size
      and every worm, note in notes { note.least == @answer[worm] and note.most == @answer[worm] })

  calmest(notes) == @answer and jumpiest(notes) == @answer
}

// The list of touches and the end of the game can't disagree.
pub proof fn solving_every_touch_wins(puzzle: Puzzle, notes: [Note]) {
  require notes.size == puzzle.worms.size
  require every worm in 0..notes.size { notes[worm].is_within(puzzle.givens[worm]) }
  claim puzzle.is_solved_by(notes)
    == every touch in puzzle.touches { judge(puzzle.worms, notes, touch) == :solved }

  // If every touch is solved, both ends of the notes fit them all, so each is the one answer.
  prove all_allow(notes, calmest(notes)) and all_allow(puzzle.givens, calmest(notes))
  prove all_allow(notes, jumpiest(notes)) and all_allow(puzzle.givens, jumpiest(notes))
  prove every touch in puzzle.touches {
    if judge(puzzle.worms, notes, touch) == :solved {
      touch.fits(puzzle.worms, calmest(notes)) and touch.fits(puzzle.worms, jumpiest(notes))
    }
  }
}

// So the number of worms that a caption gives is the number that ducked.
pub proof fn totals_leave_nobody_out(puzzle: Puzzle, index: Int) {
  require 0 <= index < puzzle.touches.size

  spec touch = puzzle.touches[index]
  spec ducked = ducked_after(puzzle.worms, puzzle.answer, touch.worm)
  claim touch.total() == ducked.count(has_ducked => has_ducked)

  if touch.sighting is :counted(counts) { counts_add_up(puzzle.worms, ducked, counts) }
}
