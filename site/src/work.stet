// All that the player has written on one reef. It's saved, and undone, as a whole.
import ./clash { clash_of }
import ./limits { within_limits }
import ./mark { Mark, Marks, are_for, can_mark, restored_marks }
import ./note { Note }
import ./puzzle { Puzzle }
import ./verdict { Conflict, judge }

pub data Work { notes: List<Note>, marks: Marks }

pub fn Work.fresh(puzzle: Puzzle) -> Work {
  Work { notes: puzzle.givens, marks: restored_marks(puzzle, []) }
}

pub fn Work.with_note(self, puzzle: Puzzle, worm: Int, note: Note) -> Work {
  claim result.marks == @marks

  Work { ..self, notes: puzzle.with_note(@notes, worm, note) }
}

pub fn Work.with_limits(self, puzzle: Puzzle, touch: Int) -> Work {
  Work { ..self, notes: within_limits(puzzle.worms, @notes, puzzle.touches[touch]) }
}

// Only a pale worm takes a mark, and a solved reef has none that are pale.
pub fn Work.with_mark(self, puzzle: Puzzle, touch: Int, worm: Int, mark: Mark?) -> Work {
  spec is_pale = can_mark(puzzle, touch, worm) and not puzzle.is_solved_by(@notes)

  // Verdicts, arrows and winning are worked out from the notes alone, so a mark changes none.
  claim result.notes == @notes
  claim if are_for(puzzle, @marks) { are_for(puzzle, result.marks) }
  claim every at, row in @marks {
    every other, before in row {
      result.marks[at][other]
        == if at == touch and other == worm and is_pale { mark } else { before }
    }
  }

  var written = self
  if can_mark(puzzle, touch, worm) and not puzzle.is_solved_by(@notes) {
    written.marks[touch][worm] = mark
  }

  written
}

// The worms that have another note in `later`.
pub fn Work.notes_changed_in(self, later: Work) -> List<Int> {
  List.filled_by(@notes.size, worm => worm).filter(worm => later.notes[worm] != @notes[worm])
}

// If `other` differs in one mark and nothing else, this is that mark's touch.
pub fn Work.touch_of_lone_mark_change(self, other: Work) -> Int? {
  if other.notes != @notes { return none }
  var found: Int? = none
  for touch, row in @marks {
    for worm, mark in row {
      if other.marks[touch][worm] == mark { continue }
      if found is not none { return none }
      found = touch
    }
  }

  found
}

// The clash to show for each touch. One that's in conflict shows only that, and a solved reef none.
pub fn Work.clashes(self, puzzle: Puzzle) -> List<Conflict?> {
  require @notes.size == puzzle.worms.size, @marks.size == puzzle.touches.size
  claim result.size == puzzle.touches.size
  claim every index, touch in puzzle.touches {
    is_hidden = puzzle.is_solved_by(@notes) or judge(puzzle.worms, @notes, touch) is :broken(_)
    result[index]
      == if is_hidden { none } else { clash_of(puzzle.worms, @notes, touch, @marks[index]) }
  }

  List.filled_by(puzzle.touches.size, index => {
    touch = puzzle.touches[index]
    clash = try clash_of(puzzle.worms, @notes, touch, @marks[index])
    if puzzle.is_solved_by(@notes) or judge(puzzle.worms, @notes, touch) is :broken(_) {
      none
    } else {
      clash
    }
  })
}
