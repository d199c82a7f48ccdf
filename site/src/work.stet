// All that the player has written on one reef. It's saved, and undone, as a whole.
import ./clash { clash_of }
import ./indexes { indexes_of }
import ./limits { within_limits }
import ./mark { Mark, Marks, are_for, restored_marks }
import ./note { Note, all_allow }
import ./puzzle { Puzzle }
import ./verdict { Conflict, judge }

pub data Work { notes: List<Note>, marks: Marks }

pub fn Work.fresh(puzzle: Puzzle) -> Work {
  Work { notes: puzzle.givens, marks: restored_marks(puzzle, []) }
}

pub fn Work.with_note(self, puzzle: Puzzle, worm: Int, note: Note) -> Work {
  claim result.marks == @marks

  Work { ..self, notes: puzzle.with_note(@notes, worm, note) }
}

pub fn Work.with_limits(self, puzzle: Puzzle, touch: Int) -> Work {
  claim result.marks == @marks
  claim result.notes == within_limits(puzzle.worms, @notes, puzzle.touches[touch])

  // It never puts a mistake in the notes, or changes an exact one such as a given.
  claim if all_allow(@notes, puzzle.answer) { all_allow(result.notes, puzzle.answer) }
  claim every worm, note in @notes {
    if note.is_exact() { result.notes[worm] == note }
  }

  Work { ..self, notes: within_limits(puzzle.worms, @notes, puzzle.touches[touch]) }
}

pub proof fn noting_limits_again_changes_nothing(work: Work, puzzle: Puzzle, touch: Int) {
  require work.notes.size == puzzle.worms.size, 0 <= touch < puzzle.touches.size

  spec once = work.with_limits(puzzle, touch)
  claim once.with_limits(puzzle, touch) == once
}

// Only a pale worm takes a mark, and a solved reef has none that are pale.
pub fn Work.can_mark(self, puzzle: Puzzle, touch: Int, worm: Int) -> Bool {
  puzzle.plumes_on(touch)[worm] == :pale and not puzzle.is_solved_by(@notes)
}

pub fn Work.with_mark(self, puzzle: Puzzle, touch: Int, worm: Int, mark: Mark?) -> Work {
  spec is_pale = puzzle.plumes_on(touch)[worm] == :pale and not puzzle.is_solved_by(@notes)

  // Verdicts, arrows and winning are worked out from the notes alone, so a mark changes none.
  claim result.notes == @notes
  claim if are_for(puzzle, @marks) { are_for(puzzle, result.marks) }
  claim every at, row in @marks {
    every other, before in row {
      result.marks[at][other]
        == if at == touch and other == worm and is_pale { mark } else { before }
    }
  }

  var written = self
  if @can_mark(puzzle, touch, worm) { written.marks[touch][worm] = mark }
  written
}

// The worms that have another note in `later`.
pub fn Work.notes_changed_in(self, later: Work) -> List<Int> {
  claim every worm: Int {
    result.has(worm) == (0 <= worm < @notes.size and later.notes[worm] != @notes[worm])
  }

  indexes_of(@notes).filter(worm => later.notes[worm] != @notes[worm])
}

// If `other` differs in one mark and nothing else, this is that mark's touch.
pub fn Work.touch_of_lone_mark_change(self, other: Work) -> Int? {
  require other.marks.size == @marks.size
  require every touch, row in @marks { other.marks[touch].size == row.size }
  claim every touch: Int {
    (result == some(touch))
      == (other.notes == @notes
        and 0 <= touch < @marks.size
        and changes_between(@marks[touch], other.marks[touch]) == 1
        and every at, row in @marks { at == touch or other.marks[at] == row })
  }

  if other.notes != @notes { return none }
  touches = indexes_of(@marks)
  [touch] = touches.filter(it => other.marks[it] != @marks[it]) else return none
  if changes_between(@marks[touch], other.marks[touch]) == 1 { touch } else { none }
}

fn changes_between(before: [Mark?], after: [Mark?]) -> Int {
  claim result == range_list(0, before.size).count(worm => after[worm] != before[worm])

  indexes_of(before).count(worm => after[worm] != before[worm])
}

// The clash to show for each touch. One that's in conflict shows only that, and a solved reef none.
pub fn Work.clashes(self, puzzle: Puzzle) -> List<Conflict?> {
  require @notes.size == puzzle.worms.size, @marks.size == puzzle.touches.size
  claim result.size == puzzle.touches.size
  claim every index, touch in puzzle.touches {
    is_hidden = puzzle.is_solved_by(@notes) or judge(puzzle.worms, @notes, touch) is :broken(_)
    result[index]
      == if is_hidden { none } else { clash_of(puzzle.worms, @notes, touch, @marks[index]) }
  }

  List.filled_by(puzzle.touches.size, index => {
    touch = puzzle.touches[index]
    clash = try clash_of(puzzle.worms, @notes, touch, @marks[index])
    if puzzle.is_solved_by(@notes) or judge(puzzle.worms, @notes, touch) is :broken(_) {
      none
    } else {
      clash
    }
  })
}
