// The player's guesses at what the pale worms of a counted touch did.
import json { Json }
import ./puzzle { Puzzle }

pub table Mark | title: Str   | words: Str {
  ducked       | "Ducked"     | "ducked"
  stayed       | "Stayed out" | "stayed out"
}

pub Mark is Json

// For each of a puzzle's touches, each worm's mark.
pub type Marks = List<List<Mark?>>

// Making a mark again rubs it out.
pub fn Mark.made_on(self, before: Mark?) -> Mark? {
  if before == some(self) { none } else { self }
}

pub spec fn all_true(marks: [Mark?], ducked: [Bool]) -> Bool {
  marks.size == ducked.size and every worm, mark in marks {
    mark != some(if ducked[worm] { Mark.stayed } else { Mark.ducked })
  }
}

pub fn has_any(marks: [Mark?]) -> Bool { marks.any(mark => mark is not none) }

// There's a place for each worm on each touch.
pub spec fn are_for(puzzle: Puzzle, marks: [List<Mark?>]) -> Bool {
  marks.size == puzzle.touches.size and every row in marks { row.size == puzzle.worms.size }
}

// Marks that were saved, made safe to play on. They may have been edited by hand.
pub fn restored_marks(puzzle: Puzzle, saved: [List<Mark?>]) -> Marks {
  claim are_for(puzzle, result)
  claim every touch, row in result {
    every worm, mark in row {
      is_saved = touch < saved.size and worm < saved[touch].size
      is_pale = puzzle.plumes_on(touch)[worm] == :pale
      mark == if is_saved and is_pale { saved[touch][worm] } else { none }
    }
  }

  List.filled_by(puzzle.touches.size, touch => {
    plumes = puzzle.plumes_on(touch)
    List.filled_by(puzzle.worms.size, worm => {
      if plumes[worm] == :pale { try (try saved.get(touch)).get(worm) } else { none }
    })
  })
}
