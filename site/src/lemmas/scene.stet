part of scene

// The worms that are drawn as ducked did duck, and a rock where others did has a count to spare.
proof fn shown_ducks_did_duck(puzzle: Puzzle, shown: Int, ducked: [Bool]) {
  require 0 <= shown < puzzle.touches.size

  spec worms = puzzle.worms
  spec touch = puzzle.touches[shown]
  spec truth = ducked_after(worms, puzzle.answer, touch.worm)
  claim is_among(touch.known_ducked(worms), truth)
  claim every worm in 0..worms.size {
    if is_among(ducked, truth) and truth[worm] and not ducked[worm] {
      count_on(worms, ducked, worms[worm].rock) < count_on(worms, truth, worms[worm].rock)
    }
  }

  // The answer fits the touch, so what the result shows is true of it.
  known_ducked_did_duck(worms, puzzle.answer, touch)
}
