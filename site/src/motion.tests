import ./reef { ReefId }
import ./scene { touch_scene }

test "a reef opens with every plume out, and then the touch makes some vanish" {
  puzzle = ReefId {}.build().puzzle
  shown = touch_scene(puzzle, puzzle.givens, none, 0)
  first = advance([], shown, 0.5)
  expect first.map(motion => motion.extent()) == [1.0, 1.0, 1.0, 1.0, 1.0]
  expect advance(first, shown, 1.0).map(motion => motion.extent()) == [0.0, 1.0, 1.0, 0.0, 0.0]
}
