import ./level { Level }
import ./note { exactly }
import ./reef { ReefId }

test "a plume is drawn out or ducked only if it truly was, and a solved touch leaves none unknown" {
  for level in Level.all {
    for number in 1..=4 {
      puzzle = ReefId { level, number }.build().puzzle
      finished = puzzle.answer.map(reach => exactly(reach))
      for touch in puzzle.touches {
        truth: List<Plume> = ducked_after(puzzle.worms, puzzle.answer, touch.worm)
          .map(has_ducked => if has_ducked { :ducked } else { :out })
        expect touch_scene(puzzle, finished, none, touch).worms.map(worm => worm.plume) == truth
        for index, worm in touch_scene(puzzle, puzzle.givens, none, touch).worms {
          expect worm.plume == truth[index] or (worm.plume == :unknown and touch.is_counted())
        }
      }
    }
  }
}
