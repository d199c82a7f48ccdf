import ./colony { Colony }
import ./helpers { every_filling }
import ./solver

test "trying every answer finds just one that fits a small reef" {
  for level in [Level.pool, Level.lagoon] {
    for number in 1..=4 {
      puzzle = ReefId { level, number }.build().puzzle
      fitting = every_filling(puzzle.givens)
        .filter(reaches => puzzle.touches.all(touch => touch.fits(puzzle.worms, reaches)))
      expect fitting == [puzzle.answer]
    }
  }
}

test "the setter gives just the hidden reaches, and no touch that could be spared" {
  for level in Level.all {
    for number in [1, 2, 3, 4, 5, 6, 500, last_number] {
      puzzle = ReefId { level, number }.build().puzzle
      grown = Colony { worms: puzzle.worms, reaches: puzzle.answer, rock_centers: [] }
      expect puzzle.givens.map(note => note.is_exact()) == grown.hidden_reaches()
      expect puzzle.givens.all(note => note.is_exact() or note.is_blank())
      expect puzzle.touches.count(touch => touch.is_counted()) <= level.most_counted
      expect puzzle.touches.any(touch => touch.is_counted()) == (level != :pool)
      for spare in puzzle.touches {
        others = puzzle.touches.filter(touch => touch.worm != spare.worm)
        expect others.size == puzzle.touches.size - 1
        expect not solver.solve(puzzle.worms, others, puzzle.givens).all(note => note.is_exact())
      }
    }
  }
}

// Saved notes and shared links name a reef by its number alone.
test "a reef's number goes on giving the same puzzle" {
  expect ReefId {}.build().puzzle.answer == [3, 1, 2, 2, 4]
  expect ReefId { level: :trench, number: 2 }.build().puzzle.answer
    == [3, 1, 1, 1, 1, 1, 2, 4, 2, 2, 4, 2, 1, 2, 3, 4]
}

test "each rock's sign has an empty cell on that rock" {
  for level in Level.all {
    for number in 1..=8 {
      reef = ReefId { level, number }.build()
      for rock in 0..level.rocks {
        cell = reef.sign_cell(rock)
        expect reef.rock_at(cell) == some(rock)
          and not reef.puzzle.worms.any(worm => worm.cell == cell)
      }
    }
  }
}

// For slow/every_reef.sh.
fn sets_batch(level: Level, batch: Int) -> Bool {
  List
    .filled_by(99, index => ReefId { level, number: batch * 99 + index + 1 }.build().puzzle)
    .all(puzzle => not puzzle.touches.is_empty())
}
