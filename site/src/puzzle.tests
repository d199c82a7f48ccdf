import ./helpers { in_a_row }
import ./note { exactly }
import ./touch { count_touch, watch_touch }

// A touch of the first worm startles the second, and a touch of the second startles nobody.
const worms = in_a_row([(0, 0), (2, 1), (5, 1)])
const reaches: List<Reach> = [1, 2, 2]
const givens: List<Note> = reaches.map(reach => exactly(reach))

test "a puzzle is refused unless its touches settle every distance that isn't given" {
  notes = [Note {}, exactly(2), exactly(2)]
  expect Puzzle.checked(worms, [watch_touch(worms, reaches, 0)], notes) is none
  expect Puzzle.checked(worms, [watch_touch(worms, reaches, 1)], notes)?.answer == some(reaches)
}

test "a puzzle is refused if its givens don't fit a touch" {
  expect Puzzle.checked(worms, [watch_touch(worms, [1, 1, 1], 0)], givens) is none
}

test "a puzzle is refused if a touch leaves out a rock or a worm, or touches nobody" {
  expect Puzzle.checked(worms, [count_touch(worms, reaches, 0, 2)], givens) is not none
  for touch in [
    count_touch(worms, reaches, 0, 1),
    count_touch(worms, reaches, 0, 0),
    count_touch(worms, reaches, 3, 2),
    watch_touch(worms, reaches, -1),
    Touch { worm: 0, sighting: :seen([true, true]) },
  ] {
    expect Puzzle.checked(worms, [touch], givens) is none
  }
}
