import ./helpers { SmallColony, every_filling, in_a_row }
import ./note { exactly }
import ./reef { ReefId }
import ./touch { count_touch, watch_touch }

// A touch of the first worm startles the second, and not the third.
const worms = in_a_row([(0, 0), (2, 1), (5, 1)])
const watched = watch_touch(worms, [1, 2, 2], 0)
const counted = count_touch(worms, [1, 2, 2], 0, 2)

const blank = Note {}

test "a touch stays open while a gap in the notes could change its result" {
  expect judge(worms, [blank, blank, blank], watched) == :open
  expect judge(worms, [blank, exactly(2), blank], watched) == :open
  expect judge(worms, [blank, Note { least: 2 }, Note { most: 2 }], watched) == :solved
  expect judge(worms, [blank, Note { least: 2 }, Note { most: 2 }], counted) == :solved
}

test "a conflict names the worm or the rock" {
  expect judge(worms, [blank, blank, exactly(3)], watched) == :broken(:would_duck(2, 1))
  expect judge(worms, [blank, exactly(1), blank], watched) == :broken(:would_stay(1))
  expect judge(worms, [blank, exactly(2), exactly(3)], counted) == :broken(:too_many(1, 2, 1))
  expect judge(worms, [blank, exactly(1), exactly(4)], counted) == :broken(:too_few(1, 0, 1))
}

test "exact notes leave no touch open" {
  for reaches in every_filling([blank; 3]) {
    for touch in [watched, counted] {
      verdict = judge(worms, reaches.map(reach => exactly(reach)), touch)
      expect (verdict == :solved) == (reaches[1] >= 2 and reaches[2] <= 2)
      expect verdict != :open
    }
  }
}

test "a verdict agrees with trying every way to fill the notes" (colony: SmallColony) {
  notes = colony.notes()
  fillings = every_filling(notes)
  for touch in colony.touches() {
    fitting = fillings.count(reaches => touch.fits(colony.worms(), reaches))
    match judge(colony.worms(), notes, touch) {
      :solved => expect fitting == fillings.size
      :broken(_) => expect fitting == 0
      :open => {
        expect fillings.size > 1 and fitting < fillings.size
        expect fitting > 0 or touch.is_counted()
      }
    }
  }
}

test "with any one note on a small reef, a touch is in conflict just when no filling fits it" {
  puzzle = ReefId { number: each(1..=12) }.build().puzzle
  for worm in 0..puzzle.worms.size {
    for note in [exactly(1), exactly(2), Note { most: 3 }, Note { least: 3 }] {
      notes = puzzle.with_note(puzzle.givens, worm, note)
      fillings = every_filling(notes)
      for touch in puzzle.touches {
        expect (judge(puzzle.worms, notes, touch) is :broken(_))
          == not fillings.any(reaches => touch.fits(puzzle.worms, reaches))
      }
    }
  }
}

test "of several rocks that would lose too many, the one with the smallest count is named" {
  line = in_a_row([(0, 0), (2, 1), (3, 0)])
  touch = count_touch(line, [1, 1, 1], 0, 2)
  expect judge(line, [blank, exactly(2), blank], touch) == :broken(:too_many(1, 1, 0))
}
