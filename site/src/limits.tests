import random
import ./helpers { SmallColony, every_filling, in_a_row }
import ./level { Level }
import ./note { exactly }
import ./reef { ReefId }
import ./scene { touch_scene }

test "a note keeps its least distance, and is left if it's narrow enough or would be empty" {
  touch = Touch { worm: 0, sighting: :seen([true, false]) }
  for (distance, before, after) in [
    (5, Note {}, Note {}),
    (4, Note {}, Note { most: 3 }),
    (2, Note {}, exactly(1)),
    (4, Note { least: 2 }, Note { least: 2, most: 3 }),
    (4, Note { least: 3 }, exactly(3)),
    (4, Note { most: 2 }, Note { most: 2 }),
    (3, Note { least: 3 }, Note { least: 3 }),
    (3, exactly(4), exactly(4)),
    (1, Note {}, Note {}),
  ] {
    worms = in_a_row([(0, 0), (distance, 0)])
    expect within_limits(worms, [Note {}, before], touch) == [Note {}, after]
  }
}

// The second worm's note makes it sure to duck, and it's two cells from the last.
test "a worm in doubt neither sets a limit nor gets one, whatever its note says" {
  worms = in_a_row([(0, 0), (2, 1), (-3, 1), (4, 2)])
  notes: List<Note> = [Note {}, Note { least: 2 }, Note {}, Note {}]
  touch = Touch { worm: 0, sighting: :counted([1, 1, 0]) }
  expect within_limits(worms, notes, touch) == notes[..3] + [Note { most: 3 }]
}

test "limits rule out no way of finishing the notes that gives the touch" (colony: SmallColony) {
  (worms, notes) = (colony.worms(), colony.notes())
  for touch in colony.touches() {
    limited = within_limits(worms, notes, touch)
    expect within_limits(worms, limited, touch) == limited
    expect every_filling(limited).filter(it => touch.fits(worms, it))
      == every_filling(notes).filter(it => touch.fits(worms, it))
  }
}

test "on real reefs, the limits are those that a player would measure in the picture" {
  set_time_limit(120s)
  number = each(1..=10)
  puzzle = ReefId { level: each(Level.all), number }.build().puzzle
  var rng = random.new(number)
  for index, touch in puzzle.touches {
    looks = touch_scene(puzzle, puzzle.givens, none, index).worms
    for _ in 0..10 {
      notes = looks.map(_ => Note { least: rng.between(1, 2), most: rng.between(2, 4) })
      for worm, note in within_limits(puzzle.worms, notes, touch) {
        allowed = [1, 2, 3, 4].filter(reach => notes[worm].least <= reach <= notes[worm].most)
        left = allowed.filter(
          reach => looks.all(
            other => other.plume != :ducked or reach < other.cell.distance_to(looks[worm].cell)
          )
        )
        expect [1, 2, 3, 4].filter(reach => note.least <= reach <= note.most)
          == if looks[worm].plume == :out and not left.is_empty() { left } else { allowed }
      }
    }
  }
}
