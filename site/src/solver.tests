import ./alarm { Reach }
import ./helpers { SmallColony, every_filling, in_a_row }
import ./note { exactly }
import ./touch { count_touch, watch_touch }

const blank = Note {}

test "a worm that stays is calmer than its distance to any that ducked" {
  worms = in_a_row([(0, 0), (1, 0), (4, 0)])
  touch = watch_touch(worms, [1, 1, 1], 0)
  expect step_for(worms, [blank; 3], touch, 2)
    == Step { worm: 2, note: Note { most: 2 }, ruled_out: 3, conflict: :would_duck(2, 1) }
}

test "a worm that ducks has to hear someone who ducked before it" {
  worms = in_a_row([(0, 0), (3, 0), (4, 0)])
  touch = watch_touch(worms, [1, 3, 2], 0)

  // The last worm might have passed the alarm back, until it's known to be too calm for that.
  expect step_for(worms, [blank; 3], touch, 1) is none
  expect step_for(worms, [blank, blank, Note { most: 3 }], touch, 1)?.note == Note { least: 3 }
}

test "counts can tell which worms ducked, where only one choice gives that number" {
  worms = in_a_row([(0, 0), (2, 1), (4, 0), (5, 0)])
  reaches: List<Reach> = [2, 1, 1, 1]
  touches = [count_touch(worms, reaches, 1, 2)]
  expect solve(worms, touches, [blank; 4])
    == [Note { least: 2 }, blank, exactly(1), Note { most: 2 }]
}

test "solving never drops reaches that fit every touch" (colony: SmallColony) {
  worms = colony.worms()
  notes = solve(worms, colony.touches(), [blank; 4])
  for reaches in every_filling([blank; 4]) {
    if colony.touches().all(touch => touch.fits(worms, reaches)) {
      for worm, reach in reaches { expect notes[worm].allows(reach) }
    }
  }
}
