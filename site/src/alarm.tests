import ./helpers { in_a_row }

test "an alarm can travel one way only" {
  worms = in_a_row([(0, 0), (3, 0)])
  expect wave_from(worms, [2, 3], 0) == [some(0), some(1)]
  expect wave_from(worms, [2, 3], 1) == [none, some(0)]
}

test "a wave runs down the whole chain, and stops at a gap that's too wide" {
  worms = in_a_row([(0, 0), (1, 0), (5, 0), (7, 0), (12, 0)])
  expect wave_from(worms, [1, 1, 4, 2, 4], 0) == [some(0), some(1), some(2), some(3), none]
}

test "a wave can pass a calm worm, and come back for it" {
  worms = in_a_row([(0, 0), (3, 0), (4, 0)])
  expect wave_from(worms, [1, 1, 4], 0) == [some(0), some(2), some(1)]
}

type Spot = Int where 0 <= it <= 9

test "a wave agrees with a plain model" (colony: List<(Spot, Spot, Reach)>) {
  worms = colony.map(((q, r, _)) => Worm { cell: Cell { q, r }, rock: 0 })
  reaches = colony.map(entry => entry.2)
  if worms.is_empty() { return }

  var hidden = Set.of([0])
  for _ in worms {
    for i, worm in worms {
      for j, other in worms {
        if hidden.has(j) and worm.cell.distance_to(other.cell) <= reaches[i] { hidden.add(i) }
      }
    }
  }

  expect ducked_in(wave_from(worms, reaches, 0)) == List.filled_by(worms.size, i => hidden.has(i))
}
