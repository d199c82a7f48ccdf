import ./helpers { in_a_row }

const worms = in_a_row([(0, 0), (2, 0), (5, 1), (6, 1), (10, 1)])
const reaches: List<Reach> = [1, 2, 3, 1, 3]

test "a watched touch lists the whole chain" {
  touch = watch_touch(worms, reaches, 0)
  expect touch.sighting == :seen([true, true, true, true, false])
  expect touch.total() == 4
}

test "a counted touch includes the worm that was touched" {
  expect count_touch(worms, reaches, 1, 2).sighting == :counted([1, 2])
  expect count_touch(worms, reaches, 4, 2).sighting == :counted([0, 1])
  expect count_touch(worms, reaches, 1, 2).total() == 3
}

test "counts fit any reaches that give the same numbers" {
  line = in_a_row([(0, 0), (2, 0), (4, 0)])
  counted = count_touch(line, [2, 1, 1], 1, 1)
  expect counted.fits(line, [2, 1, 1]) and counted.fits(line, [1, 1, 2])
  expect not counted.fits(line, [2, 1, 2]) and not counted.fits(line, [1, 1, 1])
  expect not watch_touch(line, [2, 1, 1], 1).fits(line, [1, 1, 2])
}

test "counts show who ducked only where they empty a rock" {
  expect count_touch(worms, reaches, 0, 2).known_ducked(worms) == [true, true, false, false, false]
  expect count_touch(worms, reaches, 1, 2).known_ducked(worms) == [false, true, false, false, false]
}

test "a worm is pale if its rock has a count to spare, and never on a watched touch" {
  expect count_touch(worms, reaches, 1, 2).plumes(worms) == [:out, :ducked, :pale, :pale, :pale]
  expect count_touch(worms, reaches, 4, 2).plumes(worms) == [:out, :out, :out, :out, :ducked]
  expect watch_touch(worms, reaches, 1).plumes(worms) == [:out, :ducked, :ducked, :ducked, :out]
}
