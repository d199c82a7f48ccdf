import ./helpers { in_a_row }
import ./touch { watch_touch }

test "each of the ten notes has its own symbol and words" {
  var said = List<Text>()
  for least in 1..=4 {
    for most in least..=4 {
      note = Note { least, most }
      said.push("{symbol_for(note)} is {words_for(note)}")
    }
  }

  expect said == [
    "1 is 1", "≤2 is at most 2", "≤3 is at most 3", "? is not known", "2 is 2", "2–3 is 2 or 3",
    "≥2 is at least 2", "3 is 3", "≥3 is at least 3", "4 is 4",
  ]
}

test "a long list of worms that are yet to be explained counts those that it leaves out" {
  worms = in_a_row([(0, 0), (2, 0), (4, 0), (6, 0), (8, 0), (10, 0)])
  touch = watch_touch(worms, [2; 6], 0)
  expect describe_verdict(worms, [Note {}; 6], touch, :open)
    == "Your notes have yet to explain why Bo, Cleo and 3 more ducked."
}
