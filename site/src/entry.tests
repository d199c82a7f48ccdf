import ./words { symbol_for }

fn after(entries: [Entry]) -> Text {
  var note = Note {}
  for entry in entries { note = entry.made_on(note) }
  symbol_for(note)
}

test "a number replaces a note, and the same number again erases it" {
  expect after([:at_least(2), :exact(1)]) == "1"
  expect after([:exact(3), :exact(3)]) == "?"
  expect after([:exact(3), :erase]) == "?"
}

test "two bounds close in on a number" {
  expect after([:at_least(2)]) == "≥2"
  expect after([:at_least(2), :at_most(3)]) == "2–3"
  expect after([:at_most(3), :at_least(3)]) == "3"
}

test "a bound comes off by itself, and pushes out a note that it contradicts" {
  expect after([:at_least(2), :at_most(3), :at_least(2)]) == "≤3"
  expect after([:at_least(2), :at_most(3), :at_most(3)]) == "≥2"
  expect after([:at_least(3), :at_most(2)]) == "≤2"
  expect after([:at_most(2), :at_least(3)]) == "≥3"
  expect after([:exact(2), :at_most(3)]) == "≤3"
}
