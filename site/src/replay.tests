import test_tabs { BrowserTab, css, wait }
import ./player { about, card_of, open_game, turn_to, write, write_all }

with test_tabs

fn ducked(tab: BrowserTab) -> List<Text> {
  names: List<Text> = ["Ada", "Bo", "Cleo", "Dot", "Eli"]
  names.filter(name => about(tab, name).contains(", ducked"))
}

fn open_solved_touch() -> BrowserTab {
  tab = open_game()
  write(tab, "Cleo", "2")
  write(tab, "Dot", "At most 2")
  turn_to(tab, "Bo")
  expect ducked(tab).is_empty()
  tab
}

test "a touch replays a beat at a time as soon as it's solved" {
  tab = open_game()
  write(tab, "Cleo", "2")
  write(tab, "Dot", "2")
  expect ducked(tab) == ["Ada", "Dot", "Eli"] and not tab.is_visible("Replay")

  // Dot is nearer to Ada than Eli is, but only hears of the touch through Eli.
  write(tab, "Eli", "4")
  expect ducked(tab).is_empty()
  wait(1200ms)
  expect ducked(tab) == ["Ada"]
  wait(520ms)
  expect ducked(tab) == ["Ada", "Eli"]
  wait(520ms)
  expect ducked(tab) == ["Ada", "Dot", "Eli"]
  wait(3s)
  expect ducked(tab) == ["Ada", "Dot", "Eli"]
  tab.click("Replay")
  expect ducked(tab).is_empty()
}

test "a counted touch replays from its own worm, and then goes back to its counts" {
  tab = open_game("/?reef=lagoon-2")
  write_all(tab, [("Ada", "1"), ("Bo", "2"), ("Cleo", "2"), ("Dot", "4"), ("Eli", "3")])
  write(tab, "Hal", "At least 2")
  turn_to(tab, "Gus")
  wait(1200ms)
  expect ducked(tab).is_empty() and about(tab, "Gus").contains("touched, ducked")
  wait(1s)
  expect ducked(tab) == ["Eli"]
  wait(3s)
  expect about(tab, "Eli").contains("may have ducked")
}

// Bo's touch is counted, with one on Violet rock. That was Hal, but these notes make it Gus.
test "wrong notes that give the right counts don't show as what was seen" {
  tab = open_game("/?reef=lagoon-2")
  write_all(tab, [
    ("Ada", "1"), ("Cleo", "2"), ("Dot", "4"), ("Eli", "3"), ("Gus", "2"), ("Hal", "1"),
  ])
  turn_to(tab, "Bo")
  wait(6s)
  expect card_of(tab, "Bo") == "Solved"
  expect tab.has_text(css(".caption"), "The replay follows your notes.")
  expect about(tab, "Gus").contains("may have ducked")
  expect about(tab, "Hal").contains("may have ducked")
}

test "a replay gives way to another touch" {
  tab = open_solved_touch()
  turn_to(tab, "Ada")
  for _ in 0..4 {
    expect ducked(tab) == ["Ada", "Dot", "Eli"]
    wait(600ms)
  }
}

test "a replay stops if its notes are undone" {
  tab = open_solved_touch()
  tab.click("Undo")
  expect ducked(tab) == ["Bo", "Cleo"]
}

test "a replay doesn't follow the player to another reef" {
  tab = open_solved_touch()
  tab.click("Tide pool 1")
  tab.click("Shelf 1")
  before = about(tab, "Bo")
  wait(2s)
  expect about(tab, "Bo") == before
}

test "sound stays off once it's turned off" {
  tab = open_game()
  tab.click("Turn sound off")
  tab.reload()
  tab.click("Turn sound on")
  expect tab.is_visible("Turn sound off")
}
