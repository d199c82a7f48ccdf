// Writing notes from the pad.
import test_tabs { css }
import ./player { about, notes_in, open_game, pressed_in, worm, write }

with test_tabs

test "a note goes on the selected worm alone" {
  tab = open_game()
  expect tab.is_disabled("3")
  write(tab, "Eli", "3")
  write(tab, "Cleo", "At most 3")
  tab.click("At least 2")
  expect about(tab, "Eli").contains("distance 3")
  expect about(tab, "Bo").contains("distance not known")
  expect about(tab, "Cleo").contains("distance 2 or 3")
  expect pressed_in(tab) == ["≤3", "≥2"]
  tab.click("Erase")
  expect about(tab, "Cleo").contains("distance not known")
}

test "a given can't be changed" {
  tab = open_game()
  tab.click(worm("Ada"))
  expect tab.is_disabled("1") and tab.is_disabled("Erase")
  expect about(tab, "Ada").contains("distance 3, given")
}

test "the pad says who is picked, and a click on an empty cell lets go" {
  tab = open_game()
  prompt = css(".pad p")
  tab.click(worm("Bo"))
  expect tab.texts(prompt) == ["Bo ducks for any worm within"]

  // The middle of this reef has no worm.
  tab.click(css("#seabed"))
  expect tab.texts(prompt) == ["Pick a worm to note its alarm distance"]
  tab.press("2")
  expect notes_in(tab) == ""
  tab.click(worm("Ada"))
  expect tab.texts(prompt) == ["Ada is given, as no touch could reveal it"]
}
