// Writing notes from the pad.
import test_tabs
import ./player { about, open_game, pressed_in, worm, write }

with test_tabs

test "a note goes on the selected worm alone" {
  tab = open_game()
  expect tab.is_disabled("3")
  write(tab, "Eli", "3")
  write(tab, "Cleo", "At most 3")
  tab.click("At least 2")
  expect about(tab, "Eli").contains("distance 3")
  expect about(tab, "Bo").contains("distance not known")
  expect about(tab, "Cleo").contains("distance 2 or 3")
  expect pressed_in(tab) == ["≤3", "≥2"]
  tab.click("Erase")
  expect about(tab, "Cleo").contains("distance not known")
}

test "a given can't be changed" {
  tab = open_game()
  tab.click(worm("Ada"))
  expect tab.is_disabled("1") and tab.is_disabled("Erase")
  expect about(tab, "Ada").contains("distance 3, given")
}
