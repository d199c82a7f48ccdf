// The page as a whole.
import test_tabs
import ./pixels { is_plume_painted }
import ./player { open_game, turn_to, worm }

with test_tabs

test "leaving a large reef in the middle of a hint opens a small one cleanly" {
  tab = open_game("/?reef=trench-1")
  tab.click("Hint")
  tab.click("Trench 1")
  tab.click("Trench 4")
  turn_to(tab, "Otto")
  tab.click(worm("Pip"))
  tab.click("Trench 4")
  tab.click("Tide pool 1")
  expect tab.is_visible("Ada was touched, and 2 other worms ducked.")
  expect is_plume_painted(tab, "Bo")
}

test "random play never breaks the page" {
  set_time_limit(120s)
  for address in ["/", "/?reef=shelf-3"] {
    tab = open_game(address)
    tab.set_frame_rate(1)
    tab.run_random_steps(60)
    tab.close()
  }
}
