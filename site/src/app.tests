// The page as a whole.
import test_tabs
import ./pixels { is_plume_painted }
import ./player { open_game, turn_to, verdicts_in, worm, write, write_all }
import ./reef { ReefId }

with test_tabs

test "README.md's example solves the first reef, and has its distances right" {
  worms = ReefId {}.build().puzzle.worms
  for (first, second, cells) in [(1, 2, 2), (2, 3, 3), (0, 3, 3), (3, 4, 2), (0, 4, 4)] {
    expect worms[first].cell.distance_to(worms[second].cell) == cells
  }

  tab = open_game("/?reef=pool-1")
  write_all(tab, [("Bo", "1"), ("Cleo", "2"), ("Dot", "2")])
  expect verdicts_in(tab) == ["Open", "Solved", "Solved"]
  write(tab, "Eli", "4")
  expect tab.is_visible("You know every worm here!")
}

test "leaving a large reef in the middle of a hint opens a small one cleanly" {
  tab = open_game("/?reef=trench-1")
  tab.click("Hint")
  tab.click("Trench 1")
  tab.click("Trench 4")
  turn_to(tab, "Otto")
  tab.click(worm("Pip"))
  tab.click("Trench 4")
  tab.click("Tide pool 1")
  expect tab.is_visible("Ada was touched, and 2 other worms ducked.")
  expect is_plume_painted(tab, "Bo")
}

test "random play never breaks the page" {
  set_time_limit(120s)
  for address in ["/", "/?reef=shelf-3"] {
    tab = open_game(address)
    tab.set_frame_rate(1)
    tab.run_random_steps(60)
    tab.close()
  }
}
