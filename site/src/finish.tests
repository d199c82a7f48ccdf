import test_tabs { BrowserTab, css, wait }
import ./player {
  about, caption_of, first_reefs_answer, open_game, start_over, touch_shown, verdicts_in, worm,
  write, write_all,
}

with test_tabs

const praise = "You know every worm here!"

fn solved_game() -> BrowserTab {
  tab = open_game()
  for (name, distance) in first_reefs_answer {
    expect not tab.is_visible(praise)
    write(tab, name, distance)
  }

  tab
}

test "the last right distance finishes the reef, and it stays finished" {
  tab = solved_game()
  expect tab.is_visible(praise) and tab.is_visible("3 of 3 solved")
  tab.reload()
  expect tab.is_visible(praise)
  tab.click("Next reef")
  expect tab.is_visible("Tide pool 2") and not tab.is_visible(praise)
  tab.click("Tide pool 2")
  expect tab.texts(css(".is-solved")) == ["1"]
}

test "going back to a finished reef finds it finished" {
  tab = solved_game()
  tab.click("Next reef")
  tab.back()
  expect tab.is_visible(praise) and tab.is_disabled("Hint")
  tab.press("h")
  expect tab.is_visible(praise)
}

test "a full reef with one wrong distance isn't finished" {
  tab = open_game()
  write_all(tab, [("Bo", "2"), ("Cleo", "2"), ("Dot", "2"), ("Eli", "4")])
  expect not tab.is_visible(praise) and not tab.is_visible("Next reef")
  expect verdicts_in(tab) == ["Solved", "Solved", "Conflict"]
}

test "on a finished reef any worm can be touched, and the plumes come back" {
  tab = solved_game()
  tab.click(worm("Dot"))
  wait(1800ms)
  expect tab.is_visible("Dot was touched, and 2 other worms ducked.")
  expect about(tab, "Ada").contains(", ducked") and about(tab, "Cleo").contains(", out")
  wait(3s)
  expect about(tab, "Ada").contains(", out")
  expect about(tab, "Dot").contains("distance 2")
}

test "Undo takes a finished reef back into play" {
  tab = solved_game()
  tab.click("Undo")
  expect not tab.is_visible(praise)
  expect tab.is_visible("Ada was touched, and 2 other worms ducked.")
  write(tab, "Eli", "4")
  expect tab.is_visible(praise)
}

test "going deeper opens the next level's first unsolved reef" {
  tab = solved_game()
  saved = tab.stored(:local, "tube-worms") else panic("nothing is saved")
  tab.store(:local, "tube-worms", saved.replace(`"solved":[`, `"solved":["lagoon-1",`))
  tab.click("Go deeper")
  expect tab.is_visible("Lagoon 2")
}

test "a reef that's started over is open again, and stays solved in the picker" {
  tab = solved_game()
  start_over(tab)
  for _ in 0..2 {
    expect touch_shown(tab) == "Ada" and verdicts_in(tab) == ["Open", "Open", "Open"]
    tab.click("Tide pool 1")
    expect tab.is_visible("Tide pool 1, solved")
    tab.reload()
  }
}

test "a win replays the widest touch, with no card chosen" {
  tab = open_game("/?reef=pool-4")
  expect touch_shown(tab) == "Ada"
  write_all(tab, [("Bo", "4"), ("Cleo", "1"), ("Dot", "2"), ("Eli", "4")])
  expect touch_shown(tab) == "" and caption_of(tab) == "Cleo was touched, and 3 other worms ducked."
  wait(5s)
  expect caption_of(tab) == "Touch any of them, and watch the alarm spread."
}

fn solve_by_hints(tab: BrowserTab, reef: Str) {
  tab.visit("/?reef={reef}")
  while tab.is_enabled("Hint") {
    tab.press("h")
    tab.click("Write it in")
  }
}

test "Next reef goes round to the first unsolved one, and nothing is deeper than the trench" {
  set_time_limit(120s)
  tab = solved_game()
  tab.set_frame_rate(1)
  solve_by_hints(tab, "pool-9999")
  expect tab.is_visible("Go deeper")
  tab.click("Next reef")
  expect tab.is_visible("Tide pool 2")
  solve_by_hints(tab, "trench-1")
  expect tab.is_visible("Next reef") and not tab.is_visible("Go deeper")
}
