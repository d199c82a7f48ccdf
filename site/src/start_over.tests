import test_tabs { BrowserTab }
import ./player { about, marks_in, open_game, turn_to, write }

with test_tabs

// Gus is noted as 1, and Hal is marked on Bo's touch.
fn do_some_work(tab: BrowserTab) {
  tab.press("l")
  turn_to(tab, "Bo")
  write(tab, "Hal", "Ducked")
}

fn expect_work_kept(tab: BrowserTab) {
  turn_to(tab, "Bo")
  expect about(tab, "Gus").contains("distance 1,") and marks_in(tab) == ["Hal ducked"]
}

test "a tap on Start over and a reload lose nothing" {
  tab = open_game("/?reef=lagoon-2")
  do_some_work(tab)
  tab.click("Start over")
  tab.reload()
  expect_work_kept(tab)
}
