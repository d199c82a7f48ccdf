import test_tabs { BrowserTab, css }
import ./player { about, marks_in, open_game, saved_in, turn_to, worm, write }
import ./reef { ReefId }

with test_tabs

// Gus is noted as 1, and Hal is marked on Bo's touch.
fn do_some_work(tab: BrowserTab) {
  tab.press("l")
  turn_to(tab, "Bo")
  write(tab, "Hal", "Ducked")
}

fn expect_work_kept(tab: BrowserTab) {
  turn_to(tab, "Bo")
  expect about(tab, "Gus").contains("distance 1,") and marks_in(tab) == ["Hal ducked"]
}

test "a tap on Start over and a reload lose nothing" {
  tab = open_game("/?reef=lagoon-2")
  do_some_work(tab)
  tab.click("Start over")
  tab.reload()
  expect_work_kept(tab)
}

// How many notes and marks a reload would bring back on Lagoon 2, apart from the given.
fn amount_saved(tab: BrowserTab) -> Int {
  work = saved_in(tab).work_for(ReefId { level: :lagoon, number: 2 }.build())
  work.notes.count(note => not note.is_blank())
    - 1
    + work.marks.sum(row => row.count(mark => mark is not none))
}

fn expect_one_loss_at_most(tab: BrowserTab, key: Str) {
  before = amount_saved(tab)
  for _ in 0..2 { tab.press(key) }
  expect amount_saved(tab) >= before - 1
  if tab.is_visible(css("dialog")) { tab.press("escape") }
}

test "no control or key that's pressed twice by mistake loses more than one note or mark" {
  set_time_limit(120s)
  tab = open_game("/?reef=lagoon-2")
  tab.set_frame_rate(1)
  do_some_work(tab)
  write(tab, "Eli", "3")
  tab.reload()
  expect amount_saved(tab) == 3
  if each(false, true) {
    tab.focus("Lagoon 2")
    while not tab.is_focused("More about the rules") {
      expect_one_loss_at_most(tab, "enter")
      tab.press("tab")
    }
  } else {
    tab.click(worm("Gus"))
    for key in "1234abcdefghijklmnopqrstuvwxyz?".chars { expect_one_loss_at_most(tab, "{key}") }
    for key in ["backspace", "delete", "ctrl+z", "ctrl+shift+z", "escape"] {
      expect_one_loss_at_most(tab, key)
    }
  }
}
