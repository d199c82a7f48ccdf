import test_tabs { BrowserTab, css, open_blank_tab, role, wait }
import ./player { about, marks_in, open_game, saved_in, start_over, turn_to, worm, write }
import ./reef { ReefId }

with test_tabs

const question = "Start Lagoon 2 over?"

// Gus is noted as 1, and Hal is marked on Bo's touch.
fn do_some_work(tab: BrowserTab) {
  tab.press("l")
  turn_to(tab, "Bo")
  write(tab, "Hal", "Ducked")
}

fn expect_work_kept(tab: BrowserTab) {
  turn_to(tab, "Bo")
  expect about(tab, "Gus").contains("distance 1,") and marks_in(tab) == ["Hal ducked"]
}

test "a tap on Start over and a reload lose nothing" {
  tab = open_game("/?reef=lagoon-2")
  do_some_work(tab)
  tab.click("Start over")
  expect tab.is_visible(question)
  tab.reload()
  expect_work_kept(tab)
}

test "declining or Escape changes nothing" {
  tab = open_game("/?reef=lagoon-2")
  do_some_work(tab)
  tab.click("Hint")
  before = (tab.screen(), saved_in(tab))
  tab.hover("Start over")
  wait(2s)
  tab.click(role(:button, "Start over"))
  if each(false, true) { tab.press("escape") } else { tab.click("Keep it") }
  tab.hover(css(".caption h2"))
  wait(2s)
  expect (tab.screen(), saved_in(tab)) == before
  tab.click("Undo")
  expect marks_in(tab).is_empty() and about(tab, "Gus").contains("distance 1,")
}

test "agreeing clears that reef alone, and one Undo brings it all back" {
  tab = open_game()
  write(tab, "Bo", "1")
  for target in ["Tide pool 1", "Lagoon 2"] { tab.click(target) }
  do_some_work(tab)
  start_over(tab)
  expect about(tab, "Gus").contains("not known") and marks_in(tab).is_empty()
  expect about(tab, "Fern").contains("distance 3, given")
  tab.press("ctrl+z")
  expect_work_kept(tab)
  tab.visit("/?reef=pool-1")
  expect about(tab, "Bo").contains("distance 1,")
}

// The second tap lands on whatever has just appeared there.
test "a double tap on Start over doesn't agree, on a screen of any shape" {
  set_time_limit(120s)
  tab = open_blank_tab()
  tab.add_touch_screen()
  tab.set_frame_rate(1)
  tab.visit("/?reef=lagoon-2")
  do_some_work(tab)
  for (width, height) in [(320, 553), (540, 360), (800, 360), (1100, 700)] {
    tab.resize(width, height)
    button = tab.bounding_box("Start over")
    tab.double_click("Start over")
    expect tab.is_visible(question) and not tab.bounding_box(css("dialog")).overlaps(button)
    tab.tap("Keep it")
  }

  expect_work_kept(tab)
}

test "while it's asking, no key writes on the reef" {
  set_time_limit(120s)
  tab = open_game("/?reef=lagoon-2")
  tab.set_frame_rate(1)
  do_some_work(tab)
  before = saved_in(tab)

  // A click beside the question, or Tab, may take the focus off its buttons.
  if each(false, true) { tab.double_click("Start over") } else { tab.click("Start over") }
  for _ in 0..3 {
    for key in ["2", "q", "s", "ctrl+z", "backspace", "tab"] {
      tab.press(key)
      expect saved_in(tab) == before
    }
  }

  expect tab.is_visible(question)
}

test "going Back takes the question away, and clears neither reef" {
  tab = open_game()
  write(tab, "Bo", "1")
  for target in ["Tide pool 1", "Lagoon 2"] { tab.click(target) }
  tab.press("l")
  tab.click("Start over")
  expect tab.is_visible(question)
  tab.back()
  expect not tab.is_visible(css("dialog")) and about(tab, "Bo").contains("distance 1,")
  tab.forward()
  expect not tab.is_visible(css("dialog")) and about(tab, "Gus").contains("distance 1,")
}

test "if another tab writes while it's asking, Undo brings that back too" {
  tab = open_game("/?reef=lagoon-2")
  do_some_work(tab)
  tab.click("Start over")
  write(open_game("/?reef=lagoon-2"), "Eli", "3")
  tab.click("Clear it")
  expect amount_saved(tab) == 0
  tab.click("Undo")
  expect_work_kept(tab)
  expect about(tab, "Eli").contains("distance 3,")
}

// How many notes and marks a reload would bring back on Lagoon 2, apart from the given.
fn amount_saved(tab: BrowserTab) -> Int {
  work = saved_in(tab).work_for(ReefId { level: :lagoon, number: 2 }.build())
  work.notes.count(note => not note.is_blank())
    - 1
    + work.marks.sum(row => row.count(mark => mark is not none))
}

fn expect_one_loss_at_most(tab: BrowserTab, key: Str) {
  before = amount_saved(tab)
  for _ in 0..2 { tab.press(key) }
  expect amount_saved(tab) >= before - 1
  if tab.is_visible(css("dialog")) { tab.press("escape") }
}

test "no control or key that's pressed twice by mistake loses more than one note or mark" {
  set_time_limit(120s)
  tab = open_game("/?reef=lagoon-2")
  tab.set_frame_rate(1)
  do_some_work(tab)
  write(tab, "Eli", "3")
  tab.reload()
  expect amount_saved(tab) == 3
  if each(false, true) {
    tab.focus("Lagoon 2")
    while not tab.is_focused("More about the rules") {
      expect_one_loss_at_most(tab, "enter")
      tab.press("tab")
    }
  } else {
    tab.click(worm("Gus"))
    for key in "1234abcdefghijklmnopqrstuvwxyz?".chars { expect_one_loss_at_most(tab, "{key}") }
    for key in ["backspace", "delete", "ctrl+z", "ctrl+shift+z", "escape"] {
      expect_one_loss_at_most(tab, key)
    }
  }
}
