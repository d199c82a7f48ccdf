import test_tabs { BrowserTab, css, wait }
import ./layout { Point }
import ./pixels { colors_near }
import ./player {
  about, marks_in, open_bos_touch, open_game, pressed_in, solve_bos_touch, start_over, touch_shown,
  turn_to, worm, write,
}

with test_tabs

fn expect_no_mark_on(tab: BrowserTab, name: Str) {
  before = marks_in(tab)
  tab.click(worm(name))
  expect tab.is_disabled("Ducked") and tab.is_disabled("Stayed out")
  tab.press("d")
  expect marks_in(tab) == before
}

test "a mark belongs to one pale worm on one counted touch" {
  tab = open_bos_touch()
  expect tab.is_disabled("Ducked")
  write(tab, "Fern", "Stayed out")
  write(tab, "Hal", "Ducked")
  expect marks_in(tab) == ["Fern stayed out", "Hal ducked"]
  expect pressed_in(tab) == ["Ducked"]
  for name in ["Ada", "Bo"] { expect_no_mark_on(tab, name) }

  turn_to(tab, "Gus")
  expect marks_in(tab).is_empty() and about(tab, "Fern").contains("may have ducked")
  expect_no_mark_on(tab, "Hal")
  turn_to(tab, "Ada")
  for name in ["Fern", "Hal"] { expect_no_mark_on(tab, name) }
  turn_to(tab, "Bo")
  expect marks_in(tab) == ["Fern stayed out", "Hal ducked"]
}

// What most of the points across a worm's plume are in.
fn look_of(tab: BrowserTab, name: Str) -> Text {
  colors =
    colors_near(tab, name, List.filled_by(21, step => Point { x: F64(step - 10) * 0.02, y: -0.59 }))
  if colors.count(it => it.r > 200 and it.g > 200 and it.b > 180) > 10 { return "paper" }
  if colors.count(it => it.r < 50 and it.b > 120) > 10 { "pencil" } else { "neither" }
}

test "on a phone, each mark looks unlike the other, and unlike any plume" {
  tab = open_bos_touch()
  tab.resize(360, 640, pixel_ratio: 2.0)
  write(tab, "Fern", "Stayed out")
  write(tab, "Hal", "Ducked")
  tab.press("escape")
  wait(2s)
  expect look_of(tab, "Fern") == "paper" and look_of(tab, "Hal") == "pencil"
  for name in ["Ada", "Bo", "Gus"] { expect look_of(tab, name) == "neither" }
}

test "D and S make a mark, the same again rubs it out, and Erase leaves it" {
  tab = open_bos_touch()
  tab.click(worm("Gus"))
  for (key, marks) in [
    ("d", "Gus ducked"), ("s", "Gus stayed out"), ("2", "Gus stayed out"),
    ("backspace", "Gus stayed out"), ("s", ""),
  ] {
    tab.press(key)
    expect marks_in(tab).join("") == marks
  }

  tab.key_down("d")
  tab.key_repeat("d")
  tab.key_up("d")
  expect marks_in(tab) == ["Gus ducked"] and about(tab, "Gus").contains("not known")
}

test "a replay shows no marks, and a mark that's made during one ends it" {
  set_time_limit(120s)
  tab = open_bos_touch()
  write(tab, "Hal", "Ducked")
  solve_bos_touch(tab)
  expect about(tab, "Hal").contains(", out") and not about(tab, "Hal").contains("marked")
  wait(6s)
  expect marks_in(tab) == ["Hal ducked"]
  tab.click("Replay")
  write(tab, "Eli", "Ducked")
  expect marks_in(tab) == ["Eli ducked", "Hal ducked"]
}

fn expect_gus_and_hal(tab: BrowserTab) {
  expect about(tab, "Gus").contains("distance 1") and about(tab, "Eli").contains("not known")
  expect marks_in(tab) == ["Hal ducked"]
}

test "marks and notes are undone in one order, saved, shared and cleared together" {
  set_time_limit(120s)
  tab = open_bos_touch()
  write(tab, "Gus", "1")
  write(tab, "Hal", "Ducked")
  write(tab, "Eli", "3")
  for _ in 0..2 { tab.click("Undo") }
  expect about(tab, "Gus").contains("distance 1") and about(tab, "Eli").contains("not known")
  expect marks_in(tab).is_empty()
  tab.click("Redo")
  expect_gus_and_hal(tab)
  tab.reload()
  turn_to(tab, "Bo")
  second = open_bos_touch()
  for each_tab in [tab, second] { expect_gus_and_hal(each_tab) }

  start_over(tab)
  wait(100ms)
  for each_tab in [tab, second] {
    expect marks_in(each_tab).is_empty() and about(each_tab, "Gus").contains("not known")
  }

  tab.click("Undo")
  wait(100ms)
  for each_tab in [tab, second] { expect_gus_and_hal(each_tab) }
}

test "Undo and Redo turn to the touch whose mark they change" {
  tab = open_bos_touch()
  write(tab, "Hal", "Ducked")
  turn_to(tab, "Ada")
  write(tab, "Eli", "3")
  tab.click("Undo")
  expect touch_shown(tab) == "Ada" and about(tab, "Eli").contains("not known")
  tab.click("Undo")
  expect touch_shown(tab) == "Bo" and marks_in(tab).is_empty()
  turn_to(tab, "Fern")
  tab.click("Redo")
  expect touch_shown(tab) == "Bo" and marks_in(tab) == ["Hal ducked"]
}

test "Undo turns to a solved touch without a replay, and ends any other" {
  set_time_limit(120s)
  tab = open_bos_touch()
  solve_bos_touch(tab)
  for name in ["Hal", "Eli"] { write(tab, name, "Ducked") }
  turn_to(tab, "Hal")
  expect tab.is_visible("Replay") and about(tab, "Hal").contains("touched, out")
  tab.click("Undo")
  expect touch_shown(tab) == "Bo" and tab.is_visible("Replay")
  for _ in 0..3 {
    expect marks_in(tab) == ["Hal ducked"]
    wait(600ms)
  }
}

test "Undo stays on its touch when it brings back several marks" {
  tab = open_bos_touch()
  for name in ["Hal", "Eli"] { write(tab, name, "Ducked") }
  turn_to(tab, "Ada")
  start_over(tab)
  tab.click("Undo")
  expect touch_shown(tab) == "Ada"
}

test "two tabs share their marks, and neither can undo the other's" {
  set_time_limit(120s)
  first = open_bos_touch()
  second = open_bos_touch()
  write(first, "Hal", "Ducked")
  wait(100ms)
  write(second, "Gus", "Stayed out")
  wait(100ms)
  for tab in [first, second] { expect marks_in(tab) == ["Gus stayed out", "Hal ducked"] }
  expect first.is_disabled("Undo") and second.is_enabled("Undo")
}

test "what's written before another tab's mark is heard of keeps both" {
  tab = open_bos_touch()
  theirs = `{"last_reef":"lagoon-2","marks":{"lagoon-2":[[],[],[],[null,null,"ducked"]]}}`
  tab.store(:local, "tube-worms", theirs, is_heard: false)
  (button, written) = each(("Ducked", "marked as ducked"), ("4", "distance 4"))
  write(tab, "Hal", button)
  tab.reload()
  turn_to(tab, "Bo")
  expect marks_in(tab).has("Cleo ducked") and about(tab, "Hal").contains(written)
}

test "a reef with only marks counts as played, and can be started over" {
  tab = open_game("/?reef=trench-9454")
  write(tab, "Ada", "Stayed out")
  for target in ["Trench 9454", "Tide pool 1"] { tab.click(target) }
  expect not tab.is_visible("Ducked")
  for target in ["Tide pool 1", "Trench 9454"] { tab.click(target) }
  expect marks_in(tab) == ["Ada stayed out"] and tab.is_visible("Ducked")
  start_over(tab)
  expect marks_in(tab).is_empty() and tab.is_disabled("Start over")
}

// The page wrote this before it had marks.
const old_progress = `{"last_reef":"lagoon-2","notes":{"pool-1":[{"least":3,"most":3},`
  + `{"least":1,"most":1},{"least":2,"most":2},{"least":2,"most":2},{"least":4,"most":4}],`
  + `"lagoon-2":[{"least":1,"most":4},{"least":1,"most":4},{"least":1,"most":4},`
  + `{"least":1,"most":4},{"least":2,"most":4},{"least":3,"most":3},{"least":1,"most":1},`
  + `{"least":1,"most":4}]},"solved":["pool-1"]}`

test "progress that was saved before there were marks opens whole" {
  tab = open_game()
  tab.store(:local, "tube-worms", old_progress)
  tab.visit("/")
  expect about(tab, "Gus").contains("distance 1") and about(tab, "Eli").contains("at least 2")
  for name in ["Ada", "Fern", "Hal", "Bo", "Gus"] {
    turn_to(tab, name)
    expect marks_in(tab).is_empty()
  }

  tab.click("Lagoon 2")
  tab.click("Tide pool 1, solved")
  expect tab.is_visible("Tide pool 1 is solved.")
}

test "the help explains marks, and lists their keys" {
  tab = open_game()
  tab.click("How to play")
  tab.click("Keys")
  for words in ["Mark a pale worm", "A clash", "Mark as ducked", "Mark as stayed out"] {
    expect tab.has_text(css(".help"), words)
  }
}
