// The page as a whole.
import test_tabs { BrowserTab, css, open_blank_tab }
import ./pixels { is_plume_painted }
import ./player { about, card, hint_in, news_in, open_game, turn_to, worm, write }

with test_tabs

test "the largest reef fits a phone, and can be played with a finger" {
  tab = open_blank_tab()
  tab.add_touch_screen()
  tab.resize(360, 700)
  tab.set_frame_rate(5)
  tab.visit("/?reef=trench-1")
  tab.tap(worm("Pip"))
  tab.tap("At least 3")
  tab.tap(card(tab, "Pip"))
  expect about(tab, "Pip").contains("distance at least 3, touched")
  expect not tab.overflows_horizontally(css("html"))
  pad = tab.bounding_box(css(".pad"))
  expect pad.y + pad.height <= 700.0 and tab.bounding_box(worm("Pip")).width >= 30.0
}

fn expect_all_in_view(tab: BrowserTab, width: Int, height: Int) {
  boxes =
    ["#seabed", ".pad", ".caption", "aside", ".reminder"].map(part => tab.bounding_box(css(part)))
  for index, box in boxes {
    expect box.x >= 0.0 and box.x + box.width <= F64(width)
    expect box.y >= 0.0 and box.y + box.height <= F64(height)
    expect not boxes[..index].any(other => other.overlaps(box))
  }

  expect tab.bounding_box(worm("Pip")).width >= 24.0
}

test "on a phone, upright or sideways, the reef and the pad are in view together" {
  set_time_limit(120s)
  (width, height) = each((360, 640), (800, 360))
  tab = open_game("/?reef=trench-1")
  tab.set_frame_rate(1)
  tab.resize(width, height)

  // The last of these hints is among the longest that there are.
  for _ in 0..14 {
    tab.press("h")
    tab.click("Write it in")
  }

  tab.press("h")
  expect hint_in(tab).size > 130
  expect_all_in_view(tab, width, height)
  turn_to(tab, "Dot")
  write(tab, "Ada", "Ducked")
  expect about(tab, "Ada").contains("marked as ducked")
}

// This touch's limits, with the hint that follows them, make one of the fullest captions.
test "the reef and the pad stay in view when the caption names the limits too" {
  set_time_limit(120s)
  (width, height) = each((360, 640), (800, 360))
  tab = open_game("/?reef=trench-276")
  tab.set_frame_rate(1)
  tab.resize(width, height)
  turn_to(tab, "Hal")
  for target in ["Note limits", "Hint"] { tab.click(target) }
  expect hint_in(tab).size > 130 and news_in(tab).size > 45
  expect_all_in_view(tab, width, height)
}

test "leaving a large reef in the middle of a hint opens a small one cleanly" {
  tab = open_game("/?reef=trench-1")
  tab.click("Hint")
  tab.click("Trench 1")
  tab.click("Trench 4")
  turn_to(tab, "Otto")
  tab.click(worm("Pip"))
  tab.click("Trench 4")
  tab.click("Tide pool 1")
  expect tab.is_visible("Ada was touched, and 2 other worms ducked.")
  expect is_plume_painted(tab, "Bo")
}

test "random play never breaks the page" {
  set_time_limit(120s)
  for address in ["/", "/?reef=shelf-3"] {
    tab = open_game(address)
    tab.set_frame_rate(1)
    tab.run_random_steps(60)
    tab.close()
  }
}
