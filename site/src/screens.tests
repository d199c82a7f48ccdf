// The layout: whether the game fits the screen, and where its parts go.
import random
import test_tabs { BrowserTab, css, open_blank_tab }
import ./player {
  about, card, first_reefs_answer, hint_in, news_in, open_bos_touch, open_game, open_touch,
  touch_shown, turn_to, worm, write, write_all,
}

with test_tabs

// Each part is in the window, clear of the others, and so is all that's in it. A screen that's
// roomy also has to show a new player's reminder, and larger cells.
fn expect_fit(tab: BrowserTab, width: Int, height: Int, is_roomy: Bool = false) {
  parts = tab.bounding_boxes(css(".game > header, aside, .caption, #seabed, .reminder, .pad"))
  expect parts.size >= if is_roomy { 6 } else { 5 }
  for index, part in parts {
    expect part.x >= 0.0 and part.x + part.width <= F64(width)
    expect part.y >= 0.0 and part.y + part.height <= F64(height)
    expect not parts[..index].any(other => other.overlaps(part))
  }

  for box in tab.bounding_boxes(css(".game, .caption *, header button, main button")) {
    expect box.x >= 0.0 and (box.x + box.width).floor() <= F64(width)
    expect box.y >= 0.0 and (box.y + box.height).floor() <= F64(height)
  }

  expect tab.bounding_box(worm("Ada")).width >= if is_roomy { 24.0 } else { 20.0 }

  // Only a desktop's tall cards are in a list that scrolls.
  if not tab.is_visible(css(".primer")) {
    expect tab.bounding_boxes(css(".touch")).all(it => (it.x + it.width).floor() <= F64(width))
  }
}

test "on a short phone, a new player sees the whole reef and the whole pad, and then a hint" {
  set_time_limit(120s)
  tab = open_game("/?reef={each("lagoon-2", "trench-2")}")
  tab.set_frame_rate(1)
  for (width, height) in [(375, 553), (320, 568), (540, 360)] {
    tab.resize(width, height)
    tab.reload()
    expect_fit(tab, width, height)
    tab.click("Hint")
    expect tab.is_visible("Write it in")
    expect_fit(tab, width, height)
  }
}

// The reefs and the presses that fill each part of the page the most.
table Crowding    | reef: Str {
  long_hint       | "trench-1059"
  hint_and_limits | "trench-276"
  ten_touches     | "trench-7381"
  long_name       | "pool-9999"
}

fn crowd(tab: BrowserTab, crowding: Crowding) {
  tab.visit("/?reef={crowding.reef}")
  match crowding {
    :long_hint => for _ in 0..4 {
      for target in ["Hint", "Write it in"] { tab.click(target) }
    }
    :hint_and_limits => {
      turn_to(tab, "Hal")
      tab.click("Note limits")
    }
    :ten_touches | :long_name => {}
  }

  tab.click("Hint")
}

// These are the smallest sizes, and the smallest that get each of the style sheet's layouts.
const tight_sizes: List<(Int, Int)> = [
  (320, 553), (320, 736), (360, 640), (540, 360), (540, 540), (656, 360), (720, 360), (737, 609),
  (801, 609), (993, 513), (1089, 513),
]

test "the game fits every screen from 320 by 553 upright, and from 540 by 360 sideways" {
  set_time_limit(120s)
  crowding = each(Crowding.all)
  tab = open_blank_tab()
  tab.set_frame_rate(1)

  // Buttons are taller for a finger.
  tab.add_touch_screen()
  crowd(tab, crowding)
  var rng = random.new(Int(crowding))
  upright = List.filled_by(15, _ => (rng.between(320, 620), rng.between(553, 800)))
  sideways = List.filled_by(15, _ => (rng.between(540, 1100), rng.between(360, 640)))
  for (width, height) in tight_sizes + upright + sideways {
    tab.resize(width, height)
    expect_fit(tab, width, height)
  }
}

// Which of the style sheet's layouts this is, told from what shows and where.
fn layout_of(tab: BrowserTab) -> Text {
  if tab.is_visible(css(".primer")) { return "desktop" }
  if tab.bounding_box(css(".ask span")).width > 1.0 { return "tablet" }
  (reef, caption) = (tab.bounding_box(css("#seabed")), tab.bounding_box(css(".caption")))
  way = if caption.x >= reef.x + reef.width { "sideways" } else { "upright" }
  if tab.bounding_box(css("h1")).width > 1.0 { way } else { "small {way}" }
}

test "a window gets the layout that the style sheet names, on each side of every threshold" {
  set_time_limit(120s)
  tab = open_game()
  tab.set_frame_rate(1)
  for (width, height, layout) in [
    (993, 513, "desktop"), (993, 512, "sideways"), (992, 609, "tablet"), (992, 608, "sideways"),
    (737, 609, "tablet"), (736, 609, "upright"), (656, 608, "sideways"),
    (655, 608, "small sideways"), (540, 360, "small sideways"), (539, 360, "small upright"),
    (360, 640, "upright"), (360, 639, "small upright"), (359, 736, "upright"),
    (359, 735, "small upright"),
  ] {
    tab.resize(width, height)
    expect layout_of(tab) == layout
    expect tab.is_visible(css(".reminder")) == (layout is "tablet" | "upright" | "sideways")

    // Only an upright phone gives the title a row of its own.
    (title, name) = (tab.bounding_box(css("h1")), tab.bounding_box(css(".reef-name")))
    expect (title.width > 1.0 and title.y + title.height <= name.y) == (layout == "upright")
  }
}

test "on a phone, upright or sideways, the reef and the pad are in view together" {
  set_time_limit(120s)
  (width, height) = each((360, 640), (800, 360))
  tab = open_game("/?reef=trench-1")
  tab.set_frame_rate(1)
  tab.resize(width, height)

  // The last of these hints is among the longest that there are.
  for _ in 0..14 {
    tab.press("h")
    tab.click("Write it in")
  }

  tab.press("h")
  expect hint_in(tab).size > 130
  expect_fit(tab, width, height, is_roomy: true)
  turn_to(tab, "Dot")
  write(tab, "Ada", "Ducked")
  expect about(tab, "Ada").contains("marked as ducked")
}

// This touch's limits, with the hint that follows them, make one of the fullest captions.
test "the reef and the pad stay in view when the caption names the limits too" {
  set_time_limit(120s)
  (width, height) = each((360, 640), (800, 360))
  tab = open_game("/?reef=trench-276")
  tab.set_frame_rate(1)
  tab.resize(width, height)
  turn_to(tab, "Hal")
  for target in ["Note limits", "Hint"] { tab.click(target) }
  expect hint_in(tab).size > 130 and news_in(tab).size > 45
  expect_fit(tab, width, height, is_roomy: true)
}

test "on a phone, the reminder stays until a reef has been solved" {
  tab = open_game()
  tab.resize(360, 640)
  expect tab.is_visible(css(".reminder"))
  write_all(tab, first_reefs_answer)
  expect not tab.is_visible(css(".reminder"))
  tab.click("Next reef")
  expect tab.is_visible("Tide pool 2") and not tab.is_visible(css(".reminder"))
}

test "the largest reef fits a phone, and can be played with a finger" {
  tab = open_blank_tab()
  tab.add_touch_screen()
  tab.resize(360, 700)
  tab.set_frame_rate(5)
  tab.visit("/?reef=trench-1")
  tab.tap(worm("Pip"))
  tab.tap("At least 3")
  tab.tap(card(tab, "Pip"))
  expect about(tab, "Pip").contains("distance at least 3, touched")
  expect not tab.overflows_horizontally(css("html"))
  pad = tab.bounding_box(css(".pad"))
  expect pad.y + pad.height <= 700.0 and tab.bounding_box(worm("Pip")).width >= 30.0
}

test "the pad's buttons stay apart however narrow it is" {
  tab = open_bos_touch()
  for width in [1090, 1000, 802, 740, 320] {
    tab.resize(width, 700)
    boxes = tab.bounding_boxes(css(".pad button"))
    for index, box in boxes {
      expect box.width >= 24.0 and not boxes[..index].any(other => other.overlaps(box))
    }
  }
}

test "on a phone Note limits sits by the prompt, above one row of distances" {
  tab = open_touch(each("pool-1", "lagoon-2"), "Ada")
  for (width, height) in [(320, 640), (360, 640), (568, 320), (800, 360)] {
    tab.resize(width, height)
    (prompt, button) = (tab.bounding_box(css(".pad p")), tab.bounding_box("Note limits"))
    (numbers, bounds) = (tab.bounding_box(css(".numbers")), tab.bounding_box(css(".bounds")))
    expect button.x >= prompt.x + prompt.width and button.y + button.height <= numbers.y
    expect numbers.y == bounds.y
  }
}

test "on a phone, the picker has room for a reef's number of four digits" {
  tab = open_game()
  tab.resize(360, 700)
  tab.store(:local, "tube-worms", `{"solved":["pool-8888"]}`)
  tab.click("Tide pool 1")
  expect not tab.overflows_horizontally("Tide pool 8888, solved")
}

// This reef has nine touches, which is more than either list has room for at these sizes.
test "N and P bring the touch's card into view" {
  (width, height) = each((1100, 600), (200, 640))
  tab = open_game("/?reef=trench-301")
  tab.resize(width, height)
  last = tab.bounding_box(card(tab, "Pip"))
  expect last.x + last.width > F64(width) or last.y > F64(height)
  for key in ["p", "n"] {
    tab.press(key)
    chosen = tab.bounding_box(css(".touch[aria-pressed=true]"))
    list = tab.bounding_box(css("aside"))
    expect chosen.x >= list.x and (chosen.x + chosen.width).floor() <= list.x + list.width
    expect chosen.y >= list.y - 0.5 and (chosen.y + chosen.height).floor() <= list.y + list.height
  }
}

// This reef has nine touches, which is more than the list has room for.
test "Undo brings the card that it turns to into view" {
  tab = open_game("/?reef=trench-301")
  tab.set_frame_rate(1)
  tab.resize(1100, 600)
  write(tab, "Ada", "Ducked")
  list = tab.bounding_box(css("aside"))
  tab.press("p")
  expect tab.bounding_box(card(tab, "Bo")).y < list.y - 0.5
  tab.press("ctrl+z")
  expect touch_shown(tab) == "Bo" and tab.bounding_box(card(tab, "Bo")).y >= list.y - 0.5
}
