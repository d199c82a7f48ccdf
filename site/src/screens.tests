// Whether the game fits the screen.
import test_tabs { BrowserTab, css }
import ./player { open_game }

with test_tabs

// Each part is in the window, clear of the others, and so is all that's in it.
fn expect_fit(tab: BrowserTab, width: Int, height: Int) {
  parts =
    [".game > header", "aside", ".caption", "#seabed", ".pad"].map(it => tab.bounding_box(css(it)))
  for index, part in parts { expect not parts[..index].any(other => other.overlaps(part)) }

  contents = tab.bounding_boxes(css(".game, .reminder, .caption *, header button, main button"))
  for box in parts + contents {
    expect box.x >= 0.0 and (box.x + box.width).floor() <= F64(width)
    expect box.y >= 0.0 and (box.y + box.height).floor() <= F64(height)
  }

  expect tab.bounding_box(css("#worm-0")).width >= 20.0
}

test "on a short phone, a new player sees the whole reef and the whole pad, and then a hint" {
  set_time_limit(120s)
  tab = open_game("/?reef={each("lagoon-2", "trench-2")}")
  tab.set_frame_rate(1)
  for (width, height) in [(375, 553), (320, 568), (540, 360)] {
    tab.resize(width, height)
    tab.reload()
    expect_fit(tab, width, height)
    tab.click("Hint")
    expect tab.is_visible("Write it in")
    expect_fit(tab, width, height)
  }
}
