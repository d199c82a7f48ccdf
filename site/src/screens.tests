// Whether the game fits the screen.
import random
import test_tabs { BrowserTab, css, open_blank_tab }
import ./player { open_game, turn_to }

with test_tabs

// Each part is in the window, clear of the others, and so is all that's in it.
fn expect_fit(tab: BrowserTab, width: Int, height: Int) {
  parts = tab.bounding_boxes(css(".game > header, aside, .caption, #seabed, .reminder, .pad"))
  expect parts.size >= 5
  for index, part in parts { expect not parts[..index].any(other => other.overlaps(part)) }

  contents = tab.bounding_boxes(css(".game, .caption *, header button, main button"))
  for box in parts + contents {
    expect box.x >= 0.0 and (box.x + box.width).floor() <= F64(width)
    expect box.y >= 0.0 and (box.y + box.height).floor() <= F64(height)
  }

  expect tab.bounding_box(css("#worm-0")).width >= 20.0

  // Only a wide screen's tall cards are in a list that scrolls.
  if not tab.is_visible(css(".primer")) {
    expect tab.bounding_boxes(css(".touch")).all(it => (it.x + it.width).floor() <= F64(width))
  }
}

test "on a short phone, a new player sees the whole reef and the whole pad, and then a hint" {
  set_time_limit(120s)
  tab = open_game("/?reef={each("lagoon-2", "trench-2")}")
  tab.set_frame_rate(1)
  for (width, height) in [(375, 553), (320, 568), (540, 360)] {
    tab.resize(width, height)
    tab.reload()
    expect_fit(tab, width, height)
    tab.click("Hint")
    expect tab.is_visible("Write it in")
    expect_fit(tab, width, height)
  }
}

// The reefs and the presses that fill each part of the page the most.
table Crowding    | reef: Str {
  long_hint       | "trench-1059"
  hint_and_limits | "trench-276"
  ten_touches     | "trench-7381"
  long_name       | "pool-9999"
}

fn crowd(tab: BrowserTab, crowding: Crowding) {
  tab.visit("/?reef={crowding.reef}")
  match crowding {
    :long_hint => for _ in 0..4 {
      for target in ["Hint", "Write it in"] { tab.click(target) }
    }
    :hint_and_limits => {
      turn_to(tab, "Hal")
      tab.click("Note limits")
    }
    :ten_touches | :long_name => {}
  }

  tab.click("Hint")
}

// These are the smallest sizes, and the smallest that get each of the style sheet's layouts.
const tight_sizes: List<(Int, Int)> = [
  (320, 553), (320, 736), (360, 640), (540, 360), (540, 540), (656, 360), (720, 360), (737, 609),
  (801, 609), (993, 513), (1089, 513),
]

test "the game fits every screen from 320 by 553 upright, and from 540 by 360 sideways" {
  set_time_limit(120s)
  crowding = each(Crowding.all)
  tab = open_blank_tab()
  tab.set_frame_rate(1)

  // Buttons are taller for a finger.
  tab.add_touch_screen()
  crowd(tab, crowding)
  var rng = random.new(Int(crowding))
  upright = List.filled_by(15, _ => (rng.between(320, 620), rng.between(553, 800)))
  sideways = List.filled_by(15, _ => (rng.between(540, 1100), rng.between(360, 640)))
  for (width, height) in tight_sizes + upright + sideways {
    tab.resize(width, height)
    expect_fit(tab, width, height)
  }
}
