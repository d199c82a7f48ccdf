import random
import test_tabs { BrowserTab, css, role }
import ./helpers { all_lead_to_all }
import ./player { about, open_game, touch_shown, worm, worm_count }
import ./reef { ReefId }

with test_tabs

const solving_keys: List<Text> = ["down", "down", "4", "right", "2", "right", "2", "up", "1"]

test "the first reef can be solved with the keyboard alone" {
  tab = open_game()
  for key in solving_keys { tab.press(key) }
  expect tab.is_visible("3 of 3 solved")
}

test "keys write bounds, erase and undo" {
  tab = open_game()
  tab.press("3")
  expect tab.is_disabled("Undo")
  tab.click(worm("Bo"))
  for (key, note) in [
    ("q", "at most 2"), ("w", "at most 3"), ("e", "2 or 3"), ("backspace", "not known"),
    ("ctrl+z", "2 or 3"), ("ctrl+shift+z", "not known"), ("r", "at least 3"),
    ("escape", "at least 3"), ("1", "at least 3"),
  ] {
    tab.press(key)
    expect about(tab, "Bo").contains("distance {note},")
  }
}

test "keys go round the touches in both directions" {
  tab = open_game()
  for (key, name) in [("p", "Cleo"), ("n", "Ada"), ("n", "Bo")] {
    tab.press(key)
    expect touch_shown(tab) == name
  }
}

test "keys don't write on the reef while the help is open" {
  tab = open_game()
  tab.click(worm("Bo"))
  tab.press("?")
  expect tab.is_visible(role(:dialog))
  tab.press("3")
  tab.press("escape")
  expect not tab.is_visible(role(:dialog)) and about(tab, "Bo").contains("not known")
}

test "a hint's worm is still picked after a look at the help" {
  tab = open_game()
  tab.click(worm("Bo"))
  for key in ["1", "h", "?", "escape", "q"] { tab.press(key) }
  expect about(tab, "Cleo").contains("at most 2") and about(tab, "Bo").contains("distance 1")
}

test "a number that's held down is written once" {
  tab = open_game()
  tab.click(worm("Bo"))
  tab.key_down("3")
  tab.key_repeat("3")
  tab.key_up("3")
  expect about(tab, "Bo").contains("distance 3,")
}

test "the arrow keys still move between worms on a finished reef" {
  tab = open_game()
  for key in solving_keys { tab.press(key) }
  tab.press("down")
  expect tab.is_focused(worm("Cleo"))
  tab.press("enter")
  expect tab.is_visible("Cleo was touched, and nobody else ducked.")
}

fn focus_in(tab: BrowserTab) -> Int? {
  focused = css("#seabed button:focus")
  if tab.count(focused) == 0 { return none }
  (try (try tab.attribute(focused, "id")).strip_prefix("worm-")).to_int()
}

test "the arrow keys lead from each worm to every other" {
  set_time_limit(120s)
  tab = open_game("/?reef={each("trench-5", "shelf-49", "lagoon-245")}")
  tab.set_frame_rate(1)
  tab.resize(320, 553)
  moves = List.filled_by(worm_count(tab), from => {
    ["left", "right", "up", "down"].filter_map(key => {
      tab.press_in(css("#worm-{from}"), key)
      focus_in(tab)
    })
  })

  expect all_lead_to_all(moves)
}

test "Right and Left go between two worms in a row" {
  tab = open_game("/?reef=trench-5")
  tab.press_in(worm("Eli"), "right")
  expect tab.is_focused(worm("Fern"))
  tab.press("left")
  expect tab.is_focused(worm("Eli"))
}

const wandering_keys: List<Text> = [
  "left", "right", "up", "down", "tab", "shift+tab", "escape", "enter", "h", "h", "n", "2",
  "ctrl+z", "ctrl+shift+z",
]

test "whatever is pressed, the keys act on the worm that has the focus" {
  set_time_limit(120s)
  var rng = random.new(each(1, 2))
  cells = ReefId {}.build().puzzle.worms.map(it => it.cell)
  tab = open_game()
  tab.set_frame_rate(1)
  for key in if each(false, true) { solving_keys } else { solving_keys[..1] } { tab.press(key) }
  for _ in 0..50 {
    key = wandering_keys[rng.below(wandering_keys.size)]
    from = focus_in(tab)
    tab.press(if from is none { "down" } else { key })
    if from is some(start) and Direction.from_name(key) is some(direction) {
      expect focus_in(tab) == some(next_toward(cells, start, direction) else start)
    }

    // A number goes on the worm that's picked, so that can't be any other.
    if focus_in(tab) is not none {
      expect tab.count(css("#seabed button[aria-pressed=true]:not(:focus)")) == 0
    }
  }
}
