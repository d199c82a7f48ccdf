import test_tabs { css }
import ./level { Level }
import ./names { name_of }
import ./player { about, open_game, touches_in, turn_to, worm_count, write }
import ./reef { ReefId }

with test_tabs

test "each reef has its own address and notes, and Back returns to the last" {
  tab = open_game()
  expect tab.address().ends_with("?reef=pool-1")
  write(tab, "Dot", "2")
  turn_to(tab, "Cleo")
  tab.click("Tide pool 1")
  tab.click("Trench 2")
  expect tab.address().ends_with("?reef=trench-2")
  expect worm_count(tab) == 16
  expect tab.is_disabled("Undo") and tab.is_disabled("Start over")
  write(tab, "Pip", "At least 2")
  tab.back()
  expect worm_count(tab) == 5 and tab.is_disabled("1")
  expect about(tab, "Dot").contains("distance 2")
}

// The page runs as JavaScript, and the tests that pin the reefs run as native code.
test "an address opens the same reef in a browser as the one that's pinned" {
  id = ReefId { level: each(Level.all), number: 9999 }
  puzzle = id.build().puzzle
  tab = open_game("/?reef={id.slug()}")
  tab.set_frame_rate(1)
  expect touches_in(tab) == puzzle.touches.map(touch => name_of(touch.worm))
  for worm, reach in puzzle.answer {
    if puzzle.is_given(worm) {
      expect about(tab, name_of(worm)).contains("distance {reach}, given")
    } else {
      write(tab, name_of(worm), "{reach}")
    }
  }

  expect tab.is_visible("{id.title()} is solved.")
}

test "the bare address opens the last reef that was played" {
  tab = open_game("/?reef=shelf-77")
  expect tab.is_visible("Shelf 77")
  tab.visit("/")
  expect tab.is_visible("Shelf 77")
}

test "an address that names no reef opens one that exists" {
  for slug in ["pool-0", "pool-10000", "pool-", "abyss-1", "-", "pool-99999999999999999999999"] {
    tab = open_game("/?reef={slug}")
    expect tab.is_visible("Tide pool 1") and tab.address().ends_with("?reef=pool-1")
    tab.close()
  }
}

test "the picker marks solved reefs, and offers more as they're used up" {
  tab = open_game()
  solved = List.filled_by(7, i => "\"lagoon-{i + 1}\"").join(",")
  tab.store(:local, "tube-worms", "\{\"solved\":[{solved},\"lagoon-9\"]}")
  tab.click("Tide pool 1")
  expect tab.texts(css(".depth-pool button")) == ["1", "2", "3", "4", "5", "6", "7", "8"]
  expect tab.texts(css(".depth-lagoon button:not(.is-solved)"))
    == ["8", "10", "11", "12", "13", "14", "15", "16"]
}

test "notes on a reef that's beyond the picker's rows can be found again" {
  tab = open_game("/?reef=pool-9")
  write(tab, "Bo", "At most 3")
  tab.click("Tide pool 9")
  tab.click("Lagoon 1")
  tab.click("Lagoon 1")
  expect tab.texts(css(".depth-pool button")) == ["1", "2", "3", "4", "5", "6", "7", "8", "9"]
  tab.click("Tide pool 9")
  expect about(tab, "Bo").contains("distance at most 3")
}
