// The first reef is laid out like this. Ada is given as 3, and the rest are Bo 1, Cleo 2, Dot 2
// and Eli 4.
//
//     A . . . . B
//      . . . . .
//     . . . . C .
//      . D . . .
//     E . . . . .
import test_tabs { css }
import ./player { about, brightness, color_near, open_game, worm, write }

with test_tabs

test "each worm's tube is painted under its button" {
  tab = open_game()
  for name in ["Ada", "Bo", "Cleo", "Dot", "Eli"] {
    expect brightness(color_near(tab, name, -0.17, 0.23)) > 200
    expect brightness(color_near(tab, name, -0.4, 0.1)) < 150
  }
}

test "a mark goes on the selected worm alone" {
  tab = open_game()
  expect tab.is_disabled("3")
  write(tab, "Eli", "3")
  write(tab, "Cleo", "At most 3")
  tab.click("At least 2")
  expect about(tab, "Eli").contains("distance 3")
  expect about(tab, "Bo").contains("distance not known")
  expect about(tab, "Cleo").contains("distance 2 or 3")
  expect tab.texts(css(".pad [aria-pressed=true]")) == ["≤3", "≥2"]
  tab.click("Erase")
  expect about(tab, "Cleo").contains("distance not known")
}

test "a given can't be changed" {
  tab = open_game()
  tab.click(worm("Ada"))
  expect tab.is_disabled("1") and tab.is_disabled("Erase")
  expect about(tab, "Ada").contains("distance 3, given")
}

test "the ruler lights the cells that are within the noted distance" {
  tab = open_game()
  write(tab, "Eli", "1")
  two_away = color_near(tab, "Eli", 2.25, 0.0)
  three_away = color_near(tab, "Eli", 3.25, 0.0)
  tab.click("2")
  expect color_near(tab, "Eli", 2.25, 0.0).r > two_away.r + 20
  expect color_near(tab, "Eli", 3.25, 0.0).r < three_away.r + 20
}

test "an arrow appears when a note reaches its source, and runs one way only" {
  tab = open_game()
  write(tab, "Cleo", "2")
  expect about(tab, "Cleo").ends_with("startled by Bo")
  write(tab, "Cleo", "At least 3")
  expect about(tab, "Cleo").ends_with("startled by Bo and Dot")
  expect not about(tab, "Dot").contains("startled")

  // Dot is 2.5 cells left of Cleo, and a row down. An arrow from Dot bows up, and one back bows
  // down.
  expect color_near(tab, "Cleo", -1.39, 0.155).b > 150
  expect color_near(tab, "Cleo", -1.11, 0.71).b < 150
  tab.click("2")
  expect color_near(tab, "Cleo", -1.39, 0.155).b < 150
}
