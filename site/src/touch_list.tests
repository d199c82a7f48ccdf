// The touches' cards and their verdicts, with what the caption says of each.
import test_tabs
import ./pixels { is_plume_painted }
import ./player {
  about, card, card_of, open_game, touches_in, turn_to, verdicts_in, write, write_all,
}

with test_tabs

test "the list gives each touch's result, and the reef shows the one that's chosen" {
  tab = open_game()
  expect touches_in(tab) == ["Ada", "Bo", "Cleo"]
  expect tab.texts(card(tab, "Ada", part: ".tag")) == ["Dot", "Eli"]
  expect tab.texts(card(tab, "Bo", part: ".tag")) == ["Cleo"]
  expect tab.texts(card(tab, "Cleo", part: ".result")) == ["Nobody else ducked"]
  expect tab.is_visible("Ada was touched, and 2 other worms ducked.")
  expect about(tab, "Dot").ends_with(", ducked") and about(tab, "Cleo").ends_with(", out")
  expect is_plume_painted(tab, "Cleo") and not is_plume_painted(tab, "Dot")

  turn_to(tab, "Bo")
  expect tab.is_visible("Bo was touched, and 1 other worm ducked.")
  expect about(tab, "Bo").ends_with("touched, ducked")
  expect not is_plume_painted(tab, "Cleo") and is_plume_painted(tab, "Dot")
}

test "a counted touch shows its counts, and only the plumes that they settle" {
  tab = open_game("/?reef=trench-1")
  turn_to(tab, "Dot")
  expect tab.texts(card(tab, "Dot", part: ".tag")) == ["Coral 2", "Violet 2", "Moss 2", "Azure 1"]
  expect tab.is_visible("Dot was touched, and 6 other worms ducked.")
  expect about(tab, "Dot").contains("touched, ducked")
  expect about(tab, "Ada").contains("may have ducked")

  // Cleo lives on Amber rock, where nobody ducked.
  expect about(tab, "Cleo").ends_with(", out")
}

test "every touch is judged as the notes change, and a conflict says what's wrong" {
  tab = open_game()
  expect verdicts_in(tab) == ["Open", "Open", "Open"]
  write(tab, "Cleo", "3")
  expect verdicts_in(tab) == ["Conflict", "Open", "Open"]
  expect tab.is_visible("By your notes Dot would startle Cleo, but Cleo stayed out.")
  tab.click("2")
  write(tab, "Dot", "1")
  expect verdicts_in(tab) == ["Conflict", "Solved", "Open"]
  expect tab.is_visible("By your notes the alarm can't reach Dot, but Dot ducked.")
  expect tab.is_visible("1 of 3 solved")
}

// Bo is nearer to Cleo, but stayed out. Dot was seen to duck, though these notes never reach her.
test "a conflict names a worm that ducked as the one that would startle another" {
  tab = open_game()
  write_all(tab, [("Cleo", "3"), ("Dot", "1"), ("Eli", "1")])
  expect tab.is_visible("By your notes Dot would startle Cleo, but Cleo stayed out.")
}

// Bo and Eli ducked, and each is four cells from Ada. Cleo and Dot are nearer, but stayed out.
test "a watched touch is in conflict if the alarm could only come by a worm that stayed out" {
  set_time_limit(120s)
  tab = open_game("/?reef=pool-4")
  for (name, note) in [("Bo", "2"), ("Bo", "3"), ("Bo", "At most 3"), ("Eli", "3")] {
    write(tab, name, note)
    expect card_of(tab, "Ada") == "Conflict"
    expect tab.is_visible("By your notes the alarm can't reach {name}, but {name} ducked.")
    if note == "2" { expect verdicts_in(tab) == ["Conflict", "Open"] }
    tab.click("Erase")
    expect card_of(tab, "Ada") == "Open"
  }

  for note in ["4", "At least 2"] {
    write(tab, "Bo", note)
    expect card_of(tab, "Ada") == "Open"
    tab.click("Erase")
  }
}

test "an open touch says what's left to explain" {
  tab = open_game()
  expect tab.is_visible(
    "Your notes have yet to explain why Dot and Eli ducked, and why Cleo stayed out."
  )
  write(tab, "Eli", "4")
  write(tab, "Dot", "At least 2")
  expect tab.is_visible("Your notes have yet to explain why Cleo stayed out.")
}
