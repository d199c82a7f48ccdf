import random
import test_tabs { css, wait }
import ./helpers { SmallColony, every_filling, in_a_row }
import ./level { Level }
import ./note { exactly }
import ./player {
  about, marks_in, news_in, notes_in, open_game, open_touch, touch_shown, turn_to, verdict_in, worm,
  write, write_all,
}
import ./reef { ReefId }
import ./scene { touch_scene }

test "a note keeps its least distance, and is left if it's narrow enough or would be empty" {
  touch = Touch { worm: 0, sighting: :seen([true, false]) }
  for (distance, before, after) in [
    (5, Note {}, Note {}),
    (4, Note {}, Note { most: 3 }),
    (2, Note {}, exactly(1)),
    (4, Note { least: 2 }, Note { least: 2, most: 3 }),
    (4, Note { least: 3 }, exactly(3)),
    (4, Note { most: 2 }, Note { most: 2 }),
    (3, Note { least: 3 }, Note { least: 3 }),
    (3, exactly(4), exactly(4)),
    (1, Note {}, Note {}),
  ] {
    worms = in_a_row([(0, 0), (distance, 0)])
    expect within_limits(worms, [Note {}, before], touch) == [Note {}, after]
  }
}

// The second worm's note makes it sure to duck, and it's two cells from the last.
test "a pale worm neither sets a limit nor gets one, whatever its note says" {
  worms = in_a_row([(0, 0), (2, 1), (-3, 1), (4, 2)])
  notes: List<Note> = [Note {}, Note { least: 2 }, Note {}, Note {}]
  touch = Touch { worm: 0, sighting: :counted([1, 1, 0]) }
  expect within_limits(worms, notes, touch) == notes[..3] + [Note { most: 3 }]
}

test "limits rule out no way of finishing the notes that gives the touch" (colony: SmallColony) {
  (worms, notes) = (colony.worms(), colony.notes())
  for touch in colony.touches() {
    limited = within_limits(worms, notes, touch)
    expect within_limits(worms, limited, touch) == limited
    expect every_filling(limited).filter(it => touch.fits(worms, it))
      == every_filling(notes).filter(it => touch.fits(worms, it))
  }
}

test "on real reefs, the limits are those that a player would measure in the picture" {
  set_time_limit(120s)
  number = each(1..=10)
  puzzle = ReefId { level: each(Level.all), number }.build().puzzle
  var rng = random.new(number)
  for index, touch in puzzle.touches {
    looks = touch_scene(puzzle, puzzle.givens, none, index).worms
    for _ in 0..10 {
      notes = looks.map(_ => Note { least: rng.between(1, 2), most: rng.between(2, 4) })
      for worm, note in within_limits(puzzle.worms, notes, touch) {
        allowed = [1, 2, 3, 4].filter(reach => notes[worm].least <= reach <= notes[worm].most)
        left = allowed.filter(
          reach => looks.all(
            other => other.plume != :ducked or reach < other.cell.distance_to(looks[worm].cell)
          )
        )
        expect [1, 2, 3, 4].filter(reach => note.least <= reach <= note.most)
          == if looks[worm].plume == :out and not left.is_empty() { left } else { allowed }
      }
    }
  }
}

const adas_news = "Noted limits for Bo, Cleo, Dot, Eli and Gus."
const adas_limits = "Bo at most 2, Cleo 1, Dot 1, Eli at most 3, Gus at most 2"

test "one press notes a touch's limits, which are undone, redone and saved as one" with test_tabs {
  set_time_limit(120s)
  tab = open_touch("trench-2", "Ada")
  expect tab.is_enabled("Note limits")
  tab.press("l")
  expect notes_in(tab) == adas_limits and tab.is_disabled("Note limits")
  expect news_in(tab) == adas_news
  tab.press("l")
  tab.click("Undo")
  expect notes_in(tab) == "" and tab.is_disabled("Undo") and tab.is_enabled("Note limits")
  tab.click("Redo")
  expect notes_in(tab) == adas_limits
  tab.reload()
  second = open_touch("trench-2", "Ada")
  for each_tab in [tab, second] { expect notes_in(each_tab) == adas_limits }
}

test "another touch's limits never widen a note, and can be written over" with test_tabs {
  tab = open_touch("trench-2", "Ada")
  tab.press("l")
  turn_to(tab, "Ivy")
  tab.press("l")
  expect notes_in(tab) == "Ada at most 3, Bo at most 2, Cleo 1, Dot 1, Eli 1, Fern 1, Gus at most 2"
  expect news_in(tab) == "Noted limits for Ada, Eli and Fern."
  write(tab, "Ada", "4")
  expect notes_in(tab).starts_with("Ada 4, Bo at most 2,")
}

test "limits keep a note's least distance, and can solve a touch" with test_tabs {
  (before, after) = each(("At least 2", "2 or 3"), ("At least 3", "3"))
  tab = open_touch("lagoon-2", "Hal")
  write(tab, "Eli", before)
  expect verdict_in(tab) == "Open"
  tab.click("Note limits")
  expect notes_in(tab) == "Eli {after}, Gus 1" and verdict_in(tab) == "Solved"
  tab.click("Replay")
  expect news_in(tab) == "Noted limits for Eli and Gus."
}

test "a note that would have no distance left stays in conflict" with test_tabs {
  tab = open_touch("lagoon-2", "Hal")
  write(tab, "Gus", "At least 2")
  tab.press("l")
  expect notes_in(tab) == "Eli at most 3, Gus at least 2"
  expect news_in(tab) == "Noted limits for Eli."
  expect verdict_in(tab) == "Conflict" and tab.is_disabled("Note limits")
}

test "a touch with no limits to note leaves nothing to undo" with test_tabs {
  tab = open_touch("lagoon-2", "Gus")
  expect tab.is_disabled("Note limits")
  tab.press("l")
  expect notes_in(tab) == "" and tab.is_disabled("Undo")
  turn_to(tab, "Ada")
  tab.press("l")
  expect notes_in(tab) == "Gus 1" and about(tab, "Fern").contains("distance 3, given")
}

test "limits can win the reef" with test_tabs {
  tab = open_game()
  write_all(tab, [("Cleo", "2"), ("Dot", "2"), ("Eli", "4")])
  turn_to(tab, "Cleo")
  tab.press("l")
  expect notes_in(tab) == "Bo 1, Cleo 2, Dot 2, Eli 4" and tab.is_visible("Tide pool 1 is solved.")
  tab.press("l")
  expect news_in(tab) == "Noted limits for Bo."
  tab.click(worm("Dot"))
  expect news_in(tab) == ""
  tab.click("Undo")
  expect notes_in(tab) == "Cleo 2, Dot 2, Eli 4"
}

// Taken as facts, these would narrow Fern, who is two cells from Ivy, and Mo, who is three from
// Kit.
test "marks make no difference to the limits, and are kept" with test_tabs {
  tab = open_touch("trench-2", "Ada")
  write(tab, "Ivy", "Ducked")
  write(tab, "Mo", "Stayed out")
  tab.press("l")
  expect notes_in(tab) == adas_limits and marks_in(tab) == ["Ivy ducked", "Mo stayed out"]
}

test "limits start from another tab's notes, even before they're heard of" with test_tabs {
  tab = open_touch("lagoon-2", "Hal")
  theirs = `{"notes":{"lagoon-2":[{"least":4},{},{},{},{"least":2},{},{},{}]}}`
  tab.store(:local, "tube-worms", theirs, is_heard: false)
  tab.press("l")
  tab.reload()
  expect notes_in(tab) == "Ada 4, Eli 2 or 3, Gus 1"
}

test "the caption keeps its names while the player only looks at the same touch" with test_tabs {
  tab = open_touch("trench-276", "Hal")
  news = "Noted limits for Bo, Cleo, Dot, Fern, Jo and Pip."
  tab.press("l")
  tab.click(worm("Ada"))
  for key in ["l", "backspace", "escape", "ctrl+shift+z", "h"] { tab.press(key) }
  expect tab.is_visible("Write it in") and news_in(tab) == news
  turn_to(tab, "Hal")
  expect news_in(tab) == news and tab.has_text(css(".caption"), "The signs count who ducked")
}

type Sequel = note | mark | undo | turn | hint_elsewhere | other_tab | other_reef

test "the caption drops its names once the notes, the marks or the touch change" with test_tabs {
  set_time_limit(120s)
  tab = open_touch("trench-2", "Ivy")
  tab.press("l")
  expect news_in(tab).starts_with("Noted limits for Ada,")
  match each(Sequel.all) {
    :note => write(tab, "Pip", "2")
    :mark => write(tab, "Pip", "Ducked")
    :undo => for button in ["Undo", "Redo"] { tab.click(button) }
    :turn => for key in ["n", "p"] { tab.press(key) }
    :hint_elsewhere => {
      tab.press("h")
      expect touch_shown(tab) != "Ivy"
    }
    :other_tab => tab.store(:local, "tube-worms", "\{}")
    :other_reef => for target in ["Trench 2", "Tide pool 1"] { tab.click(target) }
  }

  expect news_in(tab) == ""
}

test "the keys still work once the button has turned itself off" with test_tabs {
  tab = open_touch("trench-2", "Ada")
  tab.click("Note limits")
  expect notes_in(tab) == adas_limits
  wait(1s)
  tab.press("ctrl+z")
  expect notes_in(tab) == ""
}

test "the help explains the button, and lists its key" with test_tabs {
  tab = open_game()
  tab.click("How to play")
  tab.click("Keys")
  expect tab.has_text(css(".help ul"), "Note limits does the measuring for the touch on show.")
  expect tab.has_text(css(".help dl"), "Note limits")
}
