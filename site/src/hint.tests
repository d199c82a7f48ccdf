import test_tabs
import ./alarm { Reach, wave_from }
import ./helpers { in_a_row }
import ./hint_words { explain }
import ./indexes { indexes_of }
import ./level { Level }
import ./mark { restored_marks }
import ./names { name_of }
import ./note { exactly }
import ./player {
  about, card, hint_in, marks_in, open_bos_touch, open_game, solve_bos_touch, touch_shown, turn_to,
  worm, write,
}
import ./reef { ReefId }
import ./touch { count_touch }

test "hints alone finish a reef, whatever the notes and marks began as" (
  level: Level,
  seed: u8,
  scribbles: [Note; 16],
  guesses: [Mark?; 16],
) {
  set_time_limit(120s)
  puzzle = ReefId { level, number: Int(seed) + 1 }.build().puzzle
  var work = Work {
    notes: puzzle.restored(scribbles[..level.worms]),
    marks: restored_marks(puzzle, puzzle.touches.map(_ => guesses.map(it => it))),
  }

  while next_hint(puzzle, work, 0) is some(hint) {
    expect hint is :wrong_mark(_, _) or not puzzle.is_given(hint.worm())

    // By the time of a deduction, all that's written is true.
    if hint is :deduction(_, _) { expect work.clashes(puzzle).all(clash => clash is none) }
    work = hint.taken_on(puzzle, work)
  }

  expect puzzle.is_solved_by(work.notes)
}

test "what a hint says of a watched touch is true of the real colony" (level: Level, seed: u8) {
  set_time_limit(120s)
  puzzle = ReefId { level, number: Int(seed) + 1 }.build().puzzle
  var notes = copy puzzle.givens
  while hint_from_notes(puzzle, notes, Int(seed) % puzzle.touches.size)
      is some(:deduction(touch, step)) {
    notes[step.worm] = step.note
    if puzzle.touches[touch].is_counted() { continue }
    said = explain(puzzle, notes, :deduction(touch, step))
    name = name_of(step.worm)
    wave = wave_from(puzzle.worms, puzzle.answer, puzzle.touches[touch].worm)
    away = puzzle.worms.map(other => other.cell.distance_to(puzzle.worms[step.worm].cell))
    ducked = indexes_of(wave).filter(other => wave[other] is not none)
    if wave[step.worm] is some(beat) {
      expect said.starts_with("{name} ducked, and no worm nearer than {step.note.least} cells ")
      expect ducked.all(
        other => away[other] >= step.note.least or wave[other] is some(at) and at >= beat
      )
    } else {
      expect ducked.any(
        other => away[other] == step.note.most + 1
          and said.starts_with(
            "{name} stayed out, though {name_of(other)} ducked {away[other]} cells away."
          )
      )
    }
  }

  expect puzzle.is_solved_by(notes)
}

fn said_of(puzzle: Puzzle, notes: [Note]) -> Text {
  explain(puzzle, notes, hint_from_notes(puzzle, notes, 0) else panic("no hint"))
}

test "a hint about counts says what would go wrong" {
  worms = in_a_row([(0, 0), (3, 1), (6, 1)])
  reaches: List<Reach> = [2, 3, 2]
  touches = [count_touch(worms, reaches, 0, 2), count_touch(worms, reaches, 2, 2)]
  puzzle =
    Puzzle.checked(worms, touches, reaches.map(reach => exactly(reach))) else panic("no puzzle")
  expect said_of(puzzle, [exactly(2), Note {}, exactly(2)])
    == "If Bo were 2 or less, the alarm couldn't reach Bo or Cleo. Then none could duck on Amber rock, but 1 did. So Bo is at least 3."
  expect said_of(puzzle, [exactly(2), exactly(3), Note {}])
    == "If Cleo were 3 or more, at least 2 would duck on Amber rock (Bo and Cleo), but only 1 did. So Cleo is at most 2."
}

test "a hint about counts supposes just 1 or just 4, where that's all that it rules out" {
  worms = in_a_row([(0, 0), (2, 1), (6, 1)])
  reaches: List<Reach> = [1, 2, 3]
  touches = [count_touch(worms, reaches, 0, 2)]
  puzzle =
    Puzzle.checked(worms, touches, reaches.map(reach => exactly(reach))) else panic("no puzzle")
  expect said_of(puzzle, [exactly(1), Note {}, exactly(3)])
    == "If Bo were 1, the alarm couldn't reach Bo or Cleo. Then none could duck on Amber rock, but 1 did. So Bo is at least 2."
  expect said_of(puzzle, [exactly(1), exactly(2), Note {}])
    == "If Cleo were 4, at least 2 would duck on Amber rock (Bo and Cleo), but only 1 did. So Cleo is at most 3."
}

test "the page's hints talk a player through the first reef" with test_tabs {
  tab = open_game()
  var reasons = List<Text>()
  while tab.is_enabled("Hint") {
    tab.click("Hint")
    reasons.push(hint_in(tab))
    tab.click("Write it in")
  }

  expect reasons == [
    "Cleo stayed out, though Dot ducked 3 cells away. So Cleo is at most 2.",
    "Dot ducked, and no worm nearer than 2 cells could have ducked first. So Dot is at least 2.",
    "Eli ducked, and no worm nearer than 2 cells could have ducked first. So Eli is at least 2.",
    "Dot stayed out, though Cleo ducked 3 cells away. So Dot is 2.",
    "Cleo ducked, and no worm nearer than 2 cells could have ducked first. So Cleo is 2.",
    "Bo stayed out, though Cleo ducked 2 cells away. So Bo is 1.",
    "Eli ducked, and no worm nearer than 4 cells could have ducked first. So Eli is 4.",
  ]
  expect tab.is_visible("3 of 3 solved")
}

test "a hint points out a wrong note, even one that's in no conflict yet" with test_tabs {
  tab = open_game()
  write(tab, "Eli", "1")
  tab.click("Hint")
  expect tab.is_visible("Your note on Eli is wrong.")

  // The hint is still about Eli, whoever is selected.
  tab.click(worm("Bo"))
  tab.click("Erase it")
  expect about(tab, "Eli").contains("not known")
}

test "a hint names a wrong note first, and then a wrong mark on any touch" with test_tabs {
  tab = open_bos_touch()
  write(tab, "Eli", "Ducked")
  write(tab, "Gus", "Ducked")
  write(tab, "Ada", "2")
  turn_to(tab, "Ada")
  tab.click("Hint")
  expect tab.is_visible("Your note on Ada is wrong.")
  tab.click("Erase it")
  tab.click("Hint")
  expect tab.is_visible("Your mark on Gus is wrong for this touch.")
  expect touch_shown(tab) == "Bo"
  tab.click(worm("Eli"))
  tab.click("Erase it")
  expect marks_in(tab) == ["Eli ducked"]
  tab.click("Hint")
  expect tab.is_visible("Write it in")
}

test "a wrong mark on a solved touch isn't hidden by a replay, and a won reef has no hint"
    with test_tabs {
  tab = open_bos_touch()
  write(tab, "Fern", "Ducked")
  solve_bos_touch(tab)
  tab.click("Hint")
  expect tab.is_visible("Your mark on Fern is wrong for this touch.")
  expect marks_in(tab) == ["Fern ducked"]
  write(tab, "Bo", "2")
  tab.press("h")
  expect tab.is_visible("You know every worm here!") and not tab.is_visible("Erase it")
}

test "a hint goes when the notes, the touch or the reef change" with test_tabs {
  tab = open_game()
  for steps in [
    ["At most 3", "Undo"],
    [card(tab, "Bo"), card(tab, "Ada")],
    ["Tide pool 1", "Lagoon 1"],
  ] {
    tab.click("Hint")
    expect tab.is_visible("Write it in")
    for target in steps { tab.click(target) }
    expect not tab.is_visible("Write it in")
  }
}
