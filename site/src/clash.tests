import random
import test_tabs { BrowserTab, wait }
import ./helpers { SmallColony, every_filling }
import ./level { Level }
import ./note { exactly }
import ./pixels { color_near }
import ./player { about, caption_of, card_of, marks_in, open_bos_touch, turn_to, write, write_all }
import ./reef { ReefId }
import ./verdict { judge }

const lagoon = ReefId { level: :lagoon, number: 2 }.build().puzzle
const cleo = 2
const dot = 3
const eli = 4
const gus = 6
const hal = 7

fn on_bos_touch(ducked: [Int], stayed: [Int], notes: [Note] = lagoon.givens) -> Conflict? {
  var marks: List<Mark?> = List.filled(8, none)
  for worm in ducked { marks[worm] = :ducked }
  for worm in stayed { marks[worm] = :stayed }
  clash_of(lagoon.worms, notes, lagoon.touches[3], marks)
}

test "a clash names a worm that's reached or missed, or else a rock" {
  expect on_bos_touch([gus, hal], []) == some(:too_many(2, 2, 1))
  expect on_bos_touch([eli], [gus]) is none
  var notes = copy lagoon.givens
  notes[gus] = Note { least: 2 }
  expect on_bos_touch([eli], [gus], notes: notes) == some(:would_duck(gus, eli))

  // Only Eli is left, since Fern is too far from him to hear.
  expect on_bos_touch([], [cleo, dot]) == some(:too_few(0, 1, 3))

  // Coral rock falls short here too.
  expect on_bos_touch([hal], [eli]) == some(:would_stay(hal))
}

// README.md's rule for a clash, worked out slowly. This part says who the alarm gets to.
fn flood(worms: [Worm], reaches: [Reach], first: [Int], never_through: [Int]) -> List<Int> {
  var flooded: List<Int> = first
  for _ in worms {
    for listener, worm in worms {
      if flooded.has(listener) or never_through.has(listener) { continue }
      if flooded.any(it => worms[it].cell.distance_to(worm.cell) <= reaches[listener]) {
        flooded.push(listener)
      }
    }
  }

  flooded
}

// Every clash that could be shown, given the plume that each worm is shown or marked with.
fn model_clashes(worms: [Worm], notes: [Note], touch: Touch, marks: [Mark?]) -> List<Conflict> {
  :counted(counts) = touch.sighting else return []
  if marks.all(mark => mark is none) { return [] }
  var ins = List<Int>(), outs = List<Int>()
  for index, worm in worms {
    spare = counts[worm.rock] - Int(worms[touch.worm].rock == worm.rock)
    if index == touch.worm
        or counts[worm.rock] == worms.count(it => it.rock == worm.rock)
        or marks[index] == some(:ducked) {
      ins.push(index)
    } else if spare == 0 or marks[index] == some(:stayed) {
      outs.push(index)
    }
  }

  must = flood(worms, notes.map(note => note.least), ins, [])
  may = flood(worms, notes.map(note => note.most), [touch.worm], outs)
  var clashes = ins.filter(worm => not may.has(worm)).map(worm => Conflict.would_stay(worm))
  for worm in outs {
    for other in must {
      if not outs.has(other)
          and worms[other].cell.distance_to(worms[worm].cell) <= notes[worm].least {
        clashes.push(:would_duck(worm, other))
      }
    }
  }

  if not clashes.is_empty() { return clashes }
  for rock, count in counts {
    (least, most) =
      (must.count(it => worms[it].rock == rock), may.count(it => worms[it].rock == rock))
    if least > count { clashes.push(:too_many(rock, least, count)) }
    if most < count { clashes.push(:too_few(rock, most, count)) }
  }

  clashes
}

test "on real reefs, a clash is one that the rule gives, and true marks have none" {
  set_time_limit(120s)
  number = each(1..=10)
  puzzle = ReefId { level: each(Level.lagoon, Level.shelf, Level.trench), number }.build().puzzle
  var rng = random.new(number)
  for touch in puzzle.touches {
    truth = ducked_after(puzzle.worms, puzzle.answer, touch.worm)
    plumes = touch.plumes(puzzle.worms)
    for round in 0..30 {
      // A third of the rounds have no mistakes.
      slips = F64(round % 3) * 0.15
      notes = puzzle.answer.map(reach => {
        noted: Reach = if rng.chance(slips) { rng.between(1, 4) } else { reach }
        Note { least: rng.between(1, noted), most: rng.between(noted, 4) }
      })

      marks: List<Mark?> = List.filled_by(truth.size, worm => {
        if plumes[worm] != :pale or rng.chance(0.5) { return none }
        some(if truth[worm] != rng.chance(slips) { Mark.ducked } else { Mark.stayed })
      })

      allowed = model_clashes(puzzle.worms, notes, touch, marks)
      match clash_of(puzzle.worms, notes, touch, marks) {
        some(clash) => expect allowed.has(clash) and slips > 0.0
        none => expect allowed.is_empty()
      }
    }
  }
}

test "when there's a clash, no way to fill the notes gives the counts and the marks" (
  colony: SmallColony,
  marks: [Mark?; 4],
) {
  touch = colony.touches()[1]
  if clash_of(colony.worms(), colony.notes(), touch, marks) is none { return }
  for reaches in every_filling(colony.notes()) {
    ducked = ducked_after(colony.worms(), reaches, touch.worm)
    expect not touch.fits(colony.worms(), reaches)
      or [0, 1, 2, 3].any(worm => marks[worm] is some(mark) and (mark == :ducked) != ducked[worm])
  }
}

// What Bo's card says. No other card may show a clash.
fn bos_card(tab: BrowserTab) -> Text {
  for name in ["Ada", "Fern", "Hal", "Gus"] { expect not card_of(tab, name).contains("Clash") }
  card_of(tab, "Bo")
}

// This looks to the right of the tube, since Hal's arrow to Gus has its head on the left.
fn is_glowing(tab: BrowserTab, name: Str) -> Bool {
  color = color_near(tab, name, 0.38, 0.15)
  color.r > 150 and color.g > 90 and color.b < 90
}

test "with marks and no clash, the caption says how many are left to place" with test_tabs {
  tab = open_bos_touch()
  write(tab, "Fern", "Stayed out")
  expect caption_of(tab)
    == "Ducked worms left to place: 3 on Coral rock, 1 on Violet rock and none elsewhere."
  write(tab, "Hal", "Ducked")
  expect caption_of(tab) == "Ducked worms left to place: 3 on Coral rock and none elsewhere."
  expect bos_card(tab) == "Open"
  for name in ["Cleo", "Dot", "Eli"] { write(tab, name, "Ducked") }
  expect caption_of(tab) == "No ducked worms are left to place on any rock."
}

test "too many marks on a rock clash, and a false mark alone says nothing" with test_tabs {
  tab = open_bos_touch()
  write(tab, "Gus", "Ducked")
  write(tab, "Hal", "Ducked")
  expect bos_card(tab) == "Open, Clash"
  expect caption_of(tab)
    == "Clash: by your notes and marks at least 2 would duck on Violet rock, but only 1 did."
  tab.press("d")
  expect marks_in(tab) == ["Gus ducked"] and bos_card(tab) == "Open"
  expect caption_of(tab) == "Ducked worms left to place: 3 on Coral rock and none elsewhere."
}

test "too many marks that stayed out clash with a rock's count" with test_tabs {
  tab = open_bos_touch()
  for name in ["Gus", "Hal"] { write(tab, name, "Stayed out") }
  expect bos_card(tab) == "Open, Clash"
  expect caption_of(tab)
    == "Clash: by your notes and marks none could duck on Violet rock, but 1 did."
}

test "a note can bring on a clash, and erasing it leaves the mark" with test_tabs {
  tab = open_bos_touch()
  write(tab, "Eli", "Ducked")
  write(tab, "Gus", "Stayed out")
  expect bos_card(tab) == "Open" and not is_glowing(tab, "Gus")
  tab.click("At least 2")
  expect bos_card(tab) == "Open, Clash" and is_glowing(tab, "Gus") and not is_glowing(tab, "Eli")
  expect caption_of(tab)
    == "Clash: by your notes and marks Eli would startle Gus, who is marked as stayed out."
  tab.click("Erase")
  expect bos_card(tab) == "Open" and about(tab, "Gus").contains("not known")
  expect marks_in(tab) == ["Eli ducked", "Gus stayed out"]
}

test "a clash names a worm that's cut off, until a conflict takes its place" with test_tabs {
  tab = open_bos_touch()
  write(tab, "Eli", "Stayed out")
  write(tab, "Hal", "Ducked")
  expect caption_of(tab)
    == "Clash: by your notes and marks the alarm can't reach Hal, who is marked as ducked."
  write(tab, "Ada", "2")
  expect bos_card(tab) == "Conflict" and not is_glowing(tab, "Hal")
  expect caption_of(tab) == "By your notes at least 2 would duck on Amber rock, but only 1 did."
}

test "a clash can name a worm that's shown as out, and not marked" with test_tabs {
  tab = open_bos_touch()
  turn_to(tab, "Gus")
  write(tab, "Bo", "2")
  write(tab, "Cleo", "Ducked")
  expect caption_of(tab)
    == "Clash: by your notes and marks Cleo would startle Bo, but Bo stayed out."
}

test "a solved touch can clash, and a false mark doesn't keep the reef from being won"
    with test_tabs {
  set_time_limit(120s)
  tab = open_bos_touch()
  write(tab, "Hal", "Ducked")
  write_all(tab, [
    ("Ada", "1"), ("Bo", "2"), ("Cleo", "2"), ("Dot", "4"), ("Eli", "3"), ("Gus", "2"),
    ("Hal", "1"),
  ])
  expect bos_card(tab) == "Solved, Clash"
  expect caption_of(tab).starts_with(
    "Solved, with a clash: by your notes and marks the alarm can't reach Hal, who is marked as ducked."
  )
  write(tab, "Fern", "Ducked")
  expect marks_in(tab) == ["Fern ducked", "Hal ducked"]
  write(tab, "Gus", "1")
  write(tab, "Hal", "4")
  expect tab.is_visible("Lagoon 2 is solved.")
  turn_to(tab, "Bo")
  tab.set_frame_rate(1)
  wait(6s)
  expect bos_card(tab) == "Solved" and not caption_of(tab).contains("clash")
  expect about(tab, "Fern").contains(", out") and not about(tab, "Fern").contains("marked")

  // They were only hidden.
  tab.click("Undo")
  expect marks_in(tab) == ["Fern ducked", "Hal ducked"]
}
