import random
import ./helpers { SmallColony, every_filling }
import ./level { Level }
import ./mark { can_mark }
import ./note { exactly }
import ./reef { ReefId }
import ./verdict { judge }

const lagoon = ReefId { level: :lagoon, number: 2 }.build().puzzle
const cleo = 2
const dot = 3
const eli = 4
const gus = 6
const hal = 7

fn on_bos_touch(ducked: [Int], stayed: [Int], notes: [Note] = lagoon.givens) -> Conflict? {
  var marks: List<Mark?> = List.filled(8, none)
  for worm in ducked { marks[worm] = :ducked }
  for worm in stayed { marks[worm] = :stayed }
  clash_of(lagoon.worms, notes, lagoon.touches[3], marks)
}

test "a clash names a worm that's reached or missed, or else a rock" {
  expect on_bos_touch([gus, hal], []) == some(:too_many(2, 2, 1))
  expect on_bos_touch([eli], [gus]) is none
  var notes = copy lagoon.givens
  notes[gus] = Note { least: 2 }
  expect on_bos_touch([eli], [gus], notes: notes) == some(:would_duck(gus, eli))

  // Only Eli is left, since Fern is too far from him to hear.
  expect on_bos_touch([], [cleo, dot]) == some(:too_few(0, 1, 3))

  // Coral rock falls short here too.
  expect on_bos_touch([hal], [eli]) == some(:would_stay(hal))
}

// The ticket's rule, worked out slowly. This says who the alarm gets to.
fn flood(worms: [Worm], reaches: [Reach], first: [Int], never_through: [Int]) -> List<Int> {
  var flooded: List<Int> = first
  for _ in worms {
    for listener, worm in worms {
      if flooded.has(listener) or never_through.has(listener) { continue }
      if flooded.any(it => worms[it].cell.distance_to(worm.cell) <= reaches[listener]) {
        flooded.push(listener)
      }
    }
  }

  flooded
}

// Every clash that could be shown, given the plume that each worm is shown or marked with.
fn model_clashes(worms: [Worm], notes: [Note], touch: Touch, marks: [Mark?]) -> List<Conflict> {
  :counted(counts) = touch.sighting else return []
  if marks.all(mark => mark is none) { return [] }
  var ins = List<Int>(), outs = List<Int>()
  for index, worm in worms {
    spare = counts[worm.rock] - Int(worms[touch.worm].rock == worm.rock)
    if index == touch.worm
        or counts[worm.rock] == worms.count(it => it.rock == worm.rock)
        or marks[index] == some(:ducked) {
      ins.push(index)
    } else if spare == 0 or marks[index] == some(:stayed) {
      outs.push(index)
    }
  }

  must = flood(worms, notes.map(note => note.least), ins, [])
  may = flood(worms, notes.map(note => note.most), [touch.worm], outs)
  var clashes = ins.filter(worm => not may.has(worm)).map(worm => Conflict.would_stay(worm))
  for worm in outs {
    for other in must {
      if not outs.has(other)
          and worms[other].cell.distance_to(worms[worm].cell) <= notes[worm].least {
        clashes.push(:would_duck(worm, other))
      }
    }
  }

  if not clashes.is_empty() { return clashes }
  for rock, count in counts {
    (least, most) =
      (must.count(it => worms[it].rock == rock), may.count(it => worms[it].rock == rock))
    if least > count { clashes.push(:too_many(rock, least, count)) }
    if most < count { clashes.push(:too_few(rock, most, count)) }
  }

  clashes
}

test "on real reefs, a clash is one that the rule gives, and true marks have none" {
  set_time_limit(120s)
  number = each(1..=10)
  puzzle = ReefId { level: each(Level.lagoon, Level.shelf, Level.trench), number }.build().puzzle
  var rng = random.new(number)
  for index, touch in puzzle.touches {
    truth = ducked_after(puzzle.worms, puzzle.answer, touch.worm)
    for round in 0..30 {
      // A third of the rounds have no mistakes.
      slips = F64(round % 3) * 0.15
      notes = puzzle.answer.map(reach => {
        noted: Reach = if rng.chance(slips) { rng.between(1, 4) } else { reach }
        Note { least: rng.between(1, noted), most: rng.between(noted, 4) }
      })

      marks: List<Mark?> = List.filled_by(truth.size, worm => {
        if not can_mark(puzzle, index, worm) or rng.chance(0.5) { return none }
        some(if truth[worm] != rng.chance(slips) { Mark.ducked } else { Mark.stayed })
      })

      allowed = model_clashes(puzzle.worms, notes, touch, marks)
      match clash_of(puzzle.worms, notes, touch, marks) {
        some(clash) => expect allowed.has(clash) and slips > 0.0
        none => expect allowed.is_empty()
      }
    }
  }
}

test "when there's a clash, no way to fill the notes gives the counts and the marks" (
  colony: SmallColony,
  marks: [Mark?; 4],
) {
  touch = colony.touches()[1]
  if clash_of(colony.worms(), colony.notes(), touch, marks) is none { return }
  for reaches in every_filling(colony.notes()) {
    ducked = ducked_after(colony.worms(), reaches, touch.worm)
    expect not touch.fits(colony.worms(), reaches)
      or [0, 1, 2, 3].any(worm => marks[worm] is some(mark) and (mark == :ducked) != ducked[worm])
  }
}
