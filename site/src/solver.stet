// Solves a reef as a person would: suppose one thing about one worm, and see a touch rule it out.
import ./alarm { Reach, Worm, is_inside, is_no_jumpier, spread }
import ./note { Note, all_allow, all_within, calmest, jumpiest }
import ./touch { Touch, all_fit, count_on, ducked_after, jumpier_worms_duck_more }
import ./verdict {
  Conflict, has_room_for, is_met_by, overshoot, sure_ducks_did_duck, sure_to_duck, undershoot,
}

part lemmas/solver

// `note` is narrower than the worm's note was, since a reach of `ruled_out` would lead to
// `conflict`. That's the reach just past the note's new end, and any beyond it is ruled out too.
pub data Step { worm: Int, note: Note, ruled_out: Reach, conflict: Conflict }

// The step only narrows that worm's note, and keeps its reach in every answer that fits the touch.
pub spec fn is_sound(worms: [Worm], notes: [Note], touch: Touch, worm: Int, step: Step) -> Bool {
  step.worm == worm and step.note.is_narrower_than(notes[worm]) and every reaches: List<Reach> {
    if all_allow(notes, reaches) and touch.fits(worms, reaches) { step.note.allows(reaches[worm]) }
  }
}

// The touch rules out neither end of the worm's note, so there's no step to take.
pub spec fn is_settled(worms: [Worm], notes: [Note], touch: Touch, worm: Int) -> Bool {
  ceiling_holds(worms, notes, touch, worm) and floor_holds(worms, notes, touch, worm)
}

spec fn ceiling_holds(worms: [Worm], notes: [Note], touch: Touch, worm: Int) -> Bool {
  least = calmest(notes).with_item_at(worm, notes[worm].most)
  has_room_for(worms, touch, sure_to_duck(worms, least, touch))
}

spec fn floor_holds(worms: [Worm], notes: [Note], touch: Touch, worm: Int) -> Bool {
  most = jumpiest(notes).with_item_at(worm, notes[worm].least)
  is_met_by(worms, touch, ducked_after(worms, most, touch.worm))
}

// No touch gives a step for any worm.
pub spec fn is_stuck(worms: [Worm], touches: [Touch], notes: [Note]) -> Bool {
  notes.size == worms.size and every touch in touches {
    every worm in 0..worms.size { is_settled(worms, notes, touch, worm) }
  }
}

// What one touch shows about one worm, beyond what the notes have already.
pub fn step_for(worms: [Worm], notes: [Note], touch: Touch, worm: Int) -> Step? {
  require notes.size == worms.size, 0 <= worm < worms.size
  claim if result is some(step) { is_sound(worms, notes, touch, worm, step) }
  claim if result is none and not notes[worm].is_exact() and touch.is_complete(worms) {
    is_settled(worms, notes, touch, worm)
  }

  // Narrower notes can't be settled without taking the step too.
  claim every later: List<Note> {
    if result is some(step)
        and touch.is_complete(worms)
        and all_within(later, notes)
        and is_settled(worms, later, touch, worm) {
      later[worm].is_within(step.note)
    }
  } by {
    if result is some(step) {
      step_is_still_due(worms, notes, later, touch, worm, step.note)
    }
  }

  if lower_ceiling(worms, notes, touch, worm) is some(step) { return step }
  raise_floor(worms, notes, touch, worm)
}

fn lower_ceiling(worms: [Worm], notes: [Note], touch: Touch, worm: Int) -> Step? {
  require notes.size == worms.size, 0 <= worm < worms.size
  claim if result is some(step) { is_sound(worms, notes, touch, worm, step) }
  claim if result is none and not notes[worm].is_exact() {
    ceiling_holds(worms, notes, touch, worm)
  }

  claim if result is some(step) { is_forced_down(worms, notes, touch, worm, step.note) }

  note = notes[worm]
  var step: Step? = none
  for most in reverse note.least..note.most {
    ruled_out = most + 1
    conflict = overshoot(worms, supposing(calmest(notes), worm, ruled_out), touch) else break
    step = Step { worm, note: Note { least: note.least, most }, ruled_out, conflict }
  }

  step
}

fn raise_floor(worms: [Worm], notes: [Note], touch: Touch, worm: Int) -> Step? {
  require notes.size == worms.size, 0 <= worm < worms.size
  claim if result is some(step) { is_sound(worms, notes, touch, worm, step) }
  claim if result is none and not notes[worm].is_exact() and touch.is_complete(worms) {
    floor_holds(worms, notes, touch, worm)
  }

  claim if result is some(step) and touch.is_complete(worms) {
    is_forced_up(worms, notes, touch, worm, step.note)
  }

  note = notes[worm]
  var step: Step? = none
  for ruled_out in note.least..note.most {
    conflict = undershoot(worms, supposing(jumpiest(notes), worm, ruled_out), touch) else break
    step = Step { worm, note: Note { least: ruled_out + 1, most: note.most }, ruled_out, conflict }
  }

  step
}

pub fn supposing(take reaches: List<Reach>, worm: Int, reach: Reach) -> List<Reach> {
  reaches[worm] = reach
  reaches
}

// `after` allows every answer that `before` did and that fits the touches.
pub spec fn keeps_answers(worms: [Worm], touches: [Touch], before: [Note], after: [Note]) -> Bool {
  after.size == before.size
    and (every worm in 0..before.size { after[worm].is_within(before[worm]) })
    and every reaches: List<Reach> {
      if all_allow(before, reaches) and all_fit(touches, worms, reaches) {
        all_allow(after, reaches)
      }
    }
}

// Whoever goes on from `before`, in any order, gets at least as far as `after` before they're
// stuck.
pub spec fn gets_no_further(
  worms: [Worm],
  touches: [Touch],
  before: [Note],
  after: [Note],
) -> Bool {
  every later: List<Note> {
    if touches.all(touch => touch.is_complete(worms))
        and all_within(later, before)
        and is_stuck(worms, touches, later) {
      all_within(later, after)
    }
  }
}

// Takes every step that the touches allow, until there are none left.
pub fn solve(worms: [Worm], touches: [Touch], start: [Note]) -> List<Note> {
  require start.size == worms.size
  claim keeps_answers(worms, touches, start, result)
  claim gets_no_further(worms, touches, start, result)

  var notes: List<Note> = start
  loop {
    var next = notes
    for touch in touches { next = sweep(worms, next, touch) }

    if next == notes { return notes }
    notes = next
  }
}

// Takes one touch's step for each worm in turn.
pub fn sweep(worms: [Worm], start: [Note], touch: Touch) -> List<Note> {
  require start.size == worms.size
  claim keeps_answers(worms, [touch], start, result)
  claim gets_no_further(worms, [touch], start, result)

  var notes: List<Note> = start
  for worm in 0..worms.size {
    if step_for(worms, notes, touch, worm) is some(step) { notes[worm] = step.note }
  }

  notes
}
