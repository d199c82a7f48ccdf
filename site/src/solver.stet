// Solves a reef as a person would: suppose one thing about one worm, and see a touch rule it out.
import ./alarm { Reach, Worm }
import ./note { Note, all_allow, calmest, jumpiest }
import ./touch { Touch, all_fit }
import ./verdict { Conflict, overshoot, undershoot }

// `note` is narrower than the worm's note was, since what it drops would lead to `conflict`.
pub data Step { worm: Int, note: Note, conflict: Conflict }

// The step only narrows that worm's note, and keeps its reach in every answer that fits the touch.
spec fn is_sound(worms: [Worm], notes: [Note], touch: Touch, worm: Int, step: Step) -> Bool {
  step.worm == worm and step.note.is_narrower_than(notes[worm]) and every reaches: List<Reach> {
    if all_allow(notes, reaches) and touch.fits(worms, reaches) { step.note.allows(reaches[worm]) }
  }
}

// What one touch shows about one worm, beyond what the notes have already.
pub fn step_for(worms: [Worm], notes: [Note], touch: Touch, worm: Int) -> Step? {
  require notes.size == worms.size, 0 <= worm < worms.size
  claim if result is some(step) { is_sound(worms, notes, touch, worm, step) }

  if lower_ceiling(worms, notes, touch, worm) is some(step) { return step }
  raise_floor(worms, notes, touch, worm)
}

fn lower_ceiling(worms: [Worm], notes: [Note], touch: Touch, worm: Int) -> Step? {
  require notes.size == worms.size, 0 <= worm < worms.size
  claim if result is some(step) { is_sound(worms, notes, touch, worm, step) }

  note = notes[worm]
  var step: Step? = none
  for most in reverse note.least..note.most {
    conflict = overshoot(worms, supposing(calmest(notes), worm, most + 1), touch) else break
    step = Step { worm, note: Note { least: note.least, most }, conflict }
  }

  step
}

fn raise_floor(worms: [Worm], notes: [Note], touch: Touch, worm: Int) -> Step? {
  require notes.size == worms.size, 0 <= worm < worms.size
  claim if result is some(step) { is_sound(worms, notes, touch, worm, step) }

  note = notes[worm]
  var step: Step? = none
  for reach in note.least..note.most {
    conflict = undershoot(worms, supposing(jumpiest(notes), worm, reach), touch) else break
    step = Step { worm, note: Note { least: reach + 1, most: note.most }, conflict }
  }

  step
}

fn supposing(take reaches: List<Reach>, worm: Int, reach: Reach) -> List<Reach> {
  reaches[worm] = reach
  reaches
}

// `after` allows every answer that `before` did and that fits the touches.
pub spec fn keeps_answers(worms: [Worm], touches: [Touch], before: [Note], after: [Note]) -> Bool {
  after.size == before.size
    and (every worm in 0..before.size { after[worm].is_within(before[worm]) })
    and every reaches: List<Reach> {
      if all_allow(before, reaches) and all_fit(touches, worms, reaches) {
        all_allow(after, reaches)
      }
    }
}

// Takes every step that the touches allow, until there are none left.
pub fn solve(worms: [Worm], touches: [Touch], start: [Note]) -> List<Note> {
  require start.size == worms.size
  claim keeps_answers(worms, touches, start, result)

  var notes: List<Note> = start
  loop {
    var next = notes
    for touch in touches { next = sweep(worms, next, touch) }

    if next == notes { return notes }
    notes = next
  }
}

// Takes one touch's step for each worm in turn.
pub fn sweep(worms: [Worm], start: [Note], touch: Touch) -> List<Note> {
  require start.size == worms.size
  claim keeps_answers(worms, [touch], start, result)

  var notes: List<Note> = start
  for worm in 0..worms.size {
    if step_for(worms, notes, touch, worm) is some(step) { notes[worm] = step.note }
  }

  notes
}
