// Solves a reef as a person would: suppose one thing about one worm, and see a touch rule it out.
import ./alarm { Worm }
import ./note { Note, calmest, jumpiest }
import ./touch { Touch }
import ./verdict { Conflict, overshoot, undershoot }

// `note` is narrower than the worm's note was, since what it drops would lead to `conflict`.
pub data Step { worm: Int, note: Note, conflict: Conflict }

// What one touch shows about one worm, beyond what the notes have already.
pub fn step_for(worms: [Worm], notes: [Note], touch: Touch, worm: Int) -> Step? {
  if lower_ceiling(worms, notes, touch, worm) is some(step) { return step }
  raise_floor(worms, notes, touch, worm)
}

fn lower_ceiling(worms: [Worm], notes: [Note], touch: Touch, worm: Int) -> Step? {
  note = notes[worm]
  var step: Step? = none, supposed = calmest(notes)
  for most in reverse note.least..note.most {
    supposed[worm] = most + 1
    conflict = overshoot(worms, supposed, touch) else break
    step = Step { worm, note: Note { least: note.least, most }, conflict }
  }

  step
}

fn raise_floor(worms: [Worm], notes: [Note], touch: Touch, worm: Int) -> Step? {
  note = notes[worm]
  var step: Step? = none, supposed = jumpiest(notes)
  for reach in note.least..note.most {
    supposed[worm] = reach
    conflict = undershoot(worms, supposed, touch) else break
    step = Step { worm, note: Note { least: reach + 1, most: note.most }, conflict }
  }

  step
}

// Takes every step that the touches allow, until there are none left.
pub fn solve(worms: [Worm], touches: [Touch], start: [Note]) -> List<Note> {
  var notes: List<Note> = start
  loop {
    var next = notes
    for touch in touches { next = sweep(worms, next, touch) }
    if next == notes { return notes }
    notes = next
  }
}

// Takes one touch's step for each worm in turn.
pub fn sweep(worms: [Worm], start: [Note], touch: Touch) -> List<Note> {
  var notes: List<Note> = start
  for worm in 0..worms.size {
    if step_for(worms, notes, touch, worm) is some(step) { notes[worm] = step.note }
  }

  notes
}
