part of solver

// `note` lowers the worm's ceiling, and one more than it allows would startle too many.
spec fn is_forced_down(worms: [Worm], notes: [Note], touch: Touch, worm: Int, note: Note) -> Bool {
  note.least == notes[worm].least
    and note.most < 4
    and not has_room_for(
      worms,
      touch,
      sure_to_duck(worms, calmest(notes).with_item_at(worm, note.most + 1), touch),
    )
}

// `note` raises the worm's floor, and one less than it allows would startle too few.
spec fn is_forced_up(worms: [Worm], notes: [Note], touch: Touch, worm: Int, note: Note) -> Bool {
  note.most == notes[worm].most
    and note.least > 1
    and not is_met_by(
      worms,
      touch,
      ducked_after(worms, jumpiest(notes).with_item_at(worm, note.least - 1), touch.worm),
    )
}

// Narrowing other notes only makes a conflict worse.
proof fn step_is_still_due(
  worms: [Worm],
  notes: [Note],
  later: [Note],
  touch: Touch,
  worm: Int,
  note: Note,
) {
  require notes.size == worms.size, 0 <= worm < worms.size, all_within(later, notes)
  require touch.is_complete(worms), is_settled(worms, later, touch, worm)
  require is_forced_down(worms, notes, touch, worm, note)
    or is_forced_up(worms, notes, touch, worm, note)
  claim later[worm].is_within(note)

  if later[worm].most > note.most {
    calmer_worms_have_room(
      worms,
      calmest(notes).with_item_at(worm, note.most + 1),
      calmest(later).with_item_at(worm, later[worm].most),
      touch,
    )
  }

  if later[worm].least < note.least {
    jumpier_worms_meet_it(
      worms,
      jumpiest(later).with_item_at(worm, later[worm].least),
      jumpiest(notes).with_item_at(worm, note.least - 1),
      touch,
    )
  }
}

proof fn calmer_worms_have_room(worms: [Worm], calm: [Reach], jumpy: [Reach], touch: Touch) {
  require calm.size == worms.size, is_no_jumpier(calm, jumpy), touch.is_complete(worms)
  require has_room_for(worms, touch, sure_to_duck(worms, jumpy, touch))
  claim has_room_for(worms, touch, sure_to_duck(worms, calm, touch))

  spec known = touch.known_ducked(worms)
  is_inside(worms, calm, spread(worms, calm, known), jumpy, spread(worms, jumpy, known))
}

proof fn jumpier_worms_meet_it(worms: [Worm], calm: [Reach], jumpy: [Reach], touch: Touch) {
  require calm.size == worms.size, is_no_jumpier(calm, jumpy)
  require is_met_by(worms, touch, ducked_after(worms, calm, touch.worm))
  claim is_met_by(worms, touch, ducked_after(worms, jumpy, touch.worm))

  jumpier_worms_duck_more(worms, calm, jumpy, touch.worm)
}

// A touch has no quarrel with a note that's exact and true, if the other notes are true too.
pub proof fn true_note_is_settled(
  worms: [Worm],
  notes: [Note],
  answer: [Reach],
  touch: Touch,
  worm: Int,
) {
  require notes.size == worms.size, 0 <= worm < worms.size, all_allow(notes, answer)
  require touch.is_complete(worms), touch.fits(worms, answer)
  claim if notes[worm].is_exact() { is_settled(worms, notes, touch, worm) }

  if notes[worm].is_exact() {
    sure_ducks_did_duck(worms, answer, answer, touch)
    calmer_worms_have_room(
      worms,
      calmest(notes).with_item_at(worm, notes[worm].most),
      answer,
      touch,
    )
    jumpier_worms_meet_it(
      worms,
      answer,
      jumpiest(notes).with_item_at(worm, notes[worm].least),
      touch,
    )
  }
}
