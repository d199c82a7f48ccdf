part of colony

// A touch of any worm that's one cell beyond this worm's reach gets round to it all the same.
spec fn ducks_anyway(worms: [Worm], reaches: [Reach], worm: Int) -> Bool {
  every other in 0..worms.size {
    if worms[other].cell.distance_to(worms[worm].cell) == reaches[worm] + 1 {
      ducked_after(worms, reaches, other)[worm]
    }
  }
}

// If any other reach is alike, so is the one that's a step toward it.
proof fn only_the_edges_matter(worms: [Worm], reaches: [Reach], worm: Int) {
  require reaches.size == worms.size, 0 <= worm < worms.size

  spec reach = reaches[worm]
  claim no_touch_can_reveal(worms, reaches, worm)
    == ((reach < 4 and ducks_anyway(worms, reaches, worm))
      or (reach > 1 and ducks_anyway(worms, reaches.with_item_at(worm, reach - 1), worm)))

  if reach < 4 {
    spec jumpier = reaches.with_item_at(worm, reach + 1)
    one_step_shows_at_the_edge(worms, reaches, jumpier, worm)
    prove every other in (reach + 1)..=4 {
      if are_alike(worms, reaches, reaches.with_item_at(worm, other)) {
        are_alike(worms, reaches, jumpier)
      }
    } by {
      alike_between(worms, reaches, jumpier, reaches.with_item_at(worm, other))
    }
  }

  if reach > 1 {
    spec calmer = reaches.with_item_at(worm, reach - 1)

    // This side is the same step, seen from the calmer colony.
    one_step_shows_at_the_edge(worms, calmer, reaches, worm)
    prove every other in 1..reach {
      if are_alike(worms, reaches, reaches.with_item_at(worm, other)) {
        are_alike(worms, calmer, reaches)
      }
    } by {
      alike_between(worms, reaches.with_item_at(worm, other), calmer, reaches)
    }
  }
}

proof fn alike_between(worms: [Worm], calm: [Reach], middle: [Reach], jumpy: [Reach]) {
  require calm.size == worms.size, is_no_jumpier(calm, middle), is_no_jumpier(middle, jumpy)
  require are_alike(worms, calm, jumpy)
  claim every touched in 0..worms.size {
    ducked_after(worms, middle, touched) == ducked_after(worms, calm, touched)
  } by {
    jumpier_worms_duck_more(worms, calm, middle, touched)
    jumpier_worms_duck_more(worms, middle, jumpy, touched)
  }
}

proof fn one_step_shows_at_the_edge(worms: [Worm], calm: [Reach], jumpy: [Reach], worm: Int) {
  require calm.size == worms.size, 0 <= worm < worms.size, is_a_step_jumpier(calm, jumpy, worm)
  claim are_alike(worms, calm, jumpy) == ducks_anyway(worms, calm, worm)

  if ducks_anyway(worms, calm, worm) {
    prove every touched in 0..worms.size {
      ducked_after(worms, calm, touched) == ducked_after(worms, jumpy, touched)
    } by {
      step_adds_nobody(worms, calm, jumpy, worm, touched)
      jumpier_worms_duck_more(worms, calm, jumpy, touched)
    }
  }
}

spec fn is_a_step_jumpier(calm: [Reach], jumpy: [Reach], worm: Int) -> Bool {
  jumpy.size == calm.size
    and every other in 0..calm.size { jumpy[other] == calm[other] + Int(other == worm) }
}

proof fn step_adds_nobody(worms: [Worm], calm: [Reach], jumpy: [Reach], worm: Int, touched: Int) {
  require calm.size == worms.size, 0 <= worm < worms.size, is_a_step_jumpier(calm, jumpy, worm)
  require ducks_anyway(worms, calm, worm)
  claim is_among(ducked_after(worms, jumpy, touched), ducked_after(worms, calm, touched))

  // A worm that ducks sets off all that a touch of it would.
  spec group = ducked_after(worms, calm, touched)
  prove every other in 0..worms.size {
    if group[other] { is_among(ducked_after(worms, calm, other), group) }
  } by {
    is_inside(worms, calm, wave_from(worms, calm, other), calm, wave_from(worms, calm, touched))
  }

  // So the step startles nobody new.
  touch_stays_among(worms, jumpy, touched, group)
}
