part of verdict

pub proof fn sure_ducks_did_duck(worms: [Worm], least: [Reach], reaches: [Reach], touch: Touch) {
  require least.size == worms.size

  spec sure = ducked_in(spread(worms, least, touch.known_ducked(worms)))
  claim if is_no_jumpier(least, reaches) and touch.fits(worms, reaches) {
    is_among(sure, ducked_after(worms, reaches, touch.worm)) and every rock: Int {
      count_on(worms, sure, rock) <= count_on(worms, ducked_after(worms, reaches, touch.worm), rock)
    }
  }

  if is_no_jumpier(least, reaches) and touch.fits(worms, reaches) {
    // The sure wave starts among worms that truly ducked, so it stays inside the true one.
    known_ducked_did_duck(worms, reaches, touch)
    is_inside(
      worms,
      least,
      spread(worms, least, touch.known_ducked(worms)),
      reaches,
      wave_from(worms, reaches, touch.worm),
    )
  }
}

proof fn fits_between(
  worms: [Worm],
  least: [Reach],
  reaches: [Reach],
  most: [Reach],
  touch: Touch,
) {
  require least.size == worms.size, is_no_jumpier(least, reaches), is_no_jumpier(reaches, most)
  claim if touch.fits(worms, least) and touch.fits(worms, most) { touch.fits(worms, reaches) }

  jumpier_worms_duck_more(worms, least, reaches, touch.worm)
  jumpier_worms_duck_more(worms, reaches, most, touch.worm)
}

proof fn fits_unless_in_conflict(worms: [Worm], reaches: [Reach], touch: Touch) {
  require reaches.size == worms.size, touch.is_complete(worms)

  spec sure = sure_to_duck(worms, reaches, touch)
  spec reached = ducked_after(worms, reaches, touch.worm)
  claim if has_room_for(worms, touch, sure) and is_met_by(worms, touch, reached) {
    touch.fits(worms, reaches)
  }

  // The touched worm is known to have ducked, so its wave stays inside the sure one.
  is_inside(
    worms,
    reaches,
    wave_from(worms, reaches, touch.worm),
    reaches,
    spread(worms, reaches, touch.known_ducked(worms)),
  )
}

// The best chance startles no worm that stayed out, and no other such colony startles more.
proof fn best_chance_decides(worms: [Worm], notes: [Note], touch: Touch, seen: [Bool]) {
  require notes.size == worms.size, touch.is_complete(worms), touch.sighting == :seen(seen)
  require is_among(sure_to_duck(worms, calmest(notes), touch), seen)

  spec best = best_chance(notes, seen)
  claim all_allow(notes, best)
  claim is_among(ducked_after(worms, best, touch.worm), seen)
  claim every reaches: List<Reach> {
    if all_allow(notes, reaches) and is_among(ducked_after(worms, reaches, touch.worm), seen) {
      is_among(ducked_after(worms, reaches, touch.worm), ducked_after(worms, best, touch.worm))
    }
  } by {
    if all_allow(notes, reaches) and is_among(ducked_after(worms, reaches, touch.worm), seen) {
      only_ducking_worms_matter(worms, reaches, best, touch.worm)
    }
  }

  touch_stays_among(worms, best, touch.worm, seen)
}

// A wave loses no worm if those that are in it get no calmer, whatever becomes of the others.
proof fn only_ducking_worms_matter(worms: [Worm], first: [Reach], second: [Reach], touched: Int) {
  require first.size == worms.size, second.size == worms.size, 0 <= touched < worms.size

  spec before = ducked_after(worms, first, touched)
  spec after = ducked_after(worms, second, touched)

  require every worm in 0..worms.size {
    if before[worm] { first[worm] <= second[worm] }
  }

  claim is_among(before, after)

  spec both = range_list(0, worms.size).map(worm => before[worm] and after[worm])
  touch_stays_among(worms, first, touched, both)
}
