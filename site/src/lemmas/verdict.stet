part of verdict

pub proof fn sure_ducks_did_duck(worms: [Worm], least: [Reach], reaches: [Reach], touch: Touch) {
  require least.size == worms.size

  spec sure = ducked_in(spread(worms, least, touch.known_ducked(worms)))
  claim if is_no_jumpier(least, reaches) and touch.fits(worms, reaches) {
    is_among(sure, ducked_after(worms, reaches, touch.worm)) and every rock: Int {
      count_on(worms, sure, rock) <= count_on(worms, ducked_after(worms, reaches, touch.worm), rock)
    }
  }

  if is_no_jumpier(least, reaches) and touch.fits(worms, reaches) {
    // The sure wave starts among worms that truly ducked, so it stays inside the true one.
    known_ducked_did_duck(worms, reaches, touch)
    is_inside(
      worms,
      least,
      spread(worms, least, touch.known_ducked(worms)),
      reaches,
      wave_from(worms, reaches, touch.worm),
    )
  }
}

proof fn fits_between(
  worms: [Worm],
  least: [Reach],
  reaches: [Reach],
  most: [Reach],
  touch: Touch,
) {
  require least.size == worms.size, is_no_jumpier(least, reaches), is_no_jumpier(reaches, most)
  claim if touch.fits(worms, least) and touch.fits(worms, most) { touch.fits(worms, reaches) }

  jumpier_worms_duck_more(worms, least, reaches, touch.worm)
  jumpier_worms_duck_more(worms, reaches, most, touch.worm)
}

proof fn fits_unless_in_conflict(worms: [Worm], reaches: [Reach], touch: Touch) {
  require reaches.size == worms.size, touch.is_complete(worms)

  spec sure = sure_to_duck(worms, reaches, touch)
  spec reached = ducked_after(worms, reaches, touch.worm)
  claim if has_room_for(worms, touch, sure) and is_met_by(worms, touch, reached) {
    touch.fits(worms, reaches)
  }

  // The touched worm is known to have ducked, so its wave stays inside the sure one.
  is_inside(
    worms,
    reaches,
    wave_from(worms, reaches, touch.worm),
    reaches,
    spread(worms, reaches, touch.known_ducked(worms)),
  )
}
