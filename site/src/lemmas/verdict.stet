part of verdict

proof fn sure_ducks_did_duck(worms: [Worm], least: [Reach], reaches: [Reach], touch: Touch) {
  require least.size == worms.size

  spec sure = ducked_in(spread(worms, least, touch.known_ducked(worms)))
  claim if is_no_jumpier(least, reaches) and touch.fits(worms, reaches) {
    is_among(sure, ducked_after(worms, reaches, touch.worm)) and every rock: Int {
      count_on(worms, sure, rock) <= count_on(worms, ducked_after(worms, reaches, touch.worm), rock)
    }
  }

  if is_no_jumpier(least, reaches) and touch.fits(worms, reaches) {
    // The sure wave starts among worms that truly ducked, so it stays inside the true one.
    known_ducked_did_duck(worms, reaches, touch)
    is_inside(
      worms,
      least,
      spread(worms, least, touch.known_ducked(worms)),
      reaches,
      wave_from(worms, reaches, touch.worm),
    )
  }
}

proof fn fits_between(
  worms: [Worm],
  least: [Reach],
  reaches: [Reach],
  most: [Reach],
  touch: Touch,
) {
  require least.size == worms.size, is_no_jumpier(least, reaches), is_no_jumpier(reaches, most)
  claim if touch.fits(worms, least) and touch.fits(worms, most) { touch.fits(worms, reaches) }

  jumpier_worms_duck_more(worms, least, reaches, touch.worm)
  jumpier_worms_duck_more(worms, reaches, most, touch.worm)
}
