part of touch

pub proof fn jumpier_worms_duck_more(worms: [Worm], calm: [Reach], jumpy: [Reach], touched: Int) {
  require is_no_jumpier(calm, jumpy), calm.size == worms.size
  claim is_among(ducked_after(worms, calm, touched), ducked_after(worms, jumpy, touched))
  claim every rock: Int {
    count_on(worms, ducked_after(worms, calm, touched), rock)
      <= count_on(worms, ducked_after(worms, jumpy, touched), rock)
  }

  is_inside(worms, calm, wave_from(worms, calm, touched), jumpy, wave_from(worms, jumpy, touched))
}

pub proof fn known_ducked_did_duck(worms: [Worm], reaches: [Reach], touch: Touch) {
  require reaches.size == worms.size, touch.fits(worms, reaches)
  claim is_among(touch.known_ducked(worms), ducked_after(worms, reaches, touch.worm))
}
